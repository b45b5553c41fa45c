// Works out where the signs should point in the end. rollout.stet decides when each may change.
part planner_proof

import ./layout { Arrow, Corridor }
import ./quickest {
  has_best_times, has_shown_times, has_times, is_no_better, is_quickest, seconds_along,
  seconds_at_lane, seconds_past_silent, takes,
}
import ./safety { is_usable }
import ./terrain { Conditions, Terrain }

// These are added to a lane's wait, to make it a last resort. The longest walk and queue that the
// limits allow come to 362 million seconds, so any way to a lane in normal service is quicker than
// one to the group's fallback, and that in turn is quicker than any way to a closing lane.
const fallback_seconds = 1_000_000_000
const closing_seconds = 1_000_000_000_000

// One group's best arrow for each responding sign. A sign with no sure way to a lane has no entry.
pub type Plan = Map<Text, Arrow>

// The seconds from each place to the front of a queue. A place with no sure way has no entry.
pub type Times = Map<Text, Int>

// A plan, and how long it takes from each place.
pub data Routes { plan: Plan, times: Times }

pub fn Routes.end_at_closing_lane(self, place: Str) -> Bool {
  @times.get(place) is some(seconds) and seconds >= closing_seconds
}

// A way for a place to get passengers to the front of a queue. It has no corridor if the place is a
// lane, or has a silent sign.
data Candidate { seconds: Int, place: Text, corridor: read Corridor? }

// Ties are broken by name and direction, so that the same conditions always give the same plan.
fn is_before(a: Candidate, b: Candidate) -> Bool {
  if a.seconds != b.seconds { return a.seconds < b.seconds }
  if a.place != b.place { return a.place < b.place }
  second = b.corridor else return false
  first = a.corridor else return true
  Int(first.direction) < Int(second.direction)
}

// Passengers are taken to walk a meter a second.
pub fn walking_seconds(corridor: Corridor) -> Int { corridor.meters }

pub fn plan(terrain: Terrain) -> Plan {
  claim every junction, arrow in result { is_usable(terrain, junction, arrow) }
  claim is_quickest(terrain, result)

  search(terrain).plan
}

// The time from each place while no sign changes, going by the slower of each one's arrows.
pub fn shown_times(terrain: Terrain) -> Times {
  claim has_shown_times(terrain, result)

  all_silent = Conditions { ..terrain.conditions, responding: Set() }
  search(Terrain { ..terrain, conditions: all_silent }).times
}

// This is Dijkstra's search, outward from the open lanes. A responding sign takes its quickest
// corridor. A silent one can't be steered, so it's reached only once all that it may show has been.
pub fn search(terrain: Terrain) -> Routes {
  claim every junction, arrow in result.plan { is_usable(terrain, junction, arrow) }
  claim has_best_times(terrain, result.times, result.plan)

  entrances = usable_entrances(terrain)
  var candidates = lane_candidates(terrain)
  var reached = Map<Text, Int>(), arrows = Map<Text, Arrow>()
  loop {
    invariant is_heap(candidates.items(), is_before)
    invariant is_underway(terrain, reached, arrows, candidates.items())

    spec before = Progress { reached, arrows, candidates: candidates.items() }
    proof is_ordering(candidates.items())
    best = candidates.pop(is_before) else break
    spec rest = candidates.items()
    prove is_popped(before.candidates, best, rest)
    if reached.has(best.place) { continue }

    reached[best.place] = best.seconds
    if best.corridor is some(chosen) { arrows[chosen.from] = chosen.arrow() }
    if entrances.get(best.place) is some(corridors) {
      add_candidates(edit candidates, terrain, reached, corridors, best)
    }

    prove is_extended(terrain, reached, best.place, rest, candidates.items())
    spec after = Progress { reached, arrows, candidates: candidates.items() }
    proof reaching_keeps_underway(terrain, before, best, rest, after)
  }

  Routes { plan: arrows, times: reached }
}

fn lane_candidates(terrain: Terrain) -> Heap<Candidate> {
  claim is_heap(result.items(), is_before)
  claim every candidate in result.items() {
    candidate.corridor is none and seconds_at_lane(terrain, candidate.place) == candidate.seconds
  }

  claim every lane, _ in terrain.conditions.open_lanes {
    seconds_at_lane(terrain, lane) is some(seconds)
      and has_candidate(result.items(), lane, none, seconds)
  }

  var candidates = Heap<Candidate>()
  for lane, wait in terrain.conditions.open_lanes {
    var seconds: Int = wait
    if terrain.layout.is_fallback(lane, terrain.group) { seconds += fallback_seconds }
    if terrain.conditions.closing_lanes.has(lane) { seconds += closing_seconds }
    push(edit candidates, Candidate { seconds, place: lane, corridor: none })
  }

  candidates
}

fn push(edit candidates: Heap<Candidate>, take candidate: Candidate) {
  claim if is_heap((old candidates).items(), is_before) { is_heap(candidates.items(), is_before) }
  claim every each in (old candidates).items() { holds(candidates.items(), each) }
  claim holds(candidates.items(), candidate)
  claim every each in candidates.items() {
    identical(each, candidate) or holds((old candidates).items(), each)
  }

  candidates.push(candidate, is_before)
}

// Adds the junctions that get a time by these corridors, which lead into the place just reached.
fn add_candidates(
  edit candidates: Heap<Candidate>,
  terrain: Terrain,
  reached: Times,
  corridors: [read Corridor],
  best: Candidate,
) {
  from corridors

  proved require is_heap(candidates.items(), is_before)
  proved require reached.get(best.place) == best.seconds
  proved require are_entrances(terrain, best.place, corridors)
  claim is_heap(candidates.items(), is_before)
  claim is_extended(terrain, reached, best.place, (old candidates).items(), candidates.items())

  for done, corridor in corridors {
    invariant is_heap(candidates.items(), is_before)
    invariant only_adds_real(terrain, reached, (old candidates).items(), candidates.items())
    invariant every i in 0..done {
      is_offered(terrain, reached, corridors[i], candidates.items())
    }

    place = corridor.from
    if reached.has(place) { continue }
    if terrain.conditions.responding.has(place) {
      seconds = best.seconds + walking_seconds(corridor)
      push(edit candidates, Candidate { seconds, place, corridor })
    } else if worst_seconds(terrain, reached, place) is some(seconds) {
      push(edit candidates, Candidate { seconds, place, corridor: none })
    }
  }
}

// The open corridors that a group may use, by the place that they lead to.
fn usable_entrances(terrain: Terrain) -> Map<Str, List<read Corridor>> {
  claim every _, corridors in result {
    every corridor in corridors { is_usable(terrain, corridor.from, corridor.arrow()) }
  }

  claim every place, corridors in result {
    every corridor in corridors { is_entrance(terrain, place, corridor) }
  }

  claim every _, corridor in terrain.layout.corridors {
    if is_entrance(terrain, corridor.to, corridor) {
      result.get(corridor.to) is some(corridors) and corridors.has(corridor)
    }
  }

  var entrances = Map<Str, List<read Corridor>>()
  for _, corridor in terrain.layout.corridors {
    if terrain.allows(corridor) { entrances.get_or_insert(corridor.to, []).push(corridor) }
  }

  entrances
}

// The time from a silent sign by the slower of its arrows. It's none unless both lead to a place
// that has been reached.
fn worst_seconds(terrain: Terrain, reached: Times, junction: Str) -> Int? {
  claim result == seconds_past_silent(terrain, reached, junction)

  [confirmed, latest] =
    try terrain.signs.read(junction, sign => sign.possible_arrows(terrain.group))
  max(
    try seconds_by(terrain, reached, junction, try confirmed),
    try seconds_by(terrain, reached, junction, try latest),
  )
}

// The time from a junction by one arrow, if that's usable and leads to a place that has a time.
pub fn seconds_by(terrain: Terrain, reached: Times, junction: Str, arrow: Arrow) -> Int? {
  claim result == seconds_along(terrain, reached, junction, arrow)

  onward = try reached.get(arrow.to)
  corridor = try terrain.layout.corridor_for(junction, arrow)
  if not terrain.allows(corridor) { return none }
  walking_seconds(corridor) + onward
}
