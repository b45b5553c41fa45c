// Works out where the signs should point in the end. rollout.stet decides when each may change.
import ./layout { Arrow, Corridor, Direction, Group, Layout }
import ./safety { is_usable }
import ./sign { Sign, Signs }

// How things stand in the hall at one moment.
pub data Conditions {
  open_lanes: Map<Text, Int> = Map(),  // with the wait at each, in seconds
  closed_corridors: Set<Text> = Set(),
  responding: Set<Text> = Set(),  // the junctions whose signs can be changed
}

// Whether a corridor is open, and so is the lane that it enters, if it enters one.
pub fn Conditions.is_open(self, layout: Layout, corridor: Corridor) -> Bool {
  not @closed_corridors.has(corridor.name)
    and (@open_lanes.has(corridor.to) or not layout.lanes.has(corridor.to))
}

// One group's best arrow for each responding sign. A sign with no sure way to a lane has no entry.
pub type Plan = Map<Text, Arrow>

// A way for a place to get passengers to the front of a queue. It has no corridor if the place is a
// lane, or has a silent sign.
data Candidate { seconds: Int, place: Text, corridor: read Corridor? }

// Ties are broken by name and direction, so that the same conditions always give the same plan.
fn is_before(a: Candidate, b: Candidate) -> Bool {
  if a.seconds != b.seconds { return a.seconds < b.seconds }
  if a.place != b.place { return a.place < b.place }
  a.corridor is some(first)
    and b.corridor is some(second)
    and Int(first.direction) < Int(second.direction)
}

// Passengers are taken to walk a meter a second.
pub fn walking_seconds(corridor: Corridor) -> Int { corridor.meters }

// This is Dijkstra's search, outward from the open lanes. A responding sign takes its quickest
// corridor. A silent one can't be steered, so it's reached only once all that it may show has been.
pub fn plan(layout: Layout, signs: Signs, conditions: Conditions, group: Group) -> Plan {
  claim every junction, arrow in result { is_usable(layout, conditions, group, junction, arrow) }

  entrances = usable_entrances(layout, conditions, group)
  var candidates = Heap<Candidate>()
  for lane, seconds in conditions.open_lanes {
    candidates.push(Candidate { seconds, place: lane, corridor: none }, is_before)
  }

  var reached = Map<Text, Int>(), arrows = Map<Text, Arrow>()
  while candidates.pop(is_before) is some(best) {
    invariant all_usable(layout, conditions, group, candidates.items())

    if reached.has(best.place) { continue }
    reached[best.place] = best.seconds
    if best.corridor is some(chosen) { arrows[chosen.from] = chosen.arrow() }

    for corridor in entrances.get(best.place) else continue {
      place = corridor.from
      if reached.has(place) { continue }
      if conditions.responding.has(place) {
        seconds = best.seconds + walking_seconds(corridor)
        candidates.push(Candidate { seconds, place, corridor }, is_before)
      } else if signs.get(place) is some(silent) {
        seconds = worst_seconds(layout, conditions, reached, place, silent, group) else continue
        candidates.push(Candidate { seconds, place, corridor: none }, is_before)
      }
    }
  }

  arrows
}

// The open corridors that a group may use, by the place that they lead to.
fn usable_entrances(
  layout: Layout,
  conditions: Conditions,
  group: Group,
) -> Map<Str, List<read Corridor>> {
  claim every _, corridors in result {
    every corridor in corridors {
      is_usable(layout, conditions, group, corridor.from, corridor.arrow())
    }
  }

  var entrances = Map<Str, List<read Corridor>>()
  for _, corridor in layout.corridors {
    if layout.suits(corridor, group) and conditions.is_open(layout, corridor) {
      entrances.get_or_insert(corridor.to, []).push(corridor)
    }
  }

  entrances
}

spec fn all_usable(
  layout: Layout,
  conditions: Conditions,
  group: Group,
  candidates: [Candidate],
) -> Bool {
  every candidate in candidates {
    if candidate.corridor is some(corridor) {
      is_usable(layout, conditions, group, corridor.from, corridor.arrow())
    }
  }
}

// The time from a silent sign by the slower of its arrows. It's none unless both lead to a place
// that has been reached.
fn worst_seconds(
  layout: Layout,
  conditions: Conditions,
  reached: Map<Text, Int>,
  junction: Str,
  silent: Sign,
  group: Group,
) -> Int? {
  var worst = 0
  for possible in silent.possible_arrows(group) {
    corridor = try layout.corridor_for(junction, try possible)
    if not conditions.is_open(layout, corridor) { return none }
    worst = max(worst, walking_seconds(corridor) + try reached.get(corridor.to))
  }

  worst
}
