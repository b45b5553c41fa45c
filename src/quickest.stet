// What it means for a plan to be the quickest, as definitions for claims to use. Like safety.stet,
// they share no helper with the code that they judge.
part quickest_proof

import ./layout { Arrow, Group, Layout }
import ./planner { Conditions, Plan }
import ./safety {
  all_arrows_suitable, is_loop_free, is_ready, is_ready_route, is_trap, is_usable, may_lead,
  may_show,
}
import ./sign { Signs }

// All that one group's plan depends on.
pub data Terrain {
  layout: read Layout,
  signs: read Signs,
  conditions: read Conditions,
  group: Group,
}

// The seconds from each place to the front of a queue. A place with no sure way has no entry.
pub type Times = Map<Text, Int>

// An open lane's time is its wait. If it's the group's fallback, that's raised by more than any
// real way could take, and if it's closing, by far more than that.
pub spec fn Terrain.seconds_at_lane(self, name: Str) -> Int? {
  wait = try @conditions.open_lanes.get(name)
  is_fallback = @layout.lanes.get(name) is some(lane) and lane.fallback_for.has(@group)
  wait
    + (if is_fallback { 1_000_000_000 } else { 0 })
    + (if @conditions.closing_lanes.has(name) { 1_000_000_000_000 } else { 0 })
}

// The time from a junction by one arrow, if that's usable and leads to a place that has a time.
pub spec fn Terrain.seconds_along(self, times: Times, junction: Str, way: Arrow?) -> Int? {
  arrow = try way
  if not is_usable(@layout, @conditions, @group, junction, arrow) { return none }
  corridor = try @layout.corridors.get((junction, arrow.direction))
  corridor.meters + try times.get(arrow.to)
}

// A silent sign is timed by the slower of its confirmed and pending arrows.
pub spec fn Terrain.seconds_past_silent(self, times: Times, junction: Str) -> Int? {
  sign = try @signs.row(junction)
  confirmed = try @seconds_along(times, junction, sign.confirmed.get(@group))
  pending = sign.pending else return confirmed
  max(confirmed, try @seconds_along(times, junction, pending.arrows.get(@group)))
}

// Whether a place takes this long, given the times of the others. Only a responding sign has a
// choice of arrow.
pub spec fn Terrain.takes(self, times: Times, place: Str, choice: Arrow?, seconds: Int) -> Bool {
  if choice is not none {
    @conditions.responding.has(place) and @seconds_along(times, place, choice) == seconds
  } else {
    @seconds_at_lane(place) == seconds
      or (not @conditions.responding.has(place) and @seconds_past_silent(times, place) == seconds)
  }
}

// Ties go to the first direction clockwise from `ahead`.
pub spec fn rank(choice: Arrow?) -> Int {
  if choice is some(arrow) { Int(arrow.direction) } else { -1 }
}

// The place has a time, and this choice wouldn't improve on what's planned for it.
pub spec fn is_no_better(
  times: Times,
  plan: Plan,
  place: Str,
  choice: Arrow?,
  seconds: Int,
) -> Bool {
  best = times.get(place) else return false
  best < seconds or (best == seconds and rank(plan.get(place)) <= rank(choice))
}

// Each time is the real one by the planned arrows. A corridor takes at least a second, so the times
// fall along every route, which therefore ends at an open lane.
pub spec fn Terrain.has_times(self, times: Times, plan: Plan) -> Bool {
  (every place, _ in plan { times.has(place) })
    and every place, seconds in times { @takes(times, place, plan.get(place), seconds) }
}

// And no place is left out, or could do better.
pub spec fn Terrain.has_best_times(self, times: Times, plan: Plan) -> Bool {
  @has_times(times, plan) and every place: Text, choice: Arrow?, seconds: Int {
    if @takes(times, place, choice, seconds) { is_no_better(times, plan, place, choice, seconds) }
  }
}

pub spec fn Terrain.is_quickest(self, plan: Plan) -> Bool {
  any times: Times { @has_best_times(times, plan) }
}

pub spec fn Terrain.all_silent(self) -> Terrain {
  Terrain { ..self, conditions: Conditions { ..@conditions, responding: Set() } }
}

// These are the times by what the signs may really be showing, as if every one of them were silent.
pub spec fn Terrain.has_shown_times(self, times: Times) -> Bool {
  @all_silent().has_best_times(times, Map())
}

// By those times, this arrow would take longer than the junction now does.
pub spec fn Terrain.is_slower(self, junction: Str, arrow: Arrow) -> Bool {
  any times: Times {
    @has_shown_times(times) and @is_slower_by(times, junction, arrow)
  }
}

pub spec fn Terrain.is_slower_by(self, times: Times, junction: Str, arrow: Arrow) -> Bool {
  times.get(junction) is some(present)
    and @seconds_along(times, junction, arrow) is some(seconds)
    and seconds > present
}
