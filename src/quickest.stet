// What it means for a plan to be the quickest, as definitions for claims to use. Like safety.stet,
// they share no helper with the code that they judge.
part quickest_proof

import ./layout { Arrow }
import ./planner { Plan, Times }
import ./safety {
  all_arrows_suitable, is_loop_free, is_ready, is_ready_route, is_trap, is_usable, may_lead,
  may_show,
}
import ./terrain { Conditions, Terrain }

// An open lane's time is its wait. If it's the group's fallback, that's raised by more than any
// real way could take, and if it's closing, by far more than that.
pub spec fn seconds_at_lane(terrain: Terrain, name: Str) -> Int? {
  wait = try terrain.conditions.open_lanes.get(name)
  is_fallback =
    terrain.layout.lanes.get(name) is some(lane) and lane.fallback_for.has(terrain.group)
  wait
    + (if is_fallback { 1_000_000_000 } else { 0 })
    + (if terrain.conditions.closing_lanes.has(name) { 1_000_000_000_000 } else { 0 })
}

// The time from a junction by one arrow, if that's usable and leads to a place that has a time.
pub spec fn seconds_along(terrain: Terrain, times: Times, junction: Str, way: Arrow?) -> Int? {
  arrow = try way
  if not is_usable(terrain, junction, arrow) { return none }

  corridor = try terrain.layout.corridors.get((junction, arrow.direction))
  corridor.meters + try times.get(arrow.to)
}

// A silent sign is timed by the slower of its confirmed and pending arrows.
pub spec fn seconds_past_silent(terrain: Terrain, times: Times, junction: Str) -> Int? {
  sign = try terrain.signs.row(junction)
  confirmed = try seconds_along(terrain, times, junction, sign.confirmed.get(terrain.group))
  pending = sign.pending else return confirmed
  max(confirmed, try seconds_along(terrain, times, junction, pending.arrows.get(terrain.group)))
}

// Whether a place takes this long, given the times of the others. Only a responding sign has a
// choice of arrow.
pub spec fn takes(
  terrain: Terrain,
  times: Times,
  place: Str,
  choice: Arrow?,
  seconds: Int,
) -> Bool {
  if choice is not none {
    terrain.conditions.responding.has(place)
      and seconds_along(terrain, times, place, choice) == seconds
  } else {
    seconds_at_lane(terrain, place) == seconds
      or (not terrain.conditions.responding.has(place)
        and seconds_past_silent(terrain, times, place) == seconds)
  }
}

// Ties go to the first direction clockwise from `ahead`.
pub spec fn rank(choice: Arrow?) -> Int {
  if choice is some(arrow) { Int(arrow.direction) } else { -1 }
}

// The place has a time, and this choice wouldn't improve on what's planned for it.
pub spec fn is_no_better(
  times: Times,
  plan: Plan,
  place: Str,
  choice: Arrow?,
  seconds: Int,
) -> Bool {
  best = times.get(place) else return false
  best < seconds or (best == seconds and rank(plan.get(place)) <= rank(choice))
}

// Each time is the real one by the planned arrows. A corridor takes at least a second, so the times
// fall along every route, which therefore ends at an open lane.
pub spec fn has_times(terrain: Terrain, times: Times, plan: Plan) -> Bool {
  (every place, _ in plan { times.has(place) })
    and every place, seconds in times { takes(terrain, times, place, plan.get(place), seconds) }
}

// And no place is left out, or could do better.
pub spec fn has_best_times(terrain: Terrain, times: Times, plan: Plan) -> Bool {
  has_times(terrain, times, plan) and every place: Text, choice: Arrow?, seconds: Int {
    if takes(terrain, times, place, choice, seconds) {
      is_no_better(times, plan, place, choice, seconds)
    }
  }
}

pub spec fn is_quickest(terrain: Terrain, plan: Plan) -> Bool {
  any times: Times { has_best_times(terrain, times, plan) }
}

pub spec fn all_silent(terrain: Terrain) -> Terrain {
  Terrain { ..terrain, conditions: Conditions { ..terrain.conditions, responding: Set() } }
}

// These are the times by what the signs may really be showing, as if every one of them were silent.
pub spec fn has_shown_times(terrain: Terrain, times: Times) -> Bool {
  has_best_times(all_silent(terrain), times, Map())
}

// By those times, this arrow would take longer than the junction now does.
pub spec fn is_slower(terrain: Terrain, junction: Str, arrow: Arrow) -> Bool {
  any times: Times {
    has_shown_times(terrain, times) and is_slower_by(terrain, times, junction, arrow)
  }
}

pub spec fn is_slower_by(terrain: Terrain, times: Times, junction: Str, arrow: Arrow) -> Bool {
  times.get(junction) is some(present)
    and seconds_along(terrain, times, junction, arrow) is some(seconds)
    and seconds > present
}
