// Why a closing lane is a last resort: the time that's added to it is more than any real way takes.
// None of this runs.
import ./layout { Arrow }
import ./planner { Conditions, Plan }
import ./progress { Rollout }
import ./quickest { Terrain, Times, is_at_most }
import ./safety { is_usable }

// For each of some places, how many corridors its way may take.
pub type Lengths = Map<Text, Int>

spec fn is_fully_open(conditions: Conditions, lane: Str) -> Bool {
  conditions.open_lanes.has(lane) and not conditions.closing_lanes.has(lane)
}

spec fn leads_nearer(terrain: Terrain, lengths: Lengths, place: Str, way: Arrow?) -> Bool {
  arrow = way else return false
  is_usable(terrain.layout, terrain.conditions, terrain.group, place, arrow)
    and lengths.get(place) is some(length)
    and lengths.get(arrow.to) is some(onward)
    and onward < length
}

// A responding sign can point any way, and a silent one may be showing either of its arrows.
spec fn goes_on(terrain: Terrain, lengths: Lengths, place: Str) -> Bool {
  if terrain.conditions.responding.has(place) {
    return any arrow: Arrow { leads_nearer(terrain, lengths, place, arrow) }
  }

  sign = terrain.signs.row(place) else return false
  leads_nearer(terrain, lengths, place, sign.confirmed.get(terrain.group))
    and (if sign.pending is some(pending) {
      leads_nearer(terrain, lengths, place, pending.arrows.get(terrain.group))
    })
}

// Each of these places could have a sure way to open lanes that aren't closing. This says nothing
// of times. A hall has at most 200 junctions, so no way needs more corridors than that.
pub spec fn have_other_ways(terrain: Terrain, lengths: Lengths) -> Bool {
  every place, length in lengths {
    0 <= length <= 200
      and (is_fully_open(terrain.conditions, place) or goes_on(terrain, lengths, place))
  }
}

// A lane has no sign, so it doesn't poll either. This is true of what's stored.
pub spec fn has_bare_lanes(terrain: Terrain) -> Bool {
  every lane, _ in terrain.conditions.open_lanes {
    terrain.signs.row(lane) is none and not terrain.conditions.responding.has(lane)
  }
}

// Someone who could have such a way, and who follows the plan and whichever arrows the silent signs
// show, never comes to a closing lane, however long the other walk or queue is.
pub proof fn plan_avoids_closing_lanes(rollout: Rollout, lengths: Lengths, walk: List<Text>) {
  require rollout.terrain.is_quickest(rollout.plan), has_bare_lanes(rollout.terrain)
  require have_other_ways(rollout.terrain, lengths), walk.size >= 1, lengths.has(walk[0])
  require every step in 1..walk.size { rollout.goes(walk[step - 1], walk[step]) }
  claim not ends_at_closing_lane(rollout.terrain.conditions, walk)

  prove every times: Times {
    if rollout.terrain.has_best_times(times, rollout.plan) {
      not ends_at_closing_lane(rollout.terrain.conditions, walk)
    }
  } by {
    other_way_is_timed(rollout.terrain, times, rollout.plan, lengths, walk[0], lengths[walk[0]])
    times_fall(rollout, times, walk, walk.size - 1, longest_time(200))
  }
}

spec fn ends_at_closing_lane(conditions: Conditions, walk: [Text]) -> Bool {
  walk.last() is some(end) and conditions.open_lanes.has(end) and conditions.closing_lanes.has(end)
}

// The longest wait, after this many of the longest corridors.
spec fn longest_time(length: Int) -> Int { 100_000 * 3_600 + length * 10_000 }

proof fn other_way_is_timed(
  terrain: Terrain,
  times: Times,
  plan: Plan,
  lengths: Lengths,
  place: Text,
  length: Int,
) {
  require terrain.has_best_times(times, plan), have_other_ways(terrain, lengths)
  require lengths.get(place) == length
  claim is_at_most(times, place, longest_time(length))
  decreases length

  prove every nearer, onward in lengths {
    if onward < length { is_at_most(times, nearer, longest_time(onward)) }
  } by {
    if onward < length {
      other_way_is_timed(terrain, times, plan, lengths, nearer, onward)
    }
  }

  prove every way: Arrow? {
    if leads_nearer(terrain, lengths, place, way) {
      terrain.seconds_along(times, place, way) is some(seconds) and seconds <= longest_time(length)
    }
  }

  if is_fully_open(terrain.conditions, place) {
    if terrain.seconds_at_lane(place) is some(seconds) {
      prove terrain.takes(times, place, none, seconds)
    }
  } else if terrain.conditions.responding.has(place) {
    prove every arrow: Arrow {
      if leads_nearer(terrain, lengths, place, arrow) {
        is_at_most(times, place, longest_time(length))
      }
    } by {
      if terrain.seconds_along(times, place, arrow) is some(seconds) {
        prove terrain.takes(times, place, arrow, seconds)
      }
    }
  } else if terrain.seconds_past_silent(times, place) is some(seconds) {
    prove terrain.takes(times, place, none, seconds)
  }
}

proof fn times_fall(rollout: Rollout, times: Times, walk: List<Text>, last: Int, limit: Int) {
  require rollout.terrain.has_times(times, rollout.plan), has_bare_lanes(rollout.terrain)
  require 0 <= last < walk.size, is_at_most(times, walk[0], limit)
  require every step in 1..walk.size { rollout.goes(walk[step - 1], walk[step]) }
  claim is_at_most(times, walk[last], limit)
  decreases last

  if last > 0 {
    times_fall(rollout, times, walk, last - 1, limit)
    prove rollout.goes(walk[last - 1], walk[last])
  }
}
