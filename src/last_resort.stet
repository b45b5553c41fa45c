// Why closing and fallback lanes are last resorts: the time that's added to them is more than any
// real way takes. None of this runs.
import ./layout { Arrow }
import ./planner { Plan, Times }
import ./progress { Rollout }
import ./quickest {
  has_best_times, has_times, is_at_most, is_quickest, seconds_along, seconds_at_lane,
  seconds_past_silent, takes,
}
import ./safety { is_usable }
import ./terrain { Terrain }

// For each of some places, how many corridors its way may take.
pub type Lengths = Map<Text, Int>

// What an open lane is to one group, from best to worst.
pub type Standing = normal | fallback | closing | closing_fallback

spec fn is_fallback(terrain: Terrain, name: Str) -> Bool {
  terrain.layout.lanes.get(name) is some(lane) and lane.fallback_for.has(terrain.group)
}

// The lane is open, and its standing is this or better.
spec fn is_as_good_as(terrain: Terrain, lane: Str, worst: Standing) -> Bool {
  is_closing = terrain.conditions.closing_lanes.has(lane)
  terrain.conditions.open_lanes.has(lane) and match worst {
    :normal => not is_closing and not is_fallback(terrain, lane)
    :fallback => not is_closing
    :closing => not is_closing or not is_fallback(terrain, lane)
    :closing_fallback => true
  }
}

spec fn leads_nearer(terrain: Terrain, lengths: Lengths, place: Str, way: Arrow?) -> Bool {
  arrow = way else return false
  is_usable(terrain, place, arrow)
    and lengths.get(place) is some(length)
    and lengths.get(arrow.to) is some(onward)
    and onward < length
}

// A responding sign can point any way, and a silent one may be showing either of its arrows.
spec fn goes_on(terrain: Terrain, lengths: Lengths, place: Str) -> Bool {
  if terrain.conditions.responding.has(place) {
    return any arrow: Arrow { leads_nearer(terrain, lengths, place, arrow) }
  }

  sign = terrain.signs.row(place) else return false
  leads_nearer(terrain, lengths, place, sign.confirmed.get(terrain.group))
    and (if sign.pending is some(pending) {
      leads_nearer(terrain, lengths, place, pending.arrows.get(terrain.group))
    })
}

// Each of these places could have a sure way to open lanes of this standing or better. This says
// nothing of times. A hall has at most 200 junctions, so no way needs more corridors than that.
pub spec fn have_ways(terrain: Terrain, lengths: Lengths, worst: Standing) -> Bool {
  every place, length in lengths {
    0 <= length <= 200
      and (is_as_good_as(terrain, place, worst) or goes_on(terrain, lengths, place))
  }
}

// A lane has no sign, so it doesn't poll either. This is true of what's stored.
pub spec fn has_bare_lanes(terrain: Terrain) -> Bool {
  every lane, _ in terrain.conditions.open_lanes {
    terrain.signs.row(lane) is none and not terrain.conditions.responding.has(lane)
  }
}

// The walk follows the plan, and whichever arrows the silent signs show.
pub spec fn follows_plan(rollout: Rollout, walk: [Text]) -> Bool {
  walk.size >= 1 and every step in 1..walk.size { rollout.goes(walk[step - 1], walk[step]) }
}

// Someone who could have such a way never comes to a worse lane, however long the other walk or
// queue is.
pub proof fn plan_avoids_worse_lanes(
  rollout: Rollout,
  lengths: Lengths,
  worst: Standing,
  walk: List<Text>,
) {
  require is_quickest(rollout.terrain, rollout.plan), has_bare_lanes(rollout.terrain)
  require have_ways(rollout.terrain, lengths, worst)
  require follows_plan(rollout, walk), lengths.has(walk[0])
  claim not ends_at_worse_lane(rollout.terrain, walk, worst)

  prove every times: Times {
    if has_best_times(rollout.terrain, times, rollout.plan) {
      not ends_at_worse_lane(rollout.terrain, walk, worst)
    }
  } by {
    way_is_timed(rollout.terrain, times, rollout.plan, lengths, worst, walk[0], lengths[walk[0]])
    times_fall(rollout, times, walk, walk.size - 1, longest_time(worst, 200))
  }
}

spec fn ends_at_worse_lane(terrain: Terrain, walk: [Text], worst: Standing) -> Bool {
  walk.last() is some(end)
    and terrain.conditions.open_lanes.has(end)
    and not is_as_good_as(terrain, end, worst)
}

// So nobody comes to a closing lane who could get to one that isn't, even if that's their fallback.
pub proof fn plan_avoids_closing_lanes(rollout: Rollout, lengths: Lengths, walk: List<Text>) {
  require is_quickest(rollout.terrain, rollout.plan), has_bare_lanes(rollout.terrain)
  require have_ways(rollout.terrain, lengths, :fallback)
  require follows_plan(rollout, walk), lengths.has(walk[0])
  claim if walk.last() is some(end) and rollout.terrain.conditions.open_lanes.has(end) {
    not rollout.terrain.conditions.closing_lanes.has(end)
  }

  plan_avoids_worse_lanes(rollout, lengths, :fallback, walk)
}

// And nobody comes to their fallback who could get to a lane in normal service.
pub proof fn plan_avoids_fallback_lanes(rollout: Rollout, lengths: Lengths, walk: List<Text>) {
  require is_quickest(rollout.terrain, rollout.plan), has_bare_lanes(rollout.terrain)
  require have_ways(rollout.terrain, lengths, :normal)
  require follows_plan(rollout, walk), lengths.has(walk[0])
  claim if walk.last() is some(end) and rollout.terrain.conditions.open_lanes.has(end) {
    not is_fallback(rollout.terrain, end)
  }

  plan_avoids_worse_lanes(rollout, lengths, :normal, walk)
}

// Avoiding lanes strands nobody. A responding sign that could have a sure way to any open lane, of
// whatever standing, has a planned arrow.
pub proof fn plan_strands_nobody(terrain: Terrain, plan: Plan, lengths: Lengths, junction: Text) {
  require is_quickest(terrain, plan), has_bare_lanes(terrain)
  require have_ways(terrain, lengths, :closing_fallback), lengths.has(junction)
  require terrain.conditions.responding.has(junction)
  claim plan.has(junction)

  prove every times: Times {
    if has_best_times(terrain, times, plan) { plan.has(junction) }
  } by {
    way_is_timed(terrain, times, plan, lengths, :closing_fallback, junction, lengths[junction])
  }
}

// The longest wait at a lane of this standing, after this many of the longest corridors.
spec fn longest_time(worst: Standing, length: Int) -> Int {
  added = match worst {
    :normal => 0
    :fallback => 1_000_000_000
    :closing => 1_000_000_000_000
    :closing_fallback => 1_001_000_000_000
  }

  added + 100_000 * 3_600 + length * 10_000
}

proof fn way_is_timed(
  terrain: Terrain,
  times: Times,
  plan: Plan,
  lengths: Lengths,
  worst: Standing,
  place: Text,
  length: Int,
) {
  require has_best_times(terrain, times, plan), have_ways(terrain, lengths, worst)
  require lengths.get(place) == length
  claim is_at_most(times, place, longest_time(worst, length))
  decreases length

  prove every nearer, onward in lengths {
    if onward < length { is_at_most(times, nearer, longest_time(worst, onward)) }
  } by {
    if onward < length {
      way_is_timed(terrain, times, plan, lengths, worst, nearer, onward)
    }
  }

  prove every way: Arrow? {
    if leads_nearer(terrain, lengths, place, way) {
      seconds_along(terrain, times, place, way) is some(seconds)
        and seconds <= longest_time(worst, length)
    }
  }

  if is_as_good_as(terrain, place, worst) {
    if seconds_at_lane(terrain, place) is some(seconds) {
      prove takes(terrain, times, place, none, seconds)
    }
  } else if terrain.conditions.responding.has(place) {
    prove every arrow: Arrow {
      if leads_nearer(terrain, lengths, place, arrow) {
        is_at_most(times, place, longest_time(worst, length))
      }
    } by {
      if seconds_along(terrain, times, place, arrow) is some(seconds) {
        prove takes(terrain, times, place, arrow, seconds)
      }
    }
  } else if seconds_past_silent(terrain, times, place) is some(seconds) {
    prove takes(terrain, times, place, none, seconds)
  }
}

proof fn times_fall(rollout: Rollout, times: Times, walk: List<Text>, last: Int, limit: Int) {
  require has_times(rollout.terrain, times, rollout.plan), has_bare_lanes(rollout.terrain)
  require 0 <= last < walk.size, is_at_most(times, walk[0], limit)
  require every step in 1..walk.size { rollout.goes(walk[step - 1], walk[step]) }
  claim is_at_most(times, walk[last], limit)
  decreases last

  if last > 0 {
    times_fall(rollout, times, walk, last - 1, limit)
    prove rollout.goes(walk[last - 1], walk[last])
  }
}
