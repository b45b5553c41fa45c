// When a sign has to change, as definitions for claims to use. safety.stet says when it mustn't.
import ./layout { Arrow }
import ./planner { Plan, Times }
import ./quickest {
  all_silent, has_best_times, has_shown_times, has_times, is_at_most, is_quickest, is_slower,
  is_slower_by, seconds_at_lane, seconds_past_silent, takes,
}
import ./safety {
  closes_no_loop, has_sure_way, is_enclosed, is_open_way, is_ready, is_ready_route,
  is_still_followed, may_lead,
}
import ./terrain { Terrain }
import ./trails { Trails }

// One group's plan, and all that can hold it up.
pub spec data Rollout { terrain: Terrain, plan: Plan, trails: Trails, now: Moment }

pub spec fn Rollout.is_sure(self, place: Str) -> Bool { has_sure_way(@terrain, place) }

// The arrow would turn people back, or be slower than the way that they have.
pub spec fn Rollout.has_to_wait(self, junction: Str, arrow: Arrow) -> Bool {
  not closes_no_loop(@terrain.signs, @trails, @now, junction, @terrain.group, arrow.to)
    or is_slower(@terrain, junction, arrow)
}

// The sign has confirmed this arrow, and has been sent no other.
pub spec fn Rollout.shows_only(self, junction: Str, arrow: Arrow) -> Bool {
  sign = @terrain.signs.row(junction) else return false
  sign.confirmed.get(@terrain.group) == arrow
    and (if sign.pending is some(pending) { pending.arrows.get(@terrain.group) == arrow })
}

// Whether a planned route goes straight from one place to another. At a silent sign, it goes
// wherever that may point.
pub spec fn Rollout.goes(self, from: Str, to: Str) -> Bool {
  planned = @plan.get(from) else return may_lead(@terrain.signs, @terrain.group, from, to)
  planned.to == to
}

// The sign has yet to take its planned arrow, though that would close no loop and be no slower.
pub spec fn Rollout.is_behind(self, place: Str) -> Bool {
  planned = @plan.get(place) else return false
  not @shows_only(place, planned) and not @has_to_wait(place, planned)
}

// No planned route leads out of these places.
pub spec fn Rollout.stays_in(self, places: Set<Text>) -> Bool {
  every from in places {
    every to: Text {
      if @goes(from, to) { places.has(to) }
    }
  }
}

// No sign on the planned route from here is behind.
pub spec fn Rollout.has_caught_up(self, start: Str) -> Bool {
  any places: Set<Text> {
    places.has(start) and @stays_in(places) and every place in places { not @is_behind(place) }
  }
}

// Nothing holds up this arrow. A sign with no sure way waits only for the new one to be sure.
pub spec fn Rollout.is_due(self, junction: Str, arrow: Arrow) -> Bool {
  @is_sure(arrow.to)
    and (not @is_sure(junction) or (not @has_to_wait(junction, arrow) and @has_caught_up(arrow.to)))
}

// What a sign with nothing pending has to be told. Until its planned arrow is due, it keeps its
// present one if that's open.
pub spec fn Rollout.due_arrow(self, junction: Str, present: Arrow?) -> Arrow? {
  planned = try @plan.get(junction)
  if present == planned or @is_due(junction, planned) { return planned }
  kept = try present
  if is_open_way(@terrain.layout, @terrain.conditions, junction, kept) { kept } else { none }
}

// `told` is the arrow that's due by the quickest plan.
pub spec fn is_due_arrow(
  terrain: Terrain,
  trails: Trails,
  now: Moment,
  junction: Str,
  present: Arrow?,
  told: Arrow?,
) -> Bool {
  any plan: Plan {
    is_quickest(terrain, plan)
      and told == Rollout { terrain, plan, trails, now }.due_arrow(junction, present)
  }
}

// Nobody in the group is still following an arrow that has been dropped.
pub spec fn Rollout.is_quiet(self) -> Bool {
  every from: Text, to: Text {
    not is_still_followed(@trails, @now, @terrain.group, from, to)
  }
}

// State.rules keeps signs at junctions, so this is true of what's stored.
pub spec fn has_no_sign_at_lane(terrain: Terrain) -> Bool {
  every lane, _ in terrain.conditions.open_lanes { terrain.signs.row(lane) is none }
}

// The signs never all wait for each other. Once the trails have ended, if any sign has yet to take
// its planned arrow, then one that hasn't is due to.
pub proof fn some_sign_is_due(rollout: Rollout, late: Text) {
  require is_quickest(rollout.terrain, rollout.plan),
    rollout.is_quiet(),
    has_no_sign_at_lane(rollout.terrain)
  require rollout.plan.get(late) is some(planned) and not rollout.shows_only(late, planned)
  claim rollout.has_due_change()

  prove every times: Times {
    if has_best_times(rollout.terrain, times, rollout.plan) { rollout.has_due_change() }
  } by {
    finds_nearest(rollout, times, late)
  }
}

pub spec fn Rollout.has_due_change(self) -> Bool {
  any junction, arrow in @plan {
    not @shows_only(junction, arrow) and @is_due(junction, arrow)
  }
}

// It's the one that's nearest to the front of a queue.
proof fn finds_nearest(rollout: Rollout, times: Times, late: Text) {
  require has_best_times(rollout.terrain, times, rollout.plan),
    rollout.is_quiet(),
    has_no_sign_at_lane(rollout.terrain)
  require rollout.plan.get(late) is some(planned) and not rollout.shows_only(late, planned)
  claim rollout.has_due_change()

  behind = rollout.plan.entry_list().filter(entry => not rollout.shows_only(entry.key, entry.value))
  if behind.min_by(entry => times.get(entry.key) else 0) is some(nearest) {
    limit = times.get(nearest.key) else 0

    // Every sign that's nearer has already changed.
    prove every place, arrow in rollout.plan {
      if times.get(place) is some(seconds) and seconds < limit { rollout.shows_only(place, arrow) }
    }

    names = times.entry_list().filter(entry => entry.value < limit).map(entry => entry.key)
    prove every place: Text {
      names.has(place) == (times.get(place) is some(seconds) and seconds < limit)
    }

    nearest_is_due(rollout, times, nearest.key, nearest.value, limit, set_of(names))
  }
}

// Unlike `Set.of`, this is known to return.
spec fn set_of(names: [Text]) -> Set<Text> {
  require names.size < 1 << 32
  claim result.size <= names.size
  claim every name: Text { result.has(name) == names.has(name) }

  last = names.last() else return Set()
  var set = set_of(names[..names.size - 1])
  set.add(last)
  set
}

spec fn are_nearer(times: Times, limit: Int, places: Set<Text>) -> Bool {
  every place: Text {
    places.has(place) == (times.get(place) is some(seconds) and seconds < limit)
  }
}

// The places that are nearer than it are all ready, and no arrow leads out of them.
proof fn nearest_is_due(
  rollout: Rollout,
  times: Times,
  junction: Text,
  planned: Arrow,
  limit: Int,
  nearer: Set<Text>,
) {
  require has_best_times(rollout.terrain, times, rollout.plan),
    rollout.is_quiet(),
    has_no_sign_at_lane(rollout.terrain)
  require rollout.plan.get(junction) == planned, times.get(junction) == limit
  require are_nearer(times, limit, nearer)

  require every place, arrow in rollout.plan {
    if nearer.has(place) { rollout.shows_only(place, arrow) }
  }

  claim rollout.is_due(junction, planned)

  terrain = rollout.terrain
  prove nearer.has(planned.to) and not nearer.has(junction)
  prove every place in nearer { is_ready(terrain, place) }

  prove every from in nearer {
    every to: Text {
      if may_lead(terrain.signs, terrain.group, from, to) { nearer.has(to) }
    }
  }

  prove is_ready_route(terrain, nearer)
  prove is_enclosed(terrain.signs, rollout.trails, rollout.now, terrain.group, nearer)
  prove rollout.stays_in(nearer)

  // Its planned way really takes as long as the plan says, and no way is quicker than that.
  prove every shown: Times {
    if has_shown_times(terrain, shown) { not is_slower_by(terrain, shown, junction, planned) }
  } by {
    quickest.no_shown_time_is_better(terrain, times, rollout.plan, shown)
    nearer_times_are_shown(rollout, times, limit, shown)
  }
}

// Where the signs already show the plan, they take no longer than it says.
proof fn nearer_times_are_shown(rollout: Rollout, times: Times, limit: Int, shown: Times) {
  require has_times(rollout.terrain, times, rollout.plan), has_shown_times(rollout.terrain, shown)
  require every place, arrow in rollout.plan {
    if times.get(place) is some(seconds) and seconds < limit { rollout.shows_only(place, arrow) }
  }

  claim every place, seconds in times {
    if seconds < limit { is_at_most(shown, place, seconds) }
  }

  // The nearest place that took longer would lead only to places that don't.
  slower = times.entry_list()
    .filter(entry => entry.value < limit and not is_at_most(shown, entry.key, entry.value))
  if slower.min_by(entry => entry.value) is some(nearest) {
    (terrain, place) = (rollout.terrain, nearest.key)
    if seconds_at_lane(terrain, place) == nearest.value {
      prove takes(all_silent(terrain), shown, place, none, nearest.value)
    } else {
      prove seconds_past_silent(terrain, times, place) == nearest.value
      quickest.quicker_onward(terrain, times, shown, place, nearest.value)
      if seconds_past_silent(terrain, shown, place) is some(seconds) {
        prove takes(all_silent(terrain), shown, place, none, seconds)
      }
    }

    prove is_at_most(shown, nearest.key, nearest.value)
  }
}
