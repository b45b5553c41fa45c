// What it means for a plan to be the quickest, as definitions for claims to use. Like safety.stet,
// they share no helper with the code that they judge.
import ./layout { Arrow, Group, Layout }
import ./planner { Conditions, Plan }
import ./safety {
  all_arrows_suitable, is_loop_free, is_ready, is_ready_route, is_trap, is_usable, may_lead,
  may_show,
}
import ./sign { Signs }

// All that one group's plan depends on.
pub data Terrain {
  layout: read Layout,
  signs: read Signs,
  conditions: read Conditions,
  group: Group,
}

// The seconds from each place to the front of a queue. A place with no sure way has no entry.
pub type Times = Map<Text, Int>

// The time from a junction by one arrow, if that's usable and leads to a place that has a time.
pub spec fn Terrain.seconds_along(self, times: Times, junction: Str, way: Arrow?) -> Int? {
  arrow = try way
  if not is_usable(@layout, @conditions, @group, junction, arrow) { return none }
  corridor = try @layout.corridors.get((junction, arrow.direction))
  corridor.meters + try times.get(arrow.to)
}

// A silent sign is timed by the slower of its confirmed and pending arrows.
pub spec fn Terrain.seconds_past_silent(self, times: Times, junction: Str) -> Int? {
  sign = try @signs.row(junction)
  confirmed = try @seconds_along(times, junction, sign.confirmed.get(@group))
  pending = sign.pending else return confirmed
  max(confirmed, try @seconds_along(times, junction, pending.arrows.get(@group)))
}

// Whether a place takes this long, given the times of the others. Only a responding sign has a
// choice of arrow.
pub spec fn Terrain.takes(self, times: Times, place: Str, choice: Arrow?, seconds: Int) -> Bool {
  if choice is not none {
    @conditions.responding.has(place) and @seconds_along(times, place, choice) == seconds
  } else {
    @conditions.open_lanes.get(place) == seconds
      or (not @conditions.responding.has(place) and @seconds_past_silent(times, place) == seconds)
  }
}

// Ties go to the first direction clockwise from `ahead`.
pub spec fn rank(choice: Arrow?) -> Int {
  if choice is some(arrow) { Int(arrow.direction) } else { -1 }
}

// The place has a time, and this choice wouldn't improve on what's planned for it.
pub spec fn is_no_better(
  times: Times,
  plan: Plan,
  place: Str,
  choice: Arrow?,
  seconds: Int,
) -> Bool {
  best = times.get(place) else return false
  best < seconds or (best == seconds and rank(plan.get(place)) <= rank(choice))
}

// Each time is the real one by the planned arrows. A corridor takes at least a second, so the times
// fall along every route, which therefore ends at an open lane.
pub spec fn Terrain.has_times(self, times: Times, plan: Plan) -> Bool {
  (every place, _ in plan { times.has(place) })
    and every place, seconds in times { @takes(times, place, plan.get(place), seconds) }
}

// And no place is left out, or could do better.
pub spec fn Terrain.has_best_times(self, times: Times, plan: Plan) -> Bool {
  @has_times(times, plan) and every place: Text, choice: Arrow?, seconds: Int {
    if @takes(times, place, choice, seconds) { is_no_better(times, plan, place, choice, seconds) }
  }
}

pub spec fn Terrain.is_quickest(self, plan: Plan) -> Bool {
  any times: Times { @has_best_times(times, plan) }
}

pub spec fn Terrain.all_silent(self) -> Terrain {
  Terrain { ..self, conditions: Conditions { ..@conditions, responding: Set() } }
}

// These are the times by what the signs may really be showing, as if every one of them were silent.
pub spec fn Terrain.has_shown_times(self, times: Times) -> Bool {
  @all_silent().has_best_times(times, Map())
}

// By those times, this arrow would take longer than the junction now does.
pub spec fn Terrain.is_slower(self, junction: Str, arrow: Arrow) -> Bool {
  any times: Times {
    @has_shown_times(times) and @is_slower_by(times, junction, arrow)
  }
}

pub spec fn Terrain.is_slower_by(self, times: Times, junction: Str, arrow: Arrow) -> Bool {
  times.get(junction) is some(present)
    and @seconds_along(times, junction, arrow) is some(seconds)
    and seconds > present
}

pub spec fn is_at_most(times: Times, place: Str, limit: Int) -> Bool {
  times.get(place) is some(seconds) and seconds <= limit
}

// What the signs show is never quicker than the best that they could.
pub proof fn no_shown_time_is_better(terrain: Terrain, best: Times, plan: Plan, shown: Times) {
  require terrain.has_best_times(best, plan), terrain.has_shown_times(shown)
  claim every place, seconds in shown { is_at_most(best, place, seconds) }

  // The nearest place that was quicker would lead only to places that aren't.
  quicker = shown.entry_list().filter(entry => not is_at_most(best, entry.key, entry.value))
  if quicker.min_by(entry => entry.value) is some(nearest) {
    prove every place, seconds in shown {
      if seconds < nearest.value { is_at_most(best, place, seconds) }
    }

    next_time_is_no_better(terrain, best, plan, shown, nearest.key, nearest.value)
  }
}

proof fn next_time_is_no_better(
  terrain: Terrain,
  best: Times,
  plan: Plan,
  shown: Times,
  place: Text,
  limit: Int,
) {
  require terrain.has_best_times(best, plan),
    terrain.has_shown_times(shown),
    shown.get(place) == limit
  require every nearer, seconds in shown {
    if seconds < limit { is_at_most(best, nearer, seconds) }
  }

  claim is_at_most(best, place, limit)

  if terrain.conditions.open_lanes.get(place) == limit {
    prove terrain.takes(best, place, none, limit)
    return
  }

  prove terrain.seconds_past_silent(shown, place) == limit
  quicker_onward(terrain, shown, best, place, limit)
  confirmed = terrain.signs.row(place)?.confirmed.get(terrain.group)
  if terrain.conditions.responding.has(place) {
    if terrain.seconds_along(best, place, confirmed) is some(seconds) {
      prove seconds <= limit and terrain.takes(best, place, confirmed, seconds)
    }
  } else if terrain.seconds_past_silent(best, place) is some(seconds) {
    prove terrain.takes(best, place, none, seconds)
  }
}

// If the places after a sign take no longer by other times, then neither does the sign.
pub proof fn quicker_onward(terrain: Terrain, times: Times, other: Times, place: Text, limit: Int) {
  require terrain.seconds_past_silent(times, place) == limit
  require every nearer, seconds in times {
    if seconds < limit { is_at_most(other, nearer, seconds) }
  }

  claim terrain.seconds_past_silent(other, place) is some(seconds) and seconds <= limit
}

// A place has just one shown time, so any list of them settles whether an arrow is slower.
pub proof fn shown_times_decide(terrain: Terrain, shown: Times, junction: Str, arrow: Arrow) {
  require terrain.has_shown_times(shown)
  claim terrain.is_slower(junction, arrow) == terrain.is_slower_by(shown, junction, arrow)

  prove every other: Times {
    if terrain.has_shown_times(other) {
      other.get(junction) == shown.get(junction) and other.get(arrow.to) == shown.get(arrow.to)
    }
  } by {
    no_shown_time_is_better(terrain.all_silent(), shown, Map(), other)
    no_shown_time_is_better(terrain.all_silent(), other, Map(), shown)
  }
}

// Every place on a sure way has a shown time, so `is_slower` lets no arrow off for want of one. The
// bound only says that the times are far from overflowing.
pub proof fn sure_ways_are_timed(terrain: Terrain, shown: Times, route: Set<Text>) {
  require is_loop_free(terrain.signs), all_arrows_suitable(terrain.layout, terrain.signs)
  require is_ready_route(terrain.layout, terrain.signs, terrain.conditions, terrain.group, route)
  require terrain.has_shown_times(shown), every _, seconds in shown { seconds < 1 << 62 }
  claim every place in route { shown.has(place) }

  // Each place that had none would lead to another, and they'd form a loop.
  untimed = route.keys().filter(place => not shown.has(place))
  prove every place: Text {
    untimed.has(place) == (route.has(place) and not shown.has(place))
  }

  prove not is_trap(terrain.signs, terrain.group, untimed)
  prove every place in untimed {
    any next in untimed { may_lead(terrain.signs, terrain.group, place, next) }
  } by {
    untimed_leads_to_untimed(terrain, shown, place)
    prove every next: Text {
      if not shown.has(next) and may_lead(terrain.signs, terrain.group, place, next) {
        untimed.has(next)
      }
    }
  }
}

proof fn untimed_leads_to_untimed(terrain: Terrain, shown: Times, place: Text) {
  require all_arrows_suitable(terrain.layout, terrain.signs)
  require is_ready(terrain.layout, terrain.signs, terrain.conditions, terrain.group, place)
  require terrain.has_shown_times(shown), every _, seconds in shown { seconds < 1 << 62 }
  require not shown.has(place)
  claim any next: Text {
    not shown.has(next) and may_lead(terrain.signs, terrain.group, place, next)
  }

  if terrain.conditions.open_lanes.get(place) is some(seconds) {
    prove terrain.all_silent().takes(shown, place, none, seconds)
  }

  if terrain.seconds_past_silent(shown, place) is some(seconds) {
    prove terrain.all_silent().takes(shown, place, none, seconds)
  }

  sign = terrain.signs.row(place) else return
  if sign.confirmed.get(terrain.group) is some(arrow) {
    prove may_show(sign, terrain.group, arrow)
    prove is_usable(terrain.layout, terrain.conditions, terrain.group, place, arrow)
    prove may_lead(terrain.signs, terrain.group, place, arrow.to)
  }

  if sign.pending is some(pending) and pending.arrows.get(terrain.group) is some(arrow) {
    prove may_show(sign, terrain.group, arrow)
    prove is_usable(terrain.layout, terrain.conditions, terrain.group, place, arrow)
    prove may_lead(terrain.signs, terrain.group, place, arrow.to)
  }
}
