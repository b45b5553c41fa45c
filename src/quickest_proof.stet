// Lemmas about the times by what the signs may be showing. None of this runs.
part of quickest

pub spec fn is_at_most(times: Times, place: Str, limit: Int) -> Bool {
  times.get(place) is some(seconds) and seconds <= limit
}

// What the signs show is never quicker than the best that they could.
pub proof fn no_shown_time_is_better(terrain: Terrain, best: Times, plan: Plan, shown: Times) {
  require terrain.has_best_times(best, plan), terrain.has_shown_times(shown)
  claim every place, seconds in shown { is_at_most(best, place, seconds) }

  // The nearest place that was quicker would lead only to places that aren't.
  quicker = shown.entry_list().filter(entry => not is_at_most(best, entry.key, entry.value))
  if quicker.min_by(entry => entry.value) is some(nearest) {
    next_time_is_no_better(terrain, best, plan, shown, nearest.key, nearest.value)
  }
}

proof fn next_time_is_no_better(
  terrain: Terrain,
  best: Times,
  plan: Plan,
  shown: Times,
  place: Text,
  limit: Int,
) {
  require terrain.has_best_times(best, plan),
    terrain.has_shown_times(shown),
    shown.get(place) == limit
  require every nearer, seconds in shown {
    if seconds < limit { is_at_most(best, nearer, seconds) }
  }

  claim is_at_most(best, place, limit)

  if terrain.seconds_at_lane(place) == limit {
    prove terrain.takes(best, place, none, limit)
    return
  }

  quicker_onward(terrain, shown, best, place, limit)
  confirmed = terrain.signs.row(place)?.confirmed.get(terrain.group)
  if terrain.conditions.responding.has(place) {
    if terrain.seconds_along(best, place, confirmed) is some(seconds) {
      prove seconds <= limit and terrain.takes(best, place, confirmed, seconds)
    }
  } else if terrain.seconds_past_silent(best, place) is some(seconds) {
    prove terrain.takes(best, place, none, seconds)
  }
}

// If the places after a sign take no longer by other times, then neither does the sign.
pub proof fn quicker_onward(terrain: Terrain, times: Times, other: Times, place: Text, limit: Int) {
  require terrain.seconds_past_silent(times, place) == limit
  require every nearer, seconds in times {
    if seconds < limit { is_at_most(other, nearer, seconds) }
  }

  claim terrain.seconds_past_silent(other, place) is some(seconds) and seconds <= limit
}

// A place has just one shown time, so any list of them settles whether an arrow is slower.
pub proof fn shown_times_decide(terrain: Terrain, shown: Times, junction: Str, arrow: Arrow) {
  require terrain.has_shown_times(shown)
  claim terrain.is_slower(junction, arrow) == terrain.is_slower_by(shown, junction, arrow)

  prove every other: Times {
    if terrain.has_shown_times(other) {
      other.get(junction) == shown.get(junction) and other.get(arrow.to) == shown.get(arrow.to)
    }
  } by {
    no_shown_time_is_better(terrain.all_silent(), shown, Map(), other)
    no_shown_time_is_better(terrain.all_silent(), other, Map(), shown)
  }
}

// Every place on a sure way has a shown time, so `is_slower` lets no arrow off for want of one. The
// bound only says that the times are far from overflowing.
pub proof fn sure_ways_are_timed(terrain: Terrain, shown: Times, route: Set<Text>) {
  require is_loop_free(terrain.signs), all_arrows_suitable(terrain.layout, terrain.signs)
  require is_ready_route(terrain.layout, terrain.signs, terrain.conditions, terrain.group, route)
  require terrain.has_shown_times(shown), every _, seconds in shown { seconds < 1 << 62 }
  claim every place in route { shown.has(place) }

  // Each place that had none would lead to another, and they'd form a loop.
  untimed = route.keys().filter(place => not shown.has(place))
  prove every place: Text {
    untimed.has(place) == (route.has(place) and not shown.has(place))
  }

  prove not is_trap(terrain.signs, terrain.group, untimed)
  prove every place in untimed {
    any next in untimed { may_lead(terrain.signs, terrain.group, place, next) }
  } by {
    untimed_leads_to_untimed(terrain, shown, place)
    prove every next: Text {
      if not shown.has(next) and may_lead(terrain.signs, terrain.group, place, next) {
        untimed.has(next)
      }
    }
  }
}

proof fn untimed_leads_to_untimed(terrain: Terrain, shown: Times, place: Text) {
  require all_arrows_suitable(terrain.layout, terrain.signs)
  require is_ready(terrain.layout, terrain.signs, terrain.conditions, terrain.group, place)
  require terrain.has_shown_times(shown), every _, seconds in shown { seconds < 1 << 62 }
  require not shown.has(place)
  claim any next: Text {
    not shown.has(next) and may_lead(terrain.signs, terrain.group, place, next)
  }

  if terrain.seconds_at_lane(place) is some(seconds) {
    prove terrain.all_silent().takes(shown, place, none, seconds)
  }

  if terrain.seconds_past_silent(shown, place) is some(seconds) {
    prove terrain.all_silent().takes(shown, place, none, seconds)
  }

  sign = terrain.signs.row(place) else return
  if sign.confirmed.get(terrain.group) is some(arrow) {
    prove may_show(sign, terrain.group, arrow)
    prove is_usable(terrain.layout, terrain.conditions, terrain.group, place, arrow)
    prove may_lead(terrain.signs, terrain.group, place, arrow.to)
  }

  if sign.pending is some(pending) and pending.arrows.get(terrain.group) is some(arrow) {
    prove may_show(sign, terrain.group, arrow)
    prove is_usable(terrain.layout, terrain.conditions, terrain.group, place, arrow)
    prove may_lead(terrain.signs, terrain.group, place, arrow.to)
  }
}
