// Lemmas about the times by what the signs may be showing. None of this runs.
part of quickest

pub spec fn is_at_most(times: Times, place: Str, limit: Int) -> Bool {
  times.get(place) is some(seconds) and seconds <= limit
}

// What the signs show is never quicker than the best that they could.
pub proof fn no_shown_time_is_better(terrain: Terrain, best: Times, plan: Plan, shown: Times) {
  require has_best_times(terrain, best, plan), has_shown_times(terrain, shown)
  claim every place, seconds in shown { is_at_most(best, place, seconds) }

  // The nearest place that was quicker would lead only to places that aren't.
  quicker = shown.entry_list().filter(entry => not is_at_most(best, entry.key, entry.value))
  if quicker.min_by(entry => entry.value) is some(nearest) {
    next_time_is_no_better(terrain, best, plan, shown, nearest.key, nearest.value)
  }
}

proof fn next_time_is_no_better(
  terrain: Terrain,
  best: Times,
  plan: Plan,
  shown: Times,
  place: Text,
  limit: Int,
) {
  require has_best_times(terrain, best, plan),
    has_shown_times(terrain, shown),
    shown.get(place) == limit
  require every nearer, seconds in shown {
    if seconds < limit { is_at_most(best, nearer, seconds) }
  }

  claim is_at_most(best, place, limit)

  if seconds_at_lane(terrain, place) == limit {
    prove takes(terrain, best, place, none, limit)
    return
  }

  quicker_onward(terrain, shown, best, place, limit)
  confirmed = terrain.signs.row(place)?.confirmed.get(terrain.group)
  if terrain.conditions.responding.has(place) {
    if seconds_along(terrain, best, place, confirmed) is some(seconds) {
      prove seconds <= limit and takes(terrain, best, place, confirmed, seconds)
    }
  } else if seconds_past_silent(terrain, best, place) is some(seconds) {
    prove takes(terrain, best, place, none, seconds)
  }
}

// If the places after a sign take no longer by other times, then neither does the sign.
pub proof fn quicker_onward(terrain: Terrain, times: Times, other: Times, place: Text, limit: Int) {
  require seconds_past_silent(terrain, times, place) == limit
  require every nearer, seconds in times {
    if seconds < limit { is_at_most(other, nearer, seconds) }
  }

  claim seconds_past_silent(terrain, other, place) is some(seconds) and seconds <= limit
}

// A place has just one shown time, so any list of them settles whether an arrow is slower.
pub proof fn shown_times_decide(terrain: Terrain, shown: Times, junction: Str, arrow: Arrow) {
  require has_shown_times(terrain, shown)
  claim is_slower(terrain, junction, arrow) == is_slower_by(terrain, shown, junction, arrow)

  prove every other: Times {
    if has_shown_times(terrain, other) {
      other.get(junction) == shown.get(junction) and other.get(arrow.to) == shown.get(arrow.to)
    }
  } by {
    no_shown_time_is_better(all_silent(terrain), shown, Map(), other)
    no_shown_time_is_better(all_silent(terrain), other, Map(), shown)
  }
}

// Every place on a sure way has a shown time, so `is_slower` lets no arrow off for want of one. The
// bound only says that the times are far from overflowing.
pub proof fn sure_ways_are_timed(terrain: Terrain, shown: Times, route: Set<Text>) {
  require is_loop_free(terrain.signs), all_arrows_suitable(terrain.layout, terrain.signs)
  require is_ready_route(terrain, route)
  require has_shown_times(terrain, shown), every _, seconds in shown { seconds < 1 << 62 }
  claim every place in route { shown.has(place) }

  // Each place that had none would lead to another, and they'd form a loop.
  untimed = route.keys().filter(place => not shown.has(place))
  prove every place: Text {
    untimed.has(place) == (route.has(place) and not shown.has(place))
  }

  prove not is_trap(terrain.signs, terrain.group, untimed)
  prove every place in untimed {
    any next in untimed { may_lead(terrain.signs, terrain.group, place, next) }
  } by {
    untimed_leads_to_untimed(terrain, shown, place)
    prove every next: Text {
      if not shown.has(next) and may_lead(terrain.signs, terrain.group, place, next) {
        untimed.has(next)
      }
    }
  }
}

proof fn untimed_leads_to_untimed(terrain: Terrain, shown: Times, place: Text) {
  require all_arrows_suitable(terrain.layout, terrain.signs)
  require is_ready(terrain, place)
  require has_shown_times(terrain, shown), every _, seconds in shown { seconds < 1 << 62 }
  require not shown.has(place)
  claim any next: Text {
    not shown.has(next) and may_lead(terrain.signs, terrain.group, place, next)
  }

  if seconds_at_lane(terrain, place) is some(seconds) {
    prove takes(all_silent(terrain), shown, place, none, seconds)
  }

  if seconds_past_silent(terrain, shown, place) is some(seconds) {
    prove takes(all_silent(terrain), shown, place, none, seconds)
  }

  sign = terrain.signs.row(place) else return
  if sign.confirmed.get(terrain.group) is some(arrow) {
    prove may_show(sign, terrain.group, arrow)
    prove is_usable(terrain, place, arrow)
    prove may_lead(terrain.signs, terrain.group, place, arrow.to)
  }

  if sign.pending is some(pending) and pending.arrows.get(terrain.group) is some(arrow) {
    prove may_show(sign, terrain.group, arrow)
    prove is_usable(terrain, place, arrow)
    prove may_lead(terrain.signs, terrain.group, place, arrow.to)
  }
}
