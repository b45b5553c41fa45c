// The rules in NOTES.md, as definitions for claims to use. They read the stored fields directly,
// and share no helper or constant with the code that they judge.
import ./layout { Arrow, Group, Lane, Layout }
import ./presence { Heard }
import ./queues { Count }
import ./quickest { is_slower }
import ./sign { Poll, Sign, Signs }
import ./terrain { Conditions, Terrain }
import ./trails { Trails }

// A time counts as recent in both directions, since the clock may have been set back a little.
pub spec fn is_within(limit: Duration, at: Moment, now: Moment) -> Bool {
  now - at <= limit and at - now <= limit
}

pub spec fn is_silent(sign: Sign, last: Poll?, now: Moment) -> Bool {
  poll = last else return true
  not is_within(30s, poll.at, now)
    or (sign.pending is not none and poll.unconfirmed_for + (now - poll.at) > 30s)
}

// In the last 30 seconds, a poll has arrived or a stall has ended. Or else one may be under way.
pub spec fn may_have_tried_to_poll(heard: Heard, steady: MonotonicTime) -> Bool {
  steady - heard.arrived_at <= 30s
    or steady - heard.clear_spell.since <= 30s
    or steady - heard.clear_spell.until > 2s
}

// The length that routes go by while a count is fresh.
pub spec fn routed_length(lane: Lane, count: Count) -> Int {
  is_near = (count.passengers - count.steady_passengers).abs() * lane.seconds_per_passenger < 60
  if is_near { count.steady_passengers } else { count.passengers }
}

// In seconds.
pub spec fn expected_wait(lane: Lane, last: Count?, now: Moment) -> Int {
  count = last else return 600
  if is_within(2m, count.at, now) {
    routed_length(lane, count) * lane.seconds_per_passenger
  } else {
    max(600, count.passengers * lane.seconds_per_passenger)
  }
}

pub spec fn may_show(sign: Sign, group: Group, arrow: Arrow) -> Bool {
  sign.confirmed.get(group) == arrow
    or (sign.pending is some(pending) and pending.arrows.get(group) == arrow)
}

// The sign has pending arrows, and this is the version that they were sent with.
pub spec fn is_pending_version(sign: Sign, version: Int) -> Bool {
  sign.pending is not none and version == sign.confirmed_version + 1
}

// A confirmation ends the pending arrows if it names their version, and otherwise changes nothing.
pub spec fn follows_confirmation(was: Sign, version: Int, sign: Sign) -> Bool {
  if was.pending is some(pending) and is_pending_version(was, version) {
    sign.confirmed == pending.arrows and sign.confirmed_version == version and sign.pending is none
  } else {
    identical(sign, was)
  }
}

// The arrow points along a real corridor, with no stairs for those who need none, and not into a
// lane that would turn the group away.
pub spec fn is_suitable(layout: Layout, junction: Str, group: Group, arrow: Arrow) -> Bool {
  corridor = layout.corridors.get((junction, arrow.direction)) else return false
  corridor.to == arrow.to
    and not (corridor.has_stairs and group is :no_goods_step_free | :goods_step_free)
    and (if layout.lanes.get(arrow.to) is some(lane) { lane.accepts.has(group) })
}

pub spec fn shows_only_suitable(layout: Layout, junction: Str, sign: Sign) -> Bool {
  every group: Group, arrow: Arrow {
    if may_show(sign, group, arrow) { is_suitable(layout, junction, group, arrow) }
  }
}

pub spec fn all_arrows_suitable(layout: Layout, signs: Signs) -> Bool {
  every junction: Text {
    if signs.row(junction) is some(sign) { shows_only_suitable(layout, junction, sign) }
  }
}

pub spec fn all_at_junctions(layout: Layout, signs: Signs) -> Bool {
  every place: Text {
    if signs.row(place) is not none { layout.junctions.has(place) and not layout.lanes.has(place) }
  }
}

// The arrow's corridor is open, and so is the lane that it enters, if it enters one.
pub spec fn is_open_way(
  layout: Layout,
  conditions: Conditions,
  junction: Str,
  arrow: Arrow,
) -> Bool {
  corridor = layout.corridors.get((junction, arrow.direction)) else return false
  corridor.to == arrow.to
    and not conditions.closed_corridors.has(corridor.name)
    and (if layout.lanes.has(arrow.to) { conditions.open_lanes.has(arrow.to) })
}

pub spec fn is_usable(terrain: Terrain, junction: Str, arrow: Arrow) -> Bool {
  is_suitable(terrain.layout, junction, terrain.group, arrow)
    and is_open_way(terrain.layout, terrain.conditions, junction, arrow)
}

// Each of these places is an open lane, or has a sign whose confirmed and pending arrows both point
// along an open way to another of them. So nobody who enters them leaves, or meets a blank.
pub spec fn is_ready_route(terrain: Terrain, route: Set<Text>) -> Bool {
  every place in route {
    is_ready(terrain, place) and every next: Text {
      if may_lead(terrain.signs, terrain.group, place, next) { route.has(next) }
    }
  }
}

pub spec fn is_ready(terrain: Terrain, place: Str) -> Bool {
  sign = terrain.signs.row(place) else return terrain.conditions.open_lanes.has(place)
  sign.confirmed.get(terrain.group) is some(confirmed)
    and is_open_way(terrain.layout, terrain.conditions, place, confirmed)
    and (if sign.pending is some(pending) {
      pending.arrows.get(terrain.group) is some(arrow)
        and is_open_way(terrain.layout, terrain.conditions, place, arrow)
    })
}

// Whether the sign at `from` may be sending a group straight to `to`.
pub spec fn may_lead(signs: Signs, group: Group, from: Str, to: Str) -> Bool {
  sign = signs.row(from) else return false
  (sign.confirmed.get(group) is some(confirmed) and confirmed.to == to)
    or (sign.pending is some(pending)
      and pending.arrows.get(group) is some(arrow)
      and arrow.to == to)
}

// No confirmed or pending arrow leads out of these places.
pub spec fn leads_only_to(signs: Signs, group: Group, places: Set<Text>) -> Bool {
  every from in places {
    every to: Text {
      if may_lead(signs, group, from, to) { places.has(to) }
    }
  }
}

// A sign may begin to point at `to`: all that comes after it is ready, and doesn't come back.
pub spec fn may_start_leading(terrain: Terrain, junction: Str, to: Str) -> Bool {
  any route: Set<Text> {
    route.has(to) and not route.has(junction) and is_ready_route(terrain, route)
  }
}

// Whichever arrows the signs show, people who start here meet no blank and nothing that's closed.
pub spec fn has_sure_way(terrain: Terrain, place: Str) -> Bool {
  any route: Set<Text> { route.has(place) and is_ready_route(terrain, route) }
}

// Whether a group is still following an arrow from `from` to `to` that has been dropped.
pub spec fn is_still_followed(
  trails: Trails,
  now: Moment,
  group: Group,
  from: Str,
  to: Str,
) -> Bool {
  row = trails.row(from) else return false
  any trail in row {
    trail.group == group and trail.to == to and is_within(trail.lasts, trail.dropped_at, now)
  }
}

// The junction has a confirmed, pending or still-followed arrow straight into the lane.
pub spec fn holds_by_arrow(
  signs: Signs,
  trails: Trails,
  now: Moment,
  junction: Str,
  lane: Str,
) -> Bool {
  any group: Group {
    may_lead(signs, group, junction, lane) or is_still_followed(trails, now, group, junction, lane)
  }
}

// No confirmed, pending or still-followed arrow leads out of these places.
pub spec fn is_enclosed(
  signs: Signs,
  trails: Trails,
  now: Moment,
  group: Group,
  places: Set<Text>,
) -> Bool {
  every from in places {
    every to: Text {
      if may_lead(signs, group, from, to) or is_still_followed(trails, now, group, from, to) {
        places.has(to)
      }
    }
  }
}

// Nobody who is sent from the junction to `to` can come back, by any number of those arrows.
pub spec fn closes_no_loop(
  signs: Signs,
  trails: Trails,
  now: Moment,
  junction: Str,
  group: Group,
  to: Str,
) -> Bool {
  any places: Set<Text> {
    places.has(to) and not places.has(junction) and is_enclosed(signs, trails, now, group, places)
  }
}

// The arrow points along an open way. If it's new, the signs after it are ready. And unless its
// sign has no sure way, it turns nobody back and is no slower.
pub spec fn is_safe_to_send(
  terrain: Terrain,
  trails: Trails,
  now: Moment,
  junction: Str,
  arrow: Arrow,
) -> Bool {
  is_open_way(terrain.layout, terrain.conditions, junction, arrow)
    and ((terrain.signs.row(junction) is some(sign) and sign.confirmed.get(terrain.group) == arrow)
      or (may_start_leading(terrain, junction, arrow.to)
        and (not has_sure_way(terrain, junction)
          or (closes_no_loop(terrain.signs, trails, now, junction, terrain.group, arrow.to)
            and not is_slower(terrain, junction, arrow)))))
}

// Each of these signs may point at another of them, so some mix of their arrows forms a loop.
pub spec fn is_trap(signs: Signs, group: Group, places: [Text]) -> Bool {
  places.size > 0 and every from in places {
    any to in places { may_lead(signs, group, from, to) }
  }
}

pub spec fn is_loop_free(signs: Signs) -> Bool {
  every group: Group, places: List<Text> { not is_trap(signs, group, places) }
}

// The same rule as a passenger would put it: whichever arrow each sign shows, no walk that follows
// them ends where it began.
pub proof fn no_walk_returns(signs: Signs, group: Group, walk: List<Text>) {
  require is_loop_free(signs), walk.size >= 2
  require every step in 1..walk.size { may_lead(signs, group, walk[step - 1], walk[step]) }
  claim walk[0] != walk[walk.size - 1]

  // A walk that did end where it began would be a trap.
  prove not is_trap(signs, group, walk)
}

// Changing one sign makes no loop, if each place that it newly points at is ready.
pub proof fn stays_loop_free(
  layout: Layout,
  conditions: Conditions,
  before: Signs,
  after: Signs,
  junction: Text,
) {
  require is_loop_free(before)
  require only_ready_arrows_added(layout, conditions, before, after, junction)
  claim is_loop_free(after)

  prove every group: Group, places: List<Text> { not is_trap(after, group, places) } by {
    no_new_trap(layout, conditions, before, after, junction, group, places)
  }
}

pub spec fn only_ready_arrows_added(
  layout: Layout,
  conditions: Conditions,
  before: Signs,
  after: Signs,
  junction: Text,
) -> Bool {
  every group: Group, from: Text, to: Text {
    if may_lead(after, group, from, to) {
      may_lead(before, group, from, to)
        or (from == junction
          and may_start_leading(Terrain { layout, signs: before, conditions, group }, junction, to))
    }
  }
}

proof fn no_new_trap(
  layout: Layout,
  conditions: Conditions,
  before: Signs,
  after: Signs,
  junction: Text,
  group: Group,
  places: List<Text>,
) {
  require is_loop_free(before)
  require only_ready_arrows_added(layout, conditions, before, after, junction)
  claim not is_trap(after, group, places)

  // A new trap would use a new arrow, and so enter its route. Nothing leaves that route or has
  // changed in it, so the part of the trap that's inside would have been a trap before.
  prove not is_trap(before, group, places)
  prove every route: Set<Text> {
    if is_trap(after, group, places)
        and not route.has(junction)
        and is_ready_route(Terrain { layout, signs: before, conditions, group }, route) {
      every place in places { not route.has(place) }
    }
  } by {
    prove not is_trap(before, group, places.filter(place => route.has(place)))
  }
}
