// Decides when a sign may change to its planned arrows: only once the signs after it have, nobody
// who is on their way would be turned back, and the new way is no slower.
import ./layout { Arrow, Group, Layout }
import ./planner { Plan, Times }
import ./progress { Rollout, is_due_arrow }
import ./quickest { has_shown_times, is_slower }
import ./safety {
  closes_no_loop, has_sure_way, is_enclosed, is_open_way, is_ready, is_ready_route,
  is_still_followed, is_suitable, leads_only_to, may_lead, may_start_leading,
}
import ./sign { Arrows, Sign, Signs }
import ./terrain { Conditions, Terrain }
import ./trails { Trails, followed_exits }

// Returns what a sign with nothing pending should show next.
pub fn next_arrows(
  layout: Layout,
  signs: Signs,
  trails: Trails,
  conditions: Conditions,
  now: Moment,
  junction: Str,
  sign: Sign,
) -> Arrows {
  claim every _, arrow in result { is_open_way(layout, conditions, junction, arrow) }
  claim every group, arrow in result {
    sign.confirmed.get(group) == arrow or is_suitable(layout, junction, group, arrow)
  }

  claim every group, arrow in result {
    sign.confirmed.get(group) == arrow
      or may_start_leading(Terrain { layout, signs, conditions, group }, junction, arrow.to)
  }

  // Only a sign that has no sure way is ever given an arrow that turns people back, or is slower.
  claim every group, arrow in result {
    sign.confirmed.get(group) == arrow
      or not has_sure_way(Terrain { layout, signs, conditions, group }, junction)
      or (closes_no_loop(signs, trails, now, junction, group, arrow.to)
        and not is_slower(Terrain { layout, signs, conditions, group }, junction, arrow))
  }

  // No arrow comes early, late or by a slower route.
  claim every group: Group {
    is_due_arrow(
      Terrain { layout, signs, conditions, group },
      trails,
      now,
      junction,
      sign.confirmed.get(group),
      result.get(group),
    )
  }

  var arrows = Map<Group, Arrow>()
  for group in Group.all {
    terrain = Terrain { layout, signs, conditions, group }
    group_plan = GroupPlan { terrain, plan: planner.plan(terrain), trails, now }
    if group_plan.next_arrow(junction, sign.confirmed.get(group)) is some(arrow) {
      arrows[group] = arrow
    }
  }

  arrows
}

// One group's plan, and all that can hold it up. Each group's arrows change independently. This is
// the running twin of `progress.Rollout`, which its claims compare it with.
data GroupPlan { terrain: Terrain, plan: Plan, trails: read Trails, now: Moment }

spec fn GroupPlan.rollout(self) -> Rollout {
  Rollout { terrain: @terrain, plan: @plan, trails: @trails, now: @now }
}

fn GroupPlan.next_arrow(self, junction: Str, current: Arrow?) -> Arrow? {
  claim result == @rollout().due_arrow(junction, current)
  claim if result is some(arrow) {
    (current == arrow and is_open_way(@terrain.layout, @terrain.conditions, junction, arrow))
      or (@plan.get(junction) == arrow
        and (current == arrow or may_start_leading(@terrain, junction, arrow.to)))
  }

  claim if result is some(arrow) and current != arrow and has_sure_way(@terrain, junction) {
    closes_no_loop(@terrain.signs, @trails, @now, junction, @terrain.group, arrow.to)
      and not is_slower(@terrain, junction, arrow)
  }

  // Nothing holds up a sign that has no sure way, once its planned one is sure.
  claim if @plan.get(junction) is some(arrow)
      and has_sure_way(@terrain, arrow.to)
      and not has_sure_way(@terrain, junction) {
    result == arrow
  }

  // Waiting never blanks a sign whose arrow is open.
  claim if @plan.has(junction)
      and current is some(arrow)
      and is_open_way(@terrain.layout, @terrain.conditions, junction, arrow) {
    result is not none
  }

  planned = try @plan.get(junction)
  if current == planned or @may_turn(junction, planned) { return planned }

  // While it waits, the sign mustn't go on pointing at something closed.
  if current is some(arrow) and @is_open(junction, arrow) { arrow } else { none }
}

// Whether the sign at a junction may begin to show an arrow.
fn GroupPlan.may_turn(self, junction: Str, arrow: Arrow) -> Bool {
  claim result == @rollout().is_due(junction, arrow)
  claim if result { may_start_leading(@terrain, junction, arrow.to) }

  route = @sure_route(arrow.to) else return false
  if route.has(junction) { return false }

  // A sign with no sure way takes the new one at once, even if that turns people back. It doesn't
  // wait for later signs to follow the plan either, since trails may have made them late.
  if @sure_route(junction) is none { return true }

  shown = planner.shown_times(@terrain)
  not @has_to_wait(shown, junction, arrow) and @have_caught_up(shown, arrow.to)
}

// Whether an arrow would be slower than what the junction's sign now shows, or would close a loop.
fn GroupPlan.has_to_wait(self, shown: Times, junction: Str, arrow: Arrow) -> Bool {
  proved require has_shown_times(@terrain, shown)
  claim result == @rollout().has_to_wait(junction, arrow)

  proof quickest.shown_times_decide(@terrain, shown, junction, arrow)
  is_slower = shown.get(junction) is some(present)
    and planner.seconds_by(@terrain, shown, junction, arrow) is some(seconds)
    and seconds > present
  is_slower or @closes_loop(junction, arrow.to)
}

fn GroupPlan.is_open(self, junction: Str, arrow: Arrow) -> Bool {
  @terrain.layout.corridor_for(junction, arrow) is some(corridor)
    and @terrain.conditions.is_open(@terrain.layout, corridor)
}

// Returns every place that passengers may reach from `start`, if it surely leads to an open lane.
fn GroupPlan.sure_route(self, start: Str) -> Set<Text>? {
  claim if result is some(route) { route.has(start) and is_ready_route(@terrain, route) }

  claim if result is none { not has_sure_way(@terrain, start) }

  // It has no other places.
  claim if result is some(route) {
    every places: Set<Text> {
      if places.has(start) and leads_only_to(@terrain.signs, @terrain.group, places) {
        every place in route { places.has(place) }
      }
    }
  }

  var route = Set<Text>(), unvisited: List<Text> = [start]
  while unvisited.pop() is some(place) {
    invariant every ready: Set<Text> {
      if ready.has(start) and is_ready_route(@terrain, ready) {
        every next in unvisited { ready.has(next) }
      }
    }

    invariant every places: Set<Text> {
      if places.has(start) and leads_only_to(@terrain.signs, @terrain.group, places) {
        (every visited in route { places.has(visited) })
          and every next in unvisited { places.has(next) }
      }
    }

    invariant route.has(start) or unvisited.has(start)
    invariant every visited in route { is_ready(@terrain, visited) }
    invariant every visited in route {
      every next: Text {
        if may_lead(@terrain.signs, @terrain.group, visited, next) {
          route.has(next) or unvisited.has(next)
        }
      }
    }

    if route.has(place) { continue }
    unvisited.append(try @open_exits(place))
    route.add(place)
  }

  route
}

// Returns the places that a sign leads to, if it surely shows an open way. An open lane leads
// nowhere.
fn GroupPlan.open_exits(self, place: Str) -> List<Text>? {
  claim (result is not none) == is_ready(@terrain, place)
  claim if result is some(exits) {
    every next: Text {
      exits.has(next) == may_lead(@terrain.signs, @terrain.group, place, next)
    }
  }

  sign = @terrain.signs.get(place) else {
    return if @terrain.conditions.open_lanes.has(place) { some([]) } else { none }
  }

  var exits = List<Text>()
  for possible in sign.possible_arrows(@terrain.group) {
    arrow = try possible
    if not @is_open(place, arrow) { return none }
    exits.push(arrow.to)
  }

  exits
}

// Whether people who were sent from a junction to `to` could come back to it, by arrows that may be
// showing or are still followed.
fn GroupPlan.closes_loop(self, junction: Str, to: Str) -> Bool {
  claim result == not closes_no_loop(@terrain.signs, @trails, @now, junction, @terrain.group, to)

  var reached = Set<Text>(), unvisited: List<Text> = [to]
  while unvisited.pop() is some(place) {
    invariant every places: Set<Text> {
      if places.has(to) and is_enclosed(@terrain.signs, @trails, @now, @terrain.group, places) {
        every next in unvisited { places.has(next) }
      }
    }

    invariant not reached.has(junction) and (reached.has(to) or unvisited.has(to))
    invariant every from in reached {
      every next: Text {
        if may_lead(@terrain.signs, @terrain.group, from, next)
            or is_still_followed(@trails, @now, @terrain.group, from, next) {
          reached.has(next) or unvisited.has(next)
        }
      }
    }

    if place == junction { return true }
    if reached.has(place) { continue }
    unvisited.append(@shown_exits(place))
    unvisited.append(followed_exits(@trails, place, @terrain.group, @now))
    reached.add(place)
  }

  prove is_enclosed(@terrain.signs, @trails, @now, @terrain.group, reached)
  false
}

// The places that a sign may be pointing at, open or not.
fn GroupPlan.shown_exits(self, place: Str) -> List<Text> {
  claim every next: Text {
    result.has(next) == may_lead(@terrain.signs, @terrain.group, place, next)
  }

  arrows = @terrain.signs.read(place, sign => sign.possible_arrows(@terrain.group)) else return []
  arrows.filter_map(possible => possible?.to)
}

// Whether every responding sign on the planned route from `start` shows its planned arrow, apart
// from any that has to wait.
fn GroupPlan.have_caught_up(self, shown: Times, start: Str) -> Bool {
  proved require has_shown_times(@terrain, shown)
  claim result == @rollout().has_caught_up(start)

  spec rollout = @rollout()
  var reached = Set<Text>(), unvisited: List<Text> = [start], behind = List<(Text, Arrow)>()
  while unvisited.pop() is some(place) {
    invariant reached.has(start) or unvisited.has(start)
    invariant every from in reached {
      every next: Text {
        if rollout.goes(from, next) { reached.has(next) or unvisited.has(next) }
      }
    }

    invariant every places: Set<Text> {
      if places.has(start) and rollout.stays_in(places) {
        (every visited in reached { places.has(visited) })
          and every next in unvisited { places.has(next) }
      }
    }

    invariant every (junction, arrow) in behind {
      reached.has(junction)
        and @plan.get(junction) == arrow
        and not rollout.shows_only(junction, arrow)
    }

    invariant every junction in reached {
      if @plan.get(junction) is some(arrow) and not rollout.shows_only(junction, arrow) {
        behind.has((junction, arrow))
      }
    }

    if not reached.add(place) { continue }
    planned = @plan.get(place) else {
      unvisited.append(@shown_exits(place))  // It's a lane, or its sign is silent.
      continue
    }

    sign = @terrain.signs.get(place) else panic("a planned junction has no sign")
    if sign.possible_arrows(@terrain.group).any(possible => possible != planned) {
      behind.push((place, planned))
    }

    unvisited.push(planned.to)
  }

  prove rollout.stays_in(reached)
  behind.all(((junction, arrow)) => @has_to_wait(shown, junction, arrow))
}
