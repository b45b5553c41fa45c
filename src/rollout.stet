// Decides when a sign may change to its planned arrows: only once the signs after it have.
import ./layout { Arrow, Group, Layout }
import ./planner { Conditions, Plan }
import ./safety { is_open_way, is_ready, is_ready_route, is_suitable, may_lead, may_start_leading }
import ./sign { Arrows, Sign, Signs }

// Returns what a sign with nothing pending should show next.
pub fn next_arrows(
  layout: Layout,
  signs: Signs,
  conditions: Conditions,
  junction: Str,
  sign: Sign,
) -> Arrows {
  claim every _, arrow in result { is_open_way(layout, conditions, junction, arrow) }
  claim every group, arrow in result {
    sign.confirmed.get(group) == arrow or is_suitable(layout, junction, group, arrow)
  }

  claim every group, arrow in result {
    sign.confirmed.get(group) == arrow
      or may_start_leading(layout, signs, conditions, junction, group, arrow.to)
  }

  var arrows = Map<Group, Arrow>()
  for group in Group.all {
    plan = planner.plan(layout, signs, conditions, group)
    view = GroupView { layout, signs, conditions, group, plan }
    if view.next_arrow(junction, sign.confirmed.get(group)) is some(arrow) { arrows[group] = arrow }
  }

  arrows
}

// The hall as one group of passengers finds it. Each group's arrows change independently.
data GroupView {
  layout: read Layout,
  signs: read Signs,
  conditions: read Conditions,
  group: Group,
  plan: Plan,
}

fn GroupView.next_arrow(self, junction: Str, current: Arrow?) -> Arrow? {
  claim if result is some(arrow) {
    (current == arrow and is_open_way(@layout, @conditions, junction, arrow))
      or (@plan.get(junction) == arrow
        and (current == arrow
          or may_start_leading(@layout, @signs, @conditions, junction, @group, arrow.to)))
  }

  planned = try @plan.get(junction)
  if current == planned or @settled_route(planned.to, junction) is not none { return planned }

  // While it waits for the signs after it, the sign mustn't go on pointing at something closed.
  if current is some(arrow) and @is_open(junction, arrow) { arrow } else { none }
}

fn GroupView.is_open(self, junction: Str, arrow: Arrow) -> Bool {
  @layout.corridor_for(junction, arrow) is some(corridor) and @conditions.is_open(@layout, corridor)
}

// Returns every place that passengers may reach from `start`, if all of them are settled and none
// is the junction that's about to change.
fn GroupView.settled_route(self, start: Str, changing: Str) -> Set<Text>? {
  claim if result is some(route) {
    route.has(start)
      and not route.has(changing)
      and is_ready_route(@layout, @signs, @conditions, @group, route)
  }

  var route = Set<Text>(), unvisited: List<Text> = [start]
  while unvisited.pop() is some(place) {
    invariant not route.has(changing) and (route.has(start) or unvisited.has(start))
    invariant every visited in route { is_ready(@layout, @signs, @conditions, @group, visited) }
    invariant every visited in route {
      every next: Text {
        if may_lead(@signs, @group, visited, next) { route.has(next) or unvisited.has(next) }
      }
    }

    if place == changing { return none }
    if route.has(place) { continue }
    unvisited.append(try @settled_exits(place))
    route.add(place)
  }

  route
}

// Returns the places that a settled place leads to. An open lane is settled, and leads nowhere. So
// is a sign that surely shows an open way, unless it's responding and has yet to follow the plan.
fn GroupView.settled_exits(self, place: Str) -> List<Text>? {
  claim if result is some(exits) {
    is_ready(@layout, @signs, @conditions, @group, place) and every next: Text {
      if may_lead(@signs, @group, place, next) { exits.has(next) }
    }
  }

  sign = @signs.get(place) else {
    return if @conditions.open_lanes.has(place) { some([]) } else { none }
  }

  var exits = List<Text>()
  for possible in sign.possible_arrows(@group) {
    arrow = try possible
    if not @is_open(place, arrow) { return none }
    if @conditions.responding.has(place) and @plan.get(place) != arrow { return none }
    exits.push(arrow.to)
  }

  exits
}
