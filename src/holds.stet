// What keeps a closing lane from closing. A junction can hold one in two ways:
// - By an arrow, if it has a confirmed, pending or still-followed one straight into the lane.
// - By a route, if its sign is responding and some group's plan points it straight into the lane.
import json { Json }
import ./layout { Group }
import ./planner { Plan }
import ./safety { holds_by_arrow, is_still_followed, may_lead }
import ./sign { Signs }
import ./spare_lanes { is_unplanned }
import ./state { State }
import ./terrain { Terrain }
import ./trails { Trails }

pub type Reason = walkers | silent | no_other_way | turning

pub data Hold is Json { junction: Text, reason: Reason }

// A junction that has dropped its arrow may have no sign, or be gone.
fn holders_by_arrow(signs: Signs, trails: Trails, lane: Str, now: Moment) -> Set<Text> {
  claim every junction: Text {
    result.has(junction) == holds_by_arrow(signs, trails, now, junction, lane)
  }

  pointing = signs.all().keys().filter(junction => is_pointing(signs, junction, lane))
  followed = trails.all().keys().filter(junction => has_walkers(trails, junction, lane, now))
  Set.of(pointing + followed)
}

fn is_pointing(signs: Signs, junction: Str, lane: Str) -> Bool {
  claim result == any group: Group { may_lead(signs, group, junction, lane) }

  signs.read(junction, sign => Group.all.any(group => sign.may_point_at(lane, group))) == true
}

fn has_walkers(trails: Trails, junction: Str, lane: Str, now: Moment) -> Bool {
  claim result == any group: Group { is_still_followed(trails, now, group, junction, lane) }

  trails.read(junction, row => row.any(trail => trail.to == lane and trail.is_followed(now)))
    == true
}

fn holders_by_route(plan: Plan, lane: Str) -> List<Text> {
  claim every junction: Text { result.has(junction) == (plan.get(junction)?.to == lane) }

  var junctions = List<Text>()
  for junction, arrow in plan {
    if arrow.to == lane { junctions.push(junction) }
  }

  junctions
}

// Whether no junction holds a lane. Planning is slow, so this stops at the first hold.
pub fn is_free(state: State, lane: Str, now: Moment) -> Bool {
  claim if result {
    state.has_no_arrow_into(lane, now) and state.can_spare(lane, now)
  } else {
    not state.has_no_arrow_into(lane, now) or state.needs(lane, now)
  }

  if not holders_by_arrow(state.signs, state.trails, lane, now).is_empty() { return false }

  (layout, conditions) = (state.layout(), state.conditions(now))
  for done, group in Group.all {
    invariant every earlier in Group.all[..done] {
      is_unplanned(Terrain { layout, signs: state.signs, conditions, group: earlier }, lane)
    }

    plan = planner.plan(Terrain { layout, signs: state.signs, conditions, group })
    if not holders_by_route(plan, lane).is_empty() { return false }
  }

  true
}

// Returns what holds each closing lane and why, in the order of the junctions' names.
pub fn explain(state: State, now: Moment) -> Map<Text, List<Hold>> {
  if state.closing_lanes.size() == 0 { return Map() }  // That saves planning the routes.

  (layout, conditions) = (state.layout(), state.conditions(now))
  routes = Map.of(Group.all, group => {
    (group, planner.search(Terrain { layout, signs: state.signs, conditions, group }))
  })

  Map.of(conditions.closing_lanes.keys(), lane => {
    by_arrow = holders_by_arrow(state.signs, state.trails, lane, now)
    by_route = Set.of(Group.all.flat_map(group => holders_by_route(routes[group].plan, lane)))
    holds = by_arrow.union(by_route).keys().sorted().map(junction => {
      groups = groups_pointed_into(state.signs, junction, lane)
      reason = first_reason(
        holds_by_route: by_route.has(junction),
        shows_arrow: not groups.is_empty(),
        is_responding: conditions.responding.has(junction),
        ends_at_closing_lane: groups.any(group => routes[group].end_at_closing_lane(junction)),
      )

      Hold { junction, reason }
    })

    (copy lane, holds)
  })
}

fn groups_pointed_into(signs: Signs, junction: Str, lane: Str) -> List<Group> {
  signs.read(junction, sign => Group.all.filter(group => sign.may_point_at(lane, group))) else []
}

// The last column is about the planned route of any group that the sign points into the lane.
table first_reason(
  holds_by_route: Bool,
  shows_arrow: Bool,
  is_responding: Bool,
  ends_at_closing_lane: Bool,
) -> Reason {
  true  | _     | _     | _     => :no_other_way
  false | false | _     | _     => :walkers
  false | true  | false | _     => :silent
  false | true  | true  | true  => :no_other_way
  false | true  | true  | false => :turning
}
