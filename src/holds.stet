// What keeps a closing lane from closing: the junctions that may still be sending people into it,
// or are about to.
import json { Json }
import ./last_resort
import ./layout { Group, Layout }
import ./planner
import ./safety { holds_by_arrow, is_still_followed, may_lead }
import ./sign { Signs }
import ./spare_lanes { is_planned_into, is_unplanned }
import ./terrain { Conditions, Terrain }
import ./trails { Trails }

pub type Reason = walkers | silent | no_other_way | turning

pub data Hold is Json { junction: Text, reason: Reason }

// Returns the junctions that hold a lane by an arrow. One that has dropped it may have no sign, or
// be gone.
pub fn holders_by_arrow(signs: Signs, trails: Trails, lane: Str, now: Moment) -> Set<Text> {
  claim every junction: Text {
    result.has(junction) == holds_by_arrow(signs, trails, now, junction, lane)
  }

  pointing = signs.all().keys().filter(junction => is_pointing(signs, junction, lane))
  followed = trails.all().keys().filter(junction => has_walkers(trails, junction, lane, now))
  Set.of(pointing + followed)
}

fn is_pointing(signs: Signs, junction: Str, lane: Str) -> Bool {
  claim result == any group: Group { may_lead(signs, group, junction, lane) }

  signs.read(junction, sign => Group.all.any(group => sign.may_point_at(lane, group))) == true
}

fn has_walkers(trails: Trails, junction: Str, lane: Str, now: Moment) -> Bool {
  claim result == any group: Group { is_still_followed(trails, now, group, junction, lane) }

  trails.read(junction, row => row.any(trail => trail.to == lane and trail.is_followed(now)))
    == true
}

// Whether some group's quickest route goes straight into the lane from a responding sign.
pub fn is_on_a_route(layout: Layout, signs: Signs, conditions: Conditions, lane: Str) -> Bool {
  claim if result {
    any group: Group {
      is_planned_into(Terrain { layout, signs, conditions, group }, lane)
    }
  } else {
    every group: Group {
      is_unplanned(Terrain { layout, signs, conditions, group }, lane)
    }
  }

  for group in Group.all {
    plan = planner.plan(Terrain { layout, signs, conditions, group })
    if plan.any((_, arrow) => arrow.to == lane) { return true }
  }

  false
}

// Returns what holds each closing lane and why, in the order of the junctions' names.
pub fn explain(
  layout: Layout,
  signs: Signs,
  trails: Trails,
  conditions: Conditions,
  now: Moment,
) -> Map<Text, List<Hold>> {
  routes = Map.of(Group.all, group => {
    (group, planner.routes_to_closing_lanes(Terrain { layout, signs, conditions, group }))
  })

  Map.of(conditions.closing_lanes.keys(), lane => {
    var routed = Set<Text>()
    for _, plan in routes {
      for junction, arrow in plan {
        if arrow.to == lane { routed.add(junction) }
      }
    }

    holds = holders_by_arrow(signs, trails, lane, now)
      .union(routed)
      .keys()
      .sorted()
      .map(junction => {
        if routed.has(junction) { return Hold { junction, reason: :no_other_way } }
        groups = signs.read(
          junction,
          sign => Group.all.filter(group => sign.may_point_at(lane, group)),
        ) else []
        reason = first_reason(
          has_arrow: not groups.is_empty(),
          is_responding: conditions.responding.has(junction),
          has_no_other_way: groups.any(group => routes[group].has(junction)),
        )

        Hold { junction, reason }
      })

    (copy lane, holds)
  })
}

table first_reason(has_arrow: Bool, is_responding: Bool, has_no_other_way: Bool) -> Reason {
  false | _     | _     => :walkers
  true  | false | _     => :silent
  true  | true  | true  => :no_other_way
  true  | true  | false => :turning
}
