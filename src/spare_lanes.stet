// When a lane can be spared, as definitions for claims to use, and why closing such a lane takes
// away nobody's only way. None of this runs.
import ./last_resort { Lengths, follows_plan, has_bare_lanes, have_ways, plan_strands_nobody }
import ./planner { Plan }
import ./progress { Rollout }
import ./quickest { is_quickest }
import ./safety { may_lead }
import ./terrain { Terrain }

// The quickest plan points some responding sign straight into the lane.
pub spec fn is_planned_into(terrain: Terrain, lane: Str) -> Bool {
  any plan: Plan { is_quickest(terrain, plan) and not avoids(plan, lane) }
}

// It points none there.
pub spec fn is_unplanned(terrain: Terrain, lane: Str) -> Bool {
  any plan: Plan { is_quickest(terrain, plan) and avoids(plan, lane) }
}

spec fn avoids(plan: Plan, lane: Str) -> Bool {
  every _, arrow in plan { arrow.to != lane }
}

// No route enters the lane, either by the quickest plan or by what any sign may be showing.
pub spec fn can_spare(terrain: Terrain, lane: Str) -> Bool {
  is_unplanned(terrain, lane)
    and every junction: Text { not may_lead(terrain.signs, terrain.group, junction, lane) }
}

// So such a lane is nobody's only way. A responding sign that could have a sure way has a planned
// one, which ends elsewhere whichever arrows the silent signs show.
pub proof fn spare_lane_is_no_only_way(
  rollout: Rollout,
  lengths: Lengths,
  lane: Text,
  walk: List<Text>,
) {
  require is_quickest(rollout.terrain, rollout.plan), avoids(rollout.plan, lane)
  require can_spare(rollout.terrain, lane)
  require has_bare_lanes(rollout.terrain), rollout.terrain.conditions.open_lanes.has(lane)
  require have_ways(rollout.terrain, lengths, :closing_fallback)
  require follows_plan(rollout, walk), lengths.has(walk[0])
  require rollout.terrain.conditions.responding.has(walk[0])
  claim rollout.plan.has(walk[0]) and walk[walk.size - 1] != lane

  plan_strands_nobody(rollout.terrain, rollout.plan, lengths, walk[0])
}
