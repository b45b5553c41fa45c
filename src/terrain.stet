// The hall as it stands at one moment, which is what routes are planned from.
import ./layout { Corridor, Group, Layout }
import ./queues { Wait }
import ./sign { Signs }

// What's open, how long the waits are, and which signs are responding.
pub data Conditions {
  open_lanes: Map<Text, Wait> = Map(),
  closing_lanes: Set<Text> = Set(),  // These are among the open ones.
  closed_corridors: Set<Text> = Set(),
  responding: Set<Text> = Set(),  // the junctions whose signs can be changed
}

// Whether a corridor is open, and so is the lane that it enters, if it enters one.
pub fn Conditions.is_open(self, layout: Layout, corridor: Corridor) -> Bool {
  not @closed_corridors.has(corridor.name)
    and (@open_lanes.has(corridor.to) or not layout.lanes.has(corridor.to))
}

// One group's view of the hall. It's all that the group's plan depends on.
pub data Terrain {
  layout: read Layout,
  signs: read Signs,
  conditions: read Conditions,
  group: Group,
}

// Whether the group may be sent along a corridor now.
pub fn Terrain.allows(self, corridor: Corridor) -> Bool {
  @layout.suits(corridor, @group) and @conditions.is_open(@layout, corridor)
}
