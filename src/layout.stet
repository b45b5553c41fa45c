// The hall as its supervisors describe it: junctions, lanes, and the corridors between them.
import error
import json { Json }
import server/store

// Junctions and lanes are both called places, and no two places have the same name.
pub type Name = Text where is_name(it), "must be 1 to 40 of a-z, 0-9, - and _"

fn is_name(text: Str) -> Bool {
  1 <= text.size <= 40 and text.bytes.all(byte => byte is 'a'..='z' | '0'..='9' | '-' | '_')
}

// A sign has one arrow for each group of passengers.
pub table Group      | is_step_free: Bool {
  no_goods           | false
  no_goods_step_free | true
  goods              | false
  goods_step_free    | true
}

pub type Direction = ahead | ahead_right | right | back_right | back | back_left | left | ahead_left

// What a sign shows to one group, and the place that it leads to.
pub data Arrow { direction: Direction, to: Text }

pub type Meters = Int where 1 <= it <= 10_000
pub type ServiceSeconds = Int where 1 <= it <= 3_600

pub data Lane is Json {
  name: Name,
  accepts: List<Group> where it.size <= 4,
  seconds_per_passenger: ServiceSeconds = 20,

  // The groups that it accepts only as a last resort.
  fallback_for: List<Group> where it.size <= 4 = [],
}

// A corridor runs one way, from a junction whose sign points along it with `direction`. One that's
// walked both ways is listed twice, and may have the same name both times if they agree about
// stairs.
pub data Corridor is Json {
  name: Name,
  from: Name,
  direction: Direction,
  to: Name,
  meters: Meters,
  has_stairs: Bool,  // This has no default, so that stairs can't be left out by accident.
}

pub fn Corridor.arrow(self) -> Arrow { Arrow { direction: @direction, to: @to } }

pub data Description is Json {
  junctions: List<Name> where it.size <= 200,
  lanes: List<Lane> where it.size <= 200,
  corridors: List<Corridor> where it.size <= 1_000,
}

// A description that has been checked, and is arranged for looking things up.
pub type Layout {
  pub readonly junctions: Set<Name> = Set(),
  pub readonly lanes: Map<Text, Lane> = Map(),
  pub readonly corridors: Map<(Text, Direction), Corridor> = Map(),
}
  claim every key, corridor in @corridors { key == (corridor.from, corridor.direction) }
  claim every name in @junctions { not @lanes.has(name) }

pub Layout is store.Row
pub Layout is Equal

pub fn Layout.empty() -> Layout { Layout {} }

// Fails with a 400 that names the first field at fault.
pub fn Layout.new(description: Description) -> Layout {
  // The rules are judged by the layout, so it has to say just what the supervisor did.
  claim if succeeds {
    (every lane in description.lanes { result.lanes.get(lane.name) == lane })
      and (every corridor in description.corridors {
        result.corridors.get((corridor.from, corridor.direction)) == corridor
      })
      and (every _, corridor in result.corridors { description.corridors.has(corridor) })
  }

  claim if succeeds {
    every lane in description.lanes {
      every group in lane.fallback_for { lane.accepts.has(group) }
    }
  }

  // This isn't claimed of every Layout, since one that was stored without it still has to open.
  claim if succeeds {
    every there in description.corridors {
      every back in description.corridors {
        if there.name == back.name and there.from == back.to and there.to == back.from {
          there.has_stairs == back.has_stairs
        }
      }
    }
  }

  var layout = Layout {}
  for index, name in description.junctions {
    if layout.has_place(name) {
      fail invalid("junctions[{index}]", "another place has this name")
    }

    layout.junctions.add(name)
  }

  for index, lane in description.lanes {
    if layout.has_place(lane.name) {
      fail invalid("lanes[{index}].name", "another place has this name")
    }

    if lane.fallback_for.find_where(group => not lane.accepts.has(group)) is some(entry) {
      fail invalid("lanes[{index}].fallback_for[{entry}]", "the lane doesn't accept this group")
    }

    layout.lanes[lane.name] = lane
  }

  var listed = Set<(Name, Name, Name, Bool)>()  // by name, junction, end and stairs
  for index, corridor in description.corridors {
    if not layout.junctions.has(corridor.from) {
      fail invalid("corridors[{index}].from", "no junction has this name")
    }

    if not layout.has_place(corridor.to) or corridor.to == corridor.from {
      fail invalid("corridors[{index}].to", "no other junction or lane has this name")
    }

    if layout.corridors.has((corridor.from, corridor.direction)) {
      fail invalid("corridors[{index}].direction", "another corridor leaves that way")
    }

    if listed.has((corridor.name, corridor.to, corridor.from, not corridor.has_stairs)) {
      fail invalid(
        "corridors[{index}].has_stairs",
        "the way back has this name, and disagrees about stairs",
      )
    }

    _ = listed.add((corridor.name, corridor.from, corridor.to, corridor.has_stairs))
    layout.corridors[(corridor.from, corridor.direction)] = corridor
  }

  layout
}

fn invalid(field: Str, reason: error.Sentence) -> error.Error {
  error.with_field(error.bad_request(reason), field)
}

fn Layout.has_place(self, name: Str) -> Bool { @junctions.has(name) or @lanes.has(name) }

pub fn Layout.description(self) -> Description {
  Description {
    junctions: @junctions.keys(),
    lanes: @lanes.values(),
    corridors: @corridors.values(),
  }
}

pub fn Layout.corridor_names(self) -> Set<Text> {
  claim every name: Text {
    result.has(name) == any _, listed in @corridors { listed.name == name }
  }

  var names = Set<Text>()
  for _, corridor in @corridors { names.add(corridor.name) }
  names
}

// The names that have a listing whose junction, direction and end aren't in another layout.
pub fn Layout.names_cut_by(self, other: Layout) -> Set<Text> {
  claim every name: Text {
    result.has(name) == any _, listed in @corridors {
      listed.name == name and other.corridors.get((listed.from, listed.direction))?.to != listed.to
    }
  }

  var names = Set<Text>()
  for _, listed in @corridors {
    if other.corridor_for(listed.from, listed.arrow()) is none { names.add(listed.name) }
  }

  names
}

// The corridor that an arrow at this junction points along, if it still leads to the same place.
pub fn Layout.corridor_for(self, junction: Str, arrow: Arrow) -> read Corridor? {
  corridor = try @corridors.get((junction, arrow.direction))
  if corridor.to == arrow.to { corridor } else { none }
}

pub fn Layout.is_fallback(self, place: Str, group: Group) -> Bool {
  @lanes.get(place) is some(lane) and lane.fallback_for.has(group)
}

// Whether a group may ever be sent along a corridor, whatever is open.
pub fn Layout.suits(self, corridor: Corridor, group: Group) -> Bool {
  if corridor.has_stairs and group.is_step_free { return false }
  lane = @lanes.get(corridor.to) else return true
  lane.accepts.has(group)
}
