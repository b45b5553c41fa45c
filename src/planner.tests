import ./layout { Group, Layout }
import ./queues { Wait }
import ./sample { corridor, hall_of, sample_hall, sign_showing }
import ./sign { Signs }

fn conditions_with(open_lanes: [(Text, Wait)]) -> Conditions {
  Conditions { open_lanes: Map.of_pairs(open_lanes), responding: Set.of(["entry", "west", "east"]) }
}

// Returns where the signs at entry, west and east should send a group, with "-" for nowhere.
fn targets(conditions: Conditions, group: Group, signs: Signs = Signs()) -> Text {
  arrows = plan(Terrain { layout: Layout(sample_hall()), signs, conditions, group })
  ["entry", "west", "east"].map(junction => copy (arrows.get(junction)?.to else "-")).join(" ")
}

test "passengers walk further when that saves more time than it takes" {
  expect targets(conditions_with([("green-1", 29), ("green-2", 0)]), :no_goods)
    == "west green-1 green-2"
  expect targets(conditions_with([("green-1", 31), ("green-2", 0)]), :no_goods)
    == "west east green-2"
  expect targets(conditions_with([("green-1", 0), ("green-2", 31)]), :no_goods)
    == "west green-1 west"
}

test "goods go only to a lane that takes them, and step-free routes go around the stairs" {
  conditions = conditions_with([("green-1", 0), ("green-2", 0), ("red", 9_000)])
  expect targets(conditions, :goods) == "red east red"
  expect targets(conditions, :goods_step_free) == "west east red"
}

test "with no open way, there's no arrow" {
  expect targets(conditions_with([("green-1", 0)]), :goods) == "- - -"

  var conditions = conditions_with([("red", 0)])
  conditions.closed_corridors.add("concourse")
  expect targets(conditions, :goods) == "red - red"
  expect targets(conditions, :goods_step_free) == "- - red"
}

// The same for passengers with no goods, when west is silent and may show either of two arrows.
fn targets_past(confirmed: Arrow?, pending: Arrow?, open_lanes: [(Text, Wait)]) -> Text {
  var conditions = conditions_with(open_lanes), signs = Signs()
  _ = conditions.responding.swap_remove("west")
  signs.put("west", sign_showing(:no_goods, confirmed, pending))
  targets(conditions, :no_goods, signs)
}

const to_lane = Arrow { direction: :left, to: "green-1" }
const to_east = Arrow { direction: :ahead, to: "east" }

test "a route passes a silent sign only if both of its arrows lead to an open lane" {
  expect targets_past(to_lane, to_lane, [("green-1", 0)]) == "west - west"
  expect targets_past(to_lane, to_east, [("green-1", 0), ("green-2", 0)]) == "west - green-2"
  expect targets_past(to_lane, to_east, [("green-2", 0)]) == "- - green-2"
  expect targets_past(none, to_lane, [("green-1", 0)]) == "- - -"
}

test "no sign points at a silent one that may point back" {
  expect targets_past(to_lane, to_east, [("green-1", 0), ("green-2", 900)]) == "west - green-2"
  expect targets_past(to_east, to_lane, [("green-1", 0)]) == "- - -"
}

test "a junction with no sign is avoided" {
  var conditions = conditions_with([("green-1", 0), ("green-2", 900)])
  _ = conditions.responding.swap_remove("west")
  expect targets(conditions, :no_goods) == "- - green-2"
}

test "a closing lane is a last resort, and two of them are timed as usual" {
  var conditions = conditions_with([("green-1", 0), ("green-2", 100_000 * 3_600), ("red", 0)])
  conditions.closing_lanes = Set.of(["green-1", "red"])
  expect targets(conditions, :no_goods) == "west east green-2"
  expect targets(conditions, :goods) == "red east red"

  conditions.closing_lanes.add("green-2")
  expect targets(conditions, :no_goods) == "west green-1 west"
}

test "a fallback lane comes after the longest walk and queue that a hall can have" {
  chain = List.filled_by(199, index => corridor("j{index}", :ahead, "j{index + 1}", 10_000))
  var hall =
    hall_of(chain + [corridor("j199", :ahead, "far", 10_000), corridor("j0", :left, "near", 1)])
  hall.lanes[1].fallback_for = [:no_goods]
  var conditions = conditions_with([("far", 100_000 * 3_600), ("near", 0)])
  conditions.responding = Set.of(hall.junctions)
  for (group, to) in [(Group.no_goods, "j1"), (Group.goods, "near")] {
    expect plan(Terrain { layout: Layout(hall), signs: Signs(), conditions, group })["j0"].to == to
  }
}
