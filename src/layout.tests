import random
import ./sample { corridor, lift_hall, sample_hall, steady_at }
import ./state { State }

// Returns the field that's refused once the sample hall has been edited.
fn refused_field(make_edit: fn(edit Description)) -> Text? {
  var description = sample_hall()
  make_edit(edit description)
  _ = Layout(description) catch e { return copy error.field_of(e) }
  none
}

expect Layout(sample_hall()).description() == sample_hall()

test "no two places have the same name" {
  expect refused_field(hall => hall.junctions.push("west")) == "junctions[3]"
  expect refused_field(hall => hall.junctions.push("red")) == "lanes[2].name"
  expect refused_field(hall => hall.lanes[1].name = "green-1") == "lanes[1].name"
}

test "a lane is a fallback only for groups that it accepts, and the first other one is named" {
  expect refused_field(hall => hall.lanes[2].fallback_for = [:goods_step_free, :goods]) is none
  expect refused_field(hall => hall.lanes[2].fallback_for = [:goods, :goods]) is none
  expect refused_field(hall => hall.lanes[0].fallback_for = [:goods, :no_goods, :goods_step_free])
    == "lanes[0].fallback_for[0]"
}

test "a corridor leads from a junction to another place" {
  for (from, to, field) in [
    ("red", "west", "from"),
    ("nowhere", "west", "from"),
    ("west", "nowhere", "to"),
    ("west", "west", "to"),
  ] {
    expect refused_field(hall => hall.corridors.push(corridor(from, :back, to, 5)))
      == "corridors[7].{field}"
  }
}

test "an arrow can mean only one corridor" {
  expect refused_field(hall => hall.corridors.push(corridor("west", :left, "red", 5)))
    == "corridors[7].direction"
}

test "the first listing that disagrees with its way back about stairs is refused, and no other" (
  seed: u64,
) {
  var rng = random.new(seed), added = List<Corridor>()
  for direction in [Direction.ahead_left, :ahead_right, :back_left, :back_right] {
    for from in ["entry", "west", "east"] {
      if rng.below(3) == 0 { continue }
      to = ["entry", "west", "east", "red"].filter(place => place != from)[rng.below(3)]
      name = ["lift", "ramp"][rng.below(2)]
      added.push(Corridor { name, from, direction, to, meters: 5, has_stairs: rng.below(3) == 0 })
    }
  }

  listings = sample_hall().corridors + added
  var field: Text? = none
  for index, later in reverse listings {
    for earlier in listings[..index] {
      is_way_back = (earlier.name, earlier.to, earlier.from) == (later.name, later.from, later.to)
      if is_way_back and earlier.has_stairs != later.has_stairs {
        field = "corridors[{index}].has_stairs"
      }
    }
  }

  expect refused_field(hall => hall.corridors = listings) == field
}

test "a hall that was stored with stairs only one way is used as it stands, until it's described" {
  var stored = Layout(lift_hall()), state = State()
  stored.corridors[("upper", :back)].has_stairs = true
  state.replace_layout(stored)
  now = Moment.epoch()
  state.set_lane_open("one", true, now)
  for junction in ["upper", "entry"] {
    state.put_up_sign(junction)
    state.confirm(junction, state.poll(junction, now, steady_at(now)).latest_version(), now)
  }

  expect state.poll("entry", now, steady_at(now)).confirmed[:goods_step_free].direction == :left
  expect refused_field(hall => hall = state.layout().description()) == "corridors[1].has_stairs"
}
