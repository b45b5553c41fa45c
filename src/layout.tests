import ./sample { corridor, sample_hall }

// Returns the field that's refused once the sample hall has been edited.
fn refused_field(make_edit: fn(edit Description)) -> Text? {
  var description = sample_hall()
  make_edit(edit description)
  _ = Layout(description) catch e { return copy error.field_of(e) }
  none
}

expect Layout(sample_hall()).description() == sample_hall()

test "no two places have the same name" {
  expect refused_field(hall => hall.junctions.push("west")) == "junctions[3]"
  expect refused_field(hall => hall.junctions.push("red")) == "lanes[2].name"
  expect refused_field(hall => hall.lanes[1].name = "green-1") == "lanes[1].name"
}

test "a corridor leads from a junction to another place" {
  for (from, to, field) in [
    ("red", "west", "from"),
    ("nowhere", "west", "from"),
    ("west", "nowhere", "to"),
    ("west", "west", "to"),
  ] {
    expect refused_field(hall => hall.corridors.push(corridor(from, :back, to, 5)))
      == "corridors[7].{field}"
  }
}

test "an arrow can mean only one corridor" {
  expect refused_field(hall => hall.corridors.push(corridor("west", :left, "red", 5)))
    == "corridors[7].direction"
}
