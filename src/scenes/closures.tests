// Closing a corridor, and how it stays closed through new descriptions.
import server/scenarios
import ../layout { Description }
import ../main { with_server }
import ../sample { lift_hall, two_wings }
import ./helpers {
  Hall, closed_corridors, describe, fill_disk, listed_sign, restart, set_open, settled_hall,
  supervisor,
}

with scenarios

// The lift hall, with these names for its first listings.
fn renamed_lift_hall(names: [Text]) -> Description {
  var description = lift_hall()
  for index, name in names { description.corridors[index].name = name }
  description
}

fn wings_without_w() -> Description {
  var description = two_wings()
  description.corridors.retain(way => way.name != "w")
  description
}

fn wings_with_w_as_v() -> Description {
  var description = two_wings()
  for edit way in description.corridors {
    if way.name == "w" { way.name = "v" }
  }

  description
}

// The two wings have settled with `w` closed, and nobody is still walking along that.
fn wings_with_w_closed() -> Hall {
  hall = settled_hall(two_wings(), [("two", 3)])
  set_open("/corridors/w", false)
  hall.run_until(120s)
  expect hall.refresh_all() == "right ahead ahead"
  hall
}

test "a corridor closes both ways, and is used again once it reopens" {
  with_server(() => {
    hall = settled_hall()
    for (closed_lane, junction, direction) in [
      ("green-1", "west", "ahead"),
      ("green-2", "east", "back"),
    ] {
      set_open("/corridors/concourse", false)
      set_open("/lanes/{closed_lane}", false)
      expect hall.refresh(junction) == "null"
      set_open("/corridors/concourse", true)
      expect hall.refresh(junction) == direction

      set_open("/lanes/{closed_lane}", true)
      expect hall.refresh(junction) == "left"
    }
  })
}

test "a closure that's accepted on a full disk reaches the signs" {
  with_server(() => {
    hall = settled_hall()
    fill_disk()
    set_open(each("/lanes/green-2", "/corridors/east-green-2"), false)
    expect hall.refresh("east") == "back"
    expect listed_sign("east", "pending") == "null"
  })
}

test "a closed corridor that's renamed stays closed until a supervisor opens it" {
  with_server(() => {
    hall = settled_hall(lift_hall())
    expect hall.refresh("entry") == "left"
    set_open("/corridors/lift", false)
    expect hall.refresh("entry") == "right"
    expect describe(renamed_lift_hall(["lift-a", "lift-a"])).status() == 204
    expect hall.refresh("entry") == "right" and closed_corridors() == ["lift-a"]

    restart()
    expect hall.refresh("entry") == "right" and closed_corridors() == ["lift-a"]
    set_open("/corridors/lift-a", true)
    expect hall.refresh("entry") == "left"
  })
}

test "a closed listing closes the whole of its new name, unless it's turned or leads elsewhere" {
  var turned = renamed_lift_hall(["lift-a"]), rerouted = renamed_lift_hall(["lift-a"])
  turned.corridors[0].direction = :ahead
  rerouted.corridors[0].to = "one"
  (description, closed) = each<(Description, List<Text>)>(
    (renamed_lift_hall(["lift-a"]), ["lift-a", "lift"]),
    (renamed_lift_hall(["ramp"]), ["ramp", "lift"]),
    (renamed_lift_hall(["ramp", "ramp", "slope"]), ["ramp"]),
    (renamed_lift_hall(["ramp", "ramp", "lift"]), ["ramp", "lift"]),
    (turned, ["lift"]),
    (rerouted, ["lift"]),
  )

  with_server(() => {
    hall = settled_hall(lift_hall())
    expect hall.refresh("entry") == "left"
    set_open("/corridors/lift", false)
    expect hall.refresh("entry") == "right"
    expect describe(description).status() == 204
    expect closed_corridors() == closed
  })
}

test "a closed corridor that's left out of a description comes back closed" {
  with_server(() => {
    hall = wings_with_w_closed()
    expect describe(wings_without_w()).status() == 204
    expect not supervisor().get("/corridors").body.contains(`"w"`)
    for body in [`{"is_open":true}`, `{"is_open":false}`] {
      expect supervisor().put("/corridors/w/open", body).status() == 404
    }

    restart()
    expect describe(wings_without_w()).status() == 204
    expect describe(two_wings()).status() == 204
    expect closed_corridors() == ["w"]
    for _ in 0..2 { expect hall.refresh_all() == "right ahead ahead" }
    set_open("/corridors/w", true)
    expect hall.refresh_all() == "left ahead ahead"
  })
}

test "a closed name is forgotten only if a description renames all of its listings" {
  with_server(() => {
    _ = wings_with_w_closed()
    var renamed = wings_with_w_as_v()
    keeps_way_back = each(true, false)
    if not keeps_way_back { _ = renamed.corridors.remove(2) }
    expect describe(renamed).status() == 204 and closed_corridors() == ["v"]

    set_open("/corridors/v", true)
    expect describe(two_wings()).status() == 204
    expect closed_corridors() == if keeps_way_back { [] } else { ["w"] }
  })
}

test "a closed corridor that's renamed while it's left out is open, and its old name isn't" {
  with_server(() => {
    hall = wings_with_w_closed()
    expect describe(wings_without_w()).status() == 204
    expect describe(wings_with_w_as_v()).status() == 204
    expect closed_corridors() == [] and hall.refresh("split") == "left"

    expect describe(two_wings()).status() == 204
    expect closed_corridors() == ["w"] and hall.refresh("split") == "right"
  })
}
