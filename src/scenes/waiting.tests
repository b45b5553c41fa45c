// When a sign has to wait before it takes a new arrow, and when it mustn't.
import tasks
import server/scenarios { wait }
import ../layout { Corridor }
import ../main { with_server }
import ../sample { corridor, hall_of, two_wings }
import ./helpers {
  Hall, confirm, open_hall, points, report, restart, set_open, settled_hall, supervisor,
}

with scenarios

// The two wings, and a side room with an empty lane of its own and a one-way corridor to west.
fn side_room() -> List<Corridor> {
  [corridor("side", :ahead, "three", 10), corridor("side", :left, "west", 10)]
}

fn hall_with_side_room() -> Hall { settled_hall(two_wings(side_room()), [("two", 3)]) }

// Fills lane one, so that split stops sending people west. They're taken to be walking for 60 s.
fn turn_split_east(hall: Hall) {
  expect ["split", "west", "east"].map(junction => hall.refresh(junction))
    == ["left", "ahead", "ahead"]
  hall.count("one", 10)
  expect hall.refresh("split") == "right"
}

// Gives lane one a wait of 600 s, and lane three this queue. Split turns east, so west has to wait.
fn crowd_the_west(hall: Hall, at_three: Int) {
  expect ["split", "west", "side"].map(junction => hall.refresh(junction))
    == ["left", "ahead", "ahead"]
  hall.count("one", 30)
  hall.count("three", at_three)
  expect hall.refresh("split") == "right"
}

test "a corridor's flow is reversed without its two signs ever facing each other" {
  with_server(() => {
    hall = settled_hall()
    hall.count("green-1", 10)
    expect hall.refresh("west") == "ahead"

    hall.count("green-2", 20)
    expect hall.refresh("east") == "left"
    expect hall.poll("west").text_at("arrows.no_goods") == "left"
    expect hall.refresh("east") == "left"
    expect hall.refresh("west") == "left"
    hall.expect_wait("east", "left", 60s, "back")
  })
}

test "two signs that poll while the queues swing are never told to face each other" {
  with_server(() => {
    hall = open_hall()
    hall.light_up()
    hall.count("green-1", 10)
    replies = simulate(only: [], () => tasks.map_index(4, caller => match caller {
      0 => report(supervisor(), "green-2", 20)
      1 => hall.poll("west")
      else => hall.poll("east")
    }))

    expect replies.map(reply => reply.status()) == [204, 200, 200, 200]
    expect points(replies[1], "ahead") != points(hall.poll("east"), "back")
  })
}

test "a sign doesn't send people back while they're still walking toward it" {
  with_server(() => {
    hall = settled_hall(two_wings(), [("two", 3)])
    turn_split_east(hall)
    hall.expect_wait("west", "ahead", 60s, "back")
  })
}

test "a sign doesn't send people on around a ring" {
  with_server(() => {
    ring = hall_of([
      corridor("a", :right, "b", 10),
      corridor("b", :right, "c", 10),
      corridor("c", :right, "a", 10),
      corridor("c", :ahead, "one", 10),
      corridor("a", :ahead, "two", 10),
    ])

    hall = settled_hall(ring, [("two", 10)])
    expect ["a", "b", "c"].map(junction => hall.refresh(junction)) == ["right", "right", "ahead"]
    hall.count("one", 10)
    hall.count("two", 0)
    expect hall.refresh("a") == "ahead"
    hall.expect_wait("c", "ahead", 40s, "right")
  })
}

test "the wait for people who are still walking outlasts a crash" {
  with_server(() => {
    hall = settled_hall(two_wings(), [("two", 3)])
    turn_split_east(hall)
    hall.run_until(10s)
    restart()
    hall.expect_wait("west", "ahead", 60s, "back")
  })
}

test "a sign that polls while another confirms is never told to send its people back" {
  with_server(() => {
    hall = open_hall(two_wings())
    hall.count("two", 3)
    for junction in ["west", "east", "split"] { _ = hall.refresh(junction) }
    hall.count("one", 10)
    version = hall.poll("split").int_at("version")
    (confirmed, sent) = simulate(
      only: [],
      () => tasks.all(
        () => confirm(hall.signs["split"], "split", version),
        () => hall.poll("west"),
      ),
    )

    expect confirmed.status() == 204 and points(sent, "ahead")
  })
}

test "an arrow that closes no loop doesn't wait" {
  with_server(() => {
    shortcut = corridor("west", :right, "east", 20)
    hall = settled_hall(two_wings([shortcut]), [("two", 3)])
    turn_split_east(hall)
    expect hall.refresh("west") == "right"
  })
}

test "a queue change waits for later signs to change, but not for one that's waiting" {
  with_server(() => {
    hall = hall_with_side_room()
    _ = report(supervisor(), "one", 10)
    _ = report(supervisor(), "three", 20)
    expect hall.refresh("side") == "ahead"
    expect hall.refresh("split") == "right"
    expect hall.refresh("west") == "ahead"
    expect hall.refresh("side") == "left"
  })
}

test "a sign keeps its way for as long as a later sign's wait makes the new one slower" {
  with_server(() => {
    hall = hall_with_side_room()
    crowd_the_west(hall, at_three: each(8, 30))
    hall.expect_no_change("side", "ahead")
    hall.run_until(59s)
    for junction in ["side", "west"] { hall.expect_no_change(junction, "ahead") }

    wait(2s)
    expect points(hall.poll("west"), "back")
    hall.expect_no_change("side", "ahead")
    expect hall.refresh("west") == "back"
    expect hall.refresh("side") == "left"
  })
}

test "a new way that's quicker or the same isn't held up by a later sign's wait" {
  with_server(() => {
    // By way of west takes 620 s, and lane three takes 630 s or 620 s.
    (meters, at_three) = each((10, 31), (20, 30))
    var corridors = side_room()
    corridors[0].meters = meters
    hall = settled_hall(two_wings(corridors), [("two", 3)])
    crowd_the_west(hall, at_three)
    expect hall.refresh("side") == "left"
  })
}

test "a sign that's waiting for a quicker way doesn't hold up those before it" {
  with_server(() => {
    porch = [corridor("porch", :ahead, "four", 10), corridor("porch", :left, "side", 10)]
    description = two_wings(side_room() + porch)
    hall = settled_hall(description, [("two", 3)])
    expect hall.refresh("porch") == "ahead"
    hall.count("four", 15)  // That takes 310 s, and by way of side 180 s.
    crowd_the_west(hall, at_three: 8)
    hall.expect_no_change("side", "ahead")
    expect hall.refresh("porch") == "left"
  })
}

test "a sign whose lane has closed is blank until the way back is ready" {
  with_server(() => {
    hall = settled_hall()
    hall.count("green-1", 10)
    expect hall.refresh("west") == "ahead"

    set_open("/lanes/green-2", false)
    expect hall.refresh("east") == "null"
    expect hall.refresh("west") == "left"
    expect hall.refresh("east") == "back"
  })
}

test "a sign whose lane closes sends people back at once" {
  with_server(() => {
    hall = settled_hall(two_wings(), [("two", 3)])
    turn_split_east(hall)
    hall.run_until(10s)
    set_open("/lanes/one", false)
    expect hall.refresh("west") == "back"
  })
}

test "a sign whose lane closes isn't held up by a later sign that's waiting" {
  with_server(() => {
    hall = hall_with_side_room()
    turn_split_east(hall)
    hall.run_until(10s)
    expect hall.refresh("side") == "ahead"
    set_open("/lanes/three", false)
    expect hall.refresh("side") == "left"
    hall.expect_wait("west", "ahead", 60s, "back")
  })
}

test "a sign whose lane closes isn't held up by a later sign whose wait has just ended" {
  with_server(() => {
    hall = hall_with_side_room()
    turn_split_east(hall)
    hall.run_until(59s)
    wait(2s)
    if each(false, true) { expect points(hall.poll("west"), "back") }
    set_open("/lanes/three", false)
    expect hall.refresh("side") == "left"
  })
}

test "a sign that's waiting for a quicker way takes the slower one at once if its lane closes" {
  with_server(() => {
    hall = hall_with_side_room()
    crowd_the_west(hall, at_three: 8)
    hall.run_until(10s)
    hall.expect_no_change("side", "ahead")
    set_open("/lanes/three", false)
    expect hall.refresh("side") == "left"
    hall.expect_wait("west", "ahead", 60s, "back")
  })
}
