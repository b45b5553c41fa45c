// Winding a lane down: starting and ending that, where the signs point meanwhile, what holds the
// lane, and the count that closes it.
import tasks
import server/scenarios { wait }
import ../layout { Description, Group }
import ../main { with_server }
import ../sample { corridor, hall_of, lift_hall, sample_hall, two_wings }
import ./helpers {
  Hall, describe, fill_disk, held_by, listed_lane, open_hall, points, put_closing, report, restart,
  set_closing, set_open, settled_hall, status_of, supervisor,
}

with scenarios

// The signs have settled with lane one the quicker from split, and it's set closing at time 0.
fn wind_down(description: Description = two_wings()) -> Hall {
  hall = settled_hall(description, [("two", 3)])
  set_closing("one", true)
  hall
}

// Lane one has been closing for two minutes, with one passenger left and nothing holding it.
fn wings_with_one_free() -> Hall {
  hall = wind_down()
  hall.count("one", 1)
  hall.run_until(120s)
  expect hall.refresh_all() == "right back ahead" and held_by("one") == ""
  hall
}

// Expects split to turn away from lane one at once, and west when nobody is walking toward it.
fn expect_signs_to_turn(hall: Hall) {
  expect hall.refresh_all() == "right ahead ahead"
  hall.expect_wait("west", "ahead", 60s, "back")
}

// Expects lane one to stay open until west's walkers are through, at 101 s.
fn expect_lane_to_close(hall: Hall) {
  hall.run_until(100s)
  hall.count("one", 0)
  expect status_of("one") == "closing"
  wait(2s)
  hall.count("one", 0)
  expect status_of("one") == "closed" and held_by("one") == ""
}

test "a wind-down can be started and called off, and a repeat changes nothing" {
  with_server(() => {
    _ = open_hall(two_wings())
    for (is_closing, status) in [(false, "open"), (true, "closing"), (false, "open")] {
      for _ in 0..2 {
        set_closing("one", is_closing)
        expect status_of("one") == status
      }
    }
  })
}

test "opening or closing a lane ends its wind-down, and a closed lane can't start one" {
  with_server(() => {
    _ = open_hall(two_wings())
    set_closing("one", true)
    set_open("/lanes/one", true)
    expect status_of("one") == "open"

    set_closing("one", true)
    set_open("/lanes/one", false)
    refusal = put_closing(supervisor(), "one", true)
    expect refusal.status() == 409 and refusal.text_at("error") == "lane_is_closed"
    set_closing("one", false)
    expect status_of("one") == "closed"
    set_open("/lanes/one", true)
    expect status_of("one") == "open"
  })
}

test "a wind-down outlasts a crash, and any description that still lists its lane" {
  with_server(() => {
    _ = describe(two_wings())
    set_open("/lanes/one", true)
    set_closing("one", true)
    restart()
    expect describe(lift_hall()).status() == 204
    expect status_of("one") == "closing"

    _ = describe(sample_hall())
    _ = describe(two_wings())
    expect status_of("one") == "closed"
  })
}

test "a closing lane can still be closed at once" {
  with_server(() => {
    hall = wind_down()
    hall.run_until(10s)
    set_open("/lanes/one", false)
    expect hall.refresh("west") == "back" and status_of("one") == "closed"
  })
}

test "a lane winds down without turning anyone back, however long the other queue is" {
  with_server(() => {
    hall = wind_down()
    hall.count("two", each(3, 100_000))
    expect hall.refresh("split") == "right"
    expect listed_lane("one")
      == `{"name":"one","is_open":true,"passengers":0,"is_count_fresh":true,"wait_seconds":0,`
        + `"is_closing":true,"held_by":[{"junction":"west","reason":"turning"}]}`
    expect held_by("two") == ""

    expect_signs_to_turn(hall)
    expect held_by("one") == "west walkers"
    expect_lane_to_close(hall)
  })
}

test "a crash neither hurries a wind-down nor undoes its end" {
  with_server(() => {
    hall = wind_down()
    expect_signs_to_turn(hall)
    hall.run_until(80s)
    restart()
    expect status_of("one") == "closing" and held_by("one") == "west walkers"
    expect_lane_to_close(hall)
    restart()
    expect status_of("one") == "closed"
  })
}

test "signs go back to a closing lane when the other one closes" {
  with_server(() => {
    hall = wind_down()
    hall.run_until(10s)
    set_open("/lanes/two", false)
    expect hall.refresh_all() == "left ahead back"
    hall.run_until(300s)
    expect hall.refresh_all() == "left ahead back" and held_by("one") == "west no_other_way"
  })
}

test "signs go back to a lane whose wind-down is called off, by either route" {
  with_server(() => {
    hall = wind_down()
    expect hall.refresh_all() == "right ahead ahead"
    hall.run_until(10s)
    if each(true, false) { set_closing("one", false) } else { set_open("/lanes/one", true) }
    for step in 1..=15 {
      hall.run_until(10s * step)
      expect hall.refresh_all() == "left ahead ahead" and status_of("one") == "open"
    }
  })
}

test "no arrow changes if every lane is closing" {
  with_server(() => {
    hall = wind_down()
    set_closing("two", true)
    for time in [0s, 300s] {
      hall.run_until(time)
      expect hall.refresh_all() == "left ahead ahead"
      expect held_by("one") == "west no_other_way" and held_by("two") == "east no_other_way"
    }
  })
}

test "a lane stays open for groups that have no other way, until they have one" {
  with_server(() => {
    var description = two_wings()
    description.lanes[1].accepts = [:no_goods, :no_goods_step_free]
    hall = wind_down(description)
    expect held_by("one") == "west no_other_way"
    expect_signs_to_turn(hall)
    hall.run_until(300s)
    for group in description.lanes[1].accepts {
      expect hall.refresh_all(group) == "right back ahead"
    }

    for group in [Group.goods, :goods_step_free] {
      expect hall.refresh_all(group) == "left ahead back"
    }

    expect status_of("one") == "closing" and held_by("one") == "west no_other_way"

    expect describe(two_wings()).status() == 204
    expect status_of("one") == "closing" and held_by("one") == "west turning"
    hall.run_until(600s)
    expect status_of("one") == "closed"
  })
}

test "a closing lane that becomes the only way is held before any sign has polled" {
  with_server(() => {
    hall = wings_with_one_free()
    (closed, arrows) = each(("/lanes/two", "left ahead back"), ("/corridors/e", "left ahead ahead"))
    set_open(closed, false)
    hall.count("one", 0)
    expect status_of("one") == "closing"
    expect listed_lane("one", "held_by") == `[{"junction":"west","reason":"no_other_way"}]`

    for _ in 0..3 { _ = hall.refresh_all() }
    expect hall.refresh_all() == arrows
  })
}

test "a silent sign holds its lane until it's taken down" {
  with_server(() => {
    var hall = wind_down()
    expect hall.refresh_all() == "right ahead ahead"
    _ = hall.signs.swap_remove("west")
    for (time, reason) in [(29s, "turning"), (31s, "silent"), (300s, "silent")] {
      hall.run_until(time)
      expect held_by("one") == "west {reason}"
    }

    expect supervisor().delete("/signs/west").status() == 204
    expect status_of("one") == "closing" and held_by("one") == ""
    hall.count("one", 0)
    expect status_of("one") == "closed"
  })
}

test "a silent sign's route holds no lane, so the last one can close just after a restart" {
  with_server(() => {
    hall = wings_with_one_free()
    set_open("/lanes/two", false)
    restart()
    expect status_of("one") == "closing" and held_by("one") == ""
    hall.count("one", 0)
    expect status_of("one") == "closed" and hall.refresh_all() == "null null null"
  })
}

test "a sign at a dead end holds its lane, though nobody is sent there" {
  with_server(() => {
    hall = wind_down(hall_of(two_wings().corridors.filter(way => way.direction != :back)))
    hall.run_until(300s)
    expect hall.refresh_all() == "right ahead ahead" and status_of("one") == "closing"
    expect held_by("one") == "west no_other_way"
  })
}

test "walkers hold a lane even after their sign and their junction have gone" {
  with_server(() => {
    var hall = wind_down()
    expect_signs_to_turn(hall)
    _ = hall.signs.swap_remove("west")
    hall.run_until(92s)
    expect supervisor().delete("/signs/west").status() == 204

    var description = two_wings()
    description.junctions.retain(junction => junction != "west")
    description.corridors.retain(way => way.from != "west" and way.to != "west")
    expect describe(description).status() == 204
    expect held_by("one") == "west walkers"
    expect_lane_to_close(hall)
  })
}

test "each junction that holds a lane is listed once, in order of name" {
  with_server(() => {
    hall =
      wind_down(two_wings([corridor("yard", :ahead, "one", 10), corridor("east", :left, "one", 5)]))
    expect held_by("one") == "east turning, west turning, yard no_other_way"
    expect hall.refresh("east") == "ahead"
    expect held_by("one") == "east walkers, west turning, yard no_other_way"

    // Now east has a pending arrow into the lane as well as its walkers.
    set_open("/lanes/two", false)
    expect points(hall.poll("east"), "left")
    expect held_by("one") == "east no_other_way, west no_other_way, yard no_other_way"
  })
}

test "only a count of 0 that arrives once the lane is free closes it" {
  with_server(() => {
    var hall = wind_down()
    expect_signs_to_turn(hall)
    hall.run_until(100s)
    hall.count("one", 0)
    counter = hall.counters.swap_remove("one") else panic("lane one has no counter")
    hall.run_until(105s)
    expect status_of("one") == "closing" and held_by("one") == ""

    hall.run_until(106s)
    expect report(counter, "one", 1).status() == 204
    expect status_of("one") == "closing"
    expect listed_lane("one", "wait_seconds") == "0"

    hall.run_until(110s)
    expect report(supervisor(), "one", 0).status() == 204
    expect status_of("one") == "closed"
  })
}

test "a closing lane still closes if the other way is open, or is opened before any sign polls" {
  with_server(() => {
    hall = wings_with_one_free()
    if each(false, true) {
      set_open("/lanes/two", false)
      hall.count("one", 0)
      expect status_of("one") == "closing"
      set_open("/lanes/two", true)
    }

    hall.count("one", 0)
    expect status_of("one") == "closed"
  })
}

test "a count of 0 closes a lane even if routes ignore it" {
  with_server(() => {
    _ = open_hall(two_wings())
    for passengers in [5, 2] { _ = report(supervisor(), "one", passengers) }
    set_closing("one", true)
    _ = report(supervisor(), "one", 0)
    expect status_of("one") == "closed"
    expect listed_lane("one", "wait_seconds") == "40"
  })
}

test "a count of 0 is judged by the holds as it arrives, and not by the routes that it would draw" {
  with_server(() => {
    hall = settled_hall(two_wings(), [("one", 10)])
    expect hall.refresh_all() == "right back ahead"
    for lane in ["one", "two"] { set_closing(lane, true) }
    expect held_by("one") == ""
    hall.count("one", 0)
    expect status_of("one") == "closed"
  })
}

test "a count of 0 that races a poll or a calling off closes the lane only if it comes first" {
  with_server(() => {
    hall = open_hall(lift_hall())
    set_closing("one", true)
    replies = simulate(only: [], () => tasks.map_index(3, caller => match caller {
      0 => report(hall.counters["one"], "one", 0)
      1 => hall.poll("upper")
      else => put_closing(supervisor(), "one", false)
    }))

    expect replies.map(reply => reply.status()) == [204, 200, 204]
    expect status_of("one") == if points(replies[1], "ahead") { "open" } else { "closed" }
  })
}

// The store's reserve takes a change that removes rows, as closing a lane does.
test "on a full disk, a lane still winds down, though its other counts are refused" {
  with_server(() => {
    counter = open_hall(two_wings()).counters["one"]
    fill_disk()
    set_closing("one", true)
    expect report(counter, "one", 1).status() == 507 and status_of("one") == "closing"
    expect report(each(counter, supervisor()), "one", 0).status() == 204
      and status_of("one") == "closed"
  })
}
