// These tests run the real server on a simulated network, disk and clock.
import json
import random
import tasks
import server/scenarios {
  Reply, TestClient, anonymous, as_user, checkpoint, count_writes_containing, kill, power_loss,
  start, wait,
}
import ./layout { Corridor, Description, Direction, Group }
import ./sample { corridor, hall_of, lift_hall, sample_hall, two_wings }
import ./scenes/helpers {
  Hall, listed_count, open_hall, settled_hall, bearer, closed_corridors, confirm, describe,
  fill_disk, held_by, is_listed_as_responding, issue_key, listed_hall, listed_lane, listed_sign,
  points, poll, put_closing, report, restart, set_closing, set_open, status_of, supervisor,
  supervisor_token,
}

with scenarios

pub fn with_server(scene: fn()) {
  scenarios.run(main, settings: ["SUPERVISOR_TOKENS=sam:{supervisor_token}"], scene)
}

test "a sign that's put up again starts blank and silent" {
  with_server(() => {
    _ = settled_hall()
    wait(31s)
    expect supervisor().delete("/signs/west").status() == 204
    west = issue_key("/signs/west")
    expect not is_listed_as_responding("west")
    expect listed_sign("west", "confirmed.no_goods") == "null"
    expect poll(west, "west").int_at("version") == 1
  })
}

fn expect_sign_is_on(junction: Str) {
  refusal = supervisor().delete("/signs/{junction}")
  expect refusal.status() == 409 and refusal.text_at("error") == "sign_is_on"
  expect refusal.text_at("message").contains("switch it off and wait")
}

test "a sign can't be taken down until 30 seconds after its last poll" {
  with_server(() => {
    hall = settled_hall(lift_hall())
    expect hall.refresh("entry") == "left"
    var with_stairs = lift_hall()
    for edit listing in with_stairs.corridors[..2] { listing.has_stairs = true }

    listed = listed_sign("entry")
    for pause in [0s, 29s] {
      wait(pause)
      expect_sign_is_on("entry")
      expect listed_sign("entry") == listed
      expect describe(with_stairs).json_at("signs") == `["entry"]`
      expect confirm(hall.signs["entry"], "entry", 1).status() == 204  // Its key still works.
    }

    wait(2s)
    expect supervisor().delete("/signs/entry").status() == 204
    expect describe(with_stairs).status() == 204
  })
}

test "a sign that polls without confirming is still on, unless its key is refused" {
  with_server(() => {
    hall = settled_hall(lift_hall())
    expect hall.refresh("entry") == "left"
    set_open("/lanes/one", false)
    for _ in 0..20 {
      wait(3s)
      expect hall.poll("upper").json_at("arrows.no_goods") == "null"
    }

    expect not is_listed_as_responding("upper")
    expect_sign_is_on("upper")

    _ = issue_key("/signs/upper")
    for _ in 0..10 {
      expect_sign_is_on("upper")
      wait(3s)
      expect hall.poll("upper").status() == 401
    }

    wait(1s)
    expect supervisor().delete("/signs/upper").status() == 204
  })
}

test "a sign that polls as it's taken down is either refused its arrows or left up" {
  with_server(() => {
    hall = open_hall(lift_hall())
    (polled, removed) = simulate(
      only: [],
      () => tasks.all(() => hall.poll("upper"), () => supervisor().delete("/signs/upper")),
    )

    expect (polled.status(), removed.status()) is (200, 409) | (401, 204)
  })
}

test "a sign whose polls fail for a full or failing disk is still on" {
  with_server(() => {
    hall = settled_hall(lift_hall())
    expect hall.refresh("entry") == "left"
    set_open("/corridors/lift", false)
    (fault, status) = each<(scenarios.DiskFault, Int)>((:full, 507), (:error, 503))
    scenarios.set_disk_fault(fault)
    for _ in 0..20 {
      wait(3s)
      expect hall.poll("entry").status() == status
    }

    scenarios.set_disk_fault(:ok)
    expect not is_listed_as_responding("entry")
    expect_sign_is_on("entry")
    wait(31s)
    expect supervisor().delete("/signs/entry").status() == 204
  })
}

test "a wind-down can be started and called off, and a repeat changes nothing" {
  with_server(() => {
    _ = open_hall(two_wings())
    for (is_closing, status) in [(false, "open"), (true, "closing"), (false, "open")] {
      for _ in 0..2 {
        set_closing("one", is_closing)
        expect status_of("one") == status
      }
    }
  })
}

test "opening or closing a lane ends its wind-down, and a closed lane can't start one" {
  with_server(() => {
    _ = open_hall(two_wings())
    set_closing("one", true)
    set_open("/lanes/one", true)
    expect status_of("one") == "open"

    set_closing("one", true)
    set_open("/lanes/one", false)
    refusal = put_closing(supervisor(), "one", true)
    expect refusal.status() == 409 and refusal.text_at("error") == "lane_is_closed"
    set_closing("one", false)
    expect status_of("one") == "closed"
    set_open("/lanes/one", true)
    expect status_of("one") == "open"
  })
}

test "a wind-down outlasts a crash, and any description that still lists its lane" {
  with_server(() => {
    _ = describe(two_wings())
    set_open("/lanes/one", true)
    set_closing("one", true)
    restart()
    expect describe(lift_hall()).status() == 204
    expect status_of("one") == "closing"

    _ = describe(sample_hall())
    _ = describe(two_wings())
    expect status_of("one") == "closed"
  })
}

// The signs have settled with lane one the quicker from split, and it's set closing at time 0.
fn wind_down(description: Description = two_wings()) -> Hall {
  hall = settled_hall(description, [("two", 3)])
  set_closing("one", true)
  hall
}

// Expects split to turn away from lane one at once, and west when nobody is walking toward it.
fn expect_signs_to_turn(hall: Hall) {
  expect hall.refresh_all() == "right ahead ahead"
  hall.expect_wait("west", "ahead", 60s, "back")
}

// Expects lane one to stay open until west's walkers are through, at 101 s.
fn expect_lane_to_close(hall: Hall) {
  hall.run_until(100s)
  hall.count("one", 0)
  expect status_of("one") == "closing"
  wait(2s)
  hall.count("one", 0)
  expect status_of("one") == "closed" and held_by("one") == ""
}

test "a lane winds down without turning anyone back, however long the other queue is" {
  with_server(() => {
    hall = wind_down()
    hall.count("two", each(3, 100_000))
    expect hall.refresh("split") == "right"
    expect listed_lane("one")
      == `{"name":"one","is_open":true,"passengers":0,"is_count_fresh":true,"wait_seconds":0,`
        + `"is_closing":true,"held_by":[{"junction":"west","reason":"turning"}]}`
    expect held_by("two") == ""

    expect_signs_to_turn(hall)
    expect held_by("one") == "west walkers"
    expect_lane_to_close(hall)
  })
}

test "signs go back to a closing lane when the other one closes" {
  with_server(() => {
    hall = wind_down()
    hall.run_until(10s)
    set_open("/lanes/two", false)
    expect hall.refresh_all() == "left ahead back"
    hall.run_until(300s)
    expect hall.refresh_all() == "left ahead back" and held_by("one") == "west no_other_way"
  })
}

test "no arrow changes if every lane is closing" {
  with_server(() => {
    hall = wind_down()
    set_closing("two", true)
    for time in [0s, 300s] {
      hall.run_until(time)
      expect hall.refresh_all() == "left ahead ahead"
      expect held_by("one") == "west no_other_way" and held_by("two") == "east no_other_way"
    }
  })
}

test "signs go back to a lane whose wind-down is called off, by either route" {
  with_server(() => {
    hall = wind_down()
    expect hall.refresh_all() == "right ahead ahead"
    hall.run_until(10s)
    if each(true, false) { set_closing("one", false) } else { set_open("/lanes/one", true) }
    for step in 1..=15 {
      hall.run_until(10s * step)
      expect hall.refresh_all() == "left ahead ahead" and status_of("one") == "open"
    }
  })
}

test "a closing lane can still be closed at once" {
  with_server(() => {
    hall = wind_down()
    hall.run_until(10s)
    set_open("/lanes/one", false)
    expect hall.refresh("west") == "back" and status_of("one") == "closed"
  })
}

test "only a count of 0 that arrives once the lane is free closes it" {
  with_server(() => {
    var hall = wind_down()
    expect_signs_to_turn(hall)
    hall.run_until(100s)
    hall.count("one", 0)
    counter = hall.counters.swap_remove("one") else panic("lane one has no counter")
    hall.run_until(105s)
    expect status_of("one") == "closing" and held_by("one") == ""

    hall.run_until(106s)
    expect report(counter, "one", 1).status() == 204
    expect status_of("one") == "closing"
    expect listed_lane("one", "wait_seconds") == "0"

    hall.run_until(110s)
    expect report(supervisor(), "one", 0).status() == 204
    expect status_of("one") == "closed"
  })
}

test "a count of 0 closes a lane even if routes ignore it" {
  with_server(() => {
    _ = open_hall(two_wings())
    for passengers in [5, 2] { _ = report(supervisor(), "one", passengers) }
    set_closing("one", true)
    _ = report(supervisor(), "one", 0)
    expect status_of("one") == "closed"
    expect listed_lane("one", "wait_seconds") == "40"
  })
}

test "a lane stays open for groups that have no other way, until they have one" {
  with_server(() => {
    var description = two_wings()
    description.lanes[1].accepts = [:no_goods, :no_goods_step_free]
    hall = wind_down(description)
    expect held_by("one") == "west no_other_way"
    expect_signs_to_turn(hall)
    hall.run_until(300s)
    for group in description.lanes[1].accepts {
      expect hall.refresh_all(group) == "right back ahead"
    }

    for group in [Group.goods, :goods_step_free] {
      expect hall.refresh_all(group) == "left ahead back"
    }

    expect status_of("one") == "closing" and held_by("one") == "west no_other_way"

    expect describe(two_wings()).status() == 204
    expect status_of("one") == "closing" and held_by("one") == "west turning"
    hall.run_until(600s)
    expect status_of("one") == "closed"
  })
}

test "a silent sign holds its lane until it's taken down" {
  with_server(() => {
    var hall = wind_down()
    expect hall.refresh_all() == "right ahead ahead"
    _ = hall.signs.swap_remove("west")
    for (time, reason) in [(29s, "turning"), (31s, "silent"), (300s, "silent")] {
      hall.run_until(time)
      expect held_by("one") == "west {reason}"
    }

    expect supervisor().delete("/signs/west").status() == 204
    expect status_of("one") == "closing" and held_by("one") == ""
    hall.count("one", 0)
    expect status_of("one") == "closed"
  })
}

test "a crash neither hurries a wind-down nor undoes its end" {
  with_server(() => {
    hall = wind_down()
    expect_signs_to_turn(hall)
    hall.run_until(80s)
    restart()
    expect status_of("one") == "closing" and held_by("one") == "west walkers"
    expect_lane_to_close(hall)
    restart()
    expect status_of("one") == "closed"
  })
}

test "a sign at a dead end holds its lane, though nobody is sent there" {
  with_server(() => {
    hall = wind_down(hall_of(two_wings().corridors.filter(way => way.direction != :back)))
    hall.run_until(300s)
    expect hall.refresh_all() == "right ahead ahead" and status_of("one") == "closing"
    expect held_by("one") == "west no_other_way"
  })
}

test "a count of 0 that races a poll or a calling off closes the lane only if it comes first" {
  with_server(() => {
    hall = open_hall(lift_hall())
    set_closing("one", true)
    replies = simulate(only: [], () => tasks.map_index(3, caller => match caller {
      0 => report(hall.counters["one"], "one", 0)
      1 => hall.poll("upper")
      else => put_closing(supervisor(), "one", false)
    }))

    expect replies.map(reply => reply.status()) == [204, 200, 204]
    expect status_of("one") == if points(replies[1], "ahead") { "open" } else { "closed" }
  })
}

// The store's reserve takes a change that removes rows, as closing a lane does.
test "on a full disk, a lane still winds down, though its other counts are refused" {
  with_server(() => {
    counter = open_hall(two_wings()).counters["one"]
    fill_disk()
    set_closing("one", true)
    expect report(counter, "one", 1).status() == 507 and status_of("one") == "closing"
    expect report(each(counter, supervisor()), "one", 0).status() == 204
      and status_of("one") == "closed"
  })
}

test "walkers hold a lane even after their sign and their junction have gone" {
  with_server(() => {
    var hall = wind_down()
    expect_signs_to_turn(hall)
    _ = hall.signs.swap_remove("west")
    hall.run_until(92s)
    expect supervisor().delete("/signs/west").status() == 204

    var description = two_wings()
    description.junctions.retain(junction => junction != "west")
    description.corridors.retain(way => way.from != "west" and way.to != "west")
    expect describe(description).status() == 204
    expect held_by("one") == "west walkers"
    expect_lane_to_close(hall)
  })
}

test "each junction that holds a lane is listed once, in order of name" {
  with_server(() => {
    hall =
      wind_down(two_wings([corridor("yard", :ahead, "one", 10), corridor("east", :left, "one", 5)]))
    expect held_by("one") == "east turning, west turning, yard no_other_way"
    expect hall.refresh("east") == "ahead"
    expect held_by("one") == "east walkers, west turning, yard no_other_way"

    // Now east has a pending arrow into the lane as well as its walkers.
    set_open("/lanes/two", false)
    expect points(hall.poll("east"), "left")
    expect held_by("one") == "east no_other_way, west no_other_way, yard no_other_way"
  })
}

// The hall with two wings, whose lane two is a fallback for these groups.
fn fallback_hall(groups: List<Group> = [:no_goods, :no_goods_step_free]) -> Description {
  var description = two_wings()
  description.lanes[1].fallback_for = groups
  description
}

test "a lane's fallback groups are none by default, and outlast a crash" {
  with_server(() => {
    body = json.encode(fallback_hall()).replace(`,"fallback_for":[]`, "")
    expect body.count("fallback_for") == 1 and supervisor().put("/hall", body).status() == 204
    for _ in 0..2 {
      listed = supervisor().get("/hall")
      expect listed.json_at("lanes.0.fallback_for") == "[]"
      expect listed.json_at("lanes.1.fallback_for") == `["no_goods","no_goods_step_free"]`
      restart()
    }
  })
}

test "a bad list of fallback groups is refused, and changes nothing" {
  with_server(() => {
    _ = describe(fallback_hall())
    var goods_only = fallback_hall([:goods])
    goods_only.lanes[1].accepts = [:goods]
    for (list, field) in [
      (`["goods","no_goods"]`, "lanes[1].fallback_for[1]"),
      (`["crew"]`, "lanes[1].fallback_for[0]"),
      (`["goods","goods","goods","goods","goods"]`, "lanes[1].fallback_for"),
      ("null", "lanes[1].fallback_for"),
    ] {
      body = json.encode(goods_only).replace(`"fallback_for":["goods"]`, `"fallback_for":` + list)
      reply = supervisor().put("/hall", body)
      expect reply.status() == 400 and reply.text_at("field") == field
    }

    expect listed_hall() == fallback_hall()
  })
}

test "only its fallback groups avoid a lane, however long the other queue is" {
  with_server(() => {
    hall = settled_hall(fallback_hall(), [("one", 100_000)])
    for time in [10s, 200s] {
      hall.run_until(time)
      hall.expect_arrows(no_goods: "left ahead back", goods: "right back ahead")
      expect listed_lane("one", "wait_seconds") == "2000000"
      expect listed_lane("two", "wait_seconds") == "0"
      restart()
      for junction, _ in hall.signs { _ = hall.poll(junction) }
    }
  })
}

test "signs move off a lane that becomes a fallback, without turning anyone back" {
  with_server(() => {
    hall = settled_hall(two_wings(), [("one", 3)])
    hall.expect_arrows(no_goods: "right ahead ahead", goods: "right ahead ahead")
    expect describe(fallback_hall([:no_goods])).status() == 204
    for (time, arrows) in [
      (0s, "left ahead ahead"),
      (59s, "left ahead ahead"),
      (61s, "left ahead back"),
      (300s, "left ahead back"),
    ] {
      hall.run_until(time)
      expect hall.refresh_all() == arrows
      for group in Group.all[1..] { expect hall.refresh_all(group) == "right ahead ahead" }
    }
  })
}

test "a fallback lane takes everyone while the other is closed, and is then left in turn" {
  with_server(() => {
    hall = settled_hall(fallback_hall(), [("one", 100_000)])
    set_open("/lanes/one", false)
    for junction in ["east", "split", "west"] { _ = hall.refresh(junction) }
    hall.expect_arrows(no_goods: "right back ahead", goods: "right back ahead")

    hall.run_until(120s)
    set_open("/lanes/one", true)
    expect hall.refresh("west") == "ahead"
    for (time, no_goods) in [
      (179s, "right ahead ahead"),
      (181s, "left ahead ahead"),
      (240s, "left ahead ahead"),
      (242s, "left ahead back"),
    ] {
      hall.run_until(time)
      hall.expect_arrows(no_goods, goods: "right back ahead")
    }
  })
}

test "two fallback lanes are timed as usual" {
  with_server(() => {
    var description = two_wings()
    for edit lane in description.lanes { lane.fallback_for = lane.accepts }
    (at_one, at_two, arrows) = each((0, 3, "left ahead ahead"), (3, 0, "right ahead ahead"))
    hall = settled_hall(description, [("one", at_one), ("two", at_two)])
    hall.expect_arrows(no_goods: arrows, goods: arrows)
  })
}

test "a group is sent to its fallback lane if the other way has stairs" {
  with_server(() => {
    var description = fallback_hall()
    for edit way in description.corridors { way.has_stairs = way.name == "w" }

    hall = settled_hall(description, [("one", 100_000)])
    expect hall.refresh_all(:no_goods) == "left ahead back"
    expect hall.refresh_all(:goods) == "right back ahead"
    for group in [Group.no_goods_step_free, :goods_step_free] {
      expect hall.refresh_all(group) == "right ahead ahead"
    }
  })
}

test "a lane winds down even if the only other one is a fallback" {
  with_server(() => {
    hall = settled_hall(fallback_hall(), [("two", 3)])
    hall.count("two", each(3, 100_000))
    set_closing("one", true)
    hall.run_until(30s)
    expect held_by("one") == "west turning"
    hall.run_until(400s)
    hall.expect_arrows(no_goods: "right back ahead", goods: "right back ahead")
    expect status_of("one") == "closed"
  })
}

test "a fallback lane still comes last if every lane is closing" {
  with_server(() => {
    hall = settled_hall(fallback_hall(), [("one", 100_000)])
    for lane in ["one", "two"] { set_closing(lane, true) }
    hall.run_until(300s)
    hall.expect_arrows(no_goods: "left ahead back", goods: "right back ahead")
    expect held_by("one") == "west no_other_way" and held_by("two") == "east no_other_way"
  })
}

// Lane one has been closing for two minutes, with one passenger left and nothing holding it.
fn wings_with_one_free() -> Hall {
  hall = wind_down()
  hall.count("one", 1)
  hall.run_until(120s)
  expect hall.refresh_all() == "right back ahead" and held_by("one") == ""
  hall
}

test "a closing lane that becomes the only way is held before any sign has polled" {
  with_server(() => {
    hall = wings_with_one_free()
    (closed, arrows) = each(("/lanes/two", "left ahead back"), ("/corridors/e", "left ahead ahead"))
    set_open(closed, false)
    hall.count("one", 0)
    expect status_of("one") == "closing"
    expect listed_lane("one", "held_by") == `[{"junction":"west","reason":"no_other_way"}]`

    for _ in 0..3 { _ = hall.refresh_all() }
    expect hall.refresh_all() == arrows
  })
}

test "a closing lane still closes if the other way is open, or is opened before any sign polls" {
  with_server(() => {
    hall = wings_with_one_free()
    if each(false, true) {
      set_open("/lanes/two", false)
      hall.count("one", 0)
      expect status_of("one") == "closing"
      set_open("/lanes/two", true)
    }

    hall.count("one", 0)
    expect status_of("one") == "closed"
  })
}

test "a sign that was up before a start can't be taken down for 30 seconds" {
  with_server(() => {
    hall = settled_hall(two_wings(), [("two", 3)])
    _ = hall.poll("west")
    restart()
    listed = supervisor().get("/signs")
    expect not is_listed_as_responding("west")

    var no_goods = two_wings()
    no_goods.lanes[0].accepts = [:no_goods, :no_goods_step_free]
    for pause in [0s, 29s] {
      wait(pause)
      expect_sign_is_on("west")
      expect supervisor().get("/signs").body == listed.body
      expect describe(no_goods).json_at("signs") == `["west"]`
      _ = issue_key("/signs/west")  // A new key doesn't put it up afresh.
    }

    wait(2s)
    expect supervisor().delete("/signs/west").status() == 204
  })
}

test "a sign that's put up after a start can be taken down at once, until it polls" {
  with_server(() => {
    _ = describe(two_wings())
    restart()
    west = issue_key("/signs/west")
    _ = issue_key("/signs/east")
    wait(each(0s, 10s))
    expect poll(west, "west").status() == 200
    expect_sign_is_on("west")
    expect supervisor().delete("/signs/east").status() == 204
  })
}

test "a sign that's off can be taken down at the first try, however idle the service has been" {
  with_server(() => {
    _ = settled_hall(two_wings(), [("two", 3)])
    wait(5m)
    expect supervisor().delete("/signs/west").status() == 204
  })
}

fn set_clock_at_random(edit rng: random.Rng) {
  seconds = if rng.below(4) == 0 { rng.below(7_200) } else { rng.below(120) }
  scenarios.move_clock(1s * if rng.below(4) == 0 { seconds } else { -seconds })
}

// Draws what happens to one sign and to the service, and keeps its own record by the steady clock.
// Time passes in steps of 4 s, so that no removal falls on the 30th second.
test "a sign can be taken down just when it can't have polled for 30 seconds" (seed: u64) {
  set_time_limit(120s)
  with_server(() => {
    var rng = random.new(seed), hall = open_hall(lift_hall())
    var may_have_polled_at = MonotonicTime.distant_past()
    var stalled_until = MonotonicTime.distant_past()
    for _ in 0..10 {
      if rng.below(3) == 0 { set_clock_at_random(edit rng) }
      match rng.below(4) {
        0 => {
          restart()
          may_have_polled_at = Clock.monotonic()
        }
        1 => {
          expect hall.poll("upper").status() == 200
          may_have_polled_at = Clock.monotonic()
        }
        else => {
          lasting = 4s * (1 + rng.below(15))
          polls_after = 1s * rng.below(lasting.seconds() - 1) + 200ms
          may_have_polled_at = Clock.monotonic() + polls_after
          poll_during_stall(hall, Stall.all[rng.below(2)], lasting, polls_after)
          stalled_until = Clock.monotonic()
        }
      }

      for pause in [0s, 4s * rng.below(10)] {
        wait(pause)
        now = Clock.monotonic()
        status = supervisor().delete("/signs/upper").status()
        if now - may_have_polled_at <= 30s {
          expect status == 409
        } else {
          expect status == 204 or (status == 409 and now - stalled_until <= 30s)
        }

        hall.signs["upper"] = issue_key("/signs/upper")
      }
    }
  })
}

// A write that hangs freezes the process, and a sync that does holds up only the changes.
type Stall = in_write | in_sync

// Starts a stall with a count, and returns the reply to that.
fn stall_on_count(kind: Stall, lasting: Duration) -> Reply {
  if kind is :in_write {
    scenarios.main_host().pause(lasting)
  } else {
    scenarios.set_disk_fault(:slow(lasting))
  }

  (reply, _) = tasks.all(
    () => report(supervisor().with_timeout(2m), "one", 1),
    () => {
      wait(100ms)
      scenarios.set_disk_fault(:ok)
    },
  )

  reply
}

fn is_refusal_to_take_down(reply: Reply) -> Bool {
  reply.status() == 503 or (reply.status() == 409 and reply.text_at("error") == "sign_is_on")
}

test "a sign that polls throughout a stall isn't taken down" {
  set_time_limit(120s)
  with_server(() => {
    hall = settled_hall(two_wings(), [("two", 3)])
    (kind, lasting) = (each(Stall.all), each(29_500ms, 30s, 45s))
    west = hall.signs["west"].with_timeout(2m)
    (_, removal, polls) = tasks.all(
      () => {
        wait(1s)
        stall_on_count(kind, lasting)
      },
      () => {
        wait(2s)
        supervisor().with_timeout(2m).delete("/signs/west")
      },
      () => tasks.map_index(18, index => {
        wait(3s * index)
        poll(west, "west")
      }),
    )

    expect is_refusal_to_take_down(removal)
    expect polls.all(reply => reply.status() is 200 | 503)
    hall.expect_no_change("west", "ahead")
  })
}

// The sign at upper polls once during a stall, and a supervisor then tries to take it down.
fn poll_during_stall(hall: Hall, kind: Stall, lasting: Duration, polls_after: Duration) {
  (_, polled, removal) = tasks.all(
    () => stall_on_count(kind, lasting),
    () => {
      wait(polls_after)
      poll(hall.signs["upper"].with_timeout(2m), "upper")
    },
    () => {
      wait(polls_after + 800ms)
      supervisor().with_timeout(2m).delete("/signs/upper")
    },
  )

  expect polled.status() is 200 | 503 and is_refusal_to_take_down(removal)
  wait(1s)  // A request that joins the backlog as it clears gets 503 too, with this to wait.
}

test "a sign that polls and confirms is responding, however far the clock is set back" {
  set_time_limit(120s)
  with_server(() => {
    hall = settled_hall(two_wings(), [("two", 3)])
    for lane in ["one", "two"] { set_closing(lane, true) }
    scenarios.move_clock(-each(20s, 45s, 59s, 90s, 1h))
    for _ in 0..20 {
      expect hall.refresh("west") == "ahead"
      expect is_listed_as_responding("west") and held_by("one") == "west no_other_way"
      wait(3s)
    }
  })
}

test "setting the clock doesn't change how long a sign has to confirm" {
  with_server(() => {
    hall = open_hall(two_wings())
    expect points(hall.poll("west"), "ahead")
    scenarios.move_clock(each(-45s, -90s, -1h, 1h))
    for second in 4..=40 by 4 {
      wait(4s)
      _ = hall.poll("west")
      expect is_listed_as_responding("west") == (second < 30)
    }
  })
}

test "walkers who set out after the clock is set back are listed as holding their lane" {
  with_server(() => {
    hall = settled_hall(two_wings([corridor("east", :left, "one", 5)]), [("two", 3)])
    set_closing("one", true)
    scenarios.move_clock(-59s)
    expect hall.refresh("east") == "ahead"
    expect held_by("one") == "east walkers, west turning"
  })
}

// The lane opens and closes, so the sign keeps being sent arrows, and is often slow to confirm
// them.
test "a sign that has just polled is responding unless it's late, however the clock is set" (
  seed: u64,
) {
  set_time_limit(120s)
  with_server(() => {
    var rng = random.new(seed), sent_at: MonotonicTime? = none
    hall = open_hall(lift_hall())
    for _ in 0..30 {
      if rng.below(3) == 0 { set_clock_at_random(edit rng) }
      wait(4s * rng.below(5))
      set_open("/lanes/one", rng.below(2) == 0)
      reply = hall.poll("upper")
      if reply.json_at("needs_confirming") == "true" and sent_at is none {
        sent_at = Clock.monotonic()
      }

      is_late = sent_at is some(at) and Clock.monotonic() - at > 30s
      expect is_listed_as_responding("upper") == not is_late
      if rng.below(4) == 0 {
        expect confirm(hall.signs["upper"], "upper", reply.int_at("version")).status() == 204
        sent_at = none
      }
    }
  })
}
