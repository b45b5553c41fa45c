// Lanes that some groups are sent to only as a last resort.
import json
import server/scenarios
import ../layout { Description, Group }
import ../main { with_server }
import ../sample { two_wings }
import ./helpers {
  describe, held_by, listed_hall, listed_lane, restart, set_closing, set_open, settled_hall,
  status_of, supervisor,
}

with scenarios

// The hall with two wings, whose lane two is a fallback for these groups.
fn fallback_hall(groups: List<Group> = [:no_goods, :no_goods_step_free]) -> Description {
  var description = two_wings()
  description.lanes[1].fallback_for = groups
  description
}

test "a lane's fallback groups are none by default, and outlast a crash" {
  with_server(() => {
    body = json.encode(fallback_hall()).replace(`,"fallback_for":[]`, "")
    expect body.count("fallback_for") == 1 and supervisor().put("/hall", body).status() == 204
    for _ in 0..2 {
      listed = supervisor().get("/hall")
      expect listed.json_at("lanes.0.fallback_for") == "[]"
      expect listed.json_at("lanes.1.fallback_for") == `["no_goods","no_goods_step_free"]`
      restart()
    }
  })
}

test "a bad list of fallback groups is refused, and changes nothing" {
  with_server(() => {
    _ = describe(fallback_hall())
    var goods_only = fallback_hall([:goods])
    goods_only.lanes[1].accepts = [:goods]
    for (list, field) in [
      (`["goods","no_goods"]`, "lanes[1].fallback_for[1]"),
      (`["crew"]`, "lanes[1].fallback_for[0]"),
      (`["goods","goods","goods","goods","goods"]`, "lanes[1].fallback_for"),
      ("null", "lanes[1].fallback_for"),
    ] {
      body = json.encode(goods_only).replace(`"fallback_for":["goods"]`, `"fallback_for":` + list)
      reply = supervisor().put("/hall", body)
      expect reply.status() == 400 and reply.text_at("field") == field
    }

    expect listed_hall() == fallback_hall()
  })
}

test "only its fallback groups avoid a lane, however long the other queue is" {
  with_server(() => {
    hall = settled_hall(fallback_hall(), [("one", 100_000)])
    for time in [10s, 200s] {
      hall.run_until(time)
      hall.expect_arrows(no_goods: "left ahead back", goods: "right back ahead")
      expect listed_lane("one", "wait_seconds") == "2000000"
      expect listed_lane("two", "wait_seconds") == "0"
      restart()
      for junction, _ in hall.signs { _ = hall.poll(junction) }
    }
  })
}

test "signs move off a lane that becomes a fallback, without turning anyone back" {
  with_server(() => {
    hall = settled_hall(two_wings(), [("one", 3)])
    hall.expect_arrows(no_goods: "right ahead ahead", goods: "right ahead ahead")
    expect describe(fallback_hall([:no_goods])).status() == 204
    for (time, arrows) in [
      (0s, "left ahead ahead"),
      (59s, "left ahead ahead"),
      (61s, "left ahead back"),
      (300s, "left ahead back"),
    ] {
      hall.run_until(time)
      expect hall.refresh_all() == arrows
      for group in Group.all[1..] { expect hall.refresh_all(group) == "right ahead ahead" }
    }
  })
}

test "a fallback lane takes everyone while the other is closed, and is then left in turn" {
  with_server(() => {
    hall = settled_hall(fallback_hall(), [("one", 100_000)])
    set_open("/lanes/one", false)
    for junction in ["east", "split", "west"] { _ = hall.refresh(junction) }
    hall.expect_arrows(no_goods: "right back ahead", goods: "right back ahead")

    hall.run_until(120s)
    set_open("/lanes/one", true)
    expect hall.refresh("west") == "ahead"
    for (time, no_goods) in [
      (179s, "right ahead ahead"),
      (181s, "left ahead ahead"),
      (240s, "left ahead ahead"),
      (242s, "left ahead back"),
    ] {
      hall.run_until(time)
      hall.expect_arrows(no_goods, goods: "right back ahead")
    }
  })
}

test "two fallback lanes are timed as usual" {
  with_server(() => {
    var description = two_wings()
    for edit lane in description.lanes { lane.fallback_for = lane.accepts }
    (at_one, at_two, arrows) = each((0, 3, "left ahead ahead"), (3, 0, "right ahead ahead"))
    hall = settled_hall(description, [("one", at_one), ("two", at_two)])
    hall.expect_arrows(no_goods: arrows, goods: arrows)
  })
}

test "a group is sent to its fallback lane if the other way has stairs" {
  with_server(() => {
    var description = fallback_hall()
    for edit way in description.corridors { way.has_stairs = way.name == "w" }

    hall = settled_hall(description, [("one", 100_000)])
    expect hall.refresh_all(:no_goods) == "left ahead back"
    expect hall.refresh_all(:goods) == "right back ahead"
    for group in [Group.no_goods_step_free, :goods_step_free] {
      expect hall.refresh_all(group) == "right ahead ahead"
    }
  })
}

test "a lane winds down even if the only other one is a fallback" {
  with_server(() => {
    hall = settled_hall(fallback_hall(), [("two", 3)])
    hall.count("two", each(3, 100_000))
    set_closing("one", true)
    hall.run_until(30s)
    expect held_by("one") == "west turning"
    hall.run_until(400s)
    hall.expect_arrows(no_goods: "right back ahead", goods: "right back ahead")
    expect status_of("one") == "closed"
  })
}

test "a fallback lane still comes last if every lane is closing" {
  with_server(() => {
    hall = settled_hall(fallback_hall(), [("one", 100_000)])
    for lane in ["one", "two"] { set_closing(lane, true) }
    hall.run_until(300s)
    hall.expect_arrows(no_goods: "left ahead back", goods: "right back ahead")
    expect held_by("one") == "west no_other_way" and held_by("two") == "east no_other_way"
  })
}
