// Taking a sign down, which is refused for as long as it may be on.
import random
import tasks
import server/scenarios { Reply, wait }
import ../main { with_server }
import ../sample { lift_hall, two_wings }
import ./helpers {
  Hall, confirm, describe, expect_sign_is_on, is_listed_as_responding, issue_key, listed_sign,
  open_hall, poll, report, restart, set_clock_at_random, set_open, settled_hall, supervisor,
}

with scenarios

// A write that hangs freezes the process, and a sync that does holds up only the changes.
type Stall = in_write | in_sync

// Starts a stall with a count, and returns the reply to that.
fn stall_on_count(kind: Stall, lasting: Duration) -> Reply {
  if kind is :in_write {
    scenarios.main_host().pause(lasting)
  } else {
    scenarios.set_disk_fault(:slow(lasting))
  }

  (reply, _) = tasks.all(
    () => report(supervisor().with_timeout(2m), "one", 1),
    () => {
      wait(100ms)
      scenarios.set_disk_fault(:ok)
    },
  )

  reply
}

fn is_refusal_to_take_down(reply: Reply) -> Bool {
  reply.status() == 503 or (reply.status() == 409 and reply.text_at("error") == "sign_is_on")
}

// The sign at upper polls once during a stall, and a supervisor then tries to take it down.
fn poll_during_stall(hall: Hall, kind: Stall, lasting: Duration, polls_after: Duration) {
  (_, polled, removal) = tasks.all(
    () => stall_on_count(kind, lasting),
    () => {
      wait(polls_after)
      poll(hall.signs["upper"].with_timeout(2m), "upper")
    },
    () => {
      wait(polls_after + 800ms)
      supervisor().with_timeout(2m).delete("/signs/upper")
    },
  )

  expect polled.status() is 200 | 503 and is_refusal_to_take_down(removal)
  wait(1s)  // A request that joins the backlog as it clears gets 503 too, with this to wait.
}

test "a sign can't be taken down until 30 seconds after its last poll" {
  with_server(() => {
    hall = settled_hall(lift_hall())
    expect hall.refresh("entry") == "left"
    var with_stairs = lift_hall()
    for edit listing in with_stairs.corridors[..2] { listing.has_stairs = true }

    listed = listed_sign("entry")
    for pause in [0s, 29s] {
      wait(pause)
      expect_sign_is_on("entry")
      expect listed_sign("entry") == listed
      expect describe(with_stairs).json_at("signs") == `["entry"]`
      expect confirm(hall.signs["entry"], "entry", 1).status() == 204  // Its key still works.
    }

    wait(2s)
    expect supervisor().delete("/signs/entry").status() == 204
    expect describe(with_stairs).status() == 204
  })
}

test "a sign that's off can be taken down at the first try, however idle the service has been" {
  with_server(() => {
    _ = settled_hall(two_wings(), [("two", 3)])
    wait(5m)
    expect supervisor().delete("/signs/west").status() == 204
  })
}

test "taking down a dead sign blanks the signs that have no other way past it" {
  with_server(() => {
    var hall = settled_hall(two_wings(), [("two", 3)])
    set_open("/lanes/two", false)
    expect hall.refresh_all() == "left ahead back"
    _ = hall.signs.swap_remove("west")
    hall.run_until(33s)
    expect hall.refresh("split") == "left" and hall.refresh("east") == "back"

    expect supervisor().delete("/signs/west").status() == 204
    expect hall.refresh("split") == "null" and hall.refresh("east") == "null"
    expect supervisor().get("/signs").json_at("junctions_without_signs") == `["west"]`
  })
}

test "a sign that's put up again starts blank and silent" {
  with_server(() => {
    _ = settled_hall()
    wait(31s)
    expect supervisor().delete("/signs/west").status() == 204
    west = issue_key("/signs/west")
    expect not is_listed_as_responding("west")
    expect listed_sign("west", "confirmed.no_goods") == "null"
    expect poll(west, "west").int_at("version") == 1
  })
}

test "a sign that polls without confirming is still on, unless its key is refused" {
  with_server(() => {
    hall = settled_hall(lift_hall())
    expect hall.refresh("entry") == "left"
    set_open("/lanes/one", false)
    for _ in 0..20 {
      wait(3s)
      expect hall.poll("upper").json_at("arrows.no_goods") == "null"
    }

    expect not is_listed_as_responding("upper")
    expect_sign_is_on("upper")

    _ = issue_key("/signs/upper")
    for _ in 0..10 {
      expect_sign_is_on("upper")
      wait(3s)
      expect hall.poll("upper").status() == 401
    }

    wait(1s)
    expect supervisor().delete("/signs/upper").status() == 204
  })
}

test "a sign that polls as it's taken down is either refused its arrows or left up" {
  with_server(() => {
    hall = open_hall(lift_hall())
    (polled, removed) = simulate(
      only: [],
      () => tasks.all(() => hall.poll("upper"), () => supervisor().delete("/signs/upper")),
    )

    expect (polled.status(), removed.status()) is (200, 409) | (401, 204)
  })
}

test "a sign whose polls fail for a full or failing disk is still on" {
  with_server(() => {
    hall = settled_hall(lift_hall())
    expect hall.refresh("entry") == "left"
    set_open("/corridors/lift", false)
    (fault, status) = each<(scenarios.DiskFault, Int)>((:full, 507), (:error, 503))
    scenarios.set_disk_fault(fault)
    for _ in 0..20 {
      wait(3s)
      expect hall.poll("entry").status() == status
    }

    scenarios.set_disk_fault(:ok)
    expect not is_listed_as_responding("entry")
    expect_sign_is_on("entry")
    wait(31s)
    expect supervisor().delete("/signs/entry").status() == 204
  })
}

test "a sign that was up before a start can't be taken down for 30 seconds" {
  with_server(() => {
    hall = settled_hall(two_wings(), [("two", 3)])
    _ = hall.poll("west")
    restart()
    listed = supervisor().get("/signs")
    expect not is_listed_as_responding("west")

    var no_goods = two_wings()
    no_goods.lanes[0].accepts = [:no_goods, :no_goods_step_free]
    for pause in [0s, 29s] {
      wait(pause)
      expect_sign_is_on("west")
      expect supervisor().get("/signs").body == listed.body
      expect describe(no_goods).json_at("signs") == `["west"]`
      _ = issue_key("/signs/west")  // A new key doesn't put it up afresh.
    }

    wait(2s)
    expect supervisor().delete("/signs/west").status() == 204
  })
}

test "a sign that's put up after a start can be taken down at once, until it polls" {
  with_server(() => {
    _ = describe(two_wings())
    restart()
    west = issue_key("/signs/west")
    _ = issue_key("/signs/east")
    wait(each(0s, 10s))
    expect poll(west, "west").status() == 200
    expect_sign_is_on("west")
    expect supervisor().delete("/signs/east").status() == 204
  })
}

test "a sign that polls throughout a stall isn't taken down" {
  set_time_limit(120s)
  with_server(() => {
    hall = settled_hall(two_wings(), [("two", 3)])
    (kind, lasting) = (each(Stall.all), each(29_500ms, 30s, 45s))
    west = hall.signs["west"].with_timeout(2m)
    (_, removal, polls) = tasks.all(
      () => {
        wait(1s)
        stall_on_count(kind, lasting)
      },
      () => {
        wait(2s)
        supervisor().with_timeout(2m).delete("/signs/west")
      },
      () => tasks.map_index(18, index => {
        wait(3s * index)
        poll(west, "west")
      }),
    )

    expect is_refusal_to_take_down(removal)
    expect polls.all(reply => reply.status() is 200 | 503)
    hall.expect_no_change("west", "ahead")
  })
}

// Draws what happens to one sign and to the service, and keeps its own record by the steady clock.
// Time passes in steps of 4 s, so that no removal falls on the 30th second.
test "a sign can be taken down just when it can't have polled for 30 seconds" (seed: u64) {
  set_time_limit(120s)
  with_server(() => {
    var rng = random.new(seed), hall = open_hall(lift_hall())
    var may_have_polled_at = MonotonicTime.distant_past()
    var stalled_until = MonotonicTime.distant_past()
    for _ in 0..10 {
      if rng.below(3) == 0 { set_clock_at_random(edit rng) }
      match rng.below(4) {
        0 => {
          restart()
          may_have_polled_at = Clock.monotonic()
        }
        1 => {
          expect hall.poll("upper").status() == 200
          may_have_polled_at = Clock.monotonic()
        }
        else => {
          lasting = 4s * (1 + rng.below(15))
          polls_after = 1s * rng.below(lasting.seconds() - 1) + 200ms
          may_have_polled_at = Clock.monotonic() + polls_after
          poll_during_stall(hall, Stall.all[rng.below(2)], lasting, polls_after)
          stalled_until = Clock.monotonic()
        }
      }

      for pause in [0s, 4s * rng.below(10)] {
        wait(pause)
        now = Clock.monotonic()
        status = supervisor().delete("/signs/upper").status()
        if now - may_have_polled_at <= 30s {
          expect status == 409
        } else {
          expect status == 204 or (status == 409 and now - stalled_until <= 30s)
        }

        hall.signs["upper"] = issue_key("/signs/upper")
      }
    }
  })
}
