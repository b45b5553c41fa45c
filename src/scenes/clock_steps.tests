// What happens when the clock is set forward or back.
import random
import server/scenarios { wait }
import ../main { with_server }
import ../sample { corridor, lift_hall, two_wings }
import ./helpers {
  confirm, expect_sign_is_on, held_by, is_listed_as_responding, open_hall, points,
  set_clock_at_random, set_closing, set_open, settled_hall,
}

with scenarios

test "a sign that polls and confirms is responding, however far the clock is set back" {
  set_time_limit(120s)
  with_server(() => {
    hall = settled_hall(two_wings(), [("two", 3)])
    for lane in ["one", "two"] { set_closing(lane, true) }
    scenarios.move_clock(-each(20s, 45s, 59s, 90s, 1h))
    for _ in 0..20 {
      expect hall.refresh("west") == "ahead"
      expect is_listed_as_responding("west") and held_by("one") == "west no_other_way"
      wait(3s)
    }
  })
}

test "setting the clock doesn't change how long a sign has to confirm" {
  with_server(() => {
    hall = open_hall(two_wings())
    expect points(hall.poll("west"), "ahead")
    scenarios.move_clock(each(-45s, -90s, -1h, 1h))
    for second in 4..=40 by 4 {
      wait(4s)
      _ = hall.poll("west")
      expect is_listed_as_responding("west") == (second < 30)
    }
  })
}

// The lane opens and closes, so the sign keeps being sent arrows, and is often slow to confirm
// them.
test "a sign that has just polled is responding unless it's late, however the clock is set" (
  seed: u64,
) {
  set_time_limit(120s)
  with_server(() => {
    var rng = random.new(seed), sent_at: MonotonicTime? = none
    hall = open_hall(lift_hall())
    for _ in 0..30 {
      if rng.below(3) == 0 { set_clock_at_random(edit rng) }
      wait(4s * rng.below(5))
      set_open("/lanes/one", rng.below(2) == 0)
      reply = hall.poll("upper")
      if reply.json_at("needs_confirming") == "true" and sent_at is none {
        sent_at = Clock.monotonic()
      }

      is_late = sent_at is some(at) and Clock.monotonic() - at > 30s
      expect is_listed_as_responding("upper") == not is_late
      if rng.below(4) == 0 {
        expect confirm(hall.signs["upper"], "upper", reply.int_at("version")).status() == 204
        sent_at = none
      }
    }
  })
}

test "walkers who set out after the clock is set back are listed as holding their lane" {
  with_server(() => {
    hall = settled_hall(two_wings([corridor("east", :left, "one", 5)]), [("two", 3)])
    set_closing("one", true)
    scenarios.move_clock(-59s)
    expect hall.refresh("east") == "ahead"
    expect held_by("one") == "east walkers, west turning"
  })
}

test "a jump forward ends the wait for walkers, but doesn't let a sign be taken down" {
  with_server(() => {
    hall = settled_hall(two_wings(), [("two", 3)])
    hall.count("one", 10)
    expect hall.refresh("split") == "right"
    hall.expect_no_change("west", "ahead")

    scenarios.move_clock(90s)
    expect_sign_is_on("west")
    for junction in ["east", "split"] { _ = hall.poll(junction) }
    expect points(hall.poll("west"), "back")
  })
}
