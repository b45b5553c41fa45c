// What counters report, and how that shares people between the lanes.
import server/scenarios { wait }
import ../main { with_server }
import ../sample { sample_hall, two_wings }
import ./helpers {
  describe, issue_key, listed_count, listed_lane, open_hall, report, restart, set_open,
  settled_hall, supervisor,
}

with scenarios

test "lanes start closed and uncounted, and keep what they're told through a crash" {
  with_server(() => {
    _ = describe(sample_hall())
    expect listed_lane("red")
      == `{"name":"red","is_open":false,"passengers":null,"is_count_fresh":false,"wait_seconds":600,"is_closing":false,"held_by":[]}`

    set_open("/lanes/red", true)
    expect report(supervisor(), "red", 2).status() == 204
    restart()
    expect listed_lane("red")
      == `{"name":"red","is_open":true,"passengers":2,"is_count_fresh":true,"wait_seconds":180,"is_closing":false,"held_by":[]}`
  })
}

test "staff see when a lane's count has gone stale" {
  with_server(() => {
    _ = describe(sample_hall())
    _ = report(supervisor(), "red", 2)
    wait(121s)
    expect listed_lane("red")
      == `{"name":"red","is_open":false,"passengers":2,"is_count_fresh":false,"wait_seconds":600,"is_closing":false,"held_by":[]}`
  })
}

test "an unknown name and an impossible count are refused" {
  with_server(() => {
    _ = describe(sample_hall())
    expect supervisor().put("/lanes/west/open", `{"is_open":true}`).status() == 404
    expect supervisor().put("/corridors/red/open", `{"is_open":false}`).status() == 404
    expect report(supervisor(), "blue", 1).status() == 404
    expect report(supervisor(), "red", -1).status() == 400
  })
}

test "a count can be as much as 100,000" {
  with_server(() => {
    hall = settled_hall(two_wings(), [("two", 3)])
    hall.count("one", 100_000)
    refusal = report(hall.counters["one"], "one", 100_001)
    expect refusal.status() == 400 and refusal.text_at("field") == "passengers"
  })
}

test "a count is stored even if it reuses an idempotency key, as a replaced counter's may" {
  with_server(() => {
    _ = describe(sample_hall())
    first = issue_key("/lanes/red")
    _ = report(first.with_header("idempotency-key", "1"), "red", 0)
    _ = report(first.with_header("idempotency-key", "2"), "red", 40)

    second = issue_key("/lanes/red").with_header("idempotency-key", "1")
    passengers = each(0, 7)
    expect report(second, "red", passengers).status() == 204
    expect listed_count("red") == passengers
  })
}

test "of two ways that tie, the first clockwise from ahead is shown" {
  with_server(() => {
    expect settled_hall(two_wings()).refresh_all() == "right ahead ahead"
  })
}

test "a crowd that follows the arrows is shared between the lanes" {
  with_server(() => {
    hall = settled_hall()
    var near = 0, far = 0
    for _ in 0..40 {
      if hall.refresh("west") == "left" { near += 1 } else { far += 1 }
      hall.count("green-1", near)
      hall.count("green-2", far)
      expect hall.refresh("east") == "left"

      // The far lane is a 30 s walk away, and counts are followed in steps of three passengers.
      expect 0 <= near - far <= 3
    }
  })
}

test "a queue that was too short to matter is avoided once its lane is said to be slow" {
  with_server(() => {
    var description = sample_hall()
    description.lanes[0].seconds_per_passenger = 5
    hall = open_hall(description)
    hall.count("green-1", 11)
    expect hall.refresh("east") == "left" and hall.refresh("west") == "left"

    description.lanes[0].seconds_per_passenger = 90
    expect describe(description).status() == 204
    expect listed_lane("green-1", "wait_seconds") == "990"
    expect hall.refresh("west") == "ahead"
  })
}
