const lane = Lane { name: "green", accepts: [:no_goods], seconds_per_passenger: 20 }

// Returns the wait at some time after these reports, which all came at once.
fn wait_after(reports: [Passengers], elapsed: Duration = 0s) -> Int {
  var last: Count? = none
  for passengers in reports { last = next_count(lane, last, passengers, Moment.epoch()) }
  wait_seconds(lane, last, Moment.epoch() + elapsed)
}

test "changes of under a minute are ignored until they add up" {
  expect wait_after([5]) == 100
  expect wait_after([5, 7, 3, 6]) == 100
  expect wait_after([5, 6, 7, 8]) == 160
  expect wait_after([5, 4, 3, 2]) == 40
}

test "a lane with no fresh count is taken to have a wait of at least ten minutes" {
  expect wait_after([]) == 600
  expect wait_after([1], 2m) == 20
  expect wait_after([1], 121s) == 600
  expect wait_after([1], -1h) == 600
  expect wait_after([50], 1h) == 1_000
}

test "a stale count is timed by its last report, even one that routes ignored" {
  expect wait_after([40, 42], 1h) == 840
  expect wait_after([40, 38], 1h) == 760
}

test "the first report after a gap is used as it is" {
  stale = next_count(lane, none, 5, Moment.epoch())
  expect next_count(lane, stale, 6, Moment.epoch() + 1h).steady_passengers == 6
}

test "the wait is always within a minute of the latest report's" (
  earlier: List<Passengers>,
  latest: Passengers,
) {
  expect (wait_after(earlier + [latest]) - latest * 20).abs() < 60
}
