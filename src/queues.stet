// How long a passenger can expect to wait at a lane, going by its counter's reports.
import ./layout { Lane }
import ./safety { expected_wait, is_within }

pub type Passengers = Int where 0 <= it <= 100_000

const min_change_seconds = 60
const count_lifetime = 2m
const uncounted_wait_seconds = 600

pub data Count {
  passengers: Passengers,
  at: Moment,

  // The length that routes are planned with. It follows `passengers` only in steps of a minute's
  // wait or more, so that arrows don't flip each time that someone joins or leaves a queue.
  steady_passengers: Passengers,
}

// A count from far in the future isn't fresh either, since the clock must have been set back.
pub fn Count.is_fresh(self, now: Moment) -> Bool {
  @at - count_lifetime <= now <= @at + count_lifetime
}

pub fn next_count(lane: Lane, last: Count?, passengers: Passengers, now: Moment) -> Count {
  claim result.passengers == passengers and result.at == now

  // Routes never go by a length that's a minute's wait or more from the report.
  claim (result.steady_passengers - passengers).abs() * lane.seconds_per_passenger < 60

  // They ignore a smaller change to a fresh count, and follow any other.
  claim if last is some(earlier)
      and is_within(2m, earlier.at, now)
      and (passengers - earlier.steady_passengers).abs() * lane.seconds_per_passenger < 60 {
    result.steady_passengers == earlier.steady_passengers
  } else {
    result.steady_passengers == passengers
  }

  var count = Count { passengers, at: now, steady_passengers: passengers }
  if last is some(earlier) and earlier.is_fresh(now) {
    change_seconds = (passengers - earlier.steady_passengers).abs() * lane.seconds_per_passenger
    if change_seconds < min_change_seconds { count.steady_passengers = earlier.steady_passengers }
  }

  count
}

// A lane with no fresh count is taken to be busy, or a counter that broke while its queue was short
// would draw everyone there.
pub fn wait_seconds(lane: Lane, last: Count?, now: Moment) -> Int {
  claim result == expected_wait(lane, last, now)

  // Whatever the lane was like when it was counted, its queue is never a minute longer than it's
  // taken to be. Nor is it a minute shorter, unless the count is stale.
  claim if last is some(count) {
    reported = count.passengers * lane.seconds_per_passenger
    if is_within(2m, count.at, now) {
      (result - reported).abs() < 60
    } else {
      result == max(reported, 600)
    }
  }

  count = last else return uncounted_wait_seconds
  seconds = count.steady_passengers * lane.seconds_per_passenger
  if count.is_fresh(now) { seconds } else { max(seconds, uncounted_wait_seconds) }
}
