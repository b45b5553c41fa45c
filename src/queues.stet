// How long a passenger can expect to wait at a lane, going by its counter's reports.
import ./layout { Lane }
import ./safety { expected_wait, is_within, routed_length }

pub type Passengers = Int where 0 <= it <= 100_000

// In seconds. The most is for the longest queue at the slowest lane.
pub type Wait = Int where 0 <= it <= 100_000 * 3_600

const min_change_seconds = 60
const count_lifetime = 2m
const uncounted_wait_seconds = 600

pub data Count {
  passengers: Passengers,
  at: Moment,

  // This follows `passengers` only in steps of a minute's wait or more, so that arrows don't flip
  // each time that someone joins or leaves a queue.
  steady_passengers: Passengers,
}

// A count from far in the future isn't fresh either, since the clock must have been set back.
pub fn Count.is_fresh(self, now: Moment) -> Bool {
  @at - count_lifetime <= now <= @at + count_lifetime
}

// The length that routes go by, given the one that they've been going by and the one reported.
fn steadied(lane: Lane, steady: Passengers, reported: Passengers) -> Passengers {
  change_seconds = (reported - steady).abs() * lane.seconds_per_passenger
  if change_seconds < min_change_seconds { steady } else { reported }
}

// A new description may have slowed the lane, so that a change that was ignored now matters.
fn Count.routed_passengers(self, lane: Lane) -> Passengers {
  steadied(lane, @steady_passengers, @passengers)
}

pub fn next_count(lane: Lane, last: Count?, passengers: Passengers, now: Moment) -> Count {
  claim result.passengers == passengers and result.at == now

  // Routes never go by a length that's a minute's wait or more from the report.
  claim (result.steady_passengers - passengers).abs() * lane.seconds_per_passenger < 60

  // They ignore a smaller change to a fresh count, and follow any other.
  claim if last is some(earlier)
      and is_within(2m, earlier.at, now)
      and (passengers - routed_length(lane, earlier)).abs() * lane.seconds_per_passenger < 60 {
    result.steady_passengers == routed_length(lane, earlier)
  } else {
    result.steady_passengers == passengers
  }

  var count = Count { passengers, at: now, steady_passengers: passengers }
  if last is some(earlier) and earlier.is_fresh(now) {
    count.steady_passengers = steadied(lane, earlier.routed_passengers(lane), passengers)
  }

  count
}

// A lane with no fresh count is taken to be busy, or a counter that broke while its queue was short
// would draw everyone there.
pub fn wait_seconds(lane: Lane, last: Count?, now: Moment) -> Wait {
  claim result == expected_wait(lane, last, now)

  // Whatever the lane was like when it was counted, its queue is never a minute longer than it's
  // taken to be. Nor is it a minute shorter, unless the count is stale.
  claim if last is some(count) {
    reported = count.passengers * lane.seconds_per_passenger
    if is_within(2m, count.at, now) {
      (result - reported).abs() < 60
    } else {
      result == max(reported, 600)
    }
  }

  count = last else return uncounted_wait_seconds
  if count.is_fresh(now) {
    return count.routed_passengers(lane) * lane.seconds_per_passenger
  }

  max(count.passengers * lane.seconds_per_passenger, uncounted_wait_seconds)
}
