const began = MonotonicTime.distant_past() + 1h

fn LastArrivals.quiet_for(self, junction: Str, second: Int) -> Duration {
  @last_heard(junction).quiet_for(began + 1s * second)
}

test "a stall of any one core counts, both while it lasts and once it's over" {
  (stalled, working) = each((0, 1), (1, 0))
  var arrivals = LastArrivals(["west"], 2, began)
  for second in 1..=60 {
    arrivals.beat(working, began + 1s * second)
    if not (40 < second < 50) { arrivals.beat(stalled, began + 1s * second) }
    expect arrivals.quiet_for("west", second)
      == 1s * match second {
        0..=42 => second
        43..=49 => 0
        else => second - 50
      }
  }
}

test "what was heard before a stall isn't trusted after it" {
  heard = LastArrivals([], 1, began).last_heard("west")
  expect heard.quiet_for(began + 2s) > 30s and heard.quiet_for(began + 3s) == 0s
}
