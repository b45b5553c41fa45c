const began = MonotonicTime.distant_past() + 1h

test "a stall of any one core counts, both while it lasts and once it's over" {
  (stalled, working) = each((0, 1), (1, 0))
  var watch = StallWatch(2, began)
  for second in 1..=60 {
    now = began + 1s * second
    watch.beat(working, now)
    if not (40 < second < 50) { watch.beat(stalled, now) }
    expect watch.clear_spell().length(now) == match second {
      0..=42 => now - MonotonicTime.distant_past()
      43..=49 => 0s
      else => 1s * (second - 50)
    }
  }
}

test "what was read before a stall isn't trusted after it" {
  spell = StallWatch(1, began).clear_spell()
  expect spell.length(began + 2s) > 30s and spell.length(began + 3s) == 0s
}
