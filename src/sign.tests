const start = Moment.epoch()
const left = Arrow { direction: :left, to: "red" }
const right = Arrow { direction: :right, to: "east" }

fn for_goods(arrow: Arrow) -> Arrows { Map.of_pairs([(Group.goods, arrow)]) }

// A sign that has confirmed `left` as version 1, and been sent `right` as version 2.
fn changing_sign() -> Sign {
  var sign = Sign.blank()
  sign.send(for_goods(left), start)
  expect sign.confirm(1)
  sign.send(for_goods(right), start)
  sign
}

test "a sign may show either arrow until it confirms the new one" {
  var sign = changing_sign()
  expect sign.possible_arrows(:goods) == [some(left), some(right)]
  expect sign.confirm(2)
  expect sign.possible_arrows(:goods) == [some(right), some(right)]
  expect sign.possible_arrows(:no_goods) == [none, none]
}

test "a late or wrong confirmation changes nothing" {
  var sign = changing_sign()
  expect sign.confirm(1)
  expect not sign.confirm(each(-1, 0, 3, Int.max_value()))
  expect sign == changing_sign()
}

fn Sign.first_poll(self, now: Moment) -> Poll {
  @next_poll(none, now, MonotonicTime.distant_past())
}

test "a sign is silent after 30 seconds without a poll" {
  poll = Sign.blank().first_poll(start)
  expect Sign.blank().is_responding(poll, start + 30s)
  expect not Sign.blank().is_responding(poll, start + 31s)
  expect not Sign.blank().is_responding(poll, start - 1h)
  expect not Sign.blank().is_responding(none, start)
}

test "a sign that polls is still silent after 30 seconds without confirming" {
  sign = changing_sign()
  expect sign.is_responding(sign.first_poll(start + 30s), start + 30s)
  expect not sign.is_responding(sign.first_poll(start + 31s), start + 31s)
}

test "after a restart, arrows that seem to be from the future are timed from the first poll" {
  sign = changing_sign()
  now = start - 1h
  first = sign.first_poll(now)
  for (elapsed, is_in_time) in [(0s, true), (30s, true), (31s, false)] {
    poll = sign.next_poll(first, now + elapsed, first.steady_at + elapsed)
    expect sign.is_responding(poll, now + elapsed) == is_in_time
  }
}
