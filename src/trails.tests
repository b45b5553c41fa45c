import ./sample { corridor }

const start = Moment.epoch()

fn trail_to(to: Str, meters: Int, dropped_at: Moment, group: Group = :goods) -> Trail {
  Trail(group, corridor("split", :left, to, meters), dropped_at)
}

test "a trail is followed for its corridor's walking time plus 30 seconds" {
  trail = trail_to("west", 45, start)
  expect trail.is_followed(start) and trail.is_followed(start + 75s)
  expect not trail.is_followed(start + 76s)
}

test "a clock that's set back a little keeps a trail, and one that's set back far ends it" {
  trail = trail_to("west", 45, start)
  expect trail.is_followed(start - 5s) and not trail.is_followed(start - 1h)
}

test "each trail keeps its own time, even beside a later and shorter one to the same place" {
  added = [
    trail_to("west", 100, start),
    trail_to("east", 10, start + 1s),
    trail_to("east", 10, start + 2s, :no_goods),
    trail_to("west", 10, start + 3s),
  ]

  var trails = Trails()
  for trail in added { add(edit trails, "split", trail) }
  expect trails.get("split") == copy added[..]
}

test "trails don't pile up" {
  var trails = Trails()
  add(edit trails, "split", trail_to("east", 10, start))
  for second in 0..100 {
    add(edit trails, "split", trail_to("west", 500, start + 1s * second))
  }

  expect trails.get("split") == [trail_to("west", 500, start + 99s)]

  forget_ended(edit trails, start + 629s)
  expect trails.has("split")
  forget_ended(edit trails, start + 630s)
  expect not trails.has("split")
}
