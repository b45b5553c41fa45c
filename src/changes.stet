// What one change may do to a sign, to its trails and to a closing lane. State.rules asks these of
// every change. Like safety.stet, they share no helper or constant with the code that they judge.
import ./layout { Arrow, Group, Layout }
import ./sign { Poll, Sign, Signs }
import ./trails { Trail, Trails }

pub fn is_blank(sign: Sign) -> Bool {
  sign.confirmed.is_empty() and sign.confirmed_version == 0 and sign.pending is none
}

// A sign's confirmed arrows can only be replaced by its pending ones, and its pending ones can only
// end that way. The version goes up just then, so no version is used for two sets of arrows.
pub fn is_next_step(was: Sign, sign: Sign) -> Bool {
  steps = i128(sign.confirmed_version) - i128(was.confirmed_version)
  pending = was.pending else return sign.confirmed == was.confirmed and steps == 0
  sign == was or (sign.confirmed == pending.arrows and sign.pending is none and steps == 1)
}

// A sign is taken to be on for 30 seconds after a poll, or if the clock has been set back by less.
// It isn't if the steady clock had already gone on for longer by the last change.
pub fn shows_sign_is_on(last: Poll?, now: Moment, last_change: MonotonicTime?) -> Bool {
  poll = last else return false
  if last_change is some(steady) and steady - poll.steady_at > 30s { return false }
  now - poll.at <= 30s and poll.at - now <= 30s
}

// The trail that an arrow has to leave if it's dropped now.
pub fn due_trail(layout: Layout, junction: Str, group: Group, arrow: Arrow, now: Moment) -> Trail? {
  corridor = try layout.corridors.get((junction, arrow.direction))
  Trail { group, to: arrow.to, dropped_at: now, lasts: Duration.from_seconds(corridor.meters + 30) }
}

// Each arrow that the sign has dropped has its trail in the junction's row.
pub fn leaves_trails(
  layout: Layout,
  junction: Str,
  was: Sign,
  sign: Sign,
  row: [Trail],
  now: Moment,
) -> Bool {
  every group, arrow in was.confirmed {
    sign.confirmed.get(group) == arrow
      or (due_trail(layout, junction, group, arrow, now) is some(trail) and row.has(trail))
  }
}

// Each trail that's new in the row is for such an arrow, so nobody is kept waiting for nothing.
pub fn invents_no_trail(
  layout: Layout,
  junction: Str,
  was: Sign?,
  sign: Sign?,
  old_row: [Trail],
  row: [Trail],
  now: Moment,
) -> Bool {
  row.all(trail => {
    old_row.has(trail)
      or (was is some(before)
        and sign is some(after)
        and before.confirmed.get(trail.group) is some(arrow)
        and after.confirmed.get(trail.group) != arrow
        and due_trail(layout, junction, trail.group, arrow, now) == trail)
  })
}

// A trail whose time isn't up is kept, unless one for the same way lasts at least as long.
pub fn keeps_trails(old_row: [Trail], row: [Trail], now: Moment) -> Bool {
  old_row.all(earlier => {
    not is_running(earlier, now) or row.any(trail => {
      trail.group == earlier.group
        and trail.to == earlier.to
        and is_running(trail, now)
        and trail.dropped_at + trail.lasts >= earlier.dropped_at + earlier.lasts
    })
  })
}

// Some confirmed, pending or still-followed arrow points straight into the lane.
pub fn is_held_by_arrow(signs: Signs, trails: Trails, lane: Str, now: Moment) -> Bool {
  is_pointed_at = signs.all().values().any(sign => {
    sign.confirmed.any((_, arrow) => arrow.to == lane)
      or (sign.pending is some(pending) and pending.arrows.any((_, arrow) => arrow.to == lane))
  })

  is_pointed_at or trails.all().values().any(row => {
    row.any(trail => trail.to == lane and is_running(trail, now))
  })
}

fn is_running(trail: Trail, now: Moment) -> Bool {
  now - trail.dropped_at <= trail.lasts and trail.dropped_at - now <= trail.lasts
}
