// Opening and closing lanes, winding them down, and storing their counts.
part of state

// Either way, this ends a wind-down.
pub fn State.set_lane_open(edit self, name: Str, is_open: Bool, now: Moment) {
  if not @layout().lanes.has(name) { fail error.not_found() }
  if not is_open { return @close_lane(name) }
  @open_lanes.put(name, now)
  @closing_lanes.remove(name)
}

// Starts a wind-down, or calls it off.
pub fn State.set_lane_closing(edit self, name: Str, is_closing: Bool, now: Moment) {
  claim identical(self, State { ..old self, closing_lanes: @closing_lanes })

  if not @layout().lanes.has(name) { fail error.not_found() }
  if not is_closing { return @closing_lanes.remove(name) }
  if not @open_lanes.has(name) {
    fail error.conflict("this lane is already closed", code: "lane_is_closed")
  }

  @closing_lanes.put(name, now)
}

pub fn State.report_queue(edit self, name: Str, passengers: Passengers, now: Moment) {
  claim succeeds == (old self).layout().lanes.has(name)

  // It closes its lane just if that's closing and empty, and neither an arrow nor a route holds it.
  claim if identical(self, State { ..old self, counts: @counts }) {
    fails
      or not (old self).is_closing_and_empty(name, passengers)
      or not (old self).has_no_arrow_into(name, now)
      or (old self).needs(name, now)
  } else {
    (old self).is_closing_and_empty(name, passengers)
      and (old self).has_no_arrow_into(name, now)
      and (old self).can_spare(name, now)
      and @open_lanes.row(name) is none
      and @closing_lanes.row(name) is none
  }

  // It changes nothing else.
  claim identical(self, State {
    ..old self,
    counts: @counts,
    open_lanes: @open_lanes,
    closing_lanes: @closing_lanes,
  })

  claim @counts.differs_only_at(old @counts, name)
    and @open_lanes.differs_only_at(old @open_lanes, name)
    and @closing_lanes.differs_only_at(old @closing_lanes, name)

  layout = @layout()
  lane = layout.lanes.get(name) else fail error.not_found()
  is_finished = passengers == 0 and @closing_lanes.has(name) and holds.is_free(self, name, now)
  @counts.put(name, queues.next_count(lane, @counts.get(name), passengers, now))
  if is_finished { @close_lane(name) }
}

fn State.close_lane(edit self, name: Str) {
  @open_lanes.remove(name)
  @closing_lanes.remove(name)
}
