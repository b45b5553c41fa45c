// The definitions that State's claims and rules use: first on conditions, and then on closures,
// wind-downs and arrows. None of this runs, and it's kept apart from the code that it judges.
part of state

// The conditions have just the open lanes, closing lanes and closed corridors that are stored.
spec fn State.has_openings(self, conditions: Conditions) -> Bool {
  every name: Text {
    conditions.open_lanes.has(name)
        == (@layout().lanes.has(name) and @open_lanes.row(name) is not none)
      and conditions.closing_lanes.has(name) == (@closing_lanes.row(name) is not none)
      and conditions.closed_corridors.has(name) == (@closed_corridors.row(name) is not none)
  }
}

// The same, and the waits and responding signs that follow from the stored counts and polls.
spec fn State.has_conditions(self, conditions: Conditions, now: Moment) -> Bool {
  @has_openings(conditions)
    and (every name, seconds in conditions.open_lanes {
      @layout().lanes.get(name) is some(lane)
        and seconds == expected_wait(lane, @counts.row(name), now)
    })
    and (every name: Text { conditions.responding.has(name) == @is_responding(name, now) })
}

spec fn State.is_responding(self, junction: Str, now: Moment) -> Bool {
  @signs.row(junction) is some(sign) and not is_silent(sign, @polls.row(junction), now)
}

// Whether there's a closed listing with this one's junction, direction and end, under any name.
spec fn State.has_closed_way(self, corridor: Corridor) -> Bool {
  @layout().corridors.get((corridor.from, corridor.direction)) is some(listed)
    and listed.to == corridor.to
    and @closed_corridors.row(listed.name) is not none
}

// The layout lists this name, and either it's closed now, or one of its listings is.
spec fn State.is_listed_closed(self, layout: Layout, name: Text) -> Bool {
  any _, corridor in layout.corridors {
    corridor.name == name and (@closed_corridors.row(name) is not none or @has_closed_way(corridor))
  }
}

// The new layout drops a name that's listed now, and keeps all of its listings under other names.
spec fn State.is_renamed(self, layout: Layout, name: Text) -> Bool {
  (any _, listed in @layout().corridors { listed.name == name })
    and (every _, corridor in layout.corridors { corridor.name != name })
    and every _, listed in @layout().corridors {
      if listed.name == name {
        layout.corridors.get((listed.from, listed.direction))?.to == listed.to
      }
    }
}

// A closed name that the layout leaves out is kept too, unless it has been renamed.
spec fn State.stays_closed(self, layout: Layout, name: Text) -> Bool {
  @is_listed_closed(layout, name)
    or (@closed_corridors.row(name) is not none and not @is_renamed(layout, name))
}

spec fn keeps_closures(before: State, after: State) -> Bool {
  (every _, corridor in after.layout().corridors {
    if before.has_closed_way(corridor) { after.closed_corridors.row(corridor.name) is not none }
  })
    and every name: Text {
      if before.closed_corridors.row(name) is not none {
        after.closed_corridors.row(name) is not none or before.is_renamed(after.layout(), name)
      }
    }
}

spec fn State.is_closing_and_empty(self, lane: Str, reported: Int) -> Bool {
  reported == 0 and @closing_lanes.row(lane) is not none
}

pub spec fn State.has_no_arrow_into(self, lane: Str, now: Moment) -> Bool {
  every junction: Text { not holds_by_arrow(@signs, @trails, now, junction, lane) }
}

// Some group's quickest route goes straight into the lane from a responding sign.
pub spec fn State.needs(self, lane: Str, now: Moment) -> Bool {
  any conditions: Conditions, group: Group {
    @has_conditions(conditions, now)
      and is_planned_into(Terrain { layout: @layout(), signs: @signs, conditions, group }, lane)
  }
}

// No group's route enters the lane, either by the plan or by what a sign may be showing.
pub spec fn State.can_spare(self, lane: Str, now: Moment) -> Bool {
  any conditions: Conditions {
    @has_conditions(conditions, now) and every group: Group {
      can_spare(Terrain { layout: @layout(), signs: @signs, conditions, group }, lane)
    }
  }
}

// A lane that's removed loses its count, and one that's closed by hand keeps the one that it had.
spec fn counts_close_only_spare_lanes(before: State, after: State, now: Moment) -> Bool {
  every lane: Text {
    if before.open_lanes.row(lane) is not none
        and after.open_lanes.row(lane) is none
        and after.counts.row(lane) is not none
        and after.counts.row(lane) != before.counts.row(lane) {
      before.can_spare(lane, now)
    }
  }
}

pub spec fn State.has_suitable_arrows(self) -> Bool { all_arrows_suitable(@layout(), @signs) }

pub spec fn State.has_signs_at_junctions(self) -> Bool { all_at_junctions(@layout(), @signs) }

// A sign is blank when it's put up, so every arrow begins as a pending one, and is judged here.
spec fn sends_safely(before: State, after: State, now: Moment) -> Bool {
  every junction: Text {
    if before.signs.row(junction) is some(was)
        and was.pending is none
        and after.signs.row(junction) is some(sign)
        and sign.pending is some(sent) {
      any conditions: Conditions {
        are_safe_to_send(before, after, conditions, now, junction, sent.arrows)
      }
    }
  }
}

// They're judged by what was stored, and the same change leaves the rest of that as it was.
spec fn are_safe_to_send(
  before: State,
  after: State,
  conditions: Conditions,
  now: Moment,
  junction: Text,
  arrows: Arrows,
) -> Bool {
  before.has_openings(conditions)
    and after.has_conditions(conditions, now)
    and identical(after.layout(), before.layout())
    and (every other: Text {
      other == junction or identical(after.signs.row(other), before.signs.row(other))
    })
    and every group, arrow in arrows {
      is_safe_to_send(
        Terrain { layout: before.layout(), signs: before.signs, conditions, group },
        before.trails,
        now,
        junction,
        arrow,
      )
    }
}

// The sign has been told the arrow that's due for each group.
spec fn are_due(
  state: State,
  conditions: Conditions,
  now: Moment,
  junction: Str,
  was: Sign,
  sign: Sign,
) -> Bool {
  told = if sign.pending is some(pending) { pending.arrows } else { sign.confirmed }
  every group: Group {
    is_due_arrow(
      Terrain { layout: state.layout(), signs: state.signs, conditions, group },
      state.trails,
      now,
      junction,
      was.confirmed.get(group),
      told.get(group),
    )
  }
}
