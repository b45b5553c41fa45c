// Replacing the hall's layout, and closing its corridors.
part of state

// The signs that a new layout would leave with a wrong arrow, or with no junction.
pub data SignsInTheWay { junctions: List<Text> }

// What's known of a lane is kept for as long as the layout has its name.
pub fn State.replace_layout(edit self, take layout: Layout) {
  claim if succeeds {
    identical(@layouts.row(layout_key), some(Frozen.of(old layout)))
  }

  claim if succeeds {
    every name: Text {
      (@closed_corridors.row(name) is not none) == (old self).stays_closed(old layout, name)
    }
  }

  // A wind-down goes on if its lane is still listed.
  claim every name, _ in (old layout).lanes {
    @closing_lanes.row(name) == (old @closing_lanes).row(name)
      and @open_lanes.row(name) == (old @open_lanes).row(name)
  }

  junctions = @signs_in_the_way(layout)
  if not junctions.is_empty() { fail SignsInTheWay { junctions } }

  for name, _ in @layout().lanes {
    if layout.lanes.has(name) { continue }
    @close_lane(name)
    @counts.remove(name)
    @keys.revoke(:counter(name))
  }

  closures = @closures_in(layout)
  for name in @renamed_in(layout) { @closed_corridors.remove(name) }
  for name, closed_at in closures { @closed_corridors.put(name, closed_at) }

  @layouts.put(layout_key, Frozen.of(layout))
}

fn State.signs_in_the_way(self, layout: Layout) -> List<Text> {
  claim if result.is_empty() { all_arrows_suitable(layout, @signs) }
  claim if result.is_empty() { all_at_junctions(layout, @signs) }

  @signs.all()
    .keys()
    .filter(junction => @signs.get(junction) is some(sign) and not sign.fits(layout, junction))
}

// The corridors of a new layout that are closed, and since when. One listing closes its whole name.
fn State.closures_in(self, layout: Layout) -> Map<Text, Moment> {
  claim every name: Text { result.has(name) == @is_listed_closed(layout, name) }

  present = @layout()
  var closures = Map<Text, Moment>()
  for _, corridor in layout.corridors {
    if @closed_corridors.get(corridor.name) is some(closed_at) {
      closures[corridor.name] = closed_at
    } else if present.corridor_for(corridor.from, corridor.arrow()) is some(former)
        and @closed_corridors.get(former.name) is some(closed_at) {
      closures[corridor.name] = closed_at
    }
  }

  closures
}

// The names that a new layout drops, while it keeps all of their listings under others.
fn State.renamed_in(self, layout: Layout) -> Set<Text> {
  claim every name: Text { result.has(name) == @is_renamed(layout, name) }

  present = @layout()
  present.corridor_names()
    .difference(layout.corridor_names())
    .difference(present.names_cut_by(layout))
}

// This is for every listing of that name.
pub fn State.set_corridor_open(edit self, name: Str, is_open: Bool, now: Moment) {
  if not @layout().corridor_names().has(name) { fail error.not_found() }
  if is_open { @closed_corridors.remove(name) } else { @closed_corridors.put(name, now) }
}
