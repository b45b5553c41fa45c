// The rules about arrows, as definitions for claims to use. They read the stored fields directly,
// and share no helper with the code that they judge.
import ./layout { Arrow, Group, Layout }
import ./sign { Sign, Signs }

pub spec fn may_show(sign: Sign, group: Group, arrow: Arrow) -> Bool {
  sign.confirmed.get(group) == arrow
    or (sign.pending is some(pending) and pending.arrows.get(group) == arrow)
}

// The arrow points along a real corridor, with no stairs for those who need none, and not into a
// lane that would turn the group away.
pub spec fn is_suitable(layout: Layout, junction: Str, group: Group, arrow: Arrow) -> Bool {
  corridor = layout.corridors.get((junction, arrow.direction)) else return false
  corridor.to == arrow.to
    and not (corridor.has_stairs and group is :no_goods_step_free | :goods_step_free)
    and (if layout.lanes.get(arrow.to) is some(lane) { lane.accepts.has(group) })
}

pub spec fn shows_only_suitable(layout: Layout, junction: Str, sign: Sign) -> Bool {
  every group: Group, arrow: Arrow {
    if may_show(sign, group, arrow) { is_suitable(layout, junction, group, arrow) }
  }
}

pub spec fn all_arrows_suitable(layout: Layout, signs: Signs) -> Bool {
  every junction: Text {
    if signs.row(junction) is some(sign) { shows_only_suitable(layout, junction, sign) }
  }
}
