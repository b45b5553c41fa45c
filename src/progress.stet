// When a sign has to change, as definitions for claims to use. safety.stet says when it mustn't.
import ./layout { Arrow }
import ./planner { Plan }
import ./quickest { Terrain }
import ./safety { closes_no_loop, has_sure_way, is_open_way, may_lead }
import ./trails { Trails }

// One group's plan, and all that can hold it up.
pub spec data Rollout { terrain: Terrain, plan: Plan, trails: Trails, now: Moment }

pub spec fn Rollout.is_sure(self, place: Str) -> Bool {
  has_sure_way(@terrain.layout, @terrain.signs, @terrain.conditions, @terrain.group, place)
}

pub spec fn Rollout.turns_nobody_back(self, junction: Str, to: Str) -> Bool {
  closes_no_loop(@terrain.signs, @trails, @now, junction, @terrain.group, to)
}

// The sign has confirmed this arrow, and has been sent no other.
pub spec fn Rollout.shows_only(self, junction: Str, arrow: Arrow) -> Bool {
  sign = @terrain.signs.row(junction) else return false
  sign.confirmed.get(@terrain.group) == arrow
    and (if sign.pending is some(pending) { pending.arrows.get(@terrain.group) == arrow })
}

// Whether a planned route goes straight from one place to another. At a silent sign, it goes
// wherever that may point.
pub spec fn Rollout.goes(self, from: Str, to: Str) -> Bool {
  planned = @plan.get(from) else return may_lead(@terrain.signs, @terrain.group, from, to)
  planned.to == to
}

// The sign has yet to take its planned arrow, though that would close no loop.
pub spec fn Rollout.is_behind(self, place: Str) -> Bool {
  planned = @plan.get(place) else return false
  not @shows_only(place, planned) and @turns_nobody_back(place, planned.to)
}

// No planned route leads out of these places.
pub spec fn Rollout.stays_in(self, places: Set<Text>) -> Bool {
  every from in places {
    every to: Text {
      if @goes(from, to) { places.has(to) }
    }
  }
}

// No sign on the planned route from here is behind.
pub spec fn Rollout.has_caught_up(self, start: Str) -> Bool {
  any places: Set<Text> {
    places.has(start) and @stays_in(places) and every place in places { not @is_behind(place) }
  }
}

// Nothing holds up an arrow to `to`. A sign with no sure way waits only for the new one to be sure.
pub spec fn Rollout.is_due(self, junction: Str, to: Str) -> Bool {
  @is_sure(to)
    and (not @is_sure(junction) or (@turns_nobody_back(junction, to) and @has_caught_up(to)))
}

// What a sign with nothing pending has to be told. Until its planned arrow is due, it keeps its
// present one if that's open.
pub spec fn Rollout.due_arrow(self, junction: Str, present: Arrow?) -> Arrow? {
  planned = try @plan.get(junction)
  if present == planned or @is_due(junction, planned.to) { return planned }
  kept = try present
  if is_open_way(@terrain.layout, @terrain.conditions, junction, kept) { kept } else { none }
}

// `told` is the arrow that's due by the quickest plan.
pub spec fn is_due_arrow(
  terrain: Terrain,
  trails: Trails,
  now: Moment,
  junction: Str,
  present: Arrow?,
  told: Arrow?,
) -> Bool {
  any plan: Plan {
    terrain.is_quickest(plan)
      and told == Rollout { terrain, plan, trails, now }.due_arrow(junction, present)
  }
}
