// The stored data. Each change is synced to disk before its response is sent.
part state_rules, state_specs

import error
import server/saved_state { Tx }
import server/store
import ./access { supervisor_role }
import ./changes {
  due_trail, invents_no_trail, is_blank, is_held_by_arrow, is_next_step, keeps_trails,
  leaves_trails, shows_sign_is_on,
}
import ./devices { Device, DeviceKeys }
import ./holds
import ./last_resort { has_bare_lanes }
import ./layout { Corridor, Group, Layout }
import ./presence { Heard }
import ./progress { has_no_sign_at_lane, is_due_arrow }
import ./queues { Count, Passengers }
import ./rollout
import ./safety {
  all_arrows_suitable, all_at_junctions, expected_wait, follows_confirmation, holds_by_arrow,
  is_loop_free, is_pending_version, is_safe_to_send, is_silent, may_have_tried_to_poll,
  stays_loop_free,
}
import ./sign { Arrows, Poll, Sign, Signs }
import ./spare_lanes { can_spare, is_planned_into }
import ./terrain { Conditions, Terrain }
import ./trails { Trail, Trails }

const layout_key = "hall"
const change_key = "last"

// The store keeps `tx.now` standing still through a step back of the clock of up to a minute (see
// `stet doc saved_state.Tx`). This has to match that, and isn't ours to choose.
const longest_standstill = 1m

data Stamp { at: Moment, steady_at: MonotonicTime }

pub type State {
  // This has one row at most. A plain field would be copied by every change.
  layouts: store.Table<Text, Frozen<Layout>> = store.Table(),

  // These are by name. A lane with no row is closed, and a corridor with none is open. A Moment is
  // when a supervisor said so. A closed corridor keeps its row while the layout leaves it out.
  pub readonly open_lanes: store.Table<Text, Moment> = store.Table(),
  pub readonly closing_lanes: store.Table<Text, Moment> = store.Table(),  // These are still open.
  pub readonly closed_corridors: store.Table<Text, Moment> = store.Table(),
  pub readonly counts: store.Table<Text, Count> = store.Table(),

  pub readonly signs: Signs = store.Table(),
  pub readonly trails: Trails = store.Table(),

  // This isn't saved, so most polls write nothing. After a restart, a sign is silent until it
  // polls.
  pub readonly polls: store.Table<Text, Poll, store.Unsaved> = store.Table(),

  // When the last change was made, in one row at most. `State.now` needs its date, and
  // presence.stet its steady time. Each core's beat in stalls.stet is a change, so it's seldom over
  // a second old.
  last_change: store.Table<Text, Stamp, store.Unsaved> = store.Table(),

  pub keys: DeviceKeys = DeviceKeys(),
}

pub State is store.Tables

pub const database = saved_state.Database<State>.new()

pub fn State.new() -> State { State {} }

// The time that a change would have, given what the clock says. A read has to go by this, or what
// was just stored could seem to be in the future.
pub fn State.now(self, clock: Moment) -> Moment {
  last = @last_change.get(change_key) else return clock
  if clock < last.at <= clock + longest_standstill { last.at } else { clock }
}

pub fn State.last_steady_time(self) -> MonotonicTime? { @last_change.get(change_key)?.steady_at }

// The hall is empty until a supervisor describes it.
pub fn State.layout(self) -> Frozen<Layout> {
  claim if @layouts.row(layout_key) is some(stored) { identical(result, stored) }

  @layouts.get(layout_key) else Frozen.of(Layout.empty())
}

// The signs that a new layout would leave with a wrong arrow, or with no junction.
pub data SignsInTheWay { junctions: List<Text> }

fn State.signs_in_the_way(self, layout: Layout) -> List<Text> {
  claim if result.is_empty() { all_arrows_suitable(layout, @signs) }
  claim if result.is_empty() { all_at_junctions(layout, @signs) }

  @signs.all()
    .keys()
    .filter(junction => @signs.get(junction) is some(sign) and not sign.fits(layout, junction))
}

// The corridors of a new layout that are closed, and since when. One listing closes its whole name.
fn State.closures_in(self, layout: Layout) -> Map<Text, Moment> {
  claim every name: Text { result.has(name) == @is_listed_closed(layout, name) }

  present = @layout()
  var closures = Map<Text, Moment>()
  for _, corridor in layout.corridors {
    if @closed_corridors.get(corridor.name) is some(closed_at) {
      closures[corridor.name] = closed_at
    } else if present.corridor_for(corridor.from, corridor.arrow()) is some(former)
        and @closed_corridors.get(former.name) is some(closed_at) {
      closures[corridor.name] = closed_at
    }
  }

  closures
}

// The names that a new layout drops, while it keeps all of their listings under others.
fn State.renamed_in(self, layout: Layout) -> Set<Text> {
  claim every name: Text { result.has(name) == @is_renamed(layout, name) }

  present = @layout()
  present.corridor_names()
    .difference(layout.corridor_names())
    .difference(present.names_cut_by(layout))
}

// What's known of a lane is kept for as long as the layout has its name.
pub fn State.replace_layout(edit self, take layout: Layout) {
  claim if succeeds {
    identical(@layouts.row(layout_key), some(Frozen.of(old layout)))
  }

  claim if succeeds {
    every name: Text {
      (@closed_corridors.row(name) is not none) == (old self).stays_closed(old layout, name)
    }
  }

  // A wind-down goes on if its lane is still listed.
  claim every name, _ in (old layout).lanes {
    @closing_lanes.row(name) == (old @closing_lanes).row(name)
      and @open_lanes.row(name) == (old @open_lanes).row(name)
  }

  junctions = @signs_in_the_way(layout)
  if not junctions.is_empty() { fail SignsInTheWay { junctions } }

  for name, _ in @layout().lanes {
    if layout.lanes.has(name) { continue }
    @close_lane(name)
    @counts.remove(name)
    @keys.revoke(:counter(name))
  }

  closures = @closures_in(layout)
  for name in @renamed_in(layout) { @closed_corridors.remove(name) }
  for name, closed_at in closures { @closed_corridors.put(name, closed_at) }

  @layouts.put(layout_key, Frozen.of(layout))
}

// This is for every listing of that name.
pub fn State.set_corridor_open(edit self, name: Str, is_open: Bool, now: Moment) {
  if not @layout().corridor_names().has(name) { fail error.not_found() }
  if is_open { @closed_corridors.remove(name) } else { @closed_corridors.put(name, now) }
}

fn State.close_lane(edit self, name: Str) {
  @open_lanes.remove(name)
  @closing_lanes.remove(name)
}

// Either way, this ends a wind-down.
pub fn State.set_lane_open(edit self, name: Str, is_open: Bool, now: Moment) {
  if not @layout().lanes.has(name) { fail error.not_found() }
  if not is_open { return @close_lane(name) }
  @open_lanes.put(name, now)
  @closing_lanes.remove(name)
}

// Starts a wind-down, or calls it off.
pub fn State.set_lane_closing(edit self, name: Str, is_closing: Bool, now: Moment) {
  claim identical(self, State { ..old self, closing_lanes: @closing_lanes })

  if not @layout().lanes.has(name) { fail error.not_found() }
  if not is_closing { return @closing_lanes.remove(name) }
  if not @open_lanes.has(name) {
    fail error.conflict("this lane is already closed", code: "lane_is_closed")
  }

  @closing_lanes.put(name, now)
}

pub fn State.report_queue(edit self, name: Str, passengers: Passengers, now: Moment) {
  claim succeeds == (old self).layout().lanes.has(name)

  // It closes its lane just if that's closing and empty, and neither an arrow nor a route holds it.
  claim if identical(self, State { ..old self, counts: @counts }) {
    fails
      or not (old self).is_closing_and_empty(name, passengers)
      or not (old self).has_no_arrow_into(name, now)
      or (old self).needs(name, now)
  } else {
    (old self).is_closing_and_empty(name, passengers)
      and (old self).has_no_arrow_into(name, now)
      and (old self).can_spare(name, now)
      and @open_lanes.row(name) is none
      and @closing_lanes.row(name) is none
  }

  // It changes nothing else.
  claim identical(self, State {
    ..old self,
    counts: @counts,
    open_lanes: @open_lanes,
    closing_lanes: @closing_lanes,
  })

  claim @counts.differs_only_at(old @counts, name)
    and @open_lanes.differs_only_at(old @open_lanes, name)
    and @closing_lanes.differs_only_at(old @closing_lanes, name)

  layout = @layout()
  lane = layout.lanes.get(name) else fail error.not_found()
  is_finished = passengers == 0 and @closing_lanes.has(name) and holds.is_free(self, name, now)
  @counts.put(name, queues.next_count(lane, @counts.get(name), passengers, now))
  if is_finished { @close_lane(name) }
}

// A sign that's already up keeps its arrows.
pub fn State.put_up_sign(edit self, junction: Str) {
  if not @signs.has(junction) { @signs.insert(junction, Sign.blank()) }
}

// This forgets the sign's arrows, so it has to have been switched off.
pub fn State.take_down_sign(
  edit self,
  junction: Str,
  heard: Heard,
  now: Moment,
  steady: MonotonicTime,
) {
  claim fails
    == (may_have_tried_to_poll(heard, steady) or (old self).shows_sign_is_on(junction, now))

  if presence.may_be_on(self, junction, heard, now, steady) {
    fail error.conflict(
      "this sign may still be polling, so switch it off and wait 30 seconds",
      code: "sign_is_on",
    )
  }

  @signs.remove(junction)
  @polls.remove(junction)
  @keys.revoke(:sign(junction))
}

pub fn State.conditions(self, now: Moment) -> Conditions {
  claim @has_conditions(result, now)

  var conditions = Conditions {
    closing_lanes: Set.of(@closing_lanes.all().keys()),
    closed_corridors: Set.of(@closed_corridors.all().keys()),
  }

  for name, lane in @layout().lanes {
    if @open_lanes.has(name) {
      conditions.open_lanes[name] = queues.wait_seconds(lane, @counts.get(name), now)
    }
  }

  polls = @polls.all().to_list()
  for done, (junction, poll) in polls {
    invariant every i in 0..done {
      if @is_responding(polls[i].0, now) { conditions.responding.has(polls[i].0) }
    }

    if @signs.read(junction, sign => sign.is_responding(poll, now)) == true {
      conditions.responding.add(junction)
    }
  }

  prove every name: Text {
    if @polls.row(name) is some(poll) { polls.has((name, poll)) }
  }

  conditions
}

// Returns the sign, whose latest arrows are the ones that it should show. Arrows become pending
// only as they're sent, so a sign that dies between polls leaves no doubt about what it shows.
pub fn State.poll(edit self, junction: Str, now: Moment, steady: MonotonicTime) -> Sign {
  claim if is_loop_free(old @signs) { is_loop_free(@signs) }
  claim sends_safely(old self, self, now)

  // A sign that's up is always answered, with what's now stored for it.
  claim succeeds == ((old @signs).row(junction) is not none)
  claim if succeeds {
    @signs.row(junction) is some(stored) and identical(stored, result)
  }

  claim if (old @signs).row(junction) is some(was) {
    @polls.row(junction) == was.next_poll((old @polls).row(junction), now, steady)
  }

  // One with nothing pending is told the arrows that are due, by what's stored.
  claim if succeeds and (old @signs).row(junction) is some(was) and was.pending is none {
    any conditions: Conditions {
      @has_conditions(conditions, now) and are_due(old self, conditions, now, junction, was, result)
    }
  }

  var sign = error.found(@signs.get(junction))
  @polls.put(junction, sign.next_poll(@polls.get(junction), now, steady))
  if sign.pending is not none { return sign }

  conditions = @conditions(now)
  arrows = rollout.next_arrows(@layout(), @signs, @trails, conditions, now, junction, sign)
  spec was = sign
  if arrows != sign.confirmed {
    sign.send(arrows, now)
    @signs.put(junction, sign)
    prove if is_loop_free(old @signs) { is_loop_free(@signs) } by {
      stays_loop_free(@layout(), conditions, old @signs, @signs, junction)
    }

    prove are_safe_to_send(old self, self, conditions, now, junction, sign.latest())
  }

  prove @has_conditions(conditions, now) and are_due(old self, conditions, now, junction, was, sign)
  sign
}

pub fn State.confirm(edit self, junction: Str, version: Int, now: Moment) {
  // It's accepted if it names the sign's confirmed or pending version, and only then.
  claim succeeds
    == ((old @signs).row(junction) is some(was)
      and (version == was.confirmed_version or is_pending_version(was, version)))

  claim if (old @signs).row(junction) is some(was) {
    @signs.row(junction) is some(sign) and follows_confirmation(was, version, sign)
  }

  claim every other: Text {
    other == junction or identical(@signs.row(other), (old @signs).row(other))
  }

  claim if succeeds
      and (old @signs).row(junction) is some(was)
      and @signs.row(junction) is some(sign) {
    leaves_trails(@layout(), junction, was, sign, @trails.row(junction) else [], now)
  }

  var sign = error.found(@signs.get(junction))
  if version == sign.confirmed_version { return }  // A repeat has nothing to save.

  shown = sign.confirmed
  if not sign.confirm(version) {
    fail error.conflict("that isn't the confirmed or the pending version", code: "wrong_version")
  }

  trails.forget_ended(edit @trails, now)
  layout = @layout()
  for group, arrow in shown {
    invariant every done, dropped in shown {
      _rest.has(done)
        or sign.confirmed.get(done) == dropped
        or (due_trail(layout, junction, done, dropped, now) is some(trail)
          and @trails.row(junction) is some(row)
          and row.has(trail))
    }

    if sign.confirmed.get(group) == arrow { continue }
    corridor = layout.corridor_for(junction, arrow) else panic("a sign's arrow has no corridor")
    trails.add(edit @trails, junction, Trail(group, corridor, now))
  }

  @signs.put(junction, sign)
}
