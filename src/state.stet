// The stored data, and how it's read. The changes to it are in this module's parts, by subject.
// Each is synced to disk before its response is sent.
part state_lanes, state_layout, state_rules, state_signs, state_specs

import error
import server/saved_state { Tx }
import server/store
import ./access { supervisor_role }
import ./changes {
  due_trail, invents_no_trail, is_blank, is_held_by_arrow, is_next_step, keeps_trails,
  leaves_trails, shows_sign_is_on,
}
import ./devices { Device, DeviceKeys }
import ./holds
import ./last_resort { has_bare_lanes }
import ./layout { Corridor, Group, Layout }
import ./presence { Heard }
import ./progress { has_no_sign_at_lane, is_due_arrow }
import ./queues { Count, Passengers }
import ./rollout
import ./safety {
  all_arrows_suitable, all_at_junctions, expected_wait, follows_confirmation, holds_by_arrow,
  is_loop_free, is_pending_version, is_safe_to_send, is_silent, may_have_tried_to_poll,
  stays_loop_free,
}
import ./sign { Arrows, Poll, Sign, Signs }
import ./spare_lanes { can_spare, is_planned_into }
import ./terrain { Conditions, Terrain }
import ./trails { Trail, Trails }

const layout_key = "hall"
const change_key = "last"

// The store keeps `tx.now` standing still through a step back of the clock of up to a minute (see
// `stet doc saved_state.Tx`). This has to match that, and isn't ours to choose.
const longest_standstill = 1m

data Stamp { at: Moment, steady_at: MonotonicTime }

pub type State {
  // This has one row at most. A plain field would be copied by every change.
  layouts: store.Table<Text, Frozen<Layout>> = store.Table(),

  // These are by name. A lane with no row is closed, and a corridor with none is open. A Moment is
  // when a supervisor said so. A closed corridor keeps its row while the layout leaves it out.
  pub readonly open_lanes: store.Table<Text, Moment> = store.Table(),
  pub readonly closing_lanes: store.Table<Text, Moment> = store.Table(),  // These are still open.
  pub readonly closed_corridors: store.Table<Text, Moment> = store.Table(),
  pub readonly counts: store.Table<Text, Count> = store.Table(),

  pub readonly signs: Signs = store.Table(),
  pub readonly trails: Trails = store.Table(),

  // This isn't saved, so most polls write nothing. After a restart, a sign is silent until it
  // polls.
  pub readonly polls: store.Table<Text, Poll, store.Unsaved> = store.Table(),

  // When the last change was made, in one row at most. `State.now` needs its date, and
  // presence.stet its steady time. Each core's beat in stalls.stet is a change, so it's seldom over
  // a second old.
  last_change: store.Table<Text, Stamp, store.Unsaved> = store.Table(),

  pub keys: DeviceKeys = DeviceKeys(),
}

pub State is store.Tables

pub const database = saved_state.Database<State>.new()

pub fn State.new() -> State { State {} }

// The time that a change would have, given what the clock says. A read has to go by this, or what
// was just stored could seem to be in the future.
pub fn State.now(self, clock: Moment) -> Moment {
  last = @last_change.get(change_key) else return clock
  if clock < last.at <= clock + longest_standstill { last.at } else { clock }
}

pub fn State.last_steady_time(self) -> MonotonicTime? { @last_change.get(change_key)?.steady_at }

// The hall is empty until a supervisor describes it.
pub fn State.layout(self) -> Frozen<Layout> {
  claim if @layouts.row(layout_key) is some(stored) { identical(result, stored) }

  @layouts.get(layout_key) else Frozen.of(Layout.empty())
}

pub fn State.conditions(self, now: Moment) -> Conditions {
  claim @has_conditions(result, now)

  var conditions = Conditions {
    closing_lanes: Set.of(@closing_lanes.all().keys()),
    closed_corridors: Set.of(@closed_corridors.all().keys()),
  }

  for name, lane in @layout().lanes {
    if @open_lanes.has(name) {
      conditions.open_lanes[name] = queues.wait_seconds(lane, @counts.get(name), now)
    }
  }

  polls = @polls.all().to_list()
  for done, (junction, poll) in polls {
    invariant every i in 0..done {
      if @is_responding(polls[i].0, now) { conditions.responding.has(polls[i].0) }
    }

    if @signs.read(junction, sign => sign.is_responding(poll, now)) == true {
      conditions.responding.add(junction)
    }
  }

  prove every name: Text {
    if @polls.row(name) is some(poll) { polls.has((name, poll)) }
  }

  conditions
}
