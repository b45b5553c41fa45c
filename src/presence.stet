// Decides whether a sign may still be on, and so mustn't be taken down. It may be if it could have
// polled in the last 30 seconds. That takes three records, since each has polls that the others
// miss:
// - `Arrivals` has a poll that the store undid because it couldn't be saved, as on a full disk. It
//   also counts a start as a poll by every sign, since the store forgets them all at a restart.
// - `Stalls` covers a poll that was sent during a stall, and has yet to arrive or never did.
// - `State.polls` has a poll that overtook the removal. A change can't ask the other two, so
//   they're read before it, and may be out of date by its turn.
import ./arrivals { Arrivals }
import ./safety { may_have_tried_to_poll }
import ./sign { is_recent, patience }
import ./stalls { ClearSpell, Stalls }
import ./state { State }

// What the two records outside the store say of a sign. Both go by the steady clock.
pub data Heard { clear_spell: ClearSpell, arrived_at: MonotonicTime }

// The spell is read first, so that any long delay after that counts as a stall.
pub fn last_heard(junction: Str) -> Heard {
  clear_spell = Stalls.clear_spell()
  Heard { clear_spell, arrived_at: Arrivals.last(junction) }
}

pub fn may_be_on(
  state: State,
  junction: Str,
  heard: Heard,
  now: Moment,
  steady: MonotonicTime,
) -> Bool {
  claim result == (may_have_tried_to_poll(heard, steady) or state.shows_sign_is_on(junction, now))

  steady - heard.arrived_at <= patience
    or heard.clear_spell.length(steady) <= patience
    or has_recent_stored_poll(state, junction, now)
}

// A stored poll has to be recent by both clocks, since by the date alone, a step back would keep a
// dead sign up. The steady time is that of `State.last_change`, because `State.rules` has to agree
// with this, and sees only what's in the State.
fn has_recent_stored_poll(state: State, junction: Str, now: Moment) -> Bool {
  poll = state.polls.get(junction) else return false
  if state.last_steady_time() is some(steady) and steady - poll.steady_at > patience {
    return false
  }

  is_recent(poll.at, now)
}
