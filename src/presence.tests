import ./sample { steady_at }

// Takes a sign down in a test that has only a State, and no server. Nothing stalls there and every
// poll is stored, so the records outside the store have nothing to add.
pub fn take_down_by_stored_polls(edit state: State, junction: Str, now: Moment) {
  state.take_down_sign(junction, nothing_heard(now), now, steady_at(now))
}

fn nothing_heard(now: Moment) -> Heard {
  long_ago = MonotonicTime.distant_past()
  Heard { clear_spell: ClearSpell { since: long_ago, until: steady_at(now) }, arrived_at: long_ago }
}

type Record = arrival | stall | stored_poll

test "any one record keeps a sign up for 30 seconds, and no longer" {
  (elapsed, is_on) = each((0s, true), (30s, true), (31s, false))
  (then, now) = (Moment.epoch(), Moment.epoch() + elapsed)
  var state = State(), heard = nothing_heard(now)
  state.put_up_sign("west")
  match each(Record.all) {
    :arrival => heard.arrived_at = steady_at(then)
    :stall => heard.clear_spell.since = steady_at(then)
    :stored_poll => _ = state.poll("west", then, steady_at(then))
  }

  expect may_be_on(state, "west", heard, now, steady_at(now)) == is_on
}
