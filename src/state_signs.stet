// Putting signs up and taking them down, and answering their polls and confirmations.
part of state

// A sign that's already up keeps its arrows.
pub fn State.put_up_sign(edit self, junction: Str) {
  if not @signs.has(junction) { @signs.insert(junction, Sign.blank()) }
}

// This forgets the sign's arrows, so it has to have been switched off.
pub fn State.take_down_sign(
  edit self,
  junction: Str,
  heard: Heard,
  now: Moment,
  steady: MonotonicTime,
) {
  claim fails
    == (may_have_tried_to_poll(heard, steady) or (old self).shows_sign_is_on(junction, now))

  if presence.may_be_on(self, junction, heard, now, steady) {
    fail error.conflict(
      "this sign may still be polling, so switch it off and wait 30 seconds",
      code: "sign_is_on",
    )
  }

  @signs.remove(junction)
  @polls.remove(junction)
  @keys.revoke(:sign(junction))
}

// Returns the sign, whose latest arrows are the ones that it should show. Arrows become pending
// only as they're sent, so a sign that dies between polls leaves no doubt about what it shows.
pub fn State.poll(edit self, junction: Str, now: Moment, steady: MonotonicTime) -> Sign {
  claim if is_loop_free(old @signs) { is_loop_free(@signs) }
  claim sends_safely(old self, self, now)

  // A sign that's up is always answered, with what's now stored for it.
  claim succeeds == ((old @signs).row(junction) is not none)
  claim if succeeds {
    @signs.row(junction) is some(stored) and identical(stored, result)
  }

  claim if (old @signs).row(junction) is some(was) {
    @polls.row(junction) == was.next_poll((old @polls).row(junction), now, steady)
  }

  // One with nothing pending is told the arrows that are due, by what's stored.
  claim if succeeds and (old @signs).row(junction) is some(was) and was.pending is none {
    any conditions: Conditions {
      @has_conditions(conditions, now) and are_due(old self, conditions, now, junction, was, result)
    }
  }

  var sign = error.found(@signs.get(junction))
  @polls.put(junction, sign.next_poll(@polls.get(junction), now, steady))
  if sign.pending is not none { return sign }

  conditions = @conditions(now)
  arrows = rollout.next_arrows(@layout(), @signs, @trails, conditions, now, junction, sign)
  spec was = sign
  if arrows != sign.confirmed {
    sign.send(arrows, now)
    @signs.put(junction, sign)
    prove if is_loop_free(old @signs) { is_loop_free(@signs) } by {
      stays_loop_free(@layout(), conditions, old @signs, @signs, junction)
    }

    prove are_safe_to_send(old self, self, conditions, now, junction, sign.latest())
  }

  prove @has_conditions(conditions, now) and are_due(old self, conditions, now, junction, was, sign)
  sign
}

pub fn State.confirm(edit self, junction: Str, version: Int, now: Moment) {
  // It's accepted if it names the sign's confirmed or pending version, and only then.
  claim succeeds
    == ((old @signs).row(junction) is some(was)
      and (version == was.confirmed_version or is_pending_version(was, version)))

  claim if (old @signs).row(junction) is some(was) {
    @signs.row(junction) is some(sign) and follows_confirmation(was, version, sign)
  }

  claim every other: Text {
    other == junction or identical(@signs.row(other), (old @signs).row(other))
  }

  claim if succeeds
      and (old @signs).row(junction) is some(was)
      and @signs.row(junction) is some(sign) {
    leaves_trails(@layout(), junction, was, sign, @trails.row(junction) else [], now)
  }

  var sign = error.found(@signs.get(junction))
  if version == sign.confirmed_version { return }  // A repeat has nothing to save.

  shown = sign.confirmed
  if not sign.confirm(version) {
    fail error.conflict("that isn't the confirmed or the pending version", code: "wrong_version")
  }

  trails.forget_ended(edit @trails, now)
  layout = @layout()
  for group, arrow in shown {
    invariant every done, dropped in shown {
      _rest.has(done)
        or sign.confirmed.get(done) == dropped
        or (due_trail(layout, junction, done, dropped, now) is some(trail)
          and @trails.row(junction) is some(row)
          and row.has(trail))
    }

    if sign.confirmed.get(group) == arrow { continue }
    corridor = layout.corridor_for(junction, arrow) else panic("a sign's arrow has no corridor")
    trails.add(edit @trails, junction, Trail(group, corridor, now))
  }

  @signs.put(junction, sign)
}
