// What every change to the stored data has to obey, whichever route makes it.
part of state

pub State is saved_state.Stored {
  // A key may be revoked while a request that used it is on its way.
  fn check_caller(self, user: saved_state.AppUser, _now: Moment) {
    hash = user.key_hash else return
    if @keys.device_id(hash) is none { fail error.new(401, code: "key_revoked") }
  }

  fn add_to_change(_before: State, edit after: State, edit tx: Tx) {
    after.last_change.put(change_key, Stamp { at: tx.now, steady_at: Clock.monotonic() })
  }

  fn rules(before: State, after: State, edit tx: Tx) {
    guard_callers(before, after, edit tx)
    keep_times(before, after, edit tx)
    keep_arrows(before, after, edit tx)
    keep_signs_that_are_on(before, after, edit tx)
    keep_trails(before, after, edit tx)
    keep_wind_downs(before, after, edit tx)

    if not tx.skips_proof {
      // No change lets a sign point at stairs, or into a lane, that its passengers can't use.
      proved require if before.has_suitable_arrows() { after.has_suitable_arrows() }

      // No change leaves a sign at a lane, or at a junction that has gone.
      proved require if before.has_signs_at_junctions() { after.has_signs_at_junctions() }

      // No change of the description opens a closed corridor, whatever it's now called, or forgets
      // a closed name that it hasn't renamed.
      proved require identical(after.layout(), before.layout()) or keeps_closures(before, after)

      // No change lets any mix of confirmed and pending arrows form a loop.
      proved require if is_loop_free(before.signs) { is_loop_free(after.signs) }

      // No change sends a sign an arrow that points at something closed, comes before the signs
      // after it are ready, or turns people back or slows them while it has a sure way.
      proved require sends_safely(before, after, tx.now)

      // No count closes a lane that's some group's only sure way from a responding sign.
      proved require counts_close_only_spare_lanes(before, after, tx.now)
    }
  }
}

// These are only checked as the server runs.
fn guard_callers(before: State, after: State, edit tx: Tx) {
  is_supervisor = tx.role == supervisor_role
  by_supervisor = after.layouts.all_changes(before.layouts, (_, _, _) => is_supervisor)
    and after.closed_corridors.all_changes(before.closed_corridors, (_, _, _) => is_supervisor)
  tx.guard_rule("only a supervisor changes the hall", by_supervisor)

  openings = after.open_lanes.all_changes(before.open_lanes, (lane, _, _) => {
    is_supervisor or is_closed_by_counter(before, after, tx, lane)
  })

  wind_downs = after.closing_lanes.all_changes(before.closing_lanes, (lane, _, _) => {
    is_supervisor or is_closed_by_counter(before, after, tx, lane)
  })

  tx.guard_rule(
    "only a supervisor changes a lane, until it has wound down",
    openings and wind_downs,
  )

  tx.guard_rule(
    "only a supervisor issues or revokes a key",
    is_supervisor or after.keys.is_unchanged(before.keys),
  )

  by_counter = after.counts.all_changes(before.counts, (lane, _, _) => {
    is_supervisor or tx.user_id == Device.counter(lane).id()
  })

  tx.guard_rule("only its counter or a supervisor changes a lane's count", by_counter)

  by_poll = after.polls.all_changes(before.polls, (junction, _, poll) => {
    if poll is none { return is_supervisor }
    not is_supervisor and tx.user_id == Device.sign(junction).id()
  })

  tx.guard_rule("only a sign itself shows that it's responding", by_poll)

  by_owner = after.signs.all_changes(before.signs, (junction, old_sign, new_sign) => {
    if old_sign is none or new_sign is none { return is_supervisor }
    not is_supervisor and tx.user_id == Device.sign(junction).id()
  })

  tx.guard_rule(
    "a supervisor puts up or takes down a sign, and only it changes its arrows",
    by_owner,
  )
}

// The lane's own counter has closed it by a count of 0, while it was closing and no arrow held it.
fn is_closed_by_counter(before: State, after: State, tx: Tx, lane: Str) -> Bool {
  count = after.counts.get(lane) else return false
  tx.user_id == Device.counter(lane).id()
    and count.passengers == 0
    and count.at == tx.now
    and before.closing_lanes.has(lane)
    and not is_held_by_arrow(before.signs, before.trails, lane, tx.now)
    and not after.open_lanes.has(lane)
}

// Silence and stale counts are timed from these.
fn keep_times(before: State, after: State, edit tx: Tx) {
  polls = after.polls.all_changes(before.polls, (_, _, poll) => poll is none or poll?.at == tx.now)
  counts = after.counts.all_changes(before.counts, (_, _, count) => {
    count is none or count?.at == tx.now
  })

  arrows = after.signs.all_changes(before.signs, (_, was, sign) => {
    sent = sign?.pending else return true
    was == sign or sent.sent_at == tx.now
  })

  on_time = polls and counts and arrows
  kept_on_time = tx.keeps_rule("a poll, a count or a new arrow has the time of its change", on_time)
  proved require kept_on_time
}

fn keep_arrows(before: State, after: State, edit tx: Tx) {
  in_order = after.signs.all_changes(before.signs, (_, old_sign, new_sign) => {
    sign = new_sign else return true
    if old_sign is some(was) { is_next_step(was, sign) } else { is_blank(sign) }
  })

  kept_in_order = tx.keeps_rule("no arrow that may be showing is forgotten", in_order)
  proved require kept_in_order
}

// Taking a sign down forgets its arrows, which it would go on showing.
fn keep_signs_that_are_on(before: State, after: State, edit tx: Tx) {
  signs = after.signs.all_changes(before.signs, (junction, _, sign) => {
    sign is not none or not before.shows_sign_is_on(junction, tx.now)
  })

  polls = after.polls.all_changes(before.polls, (junction, _, poll) => {
    poll is not none or not before.shows_sign_is_on(junction, tx.now)
  })

  kept_up = tx.keeps_rule("a sign that's on is never forgotten, nor is its poll", signs and polls)
  proved require kept_up
}

pub fn State.shows_sign_is_on(self, junction: Str, now: Moment) -> Bool {
  shows_sign_is_on(@polls.get(junction), now, @last_steady_time())
}

fn keep_trails(before: State, after: State, edit tx: Tx) {
  are_left = after.signs.all_changes(before.signs, (junction, old_sign, new_sign) => {
    (some(was), some(sign)) = (old_sign, new_sign) else return true
    row = after.trails.get(junction) else []
    leaves_trails(before.layout(), junction, was, sign, row, tx.now)
  })

  kept_left = tx.keeps_rule("each arrow that's dropped leaves a trail", are_left)
  proved require kept_left

  are_real = after.trails.all_changes(before.trails, (junction, old_row, row) => {
    (was, sign) = (before.signs.get(junction), after.signs.get(junction))
    invents_no_trail(before.layout(), junction, was, sign, old_row else [], row else [], tx.now)
  })

  kept_real = tx.keeps_rule("only an arrow that's dropped leaves a trail", are_real)
  proved require kept_real

  are_whole = after.trails.all_changes(before.trails, (_, old_row, row) => {
    keeps_trails(old_row else [], row else [], tx.now)
  })

  kept_whole = tx.keeps_rule("no trail is removed or shortened before its time", are_whole)
  proved require kept_whole
}

fn keep_wind_downs(before: State, after: State, edit tx: Tx) {
  started = after.closing_lanes.all_changes(before.closing_lanes, (lane, _, since) => {
    since is none or after.open_lanes.has(lane)
  })

  ended = after.open_lanes.all_changes(before.open_lanes, (lane, _, since) => {
    since is not none or not after.closing_lanes.has(lane)
  })

  kept_open = tx.keeps_rule("a lane that's closing is open", started and ended)
  proved require kept_open
}

pub proof fn new_state_is_safe() {
  claim State {}.has_suitable_arrows() and is_loop_free(State {}.signs)
  claim State {}.has_signs_at_junctions()
}

// Signs stand only at junctions, so the proofs that assume there's none at a lane apply to what's
// stored. Those in progress.stet need the first claim, and those on last resorts the second.
pub proof fn lanes_are_bare(state: State, conditions: Conditions, now: Moment, group: Group) {
  require state.has_signs_at_junctions(), state.has_openings(conditions)

  spec terrain = Terrain { layout: state.layout(), signs: state.signs, conditions, group }
  claim has_no_sign_at_lane(terrain)
  claim if state.has_conditions(conditions, now) { has_bare_lanes(terrain) }
}
