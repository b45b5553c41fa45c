import ./layout { Arrow, Description }
import ./presence { take_down_by_stored_polls }
import ./sample { sample_hall, sign_showing, steady_at }

const to_red = Arrow { direction: :right, to: "red" }

// This is what a restart does.
pub fn forget_polls(edit state: State) { state.polls.clear() }

// The sample hall, where the sign at east may be sending step-free passengers with goods to red.
fn state_with(confirmed: Arrow?, pending: Arrow?) -> State {
  var state = State {}
  state.replace_layout(Layout(sample_hall()))
  state.signs.put("east", sign_showing(:goods_step_free, confirmed, pending))
  state
}

fn edited_hall(make_edit: fn(edit Description)) -> Layout {
  var description = sample_hall()
  make_edit(edit description)
  Layout(description)
}

test "a new layout can't make a confirmed or a pending arrow wrong" {
  (confirmed, pending) = each<(Arrow?, Arrow?)>((to_red, to_red), (to_red, none), (none, to_red))
  var state = state_with(confirmed, pending)
  for layout in [
    edited_hall(hall => hall.lanes[2].accepts = [:goods, :no_goods_step_free]),
    edited_hall(hall => hall.corridors[6].has_stairs = true),
    edited_hall(hall => hall.corridors[6].to = "west"),
    edited_hall(hall => hall.corridors[6].direction = :ahead),
    edited_hall(hall => hall.corridors.truncate(6)),
  ] {
    expect state.replace_layout(layout) fails signs and signs.junctions == ["east"]
    expect state.layout().description() == sample_hall()
  }
}

test "a new layout may change whatever no arrow relies on" {
  var state = state_with(to_red, to_red)
  layout = edited_hall(hall => {
    hall.lanes[2].accepts = [:goods_step_free]
    hall.corridors[6].meters = 99
    hall.corridors[6].name = "renamed"
    hall.corridors[5].has_stairs = true
  })

  state.replace_layout(layout)
  expect state.layout().description() == layout.description()
}

test "a junction can't be removed while it has a sign" {
  var state = state_with(none, none)
  expect state.replace_layout(Layout.empty()) fails signs and signs.junctions == ["east"]
}

test "a dropped arrow leaves a trail from when that's confirmed, which outlasts the sign" {
  var state = state_with(to_red, each<Arrow?>(none, Arrow { direction: :back, to: "west" }))
  start = Moment.epoch()
  state.confirm("east", 1, start)
  expect not state.trails.has("east")

  state.confirm("east", 2, start + 5s)
  state.confirm("east", 2, start + 9s)
  take_down_by_stored_polls(edit state, "east", start + 9s)
  expect state.trails.get("east")
    == [Trail { group: :goods_step_free, to: "red", dropped_at: start + 5s, lasts: 40s }]
}

// The routes never break `State.rules`, so these tests do. Returns the rule that an edit breaks.
fn broken_rule(before: State, user_id: Str, now: Moment, make_edit: fn(edit State)) -> Text? {
  role = if user_id == "sam" { supervisor_role } else { 0 }
  var after = copy before, tx = saved_state.fake_tx(user_id, now, role: role)
  make_edit(edit after)
  saved_state.run_rules(before, after, edit tx)
  (tx.broken_rule?.text()).map(line => copy Str(line))
}

// Whether the rules allow an edit while east has confirmed a blank and been sent an arrow.
fn is_allowed(user_id: Str, make_edit: fn(edit State)) -> Bool {
  broken_rule(state_with(none, to_red), user_id, Moment.epoch(), make_edit) is none
}

test "only a supervisor changes the hall" {
  user_id = each("sam", "sign:east", "counter:red", "")
  layout = edited_hall(hall => hall.corridors[0].meters = 1)
  expect [
    is_allowed(user_id, state => state.layouts.put(layout_key, Frozen.of(layout))),
    is_allowed(user_id, state => state.open_lanes.put("red", Moment.epoch())),
    is_allowed(user_id, state => state.closed_corridors.put("stairs", Moment.epoch())),
    is_allowed(user_id, state => state.put_up_sign("west")),
    is_allowed(user_id, state => take_down_by_stored_polls(edit state, "east", Moment.epoch())),
  ].all(allowed => allowed == (user_id == "sam"))
}

test "only a supervisor issues a key" {
  user_id = each("sam", "sign:east", "counter:red", "")
  expect is_allowed(user_id, state => { _ = state.keys.issue(:sign("east")) }) == (user_id == "sam")
}

test "only its counter or a supervisor reports a lane's queue" {
  user_id = each("sam", "counter:red", "counter:green-1", "sign:east", "")
  expect is_allowed(user_id, state => state.report_queue("red", 1, Moment.epoch()))
    == (user_id is "sam" | "counter:red")
}

test "only a sign says that it's responding" {
  user_id = each("sam", "sign:east", "sign:west", "")
  expect is_allowed(user_id, state => {
    _ = state.poll("east", Moment.epoch(), steady_at(Moment.epoch()))
  }) == (user_id == "sign:east")
}

test "a poll, a count or a new arrow can't be given another time" {
  later = Moment.epoch() + 1s
  expect not is_allowed("sign:east", state => { _ = state.poll("east", later, steady_at(later)) })
  expect not is_allowed("sam", state => state.report_queue("red", 1, later))

  rule = broken_rule(state_with(none, none), "sign:east", later, state => {
    state.signs.put("east", sign_showing(:goods_step_free, none, to_red))
  })

  expect rule == "a poll, a count or a new arrow has the time of its change"
}

test "only a sign confirms its own arrows" {
  user_id = each("sam", "sign:east", "sign:west", "")
  expect is_allowed(user_id, state => state.confirm("east", 2, Moment.epoch()))
    == (user_id == "sign:east")
}

test "pending arrows can't be confirmed under the old version" {
  same_version = sign_showing(:goods_step_free, to_red, to_red)
  expect not is_allowed("sign:east", state => state.signs.put("east", same_version))
}

test "a sign can't be put up with an arrow already on it" {
  (confirmed, pending) = each<(Arrow?, Arrow?)>((to_red, to_red), (none, to_red))
  lit = sign_showing(:goods, confirmed, pending)
  expect not is_allowed("sam", state => state.signs.put("entry", lit))
}

test "a pending arrow can't be withdrawn or replaced" {
  pending = each<Arrow?>(none, Arrow { direction: :back, to: "west" })
  changed = sign_showing(:goods_step_free, none, pending)
  expect not is_allowed("sign:east", state => state.signs.put("east", changed))
}

test "a sign or its poll can be forgotten only once that's over 30 seconds old" {
  polled_at = Moment.epoch() + 1h
  var before = state_with(none, to_red)
  _ = before.poll("east", polled_at, steady_at(polled_at))
  forgets_sign = each(true, false)
  for (elapsed, is_off) in [(-31s, true), (-30s, false), (0s, false), (30s, false), (31s, true)] {
    rule = broken_rule(before, "sam", polled_at + elapsed, state => {
      if forgets_sign { state.signs.remove("east") } else { state.polls.remove("east") }
    })

    expect if is_off {
      rule is none
    } else {
      rule == "a sign that's on is never forgotten, nor is its poll"
    }
  }
}

test "once the clock is set back, the steady clock says when a poll is over 30 seconds old" {
  now = Moment.epoch()
  for (elapsed, is_off) in [(30s, false), (31s, true)] {
    var before = state_with(none, to_red)
    _ = before.poll("east", now, steady_at(now))
    before.last_change.put(change_key, Stamp { at: now, steady_at: steady_at(now + elapsed) })
    rule = broken_rule(before, "sam", now, state => state.signs.remove("east"))
    expect (rule is none) == is_off
  }
}

const dropped_at = Moment.epoch() + 1h
const trail_to_red = Trail { group: :goods_step_free, to: "red", dropped_at, lasts: 40s }

// The rule that's broken if east drops its arrow to red, and these trails are stored for it.
fn rule_broken_by_drop(row: List<Trail>) -> Text? {
  broken_rule(state_with(to_red, none), "sign:east", dropped_at, state => {
    state.confirm("east", 2, dropped_at)
    state.trails.put("east", row)
  })
}

test "a dropped arrow has to leave its own trail, and no other" {
  expect rule_broken_by_drop([trail_to_red]) is none
  expect rule_broken_by_drop([]) == "each arrow that's dropped leaves a trail"
  for wrong in [
    Trail { ..trail_to_red, group: :goods },
    Trail { ..trail_to_red, to: "west" },
    Trail { ..trail_to_red, dropped_at: dropped_at - 1s },
    Trail { ..trail_to_red, lasts: 39s },
  ] {
    expect rule_broken_by_drop([wrong]) == "each arrow that's dropped leaves a trail"
    expect rule_broken_by_drop([trail_to_red, wrong])
      == "only an arrow that's dropped leaves a trail"
  }
}

test "a trail can be removed only once its time is up, or the clock is set far back" {
  var before = state_with(none, none)
  before.trails.put("east", [trail_to_red])
  for (elapsed, is_over) in [(-41s, true), (-40s, false), (0s, false), (40s, false), (41s, true)] {
    rule = broken_rule(before, "sam", dropped_at + elapsed, state => state.trails.remove("east"))
    expect if is_over {
      rule is none
    } else {
      rule == "no trail is removed or shortened before its time"
    }
  }
}

test "a new trail can take an earlier one's place only if it ends no sooner" {
  for (lasts, is_covered) in [(45s, true), (46s, false)] {
    var before = state_with(to_red, none)
    before.trails.put("east", [Trail { ..trail_to_red, dropped_at: dropped_at - 5s, lasts }])
    rule = broken_rule(before, "sign:east", dropped_at, state => {
      state.confirm("east", 2, dropped_at)
      state.trails.put("east", [trail_to_red])
    })

    expect (rule is none) == is_covered
  }
}

// The sample hall with red open and closing, and these arrows at east.
fn closing_red(confirmed: Arrow? = none, pending: Arrow? = none) -> State {
  var state = state_with(confirmed, pending)
  state.open_lanes.put("red", Moment.epoch())
  state.closing_lanes.put("red", Moment.epoch())
  state
}

test "only a supervisor starts a wind-down or calls it off" {
  user_id = each("sam", "sign:east", "counter:red", "")
  (is_closing, now) = (each(true, false), Moment.epoch())
  var before = closing_red()
  before.set_lane_closing("red", not is_closing, now)
  rule = broken_rule(before, user_id, now, state => state.set_lane_closing("red", is_closing, now))
  expect (rule is none) == (user_id == "sam")
}

test "a closed lane can't be left closing, or be made so" {
  now = Moment.epoch()
  for rule in [
    broken_rule(closing_red(), "sam", now, state => state.open_lanes.remove("red")),
    broken_rule(closing_red(), "sam", now, state => state.closing_lanes.put("green-1", now)),
  ] {
    expect rule == "a lane that's closing is open"
  }
}

// The rule that's broken if a caller stores this count for red, if any, and closes that lane.
fn rule_broken_by_closing(before: State, user_id: Str, passengers: Passengers?) -> Text? {
  broken_rule(before, user_id, dropped_at, state => {
    if passengers is some(reported) { state.report_queue("red", reported, dropped_at) }
    state.close_lane("red")
  })
}

test "a counter closes only its own closing lane, by a new count of 0 while nothing holds it" {
  expect rule_broken_by_closing(closing_red(), "counter:red", 0) is none

  var called_off = closing_red(), followed = closing_red(), counted = closing_red()
  called_off.closing_lanes.remove("red")
  followed.trails.put("gone", [trail_to_red])
  counted.counts.put("red", Count { passengers: 0, at: dropped_at - 1s, steady_passengers: 0 })
  for rule in [
    rule_broken_by_closing(closing_red(), "counter:green-1", 0),
    rule_broken_by_closing(closing_red(), "sign:east", 0),
    rule_broken_by_closing(counted, "counter:red", none),
    rule_broken_by_closing(counted, "counter:red", 1),
    rule_broken_by_closing(called_off, "counter:red", 0),
    rule_broken_by_closing(followed, "counter:red", 0),
    rule_broken_by_closing(closing_red(to_red, none), "counter:red", 0),
    rule_broken_by_closing(closing_red(none, to_red), "counter:red", 0),
  ] {
    expect rule == "only a supervisor changes a lane, until it has wound down"
  }
}
