// Runs random days in random halls, beside a plain model of the signs that's written from the rules
// in NOTES.md. The model sees only directions, as passengers do. It keeps its own record of the
// counts and the polls, and takes nothing from the service but its replies. Start reading at
// `Day.times`, from which the routes follow.
import random
import ./holds { Reason }
import ./layout { Corridor, Description, Direction, Group, Lane, Layout, Name }
import ./presence { take_down_by_stored_polls }
import ./sample { steady_at }
import ./state { State, forget_polls }

const junctions: List<Name> = ["a", "b", "c", "d", "e", "f"]
const lanes: List<Text> = ["x", "y", "z"]

data Display { version: Int = 0, arrows: Map<Group, Direction> = Map() }

// A real sign. A reply may reach it late, twice or never, and so may its confirmations.
data ModelSign {
  showing: Display = Display {},
  acknowledged: Int = 0,               // the latest version whose confirmation the service accepted
  sent: List<Display> = [Display {}],  // by version
  sent_at: Moment = Moment.epoch(),    // when the last of those was first sent
  polled_at: Moment? = none,           // since the service last started
}

// A lane's last report, and the length that routes are going by.
data ModelQueue { reported: Int, at: Moment, routed: Int }

// People are still following an arrow along this corridor, though its sign has dropped it.
data Walkers { group: Group, corridor: Corridor, until: Moment }

// How long a way takes. One that ends at a closing lane is slower than any that doesn't. Apart from
// that, so is one that ends at a fallback lane for the group.
data Time { ends_at_closing_lane: Bool, ends_at_fallback: Bool, seconds: Int }

Time is Ordered

fn Time.after(self, corridor: Corridor) -> Time {
  Time { ..self, seconds: @seconds + corridor.meters }
}

type Day {
  rng: random.Rng,
  state: State = State(),
  now: Moment = Moment.epoch(),
  hall: Description = Description { junctions, lanes: [], corridors: [] },
  signs: Map<Text, ModelSign> = Map(),
  closed: Set<Text> = Set(),  // lanes and corridors
  closing: Set<Text> = Set(),
  walkers: List<Walkers> = [],
  queues: Map<Text, ModelQueue> = Map(),
}

// 1. What the rules say. Nothing in this section asks the service.

// The time from each place to the front of a queue, if the `free` signs point the best way and
// each of the others shows the worst thing that it could. A place with no sure way has no entry.
fn Day.times(self, group: Group, free: [Text]) -> Map<Name, Time> {
  var times = Map.of(@hall.lanes, lane => {
    time = Time {
      ends_at_closing_lane: @closing.has(lane.name),
      ends_at_fallback: lane.fallback_for.has(group),
      seconds: @wait_at(lane),
    }

    (copy lane.name, time)
  })

  for _ in junctions {
    for junction in junctions {
      is_free = free.has(junction)
      exits = if is_free {
        Direction.all.map(direction => exit_of(@hall, junction, direction))
      } else {
        @possible_exits(junction, group)
      }

      ways = exits.filter_map(exit => {
        corridor = try exit
        if not @is_open(corridor) or not may_use(@hall, group, corridor) { return none }
        times.get(corridor.to)?.after(corridor)
      })

      if not is_free and ways.size < exits.size { continue }
      times[junction] = (if is_free { ways.min() } else { ways.max() }) else continue
    }
  }

  times
}

// Each responding sign's quickest exit, if it has a sure one.
fn Day.best_exits(self, group: Group) -> Map<Text, Corridor> {
  responding = @responding()
  times = @times(group, free: responding)
  Map.of_pairs(responding.filter_map(junction => {
    time = try times.get(junction)
    exits = Direction.all.filter_map(direction => exit_of(@hall, junction, direction))
    best = try exits.first_where(exit => {
      @is_open(exit) and may_use(@hall, group, exit) and times.get(exit.to)?.after(exit) == time
    })

    (copy junction, copy best)
  }))
}

// What a sign with nothing pending has to be given when it polls, so that no change comes late.
fn Day.due_exit(self, junction: Str, group: Group) -> Corridor? {
  best_exits = @best_exits(group)
  best = try best_exits.get(junction)
  is_due = @surely_arrives(best.to, group)
    and (not @surely_arrives(junction, group)
      or (not @has_to_wait(best, group) and @has_caught_up(best.to, group, best_exits)))
  if is_due { return best }

  present = try @possible_exits(junction, group)[0]
  if @is_open(present) { present } else { none }
}

// Whether this exit closes a loop, or is slower than its junction's present way by what's showing.
fn Day.has_to_wait(self, exit: Corridor, group: Group) -> Bool {
  if @closes_loop(exit, group) { return true }
  shown = @times(group, free: [])
  shown.has(exit.from) and shown.has(exit.to) and shown[exit.to].after(exit) > shown[exit.from]
}

// Whether each responding sign from here on shows its best exit, or has to wait for it.
fn Day.has_caught_up(self, place: Str, group: Group, best_exits: Map<Text, Corridor>) -> Bool {
  shown = @possible_exits(place, group)
  best = best_exits.get(place) else return shown
    .filter_map(exit => exit)
    .all(exit => @has_caught_up(exit.to, group, best_exits))

  (shown.all(exit => exit == best) or @has_to_wait(best, group))
    and @has_caught_up(best.to, group, best_exits)
}

// Whether people who go along this corridor could come back to its start, by arrows that may be
// showing or are still followed.
fn Day.closes_loop(self, corridor: Corridor, group: Group) -> Bool {
  var ways = @walkers
    .filter(walkers => walkers.group == group and @now <= walkers.until)
    .map(walkers => walkers.corridor)
  for junction in junctions {
    ways.append(@possible_exits(junction, group).filter_map(exit => exit))
  }

  var reached = Set.of([corridor.to])
  for _ in junctions {
    for way in ways {
      if reached.has(way.from) { reached.add(way.to) }
    }
  }

  reached.has(corridor.from)
}

// Follows every mix of arrows from a place, and returns whether they all end at an open lane. It
// fails the test if one of them goes in a circle.
fn Day.surely_arrives(self, place: Str, group: Group, steps: Int = 0) -> Bool {
  expect steps <= junctions.size
  if lanes.has(place) { return not @closed.has(place) }
  dead_ends = @possible_exits(place, group).count(exit => {
    not (exit is some(corridor)
      and @surely_arrives(corridor.to, group, steps + 1)
      and @is_open(corridor))
  })

  dead_ends == 0
}

// Each group that could have a sure way from a responding sign, and that sign's junction.
fn Day.sure_ways(self) -> List<(Group, Text)> {
  responding = @responding()
  Group.all.flat_map(group => {
    times = @times(group, free: responding)
    responding.filter(junction => times.has(junction)).map(junction => (group, copy junction))
  })
}

// The corridor for each thing that a sign could be showing, with none for a blank.
fn Day.possible_exits(self, junction: Str, group: Group) -> List<Corridor?> {
  sign = @signs.get(junction) else return [none]
  sign.sent[sign.acknowledged..].map(
    display => exit_of(@hall, junction, try display.arrows.get(group))
  )
}

fn exit_of(hall: Description, junction: Str, direction: Direction) -> Corridor? {
  hall.corridors.first_where(
    corridor => corridor.from == junction and corridor.direction == direction
  )
}

fn may_use(hall: Description, group: Group, corridor: Corridor) -> Bool {
  not (corridor.has_stairs and group is :no_goods_step_free | :goods_step_free)
    and hall.lanes.all(lane => lane.name != corridor.to or lane.accepts.has(group))
}

fn Day.is_open(self, corridor: Corridor) -> Bool {
  not @closed.has(corridor.name) and not @closed.has(corridor.to)
}

fn Day.is_silent(self, junction: Str) -> Bool {
  sign = @signs[junction]
  polled_at = sign.polled_at else return true
  owes_confirmation = sign.acknowledged < sign.sent.size - 1
  @now - polled_at > 30s or (owes_confirmation and @now - sign.sent_at > 30s)
}

fn Day.responding(self) -> List<Text> { @signs.keys().filter(junction => not @is_silent(junction)) }

fn Day.wait_at(self, lane: Lane) -> Int {
  if @routed_length(lane) is some(length) { return length * lane.seconds_per_passenger }
  max((@queues.get(lane.name)?.reported else 0) * lane.seconds_per_passenger, 600)
}

fn Day.routed_length(self, lane: Lane) -> Int? {
  queue = try @fresh_queue(lane.name)
  if are_alike(lane, queue.routed, queue.reported) { queue.routed } else { queue.reported }
}

fn Day.fresh_queue(self, lane: Str) -> ModelQueue? {
  queue = try @queues.get(lane)
  if @now - queue.at <= 2m { queue } else { none }
}

// Whether two lengths are less than a minute's wait apart, at the lane's present pace.
fn are_alike(lane: Lane, a: Int, b: Int) -> Bool { (a - b).abs() * lane.seconds_per_passenger < 60 }

fn Day.holders(self, lane: Str) -> List<Name> {
  routed = @routed_into(lane)
  junctions.filter(junction => {
    routed.has(junction)
      or not @groups_sent_into(lane, junction).is_empty()
      or @walkers.any(walkers => {
        walkers.corridor.from == junction and walkers.corridor.to == lane and @now <= walkers.until
      })
  })
}

fn Day.reason_for_hold(self, lane: Str, junction: Str) -> Reason {
  if @routed_into(lane).has(junction) { return :no_other_way }
  groups = @groups_sent_into(lane, junction)
  if groups.is_empty() { return :walkers }
  if @is_silent(junction) { return :silent }

  responding = @responding()
  for group in groups {
    if @times(group, free: responding).get(junction)?.ends_at_closing_lane == true {
      return :no_other_way
    }
  }

  :turning
}

fn Day.groups_sent_into(self, lane: Str, junction: Str) -> List<Group> {
  Group.all.filter(group => @possible_exits(junction, group).any(exit => exit?.to == lane))
}

// The responding signs whose quickest exit, for some group, goes straight into the lane.
fn Day.routed_into(self, lane: Str) -> List<Text> {
  Group.all.flat_map(group => @best_exits(group).filter((_, exit) => exit.to == lane).keys())
}

fn Day.arrows_suit(self, hall: Description) -> Bool {
  @signs.all((junction, sign) => sign.sent[sign.acknowledged..].all(display => {
    display.arrows.all((group, direction) => {
      corridor = exit_of(hall, junction, direction) else return false
      may_use(hall, group, corridor) and corridor.to == exit_of(@hall, junction, direction)?.to
    })
  }))
}

fn agrees_about_stairs(hall: Description) -> Bool {
  hall.corridors.all(there => hall.corridors.all(back => {
    (there.name, there.from, there.to) != (back.name, back.to, back.from)
      or there.has_stairs == back.has_stairs
  }))
}

// What would be closed once this description had been accepted.
fn Day.closed_in(self, hall: Description) -> Set<Text> {
  var closed = @closed.filter(name => not @is_renamed(hall, name))
  for corridor in hall.corridors {
    is_closed_way = exit_of(@hall, corridor.from, corridor.direction) is some(was)
      and was.to == corridor.to
      and @closed.has(was.name)
    if is_closed_way { closed.add(corridor.name) }
  }

  closed
}

// Whether this description drops a name, and keeps all of its listings under others.
fn Day.is_renamed(self, hall: Description, name: Str) -> Bool {
  listings = @hall.corridors.filter(corridor => corridor.name == name)
  not listings.is_empty()
    and hall.corridors.all(corridor => corridor.name != name)
    and listings.all(was => exit_of(hall, was.from, was.direction)?.to == was.to)
}

// 2. What can happen. Each is done to both the service and the model, which have to agree.

fn Day.poll(edit self, junction: Str) {
  if not @signs.has(junction) { return }
  @signs[junction].polled_at = @now
  reply = @state.poll(junction, @now, steady_at(@now))
  display = Display {
    version: reply.latest_version(),
    arrows: Map.of_pairs(reply.latest().map((group, arrow) => (group, arrow.direction))),
  }

  sent = @signs[junction].sent
  if @signs[junction].acknowledged == sent.size - 1 {
    for group in Group.all {
      expect display.arrows.get(group) == @due_exit(junction, group)?.direction
    }
  }

  if display.version != sent.size {
    expect display == sent[sent.size - 1]
    return
  }

  expect @signs[junction].acknowledged == display.version - 1
  for group, direction in display.arrows {
    corridor = exit_of(@hall, junction, direction) else panic("an arrow points at a wall")
    expect @is_open(corridor)
    if sent[sent.size - 1].arrows.get(group) != direction {
      expect @surely_arrives(corridor.to, group)
      if @surely_arrives(junction, group) {
        expect not @closes_loop(corridor, group)
        shown = @times(group, free: [])
        expect shown[corridor.to].after(corridor) <= shown[junction]
      }
    }
  }

  @signs[junction].sent.push(display)
  @signs[junction].sent_at = @now
}

// The sign gets one of the last few replies, and one of its last few confirmations gets through.
fn Day.deliver(edit self, junction: Str, reply_lag: Int = 0, confirmation_lag: Int = 0) {
  edit sign = @signs.get(junction) else return
  display = sign.sent[max(sign.sent.size - 1 - reply_lag, 0)]
  if display.version > sign.showing.version { sign.showing = display }

  version = sign.showing.version - confirmation_lag
  @state.confirm(junction, version, @now) catch _ {
    expect version < sign.acknowledged
    return
  }

  for group, direction in sign.sent[sign.acknowledged].arrows {
    if sign.sent[version].arrows.get(group) == direction { continue }
    corridor = exit_of(@hall, junction, direction) else panic("an arrow points at a wall")
    until = @now + Duration.from_seconds(corridor.meters + 30)
    @walkers.push(Walkers { group, corridor, until })
  }

  sign.acknowledged = version
}

// A sign polls and confirms, and no message is lost or late.
fn Day.refresh(edit self, junction: Str) {
  @poll(junction)
  @deliver(junction)
  @check_arrows()
}

fn Day.refresh_all(edit self, working: [Text]) {
  for junction in working { @refresh(junction) }
}

fn Day.report(edit self, lane: Lane, passengers: Int) {
  is_finished = passengers == 0 and @closing.has(lane.name) and @holders(lane.name).is_empty()
  @state.report_queue(lane.name, passengers, @now)
  last = @routed_length(lane) else passengers
  @queues[lane.name] = ModelQueue {
    reported: passengers,
    at: @now,
    routed: if are_alike(lane, last, passengers) { last } else { passengers },
  }

  if is_finished {
    _ = @closing.swap_remove(lane.name)
    @closed.add(lane.name)
  }

  expect @state.open_lanes.has(lane.name) == not @closed.has(lane.name)
  expect @state.closing_lanes.has(lane.name) == @closing.has(lane.name)
}

// The counters that are working repeat their counts meanwhile.
fn Day.wait_with_same_queues(edit self, pause: Duration) {
  for lane in copy @hall.lanes {
    if @fresh_queue(lane.name) is some(queue) { @report(lane, queue.reported) }
  }

  @now += pause
}

// Runs until all the waiting is over, with every other sign silent.
fn Day.settle(edit self, working: [Text]) {
  @now += 31s
  for _ in 0..junctions.size + 2 {
    // Each sign in turn may have to wait for walkers, who take 70 s at most.
    for pause in [0s, 24s, 24s, 24s] {
      @wait_with_same_queues(pause)
      @refresh_all(working)
    }
  }
}

fn Day.toggle(edit self, name: Str) {
  was_closed = @closed.swap_remove(name)
  if not was_closed { @closed.add(name) }
  _ = @closing.swap_remove(name)
  if lanes.has(name) {
    @state.set_lane_open(name, was_closed, @now)
  } else {
    @state.set_corridor_open(name, was_closed, @now)
  }
}

// Starts a lane's wind-down, or calls it off.
fn Day.toggle_closing(edit self, lane: Str) {
  was_closing = @closing.swap_remove(lane)
  @state.set_lane_closing(lane, not was_closing, @now) catch _ {
    expect @closed.has(lane)
    return
  }

  expect not @closed.has(lane)
  if not was_closing { @closing.add(lane) }
}

fn Day.describe(edit self, hall: Description) {
  is_safe = @arrows_suit(hall) and agrees_about_stairs(hall)
  @state.replace_layout(Layout(hall)) catch _ {
    expect not is_safe
    return
  }

  expect is_safe
  @closed = @closed_in(hall)
  @hall = hall
}

fn Day.take_down(edit self, junction: Str) {
  is_on = @signs.get(junction)?.polled_at is some(at) and @now - at <= 30s
  take_down_by_stored_polls(edit @state, junction, @now) catch _ {
    expect is_on
    return
  }

  expect not is_on
  _ = @signs.swap_remove(junction)
}

fn Day.restart(edit self) {
  forget_polls(edit @state)
  for junction in @signs.keys() { @signs[junction].polled_at = none }
}

fn Day.check_arrows(self) {
  expect @arrows_suit(@hall)
  for group in Group.all {
    for junction in junctions { _ = @surely_arrives(junction, group) }
  }
}

fn Day.check_holds(self) {
  listed = holds.explain(@state, @now)
  expect Set.of(listed.keys()) == @closing
  for lane, held_by in listed {
    expect held_by.map(hold => "{hold.junction} {hold.reason}")
      == @holders(lane).map(junction => "{junction} {@reason_for_hold(lane, junction)}")
  }
}

// 3. Random halls and events.

fn Day.pick<T: Copy + Owned>(edit self, choices: [T]) -> T { choices[@rng.below(choices.size)] }

fn Day.random_fallbacks(edit self, accepts: [Group]) -> List<Group> {
  accepts.filter(_ => @rng.below(3) == 0)
}

fn Day.random_lane(edit self, name: Str) -> Lane {
  accepts = Group.all.filter(_ => @rng.below(4) > 0)
  fallback_for = @random_fallbacks(accepts)
  Lane { name, accepts, seconds_per_passenger: @pick([5, 20, 20, 30, 90]), fallback_for }
}

fn Day.random_corridor(edit self, from: Str, direction: Direction) -> Corridor {
  to = if @rng.below(5) == 0 {
    @pick(lanes)
  } else {
    @pick(junctions.filter(other => other != from))
  }

  Corridor {
    name: "{from}-{direction}",
    from,
    direction,
    to,
    meters: 1 + @rng.below(40),
    has_stairs: @rng.below(6) == 0,
  }
}

fn Day.new(seed: u64) -> Day {
  var day = Day { rng: random.new(seed) }
  for name in lanes { day.hall.lanes.push(day.random_lane(name)) }
  for from in junctions {
    for direction in Direction.all[..4] {
      day.hall.corridors.push(day.random_corridor(from, direction))
    }

    day.state.put_up_sign(from)
    day.signs[from] = ModelSign {}
  }

  day.state.replace_layout(Layout(day.hall))
  for name in lanes { day.state.set_lane_open(name, true, day.now) }
  day
}

fn Day.count_queue(edit self) { @report(@pick(@hall.lanes), @rng.below(12)) }

fn Day.rebuild(edit self) {
  var hall = copy @hall
  if @rng.below(3) == 0 {
    index = @rng.below(lanes.size)
    hall.lanes[index] = @random_lane(lanes[index])
  } else {
    index = @rng.below(hall.corridors.size)
    hall.corridors[index] =
      @random_corridor(hall.corridors[index].from, hall.corridors[index].direction)
  }

  @describe(hall)
}

// Gives a few listings new names, or names that others have or had.
fn Day.rename(edit self) {
  var hall = copy @hall
  for _ in 0..=@rng.below(4) {
    name = if @rng.below(2) == 0 { @pick(@hall.corridors).name } else { "way-{@rng.below(9)}" }
    hall.corridors[@rng.below(hall.corridors.size)].name = name
  }

  @describe(hall)
}

// Gives a lane another list of fallback groups, which is never refused.
fn Day.change_fallbacks(edit self) {
  var hall = copy @hall
  index = @rng.below(lanes.size)
  hall.lanes[index].fallback_for = @random_fallbacks(hall.lanes[index].accepts)
  @state.replace_layout(Layout(hall))
  @hall = hall
}

fn Day.step(edit self) {
  junction = @pick(junctions)
  match @rng.below(107) {
    0..=39 => @poll(junction)
    40..=74 => @deliver(junction, @rng.below(3) / 2, @rng.below(3) / 2)
    75..=82 => @count_queue()
    83..=85 => @toggle(@pick(lanes))
    86..=87 => @toggle(@pick(@hall.corridors).name)
    88..=92 => @now += Duration.from_seconds(@rng.below(25))
    93..=96 => if @rng.below(4) == 0 { @rename() } else { @rebuild() }
    97 => @restart()
    98 => @take_down(junction)
    99..=102 => @toggle_closing(@pick(lanes))
    103..=105 => @change_fallbacks()
    else => for name in junctions {
      @state.put_up_sign(name)
      _ = @signs.get_or_insert(name, ModelSign {})
    }
  }
}

// 4. The tests.

// Whoever could have a sure way if these lanes were closed is sent to one of the others.
fn Day.expect_to_avoid(self, avoided: Set<Text>, group: Group, working: [Text]) {
  var without = copy self
  without.closed.add_all(avoided)
  times = without.times(group, free: working)
  for junction in working {
    if times.has(junction) { expect without.surely_arrives(junction, group) }
  }
}

fn expect_smooth_changes(seed: u64, change: fn(edit Day)) {
  var day = Day(seed)
  day.settle(junctions)
  for _ in 0..20 {
    change(edit day)
    day.now += Duration.from_seconds(day.rng.below(25))
    for junction in junctions {
      was = copy day.signs[junction].showing
      day.refresh(junction)
      for group, direction in was.arrows {
        exit = day.possible_exits(junction, group).last() else panic("a sign shows nothing")
        expect exit is some(corridor)
          and (corridor.direction == direction or not day.closes_loop(corridor, group))
      }
    }
  }
}

test "no arrow ever loops, suits the wrong passengers or changes too early" (seed: u64) {
  var day = Day(seed)
  for _ in 0..200 {
    day.step()
    day.check_arrows()
    day.check_holds()
  }
}

test "whichever signs go silent, the rest settle on the quickest sure routes" (seed: u64) {
  var day = Day(seed)
  for _ in 0..200 { day.step() }

  working = day.signs.keys().filter(_ => day.rng.below(4) > 0)
  day.settle(working)

  for group in Group.all {
    best = day.times(group, free: working)
    expect day.times(group, free: []) == best
    for junction in working {
      expect day.signs[junction].showing.arrows.has(group) == best.has(junction)
    }

    fallbacks = day.hall.lanes.filter(lane => lane.fallback_for.has(group)).map(lane => lane.name)
    day.expect_to_avoid(day.closing, group, working)
    day.expect_to_avoid(day.closing.union(Set.of(fallbacks)), group, working)
    day.expect_to_avoid(Set(), group, working)  // So a last resort is used if it's the only way.
  }
}

// Time passes in round steps here, so a poll often falls on the very second that something ends.
test "signs fall silent, and counts go stale, neither early nor late" (seed: u64) {
  var day = Day(seed)
  for _ in 0..60 {
    day.now += day.pick([1s, 10s, 10s, 30s])
    if day.rng.below(4) == 0 { day.count_queue() }
    for junction in junctions {
      if day.rng.below(3) > 0 { day.poll(junction) }
      if day.rng.below(2) > 0 { day.deliver(junction) }
    }
  }
}

test "while only the queues change, no arrow turns people back or sends them a slower way" (
  seed: u64,
) {
  var day = Day(seed)
  for _ in 0..40 {
    day.count_queue()
    day.now += Duration.from_seconds(day.rng.below(15))
    for _ in junctions { day.refresh(day.pick(junctions)) }
  }
}

test "while only wind-downs change, no sign is blanked or turns people back" (seed: u64) {
  expect_smooth_changes(seed, day => day.toggle_closing(day.pick(lanes)))
}

test "while only fallback groups change, no sign is blanked or turns people back" (seed: u64) {
  expect_smooth_changes(seed, day => day.change_fallbacks())
}

test "however corridors are renamed, signs avoid just those that are closed" (seed: u64) {
  var day = Day(seed)
  for _ in 0..20 {
    if day.rng.below(3) == 0 { day.toggle(day.pick(day.hall.corridors).name) }
    day.rename()
    day.rebuild()
    day.now += 10s
    day.refresh_all(junctions)
  }
}

// No sign polls here, so no arrow stands in a description's way.
test "no series of descriptions opens a closed corridor that still has its name" (seed: u64) {
  var day = Day(seed), earlier: List<Description> = [day.hall]
  for _ in 0..40 {
    match day.rng.below(6) {
      0 | 1 => day.toggle(day.pick(day.hall.corridors).name)
      2 => day.rename()
      3 => day.rebuild()
      4 => day.describe(day.pick(earlier))
      else => {
        var hall = day.pick(earlier)
        hall.corridors = hall.corridors[..1] + hall.corridors[1..].filter(_ => day.rng.below(3) > 0)
        day.describe(hall)
      }
    }

    earlier.push(day.hall)
    for corridor in day.hall.corridors {
      expect day.state.closed_corridors.has(corridor.name) == day.closed.has(corridor.name)
    }
  }
}

test "a closing lane closes at the first count of 0 that finds nothing holding it" (seed: u64) {
  var day = Day(seed)
  for _ in 0..60 {
    day.now += day.pick([1s, 5s, 10s])
    lane = day.pick(day.hall.lanes)
    if day.closed.has(lane.name) {
      day.toggle(lane.name)
    } else if day.closing.is_empty() {
      day.toggle_closing(lane.name)
    }

    day.step()
    day.check_holds()
    for junction in junctions {
      if day.rng.below(3) > 0 { day.poll(junction) }
      day.report(day.pick(day.hall.lanes), day.rng.below(2))
      if day.rng.below(3) > 0 { day.deliver(junction) }
    }
  }
}

// Something changes just before each count, so the signs haven't yet been told of it.
test "no count takes away a group's only sure way" (seed: u64) {
  var day = Day(seed)
  for _ in 0..20 {
    lane = day.pick(day.hall.lanes)
    others = lanes.filter(name => name != lane.name)
    for name in lanes {
      if day.closed.has(name) != (name == lane.name) { day.toggle(name) }
    }

    day.now += 71s  // Nobody is still walking after that.
    day.refresh_all(junctions)

    day.toggle(lane.name)
    day.toggle_closing(lane.name)
    for _ in 0..day.rng.below(4) {
      day.toggle(
        if day.rng.below(2) == 0 { day.pick(others) } else { day.pick(day.hall.corridors).name }
      )
    }

    ways = day.sure_ways()
    day.report(lane, 0)
    expect day.sure_ways() == ways
  }
}
