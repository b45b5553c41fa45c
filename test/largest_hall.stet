// Runs the largest hall that's allowed through the built server: a grid of 200 junctions whose
// edges wrap around, with a lane at each. `main` lists the steps, which follow it in that order.
import exec
import json { Json }
import settings
import web
import ../src/layout { Corridor, Description, Direction, Group, Lane, Layout }

const columns = 20
const rows = 10
const token = "a-token-for-the-supervisor"

data Issued is Json { key: Text }
data Instruction is Json { version: Int, arrows: Map<Text, Direction?>, needs_confirming: Bool }
data Hold is Json { junction: Text, reason: Text }
data LaneView is Json { name: Text, is_open: Bool, held_by: List<Hold> }
data Lanes is Json { lanes: List<LaneView> }
data CorridorView is Json { name: Text, is_open: Bool }
data Corridors is Json { corridors: List<CorridorView> }

type RealSign { junction: Text, client: web.Client, arrows: Map<Text, Direction?> = Map() }

fn main() {
  hall = largest_hall()
  supervisor = client_with(token)
  var server = start_server()
  leave_out_closures(supervisor, hall)
  var signs = open_hall(supervisor, hall)
  close_all_but_first_lane(supervisor, hall, edit signs)

  _ = exec.stop(server, :kill, 0s)
  server = start_server()

  settle_on_first_lane(hall, edit signs)
  read_everything_back(supervisor, hall)
  open_fallbacks(supervisor, hall, edit signs)
  wind_down_all(supervisor, hall, edit signs)
  if exec.stop(server, :term, 10s) is not :exited(0) { panic("the server didn't stop cleanly") }
}

// Every corridor is closed, left out of a description and listed again. They're closed and opened
// under one name, and have their own names in between.
fn leave_out_closures(supervisor: web.Client, hall: Description) {
  var as_one = copy hall
  for edit corridor in as_one.corridors { corridor.name = "all" }
  describe(supervisor, as_one)
  put(supervisor, "/corridors/all/open", `{"is_open":false}`)
  for description in [hall, Description { ..hall, corridors: [] }, hall] {
    describe(supervisor, description)
  }

  closed = supervisor.get_json<Corridors>("/corridors").corridors.count(way => not way.is_open)
  if closed != hall.corridors.size { panic("a closure was forgotten") }
  describe(supervisor, as_one)
  put(supervisor, "/corridors/all/open", `{"is_open":true}`)
}

// Opens every lane, and returns the signs once they've lit up.
fn open_hall(supervisor: web.Client, hall: Description) -> List<RealSign> {
  describe(supervisor, hall)
  for lane in hall.lanes { set_open(supervisor, lane, true) }

  var signs = List<RealSign>()
  for junction in hall.junctions {
    key = supervisor.post_json<Issued>("/signs/{junction}/key", `{}`).key
    signs.push(RealSign { junction, client: client_with(key) })
  }

  if refresh_all(edit signs) != signs.size { panic("a sign beside an open lane stayed blank") }
  signs
}

// The signs get just one round, which leaves them partway through the change.
fn close_all_but_first_lane(supervisor: web.Client, hall: Description, edit signs: [RealSign]) {
  for lane in hall.lanes[1..] { set_open(supervisor, lane, false) }
  _ = refresh_all(edit signs)
}

// Every sign has to end up leading to the lane that's left.
fn settle_on_first_lane(hall: Description, edit signs: [RealSign]) {
  var rounds = 0
  while refresh_all(edit signs) > 0 {
    rounds += 1
    if rounds > columns + rows { panic("the signs haven't settled") }
  }

  layout = Layout(hall)
  for junction in hall.junctions {
    for group in Group.all {
      if walk(layout, signs, junction, group) != hall.lanes[0].name { panic("a route is wrong") }
    }
  }
}

// The hall is described again with all of its signs lit, and each list has to be answered.
fn read_everything_back(supervisor: web.Client, hall: Description) {
  describe(supervisor, hall)
  if supervisor.get_json<Description>("/hall") != hall { panic("the description has changed") }
  _ = supervisor.get("/signs")
  _ = supervisor.get("/lanes")
  _ = supervisor.get("/corridors")
}

// No sign turns from the first lane to the one beside it, since that's a fallback for everyone.
// Afterward, the first lane is one too.
fn open_fallbacks(supervisor: web.Client, take hall: Description, edit signs: [RealSign]) {
  for edit lane in hall.lanes[1..] { lane.fallback_for = lane.accepts }
  describe(supervisor, hall)
  for lane in hall.lanes[1..] {
    set_open(supervisor, lane, true)
    report_empty(supervisor, lane)
  }

  if refresh_all(edit signs) > 0 { panic("a sign turned to a fallback lane") }

  hall.lanes[0].fallback_for = hall.lanes[0].accepts
  describe(supervisor, hall)
  if supervisor.get_json<Description>("/hall") != hall { panic("a fallback group was lost") }
}

// Each sign turns to the lane beside it, and then holds that open through a count of 0.
fn wind_down_all(supervisor: web.Client, hall: Description, edit signs: [RealSign]) {
  for lane in hall.lanes {
    set_open(supervisor, lane, true)
    report_empty(supervisor, lane)
    put(supervisor, "/lanes/{lane.name}/closing", `{"is_closing":true}`)
  }

  _ = refresh_all(edit signs)
  for lane in hall.lanes { report_empty(supervisor, lane) }

  for index, lane in supervisor.get_json<Lanes>("/lanes").lanes {
    hold = Hold { junction: hall.junctions[index], reason: "no_other_way" }
    if not lane.is_open or lane.held_by != [hold] { panic("a lane isn't held by its junction") }
  }
}

fn longest_name(kind: Str, index: Int) -> Text { "{kind}-{index}".pad_end(40, '_') }

fn largest_hall() -> Description {
  var hall = Description { junctions: [], lanes: [], corridors: [] }
  for index in 0..columns * rows {
    from = longest_name("junction", index)
    lane = longest_name("lane", index)
    hall.junctions.push(from)
    hall.lanes.push(Lane { name: lane, accepts: copy Group.all[..] })
    for (direction, to) in [
      (Direction.ahead_left, lane),
      (Direction.ahead, neighbor(index, 0, 1)),
      (Direction.back, neighbor(index, 0, -1)),
      (Direction.right, neighbor(index, 1, 0)),
      (Direction.left, neighbor(index, -1, 0)),
    ] {
      name = longest_name("corridor", hall.corridors.size)
      hall.corridors.push(Corridor { name, from, direction, to, meters: 10, has_stairs: false })
    }
  }

  hall
}

fn neighbor(index: Int, across: Int, up: Int) -> Text {
  column = (index % columns + across).floor_mod(columns)
  longest_name("junction", (index / columns + up).floor_mod(rows) * columns + column)
}

fn start_server() -> exec.Child {
  program = settings.program("PROGRAM") else panic("PROGRAM isn't set")
  options = exec.Start {
    output: :pipe,
    env: [exec.Variable { name: "SUPERVISOR_TOKENS", value: "sam:{token}" }],
    overrides: exec.any_environment(),
  }

  :started(server) = exec.start(program, options) else panic("the server didn't start")
  if Exec.stream(server, :output)?.next() is none { panic("the server didn't start") }
  server
}

fn client_with(key: Str) -> web.Client {
  url = settings.url("URL") else panic("URL isn't set")
  web.Client { site: web.site(url), auth: web.bearer_from_secret(key, url) }
}

fn put(client: web.Client, path: Url, body: Str) {
  _ = client.request(path, web.Request { method: "PUT", body: :json(body) })
}

fn describe(supervisor: web.Client, hall: Description) {
  put(supervisor, "/hall", json.encode(hall))
}

fn set_open(supervisor: web.Client, lane: Lane, is_open: Bool) {
  put(supervisor, "/lanes/{lane.name}/open", json.object().put("is_open", is_open).finish())
}

fn report_empty(supervisor: web.Client, lane: Lane) {
  put(supervisor, "/lanes/{lane.name}/queue", `{"passengers":0}`)
}

// Has every sign poll and confirm, and returns how many changed.
fn refresh_all(edit signs: [RealSign]) -> Int {
  var changed = 0
  for edit sign in signs {
    reply = sign.client.post_json<Instruction>("/signs/{sign.junction}/poll", `{}`)
    sign.arrows = reply.arrows
    if not reply.needs_confirming { continue }
    confirmation = json.object().put("version", reply.version).finish()
    _ = sign.client.post("/signs/{sign.junction}/confirm", :json(confirmation))
    changed += 1
  }

  changed
}

// Follows a group's arrows from a junction, and returns where they end.
fn walk(layout: Layout, signs: [RealSign], start: Str, group: Group) -> Text {
  var place = copy start
  for _ in 0..=signs.size {
    sign = signs.first_where(sign => sign.junction == place) else return place
    direction = sign.arrows[group.name] else return place
    place = layout.corridors[(place, direction)].to
  }

  panic("the arrows form a loop")
}
