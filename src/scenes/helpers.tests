// What the scenes share: the requests that they make, how they read what staff are shown, and a
// hall whose signs and counters they can play.
import json
import random
import server/scenarios { Reply, TestClient, as_user, kill, start, wait }
import ../layout { Description, Group }
import ../sample { sample_hall }

pub const supervisor_token = "a-token-for-the-supervisor"

pub fn bearer(name: Str, token: Str) -> TestClient {
  as_user(name).with_header("authorization", "Bearer {token}")
}

pub fn supervisor() -> TestClient { bearer("sam", supervisor_token) }

// `path` is that of a lane or a sign.
pub fn issue_key(path: Str) -> TestClient {
  bearer(path, supervisor().post("{path}/key", "").text_at("key"))
}

pub fn describe(hall: Description) -> Reply { supervisor().put("/hall", json.encode(hall)) }

// `path` is that of a lane or a corridor.
pub fn set_open(path: Str, is_open: Bool) {
  expect supervisor().put("{path}/open", json.object().put("is_open", is_open).finish()).status()
    == 204
}

pub fn put_closing(client: TestClient, lane: Str, is_closing: Bool) -> Reply {
  client.put("/lanes/{lane}/closing", json.object().put("is_closing", is_closing).finish())
}

pub fn set_closing(lane: Str, is_closing: Bool) {
  expect put_closing(supervisor(), lane, is_closing).status() == 204
}

pub fn report(client: TestClient, lane: Str, passengers: Int) -> Reply {
  client.put("/lanes/{lane}/queue", json.object().put("passengers", passengers).finish())
}

pub fn poll(client: TestClient, junction: Str) -> Reply {
  client.post("/signs/{junction}/poll", "")
}

pub fn confirm(client: TestClient, junction: Str, version: Int) -> Reply {
  client.post("/signs/{junction}/confirm", json.object().put("version", version).finish())
}

// Whether a reply told a sign to point passengers with no goods this way.
pub fn points(reply: Reply, direction: Str) -> Bool {
  reply.end is :status(200) and reply.json_at("arrows.no_goods") == json.quote(direction)
}

pub fn expect_sign_is_on(junction: Str) {
  refusal = supervisor().delete("/signs/{junction}")
  expect refusal.status() == 409 and refusal.text_at("error") == "sign_is_on"
  expect refusal.text_at("message").contains("switch it off and wait")
}

pub fn restart() {
  kill()
  start([])
}

// Leaves only the store's reserve, which has room for a supervisor to close something.
pub fn fill_disk() {
  wait(5s)  // The store sets its reserve aside after it starts.
  scenarios.main_host().edit_disk(disk => { disk.free_bytes = 0 })
}

pub fn set_clock_at_random(edit rng: random.Rng) {
  seconds = if rng.below(4) == 0 { rng.below(7_200) } else { rng.below(120) }
  scenarios.move_clock(1s * if rng.below(4) == 0 { seconds } else { -seconds })
}

pub fn listed_hall() -> Description { json.decode<Description>(supervisor().get("/hall").body) }

// A lane's entry in `GET /lanes`, or one field of it, as JSON.
pub fn listed_lane(name: Str, field: Str? = none) -> Text { listed("lanes", "name", name, field) }

// The same for a sign's entry in `GET /signs`.
pub fn listed_sign(junction: Str, field: Str? = none) -> Text {
  listed("signs", "junction", junction, field)
}

fn listed(list: Str, key: Str, name: Str, field: Str?) -> Text {
  reply = supervisor().get("/{list}")
  for index in 0..reply.int_at("{list}.size") {
    entry = "{list}.{index}"
    if reply.text_at("{entry}.{key}") != name { continue }
    return reply.json_at(if field is some(path) { "{entry}.{path}" } else { entry })
  }

  panic("nothing is listed under that name")
}

pub fn listed_count(lane: Str) -> Int {
  listed_lane(lane, "passengers").to_int() else panic("the lane has no count")
}

pub fn status_of(lane: Str) -> Text {
  match (listed_lane(lane, "is_open"), listed_lane(lane, "is_closing")) {
    ("true", "false") => "open"
    ("true", "true") => "closing"
    ("false", "false") => "closed"
    else => panic("a closed lane is listed as closing")
  }
}

// What a lane is held by, as in "east walkers, west silent".
pub fn held_by(lane: Str) -> Text {
  holds = json.parse(listed_lane(lane, "held_by"))
  holds.root()
    .items()
    .map(hold => "{hold.at("junction").text()} {hold.at("reason").text()}")
    .join(", ")
}

pub fn is_listed_as_responding(junction: Str) -> Bool {
  json.decode<Bool>(listed_sign(junction, "is_responding"))
}

pub fn closed_corridors() -> List<Text> {
  listed = json.parse(supervisor().get("/corridors").body)
  var names = List<Text>()
  for item in listed.at("corridors").items() {
    if not item.at("is_open").bool() { names.push(item.at("name").text()) }
  }

  names
}

// The devices of a hall, by junction and by lane. A scene switches one off by removing it. Times
// are measured from `began`, which is when the hall was handed to the scene.
pub data Hall { signs: Map<Text, TestClient>, counters: Map<Text, TestClient>, began: Moment }

// Every lane is open with a count of 0, and every sign is up but has yet to poll.
pub fn open_hall(description: Description = sample_hall()) -> Hall {
  expect describe(description).status() == 204
  hall = Hall {
    signs: Map.of(description.junctions, name => (copy name, issue_key("/signs/{name}"))),
    counters: Map.of(description.lanes, lane => (copy lane.name, issue_key("/lanes/{lane.name}"))),
    began: Clock.now(),
  }

  for lane in description.lanes {
    set_open("/lanes/{lane.name}", true)
    hall.count(lane.name, 0)
  }

  hall
}

// The same, once the signs have had two minutes to settle on these counts.
pub fn settled_hall(description: Description = sample_hall(), counts: [(Text, Int)] = []) -> Hall {
  hall = open_hall(description)
  for (lane, passengers) in counts { hall.count(lane, passengers) }
  hall.run_until(2m, allows_blanks: true)
  Hall { ..hall, began: Clock.now() }
}

pub fn Hall.count(self, lane: Str, passengers: Int) {
  expect report(@counters[lane], lane, passengers).status() == 204
}

pub fn Hall.poll(self, junction: Str) -> Reply { poll(@signs[junction], junction) }

fn Hall.poll_and_confirm(self, junction: Str) -> Reply {
  reply = @poll(junction)
  expect confirm(@signs[junction], junction, reply.int_at("version")).status() == 204
  reply
}

// Has a sign poll and confirm, and returns the arrow that it then shows to a group.
pub fn Hall.refresh(self, junction: Str, group: Group = :no_goods) -> Text {
  @poll_and_confirm(junction).json_at("arrows.{group.name}").replace(`"`, "")
}

// The same for every sign in the description's order, as in "left ahead back".
pub fn Hall.refresh_all(self, group: Group = :no_goods) -> Text {
  @signs.map((junction, _) => @refresh(junction, group)).join(" ")
}

// Refreshes each sign once, last junction first, which in the sample hall is from the lanes back. A
// simulation or a search needs a start this short, since it tries fewer things after a long one.
pub fn Hall.light_up(self) {
  for junction in reverse @signs.keys() { _ = @refresh(junction) }
}

// Lets time pass. Every ten seconds, each counter repeats its lane's last count, and each sign
// polls and confirms.
pub fn Hall.run_until(self, time: Duration, allows_blanks: Bool = false) {
  end = @began + time
  counts = @counters.map((lane, _) => (copy lane, listed_count(lane)))
  while Clock.now() < end {
    for (lane, passengers) in counts { @count(lane, passengers) }
    for junction, _ in @signs {
      arrows = @poll_and_confirm(junction).json_at("arrows")
      expect allows_blanks or not arrows.contains("null")
    }

    wait(min(10s, end - Clock.now()))
  }
}

// Expects these arrows of `refresh_all`, for both groups with no goods and both with them.
pub fn Hall.expect_arrows(self, no_goods: Str, goods: Str) {
  expect Group.all.map(group => @refresh_all(group)) == [no_goods, no_goods, goods, goods]
}

pub fn Hall.expect_no_change(self, junction: Str, kept: Str) {
  reply = @poll(junction)
  expect points(reply, kept) and reply.json_at("needs_confirming") == "false"
}

// Expects a sign to keep its arrow until a second before `end`, and to change a second after.
pub fn Hall.expect_wait(self, junction: Str, kept: Str, end: Duration, next: Str) {
  @run_until(end - 1s)
  @expect_no_change(junction, kept)
  wait(2s)
  expect @refresh(junction) == next
}
