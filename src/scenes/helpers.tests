// What the scenes share: the requests that they make, and how they read what staff are shown.
import json
import server/scenarios { Reply, TestClient, as_user, kill, start, wait }
import ../layout { Description }

pub const supervisor_token = "a-token-for-the-supervisor"

pub fn bearer(name: Str, token: Str) -> TestClient {
  as_user(name).with_header("authorization", "Bearer {token}")
}

pub fn supervisor() -> TestClient { bearer("sam", supervisor_token) }

// `path` is that of a lane or a sign.
pub fn issue_key(path: Str) -> TestClient {
  bearer(path, supervisor().post("{path}/key", "").text_at("key"))
}

pub fn describe(hall: Description) -> Reply { supervisor().put("/hall", json.encode(hall)) }

// `path` is that of a lane or a corridor.
pub fn set_open(path: Str, is_open: Bool) {
  expect supervisor().put("{path}/open", json.object().put("is_open", is_open).finish()).status()
    == 204
}

pub fn put_closing(client: TestClient, lane: Str, is_closing: Bool) -> Reply {
  client.put("/lanes/{lane}/closing", json.object().put("is_closing", is_closing).finish())
}

pub fn set_closing(lane: Str, is_closing: Bool) {
  expect put_closing(supervisor(), lane, is_closing).status() == 204
}

pub fn report(client: TestClient, lane: Str, passengers: Int) -> Reply {
  client.put("/lanes/{lane}/queue", json.object().put("passengers", passengers).finish())
}

pub fn poll(client: TestClient, junction: Str) -> Reply {
  client.post("/signs/{junction}/poll", "")
}

pub fn confirm(client: TestClient, junction: Str, version: Int) -> Reply {
  client.post("/signs/{junction}/confirm", json.object().put("version", version).finish())
}

// Whether a reply told a sign to point passengers with no goods this way.
pub fn points(reply: Reply, direction: Str) -> Bool {
  reply.end is :status(200) and reply.json_at("arrows.no_goods") == json.quote(direction)
}

pub fn restart() {
  kill()
  start([])
}

// Leaves only the store's reserve, which has room for a supervisor to close something.
pub fn fill_disk() {
  wait(5s)  // The store sets its reserve aside after it starts.
  scenarios.main_host().edit_disk(disk => { disk.free_bytes = 0 })
}

pub fn listed_hall() -> Description { json.decode<Description>(supervisor().get("/hall").body) }

// A lane's entry in `GET /lanes`, or one field of it, as JSON.
pub fn listed_lane(name: Str, field: Str? = none) -> Text { listed("lanes", "name", name, field) }

// The same for a sign's entry in `GET /signs`.
pub fn listed_sign(junction: Str, field: Str? = none) -> Text {
  listed("signs", "junction", junction, field)
}

fn listed(list: Str, key: Str, name: Str, field: Str?) -> Text {
  reply = supervisor().get("/{list}")
  for index in 0..reply.int_at("{list}.size") {
    entry = "{list}.{index}"
    if reply.text_at("{entry}.{key}") != name { continue }
    return reply.json_at(if field is some(path) { "{entry}.{path}" } else { entry })
  }

  panic("nothing is listed under that name")
}

pub fn status_of(lane: Str) -> Text {
  match (listed_lane(lane, "is_open"), listed_lane(lane, "is_closing")) {
    ("true", "false") => "open"
    ("true", "true") => "closing"
    ("false", "false") => "closed"
    else => panic("a closed lane is listed as closing")
  }
}

// What a lane is held by, as in "east walkers, west silent".
pub fn held_by(lane: Str) -> Text {
  holds = json.parse(listed_lane(lane, "held_by"))
  holds.root()
    .items()
    .map(hold => "{hold.at("junction").text()} {hold.at("reason").text()}")
    .join(", ")
}

pub fn is_listed_as_responding(junction: Str) -> Bool {
  json.decode<Bool>(listed_sign(junction, "is_responding"))
}

pub fn closed_corridors() -> List<Text> {
  listed = json.parse(supervisor().get("/corridors").body)
  var names = List<Text>()
  for item in listed.at("corridors").items() {
    if not item.at("is_open").bool() { names.push(item.at("name").text()) }
  }

  names
}
