// These tests run the real server on a simulated network, disk and clock.
import json
import server/scenarios { Reply, TestClient, anonymous, as_user, kill, start }
import ./layout { Description }
import ./sample { sample_hall }

with scenarios

const supervisor_token = "a-token-for-the-supervisor"

fn with_server(scene: fn()) {
  scenarios.run(main, settings: ["SUPERVISOR_TOKENS=sam:{supervisor_token}"], scene)
}

fn bearer(name: Str, token: Str) -> TestClient {
  as_user(name).with_header("authorization", "Bearer {token}")
}

fn supervisor() -> TestClient { bearer("sam", supervisor_token) }

fn describe(hall: Description) -> Reply { supervisor().put("/hall", json.encode(hall)) }

fn restart() {
  kill()
  start([])
}

test "the hall's description outlasts a crash" {
  with_server(() => {
    expect supervisor().get("/hall").int_at("junctions.size") == 0
    expect describe(sample_hall()).status() == 204
    restart()
    expect json.decode<Description>(supervisor().get("/hall").body) == sample_hall()
  })
}

test "a bad description is refused, and the field is named" {
  with_server(() => {
    good = json.encode(sample_hall())
    for (old_text, new_text, field) in [
      (`,"has_stairs":true`, "", "corridors[1].has_stairs"),
      (`"meters":20`, `"meters":0`, "corridors[0].meters"),
      (`"to":"green-2"`, `"to":"green-3"`, "corridors[5].to"),
      (`["entry"`, `["Entry Hall"`, "junctions[0]"),
    ] {
      reply = supervisor().put("/hall", good.replace(old_text, new_text))
      expect reply.status() == 400 and reply.text_at("field") == field
    }

    expect supervisor().get("/hall").int_at("junctions.size") == 0
  })
}

test "a stranger can't read or describe the hall" {
  with_server(() => {
    for stranger in [anonymous(), bearer("eve", "a-token-that-nobody-issued")] {
      expect stranger.get("/hall").status() == 401
      expect stranger.put("/hall", json.encode(sample_hall())).status() == 401
    }
  })
}
