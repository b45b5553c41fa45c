// Who may call each route, and the keys that say who is calling.
import json
import tasks
import server/access_test { Customer }
import server/request_search
import server/scenarios { anonymous, checkpoint, count_writes_containing, wait }
import server/two_worlds
import ../layout { Description, Direction, Group }
import ../main { with_server }
import ../sample { corridor, hall_of, sample_hall, two_wings }
import ./helpers {
  bearer, confirm, describe, issue_key, listed_count, listed_sign, open_hall, poll, put_closing,
  report, restart, set_closing, set_open, settled_hall, status_of, supervisor, supervisor_token,
}

with scenarios

// There's one hall, which all of its supervisors and devices share.
fn set_up_people(_name: Str) -> Customer {
  hall = open_hall()
  hall.light_up()
  wait(31s)  // so that a sign can be taken down
  set_open("/corridors/stairs", true)
  set_closing("red", true)
  hall.count("red", 1)
  Customer { people: [supervisor(), hall.signs["west"], hall.signs["east"], hall.counters["red"]] }
}

// The sample hall, and a junction that has a lane in every direction.
fn hall_with_star() -> Description {
  var star = hall_of(Direction.all.map(direction => corridor("hub", direction, direction.name, 10)))
  for index, group in Group.all { star.lanes[index].accepts = [group] }
  hall = sample_hall()
  Description {
    junctions: hall.junctions + star.junctions,
    lanes: hall.lanes + star.lanes,
    corridors: hall.corridors + star.corridors,
  }
}

test "a stranger can't read or describe the hall" {
  with_server(() => {
    for stranger in [anonymous(), bearer("eve", "a-token-that-nobody-issued")] {
      expect stranger.get("/hall").status() == 401
      expect stranger.put("/hall", json.encode(sample_hall())).status() == 401
    }
  })
}

test "a counter can report its own lane's queue, and do nothing else" {
  with_server(() => {
    _ = describe(sample_hall())
    counter = issue_key("/lanes/red")
    expect report(counter, "red", 4).status() == 204
    expect listed_count("red") == 4

    expect report(counter, "green-1", 4).status() == 403
    expect counter.put("/lanes/red/open", `{"is_open":true}`).status() == 403
    expect counter.post("/lanes/red/key", "").status() == 403
    expect counter.put("/hall", json.encode(sample_hall())).status() == 403
  })
}

test "only a sign itself can poll and confirm" {
  with_server(() => {
    _ = describe(sample_hall())
    west = issue_key("/signs/west")
    for other in [supervisor(), issue_key("/signs/east"), issue_key("/lanes/red")] {
      expect poll(other, "west").status() == 403
      expect confirm(other, "west", 0).status() == 403
    }

    expect west.get("/signs").status() == 403
    expect west.delete("/signs/west").status() == 403
    expect west.post("/signs/east/key", "").status() == 403
    expect report(west, "red", 1).status() == 403
  })
}

test "only a supervisor winds a lane down, and only one that exists" {
  with_server(() => {
    hall = open_hall(two_wings())
    is_closing = each(true, false)
    for device in [hall.counters["one"], hall.signs["west"]] {
      expect put_closing(device, "one", is_closing).status() == 403
    }

    expect put_closing(anonymous(), "one", is_closing).status() == 401
    expect put_closing(supervisor(), each("three", "west"), is_closing).status() == 404
    expect supervisor().put("/lanes/one/closing", `{}`).status() == 400
    expect status_of("one") == "open"
  })
}

test "a device is refused by every route but its own" {
  set_time_limit(5m)
  access_test.run(
    with_server,
    name => {
      var customer = set_up_people(name)
      _ = describe(hall_with_star())  // so that the test has a sample of each direction and group
      (sign, counter) = (copy customer.people[1], copy customer.people[3])
      customer.refused = [
        (sign, "/* except /signs/:name/poll /signs/:name/confirm"),
        (counter, "/* except /lanes/:name/queue"),
      ]

      customer
    },
    [:shared("/*")],
  )
}

test "no sequence of requests breaks a rule, panics or gets a 500" (seed: request_search.Seed) {
  request_search.run(with_server, seed, set_up_people)
}

test "a counter's key ends when it's replaced, or when its lane is removed" {
  with_server(() => {
    _ = describe(sample_hall())
    first = issue_key("/lanes/red")
    second = issue_key("/lanes/red")
    restart()
    expect report(first, "red", 1).status() == 401
    expect report(second, "red", 1).status() == 204

    _ = describe(Description { junctions: [], lanes: [], corridors: [] })
    expect supervisor().post("/lanes/red/key", "").status() == 404
    _ = describe(sample_hall())
    expect report(second, "red", 1).status() == 401
  })
}

test "a removed sign's key stops working" {
  with_server(() => {
    _ = describe(sample_hall())
    west = issue_key("/signs/west")
    expect supervisor().delete("/signs/west").status() == 204
    expect supervisor().delete("/signs/west").status() == 404
    expect poll(west, "west").status() == 401
    expect supervisor().post("/signs/red/key", "").status() == 404
  })
}

test "a confirmation that races its key's replacement is refused, unless it's saved first" {
  with_server(() => {
    hall = open_hall()
    version = hall.poll("west").int_at("version")
    (confirmed, seen) = simulate(
      only: [],
      () => tasks.all(
        () => confirm(hall.signs["west"], "west", version),
        () => {
          _ = issue_key("/signs/west")
          listed_sign("west", "pending")
        },
      ),
    )

    is_pending = seen != "null"
    expect confirmed.status() == if is_pending { 401 } else { 204 }
    expect listed_sign("west", "pending") == seen
  })
}

test "a key is shown once, and neither it nor a supervisor's token is stored or logged" {
  with_server(() => {
    since = checkpoint()
    _ = describe(sample_hall())
    repeating = supervisor().with_header("idempotency-key", "1")
    key = repeating.post("/signs/west/key", "").text_at("key")
    west = bearer("west", key)
    expect poll(west, "west").status() == 200
    expect poll(west, "east").status() == 403

    repeat = repeating.post("/signs/west/key", "")
    expect repeat.status() == 409 and not repeat.contains(key)
    for secret in [key, supervisor_token] {
      expect count_writes_containing(secret) == 0 and not since.was_logged(secret)
    }
  })
}

test "no reply to another device or a stranger depends on a counter's key" {
  set_time_limit(5m)
  two_worlds.run(with_server, worlds => {
    hall = open_hall()
    hall.light_up()
    counter = hall.counters["green-1"]
    outsiders = [hall.signs["west"], hall.counters["red"], anonymous()]
    _ = worlds.secretly(
      owner: counter,
      outsiders: outsiders,
      () => supervisor().post("/lanes/green-1/key", ""),
    )

    // Only the counter can tell, since its old key has stopped working.
    _ = report(counter, "red", 1)
    for outsider in outsiders {
      _ = report(outsider, "green-1", 1)
      _ = outsider.delete("/signs/east")
    }
  })
}
