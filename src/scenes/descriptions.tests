// Describing the hall: what's refused, and what a new description keeps.
import json
import tasks
import server/scenarios
import ../layout { Description, Group }
import ../main { with_server }
import ../sample { lift_hall, sample_hall, two_wings }
import ./helpers {
  describe, issue_key, listed_hall, listed_lane, open_hall, report, restart, set_open, settled_hall,
  status_of, supervisor,
}

with scenarios

// The hall with two wings, as JSON that has had one piece replaced.
fn edited_wings(piece: Str, replacement: Str) -> Text {
  (head, some(tail)) = json.encode(two_wings()).cut_text(piece) else panic("the piece isn't there")
  "{head}{replacement}{tail}"
}

// Expects a description to be accepted with a field at its limit, and refused with one more.
fn expect_limit(field: Str, limit: Int, body_with: fn(Int) -> Text) {
  refusal = supervisor().put("/hall", body_with(limit + 1))
  expect refusal.status() == 400 and refusal.text_at("field") == field
  expect supervisor().put("/hall", body_with(limit)).status() == 204
}

test "the hall's description outlasts a crash" {
  with_server(() => {
    expect supervisor().get("/hall").int_at("junctions.size") == 0
    expect describe(sample_hall()).status() == 204
    restart()
    expect listed_hall() == sample_hall()
  })
}

test "lanes and signs are listed in the description's order" {
  with_server(() => {
    description = sample_hall()
    _ = describe(description)
    for junction in reverse description.junctions { _ = issue_key("/signs/{junction}") }
    (lanes, signs) = (supervisor().get("/lanes"), supervisor().get("/signs"))
    for index, lane in description.lanes { expect lanes.text_at("lanes.{index}.name") == lane.name }
    for index, junction in description.junctions {
      expect signs.text_at("signs.{index}.junction") == junction
    }
  })
}

test "a bad description is refused, and the field is named" {
  with_server(() => {
    good = json.encode(sample_hall())
    for (old_text, new_text, field) in [
      (`,"has_stairs":true`, "", "corridors[1].has_stairs"),
      (`"meters":20`, `"meters":0`, "corridors[0].meters"),
      (`"to":"green-2"`, `"to":"green-3"`, "corridors[5].to"),
      (`["entry"`, `["Entry Hall"`, "junctions[0]"),
    ] {
      reply = supervisor().put("/hall", good.replace(old_text, new_text))
      expect reply.status() == 400 and reply.text_at("field") == field
    }

    expect supervisor().get("/hall").int_at("junctions.size") == 0
  })
}

test "a description can reach each limit, but not pass it" {
  with_server(() => {
    _ = settled_hall(two_wings(), [("two", 3)])
    expect_limit("corridors[0].meters", 10_000, meters => {
      edited_wings(`"meters":30`, `"meters":` + "{meters}")
    })

    expect_limit("lanes[0].seconds_per_passenger", 3_600, seconds => {
      edited_wings(`"seconds_per_passenger":20`, `"seconds_per_passenger":` + "{seconds}")
    })

    expect_limit("lanes[2].name", 40, letters => {
      lane = `{"accepts":["goods"],"name":` + json.quote("a".repeat(letters)) + `}`
      edited_wings(`],"corridors"`, ",{lane}" + `],"corridors"`)
    })

    expect_limit("junctions", 200, count => {
      more = List.filled_by(count - 3, index => json.quote("j{index}") + ",")
      edited_wings(`"junctions":[`, `"junctions":[` + more.join(""))
    })
  })
}

test "a lane takes only the groups that it lists, even if that leaves one with no arrow" {
  with_server(() => {
    var description = two_wings()
    description.lanes[0].accepts = [:no_goods, :no_goods_step_free]
    description.lanes[1].accepts = [:goods]
    hall = settled_hall(description, [("two", 3)])
    expect Group.all.map(group => hall.refresh_all(group))
      == ["left ahead back", "left ahead back", "right back ahead", "null null null"]
  })
}

test "a corridor can't have stairs one way and none on the way back, under one name" {
  with_server(() => {
    expect settled_hall(lift_hall()).refresh("entry") == "left"
    var description = lift_hall()
    description.corridors[1].has_stairs = true
    refusal = describe(description)
    expect refusal.status() == 400 and refusal.text_at("field") == "corridors[1].has_stairs"
    expect listed_hall() == lift_hall()

    description.corridors[1].name = "steps"
    expect describe(description).status() == 204
  })
}

test "a new description keeps what's known of the names that stay, and of closed corridors" {
  with_server(() => {
    _ = describe(sample_hall())
    set_open("/lanes/red", true)
    set_open("/corridors/stairs", false)
    _ = report(supervisor(), "red", 2)

    _ = describe(sample_hall())
    expect status_of("red") == "open"
    expect supervisor().get("/corridors").json_at("corridors.1")
      == `{"name":"stairs","is_open":false}`

    _ = describe(Description { junctions: [], lanes: [], corridors: [] })
    _ = describe(sample_hall())
    expect status_of("red") == "closed"
    expect listed_lane("red", "passengers") == "null"
    expect supervisor().get("/corridors").json_at("corridors.1")
      == `{"name":"stairs","is_open":false}`
  })
}

test "a description that leaves out a sign's junction is refused until the sign is taken down" {
  with_server(() => {
    _ = describe(sample_hall())
    _ = issue_key("/signs/west")
    nothing = Description { junctions: [], lanes: [], corridors: [] }
    refusal = describe(nothing)
    expect refusal.status() == 409 and refusal.json_at("signs") == `["west"]`
    _ = supervisor().delete("/signs/west")
    expect describe(nothing).status() == 204
  })
}

test "a lane can stop taking goods once it has closed and the signs have moved off it" {
  with_server(() => {
    hall = settled_hall()
    var description = sample_hall()
    description.lanes[2].accepts = [:no_goods]
    expect describe(description).json_at("signs") == `["east","entry"]`

    set_open("/lanes/red", false)
    expect hall.refresh("east", :goods) == "null"
    _ = hall.poll("entry")
    expect describe(description).json_at("signs") == `["entry"]`
    expect hall.refresh("entry", :goods) == "null"
    expect describe(description).status() == 204
  })
}

test "an arrow and a description that contradict each other are never both accepted" {
  with_server(() => {
    hall = open_hall()
    var description = sample_hall()
    description.corridors[2].has_stairs = true
    (sent, described) =
      simulate(only: [], () => tasks.all(() => hall.poll("west"), () => describe(description)))
    is_sent_that_way = sent.json_at("arrows.no_goods_step_free") == `"left"`
    expect described.status() == if is_sent_that_way { 409 } else { 204 }
  })
}
