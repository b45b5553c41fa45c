// How signs poll and confirm, and what happens when one goes silent.
import server/scenarios { power_loss, start, wait }
import ../main { with_server }
import ../sample { corridor, sample_hall }
import ./helpers {
  confirm, describe, is_listed_as_responding, issue_key, listed_sign, open_hall, points, poll,
  set_open, settled_hall, supervisor,
}

with scenarios

test "a new sign is blank, and is responding for as long as it polls" {
  with_server(() => {
    _ = describe(sample_hall())
    west = issue_key("/signs/west")
    expect supervisor().get("/signs").json_at("junctions_without_signs") == `["entry","east"]`
    expect not is_listed_as_responding("west")

    reply = poll(west, "west")
    expect reply.int_at("version") == 0 and reply.json_at("needs_confirming") == "false"
    expect reply.json_at("arrows")
      == `{"no_goods":null,"no_goods_step_free":null,"goods":null,"goods_step_free":null}`
    expect is_listed_as_responding("west")
    expect confirm(west, "west", 0).status() == 204
    expect confirm(west, "west", 1).text_at("error") == "wrong_version"

    wait(31s)
    expect not is_listed_as_responding("west")
  })
}

test "signs light up from the lanes backward, each with an arrow for every group" {
  with_server(() => {
    hall = open_hall()
    expect hall.refresh("entry") == "null"
    sent = hall.poll("west")
    expect sent.text_at("arrows.no_goods") == "left" and sent.json_at("needs_confirming") == "true"
    expect hall.refresh("entry") == "null"
    expect hall.refresh("west") == "left"
    expect hall.refresh("entry") == "ahead"

    for junction in ["east", "west"] { _ = hall.refresh(junction) }
    expect hall.poll("entry").json_at("arrows")
      == `{"no_goods":"ahead","no_goods_step_free":"ahead","goods":"right","goods_step_free":"ahead"}`
  })
}

test "a poll that reuses an idempotency key never gets old arrows" {
  with_server(() => {
    var hall = settled_hall()
    hall.signs["west"] = hall.signs["west"].with_header("idempotency-key", "1")
    expect hall.refresh("west") == "left"
    set_open("/lanes/green-1", false)
    expect hall.refresh("west") == "ahead"
  })
}

// Otherwise signs that confirm after every poll would use up the reserve.
test "a poll or a confirmation that changes no arrow writes nothing" {
  with_server(() => {
    hall = settled_hall()
    for junction in ["west", "entry"] { _ = hall.refresh(junction) }
    scenarios.set_disk_fault(:full, optional: true)
    expect hall.refresh("west") == "left"
  })
}

test "a pending arrow stays until it's confirmed, through new plans, a new key and a crash" {
  with_server(() => {
    var hall = settled_hall()
    hall.count("green-1", 10)
    sent = hall.poll("west")
    expect sent.text_at("arrows.no_goods") == "ahead"

    hall.count("green-1", 0)
    hall.count("green-2", 20)
    hall.signs["west"] = issue_key("/signs/west")
    power_loss()
    start([])
    wait(1m)
    expect hall.refresh("east") == "left"
    expect hall.poll("west").body == sent.body
  })
}

test "whatever fails, an arrow that reached a sign is remembered" {
  set_time_limit(120s)
  with_server(() => {
    hall = open_hall()
    hall.light_up()
    hall.count("green-1", 10)
    sent = simulate(() => hall.poll("west"))

    hall.count("green-1", 0)
    set_open("/lanes/green-2", false)
    if points(sent, "ahead") {
      expect hall.refresh("east") == "null"
      expect hall.poll("west").body == sent.body
    }

    for junction in ["west", "east", "west", "east"] { _ = hall.refresh(junction) }
    expect hall.refresh("west") == "left" and hall.refresh("east") == "back"
  })
}

test "staff see both arrows of a silent sign that may still point at a closed lane" {
  with_server(() => {
    hall = settled_hall()
    set_open("/lanes/green-1", false)
    _ = hall.poll("west")
    wait(31s)
    expect not is_listed_as_responding("west")
    expect listed_sign("west", "confirmed.no_goods") == `"left"`
    expect listed_sign("west", "pending.no_goods") == `"ahead"`
    expect listed_sign("east", "pending") == "null"
  })
}

test "when a sign goes silent, the others use it while it's right and avoid it once it's not" {
  with_server(() => {
    hall = settled_hall()
    var description = sample_hall()
    description.corridors.push(corridor("entry", :ahead_right, "east", 200))
    expect describe(description).status() == 204

    wait(1m)
    expect hall.refresh("east") == "left" and hall.refresh("entry") == "ahead"
    set_open("/lanes/green-1", false)
    expect hall.refresh("entry") == "ahead_right"

    expect hall.refresh("west") == "ahead"
    expect hall.refresh("entry") == "ahead"
  })
}
