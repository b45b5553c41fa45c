// The routes that say how the lanes and corridors are now: which are open or closing, and how long
// the queues are.
import error
import json { Json }
import server/http { Request, Response, Staff }
import server/verbs { Verbs }
import ./access { Reporter }
import ./holds { Hold }
import ./queues { Passengers }
import ./state { State, database }

pub fn add_routes(edit router: http.Router<Text>) {
  router.read("GET /lanes", list_lanes)
  router.write("PUT /lanes/:name/open", set_lane_open)
  router.write("PUT /lanes/:name/closing", set_lane_closing)
  router.write("PUT /lanes/:name/queue", report_queue)
  router.write("POST /lanes/:name/key", issue_counter_key)
  router.read("GET /corridors", list_corridors)
  router.write("PUT /corridors/:name/open", set_corridor_open)
}

data LaneView {
  name: Text,
  is_open: Bool,
  passengers: Int?,
  is_count_fresh: Bool,
  wait_seconds: Int,
  is_closing: Bool,
  held_by: List<Hold>,
}

LaneView is Json { writes_null = true }

data Lanes is Json { lanes: List<LaneView> }

fn list_lanes(_: Staff<Text>, request: Request) -> Lanes {
  clock = Clock.now()
  database.read(request, state => {
    now = state.now(clock)
    holds_by_lane = holds.explain(state, now)
    lanes = state.layout().lanes.map((name, lane) => {
      count = state.counts.get(name)
      LaneView {
        name,
        is_open: state.open_lanes.has(name),
        passengers: count?.passengers,
        is_count_fresh: count is some(last) and last.is_fresh(now),
        wait_seconds: queues.wait_seconds(lane, count, now),
        is_closing: state.closing_lanes.has(name),
        held_by: holds_by_lane.get(name) else [],
      }
    })

    Lanes { lanes }
  })
}

data Opening is Json { is_open: Bool }

fn set_lane_open(caller: Staff<Text>, request: Request, name: Str, opening: Opening) -> Response {
  database.write(request, caller, (state, tx) => {
    state.set_lane_open(name, opening.is_open, tx.now)
    http.empty(204)
  })
}

data Closing is Json { is_closing: Bool }

fn set_lane_closing(
  caller: Staff<Text>,
  request: Request,
  name: Str,
  closing: Closing,
) -> Response {
  database.write(request, caller, (state, tx) => {
    state.set_lane_closing(name, closing.is_closing, tx.now)
    http.empty(204)
  })
}

data Report is Json { passengers: Passengers }

// This doesn't use `database.write`, which would drop a count that reuses an idempotency key, as a
// replaced or restarted counter's may.
fn report_queue(caller: Reporter, report: Report) {
  claim before State.report_queue(_, lane, passengers, _) {
    lane == caller.lane and passengers == report.passengers
  }

  database.change(caller.by, (state, tx) => {
    state.report_queue(caller.lane, report.passengers, tx.now)
  })
}

fn issue_counter_key(caller: Staff<Text>, request: Request, name: Str) -> Response {
  database.write(request, caller, (state, _) => {
    if not state.layout().lanes.has(name) { fail error.not_found() }
    state.keys.issue(:counter(name))
  })
}

data CorridorView { name: Text, is_open: Bool }
data Corridors is Json { corridors: List<CorridorView> }

fn list_corridors(_: Staff<Text>, request: Request) -> Corridors {
  database.read(request, state => {
    corridors = state.layout().corridor_names().map(name => {
      CorridorView { name, is_open: not state.closed_corridors.has(name) }
    })

    Corridors { corridors }
  })
}

fn set_corridor_open(
  caller: Staff<Text>,
  request: Request,
  name: Str,
  opening: Opening,
) -> Response {
  database.write(request, caller, (state, tx) => {
    state.set_corridor_open(name, opening.is_open, tx.now)
    http.empty(204)
  })
}
