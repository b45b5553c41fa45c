// The routes by which supervisors put up and take down signs, and signs learn what to show.
import error
import json { Json }
import server/http { Request, Response, Staff }
import server/saved_state
import server/verbs { Verbs }
import ./access { OwnSign }
import ./arrivals { Arrivals }
import ./layout { Direction, Group }
import ./presence
import ./sign { Arrows, Sign }
import ./state { State, database }

pub fn add_routes(edit router: http.Router<Text>) {
  router.read("GET /signs", list_signs)
  router.write("POST /signs/:name/key", issue_sign_key)
  router.write("DELETE /signs/:name", remove_sign)
  router.write("POST /signs/:name/poll", poll)
  router.write("POST /signs/:name/confirm", confirm)
}

// This has every group's name, with null for one that's shown no arrow.
type ArrowsView = Map<Text, Direction?>

spec fn shows(view: ArrowsView, arrows: Arrows) -> Bool {
  every group: Group {
    view.get(group.name) is some(direction) and direction == arrows.get(group)?.direction
  }
}

fn view_of(arrows: Arrows) -> ArrowsView {
  claim shows(result, arrows)

  Map.of(Group.all, group => (copy group.name, arrows.get(group)?.direction))
}

data SignView { junction: Text, is_responding: Bool, confirmed: ArrowsView, pending: ArrowsView? }

SignView is Json { writes_null = true }

data SignList is Json { signs: List<SignView>, junctions_without_signs: List<Text> }

fn list_signs(_: Staff<Text>, request: Request) -> SignList {
  clock = Clock.now()
  database.read(request, state => {
    now = state.now(clock)
    var list = SignList { signs: [], junctions_without_signs: [] }
    for junction in state.layout().junctions {
      sign = state.signs.get(junction) else {
        list.junctions_without_signs.push(junction)
        continue
      }

      list.signs.push(SignView {
        junction,
        is_responding: sign.is_responding(state.polls.get(junction), now),
        confirmed: view_of(sign.confirmed),
        pending: sign.pending.map(pending => view_of(pending.arrows)),
      })
    }

    list
  })
}

// A junction's first key puts up its sign. A later one leaves the arrows as they are.
fn issue_sign_key(caller: Staff<Text>, request: Request, name: Str) -> Response {
  database.write(request, caller, (state, _) => {
    if not state.layout().junctions.has(name) { fail error.not_found() }
    state.put_up_sign(name)
    state.keys.issue(:sign(name))
  })
}

// A sign that has lost its connection looks as if it's off, so the supervisor vouches that it is.
fn remove_sign(caller: Staff<Text>, request: Request, name: Str) -> Response {
  heard = presence.last_heard(name)
  database.write(request, caller, (state, tx) => {
    if not state.signs.has(name) { fail error.not_found() }
    state.take_down_sign(name, heard, tx.now, Clock.monotonic())
    http.empty(204)
  })
}

data Instruction is Json { version: Int, arrows: ArrowsView, needs_confirming: Bool }

// It has the sign's pending arrows and their version, or else its confirmed ones and theirs.
spec fn Instruction.is_for(self, sign: Sign) -> Bool {
  if sign.pending is some(pending) {
    @needs_confirming and @version == sign.confirmed_version + 1 and shows(@arrows, pending.arrows)
  } else {
    not @needs_confirming and @version == sign.confirmed_version and shows(@arrows, sign.confirmed)
  }
}

// Polling and confirming are safe to repeat, so they don't use `database.write`. That would answer
// a reused idempotency key with a stored reply, whose arrows may since have become unsafe.
//
// Both may use the store's reserve, since a supervisor can still close a lane when it's full.
fn poll(caller: OwnSign) -> Instruction {
  // The reply is for the caller's own sign, as a change that has been saved left it.
  claim if succeeds {
    any saved_state.Database<State>.change<Sign>(_, _) returned saved {
      result.is_for(saved)
        and any State.poll(_, junction, _, _) returned polled {
          junction == caller.junction and identical(polled, saved)
        }
    }
  }

  Arrivals.record(caller.junction, Clock.monotonic())
  sign = database.change(caller.by, (state, tx) => {
    tx.allow_when_full()
    state.poll(caller.junction, tx.now, Clock.monotonic())
  })

  Instruction {
    version: sign.latest_version(),
    arrows: view_of(sign.latest()),
    needs_confirming: sign.pending is not none,
  }
}

data Confirmation is Json { version: Int }

fn confirm(caller: OwnSign, confirmation: Confirmation) {
  claim before State.confirm(_, junction, version, _) {
    junction == caller.junction and version == confirmation.version
  }

  database.change(caller.by, (state, tx) => {
    tx.allow_when_full()
    state.confirm(caller.junction, confirmation.version, tx.now)
  })
}
