# Customs hall direction signs

An HTTP service that points a hall's electronic arrows toward suitable open lanes. Each sign has an
arrow for each of four groups: `no_goods`, `no_goods_step_free`, `goods` and `goods_step_free`. A
group is sent the quickest way, counting the walk and the queue. Signs change from the lanes
backward, and routes work around a sign that has stopped responding. NOTES.md has the finer rules
and the open questions.

When a sign drops an arrow, people are taken to be still following it for its corridor's walking
time plus 30 seconds. Meanwhile, a sign whose new arrow would bring them back to a junction keeps
the one that it has. That's all the service knows of where people are, so **closures, failed signs,
slow walkers and long loops can still turn someone back.** A sign that has no arrow, or whose arrow
no longer surely leads to an open lane, doesn't wait.

## Running it

    stet build
    TOKEN=$(openssl rand -hex 16)
    SUPERVISOR_TOKENS=sam:$TOKEN tmp/main &

`SUPERVISOR_TOKENS` is a list of `name:token` pairs, with commas between them. The service listens
on `HOST` and `PORT` (127.0.0.1 and 8080), and keeps its data in the folder `DATA` (data). If it's
called by a host name, list that in `HOSTS`.

Describe a hall, open a lane, put up a sign, and then act as that sign:

    call() { curl -s -H "Authorization: Bearer $1" -X "$2" "127.0.0.1:8080$3" --json "${4-}"; }

    call $TOKEN PUT /hall '{
      "junctions": ["entry"],
      "lanes": [{"name": "red", "accepts": ["goods", "goods_step_free"]}],
      "corridors": [{"name": "steps", "from": "entry", "direction": "left", "to": "red",
                     "meters": 15, "has_stairs": true}]}'
    call $TOKEN PUT /lanes/red/open '{"is_open": true}'
    KEY=$(call $TOKEN POST /signs/entry/key | cut -d '"' -f 4)

    call $KEY POST /signs/entry/poll
    call $KEY POST /signs/entry/confirm '{"version": 1}'

The poll's reply has no arrow for `goods_step_free`, because of the steps:

    {"version":1,"arrows":{"no_goods":null,"no_goods_step_free":null,"goods":"left","goods_step_free":null},"needs_confirming":true}

## Routes

| Route | Caller | What it does |
|-|-|-|
| `PUT /hall`, `GET /hall` | supervisor | Replaces or shows the description. A 409 lists the `signs` whose arrows it would make wrong |
| `PUT /lanes/NAME/open` | supervisor | Opens or closes a lane, with `{"is_open": true}` |
| `PUT /corridors/NAME/open` | supervisor | The same for every corridor of that name, as when a lift breaks |
| `POST /lanes/NAME/key` | supervisor | Issues a key for the lane's counter, in place of its last |
| `POST /signs/JUNCTION/key` | supervisor | The same for a sign. The first key puts the sign up |
| `DELETE /signs/JUNCTION` | supervisor | Takes a sign down. **Switch it off first,** since its arrows are forgotten |
| `GET /lanes`, `/corridors`, `/signs` | supervisor | Shows what's open, the queues, and each sign's arrows and whether it's responding |
| `PUT /lanes/NAME/queue` | its counter, or a supervisor | Reports `{"passengers": 12}`. Send it at least once a minute |
| `POST /signs/JUNCTION/poll` | that sign | Returns the arrows to show |
| `POST /signs/JUNCTION/confirm` | that sign | Says which version it shows. An outdated or unknown one gets 409 |
| `GET /healthz` | anyone | Says whether the service is ready |

A corridor runs one way, so list it twice if it's walked both ways. Its `direction` is the arrow
that points along it: `ahead`, `back`, `left`, `right`, `ahead_left`, `ahead_right`, `back_left` or
`back_right`. A lane may have `seconds_per_passenger`, which is 20 by default. A hall can have 200
junctions, 200 lanes and 1,000 corridors, and a poll then takes about 3 ms. One that has to look
past a ring of 199 waiting signs takes about 0.1 s.

## What a sign has to do

The rules hold for the real arrows only if every sign does this:
- It starts blank, and polls every few seconds.
- It shows a reply's arrows, unless it's already showing a higher version. A null is no arrow.
- If the reply has `needs_confirming`, it confirms that version once it's showing it.

After restoring the data from a backup, switch every sign off before starting the service, since
the signs may be showing arrows that the backup doesn't know of.

## What's proved

These hold for the stored arrows after any sequence of requests. They trust the store library.
- No mix of confirmed and pending arrows forms a loop for any group.
- No confirmed or pending arrow points a step-free group at stairs, or any group into a lane that
  doesn't accept it, going by the description that was last accepted.
- While a sign is up, its confirmed arrows are only replaced by its pending ones, and its pending
  ones are never withdrawn or replaced.

It's also proved of the arrows that are chosen for a sign, given which lanes and corridors are open
and which dropped arrows are stored:
- None points into a closed lane or corridor.
- A new one points only where every later sign, by both its confirmed and its pending arrow, leads
  on by an open way, and never back to this sign.
- If the sign surely leads to an open lane, its new arrow closes no loop of any length with its
  group's confirmed, pending and still-followed arrows.
- If it doesn't, it gets its planned arrow as soon as that one surely does.
- A sign that has a planned arrow is never blanked while its present one points along an open way.

## What's only tested or checked

- Checked on every change, and tested: only a supervisor changes the hall, and only a sign itself
  changes its arrows.
- Tested against a plain model, in random halls with lost and late messages: the signs do settle,
  on the quickest sure routes, whichever of them are silent. Each dropped arrow is stored for its
  full time, and no sign waits longer than it has to. The proofs alone would allow a plan that left
  signs blank, or a wait that never ended.
- Tested with flights of 300 in a hall with two wings: nobody passes a junction twice.
- Tested: keys and tokens, queue estimates, working out what's open and which signs are silent,
  matching a confirmation to its version, waiting for later signs to take their best arrows, the
  JSON that's read and sent, that arrows outlast races, crashes and disk faults, and that a wait
  outlasts a crash.
