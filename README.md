# Customs hall direction signs

This HTTP service points the electronic arrows in an airport customs hall toward suitable open
lanes. Supervisors describe the hall and open its lanes, a counter at each lane reports its queue,
and the sign at each junction polls for what to show. A sign has an arrow for each of four groups:
`no_goods`, `no_goods_step_free`, `goods` and `goods_step_free`.

Each group is sent the quickest way, counting the walk and the queue. Signs change from the lanes
backward, so that the arrows never form a loop, and routes work around a sign that has gone silent.
Unless its way has closed, a sign also waits while its new arrow would turn people back.
NOTES.md has the finer rules, and AGENTS.md has a map of the code.

## Running it

This starts the service, describes a hall, opens its lane, puts up a sign and acts as that sign.

    stet build
    TOKEN=$(openssl rand -hex 16)
    SUPERVISOR_TOKENS=sam:$TOKEN DATA=$(mktemp -d) tmp/main &
    curl -s -o /dev/null --retry 5 --retry-connrefused 127.0.0.1:8080/healthz

    call() { curl -s -H "Authorization: Bearer $1" -X "$2" "127.0.0.1:8080$3" --json "${4-}"; }

    call $TOKEN PUT /hall '{
      "junctions": ["entry"],
      "lanes": [{"name": "red", "accepts": ["goods", "goods_step_free"]}],
      "corridors": [{"name": "steps", "from": "entry", "direction": "left", "to": "red",
                     "meters": 15, "has_stairs": true}]}'
    call $TOKEN PUT /lanes/red/open '{"is_open": true}'
    KEY=$(call $TOKEN POST /signs/entry/key | cut -d '"' -f 4)

    call $KEY POST /signs/entry/poll
    call $KEY POST /signs/entry/confirm '{"version": 1}'
    kill $!

The poll's reply has no arrow for `goods_step_free`, because of the steps:

    {"version":1,"arrows":{"no_goods":null,"no_goods_step_free":null,"goods":"left","goods_step_free":null},"needs_confirming":true}

`SUPERVISOR_TOKENS` is a list of `name:token` pairs, with commas between them. The service listens
on `HOST` and `PORT` (127.0.0.1 and 8080), and keeps its data in the folder `DATA` (data). If it's
called by a host name, list that in `HOSTS`.

## Routes

| Route | Caller | What it does |
|-|-|-|
| `PUT /hall`, `GET /hall` | supervisor | Replaces or shows the description. A 409 lists the `signs` whose arrows it would make wrong |
| `PUT /lanes/NAME/open` | supervisor | Opens or closes a lane, with `{"is_open": true}` |
| `PUT /corridors/NAME/open` | supervisor | Does the same for every corridor of that name |
| `PUT /lanes/NAME/closing` | supervisor | Starts a wind-down with `{"is_closing": true}`, or calls it off |
| `POST /lanes/NAME/key` | supervisor | Issues a key for the lane's counter, in place of its last |
| `POST /signs/JUNCTION/key` | supervisor | Does the same for a sign. The first key puts the sign up |
| `DELETE /signs/JUNCTION` | supervisor | Takes a sign down, and forgets its arrows. **Switch it off first.** It gets 409 `sign_is_on` if the sign may have polled in the last 30 seconds |
| `GET /lanes`, `/corridors`, `/signs` | supervisor | Shows what's open or closing, the queues, and each sign's arrows and whether it's responding |
| `PUT /lanes/NAME/queue` | its counter, or a supervisor | Reports `{"passengers": 12}`. Send it at least once a minute |
| `POST /signs/JUNCTION/poll` | that sign | Returns the arrows to show |
| `POST /signs/JUNCTION/confirm` | that sign | Says which version it shows. An outdated or unknown one gets 409 |
| `GET /healthz` | anyone | Says whether the service is up |

**A corridor** runs one way, so list it twice if it's walked both ways. Its `direction` is the arrow
that points along it: `ahead`, `ahead_right`, `right`, `back_right`, `back`, `back_left`, `left` or
`ahead_left`.

**A lane** takes just the groups that it lists in `accepts`. It may give its
`seconds_per_passenger`, which is 20 by default. It may also list some of its groups in
`fallback_for`, and they're then sent there only as a last resort.

**A sign** starts blank, and polls every few seconds. It shows a reply's arrows, unless it's already
showing a higher version, and a null is no arrow. If the reply has `needs_confirming`, the sign
confirms that version once it's showing it. Until then those arrows are *pending*, and the service
assumes that the sign may be showing either them or its *confirmed* ones. A sign has a *sure way* if
people who follow it reach an open lane, whichever of the two each sign shows. Once it drops an
arrow, that's taken to be *still followed* for its corridor's walking time plus 30 seconds.

**A wind-down** empties a lane before closing it. The lane stays open as a last resort, and closes
by itself when a count of 0 arrives and no junction holds it. `GET /lanes` lists what it's
`held_by`, as in `[{"junction": "west", "reason": "turning"}]`. The reason is the first that fits:

| Reason | Meaning |
|-|-|
| `walkers` | Only a dropped arrow into the lane holds it, which is still followed |
| `silent` | The sign may be pointing into the lane, and isn't responding |
| `no_other_way` | Some group's best way goes straight into the lane, or the sign may be pointing a group into it whose best way still ends at a closing lane |
| `turning` | The sign has yet to turn away from the lane |

## Limits

A hall can have 200 junctions, 200 lanes and 1,000 corridors. A name is 1 to 40 of a-z, 0-9, `-` and
`_`. A corridor is 1 to 10,000 meters long, a passenger takes 1 to 3,600 seconds, and a count is at
most 100,000. In the largest hall, a poll or a count takes up to about 5 ms, and `GET /lanes` 15 ms.
A poll that has to look past a ring of 199 waiting signs takes about 0.1 s.

The service doesn't know where people really are.
- Closures, failed signs, slow walkers and long loops can still turn someone back.
- A jump of the clock forward can end the wait for walkers, and so can a large step back.
- A sign at a dead end holds its lane even when nobody is sent there, so close that lane by hand.
- Counts are trusted, so one stray 0 can end a wind-down. A lane whose counter has died can draw
  everyone once the other waits pass ten minutes.

It knows signs only by their polls.
- A sign that has lost its connection, or polls with an old key, can't be told from one that's off.
- A sign that's silent or hasn't confirmed can go on pointing at something closed. Nobody is
  alerted, but staff can see it in `GET /signs`.
- Taking down a dead sign blanks the signs that have no other way past it.
- A silent sign's route holds no lane, so just after a restart, a count of 0 can close the last open
  one.

It relies on what it has stored.
- A restored backup, or a store that's cut short, brings back old arrows, keys and openings. Switch
  every sign off before starting the service on one, and then check the keys and what's open.
- A closed corridor stays closed when it's renamed or left out. But one whose name changes together
  with its direction or end, or while it's left out, is new and open.
- On a full disk, counts go stale, and signs stop changing after roughly a thousand changes.
  `GET /healthz` still says that the service is up, as it does on a failing disk.

## What's proved

The proofs trust the store library and the clock. They're about the stored arrows, so they reach the
real ones only if the signs behave as above. They don't rule out a request that panics or runs out
of time or memory.

These are proved of every change to the stored data, whichever route makes it.
- No mix of confirmed and pending arrows forms a loop, points a step-free group at stairs, or points
  a group into a lane that doesn't accept it.
- While a sign is up, no arrow that it may be showing is forgotten.
- When a new arrow is first sent, its way is open and the signs after it already lead to an open
  lane.
- A sign that has a sure way is never given a worse one, or an arrow that closes a loop with those
  that may be showing or are still followed.
- A dropped arrow counts as still followed for its full time, unless the clock is set.
- A sign isn't taken down while its last stored poll is within 30 seconds by both the date and the
  steady clock.
- A new description opens no closed corridor that keeps its name, or its junction, direction and
  end.
- A count never closes a lane that's some group's only sure way from a responding sign.

These are proved of the *plan*, which is where the responding signs should point once any waiting is
over.
- Every responding sign that could have a sure way is given the quickest one, where a fallback
  counts as slower than a lane in normal service, and a closing lane as slower still.
- Nobody is led to a closing lane who could have a sure way to one that isn't closing. Nor is anyone
  led to their fallback who could have one to a lane that's neither.
- A poll returns the caller's own stored arrows. A sign with nothing pending is given its planned
  arrow as soon as it has nothing to wait for.
- The signs never all wait for each other, once nobody is following a dropped arrow.

These are proved of the functions behind the other routes. That each route calls its function, and
replies with the outcome, is only tested.
- A confirmation is accepted just if it names the sign's confirmed or pending version.
- A description is refused if a corridor disagrees about stairs with a way back of the same name, or
  if a lane is a fallback for a group that it doesn't accept.
- The wait that the plan goes by is within a minute of that of the stored count, while that's fresh.
- A count closes its lane just if it's 0, the lane is closing and no junction holds it.
- Starting or calling off a wind-down changes nothing but which lanes are closing.

`stet prove --list-claims` gives the exact claims.

## What's only tested

- Who may change the hall, a key, a count or an arrow is checked on every change as the service
  runs. Tests also try the routes as the wrong callers, and see that no key or token is stored or
  logged.
- That the signs do settle on the plan is tested against a plain model, in random halls with silent
  signs and lost or late messages. The model also checks `held_by`, which descriptions are refused,
  and that wind-downs and changes of fallback blank no sign.
- The proofs reach only the polls that are stored. Tests show that a working sign isn't taken down
  through restarts, stalls and disk faults, or listed as silent when the clock is set.
- Flights of 300 are walked through a hall with two wings, and nobody passes a junction twice.
- The JSON that's read and sent is tested, as are races, crashes and a full disk.

To check all of this, run `stet prove --thorough` and then `stet test --thorough --scripts`.
