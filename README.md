# Customs hall direction signs

An HTTP service that points a hall's electronic arrows toward suitable open lanes. Each sign has an
arrow for each of four groups: `no_goods`, `no_goods_step_free`, `goods` and `goods_step_free`. A
group is sent the quickest way, counting the walk and the queue. Signs change from the lanes
backward, and routes work around a sign that has stopped responding. NOTES.md has the finer rules
and the open questions.

When a sign drops an arrow, people are taken to be still following it for its corridor's walking
time plus 30 seconds. Meanwhile, a sign whose new arrow would bring them back to a junction keeps
the one that it has. That's all the service knows of where people are, so **closures, failed signs,
slow walkers and long loops can still turn someone back.** A sign that has no arrow, or whose arrow
no longer surely leads to an open lane, doesn't wait.

A sign that has a sure way also keeps it for as long as the new one is slower, going by what the
later signs may really be showing.

## Running it

    stet build
    TOKEN=$(openssl rand -hex 16)
    SUPERVISOR_TOKENS=sam:$TOKEN tmp/main &

`SUPERVISOR_TOKENS` is a list of `name:token` pairs, with commas between them. The service listens
on `HOST` and `PORT` (127.0.0.1 and 8080), and keeps its data in the folder `DATA` (data). If it's
called by a host name, list that in `HOSTS`.

Describe a hall, open a lane, put up a sign, and then act as that sign:

    call() { curl -s -H "Authorization: Bearer $1" -X "$2" "127.0.0.1:8080$3" --json "${4-}"; }

    call $TOKEN PUT /hall '{
      "junctions": ["entry"],
      "lanes": [{"name": "red", "accepts": ["goods", "goods_step_free"]}],
      "corridors": [{"name": "steps", "from": "entry", "direction": "left", "to": "red",
                     "meters": 15, "has_stairs": true}]}'
    call $TOKEN PUT /lanes/red/open '{"is_open": true}'
    KEY=$(call $TOKEN POST /signs/entry/key | cut -d '"' -f 4)

    call $KEY POST /signs/entry/poll
    call $KEY POST /signs/entry/confirm '{"version": 1}'

The poll's reply has no arrow for `goods_step_free`, because of the steps:

    {"version":1,"arrows":{"no_goods":null,"no_goods_step_free":null,"goods":"left","goods_step_free":null},"needs_confirming":true}

## Routes

| Route | Caller | What it does |
|-|-|-|
| `PUT /hall`, `GET /hall` | supervisor | Replaces or shows the description. A 409 lists the `signs` whose arrows it would make wrong |
| `PUT /lanes/NAME/open` | supervisor | Opens or closes a lane, with `{"is_open": true}` |
| `PUT /corridors/NAME/open` | supervisor | The same for every corridor of that name, as when a lift breaks |
| `PUT /lanes/NAME/closing` | supervisor | Starts a wind-down with `{"is_closing": true}`, or calls it off. Starting one for a closed lane gets 409 `lane_is_closed` |
| `POST /lanes/NAME/key` | supervisor | Issues a key for the lane's counter, in place of its last |
| `POST /signs/JUNCTION/key` | supervisor | The same for a sign. The first key puts the sign up |
| `DELETE /signs/JUNCTION` | supervisor | Takes a sign down, and forgets its arrows. **Switch it off first.** It gets 409 `sign_is_on` if the sign may have polled in the last 30 seconds |
| `GET /lanes`, `/corridors`, `/signs` | supervisor | Shows what's open or closing, the queues, and each sign's arrows and whether it's responding |
| `PUT /lanes/NAME/queue` | its counter, or a supervisor | Reports `{"passengers": 12}`. Send it at least once a minute |
| `POST /signs/JUNCTION/poll` | that sign | Returns the arrows to show |
| `POST /signs/JUNCTION/confirm` | that sign | Says which version it shows. An outdated or unknown one gets 409 |
| `GET /healthz` | anyone | Says whether the service is up. It says so even while the disk is full or failing |

A corridor runs one way, so list it twice if it's walked both ways. If the two listings have one
name, they have to agree about stairs, or the later one's `has_stairs` gets 400. So stairs up and a
ramp down take two names.

A closed name stays closed until a supervisor opens it, through any number of descriptions. While
it's left out, it's missing from `GET /corridors`, and opening or closing it gets 404. A closed
corridor also stays closed when it's renamed. Its old name is forgotten if that description keeps
all of its listings under other names. But **a corridor whose name changes together with its
direction or end, or while it's left out, is new and open.**

A corridor's `direction` is the arrow that points along it: `ahead`, `back`, `left`, `right`,
`ahead_left`, `ahead_right`, `back_left` or `back_right`. A lane may have `seconds_per_passenger`,
which is 20 by default. A hall can have 200 junctions, 200 lanes and 1,000 corridors, and a poll
then takes 2 to 5 ms. One that has to look past a ring of 199 waiting signs takes about 0.1 s.
`GET /lanes` takes about 15 ms if all 200 lanes are closing, and a count of 0 about 5 ms if it has
to plan the routes.

## Keeping a lane for those who need it

A lane may list some of the groups that it accepts as those that it's only a fallback for:

    {"name": "red", "accepts": ["no_goods", "no_goods_step_free", "goods", "goods_step_free"],
     "fallback_for": ["no_goods", "no_goods_step_free"]}

Once any waiting is over, a responding sign sends those groups there only if it has no sure way to a
lane in normal service for them, however long that one's walk or queue is. A closing lane isn't in
normal service, and comes after a fallback that isn't closing. The lane's other groups, and its
`wait_seconds`, aren't affected.

The list is empty by default, and `GET /hall` gives it for every lane. An entry that the lane
doesn't accept gets 400. Changing the list never gets a 409: signs move off the lane, or back to it,
as they would for a change in the queues.

## Winding a lane down

A closing lane is still open, but it's a last resort. Signs move off it as they would for a long
queue, with the same waiting, and a group that has no other way is still sent there. Opening or
closing the lane by `PUT /lanes/NAME/open` ends its wind-down.

A junction *holds* the lane while its sign has a confirmed or pending arrow straight into it, or
while people are still following one that it dropped. It also holds it while its sign is responding
and its quickest route, for some group, goes straight into it, even if it hasn't been sent that
arrow yet. The lane closes by itself when a count of 0 arrives and no junction holds it.
`GET /lanes` gives each lane's `is_closing` and, if it is, what it's `held_by`, as in
`[{"junction": "west", "reason": "turning"}]`. The reason is the first that fits:

| Reason | Meaning |
|-|-|
| `walkers` | Only a dropped arrow holds it, even if its sign or junction has gone |
| `silent` | The sign isn't responding |
| `no_other_way` | Some group's quickest route goes straight into the lane. Or for a group that the sign may be pointing into the lane, it still ends at a closing one |
| `turning` | Anything else |

The service doesn't know where passengers come in, so **a sign at a dead end holds its lane even
when nobody is being sent there.** Close that lane by hand.

## What a sign has to do

The rules hold for the real arrows only if every sign does this:
- It starts blank, and polls every few seconds.
- It shows a reply's arrows, unless it's already showing a higher version. A null is no arrow.
- If the reply has `needs_confirming`, it confirms that version once it's showing it.

**A sign that has lost its connection can't be told from one that's off.** Nor can one that's
polling with an old key. So see that a sign is off before taking it down, even though the service
would let you.

For 30 seconds after the service starts, taking down a sign that was already up gets 409
`sign_is_on`, since it may have polled just before. It's still silent until it polls. During a
stall, as when the disk hangs, and for 30 seconds afterward, taking down any sign gets that 409 or a
503.

After restoring the data from a backup, switch every sign off before starting the service, since
the signs may be showing arrows that the backup doesn't know of.

## What's proved

The proofs trust the store library and the clock. They're about the stored arrows, so they reach the
real ones only if the signs behave as above. They don't rule out a request that panics or runs out
of time or memory.

A sign's *confirmed* arrows are those that it last said it shows, and its *pending* ones have been
sent to it since. It has a *sure way* if people who follow it reach an open lane, whichever of those
each sign shows. A dropped arrow is *still followed* while people may be walking along it. The
*plan* is where the responding signs should point once any waiting is over.

**Of every change to the stored data,** whichever route makes it (src/state_rules.stet):
- No mix of confirmed and pending arrows forms a loop for any group.
- No confirmed or pending arrow points a step-free group at stairs, or any group into a lane that
  doesn't accept it, going by the description that was last accepted. Signs stand only at junctions.
- A sign starts blank. While it's up, its confirmed arrows are only replaced by its pending ones,
  which is just when its version goes up. Its pending ones are never withdrawn or replaced. It isn't
  proved that only `DELETE` takes a sign down, which forgets them all.
- A sign isn't taken down until the date or the steady clock has moved over 30 seconds from its last
  stored poll, and that poll isn't forgotten sooner, except by a restart.
- A new description leaves closed each listing that has the junction, direction and end of a closed
  one, whatever it's now called. It also leaves each closed name closed, listed or not, unless it
  drops that name and keeps all of its listings under others.
- When arrows become pending, none points into a closed lane or corridor. One may close afterward,
  and the sign is still sent those arrows until it confirms them.
- A new arrow points only where every later sign, by both its confirmed and its pending arrow, leads
  on by an open way, and never back to this sign.
- If a sign has a sure way, its new arrow closes no loop of any length with its group's confirmed,
  pending and still-followed arrows. Nor is it slower than the present one. Both are compared as in
  the plan, but by the slower of each later sign's confirmed and pending arrows.
- When a sign confirms that it has dropped an arrow, that's still followed for its walking time plus
  30 seconds. No other arrow is, not even those of a sign that's taken down. The time is never cut
  short, unless the clock is set far back.
- A poll, a count and a pending arrow are stored with the time of their change.
- A lane that's closing is open.
- A count never closes a lane that's some group's only sure way from a responding sign. Each such
  sign that could have a sure way has a planned one that ends elsewhere (src/last_resort.stet).

**Of a poll:**
- A successful reply has the caller's own stored arrows and their version, and says whether they
  need confirming.
- It goes by the stored openings, wind-downs, counts and polls, with the times for silence and stale
  counts that NOTES.md gives. From one poll to the next, the wait for a confirmation is timed by the
  steady clock, whatever the date says.
- A sign with nothing pending gets its planned arrow exactly when that's due. Until then it keeps
  its present arrow, if that's open. If it has no planned arrow, it's blanked.
- For a sign with no sure way, the planned arrow is due as soon as that way is sure. For any other,
  the arrow must also close no loop and be no slower, and the later signs must have taken theirs,
  apart from any whose own would close a loop or be slower.

**Of the plan.** That the signs do come to show it is only tested.
- Every responding sign that could have a sure way has an arrow, even if its only ways end at
  fallback or closing lanes.
- That arrow is for its quickest way, counting the walk and the queue, except that a group's
  fallback counts as slower than any lane in normal service, and a closing lane as slower still. A
  silent sign is timed by its slower arrow. Ties go clockwise from `ahead`.
- Nobody is led to a closing lane from a junction that could have a sure way to lanes that aren't
  closing, whichever arrows the silent signs show (src/last_resort.stet).
- Nor is a group led to its fallback from a junction that could have a sure way to lanes in normal
  service for it.
- The signs never all wait for each other. Once nobody in a group is following a dropped arrow, if
  any signs have yet to take their planned arrows, at least one of them has nothing to wait for.

The rest is proved of the functions that the routes call. That each route does call its function,
and replies with the outcome, is only tested.

**Of a confirmation:** it's accepted only for the sign's confirmed or pending version, and ends the
pending arrows just if it names theirs. No other route calls the function that confirms.

**Of a description:**
- It isn't accepted if two listings of one name join two junctions in opposite directions, and
  disagree about stairs. Which field is named, and that nothing else is refused for it, are tested.
- It isn't accepted if a lane is a fallback for a group that it doesn't accept. Which field is named
  is tested.
- Once it's accepted, a corridor that it lists is closed just if its name or one of its listings was
  before. A closed name that it leaves out is forgotten just if it's renamed.
- A lane that it still lists stays open, closing or closed, as it was.

**Of a count:**
- While a lane's count is fresh, the plan ignores a report that's less than a minute's wait from the
  length that it's going by, and follows any other. That the report is then stored is only tested.
- The wait that the plan goes by is less than a minute from that of the stored count, if that's
  fresh, even if the lane's pace has since been changed.
- A report closes its lane exactly when the lane is closing, the reported count is 0 and no junction
  holds it. Apart from that and the lane's count, it changes nothing.

**Of starting or calling off a wind-down:** it changes nothing but which lanes are closing. So a
sign that has a sure way still has one, and is given no arrow that closes a loop. That the named
lane is the one that changes is only tested.

## What's only tested or checked

- Checked on every change, and tested: only a supervisor changes the hall or a key, only its counter
  or a supervisor changes a lane's count, and only a sign itself polls or changes its arrows. A test
  also tries every other route as a sign and as a counter. The one exception is that a counter
  closes its own closing lane, by a count of 0 while no arrow holds it.
- Tested against a plain model, in random halls with lost and late messages: the signs do settle on
  the quickest sure routes, whichever of them are silent, and a description is refused only if it
  would make an arrow wrong or disagrees about stairs. The model keeps its own record of counts,
  polls, closures and walkers.
- Tested against the same model: a wind-down blanks no sign, the settled signs avoid closing lanes
  where they can, a count takes away no sure way, and `held_by` has the right junctions and reasons.
- Tested against it too: a change of fallback groups is never refused and blanks no sign, and the
  settled signs send a group to its fallback when that's its only way, but not if it has one to a
  lane in normal service.
- Tested through random polls, restarts, stalls and steps of the clock: a sign that has polled in
  the last 30 seconds isn't taken down, and any other can be, once 30 seconds have passed since a
  start or a stall. The proofs only reach the polls that are stored.
- Tested through random steps of the clock: a sign that has just polled is listed as responding
  unless it's late in confirming.
- Tested with flights of 300 in a hall with two wings: nobody passes a junction twice.
- Tested: a key is shown once, and no key or token is stored or logged. No reply to another device
  or a stranger depends on a counter's key. The compiler checks that keys are only looked up to tell
  who's calling.
- Tested: signing in, that the supervisor's routes store what they're told, what the `GET` routes
  show, the JSON that's read and sent, that arrows outlast races, crashes and disk faults, that a
  wait and a wind-down outlast a crash, that signs follow a closure on a full disk, and that a poll
  that can't be stored still keeps its sign from being taken down.
