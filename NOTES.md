# Notes

## Open questions
There are none.

## Rules that must always hold
1. The arrows never form a loop, whichever of its confirmed and pending arrows each sign shows.
2. A passenger who needs a step-free route is never pointed at stairs.
3. A passenger is never pointed into a lane that doesn't accept them, so goods to declare only go
   to lanes that take them.
4. An arrow that a sign may be showing is never forgotten: not for silence, a restart or a new
   description of the hall. Only the sign's confirmation, or its removal, ends it.
5. Signs change from the destination backward. A sign gets a new arrow only when the signs after it
   already lead to an open lane.
6. Once the responding signs have caught up and any waiting is over, each shows every group its best
   sure way. A silent sign doesn't hold them up, though it may itself send people a worse way. Ways
   rank first by the open lane that they end at: one in normal service, then the group's fallback,
   then one that's closing, and last a fallback that's closing. Within a rank, the quickest is best,
   counting both the walk and the queue. So a last resort is still used when there's no better way.
7. A sign that has a sure way keeps its arrow for as long as the new one would close a loop, of any
   length, with its group's confirmed, pending and still-followed arrows. It also keeps it for as
   long as the new way is strictly worse, going by the worse of each later sign's confirmed and
   pending arrows. That's so whether a queue, a wind-down or a `fallback_for` has changed, and none
   of those blanks a sign. So a change of `fallback_for` never gets a 409. A sign with no sure way
   doesn't wait: it gets its new arrow as soon as that way is sure, even if it turns people back.
8. Only a supervisor changes the hall, apart from rule 9, and only a sign itself says what it shows.
9. A lane closes by itself only if a supervisor set it closing, and only on a reported count of 0
   that arrives while no junction holds it. A junction holds it by a confirmed, pending or
   still-followed arrow straight into it, or while its sign is responding and its best way, for some
   group, goes straight into it. So a lane never closes by itself while some group's only sure way
   from a responding sign ends there. A counter can change nothing else about the hall.
10. No request takes down a sign that has polled in the last 30 seconds, whether or not it confirms,
    even if the service was restarted or stalled meanwhile.
11. No description opens a closed corridor that still has the same junction, direction and end. Nor
    does any series of them open one that still has its name.
12. A sign that has polled since the clock was last set, and in the last 30 seconds, is responding
    wherever that's shown, unless it's late in confirming.

## Other rules

### Routes
- A way's time is a second for each meter, plus the lane's queue times its seconds per passenger.
  Ties go to the first direction clockwise from `ahead`.
- A way may pass a silent sign if both of its possible arrows lead to an open lane, and is ranked
  and timed by the worse. No way passes a junction that has no sign.
- A sign with no sure way to an open lane shows no arrow.
- A sign that has just lost its way heads for its best lane, even if that turns people back and a
  closing or fallback lane wouldn't.

### Changing a sign
- A sign gets no further change until it has confirmed the last. It's sent those pending arrows
  until then, even if their lane has closed.
- A sign that has a sure way also waits for the responding signs on its new way to take their best
  arrows, apart from any that rule 7 is holding up.
- While a sign waits, it keeps its old arrow, unless that points straight into a closed lane or
  corridor. Then it shows none.
- An arrow that's dropped, even for a blank, is still followed from when the drop is confirmed. Its
  time is fixed then, and outlasts a new description or the removal of its sign or junction. If the
  arrow is dropped again, and the new time ends no sooner, that takes its place. Taking a sign down
  starts no such time.

### Silent signs, and taking one down
- A sign is silent after 30 s without a poll, or 30 s without confirming what it was sent.
- After a start, every sign is silent until it polls, and one that was already up can't be taken
  down for 30 s.
- A poll that fails, as on a full disk, keeps its sign from being taken down, though it doesn't make
  the sign count as responding. One that's refused for its key does neither.
- The service checks once a second that each core can reach the store, and a gap of over 2 s is a
  stall. During one and for 30 s after it, taking down any sign gets 409 or 503, even one that's put
  up since. A sign that has been off for 30 s can still be taken down if its next poll comes within
  a shorter gap, or while the removal is being saved.
- A new key for a sign leaves its arrows alone.

### Counts and wind-downs
- Routes ignore a change in a queue until it amounts to a minute's wait, so arrows don't flicker.
- A lane with no count from the last two minutes is taken to have a wait of ten minutes, or that of
  its last count if that's longer. Being a last resort doesn't change its `wait_seconds`.
- Opening or closing a lane by hand ends its wind-down. Starting one for a closed lane gets 409
  `lane_is_closed`.
- A count of 0 is judged by the holds as it arrives, so a route that it would itself draw to its
  lane doesn't count.
- A sign that holds a lane, but has no route left at all, is listed as `turning`.

### Descriptions
- A junction and a lane can't share a name, and a junction can't be removed while its sign is up.
- A description is refused if it would make a confirmed or pending arrow wrong. The supervisor
  closes the lane or corridor, lets the signs move off it, and sends it again.
- A new lane is closed. A lane is known by name, so renaming one makes it new, and it loses its
  count, its wind-down and its counter's key. One that's still listed keeps them all.
- `fallback_for` is empty by default, and `GET /hall` gives it for every lane. An entry that the
  lane doesn't accept gets 400.
- A corridor and a way back of the same name have to agree about stairs, or the later one's
  `has_stairs` gets 400. A hall that was stored with such a pair goes by each listing as it stands,
  until it's next described.
- After a description, a corridor's name is closed if it was closed before, or if any of its
  listings has the junction, direction and end of a closed one in the last description. Any other
  name is open.
- A closed name that's left out is missing from `GET /corridors`, and opening or closing it gets
  404. It's forgotten only if the description that drops it keeps all of its listings under other
  names.

### The clock and the disk
- Setting the clock doesn't change how long a sign has to confirm, or when it can be taken down,
  give or take a second. But after a restart only the date is known, and arrows that seem to have
  been sent in the future are timed from the sign's first poll.
- When the clock is set back by up to a minute, the service's time stands still until it has caught
  up, both for routes and for what staff are shown. So walkers, fresh counts and a sign that has
  stopped polling can last that much longer.
- A dropped arrow's time ends early if the clock jumps forward past its end, or back to more than
  that time before the drop.
- Counts, polls and confirmations ignore an `idempotency-key` header. The last count to arrive wins.
- When the disk is full, counters get 507. Supervisors' small changes, the signs' arrows and a count
  that closes its lane are still saved, in the store's reserve. The signs' share of it runs out
  first, and they then get 507 too.
