# Notes

## Open questions
There are none.

## Rules that must always hold
1. The arrows never form a loop, whichever of its confirmed and pending arrows each sign shows.
2. A passenger who needs a step-free route is never pointed at stairs.
3. A passenger is never pointed into a lane that doesn't accept them, so goods to declare only go
   to lanes that take them.
4. An arrow that a sign may be showing is never forgotten: not for silence, a restart or a new
   description of the hall. Only the sign's confirmation, or its removal, ends it.
5. Signs change from the destination backward. A sign gets a new arrow only when the signs after it
   already lead to an open lane.
6. Once the responding signs have caught up and any waiting is over, each shows every group its best
   sure way. A silent sign doesn't hold them up, though it may itself send people a worse way. Ways
   rank first by where they end: a lane in normal service for the group, then its fallback, then a
   closing lane, and last a fallback that's closing. Within a rank, the quickest is best, counting
   both the walk and the queue. So a last resort is still used when there's no better way.
7. A sign that has a sure way keeps its arrow for as long as the new one would close a loop, of any
   length, with its group's confirmed, pending and still-followed arrows. It also keeps it for as
   long as the new way is strictly worse, going by the worse of each later sign's confirmed and
   pending arrows. That's so whether a queue, a wind-down or a `fallback_for` has changed, and none
   of those blanks a sign or is refused because of one. A sign with no sure way doesn't wait: it
   gets its new arrow as soon as that way is sure, even if it turns people back.
8. Only a supervisor changes the hall, apart from rule 9, and only a sign itself says what it shows.
9. A lane closes by itself only if a supervisor set it closing, and only on a reported count of 0
   that arrives while no junction holds it. A junction holds it by a confirmed, pending or
   still-followed arrow straight into it, or while its sign is responding and its best way, for some
   group, goes straight into it. So a lane never closes by itself while some group's only sure way
   from a responding sign ends there. A counter can change nothing else about the hall.
10. No request takes down a sign that has polled in the last 30 seconds, whether or not it confirms,
    even if the service was restarted or stalled meanwhile.
11. No description opens a closed corridor that still has the same junction, direction and end. Nor
    does any series of them open one that still has its name.
12. A sign that has polled since the clock was last set, and in the last 30 seconds, is responding
    wherever that's shown, unless it's late in confirming.

## Other rules
- A sign is silent after 30 s without a poll, or 30 s without confirming what it was sent. After a
  restart, every sign is silent until it polls.
- Setting the clock doesn't change how long a sign has to confirm, or when it can be taken down,
  give or take a second. But after a restart only the date is known, and arrows that seem to have
  been sent in the future are timed from the sign's first poll.
- When the clock is set back by up to a minute, the service's time stands still until it has caught
  up, both for routes and for what staff are shown. So walkers, fresh counts and a sign that has
  stopped polling can last that much longer.
- A route may pass a silent sign if both of its possible arrows lead to an open lane, and is timed
  by the slower. No route passes a junction that has no sign.
- A silent sign may still point at a lane that has closed. Nobody is alerted, but staff see it in
  `GET /signs`.
- A sign with no sure way to an open lane shows no arrow.
- A sign that has just lost its way heads for its best lane, even if that turns people back and a
  closing or fallback lane wouldn't. If its own arrow has closed, it's blank until that way is sure.
- A description that would make a possibly shown arrow wrong is refused. The supervisor closes the
  lane or corridor, lets the signs move off it, and sends it again.
- A sign gets no further change until it has confirmed the last. It's sent those pending arrows
  until then, even if their lane has closed.
- A sign that already has a sure way also waits for the responding signs on its new route to take
  their best arrows, apart from any whose best arrow would close a loop or be slower for now.
- An arrow that's dropped for a blank is still followed too. Its time is fixed when the drop is
  confirmed, and outlasts a new description or the sign's removal. It ends early if the clock jumps
  forward past its end, or back to more than that time before the drop. If the arrow is dropped
  again, and the new time ends no sooner, that takes its place. Removing a sign starts no such time.
- While a sign waits for the signs after it, it keeps its old arrow, unless that points straight
  into a closed lane or corridor. Then it shows none.
- A route's time is a second for each meter, plus the lane's queue times its seconds per passenger.
  Ties go to the first direction clockwise from `ahead`.
- Two ways that both end at closing lanes are timed as any others are. A way past a silent sign ends
  at a closing lane if either of its possible arrows does. The same goes for fallback lanes, unless
  just one of the two ends at a closing lane, which is then the slower.
- A closing lane isn't in normal service, so a group leaves it even for their fallback. If every way
  ends at a closing lane, a fallback still comes last.
- A count of 0 is judged by the holds as it arrives, so a route that it would itself draw to its
  lane doesn't count.
- A silent sign's route holds no lane, so just after a restart, a count of 0 can close the last open
  one.
- A sign that holds a lane, but has no route left at all, is listed as `turning`.
- Routes ignore a change in a queue until it amounts to a minute's wait, so arrows don't flicker.
- A lane with no count from the last two minutes is taken to have a wait of ten minutes, or that of
  its last count if that's longer.
- The groups are separate: a lane that accepts `goods` takes `goods_step_free` only if it lists it.
- A new lane is closed. A lane is known by name, so renaming one makes it new, and it loses its
  count, its wind-down and its counter's key.
- After a description, a corridor's name is closed if it was closed before, or if any of its
  listings has the junction, direction and end of one that was. Any other name is open. A rename is
  judged only by the listings in the last description.
- A hall that was stored with a corridor that disagrees about stairs goes by each listing as it
  stands, until it's next described.
- A junction can't be removed while its sign is up. A new key for a sign leaves its arrows alone.
- A poll that's refused for its key doesn't keep a sign from being taken down. One that fails, as on
  a full disk, does, though it doesn't make the sign count as responding.
- The service checks once a second that each core can reach the store, and a gap of over 2 s is a
  stall. No sign can be taken down during one, or for 30 s after it, even one that's put up since.
  A sign that has been off for 30 s can still be taken down if its next poll comes within a shorter
  gap, or while the removal is being saved.
- Counts, polls and confirmations ignore an `idempotency-key` header. The last count to arrive wins.
- When the disk is full, counters get 507, so their counts go stale. Supervisors' small changes, the
  signs' arrows and a count that closes its lane are still saved, in the store's reserve. The signs'
  share of it runs out first, after roughly a thousand changes, and they then get 507 too.
- A name is 1 to 40 of a-z, 0-9, `-` and `_`, and junctions and lanes can't share one. A corridor is
  1 to 10,000 meters, a passenger takes 1 to 3,600 seconds, and a queue is at most 100,000.
