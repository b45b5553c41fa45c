# Notes

## Open questions
- **A sign that's silent may still point at a lane that has closed.** Nothing can change it, so the
  other signs lead around it. Should staff be alerted? For now they see it in `GET /signs`.
- **What if a new description of the hall would make an arrow wrong that may still be showing,** as
  when a lane stops taking goods? It's refused, with a list of those signs. The supervisor closes
  the lane or corridor, lets the signs move off it, and sends it again.
- **What does a sign show when there's no sure way to an open lane?** No arrow. We take it that a
  blank is better than a guess, and that the sign then says to ask staff.
- **"No loop" is taken to be about the arrows at any one moment.** Someone who is on their way when
  their lane closes may still be turned back past a junction that they've seen.

## Rules that must always hold
1. Nobody is sent in a circle, whichever of its confirmed and pending arrows each sign shows.
2. A passenger who needs a step-free route is never pointed at stairs.
3. A passenger is never pointed into a lane that doesn't accept them, so goods to declare only go
   to lanes that take them.
4. An arrow that a sign may be showing is never forgotten: not for silence, a restart or a new
   description of the hall. Only the sign's confirmation, or its removal, ends it.
5. Signs change from the destination backward. A sign gets a new arrow only when the signs after it
   already lead to an open lane.
6. A silent sign doesn't hold up the rest. Once the others have caught up, everyone who has a sure
   way to an open lane is shown the quickest one, counting both the walk and the queue.
7. Only a supervisor changes the hall, and only a sign itself says what it shows.

## Other rules
- A sign is silent after 30 s without a poll, or 30 s without confirming what it was sent. After a
  restart, every sign is silent until it polls.
- A route may pass a silent sign if both of its possible arrows lead to an open lane, and is timed
  by the slower. No route passes a junction that has no sign.
- A sign gets no further change until it has confirmed the last.
- While a sign waits for the signs after it, it keeps its old arrow, unless that points straight
  into a closed lane or corridor. Then it shows none.
- A route's time is a second for each meter, plus the lane's queue times its seconds per passenger.
  Ties go to the first direction clockwise from `ahead`.
- Routes ignore a change in a queue until it amounts to a minute's wait, so arrows don't flicker.
- A lane with no count from the last two minutes is taken to have a wait of ten minutes, or that of
  its last count if that's longer.
- The groups are separate: a lane that accepts `goods` takes `goods_step_free` only if it lists it.
- A new lane is closed, and a new corridor is open. Both are known by name, so renaming one makes it
  new, and a lane then loses its count and its counter's key.
- A junction can't be removed while its sign is up. A new key for a sign leaves its arrows alone.
- A name is 1 to 40 of a-z, 0-9, `-` and `_`, and junctions and lanes can't share one. A corridor is
  1 to 10,000 meters, a passenger takes 1 to 3,600 seconds, and a queue is at most 100,000.
