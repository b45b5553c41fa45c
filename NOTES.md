# Notes

## Open questions
- **A sign that's silent may still point at a lane that has closed.** Nothing can change it, so the
  other signs lead around it. Should staff be alerted? For now they see it in `GET /signs`.
- **What if a new description of the hall would make an arrow wrong that may still be showing,** as
  when a lane stops taking goods? It's refused, with a list of those signs. The supervisor closes
  the lane or corridor, lets the signs move off it, and sends it again.
- **What does a sign show when there's no sure way to an open lane?** No arrow. We take it that a
  blank is better than a guess, and that the sign then says to ask staff.
- **"No loop" is taken to be about the arrows at any one moment.** Someone who is on their way when
  their lane closes may still be turned back past a junction that they've seen.

## Rules that must always hold
1. Nobody is sent in a circle, whichever of its confirmed and pending arrows each sign shows.
2. A passenger who needs a step-free route is never pointed at stairs.
3. A passenger is never pointed into a lane that doesn't accept them, so goods to declare only go
   to lanes that take them.
4. An arrow that a sign may be showing is never forgotten: not for silence, a restart or a new
   description of the hall. Only the sign's confirmation, or its removal, ends it.
5. Signs change from the destination backward. A sign gets a new arrow only when the signs after it
   already lead to an open lane.
6. A silent sign doesn't hold up the rest. Once the others have caught up, everyone who has a sure
   way to an open lane is shown the quickest one, counting both the walk and the queue.
7. Only a supervisor changes the hall, and only a sign itself says what it shows.
