# Reviews

## 2027-01-07, of a0ba467

**No bug was found.**

### What was tried
All of it ran against the built server, apart from the full disk, which was simulated.
- 120 random halls in real time, against a model written for this review, with fallbacks,
  wind-downs, closures, late confirmations, dead signs and kills. Each new arrow was checked for
  loops and turning people back, and each settled one against the model's best route.
- Bad and odd JSON, names, counts and versions, and repeated idempotency keys. The routes were
  called as a stranger, a counter, a sign and a supervisor. README.md's example works as written.
- Three callers for each sign and two supervisors at once, through 19 kills. No loop was listed, and
  no version was ever sent with two sets of arrows.
- Data from two earlier builds, with pending arrows, which opened unchanged. Data reached through a
  link, opened twice, replaced while in use, damaged and cut short. A wind-down on a full disk.
- The largest hall, with 200 signs polling every 3 s while the queues swung, and rings of up to 199
  waiting signs. No request failed, and no poll took over 0.1 s.

### For the owner to decide
README.md or NOTES.md allows each of these, but each was seen, and could hurt a passenger. The worst
come first. The hall is the one in TICKET.md, with no fallbacks unless one is named.
1. **Just after a restart, a sign that's on can be taken down.** `west` polled, the service was
   killed and started, and `DELETE /signs/west` got 204 at once. A description in which `one` takes
   no goods then got 204 too, though `west` was last told to point goods there, and now only gets
   401. Should signs be safe from removal for the first 30 s?
2. **A closed corridor opens if one description leaves it out.** The way from `split` to `west` was
   closed, left out, and listed again. It came back open without a word, and `split` pointed
   everyone along it. If that's a broken lift, step-free passengers are sent to it.
3. **The last open lane can close itself.** `one` was closing, with no arrow into it. `two` was
   closed by hand, and a count of 0 reached `one` before any sign polled. It closed, and every sign
   went blank. Should a lane stay open while it's some group's only way?
4. **A lane whose counter is dead draws everyone once the others pass ten minutes.** `two` reported
   0 and stopped, and `one` kept reporting 40. Every sign sent everyone to `two`, whose wait stays
   at 600 s however long its queue gets.
5. **Signs can point at something closed, and nobody is alerted.** A silent `west` kept `ahead` once
   `one` had closed. And `split`, which hadn't confirmed `right`, was sent it again 40 s after that
   corridor closed. On a full disk, the signs' reserve ran out after 1,346 changes. Closing a lane
   then still got 204, the poll of the sign that pointed into it got 507, and `/healthz` got 200.
6. **A journal that's cut short loses arrows, and the service still starts.** With the store's file
   cut to half its length, it logged one line and served older arrows. That's like restoring a
   backup, but README.md only says to switch the signs off for a backup.
7. **Winding down the last green lane fills the red one.** With `two` a fallback for those with no
   goods, setting `one` closing began to turn them to `two`. It's NOTES.md's first open question.
8. **A wind-down at a dead end never ends.** With no way back from `west`, `one` was still closing
   after two minutes of counts of 0, though `split` sent nobody there.

## 2027-01-07, of 76b527b

**Two bugs were found.** Each needs a fault of the machine, and neither was seen without one. The
hall is the one in TICKET.md, with no fallbacks, unless another is given.

### Bugs
1. **A sign that's polling can be taken down when the disk stalls for about 30 s.**
   - **Input:** The counts are 0 at `one` and 3 at `two`, and the signs have settled. `west` polls
     every 3 s with its own key, at -1 s, 2 s, 5 s and so on, each time on a new connection. At 0 s
     a count arrives, and its write to the disk takes 30 s. At 1 s a supervisor sends
     `DELETE /signs/west`. The built server's write was delayed by attaching this, with `CALLS` set
     to `pwrite64,pwritev,pwritev2`:

         strace -f -p $PID -e trace=$CALLS -e inject=$CALLS:delay_enter=30000000:when=1

   - **Right answer:** 409 `sign_is_on`, or a 503, with the sign left up. It never went more than
     3 s without polling. Rule 10 in NOTES.md says that no request takes such a sign down, and
     another line there says that even a poll that fails keeps it up.
   - **What it did:** The `DELETE` got 204 when the stall ended, and the ten polls that had arrived
     meanwhile got 401. A description in which `one` takes no goods then got 204, though `west` was
     last told to point goods there, and can no longer be told otherwise.
   - **How often:** In 6 of 9 runs with stalls of 29.5 to 30.5 s, and the rest got 409. With polls
     every 5 s, it was 1 of 9 runs with stalls of 28 to 30 s. A stall of 33 s gave 503, and one in
     the sync in place of the write always gave 409.
2. **After the clock is set back a little, `GET /signs` lists a working sign as silent.** This is
   minor, and was seen in a scenario test.
   - **Input:** The signs have settled, and `move_clock(-45s)` sets the clock back. `west` then
     polls and confirms every 3 s, and a supervisor calls `GET /signs` straight after each.
   - **Right answer:** `is_responding` is true. NOTES.md calls a sign silent after 30 s without a
     poll or a confirmation, and these all came after the clock was set.
   - **What it did:** It was false for 15 s, or for 30 s after a step of 59 s. It stayed true after
     steps back of 20 s, 90 s and an hour.

### What was tried
This review looked where the last one didn't. It used the built server, apart from the first line.
- Simulated: the clock set back and forward. Three copies of one poll, or of one confirmation, at
  once, through disk faults and power cuts. A lane closed by its first count, on a full disk.
- Disk writes and syncs that stall for 20 to 45 s, with signs that wait and signs that hang up. A
  frozen process, a two-minute outage, a handover to a second process, and a restored backup.
- Names smuggled in by the path, query or body, fields that appear twice, supervisors named like
  devices, 3,000 bad keys from the signs' address, and a lane that becomes a junction.
- A grid of 196 signs and 924 corridors for four minutes, while queues swung and lanes opened,
  closed and wound down. No poll failed, and none took over 0.15 s.
- 320,000 counts, after which the data took 1.6 MB, memory had peaked at 15 MB, and a restart
  changed nothing.

### For the owner to decide
README.md or NOTES.md allows each of these, and the last review doesn't list them. Each was seen,
and the worst come first.
1. **The queues alone can still send people around a ring.** `a` leads to `b` (20 m), `b` to `c`
   (60 m) and `c` to `a` (20 m), with lane `one` at `c` and `two` at `a`. When `one` filled, `a`
   turned to `two`, and 50 s later `c` turned to `a`. Someone who had just left `a` reaches `c` at
   80 s, and is sent back to where they began. Should the wait cover the whole of the old route?
2. **Correcting a closed corridor's name and direction together opens it.** The closed way from
   `split` to `west` became `west-lift`, with `ahead_left` for `left`. The description got 204, and
   step-free passengers were sent along it.
3. **A lane that lists only `goods` leaves those who also need a step-free route with no arrow.**
   With `two` accepting `["goods"]` and `one` both groups with no goods, every sign was blank for
   `goods_step_free`, in a hall with no stairs. The description got 204, with no warning.
4. **A sign that's on can be taken down 30 s after its key is replaced.** `west` kept polling with
   its old key, and `DELETE` got 204. One jump of the clock does the same at once, whether it's 45 s
   forward or 90 s back. A jump of 90 s either way also ended the wait for walkers, so `west` turned
   people back at once. NOTES.md names only a clock that's set back.
5. **Taking down a dead sign blanks the signs before it.** With one way from `entry` through `mid`
   to a lane, `entry` kept its arrow while `mid` was silent, and lost it once `mid` was taken down.
   The 409 for a description suggests taking signs down, and doesn't mention that.
6. **A restored backup brings back a replaced key, and opens a corridor that was closed since.** The
   old key got 200 and the new one 401. README.md only says to switch the signs off.
7. **One stray count of 0 ends a wind-down.** `one` was closing and no longer held, with counts of
   12. A single 0, as from a late or faulty report, closed it, and it stayed closed at the next 12.
