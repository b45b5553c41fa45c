# Reviews

## 2027-01-07, of a0ba467

**No bug was found.**

### What was tried
All of it ran against the built server, apart from the full disk, which was simulated.
- 120 random halls in real time, against a model written for this review, with fallbacks,
  wind-downs, closures, late confirmations, dead signs and kills. Each new arrow was checked for
  loops and turning people back, and each settled one against the model's best route.
- Bad and odd JSON, names, counts and versions, and repeated idempotency keys. The routes were
  called as a stranger, a counter, a sign and a supervisor. README.md's example works as written.
- Three callers for each sign and two supervisors at once, through 19 kills. No loop was listed, and
  no version was ever sent with two sets of arrows.
- Data from two earlier builds, with pending arrows, which opened unchanged. Data reached through a
  link, opened twice, replaced while in use, damaged and cut short. A wind-down on a full disk.
- The largest hall, with 200 signs polling every 3 s while the queues swung, and rings of up to 199
  waiting signs. No request failed, and no poll took over 0.1 s.

### For the owner to decide
README.md or NOTES.md allows each of these, but each was seen, and could hurt a passenger. The worst
come first. The hall is the one in TICKET.md, with no fallbacks unless one is named.
1. **Just after a restart, a sign that's on can be taken down.** `west` polled, the service was
   killed and started, and `DELETE /signs/west` got 204 at once. A description in which `one` takes
   no goods then got 204 too, though `west` was last told to point goods there, and now only gets
   401. Should signs be safe from removal for the first 30 s?
2. **A closed corridor opens if one description leaves it out.** The way from `split` to `west` was
   closed, left out, and listed again. It came back open without a word, and `split` pointed
   everyone along it. If that's a broken lift, step-free passengers are sent to it.
3. **The last open lane can close itself.** `one` was closing, with no arrow into it. `two` was
   closed by hand, and a count of 0 reached `one` before any sign polled. It closed, and every sign
   went blank. Should a lane stay open while it's some group's only way?
4. **A lane whose counter is dead draws everyone once the others pass ten minutes.** `two` reported
   0 and stopped, and `one` kept reporting 40. Every sign sent everyone to `two`, whose wait stays
   at 600 s however long its queue gets.
5. **Signs can point at something closed, and nobody is alerted.** A silent `west` kept `ahead` once
   `one` had closed. And `split`, which hadn't confirmed `right`, was sent it again 40 s after that
   corridor closed. On a full disk, the signs' reserve ran out after 1,346 changes. Closing a lane
   then still got 204, the poll of the sign that pointed into it got 507, and `/healthz` got 200.
6. **A journal that's cut short loses arrows, and the service still starts.** With the store's file
   cut to half its length, it logged one line and served older arrows. That's like restoring a
   backup, but README.md only says to switch the signs off for a backup.
7. **Winding down the last green lane fills the red one.** With `two` a fallback for those with no
   goods, setting `one` closing began to turn them to `two`. It's NOTES.md's first open question.
8. **A wind-down at a dead end never ends.** With no way back from `west`, `one` was still closing
   after two minutes of counts of 0, though `split` sent nobody there.
