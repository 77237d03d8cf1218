# Reviews

## 2027-01-08, after "Take back a message"
No bug was found.

### What was tried
- The built game on a terminal: u twice, on replaced and on heard messages, in capitals, behind the
  guide and the question, in the evening and on the next morning. Also resizing, holding ← down in the
  replay, and the lowest, highest and invalid seeds.
- 4,550 weeks of random c, l, h and u, through a caller that isn't committed. Nothing panicked, no
  group that was handled with care by WARNING was stranded, no day beat "possible", no HOLD was
  waiting past the last H, and every verdict fitted its row. The slowest deal took 0.2 s.
- The gaps that README.md and NOTES.md name. Those that can hurt a player are below.

### For the owner to decide
Each follows the ticket or NOTES.md, so none is counted as a bug. The worst is first. All were seen in
the built game, and those with a seed are on Monday in Fern Gorge. Pause to press a key at its time.

1. **Undoing a slip can send CONTINUE during a warning.** With `--seed 35`, the group calls at 08:06
   under WARNING. Press l, and u at 08:07. The title line says "LEAVE taken back", but u has sent
   CONTINUE, so the group loses the rest of its 11 minutes of waiting. It's stranded at 08:32. The
   ticket says that it "calls and waits as usual", and the guide doesn't say that u can send anything.
   Should it go back to waiting? This is the third question in NOTES.md.
2. **u can bring a holding group down into a flood.** With `--seed 23`, press h at 08:01. At 08:20,
   while it's holding, press l by mistake and h to mend that. Press u at 08:31. The LEAVE of eleven
   minutes before is waiting again, and the group is stranded at 08:32. The ticket does ask for a
   replaced message to return. But README.md said that it's too late to change a holding group's
   orders, and has been corrected to match the game. Should this be "Too late to take back"?
3. **A replaced message returns even after the group has passed the point that it was meant for.**
   With `--seed 1`, answer the call at 08:06 with c twice, and press u at 08:12. The first CONTINUE is
   now on its way to the next R, and a second u can't remove it. The group passes that R at 08:33,
   under WARNING, without waiting. Should a message return only if its replacement wasn't heard?
4. **"CONTINUE taken back" shows in green when nothing was undone.** With `--seed 35`, press c at
   08:06 and u at 08:10. The group carries on, and is stranded at 08:32 with that notice up until
   then. Should it say "Too late to take back"?
5. **A warning can come with almost no time to act on it.** With `--seed 96`, press c and f at 08:00.
   WARNING first shows at 08:08, as the group reaches the H. The clock doesn't slow, so the CONTINUE
   is heard 0.1 s later, and the group is stranded at 08:39. The game counts that as careless. Should
   the clock slow when a CONTINUE is about to be heard during a warning?
6. **A LEAVE to the wrong group can be final within one tick.** With `--seed 1`, press l at 08:08,
   while the group is waiting. At 08:09 it's out of contact, u says "Too late to take back", and it
   climbs out for 5. That's the slip that the ticket wants to undo "at any time". This is the first
   question in NOTES.md.
7. **While the terminal is too small, q loses the week without asking.** Shrink it to 23 rows during
   a day. It says "Enlarge it, or press q", and not that q gives up the week. Should it ask there too?
