# Reviews

## 2027-01-08, after "Take back a message"
No bug was found.

### What was tried
- The built game on a terminal: u twice, on replaced and on heard messages, in capitals, behind the
  guide and the question, in the evening and on the next morning. Also resizing, holding ← down in the
  replay, and the lowest, highest and invalid seeds.
- 4,550 weeks of random c, l, h and u, through a caller that isn't committed. Nothing panicked, no
  group that was handled with care by WARNING was stranded, no day beat "possible", no HOLD was
  waiting past the last H, and every verdict fitted its row. The slowest deal took 0.2 s.
- The gaps that README.md and NOTES.md name. Those that can hurt a player are below.

### For the owner to decide
Each follows the ticket or NOTES.md, so none is counted as a bug. The worst is first. All were seen in
the built game, and those with a seed are on Monday in Fern Gorge. Pause to press a key at its time.

1. **Undoing a slip can send CONTINUE during a warning.** With `--seed 35`, the group calls at 08:06
   under WARNING. Press l, and u at 08:07. The title line says "LEAVE taken back", but u has sent
   CONTINUE, so the group loses the rest of its 11 minutes of waiting. It's stranded at 08:32. The
   ticket says that it "calls and waits as usual", and the guide doesn't say that u can send anything.
   Should it go back to waiting? This is the third question in NOTES.md.
2. **u can bring a holding group down into a flood.** With `--seed 23`, press h at 08:01. At 08:20,
   while it's holding, press l by mistake and h to mend that. Press u at 08:31. The LEAVE of eleven
   minutes before is waiting again, and the group is stranded at 08:32. The ticket does ask for a
   replaced message to return. But README.md said that it's too late to change a holding group's
   orders, and has been corrected to match the game. Should this be "Too late to take back"?
3. **A replaced message returns even after the group has passed the point that it was meant for.**
   With `--seed 1`, answer the call at 08:06 with c twice, and press u at 08:12. The first CONTINUE is
   now on its way to the next R, and a second u can't remove it. The group passes that R at 08:33,
   under WARNING, without waiting. Should a message return only if its replacement wasn't heard?
4. **"CONTINUE taken back" shows in green when nothing was undone.** With `--seed 35`, press c at
   08:06 and u at 08:10. The group carries on, and is stranded at 08:32 with that notice up until
   then. Should it say "Too late to take back"?
5. **A warning can come with almost no time to act on it.** With `--seed 96`, press c and f at 08:00.
   WARNING first shows at 08:08, as the group reaches the H. The clock doesn't slow, so the CONTINUE
   is heard 0.1 s later, and the group is stranded at 08:39. The game counts that as careless. Should
   the clock slow when a CONTINUE is about to be heard during a warning?
6. **A LEAVE to the wrong group can be final within one tick.** With `--seed 1`, press l at 08:08,
   while the group is waiting. At 08:09 it's out of contact, u says "Too late to take back", and it
   climbs out for 5. That's the slip that the ticket wants to undo "at any time". This is the first
   question in NOTES.md.
7. **While the terminal is too small, q loses the week without asking.** Shrink it to 23 rows during
   a day. It says "Enlarge it, or press q", and not that q gives up the week. Should it ask there too?

## 2027-01-08, a second review
One bug was found. It's minor and rare, and changes no score.

### The bug
**A guide's report of a flood can go unseen, because the log drops it in the minute that it's made.**
- **Input.** With `--seed 5291`, play to Friday in any way, such as 1, l, 2, l, 3, l each day. On
  Friday at 08:00, press 1, h, 2, l, and send nothing more. Pause at 08:31 and at 08:32.
- **The right answer.** Teva's group is holding in Fern Gorge, and a flood first passes it at 08:32.
  NOTES.md says "The guide reports the first flood to pass during each hold". So the log should show
  "08:32 Teva: A flood's going by below us. We're all safe up here."
- **What the built game did.** It never shows that line, from the flood until the group is lifted out
  at 09:40, and the replay has no log. At 08:32 the log's three rows go straight to these:

      08:32 Maya's group has climbed out of Black Slot.
      08:32 Guava Hill's gauge is dead. Its hut will call every 10 min.
      08:32 Ines: We can't wait any longer. Going on.

This was the only case in 6,000 weeks, with Fern Gorge's group told to hold at 08:00 and the other two
played in 16 simple ways. Other news can go the same way: on one of 2,000 days of random play, the line
about a dead gauge was never shown.

### What else was tried
- The drawn text of 400 weeks of random c, l, h and u, after every key and minute, against a separate
  model that isn't committed. That covered bar heights, readings, dead gauges, WARNING, countdowns,
  "can't reach them", u's notices, scores, "possible", verdicts with their times, and samples of the
  replay. All agreed, but for that dead gauge's line. Colors weren't compared.
- The built game with 28 kinds of odd input, such as function keys, control keys, a paste and invalid
  UTF-8. None sent a message or quit. Holding a key down doesn't stop the clock.
- Ctrl-Z and `fg`, three signals, closing the terminal, piped input, `NO_COLOR`, `LC_ALL=C` and plain
  terminal types. No minute passed while it was suspended, and each signal put the terminal back.
- Drawing the results of 600 weeks. The slowest took 61 ms.

### For the owner to decide
None of these breaks a rule. All were seen in the built game, and the first review's seven are still
open.

1. **A message that's pressed twice can't be undone.** With `--seed 1`, press l, l and u at 08:00. The
   title line says "LEAVE taken back", but the first LEAVE is waiting again. Another u says "Nothing to
   take back", and the group climbs out for 5. Should repeating a waiting message count as a new one?
2. **Waiting for WARNING to clear often ends in being lifted out.** With `--seed 20`, press h at 08:00.
   WARNING shows for the whole hold, and the group is lifted out at 09:40 for -50. Over 90,000 trips,
   that was the end of 20% for a player who, on a warning, holds at an H until it clears, or leaves from
   an R. The guide doesn't say that a warning can outlast a hold. Should it?
3. **A second Enter on Friday evening loses the week's results.** Press it twice, 0.1 s apart. The next
   week begins without asking, and there's no way back to the results or to the seed that they show.
   Should "play another week" have a key of its own?
4. **The results keep a processor busy.** Left on show after `--seed 42`, they used about half a core,
   with no key pressed. That would drain a laptop that's left there.
