# Notes

## Open questions about the spec
There are none.

## Rules that must always hold
1. Every flood comes from rain that ran off upstream, and the water takes time to get there. Enough
   runoff always makes one.
2. A working gauge has shown me that rain before the water reaches my group.
3. Rain wets the ground, and the same rain never sheds less water from wetter ground.
4. My message arrives only at a marked contact point, and it does arrive at the next one, unless I
   replace it or take it back first.
5. A group climbs out only if I told it to, and then at the first exit. Only a flood strands it.
   It holds only if I told it to. Otherwise it keeps going, and finishes.
6. A completed trip earns points, a stranded group loses them, and each trip counts once.
7. I'm never dealt a day on which careful watching couldn't get everyone out. That includes
   overruling a LEAVE at a later contact point, with no warning on show, and holds of any length or
   number.
8. A group that's making for an exit climbs out in exactly the minutes shown, unless it hears
   CONTINUE or HOLD, or a flood catches it.
9. I'm never told "A good call" when the group could still have finished, even by a hold.
10. No flood strands a holding group, it comes down only when I tell it to, and every trip ends.
11. "Possible" is the most that any messages could have earned, with holds at their price.
12. Taking a message back touches no other group.
13. If I pause, send a message and take it back, the day plays out just as if I'd sent nothing.
14. Once my latest message has been heard, u never leaves a message waiting.
15. No group hears a careless message that I sent ahead, unless the game has first paused for me.
16. While the day lasts, the log skips no line.

## Other rules

### Water and gauges
- Runoff is the rain times the ground's wetness, summed over the streams that have joined. The
  water's speed down a stream never changes.
- The ground keeps the rain that it doesn't shed, until it's full, and drains slowly. Its wetness at
  dawn comes from the forecast, not from the day before.
- Each slope has an automatic gauge, which may fail for the rest of the day, and one at a hut, which
  never fails but reports only every 10 minutes. A report is never wrong or early. A slope's numbers
  are from its latest report, so beside a dead gauge they can be nine minutes old.
- The base always knows where its groups are. It sees a canyon's real water only once that trip has
  ended.
- If the base said nothing, one group would be stranded on Monday, up to two on Tuesday and
  Thursday, one or two on Wednesday, and one to three on Friday.

### Messages
- A later message replaces one that's waiting, and overrules one that was heard, so CONTINUE or HOLD
  turns a group from its exit if it's heard in time. One that's sent in contact at 09:24 is heard in
  the minute to 09:25.
- A group crosses each cell at its own pace. Its wait at a contact point comes on top of that, and
  ends when it hears any message. If the wait runs out, it goes on by itself.
- A group that's making for an exit or high ground shows a countdown from the minute that it hears
  the message. It makes no call, but still hears and acknowledges a message at a contact point.
- A message is shown as unable to reach its group if the group will finish or climb out before it's
  next in contact. But a second LEAVE that can't arrive leaves "LEAVE heard" on show.
- u goes back one step, within the day, and does nothing once the trip has ended. A group that goes
  back to waiting has the minutes that it would have had left, even if its answer was sent ahead.
- The game also pauses if u, as a group arrives, brings back a careless message in place of a
  careful one that was sent ahead. Only Space resumes.

### Notices
- A title line has at most one notice, and a new one replaces it for good. It stays until the next
  c, l, h or u for that group, even a repeat, or until the trip ends. Resuming clears "Still send
  CONTINUE?" or the like, and no other.
- u says "LEAVE taken back" or the like, or "Too late to take back". If it pauses the game, "Still
  send" shows instead. A second u, even after one that was too late, or one before any message to
  that group today, says "Nothing to take back".
- Past the last H, h says "No high ground ahead", and never "HOLD can't reach them". It sends
  nothing, so a waiting message is left alone, and u is still for that one.

### Holding
- Each canyon's first and third contact points are high ground. A group that's making for one passes
  any exits. It's safe from the minute that it hears HOLD there, or arrives. It stays in contact and
  makes no call. Being lifted out isn't a stranding.
- The minute in which it hears HOLD there counts as held. That of its arrival doesn't, and nor does
  the one in which it hears CONTINUE or LEAVE, and comes down. It then takes what remained of its
  pace across that cell, and one minute at least. Minutes spent waiting for an answer count toward
  that pace.
- The guide reports the first flood to pass during each hold. A repeated HOLD doesn't start a new
  one.

### The evening and the week
- A day ends when all three trips have. A group that's called out earns a point for each cell that
  it covered. A stranded group is back at work the next morning.
- A climb out is judged from the minute in which the group heard the LEAVE that it obeyed, which is
  the first since it heard any other message. The evening says whether CONTINUE, then and at once at
  each later contact point, would have finished the trip, or else whether other waits could have, or
  else a further hold, which includes staying up for longer. If not, it was a good call, and the
  time given is when the group that never waited is stranded. Quicker answers before that LEAVE
  aren't considered, but going back to waiting is, if the last thing that it heard had ended its
  wait there.
- A completed trip's verdict gives any minutes held, and the highest water in the group's cell, even
  if it passed below a hold. A lifted group's verdict gives the time.
- The replay moves two minutes at a time, and keeps the evening's scores and verdicts on show.
- The results end with one of five lines. One is for a score below zero, and the others begin at 0%,
  35%, 65% and 90% of the possible score.
- The clock's speed and the chosen group last for a week. "Play another week" resets them, and uses
  the next seed, which after the highest is the lowest. Nothing is saved.

### The clock and the screen
- The clock slows while a group waits for an answer, from the first minute of its call. It stops for
  the guide, for the question before quitting, and while the terminal is too small. On a larger
  terminal, the game is drawn in the middle.
- The log brings in at most three lines a minute. The rest follow in order, ahead of newer ones, and
  each keeps its own time. The evening doesn't wait for them. A line dims once it's over 10 minutes
  old.
- From when Monday's groups go in until the week's results are shown, q asks first, on every screen.
  Then y quits, and n, q or Esc returns to just where the player was. The game's other keys, such as
  Enter and ?, do nothing meanwhile. At other times, and while the terminal is too small, q quits at
  once. Ctrl-C always does.
