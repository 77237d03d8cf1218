# Notes

## Open questions about the spec
There are none.

## Rules that must always hold
1. Every flood comes from rain that ran off upstream, and the water takes time to get there. Enough
   runoff always makes one.
2. A working gauge has shown me that rain before the water reaches my group.
3. Rain wets the ground, and the same rain never sheds less water from wetter ground.
4. My message arrives only at a marked contact point, and it does arrive at the next one, unless I
   replace it or take it back first.
5. A group climbs out only if I told it to, and then at the first exit. Only a flood strands it.
   It holds only if I told it to. Otherwise it keeps going, and finishes.
6. A completed trip earns points, a stranded group loses them, and each trip counts once.
7. I'm never dealt a day on which careful watching couldn't get everyone out. That includes taking a
   LEAVE back at a later contact point, with no warning on show, and holds of any length or number.
8. A group that's making for an exit climbs out in exactly the minutes shown, unless it hears
   CONTINUE or HOLD, or a flood catches it.
9. I'm never told "A good call" when the group could still have finished, even by a hold.
10. No flood strands a holding group, it comes down only when I tell it to, and every trip ends.
11. "Possible" is the most that any messages could have earned, with holds at their price.
12. Taking a message back touches no other group.
13. If I pause, send a message and take it back, the day plays out just as if I'd sent nothing.
14. Once my latest message has been heard, u never leaves a message waiting.
15. No group hears a careless message that I sent ahead, unless the game has first paused for me.
16. While the day lasts, the log skips no line.

## Taking a message back
- u takes back the latest message to the chosen group, at no cost. If that hasn't been heard, one that
  it replaced is waiting again. A HOLD that was refused isn't a message. Nor is a repeat of the one
  that's waiting, which only clears the notice. Once the trip has ended, u does nothing.
- It goes back one step. A second u, even after one that was too late, or one before any message to
  that group today, says "Nothing to take back".
- A group that goes back to waiting has the minutes that it would have had left. An answer that was
  sent ahead counts as ending a wait.
- A title line has one notice: "LEAVE taken back" or the like, "Nothing to take back", "Too late to
  take back" or "No high ground ahead". It stays until the next c, l, h or u for that group, or until
  its trip ends.
- If u brings back a careless message in the minute that its group arrives, in place of a careful one
  that was sent ahead, the game pauses and asks about it.
- "Still send CONTINUE?" or the like replaces that notice, which doesn't return. Resuming clears no
  other notice, and c, l, h and u don't resume.

## Holding
- Each canyon's first and third contact points are high ground. A group whose last heard message is
  HOLD goes nonstop to the next one, past any exits. It's safe from the minute that it hears HOLD
  there, or arrives. It stays in contact, makes no call, and doesn't slow the clock.
- CONTINUE or LEAVE brings it down in the minute that it's heard, even into a flood. Neither that
  minute nor the one of its arrival counts as held. It then takes what remained of its pace across
  that cell, and one minute at least. Minutes spent waiting for an answer count toward that pace.
- A completed trip earns 100, less one for every two whole minutes held. When its holds total 90
  minutes, the group is lifted out, which costs 50 and isn't a stranding.
- Past the last H, h sends nothing and leaves a waiting message alone. It says "No high ground ahead",
  and never "HOLD can't reach them".
- HOLD travels like any message. One that's sent in contact at 09:24 is heard in the minute to 09:25,
  which is the first one held, and the status says "Holding" from 09:25.
- The guide reports the first flood to pass during each hold. A repeated HOLD doesn't start a new one.
- Holding at an H is always careful. With a warning on show, it's careless to let a group hear HOLD
  at an R, or to bring a holding group down by either message.
- While a trip is under way, its title line says WARNING exactly when a yellow or red bar is above
  the group or to its left. The bars themselves differ only in color.

## Other rules
- A group that's called out earns a point for each cell that it covered.
- Soaked ground sheds more of each minute's rain. The water's speed down a stream never changes.
- Care is judged as the group hears a message. One that was sent ahead, and is left to arrive after
  a warning has appeared, counts as sent with that warning on show.
- A message waits at the base until its group is at a contact point. A later one replaces it.
- A message is shown as unable to reach its group if the group will finish or climb out before it's
  next in contact. But a second LEAVE that can't arrive leaves "LEAVE heard" on show.
- A group waits up to 8 extra minutes at a contact point, and then goes on by itself. Hearing any
  message ends that wait. CONTINUE or HOLD takes back a LEAVE if the group hears it before the exit.
- A group whose last heard message is LEAVE crosses a contact point at its own pace, and makes no
  call. It still hears and acknowledges a message there. Its countdown to the exit is on show from
  the minute that it hears LEAVE.
- A flood is 40 mm/h of runoff, summed over the streams that have joined. Runoff is the rain times
  the ground's wetness.
- Each slope has an automatic gauge, which may fail for the rest of the day, and one at a hut, which
  never fails but reports only every 10 minutes. A slope's numbers are from its latest report, so
  beside a dead gauge they can be nine minutes old.
- The base always knows where its groups are. It sees a canyon's real water only once that trip has
  ended.
- A day ends when all three trips have. A stranded group is back at work the next morning, and the
  ground's wetness at dawn comes from the forecast, not from the day before.
- A climb out is judged from the minute in which the group heard the LEAVE that it obeyed, which is
  the first since it heard any other message. The evening says whether CONTINUE, then and at once at
  each later contact point, would have finished the trip, or else whether other waits could have, or
  else a further hold, which includes staying up for longer. If not, it was a good call, and the time
  given is when the group that never waited is stranded. Quicker answers before that LEAVE aren't
  considered, but going back to waiting is, if the last thing that it heard had ended its wait there.
- A completed trip's verdict gives any minutes held, and the highest water in the group's cell, even
  if it passed below a hold. A lifted group's verdict gives the time.
- The log brings in at most three lines a minute. The rest follow in order, ahead of newer ones, and
  each keeps its own time. The evening doesn't wait for them.
- The replay moves two minutes at a time, and keeps the evening's score on show.
- If the base said nothing, one group would be stranded on Monday, up to two on Tuesday and
  Thursday, one or two on Wednesday, and one to three on Friday.
- The clock slows while a group waits for an answer, from the first minute of its call. It stops for
  the guide, for the question before quitting, and while the terminal is too small.
- From when Monday's groups go in until the week's results are shown, q asks first, on every screen.
  Then y quits, and n, q or Esc returns to just where the player was. The game's other keys, such as
  Enter and ?, do nothing meanwhile. At other times, and while the terminal is too small, q quits at
  once. Ctrl-C always does.
- "Play another week" uses the next seed. Nothing is saved.
