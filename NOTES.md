# Notes

## Open questions about the spec
- The spec gives points for completed trips, and is silent on a group that's called out. Here it
  earns a little for the distance it covered, so that reaching one more exit is worth a thought.
- "Soaked ground sheds water faster" is taken to mean that more of each minute's rain runs off. The
  water's speed down a stream doesn't change, so that the player can time it by eye.
- "The countdown to the exit stays on show" is taken to include the contact point where the group
  first hears LEAVE, so "On the radio, about to move" only follows a CONTINUE.
- "No warning on show" is taken to mean as the group hears the CONTINUE. One that was sent ahead, and
  is left to arrive after a warning has appeared, isn't careful.
- "Could still have finished" is judged from when the group heard the LEAVE that it obeyed. So a call
  is praised even if quicker answers earlier in the day would have saved the trip. For a player
  who heeds the colors but always answers in the last minute, that's one "good call" in eight. Should
  the verdict add that quicker answers would have finished the trip?
- Only color tells a light bar from a heavy or a flooding one, so with NO_COLOR set the guide's rule
  for safe play can't be followed. Should those bars differ in some other way too?

## Rules that must always hold
1. Every flood comes from rain that ran off upstream, and the water takes time to get there. Enough
   runoff always makes one.
2. A working gauge has shown me that rain before the water reaches my group.
3. Rain wets the ground, and the same rain never sheds less water from wetter ground.
4. My message arrives only at a marked contact point, and it does arrive at the next one.
5. A group climbs out only if I told it to, and then at the first exit. Only a flood strands it.
   Otherwise it keeps going, and finishes.
6. A completed trip earns points, a stranded group loses them, and each trip counts once.
7. I'm never dealt a day on which careful watching couldn't get everyone out. That includes taking a
   LEAVE back at a later contact point, with no warning on show.
8. A group that's making for an exit climbs out in exactly the minutes shown, unless it hears
   CONTINUE or a flood catches it.
9. I'm never told "A good call" when the group could still have finished.

## Other rules
- A message waits at the base until its group is at a contact point. A later one replaces it.
- A message is shown as unable to reach its group if the group will finish or climb out before it's
  next in contact. But a second LEAVE that can't arrive leaves "LEAVE heard" on show.
- A group waits up to 8 extra minutes at a contact point, and then goes on by itself. Hearing either
  message ends that wait. CONTINUE takes back a LEAVE if the group hears it before the exit.
- A group whose last heard message is LEAVE crosses a contact point at its own pace, and makes no
  call. It still hears and acknowledges a message there. Its countdown to the exit is on show from
  the minute that it hears LEAVE.
- A flood is 40 mm/h of runoff, summed over the streams that have joined. Runoff is the rain times
  the ground's wetness.
- Each slope has an automatic gauge, which may fail for the rest of the day, and one at a hut, which
  never fails but reports only every 10 minutes. A slope's numbers are from its latest report, so
  beside a dead gauge they can be nine minutes old.
- The base always knows where its groups are. It sees a canyon's real water only once that trip has
  ended.
- A day ends when all three trips have. A stranded group is back at work the next morning, and the
  ground's wetness at dawn comes from the forecast, not from the day before.
- A climb out is judged from the minute in which the group heard the LEAVE that it obeyed, which is
  the first since it last heard CONTINUE. The evening says whether CONTINUE, then and at once at each
  later contact point, would have finished the trip, or else whether other waits could have. If not,
  it was a good call, and the time given is when the group that never waited is stranded.
- The replay moves two minutes at a time, and keeps the evening's score on show.
- If the base said nothing, one group would be stranded on Monday, up to two on Tuesday and
  Thursday, one or two on Wednesday, and one to three on Friday.
- The clock slows while a group waits for an answer, from the first minute of its call. It stops for
  the guide, for the question before quitting, and while the terminal is too small.
- From when Monday's groups go in until the week's results are shown, q asks first, on every screen.
  Then y quits, and n, q or Esc returns to just where the player was. The game's other keys, such as
  Enter and ?, do nothing meanwhile. At other times, and while the terminal is too small, q quits at
  once. Ctrl-C always does.
- "Play another week" uses the next seed. Nothing is saved.
