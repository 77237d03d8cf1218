# Rain Above the Canyon

This is a terminal game about deciding when to call people out of danger that they can't see. Three
guided groups are descending three sunny canyons, and only you can see the rain gauges on the
mountain above them. You can let them finish, hold them on high ground, or call them out before the
water comes. A game is a week of five days, and takes ten to fifteen minutes.

## A first day
The game needs a color terminal of at least 80 by 24. A seed gives the same weather every time, and
without one you get a new week.

    stet build
    tmp/main --seed 96

1. Press Enter three times, to pass the title, the guide and Monday's forecast. The clock starts at
   08:00.
2. Press c within three seconds, to send CONTINUE to Maya's group. At 08:08 the group comes into
   radio contact with heavy rain on its way, so the game pauses. The screen begins like this:

```
 Monday 08:08   PAUSED           Storms drift ↓                         Score 0
 slope     mm/h  wet  runoff: ▄ light ▄ heavy ▄ flooding  R radio H high E exit
━ 1 Fern Gorge  Maya's students (steady) ━━━━━━ Still send CONTINUE? ━ WARNING ━
 Mossback    11  36%  · · · · · · ▲▂▂▂▂▂▂▂▂▂▃▃▃▃▃▃▃▃▃▃▂▂▂▂▂▂▂▂▁▁▁▁▁▁▁▁
 Cloud Pass  39  43%  ·  ▲▄▅▄▄▅▅▅▅▅▅▅▅▄▄▄▄▄▃▃▃▃▂▂▂▂▂▂▁▁▁▁▁▁▁▁    │
 The Piton   45  46%  ▲▅▅▅▅▄▄▄▄▄▃▃▃▃▃▂▂▂▂▂▂▂▁▁▁▁▁▁▁▁▁▁▁          │
  ON THE RADIO, going on in 12 min         ╘═@══E═══╧═R══E════H═E╧═══R══E══════⚑
 CONTINUE sent, not heard yet                  +5       +14    +21     +29  +100
```

3. Press l to send LEAVE instead, and then Space to resume. At 08:20, Maya's line says "Climbed out
   safely. +5". With the CONTINUE, her group would have been stranded at 08:39.
4. Leave the other two groups to finish, which takes about two minutes. The day ends at 11:24 with
   "Today 205 of a possible 296". The verdict for Maya is "Safe, but with a hold, they could have
   finished."

## How to play
Each canyon has three gauges, whose readings slide right at the speed of the water. A bar's height
is the rain, and its color is how much of that the ground sheds: yellow is half a flood or more, and
red is a whole one. Your group is the `@`. Its title line says WARNING while a yellow or red bar is
above it or to its left.

A group hears you only at an `R` or an `H`, where it calls and waits up to 8 minutes for an answer.
A message that you send ahead waits until the group gets there. You can send three:

- CONTINUE has the group go on at once.
- LEAVE sends it nonstop to the next exit, `E`, where it climbs out.
- HOLD keeps it on high ground, `H`, safe from any flood, or sends it nonstop from an `R` to the
  next `H`. CONTINUE or LEAVE brings it down again, even into a flood.

A completed trip earns 100 points, less one for every two whole minutes held, and an exit earns
what's written below it. A stranded group costs 200. A group whose holds total 90 minutes is lifted
out, which costs 50. A warning can outlast a hold, so waiting for one to clear can end that way.

Many warnings come to nothing, and the skill is in telling which. But nobody is stranded if you play
with care. Only four things are careless, and only during a warning: letting a group hear CONTINUE,
letting its wait for an answer run out, letting it hear HOLD at an `R`, and bringing it down from a
hold. A message counts when it's heard, even if you sent it before the warning.

| Key | What it does |
|-|-|
| 1, 2, 3, ↑, ↓ | Choose a group |
| c, l, h | Send it CONTINUE, LEAVE or HOLD |
| u | Take back your latest message to it |
| Space, f | Pause, or change speed |
| ←, → | In the evening, replay the day with the real water shown |
| p | On the results, play another week |
| Enter, ?, q | Go on, read the guide, quit (which asks first during a week) |

### Taking a message back
You can take back your latest message to a group until it's heard, at no cost, and any that it
replaced is waiting again. After that it's too late, with one exception: if a CONTINUE, or a HOLD at
an `R`, ended a wait and the group is still there, it goes back to waiting, with no message on its
way. Repeating the message that's waiting doesn't count as sending another.

### When the game pauses by itself
If a group reaches an `R` or an `H`, and the message that you sent ahead would be careless there,
the game pauses and asks "Still send CONTINUE?" or the like. Change the message if you like, and
press Space.

## What's proved
The compiler proves these rules for all weather and all play, whenever the game gives an answer.
They are about what the game works out, and not about how it's drawn.

- A place is flooded exactly when 40 mm/h or more of runoff is passing it, from rain that fell
  upstream at least 15 minutes earlier. The same rain never sheds less water from wetter ground.
- When a group is stranded, the gauges had reported that flood at least five minutes before.
- A message goes to the chosen group alone. It's heard only at a contact point, and one that's left
  waiting is heard at the next.
- Short of the finish, a group climbs out exactly when it's at an exit and last heard LEAVE.
  Otherwise it's stranded exactly when its place is flooded and it isn't holding. Every trip ends.
- A countdown to an exit is exact, unless the group hears a different message or meets a flood.
- There's always a careful choice, and a group that's handled with care is never stranded. That
  rests on a check that's made as each day is dealt, which is proved to pass just the days where
  it's true.
- A tick of the clock pauses the game exactly when a group is about to hear a careless message.
- Taking a message back moves nobody, costs nothing and touches no other group. It leaves no message
  waiting once yours have been heard. If you send one and take it straight back, the week is as it
  was.
- Each trip's points are added to the score once, and the results stay until you ask for another
  week.
- A day's "possible" score is the most that any messages could have earned.
- The verdict is "A good call" exactly when the group climbed out, and no messages could have
  finished the trip from where the game reckons that it stood as it heard LEAVE.

`stet prove --list-claims` lists every claim, including smaller ones that aren't given here.

## What's only tested
- Everything that's drawn is only tested, including that the screen gives away no rain that's yet to
  fall. So are the keys, the clock's speed, the notices' wording, the log and the replay.
- So are making the weather, where the high ground is, and that a fair day turns up soon.
- For u, tests check just when a group goes back to waiting, that a message can still be taken back
  after other keys or a tick, and that u can't beat the "possible" score.
- For a verdict, tests check where the group stood, and all of the words but "A good call".
- That the game never crashes or hangs is only tested. A script plays a week through the built game,
  and checks that dealing a day, a step of the replay and showing the results each take under a
  second.

`stet prove` checks the proofs, and `stet test --scripts` runs the tests.
