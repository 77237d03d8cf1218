# Rain Above the Canyon

A terminal game. Three guided groups are descending three sunny canyons, and only you can see the
rain gauges on the mountain above them. Let them finish, hold them on high ground, or call them out
before the water comes. A game is a week of five days, and takes ten to fifteen minutes.

```
━ 1 Fern Gorge  Ines's climbing club (quick) ━━━━━━━━━━━━━━━━━━━━━━━━━ WARNING ━
 Mossback     5  74%  · · · · · · ▲▁▁▁▂▂▂▂▂▂▃▃▃▄▄▄▅▅▅▅▅▅▅▅▆▆▇▇▇▇▇▇▇▇▇▇▆▆▇▆▆▆▆▆▆▆
 Cloud Pass   0  38%  ·  ▲─────────────────────▁▁▁▁▁▁▁▂▂▂▂▂▂▃▃▃▃▃▃▃▃▄▃▃▃▃▄▄▄▄▄▄▄
 The Piton   19  44%  ▲▂▂▃▃▃▃▃▃▃▃▃▃▂▂▂▂▂▂▂▂▂▁▁▁▁▁▁▁ │            │       ▁▁▁▁▁▁▁
 Out of contact, next radio in 4 min       ╘═H══E═══@═R══E════H═E╧═══R══E══════⚑
                                               +5       +14    +21     +29  +100
```

Each gauge's readings slide right at the speed of the water. A bar's height is the rain, and its
color is how much of that the ground sheds: yellow is half a flood or more, and red is a whole one.
Your group is the `@`, and its title line says WARNING while a yellow or red bar is above it or to its
left. It hears you only at an `R` or an `H`, and can climb out only at an `E`.

An `H` is high ground. HOLD keeps a group there, safe from any flood, or sends it nonstop from an `R`
to the next `H`. CONTINUE or LEAVE brings it down, even into a flood.

You can take back your latest message to a group until it's heard, at no cost, and any that it
replaced is waiting again. After that it's too late, with one exception: if a CONTINUE, or a HOLD at
an `R`, ended a wait and the group is still there, it goes back to waiting, with no message on its way.
Repeating the message that's waiting doesn't count as sending another.

If a group reaches an `R` or an `H` during a WARNING, and the message that you sent ahead would be
careless there, the game pauses and asks "Still send CONTINUE?" or the like. That's any CONTINUE, a
HOLD at an `R`, or a LEAVE that would bring it down from a hold. Change the message if you like, and
press Space.

A completed trip earns 100 points, less one for every two minutes held, and an exit earns what's
written below it. A stranded group costs 200. One whose holds total 90 minutes is lifted out, and
costs 50.

## Running it
It needs a color terminal of at least 80 by 24.

    stet build
    tmp/main              # a new week
    tmp/main --seed 42    # the same weather every time

| Key | What it does |
|-|-|
| 1, 2, 3, ↑, ↓ | Choose a group |
| c, l, h | Send it CONTINUE, LEAVE or HOLD |
| u | Take back your latest message to it |
| Space, f | Pause, or change speed |
| ←, → | In the evening, replay the day with the real water shown |
| p | On the results, play another week |
| Enter, ?, q | Go on, read the guide, quit (which asks first during a week) |

## What's proved
Each of these holds whenever the game gives an answer. That it never crashes or hangs is only tested.

**The water**
- A place is flooded exactly when 40 mm/h or more of runoff is passing it. That's the rain that fell
  upstream, at least 15 minutes earlier, times the wetness of the ground that it fell on.
- The ground keeps the rain that it doesn't shed, until it's full, and drains slowly. Nothing else
  wets it. The same rain never sheds less water from wetter ground. That the weather gives each slope
  its own rain, and each canyon its own slopes, is only tested.
- When a group is stranded, the gauges upstream had reported a flood's worth of that runoff at least
  five minutes before, whichever automatic ones had failed. A report is never wrong or early.
- The report that's chosen for a bar over a canyon, from its stream's junction on, is that of the
  water passing that very cell. Putting the bar on the screen is only tested.

**The groups**
- A group starts at the top of its canyon, meaning to go on, and with no message on its way.
- A group hears a message only at a contact point, and one that's left waiting is heard at the next.
  The game knows exactly whether a group will be in contact again, unless a flood catches it first.
  Showing that as "can't reach them" is only tested.
- Apart from its holds, a group crosses each cell at its own pace, and waits only at a contact point,
  for up to 8 minutes. Every trip ends, and one that's left alone in a canyon that doesn't flood is
  completed.
- No flood strands a holding group, and it makes no call. It stays where it is until it's sent
  CONTINUE or LEAVE, or is lifted out, which happens just when its holds total 90 minutes. Neither the
  minute in which it arrives nor the one in which it comes down counts as held. That the high ground
  is at the first and third contact points is only tested.
- A group climbs out exactly when it's at an exit and the last thing it heard was LEAVE. Short of
  that or the finish, it's stranded exactly when its place is flooded and it isn't holding.
- A group that's making for an exit always has a countdown. It's exact, unless the group hears a
  different message or a flood catches it. The same goes for one that's making for high ground, unless
  its HOLD is taken back at the R. That there's always such a place ahead, and that the countdown is
  on show all the way, are only tested.

**The game**
- A group that you've handled with care is never stranded, and there's always a careful choice. Only
  four things are careless, and only during a warning: letting a group hear CONTINUE, letting its wait
  for an answer run out, letting it hear HOLD at an R, and bringing it down from a hold. A message
  counts when it's heard, even if you sent it before the warning, or u brought it back.
- A tick of the clock pauses the game exactly when it leaves a group about to hear a careless message,
  and gives each such group its "Still send" notice. It also pauses if u puts a careless message in
  place of a careful one that was sent ahead. Drawing that notice, clearing it, and that the pause
  lasts until Space are only tested.
- A warning lasts while a gauge has reported half a flood or more that's level with the group or
  behind it. Showing that as WARNING, and as a yellow or red bar, is only tested.
- The verdict is "A good call" exactly when the group climbed out, and no messages, waits or holds
  could have finished the trip from where it stood when it heard the LEAVE that it obeyed. Working out
  where it stood, and whether u could have had it waiting again, is only tested. So is the rest of a
  verdict, including its time and whether it says "with a hold".
- A day's "possible" score is the most that any messages could have earned, with holds at their
  price. That u can't beat it is only tested.
- A completed trip is worth 100, less one for every two whole minutes held. A stranding is worth -200,
  being lifted out -50, and a climb out from 0 to 35. It's added to the score once, in the minute that
  it ends, and the score is kept until the week's results.
- If you try to send HOLD to a group that's past its last H, nothing is sent, and its waiting message
  is left alone. Showing "No high ground ahead" is only tested.
- A message goes to the chosen group alone, and changes nothing else in the canyons. A tick of the
  clock plays one minute in each. Neither happens behind the guide or the question before quitting,
  and the clock doesn't tick while it's paused. The evening comes just when the last trip has ended.
  Which key does what, and how often the clock ticks, are only tested.
- Taking a message back touches no other group, moves nobody and costs nothing. It goes back one
  step, and does nothing once the trip has ended, or behind the guide or the question.
- If you send a message and take it straight back, the week is exactly as it was. A repeat of the
  waiting message, or a refused HOLD, doesn't change which message u is for. That u still takes it
  back after other keys, or after the clock has ticked, is only tested.
- Once your messages to a group have been heard, none is waiting until you send another, whatever u
  does. A group that's out of contact, making for an exit or holding gets new orders only by hearing
  a message. Just when another goes back to waiting, and u's notices, are only tested.
- Going on leads from each evening to the next morning, and from Friday's to the results. Choosing a
  group, pausing, changing speed, the guide, the question and the replay all leave the week as it was.
- The results and the week's seed are kept until you ask for another week.

## What's checked as it runs
Care is enough only because every day is checked before it's dealt: the game searches for a careful
way to strand a group, and deals another day if there is one. That check is proved to pass exactly
the days that have none. That such a day turns up, and how soon, is only tested.

## What's only tested
Besides what's named above: making the weather, how many groups a silent base would lose, the log,
the replay, that q asks first, and everything that's drawn. That includes that the screen gives away
no rain that's yet to fall, and doesn't draw a canyon's real water until its trip has ended.

The tests read every bar in all three canyons, on samples of the week's five kinds of day, and play
such days by the colors alone, and by WARNING alone. They check "possible" and the verdicts against
timetables on random floods. A script plays a week through the built game, and checks that dealing a
day, drawing an evening and showing the results each take under a second.
