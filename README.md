# Rain Above the Canyon

A terminal game. Three guided groups are descending three sunny canyons, and only you can see the
rain gauges on the mountain above them. Let them finish, or call them out before the water comes.
A game is a week of five days, and takes ten to fifteen minutes.

```
━ 1 Fern Gorge  Ines's climbing club (quick) ━━━━━━━━━━━━━━━━━━━━━━━━━━━━━━━━━━━
 Mossback     5  74%  · · · · · · ▲▁▁▁▂▂▂▂▂▂▃▃▃▄▄▄▅▅▅▅▅▅▅▅▆▆▇▇▇▇▇▇▇▇▇▇▆▆▇▆▆▆▆▆▆▆
 Cloud Pass   0  38%  ·  ▲─────────────────────▁▁▁▁▁▁▁▂▂▂▂▂▂▃▃▃▃▃▃▃▃▄▃▃▃▃▄▄▄▄▄▄▄
 The Piton   19  44%  ▲▂▂▃▃▃▃▃▃▃▃▃▃▂▂▂▂▂▂▂▂▂▁▁▁▁▁▁▁ │            │       ▁▁▁▁▁▁▁
 Out of contact, next radio in 4 min       ╘═R══E═══@═R══E════R═E╧═══R══E══════⚑
                                               +5       +14    +21     +29  +100
```

Each gauge's readings slide right at the speed of the water. A bar's height is the rain, and its
color is how much of that the ground sheds: yellow is half a flood or more, and red is a whole one.
Your group is the `@`. It hears you only at an `R`, and can climb out only at an `E`. A completed
trip earns 100 points, an exit earns what's written below it, and a stranded group costs 200.

## Running it
It needs a color terminal of at least 80 by 24.

    stet build
    tmp/main              # a new week
    tmp/main --seed 42    # the same weather every time

| Key | What it does |
|-|-|
| 1, 2, 3, ↑, ↓ | Choose a group |
| c, l | Send it CONTINUE or LEAVE |
| Space, f | Pause, or change speed |
| ←, → | In the evening, replay the day with the real water shown |
| Enter, ?, q | Go on, read the guide, quit (which asks first during a week) |

## What's proved
- A flood is made of rain that fell upstream at least 15 minutes earlier.
- When a group is stranded, the gauges upstream had reported a flood's worth of that rain at least
  five minutes before, whichever of them had failed. A report is never wrong or early.
- The same rain never sheds less water from wetter ground.
- A group hears a message only at a contact point, and one that's waiting is heard at the next. A
  message goes to one group alone.
- A group climbs out exactly when it's at an exit and the last thing it heard was LEAVE. Short of
  that or the finish, it's stranded exactly when its place in the canyon is flooded.
- The countdown to an exit is exact, unless the group hears CONTINUE or a flood catches it. That
  it's on show all the way is only tested.
- A completed trip is worth 100, a stranding -200, and a climb out from 0 to 99. A trip that has
  ended stays as it is, and starting a new day doesn't change the score.

## What's checked as it runs
Before a day is dealt, the game plays it in every careful way, and deals another if any of those
strands a group. Careful means never letting a group go on from a contact point while there's a
yellow or red bar above it or to its left. A careful player may take a LEAVE back when there's none.
That check itself is only tested, and so is how soon a day that passes it turns up.

## What's only tested
Making the weather, how the ground soaks and dries, that enough runoff does make a flood, the rest of
the groups' timing, adding up the score, the log, the evening's verdicts, the keys, and everything
that's drawn, including that the bars match the gauges' reports.
