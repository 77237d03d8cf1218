# Notes

## Open questions about the spec
- The spec gives points for completed trips, and is silent on a group that's called out. Here it
  earns a little for the distance it covered, so that reaching one more exit is worth a thought.
- "Soaked ground sheds water faster" is taken to mean that more of each minute's rain runs off. The
  water's speed down a stream doesn't change, so that the player can time it by eye.

## Rules that must always hold
1. Every flood comes from rain that fell upstream, and the water takes time to get there.
2. A working gauge has shown me that rain before the water reaches my group.
3. The same rain never sheds less water from wetter ground.
4. My message arrives only at a marked contact point, and it does arrive at the next one.
5. A group climbs out only if I told it to, and then at the first exit. Only a flood strands it.
6. A completed trip earns points, a stranded group loses them, and each trip counts once.
7. I'm never dealt a day on which careful watching couldn't get everyone out.
