# Notes

## Open questions
- **What happens when the last vent closes?** The flow has to add up to the supply, so it can't
  close. Plugging it is refused, and when deposits would choke it, the pressure blows it wide again.
- **Does the game end?** The spec doesn't say. It lasts a fixed number of years, so that there's a
  finished tower to look at. Losing every worm doesn't end it, since larvae keep drifting in.
- **What's "bare rock"?** A place in the water with rock below or beside it, and with no worm, crab
  or vent in it.

## Rules that must always hold
1. The whole units of flow leaving the open vents add up to the supply from below.
2. A larva settles only on bare rock where heat, sulfide and oxygen are all tolerable.
3. A settled worm never moves.
4. Every open vent leads out to the sea, and no rock or worm hangs in the water.
5. Everything that I drill or plug gets a layer of its own, and a move that's refused changes
   nothing.
6. No key and no size of window crashes the game, and my terminal is put back when it ends.
