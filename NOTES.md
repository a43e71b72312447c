# Notes

## Open questions
- **What happens when the last vent closes?** The flow has to add up to the supply, so it can't
  close. Plugging it is refused, and when deposits would choke it, the pressure blows it wide again.
- **Does the game end?** The spec doesn't say. It lasts a fixed number of years, so that there's a
  finished tower to look at. Losing every worm doesn't end it, since larvae keep drifting in.
- **What's "bare rock"?** A place in the water with rock below or beside it, and with no worm, crab
  or vent in it.
- **Should a terminal with only 16 colors get none?** It gets the nearest ones. So the band looks
  like the foodless water beside it, some rock looks like the sea, and some layers match the next.
  With no color the sea can all be read by shape, but the worms aren't red and the layers only show
  by peeling.
- **Must every layer have a color of its own?** They repeat after 22, and a game can have 67. In
  most busy games, two layers of one color end up touching, and only the probe and peeling tell them
  apart. More colors would be harder to tell from their neighbors.
- **Should news wait its turn?** The status line shows only the latest, so a crack at the new year
  hides the change of supply. The panel always shows both. A queue would lose nothing, but could
  hold up the warning of a crack.

## Rules that must always hold
1. The whole units of flow leaving the open vents add up to the supply from below.
2. A larva settles only on bare rock where heat, sulfide and oxygen are all tolerable.
3. A settled worm never moves.
4. Every open vent leads out to the sea, and no rock or worm hangs in the water.
5. Everything that I drill or plug gets a layer of its own, which never vanishes from the tower. A
   move that's refused changes nothing.
6. No key and no size of window crashes the game, and my terminal is put back when it ends.

## Other rules that a player would notice
- A year is 240 ticks, at eight a second. Time stops on the help and layers screens.
- The supply starts at 24, stays from 12 to 40, and changes by 3 to 12 at each new year. It's shared
  in proportion to the vents' widths, and a narrow vent may get none.
- You hold up to three drill bits, and get one back each half year. Plugs are free.
- The seafloor can't be drilled, but rubble can.
- A vent chokes in about three years, and sooner if its flow is 1 or 0.
- Rock grows in proportion to flow, only near its vent and within about 14 columns of the trunk,
  which narrows with height. It never shuts water in.
- A worm in bad water loses health: slowly from hunger, faster without oxygen, and fastest from
  heat. It recovers in good water, and doesn't die of age. Healthy adults release larvae.
- A worm dies at once if it's buried or drilled, or if its rock falls.
- More worms draw more crabs. A crab walks into water above 22 °C only to get out of warmer. It dies
  above 40 °C, and leaves when it's full.
- A slender spire cracks once its neck has had no fresh rock for a little over a year, and falls ten
  seconds later unless it gets some. Its vents reopen at the stump, and merge if they share a pipe.
  About half of it lands as rubble in its old colors, and a piece whose layer has no rock standing
  always does.
- A move's mark, `∘` or `×`, goes at the end of the vent's pipe. If that's the seafloor or the last
  rock of a layer, it goes in the nearest of the chimney's rock that isn't.
- A drill that's aimed in a crack, or at a place that shares a side with it, cements the crack by
  the next tick, wherever the vent opens. The cemented rock stays in its layer.
- Vents' letters repeat after Z.
- The layers screen scrolls to the top of the layer that's selected.
- Nothing is saved, and `q` doesn't ask first. Ctrl-C exits with 130 and prints no tower.
