# Notes

## Rules that must always hold
1. The whole units of flow leaving the open vents add up to the supply from below.
2. A larva settles only on bare rock where heat, sulfide and oxygen are all tolerable.
3. A settled worm never moves.
4. Every open vent leads out to the sea, and no rock or worm hangs in the water.
5. Everything that I drill or plug gets a layer of its own, which shows in my tower whenever I look
   or quit. A move that's refused changes nothing.
6. No key and no size of window crashes the game, and my terminal is put back when it ends.
7. On any terminal, I can tell the band, the core, foodless water and rock apart.
8. No single key but Ctrl-C ends a game that's under way, and declining to quit or to start again
   changes nothing in it.
9. The same seed and the same moves always give the same game.
10. The survey's forecast is exactly what happens, if I make the plan and no other move.
11. Until I press Enter, nothing that I do in the survey changes the game or how it will go.
12. The worms alive now, plus those that settle, less those that die, are the worms forecast.
13. A field that I start again plays exactly as it does when I run the program with its seed. Nothing
    is left of the earlier try.
14. In the survey, a plug that's planned on a vent's letter closes that vent and no other.

## Other rules that a player would notice

### Time
- A year is 240 ticks, at eight a second, and a month is 20. Time passes only on the sea.
- Losing every worm doesn't end the game, since larvae keep drifting in.

### Vents and rock
- The supply starts at 24, stays from 12 to 40, and changes by 3 to 12 at each new year. It's shared
  in proportion to the vents' widths, and a narrow vent may get none.
- A vent chokes in about three years, and sooner if its flow is 1 or 0. The last one can't close:
  plugging it is refused, and when it would choke, the pressure blows it wide again.
- Vents' letters repeat after Z.
- You hold up to three drill bits, and get one back each half year. Plugs are free.
- A drill reaches across six columns of water, and a plug three. A row counts as two columns. The
  seafloor can't be drilled, but rubble can.
- A move's mark, `∘` or `×`, goes at the end of the vent's pipe. If that's the seafloor or the last
  rock of a layer, it goes in the nearest of the chimney's rock that isn't.
- Rock grows in proportion to flow, only near its vent and within about 14 columns of the trunk,
  which narrows with height.
- A slender spire cracks once its neck has had no fresh rock for a little over a year, and falls ten
  seconds later unless it gets some. A drill that's aimed in the crack, or at a place that shares a
  side with it, cements it wherever the vent opens. The cemented rock stays in its layer.
- A fallen spire's vents reopen at the stump, and merge if they share a pipe. About a third of it
  lands as rubble in its old colors, and a piece whose layer has no rock standing always does.

### Animals
- "Bare rock" is a place in the water with rock below or beside it, and with no worm, crab or vent
  in it.
- A worm has up to 200 points of health. Each tick in bad water takes 5 for heat, or else 2 for lack
  of oxygen, or else 1 for hunger, and good water gives back 2. No worm dies of age. Healthy adults
  release larvae.
- A worm dies at once, "of rock", if it's buried or drilled, or if its rock falls. Any other death
  goes to whatever took the last of its health.
- More worms draw more crabs. A crab walks into water above 22 °C only to get out of warmer. It dies
  above 40 °C, and leaves when it's full.

### The survey
- It opens from the sea until the game is over, always with an empty plan and 3 months ahead. Month
  0 is the moment after the moves, and a month that's past the game's end shows its end.
- Every planned move is made at the present tick, and judged as if the earlier ones were made. So
  `c`, `d`, the bits, the warning of a crack and whether a vent is the last go by the present
  chimney as the plan leaves it. The scene, the probe, the supply, the vents and aiming at one go by
  the month shown. The title bar is the real game's. Space, `f`, `v`, `n` and `r` do nothing.
- The worms that settle and die are counted with the plan, including any that it drills.
- Leaving it keeps the cursor where it is, and the game paused, running or fast as it was.

### Quitting and starting again
- A game is under way from its first tick or move until it's over. A move that's refused or only
  planned doesn't count.
- `q` works on any screen, and `r` on the sea or the layers. While a game is under way, each asks
  first: "Press q again to quit, or any other key to play on.", or "Press r again to start over, or
  any other key to play on." Time stops until a key is pressed. Any key but that one or Ctrl-C only
  takes the question away, even the other of the two.
- `r` starts the field whose seed quitting would print, on the sea, at normal speed and with the
  cursor where it starts. The status line says "Seed 5 again. Press space to start.", with that
  seed.
- At 80 by 24, a finished game's sea and layers give the whole result and name `n` and `r`. `n` goes
  on to the next seed, however many times this one was tried. After 4294967295 comes 0.
- Nothing is saved. Ctrl-C never asks, exits with 130 and prints no tower.

### The screen and the keys
- The status line shows only the latest message, for six seconds. One that's repeated while it's
  showing gets no more time. The sea and the survey never show each other's messages.
- Leaving the help goes back to where it was opened, with the same layer, or plan and month.
- When the vents don't all fit, the list has the newest that do, in the usual order, and ends in
  `…`. If the vent that `›` marks isn't among those, it takes the place of the oldest of them. At 80
  by 24 the survey has room for four.
- The layers screen scrolls to the top of the layer that's selected.
- The layers screen and the printed tower show a falling piece as rubble in the air, at the nearest
  place that has no other rock, and in front of any worm. It's peeled with the rest of its layer.
- Keys are taken as terminals send them: Ctrl-H is Backspace, and Alt with a letter is Esc and then
  that letter.

### Colors
- Layers' colors repeat after 22, and two that match may touch. With 16 colors they repeat after 8.
  A pipe hides its rock, and is dark in every layer.
- With fewer colors, things still stand apart. In 256, a layer's rock is in just its swatch's color,
  with no rings or shading, and no water or animal has that color. Foodless water is never in the
  seafloor's gray, nor a fading worm in the color behind it. In 16, all rock shows against the sea,
  healthy worms are red, and rock never is.
- Every word and sign outside the scene is in the terminal's own colors, or has a contrast of at
  least 3 to 1 with what's behind it, on both white and black, taking xterm's values for the 16. The
  swatches in the list of layers are exempt. The help's signs have the sea behind them.
