# Notes

## Open questions
None.

## Rules that must always hold
1. The whole units of flow leaving the open vents add up to the supply from below.
2. A larva settles only on bare rock where heat, sulfide and oxygen are all tolerable.
3. A settled worm never moves.
4. Every open vent leads out to the sea, and no rock or worm hangs in the water.
5. Everything that I drill or plug gets a layer of its own, which shows in my tower whenever I look
   or quit. A move that's refused changes nothing.
6. No key and no size of window crashes the game, and my terminal is put back when it ends.
7. On any terminal, I can tell the band, the core, foodless water and rock apart.
8. No single key but Ctrl-C ends a game that's under way, and declining to quit or to start again
   changes nothing in it.
9. The same seed and the same moves always give the same game.
10. The survey's forecast is exactly what happens, if I make the plan and no other move.
11. Until I press Enter, nothing that I do in the survey changes the game or how it will go.
12. The worms alive now, plus those that settle, less those that die, are the worms forecast.
13. A field that I start again plays exactly as it does when I run the program with its seed. Nothing
    is left of the earlier try.
14. In the survey, a plug that's planned on a vent's letter closes that vent and no other.

## Other rules that a player would notice
- A year is 240 ticks, at eight a second. Time stops on the help and layers screens, and in the
  survey.
- The game ends after its last year. Losing every worm doesn't end it, since larvae keep drifting
  in.
- The last vent can't close. Plugging it is refused, and when deposits would choke it, the pressure
  blows it wide again.
- "Bare rock" is a place in the water with rock below or beside it, and with no worm, crab or vent
  in it.
- The supply starts at 24, stays from 12 to 40, and changes by 3 to 12 at each new year. It's shared
  in proportion to the vents' widths, and a narrow vent may get none.
- You hold up to three drill bits, and get one back each half year. Plugs are free.
- The seafloor can't be drilled, but rubble can.
- A vent chokes in about three years, and sooner if its flow is 1 or 0.
- Rock grows in proportion to flow, only near its vent and within about 14 columns of the trunk,
  which narrows with height. It never shuts water in.
- A worm in bad water loses health: slowly from hunger, faster without oxygen, and fastest from
  heat. It recovers in good water, and doesn't die of age. Healthy adults release larvae.
- A worm dies at once if it's buried or drilled, or if its rock falls.
- More worms draw more crabs. A crab walks into water above 22 °C only to get out of warmer. It dies
  above 40 °C, and leaves when it's full.
- A slender spire cracks once its neck has had no fresh rock for a little over a year, and falls ten
  seconds later unless it gets some. Its vents reopen at the stump, and merge if they share a pipe.
  About half of it lands as rubble in its old colors, and a piece whose layer has no rock standing
  always does.
- A move's mark, `∘` or `×`, goes at the end of the vent's pipe. If that's the seafloor or the last
  rock of a layer, it goes in the nearest of the chimney's rock that isn't.
- A drill that's aimed in a crack, or at a place that shares a side with it, cements the crack by
  the next tick, wherever the vent opens. The cemented rock stays in its layer.
- Vents' letters repeat after Z.
- The layers screen scrolls to the top of the layer that's selected.
- The layers screen and the printed tower show a falling piece as rubble in the air, at the nearest
  place that has no other rock, and in front of any worm. It's peeled with the rest of its layer.
- In 256 colors or more, two layers share a color only if they're a multiple of 22 apart, and those
  may touch.
- In 256 colors, a layer's rock has no rings or shading, and is in its swatch's color on the sea,
  the layers screen and the printed tower. No water or animal has that color. A pipe hides its rock,
  and is dark in every layer.
- With 16 colors the layers' colors repeat after 8, but each layer differs from the one before it,
  in the tower and in the list. All rock shows against the sea. Healthy worms are red, and rock
  never is.
- In 256 colors, foodless water is never in the seafloor's gray, nor a fading worm in the color
  behind it.
- Every word and sign outside the scene can be read on both white and black. It's in the terminal's
  own colors, or has a contrast of at least 3 to 1 with what's behind it, taking xterm's values for
  the 16. The swatches in the list of layers are exempt. The help's signs have the sea behind them.
- The status line shows only the latest news, for six seconds. A message that's repeated while it's
  showing gets no more time.
- `?` opens the help from the sea, the layers or the survey. Leaving it goes back there, to the same
  layer, or the same plan and month.
- `s` on the sea opens the survey, until the game is over. Its plan starts empty. The usual rules
  judge each move, as if the earlier ones were made, and all are made at the present tick.
- In the survey, `p`, Tab, Shift-Tab and the `›` beside a vent go by the letters as they're drawn in
  the month shown, with the usual reach. A vent that's closed by then can be aimed at from an
  earlier month. The present decides whether it's the last vent.
- In the survey, `c` and `d` act on the present chimney as the plan leaves it. The bits and the
  warning of a crack go by that too. The scene, the probe, the supply and the vents are the
  forecast's, and the title bar is the real game's. Space, `f`, `v`, `n` and `r` do nothing.
- A month is 20 ticks. The survey always opens 3 months ahead, and goes from 0, the moment after the
  moves, to 6. A month that's past the game's end shows its end.
- The survey counts the worms alive, those of them in good water, and the free homes, which are bare
  rock in good water, with the plan and with no move. With the plan, it counts the worms that settle
  and die between now and then. One that's buried, drilled or fallen dies of rock, even if the plan
  itself drills it. Any other death goes to whatever took the last of the worm's health.
- Leaving the survey keeps the cursor where it is, and the game paused, running or fast as it was.
  A refusal that the survey gave isn't shown on the sea.
- When the vents don't all fit, on the sea or in the survey, the list has the newest that do, in the
  usual order, and ends in `…`. If the vent that `›` marks isn't among those, it takes the place of
  the oldest of them. At 80 by 24 the survey has room for four.
- Ctrl-H is Backspace, since some terminals send that.
- A game is under way from its first tick or move until it's over. A move that's refused or only
  planned doesn't count. Then `q` asks, on any screen: "Press q again to quit, or any other key to
  play on." Time stops until a key is pressed. A second `q` quits, and any other key but Ctrl-C only
  takes the question away. At other times one `q` quits.
- `r`, on the sea or the layers, starts again the field whose seed quitting would print. It does
  nothing on the help. The new try is on the sea, paused before the first tick, at normal speed and
  with the cursor where it starts. The status line says "Seed 5 again. Press space to start.", with
  that seed, and clears as other messages do. The earlier try isn't printed.
- In a game that's under way, `r` asks in the same way as `q`: "Press r again to start over, or any
  other key to play on." Each of those two keys only takes the other's question away. At other times
  one `r` starts again.
- Once a game is over, `n` goes on to the next seed, however many times this one was tried. The sea
  and the layers then give the whole result and name `n` and `r`, at 80 by 24.
- Alt and a letter count as two keys, Esc and that letter, as the terminal sends them.
- Nothing is saved. Ctrl-C never asks, exits with 130 and prints no tower.
