# Reviews

## 2027-01-07, after "Let me try the same vent field again"

### What I tried
- The built program in a real terminal: `r` on the help, the sea and a finished game, `r` and `q` as
  answers to each other, keys that arrive together, a held key, a paste, keypad codes, Ctrl-Z,
  windows from 1 by 1 to 300 by 100, bad seeds and piped output. Also 256 colors, 16 and none. A
  whole game of seed 5 with no move scored 118, as the ticket says.
- Over 1,000 whole games through a caller of my own, in eight styles that go from no move to the
  most that the bits allow (67 layers, or 9 open vents), and 300 more with no move. None panicked.
  The 1,000 all ended with some rock of every layer standing.

I found one bug, which is small. Nothing was wrong with `r` itself.

### Bug: in 256 colors, a move's layer can be the same gray as the chimney that it grows on
**Input.** Run `TERM=xterm-256color tmp/main --seed 5`, with `COLORTERM` unset. Press Enter, and
then `d` `p` three times. Early in year 2 press `d` `p` again, which begins layer 11. When year 3
begins, press `v`, or quit.

**Right answer.** Layer 11 is green, as it is in the list, and stands out from the first chimney.
SPEC.md promises "a tower whose colored layers record everything you tried", and NOTES.md says that
in 256 colors the layers' colors repeat after 22.

**What it did.** The list shows layer 11 in green (color 65), but the rock that it grew in year 2 is
gray (239), on the layers screen and in the printed tower. Layers 1 and 3, which it touches, are
that same 239, so the year's growth looks like rock from "before you came". Only peeling shows where
it is. Layers 1 and 3 also match each other in every game, in the list too.

### For the owner to decide
1. **One `r` doesn't start over in the middle of a game.** It asks first, where the ticket says that
   it starts the field again. This is the open question in NOTES.md, and it's still open.
2. **In 256 colors, the sea shows most early layers in the same few grays.** In a game of eight
   moves, nearly all of the chimney was in colors 237 to 240, whatever its layer. So "New rock is
   now bright pyrrhotite" brings no new color until you press `v`. No rule says that it must.
3. **Quitting while a spire falls can print a tower that lacks a move's layer.** Rule 5 says that a
   layer never vanishes, and README.md allows for one that's on its way down. But the printed tower
   doesn't show falling pieces. On seed 5, drill at (27, 9) and plug B before the first tick, and
   drill at A and plug C at tick 300. At tick 380 the spire falls, and the tower that would be
   printed has nothing of layer 4. A fall takes up to five seconds to land.
4. **At 80 by 24, the survey can hide the vent that you're planning.** It lists the first four, and
   a new one goes last. With A to D open, a planned E has no row, so its flow isn't shown. Only a
   `…` says that there's more.
5. **Two open vents can share a letter.** Keep A, and drill and plug with every bit. The 26th drill,
   in year 12, opens a second A, so "plugged A" could mean either.
6. **Less of a spire lands than the "about half" in NOTES.md.** Over all my games it was 37%, and
   in a few a whole spire of 20 places or more left no rubble.

## 2027-01-07, a second review of the same code

### What I tried
- The built program: SIGTERM, SIGINT, SIGHUP and SIGQUIT on the sea and at the question in a survey,
  a terminal that closes, and eleven settings of `TERM` and the like. After each signal the terminal
  was put back. A year takes 30 seconds, even with a key held, and a stopped program doesn't rush to
  catch up.
- The colors that it sends outside the scene, and a whole game in each of 24-bit color, 256 and 16.
  No glyph in my samples of the scene was in its own background's color.
- 4,000 whole games through a caller of my own, in four styles, two of which drill every crack. None
  panicked, and every crack that was called cemented had fresh rock. In 136 a spire fell at the last
  tick that it can, yet no game ended with a piece still falling or a layer missing.

I found one bug, in the help's colors, and none in the game's rules.

### Bug: on a terminal with a white background, the help's keys can't be read
**Input.** Run `tmp/main` in a terminal with a light theme, and look at the help that it opens with.

**Right answer.** The help shows which key does what. README.md names the colors and the size that a
terminal needs, and doesn't ask for a dark one. The scene paints its own background, and the help's
sentences are in the terminal's own text color, so both suit either theme.

**What it did.** All nine names of keys, from `arrows` to `r`, are white on the terminal's own
background. So are the signs for a crack, a drill, a plug and rubble, and the crab is pale yellow.
With `TERM=xterm` they're bright white (SGR 97), with `TERM=xterm-256color` color 255, and in 24-bit
color (244, 241, 232). On white, that's a contrast of 1.0 to 1.2, where 1 is none. So a new player
reads "pause, or go fast" with no key beside it, and no other screen names `f`. I read those colors
from the program's output, since this machine has no terminal with a window. `NO_COLOR=1` avoids it.

### For the owner to decide
The numbers go on from the review above.

7. **In the survey, `p` on one vent's letter can plug another vent.** The letters are drawn where the
   forecast has them, but `p` goes by where the vents are now, as NOTES.md says. With `--seed 7`,
   press Enter, `r`, `s`, and then `l l k k d k k`. The cursor is on the letter B, and `p` plans to
   plug A. Only the `›` in the list warns of it. In games of random moves, at 3 months, aiming at a
   letter would plug another vent 2% of the time, and find no vent 6% of the time.
8. **A crack can hide the news of a new year's supply.** When both come in one tick, only the crack
   is told, though the panel has the new supply. That was so for about one crack in five. Leave seed
   5 alone, and year 4 begins with no word of its surge from 29 to 35.
9. **A finished game can say "Cracking! Press c" for good.** Leave seed 3 alone to the end, and press
   `v`. A drill there does nothing, and no message says why. Of 1,000 games with no move, 226 ended
   with a crack.
10. **A pipe is drawn over a crack, and can hide all of it.** The warning and `c` still work. It's
    rare: 5 of about 20,000 cracks lay wholly in pipes.
11. **With 16 colors, "Water: no food" and "Water: no oxygen" are dark blue** on the terminal's own
    background, which may be hard to read on black.
