# Reviews

## 2027-01-07, after "Let me try the same vent field again"

### What I tried
- The built program in a real terminal: `r` on the help, the sea and a finished game, `r` and `q` as
  answers to each other, keys that arrive together, a held key, a paste, keypad codes, Ctrl-Z,
  windows from 1 by 1 to 300 by 100, bad seeds and piped output. Also 256 colors, 16 and none. A
  whole game of seed 5 with no move scored 118, as the ticket says.
- Over 1,000 whole games through a caller of my own, in eight styles that go from no move to the
  most that the bits allow (67 layers, or 9 open vents), and 300 more with no move. None panicked.
  The 1,000 all ended with some rock of every layer standing.

I found one bug, which is small. Nothing was wrong with `r` itself.

### Bug: in 256 colors, a move's layer can be the same gray as the chimney that it grows on
**Input.** Run `TERM=xterm-256color tmp/main --seed 5`, with `COLORTERM` unset. Press Enter, and
then `d` `p` three times. Early in year 2 press `d` `p` again, which begins layer 11. When year 3
begins, press `v`, or quit.

**Right answer.** Layer 11 is green, as it is in the list, and stands out from the first chimney.
SPEC.md promises "a tower whose colored layers record everything you tried", and NOTES.md says that
in 256 colors the layers' colors repeat after 22.

**What it did.** The list shows layer 11 in green (color 65), but the rock that it grew in year 2 is
gray (239), on the layers screen and in the printed tower. Layers 1 and 3, which it touches, are
that same 239, so the year's growth looks like rock from "before you came". Only peeling shows where
it is. Layers 1 and 3 also match each other in every game, in the list too.

### For the owner to decide
1. **One `r` doesn't start over in the middle of a game.** It asks first, where the ticket says that
   it starts the field again. This is the open question in NOTES.md, and it's still open.
2. **In 256 colors, the sea shows most early layers in the same few grays.** In a game of eight
   moves, nearly all of the chimney was in colors 237 to 240, whatever its layer. So "New rock is
   now bright pyrrhotite" brings no new color until you press `v`. No rule says that it must.
3. **Quitting while a spire falls can print a tower that lacks a move's layer.** Rule 5 says that a
   layer never vanishes, and README.md allows for one that's on its way down. But the printed tower
   doesn't show falling pieces. On seed 5, drill at (27, 9) and plug B before the first tick, and
   drill at A and plug C at tick 300. At tick 380 the spire falls, and the tower that would be
   printed has nothing of layer 4. A fall takes up to five seconds to land.
4. **At 80 by 24, the survey can hide the vent that you're planning.** It lists the first four, and
   a new one goes last. With A to D open, a planned E has no row, so its flow isn't shown. Only a
   `…` says that there's more.
5. **Two open vents can share a letter.** Keep A, and drill and plug with every bit. The 26th drill,
   in year 12, opens a second A, so "plugged A" could mean either.
6. **Less of a spire lands than the "about half" in NOTES.md.** Over all my games it was 37%, and
   in a few a whole spire of 20 places or more left no rubble.
