# Chimney of Red Worms

A game for the terminal. Hot mineral water builds a chimney on the seafloor, and tube worms can live
only where the edge of a plume touches its rock. You drill and plug vents to keep that band on the
colony, while deposits choke every opening, the supply surges and ebbs, crabs graze and old spires
topple. A game is fifteen years, or about eight minutes, and each worm scores one for each year that
it lives. Every move begins a new colored layer, so the tower records what you tried.

## Playing

    stet build
    tmp/main              # a new vent field
    tmp/main --seed 5     # the same one each time

It's best in a terminal with 24-bit color and at least 80 columns by 24 rows. With 35 rows, the
whole world shows without scrolling.

| Key | What it does |
|-|-|
| arrows, or `h` `j` `k` `l` | Move the cursor, which reads the water or rock under it. Capitals go further |
| `d` | Drill a vent in the nearest wall |
| `p` | Plug the vent at the cursor |
| Tab, Shift-Tab | Jump from vent to vent |
| `c` | Jump to a cracking spire |
| Space, `f` | Pause, or go fast |
| `v` | View the layers, and peel them with the arrows |
| `?` | Help |
| `n` | Start another game, once this one is over |
| `q` | Quit, leaving your tower and its seed in the terminal |

For a good start, drill low on each side and then plug the top, so that the old chimney stands
between two plumes.

## What's proved
- The open vents' flows are whole units that add up to the supply, at least one vent is always open,
  and a wider vent never carries less than a narrower one.
- A new worm appears only in water with rock below or beside it, where there's no vent, crab or
  other worm, and where the probe reads at most 40 °C, at least 30 µM of sulfide and at least 50 µM
  of oxygen. Looking up the rock around a place, and working out the probe's reading, are only
  tested.
- No tick and no move changes a living worm's place, or leaves one inside rock, on a vent or with no
  rock to hold.
- A drill or a plug that's refused changes nothing in the world. One that works adds one layer, and
  opens or closes one vent.

## What's only tested
Whole games, with random moves and with none, check that every vent has an unbroken pipe and a way
out to the sea, that no rock floats, that the supply is the one that was forecast, and that each
move marks the rock. Examples cover the plumes, growth, choking, larvae, crabs, toppling, the score
and the screens. Random keys are tried on screens of random sizes, and a script plays the built
program. Indexes and arithmetic that aren't proved are checked as the game runs.
