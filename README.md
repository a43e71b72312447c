# Chimney of Red Worms

This is a game for the terminal. Hot mineral water builds a chimney on the seafloor, and tube worms
can live only in the narrow band where the edge of a plume touches its rock. You drill and plug
vents to keep that band on the colony, while deposits choke every opening, the supply of hot water
surges and ebbs, crabs graze and old spires topple.

A game lasts fifteen years, or about eight minutes, and each worm scores a worm-year for each year
that it lives. Every move begins a new colored layer of rock, so the tower records what you tried.

## How to play

    stet build
    tmp/main              # a new vent field
    tmp/main --seed 5     # the same one each time

It's best in a terminal with 24-bit color and at least 80 columns by 24 rows. With 35 rows, the
whole world shows without scrolling. It also works with 256 colors, with 16, or with `NO_COLOR=1`,
and on a white background or a black one. With 16, the band is blue, the plume's core is yellow,
foodless water is black and the seafloor is gray.

Larvae settle on bare rock in good water, which is drawn as a band of dots. Good water is at most
40 °C, and has at least 30 µM of sulfide and 50 µM of oxygen. The open vents share one supply, so
each that you drill weakens the rest, and each that closes makes the rest stronger.

| Key | What it does |
|-|-|
| arrows, or `h` `j` `k` `l` | Move the cursor, which reads the water or rock under it. Capitals go further |
| `d` | Drill a vent in the nearest wall |
| `p` | Plug the vent at the cursor |
| Tab, Shift-Tab | Jump from vent to vent |
| `c` | Jump to a cracking spire |
| `s` | Survey a plan before you make it |
| Space, `f` | Pause, or go fast |
| `v` | View the layers, and peel them with the arrows |
| `?` | Help |
| `r` | Try this vent field again, paused at its start. In the middle of a game, press it twice |
| `n` | Start another game, once this one is over |
| `q` | Quit, leaving your tower and its seed in the terminal. In the middle of a game, press it twice |

### A first game
This opening leaves the old chimney standing between two plumes.

1. Run `tmp/main --seed 5`, and press space to leave the help.
2. Press `rr` to start again, paused, so that you can take your time.
3. Press `hhhjjd` to drill low on the left.
4. Press `LLLld` to drill low on the right.
5. Press Tab and then `p` to plug the vent at the top.
6. Press space to let time run.

If you leave it alone after that, the game ends with 134 worm-years and a peak of 21 worms. Press
`r` then, and try to do better.

### The survey
Press `s` to try moves before you make them. Time stops, and `d` and `p` add moves to a plan. The
screen shows the game as it will be in three months if you make those moves now, and no others. Tab
and `p` go by the letters that you see, so to plug a vent that will have choked, look at an earlier
month.

The panel counts the worms alive, those in good water and the free homes, which are bare rock in
good water. It gives each with the plan and with no move, and says how many will settle and die.

| Key | What it does |
|-|-|
| `.` `,` | Look a month further or nearer, from 0 to 6 |
| Backspace | Take back the last move |
| Enter | Make the plan's moves |
| Esc, `s` | Drop the plan |

## What's proved
`stet prove` shows that these rules, among others, hold for every seed and every series of moves.
They're about the game behind the screen, and they don't rule out a crash.

- The open vents' flows are whole units that add up to the supply, and a vent is always open.
- A new worm appears only on bare rock where the water reads as good, and no worm ever moves.
- Every open vent has an unbroken pipe from below and a way out to the sea. All standing rock is
  joined to the seafloor, and every worm has rock to hold.
- A move that's refused changes nothing in the world. One that works opens or closes one vent and
  adds one layer, which always keeps some rock, standing or falling.
- The score adds up the worms that are alive at each tick of the game's clock.
- In the survey, the worms alive now, plus those that settle, less those that die, are the worms
  forecast. Making a plan's moves puts the game in the state that was forecast for month 0.
- Starting again gives the seed's own world, with nothing left of the earlier try.

## What's only tested
`stet test --scripts` checks the rest with examples, random keys and whole games.

- Each key does what it should, and no single key but Ctrl-C ends a game in the middle.
- The screens and the printed tower match the game, and can be read with each kind of color, on
  white and on black.
- The survey's forecast comes true, and its counts of homes and of each cause of death are right.
- The plumes and the water's readings follow their rules. So do the pace of growth and choking, the
  choice of spire to fall, and the paths of larvae and crabs.
- No key and no size of window crashes the game, and the terminal is put back when it ends.

NOTES.md has the finer rules, and AGENTS.md says where things are in the code.
