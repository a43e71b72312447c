# Chimney of Red Worms

A game for the terminal. Hot mineral water builds a chimney on the seafloor, and tube worms can live
only where the edge of a plume touches its rock. You drill and plug vents to keep that band on the
colony, while deposits choke every opening, the supply surges and ebbs, crabs graze and old spires
topple. A game is fifteen years, or about eight minutes, and each worm scores one for each year that
it lives. Every move begins a new colored layer, so the tower records what you tried.

## Playing

    stet build
    tmp/main              # a new vent field
    tmp/main --seed 5     # the same one each time

It's best in a terminal with 24-bit color and at least 80 columns by 24 rows. With 35 rows, the
whole world shows without scrolling. It also works with 256 colors, with 16, or with `NO_COLOR=1`,
and on a white background or a black one. With 16, the band is blue, the core is yellow, foodless
water is black and the seafloor is gray.

| Key | What it does |
|-|-|
| arrows, or `h` `j` `k` `l` | Move the cursor, which reads the water or rock under it. Capitals go further |
| `d` | Drill a vent in the nearest wall |
| `p` | Plug the vent at the cursor |
| Tab, Shift-Tab | Jump from vent to vent |
| `c` | Jump to a cracking spire |
| `s` | Survey a plan before you make it |
| Space, `f` | Pause, or go fast |
| `v` | View the layers, and peel them with the arrows |
| `?` | Help |
| `r` | Try this vent field again, paused at its start. In the middle of a game, press it twice |
| `n` | Start another game, once this one is over |
| `q` | Quit, leaving your tower and its seed in the terminal. In the middle of a game, press it twice |

For a good start, drill low on each side and then plug the top, so that the old chimney stands
between two plumes.

### The survey
Time stops, and `d` and `p` add moves to a plan. The screen shows the game as it will be in three
months if you make those moves now, and no others. Beside it are the worms alive, those in good
water and the free homes, with the plan and with no move, and how many will settle and die. Tab and
`p` go by the letters that you see, so to plug a vent that will have choked, look at an earlier
month.

| Key | What it does |
|-|-|
| `.` `,` | Look a month further or nearer, from 0 to 6 |
| Backspace | Take back the last move |
| Enter | Make the plan's moves |
| Esc, `s` | Drop the plan |

## What's proved
These hold for every seed and every series of moves. Each is about a tick or a move that finishes,
so none of them rules out a crash. They're about the game behind the screen. What each key does,
what's drawn, and that the clock really stops when the game asks it to, are only tested.

**Flow**
- The open vents' flows are whole units that add up to the supply, at least one vent is always open,
  and a wider vent never carries less than a narrower one.
- Each tick feeds the sea from all the open vents, with flows that add up to that year's planned
  supply. Each mouth gets exactly its vent's flow, twice a tick, and no other place gets any. The
  stirring in between, and that flow is in proportion to width, are only tested.
- The planned supply starts at 24, stays from 12 to 40, and changes by 3 to 12 each year. No tick
  and no move changes the plan.

**Worms and larvae.** "Good water" is where the probe reads at most 40 °C, at least 30 µM of sulfide
and at least 50 µM of oxygen. A "free home" is a place in good water with rock below or beside it,
and with no vent, crab or worm. Working out the probe's reading is only tested.
- A new worm appears only in a free home.
- When larvae settle, each new worm uses up one larva from its place, and no larva passes up a free
  home. A released larva comes from the world's edge or from a healthy adult. That larvae do get
  released, where they swim, and that every tick lets them settle, are only tested.
- No tick and no move changes a living worm's place, or leaves one inside rock, on a vent or with no
  rock to hold.
- A worm that spends a tick in bad water ends it weaker or dead, and hasn't grown. Of its 200 points
  of health, the water takes 5 for heat, or else 2 for lack of oxygen, or else 1 for hunger. Good
  water gives back 2. That a worm in good water lives on, if no crab or rock gets it, is only
  tested.
- When a crab picks its next step, it picks water above 22 °C only to get out of warmer.

**The chimney**
- Every open vent has an unbroken pipe through rock from the source, and a mouth of its own in the
  water. All water is joined to the top of the sea, and all rock to the floor.
- No tick removes or changes any rock, unless a crack's warning has run out. A fall then leaves the
  rest as it was, and the pieces keep their layers as they break off. Which rock falls, and which
  vents a tick closes, are only tested.
- Rock that a vent grows is in the newest layer, and its age counts from that tick.
- Jumping to a crack puts the cursor in it or next to it. If you drill there, and the drill isn't
  refused, the next tick mends the crack and nothing falls.

**Moves**
- A drill or a plug that's refused changes nothing in the world.
- One that works opens or closes one vent, and leaves the others where they are. It adds one layer
  to the list, named for that vent. The older layers stay there, and a tick never changes the list.
- The new layer begins as one place of rock, and all other rock stays in its layer. That place is
  the nearest to the end of the vent's pipe that isn't seafloor or the last of a layer.
- A drill opens its vent at the nearest wall that has none. It costs one bit, and any worm at the
  new mouth. No other worm is touched by a move, and nor are the water, the larvae, the crabs, the
  year or the score.
- Every move's layer always has some rock, either standing or on its way down from a fallen spire.
  In the tower that the layers screen and quitting draw from, each has a place of its own, even
  during a fall. Drawing it is only tested.
- Until the game ends, a plug works if a vent is within three columns and isn't the last. A drill
  works if you have a bit, and water with no vent touches the chimney within six columns. A row
  counts as two columns.
- In these rules, measuring distances, telling the chimney from the seafloor, and telling which rock
  is the last of its layer, are only tested.

**The score**
- It starts at nothing. Each tick adds the worms that are alive at its end, every 240 of those make
  a worm-year, and the peak is the most that any tick has ended with. No move changes either.
  The title that a score earns is only tested.

**The survey**
- Its forecast is never out of date. Month 0 is the game as the plan leaves it, and each later month
  is the one before it after 20 of the game's own ticks, or at the game's end. The forecast with no
  move is made in the same way from the game as it is. That nothing but those ticks happens in a
  month, so that the forecast comes true, is only tested.
- Opening the survey stops time, and neither that nor planning a move changes the game. A refused
  move leaves the plan as it was, and taking one back leaves the earlier ones as they were.
- A plug that's planned on a vent's mouth, where the month shown has it, closes that vent now and no
  other, unless it's the last that's open now. That the letters are drawn at those mouths, and that
  each vent in a forecast is still the one that's open now under its letter, are only tested.
- Making a plan of one move or more puts the game in the state of month 0, and an empty plan changes
  nothing in it. That this is just what the same moves would do on the sea is only tested.
- The worms alive now, plus those that settle, less those that die, are the worms forecast. The game
  counts each death once. Which cause it goes to is only tested.
- The survey tells correctly whether a place is a free home. Adding those up, and counting the worms
  in good water, are only tested.

**Quitting and starting again.** A game is "under way" from its first tick or move until it's over.
That the program tells this correctly is only tested.
- While a game is under way, a first request to quit or to start again only asks: it stops time and
  changes nothing else.
- Starting again keeps the seed, and leaves nothing of the earlier try. You get the game that the
  program starts with for that seed, but paused on the sea, with a message.
- Asking for the next game does nothing until this one is over. Which game you then get is only
  tested.

**Colors**
- With 16 colors, a layer is never given red, black, dark blue, yellow or dark gray, or the color of
  the layer before it.
- With 256, two layers are given the same color only if they're a multiple of 22 apart. That their
  rock is drawn in it is only tested.

## What's only tested
- **The screen and the keys.** Through ten years of one game, samples of the scene are compared with
  the world, character by character. Examples cover the layers' colors, the probe's ticks at each
  limit, the list of vents and what each key does. Others check that the selected layer is in sight,
  and that the band, the core, foodless water and rock look different in 24-bit color, 256 colors,
  16 or none. In 256, the layers' colors are compared with the water's and the animals', foodless
  water at every depth with the seafloor, and a worm of every health with the colors that can be
  behind it. Two games with as many layers as there can be compare their rock with its swatches. The
  help is opened from the sea, the survey and each layer of a tower. On each screen, every one-byte
  key and some longer ones are tried alone and as the answer to `q`, and on the sea and the layers
  as the answer to `r`.
- **White and black terminals.** Random keys are pressed in each year of a game, with each kind of
  color, and every word and sign outside the scene is measured against both backgrounds.
- **A second try.** A field that's given up in year 3 is played again beside a new game of its seed,
  and their screens are compared each year to the end.
- **The survey.** Through a whole game of random plans, each month's forecast is compared with the
  game when that month comes. In other random plans, Tab, `›` and `p` are tried on each letter
  that's drawn. Examples pin its counts and its layout at 80 by 24. A list of eight vents is read in
  windows of many heights, there and on the sea.
- **The result.** Two whole games have their score, peak and title pinned. With a move in each year,
  the list gives each its year, and the printed tower matches the layers screen. At every tick of
  six games' falls, each move's layer is looked for in both.
- **That nothing crashes, and the terminal is put back.** Random keys are tried on screens of random
  sizes, and every key late in a game on very small and large ones. A script plays the built
  program. Indexes and arithmetic that aren't proved are checked as the game runs.
- **The plumes.** In a closed tank, the sea gains just what the flows add up to, less what decays.
  Examples cover their shape, the tide and the probe's readings.
- **The rest of the rules.** Examples cover the rates of growth, choking and breeding, crabs, which
  spires crack, rubble and drill bits.

Five whole games, with random moves and with none, also check the chimney after every change, the
worms, what killed them, the vents, the supply and the score at every tick, and that their cracks
can be drilled.
