// The survey: making and dropping a plan, aiming in a forecast, and its panel.
import random
import /src/app { App }
import /src/ending
import /src/frames { marks_of }
import /src/grid { Spot }
import /src/panel { listed_vents }
import /src/world { World, expect_same_world }
import ./player {
  Player, Request, after_opening, backspace, enter, escape, every_key, expect_same_app,
  game_in_survey, left_alone, new_game, notice_time,
}

fn Player.glyph_at(edit self, x: Int, y: Int) -> Char { @scene().at(Spot { x, y }).glyph }

// Where each vent's letter is drawn.
fn Player.letters(edit self) -> Map<Spot, Char> {
  drawing = @scene()
  drawn = grid.every_spot.filter(spot => drawing.at(spot).glyph is 'A'..='Z')
  Map.of(drawn, spot => (spot, drawing.at(spot).glyph))
}

fn names_of(world: World) -> List<Char> { world.chimney.vents.open.map(vent => vent.name()) }

// Tab and Shift-Tab each go round the letters. On each, › marks its vent and p closes just that.
fn Player.expect_aims_by_letters(edit self) {
  letters = @letters()
  for jump in ["\t", "\x1b[Z"] {
    var visited = Set<Spot>()
    for _ in 0..letters.size {
      _ = @press(jump)
      visited.add(@app.cursor)
    }

    expect visited == Set.of(letters.keys())
  }

  open = names_of(@app.planned())
  for spot, letter in letters {
    expect @press_at(spot.x, spot.y, "").contains("›{letter}")
    var trial = Player.new(@app, (80, 35))
    expect trial.press("p").contains("That's the last vent") == (open.size == 1)
    expect names_of(trial.app.planned()) == open.filter(name => open.size == 1 or name != letter)
  }
}

// With A to D open, and a drill planned.
fn game_planning_fifth_vent() -> App {
  var player = Player.new(new_game(5))
  for (x, y) in [(20, 3), (36, 3), (37, 5)] { _ = player.press_at(x, y, "d") }
  player.step_without_clock(120)
  _ = player.press_at(24, 6, "sd")
  player.app
}

test "the survey opens three months ahead, and every month has the bits that the plan leaves" {
  var player = Player.new(new_game(5))
  expect player.press("s").contains("SURVEY +3 months")
  _ = player.play_opening()
  screen = player.press(",,,,")
  expect screen.contains("SURVEY +0 months") and not screen.contains(" A  ")
  expect screen.contains(" B     12") and screen.contains(" C     12")
  expect player.glyph_at(20, 3) == 'B' and player.glyph_at(37, 3) == 'C'
  for month in ["1 month", "2 months", "3 months", "4 months", "5 months", "6 months", "6 months"] {
    expect player.press(".").contains("SURVEY +{month}\n")
    expect player.press("").contains("Drill bits ● ○ ○")
  }

  undone = player.press(",,,{backspace}")
  for name in "ABC".chars { expect undone.contains("{name}      8") }
  expect player.press(backspace).contains("Drill bits ● ● ○")
  expect player.press("{escape}s").contains("SURVEY +3 months")
  expect player.press(".ss").contains("SURVEY +3 months")
}

test "Backspace takes back a move, whichever byte the terminal sends for it" {
  var player = Player.new(new_game(5))
  expect player.press("sdd{each(backspace, "\x08")}").contains("1 move ")
}

test "a plan that's dropped leaves no trace" {
  set_time_limit(120s)
  var player = Player.new(new_game(5))
  before = player.app
  _ = player.press("s")
  _ = player.play_opening()
  cursor = player.app.cursor
  expect player.press(",,,......{each(escape, "s")}").contains("Drill bits ● ● ●")
  expect_same_app(player.app, App { ..before, cursor })
  expect player.app.world.chimney.vents.open.size == 1 and player.app.world.chimney.layers.size == 3
  _ = player.press("q")
  expect player.session.has_quit()
  expect player.final_result() == left_alone
}

test "Enter makes the plan just as the sea's keys would, and the forecast then comes true" {
  set_time_limit(120s)
  var player = Player.new(new_game(5)), direct = Player.new(new_game(5))
  _ = player.press("s")
  _ = player.play_opening()
  forecast = player.scene()
  expect player.press(enter) == direct.play_opening()
  expect_same_app(player.app, direct.app)
  expect player.app.world.chimney.layers[3..].map(layer => layer.cause.title())
    == ["drilled B", "drilled C", "plugged A"]
  player.run_clock(60)
  expect player.scene() == forecast
  for result in [player.final_result(), direct.final_result()] { expect result == after_opening }
}

test "a planned move that's refused says why, until the plan changes or a while has passed" {
  var player = Player.new(new_game(5))
  last_vent = "That's the last vent, and the water has to get out. Drill another first."
  no_bit = "You have no drill bit left. Another is on its way."
  expect player.press("s\tp").contains(last_vent)
  expect not player.press("ddd").contains(last_vent)
  expect player.press("...d").contains(no_bit) and player.planned_moves() == 3
  expect not player.press(backspace).contains(no_bit)
  expect not player.press("d").contains(no_bit) and player.planned_moves() == 3
  expect player.press("d").contains(no_bit)
  player.session.advance(notice_time)
  expect not player.press("").contains(no_bit)
  expect not player.press("d{escape}").contains(no_bit)
}

test "the sea's message runs out behind the survey, whose own has its full time" {
  var player = Player.new(new_game(5))
  no_vent = "There's no vent here."
  expect player.press(" p").contains(no_vent) and not player.press("s").contains(no_vent)
  player.session.advance(4s)
  expect player.press(escape).contains(no_vent) and player.press("sp").contains(no_vent)
  player.session.advance(5s)
  expect player.press(backspace).contains(no_vent) and not player.press(escape).contains(no_vent)
}

test "a refusal in the survey waits for the help or a question, and then has its time again" {
  var player = Player.new(game_in_survey())
  refusal = "That's the last vent"
  expect player.press("\tp").contains(refusal)
  player.session.advance(4s)
  _ = player.press(each("?", "q"))
  player.run_clock(80)
  _ = player.press(" ")
  player.run_clock(47)
  expect player.press("").contains(refusal)
  player.run_clock(1)
  expect not player.press("").contains(refusal)
}

test "time stops in the survey, whatever is pressed, and then goes on as it was" {
  var player = Player.new(new_game(5))
  (keys, ticks) = each(("", 1), (" ", 0), ("f", 3))
  _ = player.press("{keys}s")
  surveying = player.app
  screen = player.press("")
  for key in [" ", "f", "v", "n", "r"] {
    expect player.press(key) == screen
    player.run_clock(2)
    expect_same_app(player.app, surveying)
  }

  _ = player.press(each(enter, escape, "s"))
  for _ in 0..25 {
    player.session.advance(5ms)
    _ = player.press("")
  }

  expect player.app.world.tick == ticks
}

test "r leaves the survey open, with its plan and its month" {
  var player = Player.new(new_game(5))
  screen = player.press_at(20, 3, "sd..")
  surveying = player.app
  expect screen.contains("SURVEY +5 months") and screen.contains("1 move ")
  expect player.press("r") == screen
  expect_same_app(player.app, surveying)
}

test "the help and the question come back to the same plan, and quitting prints the real tower" {
  var player = Player.new(new_game(5))
  player.step_without_clock(300)
  tower = ending.portrait(player.app.world, 5, :true_color)
  screen = player.press("sd\tp..")
  surveying = player.app
  expect screen.contains("SURVEY +5 months") and player.planned_moves() == 2
  for leave in [" ", "?", enter, escape] {
    expect player.press("?").contains("Tube worms need") and player.press(leave) == screen
  }

  expect player.press("q").contains(Request.quit.question) and player.press("d") == screen
  expect_same_app(player.app, surveying)
  _ = player.press("qq")
  expect player.session.has_quit() and ending.portrait(player.app.world, 5, :true_color) == tower
}

test "in the survey, no key but Enter touches the game" {
  set_time_limit(120s)
  start = game_in_survey()
  var expected = copy start.world
  for _ in 0..10 { _ = expected.step() }
  for key in every_key() {
    var player = Player.new(start)
    _ = player.press(key)
    expect not player.session.has_quit()
    if key == enter {
      expect player.app.world.chimney == start.planned().chimney
      continue
    }

    // Larvae swim at random, so they'd show it if the survey had used up any of the game's luck.
    for _ in 0..10 { _ = player.app.world.step() }
    expect_same_world(player.app.world, expected)
  }
}

test "a forecast of the end doesn't end the game, and the survey doesn't open after it" {
  set_time_limit(120s)
  var player = Player.new(new_game(5))
  player.step_without_clock(3570)
  screen = player.press("s")
  expect screen.contains("SURVEY") and not screen.contains("at the peak")
  expect player.press("n") == screen
  _ = player.press(escape)
  player.run_clock(29)
  expect not player.app.world.is_over()
  player.run_clock(1)
  for keys in ["s", "vs"] {
    expect player.press(keys).contains("at the peak") and player.app.screen is not :survey(_)
  }
}

test "c and d act on the present chimney as the plan leaves it, whichever month is shown" {
  var player = Player.new(new_game(1))
  while player.app.world.chimney.crack is none { player.app.step() }
  _ = player.press("s...")
  expect player.app.shown().chimney.crack is none
  expect player.app.shown().chimney.vents.open[0].mouth
    != player.app.world.chimney.vents.open[0].mouth
  var direct = Player.new(App { ..player.app, screen: :sea })
  for key in ["c", "d", "J", "d"] {
    expect player.press(key).contains("Cracking! Press c")
    _ = direct.press(key)
    expect player.app.cursor == direct.app.cursor
    expect player.app.planned().chimney == direct.app.world.chimney
  }

  expect player.planned_moves() == 2
}

test "the vent that's marked in a forecast is the one that p would plug" {
  var player = Player.new(new_game(5))
  _ = player.press("d")
  while player.app.world.chimney.vents.open[0].bore > 60 { player.app.step() }
  _ = player.press("d")
  _ = player.press("s...")
  expect player.app.shown().chimney.vents.open[0].name() != 'A'
  start = player.app
  var marks = Set<Text>()
  for vent in start.planned().chimney.vents.open + start.shown().chimney.vents.open {
    player.app = start
    marked = player.press_at(vent.mouth.x, vent.mouth.y, "")
      .cut_text("›").1
      .map(rest => "plugged {rest.first_bytes(1)}")
    _ = player.press("p")
    expect player.moves().get(2) == marked
    marks.add(marked else "nothing")
  }

  expect marks.has("plugged C") and marks.has("nothing")
}

test "in the survey, p on B's letter plugs B, though A is nearer to that place now" {
  var player = Player.new(new_game(7))
  _ = player.press_at(25, 7, "sdkk")
  expect player.glyph_at(25, 9) == 'B' and player.glyph_at(28, 9) == 'A'
  expect player.press("").contains("›B")
  _ = player.press("p")
  expect listed_vents(player.frame()) == "A 24"
  _ = player.press(enter)
  expect player.app.screen is not :survey(_) and player.moves() == ["drilled B", "plugged B"]
}

test "at month 0, p goes by where the vents are now" {
  var player = Player.new(new_game(7))
  _ = player.press_at(25, 7, "sdkk,,,p")
  expect player.moves() == ["drilled B", "plugged A"]
}

test "in the survey, Tab and Shift-Tab go between the letters of the month that's shown" {
  var player = Player.new(new_game(7))
  (keys, a, b) = each(
    ("", Spot { x: 28, y: 9 }, Spot { x: 25, y: 9 }),
    ("...", Spot { x: 28, y: 10 }, Spot { x: 25, y: 9 }),
    (",,,", Spot { x: 28, y: 9 }, Spot { x: 25, y: 7 }),
  )
  jump = each("\t", "\x1b[Z")
  _ = player.press_at(25, 7, "sd{keys}")
  player.app.cursor = b
  for letter in [a, b] {
    _ = player.press(jump)
    expect player.app.cursor == letter
  }
}

test "a vent that will have choked is plugged from an earlier month, and still counts as open" {
  var player = Player.new(new_game(5))
  _ = player.press_at(20, 3, "d")
  player.step_without_clock(600)
  expect player.press_at(20, 8, "sp").contains("There's no vent here. Tab jumps to one.")
  _ = player.press_at(28, 8, "p")
  expect player.moves() == ["drilled B", "plugged A"]
  _ = player.press_at(20, 9, "{backspace},")
  expect player.glyph_at(20, 9) == 'B'
  _ = player.press("p")
  expect player.moves() == ["drilled B", "plugged B"]
}

test "in any month of a random plan, Tab, › and p go by the letters that are drawn" {
  set_time_limit(120s)
  var player = Player.new(new_game(7), (80, 35)), rng = random.new(7), moved = 0, closed = 0
  for round in 0..21 {
    _ = player.press("s,,,{".".repeat(round % 7)}")
    if rng.chance(0.6) {
      _ = player.press_at(rng.between(20, 36), rng.between(3, 9), "d")
    }

    player.expect_aims_by_letters()

    now = player.app.planned().chimney.vents
    then = player.app.shown().chimney.vents
    moved += then.open.count(vent => not now.has_mouth(vent.mouth))
    closed += now.open.size - then.open.size
    _ = player.press(enter)
    player.step_without_clock(rng.between(100, 170))
  }

  expect moved >= 10 and closed >= 3
}

test "the title bar stays in the present while the supply, the vents and the probe look ahead" {
  var player = Player.new(new_game(5))
  _ = player.play_opening()
  player.step_without_clock(200)
  before = player.app
  screen = player.press("s.....")
  expect screen.contains("Worms 14  Year 1/15  Worm-years {before.world.worm_years()} ")
  expect screen.contains("SURVEY +6 months") and screen.contains("Supply 20,")
  expect screen.contains("B     10") and screen.contains("C     10")
  probe = player.press_at(20, 5, "").lines()[1..5].join("\n")
  _ = player.press(enter)
  expect_same_app(player.app, App { ..before, cursor: player.app.cursor })
  expect not player.press("").contains(probe)
  player.step_without_clock(120)
  expect player.press("").contains(probe)
}

test "the last year has no next year's supply, in a forecast or when it comes" {
  set_time_limit(120s)
  var player = Player.new(new_game(5))
  player.step_without_clock(3300)
  expect player.press("s,").contains("Supply 37, next year 31\n")
  expect player.press(".").contains("Supply 31\n")
  _ = player.press(escape)
  player.step_without_clock(59)
  expect player.press("").contains("Supply 37, next year 31\n")
  player.step_without_clock(1)
  expect player.press("").contains("Supply 31\n")
}

test "the survey gives the plan's size, both sets of counts, and who settles and dies" {
  var player = Player.new(new_game(5))
  _ = player.play_opening()
  player.step_without_clock(240)
  _ = player.press_at(33, 5, "sd")
  expect player.outlook() == [
    "Plan of       with   no",
    "1 move        plan move",
    "Worms alive     11   15",
    "In good water    8   13",
    "Free homes       2    5",
    "With plan, 5 settle",
    "Die of:    heat       2",
    "hunger  0  no oxygen  0",
    "crabs   3  rock       3",
  ]
}

test "with an empty plan, both sets of counts are the same" {
  var player = Player.new(new_game(5))
  _ = player.play_opening()
  player.step_without_clock(200)
  _ = player.press("s.....")
  expect player.outlook()[1..] == [
    "0 moves       plan move",
    "Worms alive     16   16",
    "In good water   13   13",
    "Free homes       5    5",
    "With plan, 9 settle",
    "Die of:    heat       0",
    "hunger  2  no oxygen  0",
    "crabs   3  rock       2",
  ]
}

test "the survey counts a death from lack of oxygen apart from the others" {
  set_time_limit(120s)
  var player = Player.new(new_game(1))
  player.step_without_clock(3240)
  expect player.press("s").contains("SURVEY +3 months")
  expect player.outlook()[2..] == [
    "Worms alive      4    4",
    "In good water    4    4",
    "Free homes       4    4",
    "With plan, 8 settle",
    "Die of:    heat       0",
    "hunger  0  no oxygen  1",
    "crabs   0  rock       7",
  ]
}

test "late in a crowded game, the survey fits 80 by 24 with four vents, and needs no color" {
  set_time_limit(120s)
  var player = Player.new(new_game(5))
  while player.app.world.year() < 13 {
    player.app.step()
    if player.app.world.tick % 120 == 0 {
      player.app.cursor = Spot { x: if player.app.world.tick % 240 == 0 { 20 } else { 36 }, y: 5 }
      player.app.drill()
    }
  }

  screen = player.press("s")
  vents = player.app.shown().chimney.vents.open
  expect vents.size > 4 and player.app.world.worm_years() >= 100
  for vent in vents.last_items(4) {
    expect screen.contains("{vent.name()}{"{vent.flow}".pad_start(7)}  ■")
  }

  expect screen.contains("Worm-years {player.app.world.worm_years()} ")
  expect screen.contains("SURVEY +3 months") and screen.contains("? help  q quit")

  // Only the list of vents is cut short.
  expect screen.count("…") == 1 and player.outlook()[8].starts_with("crabs")
  for row in marks_of(player.frame())[13..22] {
    for mark in row[grid.width..] {
      expect mark.style.color is :usual and mark.style.background is :usual
    }
  }
}

test "at 80 by 24, the survey lists a fifth vent that's planned, and the vent that's aimed at" {
  var player = Player.new(game_planning_fifth_vent(), (80, 24))
  expect listed_vents(player.frame()) == "B 5, C 4, D 5, ›E 6" and player.press("").count("…") == 1
  expect player.press_at(28, 10, "").count("…") == 1
  expect listed_vents(player.frame()) == "›A 4, C 4, D 5, E 6"
}

test "at 80 by 35, the survey lists all five vents" {
  var player = Player.new(game_planning_fifth_vent(), (80, 35))
  expect listed_vents(player.frame()) == "A 4, B 5, C 4, D 5, ›E 6"
    and not player.press("").contains("…")
}

test "in a window of any height, the list has the vent that's aimed at, and then the newest" {
  set_time_limit(120s)
  var player = Player.new(new_game(1))
  while player.app.world.chimney.vents.open.size < 8 {
    if player.app.world.bits() > 0 {
      _ = player.press_at(28, 3, "d")
    } else {
      player.step_without_clock(1)
    }
  }

  // The rows that the screen needs for all else. The sea's probe gives way in a smaller window.
  (keys, other_rows, least_rows) = each(("", 11, 12), ("s,,", 20, 20))
  _ = player.press(keys)
  vents = copy player.app.shown().chimney.vents.open
  for rows in least_rows..=30 {
    player.session.resize((80, rows))
    room = rows - other_rows

    // Past the last vent, nothing is aimed at.
    for aimed_at in 0..=vents.size {
      player.app.cursor = vents.get(aimed_at)?.mouth else Spot { x: 0, y: 0 }
      by_rank =
        List.filled_by(vents.size, index => index).sorted_by(index => (index != aimed_at, -index))
      expected = by_rank.first_items(room).sorted().map(index => {
        "{if index == aimed_at { "›" } else { "" }}{vents[index].name()} {vents[index].flow}"
      })

      expect listed_vents(player.frame()) == expected.join(", ")
      expect player.press("").count("…") == if room < vents.size { 1 } else { 0 }
    }
  }
}
