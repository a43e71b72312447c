// A Session runs the view with no terminal.
import random
import ./contrast { is_readable }
import ./frames { Mark, marks_of }
import ./grid { Spot }
import ./habitat { Verdict }
import ./panel { listed_vents }
import ./soundness { expect_sound }
import ./world { expect_same_world }
import ./screens/player {
  Player, after_opening, again, backspace, enter, escape, every_key, expect_same_app,
  game_in_survey, left_alone, new_game, question, restart_question,
}

test "the last year ends on the layers and the score, and only then does n start again" {
  set_time_limit(120s)
  var player = Player.new(new_game(1))
  expect player.press("dn").contains("›B")
  while player.app.is_running() { player.app.step() }
  screen = player.press("")
  expect screen.contains("Year 15/15") and screen.contains("drilled B")
  expect screen.contains("at the peak. n: new game")
  expect player.press("n").contains("Year 1/15") and player.app.seed == 2
}

test "a finished game's score, title and peak are on the screen and under the printed tower" {
  set_time_limit(120s)
  var player = Player.new(new_game(89))
  while player.app.is_running() {
    tick = player.app.world.tick
    if tick % 120 == 0 {
      player.app.cursor = Spot { x: if tick % 240 == 0 { 20 } else { 36 }, y: 5 }
      player.app.drill()
    }

    player.app.step()
  }

  world = player.app.world
  verdict = "A few brave tufts: 242 worm-years, and 26 worms at the peak."
  expect world.worm_years() == 242 and world.most_worms == 26
  for keys in ["", "v"] {
    expect player.press(keys).contains("\n{verdict} n: new game\n")
  }

  printed = ending.portrait(world, 89, :plain)
  expect printed[printed.size - 2] == verdict
}

test "q asks first and stops time, and d then only takes the question away" {
  var player = Player.new(new_game(1))
  while player.app.world.year() < 2 { player.app.step() }
  player.app.cursor = Spot { x: 20, y: 3 }
  player.app.is_paused = each(false, true)
  before = player.app
  asking = player.press("q")
  expect asking.contains(question) and asking.contains("The supply")
  player.run_clock(80)
  expect player.press("") == asking and player.app.world.tick == 240
  expect not player.press("d").contains(question) and not player.session.has_quit()
  expect_same_app(player.app, before)
  player.run_clock(3)
  expect player.app.world.tick == if before.is_paused { 240 } else { 243 }
  expect player.press("d").contains("You drilled B")
  expect player.press("q").contains(question) and not player.session.has_quit()
  _ = player.press("q")
  expect player.session.has_quit()
}

test "q asks from the first tick or move, which a refused move isn't" {
  var player = Player.new(new_game(1))
  (keys, ticks, asks) = each(("", 1, true), ("d", 0, true), ("", 0, false), ("\tpv?", 0, false))
  _ = player.press(keys)
  player.run_clock(ticks)
  expect player.press("q").contains(question) == asks and player.session.has_quit() != asks
}

test "q asks until the last tick, and then one q quits" {
  set_time_limit(120s)
  var player = Player.new(new_game(1))
  while player.app.world.tick < calendar.last_tick - 1 { player.app.step() }
  expect player.press("q").contains(question)
  _ = player.press("n")
  player.run_clock(1)
  expect player.app.world.is_over() and not player.session.has_quit()
  _ = player.press("q")
  expect player.session.has_quit()
}

test "Ctrl-C isn't taken for an answer to the question" {
  var player = Player.new(new_game(1))
  (key, asked) = each(("q", question), ("r", restart_question))
  expect player.press("d{key}").contains(asked)
  _ = player.press("\x03")
  expect player.session.has_quit()
}

test "on any screen, no single key ends a game, and none that declines to quit changes it" {
  set_time_limit(120s)
  var player = Player.new(new_game(1))
  _ = player.press("d")
  start = App { ..player.app, screen: each(Screen.sea, :layers(1), :help(:sea), :help(:layers(1))) }
  player.app = start
  for key in every_key() {
    _ = player.press(key)
    expect not player.session.has_quit() and player.app.seed == start.seed
    expect player.app.world.is_under_way()

    // Ctrl-Z leaves a session suspended.
    player = Player.new(start)
    if key == "q" { continue }
    before = player.press("")
    expect player.press("q").contains(question)
    expect player.press(key) == before and not player.session.has_quit()
    expect_same_app(player.app, start)
  }
}

test "the whole question shows on a small screen" {
  var player = Player.new(new_game(1), each((40, 12), (25, 8), (80, 3)))
  _ = player.press(each("d", "dv", "d?"))
  expect player.press("q").words().list().join(" ").contains(question)
}

test "any keys work on a screen of any size" (choices: List<u8>, columns: u8, rows: u8) {
  set_time_limit(120s)
  var player = Player.new(new_game(1), (columns, rows))
  _ = player.press("")
  for choice in choices.first_items(12) {
    events = player.session.active_events()
    player.session.send_event(events[choice % events.size])
    player.run_clock(1)
  }

  expect_sound(player.app.world.chimney)
}

// Random keys seldom get past the first year, so this tries a crowded world and a finished one.
test "every key works on every screen late in a game, as the window changes size" {
  set_time_limit(120s)
  var player = Player.new(new_game(1))
  is_over = each(false, true)
  while player.app.is_running() {
    player.app.step()
    if player.app.world.tick % 120 == 0 { player.app.drill() }
    if not is_over and player.app.world.chimney.layers.size > 26 { break }
  }

  late = copy player.app
  for size in [(0, 0), (1, 1), (24, 4), (25, 5), (80, 2), (2, 40), (300, 100)] {
    player.session.resize(size)
    for screen in [Screen.help(:sea), :help(:layers(0)), :sea, :layers(0)] {
      player.app = App { ..late, screen }
      _ = player.press("")
      for event in player.session.active_events() {
        player.session.send_event(event)
        frame = player.frame()
        expect (frame.columns, frame.rows) == size

        // Each key starts from the same place.
        if player.session.has_quit() { player.session = ui.Session.new(size) }
        player.app = App { ..late, screen }
      }
    }
  }
}

fn Player.glyph_at(edit self, x: Int, y: Int) -> Char { @scene().at(Spot { x, y }).glyph }

test "the survey opens three months ahead, and every month has the bits that the plan leaves" {
  var player = Player.new(new_game(5))
  expect player.press("s").contains("SURVEY +3 months")
  _ = player.play_opening()
  screen = player.press(",,,,")
  expect screen.contains("SURVEY +0 months") and not screen.contains(" A  ")
  expect screen.contains(" B     12") and screen.contains(" C     12")
  expect player.glyph_at(20, 3) == 'B' and player.glyph_at(37, 3) == 'C'
  for month in ["1 month", "2 months", "3 months", "4 months", "5 months", "6 months", "6 months"] {
    expect player.press(".").contains("SURVEY +{month}\n")
    expect player.press("").contains("Drill bits ● ○ ○")
  }

  undone = player.press(",,,{backspace}")
  for name in "ABC".chars { expect undone.contains("{name}      8") }
  expect player.press(backspace).contains("Drill bits ● ● ○")
  expect player.press("{escape}s").contains("SURVEY +3 months")
  expect player.press(".ss").contains("SURVEY +3 months")
}

test "Backspace takes back a move, whichever byte the terminal sends for it" {
  var player = Player.new(new_game(5))
  expect player.press("sdd{each(backspace, "\x08")}").contains("1 move ")
}

test "a plan that's dropped leaves no trace" {
  set_time_limit(120s)
  var player = Player.new(new_game(5))
  before = player.app
  _ = player.press("s")
  _ = player.play_opening()
  cursor = player.app.cursor
  expect player.press(",,,......{each(escape, "s")}").contains("Drill bits ● ● ●")
  expect_same_app(player.app, App { ..before, cursor })
  expect player.app.world.chimney.vents.open.size == 1 and player.app.world.chimney.layers.size == 3
  _ = player.press("q")
  expect player.session.has_quit()
  expect player.final_result() == left_alone
}

test "Enter makes the plan just as the sea's keys would, and the forecast then comes true" {
  set_time_limit(120s)
  var player = Player.new(new_game(5)), direct = Player.new(new_game(5))
  _ = player.press("s")
  _ = player.play_opening()
  forecast = player.scene()
  expect player.press(enter) == direct.play_opening()
  expect_same_app(player.app, direct.app)
  expect player.app.world.chimney.layers[3..].map(layer => layer.cause.title())
    == ["drilled B", "drilled C", "plugged A"]
  player.run_clock(60)
  expect player.scene() == forecast
  for result in [player.final_result(), direct.final_result()] { expect result == after_opening }
}

test "the title bar stays in the present while the supply, the vents and the probe look ahead" {
  var player = Player.new(new_game(5))
  _ = player.play_opening()
  player.step_without_clock(200)
  before = player.app
  screen = player.press("s.....")
  expect screen.contains("Worms 14  Year 1/15  Worm-years {before.world.worm_years()} ")
  expect screen.contains("SURVEY +6 months") and screen.contains("Supply 20,")
  expect screen.contains("B     10") and screen.contains("C     10")
  probe = player.press_at(20, 5, "").lines()[1..5].join("\n")
  _ = player.press(enter)
  expect_same_app(player.app, App { ..before, cursor: player.app.cursor })
  expect not player.press("").contains(probe)
  player.step_without_clock(120)
  expect player.press("").contains(probe)
}

test "a planned move that's refused says why, until the plan changes or a while has passed" {
  var player = Player.new(new_game(5))
  last_vent = "That's the last vent, and the water has to get out. Drill another first."
  no_bit = "You have no drill bit left. Another is on its way."
  expect player.press("s\tp").contains(last_vent)
  expect not player.press("ddd").contains(last_vent)
  expect player.press("...d").contains(no_bit) and player.app.survey?.moves() == 3
  expect not player.press(backspace).contains(no_bit)
  expect not player.press("d").contains(no_bit) and player.app.survey?.moves() == 3
  expect player.press("d").contains(no_bit)
  player.session.advance(notice_time)
  expect not player.press("").contains(no_bit)
  expect not player.press("d{escape}").contains(no_bit)
}

test "time stops in the survey, whatever is pressed, and then goes on as it was" {
  var player = Player.new(new_game(5))
  (keys, ticks) = each(("", 1), (" ", 0), ("f", 3))
  _ = player.press("{keys}s")
  surveying = player.app
  screen = player.press("")
  for key in [" ", "f", "v", "n", "r"] {
    expect player.press(key) == screen
    player.run_clock(2)
    expect_same_app(player.app, surveying)
  }

  _ = player.press(each(enter, escape, "s"))
  for _ in 0..25 {
    player.session.advance(5ms)
    _ = player.press("")
  }

  expect player.app.world.tick == ticks
}

test "the help and the question come back to the same plan, and quitting prints the real tower" {
  var player = Player.new(new_game(5))
  player.step_without_clock(300)
  tower = ending.portrait(player.app.world, 5, :true_color)
  screen = player.press("sd\tp..")
  surveying = player.app
  expect screen.contains("SURVEY +5 months") and surveying.survey?.moves() == 2
  for leave in [" ", "?", enter, escape] {
    expect player.press("?").contains("Tube worms need") and player.press(leave) == screen
  }

  expect player.press("q").contains(question) and player.press("d") == screen
  expect_same_app(player.app, surveying)
  _ = player.press("qq")
  expect player.session.has_quit() and ending.portrait(player.app.world, 5, :true_color) == tower
}

test "a forecast of the end doesn't end the game, and the survey doesn't open after it" {
  set_time_limit(120s)
  var player = Player.new(new_game(5))
  player.step_without_clock(3570)
  screen = player.press("s")
  expect screen.contains("SURVEY") and not screen.contains("at the peak")
  expect player.press("n") == screen
  _ = player.press(escape)
  player.run_clock(29)
  expect not player.app.world.is_over()
  player.run_clock(1)
  for keys in ["s", "vs"] {
    expect player.press(keys).contains("at the peak") and player.app.survey is none
  }
}

test "c and d act on the present chimney as the plan leaves it, whichever month is shown" {
  var player = Player.new(new_game(1))
  while player.app.world.chimney.crack is none { player.app.step() }
  _ = player.press("s...")
  expect player.app.shown().chimney.crack is none
  expect player.app.shown().chimney.vents.open[0].mouth
    != player.app.world.chimney.vents.open[0].mouth
  var direct = Player.new(App { ..player.app, survey: none })
  for key in ["c", "d", "J", "d"] {
    expect player.press(key).contains("Cracking! Press c")
    _ = direct.press(key)
    expect player.app.cursor == direct.app.cursor
    expect player.app.present().chimney == direct.app.world.chimney
  }

  expect player.app.survey?.moves() == 2
}

test "the vent that's marked in a forecast is the one that p would plug" {
  var player = Player.new(new_game(5))
  _ = player.press("d")
  while player.app.world.chimney.vents.open[0].bore > 60 { player.app.step() }
  _ = player.press("d")
  _ = player.press("s...")
  expect player.app.shown().chimney.vents.open[0].name() != 'A'
  start = player.app
  var marks = Set<Text>()
  for vent in start.present().chimney.vents.open + start.shown().chimney.vents.open {
    player.app = start
    marked = player.press_at(vent.mouth.x, vent.mouth.y, "")
      .cut_text("›").1
      .map(rest => "plugged {rest.first_bytes(1)}")
    _ = player.press("p")
    expect player.moves().get(2) == marked
    marks.add(marked else "nothing")
  }

  expect marks.has("plugged C") and marks.has("nothing")
}

test "in the survey, p on B's letter plugs B, though A is nearer to that place now" {
  var player = Player.new(new_game(7))
  _ = player.press_at(25, 7, "sdkk")
  expect player.glyph_at(25, 9) == 'B' and player.glyph_at(28, 9) == 'A'
  expect player.press("").contains("›B")
  _ = player.press("p")
  expect listed_vents(player.frame()) == "A 24"
  _ = player.press(enter)
  expect player.app.survey is none and player.moves() == ["drilled B", "plugged B"]
}

test "at month 0, p goes by where the vents are now" {
  var player = Player.new(new_game(7))
  _ = player.press_at(25, 7, "sdkk,,,p")
  expect player.moves() == ["drilled B", "plugged A"]
}

test "in the survey, Tab and Shift-Tab go between the letters of the month that's shown" {
  var player = Player.new(new_game(7))
  (keys, a, b) = each(
    ("", Spot { x: 28, y: 9 }, Spot { x: 25, y: 9 }),
    ("...", Spot { x: 28, y: 10 }, Spot { x: 25, y: 9 }),
    (",,,", Spot { x: 28, y: 9 }, Spot { x: 25, y: 7 }),
  )
  jump = each("\t", "\x1b[Z")
  _ = player.press_at(25, 7, "sd{keys}")
  player.app.cursor = b
  for letter in [a, b] {
    _ = player.press(jump)
    expect player.app.cursor == letter
  }
}

test "a vent that will have choked is plugged from an earlier month, and still counts as open" {
  var player = Player.new(new_game(5))
  _ = player.press_at(20, 3, "d")
  player.step_without_clock(600)
  expect player.press_at(20, 8, "sp").contains("There's no vent here. Tab jumps to one.")
  _ = player.press_at(28, 8, "p")
  expect player.moves() == ["drilled B", "plugged A"]
  _ = player.press_at(20, 9, "{backspace},")
  expect player.glyph_at(20, 9) == 'B'
  _ = player.press("p")
  expect player.moves() == ["drilled B", "plugged B"]
}

// Where each vent's letter is drawn.
fn Player.letters(edit self) -> Map<Spot, Char> {
  drawing = @scene()
  drawn = grid.every_spot.filter(spot => drawing.at(spot).glyph is 'A'..='Z')
  Map.of(drawn, spot => (spot, drawing.at(spot).glyph))
}

fn names_of(world: World) -> List<Char> { world.chimney.vents.open.map(vent => vent.name()) }

// Tab and Shift-Tab each go round the letters. On each, › marks its vent and p closes just that.
fn Player.expect_aims_by_letters(edit self) {
  letters = @letters()
  for jump in ["\t", "\x1b[Z"] {
    var visited = Set<Spot>()
    for _ in 0..letters.size {
      _ = @press(jump)
      visited.add(@app.cursor)
    }

    expect visited == Set.of(letters.keys())
  }

  open = names_of(@app.present())
  for spot, letter in letters {
    expect @press_at(spot.x, spot.y, "").contains("›{letter}")
    var trial = Player.new(@app, (80, 35))
    expect trial.press("p").contains("That's the last vent") == (open.size == 1)
    expect names_of(trial.app.present()) == open.filter(name => open.size == 1 or name != letter)
  }
}

test "in any month of a random plan, Tab, › and p go by the letters that are drawn" {
  set_time_limit(120s)
  var player = Player.new(new_game(7), (80, 35)), rng = random.new(7), moved = 0, closed = 0
  for round in 0..21 {
    _ = player.press("s,,,{".".repeat(round % 7)}")
    if rng.chance(0.6) {
      _ = player.press_at(rng.between(20, 36), rng.between(3, 9), "d")
    }

    player.expect_aims_by_letters()

    now = player.app.present().chimney.vents
    then = player.app.shown().chimney.vents
    moved += then.open.count(vent => not now.has_mouth(vent.mouth))
    closed += now.open.size - then.open.size
    _ = player.press(enter)
    player.step_without_clock(rng.between(100, 170))
  }

  expect moved >= 10 and closed >= 3
}

test "the survey gives the plan's size, both sets of counts, and who settles and dies" {
  var player = Player.new(new_game(5))
  _ = player.play_opening()
  player.step_without_clock(240)
  _ = player.press_at(33, 5, "sd")
  expect player.outlook() == [
    "Plan of       with   no",
    "1 move        plan move",
    "Worms alive     11   15",
    "In good water    8   13",
    "Free homes       2    5",
    "With plan, 5 settle    ",
    "Die of:    heat       2",
    "hunger  0  no oxygen  0",
    "crabs   3  rock       3",
  ]
}

test "with an empty plan, both sets of counts are the same" {
  var player = Player.new(new_game(5))
  _ = player.play_opening()
  player.step_without_clock(200)
  _ = player.press("s.....")
  expect player.outlook()[1..] == [
    "0 moves       plan move",
    "Worms alive     16   16",
    "In good water   13   13",
    "Free homes       5    5",
    "With plan, 9 settle    ",
    "Die of:    heat       0",
    "hunger  2  no oxygen  0",
    "crabs   3  rock       2",
  ]
}

test "late in a crowded game, the survey fits 80 by 24 with four vents, and needs no color" {
  set_time_limit(120s)
  var player = Player.new(new_game(5))
  while player.app.world.year() < 13 {
    player.app.step()
    if player.app.world.tick % 120 == 0 {
      player.app.cursor = Spot { x: if player.app.world.tick % 240 == 0 { 20 } else { 36 }, y: 5 }
      player.app.drill()
    }
  }

  screen = player.press("s")
  vents = player.app.shown().chimney.vents.open
  expect vents.size > 4 and player.app.world.worm_years() >= 100
  for vent in vents.last_items(4) {
    expect screen.contains("{vent.name()}{"{vent.flow}".pad_start(7)}  ■")
  }

  expect screen.contains("Worm-years {player.app.world.worm_years()} ")
  expect screen.contains("SURVEY +3 months") and screen.contains("? help  q quit")

  // Only the list of vents is cut short.
  expect screen.count("…") == 1 and player.outlook()[8].starts_with("crabs")
  for row in marks_of(player.frame())[13..22] {
    for mark in row[grid.width..] {
      expect mark.style.color is :usual and mark.style.background is :usual
    }
  }
}

test "in the survey, no key but Enter touches the game, and none that declines to quit the plan" {
  set_time_limit(120s)
  start = game_in_survey()
  var expected = copy start.world
  for _ in 0..10 { _ = expected.step() }
  for key in every_key() {
    var player = Player.new(start)
    before = player.press("")
    if key != "q" {
      expect player.press("q").contains(question) and player.press(key) == before
      expect_same_app(player.app, start)
    }

    _ = player.press(key)
    expect not player.session.has_quit()
    if key == enter {
      expect player.app.world.chimney == start.present().chimney
      continue
    }

    // Larvae swim at random, so they'd show it if the survey had used up any of the game's luck.
    for _ in 0..10 { _ = player.app.world.step() }
    expect_same_world(player.app.world, expected)
  }
}

test "every key works in the survey, on a screen of any size" {
  set_time_limit(120s)
  start = game_in_survey()
  for size in [(0, 0), (1, 1), (24, 4), (25, 5), (80, 2), (2, 40), (300, 100)] {
    var player = Player.new(start, size)
    _ = player.press("")
    for event in player.session.active_events() {
      player.session.send_event(event)
      frame = player.frame()
      expect (frame.columns, frame.rows) == size
      player.app = start
    }
  }
}

test "r after the end starts the same field again, and it plays as a new game does" {
  set_time_limit(120s)
  var player = Player.new(new_game(5))
  _ = player.play_opening()
  expect player.final_result() == after_opening
  for (keys, hints) in [
    ("", "arrows peel and replace layers  r try again  v sea  ? help  q quit"),
    ("v", "tab vent  d drill  p plug  r try again  space pause  v layers  ? help  q quit"),
  ] {
    expect player.press(keys).lines()[22..] == ["{after_opening} n: new game", hints]
  }

  _ = player.press("r")
  player.run_clock(3)
  player.expect_seed_5_again()
  _ = player.press(" ")
  expect player.final_result() == left_alone
}

test "r on the layers after a fast game leaves time to survey an opening, at normal speed" {
  set_time_limit(120s)
  var player = Player.new(new_game(5))
  expect player.press("f").contains("FAST") and player.final_result() == left_alone
  expect player.press("").contains("Layers")
  _ = player.press("r")
  player.expect_seed_5_again()
  _ = player.press("s")
  expect player.play_opening().contains("SURVEY +3 months")
  expect player.outlook()[2..5]
    == ["Worms alive      7    4", "In good water    6    2", "Free homes      13    0"]
  _ = player.press(enter)
  expect player.app.world.chimney.vents.open.map(vent => vent.name()) == ['B', 'C']
  expect not player.press(" ").contains("FAST")
  expect player.final_result() == after_opening
}

test "r starts the field that n led to, and one q then quits" {
  set_time_limit(120s)
  var player = Player.new(new_game(5))
  _ = player.final_result()
  _ = player.press("n")
  _ = player.final_result()
  expect player.press("r").lines()[22] == "Seed 6 again. Press space to start."
  expect player.app.world.chimney == World.new(6).chimney
  _ = player.press("q")
  expect player.session.has_quit()
  expect ending.portrait(player.app.world, player.app.seed, :plain).last_items(2) == [
    "Left in year 1: 0 worm-years, and 0 worms at the peak.",
    "To play this vent field again, add --seed 6.",
  ]
}

test "n goes on to the next seed after a second try, and not before that's over" {
  set_time_limit(120s)
  var player = Player.new(new_game(5))
  _ = player.final_result()
  _ = player.press("rn")
  player.expect_seed_5_again()
  _ = player.press(" ")
  _ = player.final_result()
  _ = player.press("n")
  expect_same_app(player.app, new_game(6))
  expect ending.portrait(player.app.world, player.app.seed, :plain).last()
    == "To play this vent field again, add --seed 6."
}

test "r does nothing on the opening help, and before the first tick it puts the cursor back" {
  var player = Player.new(App.new(5))
  page = player.press("")
  expect player.press("r") == page
  expect_same_app(player.app, App.new(5))
  _ = player.press(" hhhjj")
  expect player.app.cursor == Spot { x: 20, y: 3 }
  _ = player.press("r")
  player.expect_seed_5_again()
}

test "r leaves the survey open, with its plan and its month" {
  var player = Player.new(new_game(5))
  screen = player.press_at(20, 3, "sd..")
  surveying = player.app
  expect screen.contains("SURVEY +5 months") and screen.contains("1 move ")
  expect player.press("r") == screen
  expect_same_app(player.app, surveying)
}

test "the message after r clears as others do, and the game stays paused" {
  var player = Player.new(new_game(5))
  _ = player.press("r")
  player.run_clock(47)
  expect player.press("").contains(again)
  player.run_clock(1)
  expect not player.press("").contains(again) and player.app.world.tick == 0
  expect player.press("r").contains(again)
  expect not player.press("d").contains(again)
}

test "in a game that's under way, r asks first and stops time, and a second r starts again" {
  var player = Player.new(new_game(5))
  (keys, ticks) = each(("", 1), ("d", 0), ("df", 500), ("dv", 500))
  _ = player.press(keys)
  player.step_without_clock(ticks)
  before = player.app
  asking = player.press("r")
  expect asking.contains(restart_question)
  player.run_clock(80)
  expect player.press("") == asking
  expect_same_app(player.app, App { ..before, question: :restart })
  expect not player.press("r").contains(restart_question)
  player.expect_seed_5_again()
}

test "r doesn't ask after a move that was refused or only planned" {
  var player = Player.new(new_game(5))
  _ = player.press(each("\tpr", "sdsr"))
  player.expect_seed_5_again()
}

test "every other key, even q, only takes r's question away" {
  set_time_limit(120s)
  var player = Player.new(new_game(5))
  _ = player.press(each("d", "dvj"))
  start = player.app
  before = player.press("")
  for key in every_key().filter(other => other != "r") {
    expect player.press("r").contains(restart_question)
    expect player.press(key) == before and not player.session.has_quit()
    expect_same_app(player.app, start)
  }
}

test "in a game that's under way, r doesn't ask on the help or in the survey" {
  var player = Player.new(new_game(5))
  screen = player.press(each("d?", "dv?", "dsd", "ds?"))
  before = player.app
  for _ in 0..2 { expect player.press("r") == screen }
  expect_same_app(player.app, before)
}

test "r's whole question shows on a small screen, and can be answered there" {
  var player = Player.new(new_game(1), each((40, 12), (25, 8), (80, 3)))
  _ = player.press(each("d", "dv"))
  expect player.press("r").words().list().join(" ").contains(restart_question)
  _ = player.press("r")
  expect not player.app.world.is_under_way() and player.app.question is none
}

test "a field that's given up in year 3 plays again, screen for screen, as its seed does" {
  set_time_limit(120s)
  var player = Player.new(new_game(5)), fresh = Player.new(new_game(5))
  _ = player.press("fdLLd\tp")
  while player.app.world.year() < 3 { player.app.step() }
  _ = player.press("sd{enter}vjrr ")
  while fresh.app.is_running() {
    keys = if fresh.app.world.tick % 480 == 0 { "Hd" } else { "LLd\tp" }
    expect player.press(keys) == fresh.press(keys)
    player.step_without_clock(240)
    fresh.step_without_clock(240)
    expect marks_of(player.frame()) == marks_of(fresh.frame())
    expect_same_app(player.app, fresh.app)
  }

  expect player.printed_tower() == fresh.printed_tower()
}

// These words are on the screen, past its first `left` columns, and show on white and on black.
fn Player.expect_contrast(edit self, words: Str, left: Size = 0) {
  glyphs = words.char_list()
  var found = 0
  for row in marks_of(@frame()) {
    for start in left..=row.size - glyphs.size {
      marks = row[start..start + glyphs.size]
      if marks.map(mark => mark.glyph) != glyphs { continue }
      expect marks.all(mark => mark.glyph == ' ' or is_readable(mark.style, @support))
      found += 1
    }
  }

  expect found > 0
}

test "the help's keys and signs can be read on white and on black" {
  var player = Player.new(new_game(1), support: each(ColorSupport.true_color, :ansi256, :ansi16))
  _ = player.press("?")
  for key in ["arrows", "d", "p", "s", "enter", "tab, c", "space, f", "v", "r"] {
    player.expect_contrast(" {key.pad_end(10)}")
  }

  for sign in ["···", "░▒░", "•╻♦", "ж", "/\\/", "∘ × ▓"] { player.expect_contrast(sign) }
}

test "the count of worms, the probe, the vents and the warning can be read on white and on black" {
  var player = Player.new(new_game(1), support: each(ColorSupport.true_color, :ansi256, :ansi16))
  for verdict in Verdict.all {
    player.app.cursor = grid.every_spot.last_where(
      spot => player.app.world.water.reading(spot).verdict() == verdict
    ) else panic("the first plume has every kind of water")
    player.expect_contrast("Water: {verdict.title}")
  }

  while player.app.world.chimney.crack is none { player.app.step() }
  _ = player.press("\t")
  player.expect_contrast("Worms {player.app.world.colony.worms.size}")
  for words in ["✓", "✗", "›A", "■", "Cracking! Press c"] {
    player.expect_contrast(words, grid.width)
  }
}

// All that's on the screen but the scene, which paints its own background, and the swatches.
fn Player.words_and_signs(edit self) -> List<Mark> {
  frame = @frame()
  var marks = List<Mark>()
  for y, row in marks_of(frame) {
    for x, mark in row {
      is_scene = @app.screen is not :help(_)
        and 1 <= y < frame.rows - 2
        and x < frame.columns - panel.width - 1
        and not mark.style.reverse
      is_swatch = @app.screen is :layers(_) and mark.glyph == '█'
      if mark.glyph != ' ' and not is_scene and not is_swatch { marks.push(mark) }
    }
  }

  marks
}

test "whatever is pressed, all that's outside the scene can be read on white and on black" {
  set_time_limit(120s)
  var game = new_game(3), rng = random.new(1)
  var styles = Set<Text>(), seen = Set<Char>()
  for _ in 0..=calendar.years {
    size = rng.choice([(80, 24), (80, 35), (60, 16)]) else panic("there are three")
    for support in ColorSupport.all {
      var player = Player.new(game, size, support)
      _ = player.frame()
      for _ in 0..20 {
        events = player.session.active_events()
        player.session.send_event(events[rng.below(events.size)])
        for mark in player.words_and_signs() {
          style = tui.format_runs([Run { text: "#", style: mark.style }], support)
          if not styles.has(style) { expect is_readable(mark.style, support) }
          styles.add(style)
          seen.add(mark.glyph)
        }

        if player.session.has_quit() { break }
      }
    }

    for _ in 0..calendar.ticks_per_year { game.step() }
  }

  for glyph in "✓✗›■●○!ж♦…".chars { expect seen.has(glyph) }
}

// With A to D open, and a drill planned.
fn Player.planning_fifth_vent(size: (Int, Int)) -> Player {
  var player = Player.new(new_game(5), size)
  for (x, y) in [(20, 3), (36, 3), (37, 5)] { _ = player.press_at(x, y, "d") }
  player.step_without_clock(120)
  _ = player.press_at(24, 6, "sd")
  player
}

test "at 80 by 24, the survey lists a fifth vent that's planned, and the vent that's aimed at" {
  var player = Player.planning_fifth_vent((80, 24))
  expect listed_vents(player.frame()) == "B 5, C 4, D 5, ›E 6" and player.press("").count("…") == 1
  expect player.press_at(28, 10, "").count("…") == 1
  expect listed_vents(player.frame()) == "›A 4, C 4, D 5, E 6"
}

test "at 80 by 35, the survey lists all five vents" {
  var player = Player.planning_fifth_vent((80, 35))
  expect listed_vents(player.frame()) == "A 4, B 5, C 4, D 5, ›E 6"
    and not player.press("").contains("…")
}

test "in a window of any height, the list has the vent that's aimed at, and then the newest" {
  set_time_limit(120s)
  var player = Player.new(new_game(1))
  while player.app.world.chimney.vents.open.size < 8 {
    if player.app.world.bits() > 0 {
      _ = player.press_at(28, 3, "d")
    } else {
      player.step_without_clock(1)
    }
  }

  // The rows that the screen needs for all else. The sea's probe gives way in a smaller window.
  (keys, other_rows, least_rows) = each(("", 11, 12), ("s,,", 20, 20))
  _ = player.press(keys)
  vents = copy player.app.shown().chimney.vents.open
  for rows in least_rows..=30 {
    player.session.resize((80, rows))
    room = rows - other_rows

    // Past the last vent, nothing is aimed at.
    for aimed_at in 0..=vents.size {
      player.app.cursor = vents.get(aimed_at)?.mouth else Spot { x: 0, y: 0 }
      by_rank =
        List.filled_by(vents.size, index => index).sorted_by(index => (index != aimed_at, -index))
      expected = by_rank.first_items(room).sorted().map(index => {
        "{if index == aimed_at { "›" } else { "" }}{vents[index].name()} {vents[index].flow}"
      })

      expect listed_vents(player.frame()) == expected.join(", ")
      expect player.press("").count("…") == if room < vents.size { 1 } else { 0 }
    }
  }
}
