// A Session runs the view with no terminal.
import random
import ./contrast { is_readable }
import ./frames { Mark, marks_of }
import ./grid { Spot }
import ./habitat { Verdict }
import ./soundness { expect_sound }
import ./screens/player {
  Player, after_opening, again, enter, every_key, expect_same_app, game_in_survey, left_alone,
  new_game, question, restart_question,
}

test "the last year ends on the layers and the score, and only then does n start again" {
  set_time_limit(120s)
  var player = Player.new(new_game(1))
  expect player.press("dn").contains("›B")
  while player.app.is_running() { player.app.step() }
  screen = player.press("")
  expect screen.contains("Year 15/15") and screen.contains("drilled B")
  expect screen.contains("at the peak. n: new game")
  expect player.press("n").contains("Year 1/15") and player.app.seed == 2
}

test "a finished game's score, title and peak are on the screen and under the printed tower" {
  set_time_limit(120s)
  var player = Player.new(new_game(89))
  while player.app.is_running() {
    tick = player.app.world.tick
    if tick % 120 == 0 {
      player.app.cursor = Spot { x: if tick % 240 == 0 { 20 } else { 36 }, y: 5 }
      player.app.drill()
    }

    player.app.step()
  }

  world = player.app.world
  verdict = "A few brave tufts: 242 worm-years, and 26 worms at the peak."
  expect world.worm_years() == 242 and world.most_worms == 26
  for keys in ["", "v"] {
    expect player.press(keys).contains("\n{verdict} n: new game\n")
  }

  printed = ending.portrait(world, 89, :plain)
  expect printed[printed.size - 2] == verdict
}

test "q asks first and stops time, and d then only takes the question away" {
  var player = Player.new(new_game(1))
  while player.app.world.year() < 2 { player.app.step() }
  player.app.cursor = Spot { x: 20, y: 3 }
  player.app.is_paused = each(false, true)
  before = player.app
  asking = player.press("q")
  expect asking.contains(question) and asking.contains("The supply")
  player.run_clock(80)
  expect player.press("") == asking and player.app.world.tick == 240
  expect not player.press("d").contains(question) and not player.session.has_quit()
  expect_same_app(player.app, before)
  player.run_clock(3)
  expect player.app.world.tick == if before.is_paused { 240 } else { 243 }
  expect player.press("d").contains("You drilled B")
  expect player.press("q").contains(question) and not player.session.has_quit()
  _ = player.press("q")
  expect player.session.has_quit()
}

test "q asks from the first tick or move, which a refused move isn't" {
  var player = Player.new(new_game(1))
  (keys, ticks, asks) = each(("", 1, true), ("d", 0, true), ("", 0, false), ("\tpv?", 0, false))
  _ = player.press(keys)
  player.run_clock(ticks)
  expect player.press("q").contains(question) == asks and player.session.has_quit() != asks
}

test "q asks until the last tick, and then one q quits" {
  set_time_limit(120s)
  var player = Player.new(new_game(1))
  while player.app.world.tick < calendar.last_tick - 1 { player.app.step() }
  expect player.press("q").contains(question)
  _ = player.press("n")
  player.run_clock(1)
  expect player.app.world.is_over() and not player.session.has_quit()
  _ = player.press("q")
  expect player.session.has_quit()
}

test "Ctrl-C isn't taken for an answer to the question" {
  var player = Player.new(new_game(1))
  (key, asked) = each(("q", question), ("r", restart_question))
  expect player.press("d{key}").contains(asked)
  _ = player.press("\x03")
  expect player.session.has_quit()
}

test "on any screen, no single key ends a game, and none that declines to quit changes it" {
  set_time_limit(120s)
  var player = Player.new(new_game(1))
  _ = player.press("d")
  start = App { ..player.app, screen: each(Screen.sea, :layers(1), :help(:sea), :help(:layers(1))) }
  player.app = start
  for key in every_key() {
    _ = player.press(key)
    expect not player.session.has_quit() and player.app.seed == start.seed
    expect player.app.world.is_under_way()

    // Ctrl-Z leaves a session suspended.
    player = Player.new(start)
    if key == "q" { continue }
    before = player.press("")
    expect player.press("q").contains(question)
    expect player.press(key) == before and not player.session.has_quit()
    expect_same_app(player.app, start)
  }
}

test "the whole question shows on a small screen" {
  var player = Player.new(new_game(1), each((40, 12), (25, 8), (80, 3)))
  _ = player.press(each("d", "dv", "d?"))
  expect player.press("q").words().list().join(" ").contains(question)
}

test "any keys work on a screen of any size" (choices: List<u8>, columns: u8, rows: u8) {
  set_time_limit(120s)
  var player = Player.new(new_game(1), (columns, rows))
  _ = player.press("")
  for choice in choices.first_items(12) {
    events = player.session.active_events()
    player.session.send_event(events[choice % events.size])
    player.run_clock(1)
  }

  expect_sound(player.app.world.chimney)
}

// Random keys seldom get past the first year, so this tries a crowded world and a finished one.
test "every key works on every screen late in a game, as the window changes size" {
  set_time_limit(120s)
  var player = Player.new(new_game(1))
  is_over = each(false, true)
  while player.app.is_running() {
    player.app.step()
    if player.app.world.tick % 120 == 0 { player.app.drill() }
    if not is_over and player.app.world.chimney.layers.size > 26 { break }
  }

  late = copy player.app
  for size in [(0, 0), (1, 1), (24, 4), (25, 5), (80, 2), (2, 40), (300, 100)] {
    player.session.resize(size)
    for screen in [Screen.help(:sea), :help(:layers(0)), :sea, :layers(0)] {
      player.app = App { ..late, screen }
      _ = player.press("")
      for event in player.session.active_events() {
        player.session.send_event(event)
        frame = player.frame()
        expect (frame.columns, frame.rows) == size

        // Each key starts from the same place.
        if player.session.has_quit() { player.session = ui.Session.new(size) }
        player.app = App { ..late, screen }
      }
    }
  }
}

test "every key works in the survey, on a screen of any size" {
  set_time_limit(120s)
  start = game_in_survey()
  for size in [(0, 0), (1, 1), (24, 4), (25, 5), (80, 2), (2, 40), (300, 100)] {
    var player = Player.new(start, size)
    _ = player.press("")
    for event in player.session.active_events() {
      player.session.send_event(event)
      frame = player.frame()
      expect (frame.columns, frame.rows) == size
      player.app = start
    }
  }
}

test "r after the end starts the same field again, and it plays as a new game does" {
  set_time_limit(120s)
  var player = Player.new(new_game(5))
  _ = player.play_opening()
  expect player.final_result() == after_opening
  for (keys, hints) in [
    ("", "arrows peel and replace layers  r try again  v sea  ? help  q quit"),
    ("v", "tab vent  d drill  p plug  r try again  space pause  v layers  ? help  q quit"),
  ] {
    expect player.press(keys).lines()[22..] == ["{after_opening} n: new game", hints]
  }

  _ = player.press("r")
  player.run_clock(3)
  player.expect_seed_5_again()
  _ = player.press(" ")
  expect player.final_result() == left_alone
}

test "r on the layers after a fast game leaves time to survey an opening, at normal speed" {
  set_time_limit(120s)
  var player = Player.new(new_game(5))
  expect player.press("f").contains("FAST") and player.final_result() == left_alone
  expect player.press("").contains("Layers")
  _ = player.press("r")
  player.expect_seed_5_again()
  _ = player.press("s")
  expect player.play_opening().contains("SURVEY +3 months")
  expect player.outlook()[2..5]
    == ["Worms alive      7    4", "In good water    6    2", "Free homes      13    0"]
  _ = player.press(enter)
  expect player.app.world.chimney.vents.open.map(vent => vent.name()) == ['B', 'C']
  expect not player.press(" ").contains("FAST")
  expect player.final_result() == after_opening
}

test "r starts the field that n led to, and one q then quits" {
  set_time_limit(120s)
  var player = Player.new(new_game(5))
  _ = player.final_result()
  _ = player.press("n")
  _ = player.final_result()
  expect player.press("r").lines()[22] == "Seed 6 again. Press space to start."
  expect player.app.world.chimney == World.new(6).chimney
  _ = player.press("q")
  expect player.session.has_quit()
  expect ending.portrait(player.app.world, player.app.seed, :plain).last_items(2) == [
    "Left in year 1: 0 worm-years, and 0 worms at the peak.",
    "To play this vent field again, add --seed 6.",
  ]
}

test "n goes on to the next seed after a second try, and not before that's over" {
  set_time_limit(120s)
  var player = Player.new(new_game(5))
  _ = player.final_result()
  _ = player.press("rn")
  player.expect_seed_5_again()
  _ = player.press(" ")
  _ = player.final_result()
  _ = player.press("n")
  expect_same_app(player.app, new_game(6))
  expect ending.portrait(player.app.world, player.app.seed, :plain).last()
    == "To play this vent field again, add --seed 6."
}

test "r does nothing on the opening help, and before the first tick it puts the cursor back" {
  var player = Player.new(App.new(5))
  page = player.press("")
  expect player.press("r") == page
  expect_same_app(player.app, App.new(5))
  _ = player.press(" hhhjj")
  expect player.app.cursor == Spot { x: 20, y: 3 }
  _ = player.press("r")
  player.expect_seed_5_again()
}

test "the message after r clears as others do, and the game stays paused" {
  var player = Player.new(new_game(5))
  _ = player.press("r")
  player.run_clock(47)
  expect player.press("").contains(again)
  player.run_clock(1)
  expect not player.press("").contains(again) and player.app.world.tick == 0
  expect player.press("r").contains(again)
  expect not player.press("d").contains(again)
}

test "in a game that's under way, r asks first and stops time, and a second r starts again" {
  var player = Player.new(new_game(5))
  (keys, ticks) = each(("", 1), ("d", 0), ("df", 500), ("dv", 500))
  _ = player.press(keys)
  player.step_without_clock(ticks)
  before = player.app
  asking = player.press("r")
  expect asking.contains(restart_question)
  player.run_clock(80)
  expect player.press("") == asking
  expect_same_app(player.app, App { ..before, question: :restart })
  expect not player.press("r").contains(restart_question)
  player.expect_seed_5_again()
}

test "r doesn't ask after a move that was refused or only planned" {
  var player = Player.new(new_game(5))
  _ = player.press(each("\tpr", "sdsr"))
  player.expect_seed_5_again()
}

test "every other key, even q, only takes r's question away" {
  set_time_limit(120s)
  var player = Player.new(new_game(5))
  _ = player.press(each("d", "dvj"))
  start = player.app
  before = player.press("")
  for key in every_key().filter(other => other != "r") {
    expect player.press("r").contains(restart_question)
    expect player.press(key) == before and not player.session.has_quit()
    expect_same_app(player.app, start)
  }
}

test "in a game that's under way, r doesn't ask on the help or in the survey" {
  var player = Player.new(new_game(5))
  screen = player.press(each("d?", "dv?", "dsd", "ds?"))
  before = player.app
  for _ in 0..2 { expect player.press("r") == screen }
  expect_same_app(player.app, before)
}

test "r's whole question shows on a small screen, and can be answered there" {
  var player = Player.new(new_game(1), each((40, 12), (25, 8), (80, 3)))
  _ = player.press(each("d", "dv"))
  expect player.press("r").words().list().join(" ").contains(restart_question)
  _ = player.press("r")
  expect not player.app.world.is_under_way() and player.app.question is none
}

test "a field that's given up in year 3 plays again, screen for screen, as its seed does" {
  set_time_limit(120s)
  var player = Player.new(new_game(5)), fresh = Player.new(new_game(5))
  _ = player.press("fdLLd\tp")
  while player.app.world.year() < 3 { player.app.step() }
  _ = player.press("sd{enter}vjrr ")
  while fresh.app.is_running() {
    keys = if fresh.app.world.tick % 480 == 0 { "Hd" } else { "LLd\tp" }
    expect player.press(keys) == fresh.press(keys)
    player.step_without_clock(240)
    fresh.step_without_clock(240)
    expect marks_of(player.frame()) == marks_of(fresh.frame())
    expect_same_app(player.app, fresh.app)
  }

  expect player.printed_tower() == fresh.printed_tower()
}

// These words are on the screen, past its first `left` columns, and show on white and on black.
fn Player.expect_contrast(edit self, words: Str, left: Size = 0) {
  glyphs = words.char_list()
  var found = 0
  for row in marks_of(@frame()) {
    for start in left..=row.size - glyphs.size {
      marks = row[start..start + glyphs.size]
      if marks.map(mark => mark.glyph) != glyphs { continue }
      expect marks.all(mark => mark.glyph == ' ' or is_readable(mark.style, @support))
      found += 1
    }
  }

  expect found > 0
}

test "the help's keys and signs can be read on white and on black" {
  var player = Player.new(new_game(1), support: each(ColorSupport.true_color, :ansi256, :ansi16))
  _ = player.press("?")
  for key in ["arrows", "d", "p", "s", "enter", "tab, c", "space, f", "v", "r"] {
    player.expect_contrast(" {key.pad_end(10)}")
  }

  for sign in ["···", "░▒░", "•╻♦", "ж", "/\\/", "∘ × ▓"] { player.expect_contrast(sign) }
}

test "the count of worms, the probe, the vents and the warning can be read on white and on black" {
  var player = Player.new(new_game(1), support: each(ColorSupport.true_color, :ansi256, :ansi16))
  for verdict in Verdict.all {
    player.app.cursor = grid.every_spot.last_where(
      spot => player.app.world.water.reading(spot).verdict() == verdict
    ) else panic("the first plume has every kind of water")
    player.expect_contrast("Water: {verdict.title}")
  }

  while player.app.world.chimney.crack is none { player.app.step() }
  _ = player.press("\t")
  player.expect_contrast("Worms {player.app.world.colony.worms.size}")
  for words in ["✓", "✗", "›A", "■", "Cracking! Press c"] {
    player.expect_contrast(words, grid.width)
  }
}

// All that's on the screen but the scene, which paints its own background, and the swatches.
fn Player.words_and_signs(edit self) -> List<Mark> {
  frame = @frame()
  var marks = List<Mark>()
  for y, row in marks_of(frame) {
    for x, mark in row {
      is_scene = @app.screen is not :help(_)
        and 1 <= y < frame.rows - 2
        and x < frame.columns - panel.width - 1
        and not mark.style.reverse
      is_swatch = @app.screen is :layers(_) and mark.glyph == '█'
      if mark.glyph != ' ' and not is_scene and not is_swatch { marks.push(mark) }
    }
  }

  marks
}

test "whatever is pressed, all that's outside the scene can be read on white and on black" {
  set_time_limit(120s)
  var game = new_game(3), rng = random.new(1)
  var styles = Set<Text>(), seen = Set<Char>()
  for _ in 0..=calendar.years {
    size = rng.choice([(80, 24), (80, 35), (60, 16)]) else panic("there are three")
    for support in ColorSupport.all {
      var player = Player.new(game, size, support)
      _ = player.frame()
      for _ in 0..20 {
        events = player.session.active_events()
        player.session.send_event(events[rng.below(events.size)])
        for mark in player.words_and_signs() {
          style = tui.format_runs([Run { text: "#", style: mark.style }], support)
          if not styles.has(style) { expect is_readable(mark.style, support) }
          styles.add(style)
          seen.add(mark.glyph)
        }

        if player.session.has_quit() { break }
      }
    }

    for _ in 0..calendar.ticks_per_year { game.step() }
  }

  for glyph in "✓✗›■●○!ж♦…".chars { expect seen.has(glyph) }
}
