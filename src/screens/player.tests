// Plays the game through its view, with no terminal. The other tests in this folder share these.
import colors { ColorSupport }
import extra/term_ui as ui
import extra/tui { Frame }
import /src/app { App, Screen }
import /src/ending
import /src/frames { marks_of, text_of }
import /src/grid { Spot }
import /src/looks { Drawing, scene_on, tower_in }
import /src/view
import /src/world { expect_same_world }

const tick_time = 125ms
pub const notice_time = 6s

pub const backspace = "\x7f"
pub const enter = "\r"
pub const escape = "\x1b"

// Every key that's one byte, apart from Ctrl-C, and some that are longer.
pub fn every_key() -> List<Text> {
  List.filled_by(128, code => "{Char(u8(code))}").filter(key => key != "\x03")
    + ["é", "\x1b[A", "\x1b[B", "\x1b[C", "\x1b[D", "\x1b[Z", "\x1b[3~", "\x1bOP", "\x1b[1;5A"]
}

// The keys that ask before they throw a game away.
pub table Request | key: Str | question: Str {
  quit            | "q"      | "Press q again to quit, or any other key to play on."
  restart         | "r"      | "Press r again to start over, or any other key to play on."
}

pub const again = "Seed 5 again. Press space to start."

// How seed 5 ends with no move, and with just those of `play_opening`.
pub const left_alone = "A lonely smoker: 118 worm-years, and 17 worms at the peak."
pub const after_opening = "A few brave tufts: 134 worm-years, and 21 worms at the peak."

// A game on the sea, just after the opening help.
pub fn new_game(seed: u32) -> App { App { ..App.new(seed), screen: :sea } }

// Seed 5 in year 2, with a drill and a plug planned.
pub fn game_in_survey() -> App {
  var player = Player.new(new_game(5))
  player.step_without_clock(300)
  _ = player.press("sd\tp")
  expect player.planned_moves() == 2
  player.app
}

pub data Player { app: App, session: ui.Session, support: ColorSupport }

pub fn Player.new(
  take app: App,
  size: (Int, Int) = (80, 24),
  support: ColorSupport = :true_color,
) -> Player {
  Player { app, session: ui.Session.new(size), support }
}

// Types these keys, and returns the text on the screen.
pub fn Player.press(edit self, keys: Str) -> Text {
  @session.send_keys(keys, uses_alt: false)
  @frame().text()
}

pub fn Player.press_at(edit self, x: Int, y: Int, keys: Str) -> Text {
  @app.cursor = Spot { x, y }
  @press(keys)
}

// Drills on each side and plugs A, or plans to.
pub fn Player.play_opening(edit self) -> Text {
  _ = @press_at(20, 3, "d")
  _ = @press_at(36, 3, "d")
  @press("\tp")
}

// Lets the time of this many ticks go by. The game only moves on if it's running.
pub fn Player.run_clock(edit self, ticks: Int) {
  for _ in 0..ticks {
    @session.advance(tick_time)
    _ = @press("")
  }
}

// Plays this many ticks, even if the game is stopped. No time goes by, so no message clears.
pub fn Player.step_without_clock(edit self, ticks: Int) {
  for _ in 0..ticks { @app.step() }
}

pub fn Player.final_result(edit self) -> Text {
  while @app.is_running() { @app.step() }
  ending.summary(@app.world)
}

pub fn Player.frame(edit self) -> Frame {
  @session.render((edit provider) => with ui.View = edit provider {
    view.show(edit @app, @support)
  })
}

pub fn Player.scene(edit self) -> Drawing {
  frame = @frame()
  scene_on(marks_of(frame), frame.columns)
}

// The tower that quitting would print.
pub fn Player.printed_tower(self) -> Drawing {
  tower_in(ending.portrait(@app.world, @app.seed, @support).join("\n") + "\n")
}

// The panel's rows, on a screen of 80 by 24.
pub fn Player.panel_rows(edit self) -> List<Text> {
  marks_of(@frame())[1..22].map(row => "{text_of(row[grid.width..]).trim_prefix(" ").trim_end()}")
}

// The survey's counts, from the foot of the panel.
pub fn Player.outlook(edit self) -> List<Text> { copy @panel_rows()[12..] }

// The moves so far, with any that are planned.
pub fn Player.moves(self) -> List<Text> {
  @app.planned().chimney.layers[3..].map(layer => layer.cause.title())
}

// It's none outside the survey.
pub fn Player.planned_moves(self) -> Size? {
  if @app.screen is :survey(planner) { planner.survey.moves() } else { none }
}

// Screens have no ==, since the survey holds worlds.
fn describe(screen: Screen) -> Text {
  match screen {
    :help(came_from) => "help from {describe(came_from)}"
    :sea => "sea"
    :survey(planner) => "{planner.survey.moves()} moves at {planner.survey.month}: {planner.notice}"
    :layers(selected) => "layer {selected}"
  }
}

pub fn expect_same_app(app: App, was: App) {
  expect (app.seed, app.cursor, app.question) == (was.seed, was.cursor, was.question)
  expect (app.is_paused, app.is_fast, app.notice) == (was.is_paused, was.is_fast, was.notice)
  expect describe(app.screen) == describe(was.screen)
  expect_same_world(app.planned(), was.planned())
  expect_same_world(app.world, was.world)
}

pub fn Player.expect_seed_5_again(edit self) {
  screen = @press("")
  expect screen.lines()[0].contains("Worms 0  Year 1/15  Worm-years 0 ")
  expect screen.lines()[0].contains("PAUSED") and screen.lines()[22] == again
  expect screen.contains("Drill bits ● ● ●") and screen.contains(" A     24  ■")
  expect @app.world.chimney.layers.size == 3 and @app.world.chimney.vents.open.size == 1
  expect @app.cursor == Spot { x: 23, y: 5 }
  expect_same_app(@app, App { ..new_game(5), is_paused: true, notice: again })
}
