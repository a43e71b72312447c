// What the screen shows, and what each key does.
import colors { ColorSupport }
import extra/term_ui as ui
import extra/tui { Key, Run, Style }
import ./app { App, Question, Screen }
import ./calendar
import ./ending
import ./grid { Spot }
import ./help
import ./layer_list
import ./palette
import ./panel
import ./planner { Planner }
import ./scene
import ./widgets
import ./world { World }

// Each way to move has an arrow and a letter, and the capital letter goes further.
table Move | arrow: Key | letter: Char | capital: Char | across: Int | rise: Int {
  left     | :left      | 'h'          | 'H'           | -1          | 0
  down     | :down      | 'j'          | 'J'           | 0           | -1
  up       | :up        | 'k'          | 'K'           | 0           | 1
  right    | :right     | 'l'          | 'L'           | 1           | 0
}

const long_move = 5
const tick_time = 125ms
const fast_tick_time = 40ms
const notice_time = 6s

// A finished game gives this in the key line, since its result and n can fill the status line.
const restart_hint = ("r", "try again")

// This runs again after every key or timer, so the state changes only inside a handler.
pub fn show(edit app: App, support: ColorSupport) {
  centered(() => {
    title_bar(app)
    match app.screen {
      :help(came_from) => help_screen(came_from, support)
      :sea => sea_screen(app, support)
      :survey(planner) => survey_screen(planner, app.cursor, support)
      :layers(selected) => layers_screen(app.world, selected, support)
    }

    match edit app.screen {
      :help(_) => help_keys(edit app)
      :sea => sea_keys(edit app)
      :survey(planner) => {
        plan_keys(edit planner, edit app.cursor)
        survey_keys(edit app)
      }
      :layers(_) => layers_keys(edit app)
    }
  })

  if app.is_running() and ui.every("tick", if app.is_fast { fast_tick_time } else { tick_time }) {
    app.step()
  }

  if app.question is none {
    expire_notice("sea", edit app.notice)
    if edit app.screen is :survey(planner) { expire_notice("survey", edit planner.notice) }
  }

  if app.screen is not :help(_) and ui.is_pressed(:char('?')) { app.toggle_help() }
  if ui.is_pressed(:char('n')) { app.start_next_game() }
  if ui.is_pressed(:char('q')) and app.request_quit() { ui.quit() }
  if app.question is some(question) { ask(edit app, question) }
}

// The timer is named after the notice and its screen, so a new notice gets its full time.
fn expire_notice(screen: Str, edit notice: Text) {
  if not notice.is_empty() and ui.after("{screen} {notice}", notice_time) { notice.clear() }
}

// It floats over the screen, so it shows however little room there is.
fn ask(edit app: App, question: Question) {
  ui.overlay(
    :center,
    width: :fill,
    children: () => ui.text(
      "Press {question.key} again to {question.action}, or any other key to play on.",
      style: Style { bold: true, reverse: true },
      align: :center,
    ),
  )

  // Any key but the question's own or Ctrl-C takes it away, and no screen gets to see it.
  ui.intercept_keys(event => match event {
    :key(:char(key), :plain) if key == question.key => false
    :key(:char('c'), :ctrl) => false
    :key(_, _) => {
      app.question = none
      true
    }
    else => false
  })
}

fn help_screen(came_from: Screen, support: ColorSupport) {
  help.show(support)
  key_hints([("space", if came_from is :sea { "dive" } else { "back" }), ("q", "quit")])
}

fn help_keys(edit app: App) {
  for key in [Key.char(' '), :char('?'), :enter, :escape] {
    if ui.is_pressed(key) { app.toggle_help() }
  }
}

fn sea_screen(app: App, support: ColorSupport) {
  ui.row(height: :fill, gap: 1, () => {
    ui.canvas((edit frame) => scene.draw(edit frame, app.world, app.cursor, support))
    panel.beside_sea(app.world, app.cursor, support)
  })

  status_line(app.world, app.notice)
  key_hints([
    ("tab", "vent"),
    ("d", "drill"),
    ("p", "plug"),
    if app.world.is_over() { restart_hint } else { ("s", "survey") },
    ("space", "pause"),
    ("v", "layers"),
    ("?", "help"),
    ("q", "quit"),
  ])
}

fn sea_keys(edit app: App) {
  cursor_keys(edit app)
  if ui.is_pressed(:char('d')) { app.drill() }
  if ui.is_pressed(:char('p')) { app.plug() }
  if ui.is_pressed(:char(' ')) { app.is_paused = not app.is_paused }
  if ui.is_pressed(:char('f')) { app.is_fast = not app.is_fast }
  if ui.is_pressed(:char('v')) { app.show_layers() }
  if ui.is_pressed(:char('s')) { app.open_survey() }
  if ui.is_pressed(:char('r')) { app.request_restart() }
}

fn survey_screen(planner: Planner, cursor: Spot, support: ColorSupport) {
  ui.row(height: :fill, gap: 1, () => {
    ui.canvas((edit frame) => scene.draw(edit frame, planner.survey.shown(), cursor, support))
    panel.beside_survey(planner.survey, cursor, support)
  })

  ui.label(planner.notice)
  key_hints([
    ("d", "drill"),
    ("p", "plug"),
    ("backspace", "undo"),
    (", .", "month"),
    ("enter", "make"),
    ("esc", "drop"),
    ("?", "help"),
    ("q", "quit"),
  ])
}

fn plan_keys(edit planner: Planner, edit cursor: Spot) {
  // Some terminals send Ctrl-H for Backspace.
  if ui.is_pressed(:backspace) or ui.is_pressed(:char('h'), mods: :ctrl) { planner.take_back() }
  if ui.is_pressed(:char('.')) { planner.survey.move_month(1) }
  if ui.is_pressed(:char(',')) { planner.survey.move_month(-1) }
  if ui.is_pressed(:char('d')) { planner.drill(edit cursor) }
  if ui.is_pressed(:char('p')) { planner.plug(cursor) }
}

fn survey_keys(edit app: App) {
  cursor_keys(edit app)
  if ui.is_pressed(:enter) { app.make_plan() }
  if ui.is_pressed(:escape) or ui.is_pressed(:char('s')) { app.screen = :sea }
}

fn layers_screen(world: World, selected: Size, support: ColorSupport) {
  ui.row(height: :fill, gap: 1, () => {
    ui.canvas((edit frame) => scene.draw_layers(edit frame, world, selected, support))
    layer_list.show(world.chimney, selected, support)
  })

  status_line(world, "Layer {selected + 1} is {palette.layer_name(selected)}.")
  var hints: List<(Str, Str)> = [
    ("arrows", "peel and replace layers"),
    ("v", "sea"),
    ("?", "help"),
    ("q", "quit"),
  ]

  if world.is_over() { hints.insert(1, restart_hint) }
  key_hints(hints)
}

fn layers_keys(edit app: App) {
  for move in Move.all {
    if ui.is_pressed(move.arrow) { app.move_selection(move.across + move.rise) }
    if ui.is_pressed(:char(move.letter)) { app.move_selection(move.across + move.rise) }
  }

  if ui.is_pressed(:char('v')) or ui.is_pressed(:escape) { app.screen = :sea }
  if ui.is_pressed(:char('r')) { app.request_restart() }
}

fn status_line(world: World, message: Str) {
  if not world.is_over() { return ui.label(message) }
  ui.label("{ending.summary(world)} n: new game", style: Style { bold: true })
}

fn key_hints(hints: [(Str, Str)]) {
  var runs = List<Run>()
  for (key, action) in hints {
    runs.push(Run {
      text: if runs.is_empty() { "{key}" } else { "  {key}" },
      style: Style { bold: true },
    })

    runs.push(Run { text: " {action}", style: Style { dim: true } })
  }

  widgets.line(runs)
}

// The rows above and below the scene.
const bar_rows = 3

// Puts the game in the middle of a screen that's larger than it needs.
fn centered(children: fn()) {
  ui.with_size((columns, rows) => {
    spare_columns = max(columns - (grid.width + 1 + panel.width), 0)
    spare_rows = max(rows - (grid.height + bar_rows), 0)
    ui.column(height: :fill, padding: (spare_columns / 2, spare_rows / 2), children: children)
  })
}

fn title_bar(app: App) {
  ui.row(gap: 2, () => {
    ui.label("Chimney of Red Worms", style: Style { bold: true })
    ui.label("Worms {app.world.colony.worms.size}", style: Style {
      color: palette.worm_count_ink,
      bold: true,
    })

    ui.label("Year {app.world.year()}/{calendar.years}")
    ui.label("Worm-years {app.world.worm_years()}")
    ui.spacer()
    if app.screen is :survey(planner) | :help(:survey(planner)) {
      ahead = planner.survey.month.with_noun("month", "months")
      ui.label("SURVEY +{ahead}", style: Style { reverse: true })
    } else if app.is_paused {
      ui.label(" PAUSED ", style: Style { reverse: true })
    } else if app.is_fast {
      ui.label("FAST")
    }
  })
}

fn cursor_keys(edit app: App) {
  for move in Move.all {
    if ui.is_pressed(move.arrow) { app.move_cursor(move.across, move.rise) }
    if ui.is_pressed(:char(move.letter)) { app.move_cursor(move.across, move.rise) }
    if ui.is_pressed(:char(move.capital)) {
      app.move_cursor(move.across * long_move, move.rise * long_move)
    }
  }

  if ui.is_pressed(:tab) { app.jump_to_vent(1) }
  if ui.is_pressed(:tab, mods: :shift) { app.jump_to_vent(-1) }
  if ui.is_pressed(:char('c')) { app.jump_to_crack() }
}
