// What the screen shows, and what each key does.
import extra/term_ui as ui
import extra/tui { Key, Style }
import ./app { App }
import ./calendar
import ./grid
import ./palette
import ./panel
import ./scene

// Each way to move has an arrow and a letter, and the capital letter goes further.
table Move | arrow: Key | letter: Char | capital: Char | across: Int | rise: Int {
  left     | :left      | 'h'          | 'H'           | -1          | 0
  down     | :down      | 'j'          | 'J'           | 0           | -1
  up       | :up        | 'k'          | 'K'           | 0           | 1
  right    | :right     | 'l'          | 'L'           | 1           | 0
}

const long_move = 5
const tick_time = 125ms
const notice_time = 6s

// This runs again after every key or timer, so the state changes only inside a handler.
pub fn show(edit app: App) {
  centered(() => {
    title_bar(app)
    ui.row(height: :fill, gap: 1, () => {
      ui.canvas((edit frame) => scene.draw(edit frame, app.world, app.cursor))
      panel.show(app)
    })

    ui.label(app.notice)
    ui.label("arrows move  tab next vent  d drill  p plug  space pause  q quit", style: Style {
      dim: true,
    })
  })

  if not app.is_paused and ui.every("tick", tick_time) { app.step() }

  // The timer is named after the notice, so a new notice gets its full time.
  if not app.notice.is_empty() and ui.after(app.notice, notice_time) { app.notice.clear() }
  move_keys(edit app)
  if ui.is_pressed(:tab) { app.jump_to_vent(1) }
  if ui.is_pressed(:tab, mods: :shift) { app.jump_to_vent(-1) }
  if ui.is_pressed(:char('c')) { app.jump_to_crack() }
  if ui.is_pressed(:char('d')) { app.drill() }
  if ui.is_pressed(:char('p')) { app.plug() }
  if ui.is_pressed(:char(' ')) { app.is_paused = not app.is_paused }
  if ui.is_pressed(:char('q')) { ui.quit() }
}

// The rows above and below the scene.
const bar_rows = 3

// Puts the game in the middle of a screen that's larger than it needs.
fn centered(children: fn()) {
  ui.with_size((columns, rows) => {
    spare_columns = max(columns - (grid.width + 1 + panel.width), 0)
    spare_rows = max(rows - (grid.height + bar_rows), 0)
    ui.column(height: :fill, padding: (spare_columns / 2, spare_rows / 2), children: children)
  })
}

fn title_bar(app: App) {
  ui.row(gap: 2, () => {
    ui.label("Chimney of Red Worms", style: Style { bold: true })
    ui.label("Worms {app.world.colony.worms.size}", style: Style {
      color: palette.worm.color(),
      bold: true,
    })

    ui.label("Year {app.world.year()}/{calendar.years}")
    ui.label("Worm-years {app.world.worm_years()}")
    ui.spacer()
    if app.is_paused { ui.label(" PAUSED ", style: Style { reverse: true }) }
  })
}

fn move_keys(edit app: App) {
  for move in Move.all {
    if ui.is_pressed(move.arrow) { app.move_cursor(move.across, move.rise) }
    if ui.is_pressed(:char(move.letter)) { app.move_cursor(move.across, move.rise) }
    if ui.is_pressed(:char(move.capital)) {
      app.move_cursor(move.across * long_move, move.rise * long_move)
    }
  }
}
