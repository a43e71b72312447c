// What the screen shows, and what each key does.
import extra/term_ui as ui
import extra/tui { Key, Style }
import ./app { App }
import ./grid
import ./scene

// Each way to move has an arrow and a letter, and the capital letter goes further.
table Move | arrow: Key | letter: Char | capital: Char | across: Int | rise: Int {
  left     | :left      | 'h'          | 'H'           | -1          | 0
  down     | :down      | 'j'          | 'J'           | 0           | -1
  up       | :up        | 'k'          | 'K'           | 0           | 1
  right    | :right     | 'l'          | 'L'           | 1           | 0
}

const long_move = 5

// This runs again after every key or timer, so the state changes only inside a handler.
pub fn show(edit app: App) {
  ui.label("Chimney of Red Worms", style: Style { bold: true })
  ui.canvas(width: :at_most(grid.width), height: :at_most(grid.height), (edit frame) => {
    scene.draw(edit frame, app.world, app.cursor)
  })

  ui.label("arrows move  q quit")
  move_keys(edit app)
  if ui.is_pressed(:char('q')) { ui.quit() }
}

fn move_keys(edit app: App) {
  for move in Move.all {
    if ui.is_pressed(move.arrow) { app.move_cursor(move.across, move.rise) }
    if ui.is_pressed(:char(move.letter)) { app.move_cursor(move.across, move.rise) }
    if ui.is_pressed(:char(move.capital)) {
      app.move_cursor(move.across * long_move, move.rise * long_move)
    }
  }
}
