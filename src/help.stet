// The page that explains the game. It has to fit a screen of 80 by 24.
import extra/term_ui as ui
import extra/tui { Run, Style }
import ./calendar { years }
import ./palette { Rgb }
import ./panel

pub fn show() {
  // There's room for a blank row above the page, but not for one below it.
  ui.label("")
  ui.column(height: :fill, gap: 1, padding: (1, 0), () => {
    ui.text(
      "Tube worms need the vents' sulfide and the sea's oxygen, so they live only "
        + "where the edge of a plume touches rock. Keep as many alive as you can for "
        + "{years} years. The open vents share one supply, so each one that you drill "
        + "weakens the rest, and each that closes makes the rest burn hotter."
    )
    ui.column(legend)
    ui.column(keys)
  })
}

fn legend() {
  entry("···", palette.band, "the band where worms can live. Bring it onto the rock")
  entry("░▒░", palette.hot, "the plume's core, which is too hot or has no oxygen")
  entry("•╻♦", palette.worm, "a larva, a young worm and an adult. A fading ◊ is dying")
  entry(" ж ", palette.crab, "a crab, which grazes on worms but won't cross warm water")
  entry("/\\/", palette.white, "a crack in an old spire. Drill there, or it topples")
  entry("∘ × ▓", palette.white, "where you drilled, where you plugged, and a fallen spire's rubble")
}

fn keys() {
  entry("arrows", palette.white, "move the cursor, as do h j k l, or H J K L to go further")
  entry("d", palette.white, "drill a vent in the nearest wall. Try low on the chimney")
  entry("p", palette.white, "plug the vent at the cursor")
  entry("s", palette.white, "survey a plan of d and p moves. Change the month with , and .")
  entry("enter", palette.white, "make the plan. Backspace undoes a move, and esc or s drops it all")
  entry("tab, c", palette.white, "jump to the next vent, or to a crack")
  entry("space, f", palette.white, "pause, or go fast. You can drill and plug while paused")
  entry("v", palette.white, "view the tower's layers, one for each thing that you tried")
  entry("r", palette.white, "try this vent field again. In the middle of a game, press it twice")
}

fn entry(sign: Str, color: Rgb, meaning: Str) {
  panel.line([
    Run { text: sign.pad_end(10), style: Style { color: color.color(), bold: true } },
    Run { text: meaning },
  ])
}
