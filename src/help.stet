// The page that explains the game. It has to fit a screen of 80 by 24.
import colors { ColorSupport }
import extra/term_ui as ui
import extra/tui { Run, Style }
import ./calendar { years }
import ./palette { Paint }
import ./widgets

pub fn show(support: ColorSupport) {
  // There's room for a blank row above the page, but not for one below it.
  ui.label("")
  ui.column(height: :fill, gap: 1, padding: (1, 0), () => {
    ui.text(
      "Tube worms need the vents' sulfide and the sea's oxygen, so they live only "
        + "where the edge of a plume touches rock. Keep as many alive as you can for "
        + "{years} years. The open vents share one supply, so each one that you drill "
        + "weakens the rest, and each that closes makes the rest burn hotter."
    )
    ui.column(() => legend(support))
    ui.column(keys)
  })
}

fn legend(support: ColorSupport) {
  band = on_sea(palette.band, support)
  hot = on_sea(palette.hot, support)
  worm = on_sea(palette.healthy_worm, support)
  crab = on_sea(palette.crab, support)
  crack = on_sea(palette.crack, support)
  white = on_sea(palette.white, support)
  entry("···", band, "the band where worms can live. Bring it onto the rock")
  entry("░▒░", hot, "the plume's core, which is too hot or has no oxygen")
  entry("•╻♦", worm, "a larva, a young worm and an adult. A fading ◊ is dying")
  entry(" ж ", crab, "a crab, which grazes on worms but won't cross warm water")
  entry("/\\/", crack, "a crack in an old spire. Drill there, or it topples")
  entry("∘ × ▓", white, "where you drilled, where you plugged, and a fallen spire's rubble")
}

// A sign has the sea behind it, as in the scene, so that it shows on a white terminal too.
fn on_sea(ink: Paint, support: ColorSupport) -> Style {
  Style { color: ink.color(support), background: palette.sea.color(support), bold: true }
}

fn keys() {
  key("arrows", "move the cursor, as do h j k l, or H J K L to go further")
  key("d", "drill a vent in the nearest wall. Try low on the chimney")
  key("p", "plug the vent at the cursor")
  key("s", "survey a plan of d and p moves. Change the month with , and .")
  key("enter", "make the plan. Backspace undoes a move, and esc or s drops it all")
  key("tab, c", "jump to the next vent, or to a crack")
  key("space, f", "pause, or go fast. You can drill and plug while paused")
  key("v", "view the tower's layers, one for each thing that you tried")
  key("r", "try this vent field again. In the middle of a game, press it twice")
}

fn key(name: Str, meaning: Str) { entry(name, Style { bold: true }, meaning) }

fn entry(term: Str, style: Style, meaning: Str) {
  widgets.line([
    Run { text: term, style },
    Run { text: " ".repeat(10 - term.char_count()), style: Style { bold: true } },
    Run { text: meaning },
  ])
}
