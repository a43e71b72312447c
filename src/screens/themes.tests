// Every screen, on terminals that are white and that are black.
import colors { ColorSupport }
import random
import extra/tui { Run }
import /src/calendar
import /src/contrast { is_readable }
import /src/frames { Mark, marks_of }
import /src/grid
import /src/habitat { Verdict }
import /src/panel
import ./player { Player, new_game }

// These words are on the screen, past its first `left` columns, and show on white and on black.
fn Player.expect_contrast(edit self, words: Str, left: Size = 0) {
  glyphs = words.char_list()
  var found = 0
  for row in marks_of(@frame()) {
    for start in left..=row.size - glyphs.size {
      marks = row[start..start + glyphs.size]
      if marks.map(mark => mark.glyph) != glyphs { continue }
      expect marks.all(mark => mark.glyph == ' ' or is_readable(mark.style, @support))
      found += 1
    }
  }

  expect found > 0
}

// All that's on the screen but the scene, which paints its own background, and the swatches.
fn Player.words_and_signs(edit self) -> List<Mark> {
  frame = @frame()
  var marks = List<Mark>()
  for y, row in marks_of(frame) {
    for x, mark in row {
      is_scene = @app.screen is not :help(_)
        and 1 <= y < frame.rows - 2
        and x < frame.columns - panel.width - 1
        and not mark.style.reverse
      is_swatch = @app.screen is :layers(_) and mark.glyph == '█'
      if mark.glyph != ' ' and not is_scene and not is_swatch { marks.push(mark) }
    }
  }

  marks
}

test "the help's keys and signs can be read on white and on black" {
  var player = Player.new(new_game(1), support: each(ColorSupport.true_color, :ansi256, :ansi16))
  _ = player.press("?")
  for key in ["arrows", "d", "p", "s", "enter", "tab, c", "space, f", "v", "r"] {
    player.expect_contrast(" {key.pad_end(10)}")
  }

  for sign in ["···", "░▒░", "•╻♦", "ж", "/\\/", "∘ × ▓"] { player.expect_contrast(sign) }
}

test "the count of worms, the probe, the vents and the warning can be read on white and on black" {
  var player = Player.new(new_game(1), support: each(ColorSupport.true_color, :ansi256, :ansi16))
  for verdict in Verdict.all {
    player.app.cursor = grid.every_spot.last_where(
      spot => player.app.world.water.reading(spot).verdict() == verdict
    ) else panic("the first plume has every kind of water")
    player.expect_contrast("Water: {verdict.title}")
  }

  while player.app.world.chimney.crack is none { player.app.step() }
  _ = player.press("\t")
  player.expect_contrast("Worms {player.app.world.colony.worms.size}")
  for words in ["✓", "✗", "›A", "■", "Cracking! Press c"] {
    player.expect_contrast(words, grid.width)
  }
}

test "whatever is pressed, all that's outside the scene can be read on white and on black" {
  set_time_limit(120s)
  var game = new_game(3), rng = random.new(1)
  var styles = Set<Text>(), seen = Set<Char>()
  for _ in 0..=calendar.years {
    size = rng.choice([(80, 24), (80, 35), (60, 16)]) else panic("there are three")
    for support in ColorSupport.all {
      var player = Player.new(game, size, support)
      _ = player.frame()
      for _ in 0..20 {
        events = player.session.active_events()
        player.session.send_event(events[rng.below(events.size)])
        for mark in player.words_and_signs() {
          style = tui.format_runs([Run { text: "#", style: mark.style }], support)
          if not styles.has(style) { expect is_readable(mark.style, support) }
          styles.add(style)
          seen.add(mark.glyph)
        }

        if player.session.has_quit() { break }
      }
    }

    for _ in 0..calendar.ticks_per_year { game.step() }
  }

  for glyph in "✓✗›■●○!ж♦…".chars { expect seen.has(glyph) }
}
