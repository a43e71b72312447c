// Every screen, in windows of many sizes.
import extra/term_ui as ui
import extra/tui { Frame }
import /src/app { App, Screen }
import /src/frames { marks_of }
import /src/soundness { expect_sound }
import ./player { Player, game_in_survey, new_game }

test "a window that's larger than the game has each screen in its middle, and nothing else" {
  var fitted = Player.new(new_game(5), (80, 35)), large = Player.new(new_game(5), (120, 45))
  keys = each("d?", "d", "dsd", "dv")
  _ = fitted.press(keys)
  _ = large.press(keys)
  var expected = Frame.new((120, 45))
  for y, row in marks_of(fitted.frame()) {
    for x, mark in row { expected.put(x + 20, y + 5, "{mark.glyph}", mark.style) }
  }

  expect marks_of(large.frame()) == marks_of(expected)
}

test "any keys work on a screen of any size" (choices: List<u8>, columns: u8, rows: u8) {
  set_time_limit(120s)
  var player = Player.new(new_game(1), (columns, rows))
  _ = player.press("")
  for choice in choices.first_items(12) {
    events = player.session.active_events()
    player.session.send_event(events[choice % events.size])
    player.run_clock(1)
  }

  expect_sound(player.app.world.chimney)
}

// Random keys seldom get past the first year, so this tries a crowded world and a finished one.
test "every key works on every screen late in a game, as the window changes size" {
  set_time_limit(120s)
  var player = Player.new(new_game(1))
  is_over = each(false, true)
  while player.app.is_running() {
    player.app.step()
    if player.app.world.tick % 120 == 0 { player.app.drill() }
    if not is_over and player.app.world.chimney.layers.size > 26 { break }
  }

  late = copy player.app
  for size in [(0, 0), (1, 1), (24, 4), (25, 5), (80, 2), (2, 40), (300, 100)] {
    player.session.resize(size)
    for screen in [Screen.help(:sea), :help(:layers(0)), :sea, :layers(0)] {
      player.app = App { ..late, screen }
      _ = player.press("")
      for event in player.session.active_events() {
        player.session.send_event(event)
        frame = player.frame()
        expect (frame.columns, frame.rows) == size

        // Each key starts from the same place.
        if player.session.has_quit() { player.session = ui.Session.new(size) }
        player.app = App { ..late, screen }
      }
    }
  }
}

test "every key works in the survey, on a screen of any size" {
  set_time_limit(120s)
  start = game_in_survey()
  for size in [(0, 0), (1, 1), (24, 4), (25, 5), (80, 2), (2, 40), (300, 100)] {
    var player = Player.new(start, size)
    _ = player.press("")
    for event in player.session.active_events() {
      player.session.send_event(event)
      frame = player.frame()
      expect (frame.columns, frame.rows) == size
      player.app = start
    }
  }
}
