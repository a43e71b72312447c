// Every screen, in windows of many sizes.
import extra/term_ui as ui
import /src/app { App, Screen }
import /src/soundness { expect_sound }
import ./player { Player, game_in_survey, new_game }

test "any keys work on a screen of any size" (choices: List<u8>, columns: u8, rows: u8) {
  set_time_limit(120s)
  var player = Player.new(new_game(1), (columns, rows))
  _ = player.press("")
  for choice in choices.first_items(12) {
    events = player.session.active_events()
    player.session.send_event(events[choice % events.size])
    player.run_clock(1)
  }

  expect_sound(player.app.world.chimney)
}

// Random keys seldom get past the first year, so this tries a crowded world and a finished one.
test "every key works on every screen late in a game, as the window changes size" {
  set_time_limit(120s)
  var player = Player.new(new_game(1))
  is_over = each(false, true)
  while player.app.is_running() {
    player.app.step()
    if player.app.world.tick % 120 == 0 { player.app.drill() }
    if not is_over and player.app.world.chimney.layers.size > 26 { break }
  }

  late = copy player.app
  for size in [(0, 0), (1, 1), (24, 4), (25, 5), (80, 2), (2, 40), (300, 100)] {
    player.session.resize(size)
    for screen in [Screen.help(:sea), :help(:layers(0)), :sea, :layers(0)] {
      player.app = App { ..late, screen }
      _ = player.press("")
      for event in player.session.active_events() {
        player.session.send_event(event)
        frame = player.frame()
        expect (frame.columns, frame.rows) == size

        // Each key starts from the same place.
        if player.session.has_quit() { player.session = ui.Session.new(size) }
        player.app = App { ..late, screen }
      }
    }
  }
}

test "every key works in the survey, on a screen of any size" {
  set_time_limit(120s)
  start = game_in_survey()
  for size in [(0, 0), (1, 1), (24, 4), (25, 5), (80, 2), (2, 40), (300, 100)] {
    var player = Player.new(start, size)
    _ = player.press("")
    for event in player.session.active_events() {
      player.session.send_event(event)
      frame = player.frame()
      expect (frame.columns, frame.rows) == size
      player.app = start
    }
  }
}
