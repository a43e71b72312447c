// These tests run the real main on a fake terminal. Time is simulated, so waiting takes no time.
import sockets { FakeSignals }
import system { FakeEnv, FakeLog, FakeStdin, FakeStdout }
import unix { FakeTerminal }
import ./frames { Mark, emulate, text_of }
import ./grid { width }
import ./looks { Drawing, scene_on, shade, tower_in }

with Env = FakeEnv.new(),
  Log = FakeLog.new(),
  Signals = FakeSignals.new(),
  Stdin = FakeStdin { input: [], stays_open: true },
  Stdout, Console = FakeStdout.new(),
  Terminal = FakeTerminal.new()

test "q quits, and the terminal is put back" {
  // If the q were lost, the program would rightly keep running.
  run_as_written()
  Stdin.after(1s, "h")
  Stdin.after(2s, "q")
  expect main() == 0 and Terminal.mode is :normal
  expect Stdout.out.contains("Chimney of Red Worms")
}

test "Ctrl-C isn't a success, puts the terminal back and leaves no tower" {
  run_as_written()

  // On the opening help, in a game that's under way, and while q or r is asking.
  Stdin.after(500ms, each("h", " d", " dq", " dr"))
  Stdin.after(1s, "\x03")
  expect main() == 130
  expect Terminal.mode is :normal and not Stdout.out.contains("--seed")
}

test "the terminal is put back after SIGTERM" {
  run_as_written()  // If the signal were lost, the program would rightly keep running.
  Signals.after(1s, :term)
  _ = main()
  expect Terminal.mode is :normal and Signals.exit_signal == :term
}

test "it says so if there's no terminal" {
  Terminal.attached = false
  expect main() == 1 and Log.lines.any(line => line.contains("can't use the terminal"))
}

test "quitting leaves the tower and its seed in the terminal" {
  run_as_written()
  Env.arguments = ["--seed", "42"]
  Stdin.after(1s, "q")
  expect main() == 0 and Stdout.out.contains("Left in year 1") and Stdout.out.contains("--seed 42.")
}

test "in year 2, q waits for an answer, and a second q prints the tower" {
  run_as_written()
  Env.arguments = ["--seed", "5"]
  Stdin.after(1s, " f")
  Stdin.after(12s, "q")
  Stdin.after(60s, "q")
  start = Clock.monotonic()
  expect main() == 0 and Clock.monotonic() - start >= 60s
  expect Stdout.out.contains("Left in year 2") and Stdout.out.contains("--seed 5.")
}

test "after r, quitting prints the new try alone, with the seed that was typed or drawn" {
  run_as_written()
  Env.arguments = each(["--seed", "5"].map(word => "{word}"), List<Text>())
  Stdin.after(1s, " fd")
  Stdin.after(12s, "rr")
  Stdin.after(13s, "q")
  expect main() == 0
  (drawn, some(printed)) =
    Stdout.out.cut_bytes("\x1b[?1049l") else panic("it leaves the full screen")
  (_, some(rest)) = printed.cut_bytes("--seed ") else panic("it prints the seed")
  seed = rest.cut('.').0.to_int() else panic("the seed is a number")
  expect Env.arguments.is_empty() or seed == 5
  status = text_of(emulate(drawn, 24)[22])
  expect drawn.contains("drilled") and status.trim() == "Seed {seed} again. Press space to start."
  expect printed.contains("Left in year 1: 0 worm-years") and not printed.contains("∘")
}

test "a seed that's out of range is refused" {
  Env.arguments = ["--seed", each("-1", "4294967296", "worm")]
  expect main() == 2 and Terminal.mode is :normal
}

type Transcript { last_screen: List<List<Mark>>, tower: Drawing }

// Plays seed 5 on a terminal with 16 colors that holds the whole world, and then quits.
fn play_in_16_colors(keys: Str) -> Transcript {
  Env.arguments = ["--seed", "5"]
  Env.vars["TERM"] = each("xterm", "screen", "linux")
  Terminal.rows = 35
  Stdin.after(1s, keys)
  Stdin.after(2s, "qq")
  expect main() == 0
  output = Stdout.out
  (drawn, some(printed)) = output.cut_bytes("\x1b[?1049l") else panic("it leaves the full screen")
  Transcript { last_screen: emulate(drawn, 35), tower: tower_in(printed) }
}

test "with 16 colors and no setting, the sea can be read" {
  run_as_written()
  scene_on(play_in_16_colors("  ").last_screen).expect_distinct_looks(:ansi16)
}

test "with 16 colors, five layers are clear on the screen, in the list and in the printed tower" {
  run_as_written()
  Transcript { last_screen, tower } = play_in_16_colors("  ddv")
  var app = App.new(5)
  for _ in 0..2 { app.drill() }
  shades = scene_on(last_screen).expect_clear_layers(app.world.chimney)
  expect shades.size == 5
  for layer, seen in shades {
    expect shade(last_screen[6 - layer][width + 2].style.color, :ansi16) == seen
  }

  expect tower.expect_clear_layers(app.world.chimney) == shades
}
