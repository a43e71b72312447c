// The questions that q and r ask before they throw a game away.
import /src/app { App, Question }
import /src/calendar
import /src/grid { Spot }
import ./player { Player, Request, every_key, expect_same_app, new_game }

fn Player.expect_granted(edit self, request: Request) {
  expect @session.has_quit() == (request is :quit)
  if request is :restart {
    @session.resize((80, 24))
    expect not @press("").contains(request.question)
    @expect_seed_5_again()
  }
}

test "from the first tick or move, the key asks and stops time, and a second press is a yes" {
  var player = Player.new(new_game(5))
  request = each(Request.all)
  (keys, ticks) = each(("", 1), ("d", 0), ("df", 500), ("dv", 500))
  _ = player.press(keys)
  player.step_without_clock(ticks)
  before = player.app
  asking = player.press(request.key)
  expect asking.contains(request.question)
  player.run_clock(80)
  expect player.press("") == asking and not player.session.has_quit()
  expect_same_app(player.app, App { ..before, question: Question.from_name(request.name) })
  _ = player.press(request.key)
  player.expect_granted(request)
}

test "a question keeps the status line's message, and after a no the game goes on as it was" {
  var player = Player.new(new_game(5))
  request = each(Request.all)
  player.step_without_clock(240)
  player.app.cursor = Spot { x: 20, y: 3 }
  player.app.is_paused = each(false, true)
  before = player.app
  asking = player.press(request.key)
  expect asking.contains(request.question) and asking.contains("The supply")
  player.run_clock(80)
  expect player.press("") == asking and player.app.world.tick == 240
  expect not player.press("d").contains(request.question) and not player.session.has_quit()
  expect_same_app(player.app, before)
  player.run_clock(3)
  expect player.app.world.tick == if before.is_paused { 240 } else { 243 }
  expect player.press("d").contains("You drilled B")
  expect player.press(request.key).contains(request.question) and not player.session.has_quit()
  _ = player.press(request.key)
  player.expect_granted(request)
}

test "nothing asks before the first tick or move, which a refused or a planned move isn't" {
  var player = Player.new(new_game(5))
  (request, keys) = each(
    (Request.quit, ""),
    (Request.quit, "\tpv?"),
    (Request.quit, "sds"),
    (Request.restart, ""),
    (Request.restart, "\tp"),
    (Request.restart, "sds"),
  )
  expect not player.press("{keys}{request.key}").contains(request.question)
  player.expect_granted(request)
}

test "q asks until the last tick, and then one q quits" {
  set_time_limit(120s)
  var player = Player.new(new_game(1))
  while player.app.world.tick < calendar.last_tick - 1 { player.app.step() }
  expect player.press("q").contains(Request.quit.question)
  _ = player.press("n")
  player.run_clock(1)
  expect player.app.world.is_over() and not player.session.has_quit()
  _ = player.press("q")
  expect player.session.has_quit()
}

test "in a game that's under way, r doesn't ask on the help or in the survey" {
  var player = Player.new(new_game(5))
  screen = player.press(each("d?", "dv?", "dsd", "ds?"))
  before = player.app
  for _ in 0..2 { expect player.press("r") == screen }
  expect_same_app(player.app, before)
}

test "Ctrl-C isn't taken for an answer to the question" {
  var player = Player.new(new_game(1))
  request = each(Request.all)
  expect player.press("d{request.key}").contains(request.question)
  _ = player.press("\x03")
  expect player.session.has_quit()
}

test "on any screen, no single key ends a game" {
  set_time_limit(120s)
  var opener = Player.new(new_game(1))
  _ = opener.press(each("d", "dvjj", "d?", "dvjj?", "dsd"))
  for key in every_key() {
    var player = Player.new(opener.app)
    _ = player.press(key)
    expect not player.session.has_quit() and player.app.seed == 1
    expect player.app.world.is_under_way()
  }
}

test "on any screen, every other key only takes a question away, even the other question's" {
  set_time_limit(120s)
  var player = Player.new(new_game(5))
  (request, ticks, keys) = each(
    (Request.quit, 0, "d"),
    (Request.quit, 0, "dvjj"),
    (Request.quit, 0, "d?"),
    (Request.quit, 0, "dvjj?"),
    (Request.quit, 300, "sd\tp"),
    (Request.restart, 0, "d"),
    (Request.restart, 0, "dvj"),
  )
  player.step_without_clock(ticks)
  before = player.press(keys)
  start = player.app
  for key in every_key().filter(other => other != request.key) {
    expect player.press(request.key).contains(request.question)
    expect player.press(key) == before and not player.session.has_quit()
    expect_same_app(player.app, start)
  }
}

test "the whole question shows on a small screen, and can be answered there" {
  var player = Player.new(new_game(5), each((40, 12), (25, 8), (80, 3)))
  (request, keys) = each(
    (Request.quit, "d"),
    (Request.quit, "dv"),
    (Request.quit, "d?"),
    (Request.restart, "d"),
    (Request.restart, "dv"),
  )
  expect player.press("{keys}{request.key}").words().list().join(" ").contains(request.question)
  _ = player.press(request.key)
  player.expect_granted(request)
}
