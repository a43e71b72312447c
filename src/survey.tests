// The examples are on seed 5.
import random
import ./chimney { Refusal }
import ./grid { every_spot }
import ./world { expect_same_world }

const left = Spot { x: 20, y: 3 }
const right = Spot { x: 36, y: 3 }
const top = Spot { x: 28, y: 9 }

fn later(start: World, ticks: Int) -> World {
  var world = start
  for _ in 0..ticks { _ = world.step() }
  world
}

// The opening is a drill on each side, and a plug in the first vent.
fn after_opening(ticks: Int) -> World {
  var world = World.new(5)
  for aim in [left, right] { _ = world.drill(aim) }
  world.plug(top)
  later(world, ticks)
}

fn counts(world: World) -> (Int, Int, Int) {
  census = world.census()
  (census.alive, census.in_good_water, census.free_homes)
}

fn flows(world: World) -> Text {
  world.chimney.vents.open.map(vent => "{vent.name()} {vent.flow}").join(", ")
}

test "the opening is forecast before the first tick, and its plug can be taken back" {
  var survey = Survey.new(World.new(5))
  expect [survey.drill(left), survey.drill(right)] == [left, Spot { x: 37, y: 3 }]
  survey.plug(top)
  expect survey.month == 3 and survey.moves() == 3
  expect counts(survey.shown()) == (7, 6, 13)
  expect counts(survey.shown_with_no_move()) == (4, 2, 0)
  expect survey.turnover() == Turnover { settled: 7, deaths: Deaths {} }
  survey.move_month(-3)
  expect flows(survey.shown()) == "B 12, C 12"
  survey.move_month(3)
  survey.take_back()
  expect flows(survey.shown()) == "A 8, B 8, C 8" and counts(survey.shown()) == (5, 2, 11)
}

test "a worm that the plan drills dies of rock, and a drill that's taken back frees its letter" {
  var survey = Survey.new(after_opening(240))
  expect survey.planned().colony.worms.size == 14
  _ = survey.drill(Spot { x: 33, y: 5 })
  survey.move_month(-3)
  expect survey.shown().census().alive == 13 and flows(survey.shown()) == "B 5, C 6, D 9"
  expect survey.turnover() == Turnover { settled: 0, deaths: Deaths { rock: 1 } }
  survey.move_month(3)
  expect counts(survey.shown()) == (11, 8, 2)
  expect counts(survey.shown_with_no_move()) == (15, 13, 5)
  expect survey.turnover() == Turnover { settled: 5, deaths: Deaths { heat: 2, crabs: 3, rock: 3 } }

  survey.take_back()
  _ = survey.drill(Spot { x: 18, y: 5 })
  expect survey.shown().chimney.vents.open.map(vent => vent.name()) == ['B', 'C', 'D']
  expect counts(survey.shown()) == (19, 14, 3)
  expect survey.turnover() == Turnover { settled: 8, deaths: Deaths { crabs: 1, rock: 2 } }
}

test "an empty plan is forecast into the next year, and no further than six months" {
  var survey = Survey.new(after_opening(200))
  survey.take_back()
  for _ in 0..5 { survey.move_month(1) }
  expect survey.month == 6 and survey.moves() == 0
  expect survey.shown().chimney.vents.supply == 20 and flows(survey.shown()) == "B 10, C 10"
  expect counts(survey.shown()) == (16, 13, 5)
  expect counts(survey.shown_with_no_move()) == (16, 13, 5)
  expect survey.turnover()
    == Turnover { settled: 9, deaths: Deaths { hunger: 2, crabs: 3, rock: 2 } }
}

test "a move is judged as if the earlier ones were made, and now, whichever month is shown" {
  var survey = Survey.new(World.new(5))
  survey.move_month(each(-3, 0, 3))
  expect survey.plug(survey.shown().chimney.vents.open[0].mouth) fails Refusal.last_vent
  for _ in 0..3 { _ = survey.drill(left) }
  expect survey.drill(left) fails Refusal.no_bit
  expect survey.moves() == 3
  survey.take_back()
  expect survey.planned().bits() == 1
  _ = survey.drill(left)
  survey.plug(survey.shown().chimney.vents.open[0].mouth)
  expect survey.moves() == 4
}

test "a month that's past the game's end shows its end" {
  set_time_limit(120s)
  var survey = Survey.new(later(World.new(5), 3570))
  survey.move_month(-2)
  expect counts(survey.shown()) == (7, 3, 0)
  for _ in 2..=6 {
    survey.move_month(1)
    expect survey.shown().tick == 3600 and counts(survey.shown()) == (7, 4, 0)
    expect survey.turnover() == Turnover { settled: 2, deaths: Deaths { rock: 2 } }
  }
}

type Move = drill(Spot) | plug(Spot)

// Plans some moves and takes some back, and returns those that are left.
fn plan_at_random(edit survey: Survey, edit rng: random.Rng) -> List<Move> {
  var moves = List<Move>()
  for _ in 0..4 {
    chimney = copy survey.planned().chimney
    if rng.chance(0.25) {
      survey.take_back()
      _ = moves.pop()
    } else if rng.chance(0.3) {
      shown = copy (rng.choice(survey.shown().chimney.vents.open) else panic("one is open"))
      survey.plug(shown.mouth) catch :last_vent { continue }
      vent = chimney.vents.open.first_where(open => open.id == shown.id) else panic("it's open now")
      moves.push(:plug(vent.mouth))
    } else {
      rocks = every_spot.filter(spot => chimney.terrain.is_chimney(spot))
      aim = rng.choice(rocks) else panic("there's a chimney")
      _ = survey.drill(aim) catch :no_bit { continue }
      moves.push(:drill(aim))
    }
  }

  moves
}

test "through a whole game of random plans, each month comes as it was forecast" {
  set_time_limit(120s)
  var world = World.new(7), rng = random.new(7), killers = Set<Int>()
  while not world.is_over() {
    var survey = Survey.new(world), untouched = copy world
    alive = world.colony.worms.size
    for move in plan_at_random(edit survey, edit rng) {
      match move {
        :drill(aim) => _ = world.drill(aim)
        :plug(aim) => world.plug(aim)
      }
    }

    survey.move_month(-3)
    for _ in 0..=6 {
      expect_same_world(survey.shown(), world)
      expect_same_world(survey.shown_with_no_move(), untouched)
      Turnover { settled, deaths } = survey.turnover()
      tolls = [deaths.heat, deaths.no_oxygen, deaths.hunger, deaths.crabs, deaths.rock]
      expect alive + settled - tolls.sum() == world.colony.worms.size
      for killer, toll in tolls {
        expect toll >= 0
        if toll > 0 { killers.add(killer) }
      }

      survey.move_month(1)
      (world, untouched) = (later(world, 20), later(untouched, 20))
    }

    world = later(world, 130)
  }

  // Lack of oxygen seldom kills, so a change of balance may need a new seed.
  expect killers.size == 5
}
