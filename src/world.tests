import ./chimney { Refusal }
import ./gardens { garden, settled_everywhere }

const left_wall = Spot { x: 24, y: 5 }

// Worlds have no ==, since their random numbers don't. So those are compared by the next one.
pub fn expect_same_world(world: World, other: World) {
  expect (world.tick, world.drill_charge) == (other.tick, other.drill_charge)
  expect (world.worm_ticks, world.most_worms) == (other.worm_ticks, other.most_worms)
  expect world.chimney == other.chimney and world.water == other.water
  expect world.colony == other.colony and world.larvae == other.larvae
  expect world.crabs == other.crabs and world.supplies == other.supplies
  var rng = copy world.rng, other_rng = copy other.rng
  expect rng.float() == other_rng.float()
}

test "drill bits run out, and come back one at a time" {
  var world = World.new(1)
  for _ in 0..max_bits { _ = world.drill(left_wall) }
  expect world.drill(left_wall) fails Refusal.no_bit
  for _ in 0..ticks_per_bit - 1 { _ = world.step() }
  expect world.bits() == 0
  _ = world.step()
  expect world.bits() == 1
}

test "you begin with three bits, and get one back each half year" {
  expect World.new(1).bits() == 3 and 2 * ticks_per_bit == ticks_per_year
}

test "a refused drill costs no bit, and bits aren't saved up past the limit" {
  var world = World.new(1)
  expect world.drill(Spot { x: 0, y: 20 }) fails Refusal.no_wall
  for _ in 0..ticks_per_bit { _ = world.step() }
  expect world.bits() == max_bits
}

test "larvae find a side vent, and make a colony there" {
  var world = World.new(each(1, 2, 3))
  _ = world.drill(Spot { x: 20, y: 3 })
  for _ in 0..120 { _ = world.step() }
  expect world.colony.worms.size >= 4
}

// A colony's chimney and water, with no larvae adrift.
fn empty_garden() -> World {
  (chimney, water) = garden()
  World { ..World.new(1), chimney, water, larvae: [] }
}

fn World.first_home(self) -> Spot {
  settled_everywhere(@chimney, @water).worms.keys().first() else panic("some place suits a larva")
}

test "of two larvae in one place, one becomes a worm and the other swims on" {
  var world = empty_garden()
  home = world.first_home()
  adrift = Larva { spot: Spot { x: 3, y: 20 }, heading: 1 }
  world.larvae = [Larva { spot: home, heading: 1 }, adrift, Larva { spot: home, heading: 1 }]
  world.settle_larvae()
  expect world.colony.worms.keys() == [home]
  expect world.larvae.map(larva => larva.spot) == [home, adrift.spot]
}

test "a larva doesn't settle under a crab" {
  var world = empty_garden()
  home = world.first_home()
  world.larvae = [Larva { spot: home, heading: 1 }]
  world.crabs = [Crab { spot: home }]
  world.settle_larvae()
  expect world.colony.worms.is_empty() and world.larvae.size == 1
}

test "a home is free until a crab or a worm takes it, and a worm counts in any water" {
  var world = empty_garden()
  full = settled_everywhere(world.chimney, world.water)
  homes = full.worms.size
  expect world.census() == Census { alive: 0, in_good_water: 0, free_homes: homes }
  world.crabs = [Crab { spot: world.first_home() }]
  expect world.census().free_homes == homes - 1
  world.colony = full
  expect world.census() == Census { alive: homes, in_good_water: homes, free_homes: 0 }
  world.water = Water.new()
  expect world.census() == Census { alive: homes, in_good_water: 0, free_homes: 0 }
}

test "in a running game, a crab bites the worm that it has reached" {
  var world = empty_garden()
  world.colony = settled_everywhere(world.chimney, world.water)
  prey = world.colony.worms.keys().min_by(spot => world.water.reading(spot).heat)
    else panic("some settled")
  var spared = copy world
  world.crabs = [Crab { spot: prey }]
  _ = world.step()
  _ = spared.step()
  expect world.colony.worms[prey].health == spared.colony.worms[prey].health - 7
}

test "in a running game, the colony's adults release larvae" {
  var world = empty_garden(), broods = 0
  world.colony = settled_everywhere(world.chimney, world.water)
  for _ in 0..100 { world.colony.live(world.water) }
  for _ in 0..100 {
    _ = world.step()

    // A stranger of this age would still be at the world's edge.
    broods += world.larvae.count(larva => larva.age == 1 and 10 < larva.spot.x < 46)
  }

  expect broods > 0
}

test "a new year brings the supply that was announced" {
  var world = World.new(1)
  announced = world.supply_in(2) else panic("there's a second year")
  for _ in 1..ticks_per_year { _ = world.step() }
  expect world.chimney.vents.supply == 24
  expect world.step().has(:supply_changed(24, announced))
  expect world.year() == 2 and world.chimney.vents.open[0].flow == announced
}

test "each tick's plumes come from the listed vents, in the rock and the tide of that time" {
  var world = World.new(1)
  _ = world.drill(left_wall)
  for _ in 0..50 {
    before = world
    _ = world.step()
    var water = copy before.water
    water.step(before.chimney.terrain, before.chimney.vents.open, world.tide())
    expect world.water == water
  }
}

test "the tide runs fully each way within a year" {
  start = World.new(1)
  tides = List.filled_by(ticks_per_year, tick => World { ..start, tick }.tide())
  expect tides.any(tide => tide > 0.99) and tides.any(tide => tide < -0.99)
  expect tides.all(tide => tide.abs() <= 1.0)
}

test "in a running game, a vent that's left alone lasts about three years" {
  var world = World.new(1)
  while not world.step().has(:blew_open('A')) { expect world.year() <= 3 }
  expect world.tick > 5 * ticks_per_year / 2
}

test "the score adds up the living worms" {
  var world = World.new(1), total = 0
  _ = world.drill(Spot { x: 20, y: 3 })
  for _ in 0..ticks_per_year {
    _ = world.step()
    total += world.colony.worms.size
  }

  expect world.worm_years() == total / 240 and world.worm_years() > 0
}

test "nothing happens after the last year" {
  var world = World { ..World.new(1), tick: last_tick }
  expect world.step().is_empty() and world.tick == last_tick
  expect world.drill(left_wall) fails Refusal.too_late
  expect world.plug(left_wall) fails Refusal.too_late
}
