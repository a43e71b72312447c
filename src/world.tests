import ./chimney { Refusal }

const left_wall = Spot { x: 24, y: 5 }

test "drill bits run out, and come back one at a time" {
  var world = World.new(1)
  for _ in 0..max_bits { _ = world.drill(left_wall) }
  expect world.drill(left_wall) fails Refusal.no_bit
  for _ in 0..ticks_per_bit - 1 { _ = world.step() }
  expect world.bits() == 0
  _ = world.step()
  expect world.bits() == 1
}

test "a refused drill costs no bit, and bits aren't saved up past the limit" {
  var world = World.new(1)
  expect world.drill(Spot { x: 0, y: 20 }) fails Refusal.no_wall
  for _ in 0..ticks_per_bit { _ = world.step() }
  expect world.bits() == max_bits
}

test "larvae find a side vent, and make a colony there" {
  var world = World.new(each(1, 2, 3))
  _ = world.drill(Spot { x: 20, y: 3 })
  for _ in 0..120 { _ = world.step() }
  expect world.colony.worms.size >= 4
}

test "a new year brings the supply that was forecast" {
  var world = World.new(1)
  forecast = world.supply_in(2) else panic("there's a second year")
  for _ in 1..ticks_per_year { _ = world.step() }
  expect world.chimney.vents.supply == 24
  expect world.step().has(:supply_changed(24, forecast))
  expect world.year() == 2 and world.chimney.vents.open[0].flow == forecast
}

test "the score adds up the living worms" {
  var world = World.new(1), total = 0
  _ = world.drill(Spot { x: 20, y: 3 })
  for _ in 0..ticks_per_year {
    _ = world.step()
    total += world.colony.worms.size
  }

  expect world.worm_years() == total / 240 and world.worm_years() > 0
}

test "nothing happens after the last year" {
  var world = World { ..World.new(1), tick: last_tick }
  expect world.step().is_empty() and world.tick == last_tick
  expect world.drill(left_wall) fails Refusal.too_late
  expect world.plug(left_wall) fails Refusal.too_late
}
