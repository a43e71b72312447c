import ./chimney { Refusal }

const left_wall = Spot { x: 24, y: 5 }

test "drill bits run out, and come back one at a time" {
  var world = World.new(1)
  for _ in 0..max_bits { _ = world.drill(left_wall) }
  expect world.drill(left_wall) fails Refusal.no_bit
  for _ in 0..ticks_per_bit - 1 { _ = world.step() }
  expect world.bits() == 0
  _ = world.step()
  expect world.bits() == 1
}

test "a refused drill costs no bit, and bits aren't saved up past the limit" {
  var world = World.new(1)
  expect world.drill(Spot { x: 0, y: 20 }) fails Refusal.no_wall
  for _ in 0..ticks_per_bit { _ = world.step() }
  expect world.bits() == max_bits
}

test "larvae find a side vent, and make a colony there" {
  var world = World.new(each(1, 2, 3))
  _ = world.drill(Spot { x: 20, y: 3 })
  for _ in 0..240 { _ = world.step() }
  expect world.colony.worms.size >= 2
}
