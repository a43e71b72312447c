import ./gardens { garden, settled_everywhere }
import ./grid { every_spot }

test "a larva settles once in a place, and not in open water or in the cold" {
  (chimney, water) = garden()
  var colony = settled_everywhere(chimney, water)
  expect colony.worms.size >= 6
  expect every_spot.all(spot => not colony.settle(spot, chimney, water))
  expect not colony.worms.has(Spot { x: 0, y: 2 }) and not colony.worms.has(Spot { x: 0, y: 3 })
  expect every_spot.any(
    spot => water.reading(spot).verdict() is :tolerable and not colony.worms.has(spot)
  )
}

test "worms in the band grow up" {
  (chimney, water) = garden()
  var colony = settled_everywhere(chimney, water)
  for _ in 0..adult_growth { colony.live(water) }
  expect colony.worms.size == colony.settled
  expect colony.worms.all((_, worm) => worm.is_adult() and worm.health == full_health)
}

test "worms that the plume has left stop growing, and slowly starve" {
  (chimney, water) = garden()
  var colony = settled_everywhere(chimney, water)
  for _ in 1..first_health { colony.live(Water.new()) }
  expect colony.worms.size == colony.settled and colony.worms.all((_, worm) => worm.growth == 0)
  colony.live(Water.new())
  expect colony.worms.is_empty()
}

test "drilling under a worm kills that worm" {
  var (chimney, water) = garden()
  var colony = settled_everywhere(chimney, water)
  spot = colony.worms.keys().last() else panic("some settled")
  expect chimney.drill(spot, 0) == spot
  colony.lose_uprooted(chimney)
  expect not colony.worms.has(spot) and colony.worms.size == colony.settled - 1
}
