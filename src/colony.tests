import random
import ./grid { every_spot }

// The first chimney, with its top vent plugged and one on each side.
fn garden() -> (Chimney, Water) {
  var rng = random.new(1), chimney = Chimney.new(12, edit rng), water = Water.new()
  top = chimney.vents.open[0].mouth
  for x in [20, 36] {
    _ = chimney.drill(Spot { x, y: 3 }, 0) catch _ { panic("there's a wall") }
  }

  chimney.plug(top, 0) catch _ { panic("there are other vents") }
  for _ in 0..60 { water.step(chimney.terrain, chimney.vents.open, 0.0) }
  (chimney, water)
}

fn settled_everywhere(chimney: Chimney, water: Water) -> Colony {
  var colony = Colony.new()
  for spot in every_spot { _ = colony.settle(spot, chimney, water) }
  colony
}

test "a larva settles once in a place, and not in open water or in the cold" {
  (chimney, water) = garden()
  var colony = settled_everywhere(chimney, water)
  expect colony.worms.size >= 6
  expect every_spot.all(spot => not colony.settle(spot, chimney, water))
  expect not colony.worms.has(Spot { x: 0, y: 2 }) and not colony.worms.has(Spot { x: 0, y: 3 })
  expect every_spot.any(
    spot => water.reading(spot).verdict() is :tolerable and not colony.worms.has(spot)
  )
}

test "worms in the band grow up" {
  (chimney, water) = garden()
  var colony = settled_everywhere(chimney, water)
  for _ in 0..adult_growth { colony.live(water) }
  expect colony.worms.size == colony.settled
  expect colony.worms.all((_, worm) => worm.is_adult() and worm.health == full_health)
}

test "worms that the plume has left stop growing, and slowly starve" {
  (chimney, water) = garden()
  var colony = settled_everywhere(chimney, water)
  for _ in 1..first_health { colony.live(Water.new()) }
  expect colony.worms.size == colony.settled and colony.worms.all((_, worm) => worm.growth == 0)
  colony.live(Water.new())
  expect colony.worms.is_empty()
}

test "drilling under a worm kills that worm" {
  var (chimney, water) = garden()
  var colony = settled_everywhere(chimney, water)
  spot = colony.worms.keys().last() else panic("some settled")
  expect chimney.drill(spot, 0) == spot
  colony.lose_uprooted(chimney)
  expect not colony.worms.has(spot) and colony.worms.size == colony.settled - 1
}
