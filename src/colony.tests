import ./gardens { garden, settled_everywhere }
import ./grid { every_spot }
import ./terrain { Terrain }
import ./vents { Vent }

test "a larva settles once in a place, and not in open water or in the cold" {
  (chimney, water) = garden()
  var colony = settled_everywhere(chimney, water)
  expect colony.worms.size >= 6
  expect every_spot.all(spot => not colony.settle(spot, chimney, water))
  expect not colony.worms.has(Spot { x: 0, y: 2 }) and not colony.worms.has(Spot { x: 0, y: 3 })
  expect every_spot.any(
    spot => water.reading(spot).verdict() is :tolerable and not colony.worms.has(spot)
  )
}

test "worms in the band grow up" {
  (chimney, water) = garden()
  var colony = settled_everywhere(chimney, water)
  for _ in 0..adult_growth { colony.live(water) }
  expect colony.worms.size == colony.settled
  expect colony.worms.all((_, worm) => worm.is_adult() and worm.health == full_health)
}

test "worms that the plume has left stop growing, and slowly starve" {
  (chimney, water) = garden()
  var colony = settled_everywhere(chimney, water)
  for _ in 1..first_health { colony.live(Water.new()) }
  expect colony.worms.size == colony.settled and colony.worms.all((_, worm) => worm.growth == 0)
  colony.live(Water.new())
  expect colony.worms.is_empty()
}

// One worm in a strong plume, in a place where the water is like this.
fn worm_in(verdict: Verdict, health: Health) -> (Colony, Water) {
  vent = Vent { id: 0, pipe: [], mouth: Spot { x: 28, y: 5 }, flow: 30 }
  var water = Water.new()
  for _ in 0..40 { water.step(Terrain.empty(), [vent], 0.0) }
  spot = every_spot.first_where(spot => water.reading(spot).verdict() == verdict)
    else panic("a strong plume has every kind of water")
  (Colony { worms: Map.of_pairs([(spot, Worm { id: 0, health })]), settled: 1 }, water)
}

// Returns none if the worm is still alive after a thousand ticks.
fn ticks_to_die(verdict: Verdict) -> Int? {
  var (colony, water) = worm_in(verdict, full_health)
  for tick in 1..=1000 {
    colony.live(water)
    if colony.worms.is_empty() { return tick }
  }

  none
}

test ticks_to_die {
  :tolerable => none
  :barren    => 200
  :airless   => 100
  :scalding  => 40
}

fn deaths_in(verdict: Verdict) -> Deaths {
  var (colony, water) = worm_in(verdict, 1)
  colony.live(water)
  colony.deaths
}

expect deaths_in(:tolerable) == Deaths {}
expect deaths_in(:barren) == Deaths { hunger: 1 }
expect deaths_in(:airless) == Deaths { no_oxygen: 1 }
expect deaths_in(:scalding) == Deaths { heat: 1 }

test "a death goes to whatever took the last of the health, however little that was" {
  var (bitten, water) = worm_in(:barren, 8)
  spot = bitten.worms.keys()[0]
  var starved = copy bitten
  bitten.graze(spot)
  bitten.live(water)
  expect bitten.deaths == Deaths { hunger: 1 }
  for _ in 0..7 { starved.live(water) }
  starved.graze(spot)
  expect starved.deaths == Deaths { crabs: 1 }
}

test "a sick worm recovers in the band" {
  var (colony, water) = worm_in(:tolerable, 1)
  for _ in 0..45 { colony.live(water) }
  expect colony.worms.values() == [Worm { id: 0, health: 91, growth: 45 }]
}

test "drilling under a worm kills that worm" {
  var (chimney, water) = garden()
  var colony = settled_everywhere(chimney, water)
  spot = colony.worms.keys().last() else panic("some settled")
  expect chimney.drill(spot, 0) == spot
  colony.lose_uprooted(chimney)
  expect not colony.worms.has(spot) and colony.worms.size == colony.settled - 1
  expect colony.deaths == Deaths { rock: 1 }
}
