import ./gardens { garden, settled_everywhere }
import ./grid { every_spot }
import ./terrain { Rock }
import ./vents { Vent }

test "a crab walks to the colony, grazes and goes home" {
  (chimney, water) = garden()
  var colony = settled_everywhere(chimney, water)
  var crabs: List<Crab> = [Crab { spot: Spot { x: 0, y: 3 } }]
  for tick in 0..first_appetite {
    step(edit crabs, chimney.terrain, water, edit colony, tick)
    expect crabs.all(crab => can_cling(crab.spot, chimney.terrain) and is_cool(crab.spot, water))
  }

  expect crabs.is_empty()
  expect 0 < colony.worms.size < colony.settled
}

test "a crab walks into water of 22 °C, but no warmer, even for a worm" {
  (chimney, water) = garden()
  colony = settled_everywhere(chimney, water)
  appetite = each(100, 0)
  for spot in every_spot {
    expect is_cool(spot, water) == (water.reading(spot).heat <= 22)
    if not can_cling(spot, chimney.terrain) or not is_cool(spot, water) { continue }
    next = next_pace(Crab { spot, appetite }, chimney.terrain, water, colony)
    expect water.reading(next).heat <= 22 and (next == spot or next.touches(spot))
  }
}

test "more worms draw more crabs" {
  (chimney, water) = garden()
  many = settled_everywhere(chimney, water)
  var one = Colony.new()
  _ = one.settle(many.worms.keys()[0], chimney, water)
  colony = each(one, many)
  var crabs = List<Crab>(), rng = random.new(1), news = List<News>()
  for _ in 0..100 * 2600 {
    arrive(edit crabs, chimney.terrain, colony, edit rng, edit news)
  }

  expect 70 * colony.worms.size < crabs.size < 130 * colony.worms.size
}

test "a crab at a vent is scalded" {
  (chimney, water) = garden()
  var colony = Colony.new(), crabs: List<Crab> = [Crab { spot: chimney.vents.open[0].mouth }]
  step(edit crabs, chimney.terrain, water, edit colony, 1)
  expect crabs.is_empty()
}

test "a crab that's buried or left in the water finds the rock again" (spot: Spot) {
  (chimney, _) = garden()
  expect can_cling(footing(spot, chimney.terrain), chimney.terrain)
}

test "crabs come only where there are worms, and the first is news" {
  (chimney, water) = garden()
  var crabs = List<Crab>(), rng = random.new(1), news = List<News>()
  for _ in 0..3000 {
    arrive(edit crabs, chimney.terrain, Colony.new(), edit rng, edit news)
  }

  expect crabs.is_empty()
  colony = settled_everywhere(chimney, water)
  for _ in 0..3000 {
    arrive(edit crabs, chimney.terrain, colony, edit rng, edit news)
  }

  expect crabs.size > 1 and news == [:crabs_came]
}

test "a crab that's caught between two plumes waits where it's coolest" {
  var terrain = Terrain.empty(), water = Water.new(), colony = Colony.new()
  for x in 0..width { terrain.put(Spot { x, y: 0 }, Rock { form: :basalt }) }
  vents = [25, 31].map(x => Vent { id: 0, pipe: [], mouth: Spot { x, y: 1 }, flow: 6 })
  for _ in 0..40 { water.step(terrain, vents, 0.0) }
  middle = Spot { x: 28, y: 1 }
  expect 22 < water.reading(middle).heat <= 40

  var crabs: List<Crab> = [Crab { spot: middle }]
  for tick in 0..9 {
    step(edit crabs, terrain, water, edit colony, tick)
    expect crabs.map(crab => crab.spot) == [middle]
  }
}

test "a crab in warm water backs away from the vent" {
  (chimney, water) = garden()
  terrain = chimney.terrain
  warm = every_spot.filter(spot => can_cling(spot, terrain) and water.reading(spot).heat > 22)
  expect warm.size > 0
  for spot in warm {
    next = next_pace(Crab { spot }, terrain, water, Colony.new())
    expect next.touches(spot) and water.reading(next).heat < water.reading(spot).heat
  }
}
