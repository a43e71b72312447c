import ./gardens { garden, settled_everywhere }

test "a crab walks to the colony, grazes and goes home" {
  (chimney, water) = garden()
  var colony = settled_everywhere(chimney, water)
  var crabs: List<Crab> = [Crab { spot: Spot { x: 0, y: 3 } }]
  for tick in 0..first_appetite {
    step(edit crabs, chimney.terrain, water, edit colony, tick)
    expect crabs.all(crab => can_cling(crab.spot, chimney.terrain) and is_cool(crab.spot, water))
  }

  expect crabs.is_empty()
  expect 0 < colony.worms.size < colony.settled
}

test "a crab at a vent is scalded" {
  (chimney, water) = garden()
  var colony = Colony.new(), crabs: List<Crab> = [Crab { spot: chimney.vents.open[0].mouth }]
  step(edit crabs, chimney.terrain, water, edit colony, 1)
  expect crabs.is_empty()
}

test "a crab that's buried or left in the water finds the rock again" (spot: Spot) {
  (chimney, _) = garden()
  expect can_cling(footing(spot, chimney.terrain), chimney.terrain)
}

test "crabs come only where there are worms, and the first is news" {
  (chimney, water) = garden()
  var crabs = List<Crab>(), rng = random.new(1), news = List<News>()
  for _ in 0..3000 {
    arrive(edit crabs, chimney.terrain, Colony.new(), edit rng, edit news)
  }

  expect crabs.is_empty()
  colony = settled_everywhere(chimney, water)
  for _ in 0..3000 {
    arrive(edit crabs, chimney.terrain, colony, edit rng, edit news)
  }

  expect crabs.size > 1 and news == [:crabs_came]
}
