import ./gardens { garden, settled_everywhere }

test "a larva swims on through the open sea until it's too old" {
  var rng = random.new(1), larvae: List<Larva> = [Larva { spot: Spot { x: 0, y: 15 }, heading: 1 }]
  for _ in 1..lifetime { swim(edit larvae, Terrain.empty(), Water.new(), edit rng) }
  expect larvae[0].spot.x > 40
  swim(edit larvae, Terrain.empty(), Water.new(), edit rng)
  expect larvae.is_empty()
}

test "larvae keep coming when there's no colony" {
  var rng = random.new(1), larvae = List<Larva>()
  for _ in 0..100 { release(edit larvae, Colony.new(), edit rng) }
  expect larvae.size > 3
}

// How many larvae a colony releases in the time that each adult takes for twenty.
fn brood_size(colony: Colony) -> Int {
  var rng = random.new(1), larvae = List<Larva>()
  for _ in 0..20 * 260 { release(edit larvae, colony, edit rng) }
  larvae.count(larva => colony.worms.has(larva.spot))
}

test "worms release larvae once they've grown up, and stop when they fall sick" {
  (chimney, water) = garden()
  var colony = settled_everywhere(chimney, water)
  for _ in 0..99 { colony.live(water) }
  expect brood_size(colony) == 0
  colony.live(water)
  expect 15 * colony.worms.size < brood_size(colony) < 25 * colony.worms.size

  // Hunger takes them down to the health that they began with, and then below it.
  for _ in 0..110 { colony.live(Water.new()) }
  expect 15 * colony.worms.size < brood_size(colony) < 25 * colony.worms.size
  colony.live(Water.new())
  expect brood_size(colony) == 0 and colony.worms.size == colony.settled
}
