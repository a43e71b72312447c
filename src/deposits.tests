import ./terrain { Rock, first_summit }

fn top_vent(flow: Size) -> Vent {
  Vent {
    id: 0,
    pipe: [first_summit],
    mouth: Spot { x: first_summit.x, y: first_summit.y + 1 },
    flow,
  }
}

fn years_to_choke(flow: Size) -> F64 {
  var rng = random.new(1), bore = 1000, ticks = 0
  while bore > 0 {
    bore -= narrowing(top_vent(flow), edit rng)
    ticks += 1
  }

  F64(ticks) / 240.0
}

test "a vent chokes in about three years, and sooner if it's a trickle" {
  expect 2.5 < years_to_choke(each(2, 40)) < 3.0
  expect 1.5 < years_to_choke(each(0, 1)) < 2.0
}

fn rocks_in_2800_ticks(flow: Size) -> Int {
  var rng = random.new(1), rocks = 0
  terrain = Terrain.new(edit rng)
  vent = top_vent(flow)
  vents = Vents.new(24, vent.pipe, vent.mouth)
  water = Water.new()
  for _ in 0..2800 {
    if growth(vent, terrain, vents, water, edit rng) is not none { rocks += 1 }
  }

  rocks
}

test "rock grows in proportion to flow" {
  flow = each(0, 8, 32)
  expect 8 * flow <= rocks_in_2800_ticks(flow) <= 12 * flow
}

test "rock grows within about 14 columns of the trunk, and fewer higher up" {
  (row, reach) = each((2, 14), (22, 9))
  var terrain = Terrain.empty()
  for spot in every_spot {
    if spot.y < row { terrain.put(spot, Rock { form: :basalt }) }
  }

  for spot in every_spot.filter(spot => spot.y == row) {
    columns = (spot.x - source.x).abs()
    if (columns - reach).abs() > 1 { expect takes_rock(spot, terrain) == (columns < reach) }
  }
}
