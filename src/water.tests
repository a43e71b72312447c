import ./habitat { Verdict }
import ./terrain { Rock }

const mouth = Spot { x: 28, y: 5 }

fn plume(flow: Size, tide: F64 = 0.0, terrain: Terrain = Terrain.empty()) -> Water {
  var water = Water.new()
  for _ in 0..80 {
    water.step(terrain, [Vent { id: 0, pipe: [], mouth, flow }], tide)
  }

  water
}

fn Water.near_mouth(self, right: Int, up: Int) -> Reading {
  @reading(Spot { x: mouth.x + right, y: mouth.y + up })
}

test "the open sea is cold, and has oxygen but no food" {
  expect plume(0).reading(mouth) == Reading { heat: 2, sulfide: 0, oxygen: 120 }
  expect plume(0) == Water.new()
}

test "only the edge of a plume is livable" {
  water = plume(12)
  var verdicts: List<Verdict> = List.filled_by(20, right => water.near_mouth(right, 1).verdict())
  verdicts.dedup()
  verdicts.retain(verdict => verdict is not :airless)
  expect verdicts == [:scalding, :tolerable, :barren]
}

test "high in a strong plume it's cool enough, but there's no oxygen" {
  water = plume(30)
  expect List.filled_by(25, up => water.near_mouth(0, up).verdict()).has(:airless)
}

test "a plume rises, and leans with the tide" {
  water = plume(12, tide: 1.0)
  expect water.near_mouth(0, 3).heat > water.near_mouth(0, -3).heat
  expect water.near_mouth(4, 4).sulfide > water.near_mouth(-4, 4).sulfide
}

test "nothing passes through rock" {
  var terrain = Terrain.empty()
  for spot in every_spot {
    if spot.x == mouth.x + 1 { terrain.put(spot, Rock { form: :crust }) }
  }

  expect plume(30, terrain: terrain).near_mouth(2, 0).sulfide == 0
}

// Rock all round the world's edge, so that nothing drifts out of it, and a shelf inside.
fn tank() -> Terrain {
  var terrain = Terrain.empty()
  for spot in every_spot {
    is_shelf = spot.y == 7 and 25 <= spot.x <= 31
    if spot.neighbors().size < 4 or is_shelf { terrain.put(spot, Rock { form: :basalt }) }
  }

  terrain
}

// A tick has two stirs. Each takes in the flow, and then keeps this share of all that's there.
fn after_a_tick(amount: F64, flow: Int, kept: F64) -> F64 {
  ((amount + F64(flow)) * kept + F64(flow)) * kept
}

test "the sea gains just what the vents' flows add up to" (flows: [u8; 3], tide: i8) {
  terrain = tank()
  vents = List.filled_by(3, i => Vent {
    id: i,
    pipe: [],
    mouth: Spot { x: 2 + 26 * i, y: 6 },
    flow: flows[i],
  })

  supply = vents.sum(vent => vent.flow)
  var water = Water.new(), warmth = 0.0, chemicals = 0.0
  for _ in 0..4 {
    water.step(terrain, vents, F64(tide) / 128.0)
    warmth = after_a_tick(warmth, supply, 0.93)
    chemicals = after_a_tick(chemicals, supply, 0.975)
    expect (water.parcels.sum(parcel => parcel.warmth) - warmth).abs() < 1e-6
    expect (water.parcels.sum(parcel => parcel.chemicals) - chemicals).abs() < 1e-6
    expect water.parcels.all(parcel => parcel.warmth >= 0.0 and parcel.chemicals >= 0.0)
  }
}

test "a vent with no flow adds nothing to another's plume" {
  strong = Vent { id: 0, pipe: [], mouth, flow: 12 }
  idle = Vent { id: 1, pipe: [], mouth: Spot { x: 10, y: 5 }, flow: 0 }
  var water = Water.new()
  for _ in 0..80 { water.step(Terrain.empty(), [idle, strong], 0.0) }
  expect water == plume(12)
}

fn probed(warmth: F64, chemicals: F64) -> Reading {
  var water = Water.new()
  water.parcels[mouth.y * 56 + mouth.x] = Parcel { warmth, chemicals }
  water.reading(mouth)
}

test probed {
  0.0, 0.0  => Reading { heat: 2, sulfide: 0, oxygen: 120 }
  15.0, 0.0 => Reading { heat: 176, sulfide: 0, oxygen: 120 }
  0.0, 2.4  => Reading { heat: 2, sulfide: 144, oxygen: 60 }
  1.0, 0.51 => Reading { heat: 24, sulfide: 31, oxygen: 115 }
  1e9, 1e3  => Reading { heat: 350, sulfide: 60_000, oxygen: 0 }
}
