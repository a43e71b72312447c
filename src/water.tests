import ./habitat { Verdict }
import ./terrain { Rock }

const mouth = Spot { x: 28, y: 5 }

fn plume(flow: Size, tide: F64 = 0.0, terrain: Terrain = Terrain.empty()) -> Water {
  var water = Water.new()
  for _ in 0..80 {
    water.step(terrain, [Vent { id: 0, pipe: [], mouth, flow }], tide)
  }

  water
}

fn Water.near_mouth(self, right: Int, up: Int) -> Reading {
  @reading(Spot { x: mouth.x + right, y: mouth.y + up })
}

test "the open sea is cold, and has oxygen but no food" {
  expect plume(0).reading(mouth) == Reading { heat: 2, sulfide: 0, oxygen: 120 }
}

test "only the edge of a plume is livable" {
  water = plume(12)
  var verdicts: List<Verdict> = List.filled_by(20, right => water.near_mouth(right, 1).verdict())
  verdicts.dedup()
  verdicts.retain(verdict => verdict is not :airless)
  expect verdicts == [:scalding, :tolerable, :barren]
}

test "high in a strong plume it's cool enough, but there's no oxygen" {
  water = plume(30)
  expect List.filled_by(25, up => water.near_mouth(0, up).verdict()).has(:airless)
}

test "a plume rises, and leans with the tide" {
  water = plume(12, tide: 1.0)
  expect water.near_mouth(0, 3).heat > water.near_mouth(0, -3).heat
  expect water.near_mouth(4, 4).sulfide > water.near_mouth(-4, 4).sulfide
}

test "nothing passes through rock" {
  var terrain = Terrain.empty()
  for spot in every_spot {
    if spot.x == mouth.x + 1 { terrain.put(spot, Rock { form: :crust }) }
  }

  expect plume(30, terrain: terrain).near_mouth(2, 0).sulfide == 0
}
