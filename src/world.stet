// The whole vent field, and the order in which things happen to it. It uses no ports, so the same
// seed and the same moves always give the same game.
import random
import ./grid { Spot }
import ./terrain { Terrain, first_summit, source }
import ./vents { Vents }

const first_supply = 24

pub type World { pub readonly terrain: Terrain, pub readonly vents: Vents }

pub fn World.new(seed: u32) -> World {
  var rng = random.new(seed)
  pipe = List.filled_by(first_summit.y + 1, y => Spot { x: source.x, y })
  mouth = Spot { x: source.x, y: first_summit.y + 1 }
  World { terrain: Terrain.new(edit rng), vents: Vents.new(first_supply, pipe, mouth) }
}
