// The whole vent field, and the order in which things happen to it. It uses no ports, so the same
// seed and the same moves always give the same game.
import math { tau }
import random
import ./grid { Spot }
import ./terrain { Terrain, first_summit, source }
import ./vents { Vents }
import ./water { Water }

const first_supply = 24
const ticks_per_tide = 170

// How long the plumes flow before the game starts.
const warm_up_ticks = 40

pub type World {
  pub readonly tick: Size = 0,
  pub readonly terrain: Terrain,
  pub readonly vents: Vents,
  pub readonly water: Water,
}

pub fn World.new(seed: u32) -> World {
  var rng = random.new(seed)
  terrain = Terrain.new(edit rng)
  pipe = List.filled_by(first_summit.y + 1, y => Spot { x: source.x, y })
  vents = Vents.new(first_supply, pipe, Spot { x: source.x, y: first_summit.y + 1 })
  var water = Water.new()
  for _ in 0..warm_up_ticks { water.step(terrain, vents.open, 0.0) }
  World { terrain, vents, water }
}

// From -1, for a full current to the left, to 1.
pub fn World.tide(self) -> F64 { (tau * F64(@tick) / F64(ticks_per_tide)).sin() }

pub fn World.step(edit self) {
  @tick += 1
  @water.step(@terrain, @vents.open, @tide())
}
