// The chimney's rock, its plumbing and its history, which change together.
part chimney/falls, chimney/growth, chimney/layers, chimney/moves, chimney/pipes, chimney/specs

import random { Rng }
import ./deposits
import ./grid { Spot, every_spot }
import ./news { News }
import ./shape { can_fall, is_row, is_whole, recoloring_keeps_it_whole, stretch_has_row }
import ./spires { Spire, weak_spire_at, weakest }
import ./terrain { Form, Rock, Terrain, first_layers, first_summit, source }
import ./vents {
  Bore, Supply, Vent, Vents, full_bore, has_separate_mouths, keeps_all, keeps_all_but,
}
import ./water { Water }

// New rock always belongs to the last layer.
pub type Chimney {
  pub readonly terrain: Terrain,
  pub readonly vents: Vents,
  pub readonly layers: List<Layer>,
  pub readonly crack: Crack? = none,
  pub readonly debris: List<Debris> = [],
}
  claim @layers.size > 0
  claim every method except [drill, plug] { @layers == old @layers }
  claim is_sound(@terrain, @vents.open)
  claim if @crack is some(crack) { is_row(crack.neck, @terrain) }

  // No move is ever wiped from the tower.
  claim records_every_move(@layers.size, @terrain, @debris)

pub fn Chimney.new(supply: Supply, edit rng: Rng) -> Chimney {
  pipe = List.filled_by(first_summit.y + 1, y => Spot { x: source.x, y })
  Chimney {
    terrain: Terrain.new(edit rng),
    vents: Vents.new(supply, pipe, Spot { x: source.x, y: first_summit.y + 1 }),
    layers: List.filled(first_layers, Layer { cause: :nature, tick: 0 }),
  }
}

pub fn Chimney.set_supply(edit self, supply: Supply) { @vents.set_supply(supply) }
