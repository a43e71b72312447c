// The chimney's rock, its plumbing and its history, which change together.
part chimney/growth, chimney/layers, chimney/moves, chimney/pipes, chimney/specs

import random { Rng }
import ./deposits
import ./grid { Spot, every_spot }
import ./news { News }
import ./shape {
  can_fall, is_row, is_stone, is_water, is_whole, recoloring_keeps_it_whole, stretch_has_row,
}
import ./spires { Debris, Spire, weak_spire_at, weakest }
import ./terrain { Form, Rock, Terrain, first_layers, first_summit, source }
import ./vents {
  Bore, Supply, Vent, Vents, full_bore, has_separate_mouths, keeps_all, keeps_all_but,
}
import ./water { Water }

// A warning that the spire above these places is about to fall.
pub data Crack { neck: List<Spot>, breaks_at: Size }

// New rock always belongs to the last layer.
pub type Chimney {
  pub readonly terrain: Terrain,
  pub readonly vents: Vents,
  pub readonly layers: List<Layer>,
  pub readonly crack: Crack? = none,
  pub readonly debris: List<Debris> = [],
}
  claim @layers.size > 0
  claim every method except [drill, plug] { @layers == old @layers }
  claim is_sound(@terrain, @vents.open)
  claim if @crack is some(crack) { is_row(crack.neck, @terrain) }

  // No move is ever wiped from the tower.
  claim records_every_move(@layers.size, @terrain, @debris)

pub fn Chimney.new(supply: Supply, edit rng: Rng) -> Chimney {
  pipe = List.filled_by(first_summit.y + 1, y => Spot { x: source.x, y })
  Chimney {
    terrain: Terrain.new(edit rng),
    vents: Vents.new(supply, pipe, Spot { x: source.x, y: first_summit.y + 1 }),
    layers: List.filled(first_layers, Layer { cause: :nature, tick: 0 }),
  }
}

pub fn Chimney.set_supply(edit self, supply: Supply) { @vents.set_supply(supply) }

const ticks_between_cracks = 60
const ticks_of_warning = 80

// Cracks an old spire, and topples it a little later unless fresh rock has mended it by then.
pub fn Chimney.weather(edit self, tick: Size, edit rng: Rng, edit news: List<News>) {
  claim (old self).is_due_to_fall(tick) or @terrain == old @terrain
  claim if (old self).is_cemented_since(tick - 1) { @crack is none and @terrain == old @terrain }
  claim every spot: Spot {
    @terrain.at(spot) is none or @terrain.at(spot) == (old @terrain).at(spot)
  }

  claim if old @crack is none and @crack is some(crack) { crack.breaks_at == tick + 80 }

  if @crack is some(crack) {
    weak = weak_spire_at(crack.neck[0], @terrain, tick)
    prove if weak is some(spire) {
      every spot in crack.neck { spire.neck.has(spot) }
    } by {
      if weak is some(spire) { stretch_has_row(spire.neck, crack.neck, @terrain) }
    }

    if weak is not none and tick < crack.breaks_at { return }
    @crack = none
    if weak is some(spire) {
      @topple(spire, edit rng)
      news.push(:toppled)
    } else {
      news.push(:mended)
    }
  } else if tick % ticks_between_cracks == 0 and weakest(@terrain, tick) is some(spire) {
    @crack = Crack { neck: spire.neck, breaks_at: tick + ticks_of_warning }
    news.push(:cracked)
  }
}

// A pipe that ran through the spire now opens at the stump. Those that break at one place become
// one vent.
fn Chimney.topple(edit self, spire: Spire, edit rng: Rng) {
  proved require can_fall(spire.body, @terrain) and @crack is none

  @debris.append(spire.shatter(@terrain, edit rng))
  @terrain.clear_all(spire.body)
  prove every layer in first_layers..@layers.size { is_recorded(layer, @terrain, @debris) } by {
    falling_keeps_the_record(layer, old self, @terrain, @debris, spire.body)
  }

  for index in reverse 0..@vents.open.size {
    invariant index <= @vents.open.size and has_separate_mouths(@vents.open)
    invariant every i, vent in @vents.open {
      if i < index {
        leads_out(vent.pipe, vent.mouth, old @terrain)
      } else {
        leads_out(vent.pipe, vent.mouth, @terrain)
      }
    }

    pipe = @vents.open[index].pipe
    cut = pipe.find_where(spot => spire.body.has(spot)) else continue
    if @vents.has_mouth(pipe[cut]) {
      _ = @vents.close(index)
    } else {
      @vents.reroute(index, copy pipe[..cut], pipe[cut])
    }
  }
}

// Moves the pieces of a fallen spire for a tick, and turns those that land to rubble.
pub fn Chimney.drop_debris(edit self, edit rng: Rng) {
  claim keeps_rock(old @terrain, @terrain)
  claim every spot: Spot {
    (old @terrain).is_rock(spot) or (@terrain.at(spot)?.form else :rubble) is :rubble
  }

  for index in reverse 0..@debris.size {
    invariant keeps_rock(old @terrain, @terrain)

    // A piece either keeps falling, lands, or leaves other rock of its layer standing.
    invariant records_every_move(@layers.size, @terrain, @debris)

    if @debris[index].fall(@terrain) { continue }
    piece = @debris.swap_remove(index)
    if landing_site(piece, @terrain, @vents, edit rng) is some(site) {
      @terrain.grow(site, Rock { ..piece.rock, form: :rubble })
    }
  }
}

// Half of the pieces crumble to nothing, and so does any that would block a vent. But one whose
// layer has no rock standing always lands, as near as it can.
fn landing_site(piece: Debris, terrain: Terrain, vents: Vents, edit rng: Rng) -> Spot? {
  claim if result is some(site) { has_room(site, terrain, vents) }
  claim result is not none or terrain.has_layer(piece.rock.layer)

  if rng.chance(0.5) and has_room(piece.spot, terrain, vents) { return piece.spot }
  if terrain.has_layer(piece.rock.layer) { return none }
  every_spot
      .filter(spot => has_room(spot, terrain, vents))
      .min_by(spot => spot.squared_distance(piece.spot))
    else panic("a game can't fill the sea")
}

fn has_room(spot: Spot, terrain: Terrain, vents: Vents) -> Bool {
  terrain.can_grow(spot) and not vents.has_mouth(spot)
}
