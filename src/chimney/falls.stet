// A fall from start to finish: a spire cracks, topples and shatters, and its pieces land.
part of chimney

// A warning that the spire above these places is about to fall.
pub data Crack { neck: List<Spot>, breaks_at: Size }

// A piece of a spire on its way down. `throw` is how many columns it has yet to fly to the right.
pub data Debris { spot: Spot, rock: Rock, throw: Int }

const ticks_between_cracks = 60
const ticks_of_warning = 80

// Cracks an old spire, and topples it a little later unless fresh rock has mended it by then.
pub fn Chimney.weather(edit self, tick: Size, edit rng: Rng, edit news: List<News>) {
  claim (old self).is_due_to_fall(tick) or @terrain == old @terrain
  claim if (old self).is_cemented_since(tick - 1) { @crack is none and @terrain == old @terrain }
  claim every spot: Spot {
    @terrain.at(spot) is none or @terrain.at(spot) == (old @terrain).at(spot)
  }

  claim if old @crack is none and @crack is some(crack) { crack.breaks_at == tick + 80 }

  if @crack is some(crack) {
    weak = weak_spire_at(crack.neck[0], @terrain, tick)
    prove if weak is some(spire) {
      every spot in crack.neck { spire.neck.has(spot) }
    } by {
      if weak is some(spire) { stretch_has_row(spire.neck, crack.neck, @terrain) }
    }

    if weak is not none and tick < crack.breaks_at { return }
    @crack = none
    if weak is some(spire) {
      @topple(spire, edit rng)
      news.push(:toppled)
    } else {
      news.push(:mended)
    }
  } else if tick % ticks_between_cracks == 0 and weakest(@terrain, tick) is some(spire) {
    @crack = Crack { neck: spire.neck, breaks_at: tick + ticks_of_warning }
    news.push(:cracked)
  }
}

// A pipe that ran through the spire now opens at the stump. Those that break at one place become
// one vent.
fn Chimney.topple(edit self, spire: Spire, edit rng: Rng) {
  proved require can_fall(spire.body, @terrain) and @crack is none

  @debris.append(shatter(spire, @terrain, edit rng))
  @terrain.clear_all(spire.body)
  prove every layer in first_layers..@layers.size { is_recorded(layer, @terrain, @debris) } by {
    falling_keeps_the_record(layer, old self, @terrain, @debris, spire.body)
  }

  for index in reverse 0..@vents.open.size {
    invariant index <= @vents.open.size and has_separate_mouths(@vents.open)
    invariant every i, vent in @vents.open {
      if i < index {
        leads_out(vent.pipe, vent.mouth, old @terrain)
      } else {
        leads_out(vent.pipe, vent.mouth, @terrain)
      }
    }

    pipe = @vents.open[index].pipe
    cut = pipe.find_where(spot => spire.body.has(spot)) else continue
    if @vents.has_mouth(pipe[cut]) {
      _ = @vents.close(index)
    } else {
      @vents.reroute(index, copy pipe[..cut], pipe[cut])
    }
  }
}

// A spire falls to one side, so its top flies furthest.
fn shatter(spire: Spire, terrain: Terrain, edit rng: Rng) -> List<Debris> {
  claim result.size == spire.body.size
  claim every i, spot in spire.body {
    result[i].spot == spot and terrain.at(spot) == result[i].rock
  }

  side = if rng.chance(0.5) { 1 } else { -1 }
  spire.body.map(spot => {
    rock = terrain.at(spot) else panic("a spire is made of rock")
    Debris { spot, rock, throw: side * (spot.y - spire.neck[0].y + 1 + rng.below(5)) }
  })
}

// Moves the pieces of a fallen spire for a tick, and turns those that land to rubble.
pub fn Chimney.drop_debris(edit self, edit rng: Rng) {
  claim keeps_rock(old @terrain, @terrain)
  claim every spot: Spot {
    (old @terrain).is_rock(spot) or (@terrain.at(spot)?.form else :rubble) is :rubble
  }

  for index in reverse 0..@debris.size {
    invariant keeps_rock(old @terrain, @terrain)

    // A piece either keeps falling, lands, or leaves other rock of its layer standing.
    invariant records_every_move(@layers.size, @terrain, @debris)

    if @debris[index].fall(@terrain) { continue }
    piece = @debris.swap_remove(index)
    if landing_site(piece, @terrain, @vents, edit rng) is some(site) {
      @terrain.grow(site, Rock { ..piece.rock, form: :rubble })
    }
  }
}

// Half of the pieces crumble to nothing, and so does any that would block a vent. But one whose
// layer has no rock standing always lands, as near as it can.
fn landing_site(piece: Debris, terrain: Terrain, vents: Vents, edit rng: Rng) -> Spot? {
  claim if result is some(site) { has_room(site, terrain, vents) }
  claim result is not none or terrain.has_layer(piece.rock.layer)

  if rng.chance(0.5) and has_room(piece.spot, terrain, vents) { return piece.spot }
  if terrain.has_layer(piece.rock.layer) { return none }
  every_spot
      .filter(spot => has_room(spot, terrain, vents))
      .min_by(spot => spot.squared_distance(piece.spot))
    else panic("a game can't fill the sea")
}

fn has_room(spot: Spot, terrain: Terrain, vents: Vents) -> Bool {
  terrain.can_grow(spot) and not vents.has_mouth(spot)
}

// Moves a piece for a tick, and returns false if it has come to rest.
fn Debris.fall(edit self, terrain: Terrain) -> Bool {
  if @throw != 0 and @slip(terrain, @throw.sign(), 0) {
    @throw -= @throw.sign()
    if @throw % 3 == 0 { _ = @slip(terrain, 0, -1) }
    return true
  }

  @throw = 0
  downhill = if @spot.x < source.x { -1 } else { 1 }
  @slip(terrain, 0, -1) or @roll(terrain, downhill) or @roll(terrain, -downhill)
}

fn Debris.roll(edit self, terrain: Terrain, right: Int) -> Bool {
  not terrain.has_rock(@spot, right, 0) and @slip(terrain, right, -1)
}

fn Debris.slip(edit self, terrain: Terrain, right: Int, up: Int) -> Bool {
  next = @spot.moved(right, up) else return false
  if terrain.is_rock(next) { return false }
  @spot = next
  true
}
