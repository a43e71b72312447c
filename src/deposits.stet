// Where a vent leaves its minerals. A strong vent builds a spire, and a gentle one a ledge.
import random { Rng }
import ./grid { Spot, every_spot }
import ./terrain { Terrain, source }
import ./vents { Vent, Vents }
import ./water { Water }

pub type Growth =
  | crust(Spot)        // this place turns to rock
  | longer_pipe(Spot)  // the mouth turns to rock, and the vent now opens here

// How many units of flow it takes, on average, to make one place of rock.
const flow_per_rock = 280

// How many columns from its vent a mineral can settle.
const mineral_reach = 14

// How much narrower a vent gets in a tick. A trickle can't keep itself clear.
pub fn narrowing(vent: Vent, edit rng: Rng) -> Size {
  claim result >= 1

  1 + rng.below(2) + if vent.flow <= 1 { 1 } else { 0 }
}

// Returns what the vent builds in this tick, which is usually nothing.
pub fn growth(vent: Vent, terrain: Terrain, vents: Vents, water: Water, edit rng: Rng) -> Growth? {
  claim if vent.flow == 0 { result is none }
  claim if result is some(:crust(spot)) { terrain.can_grow(spot) and not vents.has_mouth(spot) }
  claim if result is some(:longer_pipe(mouth)) {
    terrain.can_grow(vent.mouth)
      and vent.mouth.touches(mouth)
      and not terrain.is_rock(mouth)
      and not vents.has_mouth(mouth)
  }

  if rng.below(flow_per_rock) >= vent.flow { return none }
  if has_collar(vent, terrain) and takes_rock(vent.mouth, terrain) and rng.chance(0.6) {
    if next_mouth(vent, terrain, vents, edit rng) is some(mouth) { return :longer_pipe(mouth) }
  }

  :crust(try crust_site(vent, terrain, vents, water, edit rng))
}

// Far from the trunk, the current sweeps minerals away. Without this, a well-played game spreads
// into a flat reef and not a tower.
fn takes_rock(spot: Spot, terrain: Terrain) -> Bool {
  ledge = 1.5 * (F64(spot.y) * 1.3 + if spot.x < source.x { 0.0 } else { 2.0 }).sin()
  F64((spot.x - source.x).abs()) <= 14.5 - 0.25 * F64(spot.y) + ledge and terrain.can_grow(spot)
}

// A pipe only gets longer once its end is walled in.
fn has_collar(vent: Vent, terrain: Terrain) -> Bool {
  walls = vent.lip().neighbors().count(spot => terrain.is_rock(spot))
  walls >= if vent.mouth.y == vent.lip().y { 2 } else { 3 }
}

fn next_mouth(vent: Vent, terrain: Terrain, vents: Vents, edit rng: Rng) -> Spot? {
  choices =
    vent.mouth.neighbors().filter(spot => not terrain.is_rock(spot) and not vents.has_mouth(spot))
  weights = choices.map(spot => {
    pull = match (spot.y - vent.mouth.y).sign() {
      1 => F64(vent.flow).powi(2)
      0 => 5.0
      else => 0.02
    }

    // The water heads for the open sea, so a side vent grows away from its wall.
    pull / F64(1 + terrain.rock_around(spot)).powi(2)
  })

  choices[try rng.weighted(weights)]
}

// Minerals come out of the water where it's hot, mostly just below the mouth. They fill hollows and
// ledges before they build on bumps and overhangs.
fn crust_site(vent: Vent, terrain: Terrain, vents: Vents, water: Water, edit rng: Rng) -> Spot? {
  choices = every_spot.filter(
    spot => spot.is_within(mineral_reach, vent.mouth)
      and takes_rock(spot, terrain)
      and not vents.has_mouth(spot)
  )
  weights = choices.map(spot => {
    shelter = F64(terrain.rock_around(spot))
    footing = if terrain.has_rock(spot, 0, -1) { 1.0 } else { 0.3 }
    rim = if spot.y >= vent.mouth.y { 0.03 } else { 1.0 }
    nearness = 1.0 / F64(6 + spot.squared_distance(vent.mouth)).powi(2)
    F64(water.reading(spot).heat).sqrt() * shelter * footing * rim * nearness
  })

  choices[try rng.weighted(weights)]
}
