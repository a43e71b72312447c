// Where a vent leaves its minerals. A strong vent builds a spire, and a gentle one a ledge.
import random { Rng }
import ./grid { Spot, every_spot }
import ./terrain { Terrain }
import ./vents { Vent, Vents }
import ./water { Water }

pub type Growth =
  | crust(Spot)        // this place turns to rock
  | longer_pipe(Spot)  // the mouth turns to rock, and the vent now opens here

// How many units of flow it takes, on average, to make one place of rock.
const flow_per_rock = 280

// How much narrower a vent gets in a tick. A trickle can't keep itself clear.
pub fn narrowing(vent: Vent, edit rng: Rng) -> Size {
  claim result >= 1

  1 + rng.below(2) + if vent.flow <= 1 { 1 } else { 0 }
}

// Returns what the vent builds in this tick, which is usually nothing.
pub fn growth(vent: Vent, terrain: Terrain, vents: Vents, water: Water, edit rng: Rng) -> Growth? {
  if rng.below(flow_per_rock) >= vent.flow { return none }
  if has_collar(vent, terrain) and rng.chance(0.4) and terrain.can_grow(vent.mouth) {
    if next_mouth(vent, terrain, vents, edit rng) is some(mouth) { return :longer_pipe(mouth) }
  }

  :crust(try crust_site(vent, terrain, vents, water, edit rng))
}

// A pipe only gets longer once its end is walled in.
fn has_collar(vent: Vent, terrain: Terrain) -> Bool {
  vent.lip().neighbors().count(spot => terrain.is_rock(spot))
    >= if vent.mouth.y == vent.lip().y { 2 } else { 3 }
}

fn next_mouth(vent: Vent, terrain: Terrain, vents: Vents, edit rng: Rng) -> Spot? {
  choices =
    vent.mouth.neighbors().filter(spot => not terrain.is_rock(spot) and not vents.has_mouth(spot))
  weights = choices.map(spot => {
    pull = if spot.y > vent.mouth.y {
      F64(vent.flow).powi(2)
    } else if spot.y == vent.mouth.y {
      24.0
    } else {
      0.1
    }

    // The water heads for the open sea, so a side vent grows away from its wall.
    pull / F64(1 + terrain.rock_around(spot)).powi(2)
  })

  choices[try rng.weighted(weights)]
}

// Minerals come out of the water where it's hot, and fill hollows and ledges before they build
// on bumps and overhangs.
fn crust_site(vent: Vent, terrain: Terrain, vents: Vents, water: Water, edit rng: Rng) -> Spot? {
  choices = every_spot.filter(spot => {
    spot.y <= vent.mouth.y
      and spot.is_within(9, vent.mouth)
      and terrain.can_grow(spot)
      and not vents.has_mouth(spot)
  })

  weights = choices.map(spot => {
    shelter = F64(terrain.rock_around(spot)).powi(2)
    footing = if terrain.has_rock(spot, 0, -1) { 1.0 } else { 0.15 }
    rim = if spot.y == vent.mouth.y { 0.05 } else { 1.0 }
    F64(water.reading(spot).heat).sqrt() * shelter * footing * rim
      / F64(6 + spot.squared_distance(vent.mouth))
  })

  choices[try rng.weighted(weights)]
}
