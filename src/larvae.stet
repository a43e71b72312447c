// Larvae, which drift in from other vents or are released by the colony, and look for a home.
import random { Rng }
import ./colony { Colony }
import ./grid { Spot, height, width }
import ./habitat { Verdict }
import ./terrain { Terrain }
import ./water { Water }

// `heading` is the way that it swims until it smells a plume: -1 for left, or 1.
pub data Larva { spot: Spot, heading: Int, age: Size = 0 }

const lifetime = 200
const ticks_per_stranger = 7
const ticks_per_brood = 260
const faintest_scent = 5

// The larvae that are already adrift when the game begins.
pub fn first_swarm(edit rng: Rng) -> List<Larva> {
  List.filled_by(16, _ => Larva {
    spot: Spot { x: rng.below(width), y: rng.between(10, 20) },
    heading: any_heading(edit rng),
  })
}

// Adds this tick's new larvae.
pub fn release(edit larvae: List<Larva>, colony: Colony, edit rng: Rng) {
  claim (old larvae).is_prefix_of(larvae)
  claim every i in old larvae.size..larvae.size { has_a_parent(larvae[i], colony) }

  if rng.below(ticks_per_stranger) == 0 {
    heading = any_heading(edit rng)
    spot = Spot { x: if heading > 0 { 0 } else { width - 1 }, y: rng.between(4, height - 6) }
    larvae.push(Larva { spot, heading })
  }

  for spot, worm in colony.worms {
    if worm.is_adult() and worm.is_well() and rng.below(ticks_per_brood) == 0 {
      larvae.push(Larva { spot, heading: any_heading(edit rng) })
    }
  }
}

// It has either drifted in at the world's edge, or come from a healthy adult in its place.
spec fn has_a_parent(larva: Larva, colony: Colony) -> Bool {
  larva.spot.x == 0
    or larva.spot.x == width - 1
    or (colony.worms.get(larva.spot) is some(worm) and worm.growth >= 100 and worm.health >= 90)
}

fn any_heading(edit rng: Rng) -> Int {
  if rng.chance(0.5) { 1 } else { -1 }
}

// Moves each larva for a tick, and drops those that are too old, cooked or buried.
pub fn swim(edit larvae: List<Larva>, terrain: Terrain, water: Water, edit rng: Rng) {
  claim larvae.size <= old larvae.size
  claim every larva in larvae {
    not terrain.is_rock(larva.spot) and water.reading(larva.spot).heat <= 40
  }

  for edit larva in larvae {
    larva.age += 1
    if rng.chance(0.6) { larva.spot = next_spot(larva, terrain, water, edit rng) }
  }

  larvae.retain(larva => {
    larva.age < lifetime
      and not terrain.is_rock(larva.spot)
      and water.reading(larva.spot).verdict() is not :scalding
  })
}

table appeal(verdict: Verdict) -> F64 {
  :tolerable => 5.0
  :barren    => 1.0
  :airless   => 0.3
  :scalding  => 0.02
}

// A larva swims on until it smells a plume, follows the scent into the band, and sinks there.
fn next_spot(larva: Larva, terrain: Terrain, water: Water, edit rng: Rng) -> Spot {
  here = water.reading(larva.spot)
  choices = larva.spot.neighbors().filter(spot => not terrain.is_rock(spot))
  weights = choices.map(spot => {
    there = water.reading(spot)
    is_ahead = spot.x == larva.spot.x + larva.heading
    pull = if here.sulfide < faintest_scent {
      if is_ahead { 9.0 } else { 1.0 }
    } else if here.verdict() is :barren {
      if there.sulfide > here.sulfide { 4.0 } else { 1.0 }
    } else {
      if is_ahead or spot.y < larva.spot.y { 3.0 } else { 1.0 }
    }

    pull * appeal(there.verdict())
  })

  if rng.weighted(weights) is some(index) { choices[index] } else { larva.spot }
}
