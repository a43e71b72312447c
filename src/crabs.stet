// Crabs, which walk in along the floor, graze on the worms and go home when they're full.
import random { Rng }
import ./colony { Colony, none_gains, stays_put }
import ./grid { Spot, width }
import ./news { News }
import ./terrain { Terrain }
import ./water { Water }

// `appetite` is how many more ticks it will stay. Grazing uses them up faster than walking.
pub data Crab { spot: Spot, appetite: Int = first_appetite }

// Crabs stand less heat than worms do, so the warm side of the band is a refuge.
pub const max_heat = 22

const first_appetite = 520
const appetite_per_bite = 3
const ticks_per_pace = 3

// Each worm draws a crab about once in this many ticks.
const ticks_per_visit = 2600

pub fn arrive(
  edit crabs: List<Crab>,
  terrain: Terrain,
  colony: Colony,
  edit rng: Rng,
  edit news: List<News>,
) {
  if rng.below(ticks_per_visit) >= colony.worms.size { return }
  x = if rng.chance(0.5) { 0 } else { width - 1 }
  if crabs.is_empty() { news.push(:crabs_came) }
  crabs.push(Crab { spot: footing(Spot { x, y: 0 }, terrain) })
}

// Lets each crab graze or walk for a tick. Those that are home or scalded are dropped.
pub fn step(
  edit crabs: List<Crab>,
  terrain: Terrain,
  water: Water,
  edit colony: Colony,
  tick: Size,
) {
  claim colony.settled == old colony.settled and stays_put(old colony, colony)
  claim none_gains(old colony, colony)

  for edit crab in crabs {
    crab.appetite -= 1
    crab.spot = footing(crab.spot, terrain)
    if crab.appetite > 0
        and is_cool(crab.spot, water)
        and prey_at(crab.spot, colony) is some(prey) {
      colony.graze(prey)
      crab.appetite -= appetite_per_bite
    } else if tick % ticks_per_pace == 0 {
      crab.spot = next_pace(crab, terrain, water, colony)
    }
  }

  crabs.retain(crab => not crab.is_home() and water.reading(crab.spot).verdict() is not :scalding)
}

// One that can't find its way back to the edge hides in a crevice in the end.
fn Crab.is_home(self) -> Bool {
  @appetite <= -first_appetite or (@appetite <= 0 and is_edge(@spot))
}

fn is_edge(spot: Spot) -> Bool { spot.x == 0 or spot.x == width - 1 }

fn is_cool(spot: Spot, water: Water) -> Bool { water.reading(spot).heat <= max_heat }

fn can_cling(spot: Spot, terrain: Terrain) -> Bool {
  not terrain.is_rock(spot) and terrain.rock_around(spot) > 0
}

// A crab climbs out of new rock, and drops if its rock has fallen.
fn footing(from: Spot, terrain: Terrain) -> Spot {
  var spot = from
  while not can_cling(spot, terrain) {
    spot = spot.moved(0, if terrain.is_rock(spot) { 1 } else { -1 })
      else panic("there's a floor below and sea above")
  }

  spot
}

// Returns the place of a worm that a crab could reach from here.
fn prey_at(spot: Spot, colony: Colony) -> Spot? {
  if colony.worms.has(spot) { return spot }
  spot.neighbors().first_where(other => colony.worms.has(other))
}

// Takes the shortest cool way to a worm, or home. If there's none, it backs away from any heat.
fn next_pace(crab: Crab, terrain: Terrain, water: Water, colony: Colony) -> Spot {
  // A crab steps into warm water only to get out of warmer.
  claim result == crab.spot
    or water.reading(result).heat <= 22
    or water.reading(result).heat < water.reading(crab.spot).heat

  var first_paces = Map<Spot, Spot>(), frontier = Deque<Spot>()
  frontier.push_back(crab.spot)
  while frontier.pop_front() is some(spot) {
    invariant every _, pace in first_paces { is_cool(pace, water) }

    for next in spot.neighbors() {
      invariant every _, pace in first_paces { is_cool(pace, water) }

      if first_paces.has(next) or not can_cling(next, terrain) or not is_cool(next, water) {
        continue
      }

      pace = if spot == crab.spot { next } else { first_paces[spot] }
      is_goal = if crab.appetite > 0 { prey_at(next, colony) is not none } else { is_edge(next) }
      if is_goal { return pace }
      first_paces[next] = pace
      frontier.push_back(next)
    }
  }

  if is_cool(crab.spot, water) { return crab.spot }
  heat = water.reading(crab.spot).heat
  crab.spot.neighbors()
      .filter(spot => can_cling(spot, terrain) and water.reading(spot).heat < heat)
      .min_by(spot => water.reading(spot).heat)
    else crab.spot
}
