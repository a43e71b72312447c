// Which rock is too old and too slender to stand. chimney/falls.stet brings it down.
import ./grid { Spot, every_spot, lists_every_spot, width }
import ./shape {
  can_fall, cutting_keeps_it_whole, is_beside_rock, is_grounded, is_stretch, is_stump, is_whole,
  joining_keeps_it_grounded,
}
import ./terrain { Terrain, source }

// Rock weakens once it's been this many ticks without any fresh mineral near it.
pub const old_age = 280

// Anything wider is the tower itself, which stands.
const widest_neck = 7

// `neck` is the stretch of one row where it would break, and `body` has the neck and all that it
// holds up.
pub data Spire { neck: List<Spot>, body: List<Spot> }

// Returns the smallest spire that's ready to fall, so that a tower comes down from the top.
pub fn weakest(terrain: Terrain, tick: Size) -> Spire? {
  claim if result is some(spire) { is_stretch(spire.neck, terrain) }

  every_spot
    .filter(spot => terrain.is_rock(spot) and not terrain.has_rock(spot, -1, 0))
    .filter_map(spot => weak_spire_at(spot, terrain, tick))
    .min_by(spire => spire.body.size)
}

// Returns the spire whose neck has this place in it, if that's too weak for its load.
pub fn weak_spire_at(spot: Spot, terrain: Terrain, tick: Size) -> Spire? {
  claim if result is some(spire) { is_stretch(spire.neck, terrain) and spire.neck.has(spot) }
  claim if result is some(spire) and is_whole(terrain) { can_fall(spire.body, terrain) }
  claim if result is some(spire) {
    every part in spire.neck {
      terrain.at(part) is some(rock) and tick - rock.laid_at >= old_age
    }
  }

  neck = try stretch_at(spot, terrain)
  if neck.size > widest_neck or not neck.all(part => is_old(part, terrain, tick)) { return none }
  body = held_up_by(neck, terrain)
  top = body.max_by(part => part.y) else panic("a spire includes its neck")
  rows = top.y - spot.y
  if rows >= 2 + neck.size / 2 and body.size >= 6 + 3 * neck.size {
    Spire { neck, body }
  } else {
    none
  }
}

// Returns the unbroken rock to each side of a place, if there's water at both its ends.
fn stretch_at(spot: Spot, terrain: Terrain) -> List<Spot>? {
  claim if result is some(stretch) { is_stretch(stretch, terrain) and stretch.has(spot) }

  if not terrain.is_rock(spot) { return none }
  var first = spot, last = spot
  while terrain.has_rock(first, -1, 0) {
    // It's rock all the way back to `spot`.
    invariant first.y == spot.y and first.x <= spot.x
    invariant every x in first.x..=spot.x { terrain.spec_is_rock_at(x, spot.y) }

    first.x -= 1
  }

  while terrain.has_rock(last, 1, 0) {
    // And likewise to the right.
    invariant last.y == spot.y and last.x >= spot.x
    invariant every x in spot.x..=last.x { terrain.spec_is_rock_at(x, spot.y) }

    last.x += 1
  }

  if first.x == 0 or last.x == width - 1 { return none }
  List.filled_by(last.x - first.x + 1, i => Spot { x: first.x + i, y: spot.y })
}

// The seafloor never breaks, and fresh rock cements what's next to it.
fn is_old(spot: Spot, terrain: Terrain, tick: Size) -> Bool {
  terrain.at(spot)?.form != :basalt
    and (spot.neighbors() + [spot]).all(
      near => tick - (terrain.at(near)?.laid_at else 0) >= old_age
    )
}

// Returns the neck, and the rock that's joined to the floor only through it.
fn held_up_by(neck: [Spot], terrain: Terrain) -> List<Spot> {
  claim if is_whole(terrain) and is_stretch(neck, terrain) { can_fall(result, terrain) }

  standing = stump_below(neck, terrain)
  body = every_spot.filter(spot => terrain.is_rock(spot) and not standing.is_rock(spot))
  proof lists_every_spot()
  prove if is_whole(terrain) and is_stretch(neck, terrain) { can_fall(body, terrain) } by {
    cutting_keeps_it_whole(terrain, neck, standing, body)
  }

  body
}

// Returns the rock that can be reached from the source without crossing the neck.
fn stump_below(neck: [Spot], terrain: Terrain) -> Terrain {
  claim is_stump(result, neck, terrain)

  var standing = Terrain.empty(), waiting: List<Spot> = [source]
  while waiting.pop() is some(spot) {
    // Each place is added next to one that's already there, so they stay in one piece.
    invariant is_grounded(standing)
    invariant every part: Spot {
      if standing.spec_is_rock(part) { terrain.spec_is_rock(part) and not neck.has(part) }
    }

    invariant every next in waiting { next == source or is_beside_rock(next, standing) }
    invariant every next: Spot {
      if (next == source or is_beside_rock(next, standing)) and terrain.spec_is_rock(next) {
        neck.has(next) or standing.spec_is_rock(next) or waiting.has(next)
      }
    }

    rock = terrain.at(spot) else continue
    if neck.has(spot) or standing.is_rock(spot) { continue }
    spec before = standing
    standing.put(spot, rock)
    proof joining_keeps_it_grounded(before, standing, spot)
    waiting.append(spot.neighbors())
  }

  standing
}
