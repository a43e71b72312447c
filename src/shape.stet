// What it means for the rock to be in one piece and the water in another, and why growth keeps it
// so. Nothing here runs.
//
// To say that all the water is joined to the open sea, imagine a dye that spreads from any water to
// all the water that it touches. If it never gets to the top row, then there was no dyed water to
// begin with. The same goes for the rock and the source.
import ./grid { Column, Spot, height, is_in_world, width }
import ./terrain { Terrain, source }

pub spec data Dye { spots: List<Spot> }

pub spec fn is_beside_rock(spot: Spot, terrain: Terrain) -> Bool {
  any near: Spot { spot.touches(near) and terrain.spec_is_rock(near) }
}

// The dye has spread as far as it can through the water, and hasn't reached the top row.
pub spec fn is_shut_in(dye: Dye, terrain: Terrain) -> Bool {
  every spot in dye.spots {
    if terrain.spec_is_water(spot) {
      spot.y < height - 1 and every near: Spot {
        if spot.touches(near) and terrain.spec_is_water(near) { dye.spots.has(near) }
      }
    }
  }
}

// The dye has spread as far as it can through the rock, and hasn't reached the source.
pub spec fn is_adrift(dye: Dye, terrain: Terrain) -> Bool {
  every spot in dye.spots {
    if terrain.spec_is_rock(spot) {
      spot != source and every near: Spot {
        if spot.touches(near) and terrain.spec_is_rock(near) { dye.spots.has(near) }
      }
    }
  }
}

// No water is shut off from the sea.
pub spec fn is_open(terrain: Terrain) -> Bool {
  opaque

  every dye: Dye {
    if is_shut_in(dye, terrain) {
      every spot in dye.spots { terrain.spec_is_rock(spot) }
    }
  }
}

// No rock hangs in the water.
pub spec fn is_grounded(terrain: Terrain) -> Bool {
  opaque

  every dye: Dye {
    if is_adrift(dye, terrain) {
      every spot in dye.spots { terrain.spec_is_water(spot) }
    }
  }
}

pub spec fn has_floor(terrain: Terrain) -> Bool {
  every x in 0..width { terrain.spec_is_rock_at(x, 0) }
}

pub spec fn is_whole(terrain: Terrain) -> Bool {
  has_floor(terrain) and is_grounded(terrain) and is_open(terrain)
}

// A floor, on which all other rock stands with no overhangs.
pub spec fn is_heap(terrain: Terrain) -> Bool {
  every spot: Spot {
    if spot.y == 0 {
      terrain.spec_is_rock(spot)
    } else {
      terrain.spec_is_water(spot) or terrain.spec_is_rock_at(spot.x, spot.y - 1)
    }
  }
}

pub proof fn a_heap_is_whole(terrain: Terrain) {
  require is_heap(terrain)

  claim is_whole(terrain)

  prove every dye: Dye {
    if is_shut_in(dye, terrain) {
      every spot in dye.spots { terrain.spec_is_rock(spot) }
    }
  } by {
    prove every spot in dye.spots { terrain.spec_is_rock(spot) } by {
      rises_out(terrain, dye, spot)
    }
  }

  prove every dye: Dye {
    if is_adrift(dye, terrain) {
      every spot in dye.spots { terrain.spec_is_water(spot) }
    }
  } by {
    prove every spot in dye.spots { terrain.spec_is_water(spot) } by {
      sinks_to_source(terrain, dye, spot)
    }
  }
}

// In a heap, dye goes straight up through the water.
proof fn rises_out(terrain: Terrain, dye: Dye, spot: Spot) {
  require is_heap(terrain), is_shut_in(dye, terrain)
  decreases height - spot.y

  claim terrain.spec_is_rock(spot) or not dye.spots.has(spot)

  if spot.y < height - 1 { rises_out(terrain, dye, Spot { x: spot.x, y: spot.y + 1 }) }
}

// In a heap, dye goes straight down through the rock, and then along the floor.
proof fn sinks_to_source(terrain: Terrain, dye: Dye, spot: Spot) {
  require is_heap(terrain), is_adrift(dye, terrain)
  decreases spot.y + (spot.x - source.x).abs()

  claim terrain.spec_is_water(spot) or not dye.spots.has(spot)

  if spot.y > 0 {
    sinks_to_source(terrain, dye, Spot { x: spot.x, y: spot.y - 1 })
  } else if spot.x != source.x {
    sinks_to_source(terrain, dye, Spot {
      x: if spot.x < source.x { spot.x + 1 } else { spot.x - 1 },
      y: 0,
    })
  }
}

// Whether `after` has rock in the same places as `before`, and in this one.
pub spec fn adds_rock(before: Terrain, after: Terrain, added: Spot) -> Bool {
  every spot: Spot {
    after.spec_is_rock(spot) == (before.spec_is_rock(spot) or spot == added)
  }
}

pub proof fn joining_keeps_it_grounded(before: Terrain, after: Terrain, added: Spot) {
  require is_grounded(before), adds_rock(before, after, added)
  require added == source or is_beside_rock(added, before)

  claim is_grounded(after)
}

pub proof fn recoloring_keeps_it_whole(before: Terrain, after: Terrain) {
  require is_whole(before),
    every spot: Spot { after.spec_is_rock(spot) == before.spec_is_rock(spot) }

  claim is_whole(after)
}

pub proof fn growing_keeps_it_whole(before: Terrain, after: Terrain, added: Spot) {
  require is_whole(before), before.can_grow(added), adds_rock(before, after, added)

  claim is_whole(after)

  joining_keeps_it_grounded(before, after, added)
  prove every dye: Dye {
    if is_shut_in(dye, after) {
      every spot in dye.spots { after.spec_is_rock(spot) }
    }
  } by {
    shuts_nothing_in(before, after, added, dye)
  }
}

// Dye that's shut in after the rock has grown would have been shut in before, since it gets round
// the new rock to all of the water that's beside it.
proof fn shuts_nothing_in(before: Terrain, after: Terrain, added: Spot, dye: Dye) {
  require is_open(before), before.can_grow(added), adds_rock(before, after, added)
  require is_shut_in(dye, after)

  claim every spot in dye.spots { after.spec_is_rock(spot) }

  if dye.spots.first_where(spot => added.touches(spot) and after.spec_is_water(spot))
      is some(dyed) {
    prove every near: Spot {
      if added.touches(near) and after.spec_is_water(near) { dye.spots.has(near) }
    } by {
      gets_round(before, after, added, dye, dyed, near)
    }

    wider = Dye { spots: dye.spots + [added] }
    prove is_shut_in(wider, before)
  } else {
    narrower = Dye { spots: dye.spots.filter(spot => spot != added) }
    prove is_shut_in(narrower, before)
  }
}

spec fn is_dyed(dye: Dye, x: Int, y: Int) -> Bool {
  is_in_world(x, y) and dye.spots.has(Spot { x, y })
}

proof fn gets_round(before: Terrain, after: Terrain, added: Spot, dye: Dye, from: Spot, to: Spot) {
  require before.can_grow(added), adds_rock(before, after, added), is_shut_in(dye, after)
  require added.touches(from), after.spec_is_water(from), dye.spots.has(from)
  require added.touches(to), after.spec_is_water(to)

  claim dye.spots.has(to)

  x = added.x
  y = added.y

  // The dye spreads along each of the ring's eight steps, and the ring has only one body of water.
  prove is_dyed(dye, to.x, to.y) by {
    spreads(before, after, added, dye, x, y + 1, x + 1, y + 1)
    spreads(before, after, added, dye, x + 1, y + 1, x + 1, y)
    spreads(before, after, added, dye, x + 1, y, x + 1, y - 1)
    spreads(before, after, added, dye, x + 1, y - 1, x, y - 1)
    spreads(before, after, added, dye, x, y - 1, x - 1, y - 1)
    spreads(before, after, added, dye, x - 1, y - 1, x - 1, y)
    spreads(before, after, added, dye, x - 1, y, x - 1, y + 1)
    spreads(before, after, added, dye, x - 1, y + 1, x, y + 1)
  }
}

proof fn spreads(
  before: Terrain,
  after: Terrain,
  added: Spot,
  dye: Dye,
  x: Int,
  y: Int,
  next_x: Int,
  next_y: Int,
) {
  require adds_rock(before, after, added), is_shut_in(dye, after)
  require (x - next_x).abs() + (y - next_y).abs() == 1
  require x != added.x or y != added.y, next_x != added.x or next_y != added.y

  claim if before.spec_is_water_at(x, y) and before.spec_is_water_at(next_x, next_y) {
    is_dyed(dye, x, y) == is_dyed(dye, next_x, next_y)
  }
}

// Unbroken rock in one row, from left to right.
pub spec fn is_row(spots: [Spot], terrain: Terrain) -> Bool {
  spots.size > 0 and every i, spot in spots {
    spot.x == spots[0].x + i and spot.y == spots[0].y and terrain.spec_is_rock(spot)
  }
}

// A row with water at both its ends.
pub spec fn is_stretch(spots: [Spot], terrain: Terrain) -> Bool {
  is_row(spots, terrain)
    and terrain.spec_is_water_at(spots[0].x - 1, spots[0].y)
    and terrain.spec_is_water_at(spots[0].x + spots.size, spots[0].y)
}

pub proof fn stretch_has_row(stretch: [Spot], row: [Spot], terrain: Terrain) {
  require is_stretch(stretch, terrain), is_row(row, terrain), stretch.has(row[0])

  claim every spot in row { stretch.has(spot) }

  offset = row[0].x - stretch[0].x
  prove if stretch.size - offset < row.size { terrain.spec_is_rock(row[stretch.size - offset]) }
  prove every i in 0..row.size { row[i] == stretch[offset + i] }
}

// The stump is in one piece, and has all the rock that it touches except for the neck.
pub spec fn is_stump(stump: Terrain, neck: [Spot], terrain: Terrain) -> Bool {
  is_grounded(stump) and every spot: Spot {
    if terrain.spec_is_rock(spot) and not neck.has(spot) {
      if spot == source or is_beside_rock(spot, stump) { stump.spec_is_rock(spot) }
    } else {
      stump.spec_is_water(spot)
    }
  }
}

pub spec fn loses_rock(before: Terrain, after: Terrain, lost: [Spot]) -> Bool {
  every spot: Spot {
    after.spec_is_rock(spot) == (before.spec_is_rock(spot) and not lost.has(spot))
  }
}

// These places are rock, and the terrain would still be whole without them.
pub spec fn can_fall(body: [Spot], terrain: Terrain) -> Bool {
  not body.has(source)
    and (every spot in body { terrain.spec_is_rock(spot) })
    and every after: Terrain {
      if loses_rock(terrain, after, body) { is_whole(after) }
    }
}

pub proof fn cutting_keeps_it_whole(terrain: Terrain, neck: [Spot], stump: Terrain, body: [Spot]) {
  require is_whole(terrain), is_stretch(neck, terrain), is_stump(stump, neck, terrain)
  require every spot: Spot {
    body.has(spot) == (terrain.spec_is_rock(spot) and stump.spec_is_water(spot))
  }

  claim can_fall(body, terrain)

  prove every x in 0..width { stump.spec_is_rock_at(x, 0) } by {
    floor_stands(terrain, neck, stump, x)
  }

  prove every dye: Dye {
    if is_shut_in(dye, stump) {
      every spot in dye.spots { stump.spec_is_rock(spot) }
    }
  } by {
    leaves_no_pocket(terrain, neck, stump, dye)
  }

  prove every after: Terrain {
    if loses_rock(terrain, after, body) { is_whole(after) }
  } by {
    recoloring_keeps_it_whole(stump, after)
  }
}

proof fn floor_stands(terrain: Terrain, neck: [Spot], stump: Terrain, x: Column) {
  require has_floor(terrain), is_stretch(neck, terrain), is_stump(stump, neck, terrain)
  decreases (x - source.x).abs()

  claim stump.spec_is_rock_at(x, 0)

  if x != source.x {
    inner = Spot { x: if x < source.x { x + 1 } else { x - 1 }, y: 0 }
    floor_stands(terrain, neck, stump, inner.x)
  }
}

// Dye that's shut in can't be in the old water, and so it can't be in the neck, which that water
// touches. Anywhere else in the spire, it would have marked rock that was adrift.
proof fn leaves_no_pocket(terrain: Terrain, neck: [Spot], stump: Terrain, dye: Dye) {
  require is_whole(terrain), is_stretch(neck, terrain), is_stump(stump, neck, terrain)
  require stump.spec_is_rock(source), is_shut_in(dye, stump)

  claim every spot in dye.spots { stump.spec_is_rock(spot) }

  prove is_shut_in(dye, terrain)
  prove every spot in dye.spots { terrain.spec_is_rock(spot) }
  prove every i in 0..neck.size { not dye.spots.has(neck[i]) } by {
    drains_left(terrain, neck, stump, dye, i)
  }

  fallen = Dye { spots: dye.spots.filter(spot => stump.spec_is_water(spot)) }
  prove is_adrift(fallen, terrain)
  prove every spot in fallen.spots { terrain.spec_is_water(spot) }
}

proof fn drains_left(terrain: Terrain, neck: [Spot], stump: Terrain, dye: Dye, at: Size) {
  require at < neck.size, is_stretch(neck, terrain), is_stump(stump, neck, terrain)
  require is_shut_in(dye, stump), every spot in dye.spots { terrain.spec_is_rock(spot) }

  claim not dye.spots.has(neck[at])

  if at > 0 { drains_left(terrain, neck, stump, dye, at - 1) }
}
