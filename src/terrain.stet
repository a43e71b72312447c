// The seafloor and the chimney: which places are rock, and how each was made.
import random { Rng }
import ./grid { Spot, area, every_spot, height, is_in_world, width }
import ./shape { a_heap_is_whole, adds_rock, growing_keeps_it_whole, is_whole, loses_rock }

pub type Form =
  | basalt    // the seafloor itself
  | crust     // left by the vents
  | borehole  // where a vent was drilled
  | plug      // where a vent was plugged
  | rubble    // from a fallen spire

// `layer` counts up from 0 as the chimney grows, and `laid_at` is a tick.
pub data Rock { form: Form, layer: Size = 0, laid_at: Size = 0 }

pub type Terrain { cells: List<Rock?> } where cells.size == area

// Where the hot water enters from below.
pub const source = Spot { x: width / 2, y: 0 }

// The chimney that's there at the start, from the top down. Each digit is a layer.
const first_chimney = [
  "        21012        ",
  "        21012        ",
  "       2210122       ",
  "       21000122      ",
  "     221100011222    ",
  "   2221100000111222  ",
  "222211100000000111222",
]

pub const first_layers = 3

const floor_rows = 2

pub const first_summit = Spot { x: source.x, y: floor_rows + first_chimney.size - 1 }

// Only water, with no floor.
pub fn Terrain.empty() -> Terrain {
  claim every spot: Spot { not result.spec_is_rock_at(spot.x, spot.y) }

  Terrain { cells: List.filled(area, none) }
}

pub fn Terrain.new(edit rng: Rng) -> Terrain {
  claim is_whole(result)
  claim every y in 0..=first_summit.y { result.spec_is_rock_at(source.x, y) }
  claim not result.spec_is_rock_at(source.x, first_summit.y + 1)

  proof level_field_is_a_heap()
  var terrain = level_field
  hills = rng.float() * 100.0
  for x in 0..width {
    invariant every spot: Spot {
      spot.y == floor_rows
        or terrain.spec_is_rock_at(spot.x, spot.y) == level_field.spec_is_rock_at(spot.x, spot.y)
    }

    if (x - source.x).abs() > 12 and (F64(x) / 2.5 + hills).sin() > 0.3 {
      terrain.put(Spot { x, y: floor_rows }, Rock { form: :basalt })
    }
  }

  proof a_heap_is_whole(terrain)
  terrain
}

// The floor and the first chimney, which are the same in every game.
const level_field: Terrain = build_level_field()

fn build_level_field() -> Terrain {
  var terrain = Terrain.empty()
  for spot in every_spot {
    if spot.y < floor_rows { terrain.put(spot, Rock { form: :basalt }) }
  }

  for depth, line in first_chimney {
    for column, byte in line.bytes {
      layer = byte.to_digit(10) else continue
      spot = first_summit.moved(column - line.size / 2, -depth) else panic("the chimney fits")
      terrain.put(spot, Rock { form: :crust, layer })
    }
  }

  terrain
}

// The build works this out, since a proof can't follow those loops.
const is_level_field_a_heap: Bool = every_spot.all(spot => level_field.fits_a_heap(spot))

fn Terrain.fits_a_heap(self, spot: Spot) -> Bool {
  if spot.y < floor_rows { return @is_rock(spot) }
  if spot.x == source.x { return @is_rock(spot) == (spot.y <= first_summit.y) }
  not @is_rock(spot) or @has_rock(spot, 0, -1)
}

proof fn level_field_is_a_heap() {
  claim every spot: Spot { level_field.fits_a_heap(spot) }

  prove is_level_field_a_heap
}

pub fn Terrain.at(self, spot: Spot) -> Rock? { @cells[spot.index()] }

// These four are for claims, and not the game, whose own lookups are proved to agree. The first two
// take any column and row, and outside the world there's neither rock nor water.
pub spec fn Terrain.spec_is_rock_at(self, x: Int, y: Int) -> Bool {
  is_in_world(x, y) and @cells[y * width + x] is not none
}

pub spec fn Terrain.spec_is_water_at(self, x: Int, y: Int) -> Bool {
  is_in_world(x, y) and not @spec_is_rock_at(x, y)
}

pub spec fn Terrain.spec_is_rock(self, spot: Spot) -> Bool { @spec_is_rock_at(spot.x, spot.y) }

pub spec fn Terrain.spec_is_water(self, spot: Spot) -> Bool { not @spec_is_rock_at(spot.x, spot.y) }

pub fn Terrain.is_rock(self, spot: Spot) -> Bool {
  claim result == @spec_is_rock_at(spot.x, spot.y)

  @at(spot) is not none
}

pub fn Terrain.is_chimney(self, spot: Spot) -> Bool {
  @at(spot) is some(rock) and rock.form is not :basalt
}

// Whether there's rock at this offset from `spot`. There's none outside the world.
pub fn Terrain.has_rock(self, spot: Spot, right: Int, up: Int) -> Bool {
  claim result == @spec_is_rock_at(spot.x + right, spot.y + up)

  spot.moved(right, up) is some(other) and @is_rock(other)
}

// Whether this is water with rock below or beside it. Nothing lives upside down.
pub fn Terrain.is_foothold(self, spot: Spot) -> Bool {
  not @is_rock(spot) and (@has_rock(spot, 0, -1) or @has_rock(spot, -1, 0) or @has_rock(spot, 1, 0))
}

pub fn Terrain.summit(self) -> Spot {
  every_spot.last_where(spot => @is_rock(spot)) else panic("there's always a floor")
}

pub fn Terrain.has_layer(self, layer: Size) -> Bool {
  every_spot.any(spot => @at(spot)?.layer == layer)
}

// Whether this is the chimney's rock, and not the last of its layer.
fn Terrain.is_spare(self, spot: Spot) -> Bool {
  @is_chimney(spot)
    and every_spot.any(other => other != spot and @at(other)?.layer == @at(spot)?.layer)
}

pub spec fn Terrain.is_nearest_spare(self, site: Spot, aim: Spot) -> Bool {
  @is_spare(site) and every spot in every_spot {
    if @is_spare(spot) { site.squared_distance(aim) <= spot.squared_distance(aim) }
  }
}

// Returns the nearest place that can take a move's mark without wiping out a layer.
pub fn Terrain.spare_rock_near(self, aim: Spot) -> Spot {
  claim @is_nearest_spare(result, aim)

  every_spot.filter(spot => @is_spare(spot)).min_by(spot => spot.squared_distance(aim))
    else panic("a chimney has far more rock than layers")
}

// Returns the nearest place that has no rock.
pub fn Terrain.water_near(self, aim: Spot) -> Spot {
  claim not @is_rock(result)

  if not @is_rock(aim) { return aim }
  every_spot.filter(spot => not @is_rock(spot)).min_by(spot => spot.squared_distance(aim))
    else panic("a game can't fill the sea")
}

pub fn Terrain.put(edit self, spot: Spot, rock: Rock) {
  claim every other: Spot {
    @at(other) == if other == spot { rock } else { (old self).at(other) }
  }

  @cells[spot.index()] = rock
}

// Turns water to rock, in a place where that's allowed.
pub fn Terrain.grow(edit self, spot: Spot, rock: Rock) {
  proved require @can_grow(spot)

  claim every other: Spot {
    @at(other) == if other == spot { rock } else { (old self).at(other) }
  }

  claim adds_rock(old self, self, spot)
  claim if is_whole(old self) { is_whole(self) } by { growing_keeps_it_whole(old self, self, spot) }

  @put(spot, rock)
}

pub fn Terrain.clear_all(edit self, spots: [Spot]) {
  claim every other: Spot {
    @at(other) == if spots.has(other) { none } else { (old self).at(other) }
  }

  claim loses_rock(old self, self, spots)

  for spot in spots { @cells[spot.index()] = none }
}

// Makes the rock in this place as strong as new. It stays in its layer.
pub fn Terrain.cement(edit self, spot: Spot, tick: Size) {
  claim every other: Spot { other == spot or @at(other) == (old self).at(other) }
  claim @at(spot) == (old self).at(spot).map(rock => Rock { ..rock, laid_at: tick })

  edit rock = @cells[spot.index()] else panic("only rock can crack")
  rock.laid_at = tick
}

// The eight places around one, in order. Those at even positions share a side with it.
const ring = [(0, 1), (1, 1), (1, 0), (1, -1), (0, -1), (-1, -1), (-1, 0), (-1, 1)]

pub fn Terrain.rock_around(self, spot: Spot) -> Size {
  ring.count(((right, up)) => @has_rock(spot, right, up))
}

// Rock stays below this row, so that there's always sea above it.
const ceiling = height - 3

// New rock has to touch old rock, and mustn't shut any water off from the sea. That's what keeps
// every vent's way out clear.
pub fn Terrain.can_grow(self, spot: Spot) -> Bool {
  spot.y < ceiling
    and not @is_rock(spot)
    and spot.neighbors().any(other => @is_rock(other))
    and @waters_beside(spot) == 1
}

// Counts the bodies of water that would be left beside this place if it were rock, going only by
// the ring around it. Each is counted at its last side, going clockwise.
fn Terrain.waters_beside(self, spot: Spot) -> Size {
  claim result
    == @water_ends_at(spot, 0, 1)
      + @water_ends_at(spot, 1, 0)
      + @water_ends_at(spot, 0, -1)
      + @water_ends_at(spot, -1, 0)

  is_water = ring.map(((right, up)) => spot.moved(right, up) is some(other) and not @is_rock(other))
  [0, 2, 4, 6].count(
    side => is_water[side] and not (is_water[side + 1] and is_water[(side + 2) % 8])
  )
}

// 1 if there's water on this side that doesn't go on round the corner to the next side, or else 0.
spec fn Terrain.water_ends_at(self, spot: Spot, right: Int, up: Int) -> Int {
  goes_on = @spec_is_water_at(spot.x + right + up, spot.y + up - right)
    and @spec_is_water_at(spot.x + up, spot.y - right)
  if @spec_is_water_at(spot.x + right, spot.y + up) and not goes_on { 1 } else { 0 }
}

test "rock can't close the neck of a cave, but can fill it from the back" {
  var terrain = Terrain.empty()
  for (x, y) in [(5, 0), (4, 1), (6, 1), (4, 2), (6, 2)] {
    terrain.put(Spot { x, y }, Rock { form: :crust })
  }

  expect not terrain.can_grow(Spot { x: 5, y: 2 })
  expect terrain.can_grow(Spot { x: 5, y: 1 })
  expect not terrain.can_grow(Spot { x: 20, y: 2 })
}

test "the first chimney stands on the floor, over the source" (seed: u8) {
  var rng = random.new(seed)
  terrain = Terrain.new(edit rng)
  for y in 0..=first_summit.y { expect terrain.has_rock(source, 0, y) }
  expect not terrain.has_rock(first_summit, 0, 1)
  expect every_spot.all(spot => spot.y > 0 or terrain.at(spot)?.form == :basalt)
}
