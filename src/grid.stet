// The places in the world, which is a slice through the chimney seen from the side. A place is one
// character on the screen, so it's twice as tall as it's wide. Row 0 is at the bottom.

pub const width = 56
pub const height = 32
pub const area = width * height

pub type Column = Int where 0 <= it < width
pub type Row = Int where 0 <= it < height

pub data Spot { x: Column, y: Row }

// Returns none if that's outside the world.
pub fn spot_at(x: Int, y: Int) -> Spot? {
  claim (result is not none) == is_in_world(x, y)
  claim if result is some(spot) { spot.x == x and spot.y == y }

  Spot { x: try Column.of(x), y: try Row.of(y) }
}

pub spec fn is_in_world(x: Int, y: Int) -> Bool { 0 <= x < width and 0 <= y < height }

pub fn Spot.moved(self, right: Int, up: Int) -> Spot? { spot_at(@x + right, @y + up) }

// The position in a list that has an item for each place.
pub fn Spot.index(self) -> Size {
  claim result < area

  // No two places share a position.
  claim result % width == @x and result / width == @y

  @y * width + @x
}

pub const every_spot: List<Spot> = List.filled_by(area, i => Spot { x: i % width, y: i / width })

pub proof fn lists_every_spot() {
  claim every spot: Spot { every_spot[spot.index()] == spot }
}

// In columns, of which a row counts as two.
pub fn Spot.squared_distance(self, other: Spot) -> Int {
  (@x - other.x).pow(2) + (2 * (@y - other.y)).pow(2)
}

pub fn Spot.is_within(self, columns: Column, other: Spot) -> Bool {
  @squared_distance(other) <= columns * columns
}

// Whether the two places share a side.
pub fn Spot.touches(self, other: Spot) -> Bool { (@x - other.x).abs() + (@y - other.y).abs() == 1 }

// The places below, beside and above this one.
pub fn Spot.neighbors(self) -> List<Spot> {
  claim every other: Spot { result.has(other) == @touches(other) }

  [(0, -1), (-1, 0), (1, 0), (0, 1)].filter_map(((right, up)) => @moved(right, up))
}

expect Spot { x: 3, y: 4 }.moved(-1, 2) == Spot { x: 2, y: 6 }
expect Spot { x: 0, y: 4 }.moved(-1, 0) is none
expect Spot { x: 3, y: height - 1 }.moved(0, 1) is none
