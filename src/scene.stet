// Paints the world, as one character for each place. The colors are all from palette.stet.
import colors { ColorSupport }
import extra/tui { Frame, Style }
import ./chimney { Chimney }
import ./colony { Worm }
import ./grid { Spot, area, every_spot, height, spot_at, width }
import ./habitat { Reading }
import ./palette { Paint }
import ./terrain { Form, Rock, Terrain, source }
import ./world { World }

// Every glyph makes sense by its shape, so that the game can be played without color.
data Cell { glyph: Char, ink: Paint, paper: Paint }

type Picture { cells: List<Cell> } where cells.size == area

fn Picture.set(edit self, spot: Spot, cell: Cell) { @cells[spot.index()] = cell }

// Draws a glyph, and keeps the color that's behind it.
fn Picture.mark(edit self, spot: Spot, glyph: Char, ink: Paint) {
  @cells[spot.index()] = Cell { glyph, ink, paper: @cells[spot.index()].paper }
}

// How many rows of water are kept in sight above the cursor.
const headroom = 6

// The living scene, with the cursor.
pub fn draw(edit frame: Frame, world: World, cursor: Spot, support: ColorSupport) {
  paint(world).show(edit frame, cursor, headroom, support, has_cursor: true)
}

// The bare tower, with the top of this layer in sight. Any rock that's newer is only a ghost.
pub fn draw_layers(edit frame: Frame, world: World, newest: Size, support: ColorSupport) {
  tower = world.chimney.tower()
  top = every_spot.last_where(spot => tower.at(spot)?.layer == newest) else tower.summit()
  paint_layers(world, tower, newest).show(edit frame, top, 1, support, has_cursor: false)
}

// The tower with all of its layers, in a frame that's just tall enough.
pub fn whole_tower(world: World, support: ColorSupport) -> Frame {
  tower = world.chimney.tower()
  summit = tower.summit()
  newest = world.chimney.layers.size - 1

  // The tallest worm stands two rows above the summit.
  var frame = Frame.new((width, summit.y + 3))
  paint_layers(world, tower, newest).show(edit frame, summit, 1, support, has_cursor: false)
  frame
}

// If the frame is too small for the world, this shows the part around `focus`, and as much of the
// floor as it can.
fn Picture.show(
  self,
  edit frame: Frame,
  focus: Spot,
  rows_above: Size,
  support: ColorSupport,
  has_cursor: Bool,
) {
  left = (focus.x - frame.columns / 2).clamp(0, max(width - frame.columns, 0))
  above = min(rows_above, frame.rows / 2)
  bottom = (focus.y + above + 1 - frame.rows).clamp(0, max(height - frame.rows, 0))
  for row in 0..frame.rows {
    for column in 0..frame.columns {
      spot = spot_at(left + column, bottom + frame.rows - 1 - row) else continue
      cell = @cells[spot.index()]
      if has_cursor and spot == focus {
        frame.put(column, row, cell.under_cursor(), cursor_style)
      } else {
        style = Style { color: cell.ink.color(support), background: cell.paper.color(support) }
        frame.put(column, row, "{cell.glyph}", style)
      }
    }
  }
}

const cursor_style = Style {
  color: palette.cursor_ink,
  background: palette.cursor_paper,
  bold: true,
  reverse: true,
}

// A vent's letter shows through the cursor.
fn Cell.under_cursor(self) -> Text {
  if @glyph is 'A'..='Z' { "{@glyph}" } else { "+" }
}

fn paint(world: World) -> Picture {
  var picture = Picture { cells: every_spot.map(spot => backdrop(world, spot)) }
  for spot in every_spot {
    rock = world.chimney.terrain.at(spot) else continue
    paint_rock(edit picture, world.chimney.terrain, spot, rock.form, underwater_color(rock, spot))
  }

  for larva in world.larvae { picture.mark(larva.spot, '•', palette.larva) }
  for spot, worm in world.colony.worms { paint_worm(edit picture, world, spot, worm) }
  for crab in world.crabs { picture.mark(crab.spot, 'ж', palette.crab) }
  paint_collapse(edit picture, world.chimney, world.tick)
  paint_plumbing(edit picture, world.chimney)
  picture
}

const empty_sea: Picture = Picture { cells: every_spot.map(spot => open_sea(spot)) }

fn paint_layers(world: World, tower: Terrain, newest: Size) -> Picture {
  var picture = empty_sea

  // The worms go first, so that none hides a piece that's falling past it.
  if newest == world.chimney.layers.size - 1 {
    for spot, worm in world.colony.worms { paint_worm(edit picture, world, spot, worm) }
  }

  for spot in every_spot {
    rock = tower.at(spot) else continue
    if rock.layer > newest {
      picture.mark(spot, '·', palette.smoke)
    } else {
      paint_rock(edit picture, tower, spot, rock.form, palette.rock_in_tower(rock))
    }
  }

  picture
}

fn paint_rock(edit picture: Picture, terrain: Terrain, spot: Spot, form: Form, color: Paint) {
  if inlay(form) is some(glyph) {
    picture.set(spot, Cell { glyph, ink: palette.mark_on(color), paper: color })
  } else {
    picture.mark(spot, if form is :rubble { '▓' } else { outline(terrain, spot) }, color)
  }
}

// A crack flashes until its spire falls.
fn paint_collapse(edit picture: Picture, chimney: Chimney, tick: Size) {
  if chimney.crack is some(crack) {
    ink = if tick / 4 % 2 == 0 { palette.crack } else { palette.hot }
    for spot in crack.neck {
      picture.set(spot, Cell {
        glyph: if spot.x % 2 == 0 { '/' } else { '\\' },
        ink,
        paper: palette.behind_crack,
      })
    }
  }

  for piece in chimney.debris {
    glyph = if (piece.spot.x + piece.spot.y) % 2 == 0 { '▚' } else { '▞' }
    picture.mark(piece.spot, glyph, palette.of_layer(piece.rock.layer))
  }
}

// An adult stands on its white tube, if there's room above for its red plume.
fn paint_worm(edit picture: Picture, world: World, spot: Spot, worm: Worm) {
  red = palette.of_worm(worm)
  if not worm.is_adult() { return picture.mark(spot, '╻', red) }

  var head = spot
  if spot.moved(0, 1) is some(above)
      and not world.chimney.terrain.is_rock(above)
      and not world.colony.worms.has(above) {
    picture.mark(spot, '┃', palette.white)
    head = above
  }

  paper = palette.behind_worm(red)
  picture.set(head, Cell { glyph: if worm.is_well() { '♦' } else { '◊' }, ink: red, paper })
}

table inlay(form: Form) -> Char? {
  :basalt or :crust or :rubble => none
  :borehole                    => '∘'
  :plug                        => '×'
}

// The sides of a place that a pipe leaves by.
data Joint { up: Bool = false, down: Bool = false, left: Bool = false, right: Bool = false }

fn Joint.connect(edit self, from: Spot, to: Spot) {
  @up = @up or to.y > from.y
  @down = @down or to.y < from.y
  @left = @left or to.x < from.x
  @right = @right or to.x > from.x
}

table pipe_glyph(up: Bool, down: Bool, left: Bool, right: Bool) -> Char {
  _     | _     | false | false => '│'
  false | false | _     | _     => '─'
  true  | true  | true  | true  => '┼'
  true  | true  | true  | false => '┤'
  true  | true  | false | true  => '├'
  true  | false | true  | true  => '┴'
  false | true  | true  | true  => '┬'
  true  | false | true  | false => '╯'
  true  | false | false | true  => '╰'
  false | true  | true  | false => '╮'
  false | true  | false | true  => '╭'
}

fn paint_plumbing(edit picture: Picture, chimney: Chimney) {
  var joints = Map<Spot, Joint>()
  joints[source] = Joint { down: true }
  for vent in chimney.vents.open {
    path = vent.pipe + [vent.mouth]
    for i in 1..path.size {
      joints.get_or_insert(path[i - 1], Joint {}).connect(path[i - 1], path[i])
      joints.get_or_insert(path[i], Joint {}).connect(path[i], path[i - 1])
    }
  }

  for spot, joint in joints {
    rock = chimney.terrain.at(spot) else continue
    glyph = pipe_glyph(joint.up, joint.down, joint.left, joint.right)
    paper = palette.pipe_lining(underwater_color(rock, spot))
    picture.set(spot, Cell { glyph, ink: palette.hot, paper })
  }

  for vent in chimney.vents.open {
    picture.set(vent.mouth, Cell { glyph: vent.name(), ink: palette.abyss, paper: palette.hot })
  }
}

fn open_sea(spot: Spot) -> Cell {
  sea = palette.open_sea(spot.y)
  Cell { glyph: ' ', ink: sea, paper: sea }
}

fn backdrop(world: World, spot: Spot) -> Cell {
  if world.chimney.terrain.is_rock(spot) { return open_sea(spot) }
  water_cell(world.water.reading(spot), spot, world.tick)
}

fn water_cell(reading: Reading, spot: Spot, tick: Size) -> Cell {
  // The specks in a plume rise, since each row takes its pattern from the one below.
  speck = grain(spot.x, spot.y - tick / 2)
  glyph: Char = match reading.verdict() {
    :tolerable => '·'
    :scalding => if speck > 0.4 { '░' } else { '▒' }
    :airless => '░'
    :barren => if is_snow(spot, tick) { '.' } else { ' ' }
  }

  (ink, paper) = palette.of_water(reading, spot.y, speck)
  Cell { glyph, ink, paper }
}

fn is_snow(spot: Spot, tick: Size) -> Bool { grain(spot.x, spot.y + tick / 12) > 0.988 }

fn underwater_color(rock: Rock, spot: Spot) -> Paint {
  palette.rock_under_water(rock, grain(spot.x, spot.y))
}

// Rounds off the corners that stick out.
fn outline(terrain: Terrain, spot: Spot) -> Char {
  corner_glyph(
    terrain.has_rock(spot, 0, 1),
    spot.y == 0 or terrain.has_rock(spot, 0, -1),
    spot.x == 0 or terrain.has_rock(spot, -1, 0),
    spot.x == width - 1 or terrain.has_rock(spot, 1, 0),
  )
}

table corner_glyph(above: Bool, below: Bool, left: Bool, right: Bool) -> Char {
  false | true  | false | true  => '▟'
  false | true  | true  | false => '▙'
  true  | false | false | true  => '▜'
  true  | false | true  | false => '▛'
  _     | _     | _     | _     => '█'
}

// A number from 0 to 1 that looks random, and is always the same for the same place.
fn grain(x: Int, y: Int) -> F64 {
  hash = (u32.wrap(x) *% 0x9e3779b1) ^ (u32.wrap(y) *% 0x85ebca6b)
  F64(((hash ^ (hash >> 15)) *% 0x2c1b3c6d) >> 16) / 65536.0
}
