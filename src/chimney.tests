import ./soundness { expect_sound }
import ./spires { column }

fn first_chimney() -> Chimney {
  var rng = random.new(1)
  Chimney.new(24, edit rng)
}

const left_wall = Spot { x: 24, y: 5 }

test "a new vent is piped to the trunk, takes its share and begins a layer" {
  var chimney = first_chimney()
  expect chimney.drill(left_wall, 7) == left_wall
  expect chimney.vents.open.map(vent => vent.flow) == [12, 12]
  expect chimney.vents.open[1].pipe.has(Spot { x: 28, y: 4 })
  expect chimney.layers.last() == Layer { cause: :drilling('B'), tick: 7 }
  expect chimney.terrain.at(chimney.vents.open[1].lip())
    == Rock { form: :borehole, layer: 3, laid_at: 7 }
  expect_sound(chimney)
}

test "the drill finds the nearest wall, from the water or from inside the rock" {
  var chimney = first_chimney()
  expect chimney.drill(Spot { x: each(24, 27), y: 7 }, 0) == Spot { x: 25, y: 7 }
}

test "the drill works from anywhere inside the chimney" {
  first_terrain = first_chimney().terrain
  for aim in every_spot.filter(spot => first_terrain.is_chimney(spot)) {
    var chimney = first_chimney()
    mouth = chimney.drill(aim, 0)
    expect chimney.vents.has_mouth(mouth) and not first_terrain.is_rock(mouth)
  }
}

test "open water and the seafloor can't be drilled" {
  var chimney = first_chimney()
  expect chimney.drill(each(Spot { x: 10, y: 20 }, Spot { x: 3, y: 2 }), 0) fails :no_wall
}

test "the drill reaches across six columns of water, and no more" {
  var chimney = first_chimney()
  expect chimney.drill(Spot { x: 10, y: 2 }, 0) fails :no_wall
  expect chimney.drill(Spot { x: 11, y: 2 }, 0) == Spot { x: 17, y: 2 }
}

test "rubble on the seafloor can be drilled" {
  var chimney = first_chimney()
  heap = Spot { x: 3, y: if chimney.terrain.is_rock(Spot { x: 3, y: 2 }) { 3 } else { 2 } }
  chimney.terrain.put(heap, Rock { form: :rubble })
  _ = chimney.drill(heap, 0)
  expect chimney.vents.open[1].lip() == heap
  expect_sound(chimney)
}

test "a vent at the chimney's foot opens from the wall, and not from the floor" {
  var chimney = first_chimney()
  _ = chimney.drill(Spot { x: 17, y: 2 }, 0)
  expect chimney.vents.open[1].lip() == Spot { x: 18, y: 2 }
}

test "a plug sends its vent's flow to the others, and begins a layer" {
  var chimney = first_chimney()
  top = chimney.vents.open[0].mouth
  _ = chimney.drill(left_wall, 0)
  chimney.plug(top, 9)
  expect chimney.vents.open.map(vent => (vent.name(), vent.flow)) == [('B', 24)]
  expect chimney.layers.last() == Layer { cause: :plugging('A'), tick: 9 }
  expect chimney.terrain.at(first_summit) == Rock { form: :plug, layer: 4, laid_at: 9 }
}

test "a plug needs a vent, and not the last one" {
  var chimney = first_chimney()
  expect chimney.plug(left_wall, 0) fails :no_vent
  expect chimney.plug(first_summit, 0) fails :last_vent
}

test "drilling again and again in one place leaves the chimney sound" (aim: Spot) {
  var chimney = first_chimney()
  for _ in 0..4 {
    _ = chimney.drill(aim, 0) catch :no_wall { break }
  }

  expect_sound(chimney)
}

test "deposits choke a vent, and its flow goes to the other" {
  var chimney = first_chimney(), rng = random.new(1), news = List<News>()
  for _ in 0..300 { chimney.choke(edit rng, edit news) }
  _ = chimney.drill(left_wall, 0)
  expect chimney.vents.open[0].flow < chimney.vents.open[1].flow
  while news.is_empty() { chimney.choke(edit rng, edit news) }
  expect news == [:choked('A')]
  expect chimney.vents.open.map(vent => (vent.name(), vent.flow)) == [('B', 24)]
}

test "the last vent is blown open again" {
  var chimney = first_chimney(), rng = random.new(1), news = List<News>()
  while news.is_empty() { chimney.choke(edit rng, edit news) }
  expect news == [:blew_open('A')] and chimney.vents.open[0].bore == full_bore
}

test "new rock takes the newest layer, and lifts the vent" {
  var chimney = first_chimney(), rng = random.new(1)
  _ = chimney.drill(left_wall, 0)
  before = chimney.terrain
  for _ in 0..600 { chimney.grow(Water.new(), 0, edit rng) }
  grown = every_spot.filter(spot => chimney.terrain.at(spot) != before.at(spot))
  expect grown.size > 30
  expect grown.all(spot => not before.is_rock(spot) and chimney.terrain.at(spot)?.layer == 3)
  expect chimney.vents.open[0].mouth.y > first_summit.y + 2
  expect_sound(chimney)
}

// A tall chimney with two vents near its top, and the tick at which it cracked.
fn cracked_chimney(edit rng: Rng, edit news: List<News>) -> (Chimney, Size) {
  var chimney = first_chimney()
  while chimney.vents.open[0].mouth.y < 22 { chimney.grow(Water.new(), 0, edit rng) }
  _ = chimney.drill(chimney.vents.open[0].lip(), 0) catch _ { panic("there's a wall") }
  tick = 10 * ticks_between_cracks
  chimney.weather(tick, edit rng, edit news)
  (chimney, tick)
}

test "a spire cracks and then topples, and the water leaves by its stump" {
  var rng = random.new(each(1, 2, 3)), news = List<News>()
  var (chimney, tick) = cracked_chimney(edit rng, edit news)
  neck = chimney.crack?.neck else panic("it cracked")
  chimney.weather(tick + ticks_of_warning - 1, edit rng, edit news)
  expect news == [:cracked]
  chimney.weather(tick + ticks_of_warning, edit rng, edit news)
  expect news == [:cracked, :toppled]
  expect chimney.vents.open.size == 1 and neck.has(chimney.vents.open[0].mouth)
  while not chimney.debris.is_empty() { chimney.drop_debris(edit rng) }
  expect every_spot.any(spot => chimney.terrain.at(spot)?.form == :rubble)
  expect_sound(chimney)
}

test "a fall moves only the vents whose pipes it breaks, and closes none that has its own" {
  var rng = random.new(each(1, 2, 3)), news = List<News>()
  var (chimney, tick) = cracked_chimney(edit rng, edit news)
  neck = chimney.crack?.neck else panic("it cracked")
  chimney.plug(chimney.vents.open[1].mouth, 0)
  _ = chimney.drill(Spot { x: 17, y: 2 }, 0)
  low = chimney.vents.open[1]
  chimney.weather(tick + ticks_of_warning, edit rng, edit news)
  expect news == [:cracked, :toppled]
  expect chimney.vents.open.map(vent => vent.name()) == ['A', 'C']
  expect neck.has(chimney.vents.open[0].mouth) and chimney.vents.open[1] == low
}

test "a piece comes to rest on rock" (spot: Spot, throw: i8) {
  terrain = column(12)
  if terrain.is_rock(spot) { return }
  var piece = Debris { spot, rock: Rock { form: :crust }, throw }
  while piece.fall(terrain) {}
  expect not terrain.is_rock(piece.spot) and terrain.has_rock(piece.spot, 0, -1)
}

test "about half of the pieces that have room to land become rubble, in their old layer" {
  var rng = random.new(1), landed = 0
  first = first_chimney()
  rock = Rock { form: :crust, layer: 1, laid_at: 9 }
  for _ in 0..200 {
    var chimney = Chimney {
      ..first,
      debris: [Debris { spot: Spot { x: 16, y: 6 }, rock, throw: 0 }],
    }

    while not chimney.debris.is_empty() { chimney.drop_debris(edit rng) }
    if chimney.terrain == first.terrain { continue }
    expect chimney.terrain.at(Spot { x: 16, y: 2 }) == Rock { ..rock, form: :rubble }
    landed += 1
  }

  expect 80 < landed < 120
}

test "drilling at a crack mends it" {
  var rng = random.new(each(1, 2, 3)), news = List<News>()
  var (chimney, tick) = cracked_chimney(edit rng, edit news)
  neck = chimney.crack?.neck else panic("it cracked")
  _ = chimney.drill(neck[0], tick)
  chimney.weather(tick + ticks_of_warning, edit rng, edit news)
  expect news == [:cracked, :mended] and chimney.debris.is_empty()
}

// A column that's five wide, and has cracked just above a shelf on its left. From the water on that
// shelf, the way down is the shortest to a pipe, so a borehole there doesn't touch the crack.
fn cracked_above_a_shelf() -> Chimney {
  var chimney = first_chimney()
  for spot in every_spot {
    is_shelf = spot.y == 9 and 29 <= spot.x <= 40
    is_column = 10 <= spot.y <= 15 and 36 <= spot.x <= 40
    if is_shelf or is_column { chimney.terrain.put(spot, Rock { form: :crust }) }
  }

  neck = List.filled_by(5, i => Spot { x: 36 + i, y: 10 })
  chimney.crack = Crack { neck, breaks_at: 601 }
  chimney
}

test "drilling in or next to a crack mends it, even if the borehole misses it" {
  var chimney = cracked_above_a_shelf(), rng = random.new(1), news = List<News>()
  _ = chimney.drill(Spot { x: each(35..42), y: 10 }, 600)
  chimney.weather(601, edit rng, edit news)
  expect news == [:mended] and chimney.crack is none and chimney.debris.is_empty()
}

test "cementing a crack keeps its rock's layer" {
  var chimney = cracked_above_a_shelf()
  _ = chimney.drill(Spot { x: 36, y: 10 }, 600)
  expect chimney.vents.open[1].lip() == Spot { x: 35, y: 9 }
  expect chimney.terrain.at(Spot { x: 36, y: 10 }) == Rock { form: :crust, layer: 0, laid_at: 600 }
}

test "drilling somewhere else doesn't save a cracked spire" {
  var chimney = cracked_above_a_shelf(), rng = random.new(1), news = List<News>()
  _ = chimney.drill(each(left_wall, Spot { x: 34, y: 10 }, Spot { x: 36, y: 12 }), 600)
  chimney.weather(601, edit rng, edit news)
  expect news == [:toppled]
}

fn Chimney.rocks_in(self, layer: Size) -> List<Spot> {
  every_spot.filter(spot => @terrain.at(spot)?.layer == layer)
}

test "plugging a new vent, and drilling there again, leaves a mark for each move" {
  var chimney = first_chimney()
  _ = chimney.drill(left_wall, 0)
  chimney.plug(left_wall, 0)
  _ = chimney.drill(left_wall, 0)
  for (layer, form) in [(3, Form.borehole), (4, :plug), (5, :borehole)] {
    marks = chimney.rocks_in(layer)
    expect marks.size == 1 and chimney.terrain.at(marks[0])?.form == form
    expect marks[0].is_within(3, left_wall)
  }
}

test "a layer that's all in a spire is still there when the spire has fallen" {
  var rng = random.new(each(1..9)), news = List<News>()
  var (chimney, tick) = cracked_chimney(edit rng, edit news)
  [borehole] = chimney.rocks_in(3) else panic("nothing has grown since the drill")
  chimney.weather(tick + ticks_of_warning, edit rng, edit news)
  expect not chimney.terrain.is_rock(borehole)
  while not chimney.debris.is_empty() { chimney.drop_debris(edit rng) }
  expect chimney.rocks_in(3).size == 1
  expect_sound(chimney)
}
