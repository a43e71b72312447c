import ./soundness { expect_sound }

fn first_chimney() -> Chimney {
  var rng = random.new(1)
  Chimney.new(24, edit rng)
}

const left_wall = Spot { x: 24, y: 5 }

test "a new vent is piped to the trunk, takes its share and begins a layer" {
  var chimney = first_chimney()
  expect chimney.drill(left_wall, 7) == left_wall
  expect chimney.vents.open.map(vent => vent.flow) == [12, 12]
  expect chimney.vents.open[1].pipe.has(Spot { x: 28, y: 4 })
  expect chimney.layers.last() == Layer { cause: :drilling('B'), tick: 7 }
  expect chimney.terrain.at(chimney.vents.open[1].lip()) == Rock { form: :vein, layer: 3 }
  expect_sound(chimney)
}

test "the drill finds the nearest wall, from the water or from inside the rock" {
  var chimney = first_chimney()
  expect chimney.drill(Spot { x: each(24, 27), y: 7 }, 0) == Spot { x: 25, y: 7 }
}

test "open water and the seafloor can't be drilled" {
  var chimney = first_chimney()
  expect chimney.drill(each(Spot { x: 10, y: 20 }, Spot { x: 3, y: 2 }), 0) fails :no_wall
}

test "a plug sends its vent's flow to the others, and begins a layer" {
  var chimney = first_chimney()
  top = chimney.vents.open[0].mouth
  _ = chimney.drill(left_wall, 0)
  chimney.plug(top, 9)
  expect chimney.vents.open.map(vent => (vent.name(), vent.flow)) == [('B', 24)]
  expect chimney.layers.last() == Layer { cause: :plugging('A'), tick: 9 }
  expect chimney.terrain.at(first_summit) == Rock { form: :plug, layer: 4 }
}

test "a plug needs a vent, and not the last one" {
  var chimney = first_chimney()
  expect chimney.plug(left_wall, 0) fails :no_vent
  expect chimney.plug(first_summit, 0) fails :last_vent
}

test "drilling again and again in one place leaves the chimney sound" (aim: Spot) {
  var chimney = first_chimney()
  for _ in 0..4 {
    _ = chimney.drill(aim, 0) catch :no_wall { break }
  }

  expect_sound(chimney)
}
