// What has to be true of any chimney, worked out slowly and without the game's own searches.
import ./chimney { Chimney }
import ./grid { Spot, area, every_spot, height }
import ./terrain { Terrain, source }

pub fn expect_sound(chimney: Chimney) {
  terrain = chimney.terrain

  // No rock hangs in the water, and no water is shut off from the sea.
  grounded = same_stuff_as(terrain, source)
  sea = same_stuff_as(terrain, Spot { x: 0, y: height - 1 })
  expect every_spot.all(spot => if terrain.is_rock(spot) {
    grounded[spot.index()]
  } else {
    sea[spot.index()]
  })

  expect chimney.vents.open.sum(vent => vent.flow) == chimney.vents.supply
  for vent in chimney.vents.open {
    expect vent.pipe.first() == source and vent.pipe.all(spot => terrain.is_rock(spot))
    expect sea[vent.mouth.index()]
    expect chimney.vents.open.count(other => other.mouth == vent.mouth) == 1
    path = vent.pipe + [vent.mouth]
    for i in 1..path.size {
      expect (path[i].x - path[i - 1].x).abs() + (path[i].y - path[i - 1].y).abs() == 1
    }
  }

  // All rock is in a listed layer, and every listed layer has some rock.
  var layers = Set.of(every_spot.filter_map(spot => terrain.at(spot)?.layer))
  for piece in chimney.debris { layers.add(piece.rock.layer) }
  expect layers == Set.of(List.filled_by(chimney.layers.size, layer => Size(layer)))
}

// Marks all the rock, or all the water, that's joined to `start`.
fn same_stuff_as(terrain: Terrain, start: Spot) -> List<Bool> {
  var is_reached = List.filled(area, false), waiting: List<Spot> = [start]
  while waiting.pop() is some(spot) {
    if is_reached[spot.index()] or terrain.is_rock(spot) != terrain.is_rock(start) { continue }
    is_reached[spot.index()] = true
    waiting.append(spot.neighbors())
  }

  is_reached
}
