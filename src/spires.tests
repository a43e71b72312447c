import ./terrain { Rock }

// A floor of one row, with a column on it that's three wide and this tall.
pub fn column(rows: Int) -> Terrain {
  var terrain = Terrain.empty()
  for spot in every_spot {
    if spot.y == 0 {
      terrain.put(spot, Rock { form: :basalt })
    } else if spot.y <= rows and 10 <= spot.x <= 12 {
      terrain.put(spot, Rock { form: :crust })
    }
  }

  terrain
}

test "a spire falls only when it's both old and slender" {
  expect weakest(column(12), old_age - 1) is none
  expect weakest(column(4), old_age) is none
  spire = weakest(column(12), old_age) else panic("it's weak")
  expect spire.neck == [10, 11, 12].map(x => Spot { x, y: 8 })
  expect spire.body.size == 15 and spire.body.all(spot => spot.y >= 8)
}

test "rock is old after a little over a year" {
  expect weakest(column(12), 279) is none and weakest(column(12), 280) is not none
}

test "fresh rock at a neck holds it" {
  var terrain = column(5)
  expect weakest(terrain, old_age) is not none
  terrain.put(Spot { x: 10, y: 2 }, Rock { form: :borehole, laid_at: 5 })
  expect weakest(terrain, old_age) is none
}
