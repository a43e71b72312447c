// The layers that record the player's moves, and the tower that shows them.
part of chimney

// What began a layer. A vent is given by its letter.
pub type Cause = nature | drilling(Char) | plugging(Char)

pub fn Cause.title(self) -> Text {
  match self {
    :nature => "before you came"
    :drilling(name) => "drilled {name}"
    :plugging(name) => "plugged {name}"
  }
}

pub data Layer { cause: Cause, tick: Size }

// The rock that the layers screen and the printed tower show, where a falling piece is rubble in
// the air. Pieces pass through one another, so each takes the nearest place that's still free.
pub fn Chimney.tower(self) -> Terrain {
  claim keeps_rock(@terrain, result)
  claim if @debris.is_empty() { result == @terrain }

  // Every move's layer has a place of its own.
  claim every layer in first_layers..@layers.size { is_recorded(layer, result, []) }

  var tower = copy @terrain
  for index, piece in @debris {
    invariant records_every_move(@layers.size, tower, @debris[index..])

    tower.put(tower.water_near(piece.spot), Rock { ..piece.rock, form: :rubble })
  }

  tower
}
