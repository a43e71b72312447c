// The state of the interface, and what the player can do to it.
import ./grid { Spot, height, width }
import ./terrain { first_summit }
import ./world { World }

pub data App { world: World, cursor: Spot, is_paused: Bool = false }

pub fn App.new(seed: u32) -> App {
  App { world: World.new(seed), cursor: Spot { x: first_summit.x - 5, y: first_summit.y - 3 } }
}

// The cursor stops at the world's edge.
pub fn App.move_cursor(edit self, right: Int, up: Int) {
  @cursor = Spot {
    x: (@cursor.x + right).clamp(0, width - 1),
    y: (@cursor.y + up).clamp(0, height - 1),
  }
}
