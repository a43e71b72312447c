// A chimney with a colony on it, for tests of what lives there.
import random
import ./chimney { Chimney }
import ./colony { Colony }
import ./grid { Spot, every_spot }
import ./water { Water }

// The first chimney, with its top vent plugged and one on each side.
pub fn garden() -> (Chimney, Water) {
  var rng = random.new(1), chimney = Chimney.new(12, edit rng), water = Water.new()
  top = chimney.vents.open[0].mouth
  for x in [20, 36] {
    _ = chimney.drill(Spot { x, y: 3 }, 0) catch _ { panic("there's a wall") }
  }

  chimney.plug(top, 0) catch _ { panic("there are other vents") }
  for _ in 0..60 { water.step(chimney.terrain, chimney.vents.open, 0.0) }
  (chimney, water)
}

pub fn settled_everywhere(chimney: Chimney, water: Water) -> Colony {
  var colony = Colony.new()
  for spot in every_spot { _ = colony.settle(spot, chimney, water) }
  colony
}
