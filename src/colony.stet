// The settled worms. Each is kept under its place, so there's no position that could be changed.
import ./chimney { Chimney }
import ./grid { Spot }
import ./habitat { Reading, Verdict }
import ./water { Water }

pub const full_health = 200
const first_health = 90
const bite = 7

// How many ticks of good water it takes to grow up.
const adult_growth = 100

pub type Health = Int where 1 <= it <= full_health

// Worms are numbered in the order that they settled.
pub data Worm { id: Size, health: Health = first_health, growth: Size = 0 }

pub fn Worm.is_adult(self) -> Bool { @growth >= adult_growth }

pub fn Worm.is_well(self) -> Bool { @health >= first_health }

// How many worms have died of each cause.
pub data Deaths {
  heat: Int = 0,
  no_oxygen: Int = 0,
  hunger: Int = 0,
  crabs: Int = 0,
  rock: Int = 0,
}

pub spec fn Deaths.total(self) -> Int { @heat + @no_oxygen + @hunger + @crabs + @rock }

pub fn Deaths.since(self, earlier: Deaths) -> Deaths {
  Deaths {
    heat: @heat - earlier.heat,
    no_oxygen: @no_oxygen - earlier.no_oxygen,
    hunger: @hunger - earlier.hunger,
    crabs: @crabs - earlier.crabs,
    rock: @rock - earlier.rock,
  }
}

pub type Colony {
  pub readonly worms: Map<Spot, Worm> = Map(),
  pub readonly settled: Size = 0,
  pub readonly deaths: Deaths = Deaths {},
}
  claim every _, worm in @worms { worm.id < @settled }

  // Every worm that has settled is either alive, or has died of just one thing.
  claim @settled == @worms.size + @deaths.total()
  claim every method { stays_put(old self, self) }

  // Settling is the only way to become a worm.
  claim every method except [settle] { @settled == old @settled }

// Each worm has either settled since `before`, or is where it was then.
pub spec fn stays_put(before: Colony, after: Colony) -> Bool {
  after.settled >= before.settled and every spot, worm in after.worms {
    worm.id >= before.settled or (before.worms.get(spot) is some(was) and was.id == worm.id)
  }
}

// Water with rock below or beside it, and no vent. This shares no lookup with `has_foothold`.
pub spec fn is_on_rock(spot: Spot, chimney: Chimney) -> Bool {
  terrain = chimney.terrain
  not terrain.spec_is_rock_at(spot.x, spot.y)
    and (terrain.spec_is_rock_at(spot.x, spot.y - 1)
      or terrain.spec_is_rock_at(spot.x - 1, spot.y)
      or terrain.spec_is_rock_at(spot.x + 1, spot.y))
    and every vent in chimney.vents.open { vent.mouth != spot }
}

// The rule for settling.
pub spec fn suits_a_larva(spot: Spot, chimney: Chimney, water: Water) -> Bool {
  is_on_rock(spot, chimney) and water.reading(spot).is_livable()
}

pub fn Colony.new() -> Colony { Colony {} }

// Returns whether a larva that's in this place settled there.
pub fn Colony.settle(edit self, spot: Spot, chimney: Chimney, water: Water) -> Bool {
  claim result == (not (old @worms).has(spot) and suits_a_larva(spot, chimney, water))
  claim @settled == old @settled + if result { 1 } else { 0 }
  claim if result { @worms.get(spot) == Worm { id: old @settled } }
  claim every other: Spot {
    (result and other == spot) or @worms.get(other) == (old @worms).get(other)
  }

  if not @has_room_at(spot, chimney, water) { return false }
  @worms[spot] = Worm { id: @settled }
  @settled += 1
  true
}

// Whether this place suits a larva, and has no worm yet.
pub fn Colony.has_room_at(self, spot: Spot, chimney: Chimney, water: Water) -> Bool {
  claim result == (not @worms.has(spot) and suits_a_larva(spot, chimney, water))

  is_bare = has_foothold(spot, chimney) and not @worms.has(spot)
  is_bare and water.reading(spot).verdict() is :tolerable
}

fn has_foothold(spot: Spot, chimney: Chimney) -> Bool {
  claim result == is_on_rock(spot, chimney)

  chimney.terrain.is_foothold(spot) and not chimney.vents.has_mouth(spot)
}

// What a tick in each kind of water does to a worm. It can go hungry for much longer than it can
// stand heat.
table health_change(verdict: Verdict) -> Int {
  :tolerable => 2
  :barren    => -1
  :airless   => -2
  :scalding  => -5
}

// Whether `now` is what a tick in this water leaves of a worm. It's none if the worm has died.
spec fn has_lived(was: Worm, now: Worm?, reading: Reading) -> Bool {
  if reading.is_livable() {
    return now is some(worm)
      and worm.id == was.id
      and worm.health == min(was.health + 2, 200)
      and worm.growth == was.growth + 1
  }

  loss = if reading.heat > 40 { 5 } else if reading.oxygen < 50 { 2 } else { 1 }
  worm = now else return was.health <= loss
  worm.id == was.id and worm.health == was.health - loss and worm.growth == was.growth
}

// Each worm that was there before and is now outside the band is weaker, and hasn't grown.
pub spec fn bad_water_hurts(before: Colony, after: Colony, water: Water) -> Bool {
  every spot, worm in after.worms {
    worm.id >= before.settled
      or water.reading(spot).is_livable()
      or (before.worms.get(spot) is some(was)
        and worm.health < was.health
        and worm.growth == was.growth)
  }
}

// Every worm was there before, is no stronger and hasn't grown.
pub spec fn none_gains(before: Colony, after: Colony) -> Bool {
  every spot, worm in after.worms {
    before.worms.get(spot) is some(was) and worm.health <= was.health and worm.growth == was.growth
  }
}

// Lets each worm thrive or suffer for a tick in the water that's around it.
pub fn Colony.live(edit self, water: Water) {
  claim every spot, was in old @worms { has_lived(was, @worms.get(spot), water.reading(spot)) }
  claim bad_water_hurts(old self, self, water)
  claim @deaths.crabs == old @deaths.crabs and @deaths.rock == old @deaths.rock

  spots = @worms.keys()
  for done, spot in spots {
    invariant every i in done..spots.size { @worms.get(spots[i]) == (old @worms).get(spots[i]) }
    invariant every i in 0..done {
      (old @worms).get(spots[i]) is some(was)
        and has_lived(was, @worms.get(spots[i]), water.reading(spots[i]))
    }

    verdict = water.reading(spot).verdict()
    if verdict is :tolerable and edit @worms.get(spot) is some(worm) { worm.growth += 1 }
    @change_health(spot, health_change(verdict), :water(verdict))
  }
}

// A crab takes a bite of the worm that's here.
pub fn Colony.graze(edit self, spot: Spot) {
  claim @deaths == Deaths { ..old @deaths, crabs: @deaths.crabs }

  @change_health(spot, -bite, :crab)
}

// What changes a worm's health.
type Influence = water(Verdict) | crab

// A worm dies when it has no health left, of whatever took the last of it.
fn Colony.change_health(edit self, spot: Spot, change: Int, influence: Influence) {
  edit worm = @worms.get(spot) else panic("only a living worm is fed or hurt")
  if Health.of(min(worm.health + change, full_health)) is some(health) {
    worm.health = health
  } else {
    _ = @worms.swap_remove(spot)
    match influence {
      :water(:scalding) => @deaths.heat += 1
      :water(:airless) => @deaths.no_oxygen += 1
      :water(:barren) => @deaths.hunger += 1
      :water(:tolerable) => panic("good water takes no health")
      :crab => @deaths.crabs += 1
    }
  }
}

// A worm can't get out of the way, so it dies if rock or a vent takes its place, or its rock falls.
pub fn Colony.lose_uprooted(edit self, chimney: Chimney) {
  claim every spot, _ in @worms { is_on_rock(spot, chimney) }
  claim every spot: Spot {
    @worms.get(spot) == if is_on_rock(spot, chimney) { (old @worms).get(spot) } else { none }
  }

  claim @deaths == Deaths { ..old @deaths, rock: @deaths.rock }

  alive = @worms.size
  @worms.retain((spot, _) => has_foothold(spot, chimney))
  @deaths.rock += alive - @worms.size
}
