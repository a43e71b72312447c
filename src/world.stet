// The whole vent field, and the order in which things happen to it. It uses no ports, so the same
// seed and the same moves always give the same game.
import math { tau }
import random { Rng }
import ./calendar { last_tick, ticks_per_year, year_of }
import ./chimney { Chimney, Refusal, gains_only, has_drilled, has_plugged, keeps_rock }
import ./colony { Colony, bad_water_hurts, is_on_rock, stays_put, suits_a_larva }
import ./crabs { Crab }
import ./grid { Spot, every_spot }
import ./larvae { Larva }
import ./news { News }
import ./terrain { first_layers }
import ./vents { Supply, keeps_all }
import ./water { Water }

const ticks_per_tide = 170

pub const max_bits = 3
const ticks_per_bit = 120

// How long the plumes flow before the game starts.
const warm_up_ticks = 40

pub type World {
  pub readonly tick: Size = 0,
  pub readonly chimney: Chimney,
  pub readonly water: Water,
  pub readonly colony: Colony = Colony.new(),
  pub readonly larvae: List<Larva>,
  pub readonly crabs: List<Crab> = [],
  pub readonly most_worms: Size = 0,
  // The worms that were alive at each tick, added up.
  worm_ticks: Size = 0,
  supplies: List<Supply>,
  rng: Rng,
  // Each drill bit takes `ticks_per_bit` of this.
  drill_charge: Size = max_bits * ticks_per_bit,
}
  // No worm is inside rock, on a vent or hanging in the water.
  claim every spot, _ in @colony.worms { is_on_rock(spot, @chimney) }

  // Nothing that the player or the sea does moves a worm, and only time brings new ones.
  claim every method { stays_put(old @colony, @colony) }
  claim every method except [step, step_animals, settle_larvae] {
    @colony.settled == old @colony.settled
  }

  // Only a move changes the list of layers.
  claim every method except [drill, plug] { @chimney.layers == old @chimney.layers }

  // Only time adds to the score or the peak.
  claim every method except [step] {
    @worm_ticks == old @worm_ticks and @most_worms == old @most_worms
  }

  // Each year's supply is settled when the game begins.
  claim every method { @supplies == old @supplies }

pub fn World.new(seed: u32) -> World {
  claim calendar.supplies.calls.size == 1 and calendar.supplies returned result.supplies
  claim result.worm_ticks == 0 and result.most_worms == 0

  var rng = random.new(seed)
  supplies = calendar.supplies(edit rng)
  chimney = Chimney.new(supplies[0], edit rng)
  var water = Water.new()
  for _ in 0..warm_up_ticks { water.step(chimney.terrain, chimney.vents.open, 0.0) }
  swarm = larvae.first_swarm(edit rng)
  World { chimney, water, larvae: swarm, supplies, rng }
}

pub fn World.year(self) -> Size { year_of(@tick) }

pub fn World.is_over(self) -> Bool { @tick >= last_tick }

// From the first tick or move until the end. Every move adds a layer.
pub fn World.is_under_way(self) -> Bool {
  (@tick > 0 or @chimney.layers.size > first_layers) and not @is_over()
}

// Returns none for a year that isn't part of the game.
pub fn World.supply_in(self, year: Int) -> Supply? { @supplies.get(year - 1) }

// The score. A worm that lives for a year earns one.
pub fn World.worm_years(self) -> Size {
  claim 240 * result <= @worm_ticks < 240 * (result + 1)

  @worm_ticks / ticks_per_year
}

pub fn World.bits(self) -> Size { @drill_charge / ticks_per_bit }

// How the colony stands. A free home is bare rock in good water.
pub data Census { alive: Size, in_good_water: Size, free_homes: Size }

pub fn World.census(self) -> Census {
  Census {
    alive: @colony.worms.size,
    in_good_water: @colony.worms.count((spot, _) => @water.reading(spot).verdict() is :tolerable),
    free_homes: every_spot.count(spot => @is_free_home(spot)),
  }
}

fn World.is_free_home(self, spot: Spot) -> Bool {
  claim result
    == (suits_a_larva(spot, @chimney, @water)
      and not @colony.worms.has(spot)
      and not has_crab(@crabs, spot))

  @colony.has_room_at(spot, @chimney, @water) and not has_crab(@crabs, spot)
}

// Returns the new vent's mouth.
pub fn World.drill(edit self, aim: Spot) -> Spot {
  claim if fails { identical(self, old self) }
  claim if succeeds { has_drilled(old @chimney, @chimney, result, @tick) }
  claim if succeeds and (old @chimney).is_cracked_at(aim) { @chimney.is_cemented_since(@tick) }
  claim if succeeds { (old @chimney).is_nearest_wall(result, aim) }

  // It costs exactly one bit, and any worm at the new mouth.
  claim if succeeds { @bits() == (old self).bits() - 1 }
  claim if succeeds { @drill_charge == old @drill_charge - 120 }
  claim if succeeds {
    every spot: Spot {
      spot == result or @colony.worms.get(spot) == (old @colony.worms).get(spot)
    }
  }

  claim identical(self, World {
    ..old self,
    chimney: @chimney,
    colony: @colony,
    drill_charge: @drill_charge,
  })

  claim if not (old self).is_over()
      and (old self).bits() > 0
      and (old @chimney).has_wall_near(aim) {
    succeeds
  }

  if @is_over() { fail Refusal.too_late }
  if @bits() == 0 { fail Refusal.no_bit }
  mouth = @chimney.drill(aim, @tick)
  @colony.lose_uprooted(@chimney)
  @drill_charge -= ticks_per_bit
  mouth
}

pub fn World.plug(edit self, aim: Spot) {
  claim if fails { identical(self, old self) }
  claim if succeeds { has_plugged(old @chimney, @chimney, aim, @tick) }
  claim identical(self, World { ..old self, chimney: @chimney })
  claim succeeds == (not (old self).is_over() and (old @chimney).has_spare_vent_near(aim))

  if @is_over() { fail Refusal.too_late }
  @chimney.plug(aim, @tick)
}

// From -1, for a full current to the left, to 1.
pub fn World.tide(self) -> F64 { (tau * F64(@tick) / F64(ticks_per_tide)).sin() }

pub fn World.step(edit self) -> List<News> {
  claim @tick == old @tick + if (old self).is_over() { 0 } else { 1 }

  // Larvae settle last, so this holds of the world that the player then sees.
  claim @newcomers_belong(old @colony.settled)
  claim (old self).is_over() or bad_water_hurts(old @colony, @colony, @water)
  claim (old self).is_over() or Colony.live.calls.size == 1

  // Each tick scores the worms that are alive at its end, and the peak is the most of those.
  claim @worm_ticks == old @worm_ticks + if (old self).is_over() { 0 } else { @colony.worms.size }
  claim (old self).is_over() or @most_worms == max(old @most_worms, @colony.worms.size)

  // No rock is lost or changed without a warning, and a crack that was just drilled is mended.
  claim (old @chimney).is_due_to_fall(@tick) or keeps_rock(old @chimney.terrain, @chimney.terrain)
  claim if not (old self).is_over() and (old @chimney).is_cemented_since(old @tick) {
    @chimney.crack is none and keeps_rock(old @chimney.terrain, @chimney.terrain)
  }

  // New rock is in the newest layer and counts as fresh, and a fall changes none that it leaves.
  claim gains_only(@chimney.crust_at(@tick), old @chimney.terrain, @chimney.terrain)

  // The sea is fed once, by the open vents, whose flows add up to the year's supply.
  claim (old self).is_over() or Water.step.calls.size == 1
  claim before Water.step(vents: feeding) {
    feeding.sum(vent => vent.flow) == (old @supplies)[year_of(old @tick + 1) - 1]
  }

  claim before Water.step(vents: feeding) {
    feeding.size == old @chimney.vents.open.size and keeps_all(old @chimney.vents.open, feeding)
  }

  claim before Water.step(vents: feeding) {
    feeding == old @chimney.vents.open
      or (old @supplies)[year_of(old @tick + 1) - 1] != old @chimney.vents.supply
  }

  var news = List<News>()
  if @is_over() { return news }
  @tick += 1
  supply = @supplies[@year() - 1]
  if supply != @chimney.vents.supply {
    news.push(:supply_changed(@chimney.vents.supply, supply))
    @chimney.set_supply(supply)
  }

  @drill_charge = min(@drill_charge + 1, max_bits * ticks_per_bit)
  @water.step(@chimney.terrain, @chimney.vents.open, @tide())
  @chimney.grow(@water, @tick, edit @rng)
  @chimney.choke(edit @rng, edit news)
  @chimney.weather(@tick, edit @rng, edit news)
  @chimney.drop_debris(edit @rng)
  @colony.lose_uprooted(@chimney)
  @step_animals(edit news)
  @worm_ticks += @colony.worms.size
  @most_worms = max(@most_worms, @colony.worms.size)
  news
}

fn World.step_animals(edit self, edit news: List<News>) {
  claim identical(self, World {
    ..old self,
    colony: @colony,
    larvae: @larvae,
    crabs: @crabs,
    rng: @rng,
  })

  claim @newcomers_belong(old @colony.settled)
  claim bad_water_hurts(old @colony, @colony, @water)

  @colony.live(@water)
  crabs.arrive(edit @crabs, @chimney.terrain, @colony, edit @rng, edit news)
  crabs.step(edit @crabs, @chimney.terrain, @water, edit @colony, @tick)
  larvae.release(edit @larvae, @colony, edit @rng)
  larvae.swim(edit @larvae, @chimney.terrain, @water, edit @rng)
  prove bad_water_hurts(old @colony, @colony, @water)
  @settle_larvae()
}

fn has_crab(crabs: [Crab], spot: Spot) -> Bool {
  claim result == any crab in crabs { crab.spot.x == spot.x and crab.spot.y == spot.y }

  crabs.any(crab => crab.spot == spot)
}

fn World.settle_larvae(edit self) {
  claim identical(self, World { ..old self, colony: @colony, larvae: @larvae })
  claim @newcomers_belong(old @colony.settled)
  claim every spot, worm in old @colony.worms { @colony.worms.get(spot) == worm }
  claim every spot, worm in @colony.worms {
    worm.id >= old @colony.settled or (old @colony.worms).get(spot) == worm
  }

  // Each new worm uses up one larva, which was in that place.
  claim @larvae.size + @colony.settled == old @larvae.size + old @colony.settled
  claim every spot: Spot {
    larvae_at(@larvae, spot) + worms_at(@colony, spot)
      == larvae_at(old @larvae, spot) + worms_at(old @colony, spot)
  }

  // No larva passes up a home.
  claim every larva in @larvae {
    @colony.worms.has(larva.spot)
      or has_crab(@crabs, larva.spot)
      or not suits_a_larva(larva.spot, @chimney, @water)
  }

  for index in reverse 0..@larvae.size {
    invariant @newcomers_belong(old @colony.settled)

    spot = @larvae[index].spot
    if has_crab(@crabs, spot) { continue }
    if @colony.settle(spot, @chimney, @water) { _ = @larvae.swap_remove(index) }
  }
}

spec fn larvae_at(swarm: [Larva], spot: Spot) -> Int { swarm.count(larva => larva.spot == spot) }

spec fn worms_at(colony: Colony, spot: Spot) -> Int {
  if colony.worms.has(spot) { 1 } else { 0 }
}

// Each worm from this id on is on bare rock in tolerable water.
spec fn World.newcomers_belong(self, first_id: Int) -> Bool {
  every spot, worm in @colony.worms {
    worm.id < first_id or (suits_a_larva(spot, @chimney, @water) and not has_crab(@crabs, spot))
  }
}
