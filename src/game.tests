// Plays whole games, and checks the rules of NOTES.md from outside as they go.
import random { Rng }
import ./colony { Colony, Worm }
import ./grid { Spot, every_spot }
import ./news { News }
import ./soundness { expect_sound }
import ./terrain { Terrain }
import ./vents { Vent }
import ./world { World }

// `worms` has the place of every worm that has been seen, by its id. `terrain` and `pipes` are as
// they were when the chimney was last found sound.
type Watcher {
  worms: Map<Int, Spot> = Map(),
  most_worms: Size = 0,
  terrain: Terrain = Terrain.empty(),
  pipes: List<List<Spot>> = [],
}

fn Watcher.look(edit self, world: World) {
  chimney = world.chimney
  expect chimney.vents.open.sum(vent => vent.flow) == world.supply_in(world.year())
  @most_worms = max(@most_worms, world.colony.worms.size)
  expect world.most_worms == @most_worms

  // The pieces of a spire land long before another can crack and fall.
  expect chimney.debris.is_empty() or chimney.crack?.breaks_at != world.tick + 1

  pipes = chimney.vents.open.map(vent => vent.pipe + [vent.mouth])
  if chimney.terrain != @terrain or pipes != @pipes {
    expect_sound(chimney)
    @terrain = chimney.terrain
    @pipes = pipes
  }

  for spot, worm in world.colony.worms {
    expect not chimney.terrain.is_rock(spot)
    expect spot.neighbors().any(near => near.y <= spot.y and chimney.terrain.is_rock(near))
    if not @worms.has(worm.id) {
      reading = world.water.reading(spot)
      expect reading.heat <= 40 and reading.sulfide >= 30 and reading.oxygen >= 50
      @worms[worm.id] = spot
    }

    expect @worms[worm.id] == spot
  }
}

// A worm that keeps its rock in good water, with no crab near, lives on and grows.
fn expect_fair_fates(before: Colony, world: World) {
  chimney = world.chimney
  for spot, was in before.worms {
    is_safe = chimney.terrain.is_foothold(spot)
      and not chimney.vents.has_mouth(spot)
      and world.water.reading(spot).verdict() is :tolerable
      and not world.crabs.any(crab => crab.spot.is_within(2, spot))
    if is_safe {
      expect world.colony.worms.get(spot)
        == Worm { id: was.id, health: min(was.health + 2, 200), growth: was.growth + 1 }
    }
  }
}

// Works out what killed each worm that's gone, from its place and the health that it had.
fn expect_deaths_counted(before: Colony, world: World) {
  var deaths = before.deaths
  for spot, was in before.worms {
    if world.colony.worms.get(spot)?.id == was.id { continue }
    reading = world.water.reading(spot)
    if not world.chimney.terrain.is_foothold(spot) or world.chimney.vents.has_mouth(spot) {
      deaths.rock += 1
    } else if reading.heat > 40 and was.health <= 5 {
      deaths.heat += 1
    } else if reading.oxygen < 50 and was.health <= 2 {
      deaths.no_oxygen += 1
    } else if reading.sulfide < 30 and was.health <= 1 {
      deaths.hunger += 1
    } else {
      deaths.crabs += 1
    }
  }

  expect world.colony.deaths == deaths
}

// A vent closes only if the player is told that it choked, or a fall merges it with another.
fn expect_no_vent_vanishes(before: [Vent], world: World, news: [News]) {
  open = world.chimney.vents.open
  for was in before {
    expect open.any(vent => vent.id == was.id)
      or news.has(:choked(was.name()))
      or (news.has(:toppled) and open.any(vent => was.pipe.has(vent.mouth)))
  }
}

// Plugs a vent or drills somewhere, and checks that it began a layer or else changed nothing.
fn meddle(edit world: World, edit rng: Rng) {
  before = world
  rocks = every_spot.filter(spot => spot.y > 1 and world.chimney.terrain.is_rock(spot))
  {
    if rng.chance(0.25) {
      world.plug((rng.choice(world.chimney.vents.open) else panic("one is open")).mouth)
    } else {
      _ = world.drill(rng.choice(rocks) else panic("there's a chimney"))
    }
  } catch _ {
    expect world.chimney == before.chimney and world.bits() == before.bits()
    return
  }

  expect_deaths_counted(before.colony, world)
  newest = before.chimney.layers.size
  expect world.chimney.layers[..newest] == before.chimney.layers[..]
  expect every_spot.any(spot => world.chimney.terrain.at(spot)?.layer == newest)
}

// Tries a drill in each part of a crack, on a copy of the world.
fn expect_mendable(world: World) {
  crack = world.chimney.crack else panic("it has just cracked")
  for aim in crack.neck {
    var trial = copy world
    _ = trial.drill(aim) catch :no_bit | :too_late { return }
    expect trial.step().has(:mended) and trial.chimney.crack is none
  }
}

// Returns all the game's news.
fn play_checked(seed: u32, ticks_per_move: Int) -> List<News> {
  var world = World.new(seed), rng = random.new(seed), watcher = Watcher {}, heard = List<News>()
  var worm_ticks = 0
  watcher.look(world)
  while not world.is_over() {
    colony = world.colony
    vents = world.chimney.vents.open
    news = world.step()
    watcher.look(world)
    worm_ticks += world.colony.worms.size
    expect world.worm_years() == worm_ticks / 240
    expect_fair_fates(colony, world)
    expect_deaths_counted(colony, world)
    expect_no_vent_vanishes(vents, world, news)
    if news.has(:cracked) { expect_mendable(world) }
    if not world.is_over() and rng.below(ticks_per_move) == 0 {
      meddle(edit world, edit rng)
      watcher.look(world)
    }

    heard.append(news)
  }

  heard
}

test "the rules hold through a game that's left alone" {
  set_time_limit(120s)
  news = play_checked(1, 1_000_000)
  expect news.has(:toppled) and news.has(:blew_open('A'))
}

test "the rules hold through a game of random moves" {
  set_time_limit(120s)
  news = play_checked(each(2, 3), each(15, 200))
  expect news.has(:crabs_came)
}
