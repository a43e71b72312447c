// A plan of moves, and what would come of it. The moves are made in a copy of the game, and the
// forecast is that copy played on, so no rule is written a second time here.
import ./calendar { ticks_per_month }
import ./chimney { Refusal, has_drilled, has_plugged }
import ./colony { Deaths }
import ./grid { Spot }
import ./vents { closes_only }
import ./world { World }

const last_month = 6

type Month = Int where 0 <= it <= last_month

// `stages` has the game as it is now, and then as each move leaves it. The forecasts have the game
// in each month. They're kept, since every frame needs them.
pub type Survey {
  pub readonly month: Month = 3,
  stages: List<World>,
  with_plan: List<World>,
  with_no_move: List<World>,
}
  // Neither forecast is ever out of date.
  claim @stages.size > 0
    and is_forecast_of(@stages[@stages.size - 1], @with_plan)
    and is_forecast_of(@stages[0], @with_no_move)

  // Planning leaves the game that the plan starts from as it was.
  claim every method { identical(@stages[0], (old @stages)[0]) }

// The first month is this world, and each of the six others is the one before it, played on.
spec fn is_forecast_of(start: World, months: [World]) -> Bool {
  months.size == 7
    and identical(months[0], start)
    and every month in 1..7 { identical(months[month], a_month_after(months[month - 1])) }
}

pub fn Survey.new(now: World) -> Survey {
  claim result.moves() == 0 and result.month == 3 and identical(result.now(), now)

  months = months_from(now)
  Survey { stages: [now], with_plan: months, with_no_move: months }
}

// Returns this world, and then what it has become after each month.
fn months_from(start: World) -> List<World> {
  claim is_forecast_of(start, result)

  var months: List<World> = [start]
  for month in 0..last_month { months.push(a_month_after(months[month])) }
  months
}

fn a_month_after(start: World) -> World {
  claim World.step.calls.size == 20
  claim start.is_over() or result.tick == min(start.tick + 20, 3600)

  var world = start
  for _ in 0..ticks_per_month { _ = world.step() }
  world
}

pub fn Survey.moves(self) -> Size { @stages.size - 1 }

// The game that the plan starts from.
pub fn Survey.now(self) -> read World { @stages[0] }

// The game at the present tick, as the plan leaves it.
pub fn Survey.planned(self) -> read World { @stages[@moves()] }

// The game in the month that's shown, if the plan is made.
pub fn Survey.shown(self) -> read World { @with_plan[@month] }

pub fn Survey.shown_with_no_move(self) -> read World { @with_no_move[@month] }

// What happens to the worms between now and the month that's shown.
pub data Turnover { settled: Int, deaths: Deaths }

// It counts from before the plan's moves, since a drill can kill.
pub fn Survey.turnover(self) -> Turnover {
  claim @now().colony.worms.size + result.settled - result.deaths.total()
    == @shown().colony.worms.size

  now = @now().colony
  then = @shown().colony
  Turnover { settled: then.settled - now.settled, deaths: then.deaths.since(now.deaths) }
}

// The month stops at the nearest and the furthest.
pub fn Survey.move_month(edit self, step: Int) { @month = (@month + step).clamp(0, last_month) }

// Returns the new vent's mouth.
pub fn Survey.drill(edit self, aim: Spot) -> Spot {
  claim if fails { identical(self, old self) }
  claim if succeeds {
    @stages.size == old @stages.size + 1 and @keeps_stages_of(old self)
  }

  claim if succeeds {
    has_drilled((old self).planned().chimney, @planned().chimney, result, (old self).planned().tick)
  }

  var world = copy @planned()
  mouth = world.drill(aim)
  @add_stage(world)
  mouth
}

// Plugs the vent that's nearest to `aim` in the month that's shown, wherever its mouth is now.
pub fn Survey.plug(edit self, aim: Spot) {
  claim if fails { identical(self, old self) }
  claim if succeeds {
    @stages.size == old @stages.size + 1 and @keeps_stages_of(old self)
  }

  spec shown = (old self).shown().chimney
  spec was = (old self).planned()
  claim succeeds
    == (shown.vent_near(aim) is not none and was.chimney.vents.open.size > 1 and not was.is_over())
  claim if succeeds and shown.vent_near(aim) is some(index) {
    any vent in was.chimney.vents.open {
      vent.id == shown.vents.open[index].id
        and has_plugged(was.chimney, @planned().chimney, vent.mouth, was.tick)
    }
  }

  claim if succeeds and shown.vent_near(aim) is some(index) {
    closes_only(shown.vents.open[index].id, was.chimney.vents.open, @planned().chimney.vents.open)
  }

  aimed_at = @shown().chimney.vent_near(aim) else fail Refusal.no_vent
  id = @shown().chimney.vents.open[aimed_at].id
  vent = @planned().chimney.vents.open.first_where(open => open.id == id)
    else panic("only a move opens a vent, so one in the forecast is open now")
  var world = copy @planned()
  world.plug(vent.mouth)
  @add_stage(world)
}

// Whether this plan begins with all of a shorter one.
spec fn Survey.keeps_stages_of(self, shorter: Survey) -> Bool {
  shorter.stages.size <= @stages.size
    and every i in 0..shorter.stages.size { identical(@stages[i], shorter.stages[i]) }
}

fn Survey.add_stage(edit self, take world: World) {
  @with_plan = months_from(world)
  @stages.push(world)
}

// An empty plan has no move to take back.
pub fn Survey.take_back(edit self) {
  claim @moves() == max((old self).moves() - 1, 0) and (old self).keeps_stages_of(self)

  if @moves() == 0 { return }
  @with_plan = months_from(@stages[@moves() - 1])
  _ = @stages.pop()
}
