// The state of the interface, and what the player can do to it.
import ./chimney { has_drilled, has_plugged }
import ./grid { Spot, height, width }
import ./palette { layer_name }
import ./planner { Planner }
import ./survey { Survey }
import ./terrain { first_summit }
import ./world { World }

pub type Screen = help(came_from: Screen) | sea | survey(Planner) | layers(selected: Size)

// What's asked before a game that's under way is thrown away. The same key again says yes.
pub table Question | key: Char | action: Str {
  quit             | 'q'       | "quit"
  restart          | 'r'       | "start over"
}

// `notice` is the message for the sea's status line.
pub data App {
  seed: u32,
  world: World,
  cursor: Spot,
  screen: Screen = :help(:sea),
  is_paused: Bool = false,
  is_fast: Bool = false,
  question: Question? = none,
  notice: Text = "",
}

pub fn App.new(seed: u32) -> App {
  App {
    seed,
    world: World.new(seed),
    cursor: Spot { x: first_summit.x - 5, y: first_summit.y - 3 },
  }
}

pub fn App.step(edit self) {
  if @world.step().last() is some(news) { @notice = news.message() }
  if @world.is_over() { @show_layers() }
}

// A game that's still going can't be thrown away by a stray key.
pub fn App.start_next_game(edit self) {
  claim (old @world).is_over() or identical(self, old self)

  if @world.is_over() { self = App { ..App.new(@seed +% 1), screen: :sea } }
}

// Starts this vent field again, paused for the opening moves. If there's a game to lose, the first
// request only asks.
pub fn App.request_restart(edit self) {
  claim @seed == old @seed and not @is_running()
  claim if (old @world).is_under_way() and old @question != :restart {
    identical(self, App { ..old self, question: :restart })
  } else {
    identical(self, App { ..App.new(@seed), screen: :sea, is_paused: true, notice: @notice })
  }

  // The world is the one that was there, or the seed's own, with nothing of the earlier try.
  claim identical(@world, old @world) or identical(@world, World.new(@seed))

  if @world.is_under_way() and @question != :restart {
    @question = :restart
    return
  }

  self = App {
    ..App.new(@seed),
    screen: :sea,
    is_paused: true,
    notice: "Seed {@seed} again. Press space to start.",
  }
}

// Time passes only while the player is watching the sea.
pub fn App.is_running(self) -> Bool {
  @screen is :sea and not @is_paused and @question is none and not @world.is_over()
}

// The world that the next move would be made in, which has any moves that are planned.
pub fn App.planned(self) -> read World {
  if @screen is :survey(planner) { planner.survey.planned() } else { @world }
}

// The world that the scene and the instruments show.
pub fn App.shown(self) -> read World {
  if @screen is :survey(planner) { planner.survey.shown() } else { @world }
}

// Returns whether to quit now. If there's a game to lose, the first request only asks.
pub fn App.request_quit(edit self) -> Bool {
  claim result == (old @question == :quit or not @world.is_under_way())
  claim result or (@question == :quit and not @is_running())
  claim identical(self, App { ..old self, question: @question })

  if @question == :quit or not @world.is_under_way() { return true }
  @question = :quit
  false
}

// Opens the help, or goes back to the screen that it was opened from.
pub fn App.toggle_help(edit self) {
  @screen = match replace(edit @screen, :sea) {
    :help(came_from) => came_from
    other => :help(other)
  }
}

pub fn App.show_layers(edit self) { @screen = :layers(@world.chimney.layers.size - 1) }

// The selection stops at the oldest and newest layers.
pub fn App.move_selection(edit self, step: Int) {
  if @screen is :layers(selected) {
    @screen = :layers((selected + step).clamp(0, @world.chimney.layers.size - 1))
  }
}

// The cursor stops at the world's edge.
pub fn App.move_cursor(edit self, right: Int, up: Int) {
  @cursor = Spot {
    x: (@cursor.x + right).clamp(0, width - 1),
    y: (@cursor.y + up).clamp(0, height - 1),
  }
}

// Jumps to the next vent that's shown, or to the previous one if `step` is -1.
pub fn App.jump_to_vent(edit self, step: Int) {
  claim @shown().chimney.vents.has_mouth(@cursor)

  vents = @shown().chimney.vents.open
  next = if @shown().chimney.vent_near(@cursor) is some(index) { index + step } else { 0 }
  @cursor = vents[next.floor_mod(vents.size)].mouth
}

pub fn App.jump_to_crack(edit self) {
  claim @planned().chimney.crack is none or @planned().chimney.is_cracked_at(@cursor)

  if @planned().chimney.crack is some(crack) { @cursor = crack.neck[0] }
}

pub fn App.drill(edit self) {
  claim identical(@world, old @world)
    or has_drilled(old @world.chimney, @world.chimney, @cursor, @world.tick)

  @cursor = @world.drill(@cursor) catch refusal {
    @notice = refusal.message
    return
  }

  @announce_layer()
}

pub fn App.plug(edit self) {
  claim identical(@world, old @world)
    or has_plugged(old @world.chimney, @world.chimney, @cursor, @world.tick)

  @world.plug(@cursor) catch refusal {
    @notice = refusal.message
    return
  }

  @announce_layer()
}

pub fn App.open_survey(edit self) {
  claim identical(self, App { ..old self, screen: @screen })
  claim if @world.is_over() {
    identical(self, old self)
  } else {
    @screen is :survey(planner)
      and identical(planner.survey.planned(), @world)
      and not @is_running()
  }

  if not @world.is_over() { @screen = :survey(Planner { survey: Survey.new(@world) }) }
}

// Goes back to the sea. No time has passed, so the survey's copy is the game with those moves made.
pub fn App.make_plan(edit self) {
  claim identical(self, App { ..old self, world: @world, notice: @notice, screen: :sea })
  claim if old @screen is :survey(planner) and planner.survey.moves() > 0 {
    identical(@world, planner.survey.planned())
  } else {
    identical(@world, old @world)
  }

  if replace(edit @screen, :sea) is :survey(planner) and planner.survey.moves() > 0 {
    @world = copy planner.survey.planned()
    @announce_layer()
  }
}

fn App.announce_layer(edit self) {
  layers = @world.chimney.layers
  newest = layers.size - 1
  @notice = "You {layers[newest].cause.title()}. New rock is now {layer_name(newest)}."
}
