// The state of the interface, and what the player can do to it.
import ./chimney { has_drilled, has_plugged }
import ./grid { Spot, height, width }
import ./palette { layer_name }
import ./terrain { first_summit }
import ./world { World }

pub type Screen = help(came_from: Screen) | sea | layers(selected: Size)

pub data App {
  seed: u32,
  world: World,
  cursor: Spot,
  screen: Screen = :help(:sea),
  is_paused: Bool = false,
  is_fast: Bool = false,
  is_asking_to_quit: Bool = false,
  notice: Text = "",
}

pub fn App.new(seed: u32) -> App {
  App {
    seed,
    world: World.new(seed),
    cursor: Spot { x: first_summit.x - 5, y: first_summit.y - 3 },
  }
}

pub fn App.step(edit self) {
  if @world.step().last() is some(news) { @notice = news.message() }
  if @world.is_over() { @show_layers() }
}

// A game that's still going can't be thrown away by a stray key.
pub fn App.start_next_game(edit self) {
  claim (old @world).is_over() or identical(self, old self)

  if @world.is_over() { self = App { ..App.new(@seed +% 1), screen: :sea } }
}

// Time passes only while the player is watching the sea.
pub fn App.is_running(self) -> Bool {
  @screen is :sea and not @is_paused and not @is_asking_to_quit and not @world.is_over()
}

// Returns whether to quit now. If there's a game to lose, the first request only asks.
pub fn App.request_quit(edit self) -> Bool {
  claim result == (old @is_asking_to_quit or not @world.is_under_way())
  claim result or (@is_asking_to_quit and not @is_running())
  claim identical(self, App { ..old self, is_asking_to_quit: @is_asking_to_quit })

  if @is_asking_to_quit or not @world.is_under_way() { return true }
  @is_asking_to_quit = true
  false
}

pub fn App.show_layers(edit self) { @screen = :layers(@world.chimney.layers.size - 1) }

// The selection stops at the oldest and newest layers.
pub fn App.move_selection(edit self, step: Int) {
  if @screen is :layers(selected) {
    @screen = :layers((selected + step).clamp(0, @world.chimney.layers.size - 1))
  }
}

// The cursor stops at the world's edge.
pub fn App.move_cursor(edit self, right: Int, up: Int) {
  @cursor = Spot {
    x: (@cursor.x + right).clamp(0, width - 1),
    y: (@cursor.y + up).clamp(0, height - 1),
  }
}

// Jumps to the next open vent, or to the previous one if `step` is -1.
pub fn App.jump_to_vent(edit self, step: Int) {
  vents = @world.chimney.vents.open
  next = if @world.chimney.vent_near(@cursor) is some(index) { index + step } else { 0 }
  @cursor = vents[next.floor_mod(vents.size)].mouth
}

pub fn App.jump_to_crack(edit self) {
  claim @world.chimney.crack is none or @world.chimney.is_cracked_at(@cursor)

  if @world.chimney.crack is some(crack) { @cursor = crack.neck[0] }
}

pub fn App.drill(edit self) {
  claim identical(@world, old @world)
    or has_drilled(old @world.chimney, @world.chimney, @cursor, @world.tick)

  @cursor = @world.drill(@cursor) catch refusal {
    @notice = refusal.message
    return
  }

  @announce_layer()
}

pub fn App.plug(edit self) {
  claim identical(@world, old @world)
    or has_plugged(old @world.chimney, @world.chimney, @cursor, @world.tick)

  @world.plug(@cursor) catch refusal {
    @notice = refusal.message
    return
  }

  @announce_layer()
}

fn App.announce_layer(edit self) {
  layers = @world.chimney.layers
  newest = layers.size - 1
  @notice = "You {layers[newest].cause.title()}. New rock is now {layer_name(newest)}."
}
