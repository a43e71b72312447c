// The player's result, and the picture that's left in the terminal when they quit.
import colors { ColorSupport }
import extra/tui
import ./palette
import ./scene
import ./world { World }

// Leaving the chimney alone earns about 100, drilling at random 280, and looking ahead over 400.
table rank(worm_years: Size) -> Str {
  0..=129   => "A lonely smoker"
  130..=249 => "A few brave tufts"
  250..=339 => "A hardy thicket"
  340..=419 => "A rose garden"
  else      => "A red forest"
}

pub fn summary(world: World) -> Text {
  title = if world.is_over() { "{rank(world.worm_years())}" } else { "Left in year {world.year()}" }
  score = world.worm_years().with_noun("worm-year", "worm-years")
  "{title}: {score}, and {world.most_worms.with_noun("worm", "worms")} at the peak."
}

// Returns the lines to print.
pub fn portrait(world: World, seed: u32, support: ColorSupport) -> List<Text> {
  var lines = scene.whole_tower(world, support).runs().map(row => tui.format_runs(row, support))
  lines.push(summary(world))
  lines.push("To play this vent field again, add --seed {seed}.")
  lines
}

test rank {
  129 => "A lonely smoker"
  130 => "A few brave tufts"
  249 => "A few brave tufts"
  250 => "A hardy thicket"
  339 => "A hardy thicket"
  340 => "A rose garden"
  419 => "A rose garden"
  420 => "A red forest"
}

test "seed 5 scores its living worms, which are fewer than its peak in most years" {
  set_time_limit(120s)
  var world = World.new(5), lean_years = 0
  while not world.is_over() {
    _ = world.step()
    if world.tick % 240 == 0 and world.colony.worms.size < 17 { lean_years += 1 }
  }

  expect lean_years > 7
  expect summary(world) == "A lonely smoker: 118 worm-years, and 17 worms at the peak."
}

test "the portrait has each layer's color" {
  picture = portrait(World.new(7), 7, :true_color).join("\n")
  for color in [0, 1, 2].map(layer => palette.of_layer(layer).full) {
    expect picture.contains("38;2;{color.red};{color.green};{color.blue}")
  }
}

test "the portrait has the whole tower, the score and the seed" {
  lines = portrait(World.new(7), 7, :plain)
  expect lines.size == 13 and lines[2].contains("▟███▙")
  expect lines[11].starts_with("Left in year 1: 0 worm-years")
  expect lines[12] == "To play this vent field again, add --seed 7."
}
