import extra/tui { Frame }
import ./app { App }
import ./frames { marks_of, text_of }
import ./grid { every_spot }
import ./habitat { Verdict }

fn gauge_lines(reading: Reading) -> List<Text> {
  var session = ui.Session.new((width, 3))
  frame =
    session.render((edit provider) => with ui.View = edit provider { gauges(reading, :true_color) })
  frame.text().lines().map(row => "{row}")
}

fn panel_of(app: App) -> Frame {
  var session = ui.Session.new((width, 21))
  session.render((edit provider) => with ui.View = edit provider {
    beside_sea(app.world, app.cursor, :true_color)
  })
}

fn panel_lines(app: App) -> List<Text> { panel_of(app).text().lines().map(row => "{row}") }

// The list of vents in a panel at this frame's right edge, such as "›B 12, C 12".
pub fn listed_vents(frame: Frame) -> Text {
  marks_of(frame)
    .filter(row => row.any(mark => mark.glyph == '■'))
    .map(row => text_of(row[frame.columns - width..]).words().list().first_items(2).join(" "))
    .join(", ")
}

test "a gauge has its amount and its limit" {
  expect gauge_lines(Reading { heat: 350, sulfide: 1234, oxygen: 0 })
    == ["heat     350°C max 40 ✗", "sulfide 1234µM min 30 ✓", "oxygen     0µM min 50 ✗"]
}

fn ticks(heat: Size, sulfide: Size, oxygen: Size) -> Text {
  gauge_lines(Reading { heat, sulfide, oxygen }).map(row => "{row.last_bytes(3)}").join("")
}

test ticks {
  40, 30, 50 => "✓✓✓"
  41, 30, 50 => "✗✓✓"
  40, 29, 50 => "✓✗✓"
  40, 30, 49 => "✓✓✗"
  2, 99, 120 => "✓✓✓"
}

test "the probe shows the water at the cursor, with three ticks only where a worm can live" {
  var app = App.new(1)
  (verdict, title) = each(
    (Verdict.tolerable, "just right"),
    (Verdict.scalding, "too hot"),
    (Verdict.airless, "no oxygen"),
    (Verdict.barren, "no food"),
  )
  app.cursor = every_spot.last_where(spot => app.world.water.reading(spot).verdict() == verdict)
    else panic("the first plume has every kind of water")
  lines = panel_lines(app)
  expect lines[0] == "Water: {title}"
  expect lines[1..4] == gauge_lines(app.world.water.reading(app.cursor))[..]
  expect (lines.count(row => row.ends_with("✓")) == 3) == (verdict is :tolerable)
}

test "the panel lists every vent's flow, and they add up to the supply that it shows" {
  var app = App.new(1), most_vents = 0
  for _ in 0..7 {
    // Drilling whenever there's a bit keeps as many vents open as there can be.
    while app.world.bits() > 0 { _ = app.world.drill(Spot { x: 28, y: 3 }) }

    vents = app.world.chimney.vents.open
    listed = listed_vents(panel_of(app)).replace("›", "")
    expect listed == vents.map(vent => "{vent.name()} {vent.flow}").join(", ")
    next = app.world.supply_in(app.world.year() + 1) else panic("it isn't the last year")
    expect panel_lines(app).has("Supply {vents.sum(vent => vent.flow)}, next year {next}")
    most_vents = max(most_vents, vents.size)
    for _ in 0..120 { app.step() }
  }

  expect most_vents >= 8
}
