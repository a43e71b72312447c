// The instruments beside the scene.
import colors { ColorSupport }
import extra/term_ui as ui
import extra/tui { Run, Style }
import ./grid { Spot }
import ./habitat { Reading, max_heat, min_oxygen, min_sulfide }
import ./palette { Paint }
import ./survey { Survey, Turnover }
import ./terrain { Rock }
import ./vents { Vent, full_bore }
import ./widgets { line }
import ./world { World, max_bits }

pub const width = 23

const bore_bar_width = 10

pub fn beside_sea(world: World, cursor: Spot, support: ColorSupport) {
  ui.column(width: :fixed(width), children: () => {
    ui.column(() => probe(world, cursor, support))
    crack_warning(world, support)
    ui.column(() => vent_list(world, world, cursor, support))
  })
}

pub fn beside_survey(survey: Survey, cursor: Spot, support: ColorSupport) {
  ui.column(width: :fixed(width), children: () => {
    ui.column(() => probe(survey.shown(), cursor, support))
    crack_warning(survey.planned(), support)

    // The vents get the room that the outlook leaves.
    ui.column(height: :fill, () => vent_list(survey.shown(), survey.planned(), cursor, support))
    ui.column(() => outlook(survey))
  })
}

// This names a key, so it goes by the chimney that the key acts on.
fn crack_warning(planned: World, support: ColorSupport) {
  warning = if planned.chimney.crack is none { "" } else { "Cracking! Press c" }
  ui.label(warning, style: Style { ..inked(palette.hot_ink, support), bold: true })
}

fn heading(title: Str) { ui.label(title, style: Style { bold: true }) }

fn inked(ink: Paint, support: ColorSupport) -> Style { Style { color: ink.color(support) } }

// Always four rows, so that what's below doesn't jump as the cursor moves.
fn probe(world: World, cursor: Spot, support: ColorSupport) {
  if world.chimney.terrain.at(cursor) is some(rock) { return rock_probe(world, rock) }
  reading = world.water.reading(cursor)
  verdict = reading.verdict()
  ui.label("Water: {verdict.title}", style: Style {
    ..inked(palette.ink_of(verdict), support),
    bold: true,
  })

  gauges(reading, support)
}

fn gauges(reading: Reading, support: ColorSupport) {
  Reading { heat, sulfide, oxygen } = reading
  gauge("heat", "{heat}°C", "max {max_heat}", heat <= max_heat, support)
  gauge("sulfide", "{sulfide}µM", "min {min_sulfide}", sulfide >= min_sulfide, support)
  gauge("oxygen", "{oxygen}µM", "min {min_oxygen}", oxygen >= min_oxygen, support)
}

fn gauge(title: Str, amount: Str, limit: Str, is_met: Bool, support: ColorSupport) {
  line([
    Run { text: "{title.pad_end(7)}{amount.pad_start(7)} " },
    Run { text: "{limit} ", style: Style { dim: true } },
    Run {
      text: if is_met { "✓" } else { "✗" },
      style: inked(if is_met { palette.band_ink } else { palette.hot_ink }, support),
    },
  ])
}

fn rock_probe(world: World, rock: Rock) {
  ui.column(height: :fixed(4), () => {
    if rock.form is :basalt { return heading("Rock: basalt") }
    heading("Rock: layer {rock.layer + 1}")
    ui.label(palette.layer_name(rock.layer))
    ui.label(world.chimney.layers[rock.layer].cause.title())
  })
}

// The bits are those that the next move would have. On the sea, both of these are the game itself.
fn vent_list(shown: World, planned: World, cursor: Spot, support: ColorSupport) {
  vents = shown.chimney.vents
  bits = " ●".repeat(planned.bits()) + " ○".repeat(max_bits - planned.bits())
  ui.label("Drill bits{bits}")
  line([
    Run { text: "Supply {vents.supply}", style: Style { bold: true } },
    Run {
      text: if shown.supply_in(shown.year() + 1) is some(next) { ", next year {next}" } else { "" },
    },
  ])
  ui.label("vent flow  opening", style: Style { dim: true })
  aimed_at = shown.chimney.vent_near(cursor)
  ui.with_size(height: :auto, children: (_, rows) => {
    listed = vents_to_list(vents.open.size, rows, aimed_at)
    for index in listed { vent_row(vents.open[index], aimed_at == index, support) }

    // The others still ask for their rows, so the list grows when it can, and ends in … until then.
    for _ in listed.size..vents.open.size { ui.label("") }
  })
}

// Returns the positions of the newest vents that fit. If the one that's aimed at is older, it takes
// the place of the oldest of them.
fn vents_to_list(vents: Size, room: Size, aimed_at: Size?) -> List<Size> {
  require if aimed_at is some(index) { index < vents }

  claim result.size == min(vents, room)
  claim every i in 1..result.size { result[i - 1] < result[i] }
  claim if room > 0 and aimed_at is some(index) { result.has(index) }
  claim every i, index in result { index == vents - result.size + i or index == aimed_at }

  oldest = max(vents - room, 0)
  var listed = List.filled_by(vents - oldest, i => Size(oldest + i))
  if room > 0 and aimed_at is some(index) and index < oldest { listed[0] = index }
  prove if room > 0 and aimed_at is some(index) { listed[max(index - oldest, 0)] == index }
  listed
}

fn vent_row(vent: Vent, is_aimed_at: Bool, support: ColorSupport) {
  filled = (vent.bore * bore_bar_width).ceil_div(full_bore)
  line([
    Run {
      text: "{if is_aimed_at { "›" } else { " " }}{vent.name()}",
      style: Style { ..inked(palette.hot_ink, support), bold: true },
    },
    Run { text: "{vent.flow}".pad_start(7) + "  " },
    Run { text: "■".repeat(filled), style: inked(palette.hot_ink, support) },
    Run { text: "·".repeat(bore_bar_width - filled), style: Style { dim: true } },
  ])
}

// Nine rows, which leaves room for four vents on a screen of 24. It needs no color.
fn outlook(survey: Survey) {
  with_plan = survey.shown().census()
  with_no_move = survey.shown_with_no_move().census()
  counts_heading("Plan of", "with", "no")
  counts_heading(survey.moves().with_noun("move", "moves"), "plan", "move")
  counts_row("Worms alive", with_plan.alive, with_no_move.alive)
  counts_row("In good water", with_plan.in_good_water, with_no_move.in_good_water)
  counts_row("Free homes", with_plan.free_homes, with_no_move.free_homes)

  Turnover { settled, deaths } = survey.turnover()
  heading("With plan, {settled} settle")
  ui.label("Die of:    {toll("heat", deaths.heat, 12)}")
  ui.label("{toll("hunger", deaths.hunger, 9)}  {toll("no oxygen", deaths.no_oxygen, 12)}")
  ui.label("{toll("crabs", deaths.crabs, 9)}  {toll("rock", deaths.rock, 12)}")
}

fn counts_heading(title: Str, left: Str, right: Str) {
  line([
    Run { text: title.pad_end(13), style: Style { bold: true } },
    Run { text: left.pad_start(5) + right.pad_start(5), style: Style { dim: true } },
  ])
}

fn counts_row(title: Str, with_plan: Size, with_no_move: Size) {
  ui.label(title.pad_end(13) + "{with_plan}".pad_start(5) + "{with_no_move}".pad_start(5))
}

fn toll(cause: Str, worms: Int, columns: Size) -> Text {
  cause + "{worms}".pad_start(columns - cause.size)
}
