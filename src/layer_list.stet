// The list beside the tower on the layers screen, which says what made each layer.
import colors { ColorSupport }
import extra/term_ui as ui
import extra/tui { Run, Style }
import ./calendar { year_of }
import ./chimney { Chimney, Layer }
import ./palette
import ./panel
import ./widgets

// The newest layer is at the top, as it is in the rock.
pub fn show(chimney: Chimney, selected: Size, support: ColorSupport) {
  ui.with_size(width: :fixed(panel.width), children: (_, rows) => {
    ui.label("Layers", style: Style { bold: true })
    shown = min(max(rows - 1, 0), chimney.layers.size)
    first = (selected - shown / 2).clamp(0, chimney.layers.size - shown)
    for index in reverse first..first + shown {
      row(index, chimney.layers[index], index == selected, support)
    }
  })
}

fn row(index: Size, layer: Layer, is_selected: Bool, support: ColorSupport) {
  year = if layer.cause is :nature { "" } else { "year {year_of(layer.tick)}".pad_end(8) }
  widgets.line([
    Run { text: if is_selected { "›" } else { " " } },
    Run { text: "██ ", style: Style { color: palette.of_layer(index).color(support) } },
    Run { text: "{year}{layer.cause.title()}", style: Style { bold: is_selected } },
  ])
}
