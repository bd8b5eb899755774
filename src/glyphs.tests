// Reads a frame back a character at a time, for tests that look at colors or at single cells.
import colors { ColorSupport }
import extra/tui { Frame, Run, Style }
import ./grid { Spot }

pub data Glyph { symbol: Char = ' ', style: Style = Style {} }

pub type Glyphs { lines: List<List<Glyph>> }

// Leaves out this many columns at the left, and rows at the top.
pub fn Glyphs.new(frame: Frame, left: Size = 0, top: Size = 0) -> Glyphs {
  var lines = List<List<Glyph>>()
  for runs in frame.runs()[top..] {
    var line = List<Glyph>()
    for run in runs {
      for symbol in run.text.chars { line.push(Glyph { symbol, style: run.style }) }
    }

    line.grow_to(frame.columns, Glyph {})
    lines.push(line.split_off(left))
  }

  Glyphs { lines }
}

// Returns the three characters of one of the map's cells.
pub fn Glyphs.cell(self, spot: Spot) -> [Glyph] { @lines[spot.y][spot.x * 3..spot.x * 3 + 3] }

pub fn Glyphs.text(self, spot: Spot) -> Text { @cell(spot).map(glyph => "{glyph.symbol}").join("") }

// Returns what's left of a style on a terminal that has only these colors.
pub fn as_shown(style: Style, support: ColorSupport) -> Style {
  var pane = tui.Pane.new(2, 1, 0)
  _ = pane.push(tui.format_runs([Run { text: "x", style }], support))
  pane.frame(0).runs()[0][0].style
}

// Returns the color that's seen behind the text, which reverse video swaps with the text's own.
pub fn backdrop(style: Style) -> tui.Color {
  if style.reverse { style.color } else { style.background }
}
