// The rules, and a key to the map.
import extra/term_ui as ui
import extra/tui { Run, Style }
import ./palette

const rules = """
  Land on every island and on the far bank, and then get back to the home bank.

  A bounce is 1 to 4 high. It carries you exactly that many cells, and takes
  that much strength from the stone that you land on. If that's more than the
  stone shows, it sinks as you spring off, and is gone for the trip home.
  Higher bounces clear more mist. You can stop and wait only on a bank.

      one lower       the same       one higher
          w               t               i
        a s d           f g h           j k l     The arrows keep it the same.
  """

pub fn show() {
  ui.label("POGO ACROSS THE RIVER", style: palette.strong)
  for line in rules.lines() { ui.label(line) }

  ui.spacer()
  legend(" @2", palette.carrier, "you, and the strength that's left beneath you")
  legend(" ✉ ", palette.address, "a place that's waiting for its letter")
  legend(" 3 ", palette.stone, "a stone and its strength")
  legend("║║║", palette.log, "a log, which takes any bounce, and drifts a cell after you land")
  legend(" ¦ ", palette.current, "the current that logs follow")
  legend(" 3>", palette.stone, "a stone that logs will pass, and the way that it will topple")
  legend(" ↘ ", palette.eddy, "a sunken stone, which turns the current and is no footing")
  legend(" h ", palette.safe_key, "the key that lands there")
  legend(" l ", palette.sinking_key, "the same, but the stone will sink")
  legend(
    " d ",
    palette.hinted(palette.safe_key),
    "a hint, from H. If H finds no way home, U goes back to a turn with one",
  )
  ui.spacer()
}

fn legend(symbol: Str, style: Style, meaning: Str) {
  ui.styled_text([Run { text: symbol, style }, Run { text: "  {meaning}" }], wraps: false)
}
