// What the screen shows, and what each key does.
import extra/term_ui as ui
import extra/tui
import ./app { App }
import ./bounce { Bounce, Direction }
import ./chart
import ./grid
import ./keypad
import ./palette

const pad_rows = 4

// The map and the pads, with a line each for the status, the news, a gap and the other keys.
const screen_rows = grid.rows + pad_rows + 4

pub fn show(edit app: App) {
  ui.with_size((columns, rows) => {
    if columns < chart.width or rows < screen_rows {
      ui.text(
        "The river needs a terminal of {chart.width} by {screen_rows}. Enlarge it, or press q to quit."
      )
    } else {
      margins = ((columns - chart.width) / 2, (rows - screen_rows) / 2)
      ui.column(padding: margins, () => game(edit app))
    }
  })

  if ui.is_pressed(:char('q')) { ui.quit() }
}

fn game(edit app: App) {
  status_line(app)
  ui.canvas(height: :fixed(grid.rows), (edit frame) => {
    chart.draw_river(edit frame, app.trip)
    keypad.tag_chart(edit frame, app.trip)
    chart.draw_carrier(edit frame, app.trip)
  })

  ui.label(news(app), style: palette.strong)
  ui.label("")
  ui.canvas(height: :fixed(pad_rows), (edit frame) => keypad.draw_pads(edit frame, app.trip))
  ui.label("arrows same height  space wait  q quit", style: palette.muted)
  move_keys(edit app)
}

fn status_line(app: App) {
  letters = app.trip.letters.size
  ui.row(gap: 3, () => {
    ui.label("POGO  {app.round.water.name} river {app.round.number}", style: palette.strong)
    ui.spacer()
    ui.label(if letters == 0 { "All delivered" } else { "Mail{" ✉".repeat(letters)}" })
    ui.label("Height {app.trip.carrier.height}")
    ui.label("Turn {app.turns()}, par {app.round.tested_route.size}")
  })
}

fn news(app: App) -> Text {
  latest = app.news
    else return "Take a letter to every ✉ and get back to ⌂. Press a key that's lit on the map."
  if latest is :delivers(_) and app.trip.letters.is_empty() {
    "{latest.report()} Now get home."
  } else {
    latest.report()
  }
}

table arrow(direction: Direction) -> tui.Key {
  :up    => :up
  :left  => :left
  :down  => :down
  :right => :right
}

fn move_keys(edit app: App) {
  for chosen in bounce.all_bounces() {
    if ui.is_pressed(:char(keypad.key_for(chosen))) { app.play(:bounce(chosen)) }
  }

  for direction in Direction.all {
    if ui.is_pressed(arrow(direction)) { app.play(:bounce(Bounce { direction, effort: :same })) }
  }

  if ui.is_pressed(:char(' ')) { app.play(:wait) }
}
