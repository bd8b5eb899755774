// What the screen shows, and what each key does.
import extra/term_ui as ui
import extra/tui
import ./app { App }
import ./bounce { Bounce, Direction }
import ./chart
import ./grid
import ./keypad
import ./palette
import ./portrait

const time_per_cell = 50ms
const pad_rows = 4

// The map and the pads, with a line each for the status, the news, advice and the other keys.
const screen_rows = grid.rows + pad_rows + 4

pub fn show(edit app: App) {
  ui.with_size((columns, rows) => {
    if columns < chart.width or rows < screen_rows {
      ui.text(
        "The river needs a terminal of {chart.width} by {screen_rows}. Enlarge it, or press q to quit."
      )
    } else {
      margins = ((columns - chart.width) / 2, (rows - screen_rows) / 2)
      ui.column(padding: margins, () => game(edit app))
    }
  })

  if ui.is_pressed(:char('q')) { ui.quit() }
}

fn game(edit app: App) {
  status_line(app)
  river_map(edit app)
  ui.label(news(app), style: palette.strong)
  ui.label(advice(app))
  ui.row(height: :fixed(pad_rows), () => {
    portrait.show(app.trip)
    ui.canvas((edit frame) => keypad.draw_pads(edit frame, app.trip))
  })

  ui.label("arrows same height  space wait  u undo  R retry  N next  q quit", style: palette.muted)
  move_keys(edit app)
  river_keys(edit app)
}

fn river_map(edit app: App) {
  if app.flight() is not none and ui.every("flight", time_per_cell) { app.fly_on() }

  ui.canvas(height: :fixed(grid.rows), (edit frame) => {
    if app.flight() is some((before, over)) {
      chart.draw_river(edit frame, before)
      chart.draw_flying_carrier(edit frame, over)
    } else {
      chart.draw_river(edit frame, app.trip)
      keypad.tag_chart(edit frame, app.trip)
      chart.draw_carrier(edit frame, app.trip)
    }
  })
}

fn status_line(app: App) {
  letters = app.trip.letters.size
  ui.row(gap: 3, () => {
    ui.label("POGO  {app.round.water.name} river {app.round.number}", style: palette.strong)
    ui.spacer()
    ui.label(if letters == 0 { "All delivered" } else { "Mail{" ✉".repeat(letters)}" })
    ui.label("Height {app.trip.carrier.height}")
    ui.label("Turn {app.turns()}, par {app.round.tested_route.size}")
  })
}

fn news(app: App) -> Text {
  if app.news is some(latest) {
    latest.report()
  } else {
    "Take a letter to every ✉, and get back to ⌂."
  }
}

fn advice(app: App) -> Text {
  match app.trip.status {
    :won => "{score(app)} Press Enter for the next river."
    :splashed => "Press u to undo that bounce, or R to start this river again."
    :underway if app.trip.is_stranded() => "There's only water in reach. Press u to undo."
    :underway if app.turns() == 0 => "Press a letter that's lit on the map to bounce there."
    :underway if app.trip.letters.is_empty() => "The bag is empty. Get home on what's left!"
    :underway => ""
  }
}

fn score(app: App) -> Text {
  over = app.turns() - app.round.tested_route.size
  against_par = if over < 0 {
    "{-over} under par"
  } else if over > 0 {
    "{over} over par"
  } else {
    "Right on par"
  }

  "{against_par}, with {app.undo_count.with_noun("undo", "undos")}."
}

table arrow(direction: Direction) -> tui.Key {
  :up    => :up
  :left  => :left
  :down  => :down
  :right => :right
}

fn move_keys(edit app: App) {
  for chosen in bounce.all_bounces() {
    if ui.is_pressed(:char(keypad.key_for(chosen))) { app.play(:bounce(chosen)) }
  }

  for direction in Direction.all {
    if ui.is_pressed(arrow(direction)) { app.play(:bounce(Bounce { direction, effort: :same })) }
  }

  if ui.is_pressed(:char(' ')) { app.play(:wait) }
}

// The keys that throw a trip away need Shift, since the letters around the pads get hit by mistake.
fn river_keys(edit app: App) {
  if ui.is_pressed(:char('u')) or ui.is_pressed(:backspace) { app.undo() }
  if ui.is_pressed(:char('R')) { app.restart() }
  if ui.is_pressed(:char('N')) { app.next_river() }
  if app.trip.status is :won and ui.is_pressed(:enter) { app.next_river() }
}
