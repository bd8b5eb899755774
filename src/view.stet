// What the screen shows, and what each key does.
import extra/term_ui as ui
import extra/tui
import ./app { App }
import ./bounce { Bounce, Direction }
import ./chart
import ./game { Game }
import ./grid
import ./help
import ./keypad
import ./palette
import ./portrait
import ./trip { Mist }
import ./wording

pub const time_per_cell = 50ms
pub const time_per_demo_turn = 700ms
const pad_rows = 4
const quit_question = "Abandon this trip? Press q again to quit."

// The map and the pads, with a line each for the status, the news, advice and the other keys.
const screen_rows = grid.rows + pad_rows + 4

pub fn show(edit app: App) {
  // No key changes the choice of mist.
  claim app.mist == old app.mist

  ui.with_size((columns, rows) => {
    if columns < chart.width or rows < screen_rows {
      cramped_screen(edit app)
    } else {
      margins = ((columns - chart.width) / 2, (rows - screen_rows) / 2)
      ui.column(height: :fill, padding: margins, () => match app.mode {
        :playing => play_screen(edit app)
        :reading_help => help_screen(edit app)
        :confirming_quit => quit_screen(edit app)
        :watching(_) => watch_screen(edit app)
      })
    }
  })

  if ui.is_pressed(:char('q')) and app.ask_to_quit() { ui.quit() }
}

fn cramped_screen(edit app: App) {
  if app.mode is :confirming_quit {
    ui.text(quit_question)
    way_back(edit app)
  } else {
    ui.text(
      "The river needs a terminal of {chart.width} by {screen_rows}. Enlarge it, or press q to quit."
    )
  }
}

fn play_screen(edit app: App) {
  board(edit app.game, app.mist, wording.advice(app.game))
  ui.label(
    "space wait  u undo  H hint  R retry  N next river  V route  ? help  q quit",
    style: palette.muted,
  )
  move_keys(edit app.game)
  river_keys(edit app.game)
  if ui.is_pressed(:char('H')) { app.game.ask_for_hint() }
  if ui.is_pressed(:char('U')) { app.game.go_back() }
  if ui.is_pressed(:char('?')) { app.mode = :reading_help }
  if ui.is_pressed(:char('V')) { app.mode = :watching(Game.new(app.game.round)) }
}

fn help_screen(edit app: App) {
  help.show()
  way_back(edit app)
}

fn quit_screen(edit app: App) {
  board(edit app.game, app.mist, quit_question)
  way_back(edit app)
}

fn watch_screen(edit app: App) {
  if edit app.mode is :watching(demo) {
    if ui.every("demo", time_per_demo_turn) { demo.follow_tested_route() }
    board(edit demo, app.mist, "You're watching the round trip that this river was built around.")
  }

  way_back(edit app)
}

fn way_back(edit app: App) {
  ui.label("Enter or Esc back to your trip   q quit", style: palette.muted)
  if ui.is_pressed(:enter) or is_escape_pressed() { app.mode = :playing }
}

// Keys that are typed during a hint arrive together, and Esc with the next one would count as Alt.
// With these options, they count as two keys.
pub const screen_options = ui.Options { uses_alt: false }

// Esc with [ or O could begin an arrow. When it doesn't, it arrives as Alt despite those options.
fn is_escape_pressed() -> Bool {
  ui.is_pressed(:escape)
    or ui.is_pressed(:char('['), mods: :alt)
    or ui.is_pressed(:char('O'), mods: :alt)
}

fn board(edit game: Game, mist: Mist, advice_line: Str) {
  status_line(game)
  river_map(edit game, mist)
  ui.label(wording.news(game), style: palette.strong)
  ui.label(advice_line)
  ui.row(height: :fixed(pad_rows), () => {
    portrait.show(game.trip)
    ui.canvas((edit frame) => keypad.draw_pads(edit frame, game.trip, game.hinted_move()))
  })
}

fn river_map(edit game: Game, mist: Mist) {
  if game.flight() is not none and ui.every("flight", time_per_cell) { game.fly_on() }

  ui.canvas(height: :fixed(grid.rows), (edit frame) => {
    if game.flight() is some((before, over)) {
      chart.draw_river(edit frame, before, mist)
      chart.draw_flying_carrier(edit frame, over)
    } else {
      chart.draw_river(edit frame, game.trip, mist)
      keypad.tag_chart(edit frame, game.trip, game.hinted_move())
      chart.draw_carrier(edit frame, game.trip)
    }
  })
}

fn status_line(game: Game) {
  letters = game.trip.letters.size
  ui.row(gap: 3, () => {
    ui.label("POGO  {game.round.water.name} river {game.round.number}", style: palette.strong)
    ui.spacer()
    ui.label(if letters == 0 { "All delivered" } else { "Mail{" ✉".repeat(letters)}" })
    ui.label("Height {game.trip.carrier.height}")
    ui.label("Turn {game.turns()}, par {game.round.tested_route.size}")
  })
}

table arrow(direction: Direction) -> tui.Key {
  :up    => :up
  :left  => :left
  :down  => :down
  :right => :right
}

fn move_keys(edit game: Game) {
  for move in trip.all_moves {
    if ui.is_pressed(:char(keypad.key_for(move))) { game.play(move) }
  }

  for direction in Direction.all {
    if ui.is_pressed(arrow(direction)) { game.play(:bounce(Bounce { direction, effort: :same })) }
  }
}

// The keys that throw a trip away need Shift, since the letters around the pads get hit by mistake.
fn river_keys(edit game: Game) {
  if ui.is_pressed(:char('u')) or ui.is_pressed(:backspace) { game.undo() }
  if ui.is_pressed(:char('R')) { game.restart() }
  if ui.is_pressed(:char('N')) { game.next_river() }
  if game.trip.status is :won and ui.is_pressed(:enter) { game.next_river() }
}
