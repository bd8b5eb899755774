// The helpers for this folder's tests, which press keys and read the screen as a player would.
import extra/term_ui as ui
import extra/tui
import ../app { App }
import ../bounce
import ../game { Game }
import ../glyphs { Glyphs }
import ../grid { Spot }
import ../keypad
import ../palette
import ../round { Round, Water }
import ../trip { Mist }
import ../view { time_per_cell }

// The rows of a screen that's 24 high.
pub const status_row = 0
pub const map_top = status_row + 1
pub const news_row = map_top + grid.rows
pub const advice_row = news_row + 1
pub const keys_row = 23

// The game on a screen with no terminal.
pub data Player { app: App, session: ui.Session }

pub fn Player.new(number: u32 = 1, water: Water = :calm, mist: Mist = :thin) -> Player {
  Player {
    app: App { game: Game.new(Round.new(number, water)), mist },
    session: ui.Session.new((80, 24)),
  }
}

// Returns the keys of this river's tested route.
pub fn Player.winning_keys(self) -> Text {
  @app.game.round.tested_route.map(move => "{keypad.key_for(move)}").join("")
}

// Returns the screen after these keys.
pub fn Player.press(edit self, keys: Str) -> Text {
  @session.send_keys(keys, uses_alt: view.screen_options.uses_alt)
  @screen()
}

// Returns the screen after this much time, with every timer given its turn.
pub fn Player.watch(edit self, time: Duration) -> Text {
  for _ in 0..time.ms() / time_per_cell.ms() {
    @session.advance(time_per_cell)
    _ = @screen()
  }

  @screen()
}

// The highest bounce is shown over three cells before she lands.
const longest_flight = 150ms

pub fn Player.let_her_land(edit self) { _ = @watch(longest_flight) }

pub fn Player.press_and_land(edit self, keys: Str) {
  _ = @press(keys)
  @let_her_land()
}

pub fn Player.frame(edit self) -> tui.Frame {
  @session.render((edit provider) => with ui.View = edit provider { view.show(edit @app) })
}

pub fn Player.screen(edit self) -> Text { @frame().text() }

// Returns one row of the screen, without its margins.
pub fn Player.line(edit self, row: Size) -> Text { @screen().lines()[row].trim() }

pub fn Player.advice_after(edit self, keys: Str) -> Text { @press(keys).lines()[advice_row].trim() }

// Returns the advice after these keys, in a fresh game.
pub fn advice_on(number: u32, water: Water, keys: Str) -> Text {
  var player = Player.new(number, water)
  player.advice_after(keys)
}

// The map has a margin of one column.
pub fn Player.map(edit self) -> Glyphs { Glyphs(@frame(), left: 1, top: map_top) }

pub fn Player.cell(edit self, x: grid.Column, y: grid.Row) -> Text { @map().text(Spot { x, y }) }

// Returns the map's rows, with their colors, once the last of these keys has landed.
pub fn Player.map_after(edit self, keys: Str) -> List<List<tui.Run>> {
  @press_and_land(keys)
  @frame().runs()[map_top..news_row]
}

// Presses H, and reads the key and the count off the screen.
pub fn Player.ask(edit self) -> (Text, Int)? {
  line = @advice_after("H")
  ["Hint:", "press", key, "You", "can", "be", "home", "in", number, noun] =
    line.words().list() else return none
  expect noun == if number == "1" { "turn." } else { "turns." }
  (if key == "space." { " " } else { key.trim_suffix(".") }, try number.to_int())
}

// Returns those on the map, and then those on the pads.
pub fn Player.letters_that_stand_out(edit self) -> List<Text> {
  runs = @frame().runs().flat_map(line => line.filter(run => run.style.reverse))
  runs.filter(run => run.text.size == 1).map(run => copy run.text)
}

pub fn Player.follow_hints_to_a_win(edit self, most_turns: Int) {
  var promised = most_turns
  while @app.game.trip.status is not :won {
    (key, count) = @ask() else panic("no key was named")
    expect 1 <= count <= promised
    promised = count - 1
    _ = @watch(150ms)
    @expect_true_map()
    expect @letters_that_stand_out() == if key == " " { [] } else { [key, key] }
    _ = @press(key)
  }
}

// Works out which key lands on a spot from the pads in README.md, and not from the game's tables.
fn key_that_reaches(from: bounce.Landing, spot: Spot) -> Char? {
  for (keys, lift) in [("wasd", -1), ("tfgh", 0), ("ijkl", 1)] {
    height = from.height + lift
    if height is not 1..=4 { continue }
    offsets = [(0, -height), (-height, 0), (0, height), (height, 0)]
    index = offsets.find((spot.x - from.spot.x, spot.y - from.spot.y)) else continue
    return Char(keys[index])
  }

  none
}

// Compares every cell on the screen with the trip.
pub fn Player.expect_true_map(edit self) {
  map = @map()
  now = @app.game.trip
  for spot in grid.all_spots() {
    (tile, has_log) = (now.river.tile(spot), now.river.logs.has(spot))
    text = map.text(spot)
    expect text.contains("@") == (spot == now.carrier.spot)
    if not now.has_seen(spot, @app.mist) {
      expect text == "░░░" or (tile is :land(_) and text is " ✉ " | " ⌂ ")
    } else {
      digits = text.chars.filter_map(symbol => symbol.to_digit(10)).map(digit => Int(digit))
      expect digits == if tile is :stone(stone) { [Int(stone.strength)] } else { [] }
      expect text.contains("║") == has_log or tile is :stone(_)
      expect text.chars.filter(symbol => symbol is '<' | '>' | '↙' | '↘') == match tile {
        :stone(stone) if now.river.is_in_way_of_logs(spot) => if stone.lean is :left {
          ['<']
        } else {
          ['>']
        }
        :sunken(:left) => ['↙']
        :sunken(:right) => ['↘']
        else => []
      }

      expect not text.contains("░")
    }

    can_land = now.status is :underway and (has_log or tile is :land(_) | :stone(_))
    lit = map.cell(spot).first_where(glyph => glyph.symbol is 'a'..='z')
    expect lit?.symbol == if can_land { key_that_reaches(now.carrier, spot) } else { none }
    if lit is some(key) {
      will_sink = tile is :stone(stone) and spot.steps_to(now.carrier.spot) > stone.strength
      is_hinted = @app.game.hinted_move() is some(move) and keypad.key_for(move) == key.symbol
      warning = if is_hinted { palette.hinted(palette.sinking_key) } else { palette.sinking_key }
      expect (key.style == warning) == will_sink and key.style.underline == will_sink
      expect key.style.reverse == is_hinted
      expect map.cell(spot)[if text.starts_with("<") { 2 } else { 0 }] == key
    }
  }
}
