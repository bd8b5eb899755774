// Draws the river from above.
import extra/tui { Frame, Run }
import ./grid { Spot }
import ./palette
import ./river { Lean, Place, River, Stone }
import ./trip { Mist, Trip }

// A cell is three characters wide, which makes it nearly square.
const cell_width = 3

pub const width = grid.columns * cell_width

pub fn draw_river(edit frame: Frame, trip: Trip, mist: Mist) {
  for spot in grid.all_spots() { put(edit frame, spot, cell_at(trip, mist, spot)) }
}

pub fn draw_carrier(edit frame: Frame, trip: Trip) {
  put(edit frame, trip.carrier.spot, carrier_cell(trip))
}

pub fn draw_flying_carrier(edit frame: Frame, over: Spot) {
  put(edit frame, over, Run { text: " @ ", style: palette.carrier })
}

// Puts one character at the left of a cell, unless it would cover a stone's lean there.
pub fn tag(edit frame: Frame, trip: Trip, spot: Spot, mark: Run) {
  inset = if shown_lean(trip.river, spot) is some(:left) { cell_width - 1 } else { 0 }
  frame.put(spot.x * cell_width + inset, spot.y, mark.text, mark.style)
}

fn put(edit frame: Frame, spot: Spot, cell: Run) {
  frame.put(spot.x * cell_width, spot.y, cell.text, cell.style)
}

// A standing stone shows its lean only where it would turn something. That includes the bed that a
// current has left, since sinking it there would still turn the logs that are on their way.
fn shown_lean(water: River, spot: Spot) -> Lean? {
  if water.tile(spot) is :stone(stone) and water.is_in_way_of_logs(spot) {
    stone.lean
  } else {
    none
  }
}

// What's beneath her still shows, since she may need it again.
fn carrier_cell(trip: Trip) -> Run {
  claim if trip.status is not :splashed { is_true_of(result.text, trip.river, trip.carrier.spot) }

  if trip.status is :splashed { return Run { text: `\@/`, style: palette.splash } }

  spot = trip.carrier.spot
  rim = if trip.river.logs.has(spot) { '║' } else { ' ' }
  text = match trip.river.tile(spot) {
    :stone(stone) => match shown_lean(trip.river, spot) {
      none => " @{stone.strength}"
      some(:left) => "<@{stone.strength}"
      some(:right) => "@{stone.strength}>"
    }
    :sunken(lean) => "{rim}@{eddy(lean)}"
    :water | :land(_) => "{rim}@{rim}"
  }

  Run { text, style: palette.carrier }
}

spec fn is_true_of(symbol: Str, water: River, spot: Spot) -> Bool {
  shows_any_log = symbol.starts_with("║") == water.logs.has(spot)
  would_turn_logs = water.is_in_way_of_logs(spot)
  match water.tile(spot) {
    // A stone shows its strength, and its lean if it would turn a current or a log.
    :stone(stone) => symbol.contains("{stone.strength}")
      and symbol.starts_with("<") == (stone.lean is :left and would_turn_logs)
      and symbol.ends_with(">") == (stone.lean is :right and would_turn_logs)
    // Where only a log would save her, one is drawn exactly if it's there.
    :water => shows_any_log
    :sunken(:left) => shows_any_log and symbol.contains("↙")
    :sunken(:right) => shows_any_log and symbol.contains("↘")
    :land(_) => true
  }
}

fn cell_at(trip: Trip, mist: Mist, spot: Spot) -> Run {
  spec tile = trip.river.tile(spot)

  claim if trip.has_seen(spot, mist) { is_true_of(result.text, trip.river, spot) }

  // The mist gives away nothing that's in the water.
  claim if not trip.has_seen(spot, mist) and tile is not :land(_) {
    result.text == "░░░" and result.style == palette.mist
  }

  // The signs of the places that she's heading for show, in the mist or out of it.
  claim if tile is :land(place) and has_sign(place, spot) {
    match place {
      :home => if trip.letters.is_empty() { result.text == " ⌂ " }
      else => (result.text == " ✉ ") == trip.letters.has(place)
    }
  }

  if trip.has_seen(spot, mist) { clear_cell(trip, spot) } else { misty_cell(trip, spot) }
}

// She knows where her letters go and where home is, however thick the mist.
fn misty_cell(trip: Trip, spot: Spot) -> Run {
  if trip.river.tile(spot) is :land(place) and is_goal(trip, place) and has_sign(place, spot) {
    return Run { text: " {sign(trip, place)} ", style: palette.lantern }
  }

  Run { text: "░░░", style: palette.mist }
}

fn clear_cell(trip: Trip, spot: Spot) -> Run {
  has_log = trip.river.logs.has(spot)
  match trip.river.tile(spot) {
    :land(place) => land_cell(trip, spot, place)
    :stone(stone) => stone_cell(stone, shown_lean(trip.river, spot), has_log)
    :sunken(lean) if has_log => Run { text: "║{eddy(lean)}║", style: palette.log }
    :sunken(lean) => Run {
      text: " {eddy(lean)} ",
      style: if trip.river.is_in_way_of_logs(spot) { palette.eddy } else { palette.still_eddy },
    }
    :water if has_log => Run { text: "║║║", style: palette.log }
    // Unlike a stone, water shows only a current, where logs will keep coming. So she sees it move
    // as soon as it's turned, and the last logs in its old bed drift over plain water.
    :water if trip.river.is_in_current(spot) => Run { text: " ¦ ", style: palette.current }
    :water => Run { text: if is_speckled(spot) { " ~ " } else { "   " }, style: palette.water }
  }
}

fn stone_cell(stone: Stone, lean: Lean?, has_log: Bool) -> Run {
  rim = if has_log { '║' } else { ' ' }
  left = if lean is some(:left) { '<' } else { rim }
  right = if lean is some(:right) { '>' } else { rim }
  Run { text: "{left}{stone.strength}{right}", style: palette.stone }
}

fn land_cell(trip: Trip, spot: Spot, place: Place) -> Run {
  symbol = if has_sign(place, spot) {
    sign(trip, place)
  } else if is_speckled(spot) {
    '"'
  } else {
    '.'
  }

  Run {
    text: " {symbol} ",
    style: if is_goal(trip, place) { palette.address } else { palette.grass },
  }
}

fn is_goal(trip: Trip, place: Place) -> Bool {
  if place is :home { trip.letters.is_empty() } else { trip.letters.has(place) }
}

// Any cell of a bank will do, but a sign on each would be clutter.
fn has_sign(place: Place, spot: Spot) -> Bool {
  not place.is_bank or (spot.y % 3 == 1 and (spot.x == 0 or spot.x == grid.columns - 1))
}

fn sign(trip: Trip, place: Place) -> Char {
  if place is :home { '⌂' } else if trip.letters.has(place) { '✉' } else { '✓' }
}

table eddy(lean: Lean) -> Char {
  :left  => '↙'
  :right => '↘'
}

// Scatters ripples and tufts of grass.
fn is_speckled(spot: Spot) -> Bool { (spot.x * spot.x + spot.x * spot.y + 3 * spot.y) % 7 == 0 }
