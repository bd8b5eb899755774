// What's in the river, what a landing does to it, and how its logs drift.
import ./bounce { Height }
import ./grid { Spot, columns, rows }

// A stone shows its strength as one digit.
pub const max_strength = 9

pub type Strength = Int where 0 <= it <= max_strength

pub table Place | title: Str      | is_bank: Bool {
  home          | "the home bank" | true
  far_bank      | "the far bank"  | true
  alder         | "Alder Isle"    | false
  badger        | "Badger Holm"   | false
  coot          | "Coot Eyot"     | false
  dipper        | "Dipper Rock"   | false
  egret         | "Egret Key"     | false
}

// The way that a stone topples when it sinks, as seen on the map.
pub table Lean | dx: Int {
  left         | -1
  right        | 1
}

pub data Stone { strength: Strength, lean: Lean }

pub type Tile = water | land(Place) | stone(Stone) | sunken(Lean)

// Returns what a landing from this height leaves of the stone.
pub fn Stone.struck(self, height: Height) -> Tile {
  claim (result is :sunken(_)) == (height > @strength)
  claim if result is :sunken(toppled) { toppled == @lean }
  claim if height <= @strength {
    result is :stone(worn) and worn.strength == @strength - height and worn.lean == @lean
  }

  strength = Strength.of(@strength - height) else return :sunken(@lean)
  :stone(Stone { ..self, strength })
}

// A current brings a log of two cells in every five turns.
const log_length = 2
pub const log_period = 5

pub type Phase = Int where 0 <= it < log_period

// A current enters the map at the top of its column.
data Current { column: grid.Column, phase: Phase }

pub type River {
  tiles: [[Tile; columns]; rows],
  currents: List<Current> = [],
  // Each cell of a log drifts by itself, so a log bends where its current does.
  pub readonly logs: List<Spot> = [],
}

// Returns a stretch of open water.
pub fn River.new() -> River { River { tiles: [[Tile.water; columns]; rows] } }

pub fn River.tile(self, spot: Spot) -> Tile { @tiles[spot.y][spot.x] }

pub fn River.put(edit self, spot: Spot, tile: Tile) { @tiles[spot.y][spot.x] = tile }

pub fn River.add_current(edit self, column: grid.Column, phase: Phase) {
  @currents.push(Current { column, phase })
}

pub fn River.has_footing(self, spot: Spot) -> Bool {
  @tile(spot) is :land(_) | :stone(_) or @logs.has(spot)
}

// Wears down or sinks the stone at this spot, if there is one.
pub fn River.strike(edit self, spot: Spot, height: Height) {
  if @tile(spot) is :stone(stone) { @put(spot, stone.struck(height)) }
}

// A log goes one cell straight downstream, unless a sunken stone turns it aside, and never ashore.
pub spec fn River.carries(self, from: Spot, to: Spot) -> Bool {
  to.y == from.y + 1
    and @tile(to) is not :land(_)
    and to.x - from.x == match @tile(from) {
      :sunken(:left) => -1
      :sunken(:right) => 1
      else => 0
    }
}

// Returns where a log at this spot goes next, or none if it runs aground or leaves the map. Logs
// slip past a stone that's still standing.
pub fn River.downstream(self, spot: Spot) -> Spot? {
  claim every next: Spot { (result == next) == @carries(spot, next) }

  sideways = if @tile(spot) is :sunken(lean) { lean.dx } else { 0 }
  next = try spot.shifted(sideways, 1)
  if @tile(next) is :land(_) { none } else { next }
}

// The logs are exactly those of `before`, each carried one cell over the tiles as they lie now, and
// those that were due at the top. Each current is one turn further on.
pub spec fn River.has_drifted_once(self, before: River) -> Bool {
  (every spot: Spot {
    @logs.has(spot)
      == ((any log in before.logs { @carries(log, spot) })
        or (spot.y == 0
          and any current in before.currents { current.column == spot.x and current.phase < 2 }))
  })
    and @currents.size == before.currents.size
    and every index, current in before.currents {
      @currents[index].column == current.column
        and @currents[index].phase == (current.phase + 1) % 5
    }
}

// Moves every log on by one turn, and lets new ones in at the top.
pub fn River.drift(edit self) {
  claim @has_drifted_once(old self)
  claim every spot: Spot { @tile(spot) == (old self).tile(spot) }

  @logs = @logs.filter_map(log => @downstream(log))
  for edit current in @currents {
    if current.phase < log_length { @logs.push(Spot { x: current.column, y: 0 }) }
    current.phase = (current.phase + 1) % log_period
  }
}

pub spec fn River.is_log_due(self, spot: Spot, turns: Int) -> Bool {
  spot.y == 0
    and any current in @currents { current.column == spot.x and (current.phase + turns) % 5 < 2 }
}

pub proof fn logs_come_when_due(before: River, after: River) {
  require after.has_drifted_once(before)

  claim every spot in after.logs {
    before.is_log_due(spot, 0) or any log in before.logs { after.carries(log, spot) }
  }

  claim every spot: Spot {
    every turns in 0..5 {
      if after.is_log_due(spot, turns) { before.is_log_due(spot, (turns + 1) % 5) }
    }
  }
}

// Returns the logs that a drift will let in at the top, once this many turns have gone by.
pub fn River.logs_due(self, turns: Phase) -> List<Spot> {
  claim every spot: Spot { result.has(spot) == @is_log_due(spot, turns) }

  due = @currents.filter(current => (current.phase + turns) % log_period < log_length)
  due.map(current => Spot { x: current.column, y: 0 })
}

// Tests whether a current runs through this spot, as the stones lie now.
pub fn River.is_in_current(self, spot: Spot) -> Bool {
  @currents.any(current => @leads_to(Spot { x: current.column, y: 0 }, spot))
}

// Tests whether a log is here or will pass here, as the stones lie now. That's so in a current, and
// also in the bed that a current has just left, until its last logs have drifted by.
pub fn River.is_in_way_of_logs(self, spot: Spot) -> Bool {
  claim if @logs.has(spot) { result }

  @is_in_current(spot) or @logs.any(log => @leads_to(log, spot))
}

// Tests whether a log at `from` would pass `to`.
fn River.leads_to(self, from: Spot, to: Spot) -> Bool {
  claim if from == to { result }

  // A log goes at most one cell aside in each row. This spares the chart a walk for most cells.
  if (to.x - from.x).abs() > to.y - from.y { return false }

  from == to or (@downstream(from) is some(next) and @leads_to(next, to))
}
