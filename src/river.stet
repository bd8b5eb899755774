// What's in the river, and what a landing does to it.
import ./bounce { Height }
import ./grid { Spot, columns, rows }

// A stone shows its strength as one digit.
pub const max_strength = 9

pub type Strength = Int where 0 <= it <= max_strength

pub table Place | title: Str      | is_bank: Bool {
  home          | "the home bank" | true
  far_bank      | "the far bank"  | true
  alder         | "Alder Isle"    | false
  badger        | "Badger Holm"   | false
  coot          | "Coot Eyot"     | false
  dipper        | "Dipper Rock"   | false
  egret         | "Egret Key"     | false
}

// The way that a stone topples when it sinks, as seen on the map.
pub table Lean | dx: Int {
  left         | -1
  right        | 1
}

pub data Stone { strength: Strength, lean: Lean }

pub type Tile = water | land(Place) | stone(Stone) | sunken(Lean)

// Returns what a landing from this height leaves of the stone.
pub fn Stone.struck(self, height: Height) -> Tile {
  claim (result is :sunken(_)) == (height > @strength)
  claim if height <= @strength {
    result is :stone(worn) and worn.strength == @strength - height
  }

  strength = Strength.of(@strength - height) else return :sunken(@lean)
  :stone(Stone { ..self, strength })
}

pub type River { tiles: [[Tile; columns]; rows] }

// Returns a stretch of open water.
pub fn River.new() -> River { River { tiles: [[Tile.water; columns]; rows] } }

pub fn River.tile(self, spot: Spot) -> Tile { @tiles[spot.y][spot.x] }

pub fn River.put(edit self, spot: Spot, tile: Tile) { @tiles[spot.y][spot.x] = tile }

pub fn River.has_footing(self, spot: Spot) -> Bool { @tile(spot) is :land(_) | :stone(_) }

// Wears down or sinks the stone at this spot, if there is one.
pub fn River.strike(edit self, spot: Spot, height: Height) {
  if @tile(spot) is :stone(stone) { @put(spot, stone.struck(height)) }
}
