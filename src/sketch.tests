// Small rivers for tests, drawn as text.
import ./bounce { Bounce }
import ./grid { Spot }
import ./river { River, Stone, Tile }
import ./trip { Move }

// Where a sketch begins.
pub const corner = Spot { x: 0, y: 0 }

// From a standing start, this goes two cells to the right.
pub const leap = Move.bounce(Bounce { direction: :right, effort: :higher })

fn tile_of(symbol: u8) -> Tile {
  match symbol {
    '.' => :water
    'H' => :land(:home)
    'F' => :land(:far_bank)
    'A' => :land(:alder)
    'B' => :land(:badger)
    '<' => :sunken(:left)
    '>' => :sunken(:right)
    '0'..='9' => :stone(Stone { strength: symbol - '0', lean: :right })
    else => panic("a sketch has no {Char(symbol)}")
  }
}

// The lines fill the top left corner, and the rest is water. A digit is a stone that leans right.
pub fn river_of(lines: [Str]) -> River {
  var sketched = River.new()
  for y, line in lines {
    for x, symbol in line.bytes { sketched.put(Spot { x, y }, tile_of(symbol)) }
  }

  sketched
}
