// A set of the map's cells, kept as bits so that a search can move all the logs at once.
import ./grid { Spot, rows }

pub type Area { lines: [u32; rows] = [0; rows] }

pub fn Area.of(spots: [Spot]) -> Area {
  claim every spot: Spot { result.has(spot) == spots.has(spot) }

  var area = Area {}
  for spot in spots { area.add(spot) }
  area
}

pub fn Area.has(self, spot: Spot) -> Bool { ((@lines[spot.y] >> spot.x) & 1) == 1 }

pub fn Area.add(edit self, spot: Spot) {
  claim every other: Spot { @has(other) == (other == spot or (old self).has(other)) }

  @lines[spot.y] |= u32(1) << spot.x
}

pub fn Area.union(self, other: Area) -> Area {
  claim every spot: Spot { result.has(spot) == (@has(spot) or other.has(spot)) }

  var both = Area {}
  for y in 0..rows { both.lines[y] = @lines[y] | other.lines[y] }
  both
}

pub fn Area.within(self, other: Area) -> Area {
  claim every spot: Spot { result.has(spot) == (@has(spot) and other.has(spot)) }

  var inside = Area {}
  for y in 0..rows { inside.lines[y] = @lines[y] & other.lines[y] }
  inside
}

pub fn Area.without(self, other: Area) -> Area {
  claim every spot: Spot { result.has(spot) == (@has(spot) and not other.has(spot)) }

  var outside = Area {}
  for y in 0..rows { outside.lines[y] = @lines[y] & ~other.lines[y] }
  outside
}

const whole_line: u32 = (1 << grid.columns) - 1

// Moves every cell one row down and `dx` to the right. Those that leave the map are gone.
pub fn Area.lowered(self, dx: Int) -> Area {
  require -1 <= dx <= 1

  claim every spot: Spot {
    if spot.shifted(dx, 1) is some(below) { result.has(below) == @has(spot) }
  }

  var moved = Area {}
  for y in 1..rows {
    moved.lines[y] = ((@lines[y - 1] & whole_line) <<% (dx + 1) >> 1) & whole_line
  }

  moved
}

// Equal areas have equal fingerprints, and others seldom do.
pub fn Area.fingerprint(self) -> u64 {
  var mixed: u64 = 0
  for line in @lines { mixed = mix(mixed, line) }
  mixed
}

// Adds a number to a fingerprint.
pub fn mix(fingerprint: u64, number: u64) -> u64 { fingerprint *% 0x9e37_79b9_7f4a_7c15 +% number }
