// Where a bounce goes, whatever is there to land on.
import ./grid { Spot }

pub const max_height = 4

pub type Height = Int where 1 <= it <= max_height

pub table Direction | dx: Int | dy: Int {
  up                | 0       | -1
  left              | -1      | 0
  down              | 0       | 1
  right             | 1       | 0
}

pub table Effort | lift: Int {
  lower          | -1
  same           | 0
  higher         | 1
}

// What one key asks for.
pub data Bounce { direction: Direction, effort: Effort }

pub data Landing { spot: Spot, height: Height }

pub fn all_bounces() -> List<Bounce> {
  Effort.all.flat_map(effort => Direction.all.map(direction => Bounce { direction, effort }))
}

// Returns none if the stick can't bounce that high or that low.
pub fn Effort.applied_to(self, height: Height) -> Height? { Height.of(height + @lift) }

// The height changes by at most one, and is the exact distance, in a straight line.
pub spec fn is_one_bounce(from: Landing, to: Landing) -> Bool {
  -1 <= to.height - from.height <= 1
    and (to.spot.x == from.spot.x or to.spot.y == from.spot.y)
    and (to.spot.x - from.spot.x).abs() + (to.spot.y - from.spot.y).abs() == to.height
}

// This spells the directions and efforts out, so that it also checks their tables.
pub spec fn is_as_asked(bounce: Bounce, from: Landing, to: Landing) -> Bool {
  goes_that_way = match bounce.direction {
    :up => to.spot.y < from.spot.y
    :left => to.spot.x < from.spot.x
    :down => to.spot.y > from.spot.y
    :right => to.spot.x > from.spot.x
  }

  goes_that_way and match bounce.effort {
    :lower => to.height < from.height
    :same => to.height == from.height
    :higher => to.height > from.height
  }
}

// Returns none if there's no such height, or if the bounce would leave the map.
pub fn Landing.next(self, bounce: Bounce) -> Landing? {
  claim if result is some(next) {
    is_one_bounce(self, next) and is_as_asked(bounce, self, next)
  }

  // No bounce is refused that the rules allow. Unlike the next claim, this reads neither table.
  claim every to: Landing {
    if is_one_bounce(self, to) and is_as_asked(bounce, self, to) { result == to }
  }

  spec wanted = @height + bounce.effort.lift
  claim (result is not none)
    == (1 <= wanted <= 4
      and 0 <= @spot.x + bounce.direction.dx * wanted < grid.columns
      and 0 <= @spot.y + bounce.direction.dy * wanted < grid.rows)

  height = try bounce.effort.applied_to(@height)
  spot = try @spot.shifted(bounce.direction.dx * height, bounce.direction.dy * height)
  Landing { spot, height }
}

// The edges of the map never leave her without a bounce.
claim every from: Landing {
  from.next(Bounce { direction: :left, effort: :same }) is not none
    or from.next(Bounce { direction: :right, effort: :same }) is not none
}
