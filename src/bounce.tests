fn at(x: grid.Column, y: grid.Row, height: Height) -> Landing {
  Landing { spot: Spot { x, y }, height }
}

test "the new height is the distance" {
  from = at(10, 8, 2)
  expect from.next(Bounce { direction: :right, effort: :higher }) == at(13, 8, 3)
  expect from.next(Bounce { direction: :left, effort: :same }) == at(8, 8, 2)
  expect from.next(Bounce { direction: :up, effort: :lower }) == at(10, 7, 1)
  expect from.next(Bounce { direction: :down, effort: :same }) == at(10, 10, 2)
}

test "heights run from 1 to 4" {
  direction = each(Direction.all)
  expect at(10, 8, 1).next(Bounce { direction, effort: :lower }) is none
  expect at(10, 8, 4).next(Bounce { direction, effort: :higher }) is none
}

test "a bounce off the map is refused, and not cut short" {
  expect at(2, 8, 3).next(Bounce { direction: :left, effort: :same }) is none
  expect at(2, 8, 3).next(Bounce { direction: :left, effort: :lower }) == at(0, 8, 2)
}

expect all_bounces().size == 12
