import ./round { Round, Water }
import ./wander

fn hint_after(round: Round, moves: [Move], limit: Size = steps_per_search) -> Hint {
  var now = copy round.start, past = List<Frozen<Trip>>()
  for move in moves {
    past.push(Frozen.of(now))
    now.play(move)
  }

  find(now, past, [round.tested_route], 0, limit)
}

fn hint_on(number: u32, water: Water, keys: Str) -> Hint {
  hint_after(Round.new(number, water), wander.moves_of(keys))
}

test hint_on {
  3, :wild, "khhllsawt"             => :lost(5)
  3, :calm, "kllthdfhtsfdhg"        => :lost(13)
  1, :calm, "lllw"                  => :lost(3)
  1, :calm, "h"                     => :lost(0)
  1, :calm, "llldhhlafjfwidakkgadj" => :way_home(wander.moves_of("j"))
}

test "before the first turn, the count is at most par, however short the search" (
  number: u32,
  water: Water,
) {
  round = Round.new(number, water)
  expect hint_after(round, [], each(0, steps_per_search)) is :way_home(route)
    and route.size <= round.tested_route.size
}

test "a search that gives up isn't taken for a lost trip" {
  expect hint_after(Round.new(3, :wild), wander.moves_of("khhll"), 10) == :unsettled(0)
}

test "the turn to go back to is the latest with a hint" (
  number: u32,
  water: Water,
  choices: [u8; 20],
) {
  set_time_limit(120s)
  round = Round.new(number, water)
  var moves = copy round.tested_route[..choices[0] % round.tested_route.size]
  var now = wander.along(round, choices[..1])
  for choice in choices[1..] {
    move = wander.dry_move(now, choice) else break
    now.play(move)
    moves.push(move)
  }

  if now.status is not :won and hint_after(round, moves) is :lost(back_to) | :unsettled(back_to) {
    for turn in back_to..moves.size {
      expect (hint_after(round, moves[..turn]) is :way_home(_)) == (turn == back_to)
    }
  }
}

test "turns that are too hard to settle don't hide a later one that's easy" {
  round = Round.new(1, :calm)
  moves = wander.moves_of("llldhhlafjfwidakkgadjw")
  expect hint_after(round, moves[..5], 64) is :unsettled(_)
  expect hint_after(round, moves, 64) == :lost(21)
}

test "a thousand hard turns don't hide an easy one before or after them" {
  round = Round.new(1, :calm)
  nearly_home = wander.along(round, [u8(round.tested_route.size - 1)])
  easy_turns = each(2, 7, 500, 999)
  past = List.filled_by(
    1000,
    turn => Frozen.of(if turn < easy_turns { nearly_home } else { round.start }),
  )
  expect turn_to_go_back_to(past, [], 0, 64) == easy_turns - 1
  expect turn_to_go_back_to(past.reversed(), [], 0, 64) == 999
}
