// Ways for a test to get into the middle of a trip.
import ./keypad
import ./outcome
import ./round { Round }
import ./trip { Move, Trip }

// On calm river 1, these keys deliver every letter, and leave her one bounce from home.
pub const nearly_won = "llldhhlafjfwidakkgadj"

// These win calm river 1 in 22 turns, which is 4 under par.
pub const quick_win = "{nearly_won}j"

// On calm river 3284, many of these turns are too hard to settle.
pub const long_trip = "tllhhlhhfffgswwjhffwftidksksiwglttwgkittggttasghhgfhjgwgklflddatgji"

pub fn moves_of(keys: Str) -> List<Move> {
  keys.chars.map(
    key => trip.all_moves.first_where(move => keypad.key_for(move) == key)
      else panic("{key} isn't a move")
  )
}

pub fn trip_after(round: Round, moves: [Move]) -> Trip {
  var now = copy round.start
  for move in moves { now.play(move) }
  now
}

// Picks one of the moves that keep her out of the water, if there are any.
pub fn dry_move(from: Trip, choice: u8) -> Move? {
  dry = trip.all_moves.filter(move => outcome.of(from, move) is not :refused(_) | :splashes)
  if dry.is_empty() { none } else { dry[choice % dry.size] }
}

// The first choice is how far she follows the tested route, and she strays by the rest.
pub fn moves_along(round: Round, choices: [u8]) -> List<Move> {
  var moves = copy round.tested_route[..choices[0] % round.tested_route.size]
  var now = trip_after(round, moves)
  for choice in choices[1..] {
    move = dry_move(now, choice) else break
    now.play(move)
    moves.push(move)
  }

  moves
}

// Returns the trip that those moves lead to.
pub fn along(round: Round, choices: [u8]) -> Trip { trip_after(round, moves_along(round, choices)) }
