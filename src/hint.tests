import ./round { Round, Water }
import ./wander

// Calls `find` with less to go on than H gives it: only the whole tested route is known, and only
// turn 0 is safe, so every offer has to be searched for. The tests in play/ press H itself.
fn bare_find_after(round: Round, moves: [Move], limit: Size = steps_per_search) -> Hint {
  var now = copy round.start, past = List<Turn>()
  for move in moves {
    past.push(Turn { before: Frozen.of(now), move })
    now.play(move)
  }

  find(now, past, 0, Solver { known: [round.tested_route], limit })
}

fn bare_find_on(number: u32, water: Water, keys: Str) -> Hint {
  bare_find_after(Round.new(number, water), wander.moves_of(keys))
}

test bare_find_on {
  3, :wild, "khhllsawt"       => :lost(Offer { turn: 5, may_be_too_far: false })
  3, :calm, "kllthdfhtsfdhg"  => :lost(Offer { turn: 13, may_be_too_far: false })
  1, :calm, "lllw"            => :lost(Offer { turn: 3, may_be_too_far: false })
  1, :calm, "h"               => :lost(Offer { turn: 0, may_be_too_far: false })
  1, :calm, wander.nearly_won => :way_home(wander.moves_of("j"))
}

test "before the first turn, the count is at most par, however short the search" (
  number: u32,
  water: Water,
) {
  round = Round.new(number, water)
  expect bare_find_after(round, [], each(0, steps_per_search)) is :way_home(route)
    and route.size <= round.tested_route.size
}

test "a search that gives up isn't taken for a lost trip" {
  expect bare_find_after(Round.new(3, :wild), wander.moves_of("khhll"), 10)
    == :unsettled(Offer { turn: 0 })
}

test "the turn to go back to is the latest with a hint" (
  number: u32,
  water: Water,
  choices: [u8; 20],
) {
  set_time_limit(120s)
  round = Round.new(number, water)
  moves = wander.moves_along(round, choices)
  if round.start.is_won_by(moves) { return }
  if bare_find_after(round, moves).offer() is some(offer) {
    for turn in offer.turn..moves.size {
      expect (bare_find_after(round, moves[..turn]) is :way_home(_)) == (turn == offer.turn)
    }
  }
}

test "however few the steps, a later turn with a hint is warned of, and is never the last" (
  number: u32,
  water: Water,
  choices: [u8; 20],
) {
  set_time_limit(120s)
  round = Round.new(number, water)
  moves = wander.moves_along(round, choices)
  limit = each(300, 3000)
  if round.start.is_won_by(moves) { return }
  if bare_find_after(round, moves, limit).offer() is some(offer) {
    var then = copy round.start
    for turn, move in moves {
      // With no past, a hint that names no key doesn't go on to look for an offer.
      if turn >= offer.turn
          and find(then, [], 0, Solver { known: [round.tested_route], limit }) is :way_home(_) {
        expect turn == offer.turn or (offer.may_be_too_far and turn < moves.size - 1)
      } else {
        expect turn != offer.turn
      }

      then.play(move)
    }
  }
}

test "turns that are too hard to settle don't hide a later one that's easy" {
  round = Round.new(1, :calm)
  moves = wander.moves_of("{wander.nearly_won}w")
  expect bare_find_after(round, moves[..5], 64) is :unsettled(_)
  expect bare_find_after(round, moves, 64) == :lost(Offer { turn: 21 })
}

// For a made-up past. The search for an offer doesn't look at the moves.
fn turn_from(before: Trip) -> Turn { Turn { before: Frozen.of(before), move: :wait } }

test "a thousand hard turns don't hide an easy one before or after them" {
  round = Round.new(1, :calm)
  nearly_home = wander.along(round, [u8(round.tested_route.size - 1)])
  easy_turns = each(2, 7, 500, 999)
  past = List.filled_by(
    1000,
    turn => turn_from(if turn < easy_turns { nearly_home } else { round.start }),
  )
  expect find_offer(past, 0, Solver { known: [], limit: 64 }).turn == easy_turns - 1
  expect find_offer(past.reversed(), 0, Solver { known: [], limit: 64 }).turn == 999
}

// Returns the offer after three easy turns, then some lost ones, and then some hard ones.
fn offer_after(lost_turns: Size, hard_turns: Size) -> Offer {
  round = Round.new(1, :calm)
  nearly_home = wander.along(round, [u8(round.tested_route.size - 1)])
  splashed = round.start.after(wander.moves_of("h")[0]) else panic("h is allowed")
  past = List.filled(3, turn_from(nearly_home))
    + List.filled(lost_turns, turn_from(splashed))
    + List.filled(hard_turns, turn_from(round.start))
  find_offer(past, 0, Solver { known: [], limit: 64 })
}

test "there's no warning if each later turn was searched in full or ruled out" {
  expect offer_after(0, each(0..=12)) == Offer { turn: 2 }
  expect offer_after(1, each(0, 13, 500)) == Offer { turn: 2 }
}

test "there's a warning if even one later turn was neither" {
  expect offer_after(0, each(13, 500)) == Offer { turn: 2, may_be_too_far: true }
}

test "the safe turn is offered with no warning if only the turn just before comes after it" {
  expect bare_find_after(Round.new(3, :wild), wander.moves_of("kh"), 10)
    == :unsettled(Offer { turn: 0 })
}
