// What to tell a player who is stuck.
import ./search { Verdict }
import ./trip { Move, Trip }

// These keep an answer within two seconds. They count work and not time, so that the same keys
// always give the same hints.
const steps_per_search = 1_000_000

// Earlier turns share the steps of this many searches, which can halve 2,000 turns down to one.
const full_searches = 11

// Before those, the steps of one search are split this many ways.
const glances = 32

pub type Hint = way_home(List<Move>) | lost(Offer) | unsettled(Offer)

// The turn that U goes back to. It may be too far back if the steps ran out before a later turn was
// either ruled out or searched in full.
pub data Offer { turn: Size, may_be_too_far: Bool = false }

pub spec fn Hint.is_true_of(self, now: Trip) -> Bool {
  match self {
    :way_home(route) => not route.is_empty() and now.wins(route)
    :lost(_) => not now.can_be_won()
    :unsettled(_) => true
  }
}

// It names a key, with a count of at most this.
pub spec fn Hint.is_within(self, turns: Int) -> Bool {
  self is :way_home(route) and route.size <= turns
}

spec fn names_a_key(from: Trip, known: [List<Move>], limit: Size) -> Bool {
  assess(from, known, limit).0 is :winnable(_)
}

// The turn just before is offered if a hint there would name a key. Unless the offer warns her,
// each later turn is one where it wouldn't, or one by which the trip was lost.
spec fn Offer.wastes_no_turn(self, past: [Frozen<Trip>], known: [List<Move>], limit: Size) -> Bool {
  every later in @turn + 1..past.size {
    (@may_be_too_far and later < past.size - 1)
      or not names_a_key(past[later], known, limit)
      or any earlier in 0..later { not past[earlier].can_be_won() }
  }
}

// `past` has the trip as it was before each turn. The `known` routes are tried as well as a search.
// The caller knows of a win from `safe_turn`, so no earlier turn is offered.
pub fn find(
  now: Trip,
  past: [Frozen<Trip>],
  known: [List<Move>],
  safe_turn: Size,
  limit: Size = steps_per_search,
) -> Hint {
  require now.status is not :won

  claim result.is_true_of(now)
  claim if result is :lost(Offer { turn, .. }) | :unsettled(Offer { turn, .. }) {
    turn == safe_turn or (safe_turn < turn < past.size and past[turn].can_be_won())
  }

  claim if result is :lost(offer) | :unsettled(offer) { offer.wastes_no_turn(past, known, limit) }

  claim every route in known {
    if now.wins(route) { result.is_within(route.size) }
  }

  claim every move: Move {
    if now.wins([move]) { result.is_within(1) }
  }

  (verdict, _) = assess(now, known, limit)
  if verdict is :winnable(route) { return :way_home(route) }

  offer = Offer { turn: turn_to_go_back_to(past, known, safe_turn, limit) }
  if verdict is :lost { :lost(offer) } else { :unsettled(offer) }
}

// Returns a verdict with the shortest win that's known or found, and the steps that it took.
fn assess(from: Trip, known: [List<Move>], limit: Size) -> (Verdict, Int) {
  claim if result.0 is :winnable(best) { from.wins(best) }
  claim if result.0 is :lost { not from.can_be_won() }
  claim every route in known {
    if from.wins(route) { result.0 is :winnable(best) and best.size <= route.size }
  }

  claim every move: Move {
    if from.wins([move]) { result.0 is :winnable(best) and best.size == 1 }
  }

  if from.status is :splashed { return (:lost, 0) }
  for move in trip.all_moves {
    if from.is_won_by([move]) { return (:winnable([move]), 0) }
  }

  var steps = limit, verdict = search.settle(from, edit steps)
  for route in known {
    if verdict is :winnable(best) and best.size <= route.size { continue }
    if from.is_won_by(route) { verdict = :winnable(route) }
  }

  (verdict, limit - steps)
}

// A run of hard turns could use up all the steps, so it first glances for an easy one after them.
fn turn_to_go_back_to(
  past: [Frozen<Trip>],
  known: [List<Move>],
  safe_turn: Size,
  limit: Size,
) -> Size {
  claim result == safe_turn or (safe_turn < result < past.size and past[result].can_be_won())

  var glance = Lookback {
    known,
    limit: limit / glances,
    steps_left: limit,
    tries_later_first: true,
  }

  easy = glance.latest_winnable(past, safe_turn + 1) else safe_turn
  var study = Lookback { known, limit, steps_left: full_searches * limit, tries_later_first: false }
  study.latest_winnable(past, easy + 1) else easy
}

data Lookback {
  known: [List<Move>],
  limit: Size,
  steps_left: Int,
  // Which way it goes on from a turn that it can't settle.
  tries_later_first: Bool,
}

// Looks at the turns from `first` on. A lost trip stays lost, so a settled turn rules out half.
fn Lookback.latest_winnable(edit self, past: [Frozen<Trip>], first: Size) -> Size? {
  claim if result is some(turn) { first <= turn < past.size and past[turn].can_be_won() }

  if first >= past.size or @steps_left < @limit { return none }

  middle = (first + past.size) / 2
  (verdict, steps) = assess(past[middle], @known, @limit)
  @steps_left -= steps
  match verdict {
    :winnable(_) => @latest_winnable(past, middle + 1) else middle
    :lost => @latest_winnable(past[..middle], first)
    :unsettled if @tries_later_first =>
      @latest_winnable(past, middle + 1) else @latest_winnable(past[..middle], first)
    :unsettled => {
      earlier = @latest_winnable(past[..middle], first)
      @latest_winnable(past, middle + 1) else earlier
    }
  }
}
