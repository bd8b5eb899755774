// What to tell a player who is stuck.
import ./search { Verdict }
import ./trip { Move, Trip }

// These keep an answer within two seconds. They count work and not time, so that the same keys
// always give the same hints.
const steps_per_search = 1_000_000

// The turn just before gets a search of its own. Earlier turns share the steps of this many
// searches, which can halve 2,000 turns down to one.
const full_searches = 11

// Before those, the steps of one search are split this many ways.
const glances = 32

pub type Hint = way_home(List<Move>) | lost(Offer) | unsettled(Offer)

// The turn that U goes back to. It may be too far back if the steps ran out before a later turn was
// either ruled out or searched in full.
pub data Offer { turn: Size, may_be_too_far: Bool = false }

pub spec fn Hint.is_true_of(self, now: Trip) -> Bool {
  match self {
    :way_home(route) => not route.is_empty() and now.wins(route)
    :lost(_) => not now.can_be_won()
    :unsettled(_) => true
  }
}

// It names a key, with a count of at most this.
pub spec fn Hint.is_within(self, turns: Int) -> Bool {
  self is :way_home(route) and route.size <= turns
}

// Whether a hint from here would name a key.
fn names_a_key(from: Trip, known: [List<Move>], limit: Size) -> Bool {
  assess(from, known, limit).0 is :winnable(_)
}

// Whether the trip was already lost before this turn.
spec fn is_ruled_out(turn: Int, past: [Frozen<Trip>]) -> Bool {
  any earlier in 0..min(turn, past.size) { not past[earlier].can_be_won() }
}

// `past` has the trip as it was before each turn. The `known` routes are tried as well as a search.
// The caller knows of a win from `safe_turn`, so no earlier turn is offered.
pub fn find(
  now: Trip,
  past: [Frozen<Trip>],
  known: [List<Move>],
  safe_turn: Size,
  limit: Size = steps_per_search,
) -> Hint {
  require now.status is not :won

  claim result.is_true_of(now)
  claim if result is :lost(Offer { turn, .. }) | :unsettled(Offer { turn, .. }) {
    turn == safe_turn or (safe_turn < turn < past.size and past[turn].can_be_won())
  }

  // U never skips the turn just before if a hint there would name a key. If it skips any other such
  // turn, she's warned.
  claim if result is :lost(offer) | :unsettled(offer) {
    every later in offer.turn + 1..past.size {
      if names_a_key(past[later], known, limit) {
        later < past.size - 1 and (offer.may_be_too_far or is_ruled_out(later, past))
      }
    }
  }

  claim every route in known {
    if now.wins(route) { result.is_within(route.size) }
  }

  claim every move: Move {
    if now.wins([move]) { result.is_within(1) }
  }

  (verdict, _) = assess(now, known, limit)
  if verdict is :winnable(route) { return :way_home(route) }

  offer = find_offer(past, known, safe_turn, limit)
  if verdict is :lost { :lost(offer) } else { :unsettled(offer) }
}

// Returns a verdict with the shortest win that's known or found, and the steps that it took.
fn assess(from: Trip, known: [List<Move>], limit: Size) -> (Verdict, Int) {
  claim if result.0 is :winnable(best) { from.wins(best) }
  claim if result.0 is :lost { not from.can_be_won() }
  claim every route in known {
    if from.wins(route) { result.0 is :winnable(best) and best.size <= route.size }
  }

  claim every move: Move {
    if from.wins([move]) { result.0 is :winnable(best) and best.size == 1 }
  }

  if from.status is :splashed { return (:lost, 0) }
  for move in trip.all_moves {
    if from.is_won_by([move]) { return (:winnable([move]), 0) }
  }

  var steps = limit, verdict = search.settle(from, edit steps)
  for route in known {
    if verdict is :winnable(best) and best.size <= route.size { continue }
    if from.is_won_by(route) { verdict = :winnable(route) }
  }

  (verdict, limit - steps)
}

// A run of hard turns could use up all the steps, so it first glances for an easy one after them.
fn find_offer(past: [Frozen<Trip>], known: [List<Move>], safe_turn: Size, limit: Size) -> Offer {
  claim result.turn == safe_turn
    or (safe_turn < result.turn < past.size and past[result.turn].can_be_won())
  claim every later in result.turn + 1..past.size {
    if names_a_key(past[later], known, limit) {
      later < past.size - 1 and (result.may_be_too_far or is_ruled_out(later, past))
    }
  }

  previous = past.size - 1
  if previous <= safe_turn { return Offer { turn: safe_turn } }
  if names_a_key(past[previous], known, limit) { return Offer { turn: previous } }

  var glance = Lookback {
    known,
    limit: limit / glances,
    steps_left: limit,
    tries_later_first: true,
    end: previous,
  }

  easy = glance.latest_winnable(past[..previous], safe_turn + 1) else safe_turn
  var study = Lookback {
    known,
    limit,
    steps_left: full_searches * limit,
    tries_later_first: false,
    end: glance.end,
  }

  turn = study.latest_winnable(past[..glance.end], easy + 1) else easy
  for later in turn + 1..study.end {
    if not study.too_hard.has(later) { return Offer { turn, may_be_too_far: true } }
  }

  Offer { turn }
}

data Lookback {
  known: [List<Move>],
  limit: Size,
  steps_left: Int,
  // Which way it goes on from a turn that it can't settle.
  tries_later_first: Bool,
  // The turns from this one on need no more searching.
  end: Size,
  // The turns that it searched and couldn't settle.
  too_hard: Set<Size> = Set(),
}

// Looks at the turns from `first` on. A lost trip stays lost, so a settled turn rules out half.
fn Lookback.latest_winnable(edit self, past: [Frozen<Trip>], first: Size) -> Size? {
  claim if result is some(turn) { first <= turn < past.size and past[turn].can_be_won() }
  claim @end == old @end or (@end < past.size and not past[@end].can_be_won())
  claim every turn in @too_hard {
    (old @too_hard).has(turn) or (turn < past.size and not names_a_key(past[turn], @known, @limit))
  }

  if first >= min(past.size, @end) or @steps_left < @limit { return none }

  middle = (first + past.size) / 2
  (verdict, steps) = assess(past[middle], @known, @limit)
  @steps_left -= steps
  match verdict {
    :winnable(_) => @latest_winnable(past, middle + 1) else middle
    :lost => {
      @end = middle
      @latest_winnable(past[..middle], first)
    }
    :unsettled => {
      @too_hard.add(middle)
      if @tries_later_first {
        @latest_winnable(past, middle + 1) else @latest_winnable(past[..middle], first)
      } else {
        earlier = @latest_winnable(past[..middle], first)
        @latest_winnable(past, middle + 1) else earlier
      }
    }
  }
}
