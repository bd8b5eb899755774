// What to tell a player who is stuck.
import ./search { Verdict }
import ./trip { Move, Trip }

// These keep an answer within two seconds. They count work and not time, so that the same keys
// always give the same hints.
const steps_per_search = 1_000_000

// The turn just before gets a search of its own. Earlier turns share the steps of this many
// searches, which can halve 2,000 turns down to one.
const full_searches = 11

// Before those, the steps of one search are split this many ways.
const glances = 32

pub type Hint = way_home(List<Move>) | lost(Offer) | unsettled(Offer)

// The turn that U goes back to. It may be too far back if the steps ran out before a later turn was
// either ruled out or searched in full.
pub data Offer { turn: Size, may_be_too_far: Bool = false }

pub spec fn Hint.is_true_of(self, now: Trip) -> Bool {
  match self {
    :way_home(route) => not route.is_empty() and now.wins(route)
    :lost(_) => not now.can_be_won()
    :unsettled(_) => true
  }
}

// It names a key, with a count of at most this.
pub spec fn Hint.is_within(self, turns: Int) -> Bool {
  self is :way_home(route) and route.size <= turns
}

// Looks for a win by trying the routes that it knows, and by a search of at most `limit` steps.
pub data Solver { known: [List<Move>], limit: Size = steps_per_search }

data Assessment { verdict: Verdict, steps_taken: Int = 0 }

// The verdict has the shortest win that's known or found.
fn Solver.assess(self, from: Trip) -> Assessment {
  claim if result.verdict is :winnable(best) { from.wins(best) }
  claim if result.verdict is :lost { not from.can_be_won() }
  claim every route in @known {
    if from.wins(route) {
      result.verdict is :winnable(best) and best.size <= route.size
    }
  }

  claim every move: Move {
    if from.wins([move]) { result.verdict is :winnable(best) and best.size == 1 }
  }

  if from.status is :splashed { return Assessment { verdict: :lost } }
  for move in trip.all_moves {
    if from.is_won_by([move]) { return Assessment { verdict: :winnable([move]) } }
  }

  var steps_left = @limit, verdict = search.settle(from, edit steps_left)
  for route in @known {
    if verdict is :winnable(best) and best.size <= route.size { continue }
    if from.is_won_by(route) { verdict = :winnable(route) }
  }

  Assessment { verdict, steps_taken: @limit - steps_left }
}

// Whether a hint from here would name a key.
fn Solver.names_a_key(self, from: Trip) -> Bool { @assess(from).verdict is :winnable(_) }

// Whether the trip was already lost before this turn.
spec fn is_ruled_out(turn: Int, past: [Frozen<Trip>]) -> Bool {
  any earlier in 0..min(turn, past.size) { not past[earlier].can_be_won() }
}

// `past` has the trip as it was before each turn. The caller knows of a win from `safe_turn`, so no
// earlier turn is offered.
pub fn find(now: Trip, past: [Frozen<Trip>], safe_turn: Size, solver: Solver) -> Hint {
  require now.status is not :won

  claim result.is_true_of(now)
  claim if result is :lost(Offer { turn, .. }) | :unsettled(Offer { turn, .. }) {
    turn == safe_turn or (safe_turn < turn < past.size and past[turn].can_be_won())
  }

  // U never skips the turn just before if a hint there would name a key. If it skips any other such
  // turn, she's warned.
  claim if result is :lost(offer) | :unsettled(offer) {
    every later in offer.turn + 1..past.size {
      if solver.names_a_key(past[later]) {
        later < past.size - 1 and (offer.may_be_too_far or is_ruled_out(later, past))
      }
    }
  }

  claim every route in solver.known {
    if now.wins(route) { result.is_within(route.size) }
  }

  claim every move: Move {
    if now.wins([move]) { result.is_within(1) }
  }

  verdict = solver.assess(now).verdict
  if verdict is :winnable(route) { return :way_home(route) }

  offer = find_offer(past, safe_turn, solver)
  if verdict is :lost { :lost(offer) } else { :unsettled(offer) }
}

// A run of hard turns could use up all the steps, so it first glances for an easy one after them.
fn find_offer(past: [Frozen<Trip>], safe_turn: Size, solver: Solver) -> Offer {
  claim result.turn == safe_turn
    or (safe_turn < result.turn < past.size and past[result.turn].can_be_won())
  claim every later in result.turn + 1..past.size {
    if solver.names_a_key(past[later]) {
      later < past.size - 1 and (result.may_be_too_far or is_ruled_out(later, past))
    }
  }

  previous = past.size - 1
  if previous <= safe_turn { return Offer { turn: safe_turn } }
  if solver.names_a_key(past[previous]) { return Offer { turn: previous } }

  var glance = Lookback {
    solver: Solver { ..solver, limit: solver.limit / glances },
    steps_left: solver.limit,
    tries_later_first: true,
    end: previous,
  }

  easy = glance.latest_winnable(past[..previous], safe_turn + 1) else safe_turn
  var study = Lookback {
    solver,
    steps_left: full_searches * solver.limit,
    tries_later_first: false,
    end: glance.end,
  }

  turn = study.latest_winnable(past[..glance.end], easy + 1) else easy
  for later in turn + 1..study.end {
    if not study.too_hard.has(later) { return Offer { turn, may_be_too_far: true } }
  }

  Offer { turn }
}

data Lookback {
  solver: Solver,
  steps_left: Int,
  // Which way it goes on from a turn that it can't settle.
  tries_later_first: Bool,
  // The turns from this one on need no more searching.
  end: Size,
  // The turns that it searched and couldn't settle.
  too_hard: Set<Size> = Set(),
}

// Looks at the turns from `first` on. A lost trip stays lost, so a settled turn rules out half.
fn Lookback.latest_winnable(edit self, past: [Frozen<Trip>], first: Size) -> Size? {
  claim if result is some(turn) { first <= turn < past.size and past[turn].can_be_won() }
  claim @end == old @end or (@end < past.size and not past[@end].can_be_won())
  claim every turn in @too_hard {
    (old @too_hard).has(turn) or (turn < past.size and not @solver.names_a_key(past[turn]))
  }

  if first >= min(past.size, @end) or @steps_left < @solver.limit { return none }

  middle = (first + past.size) / 2
  Assessment { verdict, steps_taken } = @solver.assess(past[middle])
  @steps_left -= steps_taken
  match verdict {
    :winnable(_) => @latest_winnable(past, middle + 1) else middle
    :lost => {
      @end = middle
      @latest_winnable(past[..middle], first)
    }
    :unsettled => {
      @too_hard.add(middle)
      if @tries_later_first {
        @latest_winnable(past, middle + 1) else @latest_winnable(past[..middle], first)
      } else {
        earlier = @latest_winnable(past[..middle], first)
        @latest_winnable(past, middle + 1) else earlier
      }
    }
  }
}
