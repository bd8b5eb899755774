// What to tell a player who is stuck.
import ./search { Verdict }
import ./trip { Move, Trip, Turn }

// These keep an answer within two seconds. They count work and not time, so that the same keys
// always give the same hints.
const steps_per_search = 1_000_000

// The turn just before gets a search of its own. Earlier turns share the steps of this many
// searches, which can halve 2,000 turns down to one.
const full_searches = 11

// Before those, the steps of one search are split this many ways.
const glances = 32

pub type Hint = way_home(List<Move>) | lost(Offer) | unsettled(Offer)

// The turn that U goes back to. It may be too far back if the steps ran out before a later turn was
// either ruled out or searched in full.
pub data Offer { turn: Size, may_be_too_far: Bool = false }

pub fn Hint.offer(self) -> Offer? {
  // The claims about offers rely on this, so it has a claim of its own.
  claim every offer: Offer {
    (result == offer) == (self == :lost(offer) or self == :unsettled(offer))
  }

  match self {
    :way_home(_) => none
    :lost(offer) | :unsettled(offer) => offer
  }
}

pub spec fn Hint.is_true_of(self, now: Trip) -> Bool {
  match self {
    :way_home(route) => not route.is_empty() and now.wins(route)
    :lost(_) => not now.can_be_won()
    :unsettled(_) => true
  }
}

// It names a key, with a count of at most this.
pub spec fn Hint.is_within(self, turns: Int) -> Bool {
  self is :way_home(route) and route.size <= turns
}

// Looks for a win by trying the routes that it knows, and by a search of at most `limit` steps.
pub data Solver { known: [List<Move>], limit: Size = steps_per_search }

data Assessment { verdict: Verdict, steps_taken: Int = 0 }

// The verdict has the shortest win that's known or found.
fn Solver.assess(self, from: Trip) -> Assessment {
  claim if result.verdict is :winnable(best) { from.wins(best) }
  claim if result.verdict is :lost { not from.can_be_won() }
  claim every route in @known {
    if from.wins(route) {
      result.verdict is :winnable(best) and best.size <= route.size
    }
  }

  claim every move: Move {
    if from.wins([move]) { result.verdict is :winnable(best) and best.size == 1 }
  }

  if from.status is :splashed { return Assessment { verdict: :lost } }
  for move in trip.all_moves {
    if from.is_won_by([move]) { return Assessment { verdict: :winnable([move]) } }
  }

  var steps_left = @limit, verdict = search.settle(from, edit steps_left)
  for route in @known {
    if verdict is :winnable(best) and best.size <= route.size { continue }
    if from.is_won_by(route) { verdict = :winnable(route) }
  }

  Assessment { verdict, steps_taken: @limit - steps_left }
}

// Whether a hint from here would name a key.
fn Solver.names_a_key(self, from: Trip) -> Bool { @assess(from).verdict is :winnable(_) }

// Whether the trip was already lost before this turn.
spec fn is_ruled_out(turn: Int, past: [Turn]) -> Bool {
  any earlier in 0..min(turn, past.size) { not past[earlier].before.can_be_won() }
}

// The caller knows of a win from `safe_turn`, so no earlier turn is offered.
pub fn find(now: Trip, past: [Turn], safe_turn: Size, solver: Solver) -> Hint {
  require now.status is not :won

  claim result.is_true_of(now)
  claim if result.offer() is some(Offer { turn, .. }) {
    turn == safe_turn or (safe_turn < turn < past.size and past[turn].before.can_be_won())
  }

  // U never skips the turn just before if a hint there would name a key. If it skips any other such
  // turn, she's warned.
  claim if result.offer() is some(offer) {
    every later in offer.turn + 1..past.size {
      if solver.names_a_key(past[later].before) {
        later < past.size - 1 and (offer.may_be_too_far or is_ruled_out(later, past))
      }
    }
  }

  claim every route in solver.known {
    if now.wins(route) { result.is_within(route.size) }
  }

  claim every move: Move {
    if now.wins([move]) { result.is_within(1) }
  }

  verdict = solver.assess(now).verdict
  if verdict is :winnable(route) { return :way_home(route) }

  offer = find_offer(past, safe_turn, solver)
  if verdict is :lost { :lost(offer) } else { :unsettled(offer) }
}

// Looks for the latest turn from which a hint would name a key, in three stages.
fn find_offer(past: [Turn], safe_turn: Size, solver: Solver) -> Offer {
  // The turn just before gets a full search, whatever the others would cost.
  previous = past.size - 1
  if previous <= safe_turn { return Offer { turn: safe_turn } }
  if solver.names_a_key(past[previous].before) { return Offer { turn: previous } }

  between = Stretch { first: safe_turn + 1, end: previous }
  if between.is_empty() { return Offer { turn: safe_turn } }

  // A stretch of hard turns could use up all the steps, so a glance for an easy turn after them
  // comes next. What that leaves open is then studied in full, for as long as the steps last.
  var lookback = Lookback { past: past[..previous], solver, latest_win: safe_turn, open: [between] }
  lookback.glance()
  lookback.study()
  Offer { turn: lookback.latest_win, may_be_too_far: not lookback.open.is_empty() }
}

// The turns from `first` up to, but not including, `end`.
data Stretch { first: Size, end: Size }

fn Stretch.is_empty(self) -> Bool { @first >= @end }

fn Stretch.middle(self) -> Size { (@first + @end) / 2 }

spec fn covers(stretches: [Stretch], turn: Int) -> Bool {
  any stretch in stretches { stretch.first <= turn < stretch.end }
}

// Returns the turns that are still worth searching, once `turn` has this verdict. A win beats every
// earlier turn, and a lost trip stays lost.
fn still_open(open: [Stretch], turn: Size, verdict: Verdict) -> List<Stretch> {
  earlier = open.map(stretch => Stretch { ..stretch, end: min(stretch.end, turn) })
  later = open.map(stretch => Stretch { ..stretch, first: max(stretch.first, turn + 1) })
  left = match verdict {
    :winnable(_) => later
    :lost => earlier
    :unsettled => earlier + later
  }

  left.filter(stretch => not stretch.is_empty())
}

// What's known so far of the turns in `past`.
type Lookback {
  past: [Turn],
  solver: Solver,
  latest_win: Size,
  // The later turns that are neither ruled out nor searched in full, in order.
  open: List<Stretch>,
}
  claim every stretch in @open { @latest_win < stretch.first < stretch.end <= @past.size }
  claim every turn in @latest_win + 1..@past.size {
    if @solver.names_a_key(@past[turn].before) { covers(@open, turn) or is_ruled_out(turn, @past) }
  }

// It's about the same turns, and has either the same win or a later one.
spec fn Lookback.follows_from(self, earlier: Lookback) -> Bool {
  identical(@past, earlier.past)
    and identical(@solver, earlier.solver)
    and (@latest_win == earlier.latest_win
      or (earlier.latest_win < @latest_win < @past.size and @past[@latest_win].before.can_be_won()))
}

// Halves the latest stretch first, with short searches. A turn that one of those can't settle stays
// open, since a full search might.
fn Lookback.glance(edit self) {
  claim @follows_from(old self)

  quick = Solver { ..@solver, limit: @solver.limit / glances }
  var unseen = copy @open, steps_left: Int = @solver.limit
  while steps_left >= quick.limit and unseen.last() is some(stretch) {
    invariant every other in unseen { @latest_win < other.first < other.end <= @past.size }

    turn = stretch.middle()
    Assessment { verdict, steps_taken } = quick.assess(@past[turn].before)
    steps_left -= steps_taken
    unseen = still_open(unseen, turn, verdict)
    if verdict is not :unsettled { @record(turn, verdict) }
  }
}

// Halves the earliest stretch first, with full searches.
fn Lookback.study(edit self) {
  claim @follows_from(old self)

  var steps_left = full_searches * @solver.limit
  while steps_left >= @solver.limit and @open.first() is some(stretch) {
    turn = stretch.middle()
    Assessment { verdict, steps_taken } = @solver.assess(@past[turn].before)
    steps_left -= steps_taken
    @record(turn, verdict)
  }
}

fn Lookback.record(edit self, turn: Size, verdict: Verdict) {
  proved require @latest_win < turn < @past.size
  proved require if verdict is :lost { not @past[turn].before.can_be_won() }
  proved require if verdict is :unsettled { not @solver.names_a_key(@past[turn].before) }

  if verdict is :winnable(_) { @latest_win = turn }
  @open = still_open(@open, turn, verdict)
}
