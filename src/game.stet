// An attempt at one river, with its history. This module knows nothing about the screen.
import ./grid { Spot }
import ./hint { Hint, Solver }
import ./outcome { Outcome }
import ./round { Round, Water }
import ./trip { Move, Trip, Turn }

pub type Game {
  pub readonly round: Round,
  pub readonly trip: Trip,
  past: List<Turn> = [],
  // What came of the latest key.
  pub readonly news: Outcome? = none,
  pub readonly undo_count: Size = 0,
  // The answer that's showing, which lasts until the trip changes.
  pub readonly hint: Hint? = none,
  pub readonly hint_count: Size = 0,
  // The rest of each win that a hint began. With these, following a hint always lowers the count.
  promises: List<List<Move>> = [],
  // A bounce is played at once, and then shown a cell at a time, so no key has to wait for it.
  cells_to_fly: Size = 0,
}
  // The hint that's showing is never false or stale.
  claim if @hint is some(answer) { answer.is_true_of(@trip) }
  claim if @hint?.offer() is some(offer) {
    offer.turn < @past.size and @past[offer.turn].before.can_be_won()
  }
  // Her turns lead from the start of the round to the trip as it is now.
  claim identical(trip_on(0, @past, @trip), @round.start)
  claim every index, turn in @past {
    turn.before.after(turn.move) is some(next) and identical(next, trip_on(index + 1, @past, @trip))
  }

spec fn trip_on(turn: Size, past: [Turn], now: Trip) -> Trip {
  if turn < past.size { past[turn].before } else { now }
}

pub fn Game.new(take round: Round) -> Game { Game { trip: round.start, round } }

pub fn Game.turns(self) -> Size { @past.size }

// She has taken at least this many turns, and they were the tested route's first ones.
spec fn Game.has_followed_route_for(self, turns: Int) -> Bool {
  0 <= turns <= min(@past.size, @round.tested_route.size)
    and every turn in 0..turns { @past[turn].move == @round.tested_route[turn] }
}

// Returns her last turn on the tested route, from which the rest of that route wins.
fn Game.last_turn_on_route(self) -> Size {
  claim @has_followed_route_for(result) and not @has_followed_route_for(result + 1)
  claim trip_on(result, @past, @trip).wins(@round.tested_route[result..])

  for index, turn in @past {
    if @round.tested_route.get(index) != turn.move { return index }
  }

  @turns()
}

spec fn after_one_turn(before: Trip, move: Move) -> Trip {
  var after = before
  after.play(move) catch _ {}
  after
}

pub fn Game.play(edit self, move: Move) {
  // A turn is remembered for undo. A move that's refused takes no turn.
  claim if @news is some(:refused(_)) {
    identical(@past, old @past) and identical(@trip, old @trip)
  } else {
    identical(@past, old @past + [Turn { before: Frozen.of(old @trip), move }])
  }

  // One move is one turn by the rules, so all that Trip.play claims holds of the game too.
  claim identical(@trip, after_one_turn(old @trip, move))

  @news = outcome.of(@trip, move)
  before = Frozen.of(@trip)
  @trip.play(move) catch _ { return }  // The news says why.
  @past.push(Turn { before, move })
  @hint = none
  @cells_to_fly = if move is :wait { 0 } else { @trip.carrier.height - 1 }
}

// While a bounce is being shown, returns the trip as it was at takeoff and the spot that she's
// over.
pub fn Game.flight(self) -> (Frozen<Trip>, Spot)? {
  if @cells_to_fly == 0 { return none }

  before = @past.last()?.before else panic("a flight follows a turn")
  (from, to) = (before.carrier.spot, @trip.carrier.spot)
  x = to.x - (to.x - from.x).sign() * @cells_to_fly
  y = to.y - (to.y - from.y).sign() * @cells_to_fly
  (before, Spot { x, y })
}

pub fn Game.fly_on(edit self) {
  if @cells_to_fly > 0 { @cells_to_fly -= 1 }
}

// For a game that has only followed the tested route. Does nothing once that has ended.
pub fn Game.follow_tested_route(edit self) {
  if @round.tested_route.get(@turns()) is some(move) { @play(move) }
}

// The trip is as it was on this one of those turns, and she has just the turns before it.
spec fn Game.is_back_on(self, turn: Int, past: [Turn]) -> Bool {
  0 <= turn < past.size
    and identical(@past, past[..turn])
    and identical(Frozen.of(@trip), past[turn].before)
}

pub fn Game.undo(edit self) {
  claim if (old @past).is_empty() {
    identical(self, old self)
  } else {
    @is_back_on((old @past).size - 1, old @past)
  }

  latest = @past.pop() else return
  @trip = latest.before
  @news = none
  @hint = none
  @undo_count += 1
  @cells_to_fly = 0
}

pub fn Game.ask_for_hint(edit self) {
  // Asking never changes the trip, or what undo would bring back.
  claim identical(@trip, old @trip)
    and identical(@past, old @past)
    and @undo_count == old @undo_count

  spec is_answered = (old @hint) is none and (old @trip).status is not :won
  claim if is_answered {
    @hint is not none and @hint_count == old @hint_count + 1
  } else {
    identical(self, old self)
  }

  // If a move wins at once, the count is 1.
  claim every move: Move {
    if is_answered and @hint is some(given) and @trip.wins([move]) { given.is_within(1) }
  }

  // The count is no more than an earlier hint promised.
  claim every route in old @promises {
    if is_answered and @hint is some(given) and @trip.wins(route) { given.is_within(route.size) }
  }

  // What this one promises is remembered for the next.
  claim if is_answered and @hint is some(:way_home(route)) { @promises.has(route[1..]) }

  // While she's on the tested route, the count is at most the rest of par.
  claim if is_answered and @has_followed_route_for(@turns()) {
    @hint is some(given) and given.is_within(@round.tested_route.size - @turns())
  }

  // Once she has left that route, no turn that she took on it is taken back.
  claim if is_answered and @hint?.offer() is some(offer) {
    not @has_followed_route_for(offer.turn + 1)
  }

  if @hint is not none or @trip.status is :won { return }

  // The rest of the tested route wins while she's on it. The whole of it can win when she's off it
  // but back at the start, as she is after five waits, when the logs have come round again.
  on_route = @last_turn_on_route()
  var known = @promises + [@round.tested_route]
  if on_route == @turns() { known.push(@round.tested_route[on_route..]) }

  answer = hint.find(@trip, @past, on_route, Solver { known })
  if answer is :way_home(route) { @promises.push_unique(route[1..]) }
  @hint = answer
  @hint_count += 1
}

// Asks, presses the key that's named, and asks again. Returns none if no new key is named.
fn keeps_its_promise(start: Game) -> Bool? {
  if start.hint is not none { return none }
  var played = copy start
  played.ask_for_hint()
  some(:way_home(route)) = copy played.hint else return none
  played.play(route[0])
  played.ask_for_hint()
  played.trip.status is :won or (played.hint is some(:way_home(rest)) and rest.size < route.size)
}

pub proof fn following_a_hint_wins_or_lowers_the_count(start: Game) {
  claim keeps_its_promise(start) != false
}

pub fn Game.hinted_move(self) -> Move? {
  if @hint is some(:way_home(route)) { route[0] } else { none }
}

// Undoes back to the turn that a hint is offering, if one is.
pub fn Game.go_back(edit self) {
  claim if (old @hint)?.offer() is some(offered) {
    @is_back_on(offered.turn, old @past)
      and @undo_count == old @undo_count + (old @past).size - offered.turn
  } else {
    identical(self, old self)
  }

  offer = @hint?.offer() else return
  while @turns() > offer.turn {
    invariant identical(@past, old @past) or @is_back_on(@turns(), old @past)
    invariant @undo_count + @turns() == old @undo_count + (old @past).size

    @undo()
  }
}

pub fn Game.restart(edit self) { self = Game.new(@round) }

table rougher(water: Water) -> Water {
  :calm           => :brisk
  :brisk or :wild => :wild
}

// A win earns rougher water. After the last river's number comes the first.
pub fn Game.next_river(edit self) {
  water = if @trip.status is :won { rougher(@round.water) } else { @round.water }
  self = Game.new(Round.new(@round.number +% 1, water))
}
