// One carrier's round, turn by turn. In a turn she lands first and the logs drift afterward, so
// what the map shows is what she lands on.
import ./bounce { Bounce, Height, Landing, is_as_asked, is_one_bounce }
import ./grid { Spot }
import ./river { Place, River }

pub type Move = bounce(Bounce) | wait

pub const all_moves: List<Move> =
  bounce.all_bounces().map(chosen => Move.bounce(chosen)) + [Move.wait]

claim every move: Move { all_moves.has(move) }

pub type Status = underway | splashed | won

pub type Refusal = trip_is_over | not_on_bank | no_such_height | off_the_map

pub type Trip {
  pub readonly river: River,
  // Her latest landing.
  pub readonly carrier: Landing,
  // The places that she still has a letter for.
  pub readonly letters: List<Place>,
  pub readonly status: Status = :underway,
  // Her earlier landings. What she saw from them stays on the map.
  lookouts: List<Landing> = [],
}
  claim if @status is :won {
    @letters.is_empty() and @river.tile(@carrier.spot) == :land(:home)
  }

// A turn that she has taken: the trip as it was, and the move that she made from there.
pub data Turn { before: Frozen<Trip>, move: Move }

// She sets out at the lowest height.
pub fn standing_at(spot: Spot) -> Landing { Landing { spot, height: 1 } }

pub fn Trip.new(take river: River, start: Spot, take letters: List<Place>) -> Trip {
  // All the rest of the river starts in the mist.
  claim every mist: Mist {
    every spot: Spot {
      result.has_seen(spot, mist) == is_in_sight(result.carrier, spot, mist)
    }
  }

  Trip { river, carrier: standing_at(start), letters }
}

pub fn Trip.is_on_bank(self) -> Bool {
  @river.tile(@carrier.spot) is :land(place) and place.is_bank
}

// Tests whether every bounce that she could make ends in the water.
pub fn Trip.is_stranded(self) -> Bool {
  landings = bounce.all_bounces().filter_map(chosen => @carrier.next(chosen))
  not landings.any(landing => @river.has_footing(landing.spot))
}

// A trip doesn't know which mist it's shown in, so that can't change a turn, a hint or a score.
pub table Mist | cells_per_height: Int {
  thin         | 2
  thick        | 1
}

// The radius of the circle that she clears from the top of a bounce.
pub fn sight(height: Height, mist: Mist) -> Int { height * mist.cells_per_height }

fn is_in_sight(from: Landing, spot: Spot, mist: Mist) -> Bool {
  // She sees what's within half a cell of her circle, and where she could land, and nothing else.
  spec across = spot.x - from.spot.x
  spec down = spot.y - from.spot.y
  spec diameter = if mist is :thin { 4 * from.height + 1 } else { 2 * from.height + 1 }
  claim result
    == (4 * (across * across + down * down) < diameter * diameter
      or (mist is :thick and any height in 1..=4 { is_one_bounce(from, Landing { spot, height }) }))

  (dx, dy) = (spot.x - from.spot.x, spot.y - from.spot.y)
  radius = sight(from.height, mist)

  // The extra half cell rounds off the single cells that would stick out of an exact circle.
  is_in_circle = dx * dx + dy * dy <= radius * (radius + 1)

  // She never bounces blind, though a higher bounce lands just outside the circle in thick mist.
  longest_bounce = min(from.height + 1, bounce.max_height)
  is_in_circle or ((dx == 0 or dy == 0) and from.spot.steps_to(spot) <= longest_bounce)
}

// Tests whether the mist has cleared from this spot.
pub fn Trip.has_seen(self, spot: Spot, mist: Mist) -> Bool {
  is_in_sight(@carrier, spot, mist) or @lookouts.any(lookout => is_in_sight(lookout, spot, mist))
}

pub proof fn never_bounces_blind(trip: Trip, chosen: Bounce, mist: Mist) {
  claim if trip.carrier.next(chosen) is some(landing) { trip.has_seen(landing.spot, mist) }
}

pub proof fn higher_bounces_see_farther(low: Landing, high: Landing, spot: Spot, mist: Mist) {
  require low.spot == high.spot and low.height < high.height

  claim sight(low.height, mist) < sight(high.height, mist)
  claim if is_in_sight(low, spot, mist) { is_in_sight(high, spot, mist) }
}

// Plays one turn, or fails with a Refusal. Nothing else changes a trip.
pub fn Trip.play(edit self, move: Move) {
  claim if fails { identical(self, old self) }

  // She can stop only on a bank, and can make any bounce that stays on the map.
  claim succeeds
    == (old @status is :underway and match move {
      :wait => (old @river).tile(old @carrier.spot) is :land(:home | :far_bank)
      :bounce(chosen) => (old @carrier).next(chosen) is not none
    })

  claim if succeeds and move is :bounce(_) { is_one_bounce(old @carrier, @carrier) }
  claim if succeeds and move is :bounce(chosen) { is_as_asked(chosen, old @carrier, @carrier) }
  claim if move is :wait { @carrier == old @carrier and @status == old @status }

  // A stone sinks exactly when she lands on it from higher than its strength. A landing that it
  // survives costs it that height. It keeps its lean either way, and no other tile changes.
  claim every spot: Spot {
    if succeeds
        and move is :bounce(_)
        and spot == @carrier.spot
        and (old @river).tile(spot) is :stone(stone) {
      if @carrier.height > stone.strength {
        @river.tile(spot) == :sunken(stone.lean)
      } else {
        @river.tile(spot) is :stone(worn)
          and worn.strength == stone.strength - @carrier.height
          and worn.lean == stone.lean
      }
    } else {
      @river.tile(spot) == (old @river).tile(spot)
    }
  }

  // The logs move once in every turn, and a stone that she has just sunk already turns them.
  claim if succeeds { @river.has_drifted_once(old @river) }

  // A letter leaves the bag exactly when she lands at its address.
  claim every place: Place {
    @letters.has(place)
      == ((old @letters).has(place)
        and not (succeeds and move is :bounce(_) and @river.tile(@carrier.spot) == :land(place)))
  }

  claim if succeeds and move is :bounce(_) {
    (@status is :splashed)
      == ((old @river).tile(@carrier.spot) is :water | :sunken(_)
        and not (old @river).logs.has(@carrier.spot))
  }

  claim if succeeds and move is :bounce(_) {
    (@status is :won) == (@letters.is_empty() and @river.tile(@carrier.spot) == :land(:home))
  }

  // The mist never comes back, and it clears only where she can see from her new landing.
  claim every mist: Mist {
    every spot: Spot {
      @has_seen(spot, mist)
        == ((old self).has_seen(spot, mist) or is_in_sight(@carrier, spot, mist))
    }
  }

  if @status is not :underway { fail Refusal.trip_is_over }
  match move {
    :wait => if not @is_on_bank() { fail Refusal.not_on_bank }
    :bounce(chosen) => {
      if chosen.effort.applied_to(@carrier.height) is none { fail Refusal.no_such_height }
      @land(@carrier.next(chosen) else fail Refusal.off_the_map)
    }
  }

  @river.drift()
}

fn Trip.land(edit self, landing: Landing) {
  require @status is :underway

  @lookouts.push_unique(@carrier)
  @carrier = landing
  if not @river.has_footing(landing.spot) {
    @status = :splashed
    return
  }

  @river.strike(landing.spot, landing.height)
  if @river.tile(landing.spot) is :land(place) {
    @letters.retain(address => address != place)
    if place is :home and @letters.is_empty() { @status = :won }
  }
}

// Returns the trip a turn later, or none if the move is refused.
pub fn Trip.after(self, move: Move) -> Trip? {
  var next = copy self
  next.play(move) catch _ { return none }
  next
}

// These moves are all allowed, and end in a win.
pub spec fn Trip.wins(self, moves: [Move]) -> Bool {
  if moves.is_empty() { return @status is :won }
  @after(moves[0]) is some(next) and next.wins(moves[1..])
}

pub spec fn Trip.can_be_won(self) -> Bool {
  any moves: List<Move> { @wins(moves) }
}

// Off the banks she has to bounce, so she's lost if there's nothing to land on.
pub proof fn stranded_in_midstream_is_lost(now: Trip) {
  claim if now.status is :underway and now.is_stranded() and not now.is_on_bank() {
    not now.can_be_won()
  }

  if now.status is :underway and now.is_stranded() and not now.is_on_bank() {
    prove every chosen: Bounce { bounce.all_bounces().has(chosen) }
    prove every chosen: Bounce {
      if now.carrier.next(chosen) is some(landing) { not now.river.has_footing(landing.spot) }
    }

    prove every move: Move {
      if now.after(move) is some(next) { next.status is :splashed }
    }

    prove every moves: List<Move> { not now.wins(moves) } by { unfold now.wins(moves) 2 }
  }
}

pub fn Trip.is_won_by(self, moves: [Move]) -> Bool {
  claim result == @wins(moves)

  var trip = copy self
  for turn, move in moves {
    invariant @wins(moves) == trip.wins(moves[turn..])

    trip.play(move) catch _ { return false }
  }

  trip.status is :won
}
