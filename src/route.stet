// Walks a round trip across a river that has no stones, and lays one wherever it comes down in the
// water. This only proposes a river. Whether the walk still wins on it is for the caller to test.
import random { Rng }
import ./bounce { Bounce, Height, Landing }
import ./grid { Spot }
import ./river { Lean, Place, River, Stone, Strength, max_strength }
import ./trip { Move }

// A leg that takes more bounces than this is going in circles.
const max_leg_bounces = 16

// These weigh a possible landing against the cells that it gains toward the goal.
const whim = 4.0
const log_appeal = 2.5
const reuse_appeal = 4.0

// How often a stone that's laid in a current is made to sink, and so divert it.
const diversion_chance = 0.6

pub data Proposal { river: River, moves: List<Move> }

type Walk {
  // The river as it is now. Stones are laid at full strength, unless they're meant to sink.
  river: River,
  carrier: Landing,
  moves: List<Move> = [],
  stones: Map<Spot, LaidStone> = Map(),
}

data LaidStone { stone: Stone, landings: List<Height> = [] }

// Visits the stops in order. A stone gets up to `slack` more strength than the walk needs. Returns
// none if the walk got lost, which another try may mend.
pub fn propose(
  edit rng: Rng,
  bare: River,
  start: Landing,
  stops: [Place],
  slack: Size,
) -> Proposal? {
  var walk = Walk { river: bare, carrier: start }
  for stop in stops {
    if not walk.go_to(edit rng, stop) { return none }
  }

  var stony = copy bare
  for spot, laid in walk.stones { stony.put(spot, :stone(laid.weakened(edit rng, slack))) }
  Proposal { river: stony, moves: walk.moves }
}

pub fn random_stone(edit rng: Rng, strength: Strength) -> Stone {
  Stone { strength, lean: if rng.chance(0.5) { Lean.left } else { Lean.right } }
}

// A stone has to outlast every landing but its last, and none starts with a strength of 0.
fn LaidStone.weakened(self, edit rng: Rng, slack: Size) -> Stone {
  needed = max(@landings[..@landings.size - 1].sum(height => Int(height)), 1)
  Stone { ..@stone, strength: rng.between(needed, min(needed + slack, @stone.strength)) }
}

// Returns false if it didn't get there.
fn Walk.go_to(edit self, edit rng: Rng, stop: Place) -> Bool {
  shore = grid.all_spots().filter(spot => @river.tile(spot) == :land(stop))
  var visited = Set<Spot>()
  for _ in 0..max_leg_bounces {
    visited.add(@carrier.spot)
    (chosen, landing) = @choose(edit rng, shore, visited) else return false
    @land(edit rng, landing)
    @moves.push(:bounce(chosen))
    if shore.has(landing.spot) { return true }
  }

  false
}

fn Walk.choose(self, edit rng: Rng, shore: [Spot], visited: Set<Spot>) -> (Bounce, Landing)? {
  var best: (Bounce, Landing)? = none, best_score = -F64.infinity()
  for candidate in bounce.all_bounces() {
    landing = @carrier.next(candidate) else continue
    can_land = @river.has_footing(landing.spot) or @river.tile(landing.spot) is :water
    if not can_land or visited.has(landing.spot) { continue }

    distance = shore.map(spot => spot.steps_to(landing.spot)).min() else panic("a stop has no land")
    score = @appeal(landing.spot) + rng.float() * whim - F64(distance)
    if score > best_score { (best, best_score) = ((candidate, landing), score) }
  }

  best
}

// Favoring footing that's already there is what makes the way home depend on the way out.
fn Walk.appeal(self, spot: Spot) -> F64 {
  if @river.tile(spot) is :stone(_) {
    reuse_appeal
  } else if @river.logs.has(spot) {
    log_appeal
  } else {
    0.0
  }
}

fn Walk.land(edit self, edit rng: Rng, landing: Landing) {
  Landing { spot, height } = landing
  if not @river.has_footing(spot) {
    should_sink = height > 1 and @river.is_in_current(spot) and rng.chance(diversion_chance)
    stone = random_stone(edit rng, if should_sink { height - 1 } else { max_strength })
    @river.put(spot, :stone(stone))
    @stones[spot] = LaidStone { stone }
  }

  if @river.tile(spot) is :stone(_) {
    edit laid = @stones.get(spot) else panic("the walk laid every stone")
    laid.landings.push(height)
  }

  @carrier = landing
  @river.strike(spot, height)
  @river.drift()
}
