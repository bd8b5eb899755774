// Builds a day's mail round: a river, and a trip across it and back that's been played to a win.
import random { Rng }
import ./bounce { max_height }
import ./grid { Spot, rows }
import ./river { Place, River }
import ./route
import ./terrain
import ./trip { Move, Trip }

// Spare stones aren't on the tested route, and `slack` is the most strength that one of the route's
// stones has to spare.
pub table Water | islands: Size | currents: Size | spare_stones: Size | slack: Size {
  calm          | 3             | 2              | 24                 | 4
  brisk         | 3             | 3              | 12                 | 2
  wild          | 4             | 3              | 4                  | 1
}

pub type Round {
  pub readonly number: u32,
  pub readonly water: Water,
  pub readonly start: Trip,
  pub readonly tested_route: List<Move>,
}
  claim @start.is_won_by(@tested_route)

const start_spot = Spot { x: 1, y: rows / 2 }

// The same number and water always give the same round.
pub fn Round.new(number: u32, water: Water) -> Round {
  var rng = random.new(Int(number) * Water.all.size + Int(water))
  loop {
    (start, tested_route) = draft(edit rng, water) else continue
    if start.is_won_by(tested_route) { return Round { number, water, start, tested_route } }
  }
}

// Weakened or spare stones can sink where the walk didn't expect it, and send away a log that it
// relied on, so a draft may not be winnable.
fn draft(edit rng: Rng, water: Water) -> (Trip, List<Move>)? {
  islands = Place.all.filter(place => not place.is_bank)
  var addresses = copy islands[..water.islands]
  bare = try terrain.lay_out(edit rng, addresses, water.currents)
  addresses.insert(rng.between(1, addresses.size), :far_bank)

  var proposal = try route.propose(
    edit rng,
    bare,
    trip.standing_at(start_spot),
    addresses + [Place.home],
    water.slack,
  )
  scatter_stones(edit rng, edit proposal.river, water.spare_stones)

  // The order of the letters would give the route away.
  addresses.sort_by_int(place => Int(place))
  (Trip.new(proposal.river, start_spot, addresses), proposal.moves)
}

fn scatter_stones(edit rng: Rng, edit stony: River, count: Size) {
  open_water = grid.all_spots().filter(spot => stony.tile(spot) is :water)
  for spot in rng.sample(open_water, count) {
    strength = rng.between(1, max_height)
    stony.put(spot, :stone(route.random_stone(edit rng, strength)))
  }
}
