// What a move comes to. It's found by playing the move on a copy of the trip, so a preview can't
// disagree with the rules.
import ./river { Place, Strength }
import ./trip { Move, Refusal, Trip }

pub type Outcome =
  | refused(Refusal)
  | waits
  | splashes
  | rides_log
  | wears_stone(left: Strength)
  | sinks_stone(diverts_current: Bool)
  | lands(Place)
  | delivers(Place)
  | wins

pub fn of(before: Trip, move: Move) -> Outcome {
  // A bounce comes to what's on the map where it lands, as that is before she jumps.
  claim if before.status is :underway
      and move is :bounce(chosen)
      and before.carrier.next(chosen) is some(landing) {
    match before.river.tile(landing.spot) {
      :stone(stone) if landing.height > stone.strength => result is :sinks_stone(_)
      :stone(stone) => result is :wears_stone(left) and left == stone.strength - landing.height
      :water | :sunken(_) if before.river.logs.has(landing.spot) => result is :rides_log
      :water | :sunken(_) => result is :splashes
      :land(:home) if before.letters.all(address => address is :home) => result is :wins
      :land(place) if before.letters.has(place) => result == :delivers(place)
      :land(place) => result == :lands(place)
    }
  } else {
    result is :refused(_) | :waits
  }

  var after = copy before
  after.play(move) catch refusal { return :refused(refusal) }
  if move is :wait { return :waits }
  if after.status is :splashed { return :splashes }
  if after.status is :won { return :wins }

  spot = after.carrier.spot
  match after.river.tile(spot) {
    :land(place) => if before.letters.has(place) { :delivers(place) } else { :lands(place) }
    :stone(stone) => :wears_stone(stone.strength)
    :sunken(_) if before.river.tile(spot) is :stone(_) =>
      :sinks_stone(before.river.is_in_current(spot))
    :sunken(_) | :water => :rides_log
  }
}
