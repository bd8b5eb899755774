// What a move comes to. It's found by playing the move on a copy of the trip, so a preview can't
// disagree with the rules.
import ./river { Place, Strength }
import ./trip { Move, Refusal, Trip }

pub type Outcome =
  | refused(Refusal)
  | waits
  | splashes
  | rides_log
  | wears_stone(left: Strength)
  | sinks_stone(diverts_current: Bool)
  | lands(Place)
  | delivers(Place)
  | wins

pub fn of(before: Trip, move: Move) -> Outcome {
  // A bounce comes to what's on the map where it lands, as that is before she jumps.
  claim if before.status is :underway
      and move is :bounce(chosen)
      and before.carrier.next(chosen) is some(landing) {
    match before.river.tile(landing.spot) {
      :stone(stone) if landing.height > stone.strength => result is :sinks_stone(_)
      :stone(stone) => result is :wears_stone(left) and left == stone.strength - landing.height
      :water | :sunken(_) if before.river.logs.has(landing.spot) => result is :rides_log
      :water | :sunken(_) => result is :splashes
      :land(:home) if before.letters.all(address => address is :home) => result is :wins
      :land(place) if before.letters.has(place) => result == :delivers(place)
      :land(place) => result == :lands(place)
    }
  } else {
    result is :refused(_) | :waits
  }

  var after = copy before
  after.play(move) catch refusal { return :refused(refusal) }
  if move is :wait { return :waits }
  if after.status is :splashed { return :splashes }
  if after.status is :won { return :wins }

  spot = after.carrier.spot
  match after.river.tile(spot) {
    :land(place) => if before.letters.has(place) { :delivers(place) } else { :lands(place) }
    :stone(stone) => :wears_stone(stone.strength)
    :sunken(_) if before.river.tile(spot) is :stone(_) =>
      :sinks_stone(before.river.channels().has(spot))
    :sunken(_) | :water => :rides_log
  }
}

// A word or two, to go beside a key.
pub fn Outcome.preview(self) -> Text {
  match self {
    :refused(_) => "-"
    :waits => "wait"
    :splashes => "water"
    :rides_log => "log"
    :wears_stone(left) => "leaves {left}"
    :sinks_stone(_) => "sinks it"
    :lands(place) => if place.is_bank { "bank" } else { "island" }
    :delivers(_) => "deliver!"
    :wins => "home!"
  }
}

// A sentence, for once it has happened.
pub fn Outcome.report(self) -> Text {
  match self {
    :refused(:trip_is_over) => "This trip is over."
    :refused(:not_on_bank) => "You can't stop bouncing until you reach a bank."
    :refused(:no_such_height) => "The stick only bounces from 1 to 4 high."
    :refused(:off_the_map) => "That bounce would leave the map."
    :waits => "You lean on the stick and watch the logs go by."
    :splashes => "SPLASH! The mail is soaked."
    :rides_log => "Tok! A log rolls under you, and drifts on."
    :wears_stone(0) => "The stone is awash. One more landing will sink it."
    :wears_stone(left) => "Boing! The stone settles, with a strength of {left} left."
    :sinks_stone(true) => "Glug! The stone topples as you spring off, and turns the current."
    :sinks_stone(false) => "Glug! You spring off as the stone sinks. It won't carry you home."
    :lands(place) if place.is_bank => "You're on {place.title}, where you can stop and wait."
    :lands(place) => "You bounce on across {place.title}."
    :delivers(place) => "A letter for {place.title}, right through the slot!"
    :wins => "Home and dry, with every letter delivered!"
  }
}
