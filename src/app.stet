// A sitting at the game. This module knows nothing about the screen.
import ./outcome { Outcome }
import ./round { Round }
import ./trip { Move, Trip }

pub type App {
  pub readonly round: Round,
  pub readonly trip: Trip,
  // The trip as it was before each turn so far.
  past: List<Frozen<Trip>> = [],
  // What came of the latest key.
  pub readonly news: Outcome? = none,
}

pub fn App.new(take round: Round) -> App { App { trip: round.start, round } }

pub fn App.turns(self) -> Size { @past.size }

pub fn App.play(edit self, move: Move) {
  @news = outcome.of(@trip, move)
  before = Frozen.of(@trip)
  @trip.play(move) catch _ { return }  // The news says why.
  @past.push(before)
}
