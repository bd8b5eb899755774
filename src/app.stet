// The player's game, and what the screen is doing with it.
import ./game { Game }
import ./trip { Mist }

pub type Mode =
  | playing
  | reading_help
  | confirming_quit
  // The tested route is shown in a game of its own, which leaves the player's as it was.
  | watching(Game)

pub data App { game: Game, mist: Mist, mode: Mode = :playing }

// Returns true if the program should end. q is next to the bounce keys, so it has to be pressed
// twice to abandon a trip, whatever the screen is showing.
pub fn App.ask_to_quit(edit self) -> Bool {
  // Undo can save any trip, so only a win leaves her nothing to come back to.
  spec has_trip_to_lose = (old @game).turns() > 0 and (old @game).trip.status is not :won
  claim result == (old @mode is :confirming_quit or not has_trip_to_lose)
  claim result or @mode is :confirming_quit
  claim identical(@game, old @game)

  if @mode is :confirming_quit or @game.turns() == 0 or @game.trip.status is :won { return true }

  @mode = :confirming_quit
  false
}
