// The player's game, and what the screen is doing with it.
import ./game { Game }

pub type Mode =
  | playing
  | reading_help
  | confirming_quit
  // The tested route is shown in a game of its own, which leaves the player's as it was.
  | watching(Game)

pub data App { game: Game, mode: Mode = :playing }

// q is next to the bounce keys, so it has to be pressed twice to abandon a trip.
pub fn App.should_confirm_quit(self) -> Bool {
  @mode is :playing and @game.turns() > 0 and @game.trip.status is :underway
}
