// The player's game, and what the screen is doing with it.
import ./game { Game }

pub type Mode =
  | playing
  // The tested route is shown in a game of its own, which leaves the player's as it was.
  | watching(Game)

pub data App { game: Game, mode: Mode = :playing }
