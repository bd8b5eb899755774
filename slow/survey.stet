// Measures how often a hint reaches its limit, and how long one takes, for README.md.
//
//     stet build slow/survey.stet -o tmp/survey && tmp/survey
import random
import /src/game { Game }
import /src/keypad
import /src/round { Round, Water }
import /src/trip { Move, Trip }

const rivers = 1000
const stray_turns = 40

// A player who looks ahead avoids the quick losses, which are the easy ones to settle.
const foresight = 4

fn stays_dry(from: Trip, move: Move, turns: Int) -> Bool {
  var to = copy from
  to.play(move) catch _ { return false }
  to.status is :underway
    and (turns == 1 or trip.all_moves.any(next => stays_dry(to, next, turns - 1)))
}

data Tally { asked: Int = 0, lost: Int = 0, unsettled: Int = 0, slowest: Duration = 0s }

// Follows part of the tested route, and then strays, asking at every turn until the trip is lost.
// Returns the keys that led to the first position that was too hard, if one was.
fn Tally.stray(edit self, round: Round) -> Text? {
  var rng = random.new(round.number), played = Game(round), keys = "", too_hard: Text? = none
  opening = round.tested_route[..rng.below(round.tested_route.size)]
  for turn in 0..opening.size + stray_turns {
    dry = trip.all_moves.filter(move => stays_dry(played.trip, move, foresight))
    move = opening.get(turn) else rng.choice(dry) else break
    played.play(move)
    keys.push_char(keypad.key_for(move))
    if turn < opening.size { continue }

    start = Clock.monotonic()
    played.ask_for_hint()
    @slowest = max(@slowest, Clock.monotonic() - start)
    @asked += 1
    if played.hint is some(:lost(_)) {
      @lost += 1
      break
    }

    if played.hint is some(:unsettled(_)) {
      @unsettled += 1
      too_hard = too_hard else keys
    }
  }

  too_hard
}

fn main() {
  for water in Water.all {
    var tally = Tally {}
    for number in 0..rivers {
      if tally.stray(Round(u32(number), water)) is some(keys) {
        Console.print("too hard: {water} river {number}, \"{keys}\"")
      }
    }

    Console.print("{water}: {tally}")
  }
}
