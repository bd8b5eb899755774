// The keys that bounce, wait, undo, retry and go to the next river.
import ../round { Water }
import ../trip
import ../wander { quick_win }
import ./player { Player }

test "each pad's keys go up, left, down and right at its height" {
  (keys, distance) = each(("wasd", 1), ("tfgh", 2), ("ijkl", 3))
  (index, dx, dy) = each((0, 0, -1), (1, -1, 0), (2, 0, 1), (3, 1, 0))
  var player = Player.new()
  _ = player.press("k")
  from = player.app.game.trip.carrier.spot
  _ = player.press(keys[index..index + 1])

  // The higher bounces to the left would leave the map, so there she stays put.
  expect player.app.game.trip.carrier.spot == (from.shifted(dx * distance, dy * distance) else from)
}

test "the arrows keep the same height" {
  (arrow_key, letter) = each(("\x1b[A", "t"), ("\x1b[D", "f"), ("\x1b[B", "g"), ("\x1b[C", "h"))
  var by_arrow = Player.new(), by_letter = Player.new()
  expect by_arrow.press(arrow_key) == by_letter.press(letter)
  expect by_arrow.app.game.turns() == 1 and by_arrow.app.game.trip == by_letter.app.game.trip
}

test "waiting takes a turn, and a refused key says why and takes none" {
  var player = Player.new()
  expect player.press(" ").contains("Turn 1,")
  screen = player.press("d")
  expect screen.contains("only bounces from 1 to 4") and screen.contains("Turn 1,")
}

test "typing a river's tested route wins it" (number: u32, water: Water) {
  var player = Player.new(number, water)
  expect player.press(player.winning_keys()).contains("Home and dry")
}

test "a paste does nothing" {
  var player = Player.new()
  before = player.press("ll")
  expect player.press("\x1b[200~lluR\x1b[201~") == before and before.contains("Turn 2,")
}

test "undo puts back the stones, the logs, the mail and the mist, a turn at a time" {
  var player = Player.new(3, :wild), trips = List<trip.Trip>()
  undo_key = each("u", "\x7f")
  for key in player.winning_keys().chars {
    trips.push(player.app.game.trip)
    _ = player.press("{key}")
  }

  for earlier in reverse trips {
    _ = player.press(undo_key)
    expect player.app.game.trip == earlier
  }

  _ = player.press(undo_key)
  expect player.app.game.turns() == 0 and player.app.game.undo_count == trips.size
}

test "a splash can be undone, and the win owns up to it" {
  var player = Player.new()
  expect player.press("h").contains("SPLASH!")
  expect player.press("u{player.winning_keys()}").contains("Right on par, with 1 undo.")
}

test "undo takes back the news too" {
  var player = Player.new()
  first = player.screen()
  expect player.press("hu") == first
}

test "R starts the same river afresh" {
  var player = Player.new()
  first = player.screen()
  expect player.press("lluR") == first
}

test "the next river is rougher only after a win" {
  var player = Player.new()
  expect player.press("\r").contains("calm river 1")
  expect player.press("N").contains("calm river 2")
  for title in ["brisk river 3", "wild river 4", "wild river 5"] {
    expect player.press("{player.winning_keys()}\r").contains(title)
  }
}

test "a splash earns neither Enter nor rougher water" {
  var player = Player.new()
  expect player.press("h\r").contains("SPLASH!")
  expect player.press("N").contains("calm river 2")
}

test "a win that's undone earns nothing until it's won again" {
  (key, title, words) = each(
    ("\r", "calm river 1", "Turn 21,"),
    ("N", "calm river 2", "Turn 0,"),
    ("j", "calm river 1", "4 under par, with 1 undo. Press Enter for the next river."),
  )
  var player = Player.new()
  screen = player.press("{quick_win}u{key}")
  expect screen.contains(title) and screen.contains(words)
}

test "the first river follows the last" {
  var player = Player.new(u32.max_value())
  expect player.press("N").contains("calm river 0")
}
