// The layout of the screen, and the others that take its place: the rules, the replay and the
// one for a small terminal.
import extra/tui
import ../palette
import ../round { Water }
import ../wander { quick_win }
import ./player { Player, keys_row }

test "the first screen has the river, the mail and the keys, and nothing is cut off" {
  var player = Player.new()
  screen = player.screen()
  expect screen.contains(each("calm river 1", "Mail ✉ ✉ ✉ ✉", "Height 1", "HIGHER: 2", "q quit"))
  expect not screen.contains("…")
}

test "the bottom line has H, and fits the smallest terminal" {
  var player = Player.new()
  player.session.resize((78, 24))
  expect player.line(keys_row).contains(each("space wait", "H hint", "q quit"))
}

test "the game is centered on a large terminal" {
  var player = Player.new()
  player.session.resize((101, 31))
  lines = player.screen().lines().map(line => copy line)
  expect lines[..3].all(line => line.is_blank()) and lines[3].starts_with("{" ".repeat(11)}POGO")
  expect lines[26].contains("q quit") and lines[27..].all(line => line.is_blank())
}

test "no run of keys cuts off any text" (number: u32, water: Water, choices: List<u8>) {
  var player = Player.new(number, water)
  _ = player.screen()
  for choice in choices.first_items(60) {
    if player.session.has_quit() { return }
    events = player.session.active_events()
    player.session.send_event(events[choice % events.size])
    expect not player.screen().contains("…")
  }
}

test "a small terminal asks for room, and takes no blind moves" {
  var player = Player.new()
  player.session.resize(each((77, 24), (80, 23)))
  expect player.press("k").contains("78 by 24") and player.app.game.turns() == 0
  _ = player.press("q")
  expect player.session.has_quit()
}

test "? shows the whole of the rules, and takes no moves meanwhile" {
  var player = Player.new()
  first = player.screen()
  rules = player.press("?l")
  expect rules.contains("exactly that many cells") and not rules.contains("…")
  player.session.send_event(:key(each(tui.Key.enter, tui.Key.escape), :plain))
  expect player.screen() == first
}

test "the rules show a safe key, a sinking one and a hinted one in the map's colors" {
  (meaning, style) = each(
    ("the key that lands there", palette.safe_key),
    ("the stone will sink", palette.sinking_key),
    ("a hint, from H", palette.hinted(palette.safe_key)),
  )
  var player = Player.new()
  row = player.press("?").lines().find_where(line => line.contains(meaning))
    else panic("it isn't explained")
  expect player.frame().runs()[row].any(run => run.style == style)
}

test "the rules explain H and U, and fit the smallest terminal" {
  var player = Player.new()
  player.session.resize((78, 24))
  rules = player.press("?")
  expect rules.contains(each("POGO ACROSS", "a hint, from H", "U goes back", "q quit"))
  expect not rules.contains("…")
}

test "V plays the tested route to a win, and leaves the player's trip alone" {
  var player = Player.new()
  _ = player.press("l")
  mine = player.app.game.trip
  _ = player.press("VhuN")
  expect player.watch(30s).contains("Home and dry")
  expect player.press("\r").contains("Turn 1,") and player.app.game.trip == mine
}

test "V starts from the bank, however far she has strayed from the tested route" {
  var player = Player.new()
  expect player.press(each("kV", "hV")).contains("Turn 0,")
  expect player.watch(30s).contains("Home and dry")
}

test "after a win, Enter leaves the rules or the replay without going on to the next river" {
  var player = Player.new()
  screen = player.press("{quick_win}{each("V", "?")}\r")
  for words in ["calm river 1", "Turn 22,", "Home and dry"] { expect screen.contains(words) }
  expect player.press("\r").contains("brisk river 2")
}
