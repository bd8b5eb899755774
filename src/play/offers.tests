// The turn that a hint offers when it finds no way home, and going back to it with U.
import ../round { Water }
import ../wander
import ./player { Player, advice_on, news_row }

test "U is the same as u that many times, and H then names a key" {
  (number, water, keys, undos, good_keys) = each(
    (u32(3), Water.wild, "khhllsawtH", 4, "d"),
    (u32(3), Water.calm, "kllthdfhtsfdhgH", 1, "fij"),
  )
  var player = Player.new(number, water), by_hand = Player.new(number, water)
  expect player.press("{keys}U") == by_hand.press(keys + "u".repeat(undos))
  expect player.app == by_hand.app and player.app.game.undo_count == undos
  expect player.ask() is some((key, _)) and good_keys.contains(key)
}

test "U does nothing unless it's offered" {
  var player = Player.new()
  _ = player.press(each("lllw", "lH", "lllwHu", "lllwHU", "lllwHUw", "lllwH?", "lllwHV", "lllwHq"))
  before = player.app
  _ = player.press("U")
  expect player.app == before
}

test "the offer is still there after backing out of quitting" {
  var player = Player.new()
  expect player.press("lllwHq").contains("Abandon this trip?")
  player.session.send_event(:key(:escape, :plain))
  expect player.screen().contains("This trip can't be won. Press U to go back to turn 3.")
  expect player.press("U").contains("Turn 3,")
}

test "wherever she strays, H and U get her home" (number: u32, water: Water, choices: [u8; 20]) {
  set_time_limit(120s)
  var player = Player.new(number, water)
  route = player.winning_keys()
  _ = player.press(route[..choices[0] % route.size])
  for choice in choices {
    player.app.game.play(wander.dry_move(player.app.game.trip, choice) else break)
  }

  _ = player.press("HU")
  player.follow_hints_to_a_win(Int.max_value())
}

test "a trip that was lost a thousand turns ago gets the same answer" {
  var player = Player.new(3, :wild)
  for move in wander.moves_of("khhllsaw" + "hf".repeat(500)) { player.app.game.play(move) }
  expect player.press("U").contains("Turn 1008,")
  expect player.advice_after("H") == "This trip can't be won. Press U to go back to turn 5."
  expect player.press("U").contains("Turn 5,") and player.app.game.undo_count == 1003
}

test "U goes back one turn if that will do, however hard the turns before it are" {
  var player = Player.new(3284)
  expect player.advice_after("{wander.long_trip}H")
    == "This trip can't be won. Press U to go back to turn 66."
  expect player.press("U").contains("Turn 66,") and player.ask() is not none
  expect advice_on(3, :wild, "khhllhH") == "This trip can't be won. Press U to go back to turn 5."
}

test "she's told if U may go back too far, and that fits the smallest terminal" {
  set_time_limit(120s)
  var player = Player.new(3284)
  player.session.resize((78, 24))
  expect player.advice_after("{wander.long_trip[..43]}H")
    == "No way home found. Press U to go back to turn 17. Or try u, then H."
  expect player.press("u".repeat(14)).contains("Turn 29,") and player.ask() is not none
}

test "an earlier hint's win helps a later offer" {
  set_time_limit(120s)
  var player = Player.new(3284)
  expect player.advice_after("{wander.long_trip[..28]}H")
    == "Hint: press i. You can be home in 32 turns."

  // Without that hint she's offered turn 17, as in the test above.
  expect player.advice_after("{wander.long_trip[28..43]}H")
    == "No way home found. Press U to go back to turn 29. Or try u, then H."
  expect player.line(news_row) == "You bounce on across Coot Eyot."
}

test "a position that's too hard to settle offers one that isn't" {
  var player = Player.new(42)
  expect player.advice_after("ihhllhhh gtgs si i gftfttaalfjH")
    == "No way home found. Press U to go back to turn 29."
  expect player.press("U").contains("Turn 29,")
  player.follow_hints_to_a_win(Int.max_value())
}
