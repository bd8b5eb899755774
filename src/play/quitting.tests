// When q quits, and when it asks first.
import ./player { Player }

test "one stray q doesn't abandon a trip" {
  var player = Player.new()
  expect player.press("lq").contains("Abandon this trip?") and not player.session.has_quit()
  expect player.press("\rl").contains("Turn 2,")
  _ = player.press("qq")
  expect player.session.has_quit()
}

test "one q doesn't abandon a trip from the rules or the replay, even once that has been won" {
  var player = Player.new()
  _ = player.press("ll")
  mine = player.app.game.trip
  page = each("?", "V")
  _ = player.press(page)
  _ = player.watch(each(0s, 30s))
  expect player.press("q").contains("Abandon this trip?") and not player.session.has_quit()

  // Going back withdraws the first q.
  expect player.press("\r").contains("u undo") and player.app.game.trip == mine
  expect player.press("{page}q").contains("Abandon this trip?") and not player.session.has_quit()
  _ = player.press("q")
  expect player.session.has_quit()
}

test "one q doesn't abandon a trip on a terminal that has become too small" {
  var player = Player.new()
  _ = player.press(each("ll", "ll?", "llV"))
  player.session.resize((60, 20))
  expect player.press("q").contains("Abandon this trip?") and not player.session.has_quit()
  expect player.press("\r").contains("78 by 24")
  expect player.press("q").contains("Abandon this trip?") and not player.session.has_quit()
  _ = player.press("q")
  expect player.session.has_quit()
}

test "a finger that lands on both w and q doesn't lose a trip that undo would save" {
  var player = Player.new()
  _ = player.press("lll")
  mine = player.app.game.trip
  expect player.press("w").contains("Press u to undo that bounce")
  _ = player.press(each("", "?", "V"))
  expect player.press("q").contains("Abandon this trip?") and not player.session.has_quit()
  _ = player.press("\ru")
  expect player.app.game.trip == mine
  _ = player.press("wqq")
  expect player.session.has_quit()
}

test "one q quits from any page before a trip has begun, or after it has been won" {
  var player = Player.new()
  _ = player.press(each("", "lu", player.winning_keys()))
  _ = player.press(each("", "?", "V"))
  _ = player.watch(1s)
  _ = player.press("q")
  expect player.session.has_quit()
}
