import ./round { Round, Water }
import ./wander { nearly_won }
import ./play/player { Player, advice_on, advice_row }

test "a hint names the one lit key that doesn't lose, and takes no turn" {
  var player = Player.new(3, :wild)
  player.press_and_land("khhll")
  before = player.screen()
  mine = player.app.game.trip
  expect player.ask() is some(("d", count)) and count >= 20
  expect player.app.game.trip == mine and before.contains(each("Turn 5,", "d sinks it"))
  for row, line in player.screen().lines() {
    expect (line == before.lines()[row]) == (row != advice_row)
  }
}

test advice_on {
  3, :wild, "khhllsawt"       => ""
  3, :wild, "khhllsawtH"      => "This trip can't be won. Press U to go back to turn 5."
  3, :calm, "kllthdfhtsfdhgH" => "This trip can't be won. Press U to go back to turn 13."
  3695, :wild, "lhH"          => "This trip can't be won. Press U to go back to turn 1."
  1, :calm, "lllwH"           => "This trip can't be won. Press U to go back to turn 3."
  1, :calm, "{nearly_won}HH"  => "Hint: press j. You can be home in 1 turn."
}

test hint_text {
  :way_home([:wait, :wait])                      => "Hint: press space. You can be home in 2 turns."
  :unsettled(Offer { turn: 5 })                  => "No way home found. Press U to go back to turn 5."
  :lost(Offer { turn: 5, may_be_too_far: true }) => "This trip can't be won. Press U to go back to turn 5. Or try u, then H."
}

test "following the hints wins, with a count that falls from at most par" (
  number: u32,
  water: Water,
) {
  set_time_limit(120s)
  var player = Player.new(number, water)
  player.follow_hints_to_a_win(player.app.game.round.tested_route.size)
  expect player.screen().contains("with 0 undos and {player.app.game.turns()} hints.")
}

test "on the route that V shows, H names a key and counts at most the rest of par" {
  (number, water, keys, rest) = each(
    (u32(3695), Water.wild, "l", 33),
    (u32(3695), Water.wild, "liu", 33),
    (u32(2927), Water.calm, "hh", 37),
    (u32(5498), Water.wild, "llh", 29),
  )
  var player = Player.new(number, water)
  _ = player.press(keys)
  expect player.ask() is some((_, count)) and count <= rest
}

test "at every turn of that route, even after a slip that's undone, H is within par" (
  number: u32,
  water: Water,
  choice: u8,
) {
  set_time_limit(120s)
  round = Round.new(number, water)
  var on_route = Game(round)
  for turn, move in round.tested_route {
    var asker = copy on_route
    asker.ask_for_hint()
    expect asker.hint is some(:way_home(route)) and turn + route.size <= round.tested_route.size

    on_route.play(trip.all_moves[choice % trip.all_moves.size])
    if on_route.turns() > turn { on_route.undo() }
    on_route.play(move)
  }
}

test "a hint outlasts a refused key, the rules, the replay and the question about quitting" {
  var player = Player.new()
  (keys, idle_key) = each(("H", "u"), ("H", "d"), ("lH", " "), ("lH", "q\r"), ("lllwH", "l"))
  answer = player.advice_after(keys)
  expect player.app.game.hint is not none
  expect player.advice_after(each(idle_key, "?\r", "V\r")) == answer
}

test "a hint goes when the trip changes or starts afresh" {
  var asker = Player.new(), other = Player.new()
  key = each("g", " ", "u", "R", "N")
  _ = (asker.press("kH{key}"), other.press("k{key}"))
  expect asker.frame().runs() == other.frame().runs()
}

test "H does nothing after a win, or on any other screen" {
  var player = Player.new()
  (keys, columns) = each((player.winning_keys(), 80), ("l?", 80), ("lV", 80), ("lq", 80), ("l", 60))
  _ = player.press(keys)
  player.session.resize((columns, 24))
  before = player.app
  _ = player.press("H")
  expect player.app == before
}

test "U is the same as u that many times, and H then names a key" {
  (number, water, keys, undos, good_keys) = each(
    (u32(3), Water.wild, "khhllsawtH", 4, "d"),
    (u32(3), Water.calm, "kllthdfhtsfdhgH", 1, "fij"),
  )
  var player = Player.new(number, water), by_hand = Player.new(number, water)
  expect player.press("{keys}U") == by_hand.press(keys + "u".repeat(undos))
  expect player.app == by_hand.app and player.app.game.undo_count == undos
  expect player.ask() is some((key, _)) and good_keys.contains(key)
}

test "U does nothing unless it's offered" {
  var player = Player.new()
  _ = player.press(each("lllw", "lH", "lllwHu", "lllwHU", "lllwHUw", "lllwH?", "lllwHV", "lllwHq"))
  before = player.app
  _ = player.press("U")
  expect player.app == before
}

test "the offer is still there after backing out of quitting" {
  var player = Player.new()
  expect player.press("lllwHq").contains("Abandon this trip?")
  player.session.send_event(:key(:escape, :plain))
  expect player.screen().contains("This trip can't be won. Press U to go back to turn 3.")
  expect player.press("U").contains("Turn 3,")
}

test "wherever she strays, H and U get her home" (number: u32, water: Water, choices: [u8; 20]) {
  set_time_limit(120s)
  var player = Player.new(number, water)
  route = player.winning_keys()
  _ = player.press(route[..choices[0] % route.size])
  for choice in choices {
    player.app.game.play(wander.dry_move(player.app.game.trip, choice) else break)
  }

  _ = player.press("HU")
  player.follow_hints_to_a_win(Int.max_value())
}

test "a score in the thousands still fits" {
  words = "1000 over par, with 1,003 undos and 1,000 hints."
  expect win_advice(words).starts_with(words) and win_advice(words).size <= 78
}

test "a hinted key keeps its warning, on the map and on its pad" {
  var player = Player.new(3, :wild, each(Mist.all))
  player.press_and_land("khhll")
  expect player.letters_that_stand_out().is_empty()
  _ = player.press("H")
  warning = tui.Run { text: "d", style: palette.hinted(palette.sinking_key) }
  expect player.frame().runs().count(line => line.has(warning)) == 2
}

test "a trip that was lost a thousand turns ago gets the same answer" {
  var player = Player.new(3, :wild)
  for move in wander.moves_of("khhllsaw" + "hf".repeat(500)) { player.app.game.play(move) }
  expect player.press("U").contains("Turn 1008,")
  expect player.advice_after("H") == "This trip can't be won. Press U to go back to turn 5."
  expect player.press("U").contains("Turn 5,") and player.app.game.undo_count == 1003
}

test "U goes back one turn if that will do, however hard the turns before it are" {
  var player = Player.new(3284)
  expect player.advice_after("{wander.long_trip}H")
    == "This trip can't be won. Press U to go back to turn 66."
  expect player.press("U").contains("Turn 66,") and player.ask() is not none
  expect advice_on(3, :wild, "khhllhH") == "This trip can't be won. Press U to go back to turn 5."
}

test "she's told if U may go back too far, and that fits the smallest terminal" {
  set_time_limit(120s)
  var player = Player.new(3284)
  player.session.resize((78, 24))
  expect player.advice_after("{wander.long_trip[..43]}H")
    == "No way home found. Press U to go back to turn 17. Or try u, then H."
  expect player.press("u".repeat(14)).contains("Turn 29,") and player.ask() is not none
}

test "a position that's too hard to settle offers one that isn't" {
  var player = Player.new(42)
  expect player.advice_after("ihhllhhh gtgs si i gftfttaalfjH")
    == "No way home found. Press U to go back to turn 29."
  expect player.press("U").contains("Turn 29,")
  player.follow_hints_to_a_win(Int.max_value())
}
