// What H says, and how long its answer stays.
import extra/tui
import ../game { Game }
import ../palette
import ../round { Round, Water }
import ../trip { Mist }
import ../wander { nearly_won }
import ./player { Player, advice_on, advice_row }

test "a hint names the one lit key that doesn't lose, and takes no turn" {
  var player = Player.new(3, :wild)
  player.press_and_land("khhll")
  before = player.screen()
  mine = player.app.game.trip
  expect player.ask() is some(("d", count)) and count >= 20
  expect player.app.game.trip == mine and before.contains(each("Turn 5,", "d sinks it"))
  for row, line in player.screen().lines() {
    expect (line == before.lines()[row]) == (row != advice_row)
  }
}

test advice_on {
  3, :wild, "khhllsawt"       => ""
  3, :wild, "khhllsawtH"      => "This trip can't be won. Press U to go back to turn 5."
  3, :calm, "kllthdfhtsfdhgH" => "This trip can't be won. Press U to go back to turn 13."
  3695, :wild, "lhH"          => "This trip can't be won. Press U to go back to turn 1."
  1, :calm, "lllwH"           => "This trip can't be won. Press U to go back to turn 3."
  1, :calm, "{nearly_won}HH"  => "Hint: press j. You can be home in 1 turn."
}

test "a hinted key keeps its warning, on the map and on its pad" {
  var player = Player.new(3, :wild, each(Mist.all))
  player.press_and_land("khhll")
  expect player.letters_that_stand_out().is_empty()
  _ = player.press("H")
  warning = tui.Run { text: "d", style: palette.hinted(palette.sinking_key) }
  expect player.frame().runs().count(line => line.has(warning)) == 2
}

test "following the hints wins, with a count that falls from at most par" (
  number: u32,
  water: Water,
) {
  set_time_limit(120s)
  var player = Player.new(number, water)
  player.follow_hints_to_a_win(player.app.game.round.tested_route.size)
  expect player.screen().contains("with 0 undos and {player.app.game.turns()} hints.")
}

test "on the route that V shows, H names a key and counts at most the rest of par" {
  (number, water, keys, rest) = each(
    (u32(3695), Water.wild, "l", 33),
    (u32(3695), Water.wild, "liu", 33),
    (u32(2927), Water.calm, "hh", 37),
    (u32(5498), Water.wild, "llh", 29),
  )
  var player = Player.new(number, water)
  _ = player.press(keys)
  expect player.ask() is some((_, count)) and count <= rest
}

test "at every turn of that route, even after a slip that's undone, H is within par" (
  number: u32,
  water: Water,
  choice: u8,
) {
  set_time_limit(120s)
  round = Round.new(number, water)
  var on_route = Game(round)
  for turn, move in round.tested_route {
    var asker = copy on_route
    asker.ask_for_hint()
    expect asker.hint is some(:way_home(route)) and turn + route.size <= round.tested_route.size

    on_route.play(trip.all_moves[choice % trip.all_moves.size])
    if on_route.turns() > turn { on_route.undo() }
    on_route.play(move)
  }
}

test "after five waits at the start, H still counts no more than the whole of that route" {
  // A search alone finds a win of 32 turns here.
  var player = Player.new(4, :wild)
  expect player.press("     ").contains("Turn 5, par 22")
  expect player.ask() is some((_, 22))
}

test "a hint outlasts a refused key, the rules, the replay and the question about quitting" {
  var player = Player.new()
  (keys, idle_key) = each(("H", "u"), ("H", "d"), ("lH", " "), ("lH", "q\r"), ("lllwH", "l"))
  answer = player.advice_after(keys)
  expect player.app.game.hint is not none
  expect player.advice_after(each(idle_key, "?\r", "V\r")) == answer
}

test "a hint goes when the trip changes or starts afresh" {
  var asker = Player.new(), other = Player.new()
  key = each("g", " ", "u", "R", "N")
  _ = (asker.press("kH{key}"), other.press("k{key}"))
  expect asker.frame().runs() == other.frame().runs()
}

test "H does nothing after a win, or on any other screen" {
  var player = Player.new()
  (keys, columns) = each((player.winning_keys(), 80), ("l?", 80), ("lV", 80), ("lq", 80), ("l", 60))
  _ = player.press(keys)
  player.session.resize((columns, 24))
  before = player.app
  _ = player.press("H")
  expect player.app == before
}
