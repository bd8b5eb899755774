import ./glyphs
import ./grid { Spot }
import ./round { Round, Water }
import ./wander { nearly_won, quick_win }
import ./play/player { Player, advice_on, advice_row, news_row, status_row }

test "she's told why she can't wait on a stone, leave the map or go on from a splash" {
  (keys, reason) =
    each(("l ", "until you reach a bank"), ("j", "leave the map"), ("hh", "trip is over"))
  var player = Player.new()
  expect player.press(keys).contains(reason)
}

test "the pads preview the next bounce from where she is now" {
  var player = Player.new()
  expect player.press("l").contains(each("LOWER: 1", "HIGHER: 3", "f bank", "l leaves 1"))
}

test "after u or U, she's told to take letters only if she has some" {
  var player = Player.new()
  expect player.advice_after("{nearly_won}u") == "The bag is empty. Get home on what's left!"
  expect player.line(news_row) == "Get back to ⌂."
  expect player.press("uu")
    .contains(each("Turn 18,", "Mail ✉  ", "Take a letter to every ✉, and get back to ⌂."))
  screen = player.press("R{nearly_won}hHU")
  expect screen.contains("Turn 21,") and screen.contains("Get back to ⌂.")
}

test "at every turn that she comes back to, she's told just what's left to do" (
  number: u32,
  water: Water,
) {
  set_time_limit(120s)
  var player = Player.new(number, water)
  _ = player.press(player.winning_keys())
  while player.app.game.turns() > 0 {
    // Her portrait, which is lower down, always has a mailbag.
    words = player.press("u").lines()[..=advice_row].join("\n").lower_ascii()
    has_letters = not player.app.game.trip.letters.is_empty()
    expect words.contains("get back to ⌂.")
    for call_to_deliver in ["letter", "✉"] { expect words.contains(call_to_deliver) == has_letters }
  }
}

test "a win is scored against par" {
  // The logs repeat every five turns, so the tested route still wins after five waits.
  var player = Player.new()
  expect player.press("     {player.winning_keys()}").contains("5 over par, with 0 undos.")
  expect player.press("Rllldhhlafjakahitwdjjf").contains("5 under par, with 0 undos.")
}

test "she's told when only water is in reach, and when her bag is empty" {
  var player = Player.new()
  expect not player.press("igil").contains(each("only water in reach", "The bag is empty"))
  expect player.press("d").contains("only water in reach")
  expect player.press("R{player.winning_keys()}u").contains("The bag is empty")
}

test "she's seen in the air before the stone takes her weight" {
  var player = Player.new()
  expect player.press("l").contains(" @  4 ")
  expect player.watch(50ms).contains(" @2")
}

test "while she's in the air, the stone that she left is still worn" {
  var player = Player.new()
  _ = player.press("ll")
  expect player.map().text(Spot { x: 3, y: 8 }) == " 2 "
}

test "she keeps bouncing on an island, and swims after a splash" {
  var player = Player.new()
  expect player.press("llld").contains("A letter for Alder Isle")
  player.let_her_land()
  expect player.screen() != player.watch(500ms)
  expect player.press("Rh").contains("° ✉ °")
}

test "she keeps bouncing on a stone at no cost to it, and rests on a bank" {
  var player = Player.new()
  expect player.screen() == player.watch(350ms)
  _ = player.press("l")
  landed = player.app.game.trip
  expect player.watch(100ms) != player.watch(350ms)
  expect player.app.game.trip == landed
}

test "the map and the status line are true after every turn of a trip" (number: u32, water: Water) {
  set_time_limit(120s)
  var player = Player.new(number, water, each(Mist.all))
  player.expect_true_map()
  keys = player.winning_keys().char_list()
  for index, key in keys {
    player.press_and_land("{key}")
    status = player.line(status_row)
    now = player.app.game.trip
    expect status.contains("Height {now.carrier.height}   Turn {index + 1}, par {keys.size}")
    expect status.count("✉") == now.letters.size
    player.expect_true_map()
  }
}

test "the map is true wherever she wanders" (number: u32, water: Water, choices: [u8; 20]) {
  set_time_limit(120s)
  var player = Player.new(number, water, each(Mist.all))

  // From the start, she would seldom leave the bank.
  route = player.winning_keys()
  _ = player.press(route[..route.size / 4])
  for choice in choices {
    map = player.map()
    lit = grid.all_spots()
      .filter_map(spot => map.text(spot).chars.first_where(symbol => symbol is 'a'..='z'))
    player.press_and_land(if lit.is_empty() { "u" } else { "{lit[choice % lit.size]}" })
    player.expect_true_map()
  }
}

test "a bounce is shown over each cell on its way, with no keys lit until she lands" {
  (key, dx, dy) = each(("i", 0, -1), ("j", -1, 0), ("k", 0, 1), ("l", 1, 0))
  var player = Player.new()
  _ = player.press("ll")
  from = player.app.game.trip.carrier.spot
  _ = player.press(key)
  for flown in 1..=3 {
    map = player.map()
    expect grid.all_spots().filter(spot => map.text(spot).contains("@"))
      == [Spot { x: from.x + dx * flown, y: from.y + dy * flown }]
    expect grid.all_spots().all(spot => map.cell(spot).all(glyph => glyph.symbol is not 'a'..='z'))
    _ = player.watch(time_per_cell)
  }

  player.expect_true_map()
}

test "the map is true at once after a wait, an undo or a retry, even in mid-air" {
  var player = Player.new()
  _ = player.press(each("k ", "lu", "llu", "llR", "llN"))
  player.expect_true_map()
}

test "nothing is drawn in its background's color, even with 16 colors" (number: u32, water: Water) {
  var player = Player.new(number, water), styles = List<tui.Style>()
  for key in "{player.winning_keys()}Rlllhh?".chars {
    _ = player.press("{key}")
    for line in player.frame().runs() {
      for run in line { styles.push_unique(run.style) }
    }
  }

  for style in styles {
    shown = glyphs.as_shown(style, :ansi16)
    expect shown.color != shown.background or shown.color is :usual
  }
}

test "a stone keeps showing its lean while a log is still on its way down a diverted current" {
  below = Spot { x: 7, y: 11 }
  var player = Player.new(30)
  expect player.press("ttklh").contains("turns the current")
  player.let_her_land()
  expect player.app.game.trip.river.logs.has(Spot { x: 7, y: 10 })
  expect player.map().text(below).chars.any(symbol => symbol is '<' | '>')
}

test "she hides neither the log nor the lean of the stone that's beneath her" {
  (keys, text) = each(("llkd", "║@║"), ("tgllhw", "@1>"))
  var player = Player.new()
  player.press_and_land(keys)
  expect player.map().text(player.app.game.trip.carrier.spot) == text
}

test "a hint names the one lit key that doesn't lose, and takes no turn" {
  var player = Player.new(3, :wild)
  player.press_and_land("khhll")
  before = player.screen()
  mine = player.app.game.trip
  expect player.ask() is some(("d", count)) and count >= 20
  expect player.app.game.trip == mine and before.contains(each("Turn 5,", "d sinks it"))
  for row, line in player.screen().lines() {
    expect (line == before.lines()[row]) == (row != advice_row)
  }
}

test advice_on {
  3, :wild, "khhllsawt"       => ""
  3, :wild, "khhllsawtH"      => "This trip can't be won. Press U to go back to turn 5."
  3, :calm, "kllthdfhtsfdhgH" => "This trip can't be won. Press U to go back to turn 13."
  3695, :wild, "lhH"          => "This trip can't be won. Press U to go back to turn 1."
  1, :calm, "lllwH"           => "This trip can't be won. Press U to go back to turn 3."
  1, :calm, "{nearly_won}HH"  => "Hint: press j. You can be home in 1 turn."
}

test "with only water in reach, she's told that she can wait if she's on a bank" {
  wait_or_undo = "There's only water in reach. Press space to wait, or u to undo."
  var player = Player.new(65, :brisk)
  expect player.advice_after("llj") == wait_or_undo
  expect player.advice_after(" ") == wait_or_undo
  expect player.advice_after(" ") == ""
  expect player.advice_after("hhdhgthlajafiwjf").starts_with("1 over par, with 0 undos.")

  expect advice_on(7, :brisk, "lllhdswgkhil") == wait_or_undo
  expect advice_on(1, :calm, "igild") == "There's only water in reach. Press u to undo."
}

test hint_text {
  :way_home([:wait, :wait])                      => "Hint: press space. You can be home in 2 turns."
  :unsettled(Offer { turn: 5 })                  => "No way home found. Press U to go back to turn 5."
  :lost(Offer { turn: 5, may_be_too_far: true }) => "This trip can't be won. Press U to go back to turn 5. Or try u, then H."
}

test "following the hints wins, with a count that falls from at most par" (
  number: u32,
  water: Water,
) {
  set_time_limit(120s)
  var player = Player.new(number, water)
  player.follow_hints_to_a_win(player.app.game.round.tested_route.size)
  expect player.screen().contains("with 0 undos and {player.app.game.turns()} hints.")
}

test "on the route that V shows, H names a key and counts at most the rest of par" {
  (number, water, keys, rest) = each(
    (u32(3695), Water.wild, "l", 33),
    (u32(3695), Water.wild, "liu", 33),
    (u32(2927), Water.calm, "hh", 37),
    (u32(5498), Water.wild, "llh", 29),
  )
  var player = Player.new(number, water)
  _ = player.press(keys)
  expect player.ask() is some((_, count)) and count <= rest
}

test "at every turn of that route, even after a slip that's undone, H is within par" (
  number: u32,
  water: Water,
  choice: u8,
) {
  set_time_limit(120s)
  round = Round.new(number, water)
  var on_route = Game(round)
  for turn, move in round.tested_route {
    var asker = copy on_route
    asker.ask_for_hint()
    expect asker.hint is some(:way_home(route)) and turn + route.size <= round.tested_route.size

    on_route.play(trip.all_moves[choice % trip.all_moves.size])
    if on_route.turns() > turn { on_route.undo() }
    on_route.play(move)
  }
}

test "a hint outlasts a refused key, the rules, the replay and the question about quitting" {
  var player = Player.new()
  (keys, idle_key) = each(("H", "u"), ("H", "d"), ("lH", " "), ("lH", "q\r"), ("lllwH", "l"))
  answer = player.advice_after(keys)
  expect player.app.game.hint is not none
  expect player.advice_after(each(idle_key, "?\r", "V\r")) == answer
}

test "a hint goes when the trip changes or starts afresh" {
  var asker = Player.new(), other = Player.new()
  key = each("g", " ", "u", "R", "N")
  _ = (asker.press("kH{key}"), other.press("k{key}"))
  expect asker.frame().runs() == other.frame().runs()
}

test "H does nothing after a win, or on any other screen" {
  var player = Player.new()
  (keys, columns) = each((player.winning_keys(), 80), ("l?", 80), ("lV", 80), ("lq", 80), ("l", 60))
  _ = player.press(keys)
  player.session.resize((columns, 24))
  before = player.app
  _ = player.press("H")
  expect player.app == before
}

test "U is the same as u that many times, and H then names a key" {
  (number, water, keys, undos, good_keys) = each(
    (u32(3), Water.wild, "khhllsawtH", 4, "d"),
    (u32(3), Water.calm, "kllthdfhtsfdhgH", 1, "fij"),
  )
  var player = Player.new(number, water), by_hand = Player.new(number, water)
  expect player.press("{keys}U") == by_hand.press(keys + "u".repeat(undos))
  expect player.app == by_hand.app and player.app.game.undo_count == undos
  expect player.ask() is some((key, _)) and good_keys.contains(key)
}

test "U does nothing unless it's offered" {
  var player = Player.new()
  _ = player.press(each("lllw", "lH", "lllwHu", "lllwHU", "lllwHUw", "lllwH?", "lllwHV", "lllwHq"))
  before = player.app
  _ = player.press("U")
  expect player.app == before
}

test "the offer is still there after backing out of quitting" {
  var player = Player.new()
  expect player.press("lllwHq").contains("Abandon this trip?")
  player.session.send_event(:key(:escape, :plain))
  expect player.screen().contains("This trip can't be won. Press U to go back to turn 3.")
  expect player.press("U").contains("Turn 3,")
}

test "wherever she strays, H and U get her home" (number: u32, water: Water, choices: [u8; 20]) {
  set_time_limit(120s)
  var player = Player.new(number, water)
  route = player.winning_keys()
  _ = player.press(route[..choices[0] % route.size])
  for choice in choices {
    player.app.game.play(wander.dry_move(player.app.game.trip, choice) else break)
  }

  _ = player.press("HU")
  player.follow_hints_to_a_win(Int.max_value())
}

test "a win owns up to each answer, which only a retry takes back" {
  (number, water, keys, words) = each(
    (
      u32(3),
      Water.wild,
      "khhllsawtHUddlhtfiafsjkgdtiajfa",
      "3 under par, with 4 undos and 1 hint.",
    ),
    (u32(1), Water.calm, "{nearly_won}HHj", "4 under par, with 0 undos and 1 hint."),
    (u32(1), Water.calm, "{nearly_won}HHjH", "4 under par, with 0 undos and 1 hint."),
    (u32(1), Water.calm, "HdH?\rH{quick_win}", "4 under par, with 0 undos and 1 hint."),
    (u32(1), Water.calm, "HlHuH{quick_win}", "4 under par, with 1 undo and 3 hints."),
    (u32(1), Water.calm, "HlHR{quick_win}", "4 under par, with 0 undos."),
  )
  expect advice_on(number, water, keys) == "{words} Press Enter for the next river."
}

test "a new river starts the count of hints again" {
  var player = Player.new()
  _ = player.press(each("HN", "H{player.winning_keys()}\r"))
  expect player.press(player.winning_keys()).contains("with 0 undos. Press")
}

test "a score in the thousands still fits" {
  words = "1000 over par, with 1,003 undos and 1,000 hints."
  expect win_advice(words).starts_with(words) and win_advice(words).size <= 78
}

test "a hinted key keeps its warning, on the map and on its pad" {
  var player = Player.new(3, :wild, each(Mist.all))
  player.press_and_land("khhll")
  expect player.letters_that_stand_out().is_empty()
  _ = player.press("H")
  warning = tui.Run { text: "d", style: palette.hinted(palette.sinking_key) }
  expect player.frame().runs().count(line => line.has(warning)) == 2
}

test "a trip that was lost a thousand turns ago gets the same answer" {
  var player = Player.new(3, :wild)
  for move in wander.moves_of("khhllsaw" + "hf".repeat(500)) { player.app.game.play(move) }
  expect player.press("U").contains("Turn 1008,")
  expect player.advice_after("H") == "This trip can't be won. Press U to go back to turn 5."
  expect player.press("U").contains("Turn 5,") and player.app.game.undo_count == 1003
}

test "U goes back one turn if that will do, however hard the turns before it are" {
  var player = Player.new(3284)
  expect player.advice_after("{wander.long_trip}H")
    == "This trip can't be won. Press U to go back to turn 66."
  expect player.press("U").contains("Turn 66,") and player.ask() is not none
  expect advice_on(3, :wild, "khhllhH") == "This trip can't be won. Press U to go back to turn 5."
}

test "she's told if U may go back too far, and that fits the smallest terminal" {
  set_time_limit(120s)
  var player = Player.new(3284)
  player.session.resize((78, 24))
  expect player.advice_after("{wander.long_trip[..43]}H")
    == "No way home found. Press U to go back to turn 17. Or try u, then H."
  expect player.press("u".repeat(14)).contains("Turn 29,") and player.ask() is not none
}

test "a position that's too hard to settle offers one that isn't" {
  var player = Player.new(42)
  expect player.advice_after("ihhllhhh gtgs si i gftfttaalfjH")
    == "No way home found. Press U to go back to turn 29."
  expect player.press("U").contains("Turn 29,")
  player.follow_hints_to_a_win(Int.max_value())
}

const misty = "░░░"

test "thick mist clears only as far as her height" {
  var player = Player.new(mist: :thick)
  player.press_and_land("lll")
  expect player.cell(10, 8).contains("@") and player.screen().contains("Height 4")
  expect player.cell(12, 11).contains("2")
  for (x, y) in [(14, 8), (13, 11)] { expect player.cell(x, y) is "   " | " ~ " | " ¦ " }
  for (x, y) in [(15, 8), (10, 3), (14, 11)] { expect player.cell(x, y) == misty }
}

test "thick mist hides nothing that a higher bounce could land on, and that stays clear" {
  var player = Player.new(mist: :thick)
  expect player.cell(3, 8) == "l4 " and player.cell(3, 7) == misty and player.cell(4, 8) == misty
  player.press_and_land("k")
  expect player.cell(3, 8) == " 4 "
}

test "thick mist stays clear until the turn is undone, and is as thick after a retry" {
  var player = Player.new(mist: :thick)
  scouted = player.map_after("lll")
  player.press_and_land("dhhl")
  expect player.cell(12, 11).contains("2")
  expect player.cell(14, 11).contains("4") and player.cell(17, 10).contains("4")
  expect player.cell(11, 14) == misty and player.cell(11, 1) == " ✉ "
  for keys in ["uuuu", "Rlll", "wHU", "?\r", "V\r", "q"] {
    expect player.map_after(keys) == scouted
  }
}

test "the mist is as thick while she's in the air" {
  var player = Player.new(mist: :thick)
  _ = player.press("llld")
  expect player.cell(11, 8) == " @ " and player.cell(15, 8) == misty
}

test "the replay has the player's mist" {
  var player = Player.new(mist: :thick), watcher = Player.new(mist: :thick)
  _ = watcher.press("V")
  expect watcher.watch(time_per_demo_turn * 3).contains("Turn 3,")
  expect watcher.map_after("") == player.map_after("lll")
}

test "the next river has the same mist" {
  var player = Player.new(mist: :thick)
  expect player.advice_after(quick_win)
    == "4 under par, with 0 undos. Press Enter for the next river."
  screen = player.press(each("\r", "N"))
  expect screen.contains("brisk river 2") and screen.contains("par 39")
  player.press_and_land("lkdlhhi")
  expect player.cell(14, 7).contains("@") and player.screen().contains("Height 4")
  expect player.cell(18, 7) != misty and player.cell(19, 7) == misty and player.cell(14, 2) == misty
}

test "a hint is the same in thick mist, and clears none of it" {
  mist = each(Mist.all)
  var player = Player.new(3, :wild, mist)
  player.press_and_land("khhll")
  expect player.advice_after("H") == "Hint: press d. You can be home in 22 turns."
  expect (player.cell(18, 10) == misty) == (mist is :thick)
}

test "the same keys give the same game in either mist, and only the map differs" (
  number: u32,
  water: Water,
  choices: [u8; 20],
) {
  set_time_limit(120s)
  var thin = Player.new(number, water, :thin), thick = Player.new(number, water, :thick)
  route = thin.winning_keys()
  keys = "wasdtfghijkl uuuHHHUUURNV?\r\r".char_list()
  opening: List<Text> = [route[..choices[0] % (route.size + 1)]]
  for typed in opening + choices[1..].map(choice => "{keys[choice % keys.size]}") {
    thin.press_and_land(typed)
    thick.press_and_land(typed)
    expect thick.app == App { ..thin.app, mist: :thick }
    (thin_lines, thick_lines) = (thin.frame().runs(), thick.frame().runs())
    expect thin_lines[status_row] == thick_lines[status_row]
    expect thin_lines[news_row..] == thick_lines[news_row..]
  }
}
