// The news, the advice and the score.
import ../round { Water }
import ../wander { nearly_won, quick_win }
import ./player { Player, advice_on, advice_row, news_row }

test "the first trip in README.md goes as it's shown" {
  var player = Player.new()
  _ = player.press("llld")
  expect player.line(news_row) == "A letter for Alder Isle, right through the slot!"
  expect player.advice_after("hhlafjfwidakkgadjj")
    == "4 under par, with 0 undos. Press Enter for the next river."
  expect player.line(news_row) == "Home and dry, with every letter delivered!"
}

test "the news tells of a wait, a bank and a log" {
  (keys, news) = each(
    (" ", "You lean on the stick and watch the logs go by."),
    ("k", "You're on the home bank, where you can stop and wait."),
    ("llkd", "Tok! A log rolls under you, and drifts on."),
  )
  var player = Player.new()
  _ = player.press(keys)
  expect player.line(news_row) == news
}

test "she's told why she can't wait on a stone, leave the map or go on from a splash" {
  (keys, reason) =
    each(("l ", "until you reach a bank"), ("j", "leave the map"), ("hh", "trip is over"))
  var player = Player.new()
  expect player.press(keys).contains(reason)
}

test "after u or U, she's told to take letters only if she has some" {
  var player = Player.new()
  expect player.advice_after("{nearly_won}u") == "The bag is empty. Get home on what's left!"
  expect player.line(news_row) == "Get back to ⌂."
  expect player.press("uu")
    .contains(each("Turn 18,", "Mail ✉  ", "Take a letter to every ✉, and get back to ⌂."))
  screen = player.press("R{nearly_won}hHU")
  expect screen.contains("Turn 21,") and screen.contains("Get back to ⌂.")
}

test "at every turn that she comes back to, she's told just what's left to do" (
  number: u32,
  water: Water,
) {
  set_time_limit(120s)
  var player = Player.new(number, water)
  _ = player.press(player.winning_keys())
  while player.app.game.turns() > 0 {
    // Her portrait, which is lower down, always has a mailbag.
    words = player.press("u").lines()[..=advice_row].join("\n").lower_ascii()
    has_letters = not player.app.game.trip.letters.is_empty()
    expect words.contains("get back to ⌂.")
    for call_to_deliver in ["letter", "✉"] { expect words.contains(call_to_deliver) == has_letters }
  }
}

test "she's told when only water is in reach, and when her bag is empty" {
  var player = Player.new()
  expect not player.press("igil").contains(each("only water in reach", "The bag is empty"))
  expect player.press("d").contains("only water in reach")
  expect player.press("R{player.winning_keys()}u").contains("The bag is empty")
}

test "with only water in reach, she's told that she can wait if she's on a bank" {
  wait_or_undo = "There's only water in reach. Press space to wait, or u to undo."
  var player = Player.new(65, :brisk)
  expect player.advice_after("llj") == wait_or_undo
  expect player.advice_after(" ") == wait_or_undo
  expect player.advice_after(" ") == ""
  expect player.advice_after("hhdhgthlajafiwjf").starts_with("1 over par, with 0 undos.")

  expect advice_on(7, :brisk, "lllhdswgkhil") == wait_or_undo
  expect advice_on(1, :calm, "igild") == "There's only water in reach. Press u to undo."
}

test "a win is scored against par" {
  // The logs repeat every five turns, so the tested route still wins after five waits.
  var player = Player.new()
  expect player.press("     {player.winning_keys()}").contains("5 over par, with 0 undos.")
  expect player.press("Rllldhhlafjakahitwdjjf").contains("5 under par, with 0 undos.")
}

test "a win owns up to each answer, which only a retry takes back" {
  (number, water, keys, words) = each(
    (
      u32(3),
      Water.wild,
      "khhllsawtHUddlhtfiafsjkgdtiajfa",
      "3 under par, with 4 undos and 1 hint.",
    ),
    (u32(1), Water.calm, "{nearly_won}HHj", "4 under par, with 0 undos and 1 hint."),
    (u32(1), Water.calm, "{nearly_won}HHjH", "4 under par, with 0 undos and 1 hint."),
    (u32(1), Water.calm, "HdH?\rH{quick_win}", "4 under par, with 0 undos and 1 hint."),
    (u32(1), Water.calm, "HlHuH{quick_win}", "4 under par, with 1 undo and 3 hints."),
    (u32(1), Water.calm, "HlHR{quick_win}", "4 under par, with 0 undos."),
  )
  expect advice_on(number, water, keys) == "{words} Press Enter for the next river."
}

test "a new river starts the count of hints again" {
  var player = Player.new()
  _ = player.press(each("HN", "H{player.winning_keys()}\r"))
  expect player.press(player.winning_keys()).contains("with 0 undos. Press")
}

test "the words after a score are shortened only if the line wouldn't fit" {
  set_time_limit(120s)
  (waits, advice) = each(
    (15, "11 over par, with 1,000 undos and 1,000 hints. Press Enter for the next river."),
    (105, "101 over par, with 1,000 undos and 1,000 hints. Enter goes on."),
  )
  var player = Player.new()
  player.session.resize((78, 24))
  expect player.advice_after("hHu".repeat(1000) + " ".repeat(waits) + quick_win) == advice
}
