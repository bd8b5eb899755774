// What thick mist hides, and that it changes nothing else.
import ../app { App }
import ../round { Water }
import ../trip { Mist }
import ../view { time_per_demo_turn }
import ../wander { quick_win }
import ./player { Player, news_row, status_row }

const misty = "░░░"

test "thick mist clears only as far as her height" {
  var player = Player.new(mist: :thick)
  player.press_and_land("lll")
  expect player.cell(10, 8).contains("@") and player.screen().contains("Height 4")
  expect player.cell(12, 11).contains("2")
  for (x, y) in [(14, 8), (13, 11)] { expect player.cell(x, y) is "   " | " ~ " | " ¦ " }
  for (x, y) in [(15, 8), (10, 3), (14, 11)] { expect player.cell(x, y) == misty }
}

test "thick mist hides nothing that a higher bounce could land on, and that stays clear" {
  var player = Player.new(mist: :thick)
  expect player.cell(3, 8) == "l4 " and player.cell(3, 7) == misty and player.cell(4, 8) == misty
  player.press_and_land("k")
  expect player.cell(3, 8) == " 4 "
}

test "thick mist stays clear until the turn is undone, and is as thick after a retry" {
  var player = Player.new(mist: :thick)
  scouted = player.map_after("lll")
  player.press_and_land("dhhl")
  expect player.cell(12, 11).contains("2")
  expect player.cell(14, 11).contains("4") and player.cell(17, 10).contains("4")
  expect player.cell(11, 14) == misty and player.cell(11, 1) == " ✉ "
  for keys in ["uuuu", "Rlll", "wHU", "?\r", "V\r", "q"] {
    expect player.map_after(keys) == scouted
  }
}

test "the mist is as thick while she's in the air" {
  var player = Player.new(mist: :thick)
  _ = player.press("llld")
  expect player.cell(11, 8) == " @ " and player.cell(15, 8) == misty
}

test "the replay has the player's mist" {
  var player = Player.new(mist: :thick), watcher = Player.new(mist: :thick)
  _ = watcher.press("V")
  expect watcher.watch(time_per_demo_turn * 3).contains("Turn 3,")
  expect watcher.map_after("") == player.map_after("lll")
}

test "the next river has the same mist" {
  var player = Player.new(mist: :thick)
  expect player.advice_after(quick_win)
    == "4 under par, with 0 undos. Press Enter for the next river."
  screen = player.press(each("\r", "N"))
  expect screen.contains("brisk river 2") and screen.contains("par 39")
  player.press_and_land("lkdlhhi")
  expect player.cell(14, 7).contains("@") and player.screen().contains("Height 4")
  expect player.cell(18, 7) != misty and player.cell(19, 7) == misty and player.cell(14, 2) == misty
}

test "a hint is the same in thick mist, and clears none of it" {
  mist = each(Mist.all)
  var player = Player.new(3, :wild, mist)
  player.press_and_land("khhll")
  expect player.advice_after("H") == "Hint: press d. You can be home in 22 turns."
  expect (player.cell(18, 10) == misty) == (mist is :thick)
}

test "the same keys give the same game in either mist, and only the map differs" (
  number: u32,
  water: Water,
  choices: [u8; 20],
) {
  set_time_limit(120s)
  var thin = Player.new(number, water, :thin), thick = Player.new(number, water, :thick)
  route = thin.winning_keys()
  keys = "wasdtfghijkl uuuHHHUUURNV?\r\r".char_list()
  opening: List<Text> = [route[..choices[0] % (route.size + 1)]]
  for typed in opening + choices[1..].map(choice => "{keys[choice % keys.size]}") {
    thin.press_and_land(typed)
    thick.press_and_land(typed)
    expect thick.app == App { ..thin.app, mist: :thick }
    (thin_lines, thick_lines) = (thin.frame().runs(), thick.frame().runs())
    expect thin_lines[status_row] == thick_lines[status_row]
    expect thin_lines[news_row..] == thick_lines[news_row..]
  }
}
