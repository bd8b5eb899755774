// The map, the pads and the animation.
import extra/tui
import ../glyphs
import ../grid { Spot }
import ../round { Water }
import ../trip { Mist }
import ../view { time_per_cell }
import ./player { Player, status_row }

test "the map and the status line are true after every turn of a trip" (number: u32, water: Water) {
  set_time_limit(120s)
  var player = Player.new(number, water, each(Mist.all))
  player.expect_true_map()
  keys = player.winning_keys().char_list()
  for index, key in keys {
    player.press_and_land("{key}")
    status = player.line(status_row)
    now = player.app.game.trip
    expect status.contains("Height {now.carrier.height}   Turn {index + 1}, par {keys.size}")
    expect status.count("✉") == now.letters.size
    player.expect_true_map()
  }
}

test "the map is true wherever she wanders" (number: u32, water: Water, choices: [u8; 20]) {
  set_time_limit(120s)
  var player = Player.new(number, water, each(Mist.all))

  // From the start, she would seldom leave the bank.
  route = player.winning_keys()
  _ = player.press(route[..route.size / 4])
  for choice in choices {
    map = player.map()
    lit = grid.all_spots()
      .filter_map(spot => map.text(spot).chars.first_where(symbol => symbol is 'a'..='z'))
    player.press_and_land(if lit.is_empty() { "u" } else { "{lit[choice % lit.size]}" })
    player.expect_true_map()
  }
}

test "the map is true at once after a wait, an undo or a retry, even in mid-air" {
  var player = Player.new()
  _ = player.press(each("k ", "lu", "llu", "llR", "llN"))
  player.expect_true_map()
}

test "a stone keeps showing its lean while a log is still on its way down a diverted current" {
  below = Spot { x: 7, y: 11 }
  var player = Player.new(30)
  expect player.press("ttklh").contains("turns the current")
  player.let_her_land()
  expect player.app.game.trip.river.logs.has(Spot { x: 7, y: 10 })
  expect player.map().text(below).chars.any(symbol => symbol is '<' | '>')
}

test "she hides neither the log nor the lean of the stone that's beneath her" {
  (keys, text) = each(("llkd", "║@║"), ("tgllhw", "@1>"))
  var player = Player.new()
  player.press_and_land(keys)
  expect player.map().text(player.app.game.trip.carrier.spot) == text
}

test "nothing is drawn in its background's color, even with 16 colors" (number: u32, water: Water) {
  var player = Player.new(number, water), styles = List<tui.Style>()
  for key in "{player.winning_keys()}Rlllhh?".chars {
    _ = player.press("{key}")
    for line in player.frame().runs() {
      for run in line { styles.push_unique(run.style) }
    }
  }

  for style in styles {
    shown = glyphs.as_shown(style, :ansi16)
    expect shown.color != shown.background or shown.color is :usual
  }
}

test "the pads preview the next bounce from where she is now" {
  var player = Player.new()
  expect player.press("l").contains(each("LOWER: 1", "HIGHER: 3", "f bank", "l leaves 1"))
}

test "she's seen in the air before the stone takes her weight" {
  var player = Player.new()
  expect player.press("l").contains(" @  4 ")
  expect player.watch(50ms).contains(" @2")
}

test "while she's in the air, the stone that she left is still worn" {
  var player = Player.new()
  _ = player.press("ll")
  expect player.map().text(Spot { x: 3, y: 8 }) == " 2 "
}

test "a bounce is shown over each cell on its way, with no keys lit until she lands" {
  (key, dx, dy) = each(("i", 0, -1), ("j", -1, 0), ("k", 0, 1), ("l", 1, 0))
  var player = Player.new()
  _ = player.press("ll")
  from = player.app.game.trip.carrier.spot
  _ = player.press(key)
  for flown in 1..=3 {
    map = player.map()
    expect grid.all_spots().filter(spot => map.text(spot).contains("@"))
      == [Spot { x: from.x + dx * flown, y: from.y + dy * flown }]
    expect grid.all_spots().all(spot => map.cell(spot).all(glyph => glyph.symbol is not 'a'..='z'))
    _ = player.watch(time_per_cell)
  }

  player.expect_true_map()
}

test "she keeps bouncing on an island, and swims after a splash" {
  var player = Player.new()
  expect player.press("llld").contains("A letter for Alder Isle")
  player.let_her_land()
  expect player.screen() != player.watch(500ms)
  expect player.press("Rh").contains("° ✉ °")
}

test "she keeps bouncing on a stone at no cost to it, and rests on a bank" {
  var player = Player.new()
  expect player.screen() == player.watch(350ms)
  _ = player.press("l")
  landed = player.app.game.trip
  expect player.watch(100ms) != player.watch(350ms)
  expect player.app.game.trip == landed
}
