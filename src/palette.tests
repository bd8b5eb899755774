import colors { ColorSupport }
import ./glyphs { as_shown, backdrop }

test "each kind of key, and each kind of cell, has its own color on any color terminal" {
  support: ColorSupport = each(:ansi16, :ansi256, :true_color)
  styles = [safe_key, sinking_key, goal_key, mist, water, current, log, stone, grass]
  for index, style in styles {
    for other in styles[..index] {
      expect as_shown(style, support).background != as_shown(other, support).background
    }
  }
}

test "the warning is like nothing else that a stone's cell can have, with color or without" {
  support: ColorSupport = each(:no_color, :ansi16, :ansi256, :true_color)
  other = each(safe_key, goal_key, stone, carrier)
  expect as_shown(sinking_key, support) != as_shown(other, support)
}

test "a hinted key is like no other, and still warns, with color or without" {
  support: ColorSupport = each(:no_color, :ansi16, :ansi256, :true_color)
  key = each(safe_key, sinking_key, goal_key)
  other = each(safe_key, sinking_key, goal_key, stone, log, grass, carrier)
  expect as_shown(hinted(key), support) != as_shown(other, support)
  expect as_shown(hinted(key), support).underline == (key == sinking_key)
}

test "a hinted key has a bright background that nothing else has, on any color terminal" {
  (support, pink) = each(
    (ColorSupport.ansi16, u8(13)),
    (ColorSupport.ansi256, u8(213)),
    (ColorSupport.true_color, u8(213)),
  )

  behind = backdrop(as_shown(hinted(each(safe_key, sinking_key, goal_key)), support))
  expect behind == :numbered(pink)
  keys = [safe_key, sinking_key, goal_key]
  cells = [mist, water, current, log, stone, grass, address, carrier]
  for other in keys[..] + cells[..] { expect behind != backdrop(as_shown(other, support)) }
}
