import colors { ColorSupport }
import ./glyphs { as_shown }

test "each kind of key, and each kind of cell, has its own color on any color terminal" {
  support: ColorSupport = each(:ansi16, :ansi256, :true_color)
  styles = [safe_key, sinking_key, goal_key, mist, water, current, log, stone, grass]
  for index, style in styles {
    for other in styles[..index] {
      expect as_shown(style, support).background != as_shown(other, support).background
    }
  }
}

test "the warning is like nothing else that a stone's cell can have, with color or without" {
  support: ColorSupport = each(:no_color, :ansi16, :ansi256, :true_color)
  other = each(safe_key, goal_key, stone, carrier)
  expect as_shown(sinking_key, support) != as_shown(other, support)
}
