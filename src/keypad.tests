import ./glyphs { Glyph, Glyphs }
import ./grid { Spot }
import ./sketch { corner, river_of }

fn at_the_bank() -> Trip { Trip.new(river_of(["H31", "H"]), corner, [:alder]) }

test "every move has its own key" {
  expect Set.of(trip.all_moves.map(move => key_for(move))).size == 13
}

test "only footing that's in reach is tagged" {
  var frame = Frame.new((chart.width, grid.rows))
  tag_chart(edit frame, at_the_bank())
  expect frame.text().trim_end() == "   h  l\ng"
}

test "the pads say what each key would do" {
  var frame = Frame.new((70, 4))
  draw_pads(edit frame, at_the_bank())
  words =
    each("no lower", "SAME: 1", "HIGHER: 2", "h leaves 2", "l sinks it", "g bank", "k water", "f -")
  expect frame.text().contains(words)
}

test "each pad is laid out as its keys are" {
  var trip = Trip.new(river_of(["", "", "...H.9"]), Spot { x: 3, y: 2 }, [:alder])
  trip.play(:bounce(Bounce { direction: :right, effort: :higher }))
  var frame = Frame.new((70, 4))
  draw_pads(edit frame, trip)
  expect frame.text().lines() == [
    "     LOWER: 1               SAME: 2                HIGHER: 3",
    "     w water                t water                i -",
    "a water    d water     f bank     h water     j water    l water",
    "     s water                g water                k water",
  ]
}

test "a key's color and words say what it lands on, on the map and on its pad" {
  (line, words, style) = each(
    ("H.1", "sinks it", palette.sinking_key),
    ("H.2", "leaves 0", palette.safe_key),
    ("H..", "log", palette.safe_key),
    ("H.B", "island", palette.safe_key),
    ("H.F", "bank", palette.safe_key),
    ("H.A", "deliver!", palette.goal_key),
    ("H.H", "home!", palette.goal_key),
  )

  var water = river_of([line])
  if line == "H.." or each(true, false) {
    water.add_current(2, 0)
    water.drift()
  }

  trip = Trip.new(water, corner, if line == "H.H" { [] } else { [:alder] })
  var map = Frame.new((chart.width, grid.rows)), pads = Frame.new((70, 4))
  tag_chart(edit map, trip)
  draw_pads(edit pads, trip)
  expect Glyphs(map).cell(Spot { x: 2, y: 0 }).has(Glyph { symbol: 'l', style })
  expect pads.text().contains("l {words}") and pads.runs()[2].has(Run { text: "l", style })
}

test "a key that would splash or be refused isn't lit on its pad" {
  var frame = Frame.new((70, 4))
  draw_pads(edit frame, at_the_bank())
  words = each("k water", "f -")
  expect frame.runs().any(line => line.has(Run { text: words, style: palette.muted }))
}

test "the warning color is like no other that a stone can have" {
  other = each(palette.safe_key, palette.goal_key, palette.stone)
  expect palette.sinking_key.background != other.background
}
