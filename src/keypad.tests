import ./grid { Spot }
import ./sketch { river_of }

fn at_the_bank() -> Trip {
  Trip.new(river_of(["H31", "H"]), Spot { x: 0, y: 0 }, [:alder])
}

test "every bounce has its own key" {
  expect Set.of(bounce.all_bounces().map(chosen => key_for(chosen))).size == 12
}

test "only footing that's in reach is tagged" {
  var frame = Frame.new((chart.width, grid.rows))
  tag_chart(edit frame, at_the_bank())
  expect frame.text().trim_end() == "   h  l\ng"
}

test "the pads say what each key would do" {
  var frame = Frame.new((70, 4))
  draw_pads(edit frame, at_the_bank())
  words =
    each("no lower", "SAME: 1", "HIGHER: 2", "h leaves 2", "l sinks it", "g bank", "k water", "f -")
  expect frame.text().contains(words)
}
