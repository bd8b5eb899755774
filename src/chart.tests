import ./bounce { Bounce }
import ./glyphs { Glyph, Glyphs }
import ./sketch { corner, leap, river_of }

fn drawn(shown: Trip) -> List<Text> {
  var frame = Frame.new((width, grid.rows))
  draw_river(edit frame, shown, :thin)
  draw_carrier(edit frame, shown)
  frame.text().lines().map(line => copy line)
}

test "mist hides a stone until she bounces high enough, but never an address" {
  var shown = Trip.new(river_of(["H.5.3..A"]), corner, [:alder])
  expect drawn(shown)[0].starts_with(" @     5 ░░░░░░░░░░░░ ✉ ░░░")
  shown.play(leap)
  expect drawn(shown)[0].starts_with(` "     @3    3        ✉ ░░░`)
}

test "a stone shows its strength" {
  strength = each(0..10)
  expect drawn(Trip.new(river_of(["H{strength}"]), corner, [:alder]))[0]
    .starts_with(" @  {strength} ")
}

test "a current shows its logs, its bends and the lean of its stones" {
  var water = river_of(["H>", "H.", "H4"])
  water.put(Spot { x: 2, y: 1 }, :sunken(:left))
  water.add_current(1, 1)
  water.drift()
  lines = drawn(Trip.new(water, Spot { x: 0, y: 2 }, [:alder]))
  expect lines[0].contains("║↘║") and lines[1].contains(" ↙ ")
  expect lines[2].starts_with(" @  4>") and lines[3].contains(" ¦ ")
}

test "in the bed that a current has left, a stone shows its lean but water shows no current" {
  var water = river_of(["", "", "H", ".4"])
  water.add_current(1, 1)
  for _ in 0..2 { water.drift() }
  water.put(Spot { x: 1, y: 0 }, :sunken(:right))
  map = Glyphs(charted(Trip.new(water, Spot { x: 0, y: 2 }, [:alder])))
  (x, y, text) = each((1, 1, "║║║"), (1, 2, "   "), (1, 3, " 4>"), (2, 2, " ¦ "))
  expect map.text(Spot { x, y }) == text
}

test "a splash shows where she went in" {
  var shown = Trip.new(river_of(["H"]), corner, [:alder])
  shown.play(leap)
  expect drawn(shown)[0].starts_with(` "    \@/`)
}

test "land can be told from water without color" {
  expect drawn(Trip.new(river_of(["HH."]), corner, [:alder]))[0].starts_with(" @  .    ░")
}

fn charted(shown: Trip) -> Frame {
  var frame = Frame.new((width, grid.rows))
  draw_river(edit frame, shown, :thin)
  frame
}

type Flow = still | current | log

const beside = Spot { x: 1, y: 0 }

// She's on the bank, with this tile beside her.
fn trip_beside(tile: river.Tile, flow: Flow) -> Trip {
  var water = river_of(["H"])
  water.put(beside, tile)
  if flow is not :still { water.add_current(beside.x, 0) }
  if flow is :log { water.drift() }
  Trip.new(water, corner, [:alder])
}

// Returns a cell as it's drawn, and then with a key's letter on it.
fn bare_and_tagged(tile: river.Tile, flow: Flow) -> (Text, Text) {
  shown = trip_beside(tile, flow)
  var frame = charted(shown)
  bare = Glyphs(frame).text(beside)
  tag(edit frame, shown, beside, Run { text: "h" })
  (bare, Glyphs(frame).text(beside))
}

test "a stone shows its strength and its lean, and a key's letter covers neither" {
  strength = each(0..10)
  (lean, flow, bare, tagged) = each(
    (Lean.left, Flow.still, " # ", "h# "),
    (Lean.left, Flow.current, "<# ", "<#h"),
    (Lean.left, Flow.log, "<#║", "<#h"),
    (Lean.right, Flow.still, " # ", "h# "),
    (Lean.right, Flow.current, " #>", "h#>"),
    (Lean.right, Flow.log, "║#>", "h#>"),
  )

  expect bare_and_tagged(:stone(Stone { strength, lean }), flow)
    == (bare.replace("#", "{strength}"), tagged.replace("#", "{strength}"))
}

test bare_and_tagged {
  :water, :still            => ("   ", "h  ")
  :water, :current          => (" ¦ ", "h¦ ")
  :water, :log              => ("║║║", "h║║")
  :sunken(:left), :still    => (" ↙ ", "h↙ ")
  :sunken(:left), :current  => (" ↙ ", "h↙ ")
  :sunken(:left), :log      => ("║↙║", "h↙║")
  :sunken(:right), :still   => (" ↘ ", "h↘ ")
  :sunken(:right), :current => (" ↘ ", "h↘ ")
  :sunken(:right), :log     => ("║↘║", "h↘║")
}

test "each thing in the water has its own color, and can be read against it" {
  rock = river.Tile.stone(Stone { strength: 3, lean: :left })
  (tile, flow, style) = each(
    (river.Tile.water, Flow.still, palette.water),
    (river.Tile.water, Flow.current, palette.current),
    (river.Tile.water, Flow.log, palette.log),
    (river.Tile.sunken(:left), Flow.still, palette.still_eddy),
    (river.Tile.sunken(:left), Flow.current, palette.eddy),
    (river.Tile.sunken(:left), Flow.log, palette.log),
    (rock, Flow.still, palette.stone),
    (rock, Flow.log, palette.stone),
  )

  expect Glyphs(charted(trip_beside(tile, flow))).cell(beside).all(glyph => glyph.style == style)
  expect style.color != style.background
}

// Both banks and two islands, with her on a stone that's out of sight of them all.
fn in_midstream(take letters: List<Place>) -> Trip {
  var water = river_of(["....A...B", "", "", "", "", "", "", "", ".............9"])
  for y in 0..grid.rows {
    water.put(Spot { x: 0, y }, :land(:home))
    water.put(Spot { x: 25, y }, :land(:far_bank))
  }

  Trip.new(water, Spot { x: 13, y: 8 }, letters)
}

// Returns each place that shows through the mist, with its sign.
fn signs_in_mist(take letters: List<Place>) -> List<(Place, Text)> {
  shown = in_midstream(letters)
  map = Glyphs(charted(shown))
  var signs = List<(Place, Text)>()
  for spot in grid.all_spots() {
    if shown.river.tile(spot) is :land(place) and map.text(spot) != "░░░" {
      expect map.cell(spot)[1].style == palette.lantern
      signs.push_unique((place, map.text(spot)))
    }
  }

  signs
}

test "the mist shows the addresses that are left, and home once there are none" {
  expect signs_in_mist([:alder, :far_bank]) == [(Place.alder, " ✉ "), (Place.far_bank, " ✉ ")]
  expect signs_in_mist([:badger]) == [(Place.badger, " ✉ ")]
  expect signs_in_mist([]) == [(Place.home, " ⌂ ")]
}

test "the last delivery ticks off its island, and lights up home" {
  var shown = Trip.new(river_of(["", "H.A"]), Spot { x: 0, y: 1 }, [:alder])
  (home, island) = (Spot { x: 0, y: 1 }, Spot { x: 2, y: 1 })
  before = Glyphs(charted(shown))
  expect before.cell(home)[1] == Glyph { symbol: '⌂', style: palette.grass }
  expect before.cell(island)[1] == Glyph { symbol: '✉', style: palette.address }
  shown.play(leap)
  after = Glyphs(charted(shown))
  expect after.cell(home)[1] == Glyph { symbol: '⌂', style: palette.address }
  expect after.cell(island)[1] == Glyph { symbol: '✓', style: palette.grass }
}

test "a stone that sinks beneath her shows the way that it fell" {
  (lean, text) = each((Lean.left, " @↙"), (Lean.right, " @↘"))
  var shown = trip_beside(:stone(Stone { strength: 0, lean }), :still)
  shown.play(:bounce(Bounce { direction: :right, effort: :same }))
  expect drawn(shown)[0].contains(text)
}

// Returns a bed of stones, whose current has been turned at each of these rows, a turn apart.
fn diverted_at(bends: [(grid.Row, Lean)]) -> River {
  var water = River.new()
  for spot in grid.all_spots() { water.put(spot, :stone(Stone { strength: 1, lean: :right })) }
  water.add_current(13, 0)
  for _ in 0..grid.rows { water.drift() }
  for (row, lean) in bends {
    if grid.all_spots().first_where(spot => spot.y == row and water.is_in_current(spot))
        is some(bend) {
      water.put(bend, :sunken(lean))
    }

    water.drift()
  }

  water
}

fn spots_that_logs_pass(water: River) -> Set<Spot> {
  var later = copy water, passed = Set<Spot>()
  for _ in 0..2 * grid.rows {
    passed.extend(later.logs)
    later.drift()
  }

  passed
}

test "a stone shows its lean exactly if a log will pass it" (bends: List<(grid.Row, Lean)>) {
  water = diverted_at(bends)
  passed = spots_that_logs_pass(water)
  shown = Trip.new(water, Spot { x: 13, y: each(2, 7, 13) }, [:alder])
  map = Glyphs(charted(shown))
  for spot in grid.all_spots() {
    if shown.has_seen(spot, :thin) and water.tile(spot) is :stone(_) {
      expect map.text(spot).ends_with(">") == passed.has(spot)
    }
  }
}

test "a sunken stone is blue like a current only if logs will pass" (
  bends: List<(grid.Row, Lean)>,
) {
  var water = diverted_at(bends)
  water.put(Spot { x: 12, y: 0 }, :sunken(:left))
  passed = spots_that_logs_pass(water)
  for spot in grid.all_spots() {
    if water.tile(spot) is :sunken(_) and not water.logs.has(spot) {
      around = if passed.has(spot) { palette.current } else { palette.water }
      map = Glyphs(charted(Trip.new(water, spot, [:alder])))
      expect map.cell(spot).all(glyph => glyph.style.background == around.background)
    }
  }
}
