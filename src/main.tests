// These tests run the real main on a fake terminal. Time is simulated, so waiting takes no time.
import sockets { FakeSignals }
import system { FakeEnv, FakeLog, FakeStdin, FakeStdout }
import unix { FakeTerminal }
import extra/tui
import ./glyphs { Glyphs, backdrop }
import ./grid { Spot }
import ./play/player { advice_row, keys_row, map_top }
import ./wander

with Env = FakeEnv.new(),
  Log = FakeLog.new(),
  Signals = FakeSignals.new(),
  Stdin = FakeStdin { input: [], stays_open: true },
  Stdout, Console = FakeStdout.new(),
  Terminal = FakeTerminal.new()

test "q twice quits in the middle of a trip, and the terminal is put back" {
  // If the q were lost, the program would rightly keep running.
  run_as_written()
  Stdin.after(1s, "k")
  Stdin.after(2s, "qq")
  expect main() == 0 and Terminal.mode is :normal
  expect Stdout.out.contains("calm river")
}

test "Ctrl-C isn't a success" {
  run_as_written()
  Stdin.after(1s, "\x03")
  expect main() == 130
}

test "the terminal is put back after SIGTERM" {
  run_as_written()  // If the signal were lost, the program would rightly keep running.
  Signals.after(1s, :term)
  _ = main()
  expect Terminal.mode is :normal and Signals.exit_signal == :term
}

test "it says so if there's no terminal" {
  Terminal.attached = false
  expect main() == 1 and Log.lines.any(line => line.contains("can't use the terminal"))
}

test "options choose the river and the water" {
  run_as_written()
  Env.arguments = ["--river", "42", "--water", "wild"]
  Stdin.after(1s, "q")
  expect main() == 0 and Stdout.out.contains("wild river 42")
}

test "with no options, the river is a random one" {
  run_as_written()
  Random.below.answer_next(1234)
  Stdin.after(1s, "q")
  expect main() == 0 and Stdout.out.contains("calm river 1234")
}

test "a river or a water that doesn't exist is refused" {
  run_as_written()
  Env.arguments = [each("--river=-1", "--river=4294967296", "--water=wet")]
  expect main() == 2
}

test "a mist that doesn't exist is refused" {
  run_as_written()
  Env.arguments = ["--mist", "soup"]
  expect main() == 2 and Log.lines == ["pogo: --mist has to be one of thin, thick (see --help)"]
}

test "--help has the mist" {
  expect cli.parse<Options>("pogo", ["--help"]) fails cli.Error { reason: :help, .. }
  _ = cli.parse<Options>("pogo", ["--help"]) catch e {
    expect e.help.any(line => "{line}".contains("--mist") and "{line}".contains("thin, thick"))
  }
}

// Returns the map that the terminal shows after these keys, on calm river 1 unless the options
// name another.
fn map_on_terminal(keys: Str, options: List<Text> = []) -> Glyphs {
  Env.arguments = ["--river", "1"]
  Env.arguments.extend(options)
  Stdin.after(1s, keys)
  Stdin.after(2s, "qq")
  expect main() == 0
  Glyphs(last_frame(), left: 1, top: map_top)
}

// The picture would go when the program leaves the alternate screen, as it also does at Ctrl-Z.
fn last_frame() -> tui.Frame {
  drawn = Stdout.out.replace("\x1b[?1049l", "")
  var pane = tui.Pane.new(80, 24, 0)
  _ = pane.push(drawn)
  pane.frame(0)
}

test "the mist is thin unless the option says otherwise" {
  run_as_written()
  map = map_on_terminal("lll", if each(true, false) { ["--mist", "thin"] } else { [] })
  expect map.text(Spot { x: 18, y: 8 }) != "░░░" and map.text(Spot { x: 19, y: 8 }) == "░░░"
}

test "an option makes the mist thick" {
  run_as_written()
  map = map_on_terminal("lll", ["--mist", "thick"])
  expect map.text(Spot { x: 14, y: 8 }) != "░░░" and map.text(Spot { x: 15, y: 8 }) == "░░░"
}

test "with 16 colors, the sign for home can be seen" {
  run_as_written()
  Env.vars["TERM"] = "xterm"
  sign = map_on_terminal("lll").cell(Spot { x: 0, y: 7 })[1]
  expect sign.symbol == '⌂' and sign.style.color != sign.style.background
}

test "with 16 colors, a key that sinks a stone doesn't look like one that delivers" {
  run_as_written()
  Env.vars["TERM"] = "xterm"
  map = map_on_terminal("lll")
  (sinking, delivering) = (map.cell(Spot { x: 6, y: 8 })[0], map.cell(Spot { x: 13, y: 8 })[0])
  expect sinking.symbol == 'f' and delivering.symbol == 'd'
  expect sinking.style.background != delivering.style.background
}

test "with no color, a key that sinks a stone doesn't look like a safe one" {
  run_as_written()
  Env.vars["NO_COLOR"] = "1"
  map = map_on_terminal("lll")
  (sinking, safe) = (map.cell(Spot { x: 6, y: 8 })[0], map.cell(Spot { x: 10, y: 12 })[0])
  expect sinking.symbol == 'f' and safe.symbol == 'g' and sinking.style != safe.style
}

const thick_wild_river: List<Text> = ["--river", "3", "--water", "wild", "--mist", "thick"]

test "in color, a hinted key's background isn't black, or that of another key or of its stone" {
  run_as_written()
  Env.vars["TERM"] = each("xterm", "xterm-256color")
  map = map_on_terminal("khhllH", thick_wild_river)
  drawn = grid.all_spots().flat_map(spot => copy map.cell(spot))
  stone = map.cell(Spot { x: 15, y: 10 })
  behind = backdrop(stone[0].style)
  expect stone[0].symbol == 'd' and stone[0].style.underline and behind != backdrop(stone[1].style)
  for letter in "sh".chars {
    other = drawn.first_where(glyph => glyph.symbol == letter) else panic("{letter} isn't lit")
    expect behind != backdrop(other.style) and behind != other.style.color
  }
}

test "with no color, a hinted key alone is in reverse video, and it keeps its underline" {
  run_as_written()
  Env.vars["NO_COLOR"] = "1"
  map = map_on_terminal("khhllH", thick_wild_river)
  reversed = grid.all_spots().flat_map(spot => map.cell(spot).filter(glyph => glyph.style.reverse))
  expect reversed is [hinted] and hinted.symbol == 'd' and hinted.style.underline
}

// Starts a game and types each of these in one go, which is how keys arrive if they're typed during
// a hint. Returns the screen, or none if the keys ended the game.
fn screen_after(river: Str, bursts: [Text]) -> Text? {
  Env.arguments = ["--river", river]
  Stdout.out.clear()
  Stdin.scheduled.clear()
  for index, burst in bursts { Stdin.after(100ms * (index + 1), burst) }

  (started, time_to_type) = (Clock.monotonic(), 100ms * (bursts.size + 2))
  Stdin.after(time_to_type, "\x03")
  _ = main()
  if Clock.monotonic() - started < time_to_type { none } else { last_frame().text() }
}

test "Esc and the key after it both count when they're typed during a hint" {
  run_as_written()
  screen = screen_after("3284", [wander.long_trip, "H", "{each("q", "?")}\x1bu"])
  expect screen is some(text) and text.contains("Turn 66,") and text.contains("u undo")
}

test "Ctrl-C quits right after Esc" {
  run_as_written()
  expect screen_after("3284", [wander.long_trip, "H", "\x1b\x03"]) is none
}

// Leaves out the pads, since the picture beside them moves with the clock.
fn still_lines(screen: Text?) -> List<Text>? {
  lines = (try screen).lines().map(line => copy line)
  lines[..=advice_row] + lines[keys_row..]
}

const arrows: List<Text> = ["\x1b[A", "\x1b[B", "\x1b[C", "\x1b[D", "\x1bOA", "\x1bOC"]

// Function keys and mouse reports, many of which hold a letter that's one of the game's keys.
const idle_keys: List<Text> = [
  "\x1bOP", "\x1bOR", "\x1b[15~", "\x1b[[A", "\x1b[H", "\x1bOH", "\x1b[<0;9;9M", "\x1b[<0;9;9m",
  "\x1b[M ul",
]

test "the same keys do the same things, whether they come together or apart" (
  strokes: [(Bool, Bool, u8); 5],
) {
  run_as_written()
  set_time_limit(120s)

  // V is left to the next test, as the replay moves with the clock.
  plain = "wasdtfghijkl uHURN?q\r\x7f\x03".chars.map(key => "{key}")
  keys = plain + arrows + idle_keys
  var typed = List<Text>()
  for (has_rules, has_escape, choice) in strokes {
    if has_rules { typed.push("?") }
    if has_escape { typed.push("\x1b") }
    typed.push(keys[choice % keys.size])
  }

  expect still_lines(screen_after("1", ["llH", typed.join("")]))
    == still_lines(screen_after("1", ["llH"] + typed))
}

test "Esc goes back to the trip, whichever key comes with it" {
  run_as_written()
  set_time_limit(120s)
  (page, key) = (each("q", "?", "V"), "{Char(u8(each(0..128)))}")

  // She lands before the page opens, since a bounce isn't shown behind it.
  expect still_lines(screen_after("1", ["l", page, "\x1b{key}"]))
    == still_lines(screen_after("1", ["l", key]))
}

test "the arrows bounce, and function keys and mouse reports do nothing, even right after Esc" {
  run_as_written()
  escape = each("", "?\x1b")
  expect still_lines(screen_after("1", ["l{escape}\x1b[C{escape}\x1bOD"]))
    == still_lines(screen_after("1", ["lhf"]))
  expect still_lines(screen_after("1", ["ll{escape}{each(idle_keys)}"]))
    == still_lines(screen_after("1", ["ll"]))

  // Nor is one taken for Esc.
  expect screen_after("1", ["llq{idle_keys.join("")}"]) is some(text) and text.contains("Abandon")
}

test "a paste does nothing on the terminal either" {
  run_as_written()
  expect still_lines(screen_after("1", ["ll", "\x1b[200~lluR\x1b[201~"]))
    == still_lines(screen_after("1", ["ll"]))
}

test "every river that can come up at random gets built" {
  set_time_limit(120s)
  water = each(Water.all)
  for number in 0..random_rivers {
    expect not Round.new(u32(number), water).tested_route.is_empty()
  }
}
