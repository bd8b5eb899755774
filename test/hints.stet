// Times a hint in the built program, PROGRAM, after a thousand turns, with more keys typed ahead.
import exec
import net
import tasks
import extra/tui
import ./run { wait_for }

fn time_hint(terminal: net.Conn, edit screen: tui.Pane, answer: Str) -> Duration {
  asked = Clock.monotonic()
  terminal.add("H".bytes)
  wait_for(terminal, edit screen, answer)
  Clock.monotonic() - asked
}

// Asks again a turn earlier, and checks that the keys that arrive during that hint aren't lost.
fn check_typing_ahead(terminal: net.Conn, edit screen: tui.Pane, back_to: Int) {
  terminal.add("uH".bytes)
  _ = tasks.sleep(20ms)
  terminal.add("q\x1bUH".bytes)
  wait_for(terminal, edit screen, "Hint: press")
  wait_for(terminal, edit screen, "Turn {back_to},")
}

fn time_hint_and_type_ahead(
  river: Int,
  water: Str,
  mist: Str,
  keys: Str,
  answer: Str,
  back_to: Int,
) -> Duration {
  program = Env.get("PROGRAM") else panic("PROGRAM isn't set")
  :started(child) = exec.start(
    "{program} --river {river} --water {exec.any_argument(water)} --mist {exec.any_argument(mist)}",
    run.on_terminal(),
  ) else panic("it didn't start")
  terminal = Exec.stream(child, :input) else panic("it has no terminal")
  var screen = tui.Pane.new(80, 24, 0)
  wait_for(terminal, edit screen, "Turn 0,")
  for turn, key in keys.bytes {
    terminal.add([key])
    wait_for(terminal, edit screen, "Turn {turn + 1},")
  }

  took = time_hint(terminal, edit screen, "{answer} Press U to go back to turn {back_to}.")
  check_typing_ahead(terminal, edit screen, back_to)
  _ = take child
  took
}

// Every search of the last thousand turns reaches its limit.
pub fn time_hard_hint_and_type_ahead() -> Duration {
  keys = "llithhswgkjfdlsfawgllldfjaajjtskwwtki" + " ".repeat(1000)
  time_hint_and_type_ahead(733, "brisk", "thin", keys, "No way home found.", 26)
}

fn main() {
  keys = "khhllsaw" + "hf".repeat(500)
  for mist in ["thin", "thick"] {
    took = time_hint_and_type_ahead(3, "wild", mist, keys, "This trip can't be won.", 5)
    if took > 2s { panic("the hint took {took} in {mist} mist") }
  }

  // Scripts get a development build, which is five times slower, so slow/hard_hint.stet holds this
  // one to its two seconds.
  _ = time_hard_hint_and_type_ahead()
}
