// Times a hint in the built program, PROGRAM, after a thousand turns, with more keys typed ahead.
import exec
import tasks
import extra/tui
import ./run { wait_for }

fn time_hint(river: Int, water: Str, mist: Str, keys: Str, answer: Str, back_to: Int) -> Duration {
  program = Env.get("PROGRAM") else panic("PROGRAM isn't set")
  :started(child) = exec.start(
    "{program} --river {river} --water {exec.any_argument(water)} --mist {exec.any_argument(mist)}",
    run.on_terminal(),
  ) else panic("it didn't start")
  terminal = Exec.stream(child, :input) else panic("it has no terminal")
  var screen = tui.Pane.new(80, 24, 0)
  wait_for(terminal, edit screen, "Turn 0,")
  for turn, key in keys.bytes {
    terminal.add([key])
    wait_for(terminal, edit screen, "Turn {turn + 1},")
  }

  asked = Clock.monotonic()
  terminal.add("H".bytes)
  wait_for(terminal, edit screen, "{answer} Press U to go back to turn {back_to}.")
  took = Clock.monotonic() - asked

  // These keys arrive while the next hint is being found.
  terminal.add("uH".bytes)
  _ = tasks.sleep(20ms)
  terminal.add("q\x1bUH".bytes)
  wait_for(terminal, edit screen, "Hint: press")
  wait_for(terminal, edit screen, "Turn {back_to},")
  _ = take child
  took
}

// Every search of the last thousand turns reaches its limit.
pub fn time_hard_hint() -> Duration {
  keys = "llithhswgkjfdlsfawgllldfjaajjtskwwtki" + " ".repeat(1000)
  time_hint(733, "brisk", "thin", keys, "No way home found.", 26)
}

fn main() {
  for mist in ["thin", "thick"] {
    took = time_hint(3, "wild", mist, "khhllsaw" + "hf".repeat(500), "This trip can't be won.", 5)
    if took > 2s { panic("the hint took {took} in {mist} mist") }
  }

  // Scripts get a development build, which is five times slower, so slow/hard_hint.stet holds this
  // one to its two seconds.
  _ = time_hard_hint()
}
