// Checks that a hint that uses all of its steps comes within two seconds, on an optimized build.
//
//     stet build && PROGRAM=$PWD/tmp/main stet run slow/hard_hint.stet
import /test/hints

fn main() {
  took = hints.time_hard_hint_and_type_ahead()
  if took > 2s { panic("the hint took {took}") }
  Console.print("the hint took {took}")
}
