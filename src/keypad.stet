// The keys that make moves. The twelve that bounce form three pads shaped like the arrow keys,
// which run across the keyboard from lower to higher, and are drawn the same way with what each
// would do.
import extra/tui { Frame, Run, Style }
import ./bounce { Bounce, Direction, Effort }
import ./chart
import ./outcome { Outcome }
import ./palette
import ./trip { Move, Trip }

const pad_width = 23

// Each pad's keys are in the order of Direction.
table pad_keys(effort: Effort) -> [Char; 4] {
  :lower  => ['w', 'a', 's', 'd']
  :same   => ['t', 'f', 'g', 'h']
  :higher => ['i', 'j', 'k', 'l']
}

pub fn key_for(move: Move) -> Char {
  match move {
    :bounce(chosen) => pad_keys(chosen.effort)[Int(chosen.direction)]
    :wait => ' '
  }
}

// Returns none for a key that has nothing to land on.
table tag_style(result: Outcome) -> Style? {
  :refused(_) or :waits or :splashes         => none
  :rides_log or :wears_stone(_) or :lands(_) => palette.safe_key
  :sinks_stone(_)                            => palette.sinking_key
  :delivers(_) or :wins                      => palette.goal_key
}

// The warning color is on every key that sinks a stone, and on no other.
claim every forecast: Outcome {
  (tag_style(forecast) == palette.sinking_key) == (forecast is :sinks_stone(_))
}

// A key is lit exactly if it lands her on some footing.
claim every forecast: Outcome {
  (tag_style(forecast) is none) == (forecast is :splashes | :refused(_) | :waits)
}

fn marked(style: Style, chosen: Bounce, hinted: Move?) -> Style {
  if hinted == Move.bounce(chosen) { palette.hinted(style) } else { style }
}

// A hint takes a key's color, so only the underline is left to warn that it sinks a stone.
pub proof fn only_sinking_keys_are_underlined(forecast: Outcome, chosen: Bounce, hinted: Move?) {
  claim if tag_style(forecast) is some(style) {
    marked(style, chosen, hinted).underline == (forecast is :sinks_stone(_))
  }
}

// Marks each piece of footing that's in reach with the key that lands on it.
pub fn tag_chart(edit frame: Frame, trip: Trip, hinted: Move? = none) {
  for chosen in bounce.all_bounces() {
    landing = trip.carrier.next(chosen) else continue
    tag = tag_style(outcome.of(trip, :bounce(chosen))) else continue
    style = marked(tag, chosen, hinted)
    chart.tag(edit frame, trip, landing.spot, Run { text: "{key_for(:bounce(chosen))}", style })
  }
}

// A word or two, to go beside a key.
fn preview(forecast: Outcome) -> Text {
  match forecast {
    :refused(_) => "-"
    :waits => "wait"
    :splashes => "water"
    :rides_log => "log"
    :wears_stone(left) => "leaves {left}"
    :sinks_stone(_) => "sinks it"
    :lands(place) => if place.is_bank { "bank" } else { "island" }
    :delivers(_) => "deliver!"
    :wins => "home!"
  }
}

table place_in_pad(direction: Direction) -> (Int, Int) {
  :up    => (5, 1)
  :left  => (0, 2)
  :right => (11, 2)
  :down  => (5, 3)
}

pub fn draw_pads(edit frame: Frame, trip: Trip, hinted: Move? = none) {
  for effort in Effort.all {
    left = Int(effort) * pad_width
    height = effort.applied_to(trip.carrier.height) else {
      frame.put(left + 5, 0, "no {effort.name}", palette.muted)
      continue
    }

    frame.put(left + 5, 0, "{effort.name.upper_ascii()}: {height}", palette.strong)
    for direction in Direction.all {
      chosen = Bounce { direction, effort }
      (key, forecast) = (key_for(:bounce(chosen)), outcome.of(trip, :bounce(chosen)))
      tag = tag_style(forecast)
      (x, y) = place_in_pad(direction)
      words_style = if tag is none { palette.muted } else { palette.plain }
      frame.put(left + x, y, "{key}", marked(tag else palette.muted, chosen, hinted))
      frame.append(" {preview(forecast)}", marked(words_style, chosen, hinted))
    }
  }
}
