// The two lines below the map: the news, and the advice, which may be a hint or a score.
import ./chart
import ./game { Game }
import ./hint { Hint, Offer }
import ./keypad
import ./outcome { Outcome }
import ./trip { Trip }

pub fn news(game: Game) -> Text {
  if game.news is some(latest) {
    report(latest)
  } else if game.trip.letters.is_empty() {
    "Get back to ⌂."
  } else {
    "Take a letter to every ✉, and get back to ⌂."
  }
}

// Tells what a move came to.
pub fn report(latest: Outcome) -> Text {
  match latest {
    :refused(:trip_is_over) => "This trip is over."
    :refused(:not_on_bank) => "You can't stop bouncing until you reach a bank."
    :refused(:no_such_height) => "The stick only bounces from 1 to 4 high."
    :refused(:off_the_map) => "That bounce would leave the map."
    :waits => "You lean on the stick and watch the logs go by."
    :splashes => "SPLASH! The mail is soaked."
    :rides_log => "Tok! A log rolls under you, and drifts on."
    :wears_stone(0) => "The stone is awash. One more landing will sink it."
    :wears_stone(left) => "Boing! The stone settles, with a strength of {left} left."
    :sinks_stone(true) => "Glug! The stone topples as you spring off, and turns the current."
    :sinks_stone(false) => "Glug! You spring off as the stone sinks. It won't carry you home."
    :lands(place) if place.is_bank => "You're on {place.title}, where you can stop and wait."
    :lands(place) => "You bounce on across {place.title}."
    :delivers(place) => "A letter for {place.title}, right through the slot!"
    :wins => "Home and dry, with every letter delivered!"
  }
}

pub fn advice(game: Game) -> Text {
  if game.hint is some(answer) { return hint_text(answer) }
  if game.trip.status is :won { return win_advice(score(game)) }

  trip_advice(game.trip, game.turns())
}

fn trip_advice(now: Trip, turns: Size) -> Str {
  require now.status is not :won

  // She's never told only to undo while she could still win.
  claim if result.contains("undo") and not result.contains("wait") { not now.can_be_won() }

  proof trip.stranded_in_midstream_is_lost(now)
  if now.status is :splashed {
    "Press u to undo that bounce, or R to start this river again."
  } else if now.is_stranded() and now.is_on_bank() {
    "There's only water in reach. Press space to wait, or u to undo."
  } else if now.is_stranded() {
    "There's only water in reach. Press u to undo."
  } else if turns == 0 {
    "Press a letter that's lit on the map to bounce there, or ? for the rules."
  } else if now.letters.is_empty() {
    "The bag is empty. Get home on what's left!"
  } else {
    ""
  }
}

fn hint_text(answer: Hint) -> Text {
  match answer {
    :way_home(route) => {
      key = if route[0] is :wait { "space" } else { "{keypad.key_for(route[0])}" }
      "Hint: press {key}. You can be home in {route.size.with_noun("turn")}."
    }
    :lost(offer) => "This trip can't be won. {offer_text(offer)}"
    :unsettled(offer) => "No way home found. {offer_text(offer)}"
  }
}

fn offer_text(offer: Offer) -> Text {
  warning = if offer.may_be_too_far { " Or try u, then H." } else { "" }
  "Press U to go back to turn {offer.turn}.{warning}"
}

// A score in the thousands leaves less room for the rest.
fn win_advice(score_text: Str) -> Text {
  line = "{score_text} Press Enter for the next river."
  if line.size <= chart.width { line } else { "{score_text} Enter goes on." }
}

fn score(game: Game) -> Text {
  over = game.turns() - game.round.tested_route.size
  against_par = if over < 0 {
    "{-over} under par"
  } else if over > 0 {
    "{over} over par"
  } else {
    "Right on par"
  }

  and_hints = if game.hint_count == 0 { "" } else { " and {game.hint_count.with_noun("hint")}" }
  "{against_par}, with {game.undo_count.with_noun("undo", "undos")}{and_hints}."
}
