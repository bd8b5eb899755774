test hint_text {
  :way_home([:wait, :wait])                      => "Hint: press space. You can be home in 2 turns."
  :unsettled(Offer { turn: 5 })                  => "No way home found. Press U to go back to turn 5."
  :lost(Offer { turn: 5, may_be_too_far: true }) => "This trip can't be won. Press U to go back to turn 5. Or try u, then H."
}

test "a score in the thousands still fits" {
  words = "1000 over par, with 1,003 undos and 1,000 hints."
  expect win_advice(words).starts_with(words) and win_advice(words).size <= 78
}
