import ./sketch { corner, river_of }

fn estimate(line: Str) -> Int {
  start = Trip.new(river_of([line]), corner, [:alder])
  Distances(start).to_win(start.carrier, lenient.letter_for(:alder))
}

test estimate {
  "HA"    => 2
  "H.1.A" => 4
  "H...A" => out_of_reach
}
