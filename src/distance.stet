// Estimates how many turns a trip has left, as if no stone sank and no log had to be waited for.
// This only decides what a search tries first.
import ./area { Area }
import ./bounce { Direction, Effort, Landing, max_height }
import ./grid { columns, rows }
import ./lenient { Bag }
import ./river { Place }
import ./trip { Trip }

const out_of_reach = u8.max_value()

pub type Distances { turns: List<u8> }

fn index_of(carrier: Landing, bag: Bag) -> Int {
  ((Int(bag) * rows + carrier.spot.y) * columns + carrier.spot.x) * max_height + carrier.height - 1
}

// Works backward from the home bank, a bounce at a time.
pub fn Distances.new(trip: Trip) -> Distances {
  footing = lenient.footing(trip)
  var turns = List.filled((1 << Place.all.size) * rows * columns * max_height, out_of_reach)
  var reached = List<(Landing, Bag)>()
  for spot in grid.all_spots().filter(spot => trip.river.tile(spot) is :land(:home)) {
    for height in 1..=max_height { reached.push((Landing { spot, height }, 0)) }
  }

  for count in 0..out_of_reach {
    for (landing, bag) in replace(edit reached, []) {
      edit known = turns[index_of(landing, bag)]
      if known <= count { continue }
      known = count
      for takeoff in takeoffs(landing, footing) {
        reached.push((takeoff, bag))
        if trip.river.tile(landing.spot) is :land(place) and trip.letters.has(place) {
          reached.push((takeoff, bag | lenient.letter_for(place)))
        }
      }
    }
  }

  Distances { turns }
}

// Returns the landings that can come just before this one.
fn takeoffs(landing: Landing, footing: Area) -> List<Landing> {
  var found = List<Landing>()
  for direction in Direction.all {
    spot = landing.spot.shifted(direction.dx * landing.height, direction.dy * landing.height)
      else continue
    if not footing.has(spot) { continue }
    for effort in Effort.all {
      found.push(Landing { spot, height: effort.applied_to(landing.height) else continue })
    }
  }

  found
}

pub fn Distances.to_win(self, carrier: Landing, bag: Bag) -> Int { @turns[index_of(carrier, bag)] }
