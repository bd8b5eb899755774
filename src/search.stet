// Settles whether a trip can still be won.
//
// It looks for a win under lenient rules. If there's none, the trip is lost. If it finds one that
// really ends in a splash, it tightens the rules and looks again. Few stones turn out to matter.
part proofs/search

import ./distance { Distances }
import ./lenient { Position, Rules }
import ./trip { Move, Trip }

pub type Verdict = winnable(List<Move>) | lost | unsettled

// Each move that's tried uses one of the steps, and so does each comparison of two positions. More
// steps never change a verdict, except for :unsettled.
pub fn settle(start: Trip, edit steps: Size) -> Verdict {
  require start.status is :underway

  claim if result is :winnable(route) { start.wins(route) }
  claim if result is :lost { not start.can_be_won() }

  var rules = Rules(start)
  distances = Distances(start)
  loop {
    verdict = explore(rules, distances, edit steps) catch _ { return :unsettled }
    :winnable(route) = verdict else return verdict
    if start.is_won_by(route) { return verdict }
    if not rules.tighten(route) { return :unsettled }
  }
}

type OutOfSteps {}

fn take_step(edit steps: Size) {
  if steps == 0 { fail OutOfSteps {} }
  steps -= 1
}

data Node {
  position: Position,
  turns: Size = 0,
  // The node that she came from, and how.
  origin: (Size, Move)? = none,
  // The previous node with the same fingerprint.
  rival: Size? = none,
}

// Returns the verdict of these rules.
fn explore(rules: Rules, distances: Distances, edit steps: Size) -> Verdict {
  require rules.start.status is :underway

  claim if succeeds and result is :lost { not rules.start.can_be_won() }

  var nodes: List<Node> = [Node { position: rules.first_position() }]
  var latest_by_fingerprint = Map<u64, Size>(), queue = Heap<(Int, Size)>()
  queue.push((0, 0), (a, b) => a < b)
  while queue.pop((a, b) => a < b) is some((_, at)) {
    invariant nodes.size > 0 and nodes[0].position == rules.first_position()
    invariant every index, node in nodes {
      is_queued(queue.items(), index) or is_explored(rules, nodes, node.position, trip.all_moves)
    }

    for tried, move in trip.all_moves {
      invariant nodes.size > 0 and nodes[0].position == rules.first_position()
      invariant every index, node in nodes {
        index == at
          or is_queued(queue.items(), index)
          or is_explored(rules, nodes, node.position, trip.all_moves)
      }

      invariant if at < nodes.size {
        is_explored(rules, nodes, nodes[at].position, trip.all_moves[..tried])
      }

      take_step(edit steps)
      position = rules.after(nodes[at].position, move) else continue
      if rules.is_win(position) { return :winnable(route_to(nodes, at) + [move]) }

      fingerprint = rules.fingerprint(position)
      rival = copy latest_by_fingerprint.get(fingerprint)
      if is_outdone(rules, position, nodes, rival, edit steps) { continue }

      node = Node { position, turns: nodes[at].turns + 1, origin: (at, move), rival }
      queue.push((cost(node, distances), nodes.size), (a, b) => a < b)
      latest_by_fingerprint[fingerprint] = nodes.size
      nodes.push(node)
      prove rules.is_as_good(nodes[nodes.size - 1].position, position)
      prove has_as_good(rules, nodes, position)
    }
  }

  prove every moves: List<Move> { not rules.start.wins(moves) } by {
    never_wins(rules, nodes, 0, rules.start, moves)
  }

  :lost
}

fn is_outdone(
  rules: Rules,
  position: Position,
  nodes: [Node],
  rival: Size?,
  edit steps: Size,
) -> Bool {
  claim if succeeds and result { has_as_good(rules, nodes, position) }

  var next = rival
  while next is some(at) {
    take_step(edit steps)
    if rules.is_as_good(nodes[at].position, position) { return true }
    next = nodes[at].rival
  }

  false
}

// The cheapest node is tried first. Weighing the turns to go above those taken finds a fairly short
// win much sooner than the shortest. Sparing the stones finds the positions that outdo others.
fn cost(node: Node, distances: Distances) -> Int {
  Position { carrier, bag, endurance, .. } = node.position
  node.turns + 3 * distances.to_win(carrier, bag) - 2 * endurance.sum(left => Int(left))
}

fn route_to(nodes: [Node], end: Size) -> List<Move> {
  var route = List<Move>(), at = end
  while nodes[at].origin is some((parent, move)) {
    route.push(move)
    at = parent
  }

  route.reversed()
}
