// Why a search that runs out of positions shows that the trip is lost.
part of search

spec fn is_queued(queue: [(Int, Size)], index: Int) -> Bool {
  any entry in queue { entry.1 == index }
}

spec fn has_as_good(rules: Rules, nodes: [Node], position: Position) -> Bool {
  any node in nodes { rules.is_as_good(node.position, position) }
}

// None of these moves wins, or leads to anything better than the nodes have.
spec fn is_explored(rules: Rules, nodes: [Node], from: Position, moves: [Move]) -> Bool {
  every move in moves {
    if rules.after(from, move) is some(to) {
      not rules.is_win(to) and has_as_good(rules, nodes, to)
    }
  }
}

// Whatever she really does, some node stays at least as good, until she splashes.
proof fn never_wins(rules: Rules, nodes: [Node], at: Int, real: Trip, moves: [Move]) {
  require every node in nodes { is_explored(rules, nodes, node.position, trip.all_moves) }
  require 0 <= at < nodes.size, rules.covers(nodes[at].position, real), real.status is not :won

  claim not real.wins(moves)
  decreases moves.size

  if not moves.is_empty() and real.after(moves[0]) is some(next) and next.status is not :splashed {
    lenient.allows_real_move(rules, nodes[at].position, moves[0], real, next)
    if rules.after(nodes[at].position, moves[0]) is some(to) {
      prove not rules.is_win(to) and has_as_good(rules, nodes, to)
      if nodes.find_where(node => rules.is_as_good(node.position, to)) is some(better) {
        never_wins(rules, nodes, better, next, moves[1..])
      }
    }
  }
}
