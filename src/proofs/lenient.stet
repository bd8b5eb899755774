// The steps of `allows_real_move`.
part of lenient

proof fn empty_bag(bag: Bag, letters: [Place]) {
  require has_only(bag, letters), letters.is_empty()

  claim bag == 0
}

proof fn allows_real_landing(
  rules: Rules,
  from: Position,
  chosen: bounce.Bounce,
  before: Trip,
  after: Trip,
) {
  require rules.covers(from, before),
    before.after(:bounce(chosen)) is some(next) and identical(next, after),
    after.status is not :splashed

  claim rules.landed(from, after.carrier) is not none
  claim if rules.landed(from, after.carrier) is some(down) { has_only(down.bag, after.letters) }
  claim if rules.landed(from, after.carrier) is some(down) {
    rules.covers_stones(down.endurance, after.river)
  }
}

proof fn carries_real_logs(rules: Rules, down: Position, before: River, after: River) {
  require rules.covers_stones(down.endurance, after),
    rules.covers_logs(down.logs, down.phase, before),
    after.has_drifted_once(before)

  spec carried = rules.carried(down.logs, rules.sunken_in(down))
  claim rules.covers_logs(
    carried.union(rules.arrivals[down.phase]),
    (down.phase + 1) % log_period,
    after,
  )

  river.logs_come_when_due(before, after)
  prove every log in before.logs {
    every spot: Spot {
      if after.carries(log, spot) { carried.has(spot) }
    }
  }
}
