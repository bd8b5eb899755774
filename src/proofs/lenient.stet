// The steps of `allows_real_move`.
part of lenient

proof fn empty_bag(bag: Bag, letters: [Place]) {
  require has_only(bag, letters), letters.is_empty()

  claim bag == 0

  prove (bag & letter_for(:home)) == 0 and (bag & letter_for(:far_bank)) == 0
  prove (bag & letter_for(:alder)) == 0 and (bag & letter_for(:badger)) == 0
  prove (bag & letter_for(:coot)) == 0 and (bag & letter_for(:dipper)) == 0
  prove (bag & letter_for(:egret)) == 0
}

proof fn allows_real_landing(
  rules: Rules,
  from: Position,
  chosen: bounce.Bounce,
  before: Trip,
  after: Trip,
) {
  require rules.covers(from, before),
    before.after(:bounce(chosen)) is some(next) and identical(next, after),
    after.status is not :splashed

  claim rules.landed(from, after.carrier) is not none
  claim if rules.landed(from, after.carrier) is some(down) { has_only(down.bag, after.letters) }
  claim if rules.landed(from, after.carrier) is some(down) {
    rules.covers_stones(down.endurance, after.river)
  }
}

proof fn carries_real_logs(rules: Rules, down: Position, before: River, after: River) {
  require rules.covers_stones(down.endurance, after),
    rules.covers_logs(down.logs, down.phase, before),
    after.has_drifted_once(before)

  spec carried = rules.carried(down.logs, rules.sunken_in(down))
  claim rules.covers_logs(
    carried.union(rules.arrivals[down.phase]),
    (down.phase + 1) % log_period,
    after,
  )

  river.logs_come_when_due(before, after)
  prove every log in before.logs {
    every spot: Spot {
      if after.carries(log, spot) { carried.has(spot) }
    }
  } by {
    carries_real_log(rules, down, after, log, spot)
  }
}

proof fn carries_real_log(rules: Rules, down: Position, real: River, log: Spot, next: Spot) {
  require rules.covers_stones(down.endurance, real), down.logs.has(log), real.carries(log, next)

  spec sunken = rules.sunken_in(down)
  claim rules.carried(down.logs, sunken).has(next)

  prove is_worn_from(real.tile(log), rules.start.river.tile(log))
  prove not rules.land.has(next)
  if real.tile(log) is :sunken(lean) {
    prove sunken.has(log) or rules.forks.has(log)
    prove rules.leaning_left.has(log) == (lean is :left)
    prove log.shifted(lean.dx, 1) == next
  } else {
    prove not sunken.has(log)
    prove log.shifted(0, 1) == next
  }
}
