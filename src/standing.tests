import random
import ./days { Span }
import ./history { Fact, Gift, Payment, Refund, Trial, Upgrade, keeps_nothing }
import ./model

fn expect_agreement(facts: [Fact], edit rng: random.Rng) {
  history = History.of(facts)
  for check in model.daily_checks(facts, edit rng) {
    expect decide(history, check.release, check.today) == check.expected
  }
}

test "verdicts agree with the model on every day" (seed: u64) {
  var rng = random.new(seed)
  facts = model.random_facts(edit rng)
  expect_agreement(facts, edit rng)
}

test "an upgrade, a failure, a cancellation and a refund agree with it in every order" {
  (basic, pro) = (Edition.all()[0], Edition.all()[1])
  facts: List<Fact> = [
    :payment(Payment { days: Span { first: 1, last: 10 }, edition: basic, id: "month" }),
    :upgrade(Upgrade { date: each(1, 5, 10, 11), edition: pro, id: "upgrade" }),
    :failed_payment(each(3, 4, 5, 11, 24, 25)),
    :cancel(each(0, 1, 4, 5, 12)),
    :refund(Refund { date: each(4, 5, 6, 12), charge: each("month", "upgrade", "unknown") }),
  ]
  var rng = random.new(0)
  expect_agreement(facts, edit rng)
}

test "a gift, a later purchase, a failure and a cancellation agree with it in every order" {
  (basic, pro) = (Edition.all()[0], Edition.all()[1])
  start = each(8, 20, 21)  // Unless it comes forward, the gift is spent on days 11 to 20.
  later: Fact = each(
    :upgrade(Upgrade { date: start, edition: pro, id: "later" }),
    :payment(Payment { days: Span { first: start, last: 60 }, edition: basic, id: "refunded" }),
  )
  facts: List<Fact> = [
    :payment(Payment { days: Span { first: 1, last: 10 }, edition: basic, id: "month" }),
    :gift(Gift { date: 5, edition: basic, day_count: 10, id: "gift" }),
    :refund(Refund { date: each(5, 6), charge: "month" }),
    later,
    :refund(Refund { date: 0, charge: "refunded" }),
    :failed_payment(each(13, 14, 20, 34, 35)),
    :cancel(each(0, 1, 7, 8, 19, 20, 21, 25)),
  ]
  var rng = random.new(0)
  expect_agreement(facts, edit rng)
}

test "two refunds of a period or its upgrade agree with it, whatever each keeps" {
  (basic, pro) = (Edition.all()[0], Edition.all()[1])
  other: Fact = each(
    :trial(Trial { days: Span { first: 1, last: each(5, 8) }, edition: basic }),
    :gift(Gift { date: 4, edition: pro, day_count: 2, id: "gift" }),
    :payment(Payment { days: Span { first: 7, last: 10 }, edition: basic, id: "again" }),
    :failed_payment(6),
  )
  facts: List<Fact> = [
    :payment(Payment { days: Span { first: 1, last: 10 }, edition: basic, id: "month" }),
    :upgrade(Upgrade { date: 3, edition: pro, id: "upgrade" }),
    :refund(Refund { date: 4, through: each(keeps_nothing, 1, 6, 9, 10), charge: "month" }),
    :refund(Refund {
      date: each(2, 4, 7, 12),
      through: each(keeps_nothing, 0, 2, 3, 9, 10),
      charge: each("month", "upgrade"),
    }),
    other,
  ]
  var rng = random.new(0)
  expect_agreement(facts, edit rng)
}

fn expect_same_verdicts(facts: [Fact], others: [Fact], edit rng: random.Rng) {
  (one, other) = (History.of(facts), History.of(others))
  for today in 0..1000 {
    release = rng.below(today + 10)
    expect decide(one, release, today) == decide(other, release, today)
  }
}

test "keeping all of a payment is no refund, and keeping none of it is a whole one" (seed: u64) {
  var rng = random.new(seed)
  facts = model.random_facts(edit rng)
  payments = facts.filter_map(fact => if fact is :payment(payment) { payment } else { none })
  payment = rng.choice(payments) else return
  whole = Refund { date: rng.below(500), charge: payment.id }
  keeps_all = Refund { ..whole, through: payment.days.last }
  keeps_none = Refund { ..whole, through: payment.days.first - 1 }
  expect_same_verdicts(facts + [:refund(keeps_all)], facts, edit rng)
  expect_same_verdicts(facts + [:refund(keeps_none)], facts + [:refund(whole)], edit rng)
}
