import random
import ./days { Span }
import ./history { Fact, Payment, Refund, Upgrade }
import ./model

fn expect_agreement(facts: [Fact], edit rng: random.Rng) {
  history = History.of(facts)
  for check in model.daily_checks(facts, edit rng) {
    expect decide(history, check.release, check.today) == check.expected
  }
}

test "verdicts agree with the model on every day" (seed: u64) {
  var rng = random.new(seed)
  facts = model.random_facts(edit rng)
  expect_agreement(facts, edit rng)
}

test "an upgrade, a failure, a cancellation and a refund agree with it in every order" {
  (basic, pro) = (Edition.all()[0], Edition.all()[1])
  facts: List<Fact> = [
    :payment(Payment { days: Span { first: 1, last: 10 }, edition: basic, id: "month" }),
    :upgrade(Upgrade { date: each(1, 5, 10, 11), edition: pro, id: "upgrade" }),
    :failed_payment(each(3, 4, 5, 11, 24, 25)),
    :cancel(each(0, 1, 4, 5, 12)),
    :refund(Refund { date: each(4, 5, 6, 12), charge: each("month", "upgrade", "unknown") }),
  ]
  var rng = random.new(0)
  expect_agreement(facts, edit rng)
}
