// Compares verdicts with a slow model, which follows README.md a day at a time. It calls none of
// the program's rules, and reads the events as they arrived.
import random
import ./days { Span }
import ./history { Fact, Gift, Payment, Refund, Trial, Upgrade }

const horizon = 1200  // Nothing that `random_facts` makes can reach this day.

// For each day, the editions that the customer has and why.
type Calendar = List<List<(Edition, Basis)>>

fn has_edition(calendar: Calendar, day: Int, edition: Edition) -> Bool {
  calendar[day].any(entry => entry.0 >= edition)
}

fn was_refunded(facts: [Fact], id: Str, by_day: Int) -> Bool {
  facts.any(fact => fact is :refund(refund) and refund.charge == id and refund.date <= by_day)
}

fn paid_periods(facts: [Fact], on_day: Int) -> List<Grant> {
  var periods = List<Grant>()
  for fact in facts {
    :payment(payment) = fact else continue
    if was_refunded(facts, payment.id, on_day) { continue }
    periods.push(Grant { days: payment.days, edition: payment.edition, basis: :paid })
    for other in facts {
      :upgrade(upgrade) = other else continue
      if was_refunded(facts, upgrade.id, on_day) or upgrade.edition <= payment.edition { continue }
      if payment.days.first <= upgrade.date <= payment.days.last {
        rest = Span { first: upgrade.date, last: payment.days.last }
        periods.push(Grant { days: rest, edition: upgrade.edition, basis: :upgraded })
      }
    }
  }

  periods
}

fn mark_gifts(edit calendar: Calendar, facts: [Fact]) {
  var gifts = List<Gift>()
  for fact in facts {
    if fact is :gift(gift) { gifts.push_unique(gift) }
  }

  for gift in gifts.sorted_by(gift => (-gift.edition.rank, gift.date, gift.day_count)) {
    paid = paid_periods(facts, gift.date)
    var left: Int = gift.day_count, day: Int = gift.date
    while left > 0 {
      is_paid = paid.any(it => it.edition >= gift.edition and it.days.first <= day <= it.days.last)
      if not is_paid and not has_edition(calendar, day, gift.edition) {
        calendar[day].push((gift.edition, :gift))
        left -= 1
      }

      day += 1
    }
  }
}

// Grace follows a payment's whole period, in the edition that it ended in. An upgrade is no period
// of its own, but it does undo the cancellations before it.
fn mark_grace(edit calendar: Calendar, facts: [Fact], payment: Payment, failure: Int) {
  Span { first, last } = payment.days
  if failure <= first or failure < last - 6 or failure > last + 14 { return }
  if was_refunded(facts, payment.id, failure) { return }

  var ended_in = payment.edition, last_bought: Int = first
  for fact in facts {
    :upgrade(upgrade) = fact else continue
    if was_refunded(facts, upgrade.id, failure) or upgrade.edition <= payment.edition { continue }
    if first <= upgrade.date <= last {
      ended_in = max(ended_in, upgrade.edition)
      last_bought = max(last_bought, upgrade.date)
    }
  }

  for day in last + 1..=last + 14 {
    if facts.any(fact => fact is :cancel(date) and last_bought <= date <= day) { break }
    calendar[day].push((ended_in, :grace))
  }
}

fn model_calendar(facts: [Fact]) -> Calendar {
  var calendar: Calendar = List.filled(horizon, List<(Edition, Basis)>())
  for fact in facts {
    :trial(trial) = fact else continue
    for day in trial.days.first..=trial.days.last { calendar[day].push((trial.edition, :trial)) }
  }

  mark_gifts(edit calendar, facts)
  for fact in facts {
    :payment(payment) = fact else continue
    for other in facts {
      if other is :failed_payment(failure) { mark_grace(edit calendar, facts, payment, failure) }
    }
  }

  for period in paid_periods(facts, horizon) {
    for day in period.days.first..=period.days.last {
      calendar[day].push((period.edition, period.basis))
    }
  }

  calendar
}

// Returns none for a denial, whose reasons ledger.tests has examples of.
fn model_verdict(calendar: Calendar, release: Int, today: Int) -> Verdict? {
  for edition in Edition.all().reversed() {
    var paid_days = 0, latest = -1
    for day in 0..=today {
      if calendar[day].any(entry => entry.0 >= edition and entry.1 is :paid | :upgraded) {
        paid_days += 1
        latest = day
      }
    }

    if paid_days >= 365 and release <= latest { return :allow_forever(edition) }
    for basis in [Basis.upgraded, :paid, :gift, :trial, :grace] {
      if not calendar[today].has((edition, basis)) { continue }
      var through = today
      while has_edition(calendar, through + 1, edition) { through += 1 }
      return :allow(edition, basis, through)
    }
  }

  none
}

// Dates cluster around the ends of 30-day months, so that events often touch or tie.
fn random_facts(edit rng: random.Rng) -> List<Fact> {
  count = rng.below(16)
  List.filled_by(count, index => {
    date = 30 * rng.below(16) + [0, 0, 0, 1, 13, 14, 22, 23][rng.below(8)]
    edition = Edition.all()[rng.below(2)]
    id = "{index}"
    period = Span { first: date, last: date + [0, 29, 29, 89, 363, 364][rng.below(6)] }
    match rng.below(11) {
      0 => Fact.trial(Trial { days: Span { first: date, last: date + 13 }, edition })
      1 => :upgrade(Upgrade { date, edition, id })
      2 => :gift(Gift { date, edition, day_count: 20, id })
      3 => :refund(Refund { date, charge: "{rng.below(count)}" })
      4 => :cancel(date)
      5..=7 => :failed_payment(date)
      else => :payment(Payment { days: period, edition, id })
    }
  })
}

test "verdicts agree with the model" (seed: u64) {
  var rng = random.new(seed)
  facts = random_facts(edit rng)
  history = History.of(facts)
  calendar = model_calendar(facts)
  for today in 0..horizon by 7 {
    release = rng.below(today + 10)
    verdict = decide(history, release, today)
    match model_verdict(calendar, release, today) {
      some(expected) => expect verdict == expected
      none => expect verdict is :deny(_)
    }
  }
}
