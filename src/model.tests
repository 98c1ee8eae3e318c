// A slow model, which follows README.md and NOTES.md a day at a time. It calls none of the
// program's rules, and reads the events as they arrived. Its days start at 0.
import random
import ./days { Span }
import ./denial { Denial }
import ./edition { Edition }
import ./history { Fact, Gift, Payment, Refund, Trial, Upgrade }
import ./replay { Basis, Grant }
import ./standing { Verdict }

// For each day, the editions that the customer has and why.
type Calendar = List<List<(Edition, Basis)>>

fn has_edition(calendar: Calendar, day: Int, edition: Edition) -> Bool {
  calendar[day].any(entry => entry.0 >= edition)
}

fn is_paid_for(entries: [(Edition, Basis)], edition: Edition) -> Bool {
  entries.any(entry => entry.0 >= edition and entry.1 is :paid | :upgraded)
}

fn undoes(refund: Refund, id: Str, day: Int) -> Bool {
  refund.charge == id and day > refund.through
}

fn was_refunded(facts: [Fact], id: Str, day: Int, by_day: Int) -> Bool {
  facts.any(fact => fact is :refund(refund) and undoes(refund, id, day) and refund.date <= by_day)
}

// Drops days from the end for as long as one of these charges had been refunded for them.
fn kept_days(facts: [Fact], ids: [Str], bought: Span, by_day: Int) -> Span? {
  for last in reverse bought.first..bought.last + 1 {
    if not ids.any(id => was_refunded(facts, id, last, by_day)) {
      return Span { first: bought.first, last }
    }
  }

  none
}

fn paid_periods(facts: [Fact], on_day: Int) -> List<Grant> {
  var periods = List<Grant>()
  for fact in facts {
    :payment(payment) = fact else continue
    paid = kept_days(facts, [payment.id], payment.days, on_day) else continue
    periods.push(Grant { days: paid, edition: payment.edition, basis: :paid })
    for other in facts {
      :upgrade(upgrade) = other else continue
      if upgrade.edition <= payment.edition { continue }
      if payment.days.first <= upgrade.date <= payment.days.last {
        rest = Span { first: upgrade.date, last: payment.days.last }
        raised = kept_days(facts, [payment.id, upgrade.id], rest, on_day) else continue
        periods.push(Grant { days: raised, edition: upgrade.edition, basis: :upgraded })
      }
    }
  }

  periods
}

// Returns each gift's edition, and the last day that it's spent on.
fn mark_gifts(edit calendar: Calendar, facts: [Fact]) -> List<(Edition, Int)> {
  var gifts = List<Gift>(), ends = List<(Edition, Int)>()
  for fact in facts {
    if fact is :gift(gift) { gifts.push_unique(gift) }
  }

  for gift in gifts.sorted_by(gift => (-gift.edition.rank, gift.date, gift.day_count)) {
    paid = paid_periods(facts, gift.date)
    var left: Int = gift.day_count, day: Int = gift.date
    while left > 0 {
      is_paid = paid.any(it => it.edition >= gift.edition and it.days.first <= day <= it.days.last)
      if not is_paid and not has_edition(calendar, day, gift.edition) {
        calendar[day].push((gift.edition, :gift))
        left -= 1
      }

      day += 1
    }

    ends.push((gift.edition, day - 1))
  }

  ends
}

fn mark_gift_grace(edit calendar: Calendar, facts: [Fact], edition: Edition, last: Int) {
  if not facts.any(fact => fact is :failed_payment(day) and last - 6 <= day <= last + 14) { return }

  refunded_or_not = paid_periods(facts, Int.min_value())
  starts = refunded_or_not.map(period => period.days.first).filter(start => start <= last)
  latest = starts.max() else return
  for day in last + 1..=last + 14 {
    if facts.any(fact => fact is :cancel(date) and latest <= date <= day) { break }
    calendar[day].push((edition, :grace))
  }
}

// Grace follows a payment's whole period, in the edition that it ended in. An upgrade is no period
// of its own, but it does undo the cancellations before it.
fn mark_grace(edit calendar: Calendar, facts: [Fact], payment: Payment, failure: Int) {
  Span { first, last } = payment.days
  if failure <= first or failure < last - 6 or failure > last + 14 { return }

  var ended_in = payment.edition, last_bought: Int = first
  for fact in facts {
    :upgrade(upgrade) = fact else continue
    if upgrade.edition > payment.edition and first <= upgrade.date <= last {
      is_refunded = was_refunded(facts, upgrade.id, last, by_day: failure)
      if not is_refunded { ended_in = max(ended_in, upgrade.edition) }
      last_bought = max(last_bought, upgrade.date)
    }
  }

  for day in last + 1..=last + 14 {
    if facts.any(fact => fact is :cancel(date) and last_bought <= date <= day) { break }
    calendar[day].push((ended_in, :grace))
  }
}

// Returns a day by which all that these facts give has ended.
fn horizon(facts: [Fact]) -> Int {
  latest = facts.map(fact => match fact {
    :trial(Trial { days, .. }) | :payment(Payment { days, .. }) => days.last
    :upgrade(Upgrade { date, .. }) | :gift(Gift { date, .. }) | :refund(Refund { date, .. }) => date
    :failed_payment(date) | :cancel(date) => date
  })

  gifted = facts.sum(fact => if fact is :gift(gift) { gift.day_count } else { 0 })
  (latest.max() else 0) + gifted + 20
}

fn calendar_of(facts: [Fact]) -> Calendar {
  var calendar: Calendar = List.filled(horizon(facts), List<(Edition, Basis)>())
  for fact in facts {
    :trial(trial) = fact else continue
    for day in trial.days.first..=trial.days.last { calendar[day].push((trial.edition, :trial)) }
  }

  gift_ends = mark_gifts(edit calendar, facts)
  for (edition, last) in gift_ends { mark_gift_grace(edit calendar, facts, edition, last) }
  for fact in facts {
    :payment(payment) = fact else continue
    for other in facts {
      if other is :failed_payment(failure) { mark_grace(edit calendar, facts, payment, failure) }
    }
  }

  for period in paid_periods(facts, calendar.size) {
    for day in period.days.first..=period.days.last {
      calendar[day].push((period.edition, period.basis))
    }
  }

  calendar
}

// The days of one edition that have been paid for so far.
data PaidSoFar { count: Int = 0, latest: Int = -1 }

// Returns none for a denial.
fn allowance(calendar: Calendar, paid: [PaidSoFar], release: Int, today: Int) -> Verdict? {
  for edition in Edition.all().reversed() {
    so_far = paid[edition.rank]
    if so_far.count >= 365 and release <= so_far.latest { return :allow_forever(edition) }
    for basis in [Basis.upgraded, :paid, :gift, :trial, :grace] {
      if not calendar[today].has((edition, basis)) { continue }
      var through = today
      while has_edition(calendar, through + 1, edition) { through += 1 }
      return :allow(edition, basis, through)
    }
  }

  none
}

// When the days that each refund took from each purchase began and came to an end, if one of them
// is left unpaid. A day is taken by the earliest refund, and on one date by the one that keeps
// least.
fn refund_days(facts: [Fact], calendar: Calendar) -> List<Span> {
  refunds = facts
    .filter_map(fact => if fact is :refund(refund) { refund } else { none })
    .sorted_by(refund => (refund.date, refund.through))
  var ends = List<Span>()
  for fact in facts {
    :payment(payment) = fact else continue
    Span { first, last } = payment.days
    var purchases: List<(Text, Int, Edition)> = [(payment.id, first, payment.edition)]
    for other in facts {
      :upgrade(upgrade) = other else continue
      if upgrade.edition > payment.edition and first <= upgrade.date <= last {
        purchases.push((upgrade.id, upgrade.date, upgrade.edition))
      }
    }

    for (id, start, edition) in purchases {
      var undone = refunds.map(_ => List<Int>())
      for day in start..=last {
        by = refunds.find_where(it => undoes(it, id, day) or undoes(it, payment.id, day))
        undone[by else continue].push(day)
      }

      for by, lost in undone {
        if lost.all(day => is_paid_for(calendar[day], edition)) { continue }
        date = refunds[by].date
        nearest = lost.min_by(day => (day - date).abs()) else panic("one of them is unpaid")
        ends.push(Span { first: lost[0], last: nearest })
      }
    }
  }

  ends
}

// A cancellation is in force unless the customer has come back since: a paid period has begun, or
// they've been in grace.
fn is_canceled(facts: [Fact], calendar: Calendar, today: Int) -> Bool {
  facts.any(fact => {
    :cancel(date) = fact else return false
    date <= today
      and not paid_periods(facts, Int.max_value()).any(it => date < it.days.first <= today)
      and not calendar[date..today].any(entries => entries.any(entry => entry.1 is :grace))
  })
}

// Looks back for the last thing that ended.
fn denial(
  facts: [Fact],
  calendar: Calendar,
  refunded: [Span],
  paid: [PaidSoFar],
  today: Int,
) -> Denial {
  if paid.any(so_far => so_far.count >= 365) { return :release_too_new }
  last_day = calendar[..today].find_last_where(entries => not entries.is_empty())
  if refunded.any(it => it.first <= today and it.last >= (last_day else 0)) { return :refunded }

  bases = calendar[last_day else return :not_started].map(entry => entry.1)
  if bases.all(basis => basis is :trial) { return :trial_ended }
  if bases.all(basis => basis is :trial | :gift) { return :gift_ended }
  if is_canceled(facts, calendar, today) { return :canceled }
  if bases.has(:grace) { :payment_failed } else { :expired }
}

pub data Check { today: Int, release: Int, expected: Verdict }

// Returns a check for every day until all has ended. Its release is often near the latest paid day.
pub fn daily_checks(facts: [Fact], edit rng: random.Rng) -> List<Check> {
  calendar = calendar_of(facts)
  refunded = refund_days(facts, calendar)
  var paid = Edition.all().map(_ => PaidSoFar {}), checks = List<Check>()
  for today, entries in calendar {
    for edition in Edition.all() {
      if is_paid_for(entries, edition) {
        paid[edition.rank] = PaidSoFar { count: paid[edition.rank].count + 1, latest: today }
      }
    }

    near_latest = paid[rng.below(paid.size)].latest + rng.below(2)
    release = if rng.below(2) == 0 { near_latest } else { rng.below(today + 10) }
    expected = allowance(calendar, paid, release, today)
      else :deny(denial(facts, calendar, refunded, paid, today))
    checks.push(Check { today, release, expected })
  }

  checks
}

fn pick(edit rng: random.Rng, choices: [Int]) -> Int { choices[rng.below(choices.size)] }

fn last_gifted_day(facts: [Fact]) -> Int {
  calendar_of(facts).find_last_where(entries => entries.any(entry => entry.1 is :gift))
    else panic("there's a gift")
}

// Most dates fall near an end of the latest paid period or gift, or near the event before, so that
// events often touch, tie or just miss each other.
fn random_date(edit rng: random.Rng, period: Span, previous: Int) -> Int {
  match rng.below(8) {
    0 => 30 * rng.below(16) + pick(edit rng, [0, 1, 13, 14, 22, 23])
    1 => period.first + pick(edit rng, [-1, 0, 0, 1])
    2 | 3 => previous + pick(edit rng, [-1, 0, 0, 1])
    4 | 5 => period.last - pick(edit rng, [0, 1, 3, 6, 7])
    else => period.last + pick(edit rng, [0, 1, 1, 5, 14, 15])
  }
}

// Half of the refunds are whole.
fn random_through(edit rng: random.Rng, period: Span, date: Int) -> Int {
  match rng.below(4) {
    0 => random_date(edit rng, period, previous: date).clamp(0, 900)
    1 => period.first + rng.below(period.size())
    else => history.keeps_nothing
  }
}

pub fn random_facts(edit rng: random.Rng) -> List<Fact> {
  var facts = List<Fact>(), charges = List<Int>()
  var period = Span { first: 30, last: 30 }, date = 30
  for index in 0..rng.below(16) {
    date = random_date(edit rng, period, previous: date).clamp(0, 500)
    edition = Edition.all()[rng.below(2)]
    id = "{index}"
    length = pick(edit rng, [1, 5, 14, 30, 30, 30, 90, 364, 365])
    days = Span { first: date, last: date + length - 1 }
    is_payment = rng.below(if charges.is_empty() { 2 } else { 6 }) == 0
    fact: Fact = match rng.below(12) {
      _ if is_payment => :payment(Payment { days, edition, id })
      0 => :trial(Trial { days, edition })
      1..=3 => :upgrade(Upgrade { date, edition, id })
      4 | 5 => :gift(Gift { date, edition, day_count: pick(edit rng, [1, 20, 28, 31, 92]), id })
      6 | 7 => :refund(Refund {
        date,
        through: random_through(edit rng, period, date),
        charge: "{pick(edit rng, charges + [rng.below(16)])}",
      })
      8 => :cancel(date)
      else => :failed_payment(date)
    }

    if fact is :payment(_) | :upgrade(_) { charges.push(index) }
    if is_payment { period = days }
    facts.push(fact)
    if fact is :gift(_) and rng.below(2) == 0 {
      period = Span { first: date, last: last_gifted_day(facts) }
    }
  }

  facts
}
