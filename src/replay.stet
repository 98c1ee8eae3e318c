// Replays a history into grants, each of which lets the customer use an edition on some days.
part replay_changes

import ./days { Day, Span }
import ./edition { Edition }
import ./entitlement
import ./history { Gift, History, Payment, Refund, Trial, Upgrade }

const grace_days = 14
const early_renewal_days = 7  // how long before a period ends its renewal may be tried

// Why a grant was made. If two give the same edition on a day, the one listed later is reported.
pub type Basis = grace | trial | gift | paid | upgraded

pub data Grant { days: Span, edition: Edition, basis: Basis }

pub fn Grant.is_paid(self) -> Bool { @basis is :paid | :upgraded }

pub spec fn Grant.gives(self, edition: Edition, day: Int) -> Bool {
  @edition.rank >= edition.rank and @days.first <= day <= @days.last
}

pub spec fn gives(granted: [Grant], edition: Edition, day: Int) -> Bool {
  any grant in granted { grant.gives(edition, day) }
}

// Whether the history has the events that this basis calls for.
pub spec fn Basis.is_founded(self, history: History, edition: Edition, day: Int) -> Bool {
  match self {
    :grace => any payment in history.payments { entitlement.is_grace_day(history, payment, day) }
    :trial => entitlement.is_on_trial(history, edition, day)
    :gift => entitlement.has_had_gift(history, edition, day)
    :paid | :upgraded => entitlement.has_paid_for(history, edition, day)
  }
}

pub spec fn are_founded(granted: [Grant], history: History) -> Bool {
  every grant in granted {
    every day in grant.days.first..=grant.days.last {
      grant.basis.is_founded(history, grant.edition, day)
    }
  }
}

// Every day that was paid for is granted as paid.
pub spec fn honor_payments(granted: [Grant], history: History) -> Bool {
  every edition: Edition {
    every day: Int {
      if entitlement.has_paid_for(history, edition, day) {
        any grant in granted {
          grant.basis is :paid | :upgraded and grant.gives(edition, day)
        }
      }
    }
  }
}

pub spec fn honor_grace(granted: [Grant], history: History) -> Bool {
  every payment in history.payments {
    every day: Day {
      if entitlement.is_owed_grace(history, payment, day) { gives(granted, payment.edition, day) }
    }
  }
}

// Returns the days on which the grants give this edition or a higher one.
pub fn days_with(granted: [Grant], edition: Edition) -> List<Span> {
  claim every day: Int { days.covers(result, day) == gives(granted, edition, day) }

  granted.filter(grant => grant.edition >= edition).map(grant => grant.days)
}

// What one charge bought. `charge` is its id, and `payment` is the id of the payment for those
// days, which differs only for an upgrade. `period` is all of that payment's days.
pub data Purchase { grant: Grant, charge: Text, payment: Text, period: Span }

// An upgrade buys an edition and no days, so it also goes when the payment under it is refunded.
pub fn Purchase.is_undone_by(self, refund: Refund) -> Bool {
  refund.charge == @charge or refund.charge == @payment
}

fn bought_by_payment(payment: Payment) -> Purchase {
  grant = Grant { days: payment.days, edition: payment.edition, basis: :paid }
  Purchase { grant, charge: payment.id, payment: payment.id, period: payment.days }
}

// An upgrade raises the rest of each paid period that it falls in, so one whose payment hasn't
// arrived yet buys nothing.
fn bought_by_upgrade(upgrade: Upgrade, payment: Payment) -> Purchase? {
  if not payment.days.has(upgrade.date) or upgrade.edition <= payment.edition { return none }
  rest = Span { first: upgrade.date, last: payment.days.last }
  grant = Grant { days: rest, edition: upgrade.edition, basis: :upgraded }
  Purchase { grant, charge: upgrade.id, payment: payment.id, period: payment.days }
}

spec fn Purchase.is_from(self, payment: Payment, upgrades: [Upgrade]) -> Bool {
  self == bought_by_payment(payment)
    or any upgrade in upgrades { bought_by_upgrade(upgrade, payment) == self }
}

// Returns what the money bought, before refunds.
pub fn purchases(payments: [Payment], upgrades: [Upgrade]) -> List<Purchase> {
  claim every it: Purchase {
    result.has(it) == any payment in payments { it.is_from(payment, upgrades) }
  }

  var bought = List<Purchase>()
  for payment in payments {
    bought.push(bought_by_payment(payment))
    bought.append(upgrades.filter_map(upgrade => bought_by_upgrade(upgrade, payment)))
  }

  bought
}

spec fn Purchase.stands(self, refunds: [Refund], as_of: Int) -> Bool {
  every refund in refunds { refund.date > as_of or not @is_undone_by(refund) }
}

spec fn standing(bought: [Purchase], refunds: [Refund], as_of: Int) -> [Grant] {
  bought.filter(purchase => purchase.stands(refunds, as_of)).map(purchase => purchase.grant)
}

fn refunded_charges(refunds: [Refund], as_of: Day) -> Set<Text> {
  claim every id: Text {
    result.has(id) == any refund in refunds { refund.date <= as_of and refund.charge == id }
  }

  Set.of(refunds.filter(refund => refund.date <= as_of).map(refund => refund.charge))
}

// Returns the purchases that no refund had undone by the end of this day.
fn unrefunded(bought: [Purchase], refunds: [Refund], as_of: Day) -> List<Grant> {
  claim every purchase in bought {
    if purchase.stands(refunds, as_of) { result.has(purchase.grant) }
  }

  claim every grant in result {
    any purchase in bought { purchase.grant == grant and purchase.stands(refunds, as_of) }
  }

  claim result == standing(bought, refunds, as_of)

  refunded = refunded_charges(refunds, as_of)
  bought
    .filter(purchase => not refunded.has(purchase.charge) and not refunded.has(purchase.payment))
    .map(purchase => purchase.grant)
}

// Whether a payment that failed on this day was an attempt to renew this period.
fn is_renewal_of(period: Span, failure: Day) -> Bool {
  failure > period.first and period.last - early_renewal_days < failure <= period.last + grace_days
}

// Grace is counted from the end of the paid period and not from a failure, so that retries can't
// stretch it. It stops on the day that the customer cancels.
fn grace_after(period: Span, cancels: [Day]) -> Span? {
  claim if result is some(span) {
    span.first == period.last + 1 and span.last <= period.last + 14
  }

  claim every day: Day {
    if period.last < day <= period.last + 14
        and not any cancel in cancels { period.first <= cancel <= day } {
      result is some(span) and day <= span.last
    }
  }

  var last = min(period.last + grace_days, days.end_of_calendar)
  for cancel in cancels {
    if cancel >= period.first { last = min(last, cancel - 1) }
  }

  if period.last < last { Span { first: period.last + 1, last } } else { none }
}

// A failure earns grace only for a renewal, or a bad card would be a way to get free time. What's
// renewed is the payment's whole period, so it doesn't matter whether an upgrade came after the
// failure.
fn grace_for(purchase: Purchase, refunds: [Refund], failures: [Day], cancels: [Day]) -> Grant? {
  has_failed = failures.any(failure => {
    is_renewal_of(purchase.period, failure)
      and not refunds.any(refund => refund.date <= failure and purchase.is_undone_by(refund))
  })

  if not has_failed { return none }
  paid = purchase.grant
  Grant { days: try grace_after(paid.days, cancels), edition: paid.edition, basis: :grace }
}

fn grace(bought: [Purchase], refunds: [Refund], failures: [Day], cancels: [Day]) -> List<Grant> {
  claim every grant: Grant {
    result.has(grant)
      == any purchase in bought { grace_for(purchase, refunds, failures, cancels) == grant }
  }

  bought.filter_map(purchase => grace_for(purchase, refunds, failures, cancels))
}

// A gift is spent only on days when the customer would otherwise have less, so it waits behind
// trials, paid time and other gifts. Higher editions go first, or they'd cover up a lower one's
// days. A refund made after the gift doesn't move it, since that would take away days it never
// bought.
fn gifted(gifts: [Gift], trials: [Grant], bought: [Purchase], refunds: [Refund]) -> List<Grant> {
  claim every grant in result {
    grant.basis is :gift and any gift in gifts {
      gift.edition == grant.edition and gift.date <= grant.days.first
    }
  }

  var placed = List<Grant>()
  for gift in gifts.sorted_by(gift => -gift.edition.rank) {
    paid = unrefunded(bought, refunds, as_of: gift.date)
    taken = days_with(trials, gift.edition)
      + days_with(paid, gift.edition)
      + days_with(placed, gift.edition)
    free = days.first_free(gift.day_count, gift.date, taken)
    placed.append(free.map(span => Grant { days: span, edition: gift.edition, basis: :gift }))
  }

  placed
}

fn trial_grants(trials: [Trial]) -> List<Grant> {
  trials.map(trial => Grant { days: trial.days, edition: trial.edition, basis: :trial })
}

pub fn grants(history: History) -> List<Grant> {
  claim are_founded(result, history), honor_payments(result, history), honor_grace(result, history)

  trials = trial_grants(history.trials)
  bought = purchases(history.payments, history.upgrades)
  paid = unrefunded(bought, history.refunds, as_of: days.end_of_calendar)
  gifts = gifted(history.gifts, trials, bought, history.refunds)
  in_grace = grace(bought, history.refunds, history.failures, history.cancels)
  prove are_founded(trials, history)
  prove are_founded(paid, history)
  prove are_founded(gifts, history)
  prove are_founded(in_grace, history)
  prove every payment in history.payments {
    if not entitlement.is_refunded(history, payment.id) {
      bought.has(bought_by_payment(payment)) and paid.has(bought_by_payment(payment).grant)
    }
  }

  prove every payment in history.payments {
    every upgrade in history.upgrades {
      if bought_by_upgrade(upgrade, payment) is some(it)
          and not entitlement.is_refunded(history, payment.id)
          and not entitlement.is_refunded(history, upgrade.id) {
        bought.has(it) and paid.has(it.grant)
      }
    }
  }

  prove honor_payments(paid, history)
  prove every payment in history.payments { bought.has(bought_by_payment(payment)) }
  prove honor_grace(in_grace, history)
  trials + paid + gifts + in_grace
}
