// Replays a history into grants, each of which lets the customer use an edition on some days.
import ./days { Day, Span }
import ./edition { Edition }
import ./history { Gift, History, Payment, Refund, Upgrade }

const grace_days = 14
const early_renewal_days = 7  // how long before a period ends its renewal may be tried

// Why a grant was made. If two give the same edition on a day, the one listed later is reported.
pub type Basis = grace | trial | gift | paid | upgraded

pub data Grant { days: Span, edition: Edition, basis: Basis }

pub fn Grant.is_paid(self) -> Bool { @basis is :paid | :upgraded }

// Returns the days on which the grants give this edition or a higher one.
pub fn days_with(granted: [Grant], edition: Edition) -> List<Span> {
  granted.filter(grant => grant.edition >= edition).map(grant => grant.days)
}

// What one charge bought. `charge` is its id, and `payment` is the id of the payment for those
// days, which differs only for an upgrade.
pub data Purchase { grant: Grant, charge: Text, payment: Text }

// An upgrade buys an edition and no days, so it also goes when the payment under it is refunded.
pub fn Purchase.is_undone_by(self, refund: Refund) -> Bool {
  refund.charge == @charge or refund.charge == @payment
}

// Returns what the money bought, before refunds. An upgrade raises the rest of each paid period
// that it falls in, so one whose payment hasn't arrived yet buys nothing.
pub fn purchases(payments: [Payment], upgrades: [Upgrade]) -> List<Purchase> {
  var bought = List<Purchase>()
  for payment in payments {
    paid = Grant { days: payment.days, edition: payment.edition, basis: :paid }
    bought.push(Purchase { grant: paid, charge: payment.id, payment: payment.id })
    for upgrade in upgrades {
      if payment.days.has(upgrade.date) and upgrade.edition > payment.edition {
        rest = Span { first: upgrade.date, last: payment.days.last }
        raised = Grant { days: rest, edition: upgrade.edition, basis: :upgraded }
        bought.push(Purchase { grant: raised, charge: upgrade.id, payment: payment.id })
      }
    }
  }

  bought
}

// Returns the purchases that no refund had undone by the end of this day.
fn unrefunded(bought: [Purchase], refunds: [Refund], as_of: Day) -> List<Grant> {
  refunded = Set.of(refunds.filter(refund => refund.date <= as_of).map(refund => refund.charge))
  bought
    .filter(purchase => not refunded.has(purchase.charge) and not refunded.has(purchase.payment))
    .map(purchase => purchase.grant)
}

// Whether a payment that failed on this day was an attempt to renew this period.
fn is_renewal_of(period: Span, failure: Day) -> Bool {
  failure > period.first and period.last - early_renewal_days < failure <= period.last + grace_days
}

// Grace is counted from the end of the paid period and not from a failure, so that retries can't
// stretch it. It stops on the day that the customer cancels.
fn grace_after(period: Span, cancels: [Day]) -> Span? {
  var last = min(period.last + grace_days, days.end_of_calendar)
  for cancel in cancels {
    if cancel >= period.first { last = min(last, cancel - 1) }
  }

  if period.last < last { Span { first: period.last + 1, last } } else { none }
}

// A failure earns grace only for a renewal, or a bad card would be a way to get free time.
fn grace(bought: [Purchase], refunds: [Refund], failures: [Day], cancels: [Day]) -> List<Grant> {
  var earned = List<Grant>()
  for failure in failures {
    for paid in unrefunded(bought, refunds, as_of: failure) {
      if is_renewal_of(paid.days, failure) and grace_after(paid.days, cancels) is some(span) {
        earned.push(Grant { days: span, edition: paid.edition, basis: :grace })
      }
    }
  }

  earned
}

// A gift is spent only on days when the customer would otherwise have less, so it waits behind
// trials, paid time and other gifts. Higher editions go first, or they'd cover up a lower one's
// days. A refund made after the gift doesn't move it, since that would take away days it never
// bought.
fn gifted(gifts: [Gift], trials: [Grant], bought: [Purchase], refunds: [Refund]) -> List<Grant> {
  var given = List<Grant>()
  for gift in gifts.sorted_by(gift => -gift.edition.rank) {
    paid = unrefunded(bought, refunds, as_of: gift.date)
    taken = days_with(trials, gift.edition)
      + days_with(paid, gift.edition)
      + days_with(given, gift.edition)
    free = days.first_free(gift.day_count, gift.date, taken)
    given.append(free.map(span => Grant { days: span, edition: gift.edition, basis: :gift }))
  }

  given
}

pub fn grants(history: History) -> List<Grant> {
  trials =
    history.trials.map(trial => Grant { days: trial.days, edition: trial.edition, basis: :trial })
  bought = purchases(history.payments, history.upgrades)
  paid = unrefunded(bought, history.refunds, as_of: days.end_of_calendar)
  gifts = gifted(history.gifts, trials, bought, history.refunds)
  trials + paid + gifts + grace(bought, history.refunds, history.failures, history.cancels)
}
