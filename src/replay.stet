// Replays a history into grants, each of which lets the customer use an edition on some days.
part replay_lemmas

import ./days { Day, Span }
import ./edition { Edition }
import ./entitlement
import ./history { Gift, History, Payment, Refund, Trial, Upgrade }

const grace_days = 14
const early_renewal_days = 7  // how long before a period ends its renewal may be tried

// Why a grant was made. If two give the same edition on a day, the one listed later is reported.
pub type Basis = grace | trial | gift | paid | upgraded

pub data Grant { days: Span, edition: Edition, basis: Basis }

pub fn Grant.is_paid(self) -> Bool { @basis is :paid | :upgraded }

pub spec fn Grant.gives(self, edition: Edition, day: Int) -> Bool {
  @edition.rank >= edition.rank and @days.first <= day <= @days.last
}

pub spec fn gives(granted: [Grant], edition: Edition, day: Int) -> Bool {
  any grant in granted { grant.gives(edition, day) }
}

pub spec fn gives_as(granted: [Grant], basis: Basis, edition: Edition, day: Int) -> Bool {
  any grant in granted { grant.basis == basis and grant.gives(edition, day) }
}

// Whether the history entitles the customer to this edition, or a higher one, on this basis.
pub spec fn Basis.is_founded(self, history: History, edition: Edition, day: Int) -> Bool {
  match self {
    :grace => entitlement.is_in_grace(history, edition, day)
    :trial => entitlement.is_on_trial(history, edition, day)
    :gift => entitlement.is_gifted(history, edition, day)
    :paid => entitlement.is_subscribed(history, edition, day)
    :upgraded => entitlement.is_upgraded(history, edition, day)
  }
}

// On this basis, the grants give all that the history entitles the customer to, and no more.
pub spec fn are_exact(granted: [Grant], history: History, basis: Basis) -> Bool {
  every edition: Edition {
    every day: Int {
      gives_as(granted, basis, edition, day) == basis.is_founded(history, edition, day)
    }
  }
}

pub spec fn match_access(granted: [Grant], history: History) -> Bool {
  every edition: Edition {
    every day: Int {
      gives(granted, edition, day) == entitlement.has_access(history, edition, day)
    }
  }
}

// Each payment that keeps any days has a grant of its own, which shows when its period began.
pub spec fn keep_periods(granted: [Grant], history: History) -> Bool {
  every payment in history.payments {
    entitlement.is_refunded(history, payment.id, payment.days.first) or any grant in granted {
      grant.basis is :paid
        and grant.edition == payment.edition
        and grant.days.first == payment.days.first
        and (grant.days.last == payment.days.last
          or entitlement.is_refunded(history, payment.id, grant.days.last + 1))
    }
  }
}

// Returns the days on which the grants give this edition or a higher one.
pub fn days_with(granted: [Grant], edition: Edition) -> List<Span> {
  claim every day: Int { days.covers(result, day) == gives(granted, edition, day) }

  granted.filter(grant => grant.edition >= edition).map(grant => grant.days)
}

// What one charge bought. `charge` is its id, and `payment` is the id of the payment for those
// days, which differs only for an upgrade.
pub data Purchase { grant: Grant, charge: Text, payment: Text }

// An upgrade buys an edition and no days, so it also goes when the payment under it is refunded.
pub fn Purchase.is_undone_by(self, refund: Refund) -> Bool {
  refund.charge == @charge or refund.charge == @payment
}

fn bought_by_payment(payment: Payment) -> Purchase {
  grant = Grant { days: payment.days, edition: payment.edition, basis: :paid }
  Purchase { grant, charge: payment.id, payment: payment.id }
}

// An upgrade raises the rest of each paid period that it falls in, so one whose payment hasn't
// arrived yet buys nothing.
fn raises(upgrade: Upgrade, payment: Payment) -> Bool {
  payment.days.has(upgrade.date) and upgrade.edition > payment.edition
}

fn bought_by_upgrade(upgrade: Upgrade, payment: Payment) -> Purchase? {
  if not raises(upgrade, payment) { return none }
  rest = Span { first: upgrade.date, last: payment.days.last }
  grant = Grant { days: rest, edition: upgrade.edition, basis: :upgraded }
  Purchase { grant, charge: upgrade.id, payment: payment.id }
}

spec fn Purchase.is_from(self, payment: Payment, upgrades: [Upgrade]) -> Bool {
  self == bought_by_payment(payment)
    or any upgrade in upgrades { bought_by_upgrade(upgrade, payment) == self }
}

pub spec fn are_purchases(bought: [Purchase], payments: [Payment], upgrades: [Upgrade]) -> Bool {
  every it: Purchase {
    bought.has(it) == any payment in payments { it.is_from(payment, upgrades) }
  }
}

// Returns what the money bought, before refunds.
pub fn purchases(payments: [Payment], upgrades: [Upgrade]) -> List<Purchase> {
  claim are_purchases(result, payments, upgrades)

  var bought = List<Purchase>()
  for payment in payments {
    bought.push(bought_by_payment(payment))
    bought.append(upgrades.filter_map(upgrade => bought_by_upgrade(upgrade, payment)))
  }

  bought
}

// Whether the refunds up to `as_of` leave this day of the purchase alone.
spec fn Purchase.stands(self, refunds: [Refund], day: Int, as_of: Int) -> Bool {
  every refund in refunds {
    refund.date > as_of or not @is_undone_by(refund) or day <= refund.through
  }
}

// Whether the grant is the purchase's own, up to the last of its days that stands.
spec fn Grant.is_left_of(self, purchase: Purchase, refunds: [Refund], as_of: Int) -> Bool {
  whole = purchase.grant
  (@basis, @edition, @days.first) == (whole.basis, whole.edition, whole.days.first)
    and @days.last <= whole.days.last
    and purchase.stands(refunds, @days.last, as_of)
    and (@days.last == whole.days.last or not purchase.stands(refunds, @days.last + 1, as_of))
}

spec fn are_last_kept(by_charge: Map<Text, Int>, refunds: [Refund], as_of: Int) -> Bool {
  (every refund in refunds {
    refund.date > as_of or (by_charge.get(refund.charge) is some(last) and last <= refund.through)
  })
    and every id, last in by_charge {
      any refund in refunds {
        refund.date <= as_of and refund.charge == id and refund.through == last
      }
    }
}

// Returns the last day that's kept of each charge that had been refunded by the end of `as_of`.
fn kept_through(refunds: [Refund], as_of: Day) -> Map<Text, Int> {
  claim are_last_kept(result, refunds, as_of)

  var by_charge = Map<Text, Int>()
  for refund in refunds {
    if refund.date > as_of { continue }
    edit through = by_charge.get_or_insert(refund.charge, refund.through)
    through = min(through, refund.through)
  }

  by_charge
}

// Returns the purchase's grant without its refunded days, if any others are left.
fn Purchase.kept(self, by_charge: Map<Text, Int>) -> Grant? {
  var last: Int = @grant.days.last
  if by_charge.get(@charge) is some(through) { last = min(last, through) }
  if by_charge.get(@payment) is some(through) { last = min(last, through) }
  if last < @grant.days.first { return none }
  Grant { ..@grant, days: Span { first: @grant.days.first, last } }
}

// Returns what the refunds up to the end of this day had left of the purchases.
fn unrefunded(bought: [Purchase], refunds: [Refund], as_of: Day) -> List<Grant> {
  claim every purchase in bought {
    if purchase.stands(refunds, purchase.grant.days.first, as_of) {
      any grant in result { grant.is_left_of(purchase, refunds, as_of) }
    }
  }

  claim every grant in result {
    any purchase in bought { grant.is_left_of(purchase, refunds, as_of) }
  }

  by_charge = kept_through(refunds, as_of)
  bought.filter_map(purchase => purchase.kept(by_charge))
}

// Whether a renewal may be tried on this day, for paid or gifted time whose last day is `end`.
fn is_renewal_due(end: Day, day: Day) -> Bool { end - early_renewal_days < day <= end + grace_days }

// Whether a payment that failed on this day was an attempt to renew this period.
fn is_renewal_of(period: Span, failure: Day) -> Bool {
  failure > period.first and is_renewal_due(period.last, failure)
}

// Grace is counted from the end of the paid period or gift and not from a failure, so that retries
// can't stretch it. It stops at the first cancellation since the customer last bought.
fn grace_after(end: Day, last_bought: Day, cancels: [Day]) -> Span? {
  claim every day: Int {
    (result is some(span) and span.first <= day <= span.last)
      == (end < day <= min(end + 14, days.end_of_calendar)
        and not any cancel in cancels { last_bought <= cancel <= day })
  }

  var last = min(end + grace_days, days.end_of_calendar)
  for cancel in cancels {
    if cancel >= last_bought { last = min(last, cancel - 1) }
  }

  if end < last { Span { first: end + 1, last } } else { none }
}

// Returns the edition that the period ended in, going by the refunds of its upgrades up to `as_of`.
fn final_edition(payment: Payment, history: History, as_of: Day) -> Edition {
  claim every edition: Edition {
    (result.rank >= edition.rank) == entitlement.ended_in(history, payment, edition, as_of)
  }

  kept = history.upgrades.filter(upgrade => {
    raises(upgrade, payment) and not history.refunds.any(refund => {
      refund.date <= as_of and refund.charge == upgrade.id and refund.through < payment.days.last
    })
  })

  kept.map(upgrade => upgrade.edition).max() else payment.edition
}

// A failure earns grace only for a renewal, or a bad card would be a way to get free time. No money
// bought those days, so no refund takes them. An upgrade undoes the cancellations before it.
fn grace_for_payment(payment: Payment, history: History) -> Grant? {
  claim every edition: Edition {
    every day: Int {
      (result is some(grant) and grant.gives(edition, day))
        == entitlement.is_in_grace_after(history, payment, edition, day)
    }
  }

  failure = try history.failures.filter(day => is_renewal_of(payment.days, day)).min()
  upgrades = history.upgrades.filter(upgrade => raises(upgrade, payment))
  last_bought = upgrades.map(upgrade => upgrade.date).max() else payment.days.first
  Grant {
    days: try grace_after(payment.days.last, last_bought, history.cancels),
    edition: final_edition(payment, history, as_of: failure),
    basis: :grace,
  }
}

// The last day that a gift is spent on.
data GiftEnd { day: Day, edition: Edition }

spec fn are_gift_ends(ends: [GiftEnd], history: History, queue: [Gift]) -> Bool {
  every edition: Edition {
    every day: Day {
      (any end in ends { end.day == day and end.edition.rank >= edition.rank })
        == entitlement.gift_ends_on(history, queue, edition, day)
    }
  }
}

// A gift puts off a subscriber's renewal. Someone who had bought nothing by its end has none due.
fn grace_for_gift(end: GiftEnd, history: History, bought: [Purchase]) -> Grant? {
  claim if are_purchases(bought, history.payments, history.upgrades) {
    every edition: Edition {
      every day: Int {
        (result is some(grant) and grant.gives(edition, day))
          == (end.edition.rank >= edition.rank and entitlement.gift_earns(history, end.day, day))
      }
    }
  } by {
    each_is_bought(history, bought)
  }

  if not history.failures.any(failure => is_renewal_due(end.day, failure)) { return none }
  starts = bought.map(purchase => purchase.grant.days.first)
  last_bought = try starts.filter(start => start <= end.day).max()
  Grant {
    days: try grace_after(end.day, last_bought, history.cancels),
    edition: end.edition,
    basis: :grace,
  }
}

fn grace(history: History, bought: [Purchase], gift_ends: [GiftEnd]) -> List<Grant> {
  proved require are_purchases(bought, history.payments, history.upgrades)
  proved require are_gift_ends(gift_ends, history, entitlement.gift_queue(history))

  claim every grant in result { grant.basis is :grace }
  claim are_exact(result, history, :grace)

  after_payments = history.payments.filter_map(payment => grace_for_payment(payment, history))
  after_gifts = gift_ends.filter_map(end => grace_for_gift(end, history, bought))
  prove every edition: Edition {
    every day: Int {
      gives(after_gifts, edition, day) == entitlement.is_in_gift_grace(history, edition, day)
    }
  }

  after_payments + after_gifts
}

// Returns the days on which the customer would have this gift's edition without it. A refund made
// after the gift doesn't move it, since that would take away days it never bought.
fn days_taken(
  gift: Gift,
  history: History,
  trials: [Grant],
  bought: [Purchase],
  placed: [Grant],
) -> List<Span> {
  proved require are_purchases(bought, history.payments, history.upgrades)

  claim every day: Int {
    days.covers(result, day)
      == (gives(trials, gift.edition, day)
        or entitlement.had_paid_for(history, gift.edition, day, as_of: gift.date)
        or gives(placed, gift.edition, day))
  }

  paid = unrefunded(bought, history.refunds, as_of: gift.date)
  proof each_is_bought(history, bought)
  prove every day: Int {
    gives(paid, gift.edition, day)
      == entitlement.had_paid_for(history, gift.edition, day, as_of: gift.date)
  }

  days_with(trials, gift.edition) + days_with(paid, gift.edition) + days_with(placed, gift.edition)
}

// A gift is spent only on days when the customer would otherwise have less, so it waits behind
// trials, paid time and other gifts. Higher editions go first, or they'd cover up a lower one's
// days. Returns the gifted days, and where each gift ends.
fn gifted(history: History, bought: [Purchase]) -> (List<Grant>, List<GiftEnd>) {
  proved require are_purchases(bought, history.payments, history.upgrades)

  claim every grant in result.0 { grant.basis is :gift }
  claim are_exact(result.0, history, :gift)
  claim are_gift_ends(result.1, history, entitlement.gift_queue(history))

  trials = trial_grants(history)
  queue = history.gifts.sorted_by(gift => -gift.edition.rank)
  proof stable_sorts_agree(
    queue,
    entitlement.gift_queue(history),
    history.gifts,
    (a, b) => a.edition.rank > b.edition.rank,
  )
  var placed = List<Grant>(), ends = List<GiftEnd>()
  for at, gift in queue {
    invariant are_gift_ends(ends, history, queue[..at])
    invariant every grant in placed { grant.basis is :gift }
    invariant every edition: Edition {
      every day: Int {
        gives(placed, edition, day) == entitlement.is_gifted_by(history, queue[..at], edition, day)
      }
    }

    taken = days_taken(gift, history, trials, bought, placed)
    free = days.first_free(gift.day_count, gift.date, taken)
    prove every day: Int {
      days.covers(taken, day) != entitlement.is_open(history, queue[..at], gift, day)
    }

    prove every day: Int {
      days.covers(free, day) == entitlement.is_spent_on(history, queue[..at], gift, day)
    } by {
      free_days_are_open(history, queue[..at], gift, taken, day)
    }

    prove queue[..at + 1][..at] == queue[..at]
    placed.append(free.map(span => Grant { days: span, edition: gift.edition, basis: :gift }))
    last = days.last_day(free)
    prove every day: Day {
      (last == day) == entitlement.is_last_spent_on(history, queue[..at], gift, day)
    }

    if last is some(day) { ends.push(GiftEnd { day, edition: gift.edition }) }
  }

  (placed, ends)
}

fn trial_grants(history: History) -> List<Grant> {
  claim every grant in result { grant.basis is :trial }
  claim are_exact(result, history, :trial)

  history.trials.map(trial => Grant { days: trial.days, edition: trial.edition, basis: :trial })
}

fn paid_grants(history: History, bought: [Purchase]) -> List<Grant> {
  proved require are_purchases(bought, history.payments, history.upgrades)

  claim every grant in result { grant.basis is :paid | :upgraded }
  claim are_exact(result, history, :paid), are_exact(result, history, :upgraded)
  claim keep_periods(result, history)

  proof each_is_bought(history, bought)
  unrefunded(bought, history.refunds, as_of: days.end_of_calendar)
}

pub fn grants(history: History) -> List<Grant> {
  claim every basis: Basis { are_exact(result, history, basis) }
  claim match_access(result, history), keep_periods(result, history)

  bought = purchases(history.payments, history.upgrades)
  (gifts, gift_ends) = gifted(history, bought)
  trial_grants(history) + paid_grants(history, bought) + gifts + grace(history, bought, gift_ends)
}
