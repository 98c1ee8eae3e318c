// Explains why a customer has no edition today. Nothing here decides who gets in.
import ./days { Day, Span }
import ./edition { Edition }
import ./entitlement
import ./history { History, Refund }
import ./perpetual
import ./replay { Basis, Grant, Purchase }

// If two things ended on the same day, the reason listed later is given.
pub type Denial =
  | unknown_customer
  | not_started
  | trial_ended
  | gift_ended
  | expired
  | payment_failed
  | canceled
  | refunded
  | release_too_new

// Whether the last day on which the customer had anything was one that this basis gave.
spec fn ended_last(basis: Basis, history: History, today: Day) -> Bool {
  any edition: Edition {
    any day: Day {
      day < today
        and basis.is_founded(history, edition, day)
        and entitlement.has_nothing(history, day + 1, today)
    }
  }
}

// Whether the history bears out this reason.
pub spec fn Denial.is_founded(self, history: History, today: Day) -> Bool {
  period_ended = ended_last(:paid, history, today) or ended_last(:upgraded, history, today)
  grace_ended = ended_last(:grace, history, today)
  if entitlement.owns_older_releases(history, today) { return self is :release_too_new }
  match self {
    :release_too_new => false
    :unknown_customer => history == History {}
    :not_started => entitlement.has_nothing(history, days.start_of_calendar, today)
    :trial_ended => ended_last(:trial, history, today)
    :gift_ended => ended_last(:gift, history, today)
    :expired => period_ended
    :payment_failed => grace_ended
    :canceled => (period_ended or grace_ended) and entitlement.has_left(history, today)
    :refunded => entitlement.lost_to_refund(history, today)
  }
}

data Ending { day: Day, reason: Denial }

fn natural_ending(grant: Grant) -> Ending {
  reason: Denial = match grant.basis {
    :grace => :payment_failed
    :trial => :trial_ended
    :gift => :gift_ended
    :paid | :upgraded => :expired
  }

  Ending { day: grant.days.last, reason }
}

// Returns the unbroken runs of days that are paid for, in this edition or a higher one.
fn paid_runs(grants: [Grant], edition: Edition) -> List<Span> {
  claim days.are_apart(result)
  claim every day: Int {
    days.covers(result, day) == perpetual.is_paid_day(grants, edition, day)
  }

  days.merge(replay.days_with(grants.filter(grant => grant.is_paid()), edition))
}

// The days that a refund took from a purchase, and the refund's date.
data Loss { days: Span, date: Day }

// Each refund takes only the days that those before it have left, which may be none.
fn losses(purchase: Purchase, refunds: [Refund]) -> List<Loss> {
  claim every loss in result {
    purchase.grant.days.first <= loss.days.first
      and loss.days.last <= purchase.grant.days.last
      and any refund in refunds {
        purchase.is_undone_by(refund) and refund.through < loss.days.first
      }
  }

  period = purchase.grant.days
  var lost = List<Loss>(), last: Int = period.last
  for refund in refunds {
    if not purchase.is_undone_by(refund) or refund.through >= last { continue }
    first = max(period.first, refund.through + 1)
    lost.push(Loss { days: Span { first, last }, date: refund.date })
    if first == period.first { break }
    last = first - 1
  }

  lost
}

// Refunded days aren't why the customer has nothing today if they haven't begun, or if they're all
// still `paid` for, as a double charge's are.
fn purchase_endings(
  purchase: Purchase,
  history: History,
  paid: [Span],
  today: Day,
) -> List<Ending> {
  spec period = purchase.grant.days
  spec edition = purchase.grant.edition
  proved require days.are_apart(paid)
  proved require every day: Int {
    days.covers(paid, day) == entitlement.has_paid_for(history, edition, day)
  }

  claim every ending in result {
    ending.reason is :refunded and ending.day <= period.last and any refund in history.refunds {
      purchase.is_undone_by(refund)
        and entitlement.leaves_unpaid(history, refund, edition, period.first, period.last, today)
    }
  }

  losses(purchase, history.refunds).filter_map(loss => {
    if loss.days.first > today or loss.days.is_within(paid) { return none }
    Ending { day: loss.date.clamp(loss.days.first, loss.days.last), reason: :refunded }
  })
}

fn refund_endings(history: History, grants: [Grant], today: Day) -> List<Ending> {
  proved require perpetual.match_payments(grants, history)

  claim every ending in result {
    ending.reason is :refunded
      and if entitlement.has_nothing(history, ending.day + 1, today) {
        entitlement.lost_to_refund(history, today)
      }
  }

  paid_by_rank = Edition.all().map(edition => paid_runs(grants, edition))
  replay.purchases(history.payments, history.upgrades).flat_map(purchase => {
    purchase_endings(purchase, history, paid_by_rank[purchase.grant.edition.rank], today)
  })
}

// Whether the customer has canceled since their latest paid period began. Grace can outlast a
// refund, and is then all that shows that a period began after the cancellation.
fn has_canceled(cancels: [Day], ended: [Grant], today: Day) -> Bool {
  cancel = cancels.filter(day => day <= today).max() else return false
  ended.all(grant => match grant.basis {
    :paid | :upgraded => grant.days.first <= cancel
    :grace => grant.days.last < cancel
    :trial | :gift => true
  })
}

// Unless an older release would be allowed, the reason comes from whatever ended last.
pub fn explain(history: History, grants: [Grant], today: Day) -> Denial {
  proved require every basis: Basis { replay.are_exact(grants, history, basis) }
  proved require replay.match_access(grants, history), perpetual.match_payments(grants, history)
  proved require replay.keep_periods(grants, history)
  proved require every grant in grants { not grant.days.has(today) }

  claim result.is_founded(history, today), result is not :unknown_customer

  if perpetual.best_owned(grants, release: days.start_of_calendar, today: today) is not none {
    return :release_too_new
  }

  ended = grants.filter(grant => grant.days.last < today)
  endings = ended.map(grant => natural_ending(grant)) + refund_endings(history, grants, today)
  latest = endings.max_by(ending => (ending.day, Int(ending.reason))) else return :not_started
  prove every grant in grants { grant.days.first > today or grant.days.last <= latest.day }
  prove entitlement.has_nothing(history, latest.day + 1, today)
  prove every grant in ended {
    if grant.days.last == latest.day { ended_last(grant.basis, history, today) }
  } by {
    prove grant.basis.is_founded(history, grant.edition, grant.days.last)
  }

  was_not_renewed = latest.reason is :expired | :payment_failed
  if was_not_renewed and has_canceled(history.cancels, ended, today) {
    :canceled
  } else {
    latest.reason
  }
}
