// Explains why a customer has no edition today. Nothing here decides who gets in.
import ./days { Day }
import ./history { History }
import ./perpetual
import ./replay { Grant }

// If two things ended on the same day, the reason listed later is given.
pub type Denial =
  | unknown_customer
  | not_started
  | trial_ended
  | gift_ended
  | expired
  | payment_failed
  | canceled
  | refunded
  | release_too_new

data Ending { day: Day, reason: Denial }

fn natural_ending(grant: Grant) -> Ending {
  reason: Denial = match grant.basis {
    :grace => :payment_failed
    :trial => :trial_ended
    :gift => :gift_ended
    :paid | :upgraded => :expired
  }

  Ending { day: grant.days.last, reason }
}

// A purchase that hasn't begun isn't why the customer has nothing today.
fn refund_endings(history: History, today: Day) -> List<Ending> {
  replay.purchases(history.payments, history.upgrades).filter_map(purchase => {
    period = purchase.grant.days
    if period.first > today { return none }
    refund = try history.refunds.first_where(refund => purchase.is_undone_by(refund))
    Ending { day: refund.date.clamp(period.first, period.last), reason: :refunded }
  })
}

// Whether the customer has canceled since their latest paid period began. Grace can outlast a
// refund, and is then all that shows that a period began after the cancellation.
fn has_canceled(cancels: [Day], ended: [Grant], today: Day) -> Bool {
  cancel = cancels.filter(day => day <= today).max() else return false
  ended.all(grant => match grant.basis {
    :paid | :upgraded => grant.days.first <= cancel
    :grace => grant.days.last < cancel
    :trial | :gift => true
  })
}

// Unless an older release would be allowed, the reason comes from whatever ended last.
pub fn explain(history: History, grants: [Grant], today: Day) -> Denial {
  if perpetual.best_owned(grants, release: days.start_of_calendar, today: today) is not none {
    return :release_too_new
  }

  ended = grants.filter(grant => grant.days.last < today)
  endings = ended.map(grant => natural_ending(grant)) + refund_endings(history, today)
  latest = endings.max_by(ending => (ending.day, Int(ending.reason))) else return :not_started
  was_not_renewed = latest.reason is :expired | :payment_failed
  if was_not_renewed and has_canceled(history.cancels, ended, today) {
    :canceled
  } else {
    latest.reason
  }
}
