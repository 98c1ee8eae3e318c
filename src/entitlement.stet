// What a history entitles a customer to, said a day at a time and straight from the events. The
// claims hold the replay to these, so they must share none of its code or its constants.
import ./days
import ./edition { Edition }
import ./history { History, Payment, Upgrade }

pub spec fn is_refunded(history: History, id: Text) -> Bool {
  any refund in history.refunds { refund.charge == id }
}

pub spec fn was_refunded_by(history: History, id: Text, day: Int) -> Bool {
  any refund in history.refunds { refund.charge == id and refund.date <= day }
}

pub spec fn raises(upgrade: Upgrade, payment: Payment) -> Bool {
  payment.days.first <= upgrade.date <= payment.days.last
    and upgrade.edition.rank > payment.edition.rank
}

// A payment for this edition or a higher one covers the day, perhaps by an upgrade, and the money
// hasn't been given back. Cancellations play no part, and nor do other charges' refunds.
pub spec fn has_paid_for(history: History, edition: Edition, day: Int) -> Bool {
  any payment in history.payments {
    payment.days.first <= day <= payment.days.last
      and not is_refunded(history, payment.id)
      and (payment.edition.rank >= edition.rank or any upgrade in history.upgrades {
        payment.days.first <= upgrade.date <= day
          and upgrade.edition.rank >= edition.rank
          and not is_refunded(history, upgrade.id)
      })
  }
}

// The two ways in which a day can be paid for.
pub spec fn is_subscribed(history: History, edition: Edition, day: Int) -> Bool {
  any payment in history.payments {
    payment.days.first <= day <= payment.days.last
      and payment.edition.rank >= edition.rank
      and not is_refunded(history, payment.id)
  }
}

pub spec fn is_upgraded(history: History, edition: Edition, day: Int) -> Bool {
  any payment in history.payments {
    any upgrade in history.upgrades {
      raises(upgrade, payment)
        and upgrade.date <= day <= payment.days.last
        and upgrade.edition.rank >= edition.rank
        and not is_refunded(history, payment.id)
        and not is_refunded(history, upgrade.id)
    }
  }
}

// How many days have been paid for, up to and including `last`.
pub spec fn paid_days(history: History, edition: Edition, last: Int) -> Int {
  decreases last - days.start_of_calendar + 1

  if last < days.start_of_calendar { return 0 }
  paid_days(history, edition, last - 1) + (if has_paid_for(history, edition, last) { 1 } else { 0 })
}

pub spec fn has_earned(history: History, edition: Edition, release: Int, today: Int) -> Bool {
  paid_days(history, edition, today) >= 365 and any day: Int {
    release <= day <= today and has_paid_for(history, edition, day)
  }
}

pub spec fn is_on_trial(history: History, edition: Edition, day: Int) -> Bool {
  any trial in history.trials {
    trial.edition.rank >= edition.rank and trial.days.first <= day <= trial.days.last
  }
}

pub spec fn has_had_gift(history: History, edition: Edition, day: Int) -> Bool {
  any gift in history.gifts { gift.edition == edition and gift.date <= day }
}

// This failure was an attempt to renew the payment, which hadn't been refunded.
pub spec fn is_failed_renewal(history: History, payment: Payment, failure: Int) -> Bool {
  failure > payment.days.first
    and payment.days.last - 7 < failure <= payment.days.last + 14
    and not was_refunded_by(history, payment.id, failure)
}

// Whether the period ended in this edition or a higher one, going by the refunds up to `as_of`.
pub spec fn ended_in(history: History, payment: Payment, edition: Edition, as_of: Int) -> Bool {
  payment.edition.rank >= edition.rank or any upgrade in history.upgrades {
    payment.days.first <= upgrade.date <= payment.days.last
      and upgrade.edition.rank >= edition.rank
      and not was_refunded_by(history, upgrade.id, as_of)
  }
}

pub spec fn canceled_between(history: History, first: Int, last: Int) -> Bool {
  any cancel in history.cancels { first <= cancel <= last }
}

// By this day the customer hasn't canceled since the period began, or else has upgraded it since.
pub spec fn wants_renewal(history: History, payment: Payment, day: Int, as_of: Int) -> Bool {
  not canceled_between(history, payment.days.first, day) or any upgrade in history.upgrades {
    raises(upgrade, payment)
      and not was_refunded_by(history, upgrade.id, as_of)
      and not canceled_between(history, upgrade.date, day)
  }
}

// The day is one of the 14 after a period whose renewal failed. Grace is in the edition that the
// period ended in, and lasts until the customer cancels.
pub spec fn is_in_grace(history: History, edition: Edition, day: Int) -> Bool {
  any payment in history.payments {
    any failure in history.failures {
      payment.days.last < day <= min(payment.days.last + 14, days.end_of_calendar)
        and is_failed_renewal(history, payment, failure)
        and ended_in(history, payment, edition, as_of: failure)
        and wants_renewal(history, payment, day, as_of: failure)
    }
  }
}

// What a paid year has earned is never lost to time.
pub proof fn earned_stays_earned(
  history: History,
  edition: Edition,
  release: Int,
  today: Int,
  later: Int,
) {
  require has_earned(history, edition, release, today), later >= today

  claim has_earned(history, edition, release, later)
  decreases later - today

  if later > today {
    earned_stays_earned(history, edition, release, today, later - 1)
  }
}
