// What a history entitles a customer to, said a day at a time and straight from the events. The
// claims hold the replay to these, so they must share none of its code or its constants.
import ./days
import ./edition { Edition }
import ./history { History, Payment }

pub spec fn is_refunded(history: History, id: Text) -> Bool {
  any refund in history.refunds { refund.charge == id }
}

// A payment for this edition or a higher one covers the day, perhaps by an upgrade, and the money
// hasn't been given back. Cancellations play no part, and nor do other charges' refunds.
pub spec fn has_paid_for(history: History, edition: Edition, day: Int) -> Bool {
  any payment in history.payments {
    payment.days.first <= day <= payment.days.last
      and not is_refunded(history, payment.id)
      and (payment.edition.rank >= edition.rank or any upgrade in history.upgrades {
        payment.days.first <= upgrade.date <= day
          and upgrade.edition.rank >= edition.rank
          and not is_refunded(history, upgrade.id)
      })
  }
}

// How many days have been paid for, up to and including `last`.
pub spec fn paid_days(history: History, edition: Edition, last: Int) -> Int {
  decreases last - days.start_of_calendar + 1

  if last < days.start_of_calendar { return 0 }
  paid_days(history, edition, last - 1) + (if has_paid_for(history, edition, last) { 1 } else { 0 })
}

pub spec fn has_earned(history: History, edition: Edition, release: Int, today: Int) -> Bool {
  paid_days(history, edition, today) >= 365 and any day: Int {
    release <= day <= today and has_paid_for(history, edition, day)
  }
}

pub spec fn is_on_trial(history: History, edition: Edition, day: Int) -> Bool {
  any trial in history.trials {
    trial.edition == edition and trial.days.first <= day <= trial.days.last
  }
}

pub spec fn has_had_gift(history: History, edition: Edition, day: Int) -> Bool {
  any gift in history.gifts { gift.edition == edition and gift.date <= day }
}

// The renewal of this payment failed, and the day is one of the 14 after its period.
pub spec fn is_grace_day(history: History, payment: Payment, day: Int) -> Bool {
  payment.days.last < day <= payment.days.last + 14 and any failure in history.failures {
    failure > payment.days.first and payment.days.last - 7 < failure <= payment.days.last + 14
  }
}

pub spec fn is_owed_grace(history: History, payment: Payment, day: Int) -> Bool {
  is_grace_day(history, payment, day)
    and not is_refunded(history, payment.id)
    and not any cancel in history.cancels { payment.days.first <= cancel <= day }
}

// What a paid year has earned is never lost to time.
pub proof fn earned_stays_earned(
  history: History,
  edition: Edition,
  release: Int,
  today: Int,
  later: Int,
) {
  require has_earned(history, edition, release, today), later >= today

  claim has_earned(history, edition, release, later)
  decreases later - today

  if later > today {
    earned_stays_earned(history, edition, release, today, later - 1)
  }
}
