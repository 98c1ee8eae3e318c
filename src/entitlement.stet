// What a history entitles a customer to, said a day at a time and straight from the events. The
// claims hold the replay to these, so they must share none of its code or its constants.
part entitlement_changes, gift_lemmas

import ./days { Day, Span }
import ./edition { Edition }
import ./history { Gift, History, Payment, Refund, Upgrade }

// Whether a refund of this charge covers the day.
pub spec fn is_refunded(history: History, id: Text, day: Int) -> Bool {
  any refund in history.refunds { refund.charge == id and refund.through < day }
}

pub spec fn was_refunded_by(history: History, id: Text, day: Int, as_of: Int) -> Bool {
  any refund in history.refunds {
    refund.charge == id and refund.through < day and refund.date <= as_of
  }
}

pub spec fn raises(upgrade: Upgrade, payment: Payment) -> Bool {
  payment.days.first <= upgrade.date <= payment.days.last
    and upgrade.edition.rank > payment.edition.rank
}

// A payment for this edition or a higher one covers the day, perhaps by an upgrade, and the money
// hasn't been given back. Cancellations play no part, and nor do other charges' refunds.
pub spec fn has_paid_for(history: History, edition: Edition, day: Int) -> Bool {
  any payment in history.payments {
    payment.days.first <= day <= payment.days.last
      and not is_refunded(history, payment.id, day)
      and (payment.edition.rank >= edition.rank or any upgrade in history.upgrades {
        payment.days.first <= upgrade.date <= day
          and upgrade.edition.rank >= edition.rank
          and not is_refunded(history, upgrade.id, day)
      })
  }
}

// The two ways in which a day can be paid for.
pub spec fn is_subscribed(history: History, edition: Edition, day: Int) -> Bool {
  any payment in history.payments {
    payment.days.first <= day <= payment.days.last
      and payment.edition.rank >= edition.rank
      and not is_refunded(history, payment.id, day)
  }
}

pub spec fn is_upgraded(history: History, edition: Edition, day: Int) -> Bool {
  any payment in history.payments {
    any upgrade in history.upgrades {
      raises(upgrade, payment)
        and upgrade.date <= day <= payment.days.last
        and upgrade.edition.rank >= edition.rank
        and not is_refunded(history, payment.id, day)
        and not is_refunded(history, upgrade.id, day)
    }
  }
}

// How many days have been paid for, up to and including `last`.
pub spec fn paid_days(history: History, edition: Edition, last: Int) -> Int {
  decreases last - days.start_of_calendar + 1

  if last < days.start_of_calendar { return 0 }
  paid_days(history, edition, last - 1) + (if has_paid_for(history, edition, last) { 1 } else { 0 })
}

pub spec fn has_earned(history: History, edition: Edition, release: Int, today: Int) -> Bool {
  paid_days(history, edition, today) >= 365 and any day: Int {
    release <= day <= today and has_paid_for(history, edition, day)
  }
}

pub spec fn is_on_trial(history: History, edition: Edition, day: Int) -> Bool {
  any trial in history.trials {
    trial.edition.rank >= edition.rank and trial.days.first <= day <= trial.days.last
  }
}

// Like `has_paid_for`, but going by the refunds up to `as_of`.
pub spec fn had_paid_for(history: History, edition: Edition, day: Int, as_of: Int) -> Bool {
  any payment in history.payments {
    payment.days.first <= day <= payment.days.last
      and not was_refunded_by(history, payment.id, day, as_of)
      and (payment.edition.rank >= edition.rank or any upgrade in history.upgrades {
        payment.days.first <= upgrade.date <= day
          and upgrade.edition.rank >= edition.rank
          and not was_refunded_by(history, upgrade.id, day, as_of)
      })
  }
}

// Gifts take their days in this order: higher editions first, and then as the history lists them,
// which is by date.
pub spec fn gift_queue(history: History) -> [Gift] {
  history.gifts.sorted_by(gift => -gift.edition.rank)
}

// Whether the gift could be spent on this day: no trial, payment or gift ahead of it gives as much.
pub spec fn is_open(history: History, ahead: [Gift], gift: Gift, day: Int) -> Bool {
  decreases (ahead.size, 1, 0)

  not is_on_trial(history, gift.edition, day)
    and not had_paid_for(history, gift.edition, day, as_of: gift.date)
    and not is_gifted_by(history, ahead, gift.edition, day)
}

// How many days are open to the gift, from its date through `last`.
pub spec fn open_days(history: History, ahead: [Gift], gift: Gift, last: Int) -> Int {
  claim 0 <= result <= max(last - gift.date + 1, 0)
  decreases (ahead.size, 2, last - gift.date + 1)

  if last < gift.date { return 0 }
  open_days(history, ahead, gift, last - 1)
    + (if is_open(history, ahead, gift, last) { 1 } else { 0 })
}

// A gift is spent on the first `day_count` days that are open to it.
pub spec fn is_spent_on(history: History, ahead: [Gift], gift: Gift, day: Int) -> Bool {
  decreases (ahead.size, 3, 0)

  gift.date <= day <= days.end_of_calendar
    and is_open(history, ahead, gift, day)
    and open_days(history, ahead, gift, day) <= gift.day_count
}

// Whether one of the queue's gifts, of this edition or a higher one, is spent on this day.
pub spec fn is_gifted_by(history: History, queue: [Gift], edition: Edition, day: Int) -> Bool {
  decreases (queue.size, 0, 0)

  gift = queue.last() else return false
  ahead = queue[..queue.size - 1]
  is_gifted_by(history, ahead, edition, day)
    or (gift.edition.rank >= edition.rank and is_spent_on(history, ahead, gift, day))
}

pub spec fn is_gifted(history: History, edition: Edition, day: Int) -> Bool {
  is_gifted_by(history, gift_queue(history), edition, day)
}

// This failure was an attempt to renew the payment.
pub spec fn is_failed_renewal(payment: Payment, failure: Int) -> Bool {
  failure > payment.days.first and payment.days.last - 7 < failure <= payment.days.last + 14
}

// Whether the period ended in this edition or a higher one, going by the refunds up to `as_of`.
pub spec fn ended_in(history: History, payment: Payment, edition: Edition, as_of: Int) -> Bool {
  payment.edition.rank >= edition.rank or any upgrade in history.upgrades {
    payment.days.first <= upgrade.date <= payment.days.last
      and upgrade.edition.rank >= edition.rank
      and not was_refunded_by(history, upgrade.id, payment.days.last, as_of)
  }
}

pub spec fn canceled_between(history: History, first: Int, last: Int) -> Bool {
  any cancel in history.cancels { first <= cancel <= last }
}

// By this day the customer hasn't canceled since the period began, or else has upgraded it since.
pub spec fn wants_renewal(history: History, payment: Payment, day: Int) -> Bool {
  not canceled_between(history, payment.days.first, day) or any upgrade in history.upgrades {
    raises(upgrade, payment) and not canceled_between(history, upgrade.date, day)
  }
}

// The day is one of the 14 after this period, whose renewal failed. Grace is in the edition that
// the period ended in, and lasts until the customer cancels.
pub spec fn is_in_grace_after(
  history: History,
  payment: Payment,
  edition: Edition,
  day: Int,
) -> Bool {
  payment.days.last < day <= min(payment.days.last + 14, days.end_of_calendar)
    and wants_renewal(history, payment, day)
    and any failure in history.failures {
      is_failed_renewal(payment, failure) and ended_in(history, payment, edition, as_of: failure)
    }
}

pub spec fn is_in_payment_grace(history: History, edition: Edition, day: Int) -> Bool {
  any payment in history.payments { is_in_grace_after(history, payment, edition, day) }
}

pub spec fn is_last_spent_on(history: History, ahead: [Gift], gift: Gift, end: Int) -> Bool {
  is_spent_on(history, ahead, gift, end)
    and every day: Int { day <= end or not is_spent_on(history, ahead, gift, day) }
}

// Whether one of the queue's gifts, of this edition or a higher one, is last spent on this day.
pub spec fn gift_ends_on(history: History, queue: [Gift], edition: Edition, end: Int) -> Bool {
  gift = queue.last() else return false
  ahead = queue[..queue.size - 1]
  gift_ends_on(history, ahead, edition, end)
    or (gift.edition.rank >= edition.rank and is_last_spent_on(history, ahead, gift, end))
}

// Whether a gift whose last day is `end` earns this day of grace: a payment failed near that end,
// and the customer hasn't canceled since a purchase that had begun by then. Refunds play no part.
pub spec fn gift_earns(history: History, end: Int, day: Int) -> Bool {
  end < day <= min(end + 14, days.end_of_calendar)
    and (any failure in history.failures { end - 7 < failure <= end + 14 })
    and any payment in history.payments {
      (payment.days.first <= end and not canceled_between(history, payment.days.first, day))
        or any upgrade in history.upgrades {
          raises(upgrade, payment)
            and upgrade.date <= end
            and not canceled_between(history, upgrade.date, day)
        }
    }
}

pub spec fn is_in_gift_grace(history: History, edition: Edition, day: Int) -> Bool {
  any end: Day {
    gift_ends_on(history, gift_queue(history), edition, end) and gift_earns(history, end, day)
  }
}

pub spec fn is_in_grace(history: History, edition: Edition, day: Int) -> Bool {
  is_in_payment_grace(history, edition, day) or is_in_gift_grace(history, edition, day)
}

// Whether the customer has this edition, or a higher one, for any release.
pub spec fn has_access(history: History, edition: Edition, day: Int) -> Bool {
  has_paid_for(history, edition, day)
    or is_on_trial(history, edition, day)
    or is_gifted(history, edition, day)
    or is_in_grace(history, edition, day)
}

pub spec fn has_nothing(history: History, first: Int, last: Int) -> Bool {
  every edition: Edition {
    every day in first..=last { not has_access(history, edition, day) }
  }
}

pub spec fn owns_older_releases(history: History, today: Int) -> Bool {
  any edition: Edition { has_earned(history, edition, days.start_of_calendar, today) }
}

pub spec fn has_unpaid_day(history: History, edition: Edition, first: Int, last: Int) -> Bool {
  any day in first..=last { not has_paid_for(history, edition, day) }
}

// Of a purchase from `first` through `last`, the refund covers a day that has come, and a day
// that's no longer paid for in the purchase's edition.
pub spec fn leaves_unpaid(
  history: History,
  refund: Refund,
  edition: Edition,
  first: Int,
  last: Int,
  today: Int,
) -> Bool {
  first_refunded = max(first, refund.through + 1)
  first_refunded <= today and has_unpaid_day(history, edition, first_refunded, last)
}

// A purchase's refunded days have begun, one of them is no longer paid for in its edition, and the
// customer has had nothing since its period.
pub spec fn lost_to_refund(history: History, today: Int) -> Bool {
  any payment in history.payments {
    Span { first, last } = payment.days
    has_nothing(history, last + 1, today) and any refund in history.refunds {
      (refund.charge == payment.id
          and leaves_unpaid(history, refund, payment.edition, first, last, today))
        or any upgrade in history.upgrades {
          raises(upgrade, payment)
            and (refund.charge == upgrade.id or refund.charge == payment.id)
            and leaves_unpaid(history, refund, upgrade.edition, upgrade.date, last, today)
        }
    }
  }
}

// The customer has canceled, and no payment that keeps any days has begun since.
pub spec fn has_left(history: History, today: Int) -> Bool {
  any cancel in history.cancels {
    cancel <= today and every payment in history.payments {
      is_refunded(history, payment.id, payment.days.first)
        or not (cancel < payment.days.first <= today)
    }
  }
}

// However often the card fails, grace is within 14 days of a paid period or a gifted day, and goes
// only to someone who has been charged before.
pub proof fn failures_give_no_free_ride(history: History, edition: Edition, day: Day) {
  require is_in_grace(history, edition, day)

  claim any payment in history.payments { payment.days.first < day }
  claim (any payment in history.payments { day - 14 <= payment.days.last < day })
    or any gifted in day - 14..day { is_gifted(history, edition, gifted) }

  gift_ends_are_gifted(history, gift_queue(history), edition)
}

// What a paid year has earned is never lost to time.
pub proof fn earned_stays_earned(
  history: History,
  edition: Edition,
  release: Int,
  today: Int,
  later: Int,
) {
  require has_earned(history, edition, release, today), later >= today

  claim has_earned(history, edition, release, later)
  decreases later - today

  if later > today {
    earned_stays_earned(history, edition, release, today, later - 1)
  }
}
