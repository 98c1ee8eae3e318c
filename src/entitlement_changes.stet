// What a cancellation or a refund can reach, and lemmas that all else stays the same.
part of entitlement

pub proof fn cancel_ends_only_grace(before: History, after: History, date: Day) {
  require after.adds_cancel(before, date)

  claim every edition: Edition {
    every day: Int {
      is_gifted(after, edition, day) == is_gifted(before, edition, day)
        and has_paid_for(after, edition, day) == has_paid_for(before, edition, day)
        and is_upgraded(after, edition, day) == is_upgraded(before, edition, day)
        and is_subscribed(after, edition, day) == is_subscribed(before, edition, day)
        and is_on_trial(after, edition, day) == is_on_trial(before, edition, day)
        and paid_days(after, edition, day) == paid_days(before, edition, day)
    }
  }

  claim every edition: Edition {
    every day: Int {
      if is_in_grace(after, edition, day) != is_in_grace(before, edition, day) {
        is_in_grace(before, edition, day) and day >= date
      }
    }
  }

  prove every edition: Edition {
    every day: Int {
      is_gifted(after, edition, day) == is_gifted(before, edition, day)
    }
  } by {
    same_gifts(before, after, gift_queue(before), day)
  }

  prove every edition: Edition {
    every day: Int {
      paid_days(after, edition, day) == paid_days(before, edition, day)
    }
  } by {
    same_paid_days(before, after, edition, day)
  }
}

// The charge is this payment, or an upgrade of it that has begun by this day.
spec fn is_charged_for(history: History, charge: Text, payment: Payment, day: Int) -> Bool {
  payment.id == charge or any upgrade in history.upgrades {
    upgrade.id == charge and raises(upgrade, payment) and upgrade.date <= day
  }
}

// The refunded charge bought one of the days from `first` through `last`.
pub spec fn bought_between(history: History, refund: Refund, first: Int, last: Int) -> Bool {
  any payment in history.payments {
    max(first, payment.days.first) <= min(last, payment.days.last)
      and is_charged_for(history, refund.charge, payment, min(last, payment.days.last))
  }
}

// A gift that's dated on or after the refund has had some of the refunded days to wait behind.
pub spec fn gift_waited(history: History, refund: Refund, day: Int) -> Bool {
  any gift in history.gifts {
    gift.date >= refund.date and bought_between(history, refund, gift.date, day)
  }
}

// The day is one of the 14 after a period in a lower edition, which the refunded charge upgraded.
// Its renewal failed on or after the refund.
pub spec fn raised_grace(history: History, refund: Refund, edition: Edition, day: Int) -> Bool {
  any payment in history.payments {
    payment.days.last < day <= payment.days.last + 14
      and payment.edition.rank < edition.rank
      and (any failure in history.failures {
        failure >= refund.date and is_failed_renewal(payment, failure)
      })
      and any upgrade in history.upgrades {
        upgrade.id == refund.charge and raises(upgrade, payment)
      }
  }
}

pub proof fn refund_leaves_the_rest(before: History, after: History, refund: Refund, day: Int) {
  require after.adds_refund(before, refund)

  claim bought_between(before, refund, day, day) or every edition: Edition {
    is_subscribed(after, edition, day) == is_subscribed(before, edition, day)
      and is_upgraded(after, edition, day) == is_upgraded(before, edition, day)
      and has_paid_for(after, edition, day) == has_paid_for(before, edition, day)
  }

  claim every edition: Edition {
    raised_grace(before, refund, edition, day)
      or is_in_grace(after, edition, day) == is_in_grace(before, edition, day)
  }

  claim gift_waited(before, refund, day) or every edition: Edition {
    is_gifted(after, edition, day) == is_gifted(before, edition, day)
  }

  if not gift_waited(before, refund, day) { same_gifts(before, after, gift_queue(before), day) }
}

pub proof fn refund_leaves_earlier_days(
  before: History,
  after: History,
  refund: Refund,
  last: Int,
) {
  require after.adds_refund(before, refund)
  require not bought_between(before, refund, days.start_of_calendar, last)

  claim every edition: Edition {
    every release: Day {
      has_earned(after, edition, release, last) == has_earned(before, edition, release, last)
    }
  }

  prove every edition: Edition {
    every day: Int {
      day > last or has_paid_for(after, edition, day) == has_paid_for(before, edition, day)
    }
  }
}

proof fn same_paid_days(a: History, b: History, edition: Edition, last: Int) {
  require every day in days.start_of_calendar..=last {
    has_paid_for(a, edition, day) == has_paid_for(b, edition, day)
  }

  claim paid_days(a, edition, last) == paid_days(b, edition, last)
  decreases last - days.start_of_calendar + 1

  if last >= days.start_of_calendar { same_paid_days(a, b, edition, last - 1) }
}

// Gifts that have had the same days to wait behind are spent on the same days.
proof fn same_gifts(a: History, b: History, queue: [Gift], last: Int) {
  require a.trials == b.trials
  require every gift in queue {
    every day in gift.date..=last {
      had_paid_for(a, gift.edition, day, gift.date) == had_paid_for(b, gift.edition, day, gift.date)
    }
  }

  claim every edition: Edition {
    every day: Int {
      day > last or is_gifted_by(a, queue, edition, day) == is_gifted_by(b, queue, edition, day)
    }
  }

  if queue.last() is some(gift) {
    ahead = queue[..queue.size - 1]
    same_gifts(a, b, ahead, last)

    // The gifts ahead haven't moved, so the same days are open to this one.
    prove every day in gift.date..=last {
      is_open(a, ahead, gift, day) == is_open(b, ahead, gift, day)
    }
  }
}
