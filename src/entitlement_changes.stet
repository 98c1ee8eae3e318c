// What a cancellation or a refund can reach, and lemmas that all else stays the same.
part of entitlement

pub proof fn cancel_ends_only_grace(before: History, after: History, date: Day) {
  require after.adds_cancel(before, date)

  claim every edition: Edition {
    every day: Int {
      is_gifted(after, edition, day) == is_gifted(before, edition, day)
        and has_paid_for(after, edition, day) == has_paid_for(before, edition, day)
        and is_upgraded(after, edition, day) == is_upgraded(before, edition, day)
        and is_subscribed(after, edition, day) == is_subscribed(before, edition, day)
        and is_on_trial(after, edition, day) == is_on_trial(before, edition, day)
        and paid_days(after, edition, day) == paid_days(before, edition, day)
    }
  }

  claim every edition: Edition {
    every day: Int {
      if is_in_grace(after, edition, day) != is_in_grace(before, edition, day) {
        is_in_grace(before, edition, day) and day >= date
      }
    }
  }

  prove every edition: Edition {
    every day: Int {
      is_gifted(after, edition, day) == is_gifted(before, edition, day)
    }
  } by {
    same_gifts(before, after, gift_queue(before), day)
  }

  prove every edition: Edition {
    every day: Int {
      paid_days(after, edition, day) == paid_days(before, edition, day)
    }
  } by {
    same_paid_days(before, after, edition, day)
  }

  same_gift_ends(before, after, gift_queue(before))
  prove every end: Day {
    every day: Int {
      if gift_earns(after, end, day) != gift_earns(before, end, day) {
        gift_earns(before, end, day) and day >= date
      }
    }
  }

  prove every edition: Edition {
    every day: Int {
      if is_in_payment_grace(after, edition, day) != is_in_payment_grace(before, edition, day) {
        is_in_payment_grace(before, edition, day) and day >= date
      }
    }
  }
}

// The charge is this payment, or an upgrade of it that has begun by this day.
spec fn is_charged_for(history: History, charge: Text, payment: Payment, day: Int) -> Bool {
  payment.id == charge or any upgrade in history.upgrades {
    upgrade.id == charge and raises(upgrade, payment) and upgrade.date <= day
  }
}

// The refunded charge bought one of the days from `first` through `last`, and that day isn't kept.
pub spec fn bought_between(history: History, refund: Refund, first: Int, last: Int) -> Bool {
  any payment in history.payments {
    max(first, payment.days.first) <= min(last, payment.days.last)
      and refund.through < min(last, payment.days.last)
      and is_charged_for(history, refund.charge, payment, min(last, payment.days.last))
  }
}

// A gift that's dated on or after the refund has had some of the refunded days to wait behind.
pub spec fn gift_waited(history: History, refund: Refund, day: Int) -> Bool {
  any gift in history.gifts {
    gift.date >= refund.date and bought_between(history, refund, gift.date, day)
  }
}

// The refund may move a gift's last day from `end`. If the calendar is full, a gift may have days
// left over, which it would spend on any that are refunded later on.
pub spec fn moves_gift_end(history: History, refund: Refund, end: Int) -> Bool {
  gift_waited(history, refund, end)
    or (not has_run_out(history, gift_queue(history), days.end_of_calendar)
      and gift_waited(history, refund, days.end_of_calendar))
}

// The day is in the grace of a gift that the refund leaves where it is.
pub spec fn keeps_gift_grace(history: History, refund: Refund, edition: Edition, day: Int) -> Bool {
  any end: Day {
    gift_ends_on(history, gift_queue(history), edition, end)
      and gift_earns(history, end, day)
      and not moves_gift_end(history, refund, end)
  }
}

pub proof fn gift_grace_is_kept(history: History, refund: Refund, edition: Edition, day: Day) {
  claim if is_in_gift_grace(history, edition, day)
      and not moves_gift_end(history, refund, day - 1) {
    keeps_gift_grace(history, refund, edition, day)
  }
}

// The day is one of the 14 after a period in a lower edition, which the refunded charge upgraded.
// The period's last day isn't kept, and its renewal failed on or after the refund.
pub spec fn raised_grace(history: History, refund: Refund, edition: Edition, day: Int) -> Bool {
  any payment in history.payments {
    payment.days.last < day <= payment.days.last + 14
      and payment.edition.rank < edition.rank
      and refund.through < payment.days.last
      and (any failure in history.failures {
        failure >= refund.date and is_failed_renewal(payment, failure)
      })
      and any upgrade in history.upgrades {
        upgrade.id == refund.charge and raises(upgrade, payment)
      }
  }
}

pub spec fn keeps_payment_grace(
  history: History,
  refund: Refund,
  edition: Edition,
  day: Int,
) -> Bool {
  is_in_payment_grace(history, edition, day) and not raised_grace(history, refund, edition, day)
}

pub proof fn refund_leaves_the_rest(before: History, after: History, refund: Refund, day: Int) {
  require after.adds_refund(before, refund)

  claim bought_between(before, refund, day, day) or every edition: Edition {
    is_subscribed(after, edition, day) == is_subscribed(before, edition, day)
      and is_upgraded(after, edition, day) == is_upgraded(before, edition, day)
      and has_paid_for(after, edition, day) == has_paid_for(before, edition, day)
  }

  claim every edition: Edition {
    raised_grace(before, refund, edition, day)
      or is_in_payment_grace(after, edition, day) == is_in_payment_grace(before, edition, day)
  }

  claim every edition: Edition {
    if keeps_gift_grace(before, refund, edition, day) { is_in_gift_grace(after, edition, day) }
  }

  claim gift_waited(before, refund, day) or every edition: Edition {
    is_gifted(after, edition, day) == is_gifted(before, edition, day)
  }

  if not gift_waited(before, refund, day) { same_gifts(before, after, gift_queue(before), day) }
  prove every edition: Edition {
    every end: Int {
      if gift_ends_on(before, gift_queue(before), edition, end)
          and not moves_gift_end(before, refund, end) {
        gift_ends_on(after, gift_queue(after), edition, end)
      }
    }
  } by {
    if gift_waited(before, refund, days.end_of_calendar) {
      gift_end_stays(before, after, gift_queue(before), edition, end)
    } else {
      same_gift_ends(before, after, gift_queue(before))
    }
  }
}

pub proof fn refund_leaves_earlier_days(
  before: History,
  after: History,
  refund: Refund,
  last: Int,
) {
  require after.adds_refund(before, refund)
  require not bought_between(before, refund, days.start_of_calendar, last)

  claim every edition: Edition {
    every release: Day {
      has_earned(after, edition, release, last) == has_earned(before, edition, release, last)
    }
  }

  prove every edition: Edition {
    every day: Int {
      day > last or has_paid_for(after, edition, day) == has_paid_for(before, edition, day)
    }
  }
}

proof fn same_paid_days(a: History, b: History, edition: Edition, last: Int) {
  require every day in days.start_of_calendar..=last {
    has_paid_for(a, edition, day) == has_paid_for(b, edition, day)
  }

  claim paid_days(a, edition, last) == paid_days(b, edition, last)
  decreases last - days.start_of_calendar + 1

  if last >= days.start_of_calendar { same_paid_days(a, b, edition, last - 1) }
}

spec fn wait_alike(a: History, b: History, queue: [Gift], last: Int) -> Bool {
  a.trials == b.trials and every gift in queue {
    every day in gift.date..=last {
      had_paid_for(a, gift.edition, day, gift.date) == had_paid_for(b, gift.edition, day, gift.date)
    }
  }
}

// Gifts that have had the same days to wait behind are spent on the same days.
proof fn same_gifts(a: History, b: History, queue: [Gift], last: Int) {
  require wait_alike(a, b, queue, last)

  claim every edition: Edition {
    every day: Int {
      day > last or is_gifted_by(a, queue, edition, day) == is_gifted_by(b, queue, edition, day)
    }
  }

  if queue.last() is some(gift) {
    ahead = queue[..queue.size - 1]
    same_gifts(a, b, ahead, last)

    // The gifts ahead haven't moved, so the same days are open to this one.
    prove every day in gift.date..=last {
      is_open(a, ahead, gift, day) == is_open(b, ahead, gift, day)
    }
  }
}

proof fn same_spending(a: History, b: History, ahead: [Gift], gift: Gift, last: Int) {
  require wait_alike(a, b, ahead + [gift], last)

  claim open_days(a, ahead, gift, last) == open_days(b, ahead, gift, last)
  claim every day: Int {
    day > last or is_spent_on(a, ahead, gift, day) == is_spent_on(b, ahead, gift, day)
  }

  decreases last - gift.date + 1

  same_gifts(a, b, ahead, last)
  if last >= gift.date { same_spending(a, b, ahead, gift, last - 1) }
}

proof fn same_gift_ends(a: History, b: History, queue: [Gift]) {
  require wait_alike(a, b, queue, days.end_of_calendar)

  claim every edition: Edition {
    every end: Int {
      gift_ends_on(a, queue, edition, end) == gift_ends_on(b, queue, edition, end)
    }
  }

  if queue.last() is some(gift) {
    ahead = queue[..queue.size - 1]
    same_gift_ends(a, b, ahead)
    same_spending(a, b, ahead, gift, days.end_of_calendar)
  }
}

// A gift that has given all its days keeps its end, whatever happens to the days after that.
proof fn gift_end_stays(a: History, b: History, queue: [Gift], edition: Edition, end: Int) {
  require wait_alike(a, b, queue, end), has_run_out(a, queue, days.end_of_calendar)

  claim if gift_ends_on(a, queue, edition, end) { gift_ends_on(b, queue, edition, end) }

  if queue.last() is some(gift) {
    ahead = queue[..queue.size - 1]
    gift_end_stays(a, b, ahead, edition, end)
    if is_last_spent_on(a, ahead, gift, end) {
      // The calendar's last day is open to the gift and isn't spent, so the gift has no days left.
      prove not is_gifted_by(a, queue, gift.edition, days.end_of_calendar)
      stops_only_when_used_up(a, ahead, gift, end, days.end_of_calendar)
      same_spending(a, b, ahead, gift, end)
      prove open_days(b, ahead, gift, end) == gift.day_count
      prove every day: Int {
        if day > end { not is_spent_on(b, ahead, gift, day) }
      } by {
        open_days_grow(b, ahead, gift, end, day - 1)
      }
    }
  }
}
