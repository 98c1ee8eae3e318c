// Proofs that the way gifts are placed neither cheats the customer nor gives days away.
part of entitlement

spec fn is_gift_day(history: History, queue: [Gift], day: Int) -> Bool {
  any edition: Edition { is_gifted_by(history, queue, edition, day) }
}

// How many days the queue's gifts have given, up to and including `last`.
spec fn gift_days(history: History, queue: [Gift], last: Int) -> Int {
  decreases last - days.start_of_calendar + 1

  if last < days.start_of_calendar { return 0 }
  gift_days(history, queue, last - 1) + (if is_gift_day(history, queue, last) { 1 } else { 0 })
}

// By this day every gift has been made, and there's no trial, payment or gift left to wait behind.
spec fn has_run_out(history: History, queue: [Gift], day: Int) -> Bool {
  (every gift in queue { gift.date <= day })
    and not (any trial in history.trials { trial.days.first <= day <= trial.days.last })
    and not (any payment in history.payments { payment.days.first <= day <= payment.days.last })
    and not is_gift_day(history, queue, day)
}

// Gifts never give more days than they're worth, and they've given every one before they run out.
pub proof fn gifts_add_up(history: History, today: Day) {
  worth = history.gifts.sum(gift => gift.day_count)
  given = gift_days(history, gift_queue(history), today)
  claim given <= worth
  claim if has_run_out(history, gift_queue(history), today) { given == worth }

  queue_adds_up(history, gift_queue(history), today)
  permutation_sum(gift_queue(history), history.gifts, gift => gift.day_count)
}

// For as many days as a gift is worth, from its date, the customer has its edition one way or
// another.
pub proof fn gift_starts_at_once(history: History, gift: Gift, day: Day) {
  require history.gifts.has(gift), gift.date <= day < gift.date + gift.day_count

  claim is_gifted(history, gift.edition, day)
    or is_on_trial(history, gift.edition, day)
    or had_paid_for(history, gift.edition, day, as_of: gift.date)

  queued_gift_starts_at_once(history, gift_queue(history), gift, day)
}

proof fn queued_gift_starts_at_once(history: History, queue: [Gift], gift: Gift, day: Day) {
  require queue.has(gift), gift.date <= day < gift.date + gift.day_count

  claim is_gifted_by(history, queue, gift.edition, day)
    or is_on_trial(history, gift.edition, day)
    or had_paid_for(history, gift.edition, day, as_of: gift.date)

  if queue[queue.size - 1] != gift {
    queued_gift_starts_at_once(history, queue[..queue.size - 1], gift, day)
  }
}

spec fn is_highest_first(queue: [Gift]) -> Bool {
  every j in 0..queue.size {
    every i in 0..j { queue[i].edition.rank >= queue[j].edition.rank }
  }
}

proof fn queue_adds_up(history: History, queue: [Gift], today: Day) {
  require is_highest_first(queue)

  claim gift_days(history, queue, today) <= queue.sum(gift => gift.day_count)
  claim if has_run_out(history, queue, today) {
    gift_days(history, queue, today) == queue.sum(gift => gift.day_count)
  }

  if queue.last() is some(gift) {
    ahead = queue[..queue.size - 1]
    queue_adds_up(history, ahead, today)
    last_gift_adds(history, queue, ahead, gift, today)

    // Today is open to the last gift and isn't spent, so that gift has none of its days left.
    prove if has_run_out(history, queue, today) {
      is_open(history, ahead, gift, today) and not is_gifted_by(history, queue, gift.edition, today)
    }
  }
}

proof fn last_gift_adds(history: History, queue: [Gift], ahead: [Gift], gift: Gift, last: Int) {
  require queue.last() == gift, ahead == queue[..queue.size - 1], last <= days.end_of_calendar
  require every other in ahead { other.edition.rank >= gift.edition.rank }

  claim gift_days(history, queue, last)
    == gift_days(history, ahead, last) + min(open_days(history, ahead, gift, last), gift.day_count)
  decreases last - days.start_of_calendar + 1

  if last >= days.start_of_calendar {
    last_gift_adds(history, queue, ahead, gift, last - 1)
    gives_at_least(history, ahead, gift.edition, last)
  }
}

proof fn gives_at_least(history: History, queue: [Gift], lowest: Edition, day: Int) {
  require every gift in queue { gift.edition.rank >= lowest.rank }

  claim is_gift_day(history, queue, day) == is_gifted_by(history, queue, lowest, day)

  if not queue.is_empty() {
    gives_at_least(history, queue[..queue.size - 1], lowest, day)
  }
}

proof fn open_days_grow(history: History, ahead: [Gift], gift: Gift, day: Int, later: Int) {
  require day <= later

  claim open_days(history, ahead, gift, day) <= open_days(history, ahead, gift, later)
  decreases later - day

  if day < later { open_days_grow(history, ahead, gift, day, later - 1) }
}

// A gift has given all its days by its last one, unless no day after that is open to it.
proof fn stops_only_when_used_up(
  history: History,
  ahead: [Gift],
  gift: Gift,
  end: Int,
  later: Int,
) {
  require is_last_spent_on(history, ahead, gift, end), end <= later <= days.end_of_calendar

  claim open_days(history, ahead, gift, end) == gift.day_count
    or open_days(history, ahead, gift, later) == open_days(history, ahead, gift, end)
  decreases later - end

  if end < later {
    stops_only_when_used_up(history, ahead, gift, end, later - 1)
    prove not is_spent_on(history, ahead, gift, later)
  }
}

proof fn gift_ends_are_gifted(history: History, queue: [Gift], edition: Edition) {
  claim every end: Day {
    if gift_ends_on(history, queue, edition, end) { is_gifted_by(history, queue, edition, end) }
  }

  if not queue.is_empty() {
    gift_ends_are_gifted(history, queue[..queue.size - 1], edition)
  }
}
