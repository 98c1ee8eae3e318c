// Lemmas that tie the replay's purchases to the events that entitlement.stet speaks of.
part of replay

proof fn each_is_bought(history: History, bought: [Purchase]) {
  require are_purchases(bought, history.payments, history.upgrades)

  claim every payment in history.payments { bought.has(bought_by_payment(payment)) }
  claim every payment in history.payments {
    every upgrade in history.upgrades {
      if entitlement.raises(upgrade, payment) {
        bought_by_upgrade(upgrade, payment) is some(it) and bought.has(it)
      }
    }
  }
}

proof fn free_days_are_open(history: History, ahead: [Gift], gift: Gift, taken: [Span], last: Int) {
  require every day: Int {
    days.covers(taken, day) != entitlement.is_open(history, ahead, gift, day)
  }

  claim if last <= days.end_of_calendar {
    days.days_free(taken, gift.date, last) == entitlement.open_days(history, ahead, gift, last)
  }

  decreases last - gift.date + 1

  if last >= gift.date { free_days_are_open(history, ahead, gift, taken, last - 1) }
}
