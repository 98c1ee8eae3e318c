// Proofs that compare the verdict that a backend gets before and after one more event is loaded.
part of events_by_customer

// Canceling gives nothing, and takes away nothing but grace, from its own date on.
pub proof fn canceling_ends_only_grace(
  before: [Event],
  after: [Event],
  date: Day,
  question: Question,
  today: Day,
) {
  require history.has_one_more(after, before, Event {
    customer: question.customer,
    fact: :cancel(date),
  })

  require EventsByCustomer.of(before) returns _,
    EventsByCustomer.of(before).verdict(question, today) returns _
  require EventsByCustomer.of(after) returns _,
    EventsByCustomer.of(after).verdict(question, today) returns _

  was = EventsByCustomer.of(before).verdict(question, today)
  now = EventsByCustomer.of(after).verdict(question, today)
  earlier = EventsByCustomer.of(before).history(question.customer)
  claim match was {
    :deny(_) => now is :deny(_)
    :allow_forever(_) => now == was
    :allow(_, :grace, _) if today >= date => every edition: Edition {
      was.allows(edition) or not now.allows(edition)
    }
    :allow(edition, basis, through) => now is :allow(same_edition, same_basis, last)
      and (same_edition, same_basis) == (edition, basis)
      and (last == through
        or (date <= last + 1 <= through
          and standing.first_reason(earlier, edition, last + 1) == :grace))
  }

  // Whoever loses grace in one edition keeps any lower one that they have for another reason.
  claim every edition: Edition {
    standing.first_reason(earlier, edition, today) is none | some(:grace) or now.allows(edition)
  }

  later = EventsByCustomer.of(after).history(question.customer)
  one_more_event(before, after, question.customer, :cancel(date))
  entitlement.cancel_ends_only_grace(earlier, later, date)
  prove was.is_right(earlier, question.release, today), now.is_right(later, question.release, today)
  prove every edition: Edition {
    entitlement.has_earned(earlier, edition, question.release, today)
      == entitlement.has_earned(later, edition, question.release, today)
  }
}

// Whether having this edition on this day, on this basis, may be owed to the refunded charge.
spec fn rests_on(
  refund: Refund,
  basis: Basis,
  earlier: History,
  edition: Edition,
  day: Int,
) -> Bool {
  match basis {
    :paid | :upgraded => entitlement.bought_between(earlier, refund, day, day)
    :gift => entitlement.gift_waited(earlier, refund, day)
    :grace => not entitlement.keeps_payment_grace(earlier, refund, edition, day)
      and not entitlement.keeps_gift_grace(earlier, refund, edition, day)
    :trial => false
  }
}

// The customer has this edition on this day for a reason that owes nothing to the refunded charge.
spec fn stands_without(refund: Refund, earlier: History, edition: Edition, day: Int) -> Bool {
  any basis: Basis {
    basis.is_founded(earlier, edition, day) and not rests_on(refund, basis, earlier, edition, day)
  }
}

// In any history, a refund takes away only what rests on its charge.
pub proof fn refund_removes_only_its_purchase(
  before: [Event],
  after: [Event],
  refund: Refund,
  question: Question,
  today: Day,
) {
  require history.has_one_more(after, before, Event {
    customer: question.customer,
    fact: :refund(refund),
  })

  require EventsByCustomer.of(before) returns _,
    EventsByCustomer.of(before).verdict(question, today) returns _
  require EventsByCustomer.of(after) returns _,
    EventsByCustomer.of(after).verdict(question, today) returns _

  was = EventsByCustomer.of(before).verdict(question, today)
  now = EventsByCustomer.of(after).verdict(question, today)
  earlier = EventsByCustomer.of(before).history(question.customer)
  claim every edition: Edition {
    if stands_without(refund, earlier, edition, today) { now.allows(edition) }
  }

  claim match was {
    :allow(edition, basis, _) =>
      now.allows(edition) or rests_on(refund, basis, earlier, edition, today)
    :allow_forever(edition) => now.allows(edition)
      or entitlement.bought_between(earlier, refund, days.start_of_calendar, today)
    :deny(_) => true
  }

  // No refund locks out a customer who's on trial or in grace, except by moving the gift that
  // earned it.
  lowest = Edition.all()[0]
  claim if was is :allow(_, :trial, _) { now is not :deny(_) }
  claim if was is :allow(_, :grace, _) and now is :deny(_) {
    not entitlement.is_in_payment_grace(earlier, lowest, today)
      and entitlement.moves_gift_end(earlier, refund, today - 1)
  }

  // The expiry never stops just short of a day that the customer has without the charge.
  claim if now is :allow(edition, _, through) {
    not stands_without(refund, earlier, edition, through + 1)
  }

  later = EventsByCustomer.of(after).history(question.customer)
  one_more_event(before, after, question.customer, :refund(refund))
  refund_leaves_access(earlier, later, refund, today)
  prove if was is :allow(_, :trial, _) or entitlement.is_in_payment_grace(earlier, lowest, today) {
    stands_without(refund, earlier, lowest, today)
  }

  if was is :allow(edition, :grace, _) {
    entitlement.gift_grace_is_kept(earlier, refund, edition, today)
  }

  if now is :allow(_, _, through) { refund_leaves_access(earlier, later, refund, through + 1) }
  if not entitlement.bought_between(earlier, refund, days.start_of_calendar, today) {
    entitlement.refund_leaves_earlier_days(earlier, later, refund, today)
  }
}

proof fn refund_leaves_access(earlier: History, later: History, refund: Refund, day: Int) {
  require later.adds_refund(earlier, refund)

  claim every edition: Edition {
    if stands_without(refund, earlier, edition, day) { entitlement.has_access(later, edition, day) }
  }

  entitlement.refund_leaves_the_rest(earlier, later, refund, day)
}

proof fn one_more_event(before: [Event], after: [Event], customer: u64, fact: Fact) {
  require history.has_one_more(after, before, Event { customer, fact })
  require fact is :cancel(_) | :refund(_)
  require EventsByCustomer.of(before) returns _,
    EventsByCustomer.of(before).history(customer) returns _
  require EventsByCustomer.of(after) returns _,
    EventsByCustomer.of(after).history(customer) returns _

  earlier = EventsByCustomer.of(before).history(customer)
  later = EventsByCustomer.of(after).history(customer)
  claim if fact is :cancel(date) { later.adds_cancel(earlier, date) }
  claim if fact is :refund(refund) { later.adds_refund(earlier, refund) }

  // Both lists of facts follow their events.
  facts_are_the_customers(before, customer)
  facts_are_the_customers(after, customer)
  history.one_more_fact(
    EventsByCustomer.of(before).facts(customer),
    EventsByCustomer.of(after).facts(customer),
    fact,
  )
}
