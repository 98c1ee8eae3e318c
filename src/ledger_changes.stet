// Proofs that compare the verdict that a backend gets before and after one more event is loaded.
part of ledger

// Canceling gives nothing, and takes away nothing but grace, from its own date on.
pub proof fn canceling_ends_only_grace(
  before: [Event],
  after: [Event],
  date: Day,
  question: Question,
  today: Day,
) {
  require history.has_one_more(after, before, Event {
    customer: question.customer,
    fact: :cancel(date),
  })

  require Ledger.of(before) returns _, Ledger.of(before).verdict(question, today) returns _
  require Ledger.of(after) returns _, Ledger.of(after).verdict(question, today) returns _

  was = Ledger.of(before).verdict(question, today)
  now = Ledger.of(after).verdict(question, today)
  earlier = Ledger.of(before).history(question.customer)
  claim match was {
    :deny(_) => now is :deny(_)
    :allow_forever(_) => now == was
    :allow(_, :grace, _) if today >= date => every edition: Edition {
      was.allows(edition) or not now.allows(edition)
    }
    :allow(edition, basis, through) => now is :allow(same_edition, same_basis, last)
      and (same_edition, same_basis) == (edition, basis)
      and (last == through
        or (date <= last + 1 <= through
          and standing.first_reason(earlier, edition, last + 1) == :grace))
  }

  // Whoever loses grace in one edition keeps any lower one that they have for another reason.
  claim every edition: Edition {
    standing.first_reason(earlier, edition, today) is none | some(:grace) or now.allows(edition)
  }

  later = Ledger.of(after).history(question.customer)
  one_more_event(before, after, question.customer, :cancel(date))
  entitlement.cancel_ends_only_grace(earlier, later, date)
  prove was.is_right(earlier, question.release, today), now.is_right(later, question.release, today)
  prove every edition: Edition {
    entitlement.has_earned(earlier, edition, question.release, today)
      == entitlement.has_earned(later, edition, question.release, today)
  }
}

proof fn one_more_event(before: [Event], after: [Event], customer: u64, fact: Fact) {
  require history.has_one_more(after, before, Event { customer, fact })
  require Ledger.of(before) returns _, Ledger.of(before).history(customer) returns _
  require Ledger.of(after) returns _, Ledger.of(after).history(customer) returns _

  earlier = Ledger.of(before).history(customer)
  later = Ledger.of(after).history(customer)
  claim if fact is :cancel(date) { later.adds_cancel(earlier, date) }

  facts_are_the_customers(before, customer)
  facts_are_the_customers(after, customer)
  history.one_more_fact(Ledger.of(before).facts(customer), Ledger.of(after).facts(customer), fact)
}
