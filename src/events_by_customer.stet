// Events that are grouped by customer, and the verdict that they give each.
part verdict_changes

import ./days { Day }
import ./edition { Edition }
import ./entitlement
import ./history { Event, Fact, History, Payment, Refund, Upgrade }
import ./replay { Basis }
import ./standing { Verdict }

pub data Question { customer: u64, release: Day }

pub type EventsByCustomer { lists: Map<u64, List<Event>> }
  claim every customer, events in @lists {
    every event in events { event.customer == customer }
  }

pub spec fn EventsByCustomer.has(self, event: Event) -> Bool {
  @lists.get(event.customer) is some(events) and events.has(event)
}

pub fn EventsByCustomer.of(events: [Event]) -> EventsByCustomer {
  EventsByCustomer { lists: events.group_by(event => event.customer) }
}

pub fn EventsByCustomer.add(edit self, take event: Event) {
  claim every other: Event { @has(other) == ((old self).has(other) or other == old event) }

  @lists.get_or_insert(event.customer, []).push(event)
}

pub fn EventsByCustomer.events(self, customer: u64) -> [Event] {
  claim every event: Event {
    result.has(event) == (event.customer == customer and @has(event))
  }

  events = @lists.get(customer) else return []
  events
}

fn EventsByCustomer.facts(self, customer: u64) -> List<Fact> {
  @events(customer).map(event => event.fact)
}

fn EventsByCustomer.history(self, customer: u64) -> History {
  claim result.records(@facts(customer))
  claim (result == History {}) == @facts(customer).is_empty()

  facts = @facts(customer)
  History.of(facts)
}

pub fn EventsByCustomer.verdict(self, question: Question, today: Day) -> Verdict {
  claim result.is_right(@history(question.customer), question.release, today)
  claim (result is :deny(:unknown_customer)) == @facts(question.customer).is_empty()

  history = @history(question.customer)
  if history == History {} { return :deny(:unknown_customer) }
  standing.decide(history, question.release, today)
}

// A customer is judged by all of their own events, and by nobody else's.
pub proof fn facts_are_the_customers(events: [Event], customer: u64) {
  claim every fact: Fact {
    EventsByCustomer.of(events).facts(customer).has(fact) == events.has(Event { customer, fact })
  }
}

// Two lists with the same events for a customer, in any order and repeated any number of times,
// give them one verdict.
pub proof fn order_and_duplicates_change_nothing(
  a: [Event],
  b: [Event],
  question: Question,
  today: Day,
) {
  require every event in a { event.customer != question.customer or b.has(event) }
  require every event in b { event.customer != question.customer or a.has(event) }
  require EventsByCustomer.of(a) returns _,
    EventsByCustomer.of(a).verdict(question, today) returns _
  require EventsByCustomer.of(b) returns _,
    EventsByCustomer.of(b).verdict(question, today) returns _

  claim EventsByCustomer.of(a).verdict(question, today)
    == EventsByCustomer.of(b).verdict(question, today)

  customer = question.customer
  facts_are_the_customers(a, customer)
  facts_are_the_customers(b, customer)
  from_a = EventsByCustomer.of(a).facts(customer)
  from_b = EventsByCustomer.of(b).facts(customer)
  history.same_facts_same_history(from_a, from_b)
}

// Whatever else is in the file, only a payment's own refund can keep its customer from its days,
// and only from those after its `through`.
pub proof fn paid_days_are_safe(events: [Event], payment: Payment, question: Question, today: Day) {
  require events.has(Event { customer: question.customer, fact: :payment(payment) })
  require payment.days.first <= today <= payment.days.last
  require not any event in events {
    event.customer == question.customer
      and event.fact is :refund(refund)
      and refund.charge == payment.id
      and refund.through < today
  }

  require EventsByCustomer.of(events) returns _,
    EventsByCustomer.of(events).verdict(question, today) returns _

  claim EventsByCustomer.of(events).verdict(question, today).allows(payment.edition)

  facts_are_the_customers(events, question.customer)
  facts = EventsByCustomer.of(events).facts(question.customer)

  prove not entitlement.is_refunded(History.of(facts), payment.id, today)
}

// Whether the events have this payment for this day, and no refund of it that covers the day.
spec fn still_pays(events: [Event], customer: u64, payment: Payment, day: Int) -> Bool {
  events.has(Event { customer, fact: :payment(payment) })
    and payment.days.first <= day <= payment.days.last
    and not was_given_back(events, customer, payment.id, day)
}

spec fn was_given_back(events: [Event], customer: u64, charge: Text, day: Int) -> Bool {
  any refund: Refund {
    events.has(Event { customer, fact: :refund(refund) })
      and refund.charge == charge
      and refund.through < day
  }
}

// Nobody keeps both the money and the day: whoever is let in as paying has a charge to show for it.
pub proof fn refunded_days_are_not_paid(events: [Event], question: Question, today: Day) {
  require EventsByCustomer.of(events) returns _,
    EventsByCustomer.of(events).verdict(question, today) returns _

  customer = question.customer
  verdict = EventsByCustomer.of(events).verdict(question, today)
  claim match verdict {
    :allow(edition, :paid, _) => any payment: Payment {
      still_pays(events, customer, payment, today) and payment.edition.rank >= edition.rank
    }
    :allow(_, :upgraded, _) => any payment: Payment {
      still_pays(events, customer, payment, today) and any upgrade: Upgrade {
        events.has(Event { customer, fact: :upgrade(upgrade) })
          and payment.days.first <= upgrade.date <= today
          and not was_given_back(events, customer, upgrade.id, today)
      }
    }
    :allow_forever(_) => any payment: Payment {
      any day in question.release..=today { still_pays(events, customer, payment, day) }
    }
    else => true
  }

  facts_are_the_customers(events, customer)
  known = EventsByCustomer.of(events).history(customer)
  prove every charge: Text {
    every day: Int {
      was_given_back(events, customer, charge, day) == entitlement.is_refunded(known, charge, day)
    }
  }

  prove every it in known.payments { events.has(Event { customer, fact: :payment(it) }) }
  prove every it in known.upgrades { events.has(Event { customer, fact: :upgrade(it) }) }
  prove verdict.is_right(known, question.release, today)
}
