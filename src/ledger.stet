// Every customer's events.
import ./days { Day }
import ./history { Event, History }
import ./standing { Verdict }

pub data Question { customer: u64, release: Day }

pub type Ledger { by_customer: Map<u64, List<Event>> }

pub fn Ledger.of(events: [Event]) -> Ledger {
  Ledger { by_customer: events.group_by(event => event.customer) }
}

pub fn Ledger.verdict(self, question: Question, today: Day) -> Verdict {
  events = @by_customer.get(question.customer) else return :deny(:unknown_customer)
  standing.decide(History.of(events.map(event => event.fact)), question.release, today)
}
