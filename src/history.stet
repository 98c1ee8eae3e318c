// The billing events, and all that is known of one customer.
import ./days { Span }
import ./edition { Edition }

pub data Payment { days: Span, edition: Edition, id: Text }

pub type Fact = payment(Payment)

pub data Event { customer: u64, fact: Fact }

pub data History { payments: List<Payment> }

pub fn History.of(events: [Event]) -> History {
  History {
    payments: events.filter_map(event => if event.fact is :payment(it) { it } else { none }),
  }
}
