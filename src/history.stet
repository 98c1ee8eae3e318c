// The billing events, and all that is known of one customer.
import ./days { Day, Span }
import ./edition { Edition }

pub data Trial { days: Span, edition: Edition }
pub data Payment { days: Span, edition: Edition, id: Text }
pub data Upgrade { date: Day, edition: Edition, id: Text }
pub data Gift { date: Day, edition: Edition, day_count: Size, id: Text }
pub data Refund { date: Day, charge: Text }  // `charge` is the id of a payment or an upgrade.

Trial is Ordered
Payment is Ordered
Upgrade is Ordered
Gift is Ordered
Refund is Ordered

pub type Fact =
  | trial(Trial)
  | payment(Payment)
  | upgrade(Upgrade)
  | gift(Gift)
  | refund(Refund)
  | failed_payment(Day)
  | cancel(Day)

pub data Event { customer: u64, fact: Fact }

// Each list is sorted and has no repeats, so nothing is left of how the events arrived.
pub data History {
  trials: List<Trial>,
  payments: List<Payment>,
  upgrades: List<Upgrade>,
  gifts: List<Gift>,
  refunds: List<Refund>,
  failures: List<Day>,
  cancels: List<Day>,
}

fn in_order<T: Copy + Ordered>(items: [T]) -> List<T> {
  var ordered = items.sorted()
  ordered.dedup()
  ordered
}

pub fn History.of(facts: [Fact]) -> History {
  History {
    trials: in_order(facts.filter_map(fact => if fact is :trial(it) { it } else { none })),
    payments: in_order(facts.filter_map(fact => if fact is :payment(it) { it } else { none })),
    upgrades: in_order(facts.filter_map(fact => if fact is :upgrade(it) { it } else { none })),
    gifts: in_order(facts.filter_map(fact => if fact is :gift(it) { it } else { none })),
    refunds: in_order(facts.filter_map(fact => if fact is :refund(it) { it } else { none })),
    failures: in_order(facts.filter_map(fact => if fact is :failed_payment(it) {
      it
    } else {
      none
    })),
    cancels: in_order(facts.filter_map(fact => if fact is :cancel(it) { it } else { none })),
  }
}
