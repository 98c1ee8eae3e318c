// The billing events, and all that is known of one customer.
import ./days { Day, Span }
import ./edition { Edition }

pub data Trial { days: Span, edition: Edition }
pub data Payment { days: Span, edition: Edition, id: Text }
pub data Upgrade { date: Day, edition: Edition, id: Text }
pub data Gift { date: Day, edition: Edition, day_count: Size, id: Text }

// A whole refund's `through`. It's before every date, so no refund that has a date equals it.
pub const keeps_nothing = days.start_of_calendar - 1

// `charge` is the id of a payment or an upgrade, and `through` is the last of its days that's kept.
// Refunds are ordered by date, and then by how much they keep.
pub data Refund { date: Day, through: Int = keeps_nothing, charge: Text }

Trial is Ordered
Payment is Ordered
Upgrade is Ordered
Gift is Ordered
Refund is Ordered

pub type Fact =
  | trial(Trial)
  | payment(Payment)
  | upgrade(Upgrade)
  | gift(Gift)
  | refund(Refund)
  | failed_payment(Day)
  | cancel(Day)

pub data Event { customer: u64, fact: Fact }

// `History.of` sorts each list and drops its repeats, so nothing is left of how the events arrived.
pub data History {
  trials: List<Trial> = [],
  payments: List<Payment> = [],
  upgrades: List<Upgrade> = [],
  gifts: List<Gift> = [],
  refunds: List<Refund> = [],
  failures: List<Day> = [],
  cancels: List<Day> = [],
}

fn in_order<T: Copy + Ordered>(items: [T]) -> List<T> {
  claim every item: T { result.has(item) == items.has(item) }
  claim result.strictly_sorted((a, b) => a < b)

  var ordered = items.sorted()
  ordered.dedup()
  ordered
}

// Whether the history has each of these facts, and no others.
pub spec fn History.records(self, facts: [Fact]) -> Bool {
  (every it: Trial { @trials.has(it) == facts.has(:trial(it)) })
    and (every it: Payment { @payments.has(it) == facts.has(:payment(it)) })
    and (every it: Upgrade { @upgrades.has(it) == facts.has(:upgrade(it)) })
    and (every it: Gift { @gifts.has(it) == facts.has(:gift(it)) })
    and (every it: Refund { @refunds.has(it) == facts.has(:refund(it)) })
    and (every it: Day { @failures.has(it) == facts.has(:failed_payment(it)) })
    and (every it: Day { @cancels.has(it) == facts.has(:cancel(it)) })
}

pub spec fn History.is_in_order(self) -> Bool {
  @trials.strictly_sorted((a, b) => a < b)
    and @payments.strictly_sorted((a, b) => a < b)
    and @upgrades.strictly_sorted((a, b) => a < b)
    and @gifts.strictly_sorted((a, b) => a < b)
    and @refunds.strictly_sorted((a, b) => a < b)
    and @failures.strictly_sorted((a, b) => a < b)
    and @cancels.strictly_sorted((a, b) => a < b)
}

fn by_kind(facts: [Fact]) -> History {
  claim result.records(facts)

  var found = History {}
  for fact in facts {
    match fact {
      :trial(trial) => found.trials.push(trial)
      :payment(payment) => found.payments.push(payment)
      :upgrade(upgrade) => found.upgrades.push(upgrade)
      :gift(gift) => found.gifts.push(gift)
      :refund(refund) => found.refunds.push(refund)
      :failed_payment(day) => found.failures.push(day)
      :cancel(day) => found.cancels.push(day)
    }
  }

  found
}

pub fn History.of(facts: [Fact]) -> History {
  claim result.records(facts), result.is_in_order()

  found = by_kind(facts)
  History {
    trials: in_order(found.trials),
    payments: in_order(found.payments),
    upgrades: in_order(found.upgrades),
    gifts: in_order(found.gifts),
    refunds: in_order(found.refunds),
    failures: in_order(found.failures),
    cancels: in_order(found.cancels),
  }
}

pub proof fn same_facts_same_history(a: [Fact], b: [Fact]) {
  require every fact in a { b.has(fact) }
  require every fact in b { a.has(fact) }

  claim History.of(a) == History.of(b)

  same_members_sorted(History.of(a).trials, History.of(b).trials, (x, y) => x < y)
  same_members_sorted(History.of(a).payments, History.of(b).payments, (x, y) => x < y)
  same_members_sorted(History.of(a).upgrades, History.of(b).upgrades, (x, y) => x < y)
  same_members_sorted(History.of(a).gifts, History.of(b).gifts, (x, y) => x < y)
  same_members_sorted(History.of(a).refunds, History.of(b).refunds, (x, y) => x < y)
  same_members_sorted(History.of(a).failures, History.of(b).failures, (x, y) => x < y)
  same_members_sorted(History.of(a).cancels, History.of(b).cancels, (x, y) => x < y)
}

// Whether `after` is `before` and one more item, in any order and with any repeats.
pub spec fn has_one_more<T: Equal>(after: [T], before: [T], added: T) -> Bool {
  every item: T { after.has(item) == (before.has(item) or item == added) }
}

pub spec fn History.adds_cancel(self, before: History, date: Day) -> Bool {
  self == History { ..before, cancels: @cancels } and has_one_more(@cancels, before.cancels, date)
}

pub spec fn History.adds_refund(self, before: History, refund: Refund) -> Bool {
  self == History { ..before, refunds: @refunds } and has_one_more(@refunds, before.refunds, refund)
}

pub proof fn one_more_fact(a: [Fact], b: [Fact], added: Fact) {
  require has_one_more(b, a, added), added is :cancel(_) | :refund(_)

  before = History.of(a)
  after = History.of(b)
  claim if added is :cancel(date) { after.adds_cancel(before, date) }
  claim if added is :refund(refund) { after.adds_refund(before, refund) }

  same_members_sorted(before.trials, after.trials, (x, y) => x < y)
  same_members_sorted(before.payments, after.payments, (x, y) => x < y)
  same_members_sorted(before.upgrades, after.upgrades, (x, y) => x < y)
  same_members_sorted(before.gifts, after.gifts, (x, y) => x < y)
  same_members_sorted(before.failures, after.failures, (x, y) => x < y)
  if added is :cancel(_) {
    same_members_sorted(before.refunds, after.refunds, (x, y) => x < y)
  } else {
    same_members_sorted(before.cancels, after.cancels, (x, y) => x < y)
  }
}
