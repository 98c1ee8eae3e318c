// The events of one file, which can be found by customer and id.
import ./history { Event, Fact }
import ./ledger { Ledger }

// Where an id was first seen, in the file and among its customer's events.
pub data Sighting { line: Size, index: Size }

pub type Book {
  pub readonly ledger: Ledger,
  pub readonly sightings: Map<(u64, Text), Sighting> = Map(),
}
  claim every key, sighting in @sightings { sighting.index < @ledger.events(key.0).size }

pub fn Book.new() -> Book { Book { ledger: Ledger.of([]) } }

fn Book.fact_at(self, customer: u64, sighting: Sighting) -> read Fact {
  @ledger.events(customer)[sighting.index].fact
}

pub fn Book.find(self, customer: u64, id: Str) -> Fact? {
  claim if result is some(fact) { @ledger.has(Event { customer, fact }) }

  @fact_at(customer, try @sightings.get((customer, id)))
}

// Adds the event, unless its customer already has one under this id. Returns that one's line if
// it's a different event.
pub fn Book.add(edit self, take id: Text, take event: Event, line: Size) -> Size? {
  claim every other: Event {
    @ledger.has(other)
      == ((old self).ledger.has(other)
        or (other == old event and not (old self).sightings.has((other.customer, old id))))
  }

  next = Sighting { line, index: @ledger.events(event.customer).size }
  first = copy @sightings.get_or_insert((event.customer, id), next)
  if first == next {
    @ledger.add(event)
    return none
  }

  if @fact_at(event.customer, first) == event.fact { none } else { first.line }
}

// Returns the first line whose id the other book has for a different event, and that one's line.
pub fn Book.first_conflict(self, other: Book) -> (Size, Size)? {
  for key, here in @sightings {
    there = other.sightings.get(key) else continue
    if @fact_at(key.0, here) != other.fact_at(key.0, there) { return (here.line, there.line) }
  }

  none
}
