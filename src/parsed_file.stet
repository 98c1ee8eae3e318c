// The events of one file, which can be found by customer and id.
import ./events_by_customer { EventsByCustomer }
import ./history { Event, Fact }

// Where an id was first seen, in the file and among its customer's events.
pub data Sighting { line: Size, index: Size }

pub type ParsedFile {
  pub readonly by_customer: EventsByCustomer,
  pub readonly sightings: Map<(u64, Text), Sighting> = Map(),
}
  claim every key, sighting in @sightings { sighting.index < @by_customer.events(key.0).size }

pub fn ParsedFile.new() -> ParsedFile { ParsedFile { by_customer: EventsByCustomer.of([]) } }

fn ParsedFile.fact_at(self, customer: u64, sighting: Sighting) -> read Fact {
  @by_customer.events(customer)[sighting.index].fact
}

pub fn ParsedFile.find(self, customer: u64, id: Str) -> Fact? {
  claim if result is some(fact) { @by_customer.has(Event { customer, fact }) }

  @fact_at(customer, try @sightings.get((customer, id)))
}

// Adds the event, unless its customer already has one under this id. Returns that one's line if
// it's a different event.
pub fn ParsedFile.add(edit self, take id: Text, take event: Event, line: Size) -> Size? {
  claim every other: Event {
    @by_customer.has(other)
      == ((old self).by_customer.has(other)
        or (other == old event and not (old self).sightings.has((other.customer, old id))))
  }

  next = Sighting { line, index: @by_customer.events(event.customer).size }
  first = copy @sightings.get_or_insert((event.customer, id), next)
  if first == next {
    @by_customer.add(event)
    return none
  }

  if @fact_at(event.customer, first) == event.fact { none } else { first.line }
}

// Returns the first line whose id the other file has for a different event, and that one's line.
pub fn ParsedFile.first_conflict(self, other: ParsedFile) -> (Size, Size)? {
  for key, here in @sightings {
    there = other.sightings.get(key) else continue
    if @fact_at(key.0, here) != other.fact_at(key.0, there) { return (here.line, there.line) }
  }

  none
}
