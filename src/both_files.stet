// The events file and the journal, by which customers are judged as if they were one file.
import ./days { Day }
import ./event_file { Entry }
import ./events_by_customer { EventsByCustomer, Question }
import ./history { Event, Fact }
import ./parsed_file { ParsedFile }
import ./standing { Verdict }

pub data BothFiles {
  filed: Frozen<ParsedFile>,
  recorded: Frozen<ParsedFile> = Frozen.of(ParsedFile()),
}

// The lines on which the two files have different events under one customer's id.
pub data Conflict { filed_line: Size, recorded_line: Size }

pub Conflict is Shown {
  fn text(self) -> Text {
    "id: was used for a different event (line {@recorded_line} of the journal)"
      + ", on line {@filed_line}"
  }
}

fn BothFiles.events(self, customer: u64) -> List<Event> {
  @filed.by_customer.events(customer) + @recorded.by_customer.events(customer)
}

// Neither file need have all of a customer's events. So they're gathered into an EventsByCustomer
// with just that customer in it, since that's the type whose verdict the rules are proved of.
pub fn BothFiles.verdict(self, question: Question, today: Day) -> Verdict {
  EventsByCustomer.of(@events(question.customer)).verdict(question, today)
}

// However the events are split between the files, ordered or repeated, the verdict is the one that
// a single list of them gives. So all that's proved of one list holds for the two files together.
pub proof fn two_files_are_as_one(
  known: BothFiles,
  events: [Event],
  question: Question,
  today: Day,
) {
  require every event: Event {
    events.has(event)
      == (known.filed.by_customer.has(event) or known.recorded.by_customer.has(event))
  }

  require known.verdict(question, today) returns _
  require EventsByCustomer.of(events) returns _,
    EventsByCustomer.of(events).verdict(question, today) returns _

  claim known.verdict(question, today) == EventsByCustomer.of(events).verdict(question, today)

  events_by_customer.order_and_duplicates_change_nothing(
    known.events(question.customer),
    events,
    question,
    today,
  )
}

pub fn BothFiles.conflict(self) -> Conflict? {
  (recorded_line, filed_line) = try @recorded.first_conflict(@filed)
  Conflict { filed_line, recorded_line }
}

// Whether this file lacks what the event applies to. Only a refund or an upgrade needs anything.
fn lacks_match(file: ParsedFile, event: Event) -> Bool {
  match event.fact {
    :refund(refund) =>
      file.find(event.customer, refund.charge) is not some(:payment(_) | :upgrade(_))
    :upgrade(upgrade) => not file.by_customer.events(event.customer)
      .any(other => other.fact is :payment(payment) and payment.days.has(upgrade.date))
    else => false
  }
}

fn BothFiles.is_unmatched(self, event: Event) -> Bool {
  lacks_match(@filed, event) and lacks_match(@recorded, event)
}

pub type Outcome = conflict | not_saved | recorded | recorded_unmatched

// What has become of an event that the backend sent. It's `not_saved` until the journal has it.
pub fn BothFiles.outcome(self, entry: Entry) -> Outcome {
  claim if result is :recorded | :recorded_unmatched { @recorded.by_customer.has(entry.event) }

  Event { customer, fact } = entry.event
  if @filed.find(customer, entry.id) is some(filed) and filed != fact { return :conflict }
  recorded = @recorded.find(customer, entry.id) else return :not_saved
  if recorded != fact { return :conflict }
  if @is_unmatched(entry.event) { :recorded_unmatched } else { :recorded }
}
