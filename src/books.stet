// The events file and the journal, by which customers are judged as if they were one file.
import ./book { Book }
import ./days { Day }
import ./event_file { Entry }
import ./history { Event, Fact }
import ./ledger { Ledger, Question }
import ./standing { Verdict }

pub data Books { filed: Frozen<Book>, recorded: Frozen<Book> = Frozen.of(Book()) }

// The lines on which the two files have different events under one customer's id.
pub data Conflict { filed_line: Size, recorded_line: Size }

pub Conflict is Shown {
  fn text(self) -> Text {
    "id: was used for a different event (line {@recorded_line} of the journal)"
      + ", on line {@filed_line}"
  }
}

fn Books.events(self, customer: u64) -> List<Event> {
  @filed.ledger.events(customer) + @recorded.ledger.events(customer)
}

pub fn Books.verdict(self, question: Question, today: Day) -> Verdict {
  Ledger.of(@events(question.customer)).verdict(question, today)
}

// However the events are split between the files, ordered or repeated, the verdict is the one that
// a single list of them gives. So all that's proved of a ledger holds for the two files together.
pub proof fn two_files_are_as_one(known: Books, events: [Event], question: Question, today: Day) {
  require every event: Event {
    events.has(event) == (known.filed.ledger.has(event) or known.recorded.ledger.has(event))
  }

  require known.verdict(question, today) returns _
  require Ledger.of(events) returns _, Ledger.of(events).verdict(question, today) returns _

  claim known.verdict(question, today) == Ledger.of(events).verdict(question, today)

  ledger.order_and_duplicates_change_nothing(
    known.events(question.customer),
    events,
    question,
    today,
  )
}

pub fn Books.conflict(self) -> Conflict? {
  (recorded_line, filed_line) = try @recorded.first_conflict(@filed)
  Conflict { filed_line, recorded_line }
}

// Whether this file lacks what the event applies to. Only a refund or an upgrade needs anything.
fn lacks_match(file: Book, event: Event) -> Bool {
  match event.fact {
    :refund(refund) =>
      file.find(event.customer, refund.charge) is not some(:payment(_) | :upgrade(_))
    :upgrade(upgrade) => not file.ledger.events(event.customer)
      .any(other => other.fact is :payment(payment) and payment.days.has(upgrade.date))
    else => false
  }
}

fn Books.is_unmatched(self, event: Event) -> Bool {
  lacks_match(@filed, event) and lacks_match(@recorded, event)
}

pub type Outcome = conflict | not_saved | recorded | recorded_unmatched

// What has become of an event that the backend sent. It's `not_saved` until the journal has it.
pub fn Books.outcome(self, entry: Entry) -> Outcome {
  claim if result is :recorded | :recorded_unmatched { @recorded.ledger.has(entry.event) }

  Event { customer, fact } = entry.event
  if @filed.find(customer, entry.id) is some(filed) and filed != fact { return :conflict }
  recorded = @recorded.find(customer, entry.id) else return :not_saved
  if recorded != fact { return :conflict }
  if @is_unmatched(entry.event) { :recorded_unmatched } else { :recorded }
}
