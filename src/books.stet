// The events file and the journal, by which customers are judged as if they were one file.
import ./book { Book }
import ./days { Day }
import ./event_file { Entry }
import ./history { Event, Fact }
import ./ledger { Ledger, Question }
import ./standing { Verdict }

pub data Books { filed: Frozen<Book>, recorded: Frozen<Book> = Frozen.of(Book()) }

// The lines on which the two files have different events under one customer's id.
pub data Conflict { filed_line: Size, recorded_line: Size }

pub Conflict is Shown {
  fn text(self) -> Text {
    "id: was used for a different event (line {@recorded_line} of the journal)"
      + ", on line {@filed_line}"
  }
}

pub fn Books.verdict(self, question: Question, today: Day) -> Verdict {
  customer = question.customer
  both = Ledger.of(@filed.ledger.events(customer) + @recorded.ledger.events(customer))
  both.verdict(question, today)
}

pub fn Books.conflict(self) -> Conflict? {
  (recorded_line, filed_line) = try @recorded.first_conflict(@filed)
  Conflict { filed_line, recorded_line }
}

// Whether this file lacks what the event applies to. Only a refund or an upgrade needs anything.
fn lacks_match(file: Book, event: Event) -> Bool {
  match event.fact {
    :refund(refund) =>
      file.find(event.customer, refund.charge) is not some(:payment(_) | :upgrade(_))
    :upgrade(upgrade) => not file.ledger.events(event.customer)
      .any(other => other.fact is :payment(payment) and payment.days.has(upgrade.date))
    else => false
  }
}

fn Books.is_unmatched(self, event: Event) -> Bool {
  lacks_match(@filed, event) and lacks_match(@recorded, event)
}

pub type Outcome = conflict | not_saved | recorded | recorded_unmatched

// What has become of an event that the backend sent. It's `not_saved` until the journal has it.
pub fn Books.outcome(self, entry: Entry) -> Outcome {
  Event { customer, fact } = entry.event
  if @filed.find(customer, entry.id) is some(filed) and filed != fact { return :conflict }
  recorded = @recorded.find(customer, entry.id) else return :not_saved
  if recorded != fact { return :conflict }
  if @is_unmatched(entry.event) { :recorded_unmatched } else { :recorded }
}
