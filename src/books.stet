// The events file and the journal, by which customers are judged as if they were one file.
import ./book { Book }
import ./days { Day }
import ./ledger { Ledger, Question }
import ./standing { Verdict }

pub data Books { filed: Frozen<Book>, recorded: Frozen<Book> = Frozen.of(Book()) }

// The lines on which the two files have different events under one customer's id.
pub data Conflict { filed_line: Size, recorded_line: Size }

pub Conflict is Shown {
  fn text(self) -> Text {
    "id: was used for a different event (line {@recorded_line} of the journal)"
      + ", on line {@filed_line}"
  }
}

pub fn Books.verdict(self, question: Question, today: Day) -> Verdict {
  customer = question.customer
  both = Ledger.of(@filed.ledger.events(customer) + @recorded.ledger.events(customer))
  both.verdict(question, today)
}

pub fn Books.conflict(self) -> Conflict? {
  (recorded_line, filed_line) = try @recorded.first_conflict(@filed)
  Conflict { filed_line, recorded_line }
}
