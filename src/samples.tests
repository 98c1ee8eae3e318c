// Rows and files that the tests share.
import ./event_file
import ./parsed_file { ParsedFile }

// This is spelled out, and not taken from the program, so that a slip there fails a test.
pub const header = "id,customer,date,kind,edition,through,months,refunds"

pub fn parse_rows(rows: [Str]) -> Frozen<ParsedFile> {
  Frozen.of(event_file.parse("{header}\n{rows.join("\n")}\n"))
}

// A file with no events, which is also how every other file begins.
pub const no_events = "{header}\n"

pub fn year(customer: Int, edition: Str = "pro") -> Text {
  "p1,{customer},2026-10-01,payment,{edition},2027-09-30,,\n"
}

// Returns a file with a year for each of these customers.
pub fn years(customers: [Int]) -> Text {
  no_events + customers.map(customer => year(customer)).join("")
}

// The usual events file in tests of the journal, whose own years are of `pro`.
pub const basic_for_1: Text = no_events + year(1, "basic")
