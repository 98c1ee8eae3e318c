// Rows and files that the tests share.
import ./book { Book }
import ./event_file

// This is spelled out, and not taken from the program, so that a slip there fails a test.
pub const header = "id,customer,date,kind,edition,through,months,refunds"

// Parses a file of these rows.
pub fn book_of(rows: [Str]) -> Frozen<Book> {
  Frozen.of(event_file.parse("{header}\n{rows.join("\n")}\n"))
}
