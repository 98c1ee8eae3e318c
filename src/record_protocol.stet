// The datagram that records an event, `record RECORD_TOKEN NAME=VALUE…`, and its one-line reply.
import sha256
import ./both_files { Outcome }
import ./event_file { BadEntry, Cells, Column, Entry }
import ./protocol { TokenHash }

pub type Refusal = bad_token | bad_request | bad_entry(BadEntry)

pub fn is_record(request: [u8]) -> Bool {
  request.words().first() is some(command) and command == "record"
}

fn parse_cells(words: [[u8]]) -> Cells? {
  var cells: Cells = Map()
  for word in words {
    (name, value) = word.cut('=')
    column = try Column.from_name(try name.utf8())
    if cells.has(column) { return none }
    cells[column] = try value
  }

  cells
}

pub fn parse(request: [u8], record_hash: TokenHash) -> Entry fails Refusal {
  claim (fails :bad_token) == not protocol.has_token(request, record_hash)

  words = request.words().list()
  token = words.get(1) else fail :bad_token
  if not sha256.constant_time_eq(sha256.sha256(token), record_hash) { fail :bad_token }
  cells = parse_cells(words[2..]) else fail :bad_request
  Entry.of(cells) catch fault { fail :bad_entry(fault) }
}

fn rejected(customer: u64, id: Str, reason: Str) -> Text {
  "rejected customer={customer} id={id} reason={reason}\n"
}

pub fn Refusal.reply_line(self) -> Text {
  match self {
    :bad_token => "error bad_token\n"
    :bad_request => "error bad_request\n"
    :bad_entry(:bad_id) => "error bad_id\n"
    :bad_entry(:bad_customer) => "error bad_customer\n"
    :bad_entry(:bad_cell(customer, id, column)) => rejected(customer, id, "bad_{column}")
  }
}

pub fn reply_line(entry: Entry, outcome: Outcome) -> Text {
  customer = entry.event.customer
  match outcome {
    :conflict | :not_saved => rejected(customer, entry.id, outcome.name)
    :recorded => "recorded customer={customer} id={entry.id}\n"
    :recorded_unmatched => "recorded customer={customer} id={entry.id} note=unmatched\n"
  }
}
