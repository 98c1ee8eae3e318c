// Helpers for the tests that run the real main, on a simulated network, disk and clock.
import io
import time
import server/scenarios {
  checkpoint, kill, move_clock, run_command, start, udp_connect_to, write_bytes, write_bytes_until,
  write_file,
}
import ./main
import ./samples { basic_for_1 }

pub const token = "0123456789abcdef"
pub const record_token = "fedcba9876543210"
const both_tokens = "TOKEN={token} RECORD_TOKEN={record_token}"
const usual_day = "2027-01-07"

// What `check` returns for a year of `pro`, for a year of `basic` and for no events.
pub const allowed = "pro reason=paid expires=2027-09-30"
pub const allowed_basic = "basic reason=paid expires=2027-09-30"
pub const unknown = "none reason=unknown_customer expires=none"

// Starts a server at noon on the day given, and connects the client "backend" to it.
fn run(command: Str, files: [(Str, [u8])], today: Str, scenario: fn()) {
  settings = "{command} --listen 127.0.0.1:8090"
  scenarios.run(main.main, settings: settings.words().list(), files: files, () => {
    noon = time.parse("{today}T12:00:00Z") else panic("that's a time")
    move_clock(noon - Moment.from_ms(checkpoint().at))
    udp_connect_to("backend", 8090)
    scenario()
  })
}

// These two return a command line, but for its address.
fn checking(check_token: Str = token) -> Text { "TOKEN={check_token} --events events.csv" }

pub fn recording(tokens: Str = both_tokens, journal: Str = "journal.csv") -> Text {
  "{tokens} --events events.csv --journal {journal}"
}

// Starts a server that has no journal.
pub fn with_server(events: Str, today: Str = usual_day, check_token: Str = token, scenario: fn()) {
  run(checking(check_token), [("events.csv", events)], today, scenario)
}

// Starts a server that records. If no journal is given, it has to create one.
pub fn with_journal(journal: Str? = none, events: Str = basic_for_1, scenario: fn()) {
  var files: List<(Str, [u8])> = [("events.csv", events)]
  if journal is some(contents) { files.push(("journal.csv", contents)) }
  run(recording(), files, usual_day, scenario)
}

// Sets up these files, and starts no server.
pub fn with_files(files: [(Str, [u8])], scenario: fn()) {
  scenarios.run(main.main, autostart: false, files: files, scenario)
}

// Returns the log of another server, which has to exit with 2 as it starts.
pub fn refused_start(command: Str = checking()) -> Text {
  ran = run_command("{command} --listen 127.0.0.1:8091")
  expect ran.exit_code == 2
  ran.stderr
}

pub fn restart() {
  kill()
  start([])
}

// Returns all that comes back until it has been quiet for 100 ms, so a second reply would show.
pub fn send(request: [u8], client: Str = "backend") -> Text {
  write_bytes(client, request, 1s).bytes().utf8_lossy()
}

// Returns the reply from its edition on. Unlike `send`, it lets no time pass once that has come.
pub fn check(customer: Int) -> Text {
  request = "check {token} {customer} 2027-01-01"
  reply = write_bytes_until("backend", request, 1s, got => got.bytes().has('\n')).bytes()
  verdict = reply.cut_bytes(" customer={customer} release=2027-01-01 edition=").1
  (verdict else reply).trim().utf8_lossy()
}

pub fn record(words: Str, client: Str = "backend") -> Text {
  send("record {record_token} {words}", client)
}

// Returns the words that record the event in `samples.year`.
pub fn payment(customer: Int, edition: Str = "pro", id: Str = "p1") -> Text {
  "id={id} customer={customer} date=2026-10-01 kind=payment edition={edition} through=2027-09-30"
}

// These three are the replies that such a payment may get.
pub fn recorded(customer: Int) -> Text { "recorded customer={customer} id=p1\n" }

pub fn not_saved(customer: Int) -> Text { "rejected customer={customer} id=p1 reason=not_saved\n" }

pub fn conflict(customer: Int) -> Text { "rejected customer={customer} id=p1 reason=conflict\n" }

pub fn rename_over(contents: [u8], path: Path = "events.csv") {
  write_file("next.csv", contents)
  io.rename("next.csv", path, durable: false)
}
