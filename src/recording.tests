// These tests run the real main with a journal, on a simulated network, disk and clock.
import file_details
import io
import random
import system
import tasks
import time
import server/scenarios {
  checkpoint, kill, move_clock, power_loss, read_file, reload_config, remove_file, run_command,
  set_disk_fault, start, start_command, udp_connect_to, wait, write_bytes, write_file,
}
import ./main

with scenarios

const token = "0123456789abcdef"
const record_token = "fedcba9876543210"
const header = "id,customer,date,kind,edition,through,months,refunds\n"
const events = "{header}p1,1,2027-01-01,payment,basic,2027-01-31,,\n"

// Starts the server, at noon on January 6, 2027.
fn with_server(journal: Str? = none, filed: Str = events, scenario: fn()) {
  var files: List<(Str, [u8])> = [("events.csv", filed)]
  if journal is some(contents) { files.push(("journal.csv", contents)) }
  command = "{tokens} --listen 127.0.0.1:8090 --events events.csv --journal journal.csv"
  scenarios.run(main.main, settings: command.words().list(), files: files, () => {
    noon = time.parse("2027-01-06T12:00:00Z") else panic("that's a time")
    move_clock(noon - Moment.from_ms(checkpoint().at))
    udp_connect_to("backend", 8090)
    scenario()
  })
}

const tokens = "TOKEN={token} RECORD_TOKEN={record_token}"

// Returns the log of a server that has to exit with 2 as it starts.
fn refused_start(variables: Str = tokens, journal: Str = "journal.csv") -> Text {
  ran = run_command("{variables} --listen 127.0.0.1:8091 --events events.csv --journal {journal}")
  expect ran.exit_code == 2
  ran.stderr
}

fn send(request: [u8], client: Str = "backend") -> Text {
  write_bytes(client, request, 1s).bytes().utf8_lossy()
}

// Returns the reply from its edition on.
fn check(customer: Int, client: Str = "backend") -> Text {
  reply = send("check {token} {customer} 2027-01-01", client)
  (reply.cut_text(" customer={customer} release=2027-01-01 edition=").1 else reply).trim()
}

fn record(words: Str, client: Str = "backend") -> Text {
  send("record {record_token} {words}", client)
}

// Returns the words for a payment for January.
fn payment(customer: Int, id: Str = "p1", edition: Str = "pro") -> Text {
  "id={id} customer={customer} date=2027-01-01 kind=payment edition={edition} through=2027-01-31"
}

fn restart() {
  kill()
  start([])
}

const payment_2 = "id=p1 customer=2 date=2027-01-06 kind=payment edition=pro through=2027-02-05"
const unknown = "none reason=unknown_customer expires=none"
const basic_january = "basic reason=paid expires=2027-01-31"
const pro_january = "pro reason=paid expires=2027-01-31"
const row_9 = "p9,9,2027-01-01,payment,pro,2027-01-31,,"

test "a journal that's missing, empty or cut off in its header is created" {
  with_server(each(none, "", "id,cust", header.trim()), () => {
    expect read_file("journal.csv") == header
    expect check(1) == basic_january
  })
}

test "customers are judged by both files together" {
  with_server("{header}{row_9}\nu,1,2027-01-02,upgrade,pro,,,\n", () => {
    expect check(9) == pro_january
    expect check(1) == "pro reason=upgraded expires=2027-01-31"
  })
}

test "a last line with no line break is logged and removed, even if it looks whole" {
  with_server(header + row_9, () => {
    expect scenarios.Checkpoint {}.was_logged(row_9)
    expect check(9) == unknown
    expect read_file("journal.csv") == header

    expect record(payment(9, "p9")) == "recorded customer=9 id=p9\n"
    expect read_file("journal.csv") == "{header}{row_9}\n"
    restart()
    expect check(9) == pro_january
  })
}

test "the server won't start on a journal that's damaged or in conflict, and keeps every byte" {
  (journal, logged) = each(
    ("{header}{row_9.replace("payment", "paymnt")}\n", "on line 2"),
    ("note,{header}", "on line 1"),
    ("{header}\np1,1,2027-01-01,cancel,,,,\n", "(line 3 of the journal), on line 2"),
  )
  contents = journal + each("", "unfinished")
  files: [(Str, [u8]); 2] = [("events.csv", events), ("journal.csv", contents)]
  scenarios.run(main.main, autostart: false, files: files, () => {
    expect refused_start().contains(logged)
    expect read_file("journal.csv") == contents
  })
}

test "the server won't start on an only line that's unfinished and no header, and keeps it" {
  contents = each("hello", row_9, "{header.trim()},note")
  files: [(Str, [u8]); 2] = [("events.csv", events), ("journal.csv", contents)]
  scenarios.run(main.main, autostart: false, files: files, () => {
    expect refused_start().contains("on line 1")
    expect read_file("journal.csv") == contents
  })
}

test "a journal needs a token of its own, and a file of its own" {
  scenarios.run(main.main, autostart: false, files: [("events.csv", events.trim())], () => {
    expect refused_start("TOKEN={token}").contains("RECORD_TOKEN")
    for bad in [token, "x".repeat(15), "'fedcba9876 543210'", "x".repeat(257)] {
      expect refused_start("TOKEN={token} RECORD_TOKEN={bad}").contains("RECORD_TOKEN")
    }

    expect read_file("journal.csv") is none
    expect refused_start(journal: each("events.csv", "./events.csv")).contains("is the events file")
    expect read_file("events.csv") == events.trim()
  })
}

test "a second server can't use a running one's journal" {
  with_server(() => {
    expect refused_start().contains("another server")
    expect check(1) == basic_january
  })
}

test "an events file that conflicts with the journal is refused, by its line and the journal's" {
  with_server(() => {
    expect record(payment_2) == "recorded customer=2 id=p1\n"
    since = checkpoint()
    january = "2027-01-01,payment,basic,2027-01-31,,"
    reload_config([("events.csv", "{header}p1,4,{january}\np1,2,{january}\n")])
    wait(3s)
    expect since.was_logged("(line 2 of the journal), on line 3")
    expect check(4) == unknown
    expect check(1) == basic_january

    expect record("id=g1 customer=2 date=2027-01-06 kind=gift edition=pro months=1")
      == "recorded customer=2 id=g1\n"
    expect check(2) == "pro reason=paid expires=2027-03-08"

    kill()
    expect refused_start().contains("(line 2 of the journal), on line 3")
  })
}

test "a recorded event counts at once, has one row however often it's sent, and outlasts a kill" {
  with_server(() => {
    expect record(payment_2) == "recorded customer=2 id=p1\n"
    expect check(2) == "pro reason=paid expires=2027-02-05"
    expect record(payment_2.words().list().reversed().join(" ")) == "recorded customer=2 id=p1\n"
    restart()
    expect check(2) == "pro reason=paid expires=2027-02-05"
    expect record(payment_2) == "recorded customer=2 id=p1\n"
    expect read_file("journal.csv") == "{header}p1,2,2027-01-06,payment,pro,2027-02-05,,\n"
  })
}

test "a refund that comes before its payment is noted, and counts once that arrives" {
  with_server(() => {
    id = `a,"b`
    refund = "id=r1 customer=3 date=2027-01-05 kind=refund refunds={id}"
    expect record(refund) == "recorded customer=3 id=r1 note=unmatched\n"
    expect check(3) == "none reason=not_started expires=none"
    expect record(payment(3, id, "basic")) == "recorded customer=3 id={id}\n"
    expect check(3) == "none reason=refunded expires=none"
    restart()
    expect check(3) == "none reason=refunded expires=none"
    expect record(refund) == "recorded customer=3 id=r1\n"
  })
}

test "a partial refund is recorded with its `through`, which can't be changed afterward" {
  with_server(() => {
    whole = "id=r1 customer=2 date=2027-01-06 kind=refund refunds=p1"
    expect record("{whole} through=2027-01-31") == "recorded customer=2 id=r1 note=unmatched\n"
    expect read_file("journal.csv") == "{header}r1,2,2027-01-06,refund,,2027-01-31,,p1\n"
    expect record("id=p1 customer=2 date=2026-10-01 kind=payment edition=pro through=2027-09-30")
      == "recorded customer=2 id=p1\n"
    expect check(2) == pro_january
    restart()
    expect check(2) == pro_january
    expect record("{whole} through=2027-01-31") == "recorded customer=2 id=r1\n"
    expect record(whole) == "rejected customer=2 id=r1 reason=conflict\n"
    expect record("{whole} through=2027-02-30") == "rejected customer=2 id=r1 reason=bad_through\n"
  })
}

test "neither token does the other's job, and a refused record adds no row" {
  with_server(() => {
    for request in ["record", "record {token} {payment_2}", "check {record_token} 1 2027-01-01"] {
      expect send(request) == "error bad_token\n"
    }

    expect record("id=x id=x") == "error bad_request\n"
    expect record("customer=x") == "error bad_id\n"
    expect record("id=c customer=5 date=2027-01-06 kind=cancel months=1 edition=pro")
      == "rejected customer=5 id=c reason=bad_edition\n"
    expect record("id=c customer=5 date=2027-01-06 kind=payment edition=pro through=2027-01-05")
      == "rejected customer=5 id=c reason=bad_through\n"
    expect check(5) == unknown
    expect read_file("journal.csv") == header
  })
}

test "a record may have 1,024 bytes, and no more" {
  with_server(() => {
    id = `"`.repeat(1024 - "record {record_token} {payment(2, "")}".size)
    expect record(payment(3, "{id}x")) == ""
    expect record(payment(2, id)) == "recorded customer=2 id={id}\n"
    restart()
    expect (check(2), check(3)) == (pro_january, unknown)
  })
}

test "an event that the events file has can't be contradicted, and gets a row of its own" {
  with_server(() => {
    expect record(payment(1)) == "rejected customer=1 id=p1 reason=conflict\n"
    expect record(payment(1, edition: "basic")) == "recorded customer=1 id=p1\n"
    expect read_file("events.csv") == events
    reload_config([("events.csv", "{header}{row_9}\n")])
    wait(3s)
    expect (check(1), check(9)) == (basic_january, pro_january)
    reload_config([("events.csv", header)])
    wait(3s)
    expect (check(1), check(9)) == (basic_january, unknown)
  })
}

test "an event that can't be saved doesn't count, and can be sent again" {
  with_server("{header}{row_9}\n", () => {
    set_disk_fault(each(:full, :error, :error_after(1)))
    for _ in 0..2 {
      expect record(payment(2)) == "rejected customer=2 id=p1 reason=not_saved\n"
    }

    expect (check(1), check(2)) == (basic_january, unknown)
    expect record(payment(1)) == "rejected customer=1 id=p1 reason=conflict\n"
    expect record(payment(9, "p9")) == "recorded customer=9 id=p9\n"

    set_disk_fault(:ok)
    expect refused_start().contains("another server")
    if each(false, true) { restart() }
    expect check(2) == unknown
    expect record(payment(2)) == "recorded customer=2 id=p1\n"
    power_loss()
    start([])
    expect check(2) == pro_january
    expect read_file("journal.csv") == "{header}{row_9}\n{row_9.replace("p9,9", "p1,2")}\n"
  })
}

test "whatever fails, a recorded event lasts, and the journal can be read back" {
  with_server(() => {
    for i in 0..2 { udp_connect_to("backend-{i}", 8090) }
    var replies = simulate(() => tasks.map_index(2, i => record(payment(2 + i), "backend-{i}")))

    // If the network repeated a request, the second copy may have been saved where the first
    // wasn't.
    for i in 0..2 {
      second_reply = send("", "backend-{i}")
      if second_reply.starts_with("recorded ") { replies[i] = second_reply }
    }

    // A later row mustn't be built on bytes that never reached the disk.
    expect record(payment(4)) == "recorded customer=4 id=p1\n"
    power_loss()
    start([])
    expect check(4) == pro_january
    for i, reply in replies {
      if reply.starts_with("recorded ") { expect check(2 + i) == pro_january }
      if reply.starts_with("rejected ") { expect check(2 + i) == unknown }
    }
  })
}

test "whatever fails, an event that's sent again lasts, in one row" {
  with_server(() => {
    udp_connect_to("first-try", 8090)  // A late reply mustn't pass for that of a later request.
    _ = simulate(() => record(payment(9, "p9"), "first-try"))
    expect record(payment(9, "p9")) == "recorded customer=9 id=p9\n"
    power_loss()
    start([])
    expect check(9) == pro_january
    expect read_file("journal.csv") == "{header}{row_9}\n"
  })
}

test "whatever fails while a journal is created or mended, the next start can use it" {
  with_server(() => {
    kill()
    rows = each("", "{row_9}\n")
    if rows.is_empty() {
      remove_file("journal.csv")
    } else {
      write_file("journal.csv", "{header}{rows}p1,2")
    }

    simulate(() => start([]))
    expect record(payment(2)) == "recorded customer=2 id=p1\n"
    power_loss()
    expect read_file("journal.csv") == "{header}{rows}{row_9.replace("p9,9", "p1,2")}\n"
  })
}

test "of different events sent at once under one id, one is recorded, however often it's sent" {
  with_server(() => {
    editions = ["pro", "basic", "pro", "basic"]
    for i in 0..4 { udp_connect_to("backend-{i}", 8090) }
    replies = simulate(
      only: [],
      () => tasks.map_index(4, i => record(payment(2, edition: editions[i]), "backend-{i}")),
    )
    winner = if check(2) == pro_january { "pro" } else { "basic" }
    expect read_file("journal.csv") == "{header}p1,2,2027-01-01,payment,{winner},2027-01-31,,\n"
    for i, reply in replies {
      expect reply
        == if editions[i] == winner {
          "recorded customer=2 id=p1\n"
        } else {
          "rejected customer=2 id=p1 reason=conflict\n"
        }
    }
  })
}

test "of a record and a new events file that race and conflict, just one counts" {
  with_server(() => {
    wait(3s)
    file = "{events}{row_9}\n"
    (_, reply) = simulate(
      only: [],
      () => tasks.all(
        () => reload_config([("events.csv", file)]),
        () => record(payment(9, "p9", "basic")),
      ),
    )
    wait(5s)
    expect (reply, check(9))
      == if read_file("journal.csv") == header {
        ("rejected customer=9 id=p9 reason=conflict\n", pro_january)
      } else {
        ("recorded customer=9 id=p9\n", basic_january)
      }
  })
}

test "a journal that's changed under the server is left alone, and used again once it's put back" {
  with_server(() => {
    expect record(payment(9, "p9")) == "recorded customer=9 id=p9\n"
    saved = "{header}{row_9}\n"
    edited: Text = each(header, "{saved}c,9,2027-01-02,cancel,,,,\n")
    write_file("journal.csv", edited)
    for _ in 0..2 {
      expect record(payment(2)) == "rejected customer=2 id=p1 reason=not_saved\n"
    }

    expect read_file("journal.csv") == edited
    expect check(9) == pro_january

    write_file("journal.csv", saved)
    expect record(payment(2)) == "recorded customer=2 id=p1\n"
    expect refused_start().contains("another server")
  })
}

fn year(customer: Int) -> Text { "p1,{customer},2026-10-01,payment,pro,2027-09-30,,\n" }

fn record_year(customer: Int, client: Str = "backend") -> Text {
  record(
    "id=p1 customer={customer} date=2026-10-01 kind=payment edition=pro through=2027-09-30",
    client,
  )
}

fn recorded(customer: Int) -> Text { "recorded customer={customer} id=p1\n" }

fn not_saved(customer: Int) -> Text { "rejected customer={customer} id=p1 reason=not_saved\n" }

const pro_year = "pro reason=paid expires=2027-09-30"

// Starts the server with a year for customer 1 in the journal, and no rows in the events file.
fn with_journal(scenario: fn()) { with_server(header + year(1), filed: header, scenario) }

test "an edit that keeps the journal's length is noticed, and can be undone" {
  with_journal(() => {
    expect record_year(2) == recorded(2)
    wait(1s)
    since = checkpoint()
    edited = header + year(1).replace("2027-09-30", "2026-10-30") + year(2)
    write_file("journal.csv", edited)
    expect record_year(3) == not_saved(3)
    expect since.was_logged("it has changed since it was read")
    expect read_file("journal.csv") == edited
    expect (check(1), check(3)) == (pro_year, unknown)
    expect refused_start().contains("another server")

    write_file("journal.csv", header + year(1) + year(2))
    expect record_year(3) == recorded(3)
    restart()
    expect [1, 2, 3].all(customer => check(customer) == pro_year)
  })
}

// The ways in which a file can come to be at the journal's path.
type Placing = in_place | in_place_with_old_time | renamed_over | moved_and_copied

fn place(contents: Str, how: Placing) {
  before = io.stat("journal.csv")
  if how is :moved_and_copied and before is not none { io.rename("journal.csv", "journal.bak") }
  write_file(if how is :renamed_over { "journal.new" } else { "journal.csv" }, contents)
  if how is :renamed_over { io.rename("journal.new", "journal.csv", durable: false) }
  if how is :in_place_with_old_time and before is some(stat) {
    file_details.set_times("journal.csv", stat.modified, stat.modified)
  }
}

fn random_placing(edit rng: random.Rng) -> Placing { Placing.all[rng.below(Placing.all.size)] }

// Changes, adds or removes some bytes of the journal, or removes it. Returns what's left.
fn tamper(journal: Str, edit rng: random.Rng) -> Text? {
  at = rng.below(journal.size)
  edited = match rng.below(6) {
    0 | 1 => "{journal[..at]}#{journal[at + 1..]}"
    2 => "{journal[..at]}#{journal[at..]}"
    3 => journal + year(9)[..1 + rng.below(year(9).size)]
    4 => "{journal[..at]}"
    else => {
      remove_file("journal.csv")
      return none
    }
  }

  place(edited, random_placing(edit rng))
  edited
}

test "nothing is written to a journal that has any bytes but those the server left" (seed: u64) {
  var rng = random.new(seed), journal = header + year(1)
  with_journal(() => {
    for customer in 2..2 + rng.below(3) {
      expect record_year(customer) == recorded(customer)
      journal.add(year(customer))
    }

    edited = tamper(journal, edit rng)
    for _ in 0..2 {
      since = checkpoint()
      expect record_year(9) == not_saved(9)
      expect since.was_logged("it has changed since it was read")
      expect read_file("journal.csv") == edited
    }

    expect (check(1), check(9)) == (pro_year, unknown)
  })
}

test "recording goes on once a copy of the journal is put back" {
  saved = header + year(1) + year(2)
  is_moved_away = each(false, true)
  with_journal(() => {
    expect record_year(2) == recorded(2)
    if is_moved_away {
      io.rename("journal.csv", "away.csv")
    } else {
      write_file("journal.csv", saved + year(9))
    }

    expect record_year(3) == not_saved(3)
    place(saved, if is_moved_away { :in_place } else { :renamed_over })
    expect record_year(3) == recorded(3)
    expect read_file("journal.csv") == saved + year(3)
    expect refused_start().contains("another server")

    restart()
    expect [1, 2, 3].all(customer => check(customer) == pro_year)
    expect check(9) == unknown
  })
}

test "a journal may be touched before the first record" {
  with_journal(() => {
    now = system.FileTime.of(Clock.now() + 1h)
    file_details.set_times("journal.csv", now, now)
    expect record_year(2) == recorded(2)
  })
}

test "a copy of the journal isn't written while a second server has it" {
  saved = header + year(1) + year(2)
  is_used = each(false, true)
  with_journal(() => {
    expect record_year(2) == recorded(2)
    place(saved, :renamed_over)
    second =
      start_command("{tokens} --listen 127.0.0.1:8091 --events events.csv --journal journal.csv")
    wait(1s)
    since = checkpoint()
    expect record_year(3) == not_saved(3)
    expect read_file("journal.csv") == saved
    expect since.was_logged("another server is using it")

    udp_connect_to("second", 8091)
    if is_used { expect record(payment(4), "second") == recorded(4) }
    second.signal(:term)
    expect second.wait_for_exit(10s) == 0
    expect record_year(3) == if is_used { not_saved(3) } else { recorded(3) }
  })
}

test "whatever has happened to the journal, recording goes on once it has its bytes" (seed: u64) {
  var rng = random.new(seed), journal = header + year(1)
  with_journal(() => {
    for customer in 2..=5 {
      if rng.below(3) == 0 {  // What's added by hand mustn't pass for the remains of this row.
        set_disk_fault(if rng.below(2) == 0 { :full } else { :error })
        expect record_year(9) == not_saved(9)
        set_disk_fault(:ok)
      }

      for _ in 0..rng.below(3) {
        edited = tamper(journal, edit rng)
        if rng.below(3) > 0 { expect record_year(9) == not_saved(9) }
        expect read_file("journal.csv") == edited
      }

      place(journal, random_placing(edit rng))
      expect record_year(customer) == recorded(customer)
      journal.add(year(customer))
      expect read_file("journal.csv") == journal
      expect refused_start().contains("another server")
    }

    power_loss()
    start([])
    expect read_file("journal.csv") == journal
    expect (check(5), check(9)) == (pro_year, unknown)
  })
}

test "a row that couldn't be saved, and is then added by hand, is left alone" {
  with_journal(() => {
    set_disk_fault(each(:full, :error, :error_after(1)))
    expect record_year(2) == not_saved(2)
    set_disk_fault(:ok)
    write_file("journal.csv", header + year(1) + year(2))
    expect record_year(3) == not_saved(3)
    expect read_file("journal.csv") == header + year(1) + year(2)
  })
}

test "a row that a second server has recorded isn't taken for a failed write's remains" {
  with_journal(() => {
    set_disk_fault(:slow(400ms))
    (reply, _) = tasks.all(
      () => record_year(2),
      () => {
        wait(each(200ms, 600ms))
        place(header + year(1), :renamed_over)
      },
    )
    set_disk_fault(:ok)
    write_file("journal.csv", header + year(1) + year(2))  // as a second server would leave it
    expect (reply, record_year(3)) == (not_saved(2), not_saved(3))
    expect read_file("journal.csv") == header + year(1) + year(2)
  })
}

test "whatever fails as a copy of the journal is taken over, every recorded event lasts" {
  saved = header + year(1) + year(2)
  with_journal(() => {
    expect record_year(2) == recorded(2)
    io.save("journal.csv", saved)
    udp_connect_to("first-try", 8090)
    _ = simulate(() => record_year(3, "first-try"))
    expect record_year(3) == recorded(3)
    power_loss()
    start([])
    expect read_file("journal.csv") == saved + year(3)
  })
}

test "the events file isn't taken for the journal, even if it has the same bytes" {
  with_server(header, filed: header, () => {
    remove_file("journal.csv")
    file_details.make_hard_link("events.csv", "journal.csv")
    expect record_year(2) == not_saved(2)
    expect read_file("events.csv") == header
  })
}
