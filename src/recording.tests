// These tests run the real main with a journal.
import file_details
import io
import random
import system
import tasks
import server/scenarios {
  checkpoint, kill, power_loss, read_file, reload_config, remove_file, set_disk_fault, start,
  start_command, udp_connect_to, wait, write_file,
}
import ./samples { basic_for_1, header, no_events, year, years }
import ./scene {
  allowed, allowed_basic, check, conflict, not_saved, payment, record, record_token, recorded,
  recording, refused_start, rename_over, restart, send, token, unknown, with_files, with_journal,
}

with scenarios

test "a journal that's missing, empty or cut off in its header is created" {
  with_journal(each(none, "", "id,cust", header), () => {
    expect read_file("journal.csv") == no_events
    expect check(1) == allowed_basic
  })
}

test "customers are judged by both files together" {
  with_journal(years([9]) + "u,1,2027-01-02,upgrade,pro,,,\n", () => {
    expect check(9) == allowed
    expect check(1) == "pro reason=upgraded expires=2027-09-30"
  })
}

test "a last line with no line break is logged and removed, even if it looks whole" {
  with_journal(years([9]).trim(), () => {
    expect scenarios.Checkpoint {}.was_logged(year(9).trim())
    expect check(9) == unknown
    expect read_file("journal.csv") == no_events

    expect record(payment(9)) == recorded(9)
    expect read_file("journal.csv") == years([9])
    restart()
    expect check(9) == allowed
  })
}

test "the server won't start on a journal that's damaged or in conflict, and keeps every byte" {
  (journal, logged) = each(
    (years([9]).replace("payment", "paymnt"), "on line 2"),
    ("note,{no_events}", "on line 1"),
    ("{no_events}\np1,1,2027-01-01,cancel,,,,\n", "(line 3 of the journal), on line 2"),
  )
  contents = journal + each("", "unfinished")
  with_files([("events.csv", basic_for_1), ("journal.csv", contents)], () => {
    expect refused_start(recording()).contains(logged)
    expect read_file("journal.csv") == contents
  })
}

test "the server won't start on an only line that's unfinished and no header, and keeps it" {
  contents = each("hello", year(9).trim(), "{header},note")
  with_files([("events.csv", basic_for_1), ("journal.csv", contents)], () => {
    expect refused_start(recording()).contains("on line 1")
    expect read_file("journal.csv") == contents
  })
}

test "a journal needs a token of its own, and a file of its own" {
  with_files([("events.csv", basic_for_1.trim())], () => {
    expect refused_start(recording("TOKEN={token}")).contains("RECORD_TOKEN")
    for bad in [token, "x".repeat(15), "'fedcba9876 543210'", "x".repeat(257)] {
      expect refused_start(recording("TOKEN={token} RECORD_TOKEN={bad}")).contains("RECORD_TOKEN")
    }

    expect read_file("journal.csv") is none
    same_file = each("events.csv", "./events.csv")
    expect refused_start(recording(journal: same_file)).contains("is the events file")
    expect read_file("events.csv") == basic_for_1.trim()
  })
}

test "a second server can't use a running one's journal" {
  with_journal(() => {
    expect refused_start(recording()).contains("another server")
    expect check(1) == allowed_basic
  })
}

test "an events file that conflicts with the journal is refused, by its line and the journal's" {
  with_journal(() => {
    expect record(payment(2)) == recorded(2)
    since = checkpoint()
    reload_config([("events.csv", years([4]) + year(2, "basic"))])
    wait(3s)
    expect since.was_logged("(line 2 of the journal), on line 3")
    expect check(4) == unknown
    expect check(1) == allowed_basic

    expect record("id=g1 customer=2 date=2027-01-06 kind=gift edition=pro months=1")
      == "recorded customer=2 id=g1\n"
    expect check(2) == "pro reason=paid expires=2027-10-31"

    kill()
    expect refused_start(recording()).contains("(line 2 of the journal), on line 3")
  })
}

test "a recorded event counts at once, has one row however often it's sent, and outlasts a kill" {
  with_journal(() => {
    expect record(payment(2)) == recorded(2)
    expect check(2) == allowed
    expect record(payment(2).words().list().reversed().join(" ")) == recorded(2)
    restart()
    expect check(2) == allowed
    expect record(payment(2)) == recorded(2)
    expect read_file("journal.csv") == years([2])
  })
}

test "a refund that comes before its payment is noted, and counts once that arrives" {
  with_journal(() => {
    id = `a,"b`
    refund = "id=r1 customer=3 date=2027-01-05 kind=refund refunds={id}"
    expect record(refund) == "recorded customer=3 id=r1 note=unmatched\n"
    expect check(3) == "none reason=not_started expires=none"
    expect record(payment(3, "basic", id)) == "recorded customer=3 id={id}\n"
    expect check(3) == "none reason=refunded expires=none"
    restart()
    expect check(3) == "none reason=refunded expires=none"
    expect record(refund) == "recorded customer=3 id=r1\n"
  })
}

test "a partial refund is recorded with its `through`, which can't be changed afterward" {
  with_journal(() => {
    whole = "id=r1 customer=2 date=2027-01-06 kind=refund refunds=p1"
    expect record("{whole} through=2027-01-31") == "recorded customer=2 id=r1 note=unmatched\n"
    expect read_file("journal.csv") == "{no_events}r1,2,2027-01-06,refund,,2027-01-31,,p1\n"
    expect record(payment(2)) == recorded(2)
    expect check(2) == "pro reason=paid expires=2027-01-31"
    restart()
    expect check(2) == "pro reason=paid expires=2027-01-31"
    expect record("{whole} through=2027-01-31") == "recorded customer=2 id=r1\n"
    expect record(whole) == "rejected customer=2 id=r1 reason=conflict\n"
    expect record("{whole} through=2027-02-30") == "rejected customer=2 id=r1 reason=bad_through\n"
  })
}

test "neither token does the other's job, and a refused record adds no row" {
  with_journal(() => {
    for request in ["record", "record {token} {payment(2)}", "check {record_token} 1 2027-01-01"] {
      expect send(request) == "error bad_token\n"
    }

    expect record("id=x id=x") == "error bad_request\n"
    expect record("customer=x") == "error bad_id\n"
    expect record("id=c customer=5 date=2027-01-06 kind=cancel months=1 edition=pro")
      == "rejected customer=5 id=c reason=bad_edition\n"
    expect record("id=c customer=5 date=2027-01-06 kind=payment edition=pro through=2027-01-05")
      == "rejected customer=5 id=c reason=bad_through\n"
    expect check(5) == unknown
    expect read_file("journal.csv") == no_events
  })
}

test "a record may have 1,024 bytes, and no more" {
  with_journal(() => {
    id = `"`.repeat(1024 - "record {record_token} {payment(2, id: "")}".size)
    expect record(payment(3, id: "{id}x")) == ""
    expect record(payment(2, id: id)) == "recorded customer=2 id={id}\n"
    restart()
    expect (check(2), check(3)) == (allowed, unknown)
  })
}

test "an event that the events file has can't be contradicted, and gets a row of its own" {
  with_journal(() => {
    expect record(payment(1)) == conflict(1)
    expect record(payment(1, "basic")) == recorded(1)
    expect read_file("events.csv") == basic_for_1
    reload_config([("events.csv", years([9]))])
    wait(3s)
    expect (check(1), check(9)) == (allowed_basic, allowed)
    reload_config([("events.csv", no_events)])
    wait(3s)
    expect (check(1), check(9)) == (allowed_basic, unknown)
  })
}

test "an event that can't be saved doesn't count, and can be sent again" {
  with_journal(years([9]), () => {
    set_disk_fault(each(:full, :error, :error_after(1)))
    for _ in 0..2 { expect record(payment(2)) == not_saved(2) }

    expect (check(1), check(2)) == (allowed_basic, unknown)
    expect record(payment(1)) == conflict(1)
    expect record(payment(9)) == recorded(9)

    set_disk_fault(:ok)
    expect refused_start(recording()).contains("another server")
    if each(false, true) { restart() }
    expect check(2) == unknown
    expect record(payment(2)) == recorded(2)
    power_loss()
    start([])
    expect check(2) == allowed
    expect read_file("journal.csv") == years([9, 2])
  })
}

test "whatever fails, a recorded event lasts, and the journal can be read back" {
  with_journal(() => {
    for i in 0..2 { udp_connect_to("backend-{i}", 8090) }
    var replies = simulate(() => tasks.map_index(2, i => record(payment(2 + i), "backend-{i}")))

    // If the network repeated a request, the second copy may have been saved where the first
    // wasn't.
    for i in 0..2 {
      second_reply = send("", "backend-{i}")
      if second_reply.starts_with("recorded ") { replies[i] = second_reply }
    }

    // A later row mustn't be built on bytes that never reached the disk.
    expect record(payment(4)) == recorded(4)
    power_loss()
    start([])
    expect check(4) == allowed
    for i, reply in replies {
      if reply.starts_with("recorded ") { expect check(2 + i) == allowed }
      if reply.starts_with("rejected ") { expect check(2 + i) == unknown }
    }
  })
}

test "whatever fails, an event that's sent again lasts, in one row" {
  with_journal(() => {
    udp_connect_to("first-try", 8090)  // A late reply mustn't pass for that of a later request.
    _ = simulate(() => record(payment(9), "first-try"))
    expect record(payment(9)) == recorded(9)
    power_loss()
    start([])
    expect check(9) == allowed
    expect read_file("journal.csv") == years([9])
  })
}

test "whatever fails while a journal is created or mended, the next start can use it" {
  with_journal(() => {
    kill()
    rows = each("", year(9))
    if rows.is_empty() {
      remove_file("journal.csv")
    } else {
      write_file("journal.csv", "{no_events}{rows}p1,2")
    }

    simulate(() => start([]))
    expect record(payment(2)) == recorded(2)
    power_loss()
    expect read_file("journal.csv") == no_events + rows + year(2)
  })
}

test "of different events sent at once under one id, one is recorded, however often it's sent" {
  with_journal(() => {
    editions = ["pro", "basic", "pro", "basic"]
    for i in 0..4 { udp_connect_to("backend-{i}", 8090) }
    replies = simulate(
      only: [],
      () => tasks.map_index(4, i => record(payment(2, editions[i]), "backend-{i}")),
    )
    winner = if check(2) == allowed { "pro" } else { "basic" }
    expect read_file("journal.csv") == no_events + year(2, winner)
    for i, reply in replies {
      expect reply == if editions[i] == winner { recorded(2) } else { conflict(2) }
    }
  })
}

test "of a record and a new events file that race and conflict, just one counts" {
  with_journal(() => {
    wait(3s)
    file = basic_for_1 + year(9)
    (_, reply) = simulate(
      only: [],
      () => tasks.all(
        () => reload_config([("events.csv", file)]),
        () => record(payment(9, "basic")),
      ),
    )
    wait(5s)
    expect (reply, check(9))
      == if read_file("journal.csv") == no_events {
        (conflict(9), allowed)
      } else {
        (recorded(9), allowed_basic)
      }
  })
}

test "a journal that's changed under the server is left alone, and used again once it's put back" {
  with_journal(() => {
    expect record(payment(9)) == recorded(9)
    saved = years([9])
    edited: Text = each(no_events, "{saved}c,9,2027-01-02,cancel,,,,\n")
    write_file("journal.csv", edited)
    for _ in 0..2 { expect record(payment(2)) == not_saved(2) }

    expect read_file("journal.csv") == edited
    expect check(9) == allowed

    write_file("journal.csv", saved)
    expect record(payment(2)) == recorded(2)
    expect refused_start(recording()).contains("another server")
  })
}

test "an edit that keeps the journal's length is noticed, and can be undone" {
  with_journal(years([1]), events: no_events, () => {
    expect record(payment(2)) == recorded(2)
    wait(1s)
    since = checkpoint()
    edited = years([1]).replace("2027-09-30", "2026-10-30") + year(2)
    write_file("journal.csv", edited)
    expect record(payment(3)) == not_saved(3)
    expect since.was_logged("it has changed since it was read")
    expect read_file("journal.csv") == edited
    expect (check(1), check(3)) == (allowed, unknown)
    expect refused_start(recording()).contains("another server")

    write_file("journal.csv", years([1, 2]))
    expect record(payment(3)) == recorded(3)
    restart()
    expect [1, 2, 3].all(customer => check(customer) == allowed)
  })
}

// The ways in which a file can come to be at the journal's path.
type Placing = in_place | in_place_with_old_time | renamed_over | moved_and_copied

fn place(contents: Str, how: Placing) {
  before = io.stat("journal.csv")
  if how is :moved_and_copied and before is not none { io.rename("journal.csv", "journal.bak") }
  if how is :renamed_over {
    rename_over(contents, "journal.csv")
  } else {
    write_file("journal.csv", contents)
  }

  if how is :in_place_with_old_time and before is some(stat) {
    file_details.set_times("journal.csv", stat.modified, stat.modified)
  }
}

fn random_placing(edit rng: random.Rng) -> Placing { Placing.all[rng.below(Placing.all.size)] }

// Changes, adds or removes some bytes of the journal, or removes it. Returns what's left.
fn tamper(journal: Str, edit rng: random.Rng) -> Text? {
  at = rng.below(journal.size)
  edited = match rng.below(6) {
    0 | 1 => "{journal[..at]}#{journal[at + 1..]}"
    2 => "{journal[..at]}#{journal[at..]}"
    3 => journal + year(9)[..1 + rng.below(year(9).size)]
    4 => "{journal[..at]}"
    else => {
      remove_file("journal.csv")
      return none
    }
  }

  place(edited, random_placing(edit rng))
  edited
}

test "nothing is written to a journal that has any bytes but those the server left" (seed: u64) {
  var rng = random.new(seed), journal = years([1])
  with_journal(years([1]), events: no_events, () => {
    for customer in 2..2 + rng.below(3) {
      expect record(payment(customer)) == recorded(customer)
      journal.add(year(customer))
    }

    edited = tamper(journal, edit rng)
    for _ in 0..2 {
      since = checkpoint()
      expect record(payment(9)) == not_saved(9)
      expect since.was_logged("it has changed since it was read")
      expect read_file("journal.csv") == edited
    }

    expect (check(1), check(9)) == (allowed, unknown)
  })
}

test "recording goes on once a copy of the journal is put back" {
  saved = years([1, 2])
  is_moved_away = each(false, true)
  with_journal(years([1]), events: no_events, () => {
    expect record(payment(2)) == recorded(2)
    if is_moved_away {
      io.rename("journal.csv", "away.csv")
    } else {
      write_file("journal.csv", saved + year(9))
    }

    expect record(payment(3)) == not_saved(3)
    place(saved, if is_moved_away { :in_place } else { :renamed_over })
    expect record(payment(3)) == recorded(3)
    expect read_file("journal.csv") == saved + year(3)
    expect refused_start(recording()).contains("another server")

    restart()
    expect [1, 2, 3].all(customer => check(customer) == allowed)
    expect check(9) == unknown
  })
}

test "a journal may be touched before the first record" {
  with_journal(years([1]), events: no_events, () => {
    now = system.FileTime.of(Clock.now() + 1h)
    file_details.set_times("journal.csv", now, now)
    expect record(payment(2)) == recorded(2)
  })
}

test "a copy of the journal isn't written while a second server has it" {
  saved = years([1, 2])
  is_used = each(false, true)
  with_journal(years([1]), events: no_events, () => {
    expect record(payment(2)) == recorded(2)
    place(saved, :renamed_over)
    second = start_command("{recording()} --listen 127.0.0.1:8091")
    wait(1s)
    since = checkpoint()
    expect record(payment(3)) == not_saved(3)
    expect read_file("journal.csv") == saved
    expect since.was_logged("another server is using it")

    udp_connect_to("second", 8091)
    if is_used { expect record(payment(4), "second") == recorded(4) }
    second.signal(:term)
    expect second.wait_for_exit(10s) == 0
    expect record(payment(3)) == if is_used { not_saved(3) } else { recorded(3) }
  })
}

test "whatever has happened to the journal, recording goes on once it has its bytes" (seed: u64) {
  var rng = random.new(seed), journal = years([1])
  with_journal(years([1]), events: no_events, () => {
    for customer in 2..=5 {
      if rng.below(3) == 0 {  // What's added by hand mustn't pass for the remains of this row.
        set_disk_fault(if rng.below(2) == 0 { :full } else { :error })
        expect record(payment(9)) == not_saved(9)
        set_disk_fault(:ok)
      }

      for _ in 0..rng.below(3) {
        edited = tamper(journal, edit rng)
        if rng.below(3) > 0 { expect record(payment(9)) == not_saved(9) }
        expect read_file("journal.csv") == edited
      }

      place(journal, random_placing(edit rng))
      expect record(payment(customer)) == recorded(customer)
      journal.add(year(customer))
      expect read_file("journal.csv") == journal
      expect refused_start(recording()).contains("another server")
    }

    power_loss()
    start([])
    expect read_file("journal.csv") == journal
    expect (check(5), check(9)) == (allowed, unknown)
  })
}

test "a row that couldn't be saved, and is then added by hand, is left alone" {
  with_journal(years([1]), events: no_events, () => {
    set_disk_fault(each(:full, :error, :error_after(1)))
    expect record(payment(2)) == not_saved(2)
    set_disk_fault(:ok)
    write_file("journal.csv", years([1, 2]))
    expect record(payment(3)) == not_saved(3)
    expect read_file("journal.csv") == years([1, 2])
  })
}

test "a row that a second server has recorded isn't taken for a failed write's remains" {
  with_journal(years([1]), events: no_events, () => {
    set_disk_fault(:slow(400ms))
    (reply, _) = tasks.all(
      () => record(payment(2)),
      () => {
        wait(each(200ms, 600ms))
        place(years([1]), :renamed_over)
      },
    )
    set_disk_fault(:ok)
    write_file("journal.csv", years([1, 2]))  // as a second server would leave it
    expect (reply, record(payment(3))) == (not_saved(2), not_saved(3))
    expect read_file("journal.csv") == years([1, 2])
  })
}

test "whatever fails as a copy of the journal is taken over, every recorded event lasts" {
  saved = years([1, 2])
  with_journal(years([1]), events: no_events, () => {
    expect record(payment(2)) == recorded(2)
    io.save("journal.csv", saved)
    udp_connect_to("first-try", 8090)
    _ = simulate(() => record(payment(3), "first-try"))
    expect record(payment(3)) == recorded(3)
    power_loss()
    start([])
    expect read_file("journal.csv") == saved + year(3)
  })
}

test "the events file isn't taken for the journal, even if it has the same bytes" {
  with_journal(no_events, events: no_events, () => {
    remove_file("journal.csv")
    file_details.make_hard_link("events.csv", "journal.csv")
    expect record(payment(2)) == not_saved(2)
    expect read_file("events.csv") == no_events
  })
}
