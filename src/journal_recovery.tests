// These tests start the real main on good and bad journals, and fail its disk and its power.
import tasks
import server/scenarios {
  kill, power_loss, read_file, remove_file, set_disk_fault, start, udp_connect_to, write_file,
}
import ./samples { basic_for_1, header, no_events, year, years }
import ./scene {
  allowed, allowed_basic, check, conflict, not_saved, payment, record, recorded, recording,
  refused_start, restart, send, token, unknown, with_files, with_journal,
}

with scenarios

test "a journal that's missing, empty or cut off in its header is created" {
  with_journal(each(none, "", "id,cust", header), () => {
    expect read_file("journal.csv") == no_events
    expect check(1) == allowed_basic
  })
}

test "a last line with no line break is logged and removed, even if it looks whole" {
  with_journal(years([9]).trim(), () => {
    expect scenarios.Checkpoint {}.was_logged(year(9).trim())
    expect check(9) == unknown
    expect read_file("journal.csv") == no_events

    expect record(payment(9)) == recorded(9)
    expect read_file("journal.csv") == years([9])
    restart()
    expect check(9) == allowed
  })
}

test "the server won't start on a journal that's damaged or in conflict, and keeps every byte" {
  (journal, logged) = each(
    (years([9]).replace("payment", "paymnt"), "on line 2"),
    ("note,{no_events}", "on line 1"),
    ("{no_events}\np1,1,2027-01-01,cancel,,,,\n", "(line 3 of the journal), on line 2"),
  )
  contents = journal + each("", "unfinished")
  with_files([("events.csv", basic_for_1), ("journal.csv", contents)], () => {
    expect refused_start(recording()).contains(logged)
    expect read_file("journal.csv") == contents
  })
}

test "the server won't start on an only line that's unfinished and no header, and keeps it" {
  contents = each("hello", year(9).trim(), "{header},note")
  with_files([("events.csv", basic_for_1), ("journal.csv", contents)], () => {
    expect refused_start(recording()).contains("on line 1")
    expect read_file("journal.csv") == contents
  })
}

test "a journal needs a token of its own, and a file of its own" {
  with_files([("events.csv", basic_for_1.trim())], () => {
    expect refused_start(recording("TOKEN={token}")).contains("RECORD_TOKEN")
    for bad in [token, "x".repeat(15), "'fedcba9876 543210'", "x".repeat(257)] {
      expect refused_start(recording("TOKEN={token} RECORD_TOKEN={bad}")).contains("RECORD_TOKEN")
    }

    expect read_file("journal.csv") is none
    same_file = each("events.csv", "./events.csv")
    expect refused_start(recording(journal: same_file)).contains("is the events file")
    expect read_file("events.csv") == basic_for_1.trim()
  })
}

test "a second server can't use a running one's journal" {
  with_journal(() => {
    expect refused_start(recording()).contains(`"journal.csv": another server is using it`)
    expect check(1) == allowed_basic
  })
}

test "an event that can't be saved doesn't count, and can be sent again" {
  with_journal(years([9]), () => {
    set_disk_fault(each(:full, :error, :error_after(1)))
    for _ in 0..2 { expect record(payment(2)) == not_saved(2) }

    expect (check(1), check(2)) == (allowed_basic, unknown)
    expect record(payment(1)) == conflict(1)
    expect record(payment(9)) == recorded(9)

    set_disk_fault(:ok)
    expect refused_start(recording()).contains("another server")
    if each(false, true) { restart() }
    expect check(2) == unknown
    expect record(payment(2)) == recorded(2)
    power_loss()
    start([])
    expect check(2) == allowed
    expect read_file("journal.csv") == years([9, 2])
  })
}

test "whatever fails, a recorded event lasts, and the journal can be read back" {
  with_journal(() => {
    for i in 0..2 { udp_connect_to("backend-{i}", 8090) }
    var replies = simulate(() => tasks.map_index(2, i => record(payment(2 + i), "backend-{i}")))

    // If the network repeated a request, the second copy may have been saved where the first
    // wasn't.
    for i in 0..2 {
      second_reply = send("", "backend-{i}")
      if second_reply.starts_with("recorded ") { replies[i] = second_reply }
    }

    // A later row mustn't be built on bytes that never reached the disk.
    expect record(payment(4)) == recorded(4)
    power_loss()
    start([])
    expect check(4) == allowed
    for i, reply in replies {
      if reply.starts_with("recorded ") { expect check(2 + i) == allowed }
      if reply.starts_with("rejected ") { expect check(2 + i) == unknown }
    }
  })
}

test "whatever fails, an event that's sent again lasts, in one row" {
  with_journal(() => {
    udp_connect_to("first-try", 8090)  // A late reply mustn't pass for that of a later request.
    _ = simulate(() => record(payment(9), "first-try"))
    expect record(payment(9)) == recorded(9)
    power_loss()
    start([])
    expect check(9) == allowed
    expect read_file("journal.csv") == years([9])
  })
}

test "whatever fails while a journal is created or mended, the next start can use it" {
  with_journal(() => {
    kill()
    rows = each("", year(9))
    if rows.is_empty() {
      remove_file("journal.csv")
    } else {
      write_file("journal.csv", "{no_events}{rows}p1,2")
    }

    simulate(() => start([]))
    expect record(payment(2)) == recorded(2)
    power_loss()
    expect read_file("journal.csv") == no_events + rows + year(2)
  })
}
