// These tests send records to the real main, and race them with each other and with reloads.
import tasks
import server/scenarios {
  checkpoint, kill, read_file, reload_config, udp_connect_to, wait, write_file,
}
import ./samples { basic_for_1, header, no_events, year, years }
import ./scene {
  allowed, allowed_basic, check, conflict, payment, record, record_token, recorded, recording,
  refused_start, restart, send, token, unknown, with_journal,
}

with scenarios

test "customers are judged by both files together" {
  with_journal(years([9]) + "u,1,2027-01-02,upgrade,pro,,,\n", () => {
    expect check(9) == allowed
    expect check(1) == "pro reason=upgraded expires=2027-09-30"
  })
}

test "an events file that conflicts with the journal is refused, by its line and the journal's" {
  with_journal(() => {
    expect record(payment(2)) == recorded(2)
    since = checkpoint()
    reload_config([("events.csv", years([4]) + year(2, "basic"))])
    wait(3s)
    expect since.was_logged("(line 2 of the journal), on line 3")
    expect check(4) == unknown
    expect check(1) == allowed_basic

    expect record("id=g1 customer=2 date=2027-01-06 kind=gift edition=pro months=1")
      == "recorded customer=2 id=g1\n"
    expect check(2) == "pro reason=paid expires=2027-10-31"

    kill()
    expect refused_start(recording()).contains("(line 2 of the journal), on line 3")
  })
}

test "a recorded event counts at once, has one row however often it's sent, and outlasts a kill" {
  with_journal(() => {
    expect record(payment(2)) == recorded(2)
    expect check(2) == allowed
    expect record(payment(2).words().list().reversed().join(" ")) == recorded(2)
    restart()
    expect check(2) == allowed
    expect record(payment(2)) == recorded(2)
    expect read_file("journal.csv") == years([2])
  })
}

test "a refund that comes before its payment is noted, and counts once that arrives" {
  with_journal(() => {
    id = `a,"b`
    refund = "id=r1 customer=3 date=2027-01-05 kind=refund refunds={id}"
    expect record(refund) == "recorded customer=3 id=r1 note=unmatched\n"
    expect check(3) == "none reason=not_started expires=none"
    expect record(payment(3, "basic", id)) == "recorded customer=3 id={id}\n"
    expect check(3) == "none reason=refunded expires=none"
    restart()
    expect check(3) == "none reason=refunded expires=none"
    expect record(refund) == "recorded customer=3 id=r1\n"
  })
}

test "a partial refund is recorded with its `through`, which can't be changed afterward" {
  with_journal(() => {
    whole = "id=r1 customer=2 date=2027-01-06 kind=refund refunds=p1"
    expect record("{whole} through=2027-01-31") == "recorded customer=2 id=r1 note=unmatched\n"
    expect read_file("journal.csv") == "{no_events}r1,2,2027-01-06,refund,,2027-01-31,,p1\n"
    expect record(payment(2)) == recorded(2)
    expect check(2) == "pro reason=paid expires=2027-01-31"
    restart()
    expect check(2) == "pro reason=paid expires=2027-01-31"
    expect record("{whole} through=2027-01-31") == "recorded customer=2 id=r1\n"
    expect record(whole) == "rejected customer=2 id=r1 reason=conflict\n"
    expect record("{whole} through=2027-02-30") == "rejected customer=2 id=r1 reason=bad_through\n"
  })
}

test "a second refund gives back none of the days that a mistaken one took" {
  with_journal(events: years([1]), () => {
    refund = "customer=1 kind=refund refunds=p1"
    expect record("id=r1 date=2027-01-06 {refund}") == "recorded customer=1 id=r1\n"
    expect record("id=r2 date=2027-01-07 {refund} through=2027-01-31")
      == "recorded customer=1 id=r2\n"
    expect check(1) == "none reason=refunded expires=none"
  })
}

test "a row with two bad cells is named by one column in a file, and by another in a record" {
  (row, logged) = each(
    ("p,1,2027-01-01,payment,,2026-12-31,,", "through: can't be before the date"),
    ("g,1,2027-01-01,gift,,,0,p", "refunds: must be empty for this kind of event"),
    ("r,1,2027-01-01,refund,pro,soon,,", "through: must be a date, such as 2026-01-02"),
  )
  (names, cells) = (header.split(',').list(), row.split(',').list())
  words = List.filled_by(names.size, index => "{names[index]}={cells[index]}")
  with_journal(events: years([1]), () => {
    expect record(words.join(" ")) == "rejected customer=1 id={cells[0]} reason=bad_edition\n"

    kill()
    write_file("events.csv", "{no_events}{row}\n")
    expect refused_start().contains("{logged}, on line 2")
  })
}

test "neither token does the other's job, and a refused record adds no row" {
  with_journal(() => {
    for request in ["record", "record {token} {payment(2)}", "check {record_token} 1 2027-01-01"] {
      expect send(request) == "error bad_token\n"
    }

    expect record("id=x id=x") == "error bad_request\n"
    expect record("customer=x") == "error bad_id\n"
    expect record("id=c customer=5 date=2027-01-06 kind=cancel months=1 edition=pro")
      == "rejected customer=5 id=c reason=bad_edition\n"
    expect record("id=c customer=5 date=2027-01-06 kind=payment edition=pro through=2027-01-05")
      == "rejected customer=5 id=c reason=bad_through\n"
    expect check(5) == unknown
    expect read_file("journal.csv") == no_events
  })
}

test "a record may have 1,024 bytes, and no more" {
  with_journal(() => {
    id = `"`.repeat(1024 - "record {record_token} {payment(2, id: "")}".size)
    expect record(payment(3, id: "{id}x")) == ""
    expect record(payment(2, id: id)) == "recorded customer=2 id={id}\n"
    restart()
    expect (check(2), check(3)) == (allowed, unknown)
  })
}

test "an event that the events file has can't be contradicted, and gets a row of its own" {
  with_journal(() => {
    expect record(payment(1)) == conflict(1)
    expect record(payment(1, "basic")) == recorded(1)
    expect read_file("events.csv") == basic_for_1
    reload_config([("events.csv", years([9]))])
    wait(3s)
    expect (check(1), check(9)) == (allowed_basic, allowed)
    reload_config([("events.csv", no_events)])
    wait(3s)
    expect (check(1), check(9)) == (allowed_basic, unknown)
  })
}

test "of different events sent at once under one id, one is recorded, however often it's sent" {
  with_journal(() => {
    editions = ["pro", "basic", "pro", "basic"]
    for i in 0..4 { udp_connect_to("backend-{i}", 8090) }
    replies = simulate(
      only: [],
      () => tasks.map_index(4, i => record(payment(2, editions[i]), "backend-{i}")),
    )
    winner = if check(2) == allowed { "pro" } else { "basic" }
    expect read_file("journal.csv") == no_events + year(2, winner)
    for i, reply in replies {
      expect reply == if editions[i] == winner { recorded(2) } else { conflict(2) }
    }
  })
}

test "of a record and a new events file that race and conflict, just one counts" {
  with_journal(() => {
    wait(3s)
    file = basic_for_1 + year(9)
    (_, reply) = simulate(
      only: [],
      () => tasks.all(
        () => reload_config([("events.csv", file)]),
        () => record(payment(9, "basic")),
      ),
    )
    wait(5s)
    expect (reply, check(9))
      == if read_file("journal.csv") == no_events {
        (conflict(9), allowed)
      } else {
        (recorded(9), allowed_basic)
      }
  })
}
