// These tests run the real main on a simulated network, disk and clock.
import server/scenarios {
  checkpoint, move_clock, run_command, send_sigterm, udp_connect_to, write_bytes, write_file,
  reload_config, wait,
}

with scenarios

const events = """
  id,customer,date,kind,edition,through,months,refunds
  p1,1,2027-01-01,payment,pro,2027-01-31,,
  p2,2,2027-01-01,payment,basic,2027-12-31,,

  """

// Starts the server, at noon on January 31, 2027.
fn with_server(scenario: fn()) {
  scenarios.run(
    main,
    settings: ["TOKEN=0123456789abcdef", "--listen", "127.0.0.1:8090", "--events", "events.csv"],
    files: [("events.csv", events)],
    () => {
      noon = time.parse("2027-01-31T12:00:00Z") else panic("that's a time")
      move_clock(noon - Moment.from_ms(checkpoint().at))
      udp_connect_to("backend", 8090)
      scenario()
    },
  )
}

fn send(request: [u8], client: Str = "backend") -> Text {
  write_bytes(client, request, 1s).bytes().utf8_lossy()
}

fn ask(question: Str, client: Str = "backend") -> Text {
  send("check 0123456789abcdef {question}", client)
}

test "a customer is let in through the last paid day, and not after it" {
  with_server(() => {
    expect ask("1 2026-12-01\n")
      == "allow customer=1 release=2026-12-01 edition=pro reason=paid expires=2027-01-31\n"
    move_clock(12h)
    expect ask("1 2026-12-01")
      == "deny customer=1 release=2026-12-01 edition=none reason=expired expires=none\n"
  })
}

test "a paid year outlasts the subscription, for older releases only" {
  with_server(() => {
    move_clock(24h * 400)
    expect ask("2 2027-12-31")
      == "allow customer=2 release=2027-12-31 edition=basic reason=paid_year expires=never\n"
    expect ask("2 2028-01-01")
      == "deny customer=2 release=2028-01-01 edition=none reason=release_too_new expires=none\n"
  })
}

test "a stranger is denied" {
  with_server(() => {
    expect ask("3 2026-12-01")
      == "deny customer=3 release=2026-12-01 edition=none reason=unknown_customer expires=none\n"
  })
}

test "a bad check is told what's wrong, and nothing about the customer" {
  with_server(() => {
    expect send("check guess 1 2026-12-01") == "error bad_token\n"
    expect send("check 1 2026-12-01") == "error bad_request\n"
    expect ask("1 2026-12-01 more") == "error bad_request\n"
    expect ask("-1 2026-12-01") == "error bad_customer\n"
    expect ask("18446744073709551616 2026-12-01") == "error bad_customer\n"
    expect ask("1 2026-02-30") == "error bad_release\n"
  })
}

test "a caller with nearly the token gets the same replies whoever is in the file" {
  guess = each("0123456789abcde", "0123456789abcdef0", "0123456789ABCDEF", "1123456789abcdef")
  with_server(() => {
    for file in [events, events + refund, "{events.lines()[0]}\n"] {
      reload_config([("events.csv", file)])
      wait(3s)
      for customer in ["1", "2", "3", "ann"] {
        // A backend's own check mustn't leave anything behind for the next caller.
        expect not ask("{customer} 2026-12-01").contains("bad_token")
        expect send("check {guess} {customer} 2026-12-01") == "error bad_token\n"
        expect send("check {guess} {customer} soon") == "error bad_token\n"
        expect send("check {guess} {customer}") == "error bad_request\n"
      }
    }
  })
}

test "a datagram that isn't a check gets no reply" {
  with_server(() => {
    expect send("error bad_request\n") == ""
    expect send([0, 255, 1]) == ""
    expect send("record") == ""
    expect send("record 0123456789abcdef id=c customer=1 date=2027-01-06 kind=cancel") == ""
    expect ask("1 2026-12-01{" ".repeat(protocol.max_request_size)}") == ""
    expect ask("1 2026-12-01").starts_with("allow ")
  })
}

test "a datagram may have 1,024 bytes, and no more" {
  with_server(() => {
    request = "check 0123456789abcdef 1 2026-12-01"
    expect send(request.pad_end(1024)).starts_with("allow ")
    expect send(request.pad_end(1025)) == ""
  })
}

test "backends that ask at once each get their own answer" {
  with_server(() => {
    for i in 0..3 { udp_connect_to("backend-{i}", 8090) }
    replies =
      simulate(only: [], () => tasks.map_index(3, i => ask("{i} 2026-12-01", "backend-{i}")))
    for i, edition in ["none", "pro", "basic"] {
      expect replies[i].contains("customer={i} release=2026-12-01 edition={edition} ")
    }
  })
}

const refund = "r1,1,2027-01-20,refund,,,,p1\n"

test "an event that arrives late is taken up without a restart" {
  with_server(() => {
    wait(5s)
    write_file("events.csv", events + refund)
    wait(3s)
    expect ask("1 2026-12-01").contains(" reason=refunded ")
  })
}

test "a bad edit is logged, and the last good file stays in use until it's mended" {
  with_server(() => {
    since = checkpoint()
    reload_config([("events.csv", "{events}{refund}p3,3,soon,payment,,,,\n")])
    wait(3s)
    expect since.was_logged("line 5")
    expect ask("1 2026-12-01").contains(" reason=paid ")

    write_file("events.csv", events + refund)
    wait(3s)
    expect ask("1 2026-12-01").contains(" reason=refunded ")
  })
}

test "a refund that's cut off is logged, and doesn't undo another payment" {
  with_server(() => {
    since = checkpoint()
    reload_config([("events.csv", "{events}r12,1,2027-01-20,refund,,,,p1")])
    wait(3s)
    expect ask("1 2026-12-01").contains(" reason=paid ")
    expect since.was_logged("line 4 (if it's whole, end it with a line break)")
  })
}

const through_last = """
  id,customer,date,kind,edition,months,refunds,through
  p1,1,2026-10-01,payment,pro,,,2027-09-30

  """

test "a partial refund that's cut off before its `through` isn't taken for a whole one" {
  cut_off = "{through_last}r1,1,2027-01-06,refund,,,p1,"
  with_server(() => {
    reload_config([("events.csv", "{through_last}c1,1,2027-01-06,cancel,,,,")])
    expect ask("1 2027-01-01").ends_with("=pro reason=paid expires=2027-09-30\n")

    since = checkpoint()
    reload_config([("events.csv", cut_off)])
    expect ask("1 2027-01-01").ends_with("=pro reason=paid expires=2027-09-30\n")
    expect since.was_logged("line 3 (if it's whole, end it with a line break)")
    ran = run_command("TOKEN=0123456789abcdef --listen 127.0.0.1:8091 --events events.csv")
    expect ran.exit_code == 2 and ran.stderr.contains("line 3")

    reload_config([("events.csv", "{cut_off}2027-01-31\n")])
    expect ask("1 2027-01-01").ends_with("=pro reason=paid expires=2027-01-31\n")
    reload_config([("events.csv", "{cut_off}\n")])
    expect ask("1 2027-01-01").contains(" reason=refunded ")
  })
}

test "checks that race with a reload see the old file or the new one" {
  with_server(() => {
    for i in 0..3 { udp_connect_to("backend-{i}", 8090) }
    before = ask("1 2026-12-01")
    (_, replies) = simulate(
      only: [],
      () => tasks.all(
        () => reload_config([("events.csv", events + refund)]),
        () => tasks.map_index(3, i => ask("1 2026-12-01", "backend-{i}")),
      ),
    )
    after = ask("1 2026-12-01")
    expect after.contains(" reason=refunded ")
    expect replies.all(reply => reply == before or reply == after)
  })
}

test "the server stops cleanly" {
  with_server(() => {
    since = checkpoint()
    send_sigterm()
    expect since.exit_codes() == [0]
  })
}

test "the server won't start without a token and a good events file" {
  files: [(Str, [u8]); 2] = [
    ("good.csv", events),
    ("bad.csv", "{events}p3,3,2027-01-01,payment,pro,,,\n"),
  ]
  scenarios.run(main, autostart: false, files: files, () => {
    options = "--listen 127.0.0.1:8090 --events"
    expect run_command("{options} good.csv").exit_code == 2
    for token in ["short", "x".repeat(15), "'0123456789 abcdef'", "x".repeat(257)] {
      expect run_command("TOKEN={token} {options} good.csv").exit_code == 2
    }

    expect run_command("TOKEN=0123456789abcdef {options} missing.csv").exit_code == 2
    bad = run_command("TOKEN=0123456789abcdef {options} bad.csv")
    expect bad.exit_code == 2
    expect bad.stderr.contains("line 4")
  })
}

test "the server won't start on a file that's cut off, or that hides rows in a cell" {
  (rows, logged) = each(
    ("r12,1,2027-01-20,refund,,,,p1", "cut off, on line 4"),
    ("\"c,1,2027-01-20,cancel,,,,\nc\",2,2027-01-20,cancel,,,,\n", "inside it, on line 4"),
  )
  scenarios.run(main, autostart: false, files: [("events.csv", events + rows)], () => {
    ran = run_command("TOKEN=0123456789abcdef --listen 127.0.0.1:8090 --events events.csv")
    expect ran.exit_code == 2
    expect ran.stderr.contains(logged)
  })
}

test "the server won't start on a `through` that isn't a date, or is a cancellation's" {
  row = each("r1,2,2027-01-06,refund,,soon,,p1", "c1,2,2027-01-06,cancel,,2027-01-31,,")
  file = "{events.lines()[..2].join("\n")}\n{row}\n"
  scenarios.run(main, autostart: false, files: [("events.csv", file)], () => {
    ran = run_command("TOKEN=0123456789abcdef --listen 127.0.0.1:8090 --events events.csv")
    expect ran.exit_code == 2
    expect ran.stderr.contains("line 3")
  })
}

test "the token that the server was started with is the one that it accepts" {
  token = "x".repeat(each(16, 256))
  scenarios.run(
    main,
    settings: ["TOKEN={token}", "--listen", "127.0.0.1:8090", "--events", "events.csv"],
    files: [("events.csv", events)],
    () => {
      udp_connect_to("backend", 8090)
      expect send("check {token} 3 2026-12-01").starts_with("deny customer=3 ")
      expect ask("3 2026-12-01") == "error bad_token\n"
    },
  )
}
