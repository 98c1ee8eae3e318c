// The checks that the real main answers, and how it starts and stops.
import server/scenarios {
  checkpoint, move_clock, reload_config, send_sigterm, udp_connect_to, wait,
}
import ./samples { no_events }
import ./scene { refused_start, send, token, with_files, with_server }

with scenarios

const events = no_events
  + "p1,1,2027-01-01,payment,pro,2027-01-31,,\n"
  + "p2,2,2027-01-01,payment,basic,2027-12-31,,\n"

const refund = "r1,1,2027-01-20,refund,,,,p1\n"

fn ask(question: Str, client: Str = "backend") -> Text { send("check {token} {question}", client) }

test "a customer is let in through the last paid day, and not after it" {
  with_server(events, today: "2027-01-31", () => {
    expect ask("1 2026-12-01\n")
      == "allow customer=1 release=2026-12-01 edition=pro reason=paid expires=2027-01-31\n"
    move_clock(12h)
    expect ask("1 2026-12-01")
      == "deny customer=1 release=2026-12-01 edition=none reason=expired expires=none\n"
  })
}

test "a paid year outlasts the subscription, for older releases only" {
  with_server(events, () => {
    move_clock(24h * 400)
    expect ask("2 2027-12-31")
      == "allow customer=2 release=2027-12-31 edition=basic reason=paid_year expires=never\n"
    expect ask("2 2028-01-01")
      == "deny customer=2 release=2028-01-01 edition=none reason=release_too_new expires=none\n"
  })
}

test "a stranger is denied" {
  with_server(events, () => {
    expect ask("3 2026-12-01")
      == "deny customer=3 release=2026-12-01 edition=none reason=unknown_customer expires=none\n"
  })
}

test "a bad check is told what's wrong, and nothing about the customer" {
  with_server(events, () => {
    expect send("check guess 1 2026-12-01") == "error bad_token\n"
    expect send("check 1 2026-12-01") == "error bad_request\n"
    expect ask("1 2026-12-01 more") == "error bad_request\n"
    expect ask("-1 2026-12-01") == "error bad_customer\n"
    expect ask("18446744073709551616 2026-12-01") == "error bad_customer\n"
    expect ask("1 2026-02-30") == "error bad_release\n"
  })
}

test "a caller with nearly the token gets the same replies whoever is in the file" {
  guess = each("0123456789abcde", "0123456789abcdef0", "0123456789ABCDEF", "1123456789abcdef")
  with_server(events, () => {
    for file in [events, events + refund, no_events] {
      reload_config([("events.csv", file)])
      wait(3s)
      for customer in ["1", "2", "3", "ann"] {
        // A backend's own check mustn't leave anything behind for the next caller.
        expect not ask("{customer} 2026-12-01").contains("bad_token")
        expect send("check {guess} {customer} 2026-12-01") == "error bad_token\n"
        expect send("check {guess} {customer} soon") == "error bad_token\n"
        expect send("check {guess} {customer}") == "error bad_request\n"
      }
    }
  })
}

test "a datagram that isn't a check gets no reply" {
  with_server(events, () => {
    expect send("error bad_request\n") == ""
    expect send([0, 255, 1]) == ""
    expect send("record") == ""
    expect send("record {token} id=c customer=1 date=2027-01-06 kind=cancel") == ""
    expect ask("1 2026-12-01{" ".repeat(protocol.max_request_size)}") == ""
    expect ask("1 2026-12-01").starts_with("allow ")
  })
}

test "a datagram may have 1,024 bytes, and no more" {
  with_server(events, () => {
    request = "check {token} 1 2026-12-01"
    expect send(request.pad_end(1024)).starts_with("allow ")
    expect send(request.pad_end(1025)) == ""
  })
}

test "backends that ask at once each get their own answer" {
  with_server(events, () => {
    for i in 0..3 { udp_connect_to("backend-{i}", 8090) }
    replies =
      simulate(only: [], () => tasks.map_index(3, i => ask("{i} 2026-12-01", "backend-{i}")))
    for i, edition in ["none", "pro", "basic"] {
      expect replies[i].contains("customer={i} release=2026-12-01 edition={edition} ")
    }
  })
}

test "the server stops cleanly" {
  with_server(events, () => {
    since = checkpoint()
    send_sigterm()
    expect since.exit_codes() == [0]
  })
}

test "the server won't start without a token and a good events file" {
  files: [(Str, [u8]); 2] = [
    ("good.csv", events),
    ("bad.csv", "{events}p3,3,2027-01-01,payment,pro,,,\n"),
  ]
  with_files(files, () => {
    _ = refused_start("--events good.csv")
    for bad in ["short", "x".repeat(15), "'0123456789 abcdef'", "x".repeat(257)] {
      _ = refused_start("TOKEN={bad} --events good.csv")
    }

    _ = refused_start("TOKEN={token} --events missing.csv")
    expect refused_start("TOKEN={token} --events bad.csv").contains("line 4")
  })
}

test "the server won't start on a file that's cut off, or that hides rows in a cell" {
  (rows, logged) = each(
    ("r12,1,2027-01-20,refund,,,,p1", "cut off, on line 4"),
    ("\"c,1,2027-01-20,cancel,,,,\nc\",2,2027-01-20,cancel,,,,\n", "inside it, on line 4"),
  )
  with_files([("events.csv", events + rows)], () => { expect refused_start().contains(logged) })
}

test "the server won't start on a `through` that isn't a date, or is a cancellation's" {
  row = each("r1,2,2027-01-06,refund,,soon,,p1", "c1,2,2027-01-06,cancel,,2027-01-31,,")
  file = "{events.lines()[..2].join("\n")}\n{row}\n"
  with_files([("events.csv", file)], () => { expect refused_start().contains("line 3") })
}

test "the token that the server was started with is the one that it accepts" {
  own_token = "x".repeat(each(16, 256))
  with_server(events, check_token: own_token, () => {
    expect send("check {own_token} 3 2026-12-01").starts_with("deny customer=3 ")
    expect ask("3 2026-12-01") == "error bad_token\n"
  })
}
