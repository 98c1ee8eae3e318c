// These tests change the events file under the real main, on a simulated network, disk and clock.
import io
import random
import server/scenarios {
  checkpoint, reload_config, remove_file, udp_connect_to, wait, write_bytes_until, write_file,
}
import ./main

with scenarios

const header = "id,customer,date,kind,edition,through,months,refunds\n"
const bad_row = "p1,0,soon,payment,pro,2027-09-30,,\n"
const allowed = "pro reason=paid expires=2027-09-30"
const unknown = "none reason=unknown_customer expires=none"

fn year(customer: Int) -> Text { "p1,{customer},2026-10-01,payment,pro,2027-09-30,,\n" }

// Returns a file with a year for each customer from 1 to `last`.
fn years(last: Int) -> Text {
  header + List.filled_by(last, index => year(index + 1)).join("")
}

fn with_server(events: Str, scenario: fn()) {
  scenarios.run(
    main.main,
    settings: ["TOKEN=0123456789abcdef", "--listen", "127.0.0.1:8090", "--events", "events.csv"],
    files: [("events.csv", events)],
    () => {
      udp_connect_to("backend", 8090)
      scenario()
    },
  )
}

// Returns the reply from its edition on.
fn check(customer: Int) -> Text {
  request = "check 0123456789abcdef {customer} 2027-01-01"
  reply = write_bytes_until("backend", request, 1s, got => got.bytes().has('\n')).bytes()
  (reply.cut_bytes(" edition=").1 else reply).trim().utf8_lossy()
}

fn rename_over(events: Str) {
  write_file("events.new", events)
  io.rename("events.new", "events.csv", durable: false)
}

fn append(text: Str) { io.open_to_write("events.csv", durable: false).add(text) }

fn refusal(reason: Str) -> Text { "reload: failed, so the last good value is kept: {reason}" }

test "an unchanged file is read again only on SIGHUP" {
  with_server(years(1), () => {
    since = checkpoint()
    wait(5s)
    expect since.log_lines().is_empty()
    reload_config([])
    wait(5s)
    expect since.log_lines() == ["reload: done"]
  })
}

test "SIGHUP reads a changed file at once" {
  with_server(years(1), () => {
    reload_config([("events.csv", years(2))])
    wait(10ms)
    expect check(2) == allowed
  })
}

test "a file that's bad, empty or missing is logged, and the last good one stays in use" {
  (events, reason): (Text?, Str) = each(
    ("x\n", `config: "events.csv": "id: is missing from the header, on line 1"`),
    ("", `"events.csv" is empty (if that's intended, put a blank line in it)`),
    (none, `config: "events.csv": no such file or folder`),
  )
  with_server(years(1), () => {
    wait(3s)
    since = checkpoint()
    if events is some(contents) {
      write_file("events.csv", contents)
    } else {
      remove_file("events.csv")
    }

    wait(3s)
    expect since.log_lines().first() == refusal(reason)
    expect (check(1), check(2)) == (allowed, unknown)

    write_file("events.csv", years(2))
    wait(3s)
    expect check(2) == allowed
  })
}

test "a refused file is tried again less and less often, down to once a minute" {
  with_server(years(1), () => {
    wait(3s)
    since = checkpoint()
    rename_over(header + bad_row)
    wait(40s)
    expect since.log_lines().size == 6
    wait(230s)
    later = checkpoint()
    wait(2m)
    expect later.log_lines().size == 2
  })
}

test "a file that has lost over half its size is used, with a warning" {
  with_server(years(8), () => {
    wait(3s)
    since = checkpoint()
    for last in [4, 0] {
      rename_over(years(last))
      wait(3s)
    }

    warning = "reload: WARNING: events.csv had 217 bytes and now has 53. Was it truncated?"
    expect since.log_lines() == ["reload: done", "reload: done", warning]
    expect check(1) == unknown
  })
}

test "a file that keeps changing is logged once" {
  with_server(years(1), () => {
    wait(3s)
    since = checkpoint()
    for customer in 2..=40 {
      append(year(customer))
      wait(300ms)
    }

    wait(3s)
    reason = "a file keeps changing, so it won't be read until it stays the same between two checks"
    expect since.log_lines() == [refusal("{reason}, or a SIGHUP arrives"), "reload: done"]
  })
}

type Clearing = move_aside | remove | overwrite | rename_over

// Leaves an empty file at the path, as a shell does before it runs an exporter.
fn clear(how: Clearing) {
  match how {
    :move_aside => io.rename("events.csv", "events.bak", durable: false)
    :remove => remove_file("events.csv")
    :overwrite => {}
    :rename_over => rename_over("")
  }

  write_file("events.csv", "")
}

test "an export changes no verdict until it's finished" {
  rows = header
    + year(2)
    + List.filled_by(28, index => year(100 + index)).join("")
    + year(1)
    + "r1,2,2026-10-02,refund,,,,p1\n"
  with_server(rows, () => {
    wait(each(0s, 2.5s))
    clear(each(Clearing.all))
    for row in (rows + year(3)).lines() {
      append("{row}\n")
      wait(100ms)
      expect (check(1), check(2)) == (allowed, "none reason=refunded expires=none")
    }

    expect check(3) == unknown
    wait(2s)
    expect (check(1), check(3)) == (allowed, allowed)
  })
}

// Lets time pass, and expects the same reply all along.
fn expect_throughout(time: Duration, customer: Int, reply: Str) {
  end = Clock.monotonic() + time
  while Clock.monotonic() < end {
    expect check(customer) == reply
    wait(min(end - Clock.monotonic(), 50ms))
  }
}

// Customer 0's row comes last, so they're allowed only by a whole file.
test "however exports begin, pause or are given up, only a finished one counts" (seed: u64) {
  var rng = random.new(seed)
  with_server(header + year(0), () => {
    for export in 1..=4 {
      rows = (years(export) + year(0)).lines().map(row => "{row}\n")
      written = if rng.below(2) == 0 { rows.size } else { rng.below(rows.size) }
      expect_throughout(10ms * rng.below(5), 0, allowed)
      clear(Clearing.all[rng.below(Clearing.all.size)])
      for row in rows[..written] {
        expect_throughout(100ms + 10ms * rng.below(85), 0, allowed)
        append(row)
      }

      expect check(export) == unknown
      if written == rows.size {
        expect_throughout(2.5s, 0, allowed)
        expect check(export) == allowed
      } else {
        expect_throughout(10ms * rng.below(90), 0, allowed)
      }
    }
  })
}

// Returns the last customer who's allowed, given that those up to `known` have been.
fn last_allowed(known: Int) -> Int {
  if known > 0 { expect check(known) == allowed }
  var last = known
  while check(last + 1) == allowed { last += 1 }
  last
}

test "a file that's renamed over several times a second is taken up all along" {
  per_second = each(2, 4, 10)
  with_server(header, () => {
    var in_use = 0
    for customer in 1..=8 * per_second {
      rename_over(years(customer))
      wait(1s / per_second)
      in_use = last_allowed(in_use)
      expect in_use > customer - 4 * per_second
    }

    wait(3s)
    expect last_allowed(in_use) == 8 * per_second
  })
}

// Each version has one more customer than the last, so the replies show which is in use.
test "however versions are renamed in, each good one or a later one is soon in use" (seed: u64) {
  var rng = random.new(seed)
  usual_gap = [60ms, 250ms, 500ms, 1s, 1.2s][rng.below(5)]
  bad_percent = [0, 50, 90][rng.below(3)]
  with_server(header, () => {
    var good: List<(Int, MonotonicTime)> = [(0, Clock.monotonic())], in_use = 0
    for version in 1..=30 {
      is_good = rng.below(100) >= bad_percent
      rename_over(years(version) + if is_good { "" } else { bad_row })
      if is_good { good.push((version, Clock.monotonic())) }
      if rng.below(10) == 0 { reload_config([]) }
      wait(if rng.below(8) == 0 { 60ms + 10ms * rng.below(300) } else { usual_gap })

      in_use = last_allowed(in_use)
      expect good.any(((number, _)) => number == in_use)
      expect good.all(
        ((number, renamed_at)) => number <= in_use or Clock.monotonic() - renamed_at < 4s
      )
    }

    wait(4s)
    expect last_allowed(in_use) == good.last()?.0
  })
}

test "a half-written file doesn't count if a whole one is renamed over it within a second" {
  with_server(years(1), () => {
    clear(each(Clearing.all))
    append(header)
    wait(each(100ms, 900ms))
    rename_over(years(2))
    expect_throughout(3s, 1, allowed)
    expect check(2) == allowed
  })
}

test "a file that's still being written doesn't count after it has been replaced" {
  with_server(years(1), () => {
    rename_over(header)
    exporter = io.open_to_write("events.csv", durable: false)
    wait(200ms)
    rename_over(header + bad_row)
    for customer in 2..8 {
      expect_throughout(600ms, 1, allowed)
      exporter.add(year(customer))
    }
  })
}

test "frequent renames cause one reload a second, and no warning" {
  with_server(header, () => {
    (since, end) = (checkpoint(), Clock.monotonic() + 5.9s)
    while Clock.monotonic() < end {
      rename_over(years(1))
      wait(20ms)
    }

    expect since.log_lines() == List.filled(5, "reload: done")
  })
}
