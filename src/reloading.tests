// These tests change the events file under the real main.
import file_details
import io
import random
import tasks
import server/scenarios { checkpoint, reload_config, remove_file, udp_connect_to, wait, write_file }
import ./samples { no_events, year, years }
import ./scene {
  allowed, check, refused_start, rename_over, restart, send, token, unknown, with_server,
}

with scenarios

const bad_row = "p1,0,soon,payment,pro,2027-09-30,,\n"
const refund = "r1,1,2027-01-06,refund,,,,p1\n"
const refunded = "none reason=refunded expires=none"

fn years_up_to(last: Int) -> Text { years(List.filled_by(last, index => index + 1)) }

fn append(text: Str) { io.open_to_write("events.csv", durable: false).add(text) }

// Writes the file and sends SIGHUP, and gives the server a moment to read it.
fn reload_now(events: Str) {
  reload_config([("events.csv", events)])
  wait(10ms)
}

fn refusal(reason: Str) -> Text { "reload: failed, so the last good value is kept: {reason}" }

test "an unchanged file is read again only on SIGHUP" {
  with_server(years([1]), () => {
    since = checkpoint()
    wait(5s)
    expect since.log_lines().is_empty()
    reload_config([])
    wait(5s)
    expect since.log_lines() == ["reload: done"]
  })
}

test "SIGHUP reads a changed file at once" {
  with_server(years([1]), () => {
    reload_now(years([1, 2]))
    expect check(2) == allowed
  })
}

test "an event that arrives late is taken up without a restart" {
  with_server(years([1]), () => {
    wait(5s)
    write_file("events.csv", years([1]) + refund)
    wait(3s)
    expect check(1) == refunded
  })
}

test "checks that race with a reload see the old file or the new one" {
  request = "check {token} 1 2027-01-01"
  with_server(years([1]), () => {
    for i in 0..3 { udp_connect_to("backend-{i}", 8090) }
    before = send(request)
    (_, replies) = simulate(
      only: [],
      () => tasks.all(
        () => reload_config([("events.csv", years([1]) + refund)]),
        () => tasks.map_index(3, i => send(request, "backend-{i}")),
      ),
    )
    after = send(request)
    expect after.contains(" reason=refunded ")
    expect replies.all(reply => reply == before or reply == after)
  })
}

test "a bad edit is logged, and the last good file stays in use until it's mended" {
  with_server(years([1, 2]), () => {
    since = checkpoint()
    reload_config([("events.csv", years([1, 2]) + refund + bad_row)])
    wait(3s)
    expect since.was_logged("line 5")
    expect check(1) == allowed

    write_file("events.csv", years([1, 2]) + refund)
    wait(3s)
    expect check(1) == refunded
  })
}

test "a refund that's cut off is logged, and doesn't undo another payment" {
  with_server(years([1, 2]), () => {
    since = checkpoint()
    reload_config([("events.csv", years([1, 2]) + "r12,1,2027-01-06,refund,,,,p1")])
    wait(3s)
    expect check(1) == allowed
    expect since.was_logged("line 4 (if it's whole, end it with a line break)")
  })
}

test "a partial refund that's cut off before its `through` isn't taken for a whole one" {
  through_last = "id,customer,date,kind,edition,months,refunds,through\n"
    + "p1,1,2026-10-01,payment,pro,,,2027-09-30\n"
  cut_off = "{through_last}r1,1,2027-01-06,refund,,,p1,"
  with_server(no_events, () => {
    reload_now("{through_last}c1,1,2027-01-06,cancel,,,,")
    expect check(1) == allowed

    since = checkpoint()
    reload_now(cut_off)
    expect check(1) == allowed
    expect since.was_logged("line 3 (if it's whole, end it with a line break)")
    expect refused_start().contains("line 3")

    reload_now("{cut_off}2027-01-31\n")
    expect check(1) == "pro reason=paid expires=2027-01-31"
    reload_now("{cut_off}\n")
    expect check(1) == refunded
  })
}

test "a file that's bad, empty or missing is logged, and the last good one stays in use" {
  (events, reason): (Text?, Str) = each(
    ("x\n", `config: "events.csv": "id: is missing from the header, on line 1"`),
    ("", `"events.csv" is empty (if that's intended, put a blank line in it)`),
    (none, `config: "events.csv": no such file or folder`),
  )
  with_server(years([1]), () => {
    wait(3s)
    since = checkpoint()
    if events is some(contents) {
      write_file("events.csv", contents)
    } else {
      remove_file("events.csv")
    }

    wait(3s)
    expect since.log_lines().first() == refusal(reason)
    expect (check(1), check(2)) == (allowed, unknown)

    write_file("events.csv", years([1, 2]))
    wait(3s)
    expect check(2) == allowed
  })
}

test "a file that isn't UTF-8 is refused, by a reload and by a start" {
  with_server(years([1]), () => {
    since = checkpoint()
    rename_over(concat([years([2]), [0xff], "\n"]))
    wait(2s)
    expect since.log_lines().first() == refusal(`config: "events.csv": it isn't UTF-8 text`)
    expect (check(1), check(2)) == (allowed, unknown)
    expect refused_start().contains("it isn't UTF-8 text")
  })
}

test "a file with no events needs its header, and a blank line isn't enough" {
  with_server(years([1]), () => {
    since = checkpoint()
    rename_over("\n")
    wait(2s)
    expect since.was_logged("id: is missing from the header, on line 1")
    expect check(1) == allowed

    rename_over(no_events)
    wait(2s)
    expect check(1) == unknown
  })
}

test "a pipe is logged once and isn't read, and a file that replaces it is" {
  with_server(years([1]), () => {
    since = checkpoint()
    remove_file("events.csv")
    file_details.make_pipe("events.csv", 0o600)
    wait(5s)
    expect check(1) == allowed
    expect since.log_lines() == [refusal(`"events.csv" is a pipe, which can only be read once`)]

    rename_over(years([1, 2]))
    wait(2s)
    expect check(2) == allowed
  })
}

fn rename_link_over(target: Path, events: Str) {
  write_file(target.display(), events)
  file_details.make_symlink(target, at: "link")
  io.rename("link", "events.csv", durable: false)
}

test "a link to another file is taken up" {
  with_server(no_events, () => {
    rename_link_over("first.csv", years([1]))
    restart()
    expect check(1) == allowed

    rename_link_over("second.csv", years([2]))
    wait(2s)
    expect (check(1), check(2)) == (unknown, allowed)
  })
}

test "a change in place that keeps the size and the modification time waits for SIGHUP" {
  with_server(years([1]), () => {
    before = io.stat("events.csv") else panic("the file is there")
    write_file("events.csv", years([2]))
    file_details.set_times("events.csv", before.modified, before.modified)
    wait(5s)
    expect (check(1), check(2)) == (allowed, unknown)

    reload_config([])
    wait(10ms)
    expect (check(1), check(2)) == (unknown, allowed)
  })
}

test "a refused file is tried again less and less often, down to once a minute" {
  with_server(years([1]), () => {
    wait(3s)
    since = checkpoint()
    rename_over(no_events + bad_row)
    wait(40s)
    expect since.log_lines().size == 6
    wait(230s)
    later = checkpoint()
    wait(2m)
    expect later.log_lines().size == 2
  })
}

test "a file that has lost over half its size is used, with a warning" {
  with_server(years_up_to(8), () => {
    wait(3s)
    since = checkpoint()
    for last in [4, 0] {
      rename_over(years_up_to(last))
      wait(3s)
    }

    warning = "reload: WARNING: events.csv had 217 bytes and now has 53. Was it truncated?"
    expect since.log_lines() == ["reload: done", "reload: done", warning]
    expect check(1) == unknown
  })
}

test "a file that keeps changing is logged once" {
  with_server(years([1]), () => {
    wait(3s)
    since = checkpoint()
    for customer in 2..=40 {
      append(year(customer))
      wait(300ms)
    }

    wait(3s)
    reason = "a file keeps changing, so it won't be read until it stays the same between two checks"
    expect since.log_lines() == [refusal("{reason}, or a SIGHUP arrives"), "reload: done"]
  })
}

type Clearing = move_aside | remove | overwrite | rename_over

// Leaves an empty file at the path, as a shell does before it runs an exporter.
fn clear(how: Clearing) {
  match how {
    :move_aside => io.rename("events.csv", "events.bak", durable: false)
    :remove => remove_file("events.csv")
    :overwrite => {}
    :rename_over => rename_over("")
  }

  write_file("events.csv", "")
}

test "an export changes no verdict until it's finished" {
  rows = no_events
    + year(2)
    + List.filled_by(28, index => year(100 + index)).join("")
    + year(1)
    + "r1,2,2026-10-02,refund,,,,p1\n"
  with_server(rows, () => {
    wait(each(0s, 2.5s))
    clear(each(Clearing.all))
    for row in (rows + year(3)).lines() {
      append("{row}\n")
      wait(100ms)
      expect (check(1), check(2)) == (allowed, refunded)
    }

    expect check(3) == unknown
    wait(2s)
    expect (check(1), check(3)) == (allowed, allowed)
  })
}

// Lets time pass, and expects the same reply all along.
fn expect_throughout(time: Duration, customer: Int, reply: Str) {
  end = Clock.monotonic() + time
  while Clock.monotonic() < end {
    expect check(customer) == reply
    wait(min(end - Clock.monotonic(), 50ms))
  }
}

// Customer 0's row comes last, so they're allowed only by a whole file.
test "however exports begin, pause or are given up, only a finished one counts" (seed: u64) {
  var rng = random.new(seed)
  with_server(years([0]), () => {
    for export in 1..=4 {
      rows = (years_up_to(export) + year(0)).lines().map(row => "{row}\n")
      written = if rng.below(2) == 0 { rows.size } else { rng.below(rows.size) }
      expect_throughout(10ms * rng.below(5), 0, allowed)
      clear(Clearing.all[rng.below(Clearing.all.size)])
      for row in rows[..written] {
        expect_throughout(100ms + 10ms * rng.below(85), 0, allowed)
        append(row)
      }

      expect check(export) == unknown
      if written == rows.size {
        expect_throughout(2.5s, 0, allowed)
        expect check(export) == allowed
      } else {
        expect_throughout(10ms * rng.below(90), 0, allowed)
      }
    }
  })
}

// Returns the last customer who's allowed, given that those up to `known` have been.
fn last_allowed(known: Int) -> Int {
  if known > 0 { expect check(known) == allowed }
  var last = known
  while check(last + 1) == allowed { last += 1 }
  last
}

test "a file that's renamed over several times a second is taken up all along" {
  per_second = each(2, 4, 10)
  with_server(no_events, () => {
    var in_use = 0
    for customer in 1..=8 * per_second {
      rename_over(years_up_to(customer))
      wait(1s / per_second)
      in_use = last_allowed(in_use)
      expect in_use > customer - 4 * per_second
    }

    wait(3s)
    expect last_allowed(in_use) == 8 * per_second
  })
}

// Each version has one more customer than the last, so the replies show which is in use.
test "however versions are renamed in, each good one or a later one is soon in use" (seed: u64) {
  var rng = random.new(seed)
  usual_gap = [60ms, 250ms, 500ms, 1s, 1.2s][rng.below(5)]
  bad_percent = [0, 50, 90][rng.below(3)]
  with_server(no_events, () => {
    var good: List<(Int, MonotonicTime)> = [(0, Clock.monotonic())], in_use = 0
    for version in 1..=30 {
      is_good = rng.below(100) >= bad_percent
      rename_over(years_up_to(version) + if is_good { "" } else { bad_row })
      if is_good { good.push((version, Clock.monotonic())) }
      if rng.below(10) == 0 { reload_config([]) }
      wait(if rng.below(8) == 0 { 60ms + 10ms * rng.below(300) } else { usual_gap })

      in_use = last_allowed(in_use)
      expect good.any(((number, _)) => number == in_use)
      expect good.all(
        ((number, renamed_at)) => number <= in_use or Clock.monotonic() - renamed_at < 4s
      )
    }

    wait(4s)
    expect last_allowed(in_use) == good.last()?.0
  })
}

test "a half-written file doesn't count if a whole one is renamed over it within a second" {
  with_server(years([1]), () => {
    clear(each(Clearing.all))
    append(no_events)
    wait(each(100ms, 900ms))
    rename_over(years([1, 2]))
    expect_throughout(3s, 1, allowed)
    expect check(2) == allowed
  })
}

test "a file that's still being written doesn't count after it has been replaced" {
  with_server(years([1]), () => {
    rename_over(no_events)
    exporter = io.open_to_write("events.csv", durable: false)
    wait(200ms)
    rename_over(no_events + bad_row)
    for customer in 2..8 {
      expect_throughout(600ms, 1, allowed)
      exporter.add(year(customer))
    }
  })
}

test "frequent renames cause one reload a second, and no warning" {
  with_server(no_events, () => {
    (since, end) = (checkpoint(), Clock.monotonic() + 5.9s)
    while Clock.monotonic() < end {
      rename_over(years([1]))
      wait(20ms)
    }

    expect since.log_lines() == List.filled(5, "reload: done")
  })
}
