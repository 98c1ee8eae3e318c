// These tests change the journal under the real main.
import file_details
import io
import random
import system
import tasks
import server/scenarios {
  checkpoint, power_loss, read_file, remove_file, set_disk_fault, start, start_command,
  udp_connect_to, wait, write_file,
}
import ./samples { no_events, year, years }
import ./scene {
  allowed, check, not_saved, payment, record, recorded, recording, refused_start, rename_over,
  restart, unknown, with_journal,
}

with scenarios

test "a journal that's changed under the server is left alone, and used again once it's put back" {
  with_journal(() => {
    expect record(payment(9)) == recorded(9)
    saved = years([9])
    edited: Text = each(no_events, "{saved}c,9,2027-01-02,cancel,,,,\n")
    write_file("journal.csv", edited)
    for _ in 0..2 { expect record(payment(2)) == not_saved(2) }

    expect read_file("journal.csv") == edited
    expect check(9) == allowed

    write_file("journal.csv", saved)
    expect record(payment(2)) == recorded(2)
    expect refused_start(recording()).contains("another server")
  })
}

test "an edit that keeps the journal's length is noticed, and can be undone" {
  with_journal(years([1]), events: no_events, () => {
    expect record(payment(2)) == recorded(2)
    wait(1s)
    since = checkpoint()
    edited = years([1]).replace("2027-09-30", "2026-10-30") + year(2)
    write_file("journal.csv", edited)
    expect record(payment(3)) == not_saved(3)
    expect since.was_logged("it has changed since it was read")
    expect read_file("journal.csv") == edited
    expect (check(1), check(3)) == (allowed, unknown)
    expect refused_start(recording()).contains("another server")

    write_file("journal.csv", years([1, 2]))
    expect record(payment(3)) == recorded(3)
    restart()
    expect [1, 2, 3].all(customer => check(customer) == allowed)
  })
}

// The ways in which a file can come to be at the journal's path.
type Placing = in_place | in_place_with_old_time | renamed_over | moved_and_copied

fn place(contents: Str, how: Placing) {
  before = io.stat("journal.csv")
  if how is :moved_and_copied and before is not none { io.rename("journal.csv", "journal.bak") }
  if how is :renamed_over {
    rename_over(contents, "journal.csv")
  } else {
    write_file("journal.csv", contents)
  }

  if how is :in_place_with_old_time and before is some(stat) {
    file_details.set_times("journal.csv", stat.modified, stat.modified)
  }
}

fn random_placing(edit rng: random.Rng) -> Placing { Placing.all[rng.below(Placing.all.size)] }

// Changes, adds or removes some bytes of the journal, or removes it. Returns what's left.
fn tamper(journal: Str, edit rng: random.Rng) -> Text? {
  at = rng.below(journal.size)
  edited = match rng.below(6) {
    0 | 1 => "{journal[..at]}#{journal[at + 1..]}"
    2 => "{journal[..at]}#{journal[at..]}"
    3 => journal + year(9)[..1 + rng.below(year(9).size)]
    4 => "{journal[..at]}"
    else => {
      remove_file("journal.csv")
      return none
    }
  }

  place(edited, random_placing(edit rng))
  edited
}

test "nothing is written to a journal that has any bytes but those the server left" (seed: u64) {
  var rng = random.new(seed), journal = years([1])
  with_journal(years([1]), events: no_events, () => {
    for customer in 2..2 + rng.below(3) {
      expect record(payment(customer)) == recorded(customer)
      journal.add(year(customer))
    }

    edited = tamper(journal, edit rng)
    for _ in 0..2 {
      since = checkpoint()
      expect record(payment(9)) == not_saved(9)
      expect since.was_logged("it has changed since it was read")
      expect read_file("journal.csv") == edited
    }

    expect (check(1), check(9)) == (allowed, unknown)
  })
}

test "recording goes on once a copy of the journal is put back" {
  saved = years([1, 2])
  is_moved_away = each(false, true)
  with_journal(years([1]), events: no_events, () => {
    expect record(payment(2)) == recorded(2)
    if is_moved_away {
      io.rename("journal.csv", "away.csv")
    } else {
      write_file("journal.csv", saved + year(9))
    }

    expect record(payment(3)) == not_saved(3)
    place(saved, if is_moved_away { :in_place } else { :renamed_over })
    expect record(payment(3)) == recorded(3)
    expect read_file("journal.csv") == saved + year(3)
    expect refused_start(recording()).contains("another server")

    restart()
    expect [1, 2, 3].all(customer => check(customer) == allowed)
    expect check(9) == unknown
  })
}

test "a journal that's deleted isn't made again until the next start, which has lost its events" {
  with_journal(events: years([1]), () => {
    expect record(payment(2)) == recorded(2)
    remove_file("journal.csv")
    expect (record(payment(2)), record(payment(3))) == (recorded(2), not_saved(3))
    expect check(2) == allowed
    expect read_file("journal.csv") is none

    since = checkpoint()
    restart()
    expect read_file("journal.csv") == no_events
    expect since.log_lines().is_empty()
    expect check(2) == unknown
  })
}

test "a journal may be touched before the first record" {
  with_journal(years([1]), events: no_events, () => {
    now = system.FileTime.of(Clock.now() + 1h)
    file_details.set_times("journal.csv", now, now)
    expect record(payment(2)) == recorded(2)
  })
}

test "a copy of the journal isn't written while a second server has it" {
  saved = years([1, 2])
  is_used = each(false, true)
  with_journal(years([1]), events: no_events, () => {
    expect record(payment(2)) == recorded(2)
    place(saved, :renamed_over)
    second = start_command("{recording()} --listen 127.0.0.1:8091")
    wait(1s)
    since = checkpoint()
    expect record(payment(3)) == not_saved(3)
    expect read_file("journal.csv") == saved
    expect since.was_logged("another server is using it")

    udp_connect_to("second", 8091)
    if is_used { expect record(payment(4), "second") == recorded(4) }
    second.signal(:term)
    expect second.wait_for_exit(10s) == 0
    expect record(payment(3)) == if is_used { not_saved(3) } else { recorded(3) }
  })
}

test "whatever has happened to the journal, recording goes on once it has its bytes" (seed: u64) {
  var rng = random.new(seed), journal = years([1])
  with_journal(years([1]), events: no_events, () => {
    for customer in 2..=5 {
      if rng.below(3) == 0 {  // What's added by hand mustn't pass for the remains of this row.
        set_disk_fault(if rng.below(2) == 0 { :full } else { :error })
        expect record(payment(9)) == not_saved(9)
        set_disk_fault(:ok)
      }

      for _ in 0..rng.below(3) {
        edited = tamper(journal, edit rng)
        if rng.below(3) > 0 { expect record(payment(9)) == not_saved(9) }
        expect read_file("journal.csv") == edited
      }

      place(journal, random_placing(edit rng))
      expect record(payment(customer)) == recorded(customer)
      journal.add(year(customer))
      expect read_file("journal.csv") == journal
      expect refused_start(recording()).contains("another server")
    }

    power_loss()
    start([])
    expect read_file("journal.csv") == journal
    expect (check(5), check(9)) == (allowed, unknown)
  })
}

test "a row that couldn't be saved, and is then added by hand, is left alone" {
  with_journal(years([1]), events: no_events, () => {
    set_disk_fault(each(:full, :error, :error_after(1)))
    expect record(payment(2)) == not_saved(2)
    set_disk_fault(:ok)
    write_file("journal.csv", years([1, 2]))
    expect record(payment(3)) == not_saved(3)
    expect read_file("journal.csv") == years([1, 2])
  })
}

test "a row that a second server has recorded isn't taken for a failed write's remains" {
  with_journal(years([1]), events: no_events, () => {
    set_disk_fault(:slow(400ms))
    (reply, _) = tasks.all(
      () => record(payment(2)),
      () => {
        wait(each(200ms, 600ms))
        place(years([1]), :renamed_over)
      },
    )
    set_disk_fault(:ok)
    write_file("journal.csv", years([1, 2]))  // as a second server would leave it
    expect (reply, record(payment(3))) == (not_saved(2), not_saved(3))
    expect read_file("journal.csv") == years([1, 2])
  })
}

test "whatever fails as a copy of the journal is taken over, every recorded event lasts" {
  saved = years([1, 2])
  with_journal(years([1]), events: no_events, () => {
    expect record(payment(2)) == recorded(2)
    io.save("journal.csv", saved)
    udp_connect_to("first-try", 8090)
    _ = simulate(() => record(payment(3), "first-try"))
    expect record(payment(3)) == recorded(3)
    power_loss()
    start([])
    expect read_file("journal.csv") == saved + year(3)
  })
}

test "the events file isn't taken for the journal, even if it has the same bytes" {
  with_journal(no_events, events: no_events, () => {
    remove_file("journal.csv")
    file_details.make_hard_link("events.csv", "journal.csv")
    since = checkpoint()
    expect record(payment(2)) == not_saved(2)
    expect since.log_lines()
      == ["an event of customer 2 wasn't saved: the journal is the events file"]
    expect read_file("events.csv") == no_events
  })
}
