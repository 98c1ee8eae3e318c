// Follows the events file, and puts a version of it in use once that has been still for a second.
// settings.on_reload won't do: it reads a new file at once, even one that's half written, and it
// gives up on a version as soon as another is renamed over it.
part reload_log, reload_schedule

import tasks
import ./live
import ./version { Refusal, Version }

const look_interval = 50ms

pub type Watch { path: Path, schedule: Schedule, warnings: Warnings }

fn version_at(path: Path) -> Version? {
  Version.open(path) catch _ { none }  // Reading it will say what's wrong.
}

// Call this before the file is first read, so that no change is missed.
pub fn Watch.new(path: Path) -> Watch {
  first = version_at(path)
  Watch {
    path,
    warnings: Warnings { size_in_use: first?.stat.size else 0 },
    schedule: Schedule { latest: Latest { version: first }, rests_until: Clock.monotonic() },
  }
}

fn Watch.look(edit self) {
  found = version_at(@path)
  if found?.stat == @schedule.latest.version?.stat { return }

  now = Clock.monotonic()
  is_last_kept = @schedule.note_change(found, now)
  if is_last_kept { @warnings.note_calm() } else { @warnings.note_unrest(now) }
}

fn Watch.keep_looking(edit self) {
  while tasks.sleep(look_interval) is :woke { @look() }
}

// Reads this version and puts it in use. Others may come and go while a large one loads, so the
// looks go on meanwhile.
fn Watch.reload(edit self, chosen: Version) fails Refusal {
  (path, began) = (copy @path, Clock.monotonic())
  tasks.cancel_when_with(edit self, () => {
    filed = chosen.read(path)
    live.replace_filed(filed) catch e { fail Refusal.bad_contents(path, "{e}") }
  }, Watch.keep_looking)

  Log.line("reload: done")
  @schedule.note_in_use(chosen, began)
  @warnings.note_in_use(path, chosen.stat.size)
}

// A pipe isn't tried again, since it can never be read.
fn Watch.refuse_latest(edit self, refusal: Refusal) {
  log_refusal(refusal.text())
  if refusal is not :pipe(_) { @schedule.latest.retry_later(Clock.monotonic()) }
}

// Begins a try at the file that's at the path. Returns none if it's refused already.
fn Watch.open_latest(edit self) -> Version? {
  @schedule.latest.due = none
  @warnings.note_calm()
  Version.open(@path) catch refusal {
    @refuse_latest(refusal)
    none
  }
}

fn Watch.reload_latest(edit self, opened: Version) {
  @schedule.latest.is_worth_keeping = false
  @reload(opened) catch refusal { @refuse_latest(refusal) }
}

// The file may have changed since the last look.
fn Watch.reload_latest_if_still(edit self) {
  opened = @open_latest() else return
  if opened.stat == @schedule.latest.version?.stat {
    @reload_latest(opened)
  } else {
    @schedule.latest.wait_until_still(changed_at: opened.seen_at)
  }
}

// SIGHUP reads the file at once, whether or not it's still, and starts any retries afresh.
fn Watch.reload_on_hangup(edit self) {
  @schedule.latest.retry_delay = first_retry_delay
  if @open_latest() is some(opened) { @reload_latest(opened) }
}

// Tries the newest version that's due, and returns false if there's none.
fn Watch.reload_if_due(edit self) -> Bool {
  due = @schedule.next_due(Clock.monotonic()) else return false
  match due {
    :latest => @reload_latest_if_still()
    :replaced(kept) => @reload(kept) catch refusal { log_refusal(refusal.text()) }
  }

  true
}

// Takes up changes until it's canceled.
pub fn Watch.follow(edit self) {
  var hangups = 0, pause = look_interval
  loop {
    total = match tasks.limit_waits(pause, () => Reload.wait(hangups)) {
      :again(count) => count
      :timed_out => hangups
      :canceled | :malformed => return
    }

    @look()
    if replace(edit hangups, total) < total { @reload_on_hangup() }

    // If a version is refused, an older one may be due at once.
    pause = if @reload_if_due() { 1ms } else { look_interval }
  }
}
