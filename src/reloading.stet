// Follows the events file, and puts a version of it in use once that has been still for a second.
// settings.on_reload won't do: it reads a new file at once, even one that's half written, and it
// gives up on a version as soon as another is renamed over it.
import cores
import io
import tasks
import server/config
import ./book { Book }
import ./event_file
import ./live

const still_time = 1s
const look_interval = 50ms
const first_retry_delay = 1s
const longest_retry_delay = 1m

// Records wait during part of each reload, so frequent renames mustn't make reloads frequent.
const reload_interval = 1s

// This bounds the open files, if bad versions come faster than they can be read. It has to be more
// than the looks in `still_time` and `reload_interval` together.
const max_replaced = 64

// A file that has been changing for this long is logged.
const restless_time = 4s

type Refusal = pipe(Path) | empty(Path) | changed_while_read | keeps_changing

Refusal is Shown {
  fn text(self) -> LogLine {
    match self {
      :pipe(path) => "{path.display()} is a pipe, which can only be read once"
      :empty(path) => "{path.display()} is empty (if that's intended, put a blank line in it)"
      :changed_while_read => "a file changed while it was read"
      :keeps_changing => "a file keeps changing, so it won't be read until it stays the same between two checks, or a SIGHUP arrives"
    }
  }
}

fn log_refusal(reason: LogLine) {
  Log.line("reload: failed, so the last good value is kept: {reason}")
}

// Parses on another thread, so that checks are still answered during a reload.
pub fn parse(path: Path, text: Str) -> Frozen<Book> {
  parsed = cores.compute(() => Frozen.of(event_file.parse(text))) catch e {
    fail config.exit_error(2, "{path.display()}: {e}")
  }

  parsed else fail config.exit_error(1, "loading was interrupted")
}

// A file as it was at one moment. While it's open, it can be read even if another has been renamed
// over it, and no other can be given its inode.
type Version { file: io.File, stat: io.Stat, seen_at: MonotonicTime }

fn Version.open(path: Path) -> Version {
  if io.stat(path)?.kind is some(:pipe) { fail Refusal.pipe(path) }
  file = io.open(path)
  stat = file.stat()
  Version { file, stat, seen_at: Clock.monotonic() }
}

// Fails unless this version is good, and the file hasn't changed by the time that it's parsed.
fn Version.put_in_use(self, path: Path) {
  if @stat.kind is :file and @stat.size == 0 { fail Refusal.empty(path) }
  filed = parse(path, @file.read_all().into_text() else fail @file.error(:not_utf8))
  if @file.stat() != @stat { fail Refusal.changed_while_read }
  live.adopt(filed) catch e { fail config.exit_error(2, "{path.display()}: {e}") }
}

// A version that another took the place of before it was read. It's due along with that one, which
// is tried first.
type Replaced { version: Version, due: MonotonicTime }

// Whether the file has been changing with no version that's fit to read.
type Unrest = calm | since(MonotonicTime) | logged

pub type Watch {
  path: Path,
  latest: Version?,            // what's at the path, unless that can't be opened
  due: MonotonicTime? = none,  // when to read it, unless it's in use
  retry_delay: Duration = first_retry_delay,
  // Whether `latest` is unread and has never been seen to change. One that was written at the path
  // and then replaced may have been given up halfway, and would be still for that reason alone.
  is_worth_keeping: Bool = false,
  replaced: List<Replaced> = [],  // oldest first, and all newer than the version in use
  rests_until: MonotonicTime,
  unrest: Unrest = :calm,
  size_in_use: Int,
}

// Call this before the file is first read, so that no change is missed.
pub fn Watch.new(path: Path) -> Watch {
  latest: Version? = Version.open(path) catch _ { none }  // Reading it will say what's wrong.
  Watch { path, rests_until: Clock.monotonic(), size_in_use: latest?.stat.size else 0, latest }
}

fn Watch.note_unrest(edit self, now: MonotonicTime) {
  if @unrest is :calm { @unrest = :since(now) }
  if @unrest is :since(began) and now - began >= restless_time {
    log_refusal(Refusal.keeps_changing.text())
    @unrest = :logged
  }
}

// Notes any change at the path, and starts the wait for a still second again.
fn Watch.look(edit self) {
  found: Version? = Version.open(@path) catch _ { none }  // Reading it will say what's wrong.
  if found?.stat == @latest?.stat { return }

  now = Clock.monotonic()
  is_another_file =
    found is some(new) and not (@latest is some(last) and last.stat.is_same_file(new.stat))
  if is_another_file and @is_worth_keeping and @latest.take() is some(version) {
    @replaced.push(Replaced { version, due: now + still_time })
    if @replaced.size > max_replaced { _ = @replaced.remove(0) }
    @unrest = :calm
  } else {
    @note_unrest(now)
  }

  (@latest, @is_worth_keeping) = (found, is_another_file)
  (@due, @retry_delay) = (now + still_time, first_retry_delay)
}

fn Watch.keep_looking(edit self) {
  while tasks.sleep(look_interval) is :woke { @look() }
}

// Versions may come and go while a large one loads, so the looks go on meanwhile.
fn Watch.take_up(edit self, version: Version) {
  (path, began) = (copy @path, Clock.monotonic())
  tasks.cancel_when_with(edit self, () => version.put_in_use(path), Watch.keep_looking)
  @replaced.retain(other => other.version.seen_at > version.seen_at)
  @rests_until = began + reload_interval

  Log.line("reload: done")
  if version.stat.size * 2 < @size_in_use {
    sizes: LogLine = "had {@size_in_use} bytes and now has {version.stat.size}"
    Log.line("reload: WARNING: {path.display()} {sizes}. Was it truncated?")
  }

  @size_in_use = version.stat.size
}

// If the file is refused, that's logged, and it's tried again later.
fn Watch.reload_latest(edit self, is_hangup: Bool) {
  (@due, @unrest) = (none, :calm)
  if is_hangup { @retry_delay = first_retry_delay }
  {
    version = Version.open(@path)
    if not is_hangup and version.stat != @latest?.stat {  // It has changed since the last look.
      @due = version.seen_at + still_time
      return
    }

    @is_worth_keeping = false
    @take_up(version)
  } catch e {
    log_refusal(if e is Refusal(_) { "{e}" } else { "config: {e}" })
    if @due is none and e is not Refusal(:pipe(_)) {
      @due = Clock.monotonic() + @retry_delay
      @retry_delay = min(@retry_delay * 2, longest_retry_delay)
    }
  }
}

// Tries the newest version that's due, and returns false if there's none.
fn Watch.reload_if_due(edit self) -> Bool {
  now = Clock.monotonic()
  if now < @rests_until { return false }
  if @due is some(time) and time <= now {
    @reload_latest(is_hangup: false)
    return true
  }

  index = @replaced.find_last_where(other => other.due <= now) else return false
  @take_up(@replaced.remove(index).version) catch e {
    log_refusal(if e is Refusal(_) { "{e}" } else { "config: {e}" })
  }

  true
}

// Takes up changes until it's canceled. SIGHUP reads the file at once, whether or not it's still.
pub fn Watch.follow(edit self) {
  var hangups = 0, pause = look_interval
  loop {
    total = match tasks.limit_waits(pause, () => Reload.wait(hangups)) {
      :again(count) => count
      :timed_out => hangups
      :canceled | :malformed => return
    }

    @look()
    if replace(edit hangups, total) < total { @reload_latest(is_hangup: true) }

    // If a version is refused, an older one may be due at once.
    pause = if @reload_if_due() { 1ms } else { look_interval }
  }
}
