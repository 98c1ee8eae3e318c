// Follows the events file, and puts a version of it in use once that has been still for a second.
// settings.on_reload won't do, since it reads a new file at once, even one that's half written.
import cores
import io
import tasks
import server/config
import ./book { Book }
import ./event_file
import ./live

const still_time = 1s
const look_interval = 50ms
const first_retry_delay = 1s
const longest_retry_delay = 1m

// A file that has been changing for this long is logged.
const restless_time = 4s

type Refusal = pipe(Path) | empty(Path) | changed_while_read | keeps_changing

Refusal is Shown {
  fn text(self) -> LogLine {
    match self {
      :pipe(path) => "{path.display()} is a pipe, which can only be read once"
      :empty(path) => "{path.display()} is empty (if that's intended, put a blank line in it)"
      :changed_while_read => "a file changed while it was read"
      :keeps_changing => "a file keeps changing, so it won't be read until it stays the same between two checks, or a SIGHUP arrives"
    }
  }
}

fn log_refusal(reason: LogLine) {
  Log.line("reload: failed, so the last good value is kept: {reason}")
}

// Parses on another thread, so that checks are still answered during a reload.
pub fn parse(path: Path, text: Str) -> Frozen<Book> {
  parsed = cores.compute(() => Frozen.of(event_file.parse(text))) catch e {
    fail config.exit_error(2, "{path.display()}: {e}")
  }

  parsed else fail config.exit_error(1, "loading was interrupted")
}

// A file as it was at one moment. While it's open, no other file can be given its inode.
type Version { file: io.File, stat: io.Stat, seen_at: MonotonicTime }

fn Version.open(path: Path) -> Version {
  if io.stat(path)?.kind is some(:pipe) { fail Refusal.pipe(path) }
  file = io.open(path)
  stat = file.stat()
  Version { file, stat, seen_at: Clock.monotonic() }
}

// Fails unless this version is good, and the file hasn't changed by the time that it's parsed.
fn Version.put_in_use(self, path: Path) {
  if @stat.kind is :file and @stat.size == 0 { fail Refusal.empty(path) }
  filed = parse(path, @file.read_all().into_text() else fail @file.error(:not_utf8))
  if @file.stat() != @stat { fail Refusal.changed_while_read }
  live.adopt(filed) catch e { fail config.exit_error(2, "{path.display()}: {e}") }
}

// Whether the file has changed since a version of it was last read.
type Unrest = calm | since(MonotonicTime) | logged

pub type Watch {
  path: Path,
  latest: Version?,            // what's at the path, unless that can't be opened
  due: MonotonicTime? = none,  // when to read it, unless it's in use
  retry_delay: Duration = first_retry_delay,
  unrest: Unrest = :calm,
  size_in_use: Int,
}

// Call this before the file is first read, so that no change is missed.
pub fn Watch.new(path: Path) -> Watch {
  latest: Version? = Version.open(path) catch _ { none }  // Reading it will say what's wrong.
  Watch { path, size_in_use: latest?.stat.size else 0, latest }
}

// Notes any change at the path, and starts the wait for a still second again.
fn Watch.look(edit self) {
  found: Version? = Version.open(@path) catch _ { none }  // Reading it will say what's wrong.
  if found?.stat == @latest?.stat { return }

  now = Clock.monotonic()
  if @unrest is :calm { @unrest = :since(now) }
  if @unrest is :since(began) and now - began >= restless_time {
    log_refusal("{Refusal.keeps_changing}")
    @unrest = :logged
  }

  (@latest, @due, @retry_delay) = (found, now + still_time, first_retry_delay)
}

fn Watch.take_up(edit self, version: Version) {
  version.put_in_use(@path)
  Log.line("reload: done")
  if version.stat.size * 2 < @size_in_use {
    sizes: LogLine = "had {@size_in_use} bytes and now has {version.stat.size}"
    Log.line("reload: WARNING: {@path.display()} {sizes}. Was it truncated?")
  }

  @size_in_use = version.stat.size
}

// If the file is refused, that's logged, and it's tried again later.
fn Watch.reload_latest(edit self, is_hangup: Bool) {
  @unrest = :calm
  {
    version = Version.open(@path)
    if not is_hangup and version.stat != @latest?.stat { return }
    @take_up(version)
    @due = none
  } catch e {
    log_refusal(if e is Refusal(_) { "{e}" } else { "config: {e}" })
    if is_hangup { @retry_delay = first_retry_delay }
    @due = if e is Refusal(:pipe(_)) { none } else { Clock.monotonic() + @retry_delay }
    @retry_delay = min(@retry_delay * 2, longest_retry_delay)
  }
}

// Takes up changes until it's canceled. SIGHUP reads the file at once, whether or not it's still.
pub fn Watch.follow(edit self) {
  var hangups = 0
  loop {
    total = match tasks.limit_waits(look_interval, () => Reload.wait(hangups)) {
      :again(count) => count
      :timed_out => hangups
      :canceled | :malformed => return
    }

    is_hangup = replace(edit hangups, total) < total
    @look()
    if is_hangup or (@due is some(time) and time <= Clock.monotonic()) { @reload_latest(is_hangup) }
  }
}
