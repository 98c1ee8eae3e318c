// One version of the events file, and the reasons for which a reload may refuse it.
import io
import ./event_file
import ./parsed_file { ParsedFile }

pub type Refusal =
  | pipe(Path)
  | empty(Path)
  | unreadable(io.Error)
  | bad_contents(path: Path, fault: LogLine)
  | changed_while_read
  | interrupted

// The reason is a line of its own, since a path is always quoted at the start of one.
fn config_fault(reason: LogLine) -> LogLine { "config: {reason}" }

pub Refusal is Shown {
  fn text(self) -> LogLine {
    match self {
      :pipe(path) => "{path.display()} is a pipe, which can only be read once"
      :empty(path) => "{path.display()} is empty (if that's intended, put a blank line in it)"
      :unreadable(failure) => config_fault("{failure}")
      :bad_contents(path, fault) => config_fault("{path.display()}: {fault}")
      :changed_while_read => "a file changed while it was read"
      :interrupted => config_fault("loading was interrupted")
    }
  }
}

// A file as it was at one moment. While it's open, it can be read even if another has been renamed
// over it, and no other can be given its inode.
pub type Version { file: io.File, pub readonly stat: io.Stat, pub readonly seen_at: MonotonicTime }

pub fn Version.open(path: Path) -> Version fails Refusal {
  {
    if io.stat(path)?.kind is some(:pipe) { fail Refusal.pipe(path) }
    file = io.open(path)
    stat = file.stat()
    Version { file, stat, seen_at: Clock.monotonic() }
  } catch io.Error(failure) {
    fail :unreadable(failure)
  }
}

// Checks are still answered meanwhile.
fn parse(path: Path, text: Str) -> Frozen<ParsedFile> fails Refusal {
  parsed = event_file.parse_on_another_thread(text) catch e { fail :bad_contents(path, "{e}") }
  parsed else fail :interrupted
}

// Fails unless this version is good, and the file hasn't changed by the time that it's parsed.
pub fn Version.read(self, path: Path) -> Frozen<ParsedFile> fails Refusal {
  if @stat.kind is :file and @stat.size == 0 { fail :empty(path) }
  {
    filed = parse(path, @file.read_all().into_text() else fail @file.error(:not_utf8))
    if @file.stat() != @stat { fail Refusal.changed_while_read }
    filed
  } catch io.Error(failure) {
    fail :unreadable(failure)
  }
}
