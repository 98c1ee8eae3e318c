// The journal on disk: an events file to which the server adds a row for each recorded event.
import io
import ./book { Book }
import ./event_file

// Each case holds the number of the damaged line.
pub type Damage = not_utf8(Size) | another_header(Size)

pub Damage is Shown {
  fn text(self) -> Text {
    match self {
      :not_utf8(line) => "the text isn't UTF-8, on line {line}"
      :another_header(line) => "the header isn't {event_file.usual_header}, on line {line}"
    }
  }
}

pub type Journal {
  path: Path,
  log: io.Appender?,  // holds the lock that keeps other servers out, unless reopening has failed
  saved: List<u8>,    // the whole lines
  line_count: Size,
  unsaved: Text = "",  // what a failed write may have left after them
}

fn whole_lines(contents: [u8]) -> [u8] {
  last_break = contents.find_last('\n') else return []
  contents[..last_break + 1]
}

// A power cut can leave zeros in place of what wasn't synced.
fn is_unfinished_header(line: [u8]) -> Bool {
  event_file.usual_header.bytes.starts_with(line.trim_chars("\u{0}"))
}

// A last line with no line break was never acknowledged, so it's left out.
fn parse(contents: [u8]) -> Book {
  whole = whole_lines(contents)
  if whole.is_empty() {
    if not is_unfinished_header(contents) { fail Damage.another_header(1) }
    return Book()
  }

  text = whole.utf8() else {
    index = whole.split('\n').list().find_where(line => line.utf8() is none)
    fail Damage.not_utf8(1 + (index else panic("no character has a line break inside it")))
  }

  events = event_file.parse(text)
  if event_file.unusual_header_line(text) is some(line) { fail Damage.another_header(line) }
  events
}

// Locks the journal and returns its events. It's created if it's missing, but no byte is changed.
pub fn open(path: Path) -> (Journal, Book) {
  log = io.open_appender(path, wait: 0s)
  contents = log.file.read_all()
  line_count = contents.count(byte => byte == '\n')
  (Journal { path, log, saved: whole_lines(contents), line_count }, parse(contents))
}

// Removes an unfinished last line, and gives an empty journal its header.
pub fn Journal.recover(edit self) {
  edit log = @log else fail @changed()
  end = @saved.size
  if log.size > end {
    line = log.file.read_exact(end, log.size - end) else fail log.file.error(:changed)
    Log.line("removing the journal's unfinished line {@line_count + 1}: {line.utf8_lossy()}")
    log.cut_to(end)
  }

  // The last run may have been killed just before it synced a row. That row counts from now on.
  log.sync()
  if end == 0 { _ = @append(event_file.usual_header) }
}

// Whether this line and its line break were the last to be written, and the whole file is synced.
spec fn Journal.has_synced(self, line: Str) -> Bool {
  @log is some(log) and log.added.ends_with(line.bytes + ['\n']) and log.synced_size == log.size
}

// Returns the line's number, once it would survive a power cut. If this fails, it can be tried
// again.
pub fn Journal.append(edit self, line: Str) -> Size {
  claim if succeeds { @has_synced(line) }

  @cut_unsaved() catch io.Error { reason: :changed, .. } { @reopen() }
  @unsaved = "{line}\n"
  @write(line) catch e {
    @cut_unsaved() catch _ {}  // If this fails too, the next call makes the cut.
    fail e
  }

  @saved.extend(replace(edit @unsaved, ""))
  @line_count += 1
  @line_count
}

// A power cut can keep the end of a write and lose its start. So the line break, which says that
// the line is whole, is only written once the rest is on the disk.
fn Journal.write(edit self, line: Str) {
  claim if succeeds { @has_synced(line) }

  edit log = @log else fail @changed()
  log.add(line)
  log.sync()
  log.add("\n")
  log.sync()
}

// After a failed sync, an Appender can only go on from its synced size, so that cut comes first.
fn Journal.cut_unsaved(edit self) {
  edit log = @log else fail @changed()
  log.cut_to(log.synced_size)
  log.cut_to(@saved.size)
}

// An Appender stops for good once it loses track of its file, as it can on a failing disk. A new
// one may take over, but only if the file has just what this server wrote.
fn Journal.reopen(edit self) {
  @log = none
  log = io.open_appender(@path, wait: 0s)
  contents = log.file.read_all()
  rest = contents.strip_prefix(@saved) else fail @changed()
  if not @unsaved.bytes.starts_with(rest) { fail @changed() }
  @log = log
  @cut_unsaved()
}

fn Journal.changed(self) -> io.Error { io.Error { path: @path.display(), reason: :changed } }
