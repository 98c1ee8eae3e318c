// The journal on disk: an events file to which the server adds a row for each recorded event.
import file_details
import io
import system
import unix
import ./book { Book }
import ./event_file

// Each case holds the number of the damaged line.
pub type Damage = not_utf8(Size) | another_header(Size)

pub Damage is Shown {
  fn text(self) -> Text {
    match self {
      :not_utf8(line) => "the text isn't UTF-8, on line {line}"
      :another_header(line) => "the header isn't {event_file.usual_header}, on line {line}"
    }
  }
}

// Why a file with just the journal's bytes can't be taken over.
type Obstacle = in_use | events_file

Obstacle is Shown {
  fn text(self) -> LogLine {
    match self {
      :in_use => "the journal is locked, so another server is using it"
      :events_file => "the journal is the events file"
    }
  }
}

// While this stays the same, so do a file's bytes, and they needn't be read. `changed` shows even
// an edit that puts the modification time back.
data Stamp {
  device: Int,
  inode: Int,
  size: Int,
  modified: system.FileTime,
  changed: system.FileTime,
}

fn Stamp.of(file: unix.Metadata) -> Stamp {
  Stamp {
    device: file.device,
    inode: file.inode,
    size: file.size,
    modified: file.modified,
    changed: file.changed,
  }
}

pub type Journal {
  path: Path,
  events_path: Path,
  log: io.Appender?,  // holds the lock that keeps other servers out, unless reopening has failed
  saved: List<u8>,    // the whole lines
  line_count: Size,
  unsaved: Text = "",  // what a failed write may have left after them
  stamp: Stamp?,       // the file as this server left it, or none if that's in doubt
}

fn whole_lines(contents: [u8]) -> [u8] {
  last_break = contents.find_last('\n') else return []
  contents[..last_break + 1]
}

// A power cut can leave zeros in place of what wasn't synced.
fn is_unfinished_header(line: [u8]) -> Bool {
  event_file.usual_header.bytes.starts_with(line.trim_chars("\u{0}"))
}

// A last line with no line break was never acknowledged, so it's left out.
fn parse(contents: [u8]) -> Book {
  whole = whole_lines(contents)
  if whole.is_empty() {
    if not is_unfinished_header(contents) { fail Damage.another_header(1) }
    return Book()
  }

  text = whole.utf8() else {
    index = whole.split('\n').list().find_where(line => line.utf8() is none)
    fail Damage.not_utf8(1 + (index else panic("no character has a line break inside it")))
  }

  events = event_file.parse(text)
  if event_file.unusual_header_line(text) is some(line) { fail Damage.another_header(line) }
  events
}

// Locks the journal and returns its events. It's created if it's missing, but no byte is changed.
pub fn open(path: Path, events_path: Path) -> (Journal, Book) {
  log = io.open_appender(path, wait: 0s)
  stamp = Stamp.of(file_details.metadata_of(log.file))
  contents = log.file.read_all()
  line_count = contents.count(byte => byte == '\n')
  saved = whole_lines(contents)
  (Journal { path, events_path, log, saved, line_count, stamp }, parse(contents))
}

// Removes an unfinished last line, and gives an empty journal its header.
pub fn Journal.recover(edit self) {
  edit log = @log else fail @changed()
  end = @saved.size
  if log.size > end {
    line = log.file.read_exact(end, log.size - end) else fail log.file.error(:changed)
    Log.line("removing the journal's unfinished line {@line_count + 1}: {line.utf8_lossy()}")
    log.cut_to(end)
  }

  // The last run may have been killed just before it synced a row. That row counts from now on.
  log.sync()
  if end == 0 { _ = @append(event_file.usual_header) }
}

// Whether this line and its line break were the last to be written, and the whole file is synced.
spec fn Journal.has_synced(self, line: Str) -> Bool {
  @log is some(log) and log.added.ends_with(line.bytes + ['\n']) and log.synced_size == log.size
}

// Returns the line's number, once it would survive a power cut. If this fails, it can be tried
// again.
pub fn Journal.append(edit self, line: Str) -> Size {
  claim if succeeds { @has_synced(line) }

  found = file_details.metadata(@path, follow: true) else fail @changed()
  if Stamp.of(found) != @stamp { @reopen(found) }
  @cut_unsaved() catch io.Error { reason: :changed, .. } { @reopen(found) }
  (@unsaved, @stamp) = ("{line}\n", none)
  @write(line) catch e {
    @cut_unsaved() catch _ {}  // If this fails too, the next call makes the cut.
    if e.reason is not :changed { @note_what_is_left() }
    fail e
  }

  @saved.extend(replace(edit @unsaved, ""))
  @line_count += 1
  @note_what_is_left()
  @line_count
}

// Notes how a write left the file, so that nothing that's added by hand passes for its remains.
// Unless that's just the whole lines there's no stamp, and the next call compares the bytes.
fn Journal.note_what_is_left(edit self) {
  log = @log else return
  file = file_details.metadata_of(log.file) catch _ { return }
  extra = Size.of(file.size - @saved.size) else return
  @unsaved = @unsaved.first_bytes(extra)
  if extra == 0 { @stamp = Stamp.of(file) }
}

// A power cut can keep the end of a write and lose its start. So the line break, which says that
// the line is whole, is only written once the rest is on the disk.
fn Journal.write(edit self, line: Str) {
  claim if succeeds { @has_synced(line) }

  edit log = @log else fail @changed()
  log.add(line)
  log.sync()
  log.add("\n")
  log.sync()
}

// After a failed sync, an Appender can only go on from its synced size, so that cut comes first.
fn Journal.cut_unsaved(edit self) {
  edit log = @log else fail @changed()
  log.cut_to(log.synced_size)
  log.cut_to(@saved.size)
}

// Returns what may be cut off after the whole lines of this file. Unless this server has kept it
// locked, that can't include a line break, since another may have recorded the very same row.
fn Journal.own_remains(self, file: unix.Metadata) -> Text {
  is_locked = @log is some(log) and file_details.metadata_of(log.file).is_same_file(file)
  if is_locked { @unsaved } else { @unsaved.trim_suffix("\n") }
}

fn Journal.refuse_other_bytes(self, contents: [u8], remains: Str) {
  rest = contents.strip_prefix(@saved) else fail @changed()
  if not remains.bytes.starts_with(rest) { fail @changed() }
}

// An Appender stops for good once its file is replaced, or it loses track of it on a failing disk.
// A new one may take over the file at the path, but only if that has just what this server wrote.
fn Journal.reopen(edit self, found: unix.Metadata) {
  // The lock is kept through these, so that no other server gets a journal that's being edited.
  remains = @own_remains(found)
  if not (0 <= found.size - @saved.size <= remains.size) { fail @changed() }
  @refuse_other_bytes(io.read(@path), remains)
  if io.is_same_file(@path, @events_path) { fail Obstacle.events_file }

  (@log, @stamp) = (none, none)
  log = io.open_appender(@path, wait: 0s) catch io.Error { reason: :busy, .. } {
    fail Obstacle.in_use
  }

  @refuse_other_bytes(log.file.read_all(), remains)  // It wasn't locked for a moment.
  @log = log
  @cut_unsaved()
}

fn Journal.changed(self) -> io.Error { io.Error { path: @path.display(), reason: :changed } }
