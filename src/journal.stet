// The journal on disk: an events file to which the server adds a row for each recorded event.
import file_details
import io
import system
import unix
import ./event_file
import ./parsed_file { ParsedFile }

// Each case holds the number of the damaged line.
pub type Damage = not_utf8(Size) | another_header(Size)

pub Damage is Shown {
  fn text(self) -> Text {
    match self {
      :not_utf8(line) => "the text isn't UTF-8, on line {line}"
      :another_header(line) => "the header isn't {event_file.usual_header}, on line {line}"
    }
  }
}

// Why the file at the journal's path can't be locked.
pub type Obstacle = in_use | events_file

pub Obstacle is Shown {
  fn text(self) -> LogLine {
    match self {
      :in_use => "the journal is locked, so another server is using it"
      :events_file => "the journal is the events file"
    }
  }
}

// While this stays the same, so do a file's bytes, and they needn't be read. `changed` shows even
// an edit that puts the modification time back.
data Stamp {
  device: Int,
  inode: Int,
  size: Int,
  modified: system.FileTime,
  changed: system.FileTime,
}

fn Stamp.of(file: unix.Metadata) -> Stamp {
  Stamp {
    device: file.device,
    inode: file.inode,
    size: file.size,
    modified: file.modified,
    changed: file.changed,
  }
}

// What the server knows of the file, as its last save left it.
type State =
  // It has just the whole lines, for as long as it has this stamp.
  | clean(Stamp)
  // Its bytes have to be compared before the next save. After the whole lines, it may have any
  // start of `remains`, which a failed write left.
  | in_doubt(remains: Text)

// Between saves, the journal is in one of three conditions:
// - locked and clean, as a good save leaves it
// - locked and in doubt, if a failed write couldn't be undone or the file couldn't be looked at
// - unlocked and in doubt, if taking the file over failed once the old lock had been given up
pub type Journal {
  path: Path,
  events_path: Path,
  appender: io.Appender? = none,  // holds the lock that keeps other servers out
  state: State = :in_doubt(""),
  saved: List<u8> = [],  // the whole lines
  line_count: Size = 0,
}

fn Journal.remains(self) -> Str {
  match @state {
    :clean(_) => ""
    :in_doubt(remains) => remains
  }
}

// Gives up any lock that this server has, and returns one on the file that's now at the path.
fn Journal.lock(edit self) -> io.Appender {
  if io.is_same_file(@path, @events_path) { fail Obstacle.events_file }
  (@appender, @state) = (none, :in_doubt(@remains()))
  io.open_appender(@path, wait: 0s) catch io.Error { reason: :busy, .. } { fail Obstacle.in_use }
}

fn whole_lines(contents: [u8]) -> [u8] {
  last_break = contents.find_last('\n') else return []
  contents[..last_break + 1]
}

// A power cut can leave zeros in place of what wasn't synced.
fn is_unfinished_header(line: [u8]) -> Bool {
  event_file.usual_header.bytes.starts_with(line.trim_chars("\u{0}"))
}

// A last line with no line break was never acknowledged, so it's left out.
fn parse(contents: [u8]) -> ParsedFile {
  whole = whole_lines(contents)
  if whole.is_empty() {
    if not is_unfinished_header(contents) { fail Damage.another_header(1) }
    return ParsedFile()
  }

  text = whole.utf8() else {
    index = whole.split('\n').list().find_where(line => line.utf8() is none)
    fail Damage.not_utf8(1 + (index else panic("no character has a line break inside it")))
  }

  events = event_file.parse(text)
  if event_file.unusual_header_line(text) is some(line) { fail Damage.another_header(line) }
  events
}

// Locks the journal and returns its events. It's created if it's missing, but no byte is changed.
// It isn't fit to add to until it has been recovered.
pub fn open(path: Path, events_path: Path) -> (Journal, ParsedFile) {
  var opened = Journal { path, events_path }
  appender = opened.lock()
  opened.state = :clean(Stamp.of(file_details.metadata_of(appender.file)))
  contents = appender.file.read_all()
  opened.appender = appender
  opened.saved = whole_lines(contents)
  opened.line_count = contents.count(byte => byte == '\n')
  (opened, parse(contents))
}

// Removes an unfinished last line, and gives an empty journal its header.
pub fn Journal.recover(edit self) {
  edit appender = @appender else fail @changed()
  end = @saved.size
  if appender.size > end {
    line =
      appender.file.read_exact(end, appender.size - end) else fail appender.file.error(:changed)
    Log.line("removing the journal's unfinished line {@line_count + 1}: {line.utf8_lossy()}")
    appender.cut_to(end)
  }

  // The last run may have been killed just before it synced a row. That row counts from now on.
  appender.sync()
  if end == 0 { _ = @append(event_file.usual_header) }
}

// Whether this line and its line break were the last to be written, and the whole file is synced.
spec fn Journal.has_synced(self, line: Str) -> Bool {
  @appender is some(appender)
    and appender.added.ends_with(line.bytes + ['\n'])
    and appender.synced_size == appender.size
}

// Returns the line's number, once it would survive a power cut. If this fails, it can be tried
// again.
pub fn Journal.append(edit self, line: Str) -> Size {
  claim if succeeds { @has_synced(line) }

  found = file_details.metadata(@path, follow: true) else fail @changed()
  if not @can_go_on(found) { @take_over(found) }
  written = "{line}\n"
  @write(line) catch e {
    @cut_remains() catch _ {}  // If this fails too, the next call makes the cut.
    @state = if e.reason is :changed { :in_doubt(written) } else { @state_after_write(written) }
    fail e
  }

  @saved.extend(written)
  @line_count += 1
  @state = @state_after_write(unsaved: "")
  @line_count
}

// Whether the file is as this server left it, and its Appender still works. The stamp doesn't show
// the second, since an Appender also stops for good if it loses track of its file on a failing
// disk. A cut does show it, and readies an Appender whose last sync failed.
fn Journal.can_go_on(edit self, found: unix.Metadata) -> Bool {
  if @state != :clean(Stamp.of(found)) { return false }
  @cut_remains() catch io.Error { reason: :changed, .. } { return false }
  true
}

// Only as much of `unsaved` as the file has room for counts as remains, so that nothing that's
// added by hand passes for them.
fn Journal.state_after_write(self, unsaved: Str) -> State {
  appender = @appender else return :in_doubt(unsaved)
  file = file_details.metadata_of(appender.file) catch _ { return :in_doubt(unsaved) }
  extra = Size.of(file.size - @saved.size) else return :in_doubt(unsaved)
  if extra == 0 { :clean(Stamp.of(file)) } else { :in_doubt(unsaved.first_bytes(extra)) }
}

// A power cut can keep the end of a write and lose its start. So the line break, which says that
// the line is whole, is only written once the rest is on the disk.
fn Journal.write(edit self, line: Str) {
  claim if succeeds { @has_synced(line) }

  edit appender = @appender else fail @changed()
  appender.add(line)
  appender.sync()
  appender.add("\n")
  appender.sync()
}

// After a failed sync, an Appender can only go on from its synced size, so that cut comes first.
fn Journal.cut_remains(edit self) {
  edit appender = @appender else fail @changed()
  appender.cut_to(appender.synced_size)
  appender.cut_to(@saved.size)
}

// Returns what may be cut off after the whole lines of this file. Unless this server has kept it
// locked, that can't include a line break, since another may have recorded the very same row.
fn Journal.own_remains(self, file: unix.Metadata) -> Text {
  is_locked =
    @appender is some(appender) and file_details.metadata_of(appender.file).is_same_file(file)
  if is_locked { @remains() } else { @remains().trim_suffix("\n") }
}

fn Journal.refuse_other_bytes(self, contents: [u8], remains: Str) {
  rest = contents.strip_prefix(@saved) else fail @changed()
  if not remains.bytes.starts_with(rest) { fail @changed() }
}

// Gives the file at the path a new Appender, but only if it has just what this server wrote.
fn Journal.take_over(edit self, found: unix.Metadata) {
  // The old lock is kept through these, so that no other server gets a journal that's being edited.
  remains = @own_remains(found)
  if not (0 <= found.size - @saved.size <= remains.size) { fail @changed() }
  @refuse_other_bytes(io.read(@path), remains)

  appender = @lock()
  @refuse_other_bytes(appender.file.read_all(), remains)  // It wasn't locked for a moment.
  @appender = appender
  @cut_remains()
}

fn Journal.changed(self) -> io.Error { io.Error { path: @path.display(), reason: :changed } }
