// The events that the running server answers from, and the changes that are made to them.
import cores
import semaphore
import ./book { Book }
import ./books { Books, Outcome }
import ./event_file { Entry }
import ./journal { Journal }

// The filed events are only ever replaced whole, so no reply mixes two versions of the file.
pub shared port Live = Current { get, set_filed, add_recorded, borrow_journal, return_journal }

// Records and reloads take turns, so that neither file changes while the other is compared with it.
// Checks don't need a turn.
pub shared port Turn = semaphore.Semaphore

pub type Current { books: Books, journal: Journal? }

pub fn Current.new(take known: Books, take kept: Journal? = none) -> Current {
  Current { books: known, journal: kept }
}

fn Current.get(self) -> Books { @books }

fn Current.set_filed(edit self, take filed: Frozen<Book>) { @books.filed = filed }

fn Current.add_recorded(edit self, entry: Entry, line: Size) {
  _ = @books.recorded.edit_value(recorded => recorded.add(entry.id, entry.event, line))
}

// These methods can't wait for the disk, so the task whose turn it is borrows the journal.
fn Current.borrow_journal(edit self) -> Journal? { @journal.take() }

fn Current.return_journal(edit self, take borrowed: Journal) { @journal = borrowed }

// Checks count an event only once it's on the disk.
fn save(entry: Entry) {
  var borrowed = Live.borrow_journal() else panic("recording is on, and it's this task's turn")
  Live.add_recorded(entry, borrowed.append(entry.row)) catch e {
    Log.line("an event of customer {entry.event.customer} wasn't saved: {e}")
  }

  Live.return_journal(borrowed)
}

// Fails only if the server is stopping.
pub fn record(entry: Entry) -> Outcome {
  semaphore.with_permit(Turn, () => {
    if Live.get().outcome(entry) is :not_saved { save(entry) }
    Live.get().outcome(entry)
  })
}

// Compares on another thread, so that checks are still answered.
fn refuse_conflict(filed: Frozen<Book>) {
  proposed = Books { filed, recorded: Live.get().recorded }
  found = cores.compute(() => proposed.conflict()) else fail NoAnswer {}
  if found is some(conflict) { fail conflict }
}

// Fails if this version of the events file conflicts with the journal.
pub fn vet(filed: Frozen<Book>) { semaphore.with_permit(Turn, () => refuse_conflict(filed)) }

// Puts this version in use. It's vetted again, since events may have been recorded meanwhile.
pub fn adopt(filed: Frozen<Book>) {
  semaphore.with_permit(Turn, () => {
    refuse_conflict(filed)
    Live.set_filed(filed)
  })
}
