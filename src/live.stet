// The events that the running server answers from, and the changes that are made to them.
import cores
import semaphore
import server/mailbox
import ./both_files { BothFiles, Outcome }
import ./event_file { Entry }
import ./journal { Journal }
import ./parsed_file { ParsedFile }

// The filed events are only ever replaced whole, so no reply mixes two versions of the file.
pub shared port Live = Current { get, outcome, set_filed, add_recorded }

// Records and reloads take turns, so that neither file changes while the other is compared with it.
// Checks don't need a turn.
pub shared port Turn = semaphore.Semaphore

// Carries an event to the one task that has the journal, and waits until it has tried to save it.
pub shared port Saving = mailbox.Mailbox<Entry, ()>

pub type Current { known: BothFiles }

pub fn Current.new(take known: BothFiles) -> Current { Current { known } }

fn Current.get(self) -> BothFiles { @known }

fn Current.outcome(self, entry: Entry) -> Outcome { @known.outcome(entry) }

fn Current.set_filed(edit self, take filed: Frozen<ParsedFile>) { @known.filed = filed }

// This would copy every recorded event if a task still held what `get` returned. So only the task
// whose turn it is may hold that across a wait.
fn Current.add_recorded(edit self, entry: Entry, line: Size) {
  _ = @known.recorded.edit_value(recorded => recorded.add(entry.id, entry.event, line))
}

// Checks count an event only once it's on the disk.
fn save(edit file: Journal, entry: Entry) {
  claim before Live.add_recorded(added, _) { Journal.append(line: added.row) returned _ }

  line = file.append(entry.row) catch e {
    Log.line("an event of customer {entry.event.customer} wasn't saved: {e}")
    return
  }

  Live.add_recorded(entry, line)
}

// Saves the events that `record` hands over, until it's canceled.
pub fn keep_journal(edit file: Journal) { mailbox.serve(Saving, entry => save(edit file, entry)) }

// Fails only if the server is stopping.
pub fn record(entry: Entry) -> Outcome {
  semaphore.with_permit(Turn, () => {
    if Live.outcome(entry) is :not_saved { mailbox.call(Saving, entry) }
    Live.outcome(entry)
  })
}

// Puts this version of the events file in use, unless it conflicts with the journal. They're
// compared on another thread, so that checks are still answered.
pub fn replace_filed(filed: Frozen<ParsedFile>) {
  semaphore.with_permit(Turn, () => {
    proposed = BothFiles { filed, recorded: Live.get().recorded }
    found = cores.compute(() => proposed.conflict()) else fail NoAnswer {}
    if found is some(conflict) { fail conflict }
    Live.set_filed(filed)
  })
}
