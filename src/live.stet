// The events that the running server answers from, and the changes that are made to them.
import cores
import ./book { Book }
import ./books { Books }
import ./journal { Journal }

// The filed events are only ever replaced whole, so no reply mixes two versions of the file.
pub shared port Live = Current { get, set_filed }

pub type Current { books: Books, journal: Journal? }

pub fn Current.new(take known: Books, take kept: Journal? = none) -> Current {
  Current { books: known, journal: kept }
}

fn Current.get(self) -> Books { @books }

fn Current.set_filed(edit self, take filed: Frozen<Book>) { @books.filed = filed }

// Compares on another thread, so that checks are still answered.
pub fn refuse_conflict(filed: Frozen<Book>) {
  proposed = Books { filed, recorded: Live.get().recorded }
  found = cores.compute(() => proposed.conflict()) else fail NoAnswer {}
  if found is some(conflict) { fail conflict }
}
