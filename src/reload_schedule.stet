// Chooses which version of the events file to read, and when. It's told what was seen and the time.
part of reloading

const still_time = 1s
const first_retry_delay = 1s
const longest_retry_delay = 1m

// Records wait during part of each reload, so frequent renames mustn't make reloads frequent.
const reload_interval = 1s

// This bounds the open files, if bad versions come faster than they can be read. It has to be more
// than the looks in `still_time` and `reload_interval` together.
const max_replaced = 64

// The file at the path. Each change to it begins a new one of these.
type Latest {
  version: Version?,           // none if it can't be opened
  due: MonotonicTime? = none,  // when to read it, unless it's in use
  retry_delay: Duration = first_retry_delay,
  // Whether it's unread and has never been seen to change. One that was written at the path and
  // then replaced may have been given up halfway, and would be still for that reason alone.
  is_worth_keeping: Bool = false,
}

fn Latest.wait_until_still(edit self, changed_at: MonotonicTime) { @due = changed_at + still_time }

// If it changed while it was being read, it's due already, and that time stands.
fn Latest.retry_later(edit self, now: MonotonicTime) {
  if @due is not none { return }
  @due = now + @retry_delay
  @retry_delay = min(@retry_delay * 2, longest_retry_delay)
}

// A version that another took the place of before it was read. It's due along with that one, which
// is tried first.
type Replaced { version: Version, due: MonotonicTime }

type Schedule {
  latest: Latest,
  replaced: List<Replaced> = [],  // oldest first, and all newer than the version in use
  rests_until: MonotonicTime,
}

// Starts the wait for a still second again. Returns whether the version that was at the path is
// kept, to be read if this one isn't fit.
fn Schedule.note_change(edit self, take found: Version?, now: MonotonicTime) -> Bool {
  is_another_file =
    found is some(new) and not (@latest.version is some(last) and last.stat.is_same_file(new.stat))
  Latest { version, is_worth_keeping, .. } =
    replace(edit @latest, Latest { version: found, is_worth_keeping: is_another_file })
  @latest.wait_until_still(changed_at: now)

  if not (is_another_file and is_worth_keeping) { return false }
  @replaced.push(Replaced { version: version else return false, due: now + still_time })
  if @replaced.size > max_replaced { _ = @replaced.remove(0) }
  true
}

type Due = latest | replaced(Version)

// Returns the newest version that's due. A replaced one is handed over, so it's tried just once.
fn Schedule.next_due(edit self, now: MonotonicTime) -> Due? {
  if now < @rests_until { return none }
  if @latest.due is some(time) and time <= now { return :latest }
  index = try @replaced.find_last_where(other => other.due <= now)
  :replaced(@replaced.remove(index).version)
}

// No older version may follow this one.
fn Schedule.note_in_use(edit self, version: Version, began: MonotonicTime) {
  @replaced.retain(other => other.version.seen_at > version.seen_at)
  @rests_until = began + reload_interval
}
