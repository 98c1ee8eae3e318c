// Decides which edition a customer may use today.
import ./days { Day }
import ./denial { Denial }
import ./edition { Edition }
import ./history { History }
import ./perpetual
import ./replay { Basis, Grant }

pub type Verdict =
  | allow(edition: Edition, basis: Basis, through: Day)
  | allow_forever(Edition)
  | deny(Denial)

// Returns the last day before the customer would have less than this edition, which they have
// today.
fn expiry(grants: [Grant], edition: Edition, today: Day) -> Day {
  runs = days.merge(replay.days_with(grants, edition))
  run = runs.first_where(run => run.has(today)) else panic("a grant covers today")
  run.last
}

// The highest edition wins. If the customer both owns and rents it, owning wins, as it never
// expires.
pub fn decide(history: History, release: Day, today: Day) -> Verdict {
  grants = replay.grants(history)
  current = grants.filter(grant => grant.days.has(today))
  if perpetual.best_owned(grants, release, today) is some(owned)
      and current.all(grant => grant.edition <= owned) {
    return :allow_forever(owned)
  }

  best = current.max_by(grant => (grant.edition, Int(grant.basis)))
    else return :deny(denial.explain(history, grants, today))
  :allow(best.edition, best.basis, expiry(grants, best.edition, today))
}
