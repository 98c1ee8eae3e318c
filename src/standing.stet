// Decides which edition a customer may use today.
import ./days { Day }
import ./edition { Edition }
import ./history { History }
import ./replay { Basis, Grant }

pub type Denial = unknown_customer | not_started | trial_ended | expired

pub type Verdict = allow(edition: Edition, basis: Basis, through: Day) | deny(Denial)

// Returns the last day before the customer would have less than this edition, which they have
// today.
fn expiry(grants: [Grant], edition: Edition, today: Day) -> Day {
  runs = replay.runs(grants, edition)
  run = runs.first_where(run => run.has(today)) else panic("a grant covers today")
  run.last
}

// Explains a denial by whatever ended last.
fn denial(grants: [Grant], today: Day) -> Denial {
  ended = grants.filter(grant => grant.days.last < today)
  latest = ended.max_by(grant => (grant.days.last, Int(grant.basis))) else return :not_started
  match latest.basis {
    :trial => :trial_ended
    :paid | :upgraded => :expired
  }
}

pub fn decide(history: History, today: Day) -> Verdict {
  grants = replay.grants(history)
  current = grants.filter(grant => grant.days.has(today))
  best = current.max_by(grant => (grant.edition, Int(grant.basis)))
    else return :deny(denial(grants, today))
  :allow(best.edition, best.basis, expiry(grants, best.edition, today))
}
