// Decides which edition a customer may use today.
import ./days { Day }
import ./denial { Denial }
import ./edition { Edition }
import ./entitlement
import ./history { History }
import ./perpetual
import ./replay { Basis, Grant }

pub type Verdict =
  | allow(edition: Edition, basis: Basis, through: Day)
  | allow_forever(Edition)
  | deny(Denial)

pub spec fn Verdict.allows(self, wanted: Edition) -> Bool {
  match self {
    :allow(edition, _, _) | :allow_forever(edition) => edition.rank >= wanted.rank
    :deny(_) => false
  }
}

// Returns the last day before the customer would have less than this edition, which they have
// today.
fn expiry(grants: [Grant], edition: Edition, today: Day) -> Day {
  claim result >= today, not replay.gives(grants, edition, result + 1)
  claim every day in today..=result { replay.gives(grants, edition, day) }

  runs = days.merge(replay.days_with(grants, edition))
  run = runs.first_where(run => run.has(today)) else panic("a grant covers today")
  run.last
}

// The highest edition wins. If the customer both owns and rents it, owning wins, as it never
// expires.
pub fn decide(history: History, release: Day, today: Day) -> Verdict {
  // Nobody is denied what they've paid for, earned or are owed.
  claim every edition: Edition {
    if entitlement.has_paid_for(history, edition, today) { result.allows(edition) }
  }

  claim every edition: Edition {
    if entitlement.has_earned(history, edition, release, today) { result.allows(edition) }
  }

  claim every edition: Edition {
    if entitlement.is_on_trial(history, edition, today) { result.allows(edition) }
  }

  claim every edition: Edition {
    if entitlement.is_gifted(history, edition, today) { result.allows(edition) }
  }

  claim every edition: Edition {
    if entitlement.is_in_grace(history, edition, today) { result.allows(edition) }
  }

  // An expiry never cuts paid time short.
  claim if result is :allow(edition, _, through) {
    through >= today and not entitlement.has_paid_for(history, edition, through + 1)
  }

  // Nobody is let in for a reason that their events don't bear out.
  claim if result is :allow(edition, basis, _) { basis.is_founded(history, edition, today) }
  claim if result is :allow_forever(edition) {
    entitlement.has_earned(history, edition, release, today)
  }

  grants = replay.grants(history)
  prove perpetual.match_payments(grants, history)
  current = grants.filter(grant => grant.days.has(today))
  if perpetual.best_owned(grants, release, today) is some(owned)
      and current.all(grant => grant.edition <= owned) {
    return :allow_forever(owned)
  }

  best = current.max_by(grant => (grant.edition, Int(grant.basis)))
    else return :deny(denial.explain(history, grants, today))
  :allow(best.edition, best.basis, expiry(grants, best.edition, today))
}
