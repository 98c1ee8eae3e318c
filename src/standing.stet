// Decides which edition a customer may use today.
import ./days { Day }
import ./denial { Denial }
import ./edition { Edition }
import ./entitlement
import ./history { History }
import ./perpetual
import ./replay { Basis, Grant }

pub type Verdict =
  | allow(edition: Edition, basis: Basis, through: Day)
  | allow_forever(Edition)
  | deny(Denial)

pub spec fn Verdict.allows(self, wanted: Edition) -> Bool {
  match self {
    :allow(edition, _, _) | :allow_forever(edition) => edition.rank >= wanted.rank
    :deny(_) => false
  }
}

// The first of the reasons that would let the customer use this edition.
pub spec fn first_reason(history: History, edition: Edition, day: Int) -> Basis? {
  if entitlement.is_upgraded(history, edition, day) { return :upgraded }
  if entitlement.is_subscribed(history, edition, day) { return :paid }
  if entitlement.is_gifted(history, edition, day) { return :gift }
  if entitlement.is_on_trial(history, edition, day) { return :trial }
  if entitlement.is_in_grace(history, edition, day) { :grace } else { none }
}

// Whether the verdict gives the edition, the reason and the expiry that the history calls for.
pub spec fn Verdict.is_right(self, history: History, release: Day, today: Day) -> Bool {
  (every edition: Edition {
    @allows(edition)
      == (entitlement.has_access(history, edition, today)
        or entitlement.has_earned(history, edition, release, today))
  })
    and match self {
      :allow(edition, basis, through) => first_reason(history, edition, today) == basis
        and not entitlement.has_earned(history, edition, release, today)
        and through >= today
        and (every day in today..=through { entitlement.has_access(history, edition, day) })
        and not entitlement.has_access(history, edition, through + 1)
      :allow_forever(edition) => entitlement.has_earned(history, edition, release, today)
      :deny(denial) => denial.is_founded(history, today)
    }
}

// Returns the last day before the customer would have less than this edition, which they have
// today.
fn expiry(grants: [Grant], edition: Edition, today: Day) -> Day {
  claim result >= today, not replay.gives(grants, edition, result + 1)
  claim every day in today..=result { replay.gives(grants, edition, day) }

  runs = days.merge(replay.days_with(grants, edition))
  run = runs.first_where(run => run.has(today)) else panic("a grant covers today")
  run.last
}

// The highest edition wins. If the customer both owns and rents it, owning wins, as it never
// expires.
pub fn decide(history: History, release: Day, today: Day) -> Verdict {
  claim result.is_right(history, release, today), result is not :deny(:unknown_customer)

  grants = replay.grants(history)
  prove perpetual.match_payments(grants, history)
  current = grants.filter(grant => grant.days.has(today))
  if perpetual.best_owned(grants, release, today) is some(owned)
      and current.all(grant => grant.edition <= owned) {
    return :allow_forever(owned)
  }

  best = current.max_by(grant => (grant.edition, Int(grant.basis)))
    else return :deny(denial.explain(history, grants, today))
  prove best.basis.is_founded(history, best.edition, today)
  :allow(best.edition, best.basis, expiry(grants, best.edition, today))
}
