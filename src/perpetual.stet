// The permanent use of older releases that a full paid year earns.
import ./days { Day, Span }
import ./edition { Edition }
import ./entitlement
import ./history { History }
import ./replay { Grant }

const days_in_paid_year = 365

pub spec fn is_paid_day(grants: [Grant], edition: Edition, day: Int) -> Bool {
  any grant in grants {
    grant.basis is :paid | :upgraded and grant.gives(edition, day)
  }
}

// Whether the grants' paid days are exactly the history's.
pub spec fn match_payments(grants: [Grant], history: History) -> Bool {
  every edition: Edition {
    every day: Int {
      is_paid_day(grants, edition, day) == entitlement.has_paid_for(history, edition, day)
    }
  }
}

// Prepaid days count only once they've come, or a customer could be told "never expires" on the
// first day of a year and ask for a refund on the second.
fn paid_so_far(grants: [Grant], edition: Edition, today: Day) -> List<Span> {
  claim every day: Int {
    days.covers(result, day) == (day <= today and is_paid_day(grants, edition, day))
  }

  days.through(replay.days_with(grants.filter(grant => grant.is_paid()), edition), today)
}

pub fn owns(grants: [Grant], edition: Edition, release: Day, today: Day) -> Bool {
  claim every history: History {
    if match_payments(grants, history) {
      result == entitlement.has_earned(history, edition, release, today)
    }
  }

  paid = paid_so_far(grants, edition, today)
  prove every history: History {
    if match_payments(grants, history) {
      days.days_covered(paid, days.end_of_calendar)
        == entitlement.paid_days(history, edition, today)
    }
  } by {
    counts_agree(paid, history, edition, today, days.end_of_calendar)
  }

  prove every span in paid { days.covers(paid, span.last) }
  days.count(paid) >= days_in_paid_year and paid.any(span => release <= span.last)
}

// Returns the highest edition in which the customer owns this release.
pub fn best_owned(grants: [Grant], release: Day, today: Day) -> Edition? {
  claim every history: History {
    if match_payments(grants, history) and result is some(best) {
      entitlement.has_earned(history, best, release, today)
    }
  }

  claim every history: History {
    every edition: Edition {
      if match_payments(grants, history)
          and entitlement.has_earned(history, edition, release, today) {
        result is some(best) and best >= edition
      }
    }
  }

  Edition.all().filter(edition => owns(grants, edition, release, today)).max()
}

proof fn counts_agree(paid: [Span], history: History, edition: Edition, today: Day, last: Int) {
  claim if every day: Int {
    days.covers(paid, day) == (day <= today and entitlement.has_paid_for(history, edition, day))
  } {
    days.days_covered(paid, last) == entitlement.paid_days(history, edition, min(last, today))
  }

  decreases last - days.start_of_calendar + 1

  if last >= days.start_of_calendar { counts_agree(paid, history, edition, today, last - 1) }
}
