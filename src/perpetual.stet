// The permanent use of older releases that a full paid year earns.
import ./days { Day }
import ./edition { Edition }
import ./replay { Grant }

const days_in_paid_year = 365

// Prepaid days count only once they've come, or a customer could be told "never expires" on the
// first day of a year and ask for a refund on the second.
pub fn owns(grants: [Grant], edition: Edition, release: Day, today: Day) -> Bool {
  paid = replay.days_with(grants.filter(grant => grant.is_paid()), edition)
  so_far = days.through(paid, today)
  days.count(so_far) >= days_in_paid_year and so_far.any(span => release <= span.last)
}

// Returns the highest edition in which the customer owns this release.
pub fn best_owned(grants: [Grant], release: Day, today: Day) -> Edition? {
  Edition.all().filter(edition => owns(grants, edition, release, today)).max()
}
