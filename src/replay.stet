// Replays a history into grants, each of which lets the customer use an edition on some days.
import ./days { Span }
import ./edition { Edition }
import ./history { History, Payment, Upgrade }

// Why a grant was made. If two give the same edition on a day, the one listed later is reported.
pub type Basis = trial | paid | upgraded

pub data Grant { days: Span, edition: Edition, basis: Basis }

// Returns what the money bought. An upgrade raises the rest of each paid period that it falls in,
// so one whose payment hasn't arrived yet buys nothing.
fn purchases(payments: [Payment], upgrades: [Upgrade]) -> List<Grant> {
  var bought = List<Grant>()
  for payment in payments {
    bought.push(Grant { days: payment.days, edition: payment.edition, basis: :paid })
    for upgrade in upgrades {
      if payment.days.has(upgrade.date) and upgrade.edition > payment.edition {
        rest = Span { first: upgrade.date, last: payment.days.last }
        bought.push(Grant { days: rest, edition: upgrade.edition, basis: :upgraded })
      }
    }
  }

  bought
}

pub fn grants(history: History) -> List<Grant> {
  trials =
    history.trials.map(trial => Grant { days: trial.days, edition: trial.edition, basis: :trial })
  trials + purchases(history.payments, history.upgrades)
}

// Returns the unbroken runs of days on which the grants give this edition or a higher one.
pub fn runs(granted: [Grant], edition: Edition) -> List<Span> {
  days.merge(granted.filter(grant => grant.edition >= edition).map(grant => grant.days))
}
