// Replays a history into grants, each of which lets the customer use an edition on some days.
import ./days { Day, Span }
import ./edition { Edition }
import ./history { History, Payment, Refund, Upgrade }

// Why a grant was made. If two give the same edition on a day, the one listed later is reported.
pub type Basis = trial | paid | upgraded

pub data Grant { days: Span, edition: Edition, basis: Basis }

// What one charge bought. `charge` is its id, and `payment` is the id of the payment for those
// days, which differs only for an upgrade.
pub data Purchase { grant: Grant, charge: Text, payment: Text }

// An upgrade buys an edition and no days, so it also goes when the payment under it is refunded.
pub fn Purchase.is_undone_by(self, refund: Refund) -> Bool {
  refund.charge == @charge or refund.charge == @payment
}

// Returns what the money bought, before refunds. An upgrade raises the rest of each paid period
// that it falls in, so one whose payment hasn't arrived yet buys nothing.
pub fn purchases(payments: [Payment], upgrades: [Upgrade]) -> List<Purchase> {
  var bought = List<Purchase>()
  for payment in payments {
    paid = Grant { days: payment.days, edition: payment.edition, basis: :paid }
    bought.push(Purchase { grant: paid, charge: payment.id, payment: payment.id })
    for upgrade in upgrades {
      if payment.days.has(upgrade.date) and upgrade.edition > payment.edition {
        rest = Span { first: upgrade.date, last: payment.days.last }
        raised = Grant { days: rest, edition: upgrade.edition, basis: :upgraded }
        bought.push(Purchase { grant: raised, charge: upgrade.id, payment: payment.id })
      }
    }
  }

  bought
}

fn unrefunded(bought: [Purchase], refunds: [Refund]) -> List<Grant> {
  refunded = Set.of(refunds.map(refund => refund.charge))
  bought
    .filter(purchase => not refunded.has(purchase.charge) and not refunded.has(purchase.payment))
    .map(purchase => purchase.grant)
}

pub fn grants(history: History) -> List<Grant> {
  trials =
    history.trials.map(trial => Grant { days: trial.days, edition: trial.edition, basis: :trial })
  bought = purchases(history.payments, history.upgrades)
  trials + unrefunded(bought, history.refunds)
}

// Returns the unbroken runs of days on which the grants give this edition or a higher one.
pub fn runs(granted: [Grant], edition: Edition) -> List<Span> {
  days.merge(granted.filter(grant => grant.edition >= edition).map(grant => grant.days))
}
