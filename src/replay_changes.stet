// Proofs that compare a replay with and without a cancellation or a refund.
part of replay

// A refund takes away only what its charge bought. Gifts and failures that are dated on or after
// the refund are another matter, since they never had that payment to build on.
pub proof fn refund_removes_only_its_purchase(before: History, after: History, refund: Refund) {
  require after == History { ..before, refunds: after.refunds }
  require history.has_one_more(after.refunds, before.refunds, refund)
  require every gift in before.gifts { gift.date < refund.date }
  require every failure in before.failures { failure < refund.date }
  require grants(before) returns _, grants(after) returns _

  claim every grant in grants(before) {
    grants(after).has(grant) or any purchase in purchases(before.payments, before.upgrades) {
      purchase.grant == grant
        and (refund.charge == purchase.charge or refund.charge == purchase.payment)
    }
  }

  bought = purchases(before.payments, before.upgrades)
  prove every gift in before.gifts {
    standing(bought, before.refunds, gift.date) == standing(bought, after.refunds, gift.date)
  } by {
    filter_same(
      bought,
      it => it.stands(before.refunds, gift.date),
      it => it.stands(after.refunds, gift.date),
    )
  }

  same_gifts(before, after, bought)
  prove every failure in before.failures {
    every it in bought {
      it.stands(before.refunds, failure) == it.stands(after.refunds, failure)
    }
  }

  prove every grant in grace(before, bought) { grace(after, bought).has(grant) }

  prove every grant in unrefunded(bought, before.refunds, days.end_of_calendar) {
    unrefunded(bought, after.refunds, days.end_of_calendar).has(grant)
      or any it in bought { it.grant == grant and it.is_undone_by(refund) }
  }
}

proof fn same_gifts(a: History, b: History, bought: [Purchase]) {
  require b == History { ..a, refunds: b.refunds }, are_purchases(bought, a.payments, a.upgrades)
  require every gift in a.gifts {
    standing(bought, a.refunds, gift.date) == standing(bought, b.refunds, gift.date)
  }

  require gifted(a, bought) returns _, gifted(b, bought) returns _

  claim gifted(a, bought) == gifted(b, bought)

  prove every n in 0..a.gifts.size + 1 {
    gifted.given(a, bought).after(n).placed == gifted.given(b, bought).after(n).placed
  }
}
