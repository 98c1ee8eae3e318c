// Decides which edition a customer may use today.
import ./days { Day }
import ./edition { Edition }
import ./history { History }

pub type Denial = unknown_customer | not_started | expired

pub type Verdict = allow(edition: Edition, through: Day) | deny(Denial)

pub fn decide(history: History, today: Day) -> Verdict {
  current = history.payments.filter(payment => payment.days.has(today))
  if current.max_by(payment => payment.edition) is some(best) {
    return :allow(best.edition, best.days.last)
  }

  has_started = history.payments.any(payment => payment.days.first <= today)
  :deny(if has_started { :expired } else { :not_started })
}
