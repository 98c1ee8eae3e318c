// The billing rules, by example. Each history is written as rows of the events file.
import random
import time
import ./samples { parse_rows }

fn day(date: Str) -> Day {
  (time.Date.parse(date) else panic("that's a date")).day_number()
}

// Returns customer 1's verdict in a few words.
fn on(today: Str, rows: [Str], release: Str = "2025-06-01") -> Text {
  question = Question { customer: 1, release: day(release) }
  match parse_rows(rows).by_customer.verdict(question, day(today)) {
    :allow(edition, basis, through) => "{edition} {basis} {time.Date.from_day_number(through)}"
    :allow_forever(edition) => "{edition} forever"
    :deny(denial) => "{denial}"
  }
}

const january = "jan,1,2026-01-01,payment,basic,2026-01-31,,"
const february = "feb,1,2026-02-01,payment,basic,2026-02-28,,"
const march = "mar,1,2026-03-01,payment,basic,2026-03-31,,"
const upgrade = "up,1,2026-01-10,upgrade,pro,,,"

test "a payment covers both ends of its period, for its own customer" {
  expect on("2025-12-31", [january]) == "not_started"
  expect on(each("2026-01-01", "2026-01-31"), [january]) == "basic paid 2026-01-31"
  expect on("2026-02-01", [january]) == "expired"
  expect on("2026-01-01", [january.replace(",1,", ",2,")]) == "unknown_customer"
}

test "the expiry runs on through renewals, and stops at a gap" {
  expect on("2026-01-05", [march, january, february]) == "basic paid 2026-03-31"
  expect on("2026-01-05", [march, january]) == "basic paid 2026-01-31"
}

test "a trial gives its edition until it ends" {
  trial = "t,1,2025-12-25,trial,pro,2026-01-07,,"
  expect on("2026-01-07", [trial, january]) == "pro trial 2026-01-07"
  expect on("2026-01-08", [trial, january]) == "basic paid 2026-01-31"
  expect on("2026-01-08", [trial]) == "trial_ended"
  expect on("2026-01-07", [trial.replace("pro", "basic"), january]) == "basic paid 2026-01-31"
}

test "an upgrade raises the rest of the paid period that it falls in" {
  rows = [upgrade, january, february]
  expect on("2026-01-09", rows) == "basic paid 2026-02-28"
  expect on("2026-01-10", rows) == "pro upgraded 2026-01-31"
  expect on("2026-02-01", rows) == "basic paid 2026-02-28"
  expect on("2026-01-10", [upgrade]) == "not_started"
}

fn refund(charge: Str, date: Str) -> Text { "refund-{charge},1,{date},refund,,,,{charge}" }

test "a refund removes its payment's days, and leaves those on either side" {
  rows: List<Str> = [refund("feb", "2026-01-20"), january, february, march]
  expect on("2026-01-31", rows) == "basic paid 2026-01-31"
  expect on(each("2026-02-01", "2026-02-28"), rows) == "refunded"
  expect on("2026-03-01", rows) == "basic paid 2026-03-31"
  expect on("2026-04-01", rows) == "expired"
}

test "refunding either half of a double charge leaves the month" {
  rows: List<Str> = [
    january,
    january.replace("jan", "again"),
    refund(each("jan", "again"), "2026-01-02"),
  ]
  expect on("2026-01-15", rows) == "basic paid 2026-01-31"
}

test "refunding an upgrade leaves its payment, but refunding the payment leaves nothing" {
  expect on("2026-01-15", [january, upgrade, refund("up", "2026-01-12")]) == "basic paid 2026-01-31"
  expect on("2026-01-15", [january, upgrade, refund("jan", "2026-01-12")]) == "refunded"
}

test "a refund of an unknown payment, or of another customer's, removes nothing" {
  expect on("2026-01-15", [january, refund("feb", "2026-01-12")]) == "basic paid 2026-01-31"
  expect on("2026-01-15", [january, "r,2,2026-01-12,refund,,,,jan"]) == "basic paid 2026-01-31"
}

fn failure(date: Str) -> Text { "failure-{date},1,{date},failed_payment,,,," }

fn cancel(date: Str) -> Text { "cancel-{date},1,{date},cancel,,,," }

test "a failed renewal earns 14 days, however often it's retried" {
  rows: List<Str> = [january, failure("2026-02-01"), failure("2026-02-08"), failure("2026-02-15")]
  expect on("2026-01-31", rows) == "basic paid 2026-02-14"
  expect on(each("2026-02-01", "2026-02-14"), rows) == "basic grace 2026-02-14"
  expect on("2026-02-15", rows) == "payment_failed"
  expect on("2026-02-10", rows + [february]) == "basic paid 2026-02-28"
}

test "a failure counts as a renewal from a period's last week until its grace would end" {
  expect on("2026-02-14", [january, failure(each("2026-01-25", "2026-02-14"))])
    == "basic grace 2026-02-14"
  expect on("2026-02-14", [january, failure(each("2026-01-24", "2026-02-15"))]) == "expired"
}

test "a failure earns nothing for someone who wasn't paying" {
  failed = failure("2026-02-01")
  expect on("2026-02-01", [failed]) == "not_started"
  expect on("2026-02-01", [january.replace("payment", "trial"), failed]) == "trial_ended"
}

test "a refund leaves the grace after its payment's days, whatever its date" {
  refunded = refund("jan", each("2026-01-20", "2026-02-01", "2026-02-02"))
  rows: List<Str> = [january, refunded, failure("2026-02-01")]
  expect on("2026-01-31", rows) == "refunded"
  expect on(each("2026-02-01", "2026-02-14"), rows) == "basic grace 2026-02-14"
  expect on("2026-02-15", rows) == "payment_failed"
}

test "grace keeps the upgraded edition, and outlasts a later refund" {
  rows: List<Str> = [january, upgrade, failure("2026-02-01"), refund("jan", "2026-02-02")]
  expect on("2026-02-03", rows) == "pro grace 2026-02-14"
}

test "grace is in the edition that the period ended in, even if the failure came first" {
  late_upgrade = "up,1,{each("2026-01-26", "2026-01-31")},upgrade,pro,,,"
  rows: List<Str> = [january, failure("2026-01-26"), late_upgrade]
  expect on("2026-01-31", rows) == "pro upgraded 2026-02-14"
  expect on("2026-02-01", rows) == "pro grace 2026-02-14"
}

test "an upgrade that was refunded by the day of the failure doesn't raise grace" {
  rows: List<Str> = [january, upgrade, refund("up", "2026-02-01"), failure("2026-02-01")]
  expect on("2026-02-01", rows) == "basic grace 2026-02-14"
}

test "an upgrade undoes a cancellation from an earlier day" {
  rows: List<Str> = [january, upgrade, failure("2026-02-01")]
  expect on("2026-02-01", rows + [cancel("2026-01-09")]) == "pro grace 2026-02-14"
  expect on("2026-02-01", rows + [cancel("2026-01-10")]) == "canceled"
}

test "refunding an upgrade doesn't bring back the cancellation that it undid" {
  rows: List<Str> = [january, cancel("2026-01-09"), upgrade, refund("up", "2026-01-11")]
  expect on("2026-02-01", rows + [failure("2026-02-01")]) == "basic grace 2026-02-14"
}

test "canceling keeps the paid days, and ends only grace" {
  rows: List<Str> = [january, cancel(each("2026-01-01", "2026-01-31")), failure("2026-02-01")]
  expect on("2026-01-31", rows) == "basic paid 2026-01-31"
  expect on("2026-02-01", rows) == "canceled"

  in_grace: List<Str> = [january, failure("2026-02-01"), cancel("2026-02-05")]
  expect on("2026-02-04", in_grace) == "basic grace 2026-02-04"
  expect on("2026-02-05", in_grace) == "canceled"
}

test "paying again undoes a cancellation" {
  rows: List<Str> = [january, cancel("2026-01-20"), march, failure("2026-04-01")]
  expect on("2026-04-01", rows) == "basic grace 2026-04-14"
  expect on("2026-04-15", rows) == "payment_failed"
}

test "a refunded period that hasn't begun doesn't hide what ended last" {
  prepaid: List<Str> = [march, refund("mar", each("2025-12-01", "2026-02-05", "2026-03-05"))]
  expect on("2026-02-28", prepaid) == "not_started"
  expect on("2026-02-28", prepaid + [january]) == "expired"
  expect on("2026-03-01", prepaid + [january]) == "refunded"
}

test "a cancellation from before a payment isn't blamed for the end of its grace" {
  rows: List<Str> = [cancel("2025-06-01"), january, failure("2026-02-01")]
  expect on("2026-02-15", rows + [refund("jan", "2026-02-02")]) == "payment_failed"
}

test "a refunded double charge isn't blamed for an ordinary lapse" {
  p = "p,1,2026-12-01,payment,basic,2026-12-31,,"
  q = "q,1,2026-12-01,payment,basic,2026-12-31,,"
  rows: List<Str> = [p, refund("q", "2027-01-02")]
  expect on("2027-01-06", rows + [q]) == "expired"
  expect on("2027-01-06", rows + [q, cancel("2026-12-20")]) == "canceled"
  expect on("2027-01-06", rows + [q.replace("basic", "pro")]) == "refunded"
  expect on("2027-01-06", rows + [q, refund("p", "2027-01-02")]) == "refunded"
}

test "a refund is no reason only if payments or upgrades still cover each of its days" {
  rows: List<Str> = ["both,1,2026-01-01,payment,basic,2026-02-28,,", refund("both", "2026-03-01")]
  expect on("2026-03-02", rows + [january, february.replace("basic", "pro")]) == "expired"
  expect on("2026-03-02", rows + [january.replace("01-31", "01-30"), february]) == "refunded"
  expect on("2026-03-02", rows + [january.replace("payment", "trial"), february]) == "refunded"

  twice = each(january.replace("jan,", "again,"), upgrade.replace("up,", "again,"))
  expect on("2026-02-02", [january, upgrade, twice, refund("again", "2026-02-01")]) == "expired"
}

const gift = "g,1,2026-01-10,gift,basic,,1,"  // 31 days

test "a gift starts at once for a customer who has less" {
  expect on("2026-01-10", [gift]) == "basic gift 2026-02-09"
  expect on("2026-02-10", [gift]) == "gift_ended"
  expect on("2026-01-10", [gift.replace("basic", "pro"), january]) == "pro gift 2026-02-09"
}

test "a gift waits behind paid time, and fills the gaps in it" {
  expect on("2026-01-10", [gift, january]) == "basic paid 2026-03-03"
  expect on("2026-02-01", [gift, january, march]) == "basic gift 2026-04-03"
}

test "two gifts add up, but one that's repeated doesn't" {
  expect on("2026-01-10", [gift, gift.replace("g,", "h,")]) == "basic gift 2026-03-12"
  expect on("2026-01-10", [gift, "h,1,2026-01-20,gift,pro,,1,"]) == "basic gift 2026-03-12"
  expect on("2026-01-10", [gift, gift]) == "basic gift 2026-02-09"
}

test "a refund doesn't move an earlier gift, and a later gift doesn't wait for refunded days" {
  expect on("2026-03-03", [january, gift, refund("jan", "2026-01-11")]) == "basic gift 2026-03-03"
  expect on("2026-01-10", [january, gift, refund("jan", "2026-01-10")]) == "basic gift 2026-02-09"
}

const november = "nov,1,2026-11-01,payment,basic,2026-11-30,,"

// Behind that payment, it's December 1 to 30.
const november_gift = "g,1,2026-11-05,gift,basic,,1,"

test "a renewal that a gift put off earns 14 days, however often it's retried" {
  retry = failure(each("2026-12-31", "2027-01-05", "2027-01-14"))
  rows: List<Str> = [november, november_gift, failure("2026-12-31"), retry]
  expect on("2026-12-30", rows) == "basic gift 2027-01-13"
  expect on(each("2026-12-31", "2027-01-06", "2027-01-13"), rows) == "basic grace 2027-01-13"
  expect on("2027-01-14", rows) == "payment_failed"
}

test "a failure counts from a gift's last week until its grace would end" {
  rows: List<Str> = [november, november_gift]
  expect on("2027-01-06", rows + [failure(each("2026-12-24", "2027-01-13"))])
    == "basic grace 2027-01-13"
  expect on("2027-01-06", rows + [failure(each("2026-12-23", "2027-01-14"))]) == "gift_ended"
}

test "a cancellation since the latest purchase ends a gift's grace" {
  rows: List<Str> = [november, november_gift, failure("2026-12-31")]
  expect on("2027-01-06", rows + [cancel("2026-10-31")]) == "basic grace 2027-01-13"
  expect on("2027-01-06", rows + [cancel(each("2026-11-01", "2026-11-02"))]) == "gift_ended"
  expect on("2027-01-06", rows + [cancel("2027-01-03")]) == "canceled"
  expect on("2027-01-06", rows + [cancel("2027-01-10")]) == "basic grace 2027-01-09"
}

test "a refund costs a gift its grace only by bringing the gift forward" {
  rows: List<Str> = [november, november_gift, failure("2026-12-31")]
  expect on("2027-01-06", rows + [refund("nov", "2026-11-20")]) == "basic grace 2027-01-13"
  expect on("2026-11-05", rows + [refund("nov", "2026-11-05")]) == "basic gift 2026-12-04"
  expect on("2027-01-06", rows + [refund("nov", "2026-11-05")]) == "gift_ended"
}

test "a gift earns no grace unless a payment has begun by its last day, and a trial earns none" {
  failed = failure("2027-01-01")
  rows: List<Str> = ["g,1,2026-12-01,gift,basic,,1,", failed]
  expect on("2027-01-06", rows) == "gift_ended"
  expect on("2027-01-06", rows + ["p,1,2027-01-01,payment,basic,2027-01-01,,"]) == "expired"

  trial: List<Str> = ["t,1,2026-12-01,trial,basic,2026-12-31,,", failed]
  expect on("2027-01-06", each(trial, trial + [november])) == "trial_ended"
}

test "grace is in the gift's edition, and follows only the last of its days" {
  expect on("2026-02-10", [january, february, gift.replace("basic", "pro"), failure("2026-02-10")])
    == "pro grace 2026-02-23"

  // This gift is spent on February, and on April 1 to 3.
  split: List<Str> = [january, gift, march, refund("mar", "2026-03-01")]
  expect on("2026-03-02", split + [failure("2026-03-01")]) == "refunded"
  expect on("2026-04-04", split + [failure("2026-04-17")]) == "basic grace 2026-04-17"
}

test "a gift doesn't wait behind another gift's grace" {
  rows: List<Str> = [november, november_gift, failure("2026-12-31")]
  expect on("2027-01-06", rows + ["h,1,2027-01-02,gift,basic,,1,"]) == "basic gift 2027-02-01"
}

test "a gift's grace stops with the calendar" {
  rows: List<Str> = [january, "g,1,9999-11-25,gift,basic,,1,", failure("9999-12-25")]
  expect on("9999-12-25", rows) == "basic grace 9999-12-31"
}

test "a gift that the calendar has no more room for earns grace after the last day it got" {
  life = "life,1,2026-12-15,payment,basic,9999-12-31,,"
  rows: List<Str> = [november, november_gift, life, refund("life", "2026-12-15")]
  expect on("2026-12-15", rows + [failure("2026-12-15")]) == "basic grace 2026-12-28"
}

test "a payment to the end of the calendar leaves no room for a gift or for grace" {
  rows: List<Str> = ["life,1,2026-01-01,payment,pro,9999-12-31,,", gift, failure("9999-12-31")]
  expect on("2026-01-10", rows) == "pro paid 9999-12-31"
}

const year = "year,1,2025-01-01,payment,basic,2025-12-31,,"

test "a paid year earns the releases up to its last day, once that day has come" {
  expect on("2025-12-30", [year]) == "basic paid 2025-12-31"
  expect on(each("2025-12-31", "9999-12-31"), [year]) == "basic forever"
  expect on("2027-01-01", [year, cancel("2025-01-02")], release: "2025-12-31") == "basic forever"
  expect on("2027-01-01", [year], release: "2026-01-01") == "release_too_new"
}

test "paid days add up across gaps, and each later one earns its releases" {
  short = year.replace("12-31", "12-30")
  expect on("2027-01-01", [short]) == "expired"
  expect on("2027-01-01", [short, march], release: "2026-03-31") == "basic forever"
  expect on("2026-03-10", [short, march], release: "2026-03-11") == "basic paid 2026-03-31"
}

test "free days, refunded days and days paid for twice don't make a year" {
  short = year.replace("12-31", "12-30")
  expect on("2027-01-01", [short, gift]) == "gift_ended"
  expect on("2027-01-01", [short, failure("2025-12-31")]) == "payment_failed"
  expect on("2027-01-01", [short, short.replace("year", "again")]) == "expired"
  expect on("2027-01-01", [year.replace("payment", "trial")]) == "trial_ended"
  expect on("2027-01-01", [year, refund("year", "2026-06-01")]) == "refunded"
}

test "an edition is owned only after a year of it, or of a higher one" {
  rows = [year, "up,1,2025-01-02,upgrade,pro,,,"]
  expect on("2025-12-31", rows) == "pro upgraded 2025-12-31"
  expect on("2026-01-01", rows) == "basic forever"
  expect on("2026-01-01", [year, "up,1,2025-01-01,upgrade,pro,,,"]) == "pro forever"
}

fn partial(charge: Str, date: Str, through: Str) -> Text {
  "partial-{charge}-{date},1,{date},refund,,{through},,{charge}"
}

const pro_year = "p1,1,2026-10-01,payment,pro,2027-09-30,,"

test "a partial refund keeps the days through its `through`" {
  through = each("2027-01-31", "2027-01-06")
  expect on("2027-01-06", [pro_year, partial("p1", "2027-01-06", through)]) == "pro paid {through}"
}

test "a partial refund is the reason once its kept days are over, even after a cancellation" {
  rows: List<Str> = [pro_year, partial("p1", "2027-01-06", each("2027-01-05", "2026-09-01"))]
  expect on("2027-01-06", rows) == "refunded"
  expect on("2027-01-06", rows + [cancel("2027-01-02")]) == "refunded"
}

test "a refund that undoes no day is never the reason" {
  december = "p,1,2026-12-01,payment,basic,2026-12-31,,"
  expect on("2027-01-06", [december, partial("p", "2026-12-20", each("2026-12-31", "2027-06-30"))])
    == "expired"
  expect on("2027-01-06", [december, partial("p", "2026-12-20", "2026-12-30")]) == "refunded"
}

test "an upgrade's refunded days are in the payment's edition, and it goes with the payment's" {
  (charge, through, verdict) = each(
    ("u1", "2027-01-10", "pro upgraded 2027-01-10"),
    ("u1", "2027-01-05", "basic paid 2027-02-28"),
    ("p1", "2027-01-20", "pro upgraded 2027-01-20"),
    ("p1", "2026-12-10", "refunded"),
  )
  rows: List<Str> = ["p1,1,2026-12-01,payment,basic,2027-02-28,,", "u1,1,2026-12-15,upgrade,pro,,,"]
  expect on("2027-01-06", rows + [partial(charge, "2027-01-04", through)]) == verdict
}

test "kept days count toward a paid year, and refunded ones don't" {
  two_years = "p,1,2025-01-01,payment,pro,2026-12-31,,"
  one_kept: List<Str> = [two_years, partial("p", "2026-01-10", "2025-12-31")]
  expect on("2027-01-06", one_kept, release: "2025-12-31") == "pro forever"
  expect on("2027-01-06", one_kept, release: "2026-01-01") == "release_too_new"

  short: List<Str> = [two_years, partial("p", "2026-01-10", "2025-12-30")]
  expect on("2027-01-06", short, release: each("2025-12-31", "2026-01-01")) == "refunded"
}

test "a second refund can take more days, and gives none back" {
  first = partial("jan", "2026-01-05", "2026-01-20")
  second = partial("jan", each("2026-01-04", "2026-01-06"), "2026-01-10")
  expect on("2026-01-10", [january, first, second]) == "basic paid 2026-01-10"
  expect on("2026-01-11", [january, first, second]) == "refunded"
}

test "a refund doesn't lend its date to days that another one undid" {
  trial = "t,1,2026-01-01,trial,basic,2026-01-14,,"
  early = partial("jan", "2026-01-05", each("2026-01-25", "2026-01-31"))
  expect on("2026-01-21", [january, trial, early, refund("jan", "2026-01-20")]) == "refunded"

  late = partial("jan", "2026-01-20", "2026-01-15")
  expect on("2026-01-21", [january, trial, refund("jan", "2026-01-05"), late]) == "trial_ended"
}

test "refunded days that another payment pays for are still paid, and are no reason" {
  rest = "rest,1,2026-01-21,payment,basic,2026-01-31,,"
  rows: List<Str> = [january, rest, partial("jan", "2026-02-01", "2026-01-20")]
  expect on("2026-01-20", rows) == "basic paid 2026-01-31"
  expect on("2026-02-02", rows) == "expired"
}

test "a gift waits behind kept days, and behind refunded ones only if it came before the refund" {
  expect on("2026-01-21", [january, gift, partial("jan", "2026-01-10", "2026-01-20")])
    == "basic gift 2026-02-20"

  rows: List<Str> = [january, gift, partial("jan", "2026-01-11", "2026-01-20")]
  expect on("2026-01-21", rows) == "refunded"
  expect on("2026-02-01", rows) == "basic gift 2026-03-03"
}

test "a partial refund leaves grace after the period as it was bought" {
  rows: List<Str> = [january, partial("jan", "2026-01-05", "2026-01-10")]
  expect on("2026-01-11", rows + [failure("2026-01-11")]) == "refunded"
  expect on("2026-02-01", rows + [failure("2026-02-01")]) == "basic grace 2026-02-14"
}

test "an upgrade raises grace unless its last day had been refunded by the failure" {
  (date, through, edition) = each(
    ("2026-02-01", "2026-01-30", "basic"),
    ("2026-02-01", "2026-01-31", "pro"),
    ("2026-02-02", "2026-01-30", "pro"),
  )
  rows: List<Str> = [january, upgrade, failure("2026-02-01"), partial("up", date, through)]
  expect on("2026-02-01", rows) == "{edition} grace 2026-02-14"
}

test "`through` may be at either end of the calendar" {
  life = "life,1,0000-01-01,payment,pro,9999-12-31,,"
  through = each("0000-01-01", "9999-12-31")
  expect on("0000-01-01", [life, partial("life", "2026-01-01", through)]) == "pro paid {through}"
  expect on("0000-01-01", [life, refund("life", "2026-01-01")]) == "refunded"
}

test "shuffling and repeating the rows changes no verdict" (seed: u64) {
  rows: List<Str> = [
    january,
    february,
    march,
    upgrade,
    gift,
    refund("feb", "2026-02-03"),
    failure("2026-04-01"),
    cancel("2026-04-05"),
  ]
  var rng = random.new(seed), mixed = rows + rows[rng.below(rows.size)..]
  rng.shuffle(edit mixed)
  for today in ["2026-01-15", "2026-02-15", "2026-03-15", "2026-04-02", "2026-04-05"] {
    expect on(today, mixed) == on(today, rows)
  }
}
