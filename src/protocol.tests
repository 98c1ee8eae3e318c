// Takes drawn histories the whole way: from the text of an events file to the line of a reply.
import random
import ./event_file
import ./history { Fact, Gift }
import ./model
import ./samples { parse_rows, header }

const token = "0123456789abcdef"

// Days from January 1970 to the first of this month. Every fourth year is a leap year until 2100.
fn month_start(month: Int) -> Int {
  lengths = [31, 28, 31, 30, 31, 30, 31, 31, 30, 31, 30, 31]
  var total = 0
  for earlier in 0..month {
    total += lengths[earlier % 12] + if earlier % 48 == 25 { 1 } else { 0 }
  }

  total
}

// Returns the months since January 1970, and the days since that month's first.
fn month_and_offset(day: Int) -> (Int, Int) {
  var month = day / 31
  while month_start(month + 1) <= day { month += 1 }
  (month, day - month_start(month))
}

fn written(day: Int) -> Text {
  if day == -1 { return "1969-12-31" }
  (month, offset) = month_and_offset(day)
  "{1970 + month / 12}-{(month % 12 + 1).zero_pad(2)}-{(offset + 1).zero_pad(2)}"
}

fn months_of(gift: Gift) -> Int { max(gift.day_count / 28, 1) }

// A file can only give whole months. One that would end on a day that its last month lacks ends
// with that month.
fn in_whole_months(fact: Fact) -> Fact {
  :gift(gift) = fact else return fact
  (month, offset) = month_and_offset(gift.date)
  last_month = month + months_of(gift)
  end = min(month_start(last_month) + offset, month_start(last_month + 1) - 1)
  :gift(Gift { ..gift, day_count: end - gift.date })
}

fn row(customer: Int, index: Int, fact: Fact) -> Text {
  cells = match fact {
    :trial(it) => "{written(it.days.first)},trial,{it.edition},{written(it.days.last)},,"
    :payment(it) => "{written(it.days.first)},payment,{it.edition},{written(it.days.last)},,"
    :upgrade(it) => "{written(it.date)},upgrade,{it.edition},,,"
    :gift(it) => "{written(it.date)},gift,{it.edition},,{months_of(it)},"
    :refund(it) if it.through == history.keeps_nothing => "{written(it.date)},refund,,,,{it.charge}"
    :refund(it) => "{written(it.date)},refund,,{written(it.through)},,{it.charge}"
    :failed_payment(day) => "{written(day)},failed_payment,,,,"
    :cancel(day) => "{written(day)},cancel,,,,"
  }

  "{index},{customer},{cells}"
}

// Each history is the customer's with its number. They use the same ids, and their rows are mixed
// up, some are repeated, and they're split between the events file and the journal.
fn both_files_of(histories: [List<Fact>], edit rng: random.Rng) -> BothFiles {
  var rows = List<Text>()
  for customer, facts in histories {
    for index, fact in facts { rows.grow_by(1 + rng.below(2), row(customer, index, fact)) }
  }

  rng.shuffle(edit rows)
  split = rng.below(rows.size + 1)
  BothFiles { filed: parse_rows(rows[..split]), recorded: parse_rows(rows[split..]) }
}

fn expected_reply(customer: Int, release: Int, verdict: Verdict) -> Text {
  (word, rank, reason, expires): (Str, Int, Text, Text) = match verdict {
    :deny(denial) => ("deny", -1, denial.name, "none")
    :allow_forever(edition) => ("allow", edition.rank, "paid_year", "never")
    :allow(edition, basis, through) => ("allow", edition.rank, basis.name, written(through))
  }

  edition = ["none", "basic", "pro"][rank + 1]
  asked = "customer={customer} release={written(release)}"
  "{word} {asked} edition={edition} reason={reason} expires={expires}\n"
}

test "the reply to a check agrees with the model, whatever else is in either file" (seed: u64) {
  var rng = random.new(seed)
  histories = List.filled_by(3, _ => model.random_facts(edit rng))
  known = both_files_of(histories, edit rng)
  token_hash = sha256.sha256(token)
  customer = rng.below(3)
  facts = histories[customer].map(fact => in_whole_months(fact))
  for check in model.daily_checks(facts, edit rng) {
    verdict: Verdict = if facts.is_empty() { :deny(:unknown_customer) } else { check.expected }
    request = "check {token} {customer} {written(check.release)}"
    expect respond(request, token_hash, known, check.today)
      == expected_reply(customer, check.release, verdict)
  }
}

const sample: [u8] = embed "../sample.csv"

// Returns the reply on January 6, 2027.
fn reply_from(file: [u8], question: Str) -> Text? {
  known = BothFiles { filed: Frozen.of(event_file.parse(try file.utf8())) }
  today = (time.Date.parse("2027-01-06") else panic("that's a date")).day_number()
  respond("check {token} {question}", sha256.sha256(token), known, today)
}

test "sample.csv gives the replies that README.md shows" {
  expect reply_from(sample, "1042 2025-10-01")
    == "allow customer=1042 release=2025-10-01 edition=pro reason=paid_year expires=never\n"
  expect reply_from(sample, "3001 2027-01-01")
    == "allow customer=3001 release=2027-01-01 edition=pro reason=upgraded expires=2027-12-31\n"
  expect reply_from(sample, "4500 2027-01-01")
    == "allow customer=4500 release=2027-01-01 edition=basic reason=grace expires=2027-01-14\n"
  expect reply_from(sample, "1042 2027-01-01")
    == "deny customer=1042 release=2027-01-01 edition=none reason=release_too_new expires=none\n"
  expect reply_from(sample, "5120 2027-01-01")
    == "allow customer=5120 release=2027-01-01 edition=pro reason=paid expires=2027-01-31\n"
}

test "a whole refund of p12 leaves p1" {
  payments = "{header}\np1,1,2027-01-01,payment,pro,2027-12-31,,\n"
    + "p12,1,2026-11-01,payment,basic,2026-11-30,,"
  expect reply_from(payments + each("", "\nr1,1,2027-01-03,refund,,,,p12\n"), "1 2027-01-01")
    == "allow customer=1 release=2027-01-01 edition=pro reason=paid expires=2027-12-31\n"
}

test "quoted notes on one line hide nobody" {
  january = "2027-01-01,payment,basic,2027-01-31,,"
  note = `"paid, by check"`
  file = "{header},note\np,1,{january},{note}\np,2,{january},\np,3,{january},{note}\n"
  customer = each(1, 2, 3)
  expect reply_from(file, "{customer} 2027-01-01")
    == "allow customer={customer} release=2027-01-01 edition=basic reason=paid expires=2027-01-31\n"
}
