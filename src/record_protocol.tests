import ./both_files { BothFiles }
import ./samples { parse_rows }

const token = "fedcba9876543210"

// Returns the reply to a record of these words, if the files are left with these rows.
fn reply_to(words: [u8], filed: [Str] = [], recorded: [Str] = []) -> Text {
  entry = parse(concat(["record {token} ", words]), sha256.sha256(token)) catch refusal {
    return refusal.reply_line()
  }

  reply_line(
    entry,
    BothFiles { filed: parse_rows(filed), recorded: parse_rows(recorded) }.outcome(entry),
  )
}

test "the token is checked before anything else" {
  request = each("record", "record id=x", "record {token}0 x", "record id=x {token}")
  expect parse(request, sha256.sha256(token)) fails :bad_token
}

test "a malformed record gets the first error that applies" {
  expect reply_to(each("id=x id=x", "id= id=x", "id", "=x", "ID=x", "customer=x note=hi"))
    == "error bad_request\n"
  expect reply_to(each("", "customer=x", "id= customer=1")) == "error bad_id\n"
  expect reply_to(concat(["customer=1 id=", [0xff]])) == "error bad_id\n"
  expect reply_to(each("id=x", "id=x customer=-1")) == "error bad_customer\n"
  expect reply_to("id==a=b customer=007") == "rejected customer=7 id==a=b reason=bad_date\n"
}

test "a bad cell is rejected by its column" {
  (rest, reason) = each(
    ("edition=gold", "bad_kind"),
    ("kind=cancel months=1 edition=pro", "bad_edition"),
    ("kind=payment edition=pro through=2027-01-05", "bad_through"),
    ("kind=gift refunds=p edition=pro", "bad_months"),
    ("kind=refund edition= refunds=", "bad_refunds"),
  )
  expect reply_to("id=c customer=5 date=2027-01-06 {rest}\r\n")
    == "rejected customer=5 id=c reason={reason}\n"
}

test "an event is recorded only if the journal has it, and a conflict in either file comes first" {
  words = "id=c customer=1 date=2027-01-06 kind=cancel"
  (same, other) = ("c,1,2027-01-06,cancel,,,,", "c,1,2027-01-06,failed_payment,,,,")
  conflict = "rejected customer=1 id=c reason=conflict\n"
  expect reply_to(words, filed: [other]) == conflict
  expect reply_to(words, recorded: [other]) == conflict
  expect reply_to(words, [same], ["c2,1,2027-01-06,cancel,,,,", "c,2,2027-01-06,cancel,,,,"])
    == "rejected customer=1 id=c reason=not_saved\n"
  expect reply_to(words, recorded: [same]) == "recorded customer=1 id=c\n"
}

test "a refund or an upgrade is noted if neither file has anything of its customer's to match it" {
  others: List<Str> = [
    "p,1,2027-01-01,payment,pro,2027-01-31,,",
    "r,1,2027-01-02,refund,,,,p",
    "u,1,2027-06-01,upgrade,pro,,,",
    "t,1,2026-12-01,trial,basic,2026-12-31,,",
    "g,1,2027-02-01,gift,basic,,1,",
    "q,2,2027-02-01,payment,basic,2027-02-28,,",
  ]
  (value, note) = each(
    ("p", ""),
    ("u", ""),
    ("2027-01-01", ""),
    ("2027-01-31", ""),
    (each("r", "t", "g", "q", "x", "2026-12-31", "2027-02-01"), " note=unmatched"),
  )
  (words, row) = if value.has('-') {
    ("date={value} kind=upgrade edition=pro", "x,1,{value},upgrade,pro,,,")
  } else {
    ("date=2027-01-06 kind=refund refunds={value}", "x,1,2027-01-06,refund,,,,{value}")
  }

  expected = "recorded customer=1 id=x{note}\n"
  expect reply_to("id=x customer=1 {words}", others, [row]) == expected
  expect reply_to("id=x customer=1 {words}", [], others + [row]) == expected
}
