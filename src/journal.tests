import ./samples { header }

const payment = "p9,9,2027-01-01,payment,pro,2027-01-31,,"

// Returns what's logged if this journal is refused.
fn refusal(contents: [u8]) -> Text {
  _ = parse(contents) catch e { return "{e}" }
  "accepted"
}

test "wherever a journal is cut off, it gives just the rows that have their line break" {
  journal = "{header}\n{payment}\nré,9,2027-01-02,refund,,,,\"p\"\"9\"\nc,9,2027-01-03,cancel,,,,\n"
  zeros = List.filled(each(0, 5), u8(0))
  for size in 0..=journal.size {
    kept = journal.bytes[..size]
    row_count = max(kept.count(byte => byte == '\n') - 1, 0)
    expect parse(kept + zeros).by_customer.events(9).size == row_count
  }
}

test "another header is refused, even one that an events file may have" {
  other = each("{header},note", "customer,id,date,kind,edition,through,months,refunds")
  expect refusal(other + each("", "\n")) == "the header isn't {header}, on line 1"
  expect refusal(" \n{other}\n") == "the header isn't {header}, on line 2"
  expect refusal(each("\n", "hello\n", "hello", "{payment}\n")).contains(", on line ")
}

test "a journal may have been saved by a spreadsheet" {
  expect parse("\u{feff}{header}\r\n{payment}\r\n,,,,,,,\r\n").by_customer.events(9).size == 1
}

test "a damaged line that has its line break is refused by its number" {
  damaged: List<u8> = each(
    concat([payment.replace("payment", "paymnt")]),
    concat([payment.replace("pro", "basic")]),
    concat([payment[..20]]),
    concat(["\"", payment]),
    concat([[0xff], payment]),
  )
  expect refusal(concat(["{header}\n{payment}\n", damaged, "\n"])).contains(", on line 3")
}
