import random
import ./samples { header }

const header_with_note = "{header},note"

// Returns the file's events, in the order of its rows.
fn events_in(file: Str) -> List<Event> {
  parsed = parse(file)
  parsed.sightings.map((key, sighting) => copy parsed.by_customer.events(key.0)[sighting.index])
}

// Returns the line and the column for which these rows are refused.
fn fault(rows: Str) -> (Int, Text)? {
  _ = parse("{header}\n{rows}\n") catch csv.RecordError(e) { return (e.line, e.column) }
  none
}

// Returns what's logged if this file is refused.
fn refusal(file: Str) -> Text? {
  _ = parse(file) catch e { return "{e}" }
  none
}

// Returns the line that the log names.
fn refused_line(file: Str) -> Int? {
  message = try refusal(file)
  (try message.cut_text(", on line ").1).cut(' ').0.to_int()
}

test "a bad cell is refused by its line and column" {
  expect fault(",1,2027-01-01,payment,pro,2027-01-31,,") == (2, "id")
  expect fault("p,ann,2027-01-01,payment,pro,2027-01-31,,") == (2, "customer")
  expect fault("p,1,2027-02-30,payment,pro,2027-03-31,,") == (2, "date")
  expect fault("p,1,2027-01-01,barter,pro,2027-01-31,,") == (2, "kind")
  expect fault("p,1,2027-01-01,payment,gold,2027-01-31,,") == (2, "edition")
  expect fault("p,1,2027-01-01,payment,,2027-01-31,,") == (2, "edition")
  expect fault("p,1,2027-01-01,payment,pro,,,") == (2, "through")
  expect fault("p,1,2027-01-01,payment,pro,2026-12-31,,") == (2, "through")
  expect fault("u,1,2027-01-01,upgrade,pro,2027-01-31,,") == (2, "through")
  expect fault("g,1,2027-01-01,gift,pro,,{each("", "0", "-1", "9223372036854775807")},")
    == (2, "months")
  expect fault("p,1,2027-01-01,payment,pro,2027-01-31,1,") == (2, "months")
  expect fault("r,1,2027-01-01,refund,,,,") == (2, "refunds")
  expect fault("c,1,2027-01-01,cancel,,,,p") == (2, "refunds")
  expect fault("c,1,2027-01-01,cancel,pro,,,") == (2, "edition")
  expect fault("r,1,2027-01-01,refund,,{each("soon", "2027-02-30")},,p") == (2, "through")
  expect fault("c,1,2027-01-01,cancel,,2027-01-31,,") == (2, "through")
}

test "of a row's bad cells, the log names an empty id, then an unwanted cell, then `through`" {
  (row, logged) = each(
    (",1,2027-01-01,cancel,pro,,,", "id: can't be empty"),
    ("p,1,2027-01-01,payment,,,1,p", "months: must be empty for this kind of event"),
    ("t,1,2027-01-01,trial,,,,", "through: can't be empty"),
    ("g,1,2027-01-01,gift,,,0,", "edition: can't be empty"),
    ("g,1,2027-01-01,gift,pro,,0,", "months: must be at least 1"),
    ("g,1,9999-12-06,gift,pro,,1,", "months: runs past the year 9999"),
  )
  expect refusal("{header}\n{row}\n") == "{logged}, on line 2"
}

test "spaces, blank rows and CR LF are allowed" {
  expect events_in("{header}\r\n\r\n,,,,,,,\r\np , 1, 2027-01-01, payment, pro, 2027-01-01, ,\r\n")
    == events_in("{header}\np,1,2027-01-01,payment,pro,2027-01-01,,")
}

test "a file needs its header, even if it has no events" {
  expect events_in("{header}\n").is_empty()
  expect refusal(header) == cut_off_on(1)
  expect parse(each("", "\n", "p,1,2027-01-01,payment,pro,2027-01-31,,")) fails _
}

test "a row may be repeated, but not contradicted" {
  basic = "p,1,2027-01-01,payment,basic,2027-01-31,,\n"
  pro = basic.replace("basic", "pro")
  expect fault(basic + basic) is none
  expect fault(each(basic + pro, pro + basic)) == (3, "id")
  expect fault(basic + pro.replace(",1,", ",2,")) is none
}

test "refunds that differ in `through` are different events" {
  whole = "r,1,2027-01-06,refund,,,,p\n"
  partial = "r,1,2027-01-06,refund,,{each("0000-01-01", "2027-01-31", "9999-12-31")},,p\n"
  expect fault(partial + partial) is none
  expect fault(partial + each(whole, "r,1,2027-01-06,refund,,2027-01-30,,p")) == (3, "id")
}

test "columns may come in any order, and extra ones are ignored" {
  expect events_in(
    "note,refunds,months,through,edition,kind,date,customer,id\nhi,,2,,pro,gift,2027-01-01,1,g\n"
  ) == events_in("{header}\ng,1,2027-01-01,gift,pro,,2,")
}

test "a header that names a column twice is refused" {
  expect parse("{header},date\nc,1,2027-01-01,cancel,,,,,2028-01-01\n") fails _
}

fn gifted_days(date: Str, months: Int) -> Int? {
  [event] = events_in("{header}\ng,1,{date},gift,pro,,{months},")[..] else return none
  if event.fact is :gift(gift) { gift.day_count } else { none }
}

test "a gift's months are those of the calendar" {
  expect gifted_days("2027-02-01", 1) == 28
  expect gifted_days("2028-02-01", 1) == 29
  expect gifted_days("2027-01-31", 1) == 28
  expect gifted_days("2027-03-01", 12) == 366
}

fn cut_off_on(line: Int) -> Text {
  "the last row may be cut off, on line {line} (if it's whole, end it with a line break)"
}

test "a last cell with text in it needs a line break, and an empty one doesn't" {
  payments = "{header}\np1,1,2027-01-01,payment,pro,2027-12-31,,\n"
    + "p12,1,2026-11-01,payment,basic,2026-11-30,,"
  expect refusal("{payments}\nr1,1,2027-01-03,refund,,,,{each("p1", "p1 ", `"p1"`, "p1\r")}")
    == cut_off_on(4)
  expect refusal("{payments}\nr1,1,2027-01-03,refund,,,,p12{each("\n", "\r\n")}") is none
  expect refusal("{payments}{each("", " ", `""`)}") is none
}

test "a refund's empty `through` needs a line break, if it's the last cell" {
  payment = "id,customer,date,kind,edition,months,refunds,through\n"
    + "p1,1,2026-10-01,payment,pro,,,2027-09-30\n"
  refund = "r1,1,2027-01-06,refund,,,p1,"
  expect refusal("{payment}{refund}{each("", " ", `""`)}") == cut_off_on(3)
  expect refusal("{payment}{refund}{each("2027-01-31\n", "\n", "\r\n", "\n ")}") is none
  expect refusal("{payment}{refund}\nc1,1,2027-01-06,cancel,,,,") is none
}

// A good file, as the cells that are written on each of its lines.
data Sheet { lines: List<List<Text>>, line_break: Text }

// It has each kind of event and a column of notes, in any order, and some cells are quoted.
fn random_sheet(edit rng: random.Rng) -> Sheet {
  var rows: List<Str> = [
    "t1,10,2026-10-01,trial,pro,2026-10-14,,,",
    "p12,10,2026-11-01,payment,basic,2026-11-30,,,paid; by check",
    "u1,10,2026-11-10,upgrade,pro,,,,",
    "g1,21,2026-11-15,gift,basic,,12,,a prize",
    "r1,10,2026-11-20,refund,,,,p12,",
    "r2,10,2026-11-21,refund,,2026-11-25,,u1,in part",
    "f1,21,2026-12-01,failed_payment,,,,,declined",
    "c1,21,2026-12-02,cancel,,,,,",
  ]
  var columns = List.filled_by(9, column => column), lines = List<List<Text>>()
  rng.shuffle(edit rows)
  rng.shuffle(edit columns)
  rows.insert(0, header_with_note)
  for row in rows {
    cells = row.split(',').list()
    lines.push(columns.map(column => {
      cell = cells[column].replace(";", ",")
      if cell.has(',') or rng.below(4) == 0 { "\"{cell}\"" } else { cell }
    }))
  }

  Sheet { lines, line_break: if rng.below(2) == 0 { "\n" } else { "\r\n" } }
}

fn Sheet.first_lines(self, count: Size) -> Text {
  @lines[..count].map(cells => cells.join(",") + @line_break).join("")
}

fn Sheet.file(self) -> Text { @first_lines(@lines.size) }

test "a file that's cut off in any cell is refused by that line" (seed: u64) {
  var rng = random.new(seed)
  sheet = random_sheet(edit rng)
  expect events_in(sheet.file()).size == 8
  for index, cells in sheet.lines {
    var written = sheet.first_lines(index)
    for cell in cells {
      for size in 1..=cell.size {
        if cell[..size] != `""` {
          expect refusal(written + cell[..size]) == cut_off_on(index + 1)
        }
      }

      written.add("{cell},")
    }
  }
}

test "wherever a file is cut off, it gives no event that the whole file doesn't" (seed: u64) {
  var rng = random.new(seed)
  file = random_sheet(edit rng).file()
  whole = events_in(file)
  for size in 0..file.size {
    events = events_in(file[..size]) catch _ { continue }
    expect events == whole[..events.size]
  }
}

fn broken_cell_on(line: Int) -> Text {
  "a cell has a line break inside it, on line {line} (look for a stray quote)"
}

test "two ditto marks are refused by the line of the first" {
  january = "2027-01-01,payment,basic,2027-01-31,,"
  file = "{header_with_note}\np,1,{january},\"\np,2,{january},\np,3,{january},\""
  expect refusal(file + each("\n", "")) == broken_cell_on(2)
}

test "a line break in any cell is refused by the line where its row begins" (seed: u64) {
  var rng = random.new(seed), sheet = random_sheet(edit rng)
  sheet.lines.insert(1 + rng.below(sheet.lines.size), List.filled(9, ""))
  (index, column) = (rng.below(sheet.lines.size), rng.below(9))
  var cell = sheet.lines[index][column].replace(`"`, "")
  cell.insert(rng.below(cell.size + 1), ["\n", "\r\n", "\r", "\n \n"][rng.below(4)])
  sheet.lines[index][column] = "\"{cell}\""
  expect refusal(sheet.file()) == broken_cell_on(index + 1)
}

test "stray quotes on any lines are refused by the first of them" (seed: u64) {
  var rng = random.new(seed), sheet = random_sheet(edit rng)
  first = rng.below(sheet.lines.size)
  for index in first..sheet.lines.size {
    if index == first or rng.below(3) == 0 { sheet.lines[index][rng.below(9)] = `"` }
  }

  // The wording depends on the other quotes on that line.
  expect refused_line(sheet.file()) == first + 1
}

test "a quote or a CR that's misplaced in another way is refused in CSV's own words" {
  row = "{header_with_note}\n\nc,1,2027-01-01,cancel,,,,,"
  expect parse("{row}a 5\" disk\n") fails csv.ParseError { line: 3, kind: :bare_quote }
  expect parse("{row}one\rtwo\n") fails csv.ParseError { line: 3, kind: :bare_cr }
}

test "a line of only spaces is skipped, before the header, between rows or at the end" {
  (first, second) = ("p,1,2027-01-01,payment,pro,2027-01-31,,", "c,1,2027-01-02,cancel,,,,")
  expect events_in("  \n{header}\n{first}\n  \n{second}\n  ")
    == events_in("{header}\n{first}\n{second}\n")
}

// Puts blank lines anywhere, and perhaps a byte order mark before them all.
fn Sheet.padded_file(self, edit rng: random.Rng) -> Text {
  blanks = ["", " ", "  ", "\t", " \t "]
  var padded = copy self
  for _ in 0..rng.below(12) {
    padded.lines.insert(rng.below(padded.lines.size + 1), [blanks[rng.below(blanks.size)]])
  }

  ["", "\u{feff}"][rng.below(2)] + padded.file() + blanks[rng.below(blanks.size)]
}

// Returns the number of the first line that has this text.
fn line_with(file: Str, text: Str) -> Int {
  1 + (file.lines().find_where(line => line.contains(text)) else panic("a line has it"))
}

test "blank lines change no event, and count in line numbers" (seed: u64) {
  var rng = random.new(seed), sheet = random_sheet(edit rng)
  expect events_in(sheet.padded_file(edit rng)) == events_in(sheet.file())

  sheet.lines[1 + rng.below(8)] = List.filled(each(1, 9), each("wrong", `"wrong`))
  file = sheet.padded_file(edit rng)
  expect refused_line(file) == line_with(file, "wrong")
}

test "a missing column is reported on the header's line" {
  expect refusal("\n\n{header.replace("kind,", "")}\n")
    == "kind: is missing from the header, on line 3"
}

test "any fault in a header is reported on its line, wherever that is" (seed: u64) {
  var rng = random.new(seed), sheet = random_sheet(edit rng)
  name = csv.column_names<Row>()[rng.below(8)]
  wrong: Text = each("misspelled", "{name},{name}", "{name}, {name}", "\"{name}")
  sheet.lines[0] = sheet.lines[0].map(cell => if cell.contains(name) { wrong } else { cell })
  file = sheet.padded_file(edit rng)
  expect refused_line(file) == line_with(file, "note")
}

fn cells_of(values: [Text]) -> Cells {
  Map.of(Column.all, column => (column, copy values[Int(column)].bytes))
}

// Returns the column for which the backend's cells are refused. A space stands between each two.
fn bad_column(values: Str) -> Column? {
  _ = Entry.of(cells_of(values.split(' ').map(value => "{value}"))) catch e {
    return match e {
      :bad_id => :id
      :bad_customer => :customer
      :bad_cell(_, _, column) => column
    }
  }

  none
}

test "sent cells are refused by the first that's missing, invalid or unwanted" {
  bad = each("", "é", "a\u{7f}", "\u{0}")
  expect bad_column("{bad} x x x x x x é") == :id
  expect bad_column("p {bad} x x x x x é") == :customer
  expect bad_column("p 1 {bad} x x x x é") == :date
  expect bad_column("p 1 2027-01-06 {bad} x x x é") == :kind
  expect bad_column("p 1 2027-01-06 payment {bad} x x é") == :edition
  expect bad_column("p 1 2027-01-06 cancel pro x x é") == :edition
  expect bad_column("p 1 2027-01-06 payment pro {bad} x é") == :through
  expect bad_column("p 1 2027-01-06 payment pro 2027-01-05 x é") == :through
  expect bad_column("p 1 2027-01-06 gift pro 2027-01-06 x é") == :through
  expect bad_column("p 1 2027-01-06 refund  soon x é") == :through
  expect bad_column("p 1 2027-01-06 refund  2027-01-05  p") is none
  expect bad_column("p 1 2027-01-06 gift pro  {bad} é") == :months
  expect bad_column("p 1 2027-01-06 gift pro  0 é") == :months
  expect bad_column("p 1 9999-12-06 gift pro  1 é") == :months
  expect bad_column("p 1 2027-01-06 refund   1 é") == :months
  expect bad_column("p 1 2027-01-06 refund    {bad}") == :refunds
  expect bad_column("p 1 2027-01-06 gift pro  1 p") == :refunds
  expect bad_column("p 1 2027-01-06 gift pro  1 ") is none
}

// A good row of any kind, with up to two cells swapped for odd ones.
fn random_values(edit rng: random.Rng) -> List<Text> {
  rests = [
    "trial,pro,2027-01-06,,", "payment,basic,9999-12-31,,", "upgrade,pro,,,", "gift,pro,,2,",
    "refund,,,,p", "refund,,2027-01-31,,p", "failed_payment,,,,", "cancel,,,,",
  ]
  odd = [
    "",
    "0",
    "-0",
    "-1",
    "007",
    "+5",
    "5.0",
    "1e2",
    "18446744073709551615",
    "18446744073709551616",
    "0000-01-01",
    "9999-12-31",
    "2027-01-05",
    "2027-1-6",
    "pro",
    "Pro",
    "cancel",
    "null",
    `\N`,
    `\.`,
    `"`,
    `""`,
    `"a"`,
    ",",
    `a,"b`,
    "=1",
    "'=1",
    "#",
  ]
  var values = "e,1,2027-01-06,{rests[rng.below(rests.size)]}".split(',').map(value => "{value}")
  for _ in 0..rng.below(3) { values[rng.below(8)] = odd[rng.below(odd.size)] }
  if rng.below(4) == 0 { values[0].push_char(Char(u8(33 + rng.below(94)))) }
  values
}

test "no good row means something else once it's cut off, whichever column is last" (seed: u64) {
  var rng = random.new(seed), columns = Column.all.map(column => column)
  rng.shuffle(edit columns)
  for _ in 0..20 {
    values = random_values(edit rng)
    var file = "{columns.map(column => column.name).join(",")}\n"
    row_start = file.size
    csv.add_exact_row(edit file, columns.map(column => values[Int(column)]), ',')
    whole = events_in(file) catch _ { continue }
    for size in row_start..file.size {
      events = events_in(file[..size]) catch _ { continue }
      expect events.is_empty() or events == whole
    }
  }
}

test "sent cells are accepted just when a file's would be, and their row reads back" (seed: u64) {
  var rng = random.new(seed)
  for _ in 0..50 {
    values = random_values(edit rng)
    var file = "{header}\n"
    csv.add_exact_row(edit file, values, ',')
    entry = Entry.of(cells_of(values)) catch _ {
      expect parse(file) fails _
      continue
    }

    expect events_in(file) == [entry.event]
    journal = "{header}\n{entry.row}\n"
    expect events_in(journal) == [entry.event]
    expect parse(journal).sightings.keys() == [(entry.event.customer, values[0])]
  }
}
