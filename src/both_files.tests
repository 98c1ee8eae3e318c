import ./samples { parse_rows }

fn both_files_of(filed: [Str], recorded: [Str]) -> BothFiles {
  BothFiles { filed: parse_rows(filed), recorded: parse_rows(recorded) }
}

const january = "p,1,2027-01-01,payment,basic,2027-01-31,,"
const cancel = "c,1,2027-01-02,cancel,,,,"

test "both files may have the same event, or two customers' events under one id" {
  expect both_files_of([january, cancel], [cancel, january, "p,2,2027-01-01,cancel,,,,"]).conflict()
    is none
}

test "different events under one customer's id conflict, by the line in each file" {
  (cell, changed) = each(("basic", "pro"), ("01-31", "01-30"), ("payment", "trial"))
  other = january.replace(cell, changed)
  expect both_files_of([cancel, "", january], [cancel, other]).conflict()
    == Conflict { filed_line: 4, recorded_line: 3 }
}
