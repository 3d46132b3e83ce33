// The file that lists every entry that was left out.
import csv
import ./problems { Skipped }

spec fn spells(cells: [Text], entry: Skipped) -> Bool {
  [line, text, advice] = cells else return false
  line.to_int() == entry.line and text == entry.text and advice == entry.problem.advice
}

pub fn left_out_file(entries: [Skipped]) -> Text {
  // After the heading, each entry is written once, in order, and no other row is.
  claim csv.Writer.write_row.calls.size == 1 + entries.size
  claim before csv.Writer.write_row(_, cells) {
    written = csv.Writer.write_row.calls.size
    written == 0 or entries.get(written - 1) is some(entry) and spells(cells, entry)
  }

  var writer = csv.Writer.for_people(',', [:general, :words])
  writer.write_row(["Line", "Entry", "Problem"])
  for entry in entries {
    writer.write_row(["{entry.line}", entry.text, entry.problem.advice])
  }

  writer.take_text()
}

test "a spreadsheet won't run an entry, or drop its zero" {
  entry = each("=1+1", "@SUM(A1)", "0213")
  rows = csv.rows(left_out_file([Skipped { line: 1200, text: entry, problem: :not_a_zip }]), ',')
  expect rows[1] == ["1200", "'{entry}", "A ZIP code has five digits, or nine with its +4."]
}

test "any entries read back from the file" (entries: List<Skipped>) {
  rows = csv.rows(left_out_file(entries), ',')
  expect rows[1..].map(row => csv.unescape_formula(row[1])) == entries.map(entry => entry.text)
}
