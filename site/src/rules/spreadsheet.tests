import ./helpers { SmallJob, dropped_zeros, members, odd_quotes, sheet_of, stores }
import ./labels { labels_for }
import ./mailing { Mailing }
import ./near_misses { near_misses }
import ./typed_list { read_list }

fn zips(list: MailingList) -> List<Int> { list.pieces.map(piece => Int(piece.zip)) }

fn reports(list: MailingList) -> List<(Int, Problem)> {
  list.skipped.map(entry => (entry.line, entry.problem))
}

test "only the ZIP code column gives codes, and the other cells make the address" {
  list = sheet_of(members)
  expect zips(list) == [44240, 45661, 44303] and list.skipped.is_empty()
  expect list.sources.map(row => row.address) == [
    "Lee, Ann, 9 Elm St, Kent, 10234",
    "Bo Day, 12345 US 23, Piketon, 43215",
    "Cy Orr, PO Box 43215, Akron",
  ]
}

expect read_sheet(members, Choices { has_headings: true }).pieces.is_empty()

test "a row gives its count of pieces, if there's room for them all" {
  list = sheet_of(stores)
  expect zips(list) == List.filled(1200, 43215) + List.filled(149, 44107) + [44113, 45208, 45208]
  expect reports(list) == [(5, :bad_count_cell), (6, :bad_count_cell), (7, :too_many)]
  expect list.sources[1200].address == "East"
  expect sheet_of(stores.replace("48651", "48650")).pieces.size == 50_000
}

test "a count is a whole number from 1 up, with commas only at its thousands" {
  expect sheet_of("ZIP,Count\n43215,{each("12", " 12\u{a0}", "012")}").pieces.size == 12
  for count in ["0", " ", "-1", "+1", "1.5", "1e3", "1,5", "1,2000", ",200", "1 200", "x 2"] {
    expect reports(sheet_of("ZIP\tCount\n43215\t{count}")) == [(2, :bad_count_cell)]
  }

  for count in ["50,001", "2,000,000", "99999999999999999999"] {
    expect reports(sheet_of("ZIP\tCount\n43215\t{count}")) == [(2, :too_many)]
  }
}

test "a ZIP cell has one code and nothing else" {
  expect zips(sheet_of("ZIP\n43215-0042\n432150042\n\u{a0}02134 ")) == [43215, 43215, 2134]
  cell = each("", "43215 44101", "43215 x 2", "OH 43215", "43215-12", "2134-0042", "21", "'2134")
  expect reports(sheet_of("Name,ZIP\nAnn,{cell}", restores_zeros: each(false, true)))
    == [(2, :bad_zip_cell)]
}

test "a row that doesn't fit the headings is reported at its first line" {
  list = sheet_of(odd_quotes + "\n\"Gus\nRoy\"")
  expect zips(list) == [44240, 45202, 45202]
  expect list.skipped == [
    Skipped { line: 4, text: "Lee, Bo,43215", problem: :extra_cells },
    Skipped { line: 5, text: `"Cy,44107`, problem: :broken_quote },
    Skipped { line: 9, text: "Flo,", problem: :bad_zip_cell, cell: :zip("") },
    Skipped { line: 10, text: "\"Gus\nRoy\"", problem: :missing_cells },
  ]
}

test "dropped zeros are restored only when that's asked for" {
  expect reports(sheet_of(dropped_zeros))
    == [(2, :short_zip_cell), (3, :short_zip_cell), (4, :bad_zip_cell)]
  list = sheet_of(dropped_zeros + "\n501, 501 ", restores_zeros: true)
  expect zips(list) == [2134, 501, 2134, 501] and reports(list) == [(4, :bad_zip_cell)]
  expect list.sources[3].cells == ["501", " 00501 "]
}

fn cells_at_fault(text: Str) -> List<FaultyCell?> {
  sheet_of(text).skipped.map(entry => entry.cell)
}

test "a report has the cell at fault, as it was written" {
  expect cells_at_fault(dropped_zeros) == [:zip("2134"), :zip("501"), :zip("21")]
  expect cells_at_fault(stores) == [:count("0"), :count(""), :count("48651")]

  // The ZIP cell is reported before the count, and no cell is if the row doesn't fit the headings.
  expect cells_at_fault("Count,ZIP\nx,\" 4,2\"\nx\nx,y,z") == [:zip(" 4,2"), none, none]
}

type Times = Int where 1 <= it <= 3

type Written = good(Zip, Times) | two_lines(Zip) | blank | no_code | no_count | huge | extra | short

// The row under "ID,Count,ZIP", the codes that it should give, and what should be said of it.
fn row_for(written: Written) -> (Text, List<Int>, Problem?) {
  match written {
    :good(zip, times) => ("10001,{times},{zip.zero_pad(5)}", List.filled(times, Int(zip)), none)
    :two_lines(zip) => ("\"a,1,44240\nb\",1,{zip.zero_pad(5)}", [zip], none)
    :blank => (" ,", [], none)
    :no_code => ("10001,10001,", [], :bad_zip_cell)
    :no_count => ("10001,,44240", [], :bad_count_cell)
    :huge => ("10001,50001,44240", [], :too_many)
    :extra => ("10001,1,44240,", [], :extra_cells)
    :short => ("1,44240", [], :missing_cells)
  }
}

test "in any mix, each row gives its pieces or is reported, and never both" (rows: List<Written>) {
  var text = "ID,Count,ZIP\n", pieces = List<(Int, Int)>(), problems = List<(Int, Problem)>()
  for written in rows {
    (row, codes, mistake) = row_for(written)
    line: Int = text.count("\n") + 1
    text.add("{row}\n")
    pieces.append(codes.map(code => (line, code)))
    if mistake is some(problem) { problems.push((line, problem)) }
  }

  list = sheet_of(text)
  expect list.pieces.map(piece => (list.sources[piece.number - 1].line, Int(piece.zip))) == pieces
  expect reports(list) == problems
}

test "a spreadsheet is sorted just as its codes and counts are when typed" (job: SmallJob) {
  runs = job.zips_and_counts()
  lines = runs.map(((zip, count)) => "{zip} x {count}").join("\n")
  rows = runs.map(((zip, count)) => "{count},10001,{zip},a@b.c").join("\n")
  typed = Mailing(read_list(lines), job.card())
  sheet = Mailing(sheet_of("Copies,ID,ZIP,Email\n{rows}"), job.card())
  expect sheet.plan.trays == typed.plan.trays and sheet.plan.postage == typed.plan.postage
  expect labels_for(sheet) == labels_for(typed)
  expect near_misses(sheet, 100) == near_misses(typed, 100)
}

test "rows with ditto marks are each reported, whichever column has them" {
  text = each(
    "Name,City,ZIP\nAnn,Kent,44240\nBo,\",44240\nCy,\",44240\nDi,Akron,44303",
    "Name,ZIP,City\nAnn,44240,Kent\nBo,44240,\"\nCy,44240,\"\nDi,44303,Akron",
  )

  list = sheet_of(text.replace(",", each(",", "\t")))
  expect zips(list) == [44240, 44303] and reports(list) == [(3, :broken_quote), (4, :broken_quote)]
}

table Cell  | text: Str {
  plain     | "Kent"
  empty     | ""
  ditto     | `"`
  quoted    | `"Lee, Ann"`
  no_text   | `""`
  suffix    | `", Jr"`
  two_lines | "\"9 Elm St\nSuite 2\""
}

// Each row has a code of its own, so a row that was swallowed by another can't go unseen.
test "each row gives its piece, unless it has a ditto mark and is reported" (rows: [[Cell; 3]; 5]) {
  (zip_column, separator, line_end) = (each(0..=3), each(",", "\t"), each("\n", "\r\n", "\r"))
  var headings: List<Text> = ["A", "B", "C"], lines = List<Int>()
  headings.insert(zip_column, "ZIP")
  var text = headings.join(separator)
  for at, row in rows {
    var cells = row.map(cell => Text(cell.text))
    cells.insert(zip_column, "4424{at}")
    lines.push(text.count("\n") + 2)
    text.add("\n{cells.join(separator)}")
  }

  list = sheet_of(text.replace("\n", line_end))
  var kept = List<Int>()
  for at, row in rows {
    is_reported = list.skipped.any(entry => entry.line == lines[at])
    if is_reported { expect row.has(:ditto) } else { kept.push(44240 + at) }
  }

  expect zips(list) == kept
}

// The first two quotes are on one line, so they make a cell.
expect zips(sheet_of("ZIP,A,B\n44240,\",\", Jr\"")) == [44240]
