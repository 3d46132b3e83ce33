import sim
import ./zip { Zip }

fn zips(text: Str) -> List<Int> { read_list(text).pieces.map(piece => Int(piece.zip)) }

fn problems(text: Str) -> List<Problem> { read_list(text).skipped.map(entry => entry.problem) }

test "codes may be on their own lines, or share one" {
  expect zips("43215\r\n\n 44101-1234, 02134;452021111\t43215 ")
    == [43215, 44101, 2134, 45202, 43215]
}

expect zips("Ann, Kent 44240\rBo, Ada 45810") == [44240, 45810]
expect zips("43215\u{a0}44101\nKent OH\u{a0}44240") == [43215, 44101, 44240]

test "a count repeats a code" {
  text = each("43215 x 2 44101", "43215x2, 44101", "43215 X2\n44101", "43215 × 2; 44101 x 1")
  expect zips(text) == [43215, 43215, 44101] and problems(text).is_empty()
}

test "an address is one piece, and its house number isn't a ZIP code" {
  list = read_list("43215\n12345 Elm St, Austin TX 78701\n\"Ann\",\"Kent\",\"44240\"")
  expect list.pieces.map(piece => (piece.number, piece.zip)) == [(1, 43215), (2, 78701), (3, 44240)]
  expect list.sources.map(source => source.address)
    == ["", "12345 Elm St, Austin TX 78701", `"Ann","Kent","44240"`]
}

test "what can't be read adds no piece, and is reported" {
  cases: List<(Text, Problem)> = [
    ("432", :not_a_zip),
    ("4321O x 3", :not_a_zip),
    ("2134", :four_digits),
    ("Name, ZIP", :no_final_zip),
    ("ZIP", :no_final_zip),
    ("12345 Elm St", :no_final_zip),
    ("PO Box 43215", :no_final_zip),
    ("9 Elm St, Suite 10100", :no_final_zip),
    ("9 Elm St, Ste 10100", :no_final_zip),
    ("9 Elm St, Unit 10100", :no_final_zip),
    ("Columbus 43215 x 10000", :no_final_zip),
    ("Codes: 43215 43216", :several_zips),
    ("43215 x", :bad_count),
    ("43215 x 0", :bad_count),
    ("43215 x -2", :bad_count),
    ("43215 x 1,200", :bad_count),
    ("43215 x 9223372036854775807", :too_many),
  ]

  for (text, problem) in cases { expect (zips(text).size, problems(text)) == (0, [problem]) }
}

test "a ZIP code isn't taken for a count that's missing" {
  text = each("43215 x, 44101", "43215x;44101", "\"43215 x\",\"44101\"", "43215 x,, 44101")
  expect zips(text).size == 0 and problems(text) == [:bad_count]
}

test "a pasted row's next cell isn't taken for a count that's missing" {
  text = each("43215 x\t44101", "43215\tx\t\t44101")
  expect (zips(text).size, problems(text)) == (0, [:bad_count])
}

// Three columns of a spreadsheet are still read, if the count can't be a ZIP code.
expect zips("43215,x,2") == [43215, 43215]

test "a stray count isn't taken for a ZIP code" {
  expect zips("43215 x 2 x 10000").is_empty() and problems("43215 x 2 x 10000") == [:bad_count]
  expect zips("43215\nx 10000") == [43215] and problems("43215\nx 10000") == [:not_a_zip]
}

test "a box's number isn't taken for a ZIP code, however the box is punctuated" {
  text = each("P.O.Box 43215", "Apt. 43215", "Box: 43215", "PO Box # 43215", "Box# 43215")
  expect zips(text).is_empty() and problems(text) == [:no_final_zip]
}

test "a room, a box or a total isn't taken for a ZIP code" {
  text = each("Ann, PO Box No. 43215", "Ann, POBox 43215", "9 Elm St, Room 10100", "Total: 12000")
  expect zips(text).is_empty() and problems(text) == [:no_final_zip]
}

expect zips(each("Ann, Sault Ste. Marie 49783", "Ann, Sault Ste.Marie 49783")) == [49783]

test "a word among several codes doesn't make them one address" {
  text = each("43215, 44107 and 45202", "43215 x 40, N/A, 44101", "Ann 43215, Bo 44101")
  expect zips(text).is_empty() and problems(text) == [:several_zips]
}

test "a column after the ZIP code isn't taken in its place" {
  expect problems("Ann,9 Elm St,Kent,OH,44240,Gold,10234") == [:several_zips]
}

test "a slip doesn't spoil the rest of its line" {
  list = read_list("\n43215, 441, 45202")
  expect list.pieces.size == 2
  expect list.skipped == [Skipped { line: 2, text: "441", problem: :not_a_zip }]
}

test "the list stops at its limit, and says so" {
  list = read_list("43215 x 49999\n44101\n44102\nAnn, Kent 44240")
  expect list.pieces.size == 50_000 and list.sources.all(source => source.address.is_empty())
  expect list.skipped.map(entry => (entry.line, entry.problem)) == [(3, :too_many), (4, :too_many)]
}

test "any codes read back as they were written" (codes: List<Zip>) {
  text = codes.map(code => code.zero_pad(5)).join(each("\n", ", "))
  expect zips(text) == codes.map(code => Int(code))
}

test "pieces are numbered from 1, whatever is pasted" (text: Text) {
  for at, piece in read_list("43215 {text}\n{text} 44101").pieces { expect piece.number == at + 1 }
}

type Times = Int where 1 <= it <= 3
type Gap = space | comma | semicolon | tab | line_feed | carriage_return | blank_line

type Typed =
  | code(Zip)
  | plus_four(Zip)
  | counted(Zip, Times)
  | address(Zip)
  | short_code
  | zero_count(Zip)
  | huge_count(Zip)
  | box(Zip)

table spelling_of(gap: Gap) -> Str {
  :space           => " "
  :comma           => ", "
  :semicolon       => ";"
  :tab             => "\t"
  :line_feed       => "\n"
  :carriage_return => "\r "
  :blank_line      => "\r\n\r\n"
}

// What the clerk writes, the codes that it should give, and what should be said of it.
fn written(typed: Typed) -> (Text, List<Int>, Problem?) {
  match typed {
    :code(zip) => (zip.zero_pad(5), [zip], none)
    :plus_four(zip) => ("{zip.zero_pad(5)}-0042", [zip], none)
    :counted(zip, times) => ("{zip.zero_pad(5)} x {times}", List.filled(times, Int(zip)), none)
    :address(zip) => ("Ann, 12345 Elm St, Kent {zip.zero_pad(5)}", [zip], none)
    :short_code => ("2134", [], :four_digits)
    :zero_count(zip) => ("{zip.zero_pad(5)} x 0", [], :bad_count)
    :huge_count(zip) => ("{zip.zero_pad(5)} x 50001", [], :too_many)
    :box(zip) => ("PO Box {zip.zero_pad(5)}", [], :no_final_zip)
  }
}

test "in any mix, each entry gives its pieces or is reported" (entries: List<(Typed, Gap)>) {
  var text = "", codes = List<Int>(), reports = List<Skipped>()
  for (typed, gap) in entries {
    (entry, given, mistake) = written(typed)
    margin = if typed is :address(_) | :box(_) { "\n" } else { "" }
    text.add(margin)
    line = text.replace("\r\n", "\n").bytes.count(byte => byte is '\r' | '\n') + 1
    text.add("{entry}{margin}{spelling_of(gap)}")
    codes.append(given)
    if mistake is some(problem) { reports.push(Skipped { line, text: entry, problem }) }
  }

  expect zips(text) == codes
  expect read_list(text).skipped == reports
}

const ways_to_write: List<Text> = [
  "ZIP", "ZIP-0042", "(ZIP)", "ZIP x 1", "Ann ZIP", "Ann Lee ZIP", "Ann Lee, ZIP", "Kent OH ZIP",
  "Ann Lee, 9 Elm St, Kent ZIP", "Ann Lee, 9 Elm St, Erie PA ZIP-0042", "Ann 9 Elm St Kent OH ZIP",
  "9 Elm St,Kent,OH,ZIP", "Dr Lee\tPO Box 7\tKent\tOhio\tZIP",
]

const ways_to_join: List<Text> = [
  " ",
  ", ",
  ";",
  "\t",
  " | ",
  "/",
  " - ",
  ". ",
  " & ",
  " and ",
  " and then ",
  " or ",
  " OR ",
  ", N/A or ",
  ", N/A, ",
  ", none, none, ",
  "\u{b}",
  "\u{2028}",
]

fn accounts_for(codes: [Zip], text: Str) -> Bool {
  list = read_list(text)
  codes.all(code => {
    list.pieces.any(piece => piece.zip == code)
      or list.skipped.any(entry => entry.text.contains(code.zero_pad(5)))
  })
}

test "however pieces share a line, each is kept or reported" (drawn: [Zip; 4]) {
  codes = drawn[..each(2..=4)]
  for way in ways_to_write {
    pieces = codes.map(code => way.replace("ZIP", code.zero_pad(5)))
    lines = ways_to_join.map(joint => pieces.join(joint))
    expect lines.filter(line => not accounts_for(codes, line)) == []
  }
}

test "an address's other long numbers don't cost it its piece" (number: Zip, zip: Zip) {
  starts: List<Text> = [
    "NUM Elm St,",
    "Ann, NUM W 5th Ave., Kent",
    "Ann, NUM Elm St Apt NUM, Kent",
    "Ann Lee NUM Lake Shore Euclid OH",
    "Ann, NUM 1/2 Detroit, Lakewood, Ohio",
    "Ann Lee, MD, NUM Euclid Ave, Cleveland OH",
    "Sandra Oh, NUM Elm St, Kent OH",
    "NUM,Ann,NUM Elm St,Kent,OH,",
    "NUM\tAnn Lee\tNUM\tElm St\tErie\tPA\t",
    "CUST-NUM,Ann,Kent,",
    "Ann, PO Box NUM, Kent",
    "Ann, PO Box NUM,",
    "9 Elm St #NUM, Kent",
  ]

  lines = starts.map(start => "{start.replace("NUM", number.zero_pad(5))} {zip.zero_pad(5)}")
  expect lines.filter(line => zips(line) != [zip] or not problems(line).is_empty()) == []
}

const things_with_numbers = """
  Box, P.O. Box, PO-Box, POBox, POB, P.O.B., PMB, Lockbox, Drawer, Apt, Apartment, Suite, Ste, Unit,
  Room, Rm, Building, Bldg, Department, Dept, Lot, Mail Stop, Account, Acct, Customer, Member, Ext,
  Ref No, Card Number, Total, Count, Qty, Quantity, Pieces
  """

test "a number that's named as something else is never a ZIP code" (number: Zip) {
  start = each("", "Ann, 9 Elm St, ", "Ann (")
  for thing in things_with_numbers.split(',') {
    marks: List<Text> = [" ", ". ", ": ", " : ", " - ", " # ", " #: ", " No. ", " Number ", "\t"]
    lines = marks.map(mark => "{start}{thing.trim()}{mark}{number.zero_pad(5)}")
    expect lines.filter(line => zips(line) != [] or problems(line) != [:no_final_zip]) == []
  }
}

type Cell = entry(Typed) | missing_count(Zip) | times_sign | count(Times) | blank

test "a spreadsheet's row means the same whether it's pasted or opened" (row: [Cell; 4]) {
  cells = row.map(cell => match cell {
    :entry(typed) => written(typed).0
    :missing_count(zip) => "{zip.zero_pad(5)} x"
    :times_sign => "x"
    :count(times) => "{times}"
    :blank => ""
  })

  meanings = entries_of(cells.join(each("\t", ";"))).map(entry => (entry.meaning, entry.is_address))
  expect meanings == entries_of(cells.join(",")).map(entry => (entry.meaning, entry.is_address))
}

// Does to some addresses on one line what the clerk is told to, and no more. In them, NUM stands
// for a number that isn't a ZIP code.
fn as_advised(addresses: [Text], joint: Str, number: Zip) -> Text {
  line = addresses.join(joint).replace("NUM", number.zero_pad(5))
  advice = (problems(line).first() else return line).advice
  gap = if advice.contains("each address its own line") { "\n" } else { joint }
  mark = if advice.contains("put # before a number") { "#" } else { "" }
  addresses.join(gap).replace("NUM", "{mark}{number.zero_pad(5)}")
}

const names: List<Text> = ["Ann Lee", "Ann Lee MD", "Buckeye Paper Co", "Sandra Oh", "NUM, Bo"]
const streets: List<Text> = ["NUM US 23", "NUM Elm St", "NUM", "(NUM) Elm", "NUM-0042 NUM Oak"]
const towns: List<Text> = ["Kent OH", "Piketon, Ohio", "Kent", "OH"]

test "a good address is kept, or is once its advice is followed" (number: Zip, zip: Zip) {
  gap = each(" ", ", ", "\t")
  for name in names {
    for street in streets {
      addresses = towns.map(town => [name, street, town, zip.zero_pad(5)].join(gap))
      lines = addresses.map(address => as_advised([address], "", number))
      expect lines.filter(line => zips(line) != [zip] or not problems(line).is_empty()) == []
    }
  }
}

test "addresses that share a line are all kept once its advice is followed" (codes: [Zip; 2]) {
  addresses = codes.map(code => "Ann Lee MD, NUM US 23, Piketon OH {code.zero_pad(5)}")
  for joint in ways_to_join {
    expect zips(as_advised(addresses, joint, 12345)) == [codes[0], codes[1]]
  }
}

fn lines_left_out(text: Str) -> List<Int> { read_list(text).skipped.map(entry => entry.line) }

test "a line that was pasted onto the end of another is left out, unless its number is marked" {
  text = """
    44101Bo Day, 1 Oak St, Akron OH 44303
    43215 x 200Bo Day, 1 Oak St, Akron OH 44303
    43215 x 200 Bo Day, 1 Oak St, Akron OH 44303
    Ann Lee, 12345B Elm St, Kent OH 44240
    Ann Lee, #12345B Elm St, Kent OH 44240
    Ann Lee, Apt 12345B, Kent OH 44240
    Bo Day, 12345 Oak St, Akron OH 44303
    43215, Cy Orr, Kent OH 44240
    43215 x 40, 44101
    """

  expect lines_left_out(text) == [1, 2, 3, 4]
  expect zips(text) == [44240, 44240, 44303, 44240] + List.filled(40, 43215) + [44101]
}

// This might mean 40,441.
expect zips("43215 x 40, 441").is_empty() and problems("43215 x 40, 441") == [:bad_count]

const spellings_of_code: List<Text> = ["ZIP", "ZIP-0042", "ZIP0042"]
const line_starts: List<Text> = ["", "45202, ", "45202\t", "Ann Lee ", "Ann, 9 Elm St, Kent OH "]

const next_lines: List<Text> = [
  "Bo Day, 1 Oak St, Akron OH ZIP",
  "Bo Day 1 Oak St Akron OH ZIP-0042",
  "Émile Roy\tAkron\tOH\tZIP",
  "Oak St Deli, Akron ZIP",
  "Xavier Roy ZIP",
  "PO Box 7, Akron, Ohio, ZIP",
  "B2B Supply, Akron OH ZIP",
]

// Some text that ends in a code or its count, and then whatever comes before the next line.
fn joins_after(code: Str) -> List<Text> {
  counts: List<Text> = [" x 200", "x2", " X 1", " ×3", "×3", "x 3", " x 12000", "\tx\t2", ",x,2"]
  gaps: List<Text> = ["", " ", ", ", "\t", ", 44101 ", "9 "]
  [Text(code)] + counts.flat_map(count => gaps.map(gap => "{code}{count}{gap}"))
}

test "no piece is lost in silence when a line runs on from a code or a count" (codes: [Zip; 2]) {
  code = spellings_of_code[each(0..3)].replace("ZIP", codes[0].zero_pad(5))
  start = sim.one_of(line_starts)
  rest = sim.one_of(next_lines).replace("ZIP", codes[1].zero_pad(5))
  lines = joins_after(code).map(join => "{start}{join}{rest}")
  expect lines.filter(line => zips(line) != [] or lines_left_out(line) != [1]) == []
}

test "a joined line with a digit in every word is read as codes, and the join is reported" {
  text = each("43215Xavier 44303", "43215 x 200Xavier 44303", "43215Bo 44303")
  expect zips(text) == [44303] and lines_left_out(text) == [1]
}

test "a marked number keeps its address, whatever it runs into" (number: Zip, zip: Zip) {
  marks: List<Text> = [
    "#", "# ", "Apt ", "Apt. ", "Suite - ", "PO-Box ", "P.O.B. ", "No. ", "Lot #",
  ]
  ends: List<Text> = ["B", "b Elm St", "-0042É", "x2", " x 2", " × 2 Elm St"]
  for mark in marks {
    lines = ends.map(end => "Ann, {mark}{number.zero_pad(5)}{end}, Kent OH {zip.zero_pad(5)}")
    expect lines.filter(line => zips(line) != [zip] or not problems(line).is_empty()) == []
  }
}

test "a number that's no code, or has no count, isn't taken for a join" {
  part = each(
    "1234B Elm St",
    "123456B Elm St",
    "12345-B Elm St",
    "12345 Xenia Ave",
    "12345 X St",
    "A12345B",
    "ann12345b@example.com",
    "330-555-0100 x 12",
  )

  expect zips("Ann Lee, {part}, Kent OH 44240") == [44240]
}

test "a × begins a count as an x does, but doesn't name the number after it" {
  expect zips("Ann, x 12345B, Kent OH 44240") == [44240]
    and problems("Ann x 44240") == [:no_final_zip]
  expect problems("Ann, × 12345B, Kent OH 44240") == [:several_zips]
    and zips("Ann, ×, Kent 44240") == [44240]
}
