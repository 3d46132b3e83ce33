// Reads a pasted mailing list. Whatever can't be read is reported, and is never guessed at.
import unicode
import ./address { doubt_about }
import ./columns { Choices, headings_in }
import ./lines { lines_of }
import ./numbers { read_whole_number }
import ./presort { Piece }
import ./rows { Row, are_in_line_order, body_rows, heading_row }
import ./zip { Zip, read_zip }

part spreadsheet
part spreadsheet_spec

// The list is sorted again at each keystroke, which is too slow for more than this.
pub const max_pieces = 50_000

pub table Problem | advice: Str {
  not_a_zip       | "A ZIP code has five digits, or nine with its +4."
  four_digits     | "It has only four digits. A spreadsheet may have dropped a leading zero."
  no_final_zip    | "End an address with its ZIP code. A number after Box, Room or Total isn't one."
  several_zips    | "It may have several ZIP codes. Give each address its own line, or put # before a number that isn't a ZIP code."
  bad_count       | "Straight after the x, write a whole number from 1 up, with no comma or tab."
  too_many        | "It would take the list past 50,000 pieces."
  // These are for a spreadsheet's rows.
  broken_quote    | "A cell that begins with a quote must end with one. Write any quote inside it twice, and write out a ditto mark in full."
  extra_cells     | "It has more cells than the heading row. Remove the extra ones, or put quotes round a cell that was split."
  missing_cells   | "It has fewer cells than the heading row. Give it a cell for each column, even an empty one."
  bad_zip_cell    | "Its ZIP code cell needs one ZIP code, such as 43215 or 43215-1234, and nothing else."
  short_zip_cell  | "Its ZIP code cell is too short. If the spreadsheet dropped leading zeros, tick “Restore dropped zeros”."
  bad_count_cell  | "Its count cell needs a whole number from 1 up, such as 40 or 1,200."
}

// What's in a spreadsheet row's ZIP cell or count cell.
pub type FaultyCell = zip(Text) | count(Text)

// `cell` is the one at fault, if the problem lies in one.
pub data Skipped { line: Int, text: Text, problem: Problem, cell: FaultyCell? = none }

type Copies = Int where it >= 1

// What a typed entry or a spreadsheet's row asks for.
type Meaning = pieces(Zip, Copies) | unreadable(Problem)

// What a piece keeps of the entry or the row that it came from. `address` is empty if that had
// nothing but a code and a count. Only a row has cells, and they have any restored zeros.
pub data Source { line: Int, address: Text, cells: List<Text> = [] }

pub type Kind = typed | spreadsheet(headings: List<Text>)

pub type MailingList {
  pub readonly kind: Kind,
  pub readonly pieces: List<Piece> = [],
  pub readonly sources: List<Frozen<Source>> = [],
  pub readonly skipped: List<Skipped> = [],
}
  // The pieces are numbered from 1, so a piece's number is enough to find it, and its source.
  claim every at, piece in @pieces { piece.number == at + 1 }
  claim @sources.size == @pieces.size
  claim @pieces.size <= 50_000

spec fn zips_asked_by(meaning: Meaning) -> [Zip] {
  match meaning {
    :pieces(zip, count) => range_list(0, count).map(_ => zip)
    :unreadable(_) => []
  }
}

// Each gives all the pieces that it asks for, or none if there's no room for them all.
spec fn zips_given_by(meanings: [Meaning]) -> [Zip] {
  last = meanings.last() else return []
  earlier = zips_given_by(meanings[..meanings.size - 1])
  asked = zips_asked_by(last)
  if earlier.size + asked.size <= 50_000 { earlier + asked } else { earlier }
}

// The last of these has a problem just if it gives no piece.
spec fn problem_with_last(meanings: [Meaning]) -> Problem? {
  last = try meanings.last()
  earlier = meanings[..meanings.size - 1]
  if zips_given_by(meanings).size > zips_given_by(earlier).size { return none }
  if last is :unreadable(why) { why } else { Problem.too_many }
}

// An entry is an address, or a code with its count.
type Entry { line: Int, text: Text, meaning: Meaning, is_address: Bool = false }
  claim if @is_address and @meaning is :pieces(_, count) { count == 1 }

spec fn meanings_of(entries: [Entry]) -> [Meaning] { entries.map(entry => entry.meaning) }

// A report for each entry that gives no piece, and for no other.
spec fn reports_on(entries: [Entry]) -> [Skipped] {
  last = entries.last() else return []
  earlier = reports_on(entries[..entries.size - 1])
  problem = problem_with_last(meanings_of(entries)) else return earlier
  earlier + [Skipped { line: last.line, text: last.text, problem }]
}

spec fn are_addressed_by(entries: [Entry], list: MailingList) -> Bool {
  every at, piece in list.pieces {
    list.sources[at].address.is_empty() or any entry in entries {
      entry.is_address
        and entry.text == list.sources[at].address
        and entry.meaning == :pieces(piece.zip, 1)
    }
  }
}

pub fn read_list(text: Str) -> MailingList {
  // Each entry either gives its pieces, in the list's order, or is reported as left out.
  claim result.pieces.map(piece => piece.zip) == zips_given_by(meanings_of(entries_of(text)))
  claim result.skipped == reports_on(entries_of(text))

  // An address goes only with a piece for its own ZIP code.
  claim are_addressed_by(entries_of(text), result)

  var list = MailingList { kind: :typed }
  entries = entries_of(text)
  for at, entry in entries {
    invariant list.pieces.map(piece => piece.zip) == zips_given_by(meanings_of(entries[..at]))
    invariant list.skipped == reports_on(entries[..at])
    invariant are_addressed_by(entries, list)

    match entry.meaning {
      :pieces(zip, count) if list.has_room_for(count) => list.add(zip, count, entry.source())
      :pieces(_, _) => list.skip(entry.report(:too_many))
      :unreadable(problem) => list.skip(entry.report(problem))
    }
  }

  list
}

fn Entry.source(self) -> Source {
  Source { line: @line, address: if @is_address { @text } else { "" } }
}

fn Entry.report(self, problem: Problem) -> Skipped { Skipped { line: @line, text: @text, problem } }

pub fn MailingList.source_of(self, piece: Piece) -> read Source { @sources[piece.number - 1].value }

pub fn MailingList.in_zip_order(self) -> List<Piece> {
  claim is_permutation(result, @pieces)

  @pieces.sorted_by(piece => piece.zip)
}

// A row has commas or semicolons between its cells in a file, and tabs when it's pasted.
pub fn cells_of(line: Str) -> List<Str> {
  unicode.split_where(line, char => char is ',' | ';' | '\t')
}

fn words_of(line: Str) -> List<Text> {
  var plain = line.lower_ascii().replace("×", "x")
  for separator in [",", ";", "\"", "\u{a0}"] { plain = plain.replace(separator, " ") }
  plain.words().list().map(word => Text(word))
}

fn entries_of(text: Str) -> List<Entry> {
  // No line that has a word in it is passed over.
  claim every index, line in lines_of(text) {
    code_words(line).is_empty() or any entry in result { entry.line == index + 1 }
  }

  var entries = List<Entry>()
  for index, line in lines_of(text) {
    on_line = entries_on(index + 1, line)
    prove code_words(line).is_empty() or on_line.first()?.line == index + 1
    entries.append(on_line)
  }

  entries
}

// A line is either one address, or any number of codes, each with an optional count such as "x 40".
fn entries_on(line: Int, text: Str) -> List<Entry> {
  words = words_of(text)
  if words.all(word => word == "x" or word.bytes.any(byte => byte.is_digit())) {
    runs_of(code_words(text))
      .map(run => Entry { line, text: run.join(" "), meaning: read_code(run) })
  } else {
    meaning = read_address(text, words[words.size - 1])
    [Entry { line, text: text.trim(), meaning, is_address: true }]
  }
}

fn read_address(text: Str, last_word: Str) -> Meaning {
  zip = read_zip(last_word) else return :unreadable(:no_final_zip)
  if doubt_about(text) is some(problem) { :unreadable(problem) } else { :pieces(zip, 1) }
}

// Splits a line's words into a run for each entry.
fn runs_of(words: [Text]) -> List<List<Text>> {
  // No word is dropped, or read twice.
  claim result.flat_map(run => run) == words

  var runs = List<List<Text>>(), start: Size = 0
  while start < words.size {
    end = end_of_entry(words, start)
    runs.push(words[start..end])
    start = end
  }

  runs
}

// Each x is a word of its own. A comma is kept only in a place like "43215 x, 44101", where it's
// the one sign that a count may be missing, and that the clerk may not want 44,101 pieces.
fn code_words(line: Str) -> List<Text> {
  var words = List<Text>()
  for cell in cells_of(line) {
    in_cell = words_of(words_of(cell).join(" ").replace("x", " x "))
    if words.last() == "x" and read_zip(in_cell.first() else "") is not none { words.push(",") }
    words.append(in_cell)
  }

  words
}

// What follows an x stays with it, so that a count is never read as a ZIP code. So does the 200 in
// "43215 x 1,200", so that the count isn't read as 1.
fn end_of_entry(words: [Text], start: Size) -> Size {
  for at in start + 1..words.size {
    is_by_x = words[at] == "x" or words[at - 1] is "x" | ","
    is_thousands = at > start + 1 and words[at].size == 3
    if not is_by_x and not is_thousands { return at }
  }

  words.size
}

fn read_code(words: [Text]) -> Meaning {
  code = words[0]
  zip = read_zip(code) else {
    is_short = code.size == 4 and code.parse_digits(10) is not none
    return :unreadable(if is_short { :four_digits } else { :not_a_zip })
  }

  :pieces(zip, count_in(words) else return :unreadable(:bad_count))
}

fn count_in(entry: [Text]) -> Copies? {
  if entry.size == 1 { return 1 }
  [_, _, digits] = entry else return none
  Copies.of(try digits.parse_digits(10))
}

fn MailingList.has_room_for(self, count: Copies) -> Bool { count <= max_pieces - @pieces.size }

fn MailingList.add(edit self, zip: Zip, count: Copies, take source: Source) {
  proved require @has_room_for(count)
  claim @pieces.map(piece => piece.zip)
    == (old @pieces).map(piece => piece.zip) + range_list(0, count).map(_ => zip)

  for _ in 0..count { @pieces.push(Piece { number: @pieces.size + 1, zip }) }
  @sources.grow_by(count, Frozen.of(source))
}

fn MailingList.skip(edit self, take report: Skipped) { @skipped.push(report) }
