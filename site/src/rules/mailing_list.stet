// Reads a pasted mailing list. Whatever can't be read is reported, and is never guessed at.
import ./presort { Piece }
import ./zip { Zip, read_zip }

// The list is sorted again at each keystroke, which is too slow for more than this.
pub const max_pieces = 50_000

// A number that follows one of these words isn't a ZIP code, even if it has five digits.
const numbered_things: List<Text> = ["box", "suite", "ste", "apt", "unit", "x"]

pub table Problem | advice: Str {
  not_a_zip       | "A ZIP code has five digits, or nine with its +4."
  four_digits     | "It has only four digits. A spreadsheet may have dropped a leading zero."
  no_final_zip    | "An address has to end with its ZIP code."
  several_zips    | "An address has one ZIP code. Put a run of codes on a line with no words."
  bad_count       | "After the x, write a whole number from 1 up, with no comma in it."
  too_many        | "It would take the list past 50,000 pieces."
}

pub data Skipped { line: Int, text: Text, problem: Problem }

pub type MailingList {
  pub readonly pieces: List<Piece> = [],
  // The pieces that were given as whole addresses, by their numbers.
  pub readonly addresses: Map<Int, Text> = Map(),
  pub readonly skipped: List<Skipped> = [],
}

// A line is either one address, or any number of codes, each with an optional count such as "x 40".
pub fn read_list(text: Str) -> MailingList {
  var list = MailingList {}
  for index, line in lines_of(text) {
    words = words_of(line)
    if words.all(word => word == "x" or word.bytes.any(byte => byte.is_digit())) {
      list.read_codes(index + 1, line)
    } else {
      list.read_address(index + 1, line.trim(), words)
    }
  }

  list
}

pub fn MailingList.in_zip_order(self) -> List<Piece> {
  claim is_permutation(result, @pieces)

  @pieces.sorted_by(piece => piece.zip)
}

// Some spreadsheets end each line with a carriage return alone.
pub fn lines_of(text: Str) -> List<Text> {
  text.replace("\r\n", "\n").replace("\r", "\n").lines().map(line => Text(line))
}

fn words_of(line: Str) -> List<Text> {
  var plain = line.lower_ascii().replace("×", "x")
  for separator in [",", ";", "\"", "\u{a0}"] { plain = plain.replace(separator, " ") }
  plain.words().list().map(word => Text(word))
}

fn MailingList.read_address(edit self, line: Int, text: Str, words: [Text]) {
  before = words.get(words.size - 2) else ""
  match read_zip(words[words.size - 1]) {
    some(_) if read_zip(before) is not none => @skip(line, text, :several_zips)
    some(zip) if not comes_before_number(before) => {
      if @add(line, text, zip, 1) { @addresses[@pieces.size] = text }
    }
    else => @skip(line, text, :no_final_zip)
  }
}

// The word may be punctuated, as "p.o.box", "apt." and "box#" are.
fn comes_before_number(word: Str) -> Bool {
  plain = word.replace(".", " ").replace(":", " ")
  word.ends_with("#") or numbered_things.has(plain.words().list().last() else "")
}

fn MailingList.read_codes(edit self, line: Int, text: Str) {
  words = code_words(text)
  var start: Size = 0
  while start < words.size {
    end = end_of_entry(words, start)
    @read_entry(line, words[start..end])
    start = end
  }
}

// Each x is a word of its own. A comma is kept only in a place like "43215 x, 44101", where it's
// the one sign that a count may be missing, and that the clerk may not want 44,101 pieces.
fn code_words(line: Str) -> List<Text> {
  var words = List<Text>()
  for cell in line.replace(";", ",").split(',') {
    in_cell = words_of(words_of(cell).join(" ").replace("x", " x "))
    if words.last() == "x" and read_zip(in_cell.first() else "") is not none { words.push(",") }
    words.append(in_cell)
  }

  words
}

// What follows an x stays with it, so that a count is never read as a ZIP code. So does the 200 in
// "43215 x 1,200", so that the count isn't read as 1.
fn end_of_entry(words: [Text], start: Size) -> Size {
  for at in start + 1..words.size {
    is_by_x = words[at] == "x" or words[at - 1] is "x" | ","
    is_thousands = at > start + 1 and words[at].size == 3
    if not is_by_x and not is_thousands { return at }
  }

  words.size
}

fn MailingList.read_entry(edit self, line: Int, words: [Text]) {
  (text, code) = (words.join(" "), words[0])
  zip = read_zip(code) else {
    is_short = code.size == 4 and code.parse_digits(10) is not none
    return @skip(line, text, if is_short { :four_digits } else { :not_a_zip })
  }

  count = count_in(words) else return @skip(line, text, :bad_count)
  _ = @add(line, text, zip, count)
}

fn count_in(entry: [Text]) -> Int? {
  if entry.size == 1 { return 1 }
  [_, _, digits] = entry else return none
  count = try digits.parse_digits(10)
  if count >= 1 { count } else { none }
}

// Returns false if there's no room for that many.
fn MailingList.add(edit self, line: Int, text: Str, zip: Zip, count: Int) -> Bool {
  if count > max_pieces - @pieces.size {
    @skip(line, text, :too_many)
    return false
  }

  for _ in 0..count { @pieces.push(Piece { number: @pieces.size + 1, zip }) }
  true
}

fn MailingList.skip(edit self, line: Int, text: Str, problem: Problem) {
  @skipped.push(Skipped { line, text, problem })
}
