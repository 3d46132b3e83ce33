// Reads a list of codes and addresses. Whatever can't be read is reported, and is never guessed at.
import ./address { doubt_about }
import ./lines { lines_of }
import ./mailing_list { Copies, MailingList, Meaning, Source, problem_with_last, zips_given_by }
import ./problems { Problem, Skipped }
import ./words { strict_words }
import ./zip { read_zip }

// An entry is an address, or a code with its count.
type Entry { line: Int, text: Text, meaning: Meaning, is_address: Bool = false }
  claim if @is_address and @meaning is :pieces(_, count) { count == 1 }

spec fn meanings_of(entries: [Entry]) -> [Meaning] { entries.map(entry => entry.meaning) }

// A report for each entry that gives no piece, and for no other.
spec fn reports_on(entries: [Entry]) -> [Skipped] {
  last = entries.last() else return []
  earlier = reports_on(entries[..entries.size - 1])
  problem = problem_with_last(meanings_of(entries)) else return earlier
  earlier + [Skipped { line: last.line, text: last.text, problem }]
}

spec fn are_addressed_by(entries: [Entry], list: MailingList) -> Bool {
  every at, piece in list.pieces {
    list.sources[at].address.is_empty() or any entry in entries {
      entry.is_address
        and entry.text == list.sources[at].address
        and entry.meaning == :pieces(piece.zip, 1)
    }
  }
}

pub fn read_list(text: Str) -> MailingList {
  // Each entry either gives its pieces, in the list's order, or is reported as left out.
  claim result.pieces.map(piece => piece.zip) == zips_given_by(meanings_of(entries_of(text)))
  claim result.skipped == reports_on(entries_of(text))

  // An address goes only with a piece for its own ZIP code.
  claim are_addressed_by(entries_of(text), result)

  var list = MailingList(:typed)
  entries = entries_of(text)
  for at, entry in entries {
    invariant list.pieces.map(piece => piece.zip) == zips_given_by(meanings_of(entries[..at]))
    invariant list.skipped == reports_on(entries[..at])
    invariant are_addressed_by(entries, list)

    match entry.meaning {
      :pieces(zip, count) if list.has_room_for(count) => list.add(zip, count, entry.source())
      :pieces(_, _) => list.skip(entry.report(:too_many))
      :unreadable(problem) => list.skip(entry.report(problem))
    }
  }

  list
}

fn Entry.source(self) -> Source {
  Source { line: @line, address: if @is_address { @text } else { "" } }
}

fn Entry.report(self, problem: Problem) -> Skipped { Skipped { line: @line, text: @text, problem } }

spec fn has_word(line: Str) -> Bool { not code_words(strict_words(line)).is_empty() }

fn entries_of(text: Str) -> List<Entry> {
  // No line that has a word in it is passed over.
  claim every index, line in lines_of(text) {
    not has_word(line) or any entry in result { entry.line == index + 1 }
  }

  var entries = List<Entry>()
  for index, line in lines_of(text) {
    on_line = entries_on(index + 1, line)
    prove not has_word(line) or on_line.first()?.line == index + 1
    entries.append(on_line)
  }

  entries
}

// A line is either one address, or any number of codes, each with an optional count such as "x 40".
fn entries_on(line: Int, text: Str) -> List<Entry> {
  cells = strict_words(text)
  words = cells.flat_map(cell => cell)
  if words.all(word => word == "x" or word.bytes.any(byte => byte.is_digit())) {
    runs_of(code_words(cells))
      .map(run => Entry { line, text: run.join(" "), meaning: read_code(run) })
  } else {
    meaning = read_address(text, words[words.size - 1])
    [Entry { line, text: text.trim(), meaning, is_address: true }]
  }
}

fn read_address(text: Str, last_word: Str) -> Meaning {
  zip = read_zip(last_word) else return :unreadable(:no_final_zip)
  if doubt_about(text) is some(problem) { :unreadable(problem) } else { :pieces(zip, 1) }
}

// Splits a line's words into a run for each entry.
fn runs_of(words: [Text]) -> List<List<Text>> {
  // No word is dropped, or read twice.
  claim result.flat_map(run => run) == words

  var runs = List<List<Text>>(), start: Size = 0
  while start < words.size {
    end = end_of_entry(words, start)
    runs.push(words[start..end])
    start = end
  }

  runs
}

// Joins a line's cells, with each x as a word of its own. A comma is kept only in a place like
// "43215 x, 44101", where it's the one sign that a count may be missing, and that the clerk may not
// want 44,101 pieces.
fn code_words(cells: [List<Text>]) -> List<Text> {
  var words = List<Text>()
  for cell in cells {
    in_cell = cell.join(" ").replace("x", " x ").words().list().map(word => Text(word))
    if words.last() == "x" and read_zip(in_cell.first() else "") is not none { words.push(",") }
    words.append(in_cell)
  }

  words
}

// What follows an x stays with it, so that a count is never read as a ZIP code. So does the 200 in
// "43215 x 1,200", so that the count isn't read as 1.
fn end_of_entry(words: [Text], start: Size) -> Size {
  for at in start + 1..words.size {
    is_by_x = words[at] == "x" or words[at - 1] is "x" | ","
    is_thousands = at > start + 1 and words[at].size == 3
    if not is_by_x and not is_thousands { return at }
  }

  words.size
}

fn read_code(words: [Text]) -> Meaning {
  code = words[0]
  zip = read_zip(code) else {
    is_short = code.size == 4 and code.parse_digits(10) is not none
    return :unreadable(if is_short { :four_digits } else { :not_a_zip })
  }

  :pieces(zip, count_in(words) else return :unreadable(:bad_count))
}

fn count_in(entry: [Text]) -> Copies? {
  if entry.size == 1 { return 1 }
  [_, _, digits] = entry else return none
  Copies.of(try digits.parse_digits(10))
}
