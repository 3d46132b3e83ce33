// Tells an address's ZIP code from the other numbers that look like one.
import unicode
import ./problems { Problem }
import ./words { loose_words }
import ./zip { read_zip }

part joins

// A number that follows one of these words isn't a ZIP code, even if it has five digits.
const numbered_things = set_of("""
  box pobox pob pmb lockbox drawer apt apartment suite ste unit room rm building bldg department
  dept lot stop account acct customer member ext no number total count qty quantity pieces x
  """)

const kinds_of_street = set_of("""
  st street ave avenue rd road dr drive blvd boulevard ln lane ct court cir circle pl place way
  pkwy parkway hwy highway rt rte route pike trl trail ter terrace broadway
  """)

const states = set_of("""
  ohio al ak az ar ca co ct de dc fl ga hi id il in ia ks ky la me md ma mi mn ms mo mt ne nv nh nj
  nm ny nc nd oh ok or pa ri sc sd tn tx ut vt va wa wv wi wy as gu mp pr vi aa ae ap
  """)

fn set_of(words: Str) -> Set<Text> { Set.of(words.words().list().map(word => Text(word))) }

// The words that lead up to a number that could be a ZIP code, since the one before it. They're in
// cells, as a spreadsheet would split them. The number is in the last cell, which may have no
// words.
data Lead { cells: List<List<Text>>, is_first: Bool }

fn Lead.words(self) -> List<Text> { @cells.flat_map(cell => cell) }

// This is "box" for "PO-Box" too.
fn last_word(words: [Text]) -> Text {
  (words.last() else "").replace("-", " ").words().list().last() else ""
}

fn Lead.state(self) -> Text? {
  word = last_word(@words())
  if states.has(word) { word } else { none }
}

fn ends_in_numbered_thing(words: [Text]) -> Bool {
  word = last_word(words)
  word.ends_with("#") or numbered_things.has(word) or words.ends_with(["p", "o", "b"])
}

fn leads_in(line: [List<Text>]) -> List<Lead> {
  var leads = List<Lead>(), cells = List<List<Text>>()
  for cell in line {
    var words = List<Text>()
    for word in cell {
      if read_zip(word.cut('-').0) is not none {
        leads.push(Lead { cells: cells + [words], is_first: leads.is_empty() })
        cells.clear()
        words.clear()
      } else {
        words.push(word)
      }
    }

    cells.push(words)
  }

  leads
}

// Says why the code that ends this line can't be trusted to be its one ZIP code, if it can't.
pub fn doubt_about(line: Str) -> Problem? {
  // Only in capitals is this word Oregon.
  cells = loose_words(line.replace(" or ", " and "))
  leads = leads_in(cells)
  last = leads.last() else panic("the line ends with a code")
  if ends_in_numbered_thing(last.words()) { return :no_final_zip }
  if has_join(line, cells) { return :several_zips }
  state = last.state()
  for at in 1..leads.size {
    if not is_other_number(leads[at - 1], leads[at], state) { return :several_zips }
  }

  none
}

// An earlier number may be another piece's ZIP code, unless the words round it show that it isn't.
// `state` is the one that comes before the line's last code.
fn is_other_number(before: Lead, after: Lead, state: Text?) -> Bool {
  opens_cell = before.cells.last() == []
  if not opens_cell and ends_in_numbered_thing(before.words()) { return true }

  // The line has given its state once already, so an address came before this one.
  if state is some(name) and before.cells.has([name]) { return false }
  if opens_cell and is_street(after.cells[0]) { return true }

  // A state marks the real ZIP code, so a record's or a house's number can be passed over. Such a
  // number has at least a town and a state after it, or begins the line ahead of another number.
  ends_address = before.state() is not none or (not opens_cell and after.cells[0].is_empty())
  begins_line = before.is_first and before.words().is_empty() and after.state() is none
  state is not none and not ends_address and (begins_line or after.words().size >= 2)
}

// Words such as "Elm St" need a house number, but "9 Elm St" has its own.
fn is_street(words: [Text]) -> Bool {
  end = words.find_last_where(word => kinds_of_street.has(word)) else return false
  end > 0 and words[..end].all(word => word.to_int() is none)
}
