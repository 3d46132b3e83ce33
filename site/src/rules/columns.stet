// What the clerk has chosen about a list's columns, and what's chosen at first.
import json { Json }
import unicode
import ./lines { with_line_feeds }
import ./rows { Row }

const zip_headings: List<Text> = ["zip", "zipcode", "zip5", "postalcode"]
const count_headings: List<Text> = ["count", "copies", "pieces"]

// `heading_row` is the text of the row that these were chosen for. Columns count from 0.
pub data Choices {
  heading_row: Text = "",
  has_headings: Bool = false,
  zip_column: Size? = none,
  count_column: Size? = none,
  restores_zeros: Bool = false,
} where count_column is none or count_column != zip_column

pub Choices is Json

// Saved choices hold only for the heading row that they were made for.
pub fn choices_for(heading: Row?, saved: Choices?) -> Choices {
  claim result.are_for(heading)

  if saved is some(choices) and choices.are_for(heading) { return choices }
  headings = headings_in(heading).map(cell => plain_name(cell))
  zip_column = headings.find_where(name => zip_headings.has(name))
  Choices {
    heading_row: text_of(heading),
    has_headings: zip_column is not none,
    zip_column,
    count_column: headings.find_where(name => count_headings.has(name)),
  }
}

// What's left of the clerk's choices once the list has changed to one with this heading row.
pub fn choices_kept(heading: Row?, before: Choices?) -> Choices? {
  spec was_ticked_empty = before is some(earlier) and earlier.are_for(none) and earlier.has_headings

  // A tick on an empty list holds for any list, whose columns are found as if it had been ticked
  // afterwards.
  claim if was_ticked_empty { choices_for(heading, result).has_headings }
  claim if was_ticked_empty and text_of(heading) != "" {
    choices_for(heading, result) == Choices { ..choices_for(heading, none), has_headings: true }
  }

  // Any other choices last just while their heading row does, so they can't come back with it.
  claim if before is some(earlier) and earlier.are_for(heading) {
    result == before
  } else {
    was_ticked_empty or result is none
  }

  made = try before
  if made.are_for(heading) { return made }
  if not (made.are_for(none) and made.has_headings) { return none }
  Choices { ..choices_for(heading, none), has_headings: true }
}

pub fn Choices.are_for(self, heading: Row?) -> Bool {
  width = headings_in(heading).size
  @heading_row == text_of(heading)
    and not (@zip_column is some(zip) and zip >= width)
    and not (@count_column is some(count) and count >= width)
}

pub fn Choices.with_zip_column(self, column: Size?) -> Choices {
  count_column = if @count_column == column { none } else { @count_column }
  Choices { ..self, zip_column: column, count_column }
}

pub fn Choices.with_count_column(self, column: Size?) -> Choices {
  Choices { ..self, count_column: if @zip_column == column { none } else { column } }
}

pub fn headings_in(heading: Row?) -> List<Text> { heading?.cells else [] }

// The text box rewrites a file's line breaks at the first edit, which isn't a change of headings.
fn text_of(heading: Row?) -> Text { with_line_feeds(heading?.text else "") }

fn plain_name(heading: Str) -> Text {
  unicode.split_where(heading, char => char == '_' or char.is_space()).join("").lower_ascii()
}

// A name for each column that tells it from the others, even if its heading is blank or repeated.
pub fn column_names(headings: [Text]) -> List<Text> {
  var names = List<Text>(), seen = Set<Text>()
  for at, heading in headings {
    name = unicode.trim(heading)
    names.push(
      if name.is_blank() {
        "Column {at + 1}"
      } else if seen.has(name) {
        "{name} (column {at + 1})"
      } else {
        name
      }
    )
    seen.add(name)
  }

  names
}
