// Tells when one line has run on into the next, as in "44240Bo Day" or "43215 x 200 Bo Day".
part of address

type Role =
  | code              // 44240
  | code_and_letters  // 44240bo
  | number            // 200, 200bo, or the 44240 in "Box 44240"
  | times             // x
  | times_number      // x200
  | other

// `cells` has the line's loose words.
fn has_join(line: Str, cells: [List<Text>]) -> Bool {
  // Those lack any ×, which counts here as an x. It gets a cell of its own, so that it doesn't name
  // the number after it as an x would.
  roles = if line.contains("×") {
    roles_in(loose_words(line.replace("×", ",x,")))
  } else {
    roles_in(cells)
  }

  for at in 0..roles.size {
    match roles[at..] {
      [:code_and_letters, ..] => return true
      [:code, :times_number, ..] | [:code, :times, :number | :code, ..] => return true
      else => continue
    }
  }

  false
}

fn roles_in(cells: [List<Text>]) -> List<Role> {
  cells.flat_map(cell => List.filled_by(cell.size, at => role_of(cell[at], cell[..at])))
}

// `before` has the earlier words of its cell.
fn role_of(word: Str, before: [Text]) -> Role {
  if word == "x" { return :times }
  if word.strip_prefix("x") is some(count) and begins_with_digit(count) { return :times_number }
  if not begins_with_digit(word) { return :other }
  (code, rest) = unicode.split_prefix_where(word, char => not unicode.is_letter(char))
  if read_zip(code) is none or ends_in_numbered_thing(before) { return :number }
  if rest.is_empty() { :code } else { :code_and_letters }
}

fn begins_with_digit(word: Str) -> Bool { word.bytes.first() is some('0'..='9') }
