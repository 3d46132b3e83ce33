// Splits a typed line into cells, and each cell into words in lower case. There are two ways, which
// differ in what they make of punctuation. Both err toward leaving a line out.
import unicode

// These are for reading codes and counts. Punctuation stays in its word, so that "43215/44101" and
// "-2" are reported and not guessed at. Quotes don't stay, since a file may have them round a cell.
pub fn strict_words(line: Str) -> List<List<Text>> {
  plain = line.replace("×", "x").replace("\"", " ").replace("\u{a0}", " ")
  cells_of(plain).map(cell => cell.words().list().map(word => Text(word)))
}

// These are for finding a second code in an address. Punctuation parts words, so that no code can
// hide in "43215/44101". But a word keeps a hyphen, for a ZIP+4, and a #, which marks a number.
pub fn loose_words(line: Str) -> List<List<Text>> {
  cells_of(line).map(cell => {
    words = unicode.split_where(cell, char => not (char is '-' | '#' or unicode.is_word_char(char)))
    words.filter(word => word is not ("" | "-")).map(word => Text(word))
  })
}

// A row has commas or semicolons between its cells in a file, and tabs when it's pasted.
fn cells_of(line: Str) -> List<Text> {
  line.lower_ascii().replace(";", ",").replace("\t", ",").split(',').list().map(cell => Text(cell))
}

test "the two ways differ in punctuation, and not in cells" {
  line = "\"Ann\" - St. #9;;43215-0042/44101 ×2"
  expect strict_words(line) == [["ann", "-", "st.", "#9"], [], ["43215-0042/44101", "x2"]]
  expect loose_words(line) == [["ann", "st", "#9"], [], ["43215-0042", "44101", "2"]]
}
