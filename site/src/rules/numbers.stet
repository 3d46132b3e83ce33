// Whole numbers as a clerk writes them, on the rate card or in a spreadsheet.

// A comma is allowed only where it marks thousands, so that "1,5" isn't read as 15. Too many digits
// for an Int are still a whole number, and give the largest, which is past any caller's limit too.
pub fn read_whole_number(text: Str) -> Int? {
  digits = text.replace(",", "")
  if digits.is_empty() or not digits.bytes.all(byte => byte.is_digit()) { return none }
  number = digits.parse_digits(10) else return Int.max_value()
  if text.has(',') and text != number.with_commas() { return none }
  number
}

expect read_whole_number(each("1200", "01200", "1,200")) == 1200
expect read_whole_number(each("", ",", "1,5", "12,00", "-1", "1.0", " 1")) is none
expect read_whole_number("9".repeat(20)) == Int.max_value()
