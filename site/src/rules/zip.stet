// ZIP codes, and the three-digit prefixes that they share.

pub type Zip = Int where 0 <= it <= 99_999
pub type Prefix = Int where 0 <= it <= 999

pub fn prefix_of(zip: Zip) -> Prefix {
  claim result * 100 <= zip < (result + 1) * 100

  zip / 100
}

// Reads five digits, or a ZIP+4, whose last four digits play no part in the sort.
pub fn read_zip(text: Str) -> Zip? {
  claim if result is some(zip) { text.size >= 5 and text.bytes[..5].parse_digits(10) == zip }

  (code, add_on) = text.cut('-')
  if add_on is some(last_four) {
    _ = try read_digits(last_four, 4)
  } else if read_digits(code, 9) is some(nine_digits) {
    return Zip.of(nine_digits / 10_000)
  }

  Zip.of(try read_digits(code, 5))
}

pub fn read_prefix(text: Str) -> Prefix? { Prefix.of(try read_digits(text, 3)) }

fn read_digits(text: Str, count: Int) -> Int? {
  if text.size == count { text.parse_digits(10) } else { none }
}

pub proof fn codes_read_back(zip: Zip, prefix: Prefix) {
  claim read_zip(zip.zero_pad(5)) == zip
  claim read_prefix(prefix.zero_pad(3)) == prefix
}

expect read_zip("02134") == 2134
expect read_zip(each("43215", "43215-0042", "432150042")) == 43215
expect read_zip(each("", "4321", "432150", "+4321", "4321O", "43215-", "43215-12")) is none
expect read_prefix("021") == 21
expect read_prefix(each("43", "4321", "-43")) is none
