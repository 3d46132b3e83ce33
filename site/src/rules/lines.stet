// A line ends with a line feed, a carriage return or both, by which program wrote it.

pub fn with_line_feeds(text: Str) -> Text { text.replace("\r\n", "\n").replace("\r", "\n") }

pub fn lines_of(text: Str) -> List<Text> { with_line_feeds(text).lines().map(line => Text(line)) }

expect lines_of("a\r\nb\rc\n\nd\n") == ["a", "b", "c", "", "d"]
