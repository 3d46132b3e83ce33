import ./helpers { is_between_dittos }

fn all_rows(text: Str) -> List<Row> { [heading_row(text) else return []] + body_rows(text) }

// Each row is its line, and then its cells.
fn split(text: Str) -> List<Text> {
  all_rows(text).map(row => "{row.line}: {row.cells.join("|")}")
}

expect split(each("", "\n\n", " , \n\t\t\n\"\",\" \"", "\u{feff}")).is_empty()

test "lines may end in any way, and a byte order mark isn't part of a heading" {
  text = each("", "\u{feff}") + "Name,ZIP\n\nZoë,44240\n".replace("\n", each("\n", "\r\n", "\r"))
  expect split(text) == ["1: Name|ZIP", "3: Zoë|44240"]
}

test "the heading row alone decides between tabs and commas" {
  expect split("\nName, first\tZIP\nLee, Ann\t44240") == ["2: Name, first|ZIP", "3: Lee, Ann|44240"]
  expect split("\t\nName,ZIP\nAnn\tLee,44240") == ["2: Name|ZIP", "3: Ann\tLee|44240"]
  expect split("\"Full\nname\"\tZIP\nA,B\tC") == ["1: Full\nname|ZIP", "3: A,B|C"]
  expect split("ID,\"Full\tname\",ZIP") == ["1: ID|Full\tname|ZIP"]
}

test "a quoted cell keeps its separators and line breaks as they came" {
  expect split("A,B\r\n\"x,\"\"y\"\"\r\n\r\nz\",\"\"\r\nO\"Hara, \"w\"")
    == ["1: A|B", "2: x,\"y\"\r\n\r\nz|", "5: O\"Hara| \"w\""]
}

test "a broken quote costs just the first line of its row" {
  broken = each(`"Cy,44107`, `"Cy" Orr,44107`, `"Cy" ,44107`, `Cy,"44107""`, `"`)
  expect body_rows("Name,ZIP\n{broken}\nDi,45202") == [
    Row { line: 2, text: broken, cells: [] },
    Row { line: 3, text: "Di,45202", cells: ["Di", "45202"] },
  ]
}

test "a broken heading row is still the heading row" {
  expect split("\"Name,ZIP\nAnn,44240") == ["1: ", "2: Ann|44240"]
}

test "many lines that each leave a quote open are read in good time" {
  rows = body_rows("Name,ZIP\n" + "Ann\",\"44240\n".repeat(50_000))
  expect rows.size == 50_000 and rows.all(row => row.is_broken())
}

type State = fresh | plain | quoted | closed

// A slow model, which takes a character at a time. It gives the cells of the row that these lines
// start with, and how many lines that has.
fn model_row(lines: [Text], separator: Char) -> (List<Text>, Size) {
  var cells: List<Text> = [""], state = State.fresh
  for at, line in lines {
    for char in line.chars {
      match (state, char) {
        (:fresh, '"') => state = :quoted
        (:quoted, '"') => state = :closed
        (:quoted, _) | (:closed, '"') => {
          cells[cells.size - 1].push_char(char)
          state = :quoted
        }
        _ if char == separator => {
          cells.push("")
          state = :fresh
        }
        (:closed, _) => return ([], 1)
        else => {
          cells[cells.size - 1].push_char(char)
          state = :plain
        }
      }
    }

    if state != :quoted {
      is_broken = cells.any(cell => is_between_dittos(cell, separator))
      return if is_broken { ([], 1) } else { (cells, at + 1) }
    }

    cells[cells.size - 1].add("\n")
  }

  ([], 1)
}

fn model_body(lines: [Text], separator: Char) -> List<Row> {
  var rows = List<Row>(), at = 0
  while at < lines.size {
    (cells, count) = model_row(lines[at..], separator)
    if cells.is_empty() or not cells.join("").is_blank() {
      rows.push(Row { line: at + 2, text: lines[at..at + count].join("\n"), cells })
    }

    at += count
  }

  rows
}

table Scrap | text: Str {
  letter    | "é"
  space     | " "
  comma     | ","
  tab       | "\t"
  quote     | `"`
  opening   | `,"`
  closing   | `",`
  line_feed | "\n"
}

test "any text is split as the slow model splits it" (scraps: [Scrap; 24]) {
  separator: Char = each(',', '\t')
  for size in 0..=scraps.size {
    body = scraps[..size].map(scrap => scrap.text).join("")
    lines = body.split('\n').list().map(line => Text(line))
    expect body_rows("A{separator}B\n{body}") == model_body(lines, separator)
  }
}

test "any cells read back from their quotes, unless they look like ditto marks" (
  table: List<List<Text>>,
) {
  separator: Char = each(',', '\t')
  rows = table.map(cells => cells + ["filled"])
  lines = rows.map(cells => cells.map(cell => "\"{cell.replace(`"`, `""`)}\"").join("{separator}"))
  read = body_rows("A{separator}B\r\n{lines.join("\r\n")}").map(row => row.cells)
  if rows.find_where(cells => cells.any(cell => is_between_dittos(cell, separator))) is some(at) {
    expect read[..at] == rows[..at] and read[at].is_empty()
  } else {
    expect read == rows
  }
}

test "only the spreadsheet's own separator makes a ditto mark, in the headings too" {
  expect split("\"\tA\nB\t\",ZIP\n\"\tC\nD\t\",1") == ["1: \tA\nB\t|ZIP", "3: \tC\nD\t|1"]
  expect split("\",A\nB,\"\tZIP\n\",C\nD,\"\t1") == ["1: ,A\nB,|ZIP", "3: ,C\nD,|1"]
  expect split("A,\",ZIP\nB,\",1".replace(",", each(",", "\t"))) == ["1: ", "2: "]
}

test "many ditto marks are read in good time, even after many open quotes" {
  rows = body_rows(
    "Name,ZIP\n" + "Ann\",\"44240\n".repeat(each(0, 50_000)) + "A\",\"\n" + "B,\"\n".repeat(50_000)
  )
  expect rows.size > 50_000 and rows.all(row => row.is_broken())
}
