import test_tabs { BrowserTab, css, wait }
import ../pages {
  downloaded, headings_box, open_job, open_pasted, pick_file, rows, step_title, totals, zeros_box,
}
import ../rules/helpers { dropped_zeros, members, odd_quotes, stores }

with test_tabs

test "the statement has a line for each level, even one with no mail" {
  tab = open_job(list: "43215 x 7, 44101 x 3, 44107 x 2, 45202")
  tab.click("Postage")
  expect rows(tab, ".statement", 5) == [
    "5-digit | 3 | 7 | $0.301 | $2.107",
    "3-digit | 2 | 5 | $0.352 | $1.760",
    "Regional | 0 | 0 | $0.413 | $0.000",
    "Mixed | 1 | 1 | $0.504 | $0.504",
  ]
  expect tab.texts(css(".bill strong")) == ["$4.371"]
  expect tab.is_visible("Total postage for 13 pieces")
  expect tab.is_visible("That's $2.181 less than sending it all at the mixed rate.")
  expect tab.count(css(".shares span")) == 3
  expect tab.attribute(css(".shares .level-prefix"), "style") == "flex-grow: 5;"
}

test "a piece is found in the table, with its reasons, and followed from there" {
  tab = open_job()
  tab.click("Postage")
  expect rows(tab, ".pieces", 7).size == 18
  expect rows(tab, ".pieces", 7)[0]
    .starts_with("#1 | 43004 Ann Lee, Dublin OH 43004 | 5 | Regional")
  tab.type(css(".pieces input[type=search]"), "44107")
  wait(1s)
  expect rows(tab, ".pieces", 7) == [
    "#5 | 44107 | 3 | 3-digit | $0.352 | 44107 was 2 short. 441xx met its minimum. | Follow",
    "#6 | 44107 | 4 | 3-digit | $0.352 | 44107 was 2 short. 441xx met its minimum. | Follow",
  ]
  tab.click("Follow piece 6")
  expect step_title(tab) == "14 leftovers fall to the 3-digit level"
  expect tab.is_visible("Piece #6") and tab.is_visible("It will go in tray 4.")
}

test "the manifest can be downloaded" {
  tab = open_job()
  tab.click("Postage")
  tab.click("Download in tray order")
  expect tab.downloads().map(file => file.name) == ["presort.csv"]
  expect tab.downloads()[0].body.starts_with("\u{feff}")
  lines = tab.downloads()[0].body.utf8_lossy().replace("\"", "").lines().map(line => Text(line))
  expect lines.size == 19 and lines[18].starts_with("8,4,45202,,Mixed,0.504,")
}

test "a spreadsheet's piece has its row's address, on screen and in the manifest" {
  tab = open_pasted(members)
  tab.click("Postage")
  expect rows(tab, ".pieces", 7)[0].starts_with("#1 | 44240 Lee, Ann, 9 Elm St, Kent, 10234 | 1")
  expect downloaded(tab, "Download in tray order")[1][..4]
    == ["1", "1", "44240", "Lee, Ann, 9 Elm St, Kent, 10234"]
  tab.type(css(".pieces input[type=search]"), each("Orr", "44303"))
  wait(1s)
  expect rows(tab, ".pieces", 7).map(row => Text(row.first_bytes(2))) == ["#3"]
}

test "the manifest keeps its safeguards for a spreadsheet" {
  tab = open_pasted(dropped_zeros)
  tab.click(zeros_box)
  tab.click("Postage")
  expect downloaded(tab, "Download in tray order")[3][..4] == ["1", "3", "'02134", "'=1+1"]
}

// Each row has "|" between its cells.
fn addressing(tab: BrowserTab) -> List<Text> {
  tab.click("Postage")
  downloaded(tab, "Download for addressing").map(cells => cells.join("|"))
}

type Arrival = pasted | pasted_with_tabs | opened

fn open_members(arrival: Arrival) -> BrowserTab {
  match arrival {
    :pasted => open_pasted(members)
    :pasted_with_tabs =>
      open_pasted(members.replace(",", "\t").replace("\"Lee\t Ann\"", "Lee, Ann"))
    :opened => {
      tab = open_pasted("")
      pick_file(tab, "\u{feff}{members}\n".replace("\n", "\r\n").bytes)
      tab
    }
  }
}

test "a spreadsheet is given back in tray order, however it came" {
  tab = open_members(Arrival.all[each(0..3)])
  expect totals(tab)[..3] == ["3", "1", "$1.404"] and tab.count(css(".skipped")) == 0
  expect addressing(tab) == [
    "Name|Street|City|ZIP|Member|Tray|Piece|Tray break",
    "Lee, Ann|9 Elm St|Kent|44240|10234|1|1|***",
    "Cy Orr|PO Box 43215|Akron|44303||1|3|",
    "Bo Day|12345 US 23|Piketon|45661-0042|43215|1|2|",
  ]
  expect tab.downloads().map(file => file.name) == ["addressing.csv"]
  expect tab.downloads()[0].body.starts_with("Name,")
  expect tab.texts(css(".addressee small"))[0] == "Lee, Ann, 9 Elm St, Kent, 10234"
}

test "only a spreadsheet has an addressing file" {
  tab = open_pasted("ID,ZIP\n10001,44240\n10002,44240")
  expect addressing(tab).size == 3
  tab.click("Mailing list")
  tab.click(headings_box)
  tab.click("Postage")
  expect tab.is_visible("Download in tray order") and not tab.is_visible("Download for addressing")
}

test "the addressing file has a row for each copy, and a break for each tray" {
  lines = addressing(open_pasted(stores))
  expect lines.size == 1 + 1352 and lines[1201] == "East| 44107 |149|7|1201|***"
  expect lines.filter(line => line.ends_with("***")).map(line => Text(line.split('|').list()[4]))
    == ["1", "201", "401", "601", "801", "1001", "1201", "1351"]
}

test "the addressing file keeps a cell's quotes and line breaks" {
  expect addressing(open_pasted(odd_quotes))[1..]
    == ["Ann \"Doc\" Lee\nSuite 2|44240|1|1|***", "Di|45202|1|2|", "Ed O\"Hara|45202|1|3|"]
}

test "the addressing file has restored zeros, and nothing else is added" {
  tab = open_pasted(dropped_zeros)
  tab.click(zeros_box)
  expect addressing(tab)[1..] == ["Bo|00501|1|2|***", "Ann|02134|1|1|", "=1+1|02134|1|3|"]
}
