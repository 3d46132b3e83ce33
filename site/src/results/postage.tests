import test_tabs { css, wait }
import ../pages { downloaded, open_job, open_sheet, rows, step_title }
import ../rules/helpers { dropped_zeros, members }

with test_tabs

test "the statement has a line for each level, even one with no mail" {
  tab = open_job(list: "43215 x 7, 44101 x 3, 44107 x 2, 45202")
  tab.click("Postage")
  expect rows(tab, ".statement", 5) == [
    "5-digit | 3 | 7 | $0.301 | $2.107",
    "3-digit | 2 | 5 | $0.352 | $1.760",
    "Regional | 0 | 0 | $0.413 | $0.000",
    "Mixed | 1 | 1 | $0.504 | $0.504",
  ]
  expect tab.texts(css(".bill strong")) == ["$4.371"]
  expect tab.is_visible("Total postage for 13 pieces")
  expect tab.is_visible("That's $2.181 less than sending it all at the mixed rate.")
  expect tab.count(css(".shares span")) == 3
  expect tab.attribute(css(".shares .level-prefix"), "style") == "flex-grow: 5;"
}

test "a piece is found in the table, with its reasons, and followed from there" {
  tab = open_job()
  tab.click("Postage")
  expect rows(tab, ".pieces", 7).size == 18
  expect rows(tab, ".pieces", 7)[0]
    .starts_with("#1 | 43004 Ann Lee, Dublin OH 43004 | 5 | Regional")
  tab.type(css(".pieces input[type=search]"), "44107")
  wait(1s)
  expect rows(tab, ".pieces", 7) == [
    "#5 | 44107 | 3 | 3-digit | $0.352 | 44107 was 2 short. 441xx met its minimum. | Follow",
    "#6 | 44107 | 4 | 3-digit | $0.352 | 44107 was 2 short. 441xx met its minimum. | Follow",
  ]
  tab.click("Follow piece 6")
  expect step_title(tab) == "14 leftovers fall to the 3-digit level"
  expect tab.is_visible("Piece #6") and tab.is_visible("It will go in tray 4.")
}

test "the manifest can be downloaded" {
  tab = open_job()
  tab.click("Postage")
  tab.click("Download in tray order")
  expect tab.downloads().map(file => file.name) == ["presort.csv"]
  expect tab.downloads()[0].body.starts_with("\u{feff}")
  lines = tab.downloads()[0].body.utf8_lossy().replace("\"", "").lines().map(line => Text(line))
  expect lines.size == 19 and lines[18].starts_with("8,4,45202,,Mixed,0.504,")
}

test "a spreadsheet's piece has its row's address, on screen and in the manifest" {
  tab = open_sheet(members)
  tab.click("Postage")
  expect rows(tab, ".pieces", 7)[0].starts_with("#1 | 44240 Lee, Ann, 9 Elm St, Kent, 10234 | 1")
  expect downloaded(tab, "Download in tray order")[1][..4]
    == ["1", "1", "44240", "Lee, Ann, 9 Elm St, Kent, 10234"]
  tab.type(css(".pieces input[type=search]"), each("Orr", "44303"))
  wait(1s)
  expect rows(tab, ".pieces", 7).map(row => Text(row.first_bytes(2))) == ["#3"]
}

test "the manifest keeps its safeguards for a spreadsheet" {
  tab = open_sheet(dropped_zeros)
  tab.click("Restore dropped zeros")
  tab.click("Postage")
  expect downloaded(tab, "Download in tray order")[3][..4] == ["1", "3", "'02134", "'=1+1"]
}
