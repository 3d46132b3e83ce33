import test_tabs { BrowserTab, css, open_tab }
import ../pages {
  downloaded, headings_box, left_out, open_pasted, paste_over, rows, step_title, totals, zeros_box,
}
import ../rules/helpers { dropped_zeros, members, odd_quotes, stores }

with test_tabs

// The codes of the pieces, in their order. This goes back to the list.
fn codes(tab: BrowserTab) -> List<Text> {
  tab.click("Postage")
  cells = tab.texts(css(".pieces tbody tr > :nth-child(2)"))
  tab.click("Mailing list")
  cells.map(cell => Text(cell.first_bytes(5)))
}

test "a spreadsheet is read by its ZIP column, whatever comes after that" {
  tab = open_pasted(members)
  expect tab.is_checked(headings_box) and totals(tab)[..3] == ["3", "1", "$1.404"]
  expect left_out(tab).is_empty()
}

test "the first rows are previewed under their headings, with the chosen columns marked" {
  tab = open_pasted(stores)
  expect tab.texts(css(".preview thead th")) == ["Store", "Zip_Code", "Copies"]
  expect rows(tab, ".preview", 3)
    == ["North | 43215 | 1,200", "East | 44107 | 149", "West | 44113 | 1", "South | 45202 | 0"]
  expect tab.texts(css(".chosen"))[..2] == ["43215", "1,200"]
  paste_over(tab, "Name,ZIP\nAnn\n\"Cy,44107")
  expect rows(tab, ".preview", 2) == ["Ann | ", "\"Cy,44107 | "]
  paste_over(tab, "Name,ZIP")
  expect tab.is_visible("There are no rows under the headings yet.")
  tab.click(headings_box)
  expect tab.count(css(".preview")) == 0
}

test "unticked, a list is read as lines, and stays so through edits and a reload" {
  tab = open_pasted("ID,ZIP\n10001,44240\n10002,44240")
  expect totals(tab)[..3] == ["2", "1", "$0.936"] and tab.is_visible("ZIP code column")
  tab.click(headings_box)
  expect totals(tab)[0] == "4" and left_out(tab) == ["Line 1"]
  expect not tab.is_visible("ZIP code column")
  paste_over(tab, "ID,ZIP\n10001,44240")
  tab.reload()
  expect totals(tab)[0] == "2"
}

test "a list whose headings are taken away is read as lines" {
  tab = open_pasted("ID,ZIP\n10001,44240\n10002,44240")
  paste_over(tab, "10001,44240\n10002,44240")
  expect not tab.is_checked(headings_box) and totals(tab)[0] == "4"
}

test "the count column gives each row's pieces, until it's set to None" {
  tab = open_pasted(stores)
  expect totals(tab)[..3] == ["1,352", "8", "$508.386"]
  expect left_out(tab) == ["Line 5", "Line 6", "Line 7"]
  tab.click("Near misses")
  expect tab.texts(css(".misses tbody strong")) == ["44107", "Saves $4.782"]
  expect tab.is_visible("149 of 150")
  tab.click("Mailing list")
  tab.type("Count column", "None")
  expect totals(tab)[..3] == ["7", "1", "$3.276"]
}

test "the ZIP code column isn't offered for the count, and takes its column from it" {
  tab = open_pasted("ZIP,Count,\n43215,44240,2")
  expect tab.texts(css("select:not(#zip-column) option")) == ["None", "Count", "Column 3"]
  tab.type("ZIP code column", "Count")
  expect tab.value("Count column") == "" and codes(tab) == ["44240"]
  tab.type("Count column", "Column 3")
  expect codes(tab) == ["44240", "44240"]
}

test "the page asks for the ZIP code column, and keeps it until the headings change" {
  tab = open_pasted("Name,Billing ZIP,Mailing ZIP\nAnn,43215,44240")
  expect not tab.is_checked(headings_box)
  tab.click(headings_box)
  expect totals(tab).is_empty() and tab.is_visible("Pick the ZIP code column.")
  tab.click("Postage")
  tab.click("Pick the ZIP code column")
  expect tab.is_focused("ZIP code column")
  tab.type("ZIP code column", "Mailing ZIP")
  expect codes(tab) == ["44240"]
  paste_over(tab, "Name,Billing ZIP,Mailing ZIP\nAnn,43215,44240\nBo,43215,44107")
  tab.reload()
  expect codes(tab) == ["44240", "44107"]
  paste_over(tab, "Name,Postal Code,ZIP\nAnn,43215,44240\nBo,43215,44107")
  expect codes(tab) == ["43215", "43215"]
}

test "old choices don't come back with their heading row" {
  tab = open_pasted(dropped_zeros)
  tab.click(zeros_box)
  paste_over(tab, dropped_zeros.replace("Name", "Names"))
  paste_over(tab, dropped_zeros)
  expect not tab.is_checked(zeros_box) and totals(tab)[0] == "1"
}

test "rows that can't be read are listed with advice for a spreadsheet" {
  tab = open_pasted(odd_quotes)
  expect codes(tab) == ["44240", "45202", "45202"]
  expect left_out(tab) == ["Line 4", "Line 5", "Line 9"]
  expect tab.texts(css(".skipped li p")).all(advice => advice.contains("cell"))
}

test "a heading row with a broken quote gives no results, and says why" {
  tab = open_pasted("\n\"Name,ZIP\nAnn,44240")
  tab.click(headings_box)
  expect totals(tab).is_empty()
  expect tab.has_text(css(".picker"), "The headings on line 2 can't be read.")
  tab.click("Postage")
  tab.click("Pick the ZIP code column")
  expect tab.is_visible(css(".picker .danger"))
}

test "an empty list that's ticked asks for the spreadsheet, and not for a column" {
  tab = open_pasted("")
  tab.click(headings_box)
  expect tab.is_visible("Paste the spreadsheet, beginning with its headings.")
  tab.click("Postage")
  expect tab.is_visible("There's no mail to sort yet.")
}

test "the lists of columns follow new headings" {
  tab = open_pasted("ZIP,Count\n43215,2")
  paste_over(tab, "Pieces,Name,Town,ZIP\n3,Ann,Kent,44240")
  expect (tab.value("ZIP code column"), tab.value("Count column")) == ("3", "0")
  expect rows(tab, ".preview", 4) == ["3 | Ann | Kent | 44240"]
}

test "dropped zeros are restored at a tick" {
  tab = open_pasted(dropped_zeros)
  expect totals(tab)[0] == "1"
  tab.click(zeros_box)
  expect codes(tab) == ["02134", "00501", "02134"] and left_out(tab) == ["Line 4"]
}

test "changing a choice starts the steps over, even from another tab" {
  tab = open_pasted(stores)
  tab.click("Sorting floor")
  tab.click("Pile 44107, 149 pieces")
  tab.click("Next level")
  other = open_tab("/")
  other.click("Mailing list")
  other.click(zeros_box)
  tab.show()
  expect step_title(tab) == "Gather 1,352 pieces by full ZIP code" and tab.is_visible("Piece #1")
}

test "rows with ditto marks are left out, with advice to write them out" {
  tab = open_pasted("Name,City,ZIP\nAnn,Kent,44240\nBo,\",44240\nCy,\",44240\nDi,Akron,44303")
  expect totals(tab)[..3] == ["2", "1", "$0.936"] and left_out(tab) == ["Line 3", "Line 4"]
  expect tab.texts(css(".skipped li p")).all(advice => advice.contains("a ditto mark in full"))
}

test "a quoted cell that has a line break, or only begins with one, is still read" {
  tab = open_pasted("Name,Street,ZIP\nAnn,\"9 Elm St\nSuite 2\",44240\nBo,\"\n1 Oak St\",44303")
  expect totals(tab)[..3] == ["2", "1", "$0.936"] and left_out(tab).is_empty()
  tab.click("Postage")
  expect downloaded(tab, "Download for addressing").map(row => copy row[1])
    == ["Street", "9 Elm St\nSuite 2", "\n1 Oak St"]
}

test "a ditto mark that a later stray quote closes makes one row of two, with no report" {
  tab = open_pasted("Name,Size,ZIP\nAnn,\",44240\nBo,5\",44303")
  expect totals(tab)[..3] == ["1", "1", "$0.468"] and left_out(tab).is_empty()
}

test "the spreadsheets that the README warns of are read as it says" {
  (text, has_headings, expected): (Text, Bool, List<Text>) = each(
    ("Store,ZIP,Qty\nA,44240,500", true, ["44240"]),
    ("ID;ZIP\n10001;44240", false, ["10001", "44240"]),
    ("Spring mailing\nID,ZIP\n10001,44240", false, ["10001", "44240"]),
    ("ID,ZIP\n10001,44240\nZIP,ID\n44303,10002", true, ["44240", "10002"]),
  )

  tab = open_pasted(text)
  expect tab.is_checked(headings_box) == has_headings and codes(tab) == expected
}

test "restoring zeros pads a typing mistake too" {
  tab = open_pasted("City,ZIP\nBoston,2134\nKent,4424")
  tab.click(zeros_box)
  expect codes(tab) == ["02134", "04424"]
}

test "the addressing file, opened as a list, multiplies its counts" {
  tab = open_pasted("ZIP,Copies\n44240,3")
  tab.click("Postage")
  file = downloaded(tab, "Download for addressing").map(cells => cells.join(",")).join("\n")
  tab.click("Mailing list")
  paste_over(tab, file)
  expect totals(tab)[0] == "9"
}
