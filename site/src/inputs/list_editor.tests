import test_tabs { css, open_tab, wait }
import ../pages {
  downloaded, left_out, list_field, open_job, open_pasted, paste_over, pick_file, show_screen,
  step_title, totals,
}
import ../rules/helpers { stores }

with test_tabs

test "a new list is sorted at once, and is kept through a reload" {
  tab = open_job()
  tab.click("Mailing list")
  tab.type(list_field, "43215 x 4\n44101")
  expect tab.is_visible("5 pieces for 2 ZIP codes")
  tab.reload()
  expect totals(tab) == ["5", "3", "$1.708", "$0.812"]
}

test "what was left out is listed, and the other screens warn of it" {
  tab = open_job(list: "43215\n2134\nPO Box 44101")
  expect tab.has_text(css(".alert"), "This mailing leaves out 2 entries of the list.")
  tab.click("See why")
  expect tab.texts(css(".skipped strong")) == ["Line 2: 2134", "Line 3: PO Box 44101"]
  tab.type(list_field, "02134")
  tab.click("Sorting floor")
  expect tab.count(css(".alert")) == 0
}

test "every other screen warns of even one entry that was left out" {
  tab = open_job(list: "43215\n2134")
  show_screen(tab, each(:card, :labels, :postage, :misses))
  expect tab.has_text(css(".alert"), "This mailing leaves out 1 entry of the list.")
}

test "entries that are too many to list are still counted" {
  tab = open_job(list: "43215" + " 2134".repeat(53))
  tab.click("See why")
  expect tab.count(css(".skipped li")) == 50 and tab.is_visible("And 3 more.")
}

test "everything that's left out can be downloaded, in order" {
  tab = open_job(list: "43215" + " 2134".repeat(52) + "\n\nPO Box 44101")
  tab.click("See why")
  rows = downloaded(tab, "Download what's left out")
  expect rows.size == 54 and rows[0] == ["Line", "Entry", "Problem"]
  expect rows[52]
    == ["1", "2134", "It has only four digits. A spreadsheet may have dropped a leading zero."]
  expect rows[53][..2] == ["3", "PO Box 44101"]
  expect tab.downloads().map(file => file.name) == ["left-out.csv"]
  tab.type(list_field, "43215")
  expect not tab.is_visible("Download what's left out")
}

test "the clerk's own list is cleared only after a question" {
  tab = open_job(list: "43215")
  tab.click("Mailing list")
  tab.click("Clear")
  tab.click("Cancel")
  expect tab.value(list_field) == "43215"
  tab.click("Clear")
  tab.click("Clear it")
  tab.click("Sorting floor")
  expect tab.is_visible("There's no mail to sort yet.") and totals(tab).is_empty()
  tab.click("Paste a list")
  tab.click("Use the sample list")
  expect totals(tab)[0] == "2,376"
}

test "a text file can be opened, and any other leaves the list alone" {
  tab = open_tab("/")
  tab.click("Mailing list")
  pick_file(tab, "\u{feff}43215\r\nAnn,Kent,44240\r\n".bytes)
  pick_file(tab, [0x50, 0xff, 0xfe], name: "list.xlsx", kind: "application/zip")
  expect tab.is_visible("That file isn't plain text. Save it as UTF-8 CSV.")
  expect tab.is_visible("2 pieces for 2 ZIP codes")
}

test "a list that's changed in another tab, in mid-play, starts the floor over" {
  tab = open_job()
  tab.click("Pile 44101, 3 pieces")
  tab.click("Next level")
  tab.click("Play")
  other = open_tab("/")
  other.click("Mailing list")
  other.type(list_field, "45202 x 4")
  tab.show()
  wait(5s)
  expect step_title(tab) == "Gather 4 pieces by full ZIP code"
  expect tab.is_visible("Piece #1") and tab.is_visible("Play")
}

test "a list is still sorted when there's no room to save it" {
  tab = open_job()
  tab.click("Mailing list")
  tab.set_storage_full(true)
  tab.type(list_field, "43215 x 7")
  expect totals(tab)[0] == "7"
}

test "a pasted list takes the sample's place" {
  tab = open_tab("/")
  tab.click("Paste your own")
  expect tab.is_focused(list_field)
  tab.paste(list_field, "43215")
  expect totals(tab)[0] == "1"
}

test "a line's number takes the caret to its end" {
  tab = open_job(list: "43215\n4410\n45202")
  tab.click("See why")
  tab.click("Line 2")
  tab.press("7")
  expect tab.value(list_field) == "43215\n44107\n45202"
}

test "an address that may have several ZIP codes is left out with advice that works" {
  (address, zip) = each(
    ("Ann Lee MD, 12345 US 23, Piketon OH 45661", "45661"),
    ("Buckeye Paper Co 12345 Elm St Kent OH 44240", "44240"),
  )

  tab = open_job(list: address)
  tab.click("See why")
  expect tab.texts(css(".skipped p")) == [
    "It may have several ZIP codes. Give each address its own line, or put # before a number that isn't a ZIP code.",
  ]
  tab.type(list_field, address.replace("12345", "#12345"))
  expect tab.is_visible("1 piece for 1 ZIP code") and tab.count(css(".skipped")) == 0
  tab.click("Tray labels")
  expect tab.is_visible("ZIP {zip}")
}

const wide_row = "10003,Ann Lee,Buckeye Paper and Envelope Company,9923 Elm St,Kent,OH,"
  + "ann.lee@buckeyepaper.example,330-555-0100,Renewed in March,4424O"

const wide_sheet = "Member,Name,Company,Street,City,State,Email,Phone,Notes,ZIP\n{wide_row}"

test "a wide row's report shows all of the cell at fault, on a laptop and on a phone" {
  cell = each("4424O", "4".repeat(120))
  tab = open_job(list: wide_sheet.replace("4424O", cell))
  tab.resize(each(1280, 360), 740)
  tab.click("See why")
  expect tab.texts(css(".fault")) == ["ZIP code cell: {cell}"]
  (shown, panel) = (tab.bounding_box(css(".fault mark")), tab.bounding_box(css(".skipped ul")))
  expect panel.x <= shown.x and shown.x + shown.width <= panel.x + panel.width
  expect panel.y <= shown.y and shown.y + shown.height <= panel.y + panel.height
  expect not tab.overflows_horizontally(css("html"))
}

test "a count cell at fault is shown too, even if it's blank" {
  tab = open_job(list: stores + "\nShort,43215")
  tab.click("See why")
  expect tab.count(css(".skipped li")) == 4
  expect tab.texts(css(".fault")) == ["Count cell: 0", "Count cell: blank", "Count cell: 48651"]
}

test "the download of what's left out has the row, and no column for its cell" {
  tab = open_job(list: wide_sheet)
  tab.click("See why")
  expect downloaded(tab, "Download what's left out") == [
    ["Line", "Entry", "Problem"],
    [
      "2",
      wide_row,
      "Its ZIP code cell needs one ZIP code, such as 43215 or 43215-1234, and nothing else.",
    ],
  ]
}

test "an address that's pasted onto the list's last line is reported, and counts once it's parted" {
  (list, more) =
    ("44240 x 149\nAnn Lee, 9 Elm St, Kent OH 44240", "Bo Day, 1 Oak St, Akron OH 44303")
  tab = open_pasted(list)
  tab.paste(list_field, more)
  expect totals(tab)[..3] == ["149", "1", "$69.732"]
  expect left_out(tab) == ["Line 2"]
  tab.type(list_field, "{list}\n{more}")
  expect totals(tab)[..3] == ["151", "2", "$56.268"] and tab.count(css(".skipped")) == 0
}

test "a file replaces the clerk's own list only after a question, and never if it's over 10 MB" {
  set_time_limit(2m)
  tab = open_pasted("43215 x 10")
  expect totals(tab)[..3] == ["10", "1", "$4.680"]
  pick_file(tab, "44101 x 3".bytes)
  expect tab.is_visible("Replace your list with this file?")
  tab.click("Cancel")
  expect totals(tab)[..3] == ["10", "1", "$4.680"]
  pick_file(tab, "4".repeat(10_000_001).bytes, name: "large.csv")
  expect tab.is_visible("That file is over 10 MB.")
  expect tab.value(list_field) == "43215 x 10" and totals(tab)[..3] == ["10", "1", "$4.680"]
}

test "lines at the limits that the README gives are read with no report" {
  joined = """
    Ann Lee, Kent OH 442409 Elm St, Akron OH 44303
    Ann Lee, Kent OH44240Bo Day, Akron OH 44303
    """

  tab = open_pasted("{joined}\nInvoice 12345\n43215 x 44101")
  expect totals(tab)[..3] == ["44,104", "222", "$16,406.976"] and left_out(tab).is_empty()
  paste_over(tab, joined)
  expect tab.is_visible("2 pieces for 1 ZIP code")
  tab.click("Tray labels")
  expect tab.is_visible("ZIP 44303")
}
