// These test "Keep each ZIP code in one tray" on the rate card, and what follows from it.
import test_tabs { BrowserTab, css, open_tab }
import ../pages { downloaded, mixed_rate_field, open_job, open_pasted, rows, step_title, totals }

with test_tabs

const whole_codes_box = "Keep each ZIP code in one tray"

fn toggle_whole_codes(tab: BrowserTab) {
  tab.click("Rate card")
  tab.click(whole_codes_box)
}

// Each label's group, codes, part, pieces and postage.
fn labels(tab: BrowserTab) -> List<Text> {
  tab.click("Tray labels")
  lines = tab.texts(css(".tray-label > :not(.level, .serial, .made-up)"))
  lines.chunks(5).list().map(label => label.join(" | "))
}

fn misses(tab: BrowserTab) -> List<Text> {
  tab.click("Near misses")
  rows(tab, ".misses", 8)
}

test "the sample takes one more tray, for the same postage and near misses" {
  tab = open_tab("/")
  (old_labels, old_misses) = (labels(tab), misses(tab))
  toggle_whole_codes(tab)
  expect totals(tab) == ["2,376", "16", "$963.236", "$148.732"]
  expect labels(tab)
    == old_labels[..7] + [
      "432xx | ZIP 43201 | Part 1 of 2 | 147 pieces at $0.407 | $59.829",
      "432xx | ZIPs 43209 to 43221 | Part 2 of 2 | 116 pieces at $0.407 | $47.212",
      "441xx | ZIP 44106 | Part 1 of 3 | 96 pieces at $0.407 | $39.072",
      "441xx | ZIP 44113 | Part 2 of 3 | 139 pieces at $0.407 | $56.573",
      "441xx | ZIP 44120 | Part 3 of 3 | 77 pieces at $0.407 | $31.339",
      "Cleveland | ZIPs 44303 to 44709 | Part 1 of 1 | 241 pieces at $0.433 | $104.353",
      "Cincinnati | ZIPs 45219 to 45419 | Part 1 of 1 | 225 pieces at $0.433 | $97.425",
      "Mixed | ZIPs 41011 to 45701 | Part 1 of 2 | 226 pieces at $0.468 | $105.768",
      "Mixed | ZIP 45801 | Part 2 of 2 | 37 pieces at $0.468 | $17.316",
    ]
  expect misses(tab) == old_misses
  expect old_misses.map(row => Text(row.cut(' ').0)) == ["43201", "443xx", "Toledo", "44113"]
  tab.click("Postage")
  expect rows(tab, ".statement", 5)[1] == "3-digit | 6 | 734 | $0.407 | $298.738"
}

test "keeping codes whole lasts through a reload, and the prices are still made up" {
  tab = open_tab("/")
  toggle_whole_codes(tab)
  tab.reload()
  tab.click("Tray labels")
  expect totals(tab)[1] == "16" and tab.count(css(".tray-label"), showing: "Made-up prices") == 16
  tab.click("Rate card")
  expect tab.is_checked(whole_codes_box)
}

test "turning whole codes on or off starts the steps over" {
  tab = open_tab("/")
  for trays in ["16", "15"] {
    for _ in 0..3 { tab.click("Next tray") }
    expect step_title(tab).starts_with("Tray 3 of ")
    toggle_whole_codes(tab)
    tab.click("Sorting floor")
    expect step_title(tab) == "Gather 2,376 pieces by full ZIP code"
    expect totals(tab)[1..3] == [trays, "$963.236"]
  }
}

test "the sample card doesn't keep codes whole" {
  tab = open_tab("/")
  toggle_whole_codes(tab)
  tab.click("Use the sample card")
  tab.click("Replace it")
  expect not tab.is_checked(whole_codes_box) and totals(tab)[1] == "15"
}

const card_from_before = `{"terms":[{"rate":"0.301","minimum":"4","capacity":"3"},`
  + `{"rate":"0.352","minimum":"5","capacity":"4"},{"rate":"0.413","minimum":"6","capacity":"5"},`
  + `{"rate":"0.504","minimum":"","capacity":"2"}],`
  + `"regions":[{"id":1,"name":"Columbus","prefixes":"430, 432"}]}`

test "a card that was saved before codes could be kept whole opens with its own figures, unticked" {
  tab = open_job()
  tab.store(:local, "rate-card", card_from_before)
  tab.reload()
  tab.click("Rate card")
  expect not tab.is_checked(whole_codes_box) and totals(tab)[..3] == ["18", "8", "$6.954"]
  expect tab.count(css(".region")) == 1
}

test "one tab can keep codes whole while another edits the card, and neither's change is lost" {
  (first, second) = (open_job(list: "10001, 20001 x 2, 30001"), open_tab("/"))
  for tab in [first, second] { tab.click("Rate card") }
  first.click(whole_codes_box)
  second.type(mixed_rate_field, "0.6")
  for tab in [first, second] {
    expect tab.is_checked(whole_codes_box) and totals(tab)[..3] == ["4", "3", "$2.400"]
  }
}

test "the downloads and the floor follow the new trays" {
  tab = open_pasted("Store,ZIP,Copies\nNorth,43209,50\nEast,43201,120\nWest,43209,50")
  toggle_whole_codes(tab)
  expect totals(tab)[..3] == ["220", "2", "$89.540"]
  tab.click("Postage")
  expect rows(tab, ".pieces", 7)[0].starts_with("#1 | 43209 North | 2 | 3-digit")
  breaks = downloaded(tab, "Download for addressing").filter(row => row.last() == "***")
  expect breaks.map(row => row.join(",")) == ["East,43201,120,1,51,***", "North,43209,50,2,1,***"]
  expect downloaded(tab, "Download in tray order")[1..].map(row => "{row[0]}: {row[2]}")
    == List<Text>.filled(120, "1: 43201") + List<Text>.filled(100, "2: 43209")
  tab.click("Sorting floor")
  tab.click("Next level")
  tab.click("Finish")
  expect tab.texts(css(".load")) == ["#1 · 120", "#2 · 100"]
  expect tab.is_visible("Piece #1") and tab.is_visible("It's in tray 2.")
}
