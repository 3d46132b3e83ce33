import test_tabs { css }
import ../pages { open_job, totals }
import ../rules/helpers { members }
import ../sample

with test_tabs

test "a piece is followed from pile to pile, and into its tray" {
  tab = open_job()
  for name in ["04", "430xx"] {
    expect tab.texts(css(".pinned .name")) == [name]
    tab.click("Next level")
  }

  expect tab.texts(css(".pinned .name")) == ["Columbus"]
  expect tab.is_visible("It will go in tray 5.") and tab.texts(css(".stamp")) == ["Rate to come"]
  tab.click("Next tray")
  expect tab.texts(css(".pinned .load")) == ["#5 · 5"] and tab.count(css(".pin")) == 1
  expect tab.texts(css(".stamp")) == ["$0.413"]
  expect tab.texts(css(".journey h3"))
    == ["5-digit, at $0.301", "3-digit, at $0.352", "Regional, at $0.413"]
  expect tab.texts(css(".journey p")) == [
    "43004 has 3 pieces, 1 short of the minimum of 4.",
    "So it fell a level, which adds $0.051.",
    "430xx has 3 pieces, 2 short of the minimum of 5.",
    "So it fell a level, which adds $0.061.",
    "Columbus has 6 pieces, which meets the minimum of 6.",
    "It's in tray 5.",
  ]

  tab.click("Back to the start")
  expect tab.texts(css(".outcome")) == ["So it will fall a level, which adds $0.051."]
}

test "a click on a pile or a tray follows one of its pieces" {
  tab = open_job()
  tab.click("Pile 44107, 2 pieces")
  expect tab.texts(css(".envelope strong")) == ["44107"]
  tab.click(css("#tray-8"))
  expect tab.is_visible("Piece #4")
}

test "a piece is found by typing, which sets off no shortcut" {
  tab = open_job()
  tab.type("Find a piece", "plt")
  expect tab.is_visible("No piece matches that.") and tab.is_disabled("Back a step")
  tab.type("Find a piece", "4321")
  tab.press("enter")
  expect tab.is_visible("Piece #7") and tab.value("Find a piece") == ""
}

test "a spreadsheet's piece is found by its address or its ZIP code" {
  tab = open_job(list: members)
  tab.type("Find a piece", each("Orr", "44303"))
  expect tab.texts(css(".match")) == ["#3 · Cy Orr, PO Box 43215, Akron"]
  tab.press("enter")
  expect tab.texts(css(".envelope .address span")) == ["Cy Orr", "PO Box 43215", "Akron"]
  expect tab.texts(css(".envelope strong")) == ["44303"]
}

test "the followed piece stays in sight among many trays" {
  tab = open_job(list: "43215 x 45")
  tab.click("Finish")
  expect tab.texts(css(".pinned .load")) == ["#1 · 3"] and tab.is_visible("and 11 other trays")
}

test "a search offers the first eight matches, and takes a number with its comma" {
  addresses = List.filled_by(12, at => "Bo Smith, {at + 1} Oak St, Akron OH 44303")
  tab = open_job(list: "{addresses.join("\n")}\n43215 x 1200", form: sample.form)
  expect totals(tab)[..3] == ["1,212", "7", "$452.016"]
  tab.type("Find a piece", "Smith")
  expect tab.texts(css(".match")) == List.filled_by(8, at => "#{at + 1} · {addresses[at]}")
  tab.type("Find a piece", "#1,200")
  expect tab.texts(css(".match")) == ["#1200 · 43215"]
}
