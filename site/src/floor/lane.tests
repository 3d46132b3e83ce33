import test_tabs { css, in_row }
import ../pages { open_job, open_pasted, totals }

with test_tabs

test "each lane has its own terms" {
  tab = open_job()
  expect tab.texts(css(".lane h2"))
    == ["5-digit $0.301", "3-digit $0.352", "Regional $0.413", "Mixed $0.504"]
  expect tab.texts(css("#lane-zip header p"))
    == ["Full ZIP codes", "Minimum 4", "A tray holds 3", "14 of 18 left over"]
}

test "the mail begins in a pile for each ZIP code" {
  tab = open_job()
  expect tab.texts(css("#lane-zip .bracket")) == ["430xx", "432xx", "441xx", "452xx"]
  expect tab.texts(css("#lane-zip .name")) == ["04", "01", "15", "01", "07", "02"]
  expect tab.texts(css(".pile .count")) == ["3", "3", "4", "3", "2", "3"]
  expect tab.texts(css("#lane-zip .accepted .name")) == ["15"]
}

test "piles and the minimum are drawn to one scale" {
  tab = open_job(list: "43215 x 8, 44101 x 2")
  expect tab.attribute(css("#lane-zip .accepted .mail"), "style") == "height: 100%;"
  expect tab.attribute(css("#lane-zip .accepted .minimum"), "style") == "bottom: 50%;"
  expect tab.attribute(css("#lane-zip .pile:not(.accepted) .mail"), "style") == "height: 25%;"
}

test "a pile that's still to come has its outline, and its verdict as a tooltip" {
  tab = open_job(list: "43215 x 8, 44101 x 2")
  expect tab.attribute(css("#lane-prefix .outline"), "style") == "height: 40%;"
  expect tab.attribute(css("#lane-prefix .pile"), "data-tip")
    == "441xx has 2 pieces, 3 short of the minimum of 5."
}

test "the piles and trays that are drawn hold the whole mailing at every step" {
  tab = open_job()
  for step, trayed in [0, 3, 4, 4, 8, 9, 9, 14, 15, 15, 17, 18] {
    if step > 0 {
      tab.click(if step % 3 == 0 { "Drop leftovers" } else { "Next tray" })
    }

    loads = tab.texts(css(".tray .load")).filter_map(load => load.cut_last(' ').1?.to_int())
    piles = tab.texts(css(".pile .count")).filter_map(count => count.to_int())
    expect (loads.sum(), piles.sum()) == (trayed, 18 - trayed)
  }

  expect tab.is_visible("18 of 18 in trays, for $6.954")
}

test "a crowded lane counts the piles that it leaves out, and draws the one that's being trayed" {
  larger = List.filled_by(61, at => "{44100 + at} x 5").join(" ")
  tab = open_job(list: "{larger} 43299 x 4")
  expect tab.is_visible("and 2 more piles") and not tab.is_visible("Pile 43299, 4 pieces")
  tab.click("Next tray")
  expect tab.is_visible("and 2 more piles") and tab.is_visible("Pile 43299, 1 piece")
}

test "a level that costs no more, or has no trays or no mail, says so" {
  tab = open_pasted("43201 x 100\n43209 x 50")
  tab.click("Rate card")
  tab.type(in_row("3-digit", "Dollars a piece"), "0.372")
  expect totals(tab)[..3] == ["150", "1", "$55.800"]
  tab.click("Sorting floor")
  tab.click("Next level")
  expect tab.texts(css(".caption p"))
    == ["A piece costs the same here. Of 1 pile, 1 meets the minimum of 150."]
  expect tab.texts(css("#lane-zip .note")) == ["No trays at this level."]
  expect tab.texts(css("#lane-mixed .note"))
    == ["Nothing falls this far.", "No trays at this level."]
}
