import test_tabs { css, in_row, open_tab }
import ../pages { open_job, step_title, totals }
import ../sample

with test_tabs

test "each kind of term changes the sort, and is kept through a reload" {
  tab = open_job()
  tab.click("Next level")
  tab.click("Rate card")
  tab.type(in_row("Mixed", "Dollars a piece"), "0.604")
  expect totals(tab) == ["18", "8", "$7.254", "$3.618"]
  tab.type(in_row("Regional", "Tray capacity"), "2")
  expect totals(tab)[1] == "9"

  // Now only the two pieces for 44107 are left over, and they fall all the way.
  tab.type(in_row("5-digit", "Minimum pieces"), "3")
  tab.click("Sorting floor")
  expect step_title(tab) == "Gather 18 pieces by full ZIP code"
  tab.reload()
  expect totals(tab) == ["18", "7", "$6.024", "$4.848"]
}

test "a half-filled card shows no figures until it's mended" {
  tab = open_job()
  tab.click("Rate card")
  tab.type(in_row("3-digit", "Tray capacity"), "")
  tab.reload()
  expect totals(tab).is_empty()
  tab.click("Mend the rate card")
  expect tab.texts(css(".level-prefix .field-error"))
    == ["Enter a whole number from 1 to 1,000,000."]
  tab.type(in_row("3-digit", "Tray capacity"), "4")
  expect totals(tab)[2] == "$6.954"
}

test "a region is added, and can't take another's prefix" {
  tab = open_job(list: "45202 x 3, 45402 x 3, 02134")
  tab.click("Rate card")
  expect tab.texts(css(".strays")) == ["In the list, but in no region: 021, 452, 454."]
  tab.click("Add a region")
  expect tab.is_focused(css("#region-3"))
  tab.type(css("#region-3"), "Southwest")
  tab.type(css("#prefixes-3"), "440-455")
  expect tab.texts(css(".field-error")) == ["441 is already in Cleveland."]
  tab.type(css("#prefixes-3"), "450-455")
  expect totals(tab)[2] == "$2.982"
  expect tab.texts(css(".strays")) == ["In the list, but in no region: 021."]
}

test "removing a region can be undone, even after another is added" {
  tab = open_job()
  tab.click("Rate card")
  tab.click("Remove region 1")
  expect totals(tab)[2] == "$7.500"
  tab.click("Add a region")
  tab.click("Undo")
  expect totals(tab)[2] == "$6.954" and tab.count(css(".region")) == 3
  expect tab.value(in_row("Region 1", "Name")) == "Columbus"
}

test "two tabs can edit the card in turn, and neither's change is lost" {
  (first, second) = (open_job(), open_tab("/"))
  for tab in [first, second] { tab.click("Rate card") }
  first.type(in_row("Mixed", "Dollars a piece"), "0.604")
  second.type(in_row("Regional", "Tray capacity"), "2")
  for tab in [first, second] { expect totals(tab) == ["18", "9", "$7.254", "$3.618"] }
}

test "the sample card comes back only after a question" {
  tab = open_job()
  tab.click("Rate card")
  tab.click("Use the sample card")
  tab.click("Cancel")
  expect totals(tab)[2] == "$6.954"
  tab.click("Use the sample card")
  tab.click("Replace it")
  expect totals(tab) == ["18", "1", "$8.424", "$0.000"]
}

test "twenty of the prefixes that are in no region are named, and the rest are counted" {
  tab = open_job(list: List.filled_by(22, at => "{100 + at}01").join("\n"), form: sample.form)
  expect totals(tab)[..3] == ["22", "1", "$10.296"]
  tab.click("Rate card")
  named = List.filled_by(20, at => "{100 + at}").join(", ")
  expect tab.texts(css(".strays")) == ["In the list, but in no region: {named} and 2 more."]
}

test "with no regions, the card says that nothing gets the regional rate" {
  warning = "With no regions, nothing gets the regional rate."
  tab = open_tab("/")
  tab.click("Rate card")
  for _ in 0..4 {
    expect not tab.is_visible(warning)
    tab.click("Remove region 1")
  }

  expect tab.is_visible(warning) and totals(tab)[..3] == ["2,376", "14", "$979.546"]
}
