import test_tabs { css }
import ../pages { open_job, rows, toledo_list, totals }
import ../sample

with test_tabs

test "each near miss has what it paid, and what topping it up would do" {
  tab = open_job(list: "44101 x 3, 44107 x 2, 45202 x 3")
  tab.click("Near misses")
  expect rows(tab, ".misses", 8) == [
    "44101 | 5-digit | 3 of 4 | 1 | 3-digit | $0.153 | Costs $0.452 | Follow",
    "45202 | 5-digit | 3 of 4 | 1 | Mixed | $0.609 | Saves $0.308 | Follow",
  ]
  expect tab.value(css("#margin")) == "10"
  tab.type(css("#margin"), "25")
  expect rows(tab, ".misses", 8)[2..]
    == ["452xx | 3-digit | 3 of 5 | 2 | Mixed | $0.456 | Costs $0.248 | Follow"]
  expect tab.attribute(css(".level-prefix .track span"), "style") == "width: 60%;"
  tab.click("Follow a piece of 452xx")
  expect tab.texts(css(".pinned .name")) == ["452xx"]
}

test "a mailing with no near misses says so" {
  tab = open_job(list: "43215 x 4")
  tab.click("Near misses")
  expect tab.is_visible("No group missed by so little.")
}

test "a group that no new pieces could fill has no figure" {
  tab = open_job(list: toledo_list, form: sample.form)
  tab.click("Near misses")
  expect totals(tab)[2] == "$247.734"
  expect rows(tab, ".misses", 8) == [
    "458xx | 3-digit | 138 of 150 | 12 | Mixed | $8.418 | Saves $3.534 | Follow",
    "Toledo | Regional | 138 of 150 | 12 | Mixed | $4.830 | Can't be topped up | Follow",
  ]
}
