import test_tabs { BrowserTab, css, open_tab, wait }
import ../pages { open_job, step_title }

with test_tabs

const first_title = "Gather 18 pieces by full ZIP code"

test "stepping by tray moves mail from a pile to its trays" {
  tab = open_job()
  tab.click("Next tray")
  expect step_title(tab) == "Tray 1 of 8: 43215"
  expect tab.texts(css(".accepted .count")) == ["1"]
  expect tab.is_visible("3 of 18 in trays, for $0.903")
  tab.click("Next tray")
  expect tab.texts(css(".tray .load")) == ["#1 · 3", "#2 · 1"]
  expect tab.attribute(css("#tray-2 .letters"), "style") == "width: 33.3%;"
  tab.click("Drop leftovers")
  expect step_title(tab) == "14 leftovers fall to the 3-digit level"
  expect tab.texts(css(".pile .count")) == ["3", "3", "5", "3"]
  tab.click("Back a step")
  expect tab.texts(css(".pile .count")) == ["3", "3", "3", "2", "3"]
}

test "stepping by level ends with every piece in a tray" {
  tab = open_job()
  expect tab.is_disabled("Back a level")
  for _ in 0..3 { tab.click("Next level") }
  tab.click("Finish")
  expect tab.texts(css(".tray .tag"))
    == ["43215", "43215", "441xx", "441xx", "Columbus", "Columbus", "Mixed", "Mixed"]
  expect tab.count(css(".pile .count")) == 0 and tab.is_disabled("Next tray")
  expect tab.is_visible("18 of 18 in trays, for $6.954")
  tab.click("Back a level")
  expect step_title(tab) == "3 leftovers fall to the mixed level"
  tab.click("Back to the start")
  expect step_title(tab) == first_title
}

test "playing runs to the end, and then starts over" {
  tab = open_job()
  tab.click("Play")
  wait(30s)
  expect step_title(tab) == "Tray 8 of 8: Mixed"
  tab.click("Play")
  expect step_title(tab) == first_title
}

test "a pause, or a step by hand, stops the playing" {
  tab = open_job()
  tab.click("Play")
  tab.click(each("Pause", "Next level"))
  title = step_title(tab)
  wait(30s)
  expect step_title(tab) == title and tab.is_visible("Play")
}

test "the slider and the keys move too" {
  tab = open_job()
  for key in ["l", "l", "shift+l", "t", "t", "shift+t"] { tab.press(key) }
  expect step_title(tab) == "Tray 3 of 8: 441xx"
  tab.type("Step", "7")
  expect step_title(tab) == "Tray 5 of 8: Columbus"
}

test "the last step leads on to the labels" {
  tab = open_job(list: "43215 x 4")
  tab.click("Next tray")
  expect not tab.is_visible("See the labels")
  tab.click("Next tray")
  tab.click("See the labels")
  expect tab.count(css(".tray-label")) == 2
}

fn is_focus_below_bar(tab: BrowserTab) -> Bool {
  bar = tab.bounding_box(css(".controls"))
  tab.bounding_box(css(":focus")).y >= bar.y + bar.height
}

test "a tray that's tabbed to isn't hidden under the bar" {
  tab = open_tab("/")
  tab.resize(800, 620)
  tab.focus(css("#tray-15"))
  while not tab.is_focused(css("#tray-7")) {
    tab.press("shift+tab")
    expect is_focus_below_bar(tab)
  }
}

test "nothing on the floor takes the focus under the bar, in any layout" {
  set_time_limit(3m)
  tab = open_job()
  tab.resize(each(360, 800, 1100, 1366), 540)
  tab.focus(css("#tray-8"))
  tab.press("tab")
  while not tab.is_focused("Step") {
    expect is_focus_below_bar(tab)
    tab.press("shift+tab")
  }
}
