import test_tabs { css }
import ../pages { open_job }

with test_tabs

test "each label says what's in its tray" {
  tab = open_job(list: "43215 x 7, 44107 x 2, 44101 x 3, 45202, 02134")
  tab.click("Tray labels")
  expect tab.texts(css(".tray-label > *")).chunks(7).list().map(lines => lines.join(", ")) == [
    "5-digit, Tray 1 of 6, 43215, ZIP 43215, Part 1 of 3, 3 pieces at $0.301, $0.903",
    "5-digit, Tray 2 of 6, 43215, ZIP 43215, Part 2 of 3, 3 pieces at $0.301, $0.903",
    "5-digit, Tray 3 of 6, 43215, ZIP 43215, Part 3 of 3, 1 piece at $0.301, $0.301",
    "3-digit, Tray 4 of 6, 441xx, ZIPs 44101 to 44107, Part 1 of 2, 4 pieces at $0.352, $1.408",
    "3-digit, Tray 5 of 6, 441xx, ZIP 44107, Part 2 of 2, 1 piece at $0.352, $0.352",
    "Mixed, Tray 6 of 6, Mixed, ZIPs 02134 to 45202, Part 1 of 1, 2 pieces at $0.504, $1.008",
  ]
}

test "only the labels are printed" {
  tab = open_job()
  tab.click("Tray labels")
  others: List<Text> = ["Print the labels", "Presorting a Mailing", "Rate card"]
  expect others.all(text => tab.is_visible(text))
  tab.set_printing(true)
  expect not others.any(text => tab.is_visible(text))
  expect tab.is_visible("Tray 8 of 8")
}

test "a great many labels come in batches" {
  tab = open_job(list: "43215 x 904")
  tab.click("Tray labels")
  expect tab.count(css(".tray-label")) == 300
  tab.click(css("nav button", text: "2"))
  expect tab.texts(css(".serial")) == ["Tray 301 of 302", "Tray 302 of 302"]
  expect tab.is_visible("Print labels 301 to 302")
}
