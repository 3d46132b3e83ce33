import test_tabs { BrowserTab, css, open_tab, wait }
import ./pages { open_sheet, totals }

with test_tabs

const field = "ZIP codes or addresses"
const zeros = "Restore dropped zeros"
const two_zips = "Name,ZIP,Mailing ZIP,Qty\nAnn,43215,44240,200\nBo,43215,44107,200"

// The browser has room for a few short lists, so a list needn't be slow to be too large. The script
// in test/ opens one of the real size.
fn open_nearly_full(list: Str) -> BrowserTab {
  tab = open_sheet(list)
  tab.store(:local, "filler", "a".repeat(5 * 1024 * 1024 - 3000))
  tab
}

fn too_large(list: Str) -> Text { "{list}\n{" ".repeat(4000)}" }

fn open_file(tab: BrowserTab, text: Str) {
  tab.add_file("list.csv", "text/csv", text.bytes)
  tab.type(css("input[type=file]"), "list.csv")
  wait(1s)
  if tab.is_visible("Replace it") { tab.click("Replace it") }
  expect tab.value(field) == text
}

fn reload(tab: BrowserTab) {
  tab.reload()
  tab.click("Mailing list")
}

test "a list comes back with its own columns, whatever was chosen for one that wasn't saved" {
  tab = open_nearly_full(two_zips)
  tab.type("ZIP code column", "Mailing ZIP")
  tab.type("Count column", "Qty")
  expect totals(tab)[..3] == ["400", "2", "$148.800"]
  open_file(tab, too_large("ID,ZIP\n1,43001"))
  if each(false, true) { tab.click(zeros) }
  reload(tab)
  expect tab.value(field) == two_zips and totals(tab)[..3] == ["400", "2", "$148.800"]
  expect (tab.value("ZIP code column"), tab.value("Count column")) == ("2", "3")
  expect not tab.is_checked(zeros)
}
