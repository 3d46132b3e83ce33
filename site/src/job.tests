import random { Rng }
import test_tabs { BrowserTab, css, open_tab, role }
import ./pages {
  headings_box, left_out, list_field, mixed_rate_field, open_file, open_pasted, paste_over,
  show_screen, totals, zeros_box,
}

with test_tabs

const notice = "Your changes couldn't be saved on this device."
const two_zips = "Name,ZIP,Mailing ZIP,Qty\nAnn,43215,44240,200\nBo,43215,44107,200"

// Fills the browser's storage, but for this many characters.
fn leave_room(tab: BrowserTab, room: Size) {
  keys = tab.stored_keys(:local)
  used = keys.sum(key => key.size + (tab.stored(:local, key) else panic("it's a key")).size)
  tab.store(:local, "filler", "a".repeat(5 * 1024 * 1024 - used - "filler".size - room))
}

// The browser has room for a few short lists, so a list needn't be slow to be too large. The script
// in test/ opens one of the real size.
fn open_nearly_full(list: Str) -> BrowserTab {
  tab = open_pasted(list)
  leave_room(tab, 2500)
  tab
}

fn too_large(list: Str) -> Text { "{list}\n{" ".repeat(4000)}" }

fn reload(tab: BrowserTab) {
  tab.reload()
  tab.click("Mailing list")
}

test "a list comes back with its own columns, whatever was chosen for one that wasn't saved" {
  set_time_limit(2m)
  tab = open_nearly_full(two_zips)
  tab.type("ZIP code column", "Mailing ZIP")
  tab.type("Count column", "Qty")
  expect totals(tab)[..3] == ["400", "2", "$148.800"]
  open_file(tab, too_large("ID,ZIP\n1,43001"))
  if each(false, true) { tab.click(zeros_box) }
  reload(tab)
  expect tab.value(list_field) == two_zips and totals(tab)[..3] == ["400", "2", "$148.800"]
  expect (tab.value("ZIP code column"), tab.value("Count column")) == ("2", "3")
  expect not tab.is_checked(zeros_box)
}

// Two of these share a heading row, so the choices for one carry over to the other.
table Sheet | text: Str {
  first     | "ID,ZIP,Count\n10001,44240,3\n10002,2134,5"
  second    | "ID,ZIP,Count\n10003,44303,7\n10004,501,11"
  unknown   | "ID,Postcode,Qty\n10005,45202,13"
  empty     | ""
}

type Step = paste | open | tick | pick_zip | pick_count | restore_zeros | reload

fn draw_list(edit rng: Rng) -> Text {
  text = Sheet.all[rng.below(Sheet.all.size)].text
  if rng.below(2) == 0 { too_large(text) } else { "{text}\n" }
}

fn pick(tab: BrowserTab, label: Str, select: Str, edit rng: Rng) {
  options = tab.texts(css("{select} option"))
  if not options.is_empty() { tab.type(label, options[rng.below(options.size)]) }
}

fn take_step(tab: BrowserTab, step: Step, edit rng: Rng) {
  match step {
    :paste => paste_over(tab, draw_list(edit rng))
    :open => open_file(tab, draw_list(edit rng))
    :tick => tab.click(headings_box)
    :pick_zip => pick(tab, "ZIP code column", "#zip-column", edit rng)
    :pick_count => pick(tab, "Count column", "select:not(#zip-column)", edit rng)
    :restore_zeros => if tab.is_visible(zeros_box) { tab.click(zeros_box) }
    :reload => reload(tab)
  }
}

data OnScreen { text: Text, has_headings: Bool, columns: (Text, Text, Bool)?, totals: List<Text> }

fn on_screen(tab: BrowserTab) -> OnScreen {
  columns = if tab.is_visible(zeros_box) {
    some((tab.value("ZIP code column"), tab.value("Count column"), tab.is_checked(zeros_box)))
  } else {
    none
  }

  OnScreen {
    text: tab.value(list_field),
    has_headings: tab.is_checked(headings_box),
    columns,
    totals: totals(tab),
  }
}

fn OnScreen.fits(self) -> Bool { @text.size < 4000 }

// A session takes seconds in Chromium, so there are a few seeds in place of 200 generated runs.
test "a reload brings back the last list that fitted, as it last was on screen" {
  set_time_limit(5m)
  var rng = random.new(each(0..8))
  tab = open_nearly_full(Sheet.first.text)
  tab.click(zeros_box)
  var last_saved = on_screen(tab)
  for step in List.filled_by(25, _ => Step.all[rng.below(Step.all.size)]) + [Step.reload] {
    take_step(tab, step, edit rng)
    shown = on_screen(tab)
    if step == :reload { expect shown == last_saved }
    if shown.fits() { last_saved = shown }

    // Any list that didn't fit is told of as it comes, whatever was dismissed before it.
    if shown.fits() or step is :paste | :open { expect tab.is_visible(notice) != shown.fits() }
    if tab.is_visible(notice) and rng.below(4) > 0 { tab.click("Dismiss") }
  }
}

test "choices stay with a list that's too large, and are saved with it once it's cut down" {
  set_time_limit(2m)
  tab = open_nearly_full(Sheet.first.text)
  open_file(tab, too_large(two_zips))
  tab.type("ZIP code column", "Mailing ZIP")
  tab.type("Count column", "Qty")
  expect totals(tab)[0] == "400"
  open_file(tab, two_zips)
  reload(tab)
  expect totals(tab)[..3] == ["400", "2", "$148.800"]
}

test "choices for a list that isn't saved leave another tab's list alone" {
  set_time_limit(2m)
  tab = open_nearly_full(Sheet.first.text)
  other = open_tab("/")
  other.click("Mailing list")
  tab.show()
  open_file(tab, too_large(Sheet.second.text))
  tab.click(zeros_box)
  other.show()
  expect totals(other)[0] == "3"
  other.type("Count column", "None")
  tab.show()
  expect totals(tab)[0] == "18"
  reload(tab)
  expect totals(tab)[0] == "1"
}

test "a list and choices that an earlier version saved open as they were" {
  tab = open_tab("/")
  tab.store(:local, "list", `"Name,ZIP,Mailing ZIP,Qty\nAnn,43215,2134,200"`)
  tab.store(
    :local,
    "columns",
    `{"heading_row":"Name,ZIP,Mailing ZIP,Qty","has_headings":true,"zip_column":2,"count_column":3,"restores_zeros":true}`,
  )
  reload(tab)
  expect totals(tab)[..3] == ["200", "1", "$74.400"] and tab.is_checked(zeros_box)
}

test "a second list that's too large gets the notice, though the first's was dismissed" {
  set_time_limit(2m)
  tab = open_nearly_full("43215 x 300")
  open_file(tab, too_large("43001 x 2"))
  expect tab.is_visible(notice)
  tab.click("Dismiss")
  expect not tab.is_visible(notice)

  // It may even be the same file again.
  open_file(tab, too_large(each("43001", "43001 x 2")))
  expect tab.is_visible(notice)
  reload(tab)
  expect totals(tab)[..3] == ["300", "2", "$111.600"] and not tab.is_visible(notice)
}

test "a change that's saved doesn't bring back the notice for a list that wasn't" {
  set_time_limit(2m)
  tab = open_nearly_full("Name,ZIP\nAnn,43215")
  open_file(tab, too_large(Sheet.first.text))
  tab.click("Dismiss")
  tab.click("Rate card")
  tab.type(mixed_rate_field, "0.6")
  expect not tab.is_visible(notice)
  reload(tab)
  expect tab.value(list_field) == "Name,ZIP\nAnn,43215" and not tab.is_visible(notice)
  expect totals(tab)[..3] == ["1", "1", "$0.600"]
}

const short_code = "Name,ZIP\nAnn,44240\nBo,2134"

test "a choice that there's no room for gets the notice, and its list comes back without it" {
  set_time_limit(2m)
  tab = open_pasted("")
  leave_room(tab, 60)
  tab.paste(list_field, short_code)
  expect totals(tab)[..3] == ["1", "1", "$0.468"] and left_out(tab) == ["Line 3"]
  expect not tab.is_visible(notice)
  tab.click(zeros_box)
  expect totals(tab)[..3] == ["2", "1", "$0.936"] and tab.is_visible(notice)
  reload(tab)
  expect totals(tab)[..3] == ["1", "1", "$0.468"]
  expect not tab.is_checked(zeros_box) and not tab.is_visible(notice)
}

test "a choice that wasn't saved is saved with the list's next change, once there's room" {
  tab = open_pasted(short_code)
  tab.set_storage_full(true)
  tab.click(zeros_box)
  expect tab.is_visible(notice)
  tab.set_storage_full(false)
  tab.paste(list_field, "\nCy,501")
  expect not tab.is_visible(notice)
  reload(tab)
  expect tab.is_checked(zeros_box) and totals(tab)[0] == "3"
}

type Change = typing | pasting | opening | choosing | card

// `times` makes each change differ from the one before it.
fn make_change(tab: BrowserTab, change: Change, times: Int) {
  show_screen(tab, if change == :card { :card } else { :list })
  match change {
    :typing => tab.press_in(list_field, "7")
    :pasting => tab.paste(list_field, "\n44101")
    :opening => open_file(tab, "43215 x {times}")
    :choosing => tab.click(headings_box)
    :card => tab.type(mixed_rate_field, "0.5{times}")
  }
}

test "every change that can't be saved gets one notice, which goes when it's saved" {
  change = Change.all[each(0..5)]
  tab = open_pasted("43215")
  tab.set_storage_full(true)
  for times in 1..=3 {
    make_change(tab, change, times)
    expect tab.texts(role(:alert)) == ["{notice} Dismiss"]
    if times == 1 { tab.click("Dismiss") }
  }

  tab.set_storage_full(false)
  make_change(tab, change, 4)
  expect tab.texts(role(:alert)).is_empty()
}

test "a rate that's pasted over itself doesn't bring back a notice that was dismissed" {
  tab = open_pasted("43215")
  tab.set_storage_full(true)
  tab.click("Rate card")
  tab.type(mixed_rate_field, "0.6")
  tab.click("Dismiss")
  rate = each("0.6", "0.7")
  tab.press_in(mixed_rate_field, "ctrl+a")
  tab.paste(mixed_rate_field, rate)
  expect tab.is_visible(notice) == (rate != "0.6")
}

const postcodes = "ID,Postcode\n10001,44240\n10002,44240"

fn clear(tab: BrowserTab) {
  tab.click("Clear")
  tab.click("Clear it")
}

test "a tick on an empty list holds for the spreadsheet that comes next, and no longer" {
  tab = open_pasted("43215")
  clear(tab)
  tab.click(headings_box)
  if each(false, true) { open_file(tab, postcodes) } else { tab.paste(list_field, postcodes) }
  expect tab.is_checked(headings_box)
  expect totals(tab).is_empty() and tab.is_visible("Pick the ZIP code column.")
  tab.type("ZIP code column", "Postcode")
  expect totals(tab)[..3] == ["2", "1", "$0.936"] and tab.count(css(".skipped")) == 0
  reload(tab)
  expect totals(tab)[..3] == ["2", "1", "$0.936"] and tab.count(css(".skipped")) == 0
  clear(tab)
  tab.paste(list_field, "43215 x 10")
  expect totals(tab)[..3] == ["10", "1", "$4.680"] and not tab.is_checked(headings_box)
}

test "a tick on an empty list outlasts blank lines and a reload, and known headings are picked" {
  tab = open_pasted("")
  tab.click(headings_box)
  tab.paste(list_field, "\n")
  reload(tab)
  tab.paste(list_field, Sheet.first.text)
  expect totals(tab)[0] == "3"
  open_file(tab, postcodes)
  expect not tab.is_checked(headings_box)
}

test "a tick on an empty list holds for a spreadsheet that can't be saved" {
  tab = open_pasted("")
  tab.click(headings_box)
  tab.set_storage_full(true)
  tab.paste(list_field, postcodes)
  expect tab.is_checked(headings_box) and tab.is_visible(notice)
}

test "a tick on an empty list isn't for the sample" {
  tab = open_pasted("")
  tab.click(headings_box)
  if each(false, true) {
    tab.paste(list_field, sample.list)
  } else {
    tab.click("Use the sample list")
  }

  expect not tab.is_checked(headings_box) and totals(tab)[0] == "2,376"
}
