// Helpers for the page tests.
import csv
import json
import test_tabs { BrowserTab, css, open_blank_tab, wait }
import ./rules/card_form { CardForm }
import ./rules/helpers { small_form, small_list }
import ./sample
import ./screens { Screen }

pub const list_field = "ZIP codes or addresses"
pub const headings_box = "First row has headings"
pub const zeros_box = "Restore dropped zeros"
pub const mixed_rate_field = css(".level-mixed input[inputmode=decimal]")

// With the sample card, Toledo is 12 short. Three of its prefixes have filled trays, and the
// fourth, 458, is 12 short too.
pub const toledo_list = """
  43402 x 75
  43403 x 75
  43502 x 75
  43506 x 75
  43604 x 75
  43605 x 75
  45801 x 69
  45802 x 69
  """

// Unless it's given another, the page has the small rate card, whose answers can be worked out by
// hand.
pub fn open_job(list: Str = small_list, form: CardForm = small_form()) -> BrowserTab {
  tab = open_blank_tab()
  tab.store(:local, "list", json.encode(Text(list)))
  tab.store(:local, "rate-card", json.encode(form))
  tab.visit("/")
  tab
}

// Pastes a list in place of the sample's, and leaves the sample's rate card.
pub fn open_pasted(text: Str) -> BrowserTab {
  tab = open_job(list: "", form: sample.form)
  tab.click("Mailing list")
  tab.paste(list_field, text)
  tab
}

// Clicks the screen's tab, whatever else on the page has the same words.
pub fn show_screen(tab: BrowserTab, screen: Screen) {
  tab.click(css("[role=tab]", text: screen.title))
}

// Typing the list again, a key at a time, would change its heading row on the way.
pub fn paste_over(tab: BrowserTab, text: Str) {
  tab.press_in(list_field, "ctrl+a")
  tab.paste(list_field, text)
  expect tab.value(list_field) == text
}

// Picks a file under "Open a file", and leaves any question unanswered.
pub fn pick_file(tab: BrowserTab, contents: [u8], name: Str = "list.csv", kind: Str = "text/csv") {
  tab.add_file(name, kind, contents)
  tab.type(css("input[type=file]"), name)
  wait(1s)
}

// Picks a file, and agrees to replace the list with it.
pub fn open_file(tab: BrowserTab, text: Str) {
  pick_file(tab, text.bytes)
  if tab.is_visible("Replace it") { tab.click("Replace it") }
  expect tab.value(list_field) == text
}

pub fn totals(tab: BrowserTab) -> List<Text> { tab.texts(css(".totals dd")) }

// The links to the lines that were left out, such as "Line 3".
pub fn left_out(tab: BrowserTab) -> List<Text> { tab.texts(css(".skipped .link")) }

pub fn step_title(tab: BrowserTab) -> Text { tab.texts(css(".caption h2")).join("") }

// The rows of the table that's in `selector`, each with " | " between its cells.
pub fn rows(tab: BrowserTab, selector: Str, columns: Size) -> List<Text> {
  cells = tab.texts(css("{selector} tbody tr > *"))
  cells.chunks(columns).list().map(row => row.join(" | "))
}

// Clicks a button, and gives the rows of the file that it downloads.
pub fn downloaded(tab: BrowserTab, button: Str) -> List<List<Text>> {
  tab.click(button)
  file = tab.downloads().last() else panic("nothing was downloaded")
  csv.rows(file.body.utf8_lossy(), ',')
}
