// Helpers for the page tests.
import csv
import json
import test_tabs { BrowserTab, css, open_blank_tab }
import ./rules/card_form { CardForm }
import ./rules/helpers { small_form, small_list }
import ./sample

// With the sample card, Toledo is 12 short. Three of its prefixes have filled trays, and the
// fourth, 458, is 12 short too.
pub const toledo_list = """
  43402 x 75
  43403 x 75
  43502 x 75
  43506 x 75
  43604 x 75
  43605 x 75
  45801 x 69
  45802 x 69
  """

// Unless it's given another, the page has the small rate card, whose answers can be worked out by
// hand.
pub fn open_job(list: Str = small_list, form: CardForm = small_form()) -> BrowserTab {
  tab = open_blank_tab()
  tab.store(:local, "list", json.encode(Text(list)))
  tab.store(:local, "rate-card", json.encode(form))
  tab.visit("/")
  tab
}

// Pastes a list in place of the sample's, and leaves the sample's rate card.
pub fn open_sheet(text: Str) -> BrowserTab {
  tab = open_job(list: "", form: sample.form)
  tab.click("Mailing list")
  tab.paste("ZIP codes or addresses", text)
  tab
}

pub fn totals(tab: BrowserTab) -> List<Text> { tab.texts(css(".totals dd")) }

pub fn step_title(tab: BrowserTab) -> Text { tab.texts(css(".caption h2")).join("") }

// The rows of the table that's in `selector`, each with " | " between its cells.
pub fn rows(tab: BrowserTab, selector: Str, columns: Size) -> List<Text> {
  cells = tab.texts(css("{selector} tbody tr > *"))
  cells.chunks(columns).list().map(row => row.join(" | "))
}

// Clicks a button, and gives the rows of the file that it downloads.
pub fn downloaded(tab: BrowserTab, button: Str) -> List<List<Text>> {
  tab.click(button)
  file = tab.downloads().last() else panic("nothing was downloaded")
  csv.rows(file.body.utf8_lossy(), ',')
}
