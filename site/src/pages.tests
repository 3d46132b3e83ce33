// Helpers for the page tests.
import json
import test_tabs { BrowserTab, css, open_blank_tab }
import ./rules/helpers { small_form, small_list }

// Opens the page with the small rate card, whose answers can be worked out by hand.
pub fn open_job(list: Str = small_list) -> BrowserTab {
  tab = open_blank_tab()
  tab.store(:local, "list", json.encode(Text(list)))
  tab.store(:local, "rate-card", json.encode(small_form()))
  tab.visit("/")
  tab
}

pub fn totals(tab: BrowserTab) -> List<Text> { tab.texts(css(".totals dd")) }

pub fn step_title(tab: BrowserTab) -> Text { tab.texts(css(".caption h2")).join("") }

// The rows of the table that's in `selector`, each with " | " between its cells.
pub fn rows(tab: BrowserTab, selector: Str, columns: Size) -> List<Text> {
  cells = tab.texts(css("{selector} tbody tr > *"))
  cells.chunks(columns).list().map(row => row.join(" | "))
}
