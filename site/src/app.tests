import json
import test_tabs { BrowserTab, css, open_tab }
import ./pages {
  downloaded, list_field, mixed_rate_field, open_job, show_screen, toledo_list, totals,
}
import ./rules/card_form { CardForm, Field }
import ./rules/helpers { members, odd_quotes, small_form }
import ./rules/rate_card { Level }

with test_tabs

const made_up = "These prices are made up."
const in_tray_order = "Download in tray order"

test "the page opens with the sample, already presorted" {
  // That's 913 × 0.372 + 734 × 0.407 + 466 × 0.433 + 263 × 0.468.
  expect totals(open_tab("/")) == ["2,376", "15", "$963.236", "$148.732"]
}

test "the README's example gives the trays and postage that it shows" {
  tab = open_tab("/")
  tab.click("Paste your own")
  tab.paste(list_field, "43215 x 160\n43201 x 140\n43209 x 20\nAnn Lee, 9 Elm St, Kent OH 44240")
  expect totals(tab)[..3] == ["321", "3", "$125.108"]
  tab.click("Tray labels")
  expect tab.texts(css(".tray-label > :not(.made-up)")).chunks(7).list().map(it => it.join(", "))
    == [
      "5-digit, Tray 1 of 3, 43215, ZIP 43215, Part 1 of 1, 160 pieces at $0.372, $59.520",
      "3-digit, Tray 2 of 3, 432xx, ZIPs 43201 to 43209, Part 1 of 1, 160 pieces at $0.407, $65.120",
      "Mixed, Tray 3 of 3, Mixed, ZIP 44240, Part 1 of 1, 1 piece at $0.468, $0.468",
    ]
}

test "a saved job takes the sample's place" {
  expect totals(open_job()) == ["18", "8", "$6.954", "$2.118"]
}

test "the clerk's own list isn't priced at the sample's rates without a word" {
  tab = open_tab("/")
  tab.click("Paste your own")
  tab.paste(list_field, "43215 x 200")
  tab.click("Tray labels")
  expect totals(tab)[2] == "$74.400" and tab.is_visible(made_up)
  tab.click("Enter your rates")
  expect tab.is_visible("Enter the rate card")
}

test "every screen says so just when the rates are the sample's, however that came about" {
  var other_regions = sample.form, other_rate = sample.form
  other_regions.regions = small_form().regions
  other_rate.enter(:rate(:mixed), "0.5")
  (saved_card, is_made_up) = each(
    (json.encode(sample.form), true),
    (json.encode(other_regions), true),
    (Text("a card that can't be read"), true),
    (json.encode(other_rate), false),
    (json.encode(small_form()), false),
  )

  tab = open_job()
  tab.store(:local, "rate-card", saved_card)
  tab.reload()
  for screen in Screen.all {
    show_screen(tab, screen)
    expect tab.is_visible(made_up) == is_made_up
  }
}

fn labels_that_warn(tab: BrowserTab) -> Int {
  tab.texts(css(".tray-label")).count(label => label.contains("Made-up prices"))
}

test "printed labels and the download say that prices are made up, until a rate is changed" {
  var form = sample.form
  (field, text, warnings, rate): (Field, Text, Int, Text) = each(
    (:rate(:mixed), "0.468", 4, "Rate (made up)"),
    (:minimum(:region), "149", 4, "Rate (made up)"),
    (:rate(:region), ".433", 4, "Rate (made up)"),
    (:rate(:mixed), "0.469", 0, "Rate"),
  )

  form.enter(field, text)
  tab = open_job(list: toledo_list, form: form)
  tab.click("Tray labels")
  expect tab.count(css(".tray-label")) == 4 and labels_that_warn(tab) == warnings
  tab.set_printing(true)
  expect labels_that_warn(tab) == warnings and tab.is_visible("Made-up prices") == (warnings > 0)
  tab.set_printing(false)
  tab.click("Postage")
  expect downloaded(tab, in_tray_order)[0]
    == ["Tray", "Piece", "ZIP code", "Address", "Level", rate, "Why"]
}

test "any screen that's printed says that prices are made up, until a rate is changed" {
  set_time_limit(2m)
  (list, (mixed_rate, is_made_up)) =
    (each(Text(sample.list), members, ""), each(("0.468", true), ("0.469", false)))
  var form = sample.form
  form.enter(:rate(:mixed), mixed_rate)
  tab = open_job(list: list, form: form)
  for screen in Screen.all {
    show_screen(tab, screen)
    expect not tab.is_visible(css(".printed-warning"))
    tab.set_printing(true)
    expect tab.is_visible("Made-up prices") == is_made_up
    tab.set_printing(false)
  }
}

type Spelling = plain | dollar_sign | extra_zero | no_zero | spaced

fn spell(mills: Int, spelling: Spelling) -> Text {
  match spelling {
    :plain => "0.{mills}"
    :dollar_sign => "$0.{mills}"
    :extra_zero => "0.{mills}0"
    :no_zero => ".{mills}"
    :spaced => " 0.{mills} "
  }
}

// A card whose rates are the sample's, however they're typed, but for at most one. Its minimums,
// capacities and regions may be anyone's.
data TypedCard { spellings: [Spelling; 4], changed: Level?, has_sample_terms: Bool }

fn TypedCard.form(self) -> CardForm {
  var form = if @has_sample_terms { sample.form } else { small_form() }
  for at, mills in [372, 407, 433, 468] {
    form.terms[at].rate = spell(mills + Int(@changed == Level.all[at]), @spellings[at])
  }

  form
}

test "whatever shows prices says that they're made up just when they are" (card: TypedCard) {
  set_time_limit(5m)
  is_made_up = card.changed is none
  tab = open_job(list: "43215 x 4, 44101 x 3, 44107 x 2, 45202", form: card.form())
  expect tab.is_visible(made_up) == is_made_up
  tab.click("Tray labels")
  expect labels_that_warn(tab) == if is_made_up { tab.count(css(".tray-label")) } else { 0 }
  tab.click("Postage")
  expect downloaded(tab, in_tray_order)[0].has("Rate (made up)") == is_made_up
}

test "the sample's own list says so too, until the clerk types a rate" {
  tab = open_tab("/")
  tab.click("Tray labels")
  expect labels_that_warn(tab) == 15
  tab.click("Postage")
  expect downloaded(tab, in_tray_order)[0].has("Rate (made up)")
  tab.click("Rate card")
  tab.type(mixed_rate_field, "0.469")
  tab.click("Tray labels")
  expect labels_that_warn(tab) == 0
  tab.click("Postage")
  expect downloaded(tab, in_tray_order)[0].has("Rate")
}

test "every screen fits a phone" {
  tab = open_tab("/")
  tab.resize(360, 740)
  for screen in Screen.all {
    show_screen(tab, screen)
    expect not tab.overflows_horizontally(css("html"))
  }
}

// It has 41 columns, and one of them has a very long word for its heading and its cells.
fn wide_sheet() -> Text {
  cells = List.filled_by(39, at => "Some words for column {at}").join(",")
  row = "{"W".repeat(300)},{cells}"
  "{row},ZIP\n{row},44240\n{row},none"
}

test "a wide row spoils neither the envelope nor a phone's screen" {
  tab = open_job(list: wide_sheet())
  tab.resize(each(360, 1280), 740)
  expect tab.bounding_box(css(".envelope")).height < 220.0
  tab.type("Find a piece", "column")
  option = tab.bounding_box(css("[role=option]"))
  expect option.height < 80.0 and option.width < 420.0
  tab.press("escape")
  for screen in Screen.all {
    show_screen(tab, screen)
    expect not tab.overflows_horizontally(css("html"))
  }

  tab.click("Postage")
  expect tab.bounding_box(css(".addressee")).height < 100.0
}

test "random use never panics, from whichever screen it starts" {
  set_time_limit(5m)
  tab = open_job()
  show_screen(tab, Screen.all[each(0..6)])
  tab.run_random_steps(40)
}

test "random use never panics with a spreadsheet" {
  set_time_limit(5m)
  tab = open_job(list: odd_quotes)
  tab.click(each("Mailing list", "Postage"))
  tab.run_random_steps(40)
}
