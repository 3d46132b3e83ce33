import json
import test_tabs { css, open_tab }
import ./pages { open_job, totals }
import ./rules/helpers { small_form }

with test_tabs

const made_up = "These prices are made up."

test "the page opens with the sample, already presorted" {
  // That's 913 × 0.372 + 734 × 0.407 + 466 × 0.433 + 263 × 0.468.
  expect totals(open_tab("/")) == ["2,376", "15", "$963.236", "$148.732"]
}

test "a saved job takes the sample's place" {
  expect totals(open_job()) == ["18", "8", "$6.954", "$2.118"]
}

test "the clerk's own list isn't priced at the sample's rates without a word" {
  tab = open_tab("/")
  tab.click("Paste your own")
  tab.paste("ZIP codes or addresses", "43215 x 200")
  tab.click("Tray labels")
  expect totals(tab)[2] == "$74.400" and tab.is_visible(made_up)
  tab.click("Enter your rates")
  expect tab.is_visible("Enter the rate card")
}

test "every screen says so just when the rates are the sample's, however that came about" {
  var other_regions = sample.form, other_rate = sample.form
  other_regions.regions = small_form().regions
  other_rate.enter(:rate(:mixed), "0.5")
  (saved_card, is_made_up) = each(
    (json.encode(sample.form), true),
    (json.encode(other_regions), true),
    (Text("a card that can't be read"), true),
    (json.encode(other_rate), false),
    (json.encode(small_form()), false),
  )

  tab = open_job()
  tab.store(:local, "rate-card", saved_card)
  tab.reload()
  for screen in Screen.all {
    tab.click(css("[role=tab]", text: screen.title))
    expect tab.is_visible(made_up) == is_made_up
  }
}

test "every screen fits a phone" {
  tab = open_tab("/")
  tab.resize(360, 740)
  for screen in Screen.all {
    tab.click(css("[role=tab]", text: screen.title))
    expect not tab.overflows_horizontally(css("html"))
  }
}

test "random use never panics, from whichever screen it starts" {
  set_time_limit(5m)
  tab = open_job()
  tab.click(css("[role=tab]", text: Screen.all[each(0..6)].title))
  tab.run_random_steps(40)
}
