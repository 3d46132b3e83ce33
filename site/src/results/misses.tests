import test_tabs { BrowserTab, css }
import ../pages { list_field, open_job, rows, toledo_list, totals }
import ../rules/card_form { CardForm }
import ../sample

with test_tabs

test "each near miss has what it paid, and what topping it up would do" {
  tab = open_job(list: "44101 x 3, 44107 x 2, 45202 x 3")
  tab.click("Near misses")
  expect rows(tab, ".misses", 8) == [
    "44101 | 5-digit | 3 of 4 | 1 | 3-digit | $0.153 | Costs $0.452 | Follow",
    "45202 | 5-digit | 3 of 4 | 1 | Mixed | $0.609 | Saves $0.308 | Follow",
  ]
  expect tab.value(css("#margin")) == "10"
  tab.type(css("#margin"), "25")
  expect rows(tab, ".misses", 8)[2..]
    == ["452xx | 3-digit | 3 of 5 | 2 | Mixed | $0.456 | Costs $0.248 | Follow"]
  expect tab.attribute(css(".level-prefix .track span"), "style") == "width: 60%;"
  tab.click("Follow a piece of 452xx")
  expect tab.texts(css(".pinned .name")) == ["452xx"]
}

test "a mailing with no near misses says so" {
  tab = open_job(list: "43215 x 4")
  tab.click("Near misses")
  expect tab.is_visible("No group missed by so little.")
}

test "a group that no new pieces could fill has no figure" {
  tab = open_job(list: toledo_list, form: sample.form)
  tab.click("Near misses")
  expect totals(tab)[2] == "$247.734"
  expect rows(tab, ".misses", 8) == [
    "458xx | 3-digit | 138 of 150 | 12 | Mixed | $8.418 | Saves $3.534 | Follow",
    "Toledo | Regional | 138 of 150 | 12 | Mixed | $4.830 | Can't be topped up | Follow",
  ]
  expect tab.has_text(css(".explanation"), "new pieces would earn a more local discount first.")
}

// Each row's group, with what it says of topping up.
fn top_ups(tab: BrowserTab) -> List<Text> {
  tab.texts(css(".misses tbody tr > *")).chunks(8).list().map(row => "{row[0]}: {row[6]}")
}

fn open_misses(list: Str, form: CardForm) -> BrowserTab {
  tab = open_job(list: list, form: form)
  tab.click("Near misses")
  tab
}

fn sample_with_minimums(zip: Int, prefix: Int, region: Int) -> CardForm {
  var form = sample.form
  for at, minimum in [zip, prefix, region] { form.terms[at].minimum = "{minimum}" }
  form
}

// One piece for each of the first codes in 458.
fn codes_in_458(count: Size) -> Text { List.filled_by(count, at => "{45800 + at}").join("\n") }

fn show_101st_row(tab: BrowserTab) { tab.click(css("nav button", text: "5")) }

test "sorted from the greatest saving, a row with no figure comes after every cost" {
  tab = open_misses("{toledo_list}\n45202 x 135, 45208 x 15", sample.form)
  expect top_ups(tab)
    == ["458xx: Saves $3.534", "Toledo: Can't be topped up", "45202: Costs $1.770"]
  tab.click("Topping it up")
  expect top_ups(tab)
    == ["458xx: Saves $3.534", "45202: Costs $1.770", "Toledo: Can't be topped up"]
}

test "a prefix whose pieces are all in 5-digit trays has room, and the figure comes true" {
  list = toledo_list.replace("43604 x 75\n43605 x 75", "43604 x 150")
  tab = open_misses(list, sample.form)
  expect totals(tab)[2] == "$242.484" and top_ups(tab).has("Toledo: Costs $0.366")
  tab.click("Mailing list")
  tab.type(list_field, "{list}\n43605 x 12")
  expect totals(tab)[2] == "$242.850"
}

test "a region can be topped up if that leaves its prefix one piece short" {
  tab = open_misses(toledo_list, sample_with_minimums(150, 150, 149))
  expect rows(tab, ".misses", 8)[0]
    == "Toledo | Regional | 138 of 149 | 11 | Mixed | $4.830 | Saves $0.067 | Follow"
}

test "a prefix can be topped up only while one of its codes has room" {
  tab = open_misses(codes_in_458(100), sample_with_minimums(2, 101, 150))
  tab.click("Topping it up")
  expect top_ups(tab)[0] == "45800: Costs $0.276"
  show_101st_row(tab)
  expect top_ups(tab) == ["458xx: Can't be topped up"]
  tab.close()

  other = open_misses(codes_in_458(99), sample_with_minimums(2, 100, 150))
  other.click("Topping it up")
  expect top_ups(other)[0] == "458xx: Saves $5.632"
}

test "a region whose codes are full can be topped up only through another prefix" {
  var form = sample_with_minimums(2, 150, 101)
  tab = open_misses(codes_in_458(100), form)
  tab.click("Topping it up")
  expect top_ups(tab)[0] == "Toledo: Saves $3.067"
  tab.close()

  form.regions[1].prefixes = "458"
  other = open_misses(codes_in_458(100), form)
  show_101st_row(other)
  expect top_ups(other) == ["Toledo: Can't be topped up"]
}
