import ./helpers { small_card, small_form }

fn wrong_fields(form: CardForm) -> List<Field> {
  reading = read_card(form)
  expect (reading.card is none) == (reading.mistakes.size > 0)
  reading.mistakes.keys()
}

expect read_card(small_form()).card == small_card()
expect read_rate(each("0.37", " $0.370 ", ".37")) == 0.37
expect read_count(each("1500", "1,500")) == 1500
expect read_prefixes(each("430-432, 009", "430 – 432 009")) == [430, 431, 432, 9]

test "a rate is refused, and not rounded, if it doesn't fit" {
  var form = small_form()
  form.terms[0].rate = each("", ".", "free", "-0.1", "0.3005", "1000", "0,30")
  expect wrong_fields(form) == [:rate(:zip)]
}

test "a broader level may cost the same, but not less" {
  var form = small_form()
  form.terms[3].rate = "0.413"
  expect wrong_fields(form).is_empty()
  form.terms[3].rate = "0.412"
  expect read_card(form).mistakes.get(:rate(:mixed))
    == "This can't be less than the regional rate of $0.413."
}

test "every bad count is reported at once" {
  var form = small_form()
  text = each("", "0", "-1", "1.5", "1,5", "1000001")
  form.terms[1].minimum = text
  form.terms[3].capacity = text
  expect wrong_fields(form) == [:minimum(:prefix), :capacity(:mixed)]
}

test "a region needs prefixes of its own" {
  var form = small_form()
  prefixes = each("", "43", "436-434", "437, 436-434", "434-", "440-442")
  form.regions.push(RegionRow { id: 7, name: "Toledo", prefixes })
  expect wrong_fields(form) == [:prefixes(7)]
}

test "a region needs a name of its own, or two would be pooled" {
  var form = small_form()
  form.regions.push(RegionRow { id: 7, name: each(" ", "columbus "), prefixes: "436" })
  expect wrong_fields(form) == [:name(7)]
}

test "a blank row is ignored" {
  var form = small_form()
  expect form.insert_region(0) == 3
  expect read_card(form).card == small_card()
}

test "any four rates give a card or a mistake" (rates: [Rate; 4]) {
  var form = small_form()
  for at, rate in rates { form.terms[at].rate = "{rate}" }
  expect wrong_fields(form).is_empty() == (rates[0] <= rates[1] <= rates[2] <= rates[3])
}

test "any ranges of prefixes read back as they were written" (ends: List<(Prefix, Prefix)>) {
  ranges = ends.map(((a, b)) => (min(a, b), max(a, b)))
  dash = each("-", " – ")
  written = ranges.map(((low, high)) => {
    if low == high { low.zero_pad(3) } else { "{low.zero_pad(3)}{dash}{high.zero_pad(3)}" }
  })

  found = Set.of(read_prefixes(written.join(", ")) else [])
  for prefix in 0..=999 {
    expect found.has(prefix) == ranges.any(((low, high)) => low <= prefix <= high)
  }
}

test "any figure may have spaces, a dollar sign or commas" (rate: Rate, count: Count) {
  expect read_rate(" ${rate} ") == rate
  expect read_count(" {count.with_commas()} ") == count
}
