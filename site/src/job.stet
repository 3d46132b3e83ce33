// The job in hand. Only what the clerk typed is kept, and all the rest is worked out from that.
import storage
import ./rules/card_form { Field, read_card, read_rate }
import ./rules/columns { Choices, choices_for, choices_kept }
import ./rules/mailing { Mailing }
import ./rules/mailing_list { read_list, read_sheet }
import ./rules/rows { heading_row }
import ./sample

// A slot's own notice, once it's dismissed, doesn't come back for the next save that fails.
live saved_list = storage.slot("list", Text(sample.list), shows_notice: false)
live saved_form = storage.slot("rate-card", sample.form, shows_notice: false)
live saved_choices = storage.slot<Choices?>("columns", none, shows_notice: false)

var is_notice_dismissed = false

pub live needs_unsaved_notice = not @is_notice_dismissed
  and (@saved_list.has_failed or @saved_choices.has_failed or @saved_form.has_failed)

// The saved choices belong to the saved list. While another is on screen, its choices wait here.
var unsaved_choices: Choices? = none
live chosen = if @saved_list.has_failed { @unsaved_choices } else { @saved_choices.value }

pub live list_text = @saved_list.value
pub live form = @saved_form.value

pub live heading = heading_row(@list_text)
pub live choices = choices_for(@heading, @chosen)

pub live needs_zip_column =
  @heading is not none and @choices.has_headings and @choices.zip_column is none

pub live list = if @choices.has_headings {
  read_sheet(@list_text, @choices)
} else {
  read_list(@list_text)
}

pub live reading = read_card(@form)

// The sample's rates stand in until the clerk enters one, and if the saved card can't be read.
// They're compared as amounts, so typing one in another way doesn't make it real.
pub live has_sample_rates =
  @form.terms.map(it => read_rate(it.rate)) == sample.form.terms.map(it => read_rate(it.rate))

// There's nothing to show while the list is empty or the rate card has a mistake.
pub live sorted: Mailing? = if @list.pieces.is_empty() {
  none
} else {
  @reading.card.map(card => Mailing(@list, card))
}

pub fn dismiss_notice() { @is_notice_dismissed = true }

task notice_unsaved_card {
  restart on @form

  if @saved_form.has_failed { @is_notice_dismissed = false }
}

pub fn set_list(text: Str) {
  // A tick on an empty list is for the clerk's own spreadsheet, and not for the sample.
  before = if @heading is none and text == sample.list { none } else { copy @chosen }
  @saved_list.set(text)
  if @saved_list.has_failed { @is_notice_dismissed = false }
  choose(choices_kept(@heading, before))
}

pub fn choose(wanted: Choices?) {
  if @saved_list.has_failed {
    @unsaved_choices = wanted
  } else if wanted != @saved_choices.value or @saved_choices.has_failed {
    @saved_choices.set(wanted)
    if @saved_choices.has_failed { @is_notice_dismissed = false }
  }
}

pub fn enter(field: Field, text: Str) { @saved_form.change(it => it.enter(field, text)) }

pub fn keep_codes_whole(is_ticked: Bool) {
  @saved_form.change(it => it.keeps_codes_whole = is_ticked)
}

pub fn use_sample_card() { @saved_form.set(sample.form) }

// Returns the new row's id.
pub fn insert_region(at: Size, name: Str = "", prefixes: Str = "") -> Int {
  @saved_form.change(it => it.insert_region(at, name: name, prefixes: prefixes))
}

pub fn remove_region(id: Int) {
  @saved_form.change(it => it.regions.retain(row => row.id != id))
}
