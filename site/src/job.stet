// The job in hand, which is all worked out from the list, choices and card that saving.stet keeps.
import ./rules/card_form { Field, read_card, read_rate }
import ./rules/columns { Choices, choices_for, choices_kept }
import ./rules/mailing { Mailing }
import ./rules/rows { heading_row }
import ./rules/spreadsheet { read_sheet }
import ./rules/typed_list { read_list }
import ./sample
import ./saving

pub live list_text = saving.list_text
pub live form = saving.form

pub live heading = heading_row(@list_text)

// The list is read by these. They're the clerk's, or else the ones that its headings suggest.
pub live choices = choices_for(@heading, saving.choices_made)

pub live needs_zip_column =
  @heading is not none and @choices.has_headings and @choices.zip_column is none

pub live list = if @choices.has_headings {
  read_sheet(@list_text, @choices)
} else {
  read_list(@list_text)
}

pub live reading = read_card(@form)

// The sample's rates stand in until the clerk enters one, and if the saved card can't be read.
// They're compared as amounts, so typing one in another way doesn't make it real.
pub live has_sample_rates =
  @form.terms.map(it => read_rate(it.rate)) == sample.form.terms.map(it => read_rate(it.rate))

// There's nothing to show while the list is empty or the rate card has a mistake.
pub live sorted: Mailing? = if @list.pieces.is_empty() {
  none
} else {
  @reading.card.map(card => Mailing(@list, card))
}

pub fn set_list(text: Str) { saving.save_list(text, choices_carried_to(text)) }

// What would be left of the clerk's choices if this text took the list's place.
fn choices_carried_to(text: Str) -> Choices? {
  // A tick on an empty list is for the clerk's own spreadsheet, and not for the sample.
  is_empty = @heading is none
  if is_empty and text == sample.list { return none }
  choices_kept(heading_row(text), try saving.choices_made)
}

pub fn choose(wanted: Choices) { saving.save_choices(wanted) }

pub fn enter(field: Field, text: Str) { saving.change_form(it => it.enter(field, text)) }

pub fn keep_codes_whole(is_ticked: Bool) {
  saving.change_form(it => it.keeps_codes_whole = is_ticked)
}

pub fn use_sample_card() { saving.change_form(it => it = sample.form) }

// Returns the new row's id.
pub fn insert_region(at: Size, name: Str = "", prefixes: Str = "") -> Int {
  saving.change_form(it => it.insert_region(at, name: name, prefixes: prefixes))
}

pub fn remove_region(id: Int) {
  saving.change_form(it => it.regions.retain(row => row.id != id))
}
