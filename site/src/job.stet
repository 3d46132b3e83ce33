// The job in hand. Only what the clerk typed is kept, and all the rest is worked out from that.
import storage
import ./rules/card_form { read_card }
import ./rules/mailing { Mailing }
import ./rules/mailing_list { read_list }
import ./sample

live saved_list = storage.slot("list", Text(sample.list))
live saved_form = storage.slot("rate-card", sample.form)

pub live list_text = @saved_list.value
pub live form = @saved_form.value

pub live list = read_list(@list_text)
pub live reading = read_card(@form)

// There's nothing to show while the list is empty or the rate card has a mistake.
pub live sorted: Mailing? = if @list.pieces.is_empty() {
  none
} else {
  @reading.card.map(card => Mailing(@list, card))
}

pub fn set_list(text: Str) { @saved_list.set(text) }
