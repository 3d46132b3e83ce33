// Keeps the list, the choices about its columns and the rate card in the browser, and says when it
// couldn't. A slot whose save has failed still has the new value, until a reload.
import storage
import ./rules/card_form { CardForm }
import ./rules/columns { Choices }
import ./sample

// A slot's own notice, once it's dismissed, doesn't come back for the next save that fails.
live list_slot = storage.slot("list", Text(sample.list), shows_notice: false)
live choices_slot = storage.slot<Choices?>("columns", none, shows_notice: false)
live form_slot = storage.slot("rate-card", sample.form, shows_notice: false)

// The slot's choices belong to the saved list. While another is on screen, its choices wait here.
var held_back: Choices? = none
var is_notice_dismissed = false

pub live list_text = @list_slot.value
pub live form = @form_slot.value

// This is none until the clerk has chosen something.
pub live choices_made = if @list_slot.has_failed { @held_back } else { @choices_slot.value }

pub live needs_notice = not @is_notice_dismissed
  and (@list_slot.has_failed or @choices_slot.has_failed or @form_slot.has_failed)

pub fn dismiss_notice() { @is_notice_dismissed = true }

// Each save ends here, since only one that has just failed brings back a notice that was dismissed.
fn report_save(has_failed: Bool) {
  if has_failed { @is_notice_dismissed = false }
}

// The list goes first, since its choices are saved only if it is.
pub fn save_list(text: Str, choices: Choices?) {
  @list_slot.set(text)
  report_save(@list_slot.has_failed)
  save_choices(choices)
}

pub fn save_choices(choices: Choices?) {
  if @list_slot.has_failed {
    @held_back = choices
    return
  }

  // Every keystroke in the list comes here, mostly with choices that are saved already. But the
  // slot's value isn't saved if its last save failed, and that one is tried again.
  is_saved = choices == @choices_slot.value and not @choices_slot.has_failed
  if is_saved { return }
  @choices_slot.set(choices)
  report_save(@choices_slot.has_failed)
}

// This changes the newest card, so that another tab's change isn't lost.
pub fn change_form<R: Owned>(change: pure fn(edit CardForm) -> R) -> R {
  before = copy @form
  answer = @form_slot.change(change)

  // Typing a figure over itself is no change, so the clerk has nothing new to lose.
  if @form != before { report_save(@form_slot.has_failed) }
  answer
}
