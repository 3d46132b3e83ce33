// The page's frame: the totals, the tabs, and whichever screen is showing.
import icons { Icon }
import widgets/dialog
import widgets/tabs
import widgets/toasts
import widgets/tooltips
import ./amount { Amount }
import ./floor/controls
import ./floor/floor { Floor }
import ./inputs/card_editor { CardEditor }
import ./inputs/list_editor { ListEditor, ask_for_zip_column, start_own_list }
import ./job
import ./results/misses { Misses }
import ./results/postage { Postage }
import ./results/tray_labels { TrayLabels }
import ./rules/mailing { Mailing }
import ./sample
import ./saving
import ./screens { Screen }

view Page() {
  <div class="app" on.keydown={if screens.current == :floor { controls.press_key(event) }}>
    <Masthead/>
    <main>
      <tabs.Tabs
        id="screens"
        aria-label="Screens"
        items={Screen.all}
        selected={screens.current}
        on.select={screens.show(value)}
      >
        view label(screen) { {screen.title} }
      </tabs.Tabs>
      <tabs.Panel id="screens">
        if job.has_sample_rates { <PrintedWarning/> }
        if screens.current != :list { <SkippedWarning/> }
        <CurrentScreen/>
      </tabs.Panel>
    </main>
    if saving.needs_notice { <UnsavedNotice/> }
    <tooltips.Tooltips/>
    <toasts.ToastList/>
    <dialog.ConfirmDialog/>
  </div>
}

view CurrentScreen() {
  match (screens.current, job.sorted) {
    (:list, _) => <ListEditor/>
    (:card, _) => <CardEditor/>
    (_, none) => <NothingToSort/>
    (:floor, some(mailing)) => <Floor mailing={mailing}/>
    (:labels, some(mailing)) => <TrayLabels mailing={mailing} is_made_up={job.has_sample_rates}/>
    (:postage, some(mailing)) => <Postage mailing={mailing} is_made_up={job.has_sample_rates}/>
    (:misses, some(mailing)) => <Misses mailing={mailing}/>
  }
}

view Masthead() {
  <header class="masthead">
    <Icon name={icons.mails}/>
    <hgroup>
      <h1>"Presorting a Mailing"</h1>
      <p>
        "The more local the tray, the cheaper the postage. "
        if job.list_text == sample.list {
          "This mailing is a sample. "
          <button class="link" on.click={start_own_list()}>"Paste your own"</button>
        } else if job.has_sample_rates {
          <strong>"These prices are made up. "</strong>
          <button class="link" on.click={screens.show(:card)}>"Enter your rates"</button>
        }
      </p>
    </hgroup>
    <dl class="totals">
      if job.sorted is some(mailing) { <Totals mailing={mailing}/> }
    </dl>
  </header>
}

view Totals(mailing: Mailing) {
  <div><dt>"Pieces"</dt><dd>{mailing.list.pieces.size.with_commas()}</dd></div>
  <div><dt>"Trays"</dt><dd>{mailing.plan.trays.size.with_commas()}</dd></div>
  <div><dt>"Postage"</dt><dd><Amount amount={mailing.plan.postage}/></dd></div>
  <div><dt>"Presort saves"</dt><dd><Amount amount={mailing.saving()}/></dd></div>
}

// The masthead's warning isn't printed. Labels are cut apart, so each has a warning of its own.
view PrintedWarning() {
  has_labels = screens.current == :labels and job.sorted is not none

  if not has_labels { <p class="printed-warning">"Made-up prices"</p> }
}

view SkippedWarning() {
  count = job.list.skipped.size

  if count > 0 {
    <p class="alert warning">
      <span>
        "This mailing leaves out {count.with_noun("entry", "entries")} of the list. "
        <button class="link" on.click={screens.show(:list)}>"See why"</button>
      </span>
    </p>
  }
}

view UnsavedNotice() {
  <p class="alert danger unsaved" role="alert">
    <span>"Your changes couldn't be saved on this device."</span>
    " "
    <button class="link" on.click={saving.dismiss_notice()}>"Dismiss"</button>
  </p>
}

view NothingToSort() {
  <div class="empty">
    <Icon name={icons.inbox}/>
    if job.reading.card is none {
      <p>"Nothing can be sorted while the rate card has a mistake."</p>
      <button class="primary" on.click={screens.show(:card)}>"Mend the rate card"</button>
    } else if job.needs_zip_column {
      <p>"Nothing can be sorted until you say which column has the ZIP codes."</p>
      <button class="primary" on.click={ask_for_zip_column()}>"Pick the ZIP code column"</button>
    } else {
      <p>"There's no mail to sort yet."</p>
      <button class="primary" on.click={screens.show(:list)}>"Paste a list"</button>
    }
  </div>
}
