// The screen where the clerk enters the rate card.
import icons { Icon }
import page
import widgets/dialog
import widgets/toasts
import ../job
import ../rules/card_form { Field, RegionRow }
import ../rules/rate_card { Level }
import ../sample

const max_prefixes_shown = 20

action use_sample() {
  skip if running

  question = "Replace your rate card with the sample?"
  if await dialog.confirm(question, accept: "Replace it", is_destructive: true) {
    job.use_sample_card()
  }
}

fn add_region() {
  id = job.insert_region(job.form.regions.size)
  Window.focus("region-{id}")
}

action remove_region(row: RegionRow, at: Size) {
  overlap if running

  job.remove_region(row.id)
  if await toasts.show_with_button("The region was removed.", "Undo") {
    _ = job.insert_region(at, name: row.name, prefixes: row.prefixes)
  }
}

pub view CardEditor() {
  <div class="screen">
    <header>
      <hgroup>
        <h2>"Enter the rate card"</h2>
        <p>"The sample's figures are made up. They aren't the Postal Service's prices."</p>
      </hgroup>
      <button disabled={job.form == sample.form} on.click={use_sample()}>
        "Use the sample card"
      </button>
    </header>
    <div class="levels">
      for level in Level.all { <LevelTerms level={level}/> }
    </div>
    <WholeCodes/>
    <header>
      <hgroup>
        <h2>"Regions"</h2>
        <p>"Prefixes that miss the 3-digit minimum are pooled with the rest of their region."</p>
      </hgroup>
      <button on.click={add_region()}><Icon name={icons.plus}/>"Add a region"</button>
    </header>
    <div class="panel regions" tabindex="-1">
      for at, row in job.form.regions { <Region row={row} at={at}/> }
      if job.form.regions.is_empty() { <p>"With no regions, nothing gets the regional rate."</p> }
      <Strays/>
    </div>
  </div>
}

view LevelTerms(level: Level) {
  terms = job.form.terms[Int(level)]

  <section class="panel terms level-{level.name}" role="group" aria-label={level.title}>
    <hgroup>
      <h3>{level.title}</h3>
      <p>{level.gathers}</p>
    </hgroup>
    <Entry label="Dollars a piece" field={:rate(level)} text={terms.rate} inputmode="decimal"/>
    <Entry
      label="Tray capacity"
      field={:capacity(level)}
      text={terms.capacity}
      inputmode="numeric"
    />
    if level == :mixed {
      <p class="muted">"This is the full rate, so it has no minimum."</p>
    } else {
      <Entry
        label="Minimum pieces"
        field={:minimum(level)}
        text={terms.minimum}
        inputmode="numeric"
      />
    }
  </section>
}

view WholeCodes() {
  <div class="panel stack whole-codes">
    <label>
      <input
        type="checkbox"
        aria-describedby="whole-codes-hint"
        checked={job.form.keeps_codes_whole}
        on.change={job.keep_codes_whole(checked)}
      />
      "Keep each ZIP code in one tray"
    </label>
    <p id="whole-codes-hint" class="muted">
      "This is for the 3-digit, regional and mixed trays. It can take more trays, but the postage "
      "is the same. A code with more pieces than a tray holds is still split."
    </p>
  </div>
}

view Region(row: RegionRow, at: Size) {
  <div class="region" role="group" aria-label="Region {at + 1}">
    <Entry id="region-{row.id}" label="Name" field={:name(row.id)} text={row.name}/>
    <Entry id="prefixes-{row.id}" label="Prefixes" field={:prefixes(row.id)} text={row.prefixes}/>
    <button
      class="icon ghost"
      aria-label="Remove region {at + 1}"
      on.click={remove_region(row, at)}
    >
      <Icon name={icons.x}/>
    </button>
  </div>
}

view Entry(label: Str, field: Field, text: Str, ...input) {
  var mistake_id = page.uuid()
  live mistake: Text? = job.reading.mistakes.get(field)

  <div>
    <label>
      {label}
      <input
        autocomplete="off"
        aria-invalid={@mistake is not none}
        aria-describedby="mistake-{@mistake_id}"
        value={text}
        on.input={job.enter(field, value)}
        ...
      />
    </label>
    if @mistake is some(mistake) {
      <small id="mistake-{@mistake_id}" class="field-error">{mistake}</small>
    }
  </div>
}

view Strays() {
  prefixes = (job.sorted else return).prefixes_in_no_region()

  if not prefixes.is_empty() {
    shown = prefixes[..min(prefixes.size, max_prefixes_shown)].map(prefix => prefix.zero_pad(3))
    more = if shown.size < prefixes.size { " and {prefixes.size - shown.size} more" } else { "" }
    <p class="muted strays">"In the list, but in no region: {shown.join(", ")}{more}."</p>
  }
}
