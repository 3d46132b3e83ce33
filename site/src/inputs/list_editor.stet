// The screen where the clerk pastes the mailing list.
import icons { Icon }
import uploads
import widgets/dialog
import widgets/toasts
import ../downloads { download_for_people }
import ../job
import ../rules/left_out { left_out_file }
import ../rules/lines { lines_of }
import ../rules/mailing_list { max_pieces }
import ../rules/problems { FaultyCell, Skipped }
import ../rules/wording { piece_count }
import ../sample
import ../screens
import ./column_picker { ColumnPicker }

const max_skipped_shown = 50
const max_file_megabytes = 10
const line_height = 22

// The sample is cleared first, or the clerk's list would be added to it.
pub fn start_own_list() {
  if job.list_text == sample.list { job.set_list("") }
  screens.show(:list)
  Window.focus("list")
}

pub fn ask_for_zip_column() {
  screens.show(:list)
  Window.focus("zip-column")
}

fn go_to_line(number: Int) {
  var lines = lines_of(job.list_text)
  lines.truncate(number)
  Window.focus("list")
  Window.place_caret("list", lines.join("\n"))

  // Placing the caret doesn't scroll to it. This leaves a few lines showing above.
  Window.scroll("list", 0, max(number - 5, 0) * line_height)
}

action replace_list(text: Text, question: Text, accept: Text) {
  skip if running

  await replace_if_agreed(text, question, accept)
}

action open_file(file: File) {
  restart if running

  if Files.size(file) > max_file_megabytes * 1_000_000 {
    return toasts.show("That file is over {max_file_megabytes} MB.", kind: :error)
  }

  text = await Files.read_text(file)
    else return toasts.show("That file isn't plain text. Save it as UTF-8 CSV.", kind: :error)
  await replace_if_agreed(text, "Replace your list with this file?", "Replace it")
}

fn replace_if_agreed(text: Str, question: Str, accept: Str) {
  has_own_list = not job.list_text.is_blank() and job.list_text != sample.list
  if has_own_list and not await dialog.confirm(question, accept: accept, is_destructive: true) {
    return
  }

  job.set_list(text)
}

pub view ListEditor() {
  <div class="screen">
    <header>
      <hgroup>
        <h2>"Paste the mailing list"</h2>
        <p>"It's sorted as you type, and never leaves this browser."</p>
      </hgroup>
      <uploads.FileButton
        accept=".txt,.csv,.tsv"
        multiple={false}
        on.files={for file in value { open_file(file) }}
      >
        <Icon name={icons.folder_open}/>
        "Open a file"
      </uploads.FileButton>
      <button
        disabled={job.list_text == sample.list}
        on.click={replace_list(sample.list, "Replace your list with the sample?", "Replace it")}
      >
        "Use the sample list"
      </button>
      <button
        disabled={job.list_text.is_empty()}
        on.click={replace_list("", "Clear your list?", "Clear it")}
      >
        "Clear"
      </button>
    </header>
    <div class="editor">
      <textarea
        id="list"
        aria-label="ZIP codes or addresses"
        placeholder="43215"
        spellcheck="false"
        style.line-height="{line_height}px"
        value={job.list_text}
        on.input={job.set_list(value)}
      ></textarea>
      <div class="stack">
        <Summary/>
        <ColumnPicker/>
        if not job.list.skipped.is_empty() { <SkippedEntries entries={job.list.skipped}/> }
        if not job.choices.has_headings { <Formats/> }
      </div>
    </div>
  </div>
}

view Summary() {
  live codes = Set.of(job.list.pieces.map(piece => piece.zip)).size

  <p class="summary" role="status">
    if job.needs_zip_column {
      "Pick the ZIP code column."
    } else {
      "{piece_count(job.list.pieces.size)} for {@codes.with_noun("ZIP code", "ZIP codes")}"
    }
  </p>
}

view SkippedEntries(entries: [Skipped]) {
  <section class="panel skipped">
    <h3>"Left out until you mend them"</h3>
    <ul>
      for at, entry in entries[..min(entries.size, max_skipped_shown)] key at {
        <li>
          <strong>
            <button class="link" on.click={go_to_line(entry.line)}>
              "Line {entry.line.with_commas()}"
            </button>
            ": {entry.text}"
          </strong>
          if entry.cell is some(cell) { <CellAtFault cell={cell}/> }
          <p>{entry.problem.advice}</p>
        </li>
      }
    </ul>
    if entries.size > max_skipped_shown {
      <p>"And {(entries.size - max_skipped_shown).with_commas()} more."</p>
    }
    <button on.click={download_for_people("left-out.csv", left_out_file(entries))}>
      <Icon name={icons.download}/>"Download what's left out"
    </button>
  </section>
}

// A wide row is cut off above, so this has a line of its own.
view CellAtFault(cell: FaultyCell) {
  (name, text) = match cell {
    :zip(code) => ("ZIP code cell", code)
    :count(count) => ("Count cell", count)
  }

  <div class="fault">
    "{name}: "
    if text.is_blank() { <em>"blank"</em> } else { <mark>{text}</mark> }
  </div>
}

view Formats() {
  <section class="panel">
    <h3>"What a line can be"</h3>
    <dl>
      <dt>"43215"</dt>
      <dd>"One piece. A ZIP+4 such as 43215-1234 works too."</dd>
      <dt>"43215, 44107, 45202"</dt>
      <dd>"A piece for each code."</dd>
      <dt>"43215 x 40"</dt>
      <dd>"Forty pieces for one code. A list can have {max_pieces.with_commas()} in all."</dd>
      <dt>"Ann Lee, 9 Elm St, Kent OH 44240"</dt>
      <dd>"One piece, which you can find by name. The ZIP code has to come last."</dd>
    </dl>
  </section>
}
