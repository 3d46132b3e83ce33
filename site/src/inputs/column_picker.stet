// Where the clerk says that the list is a spreadsheet, and which of its columns to read.
import ../job
import ../rules/columns { Choices, column_names, headings_in }

pub view ColumnPicker() {
  <section class="panel stack picker">
    <label>
      <input
        type="checkbox"
        checked={job.choices.has_headings}
        on.change={job.choose(Choices { ..job.choices, has_headings: checked })}
      />
      "First row has headings"
    </label>
    if job.choices.has_headings {
      match job.heading {
        none => <p>"Paste the spreadsheet, beginning with its headings."</p>
        some(row) if row.is_broken() => <p class="danger">
          "The headings on line {row.line.with_commas()} can't be read. "
          "A cell that begins with a quote must end with one."
        </p>
        else => <ColumnChoices/>
      }
    }
  </section>
}

view ColumnChoices() {
  live names = column_names(headings_in(job.heading))

  <div class="choices">
    <label>
      "ZIP code column"
      <select
        id="zip-column"
        value={job.choices.zip_column}
        on.change={job.choose(job.choices.with_zip_column(value))}
      >
        <option value="">"Pick one"</option>
        for at, name in @names key at { <option value="{at}">{name}</option> }
      </select>
    </label>
    <label>
      "Count column"
      <select
        value={job.choices.count_column}
        on.change={job.choose(job.choices.with_count_column(value))}
      >
        <option value="">"None"</option>
        for at, name in @names if at != job.choices.zip_column key at {
          <option value="{at}">{name}</option>
        }
      </select>
    </label>
  </div>
  <label>
    <input
      type="checkbox"
      checked={job.choices.restores_zeros}
      on.change={job.choose(Choices { ..job.choices, restores_zeros: checked })}
    />
    "Restore dropped zeros"
  </label>
}
