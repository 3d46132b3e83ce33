// Where the clerk says that the list is a spreadsheet, and which of its columns to read.
import fields
import extra/data_table { column }
import ../job
import ../rules/columns { Choices, column_names, headings_in }
import ../rules/rows { body_rows }

const preview_size = 4

pub view ColumnPicker() {
  <section class="panel picker">
    <label>
      <input
        type="checkbox"
        checked={job.choices.has_headings}
        on.change={job.choose(Choices { ..job.choices, has_headings: checked })}
      />
      "First row has headings"
    </label>
    if job.choices.has_headings {
      match job.heading {
        none => <p>"Paste the spreadsheet, beginning with its headings."</p>
        some(row) if row.is_broken() => <p class="danger">
          "The headings on line {row.line.with_commas()} can't be read. "
          "A cell that begins with a quote must end with one. Write out a ditto mark in full."
        </p>
        else => <ColumnChoices/>
      }
    }
  </section>
}

view ColumnChoices() {
  live names = column_names(headings_in(job.heading))

  <Preview names={@names}/>
  <div class="choices">
    <label>
      "ZIP code column"
      <select
        id="zip-column"
        value={job.choices.zip_column}
        on.change={job.choose(job.choices.with_zip_column(value))}
      >
        <option value="">"Pick one"</option>
        for at, name in @names key at { <option value="{at}">{name}</option> }
      </select>
    </label>
    <label>
      "Count column"
      <select
        value={job.choices.count_column}
        on.change={job.choose(job.choices.with_count_column(value))}
      >
        <option value="">"None"</option>
        for at, name in @names if at != job.choices.zip_column key at {
          <option value="{at}">{name}</option>
        }
      </select>
    </label>
  </div>
  <label>
    <input
      type="checkbox"
      checked={job.choices.restores_zeros}
      on.change={job.choose(Choices { ..job.choices, restores_zeros: checked })}
    />
    "Restore dropped zeros"
  </label>
}

data PreviewRow { line: Int, cells: List<Text> }
PreviewRow is fields.Fields

// A column's field is its position, since a heading can be any text.
view Preview(names: List<Text>) {
  live rows = body_rows(job.list_text, limit: preview_size).map(row => PreviewRow {
    line: row.line,
    cells: if row.is_broken() { [row.text] } else { row.cells },
  })

  live columns = List.filled_by(names.size, at => column("{at}", names[at], has_data: false))
  live table = data_table.table(@rows, row => "{row.line}", @columns)

  <data_table.Table
    table={@table}
    label="The first rows"
    empty="There are no rows under the headings yet."
    cards={false}
    class="preview"
  >
    view cell(row, field) {
      at = field.to_int() else panic("a field is a position")
      <span
        class="cell"
        class.chosen={at == job.choices.zip_column or at == job.choices.count_column}
      >
        {row.cells.get(at) else ""}
      </span>
    }
  </data_table.Table>
}
