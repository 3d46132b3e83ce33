// The screen that adds up the postage, and says why each piece pays what it does.
import icons { Icon }
import extra/data_table { Column, FilterOption, column }
import ../amount { Amount }
import ../downloads { download_for_people, download_for_programs }
import ../rules/addressing { addressing_file }
import ../rules/mailing { Mailing }
import ../rules/rate_card { Level }
import ../rules/statement { level_lines, manifest, piece_lines }
import ../rules/wording { dollars, piece_count, reasons }
import ./parts { FollowButton, LevelBadge, show_on_floor }

const level_columns: List<Column> = [
  column("level", "Level"),
  column("trays", "Trays"),
  column("pieces", "Pieces"),
  column("rate", "Rate"),
  column("postage", "Amount"),
]

const piece_columns: List<Column> = [
  column("number", "Piece", searchable: false),
  column("code", "ZIP code", cell_class: "wrap", also_shows: ["address"]),
  column("tray", "Tray", filter: true, searchable: false),
  column(
    "level",
    "Level",
    options: Level.all.map(level => FilterOption { value: level.name, label: level.title }),
    searchable: false,
  ),
  column("rate", "Rate", searchable: false),
  column("why", "Why", cell_class: "wrap", has_data: false),
  data_table.actions_column("Follow", width: 110),
]

pub view Postage(mailing: Mailing, is_made_up: Bool) {
  <div class="screen">
    <header><h2>"What the mailing costs"</h2></header>
    <Statement mailing={mailing}/>
    <header>
      <hgroup>
        <h2>"Every piece"</h2>
        <p>"These rates add up to the total exactly. Nothing is rounded."</p>
      </hgroup>
      <button on.click={download_for_people("presort.csv", manifest(mailing, is_made_up))}>
        <Icon name={icons.download}/>"Download in tray order"
      </button>
      if mailing.list.kind is :spreadsheet(_) {
        <button on.click={download_for_programs("addressing.csv", addressing_file(mailing))}>
          <Icon name={icons.download}/>"Download for addressing"
        </button>
      }
    </header>
    <Pieces mailing={mailing}/>
  </div>
}

view Statement(mailing: Mailing) {
  live lines = level_lines(mailing)
  live table = data_table.table(@lines, line => line.level.name, level_columns)

  <div class="panel statement">
    <div class="bill">
      <p>"Total postage for {piece_count(mailing.list.pieces.size)}"</p>
      <strong><Amount amount={mailing.plan.postage}/></strong>
      <p>"That's {dollars(mailing.saving())} less than sending it all at the mixed rate."</p>
      <div class="shares" role="img" aria-label="Each level's share of the pieces">
        for line in @lines if line.pieces > 0 {
          <span
            class="level-{line.level.name}"
            style.flex-grow={line.pieces}
            data-tip="{line.level.title}: {piece_count(line.pieces)}"
          ></span>
        }
      </div>
      <small>"Each level's share of the pieces"</small>
    </div>
    <data_table.Table table={@table} label="Postage by level">
      view cell(line, field) {
        match field {
          "level" => <LevelBadge level={line.level}/>
          "trays" => "{line.trays.with_commas()}"
          "pieces" => "{line.pieces.with_commas()}"
          "rate" => "{dollars(line.rate)}"
          else => "{dollars(line.postage)}"
        }
      }
    </data_table.Table>
  </div>
}

view Pieces(mailing: Mailing) {
  live lines = piece_lines(mailing)
  live table = data_table.table(@lines, line => "{line.number}", piece_columns)

  <div class="panel pieces">
    <data_table.DataTable table={@table} label="Every piece">
      view cell(line, field) {
        match field {
          "number" => "#{line.number}"
          "code" => <span class="addressee">
            "{line.code} " <small class="muted">{line.address}</small>
          </span>
          "tray" => "{line.tray}"
          "level" => <LevelBadge level={line.level}/>
          "rate" => "{dollars(line.rate)}"
          "why" => "{reasons(mailing.journey(line.zip))}"
          else => <FollowButton
            aria-label="Follow piece {line.number}"
            on.click={show_on_floor(line.number, line.level)}
          />
        }
      }
    </data_table.DataTable>
  </div>
}
