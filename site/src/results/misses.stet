// The screen of groups that narrowly missed a discount.
import fields
import extra/data_table { Column, column }
import ../rules/mailing { Mailing }
import ../rules/near_misses { NearMiss, Percent, near_misses }
import ../rules/rate_card { Level, Usd }
import ../rules/tracking { piece_from }
import ../rules/wording { dollars, name_of }
import ./parts { FollowButton, LevelBadge, show_on_floor }

// A near miss, laid flat so that the table can sort it. `at` is its place among them all.
data Row {
  at: Int,
  name: Text,
  level: Level,
  size: Int,
  shortfall: Int,
  paid_at: Level,
  extra_paid: Usd,
  change: Usd?,
}

Row is fields.Fields

const columns: List<Column> = [
  column("name", "Group"),
  column("level", "Missed"),
  column("size", "Pieces"),
  column("shortfall", "Short by"),
  column("paid_at", "Fell to"),
  column("extra_paid", "Paid extra"),
  column("change", "Topping it up"),
  data_table.actions_column("Follow", width: 110),
]

var margin: Percent = 10

fn rows_of(misses: [NearMiss]) -> List<Row> {
  List.filled_by(misses.size, at => {
    (miss, group) = (misses[at], misses[at].group)
    Row {
      at,
      name: name_of(group.destination),
      level: group.level(),
      size: group.size,
      shortfall: group.shortfall(),
      paid_at: miss.paid_at,
      extra_paid: miss.extra_paid,
      change: miss.change_if_topped_up,
    }
  })
}

pub view Misses(mailing: Mailing) {
  <div class="screen">
    <header>
      <hgroup>
        <h2>"Groups that narrowly missed a discount"</h2>
        <p>"A few more pieces can sometimes make the whole mailing cheaper."</p>
      </hgroup>
      <label>
        "Within {@margin}% of the minimum"
        <input id="margin" type="range" min="1" max="100" value={edit @margin}/>
      </label>
    </header>
    <MissTable mailing={mailing} misses={near_misses(mailing, @margin)}/>
    <p class="muted explanation">
      "“Topping it up” is the change in total postage if you add that one group's missing pieces. "
      "It counts their own postage, and any discount that a broader group would then lose. "
      "It's for new pieces whose codes let them fall as far as that group. "
      "“Can't be topped up” means that there are no such codes: "
      "new pieces would earn a more local discount first."
    </p>
  </div>
}

view MissTable(mailing: Mailing, misses: List<NearMiss>) {
  live table = data_table.table(rows_of(misses), row => "{row.at}", columns)

  fn follow(row: Row) {
    piece = piece_from(:pile(misses[row.at].group.destination), mailing) else return
    show_on_floor(piece.number, row.level)
  }

  <div class="panel misses">
    <data_table.Table table={@table} label="Near misses" empty="No group missed by so little.">
      view cell(row, field) {
        match field {
          "name" => <strong>{row.name}</strong>
          "level" => <LevelBadge level={row.level}/>
          "size" => <Gauge row={row}/>
          "shortfall" => "{row.shortfall.with_commas()}"
          "paid_at" => <LevelBadge level={row.paid_at}/>
          "extra_paid" => "{dollars(row.extra_paid)}"
          "change" => <Change change={row.change}/>
          else => <FollowButton aria-label="Follow a piece of {row.name}" on.click={follow(row)}/>
        }
      }
    </data_table.Table>
    <data_table.Footer table={@table}/>
  </div>
}

view Gauge(row: Row) {
  minimum = row.size + row.shortfall

  <span class="gauge level-{row.level.name}">
    <span class="track"><span style.width="{row.size * 100 / minimum}%"></span></span>
    "{row.size.with_commas()} of {minimum.with_commas()}"
  </span>
}

view Change(change: Usd?) {
  match change {
    none => <span class="muted">"Can't be topped up"</span>
    some(amount) if amount < 0 => <strong class="success">"Saves {dollars(-amount)}"</strong>
    some(amount) => "Costs {dollars(amount)}"
  }
}
