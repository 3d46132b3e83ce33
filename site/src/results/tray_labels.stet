// The screen of tray labels, which prints as sheets to cut up.
import icons { Icon }
import extra/data_table/pagination
import ../rules/labels { Label, labels_for }
import ../rules/mailing { Mailing }
import ../rules/wording { dollars, name_of, piece_count }

// Tiny trays can need tens of thousands of labels, which are too many to draw at once.
const batch_size = 300

pub view TrayLabels(mailing: Mailing, is_made_up: Bool) {
  var wanted_batch = 1
  live all_labels = labels_for(mailing)
  live batches = @all_labels.size.ceil_div(batch_size)
  live batch = min(@wanted_batch, @batches)
  live start = (@batch - 1) * batch_size
  live end = min(@start + batch_size, @all_labels.size)

  <div class="screen">
    <header>
      <hgroup>
        <h2>"A label for each tray"</h2>
        <p>"Print them, and cut along their edges."</p>
      </hgroup>
      if @batches > 1 {
        <pagination.Pagination
          page={@batch}
          page_count={@batches}
          on.change={@wanted_batch = value}
        />
      }
      <button class="primary" on.click={Window.print()}>
        <Icon name={icons.printer}/>
        if @batches > 1 { "Print labels {@start + 1} to {@end}" } else { "Print the labels" }
      </button>
    </header>
    <div class="sheet">
      for label in @all_labels[@start..@end] {
        <TrayLabel label={label} total={@all_labels.size} is_made_up={is_made_up}/>
      }
    </div>
  </div>
}

view TrayLabel(label: Label, total: Int, is_made_up: Bool) {
  level = label.destination.level()

  <article class="tray-label level-{level.name}">
    <p class="level">{level.title}</p>
    <p class="serial">"Tray {label.number} of {total}"</p>
    <h3>{name_of(label.destination)}</h3>
    <p>{label.codes()}</p>
    <p class="right">"Part {label.part} of {label.parts}"</p>
    <p class="foot">"{piece_count(label.pieces)} at {dollars(label.rate)}"</p>
    <p class="foot right">{dollars(label.postage)}</p>
    if is_made_up { <p class="made-up">"Made-up prices"</p> }
  </article>
}
