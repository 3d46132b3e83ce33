// One level of the sorting floor: its terms, its piles against the minimum, and its trays.
import icons { Icon }
import ../rules/lanes { Cluster, Lane, Pile, Slot }
import ../rules/rate_card { RateCard }
import ../rules/tracking { Place }
import ../rules/wording { dollars, name_of, piece_count, verdict }
import ./flights { id_of }

// `pinned` is where the piece that's being followed is.
pub view LaneView(lane: Lane, card: RateCard, pinned: Place?, on.pick: Place) {
  level = lane.level

  <section
    id="lane-{level.name}"
    class="lane level-{level.name}"
    class.unreached={not lane.is_reached}
    aria-label="{level.title} level"
  >
    <Terms lane={lane} card={card}/>
    <div class="piles">
      for cluster in lane.clusters key "{cluster.broader}" {
        <ClusterView cluster={cluster} scale={lane.scale} pinned={pinned} on.pick={on.pick(value)}/>
      }
      if lane.arrived == 0 { <p class="note">"Nothing falls this far."</p> }
      if lane.hidden_piles > 0 {
        <p class="note">"and {lane.hidden_piles.with_noun("more pile", "more piles")}"</p>
      }
    </div>
    <div class="trays">
      for slot in lane.slots {
        <TrayView
          slot={slot}
          capacity={card.capacity(level)}
          is_pinned={pinned == :tray(slot.number)}
          on.click={on.pick(:tray(slot.number))}
        />
      }
      if lane.slots.is_empty() { <p class="note">"No trays at this level."</p> }
      if lane.hidden_slots > 0 {
        <p class="note">"and {lane.hidden_slots.with_noun("other tray", "other trays")}"</p>
      }
    </div>
  </section>
}

view Terms(lane: Lane, card: RateCard) {
  level = lane.level

  <header>
    <h2>{level.title} " " <span class="rate">{dollars(card.rate(level))}</span></h2>
    <p>{level.gathers}</p>
    if level == :mixed {
      <p>"No minimum"</p>
    } else {
      <p class="minimum-key">"Minimum {card.minimum(level).with_commas()}"</p>
    }
    <p>"A tray holds {card.capacity(level).with_commas()}"</p>
    if lane.is_reached and lane.leftovers > 0 {
      <p class="leftovers">
        <Icon name={icons.arrow_down}/>
        "{lane.leftovers.with_commas()} of {lane.arrived.with_commas()} left over"
      </p>
    }
  </header>
}

view ClusterView(cluster: Cluster, scale: Int, pinned: Place?, on.pick: Place) {
  <div class="cluster">
    <div class="shelf">
      for pile in cluster.piles key "{pile.group.destination}" {
        place = Place.pile(pile.group.destination)
        <PileView pile={pile} scale={scale} is_pinned={pinned == place} on.click={on.pick(place)}/>
      }
    </div>
    if cluster.broader != :anywhere { <span class="bracket">{name_of(cluster.broader)}</span> }
  </div>
}

view PileView(pile: Pile, scale: Int, is_pinned: Bool, ...button) {
  group = pile.group

  <button
    id={id_of(:pile(group.destination))}
    class="plain pile stage-{pile.stage.name}"
    class.accepted={group.is_accepted}
    class.cut={pile.count > scale}
    class.pinned={is_pinned}
    aria-label="Pile {name_of(group.destination)}, {piece_count(pile.count)}"
    data-tip={verdict(group)}
    ...
  >
    <span class="well">
      if is_pinned { <Pin/> }
      <span class="outline" style.height="{percent(group.size, scale)}%"></span>
      <span class="mail" style.height="{percent(pile.count, scale)}%">
        if pile.count > 0 { <span class="count">{pile.count.with_commas()}</span> }
      </span>
      if group.destination is not (:anywhere | :no_region) {
        <span class="minimum" style.bottom="{percent(group.minimum, scale)}%"></span>
      }
    </span>
    <span class="name">
      // The bracket under a ZIP code's pile has its first three digits.
      if group.destination is :zip(zip) {
        {(zip % 100).zero_pad(2)}
      } else {
        {name_of(group.destination)}
      }
    </span>
  </button>
}

view TrayView(slot: Slot, capacity: Int, is_pinned: Bool, ...button) {
  count = if slot.is_filled { slot.size } else { 0 }

  <button
    id={id_of(:tray(slot.number))}
    class="plain tray"
    class.filled={slot.is_filled}
    class.pinned={is_pinned}
    data-tip="Tray {slot.number} takes {piece_count(slot.size)}."
    ...
  >
    if is_pinned { <Pin/> }
    <span class="letters" style.width="{percent(count, capacity)}%"></span>
    <span class="tub">
      if slot.is_filled {
        <span class="tag">{name_of(slot.destination)}</span>
        <span class="load">"#{slot.number} · {count.with_commas()}"</span>
      } else {
        "Tray {slot.number}"
      }
    </span>
  </button>
}

view Pin() {
  <span class="pin"><Icon name={icons.map_pin}/></span>
}

fn percent(part: Int, whole: Int) -> F64 { F64(min(part, whole) * 1000 / whole) / 10.0 }
