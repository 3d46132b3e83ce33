// What the sorting floor shows at one step. Each level has a lane, with its piles and its trays.
import ./mailing { Group, Mailing }
import ./rate_card { Destination, Level }
import ./steps { Step }
import ./tracking { Place }

// A lane has room to draw only so many piles and trays.
const max_piles = 60
const max_slots = 12

pub type Stage = expected | waiting | trayed | fallen

// `count` is how many of the group's pieces are lying in the pile at this step.
pub data Pile { group: Group, count: Int, stage: Stage }

// Piles stand together if their leftovers would join the same `broader` group.
pub data Cluster { broader: Destination, piles: List<Pile> }

pub data Slot { key number: Int, destination: Destination, size: Int, is_filled: Bool }

pub data Lane {
  level: Level,
  is_reached: Bool,
  clusters: List<Cluster>,
  hidden_piles: Int,
  // The number of pieces in a pile that's drawn at full height.
  scale: Int,
  slots: List<Slot>,
  hidden_slots: Int,
  arrived: Int,
  leftovers: Int,
}

// The piles and trays in `wanted` are drawn however crowded the lane is.
pub fn lane_at(mailing: Mailing, level: Level, step: Step, wanted: [Place] = []) -> Lane {
  groups = mailing.groups(level)
  piles = largest(groups, wanted).map(group => pile_at(mailing, group, step))
  clusters = piles.group_by(pile => mailing.card.broader(pile.group.destination))
  slots = slots_at(mailing, level, step)
  shown_slots = latest_page(slots, wanted)
  Lane {
    level,
    is_reached: step.has_reached(level),
    clusters: clusters.map((broader, members) => Cluster { broader, piles: members }),
    hidden_piles: groups.size - piles.size,
    scale: scale_for(groups, level, mailing.card.minimum(level)),
    hidden_slots: slots.size - shown_slots.size,
    slots: shown_slots,
    arrived: groups.sum(group => group.size),
    leftovers: groups.filter(group => not group.is_accepted).sum(group => group.size),
  }
}

fn largest(groups: [Group], wanted: [Place]) -> List<Group> {
  var kept = groups.sorted_by(group => (not wanted.has(:pile(group.destination)), -group.size))
  kept.truncate(max_piles)
  destinations = Set.of(kept.map(group => group.destination))
  groups.filter(group => destinations.has(group.destination))
}

fn pile_at(mailing: Mailing, group: Group, step: Step) -> Pile {
  if not step.has_reached(group.level()) { return Pile { group, count: 0, stage: :expected } }
  if not group.is_accepted and step.level != group.level() {
    return Pile { group, count: 0, stage: :fallen }
  }

  var count = group.size
  for tray in mailing.plan.trays[..step.filled] {
    if tray.destination == group.destination { count -= tray.pieces.size }
  }

  Pile { group, count, stage: if count == 0 { :trayed } else { :waiting } }
}

// One huge pile would flatten those near the minimum, which matter most, so it's cut short instead.
fn scale_for(groups: [Group], level: Level, minimum: Int) -> Int {
  tallest = groups.map(group => group.size).max() else 1
  if level == :mixed { tallest } else { tallest.clamp(minimum, minimum * 3) }
}

fn slots_at(mailing: Mailing, level: Level, step: Step) -> List<Slot> {
  var slots = List<Slot>()
  for at, tray in mailing.plan.trays {
    if tray.destination.level() != level { continue }
    (destination, size) = (tray.destination, tray.pieces.size)
    slots.push(Slot { number: at + 1, destination, size, is_filled: at < step.filled })
  }

  slots
}

// Returns the page of slots that has the tray which was filled last, and any that's wanted.
fn latest_page(slots: [Slot], wanted: [Place]) -> List<Slot> {
  latest = slots.find_last_where(slot => slot.is_filled) else 0
  start = latest - latest % max_slots
  page = slots[start..min(start + max_slots, slots.size)]
  slots.filter(slot => page.has(slot) or wanted.has(:tray(slot.number)))
}
