// What the sorting floor shows at one step. Each level has a lane, with its piles and its trays.
import ./mailing { Group, Mailing }
import ./presort { Piece, Tray }
import ./presort_spec { contents, earned_level, pieces_labeled, reaches }
import ./proofs/level_lemmas
import ./rate_card { Destination, Level, RateCard }
import ./steps { Step }
import ./tracking { Place, is_at, is_trayed }

part proofs/lanes

// A lane has room to draw only so many piles and trays.
const max_piles = 60
const max_slots = 12

pub type Stage = expected | waiting | trayed | fallen

// `count` is how many of the group's pieces are lying in the pile at this step.
pub data Pile { group: Group, count: Int, stage: Stage }

// Piles stand together if their leftovers would join the same `broader` group.
pub data Cluster { broader: Destination, piles: List<Pile> }

pub data Slot { key number: Int, destination: Destination, size: Int, is_filled: Bool }

pub data Lane {
  level: Level,
  is_reached: Bool,
  clusters: List<Cluster>,
  hidden_piles: Int,
  // The number of pieces in a pile that's drawn at full height.
  scale: Int,
  slots: List<Slot>,
  hidden_slots: Int,
  arrived: Int,
  leftovers: Int,
}

spec fn pieces_at(place: Place, mailing: Mailing, step: Step) -> Int {
  mailing.list.pieces.count(piece => is_at(piece, place, mailing, step))
}

spec fn Pile.is_true_at(self, step: Step, mailing: Mailing) -> Bool {
  mailing.bears_out(@group) and @count == pieces_at(:pile(@group.destination), mailing, step)
}

spec fn Slot.is_true_at(self, step: Step, mailing: Mailing) -> Bool {
  tray = mailing.plan.trays.get(@number - 1) else return false
  (@destination, @size) == (tray.destination, tray.pieces.size)
    and pieces_at(:tray(@number), mailing, step) == if @is_filled { @size } else { 0 }
}

// The piles and trays in `wanted` are drawn however crowded the lane is.
pub fn lane_at(mailing: Mailing, level: Level, step: Step, wanted: [Place] = []) -> Lane {
  // Each pile and tray that's drawn shows the number of pieces that are in it at this step.
  claim if step.fits(mailing) {
    every cluster in result.clusters {
      every pile in cluster.piles {
        pile.group.level() == level and pile.is_true_at(step, mailing)
      }
    }
  }

  claim if step.fits(mailing) {
    every slot in result.slots {
      slot.destination.level() == level and slot.is_true_at(step, mailing)
    }
  }

  // Unless the lane is crowded, each of its groups has a pile.
  claim if mailing.groups(level).size <= 60 {
    every group in mailing.groups(level) {
      any cluster in result.clusters {
        any pile in cluster.piles { pile.group == group }
      }
    }
  }

  groups = mailing.groups(level)
  piles = largest(groups, wanted).map(group => pile_at(mailing, group, step))
  slots = slots_at(mailing, level, step)
  shown_slots = latest_page(slots, wanted)
  Lane {
    level,
    is_reached: step.has_reached(level),
    clusters: clusters_of(piles, mailing.card),
    hidden_piles: groups.size - piles.size,
    scale: scale_for(groups, level, mailing.card.minimum(level)),
    hidden_slots: slots.size - shown_slots.size,
    slots: shown_slots,
    arrived: groups.sum(group => group.size),
    leftovers: groups.filter(group => not group.is_accepted).sum(group => group.size),
  }
}

fn clusters_of(piles: [Pile], card: RateCard) -> List<Cluster> {
  claim every cluster in result {
    every pile in cluster.piles { piles.has(pile) }
  }

  claim every pile in piles {
    any cluster in result { cluster.piles.has(pile) }
  }

  clusters = piles.group_by(pile => card.broader(pile.group.destination))
  clusters.map((broader, members) => Cluster { broader, piles: members })
}

fn largest(groups: [Group], wanted: [Place]) -> List<Group> {
  claim every group in result { groups.has(group) }
  claim if groups.size <= max_piles { result == groups }

  var kept = groups.sorted_by(group => (not wanted.has(:pile(group.destination)), -group.size))
  kept.truncate(max_piles)
  destinations = Set.of(kept.map(group => group.destination))
  groups.filter(group => destinations.has(group.destination))
}

fn pile_at(mailing: Mailing, group: Group, step: Step) -> Pile {
  claim result.group == group
  claim if step.fits(mailing) and mailing.bears_out(group) { result.is_true_at(step, mailing) } by {
    count_pile(group, mailing, step)
  }

  if not step.has_reached(group.level()) { return Pile { group, count: 0, stage: :expected } }
  if not group.is_accepted and step.level != group.level() {
    return Pile { group, count: 0, stage: :fallen }
  }

  var count = group.size
  for tray in mailing.plan.trays[..step.filled] {
    if tray.destination == group.destination { count -= tray.pieces.size }
  }

  Pile { group, count, stage: if count == 0 { :trayed } else { :waiting } }
}

// One huge pile would flatten those near the minimum, which matter most, so it's cut short instead.
fn scale_for(groups: [Group], level: Level, minimum: Int) -> Int {
  tallest = groups.map(group => group.size).max() else 1
  if level == :mixed { tallest } else { tallest.clamp(minimum, minimum * 3) }
}

fn slots_at(mailing: Mailing, level: Level, step: Step) -> List<Slot> {
  claim every slot in result {
    slot.destination.level() == level and slot.is_true_at(step, mailing)
  }

  var slots = List<Slot>()
  for at, tray in mailing.plan.trays {
    if tray.destination.level() != level { continue }
    (destination, size) = (tray.destination, tray.pieces.size)
    proof count_tray(at, tray, mailing)
    slots.push(Slot { number: at + 1, destination, size, is_filled: at < step.filled })
  }

  slots
}

// Returns the page of slots that has the tray which was filled last, and any that's wanted.
fn latest_page(slots: [Slot], wanted: [Place]) -> List<Slot> {
  latest = slots.find_last_where(slot => slot.is_filled) else 0
  start = latest - latest % max_slots
  page = slots[start..min(start + max_slots, slots.size)]
  slots.filter(slot => page.has(slot) or wanted.has(:tray(slot.number)))
}
