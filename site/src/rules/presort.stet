// The presort itself: four passes over the mail, each taking what the one before it left.
import ./rate_card { Count, Destination, Level, RateCard, Usd }
import ./zip { Zip }

// `number` is the piece's place in the mailing list, counting from 1.
pub data Piece { number: Int, zip: Zip }

pub data Tray { destination: Destination, pieces: List<Piece> }

// What happened at one level. `groups` has every piece that reached it.
pub data Pass { groups: Map<Destination, List<Piece>>, trays: List<Tray>, leftovers: List<Piece> }

pub data Plan { group_sizes: Map<Destination, Int>, trays: List<Tray>, postage: Usd }

// Trays come level by level. Within a level, groups and pieces keep the order that they came in.
pub fn presort(pieces: [Piece], card: RateCard) -> Plan {
  by_zip = sort_level(pieces, card, :zip)
  by_prefix = sort_level(by_zip.leftovers, card, :prefix)
  by_region = sort_level(by_prefix.leftovers, card, :region)
  mixed = sort_level(by_region.leftovers, card, :mixed)

  var group_sizes = Map<Destination, Int>()
  by_zip.add_sizes(edit group_sizes)
  by_prefix.add_sizes(edit group_sizes)
  by_region.add_sizes(edit group_sizes)
  mixed.add_sizes(edit group_sizes)

  trays = by_zip.trays + by_prefix.trays + by_region.trays + mixed.trays
  Plan { group_sizes, postage: postage_of(trays, card), trays }
}

pub fn Tray.postage(self, card: RateCard) -> Usd { card.rate(@destination.level()) * @pieces.size }

pub fn postage_of(trays: [Tray], card: RateCard) -> Usd { trays.sum(tray => tray.postage(card)) }

fn Pass.add_sizes(self, edit sizes: Map<Destination, Int>) {
  for destination, group in @groups { sizes[destination] = group.size }
}

fn sort_level(waiting: [Piece], card: RateCard, level: Level) -> Pass {
  groups = waiting.group_by(piece => card.destination(level, piece.zip))
  var trays = List<Tray>()
  for destination, group in groups {
    if card.accepts(destination, group.size) {
      trays.append(fill_trays(destination, group, card.capacity(level)))
    }
  }

  leftovers = waiting.filter(piece => {
    destination = card.destination(level, piece.zip)
    not card.accepts(destination, groups[destination].size)
  })

  Pass { groups, trays, leftovers }
}

// Each tray is filled before the next is begun.
fn fill_trays(destination: Destination, group: [Piece], capacity: Count) -> List<Tray> {
  var trays = List<Tray>()
  for pieces in group.chunks(capacity) { trays.push(Tray { destination, pieces }) }
  trays
}
