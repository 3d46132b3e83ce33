// What goes on each tray's label.
import ./mailing { Mailing }
import ./presort { Tray }
import ./proofs/level_lemmas
import ./rate_card { Destination, Usd }
import ./zip { Zip }

// The tray is the `part`th of the `parts` that its group fills.
pub data Label {
  key number: Int,
  destination: Destination,
  lowest: Zip,
  highest: Zip,
  part: Int,
  parts: Int,
  pieces: Int,
  rate: Usd,
  postage: Usd,
}

spec fn describes(label: Label, at: Int, mailing: Mailing) -> Bool {
  tray = mailing.plan.trays.get(at) else return false
  label.number == at + 1
    and label.destination == tray.destination
    and label.part == trays_for(tray.destination, mailing.plan.trays[..at + 1])
    and label.pieces == tray.pieces.size
    and label.rate == mailing.card.rate(tray.destination.level())
    and label.postage.units == label.rate.units * label.pieces
    and (any piece in tray.pieces { piece.zip == label.lowest })
    and (any piece in tray.pieces { piece.zip == label.highest })
    and every piece in tray.pieces { label.lowest <= piece.zip <= label.highest }
}

spec fn trays_for(destination: Destination, trays: [Tray]) -> Int {
  trays.count(tray => tray.destination == destination)
}

pub fn labels_for(mailing: Mailing) -> List<Label> {
  // Each tray has one label, which says what's in it.
  claim result.size == mailing.plan.trays.size and every at, label in result {
    describes(label, at, mailing)
      and label.parts == trays_for(label.destination, mailing.plan.trays)
  }

  // The labels add up to the totals.
  claim result.sum(label => label.postage.units) == mailing.plan.postage.units
  claim result.sum(label => label.pieces) == mailing.list.pieces.size

  proof level_lemmas.postage_adds_up(mailing.plan.trays, mailing.list.pieces, mailing.card)
  proof level_lemmas.sizes_add_up(mailing.plan.trays)

  var labels = List<Label>(), tray_counts = Map<Destination, Int>()
  for at, tray in mailing.plan.trays {
    invariant labels.size == at and every done, label in labels { describes(label, done, mailing) }
    invariant every destination: Destination {
      (tray_counts.get(destination) else 0) == trays_for(destination, mailing.plan.trays[..at])
    }

    tray_counts.get_or_insert(tray.destination, 0) += 1
    labels.push(Label {
      number: at + 1,
      destination: tray.destination,
      lowest: tray.pieces[0].zip,
      highest: tray.pieces[tray.pieces.size - 1].zip,
      part: tray_counts[tray.destination],
      parts: 0,
      pieces: tray.pieces.size,
      rate: mailing.card.rate(tray.destination.level()),
      postage: tray.postage(mailing.card),
    })
  }

  labels.map(label => Label { ..label, parts: tray_counts[label.destination] })
}

pub fn Label.codes(self) -> Text {
  (low, high) = (@lowest.zero_pad(5), @highest.zero_pad(5))
  if low == high { "ZIP {low}" } else { "ZIPs {low} to {high}" }
}
