// What goes on each tray's label.
import ./mailing { Mailing }
import ./presort { Tray }
import ./rate_card { Destination, Usd }

// The tray is the `part`th of the `parts` that its group fills.
pub data Label {
  key number: Int,
  destination: Destination,
  codes: Text,
  part: Int,
  parts: Int,
  pieces: Int,
  rate: Usd,
  postage: Usd,
}

pub fn labels_for(mailing: Mailing) -> List<Label> {
  var labels = List<Label>(), tray_counts = Map<Destination, Int>()
  for at, tray in mailing.plan.trays {
    tray_counts.get_or_insert(tray.destination, 0) += 1
    labels.push(Label {
      number: at + 1,
      destination: tray.destination,
      codes: codes_in(tray),
      part: tray_counts[tray.destination],
      parts: 0,
      pieces: tray.pieces.size,
      rate: mailing.card.rate(tray.destination.level()),
      postage: tray.postage(mailing.card),
    })
  }

  for edit label in labels { label.parts = tray_counts[label.destination] }
  labels
}

// A tray is never empty, and its pieces are in ZIP order.
fn codes_in(tray: Tray) -> Text {
  (low, high) = (tray.pieces[0].zip, tray.pieces[tray.pieces.size - 1].zip)
  if low == high { "ZIP {low.zero_pad(5)}" } else { "ZIPs {low.zero_pad(5)} to {high.zero_pad(5)}" }
}
