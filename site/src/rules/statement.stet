// The postage, level by level and piece by piece.
import csv
import fields
import ./mailing { Mailing }
import ./rate_card { Level, Usd }
import ./wording { reasons }
import ./zip { Zip }

pub data LevelLine { key level: Level, pieces: Int, trays: Int, rate: Usd, postage: Usd }
pub LevelLine is fields.Fields

// `code` is the ZIP code with any leading zeros, as someone would search for it.
pub data PieceLine {
  number: Int,
  zip: Zip,
  code: Text,
  address: Text,
  tray: Int,
  level: Level,
  rate: Usd,
}

pub PieceLine is fields.Fields

pub fn level_lines(mailing: Mailing) -> List<LevelLine> {
  Level.all.map(level => {
    trays = mailing.plan.trays.filter(tray => tray.destination.level() == level)
    (pieces, rate) = (trays.sum(tray => tray.pieces.size), mailing.card.rate(level))
    LevelLine { level, pieces, trays: trays.size, rate, postage: rate * pieces }
  })
}

pub fn piece_lines(mailing: Mailing) -> List<PieceLine> {
  mailing.list.pieces.map(piece => PieceLine {
    number: piece.number,
    zip: piece.zip,
    code: piece.zip.zero_pad(5),
    address: mailing.list.addresses.get(piece.number) else "",
    tray: mailing.tray_number(piece),
    level: mailing.level_of(piece),
    rate: mailing.card.rate(mailing.level_of(piece)),
  })
}

// The pieces are in tray order, which is the order to print them in.
pub fn manifest(mailing: Mailing) -> Text {
  // With `:words`, a spreadsheet won't drop a ZIP code's leading zero.
  var writer = csv.Writer.for_people(',', [:general, :general, :words, :words])
  writer.write_row(["Tray", "Piece", "ZIP code", "Address", "Level", "Rate", "Why"])
  for line in piece_lines(mailing).sorted_by(it => (it.tray, it.zip)) {
    why = reasons(mailing.journey(line.zip))
    writer.write_row([
      "{line.tray}",
      "{line.number}",
      line.code,
      line.address,
      line.level.title,
      "{line.rate}",
      why,
    ])
  }

  writer.take_text()
}
