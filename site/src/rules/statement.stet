// The postage, level by level and piece by piece.
import csv
import fields
import ./mailing { Mailing }
import ./presort { Piece }
import ./presort_spec { earned_level }
import ./proofs/level_lemmas
import ./rate_card { Level, Usd }
import ./wording { reasons }
import ./zip { Zip }

part proofs/statement

pub data LevelLine { key level: Level, pieces: Int, trays: Int, rate: Usd, postage: Usd }
pub LevelLine is fields.Fields

// `code` is the ZIP code with any leading zeros, as someone would search for it.
pub data PieceLine {
  number: Int,
  zip: Zip,
  code: Text,
  address: Text,
  tray: Int,
  level: Level,
  rate: Usd,
}

pub PieceLine is fields.Fields

spec fn sums_up(line: LevelLine, mailing: Mailing) -> Bool {
  pieces = mailing.list.pieces
  line.pieces == pieces.count(piece => earned_level(piece, pieces, mailing.card) == line.level)
    and line.trays == mailing.plan.trays.count(tray => tray.destination.level() == line.level)
    and line.rate == mailing.card.rate(line.level)
    and line.postage.units == line.rate.units * line.pieces
}

pub fn level_lines(mailing: Mailing) -> List<LevelLine> {
  claim result.map(line => line.level) == [:zip, :prefix, :region, :mixed]
  claim every line in result { sums_up(line, mailing) }

  // The lines add up to the totals.
  claim result.sum(line => line.postage.units) == mailing.plan.postage.units
  claim result.sum(line => line.pieces) == mailing.list.pieces.size
  claim result.sum(line => line.trays) == mailing.plan.trays.size

  lines = Level.all.map(level => line_for(level, mailing))
  proof levels_add_up(lines, mailing)
  lines
}

fn line_for(level: Level, mailing: Mailing) -> LevelLine {
  claim result.level == level and sums_up(result, mailing)

  proof level_lemmas.count_by_tray(
    mailing.plan.trays,
    mailing.list.pieces,
    tray => tray.destination.level() == level,
    piece => earned_level(piece, mailing.list.pieces, mailing.card) == level,
  )
  trays = mailing.plan.trays.filter(tray => tray.destination.level() == level)
  (pieces, rate) = (trays.sum(tray => tray.pieces.size), mailing.card.rate(level))
  LevelLine { level, pieces, trays: trays.size, rate, postage: rate * pieces }
}

// The line has the piece's own code, the tray that holds it, and the rate that it has earned.
spec fn describes(line: PieceLine, piece: Piece, mailing: Mailing) -> Bool {
  (line.number, line.zip) == (piece.number, piece.zip)
    and line.code == zero_padded(piece.zip, 5)
    and line.address == mailing.list.sources.get(piece.number - 1)?.address
    and line.level == earned_level(piece, mailing.list.pieces, mailing.card)
    and line.rate == mailing.card.rate(line.level)
    and mailing.plan.trays.get(line.tray - 1) is some(tray)
    and tray.pieces.has(piece)
}

pub fn piece_lines(mailing: Mailing) -> List<PieceLine> {
  claim result.size == mailing.list.pieces.size
    and every at, piece in mailing.list.pieces { describes(result[at], piece, mailing) }
  claim result.sum(line => line.rate.units) == mailing.plan.postage.units

  mailing.list.pieces.map(piece => PieceLine {
    number: piece.number,
    zip: piece.zip,
    code: piece.zip.zero_pad(5),
    address: mailing.list.source_of(piece).address,
    tray: mailing.tray_number(piece),
    level: mailing.level_of(piece),
    rate: mailing.card.rate(mailing.level_of(piece)),
  })
}

spec fn spells(cells: [Text], line: PieceLine) -> Bool {
  [tray, number, code, address, level, rate, _] = cells else return false
  (tray.to_int(), number.to_int()) == (some(line.tray), some(line.number))
    and code == line.code
    and address == line.address
    and level == line.level.title
    and Usd.read(rate) == line.rate
}

// `is_made_up` says that the rates are the sample's.
pub fn manifest(mailing: Mailing, is_made_up: Bool) -> Text {
  // After the heading, each piece's line is written once, in tray order, and no other row is.
  claim csv.Writer.write_row.calls.size == 1 + mailing.list.pieces.size
  claim before csv.Writer.write_row(_, cells) {
    written = csv.Writer.write_row.calls.size
    written == 0
      or last in_tray_order(sorted) returned lines
        and identical(sorted, mailing)
        and lines.get(written - 1) is some(line)
        and spells(cells, line)
  }

  // With `:words`, a spreadsheet won't drop a ZIP code's leading zero.
  var writer = csv.Writer.for_people(',', [:general, :general, :words, :words])
  rate_heading = if is_made_up { "Rate (made up)" } else { "Rate" }
  writer.write_row(["Tray", "Piece", "ZIP code", "Address", "Level", rate_heading, "Why"])
  for line in in_tray_order(mailing) { writer.write_row(cells_for(line, mailing)) }
  writer.take_text()
}

// This is the order to print the pieces in.
pub fn in_tray_order(mailing: Mailing) -> List<PieceLine> {
  claim is_permutation(result, piece_lines(mailing))
  claim every at in 1..result.size { result[at - 1].tray <= result[at].tray }

  piece_lines(mailing).sorted_by(line => (line.tray, line.zip))
}

fn cells_for(line: PieceLine, mailing: Mailing) -> List<Text> {
  claim spells(result, line)

  why = reasons(mailing.journey(line.zip))
  ["{line.tray}", "{line.number}", line.code, line.address, line.level.title, "{line.rate}", why]
}
