// Finding one piece, and where it is at a step.
import text_search
import ./mailing { Mailing }
import ./mailing_list { MailingList }
import ./presort { Piece }
import ./presort_spec { reaches }
import ./rate_card { Destination }
import ./steps { Step }
import ./zip { read_zip }

const max_matches = 8

pub type Place = pile(Destination) | tray(Int)

pub spec fn is_trayed(piece: Piece, mailing: Mailing, step: Step) -> Bool {
  any at, tray in mailing.plan.trays { at < step.filled and tray.pieces.has(piece) }
}

// A piece lies in its group's pile, at the level that's being sorted, until a tray takes it.
pub spec fn is_at(piece: Piece, place: Place, mailing: Mailing, step: Step) -> Bool {
  trays = mailing.plan.trays
  match place {
    :tray(number) =>
      number <= step.filled and trays.get(number - 1) is some(tray) and tray.pieces.has(piece)
    :pile(destination) => destination.level() == step.level
      and reaches(piece, destination, mailing.list.pieces, mailing.card)
      and not is_trayed(piece, mailing, step)
  }
}

pub fn place_of(piece: Piece, mailing: Mailing, step: Step) -> Place {
  // At every step, each piece is in exactly one pile or tray, and it's this one.
  claim if mailing.list.pieces.has(piece) and step.fits(mailing) {
    every place: Place { is_at(piece, place, mailing, step) == (place == result) }
  }

  tray = mailing.tray_number(piece)
  if tray <= step.filled { return :tray(tray) }
  :pile(mailing.card.destination(step.level, piece.zip))
}

// For a pile, this is the piece that leaves it last, so it's there whenever the pile has any mail.
pub fn piece_from(place: Place, mailing: Mailing) -> Piece? {
  trays = mailing.plan.trays
  match place {
    :tray(number) => (try trays.get(number - 1)).pieces.first()
    :pile(destination) => trays
      .flat_map(tray => tray.pieces)
      .last_where(piece => mailing.card.destination(destination.level(), piece.zip) == destination)
  }
}

// Finds a piece by its number, as in "#12", by the start of its ZIP code, or by its address. Pieces
// that have nothing but a ZIP code look alike, so only the first for each code is offered. So
// do the pieces from one row of a spreadsheet.
pub fn find_pieces(list: MailingList, query: Str) -> List<Piece> {
  wanted = query.trim()
  if wanted.strip_prefix("#") is some(number) {
    return list.pieces.filter(piece => piece.number == number.replace(",", "").to_int())
  }

  // A piece keeps only the first five digits of a ZIP+4.
  digits = if read_zip(wanted) is none { wanted } else { wanted.first_bytes(5) }
  var found = List<Piece>(), offered = Set<Int>(), last_line = 0
  for piece in list.pieces {
    if found.size == max_matches { break }
    if list.sources.get(piece.number - 1) is some(row) and not row.address.is_empty() {
      is_new_row = row.line != last_line
      last_line = row.line
      if is_new_row and (has_code(piece, digits) or shows(row.address, wanted)) {
        found.push(piece)
      }
    } else if list.addresses.get(piece.number) is some(address) {
      if text_search.contains(address, wanted) { found.push(piece) }
    } else if not offered.has(piece.zip) and has_code(piece, digits) {
      offered.add(piece.zip)
      found.push(piece)
    }
  }

  found
}

fn has_code(piece: Piece, digits: Str) -> Bool { piece.zip.zero_pad(5).starts_with(digits) }

// The screen shows a cell's line breaks and runs of spaces as one space, and that's what is typed.
fn shows(address: Str, wanted: Str) -> Bool {
  text_search.contains(address.words().list().join(" "), wanted.words().list().join(" "))
}
