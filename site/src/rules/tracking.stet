// Finding one piece, and where it is at a step.
import text_search
import ./mailing { Mailing }
import ./mailing_list { MailingList }
import ./presort { Piece }
import ./presort_spec { reaches }
import ./rate_card { Destination }
import ./steps { Step }
import ./zip { read_zip }

const max_matches = 8

pub type Place = pile(Destination) | tray(Int)

pub spec fn is_trayed(piece: Piece, mailing: Mailing, step: Step) -> Bool {
  any at, tray in mailing.plan.trays { at < step.filled and tray.pieces.has(piece) }
}

// A piece lies in its group's pile, at the level that's being sorted, until a tray takes it.
pub spec fn is_at(piece: Piece, place: Place, mailing: Mailing, step: Step) -> Bool {
  trays = mailing.plan.trays
  match place {
    :tray(number) =>
      number <= step.filled and trays.get(number - 1) is some(tray) and tray.pieces.has(piece)
    :pile(destination) => destination.level() == step.level
      and reaches(piece, destination, mailing.list.pieces, mailing.card)
      and not is_trayed(piece, mailing, step)
  }
}

pub fn place_of(piece: Piece, mailing: Mailing, step: Step) -> Place {
  // At every step, each piece is in exactly one pile or tray, and it's this one.
  claim if mailing.list.pieces.has(piece) and step.fits(mailing) {
    every place: Place { is_at(piece, place, mailing, step) == (place == result) }
  }

  tray = mailing.tray_number(piece)
  if tray <= step.filled { return :tray(tray) }
  :pile(mailing.card.destination(step.level, piece.zip))
}

// For a pile, this is the piece that leaves it last, so it's there whenever the pile has any mail.
pub fn piece_from(place: Place, mailing: Mailing) -> Piece? {
  trays = mailing.plan.trays
  match place {
    :tray(number) => (try trays.get(number - 1)).pieces.first()
    :pile(destination) => trays
      .flat_map(tray => tray.pieces)
      .last_where(piece => mailing.card.destination(destination.level(), piece.zip) == destination)
  }
}

// Finds a piece by its number, as in "#12", by the start of its ZIP code, or by its address. Of
// pieces that look alike, only the first is offered.
pub fn find_pieces(list: MailingList, query: Str) -> List<Piece> {
  wanted = query.trim()
  if wanted.strip_prefix("#") is some(number) {
    return list.pieces.filter(piece => piece.number == number.replace(",", "").to_int())
  }

  // A piece keeps only the first five digits of a ZIP+4.
  digits = if read_zip(wanted) is none { wanted } else { wanted.first_bytes(5) }
  var found = List<Piece>()
  for at, piece in list.pieces {
    if found.size == max_matches { break }

    // A row may have thousands of copies, and its address needn't be searched for each.
    if at > 0 and look_alike(list.pieces[at - 1], piece, list) { continue }
    if is_match(piece, wanted, digits, list) and not found.any(it => look_alike(it, piece, list)) {
      found.push(piece)
    }
  }

  found
}

// They're for the same code, and either come from the same line or have no address.
fn look_alike(one: Piece, other: Piece, list: MailingList) -> Bool {
  if one.zip != other.zip { return false }
  first = list.source_of(one)
  second = list.source_of(other)
  first.line == second.line or (first.address.is_empty() and second.address.is_empty())
}

// A typed address has its ZIP code in it, but a row's address leaves that cell out.
fn is_match(piece: Piece, wanted: Str, digits: Str, list: MailingList) -> Bool {
  address = list.source_of(piece).address
  if address.is_empty() { return has_code(piece, digits) }
  match list.kind {
    :typed => text_search.contains(address, wanted)
    :spreadsheet(_) => has_code(piece, digits) or shows(address, wanted)
  }
}

fn has_code(piece: Piece, digits: Str) -> Bool { piece.zip.zero_pad(5).starts_with(digits) }

// The screen shows a cell's line breaks and runs of spaces as one space, and that's what is typed.
fn shows(address: Str, wanted: Str) -> Bool {
  text_search.contains(address.words().list().join(" "), wanted.words().list().join(" "))
}
