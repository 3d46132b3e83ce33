// The words that claims use for where one tray ends and the next begins. None of this runs on the
// page.
import ./presort { Piece, Tray }
import ./rate_card { RateCard }
import ./zip { Zip }

pub spec fn pieces_for(zip: Zip, pieces: [Piece]) -> Int { pieces.count(piece => piece.zip == zip) }

// The tray is full. Or else codes are being kept whole, and the next piece has another code, whose
// pieces wouldn't all fit. That's never so of a 5-digit tray.
pub spec fn may_close(tray: Tray, next: Piece, mailing: [Piece], card: RateCard) -> Bool {
  room = card.capacity(tray.destination.level()) - tray.pieces.size
  room == 0
    or card.keeps_codes_whole
      and tray.destination.level() != :zip
      and tray.pieces.last()?.zip != next.zip
      and pieces_for(next.zip, mailing) > room
}

// A tray that isn't its group's last is followed by the group's next, and was closed for a reason.
pub spec fn are_filled_in_turn(trays: [Tray], mailing: [Piece], card: RateCard) -> Bool {
  opaque
  every later, tray in trays {
    every earlier in 0..later {
      if trays[earlier].destination == tray.destination {
        trays[earlier + 1].destination == tray.destination
          and trays[earlier + 1].pieces.first() is some(next)
          and may_close(trays[earlier], next, mailing, card)
      }
    }
  }
}

// No piece in the tray has a higher code than a later piece. If codes are kept whole, they share
// only a code that has more pieces than a tray holds, and that began this tray.
pub spec fn comes_before(tray: Tray, later: [Piece], mailing: [Piece], card: RateCard) -> Bool {
  every piece in tray.pieces {
    every other in later {
      piece.zip <= other.zip
        and if card.keeps_codes_whole and piece.zip == other.zip {
          pieces_for(piece.zip, mailing) > card.capacity(tray.destination.level())
            and tray.pieces[0].zip == piece.zip
        }
    }
  }
}

pub spec fn are_parted_by_code(trays: [Tray], mailing: [Piece], card: RateCard) -> Bool {
  opaque
  every later, tray in trays {
    every earlier in 0..later {
      trays[earlier].destination != tray.destination
        or comes_before(trays[earlier], tray.pieces, mailing, card)
    }
  }
}
