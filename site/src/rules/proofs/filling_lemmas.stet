// The lemmas about where one tray ends and the next begins.
import ../filling_spec {
  are_filled_in_turn, are_parted_by_code, comes_before, may_close, pieces_for,
}
import ../presort { Piece, Tray }
import ../presort_spec { are_in_zip_order }
import ../rate_card { RateCard }
import ../zip { Zip }

// These trays hold a group's pieces up to `start`, and are right whatever is done with the rest.
pub spec fn are_filled_up_to(start: Int, trays: [Tray], group: [Piece], card: RateCard) -> Bool {
  opaque
  0 <= start <= group.size
    and are_filled_in_turn(trays, group, card)
    and (if trays.last() is some(last) and start < group.size {
      may_close(last, group[start], group, card)
    })
    and if are_in_zip_order(group) {
      are_parted_by_code(trays, group, card)
        and every tray in trays { comes_before(tray, group[start..], group, card) }
    }
}

proof fn run_is_counted(pieces: [Piece], from: Int, to: Int, zip: Zip) {
  require 0 <= from <= to <= pieces.size
  require every at in from..to { pieces[at].zip == zip }
  claim pieces_for(zip, pieces) >= to - from
}

// The tray is full, or has the last of the group, or stops before a run that wouldn't fit. If codes
// are kept whole, it stops inside a run only if it has nothing else.
pub spec fn is_cut(start: Int, end: Int, group: [Piece], capacity: Int, is_whole: Bool) -> Bool {
  full = start + capacity
  0 <= start < end <= min(full, group.size)
    and if end < group.size {
      if is_whole and group[end - 1].zip == group[end].zip {
        end == full and every at in start..end { group[at].zip == group[end].zip }
      } else {
        end == full
          or is_whole
            and full < group.size
            and every at in end..=full { group[at].zip == group[end].zip }
      }
    }
}

proof fn cut_is_right(tray: Tray, start: Int, end: Int, group: [Piece], card: RateCard) {
  require is_cut(start, end, group, card.capacity(tray.destination.level()), card.keeps_codes_whole)
  require identical(tray.pieces, group[start..end]) and end < group.size
  require every piece in group {
    card.destination(tray.destination.level(), piece.zip) == tray.destination
  }

  claim may_close(tray, group[end], group, card)
  claim if are_in_zip_order(group) { comes_before(tray, group[end..], group, card) }

  // A tray that's part full stopped before a run of one code that reaches past its capacity.
  full = start + card.capacity(tray.destination.level())
  if end < full { run_is_counted(group, end, full + 1, group[end].zip) }
}

pub proof fn one_more_tray(
  trays: [Tray],
  tray: Tray,
  start: Int,
  end: Int,
  group: [Piece],
  card: RateCard,
) {
  require are_filled_up_to(start, trays, group, card)
  require every other in trays { other.destination == tray.destination }
  require is_cut(start, end, group, card.capacity(tray.destination.level()), card.keeps_codes_whole)
  require identical(tray.pieces, group[start..end])
  require every piece in group {
    card.destination(tray.destination.level(), piece.zip) == tray.destination
  }

  claim are_filled_up_to(end, trays + [tray], group, card)

  if end < group.size { cut_is_right(tray, start, end, group, card) }
}

// What's said of some pieces' trays is still true if those are part of a larger mailing.
pub proof fn holds_of_more(trays: [Tray], some_pieces: [Piece], mailing: [Piece], card: RateCard) {
  require every zip: Zip { pieces_for(zip, some_pieces) <= pieces_for(zip, mailing) }
  claim if are_filled_in_turn(trays, some_pieces, card) { are_filled_in_turn(trays, mailing, card) }
  claim if are_parted_by_code(trays, some_pieces, card) { are_parted_by_code(trays, mailing, card) }
}

pub proof fn filter_has_fewer(pieces: [Piece], is_kept: fn(Piece) -> Bool) {
  claim every zip: Zip {
    pieces_for(zip, pieces.filter(is_kept)) <= pieces_for(zip, pieces)
  }
}

// The second trays are for other groups, and are filled from some of the mailing's pieces.
pub proof fn fillings_join(
  first: [Tray],
  second: [Tray],
  some_pieces: [Piece],
  mailing: [Piece],
  card: RateCard,
) {
  require every zip: Zip { pieces_for(zip, some_pieces) <= pieces_for(zip, mailing) }
  require every tray in first {
    every other in second { tray.destination != other.destination }
  }

  claim if are_filled_in_turn(first, mailing, card)
      and are_filled_in_turn(second, some_pieces, card) {
    are_filled_in_turn(first + second, mailing, card)
  }

  claim if are_parted_by_code(first, mailing, card)
      and are_parted_by_code(second, some_pieces, card) {
    are_parted_by_code(first + second, mailing, card)
  }
}
