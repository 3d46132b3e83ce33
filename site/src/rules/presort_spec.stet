// The words that the presort's claims are written in, and the lemmas that their proofs use. None of
// this runs on the page.
import ./presort { Piece, Tray }
import ./rate_card { Destination, Level, RateCard }
import ./zip { Zip }

pub spec fn contents(trays: [Tray]) -> [Piece] { trays.flat_map(tray => tray.pieces) }

pub spec fn are_in_zip_order(pieces: [Piece]) -> Bool {
  every later in 0..pieces.size {
    every earlier in 0..later { pieces[earlier].zip <= pieces[later].zip }
  }
}

pub spec fn are_in_level_order(trays: [Tray]) -> Bool {
  every later, tray in trays {
    every earlier in 0..later {
      Int(trays[earlier].destination.level()) <= Int(tray.destination.level())
    }
  }
}

pub spec fn pieces_for(zip: Zip, pieces: [Piece]) -> Int { pieces.count(piece => piece.zip == zip) }

// The tray is full. Or else codes are being kept whole, and the next piece has another code, whose
// pieces wouldn't all fit. That's never so of a 5-digit tray.
pub spec fn may_close(tray: Tray, next: Piece, mailing: [Piece], card: RateCard) -> Bool {
  room = card.capacity(tray.destination.level()) - tray.pieces.size
  room == 0
    or card.keeps_codes_whole
      and tray.destination.level() != :zip
      and tray.pieces.last()?.zip != next.zip
      and pieces_for(next.zip, mailing) > room
}

// A tray that isn't its group's last is followed by the group's next, and was closed for a reason.
pub spec fn are_filled_in_turn(trays: [Tray], mailing: [Piece], card: RateCard) -> Bool {
  opaque
  every later, tray in trays {
    every earlier in 0..later {
      if trays[earlier].destination == tray.destination {
        trays[earlier + 1].destination == tray.destination
          and trays[earlier + 1].pieces.first() is some(next)
          and may_close(trays[earlier], next, mailing, card)
      }
    }
  }
}

// No piece in the tray has a higher code than a later piece. If codes are kept whole, they share
// only a code that has more pieces than a tray holds, and that began this tray.
pub spec fn comes_before(tray: Tray, later: [Piece], mailing: [Piece], card: RateCard) -> Bool {
  every piece in tray.pieces {
    every other in later {
      piece.zip <= other.zip
        and if card.keeps_codes_whole and piece.zip == other.zip {
          pieces_for(piece.zip, mailing) > card.capacity(tray.destination.level())
            and tray.pieces[0].zip == piece.zip
        }
    }
  }
}

pub spec fn are_parted_by_code(trays: [Tray], mailing: [Piece], card: RateCard) -> Bool {
  opaque
  every later, tray in trays {
    every earlier in 0..later {
      trays[earlier].destination != tray.destination
        or comes_before(trays[earlier], tray.pieces, mailing, card)
    }
  }
}

// Whether enough of the waiting pieces are in this piece's group for it to be trayed at this level.
pub spec fn qualifies(piece: Piece, waiting: [Piece], card: RateCard, level: Level) -> Bool {
  destination = card.destination(level, piece.zip)
  group = waiting.filter(other => card.destination(level, other.zip) == destination)
  destination != :no_region and group.size >= card.minimum(level)
}

pub spec fn left_over(waiting: [Piece], card: RateCard, level: Level) -> [Piece] {
  waiting.filter(piece => not qualifies(piece, waiting, card, level))
}

// The most local level at which a piece qualifies.
pub spec fn earned_level(piece: Piece, mailing: [Piece], card: RateCard) -> Level {
  if qualifies(piece, mailing, card, :zip) { return :zip }
  after_zips = left_over(mailing, card, :zip)
  if qualifies(piece, after_zips, card, :prefix) { return :prefix }
  after_prefixes = left_over(after_zips, card, :prefix)
  if qualifies(piece, after_prefixes, card, :region) { :region } else { :mixed }
}

// Each piece is in a tray for its own group, at the level that it has earned.
pub spec fn are_earned(trays: [Tray], mailing: [Piece], card: RateCard) -> Bool {
  every tray in trays {
    every piece in tray.pieces {
      tray.destination == card.destination(earned_level(piece, mailing, card), piece.zip)
    }
  }
}

// Whether a piece falls as far as this group's level, and joins this group there.
pub spec fn reaches(
  piece: Piece,
  destination: Destination,
  mailing: [Piece],
  card: RateCard,
) -> Bool {
  card.destination(destination.level(), piece.zip) == destination
    and Int(earned_level(piece, mailing, card)) >= Int(destination.level())
}

pub spec fn group_size(destination: Destination, mailing: [Piece], card: RateCard) -> Int {
  mailing.count(piece => reaches(piece, destination, mailing, card))
}

// Each group that any piece reaches is there with its size, and no other is.
pub spec fn are_counted(sizes: Map<Destination, Int>, mailing: [Piece], card: RateCard) -> Bool {
  every destination: Destination {
    size = group_size(destination, mailing, card)
    sizes.has(destination) == (size > 0) and (sizes.get(destination) else 0) == size
  }
}

pub spec fn count_for(
  destination: Destination,
  waiting: [Piece],
  card: RateCard,
  level: Level,
) -> Int {
  waiting.count(piece => card.destination(level, piece.zip) == destination)
}

pub spec fn waiting_at(level: Level, mailing: [Piece], card: RateCard) -> [Piece] {
  match level {
    :zip => mailing
    :prefix => left_over(mailing, card, :zip)
    :region => left_over(left_over(mailing, card, :zip), card, :prefix)
    :mixed => left_over(left_over(left_over(mailing, card, :zip), card, :prefix), card, :region)
  }
}

pub spec fn pieces_labeled(trays: [Tray], destination: Destination) -> Int {
  trays.sum(tray => if tray.destination == destination { tray.pieces.size } else { 0 })
}

// This is the count that a postal clerk would make, from the trays alone.
pub spec fn meet_minimums(trays: [Tray], card: RateCard) -> Bool {
  every tray in trays {
    pieces_labeled(trays, tray.destination) >= card.minimum(tray.destination.level())
  }
}

pub proof fn minimums_join(first: [Tray], second: [Tray], card: RateCard) {
  require meet_minimums(first, card) and meet_minimums(second, card)
  claim meet_minimums(first + second, card)
}

pub proof fn sizes_add_up(trays: [Tray]) {
  claim trays.sum(tray => tray.pieces.size) == contents(trays).size
}

// Adding up tray by tray gives the same as adding up piece by piece.
proof fn postage_by_piece(trays: [Tray], card: RateCard, rate: fn(Piece) -> Int) {
  require every tray in trays {
    every piece in tray.pieces { rate(piece) == card.rate(tray.destination.level()).units }
  }

  claim trays.sum(tray => card.rate(tray.destination.level()).units * tray.pieces.size)
    == contents(trays).sum(rate)
}

pub proof fn postage_adds_up(trays: [Tray], mailing: [Piece], card: RateCard) {
  require is_permutation(contents(trays), mailing) and are_earned(trays, mailing, card)
  claim trays.sum(tray => card.rate(tray.destination.level()).units * tray.pieces.size)
    == mailing.sum(piece => card.rate(earned_level(piece, mailing, card)).units)

  postage_by_piece(trays, card, piece => card.rate(earned_level(piece, mailing, card)).units)
}

pub proof fn mixed_takes_all(waiting: [Piece], card: RateCard) {
  claim left_over(waiting, card, :mixed).is_empty()
}

pub proof fn group_is_of_those_waiting(destination: Destination, mailing: [Piece], card: RateCard) {
  claim group_size(destination, mailing, card) == count_for(
    destination,
    waiting_at(destination.level(), mailing, card),
    card,
    destination.level(),
  )
}

// So the rules can be stated of the list as it was pasted, though it's sorted by ZIP code first.
pub proof fn order_is_ignored(first: [Piece], second: [Piece], card: RateCard) {
  require is_permutation(first, second)
  claim every piece: Piece {
    earned_level(piece, first, card) == earned_level(piece, second, card)
  }

  claim every destination: Destination {
    group_size(destination, first, card) == group_size(destination, second, card)
  }

  level_ignores_order(first, second, card, :zip)
  level_ignores_order(
    waiting_at(:prefix, first, card),
    waiting_at(:prefix, second, card),
    card,
    :prefix,
  )
  level_ignores_order(
    waiting_at(:region, first, card),
    waiting_at(:region, second, card),
    card,
    :region,
  )
}

proof fn level_ignores_order(first: [Piece], second: [Piece], card: RateCard, level: Level) {
  require is_permutation(first, second)
  claim every piece: Piece {
    qualifies(piece, first, card, level) == qualifies(piece, second, card, level)
  }

  claim is_permutation(left_over(first, card, level), left_over(second, card, level))
}

// No two trays have a piece with the same number.
pub spec fn share_no_number(trays: [Tray]) -> Bool {
  every later, tray in trays {
    every earlier in 0..later {
      every piece in tray.pieces {
        every other in trays[earlier].pieces { other.number != piece.number }
      }
    }
  }
}

pub proof fn numbers_are_unique(trays: [Tray], mailing: [Piece]) {
  require is_permutation(contents(trays), mailing)
  require every at, piece in mailing { piece.number == at + 1 }
  claim share_no_number(trays)

  distinct_trays(trays)
}

proof fn distinct_trays(trays: [Tray]) {
  require contents(trays).all_distinct(piece => piece.number)
  claim share_no_number(trays)

  if trays.last() is some(last) {
    earlier = trays[..trays.size - 1]
    distinct_trays(earlier)
  }
}

// Of the groups that a piece reaches, the one that meets its minimum is the one that trays it.
pub proof fn stops_where_accepted(
  piece: Piece,
  destination: Destination,
  mailing: [Piece],
  card: RateCard,
) {
  require mailing.has(piece) and reaches(piece, destination, mailing, card)
  claim (earned_level(piece, mailing, card) == destination.level())
    == (destination != :no_region
      and group_size(destination, mailing, card) >= card.minimum(destination.level()))

  level = destination.level()
  group_is_of_those_waiting(destination, mailing, card)
  prove (earned_level(piece, mailing, card) == level)
      == qualifies(piece, waiting_at(level, mailing, card), card, level) by {
    cases level
  }
}

// If some trays hold just the pieces of one kind, their sizes add up to that kind's count.
pub proof fn count_by_tray(
  trays: [Tray],
  mailing: [Piece],
  is_picked: fn(Tray) -> Bool,
  is_counted: fn(Piece) -> Bool,
) {
  require is_permutation(contents(trays), mailing)
  require every tray in trays {
    every piece in tray.pieces { is_counted(piece) == is_picked(tray) }
  }

  claim trays.filter(is_picked).sum(tray => tray.pieces.size) == mailing.count(is_counted)

  count_contents(trays, is_picked, is_counted)
}

pub proof fn count_contents(
  trays: [Tray],
  is_picked: fn(Tray) -> Bool,
  is_counted: fn(Piece) -> Bool,
) {
  require every tray in trays {
    every piece in tray.pieces { is_counted(piece) == is_picked(tray) }
  }

  claim trays.filter(is_picked).sum(tray => tray.pieces.size) == contents(trays).count(is_counted)
}

pub proof fn filter_keeps_order(pieces: [Piece], is_kept: fn(Piece) -> Bool) {
  claim if are_in_zip_order(pieces) { are_in_zip_order(pieces.filter(is_kept)) }
}

// The two cards differ at most in whether they keep codes whole.
pub spec fn have_same_terms(card: RateCard, other: RateCard) -> Bool {
  (card.zip, card.prefix, card.region) == (other.zip, other.prefix, other.region)
    and (card.mixed_rate, card.mixed_capacity) == (other.mixed_rate, other.mixed_capacity)
    and identical(card.regions, other.regions)
}

pub proof fn box_is_ignored(pieces: [Piece], card: RateCard, other: RateCard) {
  require have_same_terms(card, other)
  claim every piece: Piece {
    earned_level(piece, pieces, card) == earned_level(piece, pieces, other)
  }

  claim every destination: Destination {
    group_size(destination, pieces, card) == group_size(destination, pieces, other)
  }

  level_ignores_box(pieces, card, other, :zip)
  level_ignores_box(waiting_at(:prefix, pieces, card), card, other, :prefix)
  level_ignores_box(waiting_at(:region, pieces, card), card, other, :region)
}

proof fn level_ignores_box(waiting: [Piece], card: RateCard, other: RateCard, level: Level) {
  require have_same_terms(card, other)
  claim every piece: Piece {
    qualifies(piece, waiting, card, level) == qualifies(piece, waiting, other, level)
  }

  claim identical(left_over(waiting, card, level), left_over(waiting, other, level))
}
