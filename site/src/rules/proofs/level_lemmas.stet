// The lemmas about which level a piece earns, and what the trays then add up to.
import ../presort { Piece, Tray }
import ../presort_spec {
  are_earned, are_in_zip_order, contents, earned_level, group_size, have_same_terms, left_over,
  meet_minimums, qualifies, reaches,
}
import ../rate_card { Destination, Level, RateCard }

pub spec fn count_for(
  destination: Destination,
  waiting: [Piece],
  card: RateCard,
  level: Level,
) -> Int {
  waiting.count(piece => card.destination(level, piece.zip) == destination)
}

pub spec fn waiting_at(level: Level, mailing: [Piece], card: RateCard) -> [Piece] {
  match level {
    :zip => mailing
    :prefix => left_over(mailing, card, :zip)
    :region => left_over(left_over(mailing, card, :zip), card, :prefix)
    :mixed => left_over(left_over(left_over(mailing, card, :zip), card, :prefix), card, :region)
  }
}

pub proof fn minimums_join(first: [Tray], second: [Tray], card: RateCard) {
  require meet_minimums(first, card) and meet_minimums(second, card)
  claim meet_minimums(first + second, card)
}

pub proof fn sizes_add_up(trays: [Tray]) {
  claim trays.sum(tray => tray.pieces.size) == contents(trays).size
}

// Adding up tray by tray gives the same as adding up piece by piece.
proof fn postage_by_piece(trays: [Tray], card: RateCard, rate: fn(Piece) -> Int) {
  require every tray in trays {
    every piece in tray.pieces { rate(piece) == card.rate(tray.destination.level()).units }
  }

  claim trays.sum(tray => card.rate(tray.destination.level()).units * tray.pieces.size)
    == contents(trays).sum(rate)
}

pub proof fn postage_adds_up(trays: [Tray], mailing: [Piece], card: RateCard) {
  require is_permutation(contents(trays), mailing) and are_earned(trays, mailing, card)
  claim trays.sum(tray => card.rate(tray.destination.level()).units * tray.pieces.size)
    == mailing.sum(piece => card.rate(earned_level(piece, mailing, card)).units)

  postage_by_piece(trays, card, piece => card.rate(earned_level(piece, mailing, card)).units)
}

pub proof fn mixed_takes_all(waiting: [Piece], card: RateCard) {
  claim left_over(waiting, card, :mixed).is_empty()
}

pub proof fn group_is_of_those_waiting(destination: Destination, mailing: [Piece], card: RateCard) {
  claim group_size(destination, mailing, card) == count_for(
    destination,
    waiting_at(destination.level(), mailing, card),
    card,
    destination.level(),
  )
}

// So the rules can be stated of the list as it was pasted, though it's sorted by ZIP code first.
pub proof fn order_is_ignored(first: [Piece], second: [Piece], card: RateCard) {
  require is_permutation(first, second)
  claim every piece: Piece {
    earned_level(piece, first, card) == earned_level(piece, second, card)
  }

  claim every destination: Destination {
    group_size(destination, first, card) == group_size(destination, second, card)
  }

  level_ignores_order(first, second, card, :zip)
  level_ignores_order(
    waiting_at(:prefix, first, card),
    waiting_at(:prefix, second, card),
    card,
    :prefix,
  )
  level_ignores_order(
    waiting_at(:region, first, card),
    waiting_at(:region, second, card),
    card,
    :region,
  )
}

proof fn level_ignores_order(first: [Piece], second: [Piece], card: RateCard, level: Level) {
  require is_permutation(first, second)
  claim every piece: Piece {
    qualifies(piece, first, card, level) == qualifies(piece, second, card, level)
  }

  claim is_permutation(left_over(first, card, level), left_over(second, card, level))
}

// No two trays have a piece with the same number.
pub spec fn share_no_number(trays: [Tray]) -> Bool {
  every later, tray in trays {
    every earlier in 0..later {
      every piece in tray.pieces {
        every other in trays[earlier].pieces { other.number != piece.number }
      }
    }
  }
}

pub proof fn numbers_are_unique(trays: [Tray], mailing: [Piece]) {
  require is_permutation(contents(trays), mailing)
  require every at, piece in mailing { piece.number == at + 1 }
  claim share_no_number(trays)

  distinct_trays(trays)
}

proof fn distinct_trays(trays: [Tray]) {
  require contents(trays).all_distinct(piece => piece.number)
  claim share_no_number(trays)

  if trays.last() is some(last) {
    earlier = trays[..trays.size - 1]
    distinct_trays(earlier)
  }
}

// Of the groups that a piece reaches, the one that meets its minimum is the one that trays it.
pub proof fn stops_where_accepted(
  piece: Piece,
  destination: Destination,
  mailing: [Piece],
  card: RateCard,
) {
  require mailing.has(piece) and reaches(piece, destination, mailing, card)
  claim (earned_level(piece, mailing, card) == destination.level())
    == (destination != :no_region
      and group_size(destination, mailing, card) >= card.minimum(destination.level()))

  level = destination.level()
  group_is_of_those_waiting(destination, mailing, card)
  prove (earned_level(piece, mailing, card) == level)
      == qualifies(piece, waiting_at(level, mailing, card), card, level) by {
    cases level
  }
}

// If some trays hold just the pieces of one kind, their sizes add up to that kind's count.
pub proof fn count_by_tray(
  trays: [Tray],
  mailing: [Piece],
  is_picked: fn(Tray) -> Bool,
  is_counted: fn(Piece) -> Bool,
) {
  require is_permutation(contents(trays), mailing)
  require every tray in trays {
    every piece in tray.pieces { is_counted(piece) == is_picked(tray) }
  }

  claim trays.filter(is_picked).sum(tray => tray.pieces.size) == mailing.count(is_counted)

  count_contents(trays, is_picked, is_counted)
}

pub proof fn count_contents(
  trays: [Tray],
  is_picked: fn(Tray) -> Bool,
  is_counted: fn(Piece) -> Bool,
) {
  require every tray in trays {
    every piece in tray.pieces { is_counted(piece) == is_picked(tray) }
  }

  claim trays.filter(is_picked).sum(tray => tray.pieces.size) == contents(trays).count(is_counted)
}

pub proof fn filter_keeps_order(pieces: [Piece], is_kept: fn(Piece) -> Bool) {
  claim if are_in_zip_order(pieces) { are_in_zip_order(pieces.filter(is_kept)) }
}

pub proof fn whole_codes_are_ignored(pieces: [Piece], card: RateCard, other: RateCard) {
  require have_same_terms(card, other)
  claim every piece: Piece {
    earned_level(piece, pieces, card) == earned_level(piece, pieces, other)
  }

  claim every destination: Destination {
    group_size(destination, pieces, card) == group_size(destination, pieces, other)
  }

  level_ignores_whole_codes(pieces, card, other, :zip)
  level_ignores_whole_codes(waiting_at(:prefix, pieces, card), card, other, :prefix)
  level_ignores_whole_codes(waiting_at(:region, pieces, card), card, other, :region)
}

proof fn level_ignores_whole_codes(
  waiting: [Piece],
  card: RateCard,
  other: RateCard,
  level: Level,
) {
  require have_same_terms(card, other)
  claim every piece: Piece {
    qualifies(piece, waiting, card, level) == qualifies(piece, waiting, other, level)
  }

  claim identical(left_over(waiting, card, level), left_over(waiting, other, level))
}
