// The words that claims use for levels, groups and postage. None of this runs on the page.
import ./presort { Piece, Tray }
import ./rate_card { Destination, Level, RateCard }

pub spec fn contents(trays: [Tray]) -> [Piece] { trays.flat_map(tray => tray.pieces) }

pub spec fn are_in_zip_order(pieces: [Piece]) -> Bool {
  every later in 0..pieces.size {
    every earlier in 0..later { pieces[earlier].zip <= pieces[later].zip }
  }
}

pub spec fn are_in_level_order(trays: [Tray]) -> Bool {
  every later, tray in trays {
    every earlier in 0..later {
      Int(trays[earlier].destination.level()) <= Int(tray.destination.level())
    }
  }
}

// Whether enough of the waiting pieces are in this piece's group for it to be trayed at this level.
pub spec fn qualifies(piece: Piece, waiting: [Piece], card: RateCard, level: Level) -> Bool {
  destination = card.destination(level, piece.zip)
  group = waiting.filter(other => card.destination(level, other.zip) == destination)
  destination != :no_region and group.size >= card.minimum(level)
}

pub spec fn left_over(waiting: [Piece], card: RateCard, level: Level) -> [Piece] {
  waiting.filter(piece => not qualifies(piece, waiting, card, level))
}

// The most local level at which a piece qualifies.
pub spec fn earned_level(piece: Piece, mailing: [Piece], card: RateCard) -> Level {
  if qualifies(piece, mailing, card, :zip) { return :zip }
  after_zips = left_over(mailing, card, :zip)
  if qualifies(piece, after_zips, card, :prefix) { return :prefix }
  after_prefixes = left_over(after_zips, card, :prefix)
  if qualifies(piece, after_prefixes, card, :region) { :region } else { :mixed }
}

// Each piece is in a tray for its own group, at the level that it has earned.
pub spec fn are_earned(trays: [Tray], mailing: [Piece], card: RateCard) -> Bool {
  every tray in trays {
    every piece in tray.pieces {
      tray.destination == card.destination(earned_level(piece, mailing, card), piece.zip)
    }
  }
}

// Whether a piece falls as far as this group's level, and joins this group there.
pub spec fn reaches(
  piece: Piece,
  destination: Destination,
  mailing: [Piece],
  card: RateCard,
) -> Bool {
  card.destination(destination.level(), piece.zip) == destination
    and Int(earned_level(piece, mailing, card)) >= Int(destination.level())
}

pub spec fn group_size(destination: Destination, mailing: [Piece], card: RateCard) -> Int {
  mailing.count(piece => reaches(piece, destination, mailing, card))
}

// Each group that any piece reaches is there with its size, and no other is.
pub spec fn are_counted(sizes: Map<Destination, Int>, mailing: [Piece], card: RateCard) -> Bool {
  every destination: Destination {
    size = group_size(destination, mailing, card)
    sizes.has(destination) == (size > 0) and (sizes.get(destination) else 0) == size
  }
}

pub spec fn pieces_labeled(trays: [Tray], destination: Destination) -> Int {
  trays.sum(tray => if tray.destination == destination { tray.pieces.size } else { 0 })
}

// This is the count that a postal clerk would make, from the trays alone.
pub spec fn meet_minimums(trays: [Tray], card: RateCard) -> Bool {
  every tray in trays {
    pieces_labeled(trays, tray.destination) >= card.minimum(tray.destination.level())
  }
}

pub spec fn postage_for(pieces: [Piece], card: RateCard) -> Int {
  pieces.sum(piece => card.rate(earned_level(piece, pieces, card)).units)
}

// The two cards differ at most in whether they keep codes whole.
pub spec fn have_same_terms(card: RateCard, other: RateCard) -> Bool {
  (card.zip, card.prefix, card.region) == (other.zip, other.prefix, other.region)
    and (card.mixed_rate, card.mixed_capacity) == (other.mixed_rate, other.mixed_capacity)
    and identical(card.regions, other.regions)
}
