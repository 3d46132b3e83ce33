// The lemmas about what new pieces do to a mailing.
import ../presort { Piece }
import ../presort_spec { earned_level, group_size, postage_for, qualifies, reaches }
import ../rate_card { Destination, Level, RateCard }
import ./level_lemmas { count_for, waiting_at }

// How many levels a piece falls.
pub spec fn depth(piece: Piece, pieces: [Piece], card: RateCard) -> Int {
  opaque

  claim result == Int(earned_level(piece, pieces, card))

  Int(earned_level(piece, pieces, card))
}

pub spec fn meets_minimum(group: Destination, pieces: [Piece], card: RateCard) -> Bool {
  group != :no_region and group_size(group, pieces, card) >= card.minimum(group.level())
}

// This holds of any piece, whether or not it's in the list.
pub proof fn falls_unless_met(piece: Piece, level: Level, pieces: [Piece], card: RateCard) {
  require level != :mixed and depth(piece, pieces, card) >= Int(level)
  claim (depth(piece, pieces, card) == Int(level))
    == meets_minimum(card.destination(level, piece.zip), pieces, card)

  level_lemmas.group_is_of_those_waiting(card.destination(level, piece.zip), pieces, card)
  prove (earned_level(piece, pieces, card) == level)
      == qualifies(piece, waiting_at(level, pieces, card), card, level) by {
    cases level
  }
}

// Some pieces that are added to a list, with the card left alone.
pub spec data Addition { before: [Piece], added: [Piece], card: RateCard }
  where before.size + added.size <= Size.max_items()

pub spec fn Addition.after(self) -> [Piece] { @before + @added }

pub spec fn Addition.falls_to(self, level: Level) -> Bool {
  every new in @added { depth(new, @after(), @card) >= Int(level) }
}

pub spec fn Addition.reaches(self, target: Destination) -> Bool {
  every new in @added { reaches(new, target, @after(), @card) }
}

// The new pieces don't change what happens to this one at the first few levels.
spec fn Addition.spares(self, piece: Piece, levels: Int) -> Bool {
  min(depth(piece, @after(), @card), levels) == min(depth(piece, @before, @card), levels)
}

spec fn Addition.spares_way_to(self, group: Destination) -> Bool {
  every piece: Piece {
    if @card.destination(group.level(), piece.zip) == group { @spares(piece, Int(group.level())) }
  }
}

proof fn Addition.adds_what_reaches(self, group: Destination) {
  require @spares_way_to(group)
  claim group_size(group, @after(), @card)
    == group_size(group, @before, @card) + @added.count(new => reaches(new, group, @after(), @card))

  count_same(
    @before,
    piece => reaches(piece, group, @after(), @card),
    piece => reaches(piece, group, @before, @card),
  )
}

// A group that trays no new piece keeps its verdict.
proof fn Addition.keeps_verdict(self, piece: Piece, level: Level) {
  require level != :mixed and @spares_way_to(@card.destination(level, piece.zip))
  require every new in @added {
    @card.destination(level, new.zip) != @card.destination(level, piece.zip)
      or depth(new, @after(), @card) != Int(level)
  }

  claim @spares(piece, Int(level) + 1)

  group = @card.destination(level, piece.zip)
  if depth(piece, @before, @card) >= Int(level) {
    @adds_what_reaches(group)
    falls_unless_met(piece, level, @before, @card)
    falls_unless_met(piece, level, @after(), @card)
    if @added.first_where(new => reaches(new, group, @after(), @card)) is some(new) {
      falls_unless_met(new, level, @after(), @card)
    }
  }
}

// The levels that all the new pieces fall through tray just what they did before.
proof fn Addition.spares_earlier_levels(self, level: Level) {
  decreases Int(level)
  require @falls_to(level)
  claim every piece: Piece { @spares(piece, Int(level)) }

  if level.previous() is some(above) {
    @spares_earlier_levels(above)
    prove every piece: Piece { @spares(piece, Int(level)) } by { @keeps_verdict(piece, above) }
  }
}

pub proof fn Addition.grows(self, group: Destination) {
  require @falls_to(group.level())
  claim group_size(group, @after(), @card)
    == group_size(group, @before, @card) + count_for(group, @added, @card, group.level())

  @spares_earlier_levels(group.level())
  @adds_what_reaches(group)
  count_same(
    @added,
    new => reaches(new, group, @after(), @card),
    new => @card.destination(group.level(), new.zip) == group,
  )
}

// The group at this level that a more local one is part of.
pub spec fn enclosing(group: Destination, level: Level, card: RateCard) -> Destination {
  match (group, level) {
    (:zip(zip), _) => card.destination(level, zip)
    (:prefix(_), :region) => card.broader(group)
    (_, :mixed) => :anywhere
    else => group
  }
}

pub spec fn encloses(group: Destination, target: Destination, card: RateCard) -> Bool {
  Int(group.level()) >= Int(target.level()) and group == enclosing(target, group.level(), card)
}

// New pieces that reach one group change nothing outside the groups that enclose it.
proof fn Addition.spares_outsider(self, piece: Piece, level: Level, target: Destination) {
  decreases Int(level)
  require @reaches(target) and not encloses(@card.destination(level, piece.zip), target, @card)
  claim @spares(piece, Int(level) + 1)

  group = @card.destination(level, piece.zip)
  prove every other: Piece {
    if @card.destination(level, other.zip) == group { @spares(other, Int(level)) }
  } by {
    if level.previous() is some(above) { @spares_outsider(other, above, target) }
  }

  @keeps_verdict(piece, level)
}

pub spec fn trayed(group: Destination, pieces: [Piece], card: RateCard) -> Int {
  if meets_minimum(group, pieces, card) { group_size(group, pieces, card) } else { 0 }
}

pub spec fn fallen(group: Destination, pieces: [Piece], card: RateCard) -> Int {
  group_size(group, pieces, card) - trayed(group, pieces, card)
}

spec fn ends_in(piece: Piece, group: Destination, pieces: [Piece], card: RateCard) -> Bool {
  card.destination(group.level(), piece.zip) == group
    and depth(piece, pieces, card) == Int(group.level())
}

spec fn falls_from(piece: Piece, group: Destination, pieces: [Piece], card: RateCard) -> Bool {
  card.destination(group.level(), piece.zip) == group
    and depth(piece, pieces, card) > Int(group.level())
}

proof fn counts_by_verdict(group: Destination, pieces: [Piece], card: RateCard) {
  claim pieces.count(piece => ends_in(piece, group, pieces, card)) == trayed(group, pieces, card)
  claim pieces.count(piece => falls_from(piece, group, pieces, card)) == fallen(group, pieces, card)

  prove every piece in pieces {
    if reaches(piece, group, pieces, card) {
      (depth(piece, pieces, card) == Int(group.level())) == meets_minimum(group, pieces, card)
    }
  } by {
    level_lemmas.stops_where_accepted(piece, group, pieces, card)
  }
}

// The piece joins this group's leftovers, from some other group.
spec fn joins(piece: Piece, group: Destination, pieces: [Piece], card: RateCard) -> Bool {
  reaches(piece, card.broader(group), pieces, card)
    and card.destination(group.level(), piece.zip) != group
}

proof fn size_splits(group: Destination, pieces: [Piece], card: RateCard) {
  require group != :anywhere
  claim group_size(card.broader(group), pieces, card)
    == fallen(group, pieces, card) + pieces.count(piece => joins(piece, group, pieces, card))

  counts_by_verdict(group, pieces, card)
}

// Of all that falls to an enclosing group, only what comes from the one before it changes.
pub proof fn Addition.passes_change_on(self, group: Destination, target: Destination) {
  require @reaches(target) and encloses(group, target, @card) and group != :anywhere
  claim group_size(@card.broader(group), @after(), @card) - fallen(group, @after(), @card)
    == group_size(@card.broader(group), @before, @card) - fallen(group, @before, @card)

  size_splits(group, @before, @card)
  size_splits(group, @after(), @card)
  prove every new in @added { not joins(new, group, @after(), @card) }

  prove every piece in @before {
    joins(piece, group, @after(), @card) == joins(piece, group, @before, @card)
  } by {
    if @card.destination(group.level(), piece.zip) != group {
      @spares_outsider(piece, group.level(), target)
    }
  }
}

// What's paid in the trays of a group and of those that enclose it, at the first few levels.
pub spec fn paid_along(target: Destination, levels: Int, pieces: [Piece], card: RateCard) -> Int {
  decreases levels

  if levels <= Int(target.level()) or levels > 4 { return 0 }
  level = Level.all[levels - 1]
  paid_along(target, levels - 1, pieces, card)
    + card.rate(level).units * trayed(enclosing(target, level, card), pieces, card)
}

// What a piece pays, unless that's counted by `paid_along`.
spec fn paid_elsewhere(
  piece: Piece,
  target: Destination,
  levels: Int,
  pieces: [Piece],
  card: RateCard,
) -> Int {
  level = earned_level(piece, pieces, card)
  is_counted = Int(level) < levels and encloses(card.destination(level, piece.zip), target, card)
  if is_counted { 0 } else { card.rate(level).units }
}

proof fn sum_of_alike(
  pieces: [Piece],
  is_counted: fn(Piece) -> Bool,
  rate: Int,
  more: fn(Piece) -> Int,
  less: fn(Piece) -> Int,
) {
  require every piece in pieces {
    more(piece) == less(piece) + if is_counted(piece) { rate } else { 0 }
  }

  claim pieces.sum(more) == pieces.sum(less) + rate * pieces.count(is_counted)
}

proof fn postage_splits(target: Destination, levels: Int, pieces: [Piece], card: RateCard) {
  decreases levels
  require levels <= 4 and pieces.size <= Size.max_items()
  claim postage_for(pieces, card)
    == paid_along(target, levels, pieces, card)
      + pieces.sum(piece => paid_elsewhere(piece, target, levels, pieces, card))

  if levels > Int(target.level()) {
    level = Level.all[levels - 1]
    group = enclosing(target, level, card)
    postage_splits(target, levels - 1, pieces, card)
    counts_by_verdict(group, pieces, card)
    sum_of_alike(
      pieces,
      piece => ends_in(piece, group, pieces, card),
      card.rate(level).units,
      piece => paid_elsewhere(piece, target, levels - 1, pieces, card),
      piece => paid_elsewhere(piece, target, levels, pieces, card),
    )
  }
}

// The postage changes only in the group that the new pieces reach, and in those that enclose it.
pub proof fn Addition.changes_postage_along(self, target: Destination) {
  require @reaches(target)
  claim postage_for(@after(), @card) - paid_along(target, 4, @after(), @card)
    == postage_for(@before, @card) - paid_along(target, 4, @before, @card)

  // Both totals split in the same way, and what's paid elsewhere is the same in both.
  postage_splits(target, 4, @before, @card)
  postage_splits(target, 4, @after(), @card)
  prove every new in @added { paid_elsewhere(new, target, 4, @after(), @card) == 0 }

  prove every piece in @before {
    paid_elsewhere(piece, target, 4, @after(), @card)
      == paid_elsewhere(piece, target, 4, @before, @card)
  } by {
    (was, now) = (earned_level(piece, @before, @card), earned_level(piece, @after(), @card))
    if not encloses(@card.destination(was, piece.zip), target, @card) {
      @spares_outsider(piece, was, target)
    }

    if not encloses(@card.destination(now, piece.zip), target, @card) {
      @spares_outsider(piece, now, target)
    }
  }

  sum_same(
    @before,
    piece => paid_elsewhere(piece, target, 4, @after(), @card),
    piece => paid_elsewhere(piece, target, 4, @before, @card),
  )
}
