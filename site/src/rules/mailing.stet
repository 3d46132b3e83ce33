// A list that has been presorted, and the questions that the page asks about it.
import ./filling_spec { are_filled_in_turn, are_parted_by_code, pieces_for }
import ./mailing_list { MailingList }
import ./presort { Piece, Plan, Tray, presort }
import ./presort_spec {
  are_counted, are_earned, are_in_level_order, are_in_zip_order, contents, earned_level, group_size,
  have_same_terms, meet_minimums, reaches,
}
import ./proofs/filling_lemmas
import ./proofs/level_lemmas
import ./rate_card { Count, Destination, Level, RateCard, Usd }
import ./zip { Prefix, Zip, prefix_of }

// The pieces that reached a level and had this destination in common there.
pub data Group { destination: Destination, size: Int, minimum: Count, is_accepted: Bool }

pub fn Group.level(self) -> Level { @destination.level() }
pub fn Group.shortfall(self) -> Int { @minimum - @size }

pub type Mailing {
  pub readonly list: MailingList,
  pub readonly card: RateCard,
  pub readonly plan: Plan,
  // The number of each piece's tray, in the list's order.
  tray_numbers: List<Int>,
}
  // Every piece of the list is in exactly one tray, and that's the tray that's noted for it.
  claim is_permutation(contents(@plan.trays), @list.pieces)
  claim @tray_numbers.size == @list.pieces.size and are_noted(@plan.trays, @tray_numbers)

  // No tray is empty, or exceeds its capacity.
  claim every tray in @plan.trays {
    1 <= tray.pieces.size <= @card.capacity(tray.destination.level())
  }

  // A group's next tray is begun only when the last one is full or, if codes are kept whole, can't
  // take all of the next code's pieces.
  claim are_filled_in_turn(@plan.trays, @list.pieces, @card)

  // A group's codes go up from tray to tray. If they're kept whole, one is split only if it must
  // be.
  claim are_parted_by_code(@plan.trays, @list.pieces, @card)

  // A discount applies just when its group meets the minimum.
  claim are_earned(@plan.trays, @list.pieces, @card)
  claim meet_minimums(@plan.trays, @card)
  claim are_counted(@plan.group_sizes, @list.pieces, @card)

  // The postage is exactly the sum of each piece's rate.
  claim @plan.postage.units
    == @list.pieces.sum(piece => @card.rate(earned_level(piece, @list.pieces, @card)).units)

  // The steps fill the trays in this order, from the most local level to the broadest.
  claim are_in_level_order(@plan.trays)

  // A label takes its range of codes from the two ends of its tray.
  claim every tray in @plan.trays { are_in_zip_order(tray.pieces) }

pub fn Mailing.new(list: MailingList, card: RateCard) -> Mailing {
  in_order = list.in_zip_order()
  plan = presort(in_order, card)
  proof level_lemmas.order_is_ignored(in_order, list.pieces, card)
  proof filling_lemmas.holds_of_more(plan.trays, in_order, list.pieces, card)
  proof level_lemmas.numbers_are_unique(plan.trays, list.pieces)
  Mailing { list, card, tray_numbers: tray_numbers_of(plan.trays, list.pieces.size), plan }
}

// Only a list's pieces play a part in its trays and postage, and not how the list was written.
pub proof fn same_pieces_sort_alike(first: MailingList, second: MailingList, card: RateCard) {
  require identical(first.pieces, second.pieces)
  claim if Mailing(first, card) returns one {
    if Mailing(second, card) returns other { one.plan == other.plan }
  }
}

// These are the same pieces and the same card, but perhaps for its keeping codes whole.
pub spec fn differ_only_in_whole_codes(one: Mailing, other: Mailing) -> Bool {
  identical(one.list.pieces, other.list.pieces) and have_same_terms(one.card, other.card)
}

// Keeping codes whole changes no piece's level or rate, nor the total postage.
pub proof fn whole_codes_change_no_price(one: Mailing, other: Mailing) {
  require differ_only_in_whole_codes(one, other)
  claim every piece in one.list.pieces {
    one.level_of(piece) == other.level_of(piece)
      and one.card.rate(one.level_of(piece)) == other.card.rate(other.level_of(piece))
  }

  claim one.plan.postage == other.plan.postage

  level_lemmas.whole_codes_are_ignored(one.list.pieces, one.card, other.card)
}

// With codes kept whole, a reprinted piece's code leads to just one tray, if a tray can hold it
// all.
pub proof fn a_code_has_one_tray(mailing: Mailing, piece: Piece, other: Piece) {
  require mailing.card.keeps_codes_whole and piece.zip == other.zip
  require mailing.list.pieces.has(piece) and mailing.list.pieces.has(other)
  claim mailing.tray_number(piece) == mailing.tray_number(other)
    or pieces_for(piece.zip, mailing.list.pieces) > mailing.card.capacity(mailing.level_of(piece))
}

fn tray_numbers_of(trays: [Tray], pieces: Size) -> List<Int> {
  proved require level_lemmas.share_no_number(trays)
  claim result.size == pieces and are_noted(trays, result)

  var numbers = List.filled(pieces, 0)
  for at, tray in trays {
    for piece in tray.pieces { numbers[piece.number - 1] = at + 1 }
  }

  numbers
}

spec fn are_noted(trays: [Tray], tray_numbers: [Int]) -> Bool {
  every at, tray in trays {
    every piece in tray.pieces { tray_numbers.get(piece.number - 1) == at + 1 }
  }
}

pub fn Mailing.tray_number(self, piece: Piece) -> Int {
  // This tray holds the piece, and no other does.
  claim if @list.pieces.has(piece) {
    1 <= result <= @plan.trays.size
      and every at, tray in @plan.trays { tray.pieces.has(piece) == (at + 1 == result) }
  }

  @tray_numbers[piece.number - 1]
}

pub fn Mailing.level_of(self, piece: Piece) -> Level {
  claim if @list.pieces.has(piece) { result == earned_level(piece, @list.pieces, @card) }

  @plan.trays[@tray_number(piece) - 1].destination.level()
}

// The group's size, minimum and verdict are those that the list and the card give.
pub spec fn Mailing.bears_out(self, group: Group) -> Bool {
  group.size == group_size(group.destination, @list.pieces, @card)
    and group.minimum == @card.minimum(group.destination.level())
    and group.is_accepted == (group.destination != :no_region and group.size >= group.minimum)
}

pub fn Mailing.group(self, destination: Destination) -> Group {
  claim result.destination == destination and @bears_out(result)

  // The group is accepted just when its pieces get this level's rate.
  claim every piece in @list.pieces {
    if reaches(piece, destination, @list.pieces, @card) {
      result.is_accepted == (earned_level(piece, @list.pieces, @card) == destination.level())
    }
  } by {
    level_lemmas.stops_where_accepted(piece, destination, @list.pieces, @card)
  }

  size = @plan.group_sizes.get(destination) else 0
  minimum = @card.minimum(destination.level())
  Group { destination, size, minimum, is_accepted: @card.accepts(destination, size) }
}

pub fn Mailing.groups(self, level: Level) -> List<Group> {
  // These are the level's groups that any piece reaches, once each.
  claim every group in result {
    group.level() == level and group.size > 0 and @bears_out(group)
  }

  claim result.all_distinct(group => group.destination)
  claim every destination: Destination {
    if destination.level() == level and group_size(destination, @list.pieces, @card) > 0 {
      any group in result { group.destination == destination }
    }
  }

  destinations = @plan.group_sizes.keys().filter(destination => destination.level() == level)
  destinations.map(destination => @group(destination))
}

// The groups that a piece for this ZIP code is in, one after another. The last one is trayed.
pub fn Mailing.journey(self, zip: Zip) -> List<Group> {
  claim every at, group in result {
    Int(group.level()) == at
      and group.destination == @card.destination(group.level(), zip)
      and @bears_out(group)
  }

  // A piece's journey ends at the level that it pays for, and each group before that was refused.
  claim every piece in @list.pieces {
    if piece.zip == zip {
      result.size == Int(earned_level(piece, @list.pieces, @card)) + 1
        and every at, group in result { group.is_accepted == (at == result.size - 1) }
    }
  }

  var groups = List<Group>()
  for level in Level.all {
    group = @group(@card.destination(level, zip))
    groups.push(group)
    if group.is_accepted { break }
  }

  groups
}

pub fn Mailing.prefixes_in_no_region(self) -> List<Prefix> {
  var strays = List<Prefix>()
  for prefix in Set.of(@list.pieces.map(piece => prefix_of(piece.zip))) {
    if not @card.regions.has(prefix) { strays.push(prefix) }
  }

  strays.sorted()
}

// What the presort saves, against sending every piece at the mixed rate.
pub fn Mailing.saving(self) -> Usd {
  // Presorting never costs the clerk more than leaving the mail unsorted would.
  claim result >= 0

  // It's the sum of each piece's discount.
  claim result.units == @list.pieces.sum(
    piece => @card.mixed_rate.units - @card.rate(earned_level(piece, @list.pieces, @card)).units
  )

  @card.rate(:mixed) * @list.pieces.size - @plan.postage
}
