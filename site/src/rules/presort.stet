// The presort itself: four passes over the mail, each taking what the one before it left.
import ./filling_spec { are_filled_in_turn, are_parted_by_code }
import ./presort_spec {
  are_counted, are_earned, are_in_level_order, are_in_zip_order, contents, earned_level, left_over,
  meet_minimums, qualifies,
}
import ./proofs/filling_lemmas { are_filled_up_to, fillings_join, is_cut }
import ./proofs/level_lemmas { count_for, minimums_join }
import ./rate_card { Count, Destination, Level, RateCard, Usd }
import ./zip { Zip }

// `number` is the piece's place in the mailing list, counting from 1.
pub data Piece { number: Int, zip: Zip }

pub data Tray { destination: Destination, pieces: List<Piece> }

// What happened at one level. `groups` has every piece that reached it.
data Pass { groups: Map<Destination, List<Piece>>, trays: List<Tray>, leftovers: List<Piece> }

pub data Plan { group_sizes: Map<Destination, Int>, trays: List<Tray>, postage: Usd }

// Trays come level by level. Within a level, groups and pieces keep the order that they came in.
pub fn presort(pieces: [Piece], card: RateCard) -> Plan {
  // Every piece ends in exactly one tray, and no tray is empty or exceeds its capacity.
  claim is_permutation(contents(result.trays), pieces)
  claim every tray in result.trays {
    1 <= tray.pieces.size <= card.capacity(tray.destination.level())
  }

  // A piece goes with its own group, at the most local level where that meets the minimum.
  claim are_earned(result.trays, pieces, card)

  // Nobody who counts what's in the trays can find a discount that wasn't earned.
  claim meet_minimums(result.trays, card)
  claim every tray in result.trays { tray.destination != :no_region }

  // The postage is exactly the sum of each piece's rate.
  claim result.postage.units
    == pieces.sum(piece => card.rate(earned_level(piece, pieces, card)).units)

  // Every reason for a fall, and every near miss, rests on these sizes.
  claim are_counted(result.group_sizes, pieces, card)

  claim are_filled_in_turn(result.trays, pieces, card)
  claim if are_in_zip_order(pieces) { are_parted_by_code(result.trays, pieces, card) }
  claim are_in_level_order(result.trays)
  claim if are_in_zip_order(pieces) {
    every tray in result.trays { are_in_zip_order(tray.pieces) }
  }

  by_zip = sort_level(pieces, card, :zip)
  by_prefix = sort_level(by_zip.leftovers, card, :prefix)
  by_region = sort_level(by_prefix.leftovers, card, :region)
  mixed = sort_level(by_region.leftovers, card, :mixed)
  trays = by_zip.trays + by_prefix.trays + by_region.trays + mixed.trays

  proof level_lemmas.mixed_takes_all(by_region.leftovers, card)
  prove identical(
    contents(trays),
    contents(by_zip.trays)
      + contents(by_prefix.trays)
      + contents(by_region.trays)
      + contents(mixed.trays),
  )
  prove every piece: Piece { contents(trays).count_of(piece) == pieces.count_of(piece) }
  prove are_earned(by_zip.trays, pieces, card)
  prove are_earned(by_prefix.trays, pieces, card)
  prove are_earned(by_region.trays, pieces, card)
  prove are_earned(mixed.trays, pieces, card)
  proof minimums_join(by_zip.trays, by_prefix.trays, card)
  proof minimums_join(by_zip.trays + by_prefix.trays, by_region.trays, card)
  proof minimums_join(by_zip.trays + by_prefix.trays + by_region.trays, mixed.trays, card)
  proof fillings_join(by_zip.trays, by_prefix.trays, by_zip.leftovers, pieces, card)
  proof fillings_join(
    by_zip.trays + by_prefix.trays,
    by_region.trays,
    by_prefix.leftovers,
    pieces,
    card,
  )
  proof fillings_join(
    by_zip.trays + by_prefix.trays + by_region.trays,
    mixed.trays,
    by_region.leftovers,
    pieces,
    card,
  )
  proof level_lemmas.postage_adds_up(trays, pieces, card)
  prove every destination: Destination {
    presort_spec.group_size(destination, pieces, card) == count_for(
      destination,
      level_lemmas.waiting_at(destination.level(), pieces, card),
      card,
      destination.level(),
    )
  } by {
    level_lemmas.group_is_of_those_waiting(destination, pieces, card)
  }

  Plan {
    group_sizes: sizes_of([by_zip, by_prefix, by_region, mixed]),
    postage: postage_of(trays, card),
    trays,
  }
}

pub fn Tray.postage(self, card: RateCard) -> Usd { card.rate(@destination.level()) * @pieces.size }

pub fn postage_of(trays: [Tray], card: RateCard) -> Usd { trays.sum(tray => tray.postage(card)) }

fn sizes_of(passes: [Pass]) -> Map<Destination, Int> {
  claim every destination: Destination {
    if result.get(destination) is some(size) {
      any pass in passes { pass.groups.get(destination)?.size == size }
    } else {
      every pass in passes { not pass.groups.has(destination) }
    }
  }

  var sizes = Map<Destination, Int>()
  for pass in passes {
    for destination, group in pass.groups { sizes[destination] = group.size }
  }

  sizes
}

fn sort_level(waiting: [Piece], card: RateCard, level: Level) -> Pass {
  claim identical(result.leftovers, left_over(waiting, card, level))
  claim every destination: Destination {
    size = count_for(destination, waiting, card, level)
    if result.groups.get(destination) is some(group) {
      destination.level() == level and size > 0 and group.size == size
    } else {
      size == 0
    }
  }

  claim every piece: Piece {
    contents(result.trays).count_of(piece) + result.leftovers.count_of(piece)
      == waiting.count_of(piece)
  }

  claim are_filled_in_turn(result.trays, waiting, card)
  claim if are_in_zip_order(waiting) { are_parted_by_code(result.trays, waiting, card) }
  claim meet_minimums(result.trays, card)
  claim every tray in result.trays {
    tray.destination.level() == level
      and tray.destination != :no_region
      and 1 <= tray.pieces.size <= card.capacity(level)
  }

  claim every tray in result.trays {
    every piece in tray.pieces {
      waiting.has(piece)
        and qualifies(piece, waiting, card, level)
        and tray.destination == card.destination(level, piece.zip)
    }
  }

  claim if are_in_zip_order(waiting) {
    are_in_zip_order(result.leftovers)
      and every tray in result.trays { are_in_zip_order(tray.pieces) }
  }

  groups = waiting.group_by(piece => card.destination(level, piece.zip))
  prove every destination, group in groups {
    identical(group, waiting.filter(other => card.destination(level, other.zip) == destination))
  }

  var trays = List<Tray>()
  for destination, group in groups {
    // A group has no trays before its turn, so its own stand together.
    invariant every tray in trays { not _rest.has(tray.destination) }
    invariant are_filled_in_turn(trays, waiting, card)
    invariant if are_in_zip_order(waiting) { are_parted_by_code(trays, waiting, card) }
    invariant if are_in_zip_order(waiting) {
      every tray in trays { are_in_zip_order(tray.pieces) }
    }

    invariant every piece: Piece {
      is_trayed =
        qualifies(piece, waiting, card, level) and not _rest.has(card.destination(level, piece.zip))
      contents(trays).count_of(piece) == if is_trayed { waiting.count_of(piece) } else { 0 }
    }

    proof level_lemmas.filter_keeps_order(
      waiting,
      other => card.destination(level, other.zip) == destination,
    )
    if card.accepts(destination, group.size) {
      filled = fill_trays(destination, group, card)
      proof filling_lemmas.filter_has_fewer(
        waiting,
        other => card.destination(level, other.zip) == destination,
      )
      proof fillings_join(trays, filled, group, waiting, card)
      trays.append(filled)
    }
  }

  leftovers = waiting.filter(piece => {
    destination = card.destination(level, piece.zip)
    not card.accepts(destination, groups[destination].size)
  })

  Pass { groups, trays, leftovers }
}

// Each tray takes all that it can before the next is begun.
fn fill_trays(destination: Destination, group: [Piece], card: RateCard) -> List<Tray> {
  proved require every piece in group {
    card.destination(destination.level(), piece.zip) == destination
  }

  spec capacity = card.capacity(destination.level())
  claim identical(contents(result), group)
  claim are_filled_in_turn(result, group, card)
  claim if are_in_zip_order(group) { are_parted_by_code(result, group, card) }
  claim presort_spec.pieces_labeled(result, destination) == group.size
  claim every tray in result {
    every piece in tray.pieces { group.has(piece) }
  }

  claim every tray in result {
    tray.destination == destination and 1 <= tray.pieces.size <= capacity
  }

  claim if are_in_zip_order(group) {
    every tray in result { are_in_zip_order(tray.pieces) }
  }

  var trays = List<Tray>()
  var start: Size = 0
  while start < group.size {
    invariant are_filled_up_to(start, trays, group, card)

    end = end_of_tray(group, start, card.capacity(destination.level()), card.keeps_codes_whole)
    tray = Tray { destination, pieces: group[start..end] }
    proof filling_lemmas.one_more_tray(trays, tray, start, end, group, card)
    trays.push(tray)
    start = end
  }

  trays
}

// To keep codes whole, a tray stops short of the code that it would split. But a tray that has only
// that code is filled, since no other could hold more of it. So a 5-digit tray is always filled.
fn end_of_tray(group: [Piece], start: Size, capacity: Count, keeps_codes_whole: Bool) -> Size {
  claim if start < group.size { is_cut(start, result, group, capacity, keeps_codes_whole) }

  full = min(start + capacity, group.size)
  if not keeps_codes_whole or full == group.size { return full }
  last = group[start..full].find_last_where(piece => piece.zip != group[full].zip) else return full
  start + last + 1
}
