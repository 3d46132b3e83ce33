// The lemmas which show when a group can be topped up, and what that does to the postage.
part of near_misses

spec fn is_short(group: Group, mailing: Mailing) -> Bool {
  mailing.bears_out(group) and group.destination != :no_region and 0 < group.size < group.minimum
}

// How many more pieces a group could take, and still miss its minimum.
spec fn room(destination: Destination, mailing: Mailing) -> Int {
  size = group_size(destination, mailing.list.pieces, mailing.card)
  max(mailing.card.minimum(destination.level()) - size - 1, 0)
}

spec fn adding(added: [Piece], mailing: Mailing) -> Addition {
  require added.size <= 1_000_000

  Addition { before: mailing.list.pieces, added, card: mailing.card }
}

// At this level, each group that gets a new piece still misses its minimum.
spec fn fit(added: [Piece], level: Level, mailing: Mailing) -> Bool {
  every group: Destination {
    if group.level() == level {
      count_for(group, added, mailing.card, level) <= room(group, mailing)
    }
  }
}

proof fn fall_if_they_fit(added: [Piece], level: Level, next: Level, mailing: Mailing) {
  require added.size <= 1_000_000 and adding(added, mailing).falls_to(level)
  require level is :zip | :prefix and Int(next) == Int(level) + 1
  claim adding(added, mailing).falls_to(next) == fit(added, level, mailing)

  (addition, card) = (adding(added, mailing), mailing.card)
  prove every new in added {
    group = card.destination(level, new.zip)
    (depth(new, addition.after(), card) > Int(level))
      == (count_for(group, added, card, level) <= room(group, mailing))
  } by {
    addition.grows(card.destination(level, new.zip))
    addition_lemmas.falls_unless_met(new, level, addition.after(), card)
  }
}

proof fn fewer_fit(added: [Piece], count: Int, level: Level, mailing: Mailing) {
  require 0 <= count <= added.size
  claim if fit(added, level, mailing) { fit(added[..count], level, mailing) }
}

proof fn fit_together(first: [Piece], second: [Piece], from: Int, level: Level, mailing: Mailing) {
  require level == :zip or level == :prefix and from % 100 == 0
  require fit(first, level, mailing) and fit(second, level, mailing)
  require (every piece in first { piece.zip < from })
    and every piece in second { piece.zip >= from }
  claim fit(first + second, level, mailing)
}

spec fn copies(zip: Zip, count: Int) -> [Piece] {
  opaque

  claim result.size == max(count, 0) and every piece in result { piece.zip == zip }

  range_list(0, count).map(_ => Piece { number: 0, zip })
}

// As many new pieces as fit in a prefix's first few codes.
spec fn most_for_codes(prefix: Prefix, codes: Int, mailing: Mailing) -> [Piece] {
  decreases codes
  claim every piece in result { prefix * 100 <= piece.zip < prefix * 100 + min(codes, 100) }

  if codes <= 0 or codes > 100 { return [] }
  zip: Zip = prefix * 100 + codes - 1
  most_for_codes(prefix, codes - 1, mailing) + copies(zip, room(:zip(zip), mailing))
}

// As many as fit in a prefix, and in its codes.
spec fn most_for_prefix(prefix: Prefix, mailing: Mailing) -> [Piece] {
  most = most_for_codes(prefix, 100, mailing)
  most[..min(most.size, room(:prefix(prefix), mailing))]
}

// As many as fit in those of the first few prefixes that are in a region.
spec fn most_for_region(name: Str, prefixes: Int, mailing: Mailing) -> [Piece] {
  decreases prefixes
  claim every piece in result {
    piece.zip < prefixes * 100 and mailing.card.regions.get(piece.zip / 100) == name
  }

  if prefixes <= 0 or prefixes > 1000 { return [] }
  prefix: Prefix = prefixes - 1
  earlier = most_for_region(name, prefixes - 1, mailing)
  if mailing.card.regions.get(prefix) == name {
    earlier + most_for_prefix(prefix, mailing)
  } else {
    earlier
  }
}

proof fn most_fit_codes(prefix: Prefix, codes: Int, mailing: Mailing) {
  decreases codes
  require 0 <= codes <= 100
  claim fit(most_for_codes(prefix, codes, mailing), :zip, mailing)

  if codes > 0 {
    zip: Zip = prefix * 100 + codes - 1
    last = copies(zip, room(:zip(zip), mailing))
    most_fit_codes(prefix, codes - 1, mailing)
    fit_together(most_for_codes(prefix, codes - 1, mailing), last, zip, :zip, mailing)
  }
}

proof fn most_fit_region(name: Str, prefixes: Int, level: Level, mailing: Mailing) {
  decreases prefixes
  require 0 <= prefixes <= 1000 and level is :zip | :prefix
  claim fit(most_for_region(name, prefixes, mailing), level, mailing)

  if prefixes > 0 {
    prefix: Prefix = prefixes - 1
    last = most_for_prefix(prefix, mailing)
    most_fit_region(name, prefixes - 1, level, mailing)
    most_fit_codes(prefix, 100, mailing)
    fewer_fit(most_for_codes(prefix, 100, mailing), last.size, :zip, mailing)
    prove every piece in last { piece.zip / 100 == prefix }
    prove fit(last, level, mailing)
    fit_together(most_for_region(name, prefixes - 1, mailing), last, prefix * 100, level, mailing)
  }
}

proof fn count_splits(
  pieces: [Piece],
  whole: fn(Piece) -> Bool,
  first: fn(Piece) -> Bool,
  second: fn(Piece) -> Bool,
) {
  require every piece in pieces { not whole(piece) or first(piece) or second(piece) }
  claim pieces.count(whole) <= pieces.count(first) + pieces.count(second)
}

spec fn is_in_codes(piece: Piece, prefix: Prefix, codes: Int) -> Bool {
  prefix * 100 <= piece.zip < prefix * 100 + codes
}

proof fn no_more_fit_codes(added: [Piece], prefix: Prefix, codes: Int, mailing: Mailing) {
  decreases codes
  require 0 <= codes <= 100 and fit(added, :zip, mailing)
  claim added.count(new => is_in_codes(new, prefix, codes))
    <= most_for_codes(prefix, codes, mailing).size

  if codes > 0 { no_more_fit_codes(added, prefix, codes - 1, mailing) }
}

spec fn is_in_region(piece: Piece, name: Str, prefixes: Int, card: RateCard) -> Bool {
  piece.zip / 100 < prefixes and card.regions.get(piece.zip / 100) == name
}

proof fn no_more_fit_region(added: [Piece], name: Str, prefixes: Int, mailing: Mailing) {
  decreases prefixes
  require 0 <= prefixes <= 1000 and fit(added, :zip, mailing) and fit(added, :prefix, mailing)
  claim added.count(new => is_in_region(new, name, prefixes, mailing.card))
    <= most_for_region(name, prefixes, mailing).size

  card = mailing.card
  if prefixes > 0 {
    prefix: Prefix = prefixes - 1
    no_more_fit_region(added, name, prefixes - 1, mailing)
    if card.regions.get(prefix) == name {
      no_more_fit_codes(added, prefix, 100, mailing)
      prove count_for(:prefix(prefix), added, card, :prefix) <= room(:prefix(prefix), mailing)
      count_same(
        added,
        new => is_in_codes(new, prefix, 100),
        new => card.destination(:prefix, new.zip) == :prefix(prefix),
      )
      count_splits(
        added,
        new => is_in_region(new, name, prefixes, card),
        new => is_in_region(new, name, prefixes - 1, card),
        new => is_in_codes(new, prefix, 100),
      )
    }
  }
}

// As many new pieces as could fall to a group, or for a code, as many as it's missing.
spec fn most_for(group: Group, mailing: Mailing) -> [Piece] {
  match group.destination {
    :zip(zip) => copies(zip, group.minimum - group.size)
    :prefix(prefix) => most_for_codes(prefix, 100, mailing)
    :region(name) => most_for_region(name, 1000, mailing)
    else => []
  }
}

proof fn top_up_is_at_most(added: [Piece], group: Group, mailing: Mailing) {
  require is_short(group, mailing) and tops_up(added, group, mailing)
  claim added.size <= most_for(group, mailing).size

  if group.destination is :prefix(prefix) {
    fall_if_they_fit(added, :zip, :prefix, mailing)
    no_more_fit_codes(added, prefix, 100, mailing)
    prove every new in added { is_in_codes(new, prefix, 100) }
  } else if group.destination is :region(name) {
    fall_if_they_fit(added, :zip, :prefix, mailing)
    fall_if_they_fit(added, :prefix, :region, mailing)
    no_more_fit_region(added, name, 1000, mailing)
    prove every new in added { is_in_region(new, name, 1000, mailing.card) }
  }
}

proof fn most_top_up(group: Group, mailing: Mailing) {
  require is_short(group, mailing) and group.minimum - group.size <= most_for(group, mailing).size
  claim any added: List<Piece> { tops_up(added, group, mailing) }

  most = most_for(group, mailing)
  added = most[..group.minimum - group.size]
  if group.destination is :prefix(prefix) {
    most_fit_codes(prefix, 100, mailing)
    fewer_fit(most, added.size, :zip, mailing)
    fall_if_they_fit(added, :zip, :prefix, mailing)
  } else if group.destination is :region(name) {
    most_fit_region(name, 1000, :zip, mailing)
    most_fit_region(name, 1000, :prefix, mailing)
    fewer_fit(most, added.size, :zip, mailing)
    fewer_fit(most, added.size, :prefix, mailing)
    fall_if_they_fit(added, :zip, :prefix, mailing)
    fall_if_they_fit(added, :prefix, :region, mailing)
  }

  // These are the pieces that the claim asks for.
  prove tops_up(added, group, mailing)
}

proof fn room_decides(group: Group, mailing: Mailing) {
  require is_short(group, mailing)
  claim (group.minimum - group.size <= most_for(group, mailing).size)
    == any added: List<Piece> { tops_up(added, group, mailing) }

  if group.minimum - group.size <= most_for(group, mailing).size {
    most_top_up(group, mailing)
  } else {
    prove every added: List<Piece> { not tops_up(added, group, mailing) } by {
      if tops_up(added, group, mailing) { top_up_is_at_most(added, group, mailing) }
    }
  }
}

spec fn leads_on_from(group: Group, chain: [Group], mailing: Mailing) -> Bool {
  every at, link in chain {
    Int(link.level()) == Int(group.level()) + at
      and mailing.bears_out(link)
      and every piece in mailing.list.pieces {
        if mailing.card.destination(group.level(), piece.zip) == group.destination {
          mailing.card.destination(link.level(), piece.zip) == link.destination
        }
      }
  }
}

// A group, and all those that enclose it, each with its true figures.
spec fn is_chain(chain: [Group], mailing: Mailing) -> Bool {
  chain.first() is some(first)
    and Int(first.level()) + chain.size == 4
    and every at, link in chain {
      Int(link.level()) == Int(first.level()) + at
        and mailing.bears_out(link)
        and link.destination == enclosing(first.destination, link.level(), mailing.card)
    }
}

// So many new pieces, which all fall as far as the chain's first group.
spec fn arrive(new: [Piece], count: Int, chain: [Group], mailing: Mailing) -> Bool {
  chain.first() is some(first)
    and new.size == count <= 1_000_000
    and adding(new, mailing).reaches(first.destination)
}

// With any such pieces, this is what's paid in the trays of the chain's groups.
spec fn is_chain_postage(postage: Usd, count: Int, chain: [Group], mailing: Mailing) -> Bool {
  every new: List<Piece> {
    if arrive(new, count, chain, mailing) and chain.first() is some(first) {
      postage.units == paid_along(first.destination, 4, mailing.list.pieces + new, mailing.card)
    }
  }
}

// With any such pieces, the group at `at` grows by `gain`, and those before it pay `paid`.
spec fn stands_at(
  at: Int,
  gain: Int,
  paid: Int,
  count: Int,
  chain: [Group],
  mailing: Mailing,
) -> Bool {
  every new: List<Piece> {
    if arrive(new, count, chain, mailing) and chain.first() is some(first) {
      after = mailing.list.pieces + new
      paid == paid_along(first.destination, Int(first.level()) + at, after, mailing.card)
        and if chain.get(at) is some(link) {
          link.size + gain == group_size(link.destination, after, mailing.card)
        }
    }
  }
}

proof fn chain_begins(count: Int, chain: [Group], mailing: Mailing) {
  require is_chain(chain, mailing)
  claim stands_at(0, count, 0, count, chain, mailing)

  prove every new: List<Piece> {
    if arrive(new, count, chain, mailing) {
      chain[0].size + count
        == group_size(chain[0].destination, mailing.list.pieces + new, mailing.card)
    }
  } by {
    adding(new, mailing).grows(chain[0].destination)
  }
}

proof fn chain_goes_on(
  at: Int,
  gain: Int,
  paid: Int,
  count: Int,
  chain: [Group],
  mailing: Mailing,
) {
  require is_chain(chain, mailing) and 0 <= at < chain.size
  require stands_at(at, gain, paid, count, chain, mailing)

  spec link = chain[at]
  spec size = link.size + gain
  spec fell_before = if link.is_accepted { 0 } else { link.size }
  claim if link.destination != :no_region and size >= link.minimum {
    stands_at(
      at + 1,
      -fell_before,
      paid + mailing.card.rate(link.level()).units * size,
      count,
      chain,
      mailing,
    )
  } else {
    stands_at(at + 1, size - fell_before, paid, count, chain, mailing)
  }

  target = chain[0].destination
  prove Level.all[Int(chain[0].level()) + at] == link.level()
  prove link.destination == enclosing(target, link.level(), mailing.card)
  if chain.get(at + 1) is some(next) {
    prove next.destination == mailing.card.broader(link.destination)
    prove every new: List<Piece> {
      after = mailing.list.pieces + new
      if arrive(new, count, chain, mailing) {
        group_size(next.destination, after, mailing.card)
            - fallen(link.destination, after, mailing.card)
          == next.size - fell_before
      }
    } by {
      if arrive(new, count, chain, mailing) {
        adding(new, mailing).passes_change_on(link.destination, target)
      }
    }
  }
}

proof fn difference_is_exact(now: Usd, topped_up: Usd, chain: [Group], mailing: Mailing) {
  require is_chain(chain, mailing) and is_short(chain[0], mailing)
  require is_chain_postage(now, 0, chain, mailing)
  require is_chain_postage(topped_up, chain[0].minimum - chain[0].size, chain, mailing)
  claim every added: List<Piece> {
    if tops_up(added, chain[0], mailing) {
      postage_for(mailing.list.pieces + added, mailing.card)
        == mailing.plan.postage.units + topped_up.units - now.units
    }
  } by {
    nothing: List<Piece> = []
    prove arrive(nothing, 0, chain, mailing)
    adding(added, mailing).changes_postage_along(chain[0].destination)
  }
}

// This is what `near_misses` claims of each miss's figures.
spec fn is_weighed(miss: NearMiss, mailing: Mailing) -> Bool {
  mailing.bears_out(miss.group)
    and miss.group.size > 0
    and says_what_was_paid(miss, mailing)
    and (miss.change_if_topped_up is not none) == has_top_up(miss.group, mailing)
    and if miss.change_if_topped_up is some(change) {
      prices_every_top_up(change, miss.group, mailing)
    }
}

proof fn top_up_ignores_whole_codes(added: [Piece], group: Group, one: Mailing, other: Mailing) {
  require differ_only_in_whole_codes(one, other)
  claim tops_up(added, group, one) == tops_up(added, group, other)
  claim postage_for(one.list.pieces + added, one.card)
    == postage_for(other.list.pieces + added, other.card)

  level_lemmas.whole_codes_are_ignored(one.list.pieces + added, one.card, other.card)
}

proof fn weigh_alike(miss: NearMiss, twin: NearMiss, one: Mailing, other: Mailing) {
  require differ_only_in_whole_codes(one, other)
  require is_weighed(miss, one) and is_weighed(twin, other)
  require miss.group.destination == twin.group.destination
  claim miss == twin

  level_lemmas.whole_codes_are_ignored(one.list.pieces, one.card, other.card)
  prove one.plan.postage == other.plan.postage
  prove miss.group == twin.group
  prove any piece in one.list.pieces {
    reaches(piece, miss.group.destination, one.list.pieces, one.card)
  }

  prove every added: List<Piece> {
    tops_up(added, miss.group, one) == tops_up(added, miss.group, other)
      and postage_for(one.list.pieces + added, one.card)
        == postage_for(other.list.pieces + added, other.card)
  } by {
    top_up_ignores_whole_codes(added, miss.group, one, other)
  }
}
