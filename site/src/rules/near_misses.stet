// The groups that narrowly missed a discount, and what it would be worth to top them up.
import ./mailing { Group, Mailing, differ_only_in_whole_codes }
import ./presort { Piece }
import ./presort_spec { earned_level, group_size, postage_for, reaches }
import ./proofs/addition_lemmas { Addition, depth, enclosing, fallen, paid_along }
import ./proofs/level_lemmas { count_for }
import ./rate_card { Destination, Level, RateCard, Usd }
import ./zip { Prefix, Zip }

part proofs/near_misses

pub type Percent = Int where 1 <= it <= 100

pub data NearMiss {
  group: Group,
  paid_at: Level,
  // How much more the group's own pieces paid than they would have with the discount.
  extra_paid: Usd,
  // How the whole mailing's postage would change if the missing pieces were added and paid for.
  // It's none if, whatever their codes, some of them would earn a more local discount first.
  change_if_topped_up: Usd?,
}

// The group has mail, and misses its minimum by less than the margin plus one piece.
spec fn is_near(destination: Destination, mailing: Mailing, margin: Percent) -> Bool {
  size = group_size(destination, mailing.list.pieces, mailing.card)
  minimum = mailing.card.minimum(destination.level())
  destination != :no_region and 0 < size < minimum and (minimum - size - 1) * 100 < minimum * margin
}

spec fn says_what_was_paid(miss: NearMiss, mailing: Mailing) -> Bool {
  (pieces, card, group) = (mailing.list.pieces, mailing.card, miss.group)
  rise = card.rate(miss.paid_at).units - card.rate(group.level()).units
  miss.extra_paid.units == rise * group.size and every piece in pieces {
    if reaches(piece, group.destination, pieces, card) {
      miss.paid_at == earned_level(piece, pieces, card)
    }
  }
}

// These are as many pieces as the group is missing. With them all added, each falls that far.
spec fn tops_up(added: [Piece], group: Group, mailing: Mailing) -> Bool {
  added.size == group.shortfall() and every piece in added {
    reaches(piece, group.destination, mailing.list.pieces + added, mailing.card)
  }
}

spec fn has_top_up(group: Group, mailing: Mailing) -> Bool {
  opaque
  any added: List<Piece> { tops_up(added, group, mailing) }
}

spec fn prices_every_top_up(change: Usd, group: Group, mailing: Mailing) -> Bool {
  opaque
  every added: List<Piece> {
    if tops_up(added, group, mailing) {
      postage_for(mailing.list.pieces + added, mailing.card)
        == mailing.plan.postage.units + change.units
    }
  }
}

// The margin is a share of the minimum, and is rounded up so that one piece short always counts.
// The nearest misses come first.
pub fn near_misses(mailing: Mailing, margin: Percent) -> List<NearMiss> {
  // Every group that's near is listed with its true figures, and no other is.
  claim every miss in result {
    is_near(miss.group.destination, mailing, margin) and mailing.bears_out(miss.group)
  }

  claim every destination: Destination {
    if is_near(destination, mailing, margin) {
      any miss in result { miss.group.destination == destination }
    }
  }

  claim every miss in result { says_what_was_paid(miss, mailing) }

  // There's a figure just when some pieces would top the group up.
  claim every miss in result {
    (miss.change_if_topped_up is not none) == has_top_up(miss.group, mailing)
  }

  // Whichever such pieces the clerk adds, the postage changes by exactly that figure.
  claim every miss in result {
    if miss.change_if_topped_up is some(change) { prices_every_top_up(change, miss.group, mailing) }
  }

  var misses = List<NearMiss>()
  groups = Level.all.flat_map(level => mailing.groups(level))
  prove every group in groups { group.size > 0 and mailing.bears_out(group) }
  prove every destination: Destination {
    if is_near(destination, mailing, margin) {
      any group in groups { group.destination == destination }
    }
  }

  for at, group in groups {
    invariant every miss in misses {
      is_near(miss.group.destination, mailing, margin) and mailing.bears_out(miss.group)
    }

    invariant every done in groups[..at] {
      if is_near(done.destination, mailing, margin) {
        any miss in misses { miss.group == done }
      }
    }

    if group.is_accepted or group.destination == :no_region { continue }
    if group.shortfall() <= (group.minimum * margin).ceil_div(100) {
      misses.push(weigh(group, mailing))
    }
  }

  misses.sorted_by(miss => miss.group.shortfall())
}

// Keeping codes whole changes no near miss, nor any of its figures. The two can be given either way
// round, so neither has one that the other lacks.
pub proof fn whole_codes_change_no_miss(one: Mailing, other: Mailing, margin: Percent) {
  require differ_only_in_whole_codes(one, other)
  claim if near_misses(one, margin) returns misses {
    if near_misses(other, margin) returns others {
      every miss in misses { others.has(miss) }
    }
  }

  level_lemmas.whole_codes_are_ignored(one.list.pieces, one.card, other.card)
  prove every miss: NearMiss {
    every twin: NearMiss {
      if is_weighed(miss, one)
          and is_weighed(twin, other)
          and miss.group.destination == twin.group.destination {
        miss == twin
      }
    }
  } by {
    weigh_alike(miss, twin, one, other)
  }
}

fn weigh(group: Group, mailing: Mailing) -> NearMiss {
  proved require is_short(group, mailing)
  claim result.group == group and says_what_was_paid(result, mailing)
  claim (result.change_if_topped_up is not none) == has_top_up(group, mailing)
  claim if result.change_if_topped_up is some(change) {
    prices_every_top_up(change, group, mailing)
  }

  chain = chain_from(group, mailing)
  paid_at =
    (chain.first_where(it => it.is_accepted) else panic("the mixed level takes all")).level()
  prove every piece in mailing.list.pieces {
    every link in chain {
      if reaches(piece, link.destination, mailing.list.pieces, mailing.card) {
        link.is_accepted == (earned_level(piece, mailing.list.pieces, mailing.card) == link.level())
      }
    }
  } by {
    level_lemmas.stops_where_accepted(piece, link.destination, mailing.list.pieces, mailing.card)
  }

  prove every piece in mailing.list.pieces {
    at = Int(earned_level(piece, mailing.list.pieces, mailing.card)) - Int(group.level())
    if reaches(piece, group.destination, mailing.list.pieces, mailing.card) and at < chain.size {
      chain[at].is_accepted
    }
  }

  NearMiss {
    group,
    paid_at,
    extra_paid: (mailing.card.rate(paid_at) - mailing.card.rate(group.level())) * group.size,
    change_if_topped_up: if can_top_up(group, mailing) {
      change_along(chain, mailing)
    } else {
      none
    },
  }
}

// A new piece falls as far as a group only if each more local one on its way stays short.
fn can_top_up(group: Group, mailing: Mailing) -> Bool {
  proved require is_short(group, mailing)
  claim result == has_top_up(group, mailing)

  proof room_decides(group, mailing)
  match group.destination {
    :zip(_) => true
    :prefix(prefix) => group.shortfall() <= room_in_codes(prefix, mailing)
    :region(name) => group.shortfall() <= room_in_prefixes(name, mailing)
    :no_region | :anywhere => panic("it has no discount to miss")
  }
}

// How many more pieces a group could take, and still miss its minimum.
fn room_in(destination: Destination, mailing: Mailing) -> Int {
  claim result == room(destination, mailing)

  max(mailing.group(destination).shortfall() - 1, 0)
}

// How many new pieces could fall as far as this prefix. Each of its hundred codes counts, whether
// the list has it or not.
fn room_in_codes(prefix: Prefix, mailing: Mailing) -> Int {
  claim result == most_for_codes(prefix, 100, mailing).size

  var total = 0
  for at in 0..100 {
    // The lemmas build that many pieces, and show that no more could fit.
    invariant total == most_for_codes(prefix, at, mailing).size

    total += room_in(:zip(prefix * 100 + at), mailing)
  }

  total
}

// How many new pieces could fall as far as this region.
fn room_in_prefixes(name: Str, mailing: Mailing) -> Int {
  claim result == most_for_region(name, 1000, mailing).size

  var total = 0
  for prefix in 0..1000 {
    invariant total == most_for_region(name, prefix, mailing).size

    if mailing.card.regions.get(prefix) == name {
      total += min(room_in_codes(prefix, mailing), room_in(:prefix(prefix), mailing))
    }
  }

  total
}

// A group, and each broader one that it's part of. Adding pieces to it can affect no others.
fn chain_from(group: Group, mailing: Mailing) -> List<Group> {
  proved require mailing.bears_out(group)
  claim leads_on_from(group, result, mailing)
  claim result.first() == group and is_chain(result, mailing)

  var chain: List<Group> = [group], destination = group.destination
  while destination != :anywhere {
    invariant leads_on_from(group, chain, mailing) and chain.last()?.destination == destination
    invariant chain.first() == group and every link in chain {
      link.destination == enclosing(group.destination, link.level(), mailing.card)
    }

    destination = mailing.card.broader(destination)
    chain.push(mailing.group(destination))
  }

  chain
}

// What topping up a chain's first group would do to the postage.
fn change_along(chain: [Group], mailing: Mailing) -> Usd {
  proved require is_chain(chain, mailing) and is_short(chain[0], mailing)
  claim prices_every_top_up(result, chain[0], mailing)

  now = postage_along(chain, 0, mailing)
  topped_up = postage_along(chain, chain[0].shortfall(), mailing)
  proof difference_is_exact(now, topped_up, chain, mailing)
  topped_up - now
}

// What a chain's groups would pay with more pieces in the first. Once a group stops falling, a
// broader one that relied on its pieces may miss its own minimum, and that's counted too.
fn postage_along(chain: [Group], added: Int, mailing: Mailing) -> Usd {
  proved require is_chain(chain, mailing)
  claim is_chain_postage(result, added, chain, mailing)

  proof chain_begins(added, chain, mailing)
  var postage: Usd = 0
  var falling = added, fell_before = 0
  for at, group in chain {
    invariant stands_at(at, falling - fell_before, postage.units, added, chain, mailing)

    proof chain_goes_on(at, falling - fell_before, postage.units, added, chain, mailing)
    size = group.size - fell_before + falling
    is_accepted = mailing.card.accepts(group.destination, size)
    if is_accepted { postage += mailing.card.rate(group.level()) * size }
    falling = if is_accepted { 0 } else { size }
    fell_before = if group.is_accepted { 0 } else { group.size }
  }

  postage
}
