// The groups that narrowly missed a discount, and what it would be worth to top them up.
import ./mailing { Group, Mailing }
import ./rate_card { Level, Usd }

pub type Percent = Int where 1 <= it <= 100

pub data NearMiss {
  group: Group,
  paid_at: Level,
  // How much more the group's own pieces paid than they would have with the discount.
  extra_paid: Usd,
  // How the whole mailing's postage would change if the missing pieces were added and paid for.
  // They're taken to reach this group, and not to complete a more local one on the way.
  change_if_topped_up: Usd,
}

// The margin is a share of the minimum, and is rounded up so that one piece short always counts.
// The nearest misses come first.
pub fn near_misses(mailing: Mailing, margin: Percent) -> List<NearMiss> {
  var misses = List<NearMiss>()
  for group in Level.all.flat_map(level => mailing.groups(level)) {
    if group.is_accepted or group.destination == :no_region { continue }
    if group.shortfall() <= (group.minimum * margin).ceil_div(100) {
      misses.push(weigh(group, mailing))
    }
  }

  misses.sorted_by(miss => miss.group.shortfall())
}

fn weigh(group: Group, mailing: Mailing) -> NearMiss {
  chain = chain_from(group, mailing)
  paid_at =
    (chain.first_where(it => it.is_accepted) else panic("the mixed level takes all")).level()
  NearMiss {
    group,
    paid_at,
    extra_paid: (mailing.card.rate(paid_at) - mailing.card.rate(group.level())) * group.size,
    change_if_topped_up: postage_along(chain, group.shortfall(), mailing)
      - postage_along(chain, 0, mailing),
  }
}

// A group, and each broader one that it's part of. Adding pieces to it can affect no others.
fn chain_from(group: Group, mailing: Mailing) -> List<Group> {
  var chain: List<Group> = [group], destination = group.destination
  while destination != :anywhere {
    destination = mailing.card.broader(destination)
    chain.push(mailing.group(destination))
  }

  chain
}

// What a chain's groups would pay with more pieces in the first. Once a group stops falling, a
// broader one that relied on its pieces may miss its own minimum, and that's counted too.
fn postage_along(chain: [Group], added: Int, mailing: Mailing) -> Usd {
  var postage: Usd = 0
  var falling = added, fell_before = 0
  for group in chain {
    size = group.size - fell_before + falling
    is_accepted = mailing.card.accepts(group.destination, size)
    if is_accepted { postage += mailing.card.rate(group.level()) * size }
    falling = if is_accepted { 0 } else { size }
    fell_before = if group.is_accepted { 0 } else { group.size }
  }

  postage
}
