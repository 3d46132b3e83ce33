// A list that has been presorted, and the questions that the page asks about it.
import ./mailing_list { MailingList }
import ./presort { Piece, Plan, presort }
import ./rate_card { Count, Destination, Level, RateCard, Usd }
import ./zip { Prefix, Zip, prefix_of }

// The pieces that reached a level and had this destination in common there.
pub data Group { destination: Destination, size: Int, minimum: Count, is_accepted: Bool }

pub fn Group.level(self) -> Level { @destination.level() }
pub fn Group.shortfall(self) -> Int { @minimum - @size }

pub type Mailing {
  pub readonly list: MailingList,
  pub readonly card: RateCard,
  pub readonly plan: Plan,
  // The number of each piece's tray, in the list's order.
  tray_numbers: List<Int>,
}

pub fn Mailing.new(list: MailingList, card: RateCard) -> Mailing {
  plan = presort(list.in_zip_order(), card)
  var tray_numbers = List.filled(list.pieces.size, 0)
  for index, tray in plan.trays {
    for piece in tray.pieces { tray_numbers[piece.number - 1] = index + 1 }
  }

  Mailing { list, card, plan, tray_numbers }
}

pub fn Mailing.tray_number(self, piece: Piece) -> Int { @tray_numbers[piece.number - 1] }

pub fn Mailing.level_of(self, piece: Piece) -> Level {
  @plan.trays[@tray_number(piece) - 1].destination.level()
}

pub fn Mailing.group(self, destination: Destination) -> Group {
  size = @plan.group_sizes.get(destination) else 0
  minimum = @card.minimum(destination.level())
  Group { destination, size, minimum, is_accepted: @card.accepts(destination, size) }
}

pub fn Mailing.groups(self, level: Level) -> List<Group> {
  destinations = @plan.group_sizes.keys().filter(destination => destination.level() == level)
  destinations.map(destination => @group(destination))
}

// The groups that a piece for this ZIP code is in, one after another. The last one is trayed.
pub fn Mailing.journey(self, zip: Zip) -> List<Group> {
  var groups = List<Group>()
  for level in Level.all {
    group = @group(@card.destination(level, zip))
    groups.push(group)
    if group.is_accepted { break }
  }

  groups
}

pub fn Mailing.prefixes_in_no_region(self) -> List<Prefix> {
  var strays = List<Prefix>()
  for prefix in Set.of(@list.pieces.map(piece => prefix_of(piece.zip))) {
    if not @card.regions.has(prefix) { strays.push(prefix) }
  }

  strays.sorted()
}

// What the presort saves, against sending every piece at the mixed rate.
pub fn Mailing.saving(self) -> Usd { @card.rate(:mixed) * @list.pieces.size - @plan.postage }
