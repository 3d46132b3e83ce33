// How the page words amounts, groups and the reasons for what happens to them.
import ./mailing { Group }
import ./rate_card { Destination, Usd }

pub fn dollars(amount: Usd) -> Text {
  mills = amount.units.abs()
  sign = if amount < 0 { "−" } else { "" }
  "{sign}${(mills / 1000).with_commas()}.{(mills % 1000).zero_pad(3)}"
}

pub fn piece_count(count: Int) -> Text { count.with_noun("piece", "pieces") }

pub fn name_of(destination: Destination) -> Text {
  match destination {
    :zip(zip) => zip.zero_pad(5)
    :prefix(prefix) => "{prefix.zero_pad(3)}xx"
    :region(name) => name
    :no_region => "No region"
    :anywhere => "Mixed"
  }
}

// Says why a group is trayed, or why it falls.
pub fn verdict(group: Group) -> Text {
  has = "{name_of(group.destination)} has {piece_count(group.size)}"
  minimum = "the minimum of {group.minimum.with_commas()}"
  match group.destination {
    :no_region => "No region on the rate card has its prefix."
    :anywhere => "The mixed rate has no minimum."
    _ if group.is_accepted => "{has}, which meets {minimum}."
    else => "{has}, {group.shortfall().with_commas()} short of {minimum}."
  }
}

// A piece's whole journey, in few enough words for a table's cell.
pub fn reasons(journey: [Group]) -> Text {
  discounts = journey.filter(group => group.level() != :mixed)
  discounts.map(short_verdict).join(" ")
}

fn short_verdict(group: Group) -> Text {
  if group.destination == :no_region { return "It's in no region." }
  if group.is_accepted { return "{name_of(group.destination)} met its minimum." }
  "{name_of(group.destination)} was {group.shortfall().with_commas()} short."
}

expect dollars(1234.05) == "$1,234.050"
expect dollars(-0.007) == "−$0.007"
expect piece_count(1200) == "1,200 pieces"
expect name_of(:zip(2134)) == "02134" and name_of(:prefix(21)) == "021xx"

test "any amount reads back from how it's shown" (mills: i32) {
  plain = dollars(Usd.units(mills)).replace("$", "").replace(",", "").replace("−", "-")
  expect Usd.read(plain) == Usd.units(mills)
}
