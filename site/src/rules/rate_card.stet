// The rate card: what each level costs and asks for, and which group a ZIP code joins there.
import ./zip { Prefix, Zip, prefix_of }

// Postage is quoted in tenths of a cent, so no sum of it is ever rounded.
pub type Usd = Decimal(3)
pub type Rate = Usd where 0 <= it <= 999.999
pub type Count = Int where 1 <= it <= 1_000_000

// The levels run from the most local to the broadest. `word` is the title in mid-sentence.
pub table Level | title: Str | word: Str  | gathers: Str {
  zip           | "5-digit"  | "5-digit"  | "Full ZIP codes"
  prefix        | "3-digit"  | "3-digit"  | "Shared prefixes"
  region        | "Regional" | "regional" | "Regions"
  mixed         | "Mixed"    | "mixed"    | "Everything left"
}

pub fn Level.previous(self) -> Level? { Level.all.get(Int(self) - 1) }

pub data Discount { rate: Rate, minimum: Count, capacity: Count }

pub data RateCard {
  zip: Discount,
  prefix: Discount,
  region: Discount,
  mixed_rate: Rate,
  mixed_capacity: Count,
  // This gives the name of a prefix's region, so no prefix can be in two.
  regions: Map<Prefix, Text>,
  // Whether a tray is closed part full sooner than split a ZIP code's pieces.
  keeps_codes_whole: Bool = false,
} where zip.rate <= prefix.rate <= region.rate <= mixed_rate

// What the pieces of one group have in common.
pub type Destination = zip(Zip) | prefix(Prefix) | region(Text) | no_region | anywhere

pub fn Destination.level(self) -> Level {
  match self {
    :zip(_) => :zip
    :prefix(_) => :prefix
    :region(_) | :no_region => :region
    :anywhere => :mixed
  }
}

pub fn RateCard.rate(self, level: Level) -> Rate {
  claim result == [@zip.rate, @prefix.rate, @region.rate, @mixed_rate][Int(level)]

  match level {
    :zip => @zip.rate
    :prefix => @prefix.rate
    :region => @region.rate
    :mixed => @mixed_rate
  }
}

pub fn RateCard.capacity(self, level: Level) -> Count {
  claim result == [@zip.capacity, @prefix.capacity, @region.capacity, @mixed_capacity][Int(level)]

  match level {
    :zip => @zip.capacity
    :prefix => @prefix.capacity
    :region => @region.capacity
    :mixed => @mixed_capacity
  }
}

// The mixed level is no discount, so it takes even a single piece.
pub fn RateCard.minimum(self, level: Level) -> Count {
  claim result == [@zip.minimum, @prefix.minimum, @region.minimum, 1][Int(level)]

  match level {
    :zip => @zip.minimum
    :prefix => @prefix.minimum
    :region => @region.minimum
    :mixed => 1
  }
}

pub fn RateCard.destination(self, level: Level, zip: Zip) -> Destination {
  claim result.level() == level
  claim match result {
    :zip(code) => level == :zip and code == zip
    :prefix(prefix) => level == :prefix and prefix == zip / 100
    :region(name) => level == :region and @regions.get(zip / 100) == name
    :no_region => level == :region and not @regions.has(zip / 100)
    :anywhere => level == :mixed
  }

  match level {
    :zip => :zip(zip)
    :prefix => :prefix(prefix_of(zip))
    :region => @region_of(prefix_of(zip))
    :mixed => :anywhere
  }
}

// The group that a group's leftovers join.
pub fn RateCard.broader(self, destination: Destination) -> Destination {
  claim Int(result.level()) == min(Int(destination.level()) + 1, Int(Level.mixed))
  claim every zip: Zip {
    if @destination(destination.level(), zip) == destination {
      @destination(result.level(), zip) == result
    }
  }

  match destination {
    :zip(zip) => :prefix(prefix_of(zip))
    :prefix(prefix) => @region_of(prefix)
    else => :anywhere
  }
}

fn RateCard.region_of(self, prefix: Prefix) -> Destination {
  if @regions.get(prefix) is some(name) { :region(name) } else { :no_region }
}

// Whether a group of this size is put in trays at its level. Pieces that are in no region have
// nothing in common, so they earn no discount however many there are.
pub fn RateCard.accepts(self, destination: Destination, size: Int) -> Bool {
  destination != :no_region and size >= @minimum(destination.level())
}

pub proof fn falling_is_never_cheaper(card: RateCard, from: Level, to: Level) {
  claim if Int(from) <= Int(to) { card.rate(from) <= card.rate(to) }
}
