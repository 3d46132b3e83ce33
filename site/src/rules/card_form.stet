// The rate card as the clerk types it, and how that's read into a RateCard.
import json { Json }
import unicode
import ./card_form_spec {
  are_rows_valid, are_terms_valid, folded_name, has_regions_of, has_terms_of, is_used,
}
import ./numbers { read_whole_number }
import ./rate_card { Count, Discount, Level, Rate, RateCard, Usd }
import ./zip { Prefix, read_prefix }

pub data Terms { rate: Text, minimum: Text = "", capacity: Text }
pub Terms is Json

pub data RegionRow { key id: Int, name: Text = "", prefixes: Text = "" }
pub RegionRow is Json

// `terms` has an entry for each level, in order. The mixed level's minimum isn't used.
pub data CardForm { terms: [Terms; 4], regions: List<RegionRow>, keeps_codes_whole: Bool = false }
pub CardForm is Json

pub type Field = rate(Level) | minimum(Level) | capacity(Level) | name(Int) | prefixes(Int)

// There's a card only if there are no mistakes.
pub data Reading { card: RateCard? = none, mistakes: Map<Field, Text> = Map() }

spec fn CardForm.text_in(self, field: Field) -> [u8]? {
  match field {
    :rate(level) => @terms[Int(level)].rate.bytes
    :minimum(level) => @terms[Int(level)].minimum.bytes
    :capacity(level) => @terms[Int(level)].capacity.bytes
    :name(id) => @regions[try @regions.find_where(row => row.id == id)].name.bytes
    :prefixes(id) => @regions[try @regions.find_where(row => row.id == id)].prefixes.bytes
  }
}

pub fn CardForm.enter(edit self, field: Field, text: Str) {
  // What's typed goes in its own field, unless that row has been removed, and changes no other.
  claim if (old self).text_in(field) is not none { @text_in(field) == text.bytes }
  claim every other: Field {
    other == field or @text_in(other) == (old self).text_in(other)
  }

  match field {
    :rate(level) => @terms[Int(level)].rate = text
    :minimum(level) => @terms[Int(level)].minimum = text
    :capacity(level) => @terms[Int(level)].capacity = text
    :name(id) => if @row_for(id) is some(at) { @regions[at].name = text }
    :prefixes(id) => if @row_for(id) is some(at) { @regions[at].prefixes = text }
  }
}

fn CardForm.row_for(self, id: Int) -> Size? { @regions.find_where(row => row.id == id) }

// Returns the new row's id.
pub fn CardForm.insert_region(edit self, at: Size, name: Str = "", prefixes: Str = "") -> Int {
  claim every row in old @regions { row.id != result }

  id = (@regions.map(row => row.id).max() else 0) + 1
  @regions.insert(min(at, @regions.size), RegionRow { id, name, prefixes })
  id
}

pub fn read_card(form: CardForm) -> Reading {
  // A form gives a card just when it's valid, and otherwise says what's wrong.
  claim (result.card is not none) == (are_terms_valid(form) and are_rows_valid(form.regions))
  claim (result.card is none) == (result.mistakes.size > 0)

  // The card has what the clerk typed, each figure in its own place, and nothing else.
  claim if result.card is some(card) {
    has_terms_of(card, form)
      and has_regions_of(card.regions, form.regions)
      and card.keeps_codes_whole == form.keeps_codes_whole
  }

  var reading = Reading {}
  card = reading.read_fields(form)
  if reading.mistakes.size == 0 { reading.card = card }
  reading
}

// Every field is read before any is relied on, so that all the mistakes show at once.
fn Reading.read_fields(edit self, form: CardForm) -> RateCard? {
  zip = @discount(form, :zip)
  prefix = @discount(form, :prefix)
  region = @discount(form, :region)
  mixed_rate = @rate(form, :mixed)
  mixed_capacity = @count(:capacity(:mixed), form.terms[Int(Level.mixed)].capacity)
  regions = @regions(form.regions)
  RateCard {
    zip: try zip,
    prefix: try prefix,
    region: try region,
    mixed_rate: try mixed_rate,
    mixed_capacity: try mixed_capacity,
    regions,
    keeps_codes_whole: form.keeps_codes_whole,
  }
}

fn Reading.discount(edit self, form: CardForm, level: Level) -> Discount? {
  rate = @rate(form, level)
  minimum = @count(:minimum(level), form.terms[Int(level)].minimum)
  capacity = @count(:capacity(level), form.terms[Int(level)].capacity)
  Discount { rate: try rate, minimum: try minimum, capacity: try capacity }
}

fn Reading.rate(edit self, form: CardForm, level: Level) -> Rate? {
  rate = read_rate(form.terms[Int(level)].rate) else {
    @mistakes[:rate(level)] = "Enter dollars under 1,000, to three places at most, such as 0.372."
    return none
  }

  if level.previous() is some(above)
      and read_rate(form.terms[Int(above)].rate) is some(least)
      and rate < least {
    @mistakes[:rate(level)] = "This can't be less than the {above.word} rate of ${least}."
    return none
  }

  rate
}

pub fn read_rate(text: Str) -> Rate? {
  number = text.trim().strip_prefix("$") else text.trim()
  Rate.of(try Usd.read(number))
}

fn Reading.count(edit self, field: Field, text: Str) -> Count? {
  count = read_count(text)
  if count is none {
    @mistakes[field] = "Enter a whole number from 1 to 1,000,000."
  }

  count
}

pub fn read_count(text: Str) -> Count? { Count.of(try read_whole_number(text.trim())) }

fn Reading.regions(edit self, rows: [RegionRow]) -> Map<Prefix, Text> {
  claim (@mistakes.size == 0) == (old @mistakes.size == 0 and are_rows_valid(rows))
  claim if @mistakes.size == 0 { has_regions_of(result, rows) }
  claim identical(@card, old @card)

  var regions = Map<Prefix, Text>(), names = Set<Text>()
  for at, row in rows {
    invariant (@mistakes.size == 0) == (old @mistakes.size == 0 and are_rows_valid(rows[..at]))
    invariant if @mistakes.size == 0 { has_regions_of(regions, rows[..at]) }
    invariant every taken: Text {
      names.has(taken) == any other in rows[..at] { is_used(other) and folded_name(other) == taken }
    }

    name = unicode.trim(row.name)
    if name.is_empty() and row.prefixes.is_blank() { continue }
    if name.is_empty() {
      @mistakes[:name(row.id)] = "Give the region a name."
    } else if names.has(name.lower_ascii()) {
      @mistakes[:name(row.id)] = "Another region has this name."
    }

    names.add(name.lower_ascii())
    if add_region(edit regions, name, row.prefixes) is some(mistake) {
      @mistakes[:prefixes(row.id)] = mistake
    }
  }

  regions
}

// Returns what's wrong with the prefixes, if anything is.
fn add_region(edit regions: Map<Prefix, Text>, name: Str, text: Str) -> Text? {
  claim (result is none)
    == (read_prefixes(text) is some(listed) and every prefix in listed {
      not (old regions).has(prefix) or (old regions).get(prefix) == name
    })

  claim if result is none and read_prefixes(text) is some(listed) {
    every prefix: Prefix {
      if listed.has(prefix) {
        regions.get(prefix) == name
      } else {
        regions.get(prefix) == (old regions).get(prefix)
      }
    }
  }

  prefixes = read_prefixes(text) else return "List three-digit prefixes, such as 430-433, 437."
  for prefix in prefixes {
    if regions.get(prefix) is some(other) and other != name {
      return "{prefix.zero_pad(3)} is already in {if other.is_empty() { "a region" } else { other }}."
    }

    regions[prefix] = name
  }

  none
}

// Reads text such as "430-433, 437", which has to name at least one prefix.
pub fn read_prefixes(text: Str) -> List<Prefix>? {
  var prefixes = List<Prefix>()
  plain = text.replace(",", " ").replace("–", "-").replace(" - ", "-")
  for word in plain.words() {
    (start, end) = word.cut('-')
    (first, last) = (try read_prefix(start), try read_prefix(end else start))
    if last < first { return none }
    for prefix in first..=last { prefixes.push(prefix) }
  }

  if prefixes.is_empty() { none } else { prefixes }
}

pub proof fn figures_read_back(rate: Rate, count: Count) {
  claim read_rate("{rate}") == rate
  claim read_count("{count}") == count
}
