// The words that the rate card form's claims are written in. None of this runs on the page.
import unicode
import ./card_form { CardForm, RegionRow, read_count, read_prefixes, read_rate }
import ./rate_card { Level, RateCard }
import ./zip { Prefix }

// Each figure can be read, and no level is cheaper than the one above it.
pub spec fn are_terms_valid(form: CardForm) -> Bool {
  every level: Level { is_rate_valid(form, level) and are_counts_valid(form, level) }
}

spec fn is_rate_valid(form: CardForm, level: Level) -> Bool {
  rate = read_rate(form.terms[Int(level)].rate) else return false
  level == :zip or rate >= (read_rate(form.terms[Int(level) - 1].rate) else 0)
}

spec fn are_counts_valid(form: CardForm, level: Level) -> Bool {
  terms = form.terms[Int(level)]
  read_count(terms.capacity) is not none
    and (level == :mixed or read_count(terms.minimum) is not none)
}

pub spec fn has_terms_of(card: RateCard, form: CardForm) -> Bool {
  every level: Level {
    terms = form.terms[Int(level)]
    read_rate(terms.rate) == card.rate(level)
      and read_count(terms.capacity) == card.capacity(level)
      and (level == :mixed or read_count(terms.minimum) == card.minimum(level))
  }
}

pub spec fn is_used(row: RegionRow) -> Bool {
  not (unicode.trim(row.name).is_empty() and row.prefixes.is_blank())
}

pub spec fn folded_name(row: RegionRow) -> [u8] { unicode.trim(row.name).bytes.lower_ascii() }

spec fn lists(row: RegionRow, prefix: Prefix) -> Bool {
  is_used(row) and read_prefixes(row.prefixes) is some(prefixes) and prefixes.has(prefix)
}

// Each row that's used has a name and prefixes, and shares neither with another.
pub spec fn are_rows_valid(rows: [RegionRow]) -> Bool {
  every at, row in rows { not is_used(row) or may_follow(row, rows[..at]) }
}

spec fn may_follow(row: RegionRow, earlier: [RegionRow]) -> Bool {
  not unicode.trim(row.name).is_empty()
    and read_prefixes(row.prefixes) is not none
    and every other in earlier { not is_used(other) or are_apart(row, other) }
}

spec fn are_apart(a: RegionRow, b: RegionRow) -> Bool {
  folded_name(a) != folded_name(b)
    and every prefix: Prefix { not (lists(a, prefix) and lists(b, prefix)) }
}

// A prefix is in the region whose row lists it, and in none if no row does.
pub spec fn has_regions_of(regions: Map<Prefix, Text>, rows: [RegionRow]) -> Bool {
  every prefix: Prefix {
    regions.has(prefix) == (any row in rows { lists(row, prefix) }) and every row in rows {
      not lists(row, prefix) or regions.get(prefix) == unicode.trim(row.name)
    }
  }
}
