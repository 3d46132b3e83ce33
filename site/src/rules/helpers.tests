import ./card_form { CardForm, RegionRow, Terms }
import ./columns { choices_for }
import ./mailing { Mailing }
import ./mailing_list { MailingList }
import ./presort { Piece }
import ./rate_card { Discount, RateCard }
import ./rows { heading_row }
import ./spreadsheet { read_sheet }
import ./typed_list { read_list }
import ./zip { Zip }

// No two of its numbers for a level are alike, so that a mix-up gives a wrong answer.
pub fn small_card() -> RateCard {
  RateCard {
    zip: Discount { rate: 0.301, minimum: 4, capacity: 3 },
    prefix: Discount { rate: 0.352, minimum: 5, capacity: 4 },
    region: Discount { rate: 0.413, minimum: 6, capacity: 5 },
    mixed_rate: 0.504,
    mixed_capacity: 2,
    regions: Map.of([(430, "Columbus"), (432, "Columbus"), (441, "Cleveland")], entry => entry),
  }
}

// Numbers the pieces of runs such as (43215, 7), which is seven pieces for 43215.
pub fn pieces_of(runs: [(Zip, Int)]) -> List<Piece> {
  var pieces = List<Piece>()
  for (zip, count) in runs {
    for _ in 0..count { pieces.push(Piece { number: pieces.size + 1, zip }) }
  }

  pieces
}

// Generated mailings use few ZIP codes and small numbers, so that groups often sit at a minimum.
const few_zips: List<Zip> = [43004, 43016, 43201, 43215, 44101, 44107, 45202, 10001]

pub type Few = Int where 1 <= it <= 9
pub type ZipChoice = Int where 0 <= it < 8

pub data SmallJob {
  runs: List<(ZipChoice, Few)>,
  minimums: [Few; 3],
  capacities: [Few; 4],
  keeps_codes_whole: Bool,
} where runs.size <= 12

pub fn SmallJob.zips_and_counts(self) -> List<(Zip, Int)> {
  @runs.map(((choice, count)) => (few_zips[choice], Int(count)))
}

pub fn SmallJob.pieces(self) -> List<Piece> { pieces_of(@zips_and_counts()) }

pub fn SmallJob.card(self) -> RateCard {
  var card = small_card()
  card.zip.minimum = @minimums[0] + 1
  card.prefix.minimum = @minimums[1] * 2 - 1
  card.region.minimum = @minimums[2] * 2
  card.zip.capacity = @capacities[0]
  card.prefix.capacity = @capacities[1]
  card.region.capacity = @capacities[2]
  card.mixed_capacity = @capacities[3]
  card.keeps_codes_whole = @keeps_codes_whole
  card
}

// This is `small_card` as a clerk would type it.
pub fn small_form() -> CardForm {
  CardForm {
    terms: [
      Terms { rate: "0.301", minimum: "4", capacity: "3" },
      Terms { rate: "0.352", minimum: "5", capacity: "4" },
      Terms { rate: "0.413", minimum: "6", capacity: "5" },
      Terms { rate: "0.504", capacity: "2" },
    ],
    regions: [
      RegionRow { id: 1, name: "Columbus", prefixes: "430, 432" },
      RegionRow { id: 2, name: "Cleveland", prefixes: "441" },
    ],
  }
}

// With `small_card`, this fills two trays at each level. It isn't in ZIP order.
pub const small_list =
  "Ann Lee, Dublin OH 43004\n45202 x 3\n44107 x 2\n43215 x 4\n43201 x 3\n44101 x 3\n43004 x 2"

pub fn mailing_of(text: Str) -> Mailing { Mailing(read_list(text), small_card()) }

pub fn SmallJob.mailing(self) -> Mailing {
  Mailing(read_list(@pieces().map(piece => "{piece.zip}").join("\n")), @card())
}

// Reads a spreadsheet by the columns that its headings suggest.
pub fn sheet_of(text: Str, restores_zeros: Bool = false) -> MailingList {
  var choices = choices_for(heading_row(text), none)
  choices.restores_zeros = restores_zeros
  read_sheet(text, choices)
}

pub const members = """
  Name,Street,City,ZIP,Member
  "Lee, Ann",9 Elm St,Kent,44240,10234
  Bo Day,12345 US 23,Piketon,45661-0042,43215
  Cy Orr,PO Box 43215,Akron,44303,
  """

pub const stores = """
  Store,Zip_Code,Copies
  North,43215,"1,200"
  East, 44107 ,149
  West,44113,1
  South,45202,0
  Depot,45202,
  Big,45208,48651
  Last,45208,2
  """

pub const odd_quotes = """
  Name,ZIP
  "Ann ""Doc"" Lee
  Suite 2",44240
  Lee, Bo,43215
  "Cy,44107
  ,
  "Di",45202
  Ed O"Hara,45202
  Flo,
  """

pub const dropped_zeros = "Name,ZIP\nAnn,2134\nBo,501\nCy,21\n=1+1,02134"

// Whether a quoted cell with this text counts as a broken quote, in the README's words.
pub fn is_between_dittos(cell: Str, separator: Char) -> Bool {
  edges: List<Text> = ["\n", "\r", "{separator}"]
  (cell.has('\n') or cell.has('\r'))
    and edges.any(edge => cell.starts_with(edge))
    and edges.any(edge => cell.ends_with(edge))
}
