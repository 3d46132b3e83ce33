// These test how trays are filled when the rate card keeps each ZIP code in one tray.
import ./card_form { read_card }
import ./helpers { SmallJob }
import ./labels { labels_for }
import ./mailing { Mailing }
import ./near_misses { Percent, near_misses }
import ./rate_card { Count, RateCard }
import ./typed_list { read_list }
import ./wording { name_of }
import ../sample

// The sample card, but keeping codes whole.
fn whole_codes_card() -> RateCard {
  RateCard {
    ..read_card(sample.form).card else panic("it has no mistakes"),
    keeps_codes_whole: true,
  }
}

fn trays_of(list: Str, card: RateCard) -> List<Text> {
  labels_for(Mailing(read_list(list), card))
    .map(label => "{name_of(label.destination)}, {label.codes()}, {label.pieces}")
}

fn postage_of(list: Str, card: RateCard) -> Text { "{Mailing(read_list(list), card).plan.postage}" }

test "a code that just fits joins the tray, and one that doesn't begins the next" {
  fits = "43201 x 120\n43209 x 80\n43221"
  expect trays_of(fits, whole_codes_card())
    == ["432xx, ZIPs 43201 to 43209, 200", "432xx, ZIP 43221, 1"]
  expect postage_of(fits, whole_codes_card()) == "81.807"

  // 43221 would fit in the first tray, but that's closed.
  over = fits.replace("x 80", "x 81")
  expect trays_of(over, whole_codes_card())
    == ["432xx, ZIP 43201, 120", "432xx, ZIPs 43209 to 43221, 82"]
  expect postage_of(over, whole_codes_card()) == "82.214"
}

test "regional and mixed trays keep codes whole too" {
  list = "44106 x 140\n44303 x 60\n44709 x 60\n10001 x 130\n60601 x 130"
  splitting_card = RateCard { ..whole_codes_card(), keeps_codes_whole: false }
  expect trays_of(list, whole_codes_card()) == [
    "Cleveland, ZIPs 44106 to 44303, 200",
    "Cleveland, ZIP 44709, 60",
    "Mixed, ZIP 10001, 130",
    "Mixed, ZIP 60601, 130",
  ]
  expect trays_of(list, splitting_card) == [
    "Cleveland, ZIPs 44106 to 44709, 250",
    "Cleveland, ZIP 44709, 10",
    "Mixed, ZIPs 10001 to 60601, 250",
    "Mixed, ZIP 60601, 10",
  ]
  expect postage_of(list, each(whole_codes_card(), splitting_card)) == "234.260"
}

test "a code that no tray could hold begins a new one, and later codes join its last" {
  var card = whole_codes_card()
  card.zip.minimum = 500
  expect trays_of("43201 x 10\n43209 x 450\n43215 x 150\n43221", card) == [
    "432xx, ZIP 43201, 10",
    "432xx, ZIP 43209, 200",
    "432xx, ZIP 43209, 200",
    "432xx, ZIPs 43209 to 43215, 200",
    "432xx, ZIP 43221, 1",
  ]
}

// A slow model that's written from the README's rules for filling trays, and shares no code with
// the presort. It gives the codes of the pieces in each of one group's trays.
fn model_trays(codes: [Int], capacity: Count, keeps_codes_whole: Bool) -> List<List<Int>> {
  var trays = List<List<Int>>(), open = List<Int>()
  for code in Set.of(codes.sorted()) {
    count = codes.count(other => other == code)
    if keeps_codes_whole and open.size > 0 and open.size + count > capacity {
      trays.push(replace(edit open, []))
    }

    for _ in 0..count {
      if open.size == capacity { trays.push(replace(edit open, [])) }
      open.push(code)
    }
  }

  trays + [open]
}

test "each group's trays agree with a plain model" (job: SmallJob) {
  for destination, trays in job.mailing().plan.trays.group_by(tray => tray.destination) {
    codes = trays.map(tray => tray.pieces.map(piece => Int(piece.zip)))
    level = Int(destination.level())
    is_whole = job.keeps_codes_whole and level > 0
    expect codes == model_trays(codes.flat_map(it => it), job.capacities[level], is_whole)
  }
}

test "keeping codes whole changes no level, postage or near miss" (job: SmallJob, margin: Percent) {
  one = job.mailing()
  other = SmallJob { ..job, keeps_codes_whole: not job.keeps_codes_whole }.mailing()
  for piece in one.list.pieces { expect one.level_of(piece) == other.level_of(piece) }
  expect one.plan.postage == other.plan.postage
  expect near_misses(one, margin) == near_misses(other, margin)
}
