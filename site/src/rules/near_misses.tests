import ./helpers { SmallJob, mailing_of, small_card }
import ./presort { presort }
import ./tracking { piece_from }
import ./typed_list { read_list }

test "the margin decides what's near" {
  mailing = mailing_of("45202 x 2, 45402 x 3")
  expect near_misses(mailing, each(1, 20)).map(miss => miss.group.destination) == [:zip(45402)]
  expect near_misses(mailing, 21).map(miss => miss.group.destination) == [:zip(45402), :prefix(454)]
  expect near_misses(mailing, 100).map(miss => miss.group.shortfall()) == [1, 2, 2, 3]
}

test "topping up one group can cost another its discount" {
  miss = near_misses(mailing_of("44101 x 3, 44107 x 2"), 10)[0]
  expect (miss.paid_at, miss.extra_paid) == (:prefix, 0.153)

  // That's 4 × 0.301 + 2 × 0.504, in place of 5 × 0.352.
  expect miss.change_if_topped_up == 0.452
}

test "a top-up keeps its figure even past 50,000 pieces" {
  miss = near_misses(mailing_of("43215 x 49997, 44101 x 3"), 10)[0]

  // That's 4 × 0.301, in place of 3 × 0.504.
  expect (miss.group.destination, miss.change_if_topped_up) == (:zip(44101), some(-0.308))
}

fn codes_in(destination: Destination, card: RateCard) -> List<Int> {
  prefixes: List<Int> = match destination {
    :zip(code) => return [code]
    :prefix(prefix) => [prefix]
    :region(name) => card.regions.keys().filter(it => card.regions[it] == name).map(it => Int(it))
    else => panic("it has no discount to miss")
  }

  prefixes.flat_map(prefix => List.filled_by(100, at => prefix * 100 + at))
}

// A slow model, which sorts the whole mailing again for each piece that it tries. It gives each of
// the group's codes new pieces until one would be trayed too soon, and never changes the card.
fn model_change(group: Group, mailing: Mailing) -> Usd? {
  var pieces = copy mailing.list.pieces
  old_count = pieces.size
  for zip in codes_in(group.destination, mailing.card) {
    loop {
      pieces.push(Piece { number: pieces.size + 1, zip })
      plan = presort(pieces, mailing.card)
      too_local = plan.trays.filter(tray => Int(tray.destination.level()) < Int(group.level()))
      if too_local.any(tray => tray.pieces.any(piece => piece.number > old_count)) { break }
      if pieces.size - old_count == group.shortfall() { return plan.postage - mailing.plan.postage }
    }

    pieces.truncate(pieces.size - 1)
  }

  none
}

test "a top-up changes the postage just as sorting again would" (job: SmallJob) {
  mailing = job.mailing()
  for miss in near_misses(mailing, 100) {
    piece = piece_from(:pile(miss.group.destination), mailing) else panic("a group has pieces")
    expect miss.change_if_topped_up == model_change(miss.group, mailing)
    expect mailing.level_of(piece) == miss.paid_at
  }
}

type UpToThree = Int where 0 <= it <= 3

// Every code in 430 is one piece short of its minimum, but for the first two and the last two,
// which have their own counts. So does 43201. Both prefixes are in Columbus. The broader minimums
// are set from the groups' sizes, so that there's often just enough room, or just too little.
data CrowdedJob {
  zip_minimum: Int where 2 <= it <= 3,
  counts: [UpToThree; 5],
  gaps: [UpToThree; 2],
}

fn CrowdedJob.mailing(self) -> Mailing {
  var text = "", card = small_card()
  for code in 43002..=43097 { text.add("{code} x {@zip_minimum - 1}\n") }
  for at, code in [43000, 43001, 43098, 43099, 43201] { text.add("{code}\n".repeat(@counts[at])) }
  list = read_list(text)
  card.zip.minimum = @zip_minimum
  card.prefix.minimum = Mailing(list, card).group(:prefix(430)).size + @gaps[0] + 1
  card.region.minimum = Mailing(list, card).group(:region("Columbus")).size + @gaps[1] + 1
  if @counts[4] == 0 { _ = card.regions.swap_remove(432) }
  Mailing(list, card)
}

test "where codes run short, there's a figure just when there's a way to top up" (job: CrowdedJob) {
  mailing = job.mailing()
  misses = near_misses(mailing, 10).filter(miss => miss.group.level() != :zip)
  expect misses.size == 2
  for miss in misses {
    expect miss.change_if_topped_up == model_change(miss.group, mailing)
  }
}
