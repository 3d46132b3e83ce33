import ./helpers { SmallJob, mailing_of }
import ./presort { Piece, presort }
import ./tracking { piece_from }

test "the margin decides what's near" {
  mailing = mailing_of("45202 x 2, 45402 x 3")
  expect near_misses(mailing, each(1, 20)).map(miss => miss.group.destination) == [:zip(45402)]
  expect near_misses(mailing, 21).map(miss => miss.group.destination) == [:zip(45402), :prefix(454)]
  expect near_misses(mailing, 100).map(miss => miss.group.shortfall()) == [1, 2, 2, 3]
}

test "topping up one group can cost another its discount" {
  miss = near_misses(mailing_of("44101 x 3, 44107 x 2"), 10)[0]
  expect (miss.paid_at, miss.extra_paid) == (:prefix, 0.153)

  // That's 4 × 0.301 + 2 × 0.504, in place of 5 × 0.352.
  expect miss.change_if_topped_up == 0.452
}

// For a broad group, each new piece gets a code or a prefix of its own, so that it falls that far.
fn postage_with_more(job: SmallJob, group: Group) -> Usd {
  var pieces = job.pieces(), card = job.card()
  for at in 0..group.shortfall() {
    zip: Int = match group.destination {
      :zip(code) => code
      :prefix(prefix) => prefix * 100 + 50 + at
      else => (900 + at) * 100
    }

    if group.destination is :region(name) { card.regions[zip / 100] = name }
    pieces.push(Piece { number: pieces.size + 1, zip })
  }

  presort(pieces, card).postage
}

test "a top-up changes the postage just as sorting again would" (job: SmallJob) {
  mailing = job.mailing()
  for miss in near_misses(mailing, 100) {
    piece = piece_from(:pile(miss.group.destination), mailing) else panic("a group has pieces")
    expect postage_with_more(job, miss.group) - mailing.plan.postage == miss.change_if_topped_up
    expect mailing.level_of(piece) == miss.paid_at
  }
}
