import ./helpers { SmallJob, mailing_of, small_card, small_list }
import ./near_misses { near_misses }
import ./typed_list { read_list }
import ./wording { verdict }

test "a journey says why a piece falls at each level" {
  mailing = mailing_of(small_list)
  expect mailing.journey(43004).map(verdict) == [
    "43004 has 3 pieces, 1 short of the minimum of 4.",
    "430xx has 3 pieces, 2 short of the minimum of 5.",
    "Columbus has 6 pieces, which meets the minimum of 6.",
  ]
  expect mailing.journey(45202)[2..].map(verdict)
    == ["No region on the rate card has its prefix.", "The mixed rate has no minimum."]
}

test "trays are in ZIP order, and pieces keep their numbers from the list" {
  mailing = mailing_of(small_list)
  expect mailing.list.pieces.map(piece => mailing.tray_number(piece))
    == [5, 7, 7, 8, 3, 4, 1, 1, 1, 2, 5, 5, 6, 3, 3, 3, 5, 5]
}

// That's 18 × 0.504 − 6.954.
expect mailing_of(small_list).saving() == 2.118

test "every journey ends at the tray that holds the piece" (job: SmallJob) {
  mailing = job.mailing()
  for piece in mailing.list.pieces {
    tray = mailing.plan.trays[mailing.tray_number(piece) - 1]
    expect tray.pieces.has(piece)
    expect mailing.journey(piece.zip).last()?.destination == tray.destination
  }
}

test "the largest list, at the dearest rate, is still added up exactly" {
  var card = small_card()
  (card.zip.minimum, card.prefix.minimum) = (1_000_000, 1_000_000)
  (card.mixed_rate, card.mixed_capacity) = (999.999, 1_000_000)
  mailing = Mailing(read_list("00000 x 25000, 99999 x 25000"), card)
  expect mailing.plan.trays.size == 1 and mailing.plan.postage == 49_999_950

  // That's 1,000,000 × 0.301, in place of 25,000 × 999.999.
  expect near_misses(mailing, 100)[0].change_if_topped_up == -24_698_975
}
