import ./helpers { SmallJob, pieces_of, small_card }

fn numbers_by_tray(plan: Plan) -> List<(Destination, List<Int>)> {
  plan.trays.map(tray => (tray.destination, tray.pieces.map(piece => piece.number)))
}

test "leftovers fall through every level" {
  pieces = pieces_of([(43215, 4), (44101, 3), (44107, 2), (43004, 3), (43201, 3), (45202, 3)])
  plan = presort(pieces, small_card())
  expect numbers_by_tray(plan) == [
    (:zip(43215), [1, 2, 3]),
    (:zip(43215), [4]),
    (:prefix(441), [5, 6, 7, 8]),
    (:prefix(441), [9]),
    (:region("Columbus"), [10, 11, 12, 13, 14]),
    (:region("Columbus"), [15]),
    (:anywhere, [16, 17]),
    (:anywhere, [18]),
  ]

  // That's 1.204 + 1.760 + 2.478 + 1.512.
  expect plan.postage == 6.954
}

test "pieces that are already in a tray don't help a broader group reach its minimum" {
  plan = presort(pieces_of([(43215, 6), (43201, 2)]), small_card())
  expect numbers_by_tray(plan).last() == (:anywhere, [7, 8])
  expect plan.group_sizes.get(:prefix(432)) == 2
}

test "pieces in no region get no regional discount, however many there are" {
  plan = presort(pieces_of([(10001, 3), (20001, 3), (30001, 3)]), small_card())
  expect plan.trays.all(tray => tray.destination == :anywhere)
  expect plan.postage == 4.536
}

test "an empty list needs no trays and no postage" {
  plan = presort([], small_card())
  expect plan.trays.is_empty() and plan.postage == 0
}

// A slow model that's written from the brief, and shares no code with the presort. It gives each
// piece's level, from 0 to 3.
fn model_levels(pieces: [Piece], card: RateCard) -> List<Int> {
  var levels = List.filled(pieces.size, 3)
  for level, minimum in [card.zip.minimum, card.prefix.minimum, card.region.minimum] {
    names = pieces.map(piece => match level {
      0 => "{piece.zip}"
      1 => "{piece.zip / 100}"
      else => card.regions.get(piece.zip / 100) else ""
    })

    for at, name in names {
      var alike = 0
      for other in 0..pieces.size {
        if levels[other] >= level and names[other] == name { alike += 1 }
      }

      if levels[at] == 3 and name != "" and alike >= minimum { levels[at] = level }
    }
  }

  levels
}

test "the presort agrees with a plain model" (job: SmallJob) {
  (pieces, card) = (job.pieces(), job.card())
  plan = presort(pieces, card)
  levels = model_levels(pieces, card)
  for at, piece in pieces {
    holders = plan.trays.filter(tray => tray.pieces.has(piece))
    expect holders.map(tray => Int(tray.destination.level())) == [levels[at]]
    expect holders[0].pieces.size <= job.capacities[levels[at]]
  }

  expect plan.trays.sum(tray => tray.pieces.size) == pieces.size
  expect plan.postage.units == levels.sum(level => [301, 352, 413, 504][level])
}
