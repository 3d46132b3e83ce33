// The lemmas that count the pieces in a pile or a tray.
part of lanes

proof fn count_tray(at: Int, tray: Tray, mailing: Mailing) {
  require mailing.plan.trays.get(at) == tray
  claim mailing.list.pieces.count(piece => tray.pieces.has(piece)) == tray.pieces.size

  count_within(at, at + 1, mailing, _ => true, piece => tray.pieces.has(piece))
}

// A pile has all its group's pieces but those in filled trays, while its level is being sorted.
proof fn count_pile(group: Group, mailing: Mailing, step: Step) {
  require step.fits(mailing) and mailing.bears_out(group)
  claim pieces_at(:pile(group.destination), mailing, step)
    == if group.level() == step.level {
      group.size - pieces_labeled(mailing.plan.trays[..step.filled], group.destination)
    } else {
      0
    }

  claim if group.is_accepted and Int(group.level()) < Int(step.level) {
    group.size == pieces_labeled(mailing.plan.trays[..step.filled], group.destination)
  }

  (pieces, card, destination) = (mailing.list.pieces, mailing.card, group.destination)
  if group.level() == step.level or (group.is_accepted and Int(group.level()) < Int(step.level)) {
    prove every piece in pieces {
      if group.is_accepted and reaches(piece, destination, pieces, card) {
        earned_level(piece, pieces, card) == group.level()
      }
    } by {
      level_lemmas.stops_where_accepted(piece, destination, pieces, card)
    }

    prove every tray in mailing.plan.trays {
      every piece in tray.pieces { pieces.has(piece) }
    }

    prove every at, tray in mailing.plan.trays {
      every piece in tray.pieces {
        at >= step.filled
          or reaches(piece, destination, pieces, card) == (tray.destination == destination)
      }
    }

    level_lemmas.numbers_are_unique(mailing.plan.trays, pieces)
    count_within(
      0,
      step.filled,
      mailing,
      tray => tray.destination == destination,
      piece => reaches(piece, destination, pieces, card) and is_trayed(piece, mailing, step),
    )
    prove group.size
      == pieces.count(
        piece => reaches(piece, destination, pieces, card) and is_trayed(piece, mailing, step)
      )
        + pieces.count(
          piece => reaches(piece, destination, pieces, card) and not is_trayed(piece, mailing, step)
        )
    prove every piece in pieces {
      if group.level() != step.level and reaches(piece, destination, pieces, card) {
        is_trayed(piece, mailing, step)
      }
    }
  }
}

// Counts the pieces that are in some of the trays from `start` up to `end`.
proof fn count_within(
  start: Int,
  end: Int,
  mailing: Mailing,
  is_picked: fn(Tray) -> Bool,
  is_counted: fn(Piece) -> Bool,
) {
  require 0 <= start <= end <= mailing.plan.trays.size
  require every at, tray in mailing.plan.trays {
    every piece in tray.pieces { is_counted(piece) == (start <= at < end and is_picked(tray)) }
  }

  claim mailing.list.pieces.count(is_counted)
    == mailing.plan.trays[start..end].sum(tray => if is_picked(tray) {
      tray.pieces.size
    } else {
      0
    })

  trays = mailing.plan.trays
  level_lemmas.count_contents(trays[..start], _ => false, is_counted)
  level_lemmas.count_contents(trays[start..end], is_picked, is_counted)
  level_lemmas.count_contents(trays[end..], _ => false, is_counted)
  prove identical(trays, trays[..start] + trays[start..end] + trays[end..])
  prove identical(
    contents(trays),
    contents(trays[..start]) + contents(trays[start..end]) + contents(trays[end..]),
  )
  prove contents(trays[..start]).count(is_counted) == 0
  prove contents(trays[end..]).count(is_counted) == 0
  prove contents(trays).count(is_counted) == contents(trays[start..end]).count(is_counted)
  permutation_filter(contents(trays), mailing.list.pieces, is_counted)
  filter_sum(trays[start..end], is_picked, tray => tray.pieces.size)
}
