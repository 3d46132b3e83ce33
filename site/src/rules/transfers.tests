import ./helpers { SmallJob }
import ./steps { steps_of }
import ./tracking { place_of }

test "a step's transfers are just the pieces that change places" (job: SmallJob) {
  mailing = job.mailing()
  steps = steps_of(mailing)
  for at in 1..steps.size {
    moves = mailing.list.pieces
      .map(piece => (place_of(piece, mailing, steps[at - 1]), place_of(piece, mailing, steps[at])))
      .filter(move => move.0 != move.1)
    transfers = transfers_at(steps[at], mailing)
    expect transfers.sum(transfer => transfer.count) == moves.size
    for transfer in transfers {
      expect transfer.count == moves.count(move => move == (transfer.from, transfer.to))
    }
  }
}
