import ./helpers { SmallJob, mailing_of, small_list }
import ./steps { steps_of }

fn piles_of(lane: Lane) -> List<Pile> { lane.clusters.flat_map(cluster => cluster.piles) }

test "at every step, each piece is in one pile or one tray" (job: SmallJob) {
  mailing = job.mailing()
  for step in steps_of(mailing) {
    lanes = Level.all.map(level => lane_at(mailing, level, step))
    in_piles = lanes.flat_map(piles_of).sum(pile => pile.count)
    expect in_piles + step.trayed(mailing) == mailing.list.pieces.size
  }
}

test "piles stand with those that they would be pooled with" {
  mailing = mailing_of(small_list)
  lane = lane_at(mailing, :prefix, steps_of(mailing)[4])
  expect lane.clusters.map(cluster => (cluster.broader, cluster.piles.map(pile => pile.count)))
    == [(:region("Columbus"), [3, 3]), (:region("Cleveland"), [1]), (:no_region, [3])]
  expect lane.slots.map(slot => (slot.number, slot.is_filled)) == [(3, true), (4, false)]
  expect (lane.arrived, lane.leftovers) == (14, 9)
}

test "a crowded lane shows its largest piles, its latest trays, and whatever is wanted" {
  mailing = mailing_of(List.filled_by(100, at => "{43000 + at}").join(" ") + " 44101 x 45")
  lane = lane_at(mailing, :zip, steps_of(mailing)[13], wanted: [:pile(:zip(43099)), :tray(2)])
  shown = piles_of(lane).map(pile => pile.group.destination)
  expect shown.size == 60 and lane.hidden_piles == 41
  expect shown[58..] == [:zip(43099), :zip(44101)]
  expect lane.slots.map(slot => slot.number) == [2, 13, 14, 15] and lane.hidden_slots == 11
  expect lane.scale == 12
}
