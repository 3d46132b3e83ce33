import ./helpers { SmallJob, mailing_of, small_list }
import ./steps { steps_of }
import ./tracking { place_of }

fn piles_of(lane: Lane) -> List<Pile> { lane.clusters.flat_map(cluster => cluster.piles) }

test "at every step, each piece is in one pile or one tray" (job: SmallJob) {
  mailing = job.mailing()
  for step in steps_of(mailing) {
    lanes = Level.all.map(level => lane_at(mailing, level, step))
    in_piles = lanes.flat_map(piles_of).sum(pile => pile.count)
    expect in_piles + step.trayed(mailing) == mailing.list.pieces.size
  }
}

test "piles stand with those that they would be pooled with" {
  mailing = mailing_of(small_list)
  lane = lane_at(mailing, :prefix, steps_of(mailing)[4])
  expect lane.clusters.map(cluster => (cluster.broader, cluster.piles.map(pile => pile.count)))
    == [(:region("Columbus"), [3, 3]), (:region("Cleveland"), [1]), (:no_region, [3])]
  expect lane.slots.map(slot => (slot.number, slot.is_filled)) == [(3, true), (4, false)]
  expect (lane.arrived, lane.leftovers) == (14, 9)
}

test "a crowded lane shows its largest piles, its latest trays, and whatever is wanted" {
  mailing = mailing_of(List.filled_by(100, at => "{43000 + at}").join(" ") + " 44101 x 45")
  lane = lane_at(mailing, :zip, steps_of(mailing)[13], wanted: [:pile(:zip(43099)), :tray(2)])
  shown = piles_of(lane).map(pile => pile.group.destination)
  expect shown.size == 60 and lane.hidden_piles == 41
  expect shown[58..] == [:zip(43099), :zip(44101)]
  expect lane.slots.map(slot => slot.number) == [2, 13, 14, 15] and lane.hidden_slots == 11
  expect lane.scale == 12
}

test "a lane draws or counts each of its piles and trays once" (job: SmallJob, level: Level) {
  mailing = job.mailing()
  trays = mailing.plan.trays.count(tray => tray.destination.level() == level)
  for step in steps_of(mailing) {
    lane = lane_at(mailing, level, step)
    expect Set.of(lane.slots.map(slot => slot.number)).size + lane.hidden_slots == trays
    expect lane.slots.is_empty() == (trays == 0)
    expect (piles_of(lane).size, lane.hidden_piles) == (mailing.groups(level).size, 0)
    expect lane.arrived
      == mailing.list.pieces.count(piece => Int(mailing.level_of(piece)) >= Int(level))
    expect lane.leftovers
      == mailing.list.pieces.count(piece => Int(mailing.level_of(piece)) > Int(level))
  }
}

test "the followed piece's place is drawn at every step, however crowded its lane is" {
  mailing = mailing_of(List.filled_by(70, at => "{10_000 + at * 100}").join(" "))
  piece = mailing.list.pieces[each(0, 35, 69)]
  for step in steps_of(mailing) {
    place = place_of(piece, mailing, step)
    lane = lane_at(mailing, step.level, step, wanted: [place])
    piles = piles_of(lane).count(pile => pile.count > 0 and place == :pile(pile.group.destination))
    trays = lane.slots.count(slot => slot.is_filled and place == :tray(slot.number))
    expect piles + trays == 1
  }
}
