import ./helpers { SmallJob, mailing_of, small_list }

fn titles(list: Str) -> List<Text> {
  mailing = mailing_of(list)
  steps_of(mailing).map(step => step.caption(mailing).title)
}

test "a level that fills no tray still shows its piles" {
  expect titles("43215") == [
    "Gather 1 piece by full ZIP code",
    "1 leftover falls to the 3-digit level",
    "1 leftover falls to the regional level",
    "1 leftover falls to the mixed level",
    "Tray 1 of 1: Mixed",
  ]
}

test "the steps end once nothing is left to fall" {
  expect titles("43215 x 4")
    == ["Gather 4 pieces by full ZIP code", "Tray 1 of 2: 43215", "Tray 2 of 2: 43215"]
}

test "a caption gives the numbers behind its step" {
  mailing = mailing_of(small_list)
  details = steps_of(mailing).map(step => step.caption(mailing).detail)
  expect details[0]
    == "Of 6 piles, 1 meets the minimum of 4. "
      + "A pile that reaches the dashed line is trayed, and the rest fall."
  expect details[3] == "A piece costs $0.051 more here. Of 4 piles, 1 meets the minimum of 5."
  expect details[5]
    == "441xx has 5 pieces, which meets the minimum of 5. This tray takes 1, at $0.352 a piece."
}

test "a move goes by a tray or by a level, and stops at either end" {
  steps = steps_of(mailing_of(small_list))
  expect Move.all.map(move => position_after(move, steps, 0)) == [0, 0, 0, 1, 3]
  expect Move.all.map(move => position_after(move, steps, 6)) == [0, 3, 5, 7, 9]
  expect Move.all.map(move => position_after(move, steps, 8)) == [0, 6, 7, 9, 9]
  expect Move.all.map(move => position_after(move, steps, 11)) == [0, 9, 10, 11, 11]
}

test "the steps fill each tray once, in order" (job: SmallJob) {
  mailing = job.mailing()
  steps = steps_of(mailing)
  for at, step in steps.filter(it => it.fills_tray) { expect step.filled == at + 1 }
  expect steps[steps.size - 1].trayed(mailing) == job.pieces().size
}
