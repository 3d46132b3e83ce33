import ./helpers { SmallJob, mailing_of, small_list }

expect labels_for(mailing_of("")).is_empty()

test "a label has its tray's range of codes, though the list isn't in order" {
  labels = labels_for(mailing_of(small_list))
  expect labels.map(it => "{it.number}: {it.codes()}, {it.part} of {it.parts}, {it.postage}") == [
    "1: ZIP 43215, 1 of 2, 0.903",
    "2: ZIP 43215, 2 of 2, 0.301",
    "3: ZIPs 44101 to 44107, 1 of 2, 1.408",
    "4: ZIP 44107, 2 of 2, 0.352",
    "5: ZIPs 43004 to 43201, 1 of 2, 2.065",
    "6: ZIP 43201, 2 of 2, 0.413",
    "7: ZIP 45202, 1 of 2, 1.008",
    "8: ZIP 45202, 2 of 2, 0.504",
  ]
}

test "the labels add up to the total" (job: SmallJob) {
  mailing = job.mailing()
  expect labels_for(mailing).sum(label => label.postage) == mailing.plan.postage
}
