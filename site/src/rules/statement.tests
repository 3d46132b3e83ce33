import ./helpers { SmallJob, mailing_of }

test "the levels and the pieces both add up to the total" (job: SmallJob) {
  mailing = job.mailing()
  expect level_lines(mailing).sum(line => line.postage) == mailing.plan.postage
  expect piece_lines(mailing).sum(line => line.rate) == mailing.plan.postage
}

test "the manifest has every piece, in tray order" {
  lines =
    manifest(mailing_of("Ann Lee 02134\n43215 x 4")).replace("\"", "").lines().map(it => Text(it))
  expect lines.size == 6
  expect lines[1] == "1,2,43215,,5-digit,0.301,43215 met its minimum."
  expect lines[5]
    == "3,1,'02134,Ann Lee 02134,Mixed,0.504,02134 was 3 short. 021xx was 4 short. It's in no region."
}
