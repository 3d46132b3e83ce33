import csv
import ./helpers { SmallJob, mailing_of }

test "the levels and the pieces both add up to the total" (job: SmallJob) {
  mailing = job.mailing()
  expect level_lines(mailing).sum(line => line.postage) == mailing.plan.postage
  expect piece_lines(mailing).sum(line => line.rate) == mailing.plan.postage
}

test "the manifest has every piece, in tray order" {
  lines = manifest(mailing_of("Ann Lee 02134\n43215 x 4"), false)
    .replace("\"", "")
    .lines()
    .map(it => Text(it))
  expect lines.size == 6
  expect lines[1] == "1,2,43215,,5-digit,0.301,43215 met its minimum."
  expect lines[5]
    == "3,1,'02134,Ann Lee 02134,Mixed,0.504,02134 was 3 short. 021xx was 4 short. It's in no region."
}

fn rows_read_back(mailing: Mailing) -> List<List<Text>> {
  rows = csv.rows(manifest(mailing, false), ',')
  expect rows[0] == ["Tray", "Piece", "ZIP code", "Address", "Level", "Rate", "Why"]
  rows[1..].map(row => row.map(cell => csv.unescape_formula(cell)))
}

test "the manifest reads back as the trays' pieces, at rates that make the total" (job: SmallJob) {
  mailing = job.mailing()
  var expected = List<Text>()
  for at, tray in mailing.plan.trays {
    for piece in tray.pieces { expected.push("{at + 1} {piece.number} {piece.zip}") }
  }

  rows = rows_read_back(mailing)
  expect rows.map(row => row[..3].join(" ")) == expected
  expect rows.sum(row => Usd.read(row[5]) else panic("that's a rate")) == mailing.plan.postage
}

test "no address can shift the manifest's cells, or run as a formula" {
  address = each(`"Lee, Ann",Kent,44240`, `Ann ", Kent 44240`, "=SUM(A1), Kent 44240", "Zoë\t44240")
  mailing = mailing_of(address)
  expect rows_read_back(mailing).map(row => row[..6].join("|"))
    == ["1|1|44240|{address}|Mixed|0.504"]
  expect not csv.rows(manifest(mailing, false), ',')[1][3].starts_with("=")
}
