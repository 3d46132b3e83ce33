import ./helpers { SmallJob, mailing_of, members, odd_quotes, sheet_of, small_list, stores }
import ./steps { steps_of }
import ./zip { Zip }

fn numbers_for(query: Str) -> List<Int> {
  find_pieces(mailing_of(small_list).list, query).map(piece => piece.number)
}

expect numbers_for("441") == [5, 14]
expect numbers_for("43004") == [1, 17]
expect numbers_for(" ann ") == [1]
expect numbers_for("#18") == [18]
expect numbers_for(each("#0", "#19", "#", "999")).is_empty()

test "a piece that was pasted as a ZIP+4 is found by it" {
  list = mailing_of("44101\n43215-1234").list
  expect find_pieces(list, "43215-1234").map(piece => piece.number) == [2]
}

test "any piece is found by what was pasted for it, and by its ZIP code" (zip: Zip) {
  code = zip.zero_pad(5)
  pasted = "{each("", "Zoë Lee, Kent OH ")}{code}{each("", "-0042", "0042")}"
  list = mailing_of("{((zip + 1) % 100_000).zero_pad(5)}\n{pasted}").list
  expect find_pieces(list, each(pasted, code)).map(piece => piece.number) == [2]
}

test "a spreadsheet's row is found once, by its address or its ZIP code" {
  cases: List<(Text, Text, List<Int>)> = [
    (members, "Orr", [3]),
    (members, "44303", [3]),
    (members, "45661-0042", [2]),
    (members, "43215", [2, 3]),
    (members, "Lee, Ann, 9 Elm", [1]),
    (odd_quotes, "Lee Suite 2", [1]),
    (odd_quotes, "45202", [2, 3]),
    (stores, "4", [1, 1201, 1350, 1351]),
    (stores, "1,200", []),
    ("ZIP\n43215\n43215\n43201", "432", [1, 3]),
  ]

  for (text, query, numbers) in cases {
    expect find_pieces(sheet_of(text), query).map(piece => piece.number) == numbers
  }
}

test "the piece that's picked from a place is in that place" (job: SmallJob) {
  mailing = job.mailing()
  piece = mailing.list.pieces.first() else return
  for step in steps_of(mailing) {
    place = place_of(piece, mailing, step)
    expect piece_from(place, mailing).map(picked => place_of(picked, mailing, step)) == place
  }
}

test "a typed address is matched as it was typed, and a row's by its code or as it's shown" {
  (typed, row) = (mailing_of("Ann\tLee 44240").list, sheet_of("Name,ZIP\n\"Ann\tLee\",44240"))
  query = each("Ann Lee", "44240-0042")
  expect find_pieces(typed, query).is_empty() and find_pieces(row, query).size == 1
}

test "a repeated address is offered for each line or row, and a bare code just once" {
  list = each(
    mailing_of("Ann 44240\nAnn 44240\n44240, 44241, 44240\n44241").list,
    sheet_of("Name,ZIP\nAnn,44240\nAnn,44240\n,44240\n,44241\n,44240\n,44241"),
  )

  expect find_pieces(list, "4424").map(piece => piece.number) == [1, 2, 3, 4]
}
