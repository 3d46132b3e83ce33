// The lemma which shows that rows give the same pieces as typed entries that ask for the same.
part of spreadsheet

proof fn give_alike(first: [Meaning], second: [Meaning]) {
  require ask_alike(first, second)
  claim zips_given_by(first) == zips_given_by(second)

  if first.size > 0 {
    give_alike(first[..first.size - 1], second[..second.size - 1])
  }
}
