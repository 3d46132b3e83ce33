// A mailing list that has been read: its pieces, where each came from, and what was left out.
// typed_list.stet and spreadsheet.stet each read one from text.
import ./presort { Piece }
import ./problems { Problem, Skipped }
import ./zip { Zip }

// The list is sorted again at each keystroke, which is too slow for more than this.
pub const max_pieces = 50_000

internal type Copies = Int where it >= 1

// What a typed entry or a spreadsheet's row asks for.
internal type Meaning = pieces(Zip, Copies) | unreadable(Problem)

// What a piece keeps of the entry or the row that it came from. `address` is empty if that had
// nothing but a code and a count. Only a row has cells, and they have any restored zeros.
pub data Source { line: Int, address: Text, cells: List<Text> = [] }

pub type Kind = typed | spreadsheet(headings: List<Text>)

pub type MailingList {
  pub readonly kind: Kind,
  pub readonly pieces: List<Piece> = [],
  pub readonly sources: List<Frozen<Source>> = [],
  pub readonly skipped: List<Skipped> = [],
}
  // The pieces are numbered from 1, so a piece's number is enough to find it, and its source.
  claim every at, piece in @pieces { piece.number == at + 1 }
  claim @sources.size == @pieces.size
  claim @pieces.size <= 50_000

internal spec fn zips_asked_by(meaning: Meaning) -> [Zip] {
  match meaning {
    :pieces(zip, count) => range_list(0, count).map(_ => zip)
    :unreadable(_) => []
  }
}

// Each gives all the pieces that it asks for, or none if there's no room for them all.
internal spec fn zips_given_by(meanings: [Meaning]) -> [Zip] {
  last = meanings.last() else return []
  earlier = zips_given_by(meanings[..meanings.size - 1])
  asked = zips_asked_by(last)
  if earlier.size + asked.size <= 50_000 { earlier + asked } else { earlier }
}

// The last of these has a problem just if it gives no piece.
internal spec fn problem_with_last(meanings: [Meaning]) -> Problem? {
  last = try meanings.last()
  earlier = meanings[..meanings.size - 1]
  if zips_given_by(meanings).size > zips_given_by(earlier).size { return none }
  if last is :unreadable(why) { why } else { Problem.too_many }
}

internal fn MailingList.new(take kind: Kind) -> MailingList { MailingList { kind } }

pub fn MailingList.source_of(self, piece: Piece) -> read Source { @sources[piece.number - 1].value }

pub fn MailingList.in_zip_order(self) -> List<Piece> {
  claim is_permutation(result, @pieces)

  @pieces.sorted_by(piece => piece.zip)
}

internal fn MailingList.has_room_for(self, count: Copies) -> Bool {
  count <= max_pieces - @pieces.size
}

internal fn MailingList.add(edit self, zip: Zip, count: Copies, take source: Source) {
  proved require @has_room_for(count)
  claim @pieces.map(piece => piece.zip)
    == (old @pieces).map(piece => piece.zip) + range_list(0, count).map(_ => zip)

  for _ in 0..count { @pieces.push(Piece { number: @pieces.size + 1, zip }) }
  @sources.grow_by(count, Frozen.of(source))
}

internal fn MailingList.skip(edit self, take report: Skipped) { @skipped.push(report) }
