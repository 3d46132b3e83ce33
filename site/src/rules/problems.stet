// Why an entry or a row is left out of the list, and what the clerk is told of it.

pub table Problem | advice: Str {
  not_a_zip       | "A ZIP code has five digits, or nine with its +4."
  four_digits     | "It has only four digits. A spreadsheet may have dropped a leading zero."
  no_final_zip    | "End an address with its ZIP code. A number after Box, Room or Total isn't one."
  several_zips    | "It may have several ZIP codes. Give each address its own line, or put # before a number that isn't a ZIP code."
  bad_count       | "Straight after the x, write a whole number from 1 up, with no comma or tab."
  too_many        | "It would take the list past 50,000 pieces."
  // These are for a spreadsheet's rows.
  broken_quote    | "A cell that begins with a quote must end with one. Write any quote inside it twice, and write out a ditto mark in full."
  extra_cells     | "It has more cells than the heading row. Remove the extra ones, or put quotes round a cell that was split."
  missing_cells   | "It has fewer cells than the heading row. Give it a cell for each column, even an empty one."
  bad_zip_cell    | "Its ZIP code cell needs one ZIP code, such as 43215 or 43215-1234, and nothing else."
  short_zip_cell  | "Its ZIP code cell is too short. If the spreadsheet dropped leading zeros, tick “Restore dropped zeros”."
  bad_count_cell  | "Its count cell needs a whole number from 1 up, such as 40 or 1,200."
}

// What's in a spreadsheet row's ZIP cell or count cell.
pub type FaultyCell = zip(Text) | count(Text)

// `cell` is the one at fault, if the problem lies in one.
pub data Skipped { line: Int, text: Text, problem: Problem, cell: FaultyCell? = none }
