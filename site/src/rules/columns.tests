import ./rows { heading_row }

fn at_first(text: Str) -> Choices { choices_for(heading_row(text), none) }

test "a ZIP heading is found, whatever its case, spaces and underscores" {
  heading = each("ZIP", "zip code", "Zip_Code", " ZIP 5 ", "POSTAL\u{a0}CODE", "\"Postal\ncode\"")
  choices = at_first("\n,\nName,{heading},ZIP\nAnn,44240,44240")
  expect choices.has_headings and choices.zip_column == 1
  expect choices.count_column is none and not choices.restores_zeros
}

test "any other first row isn't taken for headings" {
  choices = at_first(each("", "43215\nZIP", "Name,Billing ZIP", "ZIP+4", "Name;ZIP", "\"Name,ZIP"))
  expect not choices.has_headings and choices.zip_column is none
}

expect at_first("Country,{each("Count", "COPIES", "_pieces ")},Count").count_column == 1

test "saved choices last just while the heading row is the same" {
  saved = at_first("\"A\r\nB\",ZIP\r\nAnn,44240").with_zip_column(0)
  expect choices_for(heading_row("\n\"A\nB\",ZIP\nBo,44107"), saved) == saved
  expect choices_for(heading_row("C,ZIP\nAnn,44240"), saved).zip_column == 1
}

test "a saved column that isn't there is never used" {
  first = at_first("Name,ZIP")
  saved = each(first.with_zip_column(2), first.with_count_column(2))
  expect choices_for(heading_row("Name,ZIP"), saved) == first
}

test "the count column is never the ZIP code column" {
  choices = at_first("ZIP,Count,Other")
  expect choices.with_zip_column(1) == Choices { ..choices, zip_column: 1, count_column: none }
  expect choices.with_zip_column(2).count_column == 1
  expect choices.with_count_column(0) == Choices { ..choices, count_column: none }
}

expect column_names([" ZIP", "", "ZIP"]) == ["ZIP", "Column 2", "ZIP (column 3)"]
