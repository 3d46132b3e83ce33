# Reviews

## 2027-01-08, of f7ac948

I found one bug. No tray, rate or total was wrong for the pieces that the page read.

### What I tried

All of it was on the built page, in Chromium.

- 300 random lists and cards, typed and as spreadsheets, with and without "Keep each ZIP code in one tray", against a separate model. The totals, the labels and both downloads in tray order all matched, and the piles and trays added up. So did 745 near misses' top-ups, checked by adding the pieces and sorting again.
- Odd lines, quotes, headings, encodings and rates, a file that's cut short, and the page's own downloads opened as lists.
- Searching, sorting the tables, changing the card during play, undoing, printing, a phone's width, two tabs, full storage and reloads.
- 50,000 rows, 50,000 trays, 16,384 columns and 500,000 blank rows. The slowest step took about 13 seconds, and nothing panicked.

### Bug

**1. A second list that's too large to save gets no notice, and a reload loses it.**

- *Input.* Type `43215 x 300` as the list. Open a spreadsheet of 50,000 rows (5.5 MB), and press Dismiss on "Your changes couldn't be saved on this device." Then open another of 49,000 rows (5.4 MB), and reload. These are the two files:

      for rows in 50000, 49000:
          with open(f"{rows}.csv", "w") as file:
              print("ID,First,Last,Company,Street,City,State,ZIP,Email,Phone", file=file)
              for n in range(rows):
                  print(f"{n},Ann,Lee,Buckeye Paper and Envelope Company,{n} Elm St,Kent,OH,{43000 + n % 900},ann{n}@example.com,330-555-0100", file=file)

- *Right answer.* The second list gets the notice too. README.md says, "A larger list is sorted, with a notice that it wasn't saved". The notice that was dismissed was about another list.
- *What it did.* It showed 49,000 pieces in 247 trays, with no notice, just as for a list that's saved. A third such file got none either. After the reload, the list was `43215 x 300`. Waiting 75 seconds between the files made no difference. The notice does come back if the list is cleared, or a small one is opened, in between.

### For the owner to decide

README.md's rules allow each of these, or don't speak of it, but each could hurt a clerk. The worst come first.

1. **A list can come back without its columns.** Take `Name,ZIP,Mailing ZIP,Qty`, `Ann,43215,44240,200` and `Bo,43215,44107,200`, and pick Mailing ZIP and Qty. That's 400 pieces, for $148.800. Open the 5.5 MB file above, and reload. The first list is back, but as 2 pieces for 43215, for $0.936, with no warning.
2. **A count column that's headed Qty or Quantity isn't picked.** `Store,ZIP,Qty` and `A,44240,500` is 1 piece. The only sign is "None" under Count column.
3. **Ditto marks lose a row.** Under `Name,City,ZIP`, the rows `Bo,",44240` and `Cy,",44240` are read as one row with a quoted cell. That's 1 piece, and nothing is reported.
4. **A typed line can lose a piece, or give a wrong one, with no report.** `Ann Lee, Kent, 44240, Bo Day, Akron, OH, 44303` is one piece, for 44303. `Ann,9 Elm St,Boston,MA,2134,10234` is a piece for 10234, and `Subtotal 12000` is one for 12000.
5. **A title above the headings makes a spreadsheet pay twice.** `Spring mailing`, `ID,ZIP` and `10001,44240` is 2 pieces. The first two lines are reported, but the advice doesn't mention headings.
6. **addressing.csv, opened as a list, multiplies its counts.** It has a row for each piece, and each keeps its Copies cell. The ticket's case 5 goes from 220 pieces to 19,400, with no warning.
7. **Changing one rate ends "Made-up prices" for all four.** With only the 5-digit rate entered, `43215 x 10` gets a label at the sample's $0.468, with no warning.
8. **Two tabs share one job.** A list that's typed in a second tab replaces the first tab's, with no notice there.
9. **A code that no tray can hold is split, even with the box ticked.** With a 5-digit minimum of 300, `43201 x 10`, `43209 x 210` and `43221 x 30` give the labels "ZIP 43209" and "ZIPs 43209 to 43221". The hint under the box says that this can happen.
10. **The floor's search misses a name that's in two cells.** With `First,Last,ZIP` and `Ann,Lee,44240`, "Ann Lee" finds nothing. The search in Postage finds it.

## 2027-01-08, a second look, of 3440fb0

I found one more bug, in reading a typed list. The code hasn't changed since the review above, so its bug is still open.

### What I tried

All of it was on the built page, in Chromium, and most of it with real clicks, keys and pastes.

- 60 random jobs, with 1,500 random moves on the sorting floor, against a separate model. The running total, the tray's caption, the followed piece's place, stamp and reasons, and crowded levels' counts all matched. So did Postage's Tray filter and the addressing file, with odd cells and odd region names.
- About 80 lists written by hand, 6,000 random scraps of text, and 400 changes of headings and columns. Nothing panicked.
- The links to lines, with each kind of line break. Shortcuts, the sliders, batches of labels, undoing a region's removal, and other spellings of rates and prefixes.
- Storage that's full, blocked or damaged, an unsaved list beside a second tab, and restarting the browser with a list of 4 MB.
- Four screens printed to PDF in dark mode, and all six at a width of 320 pixels.
- 50,000 codes on one line, and 50,000 rows pasted. The slowest step was 8 seconds, to open the Tray filter with 50,000 trays.

### Bug

**1. Pasting more addresses at the end of a list loses a piece, with no report.**

- *Input.* Use the sample card. Paste these two lines, with no line break after the second. That's 150 pieces, for $55.800.

      44240 x 149
      Ann Lee, 9 Elm St, Kent OH 44240

  Leave the caret where it is, and paste `Bo Day, 1 Oak St, Akron OH 44303`. Line 2 is now `Ann Lee, 9 Elm St, Kent OH 44240Bo Day, 1 Oak St, Akron OH 44303`.

- *Right answer.* Line 2 is left out and reported. README.md says, "If an earlier number could be a ZIP code too … the line is left out". This 44240 follows a town and a state, so it isn't a box's, a house's or a record's number. The page does report the line if there's a space before Bo, or if Ann's code is `44240-1234`. Mended, the list is 151 pieces, for $56.268.
- *What it did.* It showed 150 pieces, for $64.950, with nothing left out. Line 2 became one piece, for 44303. Ann's piece was lost, and so was the 5-digit rate for the other 149. A last line of `44101` or `43215 x 200` is lost in the same way, the second with all 200 of its pieces.

### For the owner to decide

These are new, and README.md's rules allow each one or don't speak of it. The worst come first.

1. **A stray key in the heading row drops the picked columns.** With `Store,ZIP,Qty` and `A,44240,500`, pick Qty. Type a letter before Store, and delete it. The text is as it was, but 500 pieces have become 1, with no warning.
2. **"First row has headings" unticks itself at the paste that it asks for.** Tick it on an empty list, and the page says, "Paste the spreadsheet, beginning with its headings." Paste one with the headings ID and Postcode, and the box is unticked. Each five-digit ID is then a piece too. Only the heading row is reported, with advice about addresses. The headings `ZIP+4` and `Zip-Code` aren't recognized either.
3. **A second spreadsheet under the first is read by the first one's columns.** `ID,ZIP`, `10001,44240`, `ZIP,ID` and `44303,10002` give a piece for 10002. Only the second heading row is reported, for a bad ZIP cell.
4. **"Restore dropped zeros" also pads a typing mistake.** Tick it for Boston's `2134`, and Kent's `4424` goes to 04424. Nothing lists the rows that were padded.
5. **A spreadsheet with semicolons has no columns to pick.** `ID;ZIP` and `10001;44240` is 2 pieces. With the box ticked, it has one column, and nothing says why.
6. **With codes kept whole, a code can still fall within several labels' ranges.** In the ticket's case 1, 43215 is within the codes of trays 1, 2, 9 and 15. The most local label isn't always the right one: with `43017 x 100`, `45701 x 100` and `43604 x 10`, the Columbus label is "ZIPs 43017 to 45701", but 43604 is in the mixed tray.
7. **The floor's search stops at eight matches, and doesn't say so.** With twelve addresses for Bo Smith, the last four aren't offered. It also misses "Ann Lee" in a typed line that has a tab between the names.
