# Reviews

## 2027-01-08, of f7ac948

I found one bug. No tray, rate or total was wrong for the pieces that the page read.

### What I tried

All of it was on the built page, in Chromium.

- 300 random lists and cards, typed and as spreadsheets, with and without "Keep each ZIP code in one tray", against a separate model. The totals, the labels and both downloads in tray order all matched, and the piles and trays added up. So did 745 near misses' top-ups, checked by adding the pieces and sorting again.
- Odd lines, quotes, headings, encodings and rates, a file that's cut short, and the page's own downloads opened as lists.
- Searching, sorting the tables, changing the card during play, undoing, printing, a phone's width, two tabs, full storage and reloads.
- 50,000 rows, 50,000 trays, 16,384 columns and 500,000 blank rows. The slowest step took about 13 seconds, and nothing panicked.

### Bug

**1. A second list that's too large to save gets no notice, and a reload loses it.**

- *Input.* Type `43215 x 300` as the list. Open a spreadsheet of 50,000 rows (5.5 MB), and press Dismiss on "Your changes couldn't be saved on this device." Then open another of 49,000 rows (5.4 MB), and reload. These are the two files:

      for rows in 50000, 49000:
          with open(f"{rows}.csv", "w") as file:
              print("ID,First,Last,Company,Street,City,State,ZIP,Email,Phone", file=file)
              for n in range(rows):
                  print(f"{n},Ann,Lee,Buckeye Paper and Envelope Company,{n} Elm St,Kent,OH,{43000 + n % 900},ann{n}@example.com,330-555-0100", file=file)

- *Right answer.* The second list gets the notice too. README.md says, "A larger list is sorted, with a notice that it wasn't saved". The notice that was dismissed was about another list.
- *What it did.* It showed 49,000 pieces in 247 trays, with no notice, just as for a list that's saved. A third such file got none either. After the reload, the list was `43215 x 300`. Waiting 75 seconds between the files made no difference. The notice does come back if the list is cleared, or a small one is opened, in between.

### For the owner to decide

README.md's rules allow each of these, or don't speak of it, but each could hurt a clerk. The worst come first.

1. **A list can come back without its columns.** Take `Name,ZIP,Mailing ZIP,Qty`, `Ann,43215,44240,200` and `Bo,43215,44107,200`, and pick Mailing ZIP and Qty. That's 400 pieces, for $148.800. Open the 5.5 MB file above, and reload. The first list is back, but as 2 pieces for 43215, for $0.936, with no warning.
2. **A count column that's headed Qty or Quantity isn't picked.** `Store,ZIP,Qty` and `A,44240,500` is 1 piece. The only sign is "None" under Count column.
3. **Ditto marks lose a row.** Under `Name,City,ZIP`, the rows `Bo,",44240` and `Cy,",44240` are read as one row with a quoted cell. That's 1 piece, and nothing is reported.
4. **A typed line can lose a piece, or give a wrong one, with no report.** `Ann Lee, Kent, 44240, Bo Day, Akron, OH, 44303` is one piece, for 44303. `Ann,9 Elm St,Boston,MA,2134,10234` is a piece for 10234, and `Subtotal 12000` is one for 12000.
5. **A title above the headings makes a spreadsheet pay twice.** `Spring mailing`, `ID,ZIP` and `10001,44240` is 2 pieces. The first two lines are reported, but the advice doesn't mention headings.
6. **addressing.csv, opened as a list, multiplies its counts.** It has a row for each piece, and each keeps its Copies cell. The ticket's case 5 goes from 220 pieces to 19,400, with no warning.
7. **Changing one rate ends "Made-up prices" for all four.** With only the 5-digit rate entered, `43215 x 10` gets a label at the sample's $0.468, with no warning.
8. **Two tabs share one job.** A list that's typed in a second tab replaces the first tab's, with no notice there.
9. **A code that no tray can hold is split, even with the box ticked.** With a 5-digit minimum of 300, `43201 x 10`, `43209 x 210` and `43221 x 30` give the labels "ZIP 43209" and "ZIPs 43209 to 43221". The hint under the box says that this can happen.
10. **The floor's search misses a name that's in two cells.** With `First,Last,ZIP` and `Ann,Lee,44240`, "Ann Lee" finds nothing. The search in Postage finds it.
