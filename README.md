# Presorting a Mailing

A web page that steps a mailing list into trays. It gathers full ZIP codes first, then three-digit prefixes, then regions, and sends the rest mixed. It shows why each leftover piece falls to a dearer rate. There's no server, and the list and the rate card are kept in the browser.

It's written in Stet, whose pages are experimental. It has been tried only in Chromium.

    stet run --watch                   # serves the page
    stet prove --thorough              # proves its claims
    stet test --thorough --scripts     # runs its tests, which need Chromium and Python
    stet release                       # writes the site to site/dist

## Using it

It opens with a made-up Ohio mailing. Its prices aren't the Postal Service's, and its labels aren't in the Postal Service's format.

1. **Mailing list.** Paste ZIP codes, counts such as `43215 x 40`, or one-line addresses that end in a ZIP code. Or paste or open a customer's spreadsheet, with its headings, and check its ZIP code and count columns. What can't be read is listed and left out, and every screen says so.
2. **Rate card.** Enter each level's rate, tray capacity and minimum, and each region's prefixes. Tick "Keep each ZIP code in one tray" if you find trays by their codes. Until you change a rate, every screen warns that your list's prices are made up, and so do the labels, the download in tray order and any printout.
3. **Sorting floor.** Step by tray (T) or by level (L), go back (with Shift), or play (P). Click a pile or a tray, or search, to follow one piece.
4. **Tray labels, Postage and Near misses** have the results. You can print the labels, download the pieces in tray order, give a spreadsheet back for an addressing printer, and see what topping up a near miss would save or cost, if it can be done.

## The rules that it keeps

### Proved

These hold for any list and any rate card. They're about the answers that the page works out, and not about how it draws them. Nor is it proved that the page never stops with an error in place of an answer.

**The presort.** All the page's results come from this, and its claims are in [mailing.stet](site/src/rules/mailing.stet). Here "the box" is "Keep each ZIP code in one tray".

- Every piece that was read from the list ends in exactly one tray.
- No tray is empty, or exceeds its level's capacity.
- All of a group's trays but its last are full. With the box ticked, a 3-digit, regional or mixed tray may be closed sooner, but only if it can't take all of the next code's pieces.
- A group's codes go in ascending order, within each tray and from one tray to the next.
- With the box ticked, all of a code's pieces are in one tray, unless there are more than a tray holds. Such a code begins a new tray.
- A piece goes with its own group, at the most local level where that group meets the minimum. Only the pieces that fell that far count toward the minimum.
- A discounted group's trays hold at least its minimum between them. Pieces in no region never get the regional rate.
- Total postage is exactly the sum of each piece's rate, and the saving is exactly the sum of each piece's discount off the mixed rate.
- The box changes no piece's level or rate, nor the total postage.

**What goes into it, and what comes out.** The names in parentheses are files in site/src/rules.

| Part | What's proved | What's only tested |
|-|-|-|
| A typed list (mailing_list) | Each entry, such as an address or `43215 x 40`, either gives all its pieces, in order, or is reported as left out. No line with a word on it is passed over. Pieces are numbered from 1, and there are at most 50,000. | Splitting the text into lines, words and entries. Which pieces an entry asks for, including which of an address's numbers is its ZIP code, and whether it's two lines that were joined. |
| A spreadsheet (spreadsheet) | Each row that's found under the headings either gives exactly its count of pieces, in order, or is reported once. Each piece is for the code in its row's ZIP cell, and keeps that row's cells unchanged, but for a short ZIP cell when zeros are being restored. A row with a cell for each heading, a five-digit code and a plain count from 1 up is left out only if it would take the list past 50,000. Rows get the same trays and postage as typed entries that ask for the same pieces. | Splitting the text into rows and cells. Finding the heading row, the blank rows and the columns. Reading other spellings, such as `1,200`. Which cells are refused, and the advice and the cell that a report shows. The zeros that are put in, and a piece's address. That the labels and near misses are the same as for typed lines. |
| The choices about columns (columns) | A tick on an empty list holds for the next heading row, with the columns that would be found anyway. Any other choices are kept just while their heading row is the same. | That the page applies this at each change of the list. Telling that a list is empty, or that its heading row is the same. |
| The rate card (card_form, rate_card) | A card with no mistake is always accepted, and any other has a mistake to show. The presort uses each rate, minimum and capacity from its own field, and the box as it's ticked. A plain figure, such as `0.372` or `150`, is read as itself. Each prefix is in just the region that lists it. Falling a level is never cheaper. | Reading other spellings, such as `$0.37` and `1,500`, and which are refused. Reading `430-433, 437` as prefixes. Which field a mistake is shown at. |
| The sorting floor (steps, tracking, lanes) | The steps fill the trays one at a time, from none to all. At every step, each piece is in exactly one pile or tray, and that's where a followed piece is found. Each pile and tray that's shown has its true count. A level with up to 60 groups has a pile for each. | Which trays a level shows, which piles a crowded one shows, and the level's totals. The captions, the buttons, searching and the flying envelopes. |
| Why a piece falls (mailing) | Each group that a piece passes through has its true size and minimum. The last is at the level that the piece pays for, and each earlier one missed its discount. | Putting those reasons into words, on screen and in the download. |
| Tray labels (labels) | Each tray has one label, with its number, destination, part, count, lowest and highest code, rate and postage. The labels add up to the total postage and pieces. | Their wording, and printing them in batches. |
| Postage (statement) | Each piece has one line, with the tray that holds it and the rate that it earned. The lines by level and the lines by piece each add up to the total postage. | |
| Near misses (near_misses) | The groups listed are just those within the margin, each with the level that it fell to and the extra that it paid. A group has a top-up figure just when some new pieces could fill it without earning a more local discount first. Whichever such pieces are added, the total postage changes by exactly that figure. The box changes none of these groups or figures. | Their order, and that none is repeated. Putting the figure into words, and sorting by it. |
| The downloads (statement, addressing, left_out) | The download in tray order and the addressing file each have one row for every piece, tray by tray, with the tray that holds it. The first gives the piece's code, level and rate. The second gives its own row's cells, and `***` just when it's the first of its tray. The download of what's left out has each such entry once, in order, with its line and advice. | That the codes ascend within each tray's rows. Writing the rows as CSV text, and the `'` that stops a spreadsheet from running a cell. |

### Only tested

- The last column above.
- That the page passes these functions the current list, choices, card and step, and keeps the list, the choices and the card through a reload.
- That a reload brings back the last list that was saved, with its own choices and the same pieces, whatever was chosen for a list that wasn't.
- That every list that isn't saved gets the notice. [A script](test/unsaved_list.py) tries this rule and the last on the built page, with a spreadsheet of 5.5 MB.
- That a card which was saved before there was a box opens with it unticked.
- That the screens, their printouts, the labels and the download in tray order say when prices are made up.
- What the page shows. Page tests read it back and compare it with answers worked out by hand, and [a script](test/largest_list.py) checks the built page's totals for 50,000 pieces, with the box and without, and its downloads for a spreadsheet of that size. That the list's text stays readable when it's scrolled sideways is tested only by its style.

### Checked as it runs

Any index, sum or limit on a type that the compiler can't prove safe is checked, so a slip there panics and doesn't give a wrong figure. A test uses the page at random to look for panics.

## Its other rules and limits

These must always hold:

- No line in which a code runs into a letter or has a count ahead of an address, and no row with a ditto mark, loses a piece without a report. The limits of both are below.
- A list that a reload brings back gives the same pieces as when it was last on screen, unless the notice said that a change to it wasn't saved.
- A list is never left unsaved without the clerk being told.

The others are:

- A minimum applies to the group, and not to each tray. So 201 pieces with trays of 200 fill two trays, and the odd piece keeps the discount.
- The most local level always wins. No piece is held back to help a broader group qualify, even where that would be cheaper.
- Prices are made up just when all four rates are the sample's amounts, however they're typed and whatever the list. Each label then says "Made-up prices", on screen and on paper, and the Rate column of the download in tray order is headed "Rate (made up)". Any other screen says "Made-up prices" at its top when it's printed.
- Rates are in tenths of a cent, and no total is rounded.
- A broader level can't be cheaper than a more local one, and a prefix can be in only one region. While the rate card has a mistake, the page shows no results.
- A near miss is within 10% of its minimum, rounded up to a whole piece. A slider changes that.
- A near miss can be topped up just when there are ZIP codes for its missing pieces such that, with all of them added and the rate card unchanged, every new piece falls as far as that group. Any five digits count as a code, whether the list has them or not. Otherwise its row says "Can't be topped up", and comes last when that column is sorted. A figure is given even if the new pieces would take the list past its 50,000.
- A five-digit count needs no confirming, so `43215 x 44101` is 44,101 pieces. With a comma or a tab after the x, it's left out.
- `43215 x 40, 441` is left out whole, since it might mean 40,441.
- On a line with no words, every code is a piece, so `10001,43215` is two. To pick a column, tick "First row has headings". `43215, Ann Lee, Kent OH 44240` is one piece, since 43215 could be a record's number.
- An address needn't give its state. `Ann Lee 02134` is a piece, and so `Invoice 12345` is too. `Ann 43215 Bo Kent OH 44240` is one piece, since 43215 could be a house's number.
- A repeated code or address is another piece. A code is checked for its shape, and not for whether it exists.
- A line with words on it is one address. If an earlier number could be a ZIP code too, as in `Ann 43215, Bo 44101`, the line is left out. It's usually kept if that number is a box's or a unit's, begins a street such as `12345 Elm St`, or stands as a house's or a record's number in an address that ends with its state and ZIP code.
- That's a guess, and it leaves out some good addresses. In `Ann Lee MD, 12345 US 23, Piketon OH 45661` and `Buckeye Paper Co 12345 Elm St Kent OH 44240`, MD and Co look like states, so 12345 could be a ZIP code. Put # before a number that isn't one, as in `#12345`, and the address is kept.
- Two lines that were joined are left out if, before the last code, a ZIP code runs straight into a letter (`44240Bo Day`) or has an x and a count (`43215 x 200 Bo Day`). That leaves out `12345B Elm St` too, unless # or a word such as Apt comes before it.
- **Other joins may lose a piece with no report,** so begin a new line before you paste. A code isn't seen if it runs into a digit, as in `442409 Elm St`, or begins in the middle of a word, as in `OH44240Bo`. And `43215 Bo Day, Kent OH 44240` is one piece.
- Five digits that end an address are its ZIP code, unless they follow a word such as Box, Room, No. or Total. [address.stet](site/src/rules/address.stet) lists those words.
- The browser keeps about 5 MB. A larger list is sorted, with a notice that it wasn't saved, and a reload brings back the list before it. That has the tick, the columns and the "Restore dropped zeros" that it last had, since choices are saved only while their list is.
- Every list that's pasted, opened or typed and isn't saved gets that notice, even if the last was dismissed. So does a change to the rate card. The notice goes when all is saved.
- If there's room for a list but not for a choice about it, that gets the notice too, and a reload brings back the list without that choice.
- In the download in tray order, a ZIP code with a leading zero has a `'` before it, so that a spreadsheet keeps the zero.
- The screen lists 50 entries that are left out. "Download what's left out" has them all, with a `'` before anything that a spreadsheet would run or change.
- Changing the list, a choice about its columns or the card starts the steps over.
- A list can have 50,000 pieces. With that many separate lines, the list's text box takes about two seconds to open or change. A crowded level draws 60 piles and about a dozen trays, and counts the others.

### Keeping each ZIP code in one tray

These must always hold:

- The box changes no piece's level or rate, nor the total postage or the near misses.
- A group's next tray is begun only when the last one is full or, with the box ticked, can't take all of the next code's pieces.

**Filling**

- With the box ticked, all of a code's pieces go into one 3-digit, regional or mixed tray. Codes go in ascending order. One that won't fit closes the tray and begins the next, and no later code goes back. The 5-digit trays are filled as ever.
- **A code with more pieces than a tray holds is still split,** since no tray may exceed its capacity. It begins a new tray, and fills as many as it needs. Later codes may join the last of them. That can happen only if the 5-digit minimum is above a broader tray's capacity, so never with the sample card.
- The box is part of the rate card. It's unticked on the sample card, and on a card that was saved before there was a box.

### Spreadsheets

These must always hold:

- Every filled row under the headings gives exactly its count of pieces, for the code in its ZIP cell, or is reported as left out, and never both.
- The addressing file has every piece once, with its own row's cells and the tray that holds it.
- A spreadsheet gets the same trays, labels, postage and near misses as its codes and counts typed as lines.

**Choosing**

- The heading row is the first filled row. "First row has headings" ticks itself if that has a cell ZIP, ZIP code, ZIP5 or Postal code, ignoring case, spaces and underscores. The leftmost is the ZIP code column, and the leftmost Count, Copies or Pieces is the count column.
- The preview has the first four filled rows. A blank heading is shown as "Column 3", and a repeated one gets its column's number.
- With no ZIP code column there are no results. With no count column each row is one piece. Picking the count column for the ZIP code sets the count column to None.
- A tick that's made on an empty list holds for whatever is pasted or opened next, but not for the sample list. If no heading is recognized, the page asks for the ZIP code column.
- Otherwise the choices, including the tick, last until the heading row's text changes. Changing it back doesn't bring them back.
- "Restore dropped zeros" pads a ZIP cell of three or four digits to five. It doesn't mend a ZIP+4.

**Reading**

- Cells are parted by tabs if the heading row has one, and otherwise by commas. A tab inside a quoted heading is part of that heading, and doesn't count.
- A cell that begins with a quote must end with one, and may hold separators, line breaks and doubled quotes. If it doesn't end so, the row's first line is left out, and reading goes on from the next. Any other quote is ordinary text.
- A quoted cell is broken too if it runs over several lines, and its text both begins and ends with a line break or the spreadsheet's separator. That's what two ditto marks (`"`) make, so each of their rows is left out. A real cell of that shape is left out as well.
- **Any other quoted cell is taken at its word.** So if a later cell ends in a stray quote, as `5"` does, a ditto mark or another unclosed quote can still make one row of several, with no report.
- If the heading row has a broken cell, there are no columns to pick, and the page says why. The next row isn't taken for the headings, since it may be a customer's.
- Blank rows are passed over. Any other row is left out whole if it has more or fewer cells than the heading row, if its ZIP cell isn't one ZIP code or ZIP+4, if its count isn't a whole number from 1 up, or if it would take the list past 50,000 pieces. The first of those that applies is reported. A count may have commas only at its thousands, and no decimal point.
- If a row is left out for its ZIP cell or its count cell, the report on screen shows that whole cell, or says that it's blank. A count that there's no room for is shown too. The download has just the row.
- A piece's address is its row's other filled cells, untrimmed, joined by ", ". A search on the sorting floor offers just the first piece of each row. A long address scrolls, on the envelope and in Postage.

**Giving it back**

- addressing.csv has the customer's columns, then Tray, Piece and Tray break, with a row for each piece in tray order. It's always parted by commas, and is UTF-8 with no byte order mark.
- Its cells are as they came, but for restored zeros, so it's for a printer. A spreadsheet program that opens it may run a cell as a formula.

## The code

In site/src, rules/ has plain functions with no vars or views, and job.stet has what the clerk typed. The `_spec` files in rules/ define the words that claims use, and they and rules/proofs/ have the lemmas. The screens are in inputs/, floor/ and results/.

The page uses Stet's look, data table, tabs, dialog, toasts, tooltips, shortcuts, combobox, file button and icons. The list is a plain text area and not extra/code_view's `CodeField`, which takes over Tab and Enter to indent code. Instead of line numbers, each entry that's left out has a link to its line. A column is picked from a plain select and not a combobox, since there are seldom enough to search. The notice that a change wasn't saved is the look's alert. A slot's own notice doesn't come back once it's dismissed, and a toast can be taken down at the next save only if it has a button besides its ×. Stet's csv module writes the downloads, but rows.stet reads a spreadsheet, since csv's readers can't go on from the next line after a broken quote.
