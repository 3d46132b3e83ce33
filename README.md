# Presorting a Mailing

This web page is for a clerk at a mail house, who has to put a mailing into trays and work out its postage. It gathers full ZIP codes first, then three-digit prefixes, then regions, and sends the rest mixed. It shows why each leftover piece falls to a dearer rate, and gives the tray labels, the postage and the groups that narrowly missed a discount.

There's no server, so the list stays in the browser. The sample's prices aren't the Postal Service's, and the labels aren't in its format.

## Presorting a list

Run `stet run --watch`, and open the address that it prints. The page is written in Stet, whose pages are experimental, and has been tried only in Chromium. It opens with a made-up Ohio mailing.

1. Press **Paste your own**, and paste codes, addresses or a customer's spreadsheet. What can't be read is listed and left out, and every screen says so.
2. Under **Rate card**, enter each level's rate, tray capacity and minimum, and each region's prefixes.
3. On the **Sorting floor**, step by tray (T) or by level (L), go back with Shift, or play (P). Click a pile or a tray, or search, to follow one piece.
4. Print the **Tray labels**, download the pieces in tray order from **Postage**, and see under **Near misses** what topping up a group would save or cost.

For example, leave the sample rate card as it is, and paste this list:

    43215 x 160
    43201 x 140
    43209 x 20
    Ann Lee, 9 Elm St, Kent OH 44240

The page shows 321 pieces in 3 trays, for $125.108.

| Tray | Level | Group | Pieces | Rate | Postage |
|-|-|-|-:|-:|-:|
| 1 | 5-digit | 43215 | 160 | $0.372 | $59.520 |
| 2 | 3-digit | 432xx | 160 | $0.407 | $65.120 |
| 3 | Mixed | Mixed | 1 | $0.468 | $0.468 |

Each discount needs 150 pieces. Only 43215 has that many, but the next two codes have enough between them. Ann's piece falls all the way.

## What is proved, and what is only tested

### Proved

The proofs hold for any list and any rate card. They cover the answers that the page works out, and not how it draws them. The presort's claims are in [mailing.stet](site/src/rules/mailing.stet), and they say this:

- Every piece that was read ends in exactly one tray. No tray is empty or over its capacity.
- A piece goes with its own group, at the most local level where that group meets the minimum. Only the pieces that fell that far count, and pieces in no region never get the regional rate.
- A discounted group's trays hold at least its minimum between them.
- A group's codes ascend, within each tray and from one tray to the next. All its trays but the last are full, unless codes are kept whole.
- "Keep each ZIP code in one tray" keeps codes whole. It closes a 3-digit, regional or mixed tray early only if that can't take all of the next code. A code is then split only if it has more pieces than a tray holds, and it begins a new tray. No level, rate, total postage or near miss changes.
- Total postage is exactly the sum of each piece's rate, and the saving is exactly the sum of each piece's discount off the mixed rate.

The other parts are partly proved. The names in parentheses are files in site/src/rules.

| Part | This is proved | These are only tested |
|-|-|-|
| A typed list (typed_list) | Each entry gives all its pieces, in order, or is reported. No line with a word on it is passed over. Pieces are numbered from 1, and stay within the limit. | Splitting the text, and telling which pieces an entry asks for. |
| A spreadsheet (spreadsheet) | Each row gives exactly its count of pieces, in order and for its own code, or is reported once. A piece keeps its row's cells, but for restored zeros. A row with a cell for each heading, a five-digit code and a plain count is kept if there's room. Rows get the same trays and postage as typed entries for the same pieces. | Finding the rows, cells and columns, reading other spellings, and which problem a row has. Its address and restored zeros. That its labels and near misses match a typed list's. |
| Choices about columns (columns) | A tick of "First row has headings" on an empty list holds for the next heading row. Other choices last just while their heading row is the same. | Telling that a list is empty or its heading row is the same, and that the sample list takes no such tick. |
| The rate card (card_form, rate_card) | A card is accepted just when it has no mistake. Each setting comes from its own field, and a plain figure is read as itself. A prefix is in just the region that lists it. Falling a level is never cheaper. | Reading `$0.37`, `1,500` or `430-433, 437`, what's refused, and where a mistake is shown. |
| The sorting floor (steps, tracking, lanes) | The steps fill every tray, one at a time. Each piece is always in exactly one pile or tray, and is found there. Each pile and tray shows its true count, and a level with up to 60 groups has a pile for each. | Which trays and other piles are drawn, a level's totals, and the captions, buttons, search and animation. |
| Why a piece falls (mailing) | Each group that it passes through has its true size and minimum, and all but the last missed their discount. | The wording. |
| Tray labels (labels) | Each tray has one label, with its true figures, and the labels add up to the totals. | The wording and the printing. |
| Postage (statement) | Each piece has one line, with its tray and rate. The lines by level and by piece each add up to the total. | |
| Near misses (near_misses) | Just the groups within the margin are listed, with what they paid. A group has a top-up figure just when it can be topped up, and any top-up changes the postage by exactly that. | Their order and wording, and that none is repeated. |
| Downloads (statement, addressing, left_out) | Both files in tray order have each piece once, with its tray. One gives its code, level and rate. The other gives its row's cells, and `***` just when it begins a tray. The file of what's left out has each entry once, in order. | The order of codes within a tray, and writing the CSV text. |

### Only tested

The other rules in the next section are only tested, and so is all that the page shows and saves. Page tests read the screens back, and compare them with answers worked out by hand. The scripts in test/ run 50,000 pieces, and a spreadsheet too large to save, through the built page.

It isn't proved that the page never stops with an error. Any index or sum that the compiler can't prove safe is checked as it runs, so a slip there gives an error and not a wrong figure. A test uses the page at random to look for those.

## Rules and limits

### Any list

- A list can have 50,000 pieces, and an entry that would pass that is left out whole. With that many lines, the text box takes about two seconds to open or change.
- "Open a file" takes UTF-8 text of up to 10 MB. The page asks before it replaces or clears your own list.
- A repeated code or address is another piece. A code is checked for its shape, and not for whether it exists.
- The screen lists 50 entries that are left out, and "Download what's left out" has them all.

### Typed lines

- On a line with no words, every code is a piece, so `10001,43215` is two.
- `43215 x 44101` is 44,101 pieces, but it's left out if a comma or a tab follows the x. `43215 x 40, 441` is left out whole, since it might mean 40,441.
- A line with words is one address, and must end in its ZIP code. It needn't give a state, so `Invoice 12345` is a piece too. A number after Box, Room, No., Total or another word in [address.stet](site/src/rules/address.stet) isn't a ZIP code.
- An address is left out if an earlier number could be a ZIP code too, as in `Ann 43215, Bo 44101`. It's usually kept if that number is a box's or a unit's, begins a street, or could be a house's or a record's in an address that ends with its state and code.
- That guess leaves out some good addresses. In `Ann Lee MD, 12345 US 23, Piketon OH 45661`, MD looks like a state, as Co does in a firm's name. Write `#12345`, and the address is kept.
- Two joined lines are left out if an earlier code runs into a letter (`44240Bo Day`) or has a count (`43215 x 200 Bo Day`). So is `12345B Elm St`, unless # or a word such as Apt comes first.
- **Other joins may lose a piece with no report,** so begin a new line before you paste. The first code isn't seen in `442409 Elm St` or `OH44240Bo`. Each of `43215 Bo Day, Kent OH 44240`, `43215, Bo Day, Kent OH 44240` and `Ann, Kent, 44240, Bo, Akron, OH, 44303` is one piece.

### A spreadsheet's columns

- The heading row is the first filled row. Its cells, and all the others, are parted by tabs if it has one outside quotes, and otherwise by commas.
- "First row has headings" ticks itself for a heading of ZIP, ZIP code, ZIP5 or Postal code, whatever its case, spaces and underscores. The leftmost is the ZIP code column. For any other heading, tick it yourself and pick the column, since there are no results without one.
- **Semicolons, or a title above the headings, make a spreadsheet read as typed lines,** where a five-digit ID can be a piece too.
- The count column is the leftmost headed Count, Copies or Pieces. **One headed Qty has to be picked by hand,** or each row is one piece. Picking the count column for the ZIP code sets the count to None.
- A second spreadsheet under the first is read by the first one's columns.
- "Restore dropped zeros" pads a ZIP cell of three or four digits to five, but doesn't mend a ZIP+4. It also pads a typing mistake, so `4424` goes to 04424.
- Even a stray key in the heading row drops your choices, and deleting it doesn't bring them back.
- The preview has the first four filled rows. A blank or repeated heading is shown with its column's number.

### A spreadsheet's rows

- Blank rows are passed over. Any other is left out if it has more or fewer cells than the heading row, if its ZIP cell isn't one ZIP code or ZIP+4, if its count isn't a whole number from 1 up, or if there's no room for it. The first of those is reported, and the screen shows any cell at fault. A count may have commas only at its thousands.
- A cell that begins with a quote must end with one, and may hold separators, line breaks and doubled quotes. If it doesn't, the row's first line is left out, and reading goes on from the next. Any other quote is ordinary text. A broken heading row gives no columns to pick, and the page says why.
- Rows with ditto marks (`"`) are left out, as is any quoted cell of several lines that both begins and ends with a line break or a separator. **But a later stray quote, as in `5"`, can close a ditto mark or an open quote,** which makes one row of several with no report.
- A piece's address is its row's other filled cells, untrimmed and joined by commas. A long one scrolls.

### Rates and trays

- Rates are in tenths of a cent, and no total is rounded. There are no results while the card has a mistake, such as a broader level that's cheaper or a prefix in two regions.
- While all four rates are the sample's amounts, however they're typed, the page warns that prices are made up. So do the labels, any printout and the download in tray order. **Changing one rate ends the warning for all four.**
- A minimum applies to the group, so 201 pieces in trays of 200 all keep the discount. No piece is held back to help a broader group qualify, even where that would be cheaper.
- Keeping codes whole is off on the sample card, and on a card saved before that option existed. When it's on, no later code goes back to a closed tray, but one may join a split code's last tray. A code can be split only if the 5-digit minimum is above a broader tray's capacity.
- A code can fall within several labels' ranges, even with codes kept whole. Look a piece up under Postage to be sure of its tray.

### The sorting floor

- Changing the list, a choice about its columns or the card starts the steps over.
- A crowded level draws 60 piles and about a dozen trays, and counts the others.
- The search offers eight matches at most, and doesn't say when there are more. It offers just the first piece of each row, and of each code with no address. It misses a name that's in two cells, or that has a tab in a typed line.

### Near misses

- A near miss is within 10% of its minimum, rounded up to a whole piece. A slider changes that.
- A group can be topped up if there are codes for its missing pieces such that none would earn a more local discount first. Any five digits count as a code, and the limit on a list's size is ignored. Any other group says "Can't be topped up", and sorts last.

### Downloads

- The download in tray order, and that of what's left out, put a `'` before anything that a spreadsheet program would run or change, such as a leading zero.
- addressing.csv is for a printer, and only a spreadsheet has one. It has the customer's columns, then Tray, Piece and Tray break, parted by commas, in UTF-8 with no byte order mark. Its cells have no `'` added, so a spreadsheet program may run one as a formula.
- **addressing.csv, opened as a list, multiplies its counts,** since it has a row for each piece and each keeps its count cell.

### Saving

- The browser keeps the list, the choices about its columns and the rate card. Two tabs share one job, so a list that's typed in one replaces the other's.
- Every change that can't be saved gets a notice, even if the last was dismissed. The notice goes when all is saved.
- There's room for about 5 MB. A larger list is still sorted, but a reload brings back the last list that was saved, with its own choices and the same pieces.
- If there's room to save a list but not a choice about it, the notice is shown, and a reload brings back the list without that choice.

## Changing the code

    stet prove --thorough              # proves the claims
    stet test --thorough --scripts     # runs the tests, which need Chromium and Python
    stet release                       # writes the site to site/dist

In site/src, saving.stet keeps what the clerk typed, and job.stet works out the rest with the plain functions in rules/. The screens are in inputs/, floor/ and results/. The page tests share pages.tests, and the scripts share test/browser.py.

In rules/, each promise stands beside its code, as a claim or as a `pub proof fn` that compares calls. The words that it uses are defined near it, or in a `_spec` file when there are many. Every lemma is in proofs/, with the words that only proofs need, so you can skip that folder to learn what's promised.

The page uses Stet's look, data table, tabs, dialog, toasts, tooltips, shortcuts, combobox, file button and icons. It does without these parts:

- The list is a plain text area, since code_view's `CodeField` takes over Tab and Enter.
- A column is picked from a plain select, since there are seldom enough to need a combobox.
- The unsaved notice is the look's alert. A slot's own doesn't come back once it's dismissed, and a toast can be taken down only if it has a second button.
- rows.stet reads a spreadsheet, since csv's readers can't go on after a broken quote.
