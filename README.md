# Presorting a Mailing

A web page that steps a mailing list into trays. It gathers full ZIP codes first, then three-digit prefixes, then regions, and sends the rest mixed. It shows why each leftover piece falls to a dearer rate. There's no server, and the list and the rate card are kept in the browser.

It's written in Stet, whose pages are experimental. It has been tried only in Chromium.

    stet run --watch                   # serves the page
    stet prove --thorough              # proves its claims
    stet test --thorough --scripts     # runs its tests, which need Chromium and Python
    stet release                       # writes the site to site/dist

## Using it

It opens with a made-up Ohio mailing. Its prices aren't the Postal Service's, and its labels aren't in the Postal Service's format.

1. **Mailing list.** Paste ZIP codes, counts such as `43215 x 40`, or one-line addresses that end in a ZIP code. What can't be read is listed and left out, and every screen says so.
2. **Rate card.** Enter each level's rate, tray capacity and minimum, and each region's prefixes.
3. **Sorting floor.** Step by tray (T) or by level (L), go back (with Shift), or play (P). Click a pile or a tray, or search, to follow one piece.
4. **Tray labels, Postage and Near misses** have the results. You can print the labels, download the pieces in tray order, and see what topping up a near miss would save or cost.

## The rules that it keeps

These are **proved** of `presort`, in [presort.stet](site/src/rules/presort.stet), for any pieces and any rate card, whenever it returns:

- Every piece ends in exactly one tray.
- No tray is empty, or exceeds its level's capacity.
- A piece goes with its own group, at the most local level where that group meets the minimum. Only the pieces that fell that far count toward it.
- The trays for a discounted destination hold at least its minimum between them. Pieces in no region never get the regional rate.
- Total postage is exactly the sum of each piece's rate.

Those claims and the code look up a level's rate, minimum and capacity, and a ZIP code's group, with the same small functions. That those return the right entries is only tested.

All the rest is **only tested**:

- Reading the list and the rate card, and keeping them through a reload.
- The steps, the piles, and the counts and reasons in a piece's journey.
- The labels, the statement and the download.
- The near misses. A top-up's figure is compared with sorting the whole mailing again.
- What the page shows. Page tests read it back and compare it with answers worked out by hand, and [a script](test/largest_list.py) checks the built page's totals for 50,000 pieces.

## Where the brief was silent

- **A minimum applies to a group, and not to each tray.** A group of 201 with trays of 200 fills two trays, and the odd piece keeps the discount. A tariff that wants each tray to meet the minimum would need a different rule.
- The most local level always wins. No piece is held back to help a broader group qualify, even where that would be cheaper.
- Rates are in tenths of a cent, and no total is rounded.
- A broader level can't be cheaper than a more local one, and a prefix can be in only one region. While the rate card has a mistake, the page shows no results.
- A near miss is within 10% of its minimum, rounded up to a whole piece. A slider changes that.
- A repeated code or address is another piece. A code is checked for its shape, and not for whether it exists.
- Changing the list or the card starts the steps over.
- A list can have 50,000 pieces. With that many separate lines, the list's text box takes about two seconds to open or change. A crowded level draws 60 piles and about a dozen trays, and counts the others.

## The code

In site/src, rules/ has plain functions with no vars or views, and job.stet has what the clerk typed. The screens are in inputs/, floor/ and results/.

The page uses Stet's look, data table, tabs, dialog, toasts, tooltips, shortcuts, combobox, file button and icons. The list is a plain text area and not extra/code_view's `CodeField`, which takes over Tab and Enter to indent code. Instead of line numbers, each entry that's left out has a link to its line.
