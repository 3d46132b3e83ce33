#!/usr/bin/env python3
"""Runs lists of 50,000 pieces through the built page in Chromium, and visits every screen.

The page's totals, and a spreadsheet's downloads, have to match ones that are worked out here.
Times are printed, but not judged.
"""
import collections
import csv
import io
import random
import sys

sys.dont_write_bytecode = True
import browser

PIECES = 50_000
MILLS = [372, 407, 433, 468]

# These put the job in storage, and time each screen.
STEPS = """
for (const key in job) localStorage.setItem(key, JSON.stringify(job[key]));
const report = { ms: {}, files: {} };

async function time(name, shown, act = () => button(name).click()) {
  const start = performance.now();
  act();
  await until(() => all(shown)[0]?.offsetHeight);
  report.ms[name] = Math.round(performance.now() - start);
}

function type(selector, text) {
  const [field] = all(selector);
  field.focus();
  enter(field, { value: field.value + text });
}

// If the screen has this button, its file goes in the report and not on the disk.
async function download(name) {
  if (!button(name)) return;
  let file;
  frame.contentWindow.URL.createObjectURL = blob => { file = blob; return "#"; };
  frame.contentWindow.HTMLAnchorElement.prototype.click = () => {};
  await time(name, "main");
  report.files[name] = await file.text();
}

await time("load", ".lane", load);
await time("Next level", "#lane-prefix .count, .tray.filled", () => all(".by-level")[0].click());
await time("search", "main", () => type("[role=combobox]", "no such name"));
await time("Tray labels", ".tray-label");
await time("Postage", ".pieces td");
await download("Download for addressing");
await time("Near misses", ".misses");
await time("Rate card", ".region");
await time("Mailing list", "textarea");
await download("Download what's left out");
await time("keystroke", "textarea", () => type("textarea", " "));
const [textBox] = all("textarea");
textBox.blur();
report.overflow = frame.contentWindow.getComputedStyle(textBox).textOverflow;
report.totals = totals();
return report;
"""


def trays_for(group, capacity, keeps_codes_whole):
    trays, room = 0, 0
    for _, count in sorted(collections.Counter(group).items()):
        if keeps_codes_whole and count > room:
            room = 0
        while count > room:
            trays, room = trays + 1, room + capacity
        room -= count
    return trays


def expected_totals(codes, minimum, capacity, keeps_codes_whole):
    groupings = [lambda code: code, lambda code: code[:3], lambda code: code[0], lambda _: ""]
    waiting, trays, mills = codes, 0, 0
    for group_of, rate, least in zip(groupings, MILLS, [minimum] * 3 + [1]):
        groups = collections.defaultdict(list)
        for code in waiting:
            groups[group_of(code)].append(code)
        trayed = [group for group in groups.values() if len(group) >= least]
        trays += sum(trays_for(group, capacity, keeps_codes_whole) for group in trayed)
        mills += sum(map(len, trayed)) * rate
        waiting = [code for code in waiting if len(groups[group_of(code)]) < least]
    return [f"{len(codes):,}", f"{trays:,}", f"${mills // 1000:,}.{mills % 1000:03}"]


def saved_job(lines, minimum, capacity, keeps_codes_whole):
    terms = [{"rate": f"0.{rate}", "minimum": str(minimum), "capacity": str(capacity)} for rate in MILLS]
    regions = [{"id": n, "name": f"Area {n}", "prefixes": f"{n}00-{n}99"} for n in range(10)]
    card = {"terms": terms, "regions": regions, "keeps_codes_whole": keeps_codes_whole}
    return {"list": "\n".join(lines), "rate-card": card}


def check_job(name, lines, codes, minimum, capacity, keeps_codes_whole=False):
    """Returns the rows of each file that was downloaded."""
    report = browser.run(STEPS, saved_job(lines, minimum, capacity, keeps_codes_whole))
    expected = expected_totals(codes, minimum, capacity, keeps_codes_whole)
    files = report.pop("files")
    print(f"{name}: {report}")
    if report["totals"] != expected:
        sys.exit(f"The totals should be {expected}.")
    if report["overflow"] != "clip":
        sys.exit("Without the focus, the list's text box shouldn't hide long lines behind an ellipsis.")
    return {button: list(csv.reader(io.StringIO(text))) for button, text in files.items()}


def check_spreadsheet():
    headings = "ID,First,Last,Street,Unit,City,State,ZIP,Email,Member".split(",")
    rows = [f"{n},Ann,Lee,{n} Elm St,,Columbus,OH,43215,ann{n}@example.com,10234" for n in range(PIECES + 60)]
    lines = [",".join(headings), *rows]
    files = check_job("a spreadsheet with 60 rows too many", lines, ["43215"] * PIECES, 150, 200)

    in_tray_order = [
        [*row.split(","), str(at // 200 + 1), str(at + 1), "" if at % 200 else "***"]
        for at, row in enumerate(rows[:PIECES])
    ]
    if files["Download for addressing"] != [[*headings, "Tray", "Piece", "Tray break"], *in_tray_order]:
        sys.exit("The addressing file should have the first 50,000 rows, 200 to a tray.")

    advice = "It would take the list past 50,000 pieces."
    left_out = [[str(line), lines[line - 1], advice] for line in range(50_002, 50_062)]
    if files["Download what's left out"] != [["Line", "Entry", "Problem"], *left_out]:
        sys.exit("Lines 50,002 to 50,061 should be left out.")


def main():
    random.seed(1)
    around_ohio = [f"{int(random.gauss(44_000, random.choice([40, 900]))):05}" for _ in range(PIECES)]
    all_different = [f"{code:05}" for code in random.sample(range(100_000), PIECES)]
    for name, address, codes, minimum, capacity in [
        ("addresses around Ohio", "Ann Lee, 9 Elm St, Kent OH ", around_ohio, 150, 200),
        ("a pile and a tray for each piece", "", all_different, 2, 1),
        ("hundreds of prefixes to top up", "", all_different, 55, 200),
    ]:
        check_job(name, [address + code for code in codes], codes, minimum, capacity)
    for name, minimum, capacity in [("codes kept whole", 150, 200), ("codes that no tray can hold", 1000, 12)]:
        check_job(name, around_ohio, around_ohio, minimum, capacity, keeps_codes_whole=True)
    check_spreadsheet()


if __name__ == "__main__":
    main()
