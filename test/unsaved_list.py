#!/usr/bin/env python3
"""Opens spreadsheets of 5.5 MB, which Chromium won't save, in the built page, and reloads."""
import sys

sys.dont_write_bytecode = True
import browser

# These report what the page showed at each `look`.
STEPS = """
const named = (selector, text) => all(selector).find(it => it.textContent.includes(text));
const field = label => named("label", label)?.querySelector("input, select");
const settle = () => pause(50);
const seen = [];

async function press(text) {
  await until(() => button(text));
  button(text).click();
  await settle();
}

async function change(element, changes) {
  enter(element, changes);
  await settle();
}

async function reload() {
  await load();
  await until(() => { button("Mailing list")?.click(); return all("textarea")[0]; });
}

async function open(text) {
  const transfer = new DataTransfer();
  transfer.items.add(new File([text], "list.csv", { type: "text/csv" }));
  await change(all("input[type=file]")[0], { files: transfer.files });
  await press("Replace it");
  await until(() => all("textarea")[0].value == text);
}

function look() {
  const zeros = field("Restore dropped zeros")?.checked ? ["zeros"] : [];
  const notice = named("[role=alert]", "couldn't be saved") ? ["notice"] : [];
  seen.push([...totals(), ...zeros, ...notice].join(" "));
}

await reload();
await change(all("textarea")[0], { value: job.two_zips });
await change(field("ZIP code column"), { value: "2" });
await change(field("Count column"), { value: "3" });
look();
await open(job.large);
await change(field("Restore dropped zeros"), { checked: true });
look();
await reload();
look();

await change(all("textarea")[0], { value: "43215 x 300" });
await open(job.large);
look();
await press("Dismiss");
look();
await open(job.shorter);
look();
await reload();
look();
return seen;
"""

EXPECTED = [
    "400 2 $148.800",
    "50,000 252 $20,350.000 zeros notice",
    "400 2 $148.800",
    "50,000 252 $20,350.000 notice",
    "50,000 252 $20,350.000",
    "49,000 247 $19,943.000 notice",
    "300 2 $111.600",
]


def spreadsheet(size):
    rows = [
        f"{n},Ann,Lee,Buckeye Paper and Envelope Company,{n} Elm St,Kent,OH,{43000 + n % 900},ann{n}@example.com,330-555-0100"
        for n in range(size)
    ]
    return "\n".join(["ID,First,Last,Company,Street,City,State,ZIP,Email,Phone", *rows])


job = {
    "two_zips": "Name,ZIP,Mailing ZIP,Qty\nAnn,43215,44240,200\nBo,43215,44107,200",
    "large": spreadsheet(50_000),
    "shorter": spreadsheet(49_000),
}
seen = browser.run(STEPS, job)
if seen != EXPECTED:
    sys.exit(f"The page should have shown {EXPECTED}, and not {seen}.")
