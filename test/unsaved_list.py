#!/usr/bin/env python3
"""Opens spreadsheets of 5.5 MB, which Chromium won't save, in the built page, and reloads."""
import sys

sys.dont_write_bytecode = True
from largest_list import run_in_browser, serve

# This page works the real one in a frame, and posts what it showed at each `look`.
DRIVER = """<!doctype html><body><script type="module">
const files = await (await fetch("/job")).json();
const frame = Object.assign(document.createElement("iframe"), { width: 1400, height: 900 });
const all = selector => [...frame.contentDocument.querySelectorAll(selector)];
const named = (selector, text) => all(selector).find(it => it.textContent.includes(text));
const field = label => named("label", label)?.querySelector("input, select");
const pause = () => new Promise(done => setTimeout(done, 50));
const seen = [];

async function until(condition) {
  do await pause(); while (!condition());
}

async function press(text) {
  await until(() => named("button, [role=tab]", text));
  named("button, [role=tab]", text).click();
  await pause();
}

async function reload() {
  await new Promise(done => { frame.onload = done; frame.src = "/"; document.body.append(frame); });
  await until(() => { named("[role=tab]", "Mailing list")?.click(); return all("textarea")[0]; });
}

async function enter(element, changes) {
  Object.assign(element, changes);
  for (const name of ["input", "change"]) element.dispatchEvent(new Event(name, { bubbles: true }));
  await pause();
}

async function open(text) {
  const transfer = new DataTransfer();
  transfer.items.add(new File([text], "list.csv", { type: "text/csv" }));
  await enter(all("input[type=file]")[0], { files: transfer.files });
  await press("Replace it");
  await until(() => all("textarea")[0].value == text);
}

function look() {
  const totals = all(".totals dd").slice(0, 3).map(it => it.textContent);
  const zeros = field("Restore dropped zeros")?.checked ? ["zeros"] : [];
  const notice = named("[role=alert]", "couldn't be saved") ? ["notice"] : [];
  seen.push([...totals, ...zeros, ...notice].join(" "));
}

try {
  await reload();
  await enter(all("textarea")[0], { value: files.two_zips });
  await enter(field("ZIP code column"), { value: "2" });
  await enter(field("Count column"), { value: "3" });
  look();
  await open(files.large);
  await enter(field("Restore dropped zeros"), { checked: true });
  look();
  await reload();
  look();

  await enter(all("textarea")[0], { value: "43215 x 300" });
  await open(files.large);
  look();
  await press("Dismiss");
  look();
  await open(files.shorter);
  look();
  await reload();
  look();
} catch (error) {
  seen.push(String(error));
}
fetch("/report", { method: "POST", body: JSON.stringify(seen) });
</script>"""

EXPECTED = [
    "400 2 $148.800",
    "50,000 252 $20,350.000 zeros notice",
    "400 2 $148.800",
    "50,000 252 $20,350.000 notice",
    "50,000 252 $20,350.000",
    "49,000 247 $19,943.000 notice",
    "300 2 $111.600",
]


def spreadsheet(size):
    rows = [
        f"{n},Ann,Lee,Buckeye Paper and Envelope Company,{n} Elm St,Kent,OH,{43000 + n % 900},ann{n}@example.com,330-555-0100"
        for n in range(size)
    ]
    return "\n".join(["ID,First,Last,Company,Street,City,State,ZIP,Email,Phone", *rows])


chromium, server = serve(DRIVER)
server.job = {
    "two_zips": "Name,ZIP,Mailing ZIP,Qty\nAnn,43215,44240,200\nBo,43215,44107,200",
    "large": spreadsheet(50_000),
    "shorter": spreadsheet(49_000),
}
seen = run_in_browser(chromium, server)
if seen != EXPECTED:
    sys.exit(f"The page should have shown {EXPECTED}, and not {seen}.")
