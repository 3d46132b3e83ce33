#!/usr/bin/env python3
"""Runs lists of 50,000 pieces through the built page in Chromium, and visits every screen.

The page's totals, and a spreadsheet's downloads, have to match ones that are worked out here.
Times are printed, but not judged.
"""
import collections
import csv
import functools
import http.server
import io
import json
import os
import queue
import random
import shutil
import signal
import subprocess
import sys
import tempfile
import threading

PIECES = 50_000
MILLS = [372, 407, 433, 468]

# This page loads the job into storage, works the real page in a frame, and posts what it saw.
DRIVER = """<!doctype html><body><script type="module">
const job = await (await fetch("/job")).json();
for (const key in job) localStorage.setItem(key, JSON.stringify(job[key]));
const frame = Object.assign(document.createElement("iframe"), { width: 1400, height: 900 });
const all = selector => [...frame.contentDocument.querySelectorAll(selector)];
const press = text => all("button, [role=tab]").find(it => it.textContent == text).click();
const report = { ms: {}, files: {} };

async function time(name, shown, act = () => press(name)) {
  const start = performance.now();
  act();
  do await new Promise(done => setTimeout(done, 5)); while (!all(shown)[0]?.offsetHeight);
  report.ms[name] = Math.round(performance.now() - start);
}

function type(selector, text) {
  const [field] = all(selector);
  field.focus();
  field.value += text;
  field.dispatchEvent(new Event("input", { bubbles: true }));
}

// If the screen has this button, its file goes in the report and not on the disk.
async function download(name) {
  if (!all("button").some(it => it.textContent == name)) return;
  let file;
  frame.contentWindow.URL.createObjectURL = blob => { file = blob; return "#"; };
  frame.contentWindow.HTMLAnchorElement.prototype.click = () => {};
  await time(name, "main");
  report.files[name] = await file.text();
}

try {
  await time("load", ".lane", () => { frame.src = "/"; document.body.append(frame); });
  await time("Next level", "#lane-prefix .count, .tray.filled", () => all(".by-level")[0].click());
  await time("search", "main", () => type("[role=combobox]", "no such name"));
  await time("Tray labels", ".tray-label");
  await time("Postage", ".pieces td");
  await download("Download for addressing");
  await time("Near misses", ".misses");
  await time("Rate card", ".region");
  await time("Mailing list", "textarea");
  await download("Download what's left out");
  await time("keystroke", "textarea", () => type("textarea", " "));
  const [box] = all("textarea");
  box.blur();
  report.overflow = frame.contentWindow.getComputedStyle(box).textOverflow;
  report.totals = all(".totals dd").slice(0, 3).map(it => it.textContent);
} catch (error) {
  report.totals = String(error);
}
fetch("/report", { method: "POST", body: JSON.stringify(report) });
</script>"""


def trays_for(group, capacity, keeps_codes_whole):
    trays, room = 0, 0
    for _, count in sorted(collections.Counter(group).items()):
        if keeps_codes_whole and count > room:
            room = 0
        while count > room:
            trays, room = trays + 1, room + capacity
        room -= count
    return trays


def expected_totals(codes, minimum, capacity, keeps_codes_whole):
    groupings = [lambda code: code, lambda code: code[:3], lambda code: code[0], lambda _: ""]
    waiting, trays, mills = codes, 0, 0
    for group_of, rate, least in zip(groupings, MILLS, [minimum] * 3 + [1]):
        groups = collections.defaultdict(list)
        for code in waiting:
            groups[group_of(code)].append(code)
        trayed = [group for group in groups.values() if len(group) >= least]
        trays += sum(trays_for(group, capacity, keeps_codes_whole) for group in trayed)
        mills += sum(map(len, trayed)) * rate
        waiting = [code for code in waiting if len(groups[group_of(code)]) < least]
    return [f"{len(codes):,}", f"{trays:,}", f"${mills // 1000:,}.{mills % 1000:03}"]


def saved_job(lines, minimum, capacity, keeps_codes_whole):
    terms = [{"rate": f"0.{rate}", "minimum": str(minimum), "capacity": str(capacity)} for rate in MILLS]
    regions = [{"id": n, "name": f"Area {n}", "prefixes": f"{n}00-{n}99"} for n in range(10)]
    card = {"terms": terms, "regions": regions, "keeps_codes_whole": keeps_codes_whole}
    return {"list": "\n".join(lines), "rate-card": card}


class Handler(http.server.SimpleHTTPRequestHandler):
    def do_GET(self):
        if self.path not in ("/driver", "/job"):
            return super().do_GET()
        self.send_response(200)
        self.send_header("Content-Type", "text/html")
        self.end_headers()
        self.wfile.write((self.server.driver if self.path == "/driver" else json.dumps(self.server.job)).encode())

    def do_POST(self):
        body = self.rfile.read(int(self.headers["Content-Length"]))
        self.send_response(204)
        self.end_headers()
        self.server.reports.put(json.loads(body))

    def log_message(self, *_):
        pass


def run_in_browser(chromium, server):
    with tempfile.TemporaryDirectory(ignore_cleanup_errors=True) as profile:
        flags = ["--headless", "--no-sandbox", "--disable-background-networking"]
        address = f"http://127.0.0.1:{server.server_port}/driver"
        command = [chromium, *flags, f"--user-data-dir={profile}", address]
        browser = subprocess.Popen(command, stderr=subprocess.DEVNULL, start_new_session=True)
        try:
            return server.reports.get(timeout=120)
        finally:
            os.killpg(browser.pid, signal.SIGKILL)
            browser.wait()


def check_job(name, chromium, server, lines, codes, minimum, capacity, keeps_codes_whole=False):
    """Returns the rows of each file that was downloaded."""
    server.job = saved_job(lines, minimum, capacity, keeps_codes_whole)
    report, expected = run_in_browser(chromium, server), expected_totals(codes, minimum, capacity, keeps_codes_whole)
    files = report.pop("files")
    print(f"{name}: {report}")
    if report["totals"] != expected:
        sys.exit(f"The totals should be {expected}.")
    if report["overflow"] != "clip":
        sys.exit("Without the focus, the list's box shouldn't hide long lines behind an ellipsis.")
    return {button: list(csv.reader(io.StringIO(text))) for button, text in files.items()}


def check_spreadsheet(chromium, server):
    headings = "ID,First,Last,Street,Unit,City,State,ZIP,Email,Member".split(",")
    rows = [f"{n},Ann,Lee,{n} Elm St,,Columbus,OH,43215,ann{n}@example.com,10234" for n in range(PIECES + 60)]
    lines = [",".join(headings), *rows]
    files = check_job("a spreadsheet with 60 rows too many", chromium, server, lines, ["43215"] * PIECES, 150, 200)

    in_tray_order = [
        [*row.split(","), str(at // 200 + 1), str(at + 1), "" if at % 200 else "***"]
        for at, row in enumerate(rows[:PIECES])
    ]
    if files["Download for addressing"] != [[*headings, "Tray", "Piece", "Tray break"], *in_tray_order]:
        sys.exit("The addressing file should have the first 50,000 rows, 200 to a tray.")

    advice = "It would take the list past 50,000 pieces."
    left_out = [[str(line), lines[line - 1], advice] for line in range(50_002, 50_062)]
    if files["Download what's left out"] != [["Line", "Entry", "Problem"], *left_out]:
        sys.exit("Lines 50,002 to 50,061 should be left out.")


def serve(driver):
    """Returns Chromium's path, and a server of the built page and this driver."""
    chromium = os.environ.get("CHROME") or os.environ.get("CHROME_PATH") or shutil.which("chromium")
    if not chromium:
        with open(os.environ["SKIP_FILE"], "w") as file:
            file.write("Chromium isn't installed.")
        sys.exit()

    handler = functools.partial(Handler, directory=os.environ["SITE"])
    server = http.server.ThreadingHTTPServer(("127.0.0.1", 0), handler)
    server.driver, server.reports = driver, queue.Queue()
    threading.Thread(target=server.serve_forever, daemon=True).start()
    return chromium, server


def main():
    chromium, server = serve(DRIVER)
    random.seed(1)
    around_ohio = [f"{int(random.gauss(44_000, random.choice([40, 900]))):05}" for _ in range(PIECES)]
    all_different = [f"{code:05}" for code in random.sample(range(100_000), PIECES)]
    for name, address, codes, minimum, capacity in [
        ("addresses around Ohio", "Ann Lee, 9 Elm St, Kent OH ", around_ohio, 150, 200),
        ("a pile and a tray for each piece", "", all_different, 2, 1),
        ("hundreds of prefixes to top up", "", all_different, 55, 200),
    ]:
        check_job(name, chromium, server, [address + code for code in codes], codes, minimum, capacity)
    for name, minimum, capacity in [("codes kept whole", 150, 200), ("codes that no tray can hold", 1000, 12)]:
        check_job(name, chromium, server, around_ohio, around_ohio, minimum, capacity, keeps_codes_whole=True)
    check_spreadsheet(chromium, server)


if __name__ == "__main__":
    main()
