"""What the scripts share: a server for the built page, and a Chromium that works it.

A script gives `run` its steps, in JavaScript, and a job. The steps can use what's in driver.js, and
what they return is the report.
"""
import functools
import http.server
import json
import os
import pathlib
import queue
import shutil
import signal
import subprocess
import sys
import tempfile
import threading

BASICS = pathlib.Path(__file__).with_name("driver.js").read_text()


class Handler(http.server.SimpleHTTPRequestHandler):
    def do_GET(self):
        if self.path not in self.server.pages:
            return super().do_GET()
        self.send_response(200)
        self.send_header("Content-Type", "text/html")
        self.end_headers()
        self.wfile.write(self.server.pages[self.path].encode())

    def do_POST(self):
        body = self.rfile.read(int(self.headers["Content-Length"]))
        self.send_response(204)
        self.end_headers()
        self.server.outcomes.put(json.loads(body))

    def log_message(self, *_):
        pass


def find_chromium():
    """Returns its path, or else ends the script as skipped."""
    chromium = os.environ.get("CHROME") or os.environ.get("CHROME_PATH") or shutil.which("chromium")
    if not chromium:
        pathlib.Path(os.environ["SKIP_FILE"]).write_text("Chromium isn't installed.")
        sys.exit()
    return chromium


def outcome_from(chromium, server):
    with tempfile.TemporaryDirectory(ignore_cleanup_errors=True) as profile:
        flags = ["--headless", "--no-sandbox", "--disable-background-networking"]
        address = f"http://127.0.0.1:{server.server_port}/driver"
        command = [chromium, *flags, f"--user-data-dir={profile}", address]
        browser = subprocess.Popen(command, stderr=subprocess.DEVNULL, start_new_session=True)
        try:
            return server.outcomes.get(timeout=120)
        finally:
            os.killpg(browser.pid, signal.SIGKILL)
            browser.wait()


def run(steps, job):
    """Takes the steps in a browser with nothing stored, and returns their report."""
    chromium = find_chromium()
    driver = f'<!doctype html><body><script type="module">{BASICS}\ndrive(async job => {{{steps}}});</script>'
    handler = functools.partial(Handler, directory=os.environ["SITE"])
    with http.server.ThreadingHTTPServer(("127.0.0.1", 0), handler) as server:
        server.pages, server.outcomes = {"/driver": driver, "/job": json.dumps(job)}, queue.Queue()
        threading.Thread(target=server.serve_forever, daemon=True).start()
        outcome = outcome_from(chromium, server)
        server.shutdown()
    if "error" in outcome:
        sys.exit(f"The steps stopped with {outcome['error']}")
    return outcome["report"]
