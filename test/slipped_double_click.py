#!/usr/bin/env python3
"""A double click whose second click slips onto the next borrower counts once.

A page test can't move the pointer inside a double click, so this drives Chromium itself. It's the
one test that fails without the click listener in site/src/double_click.stet.
"""

import functools
import http.server
import json
import os
import shutil
import signal
import subprocess
import sys
import tempfile
import threading
import time


class Browser:
    """One tab, driven over Chromium's debugging pipes."""

    def __init__(self, program, profile):
        command = 'exec "$@" 3<&0 4>&1 </dev/null >/dev/null 2>&1'
        flags = ["--headless", "--no-sandbox", "--remote-debugging-pipe", "--window-size=1366,1200"]
        self.process = subprocess.Popen(
            ["sh", "-c", command, "sh", program, *flags, f"--user-data-dir={profile}"],
            stdin=subprocess.PIPE,
            stdout=subprocess.PIPE,
        )
        self.sent = 0
        self.session = {}

    def open(self, url):
        tab = self.call("Target.createTarget", url=url)
        self.session = self.call("Target.attachToTarget", flatten=True, **tab)

    def call(self, method, **params):
        self.sent += 1
        request = {"id": self.sent, "method": method, "params": params, **self.session}
        self.process.stdin.write(json.dumps(request).encode() + b"\0")
        self.process.stdin.flush()
        while True:
            text = b""
            while (byte := self.process.stdout.read(1)) != b"\0":
                assert byte, "Chromium has stopped"
                text += byte
            reply = json.loads(text)
            if reply.get("id") == self.sent:
                return reply.get("result", {})

    def read(self, expression):
        """Waits until the expression has a value, and gives that."""
        while True:
            reply = self.call("Runtime.evaluate", expression=expression, returnByValue=True)
            if value := reply.get("result", {}).get("value"):
                return value
            time.sleep(0.1)

    def click(self, x, y, count):
        for kind in ["mousePressed", "mouseReleased"]:
            self.call(
                "Input.dispatchMouseEvent", type=kind, x=x, y=y, button="left", clickCount=count
            )
        time.sleep(0.1)


def check(browser):
    borrower = "document.querySelector('.borrowers [aria-pressed=true] .name')?.textContent"
    assert browser.read(borrower) == "Marlow Holdings"

    # The second row starts where the first one ends.
    row = browser.read(
        "document.querySelectorAll('.borrowers button')[1].getBoundingClientRect().toJSON()"
    )
    x, edge = row["x"] + 40, row["y"]
    browser.click(x, edge - 2, count=1)
    browser.click(x, edge + 2, count=2)
    assert browser.read(borrower) == "Marlow Holdings", "the second click moved the loan"

    time.sleep(1)
    browser.click(x, edge + 2, count=1)
    assert browser.read(borrower) == "Marlow Foods", "a click of its own should move the loan"


def main():
    program = os.environ.get("CHROME_PATH") or shutil.which("chromium")
    assert program, "Put chromium on PATH, or set CHROME_PATH."
    signal.signal(signal.SIGALRM, lambda *_: sys.exit("The page didn't answer in time."))
    signal.alarm(120)

    files = functools.partial(http.server.SimpleHTTPRequestHandler, directory=os.environ["SITE"])
    server = http.server.ThreadingHTTPServer(("127.0.0.1", 0), files)
    threading.Thread(target=server.serve_forever, daemon=True).start()
    with tempfile.TemporaryDirectory(ignore_cleanup_errors=True) as profile:
        browser = Browser(program, profile)
        try:
            browser.open(f"http://127.0.0.1:{server.server_port}/")
            check(browser)
        finally:
            browser.process.terminate()
            browser.process.wait()


main()
