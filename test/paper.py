#!/usr/bin/env python3
"""Prints pages from Chromium, and checks that each takes one side of A4 or of US Letter.

It also has Chromium measure what's drawn, since only a browser knows how wide its words are.
"""
import base64
import itertools
import json
import os
import re
import shutil
import signal
import subprocess
import sys
from pathlib import Path

from helpers.program import make

PAPERS = {"A4": (210 / 25.4, 297 / 25.4), "US Letter": (8.5, 11)}  # in inches

# A page's own font, and the wide one that it gets on a machine without that.
FONTS = ["", "DejaVu Sans"]

# Lists the shapes that leave the page, and the words that touch the picture.
MISPLACED = """font => {
  const page = document.documentElement
  page.style.fontFamily = font
  const box = shape => shape.getBoundingClientRect()
  const paper = box(page), picture = page.querySelector('.picture')?.parentNode
  const isInside = a => a.left >= paper.left && a.right <= paper.right && a.top >= paper.top && a.bottom <= paper.bottom
  const touch = (a, b) => a.left < b.right && b.left < a.right && a.top < b.bottom && b.top < a.bottom
  return [
    ...[...page.querySelectorAll('text, path, circle, g rect')].filter(shape => !isInside(box(shape))),
    ...[...page.querySelectorAll('text')].filter(words => picture && touch(box(words), box(picture))),
  ].map(shape => shape.outerHTML)
}"""


class Browser:
    """One tab of a headless Chromium, which is driven through a pipe and ends when that closes."""

    def __init__(self):
        self.process = subprocess.Popen(
            "exec chromium --headless --no-sandbox --disable-background-networking --user-data-dir=profile"
            " --remote-debugging-pipe 3<&0 4>&1 >chromium.log 2>&1",
            shell=True, stdin=subprocess.PIPE, stdout=subprocess.PIPE,
        )
        self.ids, self.unread, self.tab = itertools.count(1), b"", {}
        target = self.call("Target.createTarget", url="about:blank")
        self.tab = self.call("Target.attachToTarget", **target, flatten=True)

    def call(self, method, **params):
        request = {"id": next(self.ids), "method": method, "params": params, **self.tab}
        self.process.stdin.write(json.dumps(request).encode() + b"\0")
        self.process.stdin.flush()
        while True:
            while b"\0" not in self.unread:
                self.unread += self.process.stdout.read1() or sys.exit(Path("chromium.log").read_text())
            message, _, self.unread = self.unread.partition(b"\0")
            reply = json.loads(message)
            if reply.get("id") == request["id"]:
                return reply.get("result") or sys.exit(str(reply))

    def evaluate(self, script):
        return self.call("Runtime.evaluate", expression=script, awaitPromise=True, returnByValue=True)["result"]["value"]

    def open(self, path):
        self.call("Page.navigate", url=Path(path).resolve().as_uri())
        self.evaluate("new Promise(done => document.readyState == 'complete' ? done(1) : onload = () => done(1))")

    def printed_sides(self, width, height):
        pdf = base64.b64decode(self.call("Page.printToPDF", paperWidth=width, paperHeight=height)["data"])
        return len(re.findall(rb"/Type /Page\b", pdf))

    def close(self):
        self.process.stdin.close()
        self.process.wait()


if not shutil.which("chromium"):
    Path(os.environ["SKIP_FILE"]).write_text("there's no chromium to print from")
    sys.exit()

CODES = [
    "7",
    "3-T6-L16-MY",
    "7-T6-L30-B30-N120-MY",
    "11544-T6-S6-L30-B30-N91-MY",
    "1119-T6-S2-L30-B30-N91-MY",
    "935468-T6-S12-L28-B30-N91-MY",  # the tallest widened key that a search found
    f"{2**64 - 1}-T6-S10-L30-B30-N120-MN",
    f"{2**64 - 1}-T6-S10-L30-B30-N100-MN-D2",  # the longest code, beside the widest picture
    f"{2**64 - 1}-S10-L30-B10-N100-D2",  # the longest command
    f"{2**64 - 1}-T2-S10-L30-B10-N30-D2",  # one nearly as long, on a key that's hardly shrunk
    *(f"{length}{taps}-L30-B4-N{length}-{meet}"
      for taps in ["-T2", "", "-T4", "-T5", "-T6"] for length in [1, 60, 90, 120] for meet in ["MY", "MN"]),
]

signal.alarm(300)  # In case the browser never answers.
browser, wrong = Browser(), []
for code in CODES:
    pages = [f"{code}.svg", f"{code}-key.svg"]
    make(f"--puzzle {code}", *pages)
    for page in pages:
        browser.open(page)
        for paper, size in PAPERS.items():
            if (sides := browser.printed_sides(*size)) != 1:
                wrong.append(f"{page} takes {sides} sides of {paper}")
        for font in FONTS:
            wrong += [f"{page} has misplaced {shape}" for shape in browser.evaluate(f"({MISPLACED})('{font}')")]
browser.close()
assert not wrong, "\n".join(wrong)
