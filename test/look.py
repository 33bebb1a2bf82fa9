#!/usr/bin/env python3
"""Checks that a reader would see what solve.py reads.

That script knows a shape by its class, so it would count a mark that's white, covered, in the wrong
row or off the page. This one looks at where each shape is, and how it's painted.
"""
import math
import re
import xml.etree.ElementTree as tree

from helpers.program import make
from helpers.reading import SVG

WIDTH, HEIGHT, MARGIN = 794, 1123, 48  # A4, at 96 pixels to the inch
KEY_WIDTHS = [WIDTH, 1109, 1322]  # A big key may be drawn wider, before it's shrunk.
LEGEND = {"own": "only this tap drips", "shared": "another tap drips too", "hidden": "hidden by the blot"}


def is_dark(color):
    return color != "white" and sum(bytes.fromhex(color[1:])) < 3 * 128


def ints(shape, *names):
    return [int(shape.get(name)) for name in names]


def start(shape):
    """Returns a circle's center, or where a path begins: a drop's tip, or a blot's top left corner."""
    if shape.tag == SVG + "circle":
        return ints(shape, "cx", "cy")
    return [int(number) for number in re.match(r"M(\d+) (\d+)", shape.get("d")).groups()]


def check_symbol(shape):
    """A shared drop is hollow, a hidden one is a dot, and the others are solid drops."""
    kind = shape.get("class")
    assert (shape.tag == SVG + "circle") == (kind == "hidden")
    assert is_dark(shape.get("fill")) == (kind != "shared")
    assert float(shape.get("r")) >= 3 if kind == "hidden" else is_dark(shape.get("stroke"))


def check_row(row, middles, page_width):
    """Returns the row's top and bottom."""
    cells = row.findall(SVG + "rect")
    [(top, width, height)] = {tuple(ints(cell, "y", "width", "height")) for cell in cells}
    lefts = [int(cell.get("x")) for cell in cells]
    assert lefts == list(range(lefts[0], lefts[-1] + 1, width)) and lefts[-1] + width <= page_width
    assert [left + width // 2 for left in lefts] == middles, "a cell isn't under its number"
    assert not any(is_dark(cell.get("fill")) for cell in cells)
    assert top < int(row[0].get("y")) < top + height, "the name isn't beside its row"

    for shape in row.findall("*[@class]"):
        x, y = start(shape)
        if shape.get("class") == "blot":
            at = lefts.index(x)
            across, down = re.search(r" (\d+) 0v(\d+)", shape.get("d")).groups()
            assert (y, int(across), int(down)) == (top, width, height) and is_dark(shape.get("fill"))
        else:
            at = middles.index(x)
            assert top < y <= top + height // 2
            check_symbol(shape)
        assert list(row).index(cells[at]) < list(row).index(shape), "a cell is painted over its shape"
    return top, top + height


def check_frame(root, widths):
    """Returns the width and height that a page's shapes have to stay in, before any shrinking."""
    assert ints(root, "width", "height") == [WIDTH, HEIGHT], "the page isn't A4"
    left, top, width, height = (int(number) for number in root.get("viewBox").split())
    assert abs(width - height * WIDTH / HEIGHT) < 1 and "preserveAspectRatio" not in root.attrib, "it's shrunk unevenly"
    drawn = min(widths, key=lambda other: abs(2 * left + width - other))
    assert top == 0 and left <= 0 and abs(2 * left + width - drawn) <= 1, "it's off center"
    paper = root.find(SVG + "rect")
    assert [int(paper.get("x", 0)), *ints(paper, "width", "height")] == [left, width, height], "it isn't all white"

    # A page is shrunk only until its sides are in and its last line is above the margin. A sheet has a gap after that line.
    last_line = max(int(text.get("y")) for text in root.iter(SVG + "text"))
    assert HEIGHT <= height and last_line + MARGIN <= height
    least = math.ceil(drawn * HEIGHT / WIDTH)
    assert height == least or least < height <= last_line + 20 + MARGIN, "it's shrunk more than it needs"
    assert HEIGHT / height >= 0.6, "it's shrunk more than README.md says"
    return drawn, height


def check_page(page, widths):
    """Returns the kinds of drop that the rows show, and those that the legend explains."""
    root = tree.fromstring(page)
    page_width, page_height = check_frame(root, widths)

    bands, shown, explained = set(), set(), set()  # A band is the top and bottom of a line or a row.
    shapes = list(root)
    for at, shape in enumerate(shapes):
        kind = shape.get("class")
        if kind == "seconds":
            middles = [int(number.get("x")) for number in shape]
        elif kind in LEGEND:
            check_symbol(shape)
            assert shapes[at + 1].text == LEGEND[kind]
            explained.add(kind)

        for text in shape.iter(SVG + "text"):
            style = shape.attrib | text.attrib
            x, y, size = ints(style, "x", "y", "font-size")
            assert is_dark(style["fill"]) and size >= 10
            assert 0 < x and x + len(text.text) * size / 2 <= page_width  # A letter is about half as wide as high.
            if kind not in ("bucket", "tap"):
                bands.add((y - 10, y))

        if kind in ("bucket", "tap"):
            band = check_row(shape, middles, page_width)
            assert band not in bands, "two rows are in one place"
            bands.add(band)
            shown |= {symbol.get("class") for symbol in shape} & set(LEGEND)

    edges = [0, *(edge for band in sorted(bands) for edge in band), page_height]
    assert edges == sorted(edges), "something overlaps, or is off the page"
    return shown, explained


SETTINGS = [
    "--taps 2 --shortest 2 --longest 3 --length 1",
    *(f"--length {length} --blot {length % 7}" for length in range(10, 121)),
    *(f"--taps 5 --longest 15 --meet yes --length {length}" for length in range(1, 121, 4)),
    *(f"--taps 6 --shortest 19 --longest 30 --blot {blot} --meet yes" for blot in range(31)),
    *(f"--taps 6 --shortest 2 --longest 30 --blot 30 --length 120 --meet {meet}" for meet in ["yes", "no"]),
    "--taps 2 --shortest 10 --longest 30 --blot 30 --length 100 --level medium",
    *(f"--taps {taps} --shortest 2 --longest 30 --blot 30 --length {length} --meet yes" for taps in [5, 6] for length in range(60, 121)),
]

ever_shown = set()
for seed, setting in enumerate(SETTINGS):
    options = f"--seed {2**64 - 1 - seed} {setting}"  # The longest numbers make the longest lines.
    print(options)
    sheet, key = make(options)
    assert check_page(sheet, [WIDTH]) == (set(), set())
    shown, explained = check_page(key, KEY_WIDTHS)
    assert shown <= explained
    ever_shown |= shown
assert ever_shown == set(LEGEND), "some kind of drop was never drawn"
