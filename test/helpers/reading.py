"""Reads a page back from its SVG. Each mark's second comes from the number that's above it."""
import re
import xml.etree.ElementTree as tree

SVG = "{http://www.w3.org/2000/svg}"


def read_page(page):
    """Returns the page's text, its strip's length, and each row as {second: kind of shape}."""
    root = tree.fromstring(page)
    rows, length, second_at = {}, 0, {}
    for group in root.iter(SVG + "g"):
        if group.get("class") == "seconds":
            second_at = {int(number.get("x")): int(number.text) for number in group}
            assert list(second_at.values()) == list(range(length + 1, length + 1 + len(group)))
            length += len(group)
        elif group.get("class") in ("bucket", "tap"):
            row = rows.setdefault(group[0].text, {})
            for shape in group.findall("*[@class]"):
                x = int(shape.get("cx") or re.match(r"M(\d+)", shape.get("d"))[1])
                row[second_at[min(middle for middle in second_at if middle >= x)]] = shape.get("class")
    return " ".join(text.text for text in root.iter(SVG + "text")), length, rows


def read_paragraphs(page):
    """Returns every line or paragraph of the page's text, apart from the chart's numbers and names."""
    paragraphs = []
    for shape in tree.fromstring(page):
        lines = [text.text for text in shape.iter(SVG + "text")]
        if shape.get("class") in ("bucket", "tap"):
            assert len(lines) == 1 and re.fullmatch("Bucket|Tap [A-F]", lines[0])
        elif lines and lines != ["Second"] and shape.get("class") != "seconds":
            paragraphs.append(" ".join(lines))
    return paragraphs
