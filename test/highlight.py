#!/usr/bin/env python3
"""Checks that just the largest circle's cards are framed, as Chromium draws them.

A page test can't read a color outside a canvas, so this has one take pictures, and reads those.
"""
import json
import statistics
import struct
import subprocess
import sys
import zlib

# File 3, on day 10, on each shape of desk.
LIT_SEATS = [1, 3, 5, 6, 7, 9]
WINDOWS = [(1280, 800), (375, 667), (375, 553), (667, 375)]

# WCAG asks this much of a mark that shows a control's state.
LEAST_CONTRAST = 3.0


def photograph(width, height):
    """Returns the picture, and the boxes of the blotter and of the nine cards' faces."""
    name = f"highlight-{width}-{height}"
    steps = f"""tab = open_on_day(10); tab.resize({width}, {height}); wait(2s)
        tab.screenshot("{name}")
        tab.bounding_boxes(css(".blotter, .paper .face")).map(b => [b.x, b.y, b.width, b.height])"""
    line = "; ".join(step.strip() for step in steps.splitlines())
    command = ["stet", "eval", "site/src/views/desktop.tests", "--json", "--for", "5m", line]
    report = json.loads(subprocess.run(command, stdout=subprocess.PIPE, check=True).stdout)
    blotter, *faces = json.loads(report["lines"][0]["cases"][0]["results"][0])
    assert len(faces) == 9
    return read_png(f"tmp/screenshots/{name}.png"), blotter, faces


def read_png(path):
    """Returns a function from a point to its red, green and blue."""
    with open(path, "rb") as file:
        png = file.read()
    width, height, depth, kind, _, _, interlaced = struct.unpack(">IIBBBBB", png[16:29])
    assert depth == 8 and kind in (2, 6) and not interlaced
    step = 3 if kind == 2 else 4

    packed, at = b"", 8
    while at < len(png):
        size, tag = struct.unpack(">I4s", png[at : at + 8])
        if tag == b"IDAT":
            packed += png[at + 8 : at + 8 + size]
        at += size + 12

    # A row names how its bytes are predicted. Zeros stand above the picture and to its left.
    data, stride = zlib.decompress(packed), 1 + width * step
    rows = [bytes(step + width * step)]
    for start in range(0, height * stride, stride):
        above, row = rows[-1], bytearray(step) + data[start + 1 : start + stride]
        for i in range(step, len(row)):
            row[i] = (row[i] + predict(data[start], row[i - step], above[i], above[i - step])) % 256
        rows.append(row)

    return lambda x, y: rows[1 + int(y)][(1 + int(x)) * step :][:3]


def predict(method, left, up, corner):
    if method == 4:
        return min(left, up, corner, key=lambda near: abs(left + up - corner - near))
    return (0, left, up, (left + up) // 2)[method]


def luminance(color):
    shares = [channel / 255 for channel in color]
    red, green, blue = [s / 12.92 if s <= 0.04045 else ((s + 0.055) / 1.055) ** 2.4 for s in shares]
    return 0.2126 * red + 0.7152 * green + 0.0722 * blue


def contrast(first, second):
    return (max(first, second) + 0.05) / (min(first, second) + 0.05)


def spread(start, length):
    return [start + length * (index + 0.5) / 40 for index in range(40)]


def is_inside(x, y, box):
    left, top, width, height = box
    return left <= x <= left + width and top <= y <= top + height


def sides(box):
    """The points that lie one pixel outside each side."""
    left, top, width, height = box
    across = [[(x, y) for x in spread(left, width)] for y in (top - 1, top + height + 1)]
    down = [[(x, y) for y in spread(top, height)] for x in (left - 1, left + width + 1)]
    return across + down


def mistakes(width, height):
    color_at, blotter, faces = photograph(width, height)
    background = statistics.median(
        luminance(color_at(x, y))
        for x in spread(blotter[0], blotter[2])
        for y in spread(blotter[1], blotter[3])
        if not any(is_inside(x, y, face) for face in faces)
    )

    def stands_out(point):
        return contrast(luminance(color_at(*point)), background) >= LEAST_CONTRAST

    for seat, face in enumerate(faces, start=1):
        # A Shred button and a pin can cover a third of a side, and a pin stands out by itself.
        framed = [statistics.mean(map(stands_out, side)) for side in sides(face)]
        if seat in LIT_SEATS and min(framed) < 0.6:
            yield f"seat {seat} is in the circle, but has no frame that stands out"
        if seat not in LIT_SEATS and max(framed) > 0.2:
            yield f"seat {seat} has a frame, but isn't in the circle"


found = [f"At {w} by {h}, {mistake}." for w, h in WINDOWS for mistake in mistakes(w, h)]
if found:
    sys.exit("\n".join(found))
