"""Turns strokes.txt into site/fallback-thai.woff. Run it after changing a letter."""
import math
import re
import struct
import zlib
from pathlib import Path

HERE = Path(__file__).parent
SCALE, PEN, LOOP, BEARING = 5.2, 6.2, 12.5, 17
ASCENT, DESCENT = 1140, 350

# A shaper looks in these private code points for marks that are lowered onto a bare consonant, or
# moved left of a tall one. Each is the mark that it copies, and how far to move that.
TONES = range(0xE48, 0xE4D)
VARIANTS = {
    **{0xF701 + i: (0xE34 + i, -24, 0) for i in range(4)},
    **{0xF705 + i: (tone, -32, -50) for i, tone in enumerate(TONES)},
    **{0xF70A + i: (tone, 0, -50) for i, tone in enumerate(TONES)},
    **{0xF710 + i: (mark, -28, 0) for i, mark in enumerate([0xE31, 0xE4D, 0xE47])},
    **{0xF713 + i: (tone, -28, 0) for i, tone in enumerate(TONES)},
}


def arc(x, y, radius, start, turn, steps):
    angles = (start + turn * step / steps for step in range(steps + 1))
    return [(x + radius * math.cos(a), y + radius * math.sin(a)) for a in angles]


def thicken(points):
    """The clockwise outline that a round pen leaves along a smooth line."""
    def side(line):
        edge = []
        for i, (x, y) in enumerate(line):
            (x0, y0), (x1, y1) = line[max(i - 1, 0)], line[min(i + 1, len(line) - 1)]
            left = math.atan2(y1 - y0, x1 - x0) + math.pi / 2
            edge.append((x + PEN * math.cos(left), y + PEN * math.sin(left)))
        return edge + arc(x, y, PEN, left, -math.pi, 4)[1:-1]

    return side(points) + side(points[::-1])


def curve(start, control, end):
    return [
        tuple((1 - t) ** 2 * a + 2 * t * (1 - t) * b + t * t * c for a, b, c in zip(start, control, end))
        for t in (step / 7 for step in range(8))
    ]


def outlines(strokes):
    for command, numbers in re.findall(r"([MLQO])([^MLQO]+)", strokes):
        numbers = [int(number) for number in numbers.split()]
        end = numbers[-2:]
        if command == "O":
            yield arc(*end, LOOP + PEN - 1, 0, -math.tau, 16)[1:]
            yield arc(*end, LOOP - PEN + 1, 0, math.tau, 12)[1:]
        elif command == "L":
            yield thicken([at, end])
        elif command == "Q":
            yield thicken(curve(at, numbers[:2], end))
        at = end


def glyph(width, strokes, right=0, up=0):
    """A letter's advance, its left edge and its entry in the glyf table."""
    right += BEARING if width else -BEARING
    contours = list(outlines(strokes))
    xs = [round((x + right) * SCALE) for contour in contours for x, _ in contour]
    ys = [round((y + up + PEN) * SCALE) for contour in contours for _, y in contour]
    ends = [sum(map(len, contours[: i + 1])) - 1 for i in range(len(contours))]
    steps = [b - a for values in (xs, ys) for a, b in zip([0] + values, values)]
    entry = shorts(len(contours), min(xs), min(ys), max(xs), max(ys), *ends, 0)
    entry += b"\1" * len(xs) + shorts(*steps)
    return round((width + 2 * BEARING) * SCALE) if width else 0, min(xs), padded(entry)


def shorts(*values):
    return b"".join(struct.pack(">H", value & 0xFFFF) for value in values)


def padded(data):
    return data + bytes(-len(data) % 4)


def tables(glyphs):
    codes = sorted(glyphs)
    rows = [(500, 0, b"")] + [glyphs[code] for code in codes]
    offsets = [sum(len(row[2]) for row in rows[:i]) for i in range(len(rows) + 1)]
    groups = b"".join(struct.pack(">III", code, code, i + 1) for i, code in enumerate(codes))
    name = "Fallback Thai".encode("utf-16-be")
    return {
        "OS/2": shorts(1, 500, 400, 5, 0) + bytes(48) + b"NONE"
        + shorts(64, codes[0], codes[-1], ASCENT, -DESCENT, 0, ASCENT, DESCENT, 1, 0, 0, 0),
        "cmap": struct.pack(">HHHHIHHIII", 0, 1, 3, 10, 12, 12, 0, 16 + len(groups), 0, len(codes)) + groups,
        "glyf": b"".join(row[2] for row in rows),
        "head": shorts(1, 0, 1, 0, 0, 0, 0x5F0F, 0x3CF5, 3, 1000) + bytes(16)
        + shorts(-600, -DESCENT, 800, 1200, 0, 8, 2, 1, 0),
        "hhea": shorts(1, 0, ASCENT, -DESCENT, 0, 800, -600, -200, 800, 1, 0, 0, 0, 0, 0, 0, 0, len(rows)),
        "hmtx": b"".join(shorts(advance, left) for advance, left, _ in rows),
        "loca": struct.pack(f">{len(offsets)}I", *offsets),
        "maxp": shorts(1, 0, len(rows), 600, 40, 0, 0, 2) + bytes(16),
        "name": shorts(0, 1, 18, 3, 1, 0x409, 1, len(name), 0) + name,
        "post": shorts(3, 0) + bytes(28),
    }


def woff(tables):
    start = 44 + 20 * len(tables)
    index, body = b"", b""
    for tag, table in tables.items():
        packed = min(table, zlib.compress(table, 9), key=len)
        checksum = sum(word for word, in struct.iter_unpack(">I", padded(table))) & 0xFFFFFFFF
        index += struct.pack(">4sIIII", tag.encode(), start + len(body), len(packed), len(table), checksum)
        body += padded(packed)
    unpacked = 12 + sum(16 + len(padded(table)) for table in tables.values())
    header = struct.pack(">4sIIHHI", b"wOFF", 0x10000, start + len(body), len(tables), 0, unpacked)
    return header + bytes(24) + index + body


def main():
    lines = (HERE / "strokes.txt").read_text().splitlines()
    fields = [line.split(" ", 2) for line in lines if not line.startswith("#")]
    letters = {int(code, 16): (int(width), strokes) for code, width, strokes in fields}
    glyphs = {code: glyph(*letter) for code, letter in letters.items()}
    glyphs |= {code: glyph(*letters[mark], right, up) for code, (mark, right, up) in VARIANTS.items()}
    (HERE.parent / "site/fallback-thai.woff").write_bytes(woff(tables(glyphs)))


if __name__ == "__main__":
    main()
