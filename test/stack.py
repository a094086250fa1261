#!/usr/bin/env python3
"""Runs the built program, $PROGRAM, on a stack of files in which each letter has its own noise, and
compares every mark's group and distance with a plain grouping that shares no code with it."""
import collections
import math
import os
import random
import subprocess

FILES, LINES, LETTERS_PER_LINE = 6, 25, 40
CELL = 48

# A shape is one number, with the pixel in column x of row y at bit (y + 1) * PITCH + x + 1.
PITCH = 64
rng = random.Random(1)

Shape = collections.namedtuple("Shape", "width height holes ink pixels")


def ones(pixels):
    return bin(pixels).count("1")


def ring(x, y):
    return abs(math.hypot(x - 22, y - 24) - 13)


def bar(x, y, left, top, right, bottom):
    return math.hypot(max(left - x, x - right, 0), max(top - y, y - bottom, 0))


# Each letter gives a point's distance from the middle of its nearest stroke.
LETTERS = [
    ring,  # o
    lambda x, y: ring(x, y) if x < 33 else 99,  # c
    lambda x, y: min(ring(x, y), bar(x, y, 9, 24, 35, 24)),  # theta
    lambda x, y: min(bar(x, y, 9, 11, 9, 37), bar(x, y, 9, 37, 35, 37)),  # L
    lambda x, y: min(bar(x, y, 22, 11, 22, 37), bar(x, y, 9, 11, 35, 11)),  # T, in L's bucket
]


def grown(pixels):
    wider = pixels | pixels << 1 | pixels >> 1
    return wider | wider << PITCH | wider >> PITCH


def print_letter(letter):
    """Returns the pixels that are surely black, and those beside them that noise may blacken."""
    right, down, weight = rng.random(), rng.random(), rng.uniform(2.3, 2.7)
    solid, edge = 0, 0
    for y in range(CELL):
        for x in range(CELL):
            off_stroke = letter(x - right, y - down)
            solid |= (off_stroke < weight) << (y * PITCH + x)
            edge |= (off_stroke < weight + 0.6) << (y * PITCH + x)
    return solid, edge & grown(solid)


def scan_letter(solid, edge):
    return solid | edge & rng.getrandbits(CELL * PITCH) & rng.getrandbits(CELL * PITCH)


def rows_of(pixels):
    return [pixels >> (y * PITCH) & (1 << PITCH) - 1 for y in range(CELL)]


def cut_out(pixels):
    """Returns a letter's left column, its top row, the first column in that row, and its shape."""
    rows = rows_of(pixels)
    inked = [y for y, row in enumerate(rows) if row]
    left = min((rows[y] & -rows[y]).bit_length() - 1 for y in inked)
    top, width = inked[0], max(rows).bit_length() - left
    first = (rows[top] & -rows[top]).bit_length() - 1
    pixels = pixels >> (top * PITCH + left) << (PITCH + 1)

    # By Euler's formula, with each pixel as a square that has four corners and four edges.
    edges = ones(pixels | pixels << 1) + ones(pixels | pixels << PITCH)
    corners = ones(pixels | pixels << 1 | pixels << PITCH | pixels << (PITCH + 1))
    holes = 1 - (corners - edges + ones(pixels))
    return left, top, first, Shape(width, len(inked), holes, ones(pixels), pixels)


def write_file(name, letters):
    """Returns the file's marks in reading order, each with its left column and top row."""
    width, rows, marks = LETTERS_PER_LINE * CELL, [0] * (LINES * CELL), []
    for at, pixels in enumerate(letters):
        x, y = at % LETTERS_PER_LINE * CELL, at // LETTERS_PER_LINE * CELL
        for row, bits in enumerate(rows_of(pixels)):
            rows[y + row] |= bits << x
        left, top, first, shape = cut_out(pixels)
        marks.append((y + top, x + first, x + left, shape))
    with open(name, "w") as file:
        print("P1", width, len(rows), *(f"{row:0{width}b}"[::-1] for row in rows), file=file)
    return [(left, top, shape) for top, _, left, shape in sorted(marks)]


def qualified(shape, representatives, tolerance):
    """Yields the distance and the group for each overlay on a representative that's near enough."""
    for group, other in enumerate(representatives):
        if other.holes != shape.holes or abs(other.ink - shape.ink) > tolerance:
            continue
        for down in (-1, 0, 1):
            for right in (-1, 0, 1):
                if abs(shape.width + right - other.width) > 1:
                    continue
                if abs(shape.height + down - other.height) > 1:
                    continue
                moved = shape.pixels << ((down + 1) * PITCH + right + 1) >> (PITCH + 1)
                distance = ones(moved ^ other.pixels)
                if distance <= tolerance:
                    yield distance, group


def plain_listing(pages, tolerance):
    copies = collections.Counter(shape for marks in pages for _, _, shape in marks)
    representatives = []
    for shape, _ in copies.most_common():
        if not any(qualified(shape, representatives, tolerance)):
            representatives.append(shape)

    lines, contested = [], 0
    for page, marks in enumerate(pages):
        for left, top, shape in marks:
            choices = list(qualified(shape, representatives, tolerance))
            distance, group = min(choices)
            contested += group != choices[0][1]
            fields = [page + 1, left, top, *shape[:4], group + 1, distance]
            lines.append("\t".join(map(str, fields)))

    print(f"{len(copies)} shapes, {len(representatives)} groups, {contested} won by a later group")
    assert len(copies) > 0.9 * len(lines) and contested > 0.1 * len(lines)
    return lines


prints = [print_letter(letter) for letter in LETTERS for _ in range(30)]

# A few scans come up several times, in any of the files, so that those are chosen first.
repeated = [scan_letter(*rng.choice(prints)) for _ in range(60)]
names = [f"page{number}.pbm" for number in range(FILES)]
pages = [
    write_file(name, [
        rng.choice(repeated) if rng.random() < 0.04 else scan_letter(*rng.choice(prints))
        for _ in range(LINES * LETTERS_PER_LINE)
    ])
    for name in names
]

for tolerance in (40, 55):
    command = [os.environ["PROGRAM"], "--marks", "-t", str(tolerance), *names]
    listing = subprocess.run(command, stdout=subprocess.PIPE, text=True, check=True, timeout=120)
    found, expected = listing.stdout.splitlines()[1:], plain_listing(pages, tolerance)
    assert len(found) == len(expected)
    for line, plain in zip(found, expected):
        assert line == plain, f"with -t {tolerance}, expected {plain!r} but got {line!r}"
