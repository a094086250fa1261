#!/usr/bin/env python3
"""Runs the built program, $PROGRAM, on A4 pages at 600 dpi: noisy letters, and the worst patterns."""
import math
import os
import random
import re
import subprocess
import time

WIDTH, HEIGHT = 4960, 7016
CELL, LINE, MARGIN = 80, 100, 200
BLACK = (1 << WIDTH) - 1


def ring(x, y):
    return abs(math.hypot(x - 32, y - 36) - 22)


def stem(x, y, at):
    return math.hypot(x - at, max(abs(y - 38) - 32, 0))


# Each letter gives a point's distance from the middle of its nearest stroke.
LETTERS = [
    ring,  # o
    lambda x, y: ring(x, y) if x < 46 else 99,  # c
    lambda x, y: min(ring(x, y), math.hypot(max(abs(x - 32) - 22, 0), y - 36)),  # theta
    lambda x, y: min(ring(x, y), stem(x, y, 10)),  # b
    lambda x, y: min(stem(x, y, 32), math.hypot(max(abs(x - 32) - 18, 0), y - 20)),  # t
]


def scan_letter(letter, rng):
    """Returns a letter's rows, with a rough outline, at a random offset of less than a pixel."""
    right, down = rng.random(), rng.random()
    return [
        sum(1 << x for x in range(64) if letter(x - right, y - down) < 4 + rng.uniform(-0.3, 0.3))
        for y in range(78)
    ]


def text_page(next_letter):
    """Returns a page's rows. Each is a number whose highest bit is the leftmost pixel."""
    rows = [0] * HEIGHT
    for top in range(MARGIN, HEIGHT - MARGIN, LINE):
        for shift in range(MARGIN, WIDTH - MARGIN, CELL):
            for y, bits in enumerate(next_letter()):
                rows[top + y] |= bits << shift
    return rows


def ragged_page(rng):
    """Returns a page of o's that each have their own noise, in half of the pixels along the stroke."""
    solid, edge = (
        [sum(1 << x for x in range(64) if ring(x, y) < weight) for y in range(78)]
        for weight in (4, 4.9)
    )
    return text_page(lambda: [bits | near & rng.getrandbits(64) for bits, near in zip(solid, edge)])


def run(title, pages, *options):
    header = b"P4 %d %d\n" % (WIDTH, HEIGHT)
    scans = b"".join(
        header + b"".join(row.to_bytes(WIDTH // 8, "big") for row in rows) for rows in pages
    )
    start = time.monotonic()
    output = subprocess.run(
        [os.environ["PROGRAM"], *options], input=scans, stdout=subprocess.PIPE, check=True, timeout=120
    ).stdout.decode()
    print(f"{title}: {time.monotonic() - start:.2f} s")
    return output


def check_marks(title, pages, tolerance):
    table = run(title, pages, "--marks", "-t", str(tolerance))
    total_ink, holes_by_group = 0, {}
    for line in table.splitlines()[1:]:
        holes, ink, group, distance = map(int, line.split("\t")[5:])
        total_ink += ink
        assert distance <= tolerance, line
        assert holes_by_group.setdefault(group, holes) == holes, line
    assert total_ink == sum(bin(row).count("1") for rows in pages for row in rows), title


def check_findings(report, expected):
    """Each page has no finding, or else just one band, within a letter's size of the fault."""
    pages = report.split("\nPage ")[1:]
    assert len(pages) == len(expected), report
    for page, fault in zip(pages, expected):
        findings = page.splitlines()[1:]
        if fault is None:
            assert findings == ["  no cluster of unusual shapes"], page
            continue
        axis, at, words = fault
        [finding] = findings
        first, last = map(int, re.match(rf"  {axis} (\d+)-(\d+):", finding).groups())
        assert at - CELL < first <= at <= last < at + CELL and words in finding, page


def widen(row, column, by):
    kept = WIDTH - column
    fill = (1 << by) - 1 if row >> kept & 1 else 0
    return row >> kept << kept | fill << (kept - by) | (row & (1 << kept) - 1) >> by


def without_rows(page, first, count):
    """White rows at the bottom keep the page's height."""
    return page[:first] + page[first + count:] + [0] * count


def with_bottom_edge(page):
    return page[:-90] + [BLACK] * 90


def with_faults(good_pages):
    """Damages some of ten pages. Also returns what check_findings should expect of each."""
    pages = list(good_pages)
    pages[1] = without_rows(pages[1], 1030, 4)
    pages[2] = pages[2][:3040] + [0] + pages[2][3041:]
    pages[3] = [widen(row, 2010, 6) for row in pages[3]]
    pages[4] = [row | 1 << (WIDTH - 1 - 1210) for row in pages[4]]
    pages[5] = without_rows(pages[5], 5036, 1)
    pages[6] = with_bottom_edge(pages[6])
    pages[7] = with_bottom_edge([row | 3 << (WIDTH - 2 - 3330) | (1 << 130) - 1 for row in pages[7]])
    return pages, [
        None,
        ("rows", 1030, "marks are unusual"),
        ("rows", 3040, "with no ink in row 3040"),
        ("columns", 2010, "marks are unusual"),
        ("columns", 1210, "a streak, 7016 pixels long"),
        ("rows", 5036, "marks are unusual"),
        None,
        ("columns", 3330, "3330-3331: a streak, 7016 pixels long"),
        None,
        None,
    ]


def test_each_kind_of_fault(good_pages):
    pages, faults = with_faults(good_pages)
    check_findings(run("ten pages of letters", pages), faults)
    check_marks("the same, listed", pages, 20)

    # The streaks span their pages, so they're still found.
    check_findings(run("the same, with a margin", pages, "--margin", "150"), faults)


def test_dozens_of_causes(page, other_page):
    """Every other line has lost or gained rows, and the page has a black edge all around."""
    rows, made = [], []
    for number, top in enumerate(range(0, HEIGHT, 2 * LINE)):
        lines = page[top:top + 2 * LINE]
        if MARGIN <= top < HEIGHT - MARGIN:
            count, at = 5 + number % 7, 24
            if number % 2:
                del lines[at:at + count]
                made.append(f"{count} rows lost before row {len(rows) + at}")
            else:
                lines[at:at] = [lines[at]] * count
                made.append(f"{count} extra rows from row {len(rows) + at}")
        rows += lines
    sides = BLACK ^ BLACK >> 220 << 100
    edged = [BLACK] * 60 + [row | sides for row in rows[60:HEIGHT - 60]] + [BLACK] * 60
    report = run("dozens of bands, with causes", [other_page, edged], "--causes")
    assert re.findall(r"^    cause: (.*) \(explains \d+ marks\)$", report, re.M) == made, report
    assert re.sub(r"    cause: .*\n", "", report) == run("the same, without", [other_page, edged])


def test_part_of_a_sheet(letters):
    """Letters are cut off on all four sides. The second page has also lost four rows."""
    rows, rng = [0] * (HEIGHT + 2 * LINE), random.Random(2)
    for top in range(0, HEIGHT + LINE, LINE):
        for shift in range(0, WIDTH + CELL, CELL):
            for y, bits in enumerate(rng.choice(letters)):
                rows[top + y] |= bits << shift
    sheet = [row >> 30 & BLACK for row in rows[30:]]
    parts = [sheet[:HEIGHT], without_rows(sheet, 1000, 4)[:HEIGHT]]
    blamed = run("part of a sheet", parts)
    report = run("the same, with a margin", parts, "--margin", "1")
    assert "  rows 0-" in blamed and "  columns 0-" in blamed, blamed
    assert report.split("\nPage ")[0] == blamed.split("\nPage ")[0], report
    check_findings(report, [None, ("rows", 1000, "of 61 marks are unusual")])


def test_streaks_edges_and_a_copy(page, other_page):
    """Three streaks lie between two black edges, and all of them stop short of the last row."""
    columns = (100, 2360, 4900)
    streaks = sum(1 << WIDTH - 1 - column for column in columns)
    sides = BLACK ^ BLACK >> 40 << 20
    streaked = [row | streaks | sides for row in page[:-1]] + [0]
    for options in [], ["--margin", "50"]:
        report = run("streaks, edges and a copy", [streaked, other_page, streaked], *options)
        assert [section.splitlines()[1:] for section in report.split("\nPage ")[1:]] == [
            [f"  column {column}: a streak, 7015 pixels long" for column in columns],
            ["  no cluster of unusual shapes"],
            ["  a copy of page 1"],
        ], report


def test_a_tint(page):
    dots = int("11110000" * (WIDTH // 8), 2)
    report = run("a tint", [page[:5200] + [dots * (y % 8 > 3) for y in range(5200, HEIGHT)]])
    assert report.endswith(":\n  not checked, since small marks outnumber its letters\n"), report


def test_diagonal_stripes():
    stripes = int("1000" * (WIDTH // 4), 2)
    check_marks("diagonal stripes", [[stripes >> y % 4 for y in range(HEIGHT)]], 2)


def test_a_checkerboard():
    squares = int("10" * (WIDTH // 2), 2)
    report = run("a checkerboard", [[squares >> y % 2 for y in range(HEIGHT)]])
    assert f"{(WIDTH - 2) * (HEIGHT - 2) // 2:,} holes" in report, report


def test_static():
    bits = random.Random(3).getrandbits
    check_marks("static", [[bits(WIDTH) & (bits(WIDTH) | bits(WIDTH)) for _ in range(HEIGHT)]], 2)


def test_very_noisy_letters():
    """Five sixths of the letters' width plus height is 88, which is too little for this noise."""
    rng = random.Random(4)
    report = run("very noisy letters", [ragged_page(rng), without_rows(ragged_page(rng), 1030, 4)])
    assert "with a tolerance of 132 pixels" in report, report
    check_findings(report, [None, ("rows", 1030, "marks are unusual")])


def main():
    # These are slow to draw, so the tests share them. None of the tests changes them.
    rng = random.Random(1)
    letters = [scan_letter(letter, rng) for letter in LETTERS for _ in range(40)]
    good_pages = [text_page(lambda: rng.choice(letters)) for _ in range(10)]

    test_each_kind_of_fault(good_pages)
    test_dozens_of_causes(good_pages[0], good_pages[8])
    test_part_of_a_sheet(letters)
    test_streaks_edges_and_a_copy(good_pages[0], good_pages[8])
    test_a_tint(good_pages[0])
    test_diagonal_stripes()
    test_a_checkerboard()
    test_static()
    test_very_noisy_letters()


if __name__ == "__main__":
    main()
