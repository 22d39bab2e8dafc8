#!/usr/bin/env python3
"""Judges the tints by pictures of the page, since a page test can't read an SVG's pixels."""
import math
import re
import statistics
import struct
import subprocess
import zlib
from collections import namedtuple

FISH = {"snapper": (255, 107, 97), "wrasse": (69, 224, 180), "bream": (255, 203, 71)}
WEED = bytes((3, 52, 73))

# Which way each kind takes the water's color, in degrees from more red toward more green.
LEANINGS = {"snapper": -10, "bream": 35, "wrasse": 95}

# `color` is the water's beside the tag, and `bare` is what was there before any curtain.
Compartment = namedtuple("Compartment", "tag color bare")


def read_picture(name):
    """Returns a screenshot's rows, which have three bytes for each pixel."""
    with open(f"tmp/screenshots/{name}.png", "rb") as file:
        png = file.read()
    width, height, depth, color_type = struct.unpack(">IIBB", png[16:26])
    assert (depth, color_type) == (8, 2), "a screenshot is 8-bit RGB"

    packed, at = b"", 8
    while at < len(png):
        size, kind = struct.unpack(">I4s", png[at:at + 8])
        if kind == b"IDAT":
            packed += png[at + 8:at + 8 + size]
        at += size + 12

    data, stride = zlib.decompress(packed), 3 * width + 1
    rows, above = [], bytes(stride)
    for y in range(height):
        method, row = data[y * stride], bytearray(data[y * stride + 1:(y + 1) * stride])
        for i in range(len(row)):
            left, corner = (row[i - 3], above[i - 3]) if i >= 3 else (0, 0)
            row[i] = (row[i] + prediction(method, left, above[i], corner)) % 256
        rows.append(row)
        above = row
    return rows


def prediction(method, left, up, corner):
    if method == 4:
        return min(left, up, corner, key=lambda it: abs(left + up - corner - it))
    return (0, left, up, (left + up) // 2)[method]


def color_beside(rows, x, y):
    """The median leaves out any fin or bubble that's just above or below the tag."""
    places = [(x + across, y + down) for across in range(-12, 13, 3) for down in (-14, 14)]
    return [statistics.median(rows[y][3 * x + part] for x, y in places) for part in range(3)]


def photograph(round_number):
    """Lays a curtain down a round's water and another across it, and gives its compartments."""
    steps = [
        f'tab = open_round({round_number}); tab.screenshot("tints-before")',
        'drag(tab, 470, 100, 470, 500); drag(tab, 100, 330, 800, 330)',
        'tab.screenshot("tints-after")',
        'boxes = tab.bounding_boxes(css(".tag rect"))',
        '(tags(tab), boxes.map(it => (it.x + it.width / 2.0, it.y + it.height / 2.0)))',
    ]
    command = ["stet", "eval", "site/src/compartment_view.tests", "; ".join(steps)]
    printed = subprocess.run(command, stdout=subprocess.PIPE, text=True, check=True).stdout
    answer = printed.rsplit(" => ", 1)[1].splitlines()[0]
    tags, middles = re.findall(r'"(.*?)"', answer), re.findall(r"\((\d+)[.\d]*, (\d+)", answer)
    assert len(tags) == len(middles) > 1, printed

    pictures = read_picture("tints-after"), read_picture("tints-before")
    check_scenery(*pictures)
    return [
        Compartment(tag, *(color_beside(rows, int(x), int(y)) for rows in pictures))
        for tag, (x, y) in zip(tags, middles)
    ]


def warmth(color):
    red, green, blue = color
    return red - (green + blue) / 2


def contrast(light, dark):
    def luminance(color):
        return sum(share * (part / 255) ** 2.2 for share, part in zip((0.21, 0.72, 0.07), color))

    return (luminance(light) + 0.05) / (luminance(dark) + 0.05)


def check_scenery(tinted, bare):
    """Only a curtain hides any weed, and only a finished compartment's pale edge dims a sunbeam."""
    def weed(rows):
        return sum(row.count(WEED) for row in rows)

    def sunbeam(rows):
        row, in_it, beside_it = rows[94], 3 * 313, 3 * 239
        return sum(row[in_it:in_it + 3]) - sum(row[beside_it:beside_it + 3])

    assert weed(tinted) > 0.9 * weed(bare) > 5000, (weed(tinted), weed(bare))
    assert sunbeam(tinted) > 0.75 * sunbeam(bare) > 30, (sunbeam(tinted), sunbeam(bare))


def check_compartment(compartment):
    tag, color, bare = compartment
    counts = {kind: int(count) for count, kind in re.findall(r"(\d+) (\w+)", tag)}
    assert math.dist(color, bare) > 25, f"{compartment} looks like bare water"
    red, green, blue = color
    assert blue > red + 20 and blue > green - 15, f"{compartment} doesn't look like water"

    commonest = [kind for kind in counts if counts[kind] == max(counts.values())]
    leaning = math.degrees(math.atan2(green - bare[1], red - bare[0]))
    likest = min(LEANINGS, key=lambda kind: abs(leaning - LEANINGS[kind]))
    assert len(commonest) > 1 or commonest == [likest], f"{compartment} leans to {likest}"

    is_bright = max(color) > max(bare) + 10
    assert is_bright == (len(counts) == 1), f"{compartment} should be bright just if it's finished"

    # In a sunbeam, even bare water gives a snapper less than 2.5.
    for kind in counts:
        least = min(2.5, 0.85 * contrast(FISH[kind], bare))
        assert contrast(FISH[kind], color) > least, f"{compartment} hides its {kind}"


def check_round_ten(compartments):
    by_tag = {it.tag: it for it in compartments}
    lower_left, upper_left = by_tag["3 snapper, 1 bream"], by_tag["3 wrasse, 4 bream"]
    for other in lower_left.bare, upper_left.color:
        assert warmth(lower_left.color) > warmth(other) + 30, (lower_left, other)


boards = {number: photograph(number) for number in (3, 5, 10, 12)}
for board in boards.values():
    for each in board:
        check_compartment(each)
check_round_ten(boards[10])
