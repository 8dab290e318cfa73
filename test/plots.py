#!/usr/bin/env python3
"""Reads the built program's plots back with an XML parser, and compares their circles with a model
that shares none of its code, and with those of the same plot with --dot. Then makes the largest
plots, on one core and on all."""
import collections
import math
import os
import re
import subprocess
from xml.etree import ElementTree

SVG = "{http://www.w3.org/2000/svg}"
INKSCAPE = "{http://www.inkscape.org/namespaces/inkscape}"
CORES = os.sched_getaffinity(0)


def run(arguments, cores=CORES):
    """Returns the report and the file."""
    report = subprocess.run(
        [os.environ["PROGRAM"], *arguments.split(), "-o", "plot.svg"],
        check=True, capture_output=True, text=True,
        preexec_fn=lambda: os.sched_setaffinity(0, cores),
    ).stdout
    with open("plot.svg", "rb") as file:
        return report, file.read()


def read_layers(file, width, height):
    root = ElementTree.fromstring(file)
    size = {"width": f"{width}mm", "height": f"{height}mm", "viewBox": f"0 0 {width} {height}"}
    assert root.tag == SVG + "svg" and root.attrib == size
    assert all(layer.get(INKSCAPE + "groupmode") == "layer" and len(layer) for layer in root)
    assert len({layer.get("stroke") for layer in root}) == len(root)
    return {int(layer.get(INKSCAPE + "label")): layer for layer in root}


def copies(pull):
    """1-4 is (v >> 1) - (v >> 4)."""
    return [(-1 if sign == "-" else 1, int(n)) for sign, n in re.findall(r"([+-]?)(\d+)", pull)]


def straightened(x, y, shifts):
    """An orbit's states, with its ellipse made into a circle around the origin."""
    pulls = [copies(pull) for pull in shifts.split(",")]
    a, b = (sum(sign / 2**n for sign, n in pull) for pull in pulls)
    loss_a, loss_b = (sum(sign * (1 - 1 / 2**n) / 2 for sign, n in pull) for pull in pulls)
    stretch = (b / (a * (1 - a * b / 4))) ** 0.25
    start, points = (x, y), []
    while not points or (x, y) != start:
        across, up = x - loss_b / b, y - loss_a / a
        points.append(((across - a / 2 * up) * stretch, up / stretch))
        x -= sum(sign * (y >> n) for sign, n in pulls[0])
        y += sum(sign * (x >> n) for sign, n in pulls[1])
    return points


def circles_in(points, middle, room, nib, pens):
    xs, ys = zip(*points)
    scale = min((side - nib) / (max(vs) - min(vs) + 0.8) for side, vs in zip(room, (xs, ys)))
    centre = (min(xs) + max(xs)) / 2, (min(ys) + max(ys)) / 2
    radii = [math.sqrt(x * x + y * y) for x, y in points]
    inner, band = min(radii), max(max(radii) - min(radii), 1)
    for (x, y), radius in zip(points, radii):
        pen = min(int((radius - inner) / band * pens) + 1, pens)
        at = middle[0] + (x - centre[0]) * scale, middle[1] - (y - centre[1]) * scale
        yield pen, (*at, 0.4 * scale)


def check_dots(arguments, report, file, width, height, clearance):
    """--dot changes only the radii of this plot, unless ink would cross a margin. Then the centres
    move in just far enough. It's refused only if one circle alone would cross."""
    centre = rb'cx="(.*?)" cy="(.*?)"'

    def offsets(plot):
        return [(float(x) - width / 2, float(y) - height / 2) for x, y in re.findall(centre, plot)]

    def hundredths(radius):
        return math.floor(200 * radius + 1e-6)

    reaches = [max(map(abs, axis)) for axis in zip(*offsets(file))]
    rooms = width / 2 - clearance, height / 2 - clearance
    unmoved = hundredths(min(room - reach for room, reach in zip(rooms, reaches)))
    largest = hundredths(min(rooms))
    for dot in {5, 61, unmoved, unmoved + 1, largest, largest + 1, 1000} & set(range(5, 1001)):
        command = f"{arguments} --dot {dot / 100}"
        try:
            new_report, new_file = run(command)
        except subprocess.CalledProcessError as refusal:
            assert dot > largest and refusal.returncode == 1, command
            assert refusal.stderr.endswith(f"fits is {largest / 100:.2f}\n"), command
            continue

        resized = re.sub(rb' r=".*?"', b' r="%.3f"' % (dot / 200), file)
        assert dot <= largest and new_report == report, command
        if dot <= unmoved:
            assert new_file == resized, command
            continue

        assert re.sub(centre, b"", new_file) == re.sub(centre, b"", resized), command
        factor = min((room - dot / 200) / reach for room, reach in zip(rooms, reaches) if reach)
        for before, after in zip(offsets(file), offsets(new_file)):
            for old, new, room in zip(before, after, rooms):
                assert abs(new - factor * old) < 0.0011, command
                assert abs(new) + dot / 200 <= room + 1e-9, command


def check_ornaments(command, width, height, margin, nib, pens):
    options = f"--paper {width}x{height} --margin {margin} --nib {nib} --pens {pens}"
    report, file = run(f"{command} {options}")
    check_dots(f"{command} {options}", report, file, width, height, margin + nib / 2)
    room = width - 2 * margin, height - 2 * margin
    is_gallery = command.startswith("hunt")
    named = re.findall(r"(?:^|\d: )orbit (\S+) (\S+) -s (\S+)", report if is_gallery else command)
    columns = math.ceil(math.sqrt(len(named)))
    rows = math.ceil(len(named) / columns)
    cell = min(room[0] / columns, room[1] / rows)
    expected = collections.defaultdict(list)
    for index, (x, y, shifts) in enumerate(named):
        middle = (
            (width - columns * cell) / 2 + (index % columns + 0.5) * cell,
            (height - rows * cell) / 2 + (index // columns + 0.5) * cell,
        )
        area = (0.9 * cell, 0.9 * cell) if is_gallery else room
        for pen, circle in circles_in(straightened(int(x), int(y), shifts), middle, area, nib, pens):
            expected[pen].append(circle)

    layers = read_layers(file, width, height)
    assert list(layers) == sorted(expected), command
    for pen, layer in layers.items():
        assert len(layer) == len(expected[pen]) and f"pen {pen}: {len(layer):,} circle" in report
        drawn = collections.defaultdict(list)
        for element in layer:
            x, y, radius = (float(element.get(name)) for name in ("cx", "cy", "r"))
            assert radius > 0 and min(x, y, width - x, height - y) >= margin + nib / 2 + radius - 1e-9
            drawn[round(x), round(y)].append((x, y, radius))
        for circle in expected[pen]:
            x, y = math.floor(circle[0]), math.floor(circle[1])
            near = [one for dx in (0, 1) for dy in (0, 1) for one in drawn[x + dx, y + dy]]
            match = min(near, key=lambda one: math.dist(one, circle))
            assert math.dist(match, circle) < 0.01, (command, options, circle)
            drawn[round(match[0]), round(match[1])].remove(match)


for command in [
    "orbit -32 -32 -s 0-3,1-4",
    "orbit 30 0 -s 0+2,1-5",
    "orbit 1000 0 -s 8,8",
    "orbit -1 -1 -s 0,10",
    "orbit 0 0 -s 2,2",
    "orbit 2000000000 0 -s 0,0",
    "hunt -s 0-3,1-4 -r 8 -n 1",
    "hunt -s 0-3,1-4 -r 8 -n 2",
    "hunt -r 12 -n 11",
]:
    check_ornaments(command, 210, 297, 15, 0.3, 1)
    check_ornaments(command, 2000, 333, 0, 0.05, 8)
    check_ornaments(command, 51, 61, 5, 5, 3)
    if command.startswith("orbit"):
        check_ornaments(command, 40, 21, 5, 2.5, 2)  # The largest dot is 8.5 mm.

for command, layer_count in [
    ("orbit 129003 0 -s 15,15 --paper 20x20 --margin 5", 1),  # 649,154 circles, many on one spot.
    ("hunt -r 200 -n 1200 --paper 2000x2000 --pens 8", 8),  # 975,143 circles.
    ("hunt -r 200 -n 1200 --paper 2000x2000 --pens 8 --dot 5", 8),
    ("draw ccw:100 x:77.7 -t 10 --undamped --paper 2000x2000 --pens 8", 8),
]:
    report, file = run(command)
    assert file.count(b"<g ") == layer_count, command
    marks = re.findall(r"pen \d: ([\d,]+) circle", report)
    assert file.count(b"<circle") == sum(int(count.replace(",", "")) for count in marks), command
    assert run(command, {min(CORES)}) == (report, file), command
