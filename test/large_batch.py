#!/usr/bin/env python3
# Runs the built program, $PROGRAM, on a large random batch against a real server on $PORT. Its whole
# list is compared with a model that's written from the spec, for several stocks and tolerances, and
# the server checks the rate.
import collections
import csv
import http.server
import itertools
import json
import math
import os
import random
import re
import subprocess
import threading
import time
import urllib.parse
from fractions import Fraction

WHEELS = 50_000
RATE = 50  # requests a second
SIDES = ["left", "right"]

rng = random.Random(1)

# Each run has its own stock and tolerance. A stock is in no order, and may have gaps and repeats.
EVEN = [str(length) for length in reversed(range(250, 306, 2))]
UNEVEN = [f"{rng.randint(24_000, 31_000) / 100:g}" for _ in range(40)]
HALVES = [f"{rng.randint(500, 610) / 2:g}" for _ in range(120)]
RUNS = [(EVEN, None), (UNEVEN, "2.5"), (HALVES, "0.25"), (HALVES + UNEVEN, "0")]


def flange():
    return {"flange_diameter": rng.randint(350, 700) / 10, "flange_offset": rng.randint(150, 400) / 10}


hubs = {f"Hub {i}/é": {"left": flange(), "right": flange()} for i in range(40)}
for hub in list(hubs.values())[::2]:
    hub["spoke_hole_diameter"] = rng.randint(0, 35) / 10
for hub in list(hubs.values())[1::4]:
    hub["spoke_hole_diameter"] = None  # The rest leave it out.
rims = {f"Rim #{i}?": {"effective_diameter": rng.randint(5300, 6200) / 10} for i in range(30)}
rims["tiny"] = {"effective_diameter": 55.05}  # Only some flanges fit inside it.

# The catalog has these entries, but the field that's named is missing or impossible.
BAD_FIELDS = {"hub": "right", "rim": "effective_diameter"}
hubs["broken"] = {"left": flange()}
rims["broken"] = {"effective_diameter": -602}

wheels = [
    {
        "wheel": f"w{i}",
        "hub": rng.choice([*hubs, "missing"]),
        "rim": rng.choice([*rims, "missing"]),
        "spokes": rng.choice([18, 24, 28, 31, 32, 32, 36, 36, 48]),
        "left_cross": rng.randint(0, 4),
        "right_cross": rng.randint(0, 4),
        "rim_offset": rng.choice(["", "", 0, 0, 2.5, 2.5, -3, -3, 20, -20]),
    }
    for i in range(WHEELS)
]


def faults(wheel):
    """Yields what's wrong with a wheel before any length is worked out."""
    count = wheel["spokes"]
    if count % 2:
        yield f"the spoke count, {count}, has to be even"
    for side in SIDES:
        cross = wheel[f"{side}_cross"]
        turn = Fraction(cross) / Fraction(count, 2)
        pattern = f"{side}: {cross}-cross with {count} spokes"
        if turn >= Fraction(1, 4):
            yield f"{pattern} makes an angle of {float(360 * turn):.1f}°, which has to be below 90°"
        elif cross and count % 4:
            yield f"{pattern} can't be laced, since crossing needs a multiple of 4"
    for kind in ["hub", "rim"]:
        if wheel[kind] == "missing":
            yield f"{kind} \"missing\" isn't in the catalog"
        if wheel[kind] == "broken":
            yield f'{kind} "broken" has no usable catalog entry: {BAD_FIELDS[kind]}'


def hundredths(text):
    return int(Fraction(text) * 100)


def millimeters(length):
    return f"{length // 100}.{length % 100:02}"


def spokes_for(wheel, side, stock, tolerance):
    """Returns one side's needed and stocked lengths in hundredths, or else why it has none."""
    hub, rim_radius = hubs[wheel["hub"]], rims[wheel["rim"]]["effective_diameter"] / 2
    hole = hub.get("spoke_hole_diameter")
    radius, hole_radius = hub[side]["flange_diameter"] / 2, (2.6 if hole is None else hole) / 2
    angle = math.tau * wheel[f"{side}_cross"] / (wheel["spokes"] / 2)
    leftward = hub[side]["flange_offset"] * (1 if side == "left" else -1)
    rim_offset = wheel["rim_offset"] or 0
    if radius + hole_radius >= rim_radius:
        return f"{side}: the flange doesn't fit inside the rim"
    if rim_offset >= leftward if side == "left" else rim_offset <= leftward:
        return f"{side}: the rim's holes are at or beyond this flange"

    hub_hole = (radius * math.cos(angle), radius * math.sin(angle), leftward)
    needed = round((math.dist(hub_hole, (rim_radius, 0, rim_offset)) - hole_radius) * 100)
    within = [length for length in stock if abs(length - needed) <= tolerance]
    if not within:
        return f"{side}: needs {millimeters(needed)} mm, and no stocked length is within tolerance"
    return needed, min(within, key=lambda length: (abs(length - needed), length))


def cut_list(stock, tolerance):
    """Returns the lines of the list. Each wheel is on it with all of its spokes, or flagged with none."""
    groups, flagged = collections.defaultdict(list), {}
    for wheel in wheels:
        sides = list(faults(wheel)) or [spokes_for(wheel, side, stock, tolerance) for side in SIDES]
        if reasons := [found for found in sides if isinstance(found, str)]:
            flagged[wheel["wheel"]] = reasons
            continue
        for side, (needed, length) in zip(SIDES, sides):
            groups[length].append((wheel["spokes"] // 2, wheel["wheel"], side, millimeters(needed)))
    assert WHEELS / 10 < len(flagged) < (WHEELS * 9 / 10 if tolerance else WHEELS), len(flagged)

    lines = []
    for length, cuts in sorted(groups.items()):
        lines.append(f"{length / 100:g} mm: {sum(cut[0] for cut in cuts):,} spokes")
        lines += ["  {} for {}, {} (needs {} mm)".format(*cut) for cut in cuts] + [""]
    for name, reasons in flagged.items():
        lines += [f"CAN'T BUILD {name}"] + [f"  {reason}" for reason in reasons] + [""]
    return lines + [f"{WHEELS:,} wheels: {WHEELS - len(flagged):,} to build, {len(flagged):,} flagged"]


requests = []


class Catalog(http.server.BaseHTTPRequestHandler):
    protocol_version = "HTTP/1.1"
    disable_nagle_algorithm = True

    def do_GET(self):
        requests.append((time.monotonic(), self.path))
        kind, _, model = self.path[1:].partition("/")
        if kind == "limits":
            entry = {"requests": RATE, "per_seconds": 1}
        else:
            entry = {"hubs": hubs, "rims": rims}[kind].get(urllib.parse.unquote(model))
        body = json.dumps(entry).encode()
        self.send_response(200 if entry else 404)
        self.send_header("Content-Length", str(len(body)))
        self.end_headers()
        self.wfile.write(body)

    def log_message(self, *_):
        pass


with open("batch.csv", "w", newline="", encoding="utf-8") as file:
    writer = csv.DictWriter(file, list(wheels[0]))
    writer.writeheader()
    writer.writerows(wheels)

server = http.server.ThreadingHTTPServer(("127.0.0.1", int(os.environ["PORT"])), Catalog)
threading.Thread(target=server.serve_forever, daemon=True).start()

for stock, tolerance in RUNS:
    with open("stock.txt", "w") as file:
        file.writelines(f"{length}\n" for length in stock)
    earlier_requests = len(requests)
    options = ["--tolerance", tolerance] if tolerance else []
    run = subprocess.run(
        [os.environ["PROGRAM"], "batch.csv", "--stock", "stock.txt", *options],
        env={**os.environ, "CATALOG_URL": f"http://127.0.0.1:{server.server_port}"},
        capture_output=True,
        encoding="utf-8",
        timeout=120,
    )
    assert (run.returncode, run.stderr) == (1, ""), (run.returncode, run.stderr)

    # The JSON reader words what's wrong with an entry, so only the field that it names is compared.
    printed = re.sub(r"(catalog entry: ).*?(right|effective_diameter).*", r"\1\2", run.stdout)
    expected = cut_list([hundredths(length) for length in stock], hundredths(tolerance or "1"))
    for line, wanted in itertools.zip_longest(printed.splitlines(), expected):
        assert line == wanted, (tolerance, line, wanted)

    # The batch reaches every reason for a flag.
    for reason in ["be even", "an angle", "be laced", "isn't in", "no usable", "fit", "beyond", "no stocked"]:
        assert reason in printed, reason

    # Each model was asked for once, with the two that are missing and the rate itself.
    paths = [path for _, path in requests[earlier_requests:]]
    assert len(paths) == len(set(paths)) == len(hubs) + len(rims) + 3, paths

# The runs keep to the rate together.
times = [at for at, _ in requests]
assert all(later - earlier >= 1 for earlier, later in zip(times, times[RATE:]))
