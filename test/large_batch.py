#!/usr/bin/env python3
# Runs the built program, $PROGRAM, on a large random batch against a real server on $PORT. Its whole
# list is compared with a model that's written from the spec, and the server checks the rate.
import collections
import csv
import http.server
import json
import math
import os
import random
import re
import subprocess
import threading
import time
import urllib.parse
from fractions import Fraction

WHEELS = 50_000
RATE = 25  # requests a second
STOCK = list(range(250, 306, 2))
TOLERANCE = Fraction(1)
SIDES = ["left", "right"]

rng = random.Random(1)


def flange():
    return {"flange_diameter": rng.randint(350, 700) / 10, "flange_offset": rng.randint(150, 400) / 10}


hubs = {f"Hub {i}/é": {"left": flange(), "right": flange()} for i in range(40)}
rims = {f"Rim #{i}?": {"effective_diameter": rng.randint(5300, 6200) / 10} for i in range(30)}
wheels = [
    {
        "wheel": f"w{i}",
        "hub": rng.choice([*hubs, "missing"]),
        "rim": rng.choice([*rims, "missing"]),
        "spokes": rng.choice([18, 24, 28, 31, 32, 32, 36, 36, 48]),
        "left_cross": rng.randint(0, 4),
        "right_cross": rng.randint(0, 4),
        "rim_offset": rng.choice([0, 0, 2.5, -3]),
    }
    for i in range(WHEELS)
]


def stocked_length(wheel, side):
    """Returns the length for one side, or None if it can't be built."""
    count, cross = wheel["spokes"], wheel[f"{side}_cross"]
    turn = Fraction(cross) / Fraction(count, 2)
    if wheel["hub"] not in hubs or wheel["rim"] not in rims:
        return None
    if count % (4 if cross else 2) or turn >= Fraction(1, 4):
        return None

    spec = hubs[wheel["hub"]][side]
    radius, angle = spec["flange_diameter"] / 2, math.tau * turn
    leftward = spec["flange_offset"] * (1 if side == "left" else -1)
    hub_hole = (radius * math.cos(angle), radius * math.sin(angle), leftward)
    rim_hole = (rims[wheel["rim"]]["effective_diameter"] / 2, 0, wheel["rim_offset"])
    needed = round((math.dist(hub_hole, rim_hole) - 1.3) * 100)

    within = [length for length in STOCK if abs(length * 100 - needed) <= TOLERANCE * 100]
    return min(within, key=lambda length: (abs(length * 100 - needed), length), default=None)


requests = []


class Catalog(http.server.BaseHTTPRequestHandler):
    protocol_version = "HTTP/1.1"
    disable_nagle_algorithm = True

    def do_GET(self):
        requests.append((time.monotonic(), self.path))
        kind, _, model = self.path[1:].partition("/")
        if kind == "limits":
            entry = {"requests": RATE, "per_seconds": 1}
        else:
            entry = {"hubs": hubs, "rims": rims}[kind].get(urllib.parse.unquote(model))
        body = json.dumps(entry).encode()
        self.send_response(200 if entry else 404)
        self.send_header("Content-Length", str(len(body)))
        self.end_headers()
        self.wfile.write(body)

    def log_message(self, *_):
        pass


with open("batch.csv", "w", newline="", encoding="utf-8") as file:
    writer = csv.DictWriter(file, list(wheels[0]))
    writer.writeheader()
    writer.writerows(wheels)
with open("stock.txt", "w") as file:
    file.writelines(f"{length}\n" for length in reversed(STOCK))

server = http.server.ThreadingHTTPServer(("127.0.0.1", int(os.environ["PORT"])), Catalog)
threading.Thread(target=server.serve_forever, daemon=True).start()
run = subprocess.run(
    [os.environ["PROGRAM"], "batch.csv", "--stock", "stock.txt"],
    env={**os.environ, "CATALOG_URL": f"http://127.0.0.1:{server.server_port}"},
    capture_output=True,
    encoding="utf-8",
    timeout=120,
)
assert (run.returncode, run.stderr) == (1, ""), (run.returncode, run.stderr)

# Every wheel is on the list with all of its spokes, or flagged with none.
groups, flagged = collections.defaultdict(list), []
for wheel in wheels:
    lengths = [stocked_length(wheel, side) for side in SIDES]
    if None in lengths:
        flagged.append(wheel["wheel"])
        continue
    for side, length in zip(SIDES, lengths):
        groups[length].append((wheel["spokes"] // 2, wheel["wheel"], side))
assert WHEELS / 10 < len(flagged) < WHEELS * 9 / 10, len(flagged)

expected = []
for length, cuts in sorted(groups.items()):
    expected.append(f"{length} mm: {sum(count for count, _, _ in cuts):,} spokes")
    expected += [f"  {count} for {name}, {side}" for count, name, side in cuts]
expected += [f"CAN'T BUILD {name}" for name in flagged]
expected.append(f"{WHEELS:,} wheels: {WHEELS - len(flagged):,} to build, {len(flagged):,} flagged")

# The model doesn't word the reasons for a flag.
lines = [line for line in run.stdout.splitlines() if re.match(r"\S|  \d", line)]
assert len(lines) == len(expected), (len(lines), len(expected))
for line, wanted in zip(lines, expected):
    assert line.partition(" (needs")[0] == wanted, (line, wanted)

# Each model was asked for once, with the two that are missing and the rate itself.
times, paths = zip(*requests)
assert len(paths) == len(set(paths)) == len(hubs) + len(rims) + 3, paths
assert all(later - earlier >= 1 for earlier, later in zip(times, times[RATE:]))
