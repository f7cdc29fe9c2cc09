#!/usr/bin/env python3
# Runs the built program on a grid that's larger than most cities, with a line of the list for each
# curb of its east-west streets, and half of its blocks drawn backward. It checks every record.
import csv
import io
import os
import random
import subprocess

SIZE = 220  # streets each way
rng = random.Random(1)
rows = ["segment,street,from_node,to_node,length_ft,left_from,left_to,right_from,right_to"]
lines = []
expected = []

for y in range(SIZE):
    for x in range(SIZE - 1):
        street, low, length = f"Row{y} St", 100 * (x + 1), 2 * rng.randint(100, 400)
        west, east, half = f"{x}.{y}", f"{x + 1}.{y}", length // 2
        block = f"r{x}.{y}"
        lines.append(f"Row{y}, odd, from Column{x} to Column{x + 1}, second Tuesdays")
        lines.append(f"Row{y}, even, {low} to {low + 48}, Mondays")
        odd = [(0, length, "second Tuesdays")]
        if rng.random() < 0.5:
            rows.append(f"{block},{street},{west},{east},{length},{low + 1},{low + 99},{low},{low + 98}")
            left, right = odd, [(0, half, "Mondays"), (half, length, "")]
        else:
            rows.append(f"{block},{street},{east},{west},{length},{low + 98},{low},{low + 99},{low + 1}")
            left, right = [(0, half, ""), (half, length, "Mondays")], odd
        expected += [(block, "left", *piece) for piece in left]
        expected += [(block, "right", *piece) for piece in right]

        rows.append(f"c{y}.{x},Column{y} Ave,{y}.{x},{y}.{x + 1},300,,,,")
        expected += [(f"c{y}.{x}", side, 0, 300, "") for side in ("left", "right")]

for name, content in (("streets.csv", rows), ("list.txt", lines)):
    with open(name, "w") as file:
        file.write("\n".join(content) + "\n")

ran = subprocess.run([os.environ["PROGRAM"], "streets.csv", "list.txt"], capture_output=True, text=True)
assert ran.returncode == 0, ran.stderr[:1000]
found = [
    (row["segment"], row["side"], int(row["from_ft"]), int(row["to_ft"]), row["schedule"])
    for row in csv.DictReader(io.StringIO(ran.stdout))
]
assert found == expected

gaps = SIZE * (SIZE - 1) + SIZE
report = ran.stderr.splitlines()
assert report[0] == f"Unswept gaps ({gaps})" and len(report) == gaps + 3
assert report[-1].startswith(f"Assigned {len(lines):,} of {len(lines):,} lines.")
