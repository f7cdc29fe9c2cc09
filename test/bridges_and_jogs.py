#!/usr/bin/env python3
# Runs the built program on towns of 96,000 blocks that are mostly bridges and jogs, with their rows
# shuffled and half of their blocks drawn backward. It checks which curbs are swept.
import csv
import io
import os
import random
import subprocess

BLOCKS = 96_000
rng = random.Random(1)


# A block is (street, from, to, number), with any odd number on the left. Each of `streets` should be
# swept on that side from end to end, and nothing else should be.
def check(blocks, lines, streets, headings):
    rows, expected = [], set()
    for index, (street, start, end, number) in enumerate(blocks):
        is_forward = rng.random() < 0.5
        if is_forward:
            rows.append(f"{index},{street},{start},{end},50,{number},{number},,")
        else:
            rows.append(f"{index},{street},{end},{start},50,,,{number},{number}")
        if street in streets:
            expected.add((index, "left" if is_forward else "right", "odd", "0", "50"))

    rng.shuffle(rows)
    header = "segment,street,from_node,to_node,length_ft,left_from,left_to,right_from,right_to"
    for name, content in (("streets.csv", [header] + rows), ("list.txt", lines)):
        with open(name, "w") as file:
            file.write("\n".join(content) + "\n")

    command = [os.environ["PROGRAM"], "streets.csv", "list.txt", "--jog", "50"]
    ran = subprocess.run(command, capture_output=True, text=True, timeout=60)
    for heading in headings:
        assert heading in ran.stderr.splitlines(), (heading, ran.stderr[:1000])
    assert ran.returncode == (0 if streets else 1)
    assert expected == {
        (int(row["segment"]), row["side"], row["parity"], row["from_ft"], row["to_ft"])
        for row in csv.DictReader(io.StringIO(ran.stdout))
        if row["status"] != "unscheduled"
    }


def end_to_end(street):
    return f"{street}, odd, from the end to the end, Mondays"


# Two lines that come halfway from each end should sweep all of Elm St, with no overlap.
def check_halves(blocks, first, last):
    ends = [("Near Rd", first, "near", ""), ("Far Rd", last, "far", "")]
    lines = ["Elm, odd, Near halfway to Far, Mondays", "Elm, odd, Far halfway to Near, Fridays"]
    check(blocks + ends, lines, {"Elm St"}, [])


# One street, with a single house in the middle of it.
blocks = [("Elm St", i, i + 1, 1 if i == BLOCKS // 2 else "") for i in range(BLOCKS)]
headings = [f"Sides taken from neighboring blocks ({BLOCKS - 1})"]
check(blocks, [end_to_end("Elm")], {"Elm St"}, headings)
check_halves(blocks, 0, BLOCKS)

# Streets that have a house, a bridge and a jog in turn.
blocks = []
for y in range(320):
    for x in range(100):
        blocks.append((f"Row{y} St", f"{x}.{y}a", f"{x}.{y}b", 2 * x + 1))
        blocks.append((f"Row{y} St", f"{x}.{y}b", f"{x}.{y}c", ""))
        blocks.append((f"Column{x} Ave", f"{x}.{y}c", f"{x + 1}.{y}a", ""))
streets = [f"Row{y} St" for y in range(320)]
headings = ["Sides taken from neighboring blocks (32000)", f"Jogs ({320 * 99})"]
check(blocks, [end_to_end(street) for street in streets], set(streets), headings)

# A street that jogs after every block, across a divided avenue, so that it has 2^31,999 paths.
parts = BLOCKS // 3
blocks = [("Elm St", 2 * i, 2 * i + 1, 2 * i + 1) for i in range(parts)]
blocks += 2 * [(f"Column{i} Ave", 2 * i - 1, 2 * i, "") for i in range(1, parts)]
check(blocks, [end_to_end("Elm")], {"Elm St"}, [f"Jogs ({2 * (parts - 1)})"])
check_halves(blocks, 0, 2 * parts - 1)

# A ring that's closed by one long row of jogs. The parts along that row aren't swept, so they're
# spelled differently.
parts = BLOCKS // 2
blocks = [("Elm St", 0, "middle", 1), ("Elm St", "middle", parts, 3)]
blocks += [("Elm Street", i, f"{i}a", "") for i in range(1, parts)]
blocks += [("Ash St", i, i + 1, "") for i in range(parts)]
check_halves(blocks, 1, parts - 1)

# The same, closed by a divided avenue with 100 crossovers, and so 2^100 ways along it.
blocks = [("Elm St", 0, "middle", 1), ("Elm St", "middle", 1, 3)]
blocks += [("Elm Street", i, f"{i}a", "") for i in range(2, 202)]
blocks += [("Ash St", i, i + 2, "") for i in range(200)]
blocks += [("Ash St", i, i + 1, "") for i in range(2, 202, 2)]
check_halves(blocks, 200, 201)

# A long part with thousands of branches, each of which jogs to a short part.
blocks = []
for i in range(BLOCKS // 4):
    blocks.append(("Elm St", i, i + 1, 4 * i + 1))
    blocks.append(("Elm St", i, f"{i}a", ""))
    blocks.append(("Ash St", f"{i}a", f"{i}b", ""))
    blocks.append(("Elm St", f"{i}b", f"{i}c", 4 * i + 3))
headings = ["Ambiguous lines, not assigned (1)", f"Jogs ({BLOCKS // 4})"]
check(blocks, [end_to_end("Elm")], set(), headings)
