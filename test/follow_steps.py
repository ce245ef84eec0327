#!/usr/bin/env python3
"""Follows the steps that the built program prints, as a person would, and checks the tubes.

It shares no code with the program or the old module, so it also covers reading and printing.
"""
import json
import os
import random
import re
import subprocess
from fractions import Fraction

MOLAR = {"mM": Fraction(1, 10**3), "uM": Fraction(1, 10**6), "nM": Fraction(1, 10**9)}
MAKE = re.compile(r"\d+\. Make (tube \d+|target \w+): (\d+) µL of (.+)")
ADD = re.compile(r"    Add (?:(\d+) × )?(\d+) µL of (diluent|stock|tube \d+) with (\w+)\.")


def molar(text):
    amount, unit = text.split()
    return Fraction(amount) * MOLAR[unit]


def follow(job, lines):
    """Returns each tube's volume at the end, its concentration and its label."""
    pipettes = {pipette["name"]: pipette for pipette in job["pipettes"]}
    volumes = {"stock": job["stock"]["volume_ul"]}
    strengths = {"stock": molar(job["stock"]["concentration"]), "diluent": 0}
    labels = {}
    for line in lines:
        if make := MAKE.fullmatch(line):
            tube, total, labels[make[1]] = make[1], int(make[2]), make[3]
            assert tube not in volumes, line
            assert total <= job["tube"]["capacity_ul"], line
            volumes[tube], solute = 0, 0
            continue

        times, volume, source, name = ADD.fullmatch(line).groups()
        volume, pipette = int(volume), pipettes[name]
        assert pipette["min_ul"] <= volume <= pipette["max_ul"], line
        assert volume % pipette.get("step_ul", 1) == 0, line

        moved = volume * int(times or 1)
        solute += moved * strengths[source]
        volumes[tube] += moved
        assert volumes[tube] <= total, line
        if volumes[tube] == total:
            strengths[tube] = solute / total
        if source != "diluent":
            volumes[source] -= moved
            assert volumes[source] >= job["stock" if source == "stock" else "tube"]["remainder_ul"], line
    return volumes, strengths, labels


def check(job):
    """Returns the stock and the tubes used by the tree, and then by the chains."""
    run = subprocess.run([os.environ["PROGRAM"]], input=json.dumps(job).encode(), capture_output=True)
    assert run.returncode == 0, (run.stderr, job)
    _, steps, table, _ = run.stdout.decode().split("\n\n")
    volumes, strengths, labels = follow(job, steps.splitlines())

    for target in job["targets"]:
        tube, wanted = f"target {target['name']}", molar(target["concentration"])
        error = 100 * (strengths[tube] - wanted) / wanted
        assert abs(error) <= Fraction(str(target["tolerance_percent"])), target
        assert volumes[tube] >= target["volume_ul"] + job["tube"]["remainder_ul"], target

        concentration, shown = labels.pop(tube).rstrip(")").split(" (")
        percent, side = ("0", "exact") if shown == "exact" else shown.split("% ")
        assert concentration == target["concentration"], target
        assert side == ("exact" if error == 0 else "high" if error > 0 else "low"), target
        assert 0 <= Fraction(percent) - abs(error) < Fraction(1, 10_000), target

    for tube, label in labels.items():
        part, whole = label.removeprefix("stock diluted ").replace(",", "").split(" in ")
        assert strengths[tube] == strengths["stock"] * Fraction(int(part), int(whole)), label

    tree, chains = [tuple(map(int, row)) for row in re.findall(r"(\d+) µL +(\d+)  passed", table)]
    assert min(tree, chains) == (job["stock"]["volume_ul"] - volumes["stock"], len(volumes) - 1)
    return tree, chains


def job_for(concentrations, tolerance=1, capacity=1500, smallest=2):
    return {
        "stock": {"concentration": "10 mM", "volume_ul": 1_000_000, "remainder_ul": 5},
        "tube": {"capacity_ul": capacity, "remainder_ul": 20},
        "pipettes": [
            {"name": "P20", "min_ul": smallest, "max_ul": 20},
            {"name": "P200", "min_ul": 20, "max_ul": 200},
            {"name": "P1000", "min_ul": 100, "max_ul": 1000, "step_ul": 2},
        ],
        "targets": [
            {"name": f"t{at}", "concentration": text, "volume_ul": 200, "tolerance_percent": tolerance}
            for at, text in enumerate(concentrations)
        ],
    }


def random_concentrations(count):
    return [f"{random.randint(1, 9999) / 10} {random.choice(['uM', 'nM'])}" for _ in range(count)]


random.seed(1)
for _ in range(20):
    job = job_for(
        random_concentrations(random.choice([1, 5, 24, 48])),
        tolerance=random.choice([0.25, 1, 5]),
        capacity=random.choice([500, 1500, 15_000]),
        smallest=random.choice([1, 2, 10]),
    )
    tree, chains = check(job)
    assert tree <= chains, job

# A 384-well plate of weak solutions takes the least stock that a pipette can measure. It needs
# three intermediates: with two, the second would have to give more than a tube holds.
tree, chains = check(job_for([f"{(at + 1) / 10} nM" for at in range(384)]))
assert tree == (2, 387) and chains[0] >= 2 * 384, (tree, chains)

# The largest tube that a job can have, and a target as weak as 10^-60 of the stock.
check(job_for(random_concentrations(24), tolerance=0.0001, capacity=1_000_000_000))
check(job_for(["1 mM", f"0.{'0' * 58}1 mM"], tolerance=0))
