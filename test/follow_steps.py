#!/usr/bin/env python3
"""Follows the steps that the built program prints, as a person would, and checks the tubes.

It shares no code with the program or the old module, so it also covers reading and printing.
"""
import json
import os
import random
import re
import subprocess
from decimal import Decimal
from fractions import Fraction

PREFIXES = {"": 0, "m": -3, "u": -6, "\u00b5": -6, "\u03bc": -6, "n": -9, "p": -12, "f": -15}
MOLAR = ["M", "mM", "uM", "\u00b5M", "\u03bcM", "nM", "pM", "fM"]
MASS = "g/L mg/mL ug/uL mg/L ug/mL ng/\u00b5L \u03bcg/L ng/mL pg/uL ng/L pg/mL".split()
MAKE = re.compile(r"\d+\. Make (tube \d+|target \w+): (\d+) µL of (.+)")
ADD = re.compile(r"    Add (?:(\d+) × )?(\d+) µL of (diluent|stock|tube \d+) with (\w+)\.")


def exponent_of(unit):
    """Works a unit's power of ten out from its prefixes, where the program has a table."""
    if parts := re.fullmatch(r"(.?)(?:M|g/(.?)L)", unit):
        return PREFIXES[parts[1]] - PREFIXES[parts[2] or ""]
    return 0


def strength_of(text):
    amount, unit = text.split()
    return Fraction(amount) * Fraction(10) ** exponent_of(unit)


def follow(job, lines):
    """Returns each tube's volume at the end, its concentration and its label."""
    pipettes = {pipette["name"]: pipette for pipette in job["pipettes"]}
    volumes = {"stock": job["stock"]["volume_ul"]}
    strengths = {"stock": strength_of(job["stock"]["concentration"]), "diluent": 0}
    labels = {}
    for line in lines:
        if make := MAKE.fullmatch(line):
            tube, total, labels[make[1]] = make[1], int(make[2]), make[3]
            assert tube not in volumes, line
            assert total <= job["tube"]["capacity_ul"], line
            volumes[tube], solute = 0, 0
            continue

        times, volume, source, name = ADD.fullmatch(line).groups()
        volume, pipette = int(volume), pipettes[name]
        assert pipette["min_ul"] <= volume <= pipette["max_ul"], line
        assert volume % pipette.get("step_ul", 1) == 0, line

        moved = volume * int(times or 1)
        solute += moved * strengths[source]
        volumes[tube] += moved
        assert volumes[tube] <= total, line
        if volumes[tube] == total:
            strengths[tube] = solute / total
        if source != "diluent":
            volumes[source] -= moved
            assert volumes[source] >= job["stock" if source == "stock" else "tube"]["remainder_ul"], line
    return volumes, strengths, labels


def dilute(job):
    """No job here should take more than a second or two, so the time limit only catches a stall."""
    command, text = [os.environ["PROGRAM"]], json.dumps(job)
    return subprocess.run(command, input=text, capture_output=True, encoding="utf-8", timeout=30)


def check(job):
    """Returns the stock and the tubes used by the tree, and then by the chains.

    Either is None if that builder has no plan, or the old checker didn't pass it.
    """
    run = dilute(job)
    assert run.returncode == 0, (run.stderr, job)
    _, steps, table, conclusion = run.stdout.split("\n\n")
    volumes, strengths, labels = follow(job, steps.splitlines())

    for target in job["targets"]:
        tube, wanted = f"target {target['name']}", strength_of(target["concentration"])
        error = 100 * (strengths[tube] - wanted) / wanted
        assert abs(error) <= Fraction(str(target["tolerance_percent"])), target
        assert volumes[tube] >= target["volume_ul"] + job["tube"]["remainder_ul"], target

        concentration, shown = labels.pop(tube).rstrip(")").split(" (")
        percent, side = ("0", "exact") if shown == "exact" else shown.split("% ")
        assert concentration == target["concentration"], target
        assert side == ("exact" if error == 0 else "high" if error > 0 else "low"), target
        assert 0 <= Fraction(percent) - abs(error) < Fraction(1, 10_000), target

    for tube, label in labels.items():
        part, whole = label.removeprefix("stock diluted ").replace(",", "").split(" in ")
        assert strengths[tube] == strengths["stock"] * Fraction(int(part), int(whole)), label

    rows = [re.search(r"(\d+) µL +(\d+)  passed$", row) for row in table.splitlines()[1:]]
    tree, chains = [row and (int(row[1]), int(row[2])) for row in rows]
    used = (job["stock"]["volume_ul"] - volumes["stock"], len(volumes) - 1)
    assert used == min(filter(None, [tree, chains])), job
    assert ("shared tree's" if used == tree else "separate chains'") in conclusion, job
    return tree, chains


def check_to_the_last_drop(job):
    """Checks a job, then with only the stock that it took, and then with a microliter less."""
    used = min(filter(None, check(job)))
    needed = used[0] + job["stock"]["remainder_ul"]
    assert used in check({**job, "stock": {**job["stock"], "volume_ul": needed}}), job

    run = dilute({**job, "stock": {**job["stock"], "volume_ul": needed - 1}})
    assert (run.returncode, run.stdout) == (1, ""), job
    assert f"needs {needed} µL of stock" in run.stderr, (run.stderr, job)


def job_for(concentrations, tolerance=1, capacity=1500, smallest=2):
    return {
        "stock": {"concentration": "10 mM", "volume_ul": 1_000_000, "remainder_ul": 5},
        "tube": {"capacity_ul": capacity, "remainder_ul": 20},
        "pipettes": [
            {"name": "P20", "min_ul": smallest, "max_ul": 20},
            {"name": "P200", "min_ul": 20, "max_ul": 200},
            {"name": "P1000", "min_ul": 100, "max_ul": 1000, "step_ul": 2},
        ],
        "targets": [
            {"name": f"t{at}", "concentration": text, "volume_ul": 200, "tolerance_percent": tolerance}
            for at, text in enumerate(concentrations)
        ],
    }


def random_concentrations(count):
    return [f"{random.randint(1, 9999) / 10} {random.choice(['uM', 'nM'])}" for _ in range(count)]


# Each pipette is its least volume, its most and its step.
PIPETTE_SETS = [
    [(2, 20, 1), (20, 200, 1), (100, 1000, 2)],
    [(2, 10, 1)],
    [(10, 100, 1), (100, 1000, 5)],
    [(5, 50, 5), (200, 1000, 10)],
    [(3, 3, 1), (50, 50, 1), (20, 200, 2)],
    [(500, 5000, 50), (4, 40, 1)],
]


def random_job(units):
    """Returns a job in which everything varies, with far more stock than it needs."""
    stock = Decimal(random.randint(1, 9999)).scaleb(random.randint(-12, 0))
    capacity, remainder = random.choice([600, 1500, 5000]), random.choice([0, 1, 20, 150])

    def written(strength):
        unit = random.choice(units)
        return f"{strength.scaleb(-exponent_of(unit)):f} {unit}"

    def random_target(name):
        share = Decimal(random.randint(1, 900)).scaleb(-random.randint(3, 9))
        return {
            "name": name,
            "concentration": written(stock * share),
            "volume_ul": random.randint(1, capacity * 2 // 3),
            "tolerance_percent": random.choice([0.5, 1.2345, 5, 30]),
        }

    return {
        "stock": {
            "concentration": written(stock),
            "volume_ul": 1_000_000,
            "remainder_ul": random.choice([0, 3, 40, 700]),
        },
        "tube": {"capacity_ul": capacity, "remainder_ul": remainder},
        "pipettes": [
            {"name": f"P{most}", "min_ul": least, "max_ul": most, "step_ul": step}
            for least, most, step in random.choice(PIPETTE_SETS)
        ],
        "targets": [random_target(f"t{at}") for at in range(random.choice([1, 2, 4, 10]))],
    }


def scaled(part, factor):
    """Returns a job, or a part of one, with every volume multiplied by `factor`."""
    if isinstance(part, list):
        return [scaled(each, factor) for each in part]
    if isinstance(part, dict):
        return {key: value * factor if key.endswith("_ul") else scaled(value, factor) for key, value in part.items()}
    return part


random.seed(1)
for _ in range(20):
    job = job_for(
        random_concentrations(random.choice([1, 5, 24, 48])),
        tolerance=random.choice([0.25, 1, 5]),
        capacity=random.choice([500, 1500, 15_000]),
        smallest=random.choice([1, 2, 10]),
    )
    tree, chains = check(job)
    assert tree <= chains, job

for at in range(45):
    check_to_the_last_drop(random_job([MOLAR, MASS, ["U/mL"]][at % 3]))

# Six dilutions of 1 in 100 are the fewest that reach this target, and the search misses them.
job = job_for(["10 fM"], tolerance=0, capacity=200)
job["targets"][0]["volume_ul"] = 100
assert check(job) == ((2, 7), (2, 6)), "this job is here to have the chains' steps printed"
check_to_the_last_drop(job)

# A 384-well plate of weak solutions takes the least stock that a pipette can measure. It needs
# three intermediates: with two, the second would have to give more than a tube holds.
tree, chains = check(job_for([f"{(at + 1) / 10} nM" for at in range(384)]))
assert tree == (2, 387) and chains[0] >= 2 * 384, (tree, chains)

# The largest tube that a job can have, and a target as weak as 10^-60 of the stock.
check(job_for(random_concentrations(24), tolerance=0.0001, capacity=1_000_000_000))
check(job_for(["1 mM", f"0.{'0' * 58}1 mM"], tolerance=0))

# Most of these targets are stronger than some of the intermediates.
series = [f"{Decimal(at % 4 + 1).scaleb(-(at // 4)):f} mM" for at in range(48)]
check(job_for(series, capacity=1_000_000_000))

# The size of the volumes makes a job no harder. With all of them scaled up, as far as the largest
# tube, it takes that much more stock and the same tubes.
for _ in range(12):
    job = random_job(MOLAR)
    job["stock"]["volume_ul"] = 5000
    factor = random.choice([1000, 200_000])
    small, large = check(job), check(scaled(job, factor))
    assert large == tuple(used and (used[0] * factor, used[1]) for used in small), (factor, job)

# A large pipette with a fine dial can only add the diluent for these to a great deal of solution.
job = job_for(["9.9 mM", "0.99 mM", "9.9 uM"], tolerance=0.1, capacity=10_000_000)
check({**job, "pipettes": [{"name": "P50000", "min_ul": 5000, "max_ul": 50_000}]})
