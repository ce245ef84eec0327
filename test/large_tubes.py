#!/usr/bin/env python3
"""Checks that jobs with large tubes and pipettes that err are planned in seconds."""
import random

from checking import check, dilute

FIELDS = "name min_ul max_ul step_ul error_ul error_percent".split()
PIPETTES = [
    ("P20", 2, 20, 1, 0.1, 0.5),
    ("P200", 20, 200, 1, 0.4, 0.6),
    ("P1000", 100, 1000, 1, 2, 0.6),
    ("P5000", 500, 5000, 10, 10, 0.5),
    ("S10", 1000, 10_000, 100, 50, 1),
]


def series(count, volume, capacity, stock=100_000, pipettes=PIPETTES):
    """Returns a job whose targets go from 100 uM down to 30 nM."""
    return {
        "stock": {"concentration": "10 mM", "volume_ul": stock, "remainder_ul": 5},
        "tube": {"capacity_ul": capacity, "remainder_ul": 500},
        "pipettes": [dict(zip(FIELDS, each)) for each in pipettes],
        "targets": [
            {
                "name": f"t{at + 1}",
                "concentration": f"{100_000 * 0.0003 ** (at / (count - 1)):.3f} nM",
                "volume_ul": volume,
                "tolerance_percent": 10,
            }
            for at in range(count)
        ],
    }


# Speed may cost at most 2% more stock than these.
for job, seconds, stock in [
    (series(96, 20_000, 50_000), 5, 2331),
    (series(384, 20_000, 50_000), 15, 9098),
    (series(96, 100_000, 250_000), 5, 11_328),
]:
    (used, _), _ = check(job, timeout=seconds)
    assert used <= 1.02 * stock, (used, stock)

run = dilute(series(96, 20_000, 50_000, stock=2000), timeout=5)
assert (run.returncode, run.stdout) == (1, "") and "needs" in run.stderr, run

# So is a plate in any tube up to a liter, whichever of the larger pipettes there are.
random.seed(1)
for capacity in [15_000, 30_000, 60_000, 125_000, 250_000, 500_000, 1_000_000]:
    pipettes = PIPETTES[:1] + random.sample(PIPETTES[1:], random.randint(2, 4))
    volume = random.randint(capacity // 10, capacity * 9 // 10)
    check(series(96, volume, capacity, stock=capacity, pipettes=pipettes), timeout=10)

# Larger tubes are slower, but even the largest doesn't take minutes.
check(series(24, 400_000_000, 1_000_000_000, stock=1_000_000_000), timeout=45)
