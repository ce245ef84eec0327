#!/usr/bin/env python3
"""Follows the built program's steps with pipettes that err as badly as they may."""
import random

from checking import check, check_to_the_last_drop, dilute
from jobs import MOLAR, job_for, random_job


def with_errors(job, errors):
    pipettes = [
        {**pipette, "error_ul": fixed, "error_percent": percent}
        for pipette, (fixed, percent) in zip(job["pipettes"], errors)
    ]
    return {**job, "pipettes": pipettes}


def erring_job_for(concentrations, capacity=1500):
    job = job_for(concentrations, tolerance=10, capacity=capacity)
    del job["pipettes"][2]["step_ul"]
    return with_errors(job, [(0.1, 0.5), (0.4, 0.6), (2, 0.6)])


half_logs = ["100 uM", "30 uM", "10 uM", "3 uM", "1 uM", "300 nM", "100 nM", "30 nM"]
assert check(erring_job_for(half_logs)) == ((4, 10), None)

# These have to be planned within ten seconds.
plate = [f"{100_000 * 0.0003 ** (at / 95):.2f} nM" for at in range(96)]
check(erring_job_for(plate), timeout=10)

check(erring_job_for(plate[::8], capacity=1_000_000_000))

random.seed(1)
for _ in range(10):
    job = random_job(MOLAR)
    for target in job["targets"]:
        target["tolerance_percent"] = random.choice([20, 33.3333, 90])
    errors = [(random.choice([0.0001, 0.05, 0.2]), random.choice([0, 0.3, 1])) for _ in job["pipettes"]]
    check_to_the_last_drop(with_errors(job, errors))

    # Errors of 0 are the same as none.
    assert dilute(with_errors(job, [(0, 0)] * 3)).stdout == dilute(job).stdout, job
