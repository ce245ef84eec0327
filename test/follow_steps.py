#!/usr/bin/env python3
"""Follows the built program's steps for jobs whose pipettes have no error."""
import random
from decimal import Decimal

from checking import check, check_to_the_last_drop
from jobs import MASS, MOLAR, job_for, random_concentrations, random_job, scaled

random.seed(1)
for _ in range(20):
    job = job_for(
        random_concentrations(random.choice([1, 5, 24, 48])),
        tolerance=random.choice([0.25, 1, 5]),
        capacity=random.choice([500, 1500, 15_000]),
        smallest=random.choice([1, 2, 10]),
    )
    tree, chains = check(job)
    assert tree <= chains, job

for at in range(45):
    check_to_the_last_drop(random_job([MOLAR, MASS, ["U/mL"]][at % 3]))

# Six dilutions of 1 in 100 are the fewest that reach this target, and the search misses them.
job = job_for(["10 fM"], tolerance=0, capacity=200)
job["targets"][0]["volume_ul"] = 100
assert check(job) == ((2, 7), (2, 6)), "this job is here to have the chains' steps printed"
check_to_the_last_drop(job)

# A 384-well plate of weak solutions takes the least stock that a pipette can measure. It needs
# three intermediates: with two, the second would have to give more than a tube holds.
tree, chains = check(job_for([f"{(at + 1) / 10} nM" for at in range(384)]))
assert tree == (2, 387) and chains[0] >= 2 * 384, (tree, chains)

# The largest tube that a job can have, and a target as weak as 10^-60 of the stock.
check(job_for(random_concentrations(24), tolerance=0.0001, capacity=1_000_000_000))
check(job_for(["1 mM", f"0.{'0' * 58}1 mM"], tolerance=0))

# Most of these targets are stronger than some of the intermediates.
series = [f"{Decimal(at % 4 + 1).scaleb(-(at // 4)):f} mM" for at in range(48)]
check(job_for(series, capacity=1_000_000_000))

# The size of the volumes makes a job no harder. With all of them scaled up, as far as the largest
# tube, it takes that much more stock and the same tubes.
for _ in range(12):
    job = random_job(MOLAR)
    job["stock"]["volume_ul"] = 5000
    factor = random.choice([1000, 200_000])
    small, large = check(job), check(scaled(job, factor))
    assert large == tuple(used and (used[0] * factor, used[1]) for used in small), (factor, job)

# A large pipette with a fine dial can only add the diluent for these to a great deal of solution.
job = job_for(["9.9 mM", "0.99 mM", "9.9 uM"], tolerance=0.1, capacity=10_000_000)
check({**job, "pipettes": [{"name": "P50000", "min_ul": 5000, "max_ul": 50_000}]})
