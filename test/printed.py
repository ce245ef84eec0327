"""Reads what the built program prints for a job without mix_times."""
import re
from collections import namedtuple

MAKE = re.compile(r"\d+\. Make (tube \d+|target \w+): (\d+) µL of (.+)")
ADD = re.compile(r"    Add (?:(\d+) × )?(\d+) µL of (diluent|stock|tube \d+) with (\w+)\.")

# `label` is what the heading says that the tube holds, and `text` is all of the step's lines.
Step = namedtuple("Step", "tube volume label adds text")
Add = namedtuple("Add", "times setting source pipette")

# A row is a plan's stock and tubes. It's None if that builder has no plan, or the row doesn't end in "passed".
Rows = namedtuple("Rows", "tree chains")
Output = namedtuple("Output", "steps rows conclusion")


def read_steps(job, text):
    pipettes = {pipette["name"]: pipette for pipette in job["pipettes"]}

    def read_add(line):
        times, setting, source, name = ADD.fullmatch(line).groups()
        return Add(int(times or 1), int(setting), source, pipettes[name])

    def read_step(step):
        heading, *lines = step.splitlines()
        tube, volume, label = MAKE.fullmatch(heading).groups()
        return Step(tube, int(volume), label, [read_add(line) for line in lines], step)

    return [read_step(step) for step in re.split(r"\n(?=\d)", text)]


def read_row(line):
    row = re.search(r"(\d+) µL +(\d+)  passed$", line)
    return row and (int(row[1]), int(row[2]))


def read_output(job, text):
    _, steps, table, conclusion = text.split("\n\n")
    return Output(read_steps(job, steps), Rows(*map(read_row, table.splitlines()[1:])), conclusion)
