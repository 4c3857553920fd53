#!/usr/bin/env python3
"""Fails if any call is slower in the working tree than at an earlier commit.

Run it by hand, with nothing else running: slow/compare_speed.py [COMMIT]

It builds time_calls.stet against both versions. They take turns at each step, in a shuffled order,
so that a busy spell slows both. A step gets more rounds of turns until noise can't decide its
verdict, or the rounds run out. It goes by time, since a count of instructions can't see a wait for
memory.
"""

import os
import random
import shutil
import subprocess
import sys
import tempfile
from math import exp, log, sqrt
from pathlib import Path
from statistics import mean, stdev

BASELINE = "6129daf"  # NOTES.md says that no call may be slower than here.
ALLOWED = 0.06  # A step may take this much longer before it counts as slower.
TURNS_IN_A_ROUND = 5
FEWEST_ROUNDS = 8
MOST_ROUNDS = 60

# Each is the number of rows, of combinations, and of those in 1,000 that are in stock.
CATALOGS = [(6, 100_000, stock) for stock in (1000, 700, 300, 1, 0)] + [(4, 2000, 700)]

PROJECT = Path(__file__).resolve().parent.parent
TIMER = "slow/time_calls.stet"


class Step:
    """One step's times in ms, with one for each version from each turn."""

    def __init__(self):
        self.times = {"then": [], "now": []}

    def rounds(self):
        return len(self.times["now"]) // TURNS_IN_A_ROUND

    def change(self):
        """Returns how much longer the step takes now, and how far out noise could put that."""
        logs = [log(now / then) for then, now in zip(self.times["then"], self.times["now"])]

        # A warmer cache can favor one version for a whole round, so each round is one sample.
        starts = range(0, len(logs), TURNS_IN_A_ROUND)
        samples = [mean(logs[start : start + TURNS_IN_A_ROUND]) for start in starts]
        return exp(mean(samples)) - 1, 2 * stdev(samples) / sqrt(len(samples))

    def is_slower(self):
        return self.change()[0] > ALLOWED

    def needs_turns(self):
        if self.rounds() < FEWEST_ROUNDS:
            return True

        change, noise = self.change()
        return abs(change - ALLOWED) < noise and self.rounds() < MOST_ROUNDS


def run(*command, cwd=PROJECT):
    return subprocess.check_output(command, cwd=cwd, text=True).strip()


def build_programs(commit, scratch):
    earlier = scratch / "checkout"
    run("git", "clone", "--quiet", "--no-checkout", PROJECT, earlier)
    run("git", "checkout", "--quiet", run("git", "rev-parse", commit), cwd=earlier)
    (earlier / TIMER).parent.mkdir(exist_ok=True)
    shutil.copy(PROJECT / TIMER, earlier / TIMER)
    programs = {"then": scratch / "then", "now": scratch / "now"}
    run("stet", "build", TIMER, "-o", programs["then"], cwd=earlier)
    run("stet", "build", TIMER, "-o", programs["now"])
    return programs


def shuffled(versions):
    return random.sample(list(versions), len(versions))


def play_round(programs, catalog, steps):
    """Starts the programs afresh, and gives some turns to each step that needs them."""
    pipes = dict(stdin=subprocess.PIPE, stdout=subprocess.PIPE, text=True, bufsize=1)
    timers = {
        version: subprocess.Popen([programs[version], *map(str, catalog)], **pipes)
        for version in shuffled(programs)
    }

    def next_step_name():
        (name,) = {timer.stdout.readline().strip() for timer in timers.values()}
        return name

    while name := next_step_name():
        step = steps.setdefault(name, Step())
        for _ in range(TURNS_IN_A_ROUND if step.needs_turns() else 0):
            for version in shuffled(timers):
                timers[version].stdin.write("run\n")
                step.times[version].append(int(timers[version].stdout.readline()) / 1000)

        for timer in timers.values():
            timer.stdin.write("next\n")

    if any([timer.wait() for timer in timers.values()]):
        sys.exit(f"{TIMER} failed")


def compare(programs, catalog):
    """Prints the times on one catalog, and returns how many steps are slower now."""
    steps = {}
    while not steps or any(step.needs_turns() for step in steps.values()):
        play_round(programs, catalog, steps)

    print("{} rows, {:,} combinations, {:,} in 1,000 in stock".format(*catalog))
    print(f"{'rounds':>30}{'best then':>11}{'best now':>11}  mean change")
    for name, step in steps.items():
        bests = "".join(f"{min(times):8.1f} ms" for times in step.times.values())
        change = "{:+8.0%} ±{:.0%}".format(*step.change())
        verdict = "  slower" if step.is_slower() else ""
        print(f"  {name:22}{step.rounds():6}{bests}{change}{verdict}", flush=True)

    return sum(step.is_slower() for step in steps.values())


def main(commit=BASELINE):
    with tempfile.TemporaryDirectory() as scratch:
        programs = build_programs(commit, Path(scratch))

        # One core may be slower than another, so both versions run on the same one.
        if hasattr(os, "sched_setaffinity"):
            os.sched_setaffinity(0, {max(os.sched_getaffinity(0))})

        slower = sum(compare(programs, catalog) for catalog in CATALOGS)

    if slower:
        sys.exit(f"Steps that are slower than at {commit}: {slower}")

    print(f"No step is slower than at {commit}.")


if __name__ == "__main__":
    main(*sys.argv[1:])
