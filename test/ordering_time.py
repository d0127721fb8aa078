#!/usr/bin/env python3
"""Checks on drawn catalogs that $PROGRAM takes about as long to order a plan as to find it."""
import random
import time

from program import run


def plan(patches, get, seconds):
    """Returns the steps, and the time that they took."""
    began = time.monotonic()
    result = run(patches, [], [], get=get, seconds=seconds)
    assert result.returncode == 0, result.stderr
    return result.stdout.splitlines(), time.monotonic() - began


def library(rng, name, versions, drivers):
    """Returns the patches of a library and its drivers, and those of them to get.

    The last version needs the first, so it goes in late, and would be all that a driver needs if it
    went ahead. Of the drivers, a few need a newer version than those before them.
    """
    patches = [{"name": f"{name}-1"}] + [
        {"name": f"{name}-{n}", "supersedes": [f"{name}-{n - 1}"]} for n in range(2, versions + 1)
    ]
    patches[-1]["needs"] = [f"{name}-1"]
    rises = rng.sample(range(drivers), versions - 2)
    users = [
        {"name": f"{name}-d{n}", "reboot": True, "needs": [f"{name}-{1 + sum(n >= at for at in rises)}"]}
        for n in range(drivers)
    ]
    return users + patches, [patch["name"] for patch in users + patches[-1:]]


for seed, (libraries, versions) in enumerate([(1, 3), (1, 12), (2, 3), (5, 6), (30, 4), (200, 3)]):
    rng = random.Random(seed)
    parts = [library(rng, f"lib{n}", versions, 1000 // libraries) for n in range(libraries)]
    patches, get = [sum(lists, []) for lists in zip(*parts)]
    others = [{"name": f"other{n}", "reboot": rng.random() < 0.5} for n in range(rng.randrange(500))]
    for patch in others:
        patches.insert(rng.randrange(len(patches)), patch)
        get.append(patch["name"])

    # Where no patch takes a reboot, the same steps are found, and there's nothing to order.
    found, seconds = plan([{**patch, "reboot": False} for patch in patches], get, 120)
    ordered, _ = plan(patches, get, 5 + 10 * seconds)
    assert sorted(ordered) == sorted(found + ["reboot"]), seed
