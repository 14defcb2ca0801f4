#!/usr/bin/env python3
# Plans from a stock of 2,000 items and 20 elements with the built program, $PROGRAM, and checks
# the printed JSON and sheet in exact fractions.
import json
import os
import random
import re
import subprocess
from fractions import Fraction

rng = random.Random(1)
names = [f"E{index}" for index in range(20)]


def random_item(index):
    parts = [rng.randrange(2) * rng.randrange(3_000) for _ in names]
    parts[rng.randrange(len(names))] += rng.randrange(900_000)
    parts[0] += 1_000_000 - sum(parts)
    weight = rng.randint(100, 2_000) / 100
    ingots = {"ingots": {"count": rng.randint(1, 6), "weight_each": weight}}
    return {
        "name": f"item {index}",
        "supply": {"scrap": {"weight": weight}} if rng.random() < 0.3 else ingots,
        "composition": {name: part / 10_000 for name, part in zip(names, parts)},
    }


def element(name):
    low, high = (60, 64) if name == "E0" else (1.9, 2.1)
    loss = rng.randrange(200) / 1_000
    return {"name": name, "min_percent": low, "max_percent": high, "loss_fraction": loss}


text = json.dumps({
    "alloy_wanted": 5_000,
    "crucible_capacity": 6_000,
    "scale_step": 0.1,
    "elements": [element(name) for name in names],
    "stock": [random_item(index) for index in range(2_000)],
})


def run(*options):
    command = [os.environ["PROGRAM"], *options]
    return subprocess.run(command, input=text, text=True, stdout=subprocess.PIPE, check=True).stdout


job = json.loads(text, parse_float=Fraction)
plan = json.loads(run("--json"), parse_float=Fraction)

assert len(plan["charge"]) == len(job["stock"])
lines = [(item, portion["weight"]) for item, portion in zip(job["stock"], plan["charge"])]
for item, weight in lines:
    if ingots := item["supply"].get("ingots"):
        step, held = ingots["weight_each"], ingots["weight_each"] * ingots["count"]
    else:
        step, held = job["scale_step"], item["supply"]["scrap"]["weight"]
    assert weight % step == 0 and 0 <= weight <= held, item["name"]

assert plan["charge_weight"] == sum(weight for _, weight in lines) <= job["crucible_capacity"]

masses = [
    sum(weight * item["composition"][each["name"]] / 100 for item, weight in lines)
    * (1 - each["loss_fraction"])
    for each in job["elements"]
]
alloy = sum(masses)
assert job["alloy_wanted"] <= plan["alloy"]["weight"] <= alloy
assert plan["alloy"]["weight"] <= job["alloy_wanted"] + job["scale_step"]
for each, mass, share in zip(job["elements"], masses, plan["alloy"]["composition"]):
    assert each["min_percent"] <= 100 * mass / alloy <= each["max_percent"], each["name"]
    assert share["percent"] == round(100 * mass / alloy, 4), each["name"]

rows = [re.split("  +", line) for line in run().split("\n\n")[1].splitlines()[1:]]
used = [portion for portion in plan["charge"] if portion["weight"] != 0]
assert len(rows) == len(used)
for (name, how, weight), portion in zip(rows, used):
    count = portion.get("ingots")
    assert name == portion["item"]
    assert how == {None: "weigh out", 1: "1 ingot"}.get(count, f"{count} ingots"), name
    assert Fraction(weight.removesuffix(" kg")) == portion["weight"], name
