#!/usr/bin/env python3
"""Runs odd surveys and a large one through the built program, and checks the printed orders
against each survey. It shares no code with the program's own check of a plan."""
import collections
import json
import os
import random
import re
import subprocess
import xml.etree.ElementTree

PUMPING = re.compile(r"^   (.+): ([\d,]+) L in (\d+) min, through (.+) of hose\n +from (.+) at ", re.M)
SOAKING = re.compile(r"^\d+\. Soak .*: ([\d,]+) L over", re.M)
TRENCH = re.compile(r"(\d+) m long, (\d+) cm wide and (\d+) cm deep")


def make_survey(rng, hot_spots, span_m):
    origin = rng.choice([-span_m // 2, -20_000_000, 20_000_000 - span_m])

    def point():
        return {"east": origin + rng.randint(0, span_m), "north": origin + rng.randint(0, span_m)}

    def hot_spot(name):
        top = rng.choice([0, 10, 30, 60, 4900])
        return {"name": name, "at": point(), "radius_m": rng.randint(0, 4),
                "from_cm": top, "to_cm": top + rng.randint(1, 100)}

    return {
        "name": "Lahan <gambut> & co",
        "date": rng.choice(["2028-02-27", "9998-12-31"]),
        "peat_depths": [{"at": point(), "depth_cm": rng.choice([0, 80, 300, 5000])}
                        for _ in range(hot_spots)],
        "moisture_samples": [{"at": point(), "depth_cm": rng.choice([0, 30, 60, 5000]),
                              "percent": rng.choice([0, 60, 90, 120, 5000])}
                             for _ in range(2 * hot_spots)],
        "hot_spots": [hot_spot(f"Spot {i}") for i in range(hot_spots)],
        "canals": [{"name": f"Canal {i}", "path": [point() for _ in range(3)],
                    "width_m": rng.choice([1, 6]), "depth_cm": rng.choice([0, 150]),
                    "water_liters": rng.choice([0, 3000, 20_000, 10**9])}
                   for i in range(rng.choice([0, 1, 3, 3]))],
        "pumps": [{"name": f"Pump {i}", "liters_per_minute": rng.choice([1, 150, 10**6]),
                   "fuel_minutes": rng.choice([0, 30, 200, 10**9]),
                   "reach_m": rng.choice([1, 40, 10_000])}
                  for i in range(rng.choice([0, 1, 3, 3]))],
        "hoses": [{"length_m": length, "count": rng.choice([0, 1, 2, 10**9])}
                  for length in rng.sample([1, 15, 20, 30, 10_000], 3)],
        "digging_m3": rng.choice([0, 10, 40, 10**9]),
    }


def number(text):
    return int(text.replace(",", ""))


def audit(survey, *options):
    """Returns the number of pumpings that were ordered."""
    report = subprocess.run([os.environ["PROGRAM"], "-", "--map", "map.svg", *options], check=True,
                            input=json.dumps(survey), stdout=subprocess.PIPE, encoding="utf-8").stdout
    xml.etree.ElementTree.parse("map.svg")

    pumps = {pump["name"]: pump for pump in survey["pumps"]}
    canals = {canal["name"]: canal for canal in survey["canals"]}
    stock = {hoses["length_m"]: hoses["count"] for hoses in survey["hoses"]}
    run_minutes, drawn_liters = collections.Counter(), collections.Counter()
    pumpings = PUMPING.findall(report)
    for pump, liters, minutes, line, canal in pumpings:
        laid = collections.Counter()
        for count, length in re.findall(r"(\d+) x (\d+) m", line):
            laid[int(length)] += int(count)
        run_minutes[pump] += int(minutes)
        drawn_liters[canal] += number(liters)

        assert all(count <= stock[length] for length, count in laid.items()), report
        assert 0 < sum(laid.elements()) <= pumps[pump]["reach_m"], report
        assert number(liters) <= int(minutes) * pumps[pump]["liters_per_minute"], report
        assert run_minutes[pump] <= pumps[pump]["fuel_minutes"], report
        assert drawn_liters[canal] <= canals[canal]["water_liters"], report

    assert sum(map(number, SOAKING.findall(report))) == sum(drawn_liters.values()), report
    dug_cm3 = sum(int(m) * 100 * int(wide) * int(deep) for m, wide, deep in TRENCH.findall(report))
    assert dug_cm3 <= survey["digging_m3"] * 10**6, report
    return len(pumpings)


ordered = 0
for seed in range(100):
    rng = random.Random(seed)
    survey = make_survey(rng, hot_spots=rng.randint(1, 4), span_m=rng.choice([0, 30, 120, 40_000_000]))
    ordered += audit(survey, "--days", "3", "--runs", "2", "--seed", str(seed))
assert ordered >= 20, f"only {ordered} pumpings were audited"

# A whole block: 30 hot spots over a square kilometer.
large = make_survey(random.Random(1), hot_spots=30, span_m=1000)
for sample in large["moisture_samples"]:
    sample.update(depth_cm=30, percent=100)
large["canals"] = [{"name": "Canal", "path": [probe["at"] for probe in large["peat_depths"][:6]],
                    "width_m": 6, "depth_cm": 150, "water_liters": 200_000}]
large["pumps"] = [{"name": "Pump", "liters_per_minute": 400, "fuel_minutes": 600, "reach_m": 300}]
large["hoses"] = [{"length_m": 30, "count": 10}]
large["digging_m3"] = 100
assert audit(large, "--runs", "4") > 0
