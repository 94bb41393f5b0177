#!/usr/bin/env python3
"""Runs odd surveys and a large one through the built program, and checks the printed orders
against each survey. It shares no code with the program's own check of a plan."""
import collections
import datetime
import fractions
import json
import os
import pathlib
import random
import re
import subprocess
import xml.etree.ElementTree

ORDER = re.compile(r"^\d+\. (Soak|Trench) (.+): (.+)\.\n   Lies (.+)\.\n((?:   .+\n)*)", re.M)
ZONE = re.compile(r"(?:the (\w+) half of )?(the fire at|a ring around) (.+?)(?: with a ([24]) m margin)?")
FINISH = re.compile(r"   Finish on (\S+) \(day (\d+)\)\.\n")
WARNING = re.compile(r"   Fire reaches this line first in (\d+) of (\d+) runs\. Probe before you dig\.\n")
SOAKING = re.compile(r"([\d,]+) L over (\d+) m², down to \d+ cm")
TRENCH = re.compile(r"(\d+) m long, (\d+) cm wide and (\d+) cm deep")
PUMPING = re.compile(r"   (.+): ([\d,]+) L in (\d+) min, through (.+) of hose\n"
                     r" +from (.+) at east (-?\d+), north (-?\d+)\.\n")
TOGETHER = re.compile(r"   Start both together, and allow (\d+) min\.\n\Z")
SIDES = {"north": (0, 1), "east": (1, 0), "south": (0, -1), "west": (-1, 0)}
SAMPLE = json.loads((pathlib.Path(__file__).parent / "../surveys/block-c.json").read_text())

# The parts of a printed order. `lines` is all that follows the line that says where it lies.
Order = collections.namedtuple("Order", "verb zone amounts extent lines")
Pumping = collections.namedtuple("Pumping", "pump liters minutes hoses canal intake")


def make_survey(rng, hot_spots, span_m):
    origin = rng.choice([-span_m // 2, -20_000_000, 20_000_000 - span_m])

    def point():
        return {"east": origin + rng.randint(0, span_m), "north": origin + rng.randint(0, span_m)}

    def hot_spot(name):
        top = rng.choice([0, 10, 30, 60, 4900])
        return {"name": name, "at": point(), "radius_m": rng.randint(0, 4),
                "from_cm": top, "to_cm": top + rng.randint(1, 100)}

    return {
        "name": "Lahan <gambut> & co",
        "date": rng.choice(["2028-02-27", "9998-12-31"]),
        "peat_depths": [{"at": point(), "depth_cm": rng.choice([0, 80, 300, 5000])}
                        for _ in range(hot_spots)],
        "moisture_samples": [{"at": point(), "depth_cm": rng.choice([0, 30, 60, 5000]),
                              "percent": rng.choice([0, 60, 90, 120, 5000])}
                             for _ in range(2 * hot_spots)],
        "hot_spots": [hot_spot(f"Spot {i}") for i in range(hot_spots)],
        "canals": [{"name": f"Canal {i}", "path": [point() for _ in range(3)],
                    "width_m": rng.choice([1, 6]), "depth_cm": rng.choice([0, 150]),
                    "water_liters": rng.choice([0, 3000, 20_000, 10**9])}
                   for i in range(rng.choice([0, 1, 3, 3]))],
        "pumps": [{"name": f"Pump {i}", "liters_per_minute": rng.choice([1, 150, 10**6]),
                   "fuel_minutes": rng.choice([0, 30, 200, 10**9]),
                   "reach_m": rng.choice([1, 40, 10_000])}
                  for i in range(rng.choice([0, 1, 3, 3]))],
        "hoses": [{"length_m": length, "count": rng.choice([0, 1, 2, 10**9])}
                  for length in rng.sample([1, 15, 20, 30, 10_000], 3)],
        "digging_m3": rng.choice([0, 10, 40, 10**9]),
    }


def make_odd_survey(rng):
    return make_survey(rng, hot_spots=rng.randint(1, 4), span_m=rng.choice([0, 30, 120, 40_000_000]))


def make_site(rng, hot_spots):
    """A row of hot spots that are one site, with canals that each reach some, and little water."""
    places = rng.sample(range(0, 10 * hot_spots, 10), hot_spots)
    origin = {"east": 0, "north": 0}
    return {
        "name": "One site", "date": "2026-09-14",
        "peat_depths": [{"at": origin, "depth_cm": 250}],
        "moisture_samples": [{"at": origin, "depth_cm": 10, "percent": 80}],
        "hot_spots": [{"name": f"Spot {i}", "at": {"east": east, "north": 0},
                       "radius_m": rng.randint(0, 3), "from_cm": 25, "to_cm": rng.randint(26, 150)}
                      for i, east in enumerate(places)],
        "canals": [{"name": f"Canal {i}", "width_m": 2, "depth_cm": 150,
                    "path": [{"east": east, "north": -10}, {"east": east + 5, "north": -10}],
                    "water_liters": rng.randint(0, 2000 * hot_spots)}
                   for i, east in enumerate(rng.sample(places, 2))],
        "pumps": [{"name": "Pump", "liters_per_minute": 300, "reach_m": 200,
                   "fuel_minutes": rng.randint(5, 15) * hot_spots}],
        "hoses": [{"length_m": 10, "count": rng.randint(2, hot_spots + 1)}],
        "digging_m3": rng.choice([0, 100]),
    }


def make_crew(start_day, pump_minutes, digging_m3, **more):
    return {"start_day": start_day, "pump_minutes_per_day": pump_minutes,
            "digging_m3_per_day": digging_m3, **more}


def number(text):
    return int(text.replace(",", ""))


def read_orders(report):
    return [Order(*parts) for parts in ORDER.findall(report)]


def read_pumpings(order):
    return [Pumping(pump, number(liters), int(minutes), hoses, canal, (int(east), int(north)))
            for pump, liters, minutes, hoses, canal, east, north in PUMPING.findall(order.lines)]


def all_pumpings(orders):
    return [pumping for order in orders for pumping in read_pumpings(order)]


def is_paired(order):
    return bool(TOGETHER.search(order.lines))


def dug_cm3(order):
    if order.verb != "Trench":
        return 0
    meters, wide_cm, deep_cm = map(int, TRENCH.fullmatch(order.amounts).groups())
    return meters * 100 * wide_cm * deep_cm


def named(items):
    return {item["name"]: item for item in items}


def pair(point):
    return point["east"], point["north"]


def squared_distance(a, b):
    return (a[0] - b[0]) ** 2 + (a[1] - b[1]) ** 2


def squared_distance_to_path(point, path):
    distances = []
    for (x, y), (end_x, end_y) in zip(map(pair, path), map(pair, path[1:])):
        dx, dy = end_x - x, end_y - y
        along = fractions.Fraction((point[0] - x) * dx + (point[1] - y) * dy, dx**2 + dy**2 or 1)
        along = min(max(along, 0), 1)
        distances.append(squared_distance(point, (x + along * dx, y + along * dy)))
    return min(distances)


def widen(columns, meters):
    """A column is given by its middle, which is an even number of meters east and north."""
    steps = range(-meters, meters + 1, 2)
    return {(x + dx, y + dy) for x, y in columns for dx in steps for dy in steps}


def burning_columns(spots):
    columns = set()
    for spot in spots:
        at, radius = pair(spot["at"]), spot["radius_m"]
        middle = {(at[0] + at[0] % 2, at[1] + at[1] % 2)}
        columns |= middle | {column for column in widen(middle, 2 * radius + 2)
                             if squared_distance(column, at) <= radius**2}
    return columns


def zone_columns(survey, zone):
    """Works out the ground that an order's words stand for."""
    side, shape, site, margin_m = ZONE.fullmatch(zone).groups()
    columns = burning_columns(named(survey["hot_spots"])[name] for name in site.split(" + "))
    assert "crew" in survey or not margin_m
    columns = widen(columns, int(margin_m or 0))
    if shape == "a ring around":
        columns = widen(columns, 4) - widen(columns, 2)
    if side:
        out = {(x, y): x * SIDES[side][0] + y * SIDES[side][1] for x, y in columns}
        columns = {column for column in columns if out[column] * len(out) >= sum(out.values())}
    return columns


def audit_hoses(survey, *lines):
    """Returns the total length of lines that are laid at the same time."""
    stock = {hoses["length_m"]: hoses["count"] for hoses in survey["hoses"]}
    laid = collections.Counter()
    for count, length in re.findall(r"(\d+) x (\d+) m", " + ".join(lines)):
        laid[int(length)] += int(count)

    assert all(count <= stock[length] for length, count in laid.items()), "too many hoses"
    return sum(laid.elements())


def flow_through(length_m, pump):
    return pump["liters_per_minute"] * (1 - fractions.Fraction(length_m, 2 * pump["reach_m"]))


def audit_pair(survey, pumpings, allowed_minutes):
    assert survey["crew"]["pumps_at_once"] == 2
    assert len({pumping.pump for pumping in pumpings}) == len(pumpings) == 2, "a pair isn't two pumps"
    first, second = pumpings
    assert (first.canal, first.intake) == (second.canal, second.intake), "a pair draws from two places"
    length_m = audit_hoses(survey, first.hoses)
    assert audit_hoses(survey, first.hoses, second.hoses) == 2 * length_m, "a pair's lines differ in length"

    flows = [flow_through(length_m, named(survey["pumps"])[pumping.pump]) for pumping in pumpings]
    assert flows[0] >= flows[1], "the faster isn't first"
    assert first.liters == int(first.minutes * flows[0]), "the faster could give more"
    assert allowed_minutes == max(first.minutes, second.minutes), "a pair isn't allowed its longer time"


def audit_pumping(survey, columns, pumping):
    pump, canal = named(survey["pumps"])[pumping.pump], named(survey["canals"])[pumping.canal]
    length_m = audit_hoses(survey, pumping.hoses)
    assert squared_distance_to_path(pumping.intake, canal["path"]) <= 1, "an intake is on dry land"
    farthest = max(squared_distance(pumping.intake, column) for column in columns)
    assert farthest <= length_m**2, "a line is short"
    assert 0 < length_m <= pump["reach_m"], "a line is beyond its pump's reach"

    flow, minutes = flow_through(length_m, pump), pumping.minutes
    assert (minutes - 1) * flow < pumping.liters <= minutes * flow, f"{pumping.pump} has the wrong minutes"


def audit_soaking(survey, order, columns):
    needed, area = map(number, SOAKING.fullmatch(order.amounts).groups())
    assert area == 4 * len(columns)
    pumpings = read_pumpings(order)
    for pumping in pumpings:
        audit_pumping(survey, columns, pumping)
    assert sum(pumping.liters for pumping in pumpings) == needed, "a soaking gets the wrong amount of water"

    if together := TOGETHER.search(order.lines):
        audit_pair(survey, pumpings, int(together[1]))


def audit_trench(survey, order, columns, report):
    assert int(TRENCH.fullmatch(order.amounts)[1]) == 2 * len(columns)
    assert not columns & burning_columns(survey["hot_spots"]), "a trench crosses a hot spot"

    # All that may follow its day is a warning.
    if rest := FINISH.sub("", order.lines):
        reached, runs = map(int, WARNING.fullmatch(rest).groups())
        assert FINISH.match(order.lines) and 0 < reached <= runs and f" from {runs} run" in report


def audit_order(survey, order, report):
    columns = zone_columns(survey, order.zone)
    easts, norths = zip(*columns)
    assert order.extent == (f"from east {min(easts)} to {max(easts)}, "
                            f"and north {min(norths)} to {max(norths)}")
    if order.verb == "Trench":
        audit_trench(survey, order, columns, report)
    else:
        audit_soaking(survey, order, columns)


def audit_all_was_read(orders, report):
    warnings = sum(order.verb == "Trench" and bool(WARNING.search(order.lines)) for order in orders)
    assert len(orders) == len(re.findall(r"^\d+\. ", report, re.M)), "an order wasn't read"
    assert len(all_pumpings(orders)) == report.count(" of hose\n"), "a pumping wasn't read"
    assert warnings == report.count("Fire reaches"), "a warning isn't for a trench"
    assert sum(map(is_paired, orders)) == report.count("Start both"), "a pair wasn't read"


def audit_note_on_pumps(orders, report):
    has_pair = any(map(is_paired, orders))
    reason = "unless an order says otherwise" if has_pair else "since the lines share hoses"
    notes = [reason] if len(all_pumpings(orders)) > 1 else []
    assert re.findall(r"^Run one pump at a time, (.+)\.$", report, re.M) == notes


def audit_nothing_is_done_twice(orders):
    treated = [(order.verb, name) for order in orders for name in ZONE.fullmatch(order.zone)[3].split(" + ")]
    assert len(set(treated)) == len(treated), "a hot spot is soaked or trenched twice"


def audit_totals(survey, orders):
    run_minutes, drawn_liters = collections.Counter(), collections.Counter()
    for pumping in all_pumpings(orders):
        run_minutes[pumping.pump] += pumping.minutes
        drawn_liters[pumping.canal] += pumping.liters

    assert all(run_minutes[pump["name"]] <= pump["fuel_minutes"] for pump in survey["pumps"])
    assert all(drawn_liters[canal["name"]] <= canal["water_liters"] for canal in survey["canals"])
    assert sum(map(dug_cm3, orders)) <= survey["digging_m3"] * 10**6


def audit_days(survey, orders, report):
    """Checks each order's printed day against the printed work that's listed up to it."""
    crew = survey.get("crew")
    if not crew:
        assert "Finish on" not in report
        return

    def date(day):
        return str(datetime.date.fromisoformat(survey["date"]) + datetime.timedelta(day))

    last_day = int(re.search(r"^(\d+)-day forecast", report, re.M)[1])
    per_day = {"Soak": crew["pump_minutes_per_day"], "Trench": crew["digging_m3_per_day"] * 10**6}
    work, listed = collections.Counter(), []
    for order in orders:
        verb, minutes = order.verb, [pumping.minutes for pumping in read_pumpings(order)]
        work[verb] += dug_cm3(order) + (max(minutes) if is_paired(order) else sum(minutes))

        printed_date, day = FINISH.match(order.lines).groups()
        day = int(day)
        days_worked = day + 1 - crew["start_day"]
        assert printed_date == date(day) and day <= last_day
        assert work[verb] <= days_worked * per_day[verb], "a day holds too much"
        assert work[verb] > (days_worked - 1) * per_day[verb], "an order is done before its day"
        listed.append((day, verb == "Soak"))

    assert listed == sorted(listed), "the orders aren't by day, with trenches first"
    start, title = re.search(r"^ORDERS FOR (\S+): (.+)", report, re.M).groups()
    assert start == date(crew["start_day"])
    done = f"day {listed[-1][0]}" if listed else "-"
    assert re.search(rf"^{title}( \(best\))?  .*  {done}$", report, re.M), "Done is wrong"


def audit_report(survey, report):
    orders = read_orders(report)
    audit_all_was_read(orders, report)
    for order in orders:
        audit_order(survey, order, report)
    audit_note_on_pumps(orders, report)
    audit_nothing_is_done_twice(orders)
    audit_totals(survey, orders)
    audit_days(survey, orders, report)


def run(survey, *options):
    """Runs the program, audits its report, and returns the orders."""
    report = subprocess.run([os.environ["PROGRAM"], "-", "--map", "map.svg", *options], check=True,
                            input=json.dumps(survey), stdout=subprocess.PIPE, encoding="utf-8").stdout
    xml.etree.ElementTree.parse("map.svg")
    try:
        audit_report(survey, report)
    except AssertionError:
        print(json.dumps(survey), " ".join(options), report, sep="\n")
        raise
    return read_orders(report)


def count_pumpings(survey, *options):
    return len(all_pumpings(run(survey, *options)))


def audit_site(survey, *options):
    """Returns the number of hot spots that were doused by orders of their own."""
    spots = named(survey["hot_spots"])
    doused, doses, margins = [], set(), set()
    for verb, zone, amounts, _, _ in run(survey, *options):
        side, shape, site, margin_m = ZONE.fullmatch(zone).groups()
        if site == " + ".join(spots):
            continue
        assert (verb, side, shape) == ("Soak", None, "the fire at"), f"{zone} isn't for the whole site"
        liters, area = map(number, SOAKING.fullmatch(amounts).groups())
        layers = -(-spots[site]["to_cm"] // 25)
        assert amounts.endswith(f"down to {25 * layers} cm"), f"{site} lacks its own depth"
        full_dose = 200 * layers + 150 * (layers - spots[site]["from_cm"] // 25)
        doses.add(liters / (area // 4 * full_dose))
        margins.add(margin_m)
        doused.append(site)

    assert doused == [name for name in spots if name in doused], "they're out of the survey's order"
    assert doses in [set(), {1}, {1.5}, {2}], "they don't share one dose"
    assert len(margins) <= 1, "they don't share one margin"
    return len(doused)


def test_odd_surveys():
    ordered = 0
    for seed in range(100):
        survey = make_odd_survey(random.Random(seed))
        ordered += count_pumpings(survey, "--days", "3", "--runs", "2", "--seed", str(seed))
    assert ordered >= 20, f"only {ordered} pumpings were audited"


def test_the_sample():
    """Its soakings share pumps and canals. Hose that comes by the meter leaves no slack."""
    for hoses in [SAMPLE["hoses"], [{"length_m": 1, "count": 120}]]:
        survey = {**SAMPLE, "hoses": hoses}
        for plan in ["soak", "both"]:
            assert count_pumpings(survey, "--plan", plan, "--days", "7", "--runs", "2") >= 3


def test_sites_that_are_partly_doused():
    partly_doused = collections.Counter()
    for seed in range(60):
        rng = random.Random(seed)
        count = rng.randint(2, 7)
        doused = audit_site(make_site(rng, count), "--days", "4", "--runs", "2", "--seed", str(seed))
        partly_doused[count > 4] += 1 < doused < count
    assert min(partly_doused.values()) >= 5, f"too few were partly doused: {partly_doused}"
    assert 1 < audit_site(make_site(random.Random(1), 20), "--days", "7", "--runs", "4") < 20


def test_odd_surveys_with_a_crew():
    """The crews range from one that can do nothing to one that's done at once."""
    ordered = 0
    for seed in range(100):
        rng = random.Random(seed)
        survey = make_odd_survey(rng)
        survey["crew"] = make_crew(start_day=rng.choice([0, 0, 1, 1, 3, 365]),
                                   pump_minutes=rng.choice([0, 1, 30, 1440]),
                                   digging_m3=rng.choice([0, 8, 30, 10**9]))
        ordered += count_pumpings(survey, "--days", "3", "--runs", "2", "--seed", str(seed))
    assert ordered >= 10, f"only {ordered} of a crew's pumpings were audited"


def test_sites_that_a_crew_douses_in_turn():
    in_turn = 0
    for seed in range(12):
        rng = random.Random(seed)
        survey = make_site(rng, rng.randint(2, 6))
        survey["crew"] = make_crew(start_day=seed % 2, pump_minutes=20, digging_m3=20)
        in_turn += audit_site(survey, "--days", "4", "--runs", "2", "--seed", str(seed)) > 1
    assert in_turn >= 3, f"only {in_turn} of a crew's sites were doused in turn"


def test_the_sample_with_a_crew():
    for crew in [make_crew(1, 300, 8), make_crew(0, 60, 4)]:
        assert count_pumpings({**SAMPLE, "crew": crew}, "--plan", "both", "--runs", "2") >= 2


def test_two_pumps_at_once():
    """The hose, the fuel, the water or the time may be too little for a pair."""
    kinds = collections.Counter()
    for seed in range(40):
        rng = random.Random(seed)
        survey = make_site(rng, rng.randint(2, 4))
        survey["pumps"] = [{"name": f"Pump {i}", "liters_per_minute": rng.choice([101, 150, 300]),
                            "fuel_minutes": rng.choice([0, 10, 40, 200]), "reach_m": rng.choice([30, 200])}
                           for i in range(3)]
        survey["hoses"] = [{"length_m": length, "count": rng.randint(0, 3)} for length in [10, 15, 20]]
        survey["crew"] = make_crew(0, rng.choice([10, 30, 100]), 0, pumps_at_once=2)
        kinds.update(map(is_paired, run(survey, "--days", "4", "--runs", "2", "--seed", str(seed))))
    assert min(kinds[True], kinds[False]) >= 10, f"too few were paired, or too few weren't: {kinds}"


def test_the_sample_with_two_pumps_at_once():
    """Galam takes a day less with both pumps, which need both of the 20 m hoses."""
    for pumps_at_once, short_hoses, day in [(1, 2, 2), (2, 2, 1), (2, 1, 2)]:
        crew = make_crew(1, 150, 0, pumps_at_once=pumps_at_once)
        hoses = [{"length_m": 20, "count": short_hoses}, {"length_m": 30, "count": 1}]
        days = [int(FINISH.match(order.lines)[2]) for order in run({**SAMPLE, "crew": crew, "hoses": hoses})
                if order.verb == "Soak" and order.zone.startswith("the fire at Galam")]
        assert days == [day]


def test_a_whole_block():
    """It has 30 hot spots over a square kilometer, and gets a crew and then a second pump."""
    large = make_survey(random.Random(1), hot_spots=30, span_m=1000)
    for sample in large["moisture_samples"]:
        sample.update(depth_cm=30, percent=100)
    large["canals"] = [{"name": "Canal", "path": [probe["at"] for probe in large["peat_depths"][:6]],
                        "width_m": 6, "depth_cm": 150, "water_liters": 200_000}]
    large["pumps"] = [{"name": "Pump", "liters_per_minute": 400, "fuel_minutes": 600, "reach_m": 300}]
    large["hoses"] = [{"length_m": 30, "count": 10}]
    large["digging_m3"] = 100
    assert count_pumpings(large, "--runs", "4") > 0

    large["crew"] = make_crew(1, 200, 20)
    assert count_pumpings(large, "--days", "7", "--runs", "2") > 0

    large["pumps"].append({"name": "Other", "liters_per_minute": 200, "fuel_minutes": 600, "reach_m": 300})
    large["crew"]["pumps_at_once"] = 2
    assert any(map(is_paired, run(large, "--days", "7", "--runs", "2")))


if __name__ == "__main__":
    for test in [value for name, value in globals().items() if name.startswith("test_")]:
        test()
