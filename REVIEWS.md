# Reviews

## 2027-01-08, after "Let a crew run two pumps at once"

One small bug, and five gaps for the owner to decide. No panic, no plan beyond the patrol's means
and no false all-clear was seen.

### What was tried
- 1,448 generated surveys with two pumps at once, read back by test/audit.py's checks. For those with
  one canal, each pair was also worked out afresh from the ticket. All agreed, but for five that
  rightly fell back to one pump at a time. With one pump at once, 362 reports were the old program's.
- 2,000 surveys with extreme numbers, and 2,000 with crowded sites and a slow crew.
- Odd values of `pumps_at_once`, odd names and dates, a repeated field, a survey that's cut short,
  doubled, replaced during the run or reached through a link, a full disk, and UTM coordinates.
- Times: 150 tight stocks of hose for two lines of up to 1 km (no delay), three sites of four hot
  spots with a crew (43 s), and the sample with a canal of 2,000 points (19 s, or 49 s with a crew).
  The 500 m hot spot, 365 days and 10,000 runs weren't tried.

### Bug: at a site of five hot spots, a crew is given an order that saves nothing
Run this with `--days 3`:

    {"name": "Five", "date": "2027-01-08",
     "peat_depths": [{"at": {"east": 30, "north": 0}, "depth_cm": 250}],
     "moisture_samples": [{"at": {"east": 30, "north": 0}, "depth_cm": 30, "percent": 120}],
     "hot_spots": [
      {"name": "A", "at": {"east": 20, "north": 0}, "radius_m": 0, "from_cm": 25, "to_cm": 75},
      {"name": "B", "at": {"east": 20, "north": 10}, "radius_m": 0, "from_cm": 25, "to_cm": 75},
      {"name": "C", "at": {"east": 20, "north": 20}, "radius_m": 2, "from_cm": 25, "to_cm": 75},
      {"name": "D", "at": {"east": 20, "north": 30}, "radius_m": 0, "from_cm": 25, "to_cm": 75},
      {"name": "E", "at": {"east": 20, "north": 40}, "radius_m": 2, "from_cm": 25, "to_cm": 75}],
     "canals": [{"name": "Canal", "path": [{"east": 0, "north": -50}, {"east": 0, "north": 650}],
      "width_m": 4, "depth_cm": 150, "water_liters": 1000000}],
     "pumps": [{"name": "Big", "liters_per_minute": 300, "fuel_minutes": 2000, "reach_m": 200}],
     "hoses": [{"length_m": 20, "count": 8}],
     "crew": {"start_day": 1, "pump_minutes_per_day": 4, "digging_m3_per_day": 0}}

**Right:** no order that finishes on day 3. It takes effect as the forecast ends, so it saves no
peat. NOTES.md says that work which saves less than 50 kg isn't ordered, and that of work which saves
the same, the one that needs the least water is taken.

**Seen:** A, B and D are soaked with 2,700 L, and D finishes on day 3. Without E, just A and B are,
with 1,800 L. The harm is small: one needless order, seen in 2 of the 2,000 crowded surveys.

### For the owner to decide
Each of these follows the ticket, README.md or NOTES.md, but could hurt a patrol. The worst is first.

**1. Allowing two pumps can burn nine times as much peat.** Should a plan also be weighed with no
pairs, and the better one kept?

    {"name": "Three fires", "date": "2027-01-08",
     "peat_depths": [{"at": {"east": 30, "north": 0}, "depth_cm": 250}],
     "moisture_samples": [{"at": {"east": 30, "north": 0}, "depth_cm": 30, "percent": 80}],
     "hot_spots": [
      {"name": "A", "at": {"east": 20, "north": 0}, "radius_m": 5, "from_cm": 25, "to_cm": 75},
      {"name": "B", "at": {"east": 50, "north": 100}, "radius_m": 3, "from_cm": 25, "to_cm": 75},
      {"name": "C", "at": {"east": 20, "north": 200}, "radius_m": 3, "from_cm": 25, "to_cm": 75}],
     "canals": [{"name": "Canal", "path": [{"east": 0, "north": -50}, {"east": 0, "north": 650}],
      "width_m": 4, "depth_cm": 150, "water_liters": 1000000}],
     "pumps": [
      {"name": "Big", "liters_per_minute": 700, "fuel_minutes": 600, "reach_m": 40},
      {"name": "Long", "liters_per_minute": 300, "fuel_minutes": 45, "reach_m": 200},
      {"name": "Slow", "liters_per_minute": 40, "fuel_minutes": 2000, "reach_m": 200}],
     "hoses": [{"length_m": 20, "count": 8}],
     "crew": {"start_day": 0, "pump_minutes_per_day": 100, "digging_m3_per_day": 0,
      "pumps_at_once": 2}}

The best plan burns 123.3 t and leaves B alone. With `"pumps_at_once": 1` it soaks all three and
burns 13.5 t, and the same crew could do that. The pair at A spends all of the fuel for Long, the
only fast pump that reaches B. The ticket drops pairing only if a plan falls short, and the report
gives no hint. Seeds 2 to 6 are alike. This was built by hand: no generated survey came near it.

The next three use the sample with this crew. It puts Galam out on day 1, and 156.3 t burn.

    "crew": {"start_day": 1, "pump_minutes_per_day": 150, "digging_m3_per_day": 0, "pumps_at_once": 2}

**2. Listing a dry ditch stops the pairing.** Put this first in `canals`, and Galam ends on day 2,
survives in 13 of 20 runs, and 188.6 t burn. Put it last, and nothing changes. Should a canal that
lacks the water be passed over?

    {"name": "Dry ditch", "path": [{"east": 24, "north": 36}, {"east": 24, "north": 42}],
     "width_m": 1, "depth_cm": 0, "water_liters": 0}

**3. So does a spare pump that's low on fuel.** Add one of 250 L a minute, with 5 minutes of fuel and
a reach of 200 m. Galam survives in 13 of 20 runs, and 176.4 t burn. Should the next pump be tried?

**4. So does one more hose.** With just two 30 m hoses, Galam is out on day 1. Add one of 20 m, and
it survives in 20 of 20 runs, since that's now the shortest line and there's no second like it. This
is the open question in NOTES.md. Should two longer lines be tried?

**5. `--map` can still lose a file, and exit with 0.** `--map f | tee f` leaves the map and no report.
`--map other.json` replaces another survey without a word. Should it replace only an SVG file?

## 2027-01-08, a second look, away from two pumps at once

Two small bugs, and five gaps for the owner to decide. Item 1 matters more than either bug. No panic
was seen, and no exit code of 0 with output lost.

### What was tried
- 600 generated surveys, most without a crew, each run again with more water, fuel, digging, hose or
  pumps, and with its lists reversed. More of anything never cost over 30% plus 3 t. Reversing did in
  seven. "Watch only" never changed, and a report with a fire NOT OUT always ended with a probe for
  embers.
- 47 generated blocks of three to six sites with a slow crew, for fires that are left while it's idle.
- Stacked and nested hot spots, close sites, one beside a canal, and sites 2 km apart. The SVG's
  coordinates were read, since nothing here can draw it.
- A byte order mark, CRLF, UTF-16, odd numbers and options, and closed or read-only input and output.
- The sample with 10,000 runs (9 minutes, 2.7 GB) and with 2,000 measurements (23 s), two sites of
  four hot spots with a crew (22 s), and the 500 m hot spot (5 minutes, 2.8 GB). The sample with
  `--days 365 --runs 1` was stopped after 15 minutes.

Each case below changes this survey. "A (20, 0) r3" is a hot spot at east 20, north 0 with a radius of
3 m, which burns from 25 to 75 cm unless other depths are given.

    {"name": "T", "date": "2027-01-08",
     "peat_depths": [{"at": {"east": 30, "north": 0}, "depth_cm": 250}],
     "moisture_samples": [{"at": {"east": 30, "north": 0}, "depth_cm": 30, "percent": 110}],
     "hot_spots": [
      {"name": "A", "at": {"east": 20, "north": 0}, "radius_m": 3, "from_cm": 25, "to_cm": 75}],
     "canals": [{"name": "Canal", "path": [{"east": 0, "north": -50}, {"east": 0, "north": 650}],
      "width_m": 4, "depth_cm": 150, "water_liters": 1000000}],
     "pumps": [{"name": "Big", "liters_per_minute": 300, "fuel_minutes": 2000, "reach_m": 200}],
     "hoses": [{"length_m": 20, "count": 8}]}

### Bug 1: with many sites, a crew makes the forecast 22 times as slow
Use 100 hot spots. For i from 0 to 99, H*i* is at (20 + 30 × (i mod 5), 30 × (i div 5)), with a radius
of i mod 4. Add:

    "digging_m3": 300, "crew": {"start_day": 1, "pump_minutes_per_day": 400, "digging_m3_per_day": 20}

**Right:** about 2 minutes at most. It takes 22 s without the crew, and README.md says that a crew
makes it "up to six times as slow".

**Seen:** 8 minutes on four idle cores, with nothing printed meanwhile. The first 30 hot spots take
60 s, against 5 s without the crew.

### Bug 2: on a wide survey, the SVG map loses recheck numbers
Set `percent` to 80, and leave out the canal. Use six hot spots of r2, at east 0, 20 and 40 and north
0 and 20, and a seventh at (20, 2000). Run it with `--map`.

**Right:** every recheck's number is on the map, by its pin. README.md says that the map has "the
rechecks numbered".

**Seen:** the numbers for the six form a column that runs out of the map, over the legend and the
small maps, and off the sheet. Of 42 numbers, 17 are wholly outside the `viewBox`. The exit code is 0.
Adding (50, 2000) r3 to the sample puts 7 of its 11 labels below the map. The report's list is whole.

### For the owner to decide
None of these breaks a rule in README.md or NOTES.md, but each could hurt a patrol. The worst is first.

**1. With three sites or more, a crew can stop after one day and leave the largest fires.** Add
B (20, 100) r0, C (20, 200) r0, and:

    "crew": {"start_day": 1, "pump_minutes_per_day": 20, "digging_m3_per_day": 0}

The best plan soaks B and C on day 1 and orders nothing more, so 47.5 t burn at A. Yet for A alone,
from day 2, the program orders a ring that cuts that to 18.3 t, and the crew has the time and water.
Without C, it does B and then A. The report doesn't say why A is left. README.md's rule
is that the site with the most at stake goes first, so A can't come after the others.

This is common. In 22 of the 47 blocks, a site was left that could have been soaked after the last
order, and in 12 of them that would have saved over 25 t. In bug 1's survey, pumping ends on day 1
with 909,100 L in the canal and 50 fires not out. Should a site that's left be tried last?

**2. More water can give a worse plan, by spending it beside a fire that's left.** Set `percent` to
80, and use Big (20, 0) r8, Near (20, 21) r2 and Far (20, 300) r1. With 2,600 L in the canal, Far is
put out and 227.6 t burn. With 2,700 L it all goes to Near, which Big's fire then reaches, so no fire
is out and 272.1 t burn. Near "saves" 96.3 t, but the plan saves 47.2 t. With `--days 30` it's 806.9 t
against 1,172.0 t. Should sites whose fires meet be weighed together?

**3. The order of overlapping hot spots decides whether they're put out.** Set `percent` to 90 and the
canal to 46,000 L. Use Top (20, 0) r6 from 0 to 50 cm, and Deep (20, 0) r3 from 50 to 100 cm. With Top
listed first, both are out on day 0 and nothing burns. With Deep first, they survive in 19 of 20 runs
and 22.7 t burn. Should the shallower be doused first, whatever the survey's order?

**4. A trench may be ordered through burning ground, or along a canal's bed.** Set `percent` to 70,
leave out the canal, and add:

    "digging_m3": 40, "crew": {"start_day": 10, "pump_minutes_per_day": 0, "digging_m3_per_day": 40}

The best plan digs 42 m at east 10 to 20 on day 10, to save 3.2 t of 151.5 t. The fire has passed it
by then: recheck 4 expects a breakout on that very line by day 7, in 18 of 20 runs. The order gives no
warning. With the canal back but dry, no crew, and A at (6, 0), one side of the ring is dug down the
canal's middle, and counts against the digging. Should such stretches be left out, or warned of?

**5. One distant sample can call a fire out.** Give A a radius of 4, leave out the canal, and move the
only sample to east 2000, with 350%. With no work at all, A is "out in every run by" day 11. The ground
varies no more at 2 km from a sample than at 15 m. Should the report say when no sample is near a fire?
