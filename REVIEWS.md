# Reviews

## 2027-01-08, after "Let a crew run two pumps at once"

One small bug, and five gaps for the owner to decide. No panic, no plan beyond the patrol's means
and no false all-clear was seen.

### What was tried
- 1,448 generated surveys with two pumps at once, read back by test/audit.py's checks. For those with
  one canal, each pair was also worked out afresh from the ticket. All agreed, but for five that
  rightly fell back to one pump at a time. With one pump at once, 362 reports were the old program's.
- 2,000 surveys with extreme numbers, and 2,000 with crowded sites and a slow crew.
- Odd values of `pumps_at_once`, odd names and dates, a repeated field, a survey that's cut short,
  doubled, replaced during the run or reached through a link, a full disk, and UTM coordinates.
- Times: 150 tight stocks of hose for two lines of up to 1 km (no delay), three sites of four hot
  spots with a crew (43 s), and the sample with a canal of 2,000 points (19 s, or 49 s with a crew).
  The 500 m hot spot, 365 days and 10,000 runs weren't tried.

### Bug: at a site of five hot spots, a crew is given an order that saves nothing
Run this with `--days 3`:

    {"name": "Five", "date": "2027-01-08",
     "peat_depths": [{"at": {"east": 30, "north": 0}, "depth_cm": 250}],
     "moisture_samples": [{"at": {"east": 30, "north": 0}, "depth_cm": 30, "percent": 120}],
     "hot_spots": [
      {"name": "A", "at": {"east": 20, "north": 0}, "radius_m": 0, "from_cm": 25, "to_cm": 75},
      {"name": "B", "at": {"east": 20, "north": 10}, "radius_m": 0, "from_cm": 25, "to_cm": 75},
      {"name": "C", "at": {"east": 20, "north": 20}, "radius_m": 2, "from_cm": 25, "to_cm": 75},
      {"name": "D", "at": {"east": 20, "north": 30}, "radius_m": 0, "from_cm": 25, "to_cm": 75},
      {"name": "E", "at": {"east": 20, "north": 40}, "radius_m": 2, "from_cm": 25, "to_cm": 75}],
     "canals": [{"name": "Canal", "path": [{"east": 0, "north": -50}, {"east": 0, "north": 650}],
      "width_m": 4, "depth_cm": 150, "water_liters": 1000000}],
     "pumps": [{"name": "Big", "liters_per_minute": 300, "fuel_minutes": 2000, "reach_m": 200}],
     "hoses": [{"length_m": 20, "count": 8}],
     "crew": {"start_day": 1, "pump_minutes_per_day": 4, "digging_m3_per_day": 0}}

**Right:** no order that finishes on day 3. It takes effect as the forecast ends, so it saves no
peat. NOTES.md says that work which saves less than 50 kg isn't ordered, and that of work which saves
the same, the one that needs the least water is taken.

**Seen:** A, B and D are soaked with 2,700 L, and D finishes on day 3. Without E, just A and B are,
with 1,800 L. The harm is small: one needless order, seen in 2 of the 2,000 crowded surveys.

### For the owner to decide
Each of these follows the ticket, README.md or NOTES.md, but could hurt a patrol. The worst is first.

**1. Allowing two pumps can burn nine times as much peat.** Should a plan also be weighed with no
pairs, and the better one kept?

    {"name": "Three fires", "date": "2027-01-08",
     "peat_depths": [{"at": {"east": 30, "north": 0}, "depth_cm": 250}],
     "moisture_samples": [{"at": {"east": 30, "north": 0}, "depth_cm": 30, "percent": 80}],
     "hot_spots": [
      {"name": "A", "at": {"east": 20, "north": 0}, "radius_m": 5, "from_cm": 25, "to_cm": 75},
      {"name": "B", "at": {"east": 50, "north": 100}, "radius_m": 3, "from_cm": 25, "to_cm": 75},
      {"name": "C", "at": {"east": 20, "north": 200}, "radius_m": 3, "from_cm": 25, "to_cm": 75}],
     "canals": [{"name": "Canal", "path": [{"east": 0, "north": -50}, {"east": 0, "north": 650}],
      "width_m": 4, "depth_cm": 150, "water_liters": 1000000}],
     "pumps": [
      {"name": "Big", "liters_per_minute": 700, "fuel_minutes": 600, "reach_m": 40},
      {"name": "Long", "liters_per_minute": 300, "fuel_minutes": 45, "reach_m": 200},
      {"name": "Slow", "liters_per_minute": 40, "fuel_minutes": 2000, "reach_m": 200}],
     "hoses": [{"length_m": 20, "count": 8}],
     "crew": {"start_day": 0, "pump_minutes_per_day": 100, "digging_m3_per_day": 0,
      "pumps_at_once": 2}}

The best plan burns 123.3 t and leaves B alone. With `"pumps_at_once": 1` it soaks all three and
burns 13.5 t, and the same crew could do that. The pair at A spends all of the fuel for Long, the
only fast pump that reaches B. The ticket drops pairing only if a plan falls short, and the report
gives no hint. Seeds 2 to 6 are alike. This was built by hand: no generated survey came near it.

The next three use the sample with this crew. It puts Galam out on day 1, and 156.3 t burn.

    "crew": {"start_day": 1, "pump_minutes_per_day": 150, "digging_m3_per_day": 0, "pumps_at_once": 2}

**2. Listing a dry ditch stops the pairing.** Put this first in `canals`, and Galam ends on day 2,
survives in 13 of 20 runs, and 188.6 t burn. Put it last, and nothing changes. Should a canal that
lacks the water be passed over?

    {"name": "Dry ditch", "path": [{"east": 24, "north": 36}, {"east": 24, "north": 42}],
     "width_m": 1, "depth_cm": 0, "water_liters": 0}

**3. So does a spare pump that's low on fuel.** Add one of 250 L a minute, with 5 minutes of fuel and
a reach of 200 m. Galam survives in 13 of 20 runs, and 176.4 t burn. Should the next pump be tried?

**4. So does one more hose.** With just two 30 m hoses, Galam is out on day 1. Add one of 20 m, and
it survives in 20 of 20 runs, since that's now the shortest line and there's no second like it. This
is the open question in NOTES.md. Should two longer lines be tried?

**5. `--map` can still lose a file, and exit with 0.** `--map f | tee f` leaves the map and no report.
`--map other.json` replaces another survey without a word. Should it replace only an SVG file?
