# Smoldering Peat Patrol Map

A command that spreads a slow underground fire through layers of damp peat. From a patrol's survey,
it compares soaking and trenching plans, writes orders for the best, maps likely breakouts, and
lists the spots to check again on later days.

**The model hasn't been fitted to a real fire.** Use it to compare plans and to choose where to
probe. Only probing can show that a fire is out.

## Running it

    stet build
    tmp/main surveys/block-c.json
    tmp/main surveys/block-c.json --plan trench --map tmp/map.svg
    tmp/main surveys/block-c.json --days 21 --runs 40 --seed 7

The first report begins with this table:

    Plan                       Water  Digging  Peat burned  Worst run  Breakouts  Fires out
    Watch only                   0 L   0.0 m³      267.6 t    303.5 t    2219 m²     1 of 4
    Soak                    52,200 L   0.0 m³       95.8 t    128.9 t     772 m²     3 of 4
    Trench                       0 L  35.0 m³      152.8 t    181.9 t     894 m²     1 of 4
    Soak and trench (best)  52,200 L  30.0 m³       10.5 t     14.3 t      31 m²     3 of 4

| Option | Default | Meaning |
|-|-|-|
| `--days N` | 14 | How far to look ahead |
| `--runs N` | 20 | How many guesses at the unmeasured ground to try |
| `--seed N` | 1 | Chooses those guesses |
| `--plan NAME` | the best | Gives the orders, map and rechecks for `watch`, `soak`, `trench` or `both` |
| `--map FILE` | | Also draws every plan's map as SVG, with the rechecks numbered |

The sample takes about 2 seconds on four cores. The time grows with the runs, the size of the fires,
and steeply with the days: 60 days take about a minute. A site of 20 small hot spots takes 5 to 15
seconds, and one of 100 about a minute. A crew makes it slower, and far slower with many sites. The
sample with one takes 3 to 7 seconds, and a block of 30 sites up to 2 minutes. Two pumps at once double
that, since every plan is chosen twice.

**A large hot spot is slow,** and nothing is printed until the forecast is done. The time and memory
grow about as its area does. These are for one hot spot, with the default options on four cores:

| `radius_m` | Time | Memory |
|-:|-:|-:|
| 40 | 2 seconds | 45 MB |
| 80 | 6 seconds | 120 MB |
| 160 | 30 to 40 seconds | 370 MB |
| 500, the most that's accepted | 6 minutes | 2.8 GB |

Those are with too little water or digging to fight it. Each soaking or trench that the patrol could
afford adds another trial. For a first look, `--days 3 --runs 4` takes 2 seconds at 160 m.

On the SVG map, a recheck's number lies beside its pin, or is joined to it by a thin line. **The map
has room for 1,104 numbers.** Any after those are left off, and the sheet says how many. The report's
list is always whole.

It exits with 1 for a mistake in the survey, 2 for a wrong option or a survey that can't be read,
and 3 if output was lost. If the map can't be saved, the whole report is still printed, then a
message says so, and it exits with 3. A map that would replace the survey or the report, as in
`--map f > f`, is a wrong option. The command can't see where a pipe leads, as in `--map f | tee f`.

## The survey

Copy [surveys/block-c.json](surveys/block-c.json), which is made up. All numbers are whole. A
position, `at`, is meters `east` and `north` of any origin, so UTM coordinates work.

| Field | What it holds |
|-|-|
| `name`, `date` | The place, and the day of the survey |
| `peat_depths` | `at` and `depth_cm` for each probe |
| `moisture_samples` | `at`, `depth_cm`, and water as a `percent` of **dry** weight, which is often over 100 |
| `hot_spots` | `name`, `at`, `radius_m`, and the depths `from_cm` and `to_cm` between which it smolders |
| `canals` | `name`, a `path` of positions, `width_m`, `depth_cm`, and the `water_liters` that can be drawn |
| `pumps` | `name`, `liters_per_minute`, `fuel_minutes`, and `reach_m`, the longest line that it can feed |
| `hoses` | `length_m` and `count` for each size of piece |
| `digging_m3` | How much peat the crew can dig out |
| `crew` | `start_day` up to 365, `pump_minutes_per_day` up to 1,440, `digging_m3_per_day`, and optionally `pumps_at_once`, 1 or 2 |

The last five may be left out. Without `crew`, all work counts as done at once.

## The model

Cells are 2 m square and 25 cm thick, and a step is four hours. A smoldering cell heats its six
neighbors, which warm, dry and then ignite. Buried peat burns slowly and keeps its heat, while the
surface sheds it. A fire moves about a meter a day at 100% moisture, dies out by about 200%, and
comes up where the surface is drier than about 60%. The rates are at the top of src/cell.stet,
src/fire.stet and src/ground.stet.

Each run guesses the depth and moisture between the measurements, and how much hosed water is lost
down cracks. Plans are chosen on one set of guesses and judged on another. The search is greedy, so
a better plan may exist.

Hot spots within 10 m of each other are one site. A soaking may douse some of them in turn and leave
the rest. At a site of up to four, every choice of them is tried, at each of three doses.

At a larger site, each hot spot is tried alone, and they're ranked by the most peat that each saved
per liter. For each dose, the search goes down that ranking, and adds every hot spot that the
equipment still allows. Each group on the way is tried at all three doses, as is the whole site.

## With a crew

    "crew": { "start_day": 1, "pump_minutes_per_day": 300, "digging_m3_per_day": 8 }

Day 0 is the survey's date. From the start day, soakings are worked one after another, and so are
trenches, side by side with them. The fire spreads meanwhile, and an order takes effect whole at the
end of the day that it's finished. The report gives that day for each order, and the last for each
plan. Nothing is ordered that would finish after the forecast's last day.

Every soaking and trench is also tried with a margin of 2 m and of 4 m around the fire, and hot
spots that are doused in turn share one. Each line takes its fastest pump first. If that leaves the
plan short, the pumps of the least reach go first, as they do without a crew.

Each site's work is weighed on the days that it's really finished, after waiting for other sites:
- **With two sites,** each is weighed going first, with each pair of ways to fight them.
- **With more, the site with the most peat at stake goes first,** and so on down. Sites that tie
  keep the survey's order. The search is greedy, as it is without a crew.

Either search passes over work that wouldn't be chosen even if it didn't have to wait. Of work that
saves the same, it takes what needs the least water.

**With three sites or more, each one that got no work is then tried again,** the most at stake first,
after all the sites that have work so far. It gets the work that then saves the most, with the least
water and then the least digging on a tie. That has to save 50 kg and make no other order finish on
a later day, or the site stays left.

Spare water then goes into heavier doses, if no order finishes on a later day for it. "Where water
does the most good" tries each site as if the crew went there first, so the orders may differ from it.

**Fire may get to a trench before it's dug.** Its order then counts the runs in which peat under any
part of its line, at any depth, has caught fire by the end of its finishing day. Peat that has burned
out, or that the trench removes, counts too. The warning changes no choice of plan.

    Finish on 2027-01-11 (day 3).
    Fire reaches this line first in 3 of 4 runs. Probe before you dig.

### Two pumps at once

With `"pumps_at_once": 2` in the crew, soakings are still worked one after another, but each is
first tried with the two fastest pumps that have fuel left, running together. Each has its own line,
as long as the soaking's shortest and from the same place. The order takes the longer of their times:

    Big pump: 37,050 L in 130 min, through 1 x 20 m of hose
      from Main canal at east -1, north 39.
    Small pump: 12,900 L in 129 min, through 1 x 20 m of hose
      from Main canal at east -1, north 39.
    Start both together, and allow 130 min.

**A pair needs hose for both lines at once,** though they may be made of different pieces. An order
is pumped one pump at a time if the hoses, that canal's water or the two pumps' fuel fall short, or
if the faster needs no help. If pairing leaves the plan short of anything, even time, none of its
orders is paired.

**Each plan is also chosen just as for one pump at once,** and that one is taken if it saves at least
50 kg more in the trials by which plans are chosen. The table judges them on other guesses, where it
may still do worse. "Where water does the most good" is always for two pumps.

## How sure it is

All of this is about the model's cells, and not about the real ground. It also starts from the
survey as the program read it. That the file is read rightly is only tested.

**Proved about the fire,** for every input on which the program finishes:
- Burned peat never becomes fuel again. No step, day, soaking or digging adds fuel to a cell.
- A cell that begins a step with any water in it doesn't ignite in that step. Soaking and digging
  never light one. A cell's own step boils off no more water than its heat allows.
- A fire begins in just the cells that the hot spots cover, and a cell that has burned is never
  forgotten.
- No order affects the fire before its finishing day.
- A fire is never called out while a connected cell still smolders. Connected means joined to the hot
  spot by cells that burn or have burned, at any depth, even corner to corner.
  - Its row says "out in every run by" a day only if, under the chosen plan, no such cell smolders in
    any run at the end of that day, or of any later day of the forecast. Otherwise it says "NOT OUT".
  - A plan's "Fires out" is never more than the fires that are out in that sense on the last day.
- A trench has a warning just if, in some run, a cell under its line has caught fire by the end of
  its finishing day. The warning counts just those runs.

These don't show that the fire spreads rightly. It's only tested that a cold fire does get called
out on its first cold day, that dates are right, that each row, count and warning is printed in its
place, and that the report's tonnes, embers and breakouts come from this same fire.

**Also proved:**
- Of the four plans in the table, none burns less peat on average than the one that's chosen as best.
  A better plan may exist outside the table. Working out the averages, and printing the best plan's
  orders, are only tested.
- Once the forecast has been made, the command tries to print the report, whatever became of the
  map. It succeeds only if that printing, and the saving of any map, met no error. That what they
  write is whole, and the exit codes themselves, are only tested.

**Checked on each of the four plans as the program runs, by a check that's proved:**
- The plan uses only the survey's pumps, and no more fuel, canal water or digging than it lists.
- No line has more pieces of any length of hose than the patrol owns, or is beyond its pump's reach.
- Each line starts within a meter of its canal's middle. Laid straight, it reaches the middle of
  every 2 m square that it's to soak.
- Each soaking gets just the water that's ordered, and no pump delivers more than its flow through
  that line allows.
- With a crew, each order's finishing day is from the start day to the forecast's last. All the
  pumping and digging that's due by that day fits in the crew's days up to it, counting the
  longer of a paired order's two times.
- An order is paired only if the crew can run two pumps at once. It then has two different pumps,
  and its two lines together have no more pieces of any length than the patrol owns.

It's proved that the check accepts just the plans that keep those rules, which src/means.stet states,
and that each of the four has passed it. A plan that failed would crash the program, with no report.
That none does is only tested. So is the wording of the orders, which test/audit.py reads back and
checks against the same rules, for the sample and generated surveys.

The check shows that a plan can be carried out, and not that it's a good one. It doesn't cover the
soakings under "Where water does the most good", which are only tested.

**Only tested:**
- Each recheck's count of runs, its words and its depth, the report's tonnes, breakouts and counts
  of runs, and that its map shows every breakout. These are compared with a replay that keeps every
  day's cells.
- That hot spots which overlap on the ground are joined on the grid.
- That a line is found if the hose reaches a job from any whole-meter point on a canal's middle.
- That `--map` never replaces the survey or the report's file. It's proved that the check for this
  always comes before the map is saved.
- That a site's best soaking saves as much as any affordable choice of up to four hot spots, or any
  one of a larger site's, and that the dousings share a dose and keep the survey's order.
- That an order's day is the first that can hold it, the order in which they're listed, the choice
  of pumps, the margins, and that no trench crosses a hot spot.
- Which orders are paired and with which pumps, how they share the water, that their lines have the
  same length and start, and that two lines are found whenever the hoses can make them.
- That in the trials no plan saves 50 kg less for allowing two pumps.
- That each site's work still saves 50 kg after waiting, that spare water delays no order, and that
  no two soakings in either order save more than the plan for two sites of one hot spot each.
- That a site which was left is taken on if it can be, with its best work, and delays no other order.
- That surveys without a crew, or with one pump at once, give the owner's example reports exactly.
- That the SVG map's numbers lie inside it, cover no other, and are beside or joined to their pins.
- The order of the sites' table, and that plans aren't judged on the guesses that chose them.
- That a seed repeats its report. The compiler also checks that the forecast, the report and the
  maps use no clock, file or fresh randomness.
- How heat spreads, that measurements are kept, the choice of plans, and the rest of the maps.
