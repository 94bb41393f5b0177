# Smoldering Peat Patrol Map

Peat can keep burning underground long after its surface looks cold. This command helps a fire
patrol decide where to use its limited water and digging. You give it a survey of the ground, the
hot spots and your equipment. It forecasts how the fire will spread, compares four plans, and writes
orders for the best one. It also maps where fire may come up, and lists the spots to check again.

**The model hasn't been fitted to a real fire.** Use it to compare plans and to choose where to
probe. Only probing can show that a fire is out.

## Running it

From this folder, build the program and run it on the sample survey, which is made up:

    stet build
    tmp/main surveys/block-c.json --map tmp/map.svg

That prints a report, and draws the maps in tmp/map.svg. You can add these options:

| Option | Default | What it does |
|-|-|-|
| `--days N` | 14 | It looks this many days ahead, up to 365. |
| `--runs N` | 20 | It tries this many guesses at the unmeasured ground, up to 10,000. |
| `--seed N` | 1 | It chooses those guesses. |
| `--plan NAME` | the best | It gives the orders, map and rechecks for `watch`, `soak`, `trench` or `both`. |
| `--map FILE` | | It also draws every plan's map as SVG. |

The command exits with 1 for a mistake in the survey, 2 for a wrong option or a survey that can't be
read, and 3 if output was lost. If the map can't be saved, the whole report is still printed, and
then a message says so.

## Reading the report

These are parts of the report that the command above prints.

### The plans

    Plan                       Water  Digging  Peat burned  Worst run  Breakouts  Fires out
    Watch only                   0 L   0.0 m³      267.6 t    303.5 t    2219 m²     1 of 4
    Soak                    52,200 L   0.0 m³       95.8 t    128.9 t     772 m²     3 of 4
    Trench                       0 L  35.0 m³      152.8 t    181.9 t     894 m²     1 of 4
    Soak and trench (best)  52,200 L  30.0 m³       10.5 t     14.3 t      31 m²     3 of 4

A run is one guess at the ground between your measurements. "Peat burned" and "Breakouts" are
averages over the runs, and the best plan is the one that burns the least. A breakout is fire at a
surface which was cold at the end of the survey's day.

The next table, "Where water does the most good", shows what soaking could save at each site if it
were the only one. Hot spots within 10 m of each other are one site. The sites have to share the
water and the time, so the orders may differ from that table.

### The orders

    1. Trench a ring around Tunggul: 48 m long, 50 cm wide and 125 cm deep.
       Lies from east 92 to 104, and north 38 to 50.
    2. Soak the fire at Galam: 17,550 L over 52 m², down to 75 cm.
       Lies from east 8 to 16, and north 34 to 42.
       Small pump: 17,550 L in 176 min, through 1 x 20 m of hose
         from Main canal at east -1, north 38.

Each order says what to do and where, in the survey's meters east and north. A soaking also says
which pump to run and for how long, which pieces of hose to join, and where to draw the water. If it
lists several pumps, run them one at a time, unless it says to start two together.

The report then says what becomes of each fire if you carry out the orders. Day 0 is the survey's
date.

    Rawa     out in every run by 2026-09-19 (day 5)
    Tunggul  NOT OUT: still smolders on day 14 in 7 of 20 runs

### The map

    50  |~~~                                            #######     |
    46  |~~~                                            #xxxxx#     |
    42  |~~     w                                       #xxxxx#     |
    38  |~~   wwwww                                     #xxxxx#     |
    34  |~~    www               www                                |
    30  |~~                     wwwww                               |
    26  |~~                     wwwww                               |
    22  |~~                                                         |
    18  |~~                                                         |
    14  |~~                                    X@X                  |
    10  |~~                                    X@X                  |
     6  |~                                                          |
     2  |~~~~~~~~~~~~~~~~~                                          |
         ^-2       ^18       ^38       ^58       ^78       ^98
    ~ canal              . buried fire possible  : buried fire likely
    @ hot spot           w soaked                # trench
    x breakout possible  X breakout likely

North is up. The numbers on the left are meters north, and those below are meters east. "Likely"
means that it happens in at least half of the runs, and "possible" that it does in any. Here Galam
and Pakis are soaked, Rawa is left to burn out, and fire may come up inside Tunggul's trench.

### The spots to check again

    No.  Date        Near     East  North      Runs  What to do
      1  2026-09-17  Galam      12     38   0 of 20  probe to 75 cm to be sure it's cold
      5  2026-09-17  Tunggul    94     40  20 of 20  probe to 125 cm for embers
      6  2026-09-17  Tunggul    96     40   1 of 20  look for a new breakout

Go to each place on its date, and do what the row says. "Runs" counts the runs in which that place
smolders on that day, or for a breakout, in which fire has come up there since the visit before.
Visits fall on day 3, every seventh day and the last day. Every hot spot gets a probe each time,
even if its fire should be out.

The SVG map marks these places with pins. A row's number lies beside its pin, or is joined to it by
a thin line.

## Writing a survey

Copy [surveys/block-c.json](surveys/block-c.json), and put in your own measurements. All numbers are
whole. A position, `at`, is meters `east` and `north` of any origin, so UTM coordinates work.

| Field | What it holds |
|-|-|
| `name`, `date` | The place, and the day of the survey |
| `peat_depths` | `at` and `depth_cm` for each probe |
| `moisture_samples` | `at`, `depth_cm`, and water as a `percent` of **dry** weight, which is often over 100 |
| `hot_spots` | `name`, `at`, `radius_m`, and the depths `from_cm` and `to_cm` between which it smolders |
| `canals` | `name`, a `path` of positions, `width_m`, `depth_cm`, and the `water_liters` that can be drawn |
| `pumps` | `name`, `liters_per_minute`, `fuel_minutes`, and `reach_m`, the longest line that it can feed |
| `hoses` | `length_m` and `count` for each size of piece |
| `digging_m3` | How much peat the crew can dig out |
| `crew` | `start_day` up to 365, `pump_minutes_per_day` up to 1,440, `digging_m3_per_day`, and optionally `pumps_at_once`, 1 or 2 |

The last five may be left out.

### With a crew

Without `crew`, all work counts as done on the day of the survey, however long it would take. To
allow for the time that it takes, add a line like this:

    "crew": { "start_day": 1, "pump_minutes_per_day": 300, "digging_m3_per_day": 8 }

From the start day, soakings are worked one after another, and so are trenches, side by side with
them. Each order gives the day on which it's finished, and the fire spreads until the end of that
day. So every soaking and trench is also tried with a margin of 2 m and of 4 m, which widens the
fire's area on every side, corners included. The name of such work ends "with a 2 m margin" or "with
a 4 m margin". Its ring and halves follow the wider area, and its depths and doses stay the same.

Fire may get to a trench before it's dug, and its order then warns you, as in "Fire reaches this
line first in 3 of 4 runs. Probe before you dig."

If the crew can mind two pumps, add `"pumps_at_once": 2`. A soaking may then pair two pumps, each
with its own line of the same length from the same place, so you need hose for both lines at once.
Such an order lists the faster pump first, and ends with the longer of their times, as in "Start
both together, and allow 130 min."

## The model

Cells are 2 m square and 25 cm thick, and a step is four hours. A smoldering cell heats its six
neighbors, which warm, dry and then ignite. Buried peat burns slowly and keeps its heat, while the
surface sheds it. A fire moves about a meter a day at 100% moisture, dies out by about 200%, and
comes up where the surface is drier than about 60%. The rates are round numbers that give a
plausible fire, and are at the top of src/cell.stet, src/fire.stet and src/ground.stet.

Each run guesses the depth and moisture between the measurements, and how much hosed water is lost
down cracks. Plans are chosen by trials on one set of guesses, and the report judges them on
another. [NOTES.md](NOTES.md) has the finer rules, including how plans are searched for.

## Limits

- The search doesn't try every plan, so a better one may exist. "Soak and trench" can even burn more
  than "Soak".
- One distant moisture sample can get a fire called out, so take a sample near each fire.
- Sites are weighed alone, so water may go to one that a neighbor's fire then reaches.
- Overlapping hot spots are doused in the survey's order, so list the shallower first.
- A dry canal listed first, a pump that's low on fuel, or one short hose can stop a pairing.
- A trench may run along a canal's bed.
- At a site of five hot spots or more, a crew's last dousing may save nothing.
- `--map` replaces other files without asking. It only refuses the survey, an exact copy of it, and
  the file that the report is going to. It can't see where a pipe leads, as in `--map f | tee f`.
- The SVG map has room for 1,104 numbers, and says how many more were left off. The report's list is
  always whole.

## How long it takes

The sample takes about 2 seconds on four cores, and nothing is printed until the forecast is done.
The time grows with the runs, the size of the fires, and steeply with the days: 60 days take about a
minute. A site of 20 small hot spots takes 5 to 15 seconds, and one of 100 about a minute.

A crew makes it slower, and far slower with many sites. The sample with one takes 3 to 7 seconds,
and a block of 30 sites up to 2 minutes. Two pumps at once double that.

A large hot spot is slow too. These figures are for one hot spot, with the default options:

| `radius_m` | Time | Memory |
|-:|-:|-:|
| 40 | 2 seconds | 45 MB |
| 80 | 6 seconds | 120 MB |
| 160 | 30 to 40 seconds | 370 MB |
| 500, the most that's accepted | 6 minutes | 2.8 GB |

Those are with too little water or digging to fight it. Each soaking or trench that the patrol could
afford adds another trial. For a first look, `--days 3 --runs 4` takes 2 seconds at 160 m.

## What is proved, and what is only tested

A proof covers every input on which the program finishes, and a test covers only the cases that it
tries. `stet prove` checks the proofs, and `stet test --scripts` runs the tests. All of this is about
the model's cells, and not about the real ground.

### Proved

- Burned peat never becomes fuel again. No step, day, soaking or digging adds fuel to a cell.
- A cell that begins a step with any water in it doesn't ignite in that step. Soaking and digging
  never light one. A cell's own step boils off no more water than its heat allows.
- A fire begins in just the cells that the hot spots cover, and a cell that has burned is never
  forgotten.
- No order affects the fire before its finishing day.
- A fire is never called out while a connected cell still smolders. Connected means joined to the hot
  spot by cells that burn or have burned, at any depth, even corner to corner. Unburned peat doesn't
  join two fires, so one can be called out with another's embers just one cell away.
  - Its row says "out in every run by" a day only if, under the chosen plan, no such cell smolders in
    any run at the end of that day, or of any later day of the forecast. Otherwise it says "NOT OUT".
  - A plan's "Fires out" is never more than the fires that are out in that sense on the last day.
- A trench has a warning just if, in some run, a cell under its line has caught fire by the end of
  its finishing day. The warning counts just those runs.
- Of the four plans in the table, none burns less peat on average than the one that's chosen as best.
- The map is never saved without first checking what it would replace.
- Once the forecast has been made, the command tries to print the report, whatever became of the
  map. It succeeds only if that printing, and the saving of any map, met no error.

### Checked on each of the four plans as the program runs

- The plan uses only the survey's pumps, and no more fuel, canal water or digging than it lists.
- No line has more pieces of any length of hose than the patrol owns, or is beyond its pump's reach.
- Each line starts within a meter of its canal's middle. Laid straight, it reaches the middle of
  every 2 m square that it's to soak.
- Each soaking gets just the water that's ordered, and no pump delivers more than its flow through
  that line allows.
- With a crew, each order's finishing day is from the start day to the forecast's last. All the
  pumping and digging that's due by that day fits in the crew's days up to it, counting the
  longer of a paired order's two times.
- An order is paired only if the crew can run two pumps at once. It then has two different pumps,
  and its two lines together have no more pieces of any length than the patrol owns.

It's proved that the check accepts just the plans that keep those rules, which src/means.stet states,
and that each of the four has passed it. A plan that failed would crash the program, with no report.
That none does is only tested. The check shows that a plan can be carried out, and not that it's a
good one. It doesn't cover the soakings under "Where water does the most good".

### Only tested

Everything else is only tested. These are the main parts:

- **The survey and the ground.** Tests check that the file is read rightly, that measurements are
  kept, that overlapping hot spots are joined on the grid, and how heat spreads.
- **The report's numbers.** Its tonnes, breakouts, dates, first cold days, rechecks and the breakouts
  on its map are compared with a slow replay that keeps every day's cells. Tests also check that the
  best plan's orders are the ones printed, and that each row, count and warning is in its place.
- **The printed orders.** test/audit.py reads them back, for the sample and for generated surveys. It
  checks them against the rules above, and that no trench crosses a hot spot.
- **The choice of work.** A site's best soaking is compared with every affordable choice of up to four
  hot spots, and a crew's plan for two single hot spots with every two soakings. Tests also check that
  work still saves 50 kg after waiting, that spare water and a site that's tried again delay no
  order, and that in the trials no plan saves 50 kg less for allowing two pumps.
- **Hoses, pumps and days.** Tests check that a line, or a pair of them, is found whenever the hoses
  allow it. They also check which pumps are used, how a pair shares the water, and each order's day.
- **Whole reports.** Some thirty small surveys must give their recorded reports, letter for letter. A
  seed must repeat its report, and plans mustn't be judged on the guesses that chose them. The
  compiler also checks that the forecast, the report and the maps use no clock, file or fresh
  randomness.
- **The output.** Tests check the exit codes, that the report and the map are written whole, that
  `--map` never replaces the survey or the report's file, and that the SVG map's numbers are legible.
