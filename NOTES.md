# Notes

## Rules that must always hold
1. Burned peat never becomes fuel again.
2. A cell must dry before it can ignite.
3. A plan uses only the pumps, hose lengths, fuel, canal water and digging that the patrol has.
   Lines that run together share no pump and no piece of hose.
4. A fire is never called out while any connected buried cell still smolders, even if its own hot
   spot was doused.
5. What the patrol measured is kept as measured. Only the unmeasured ground varies.
6. The same survey and seed always give the same report.
7. An exit code of 0 means that the whole report, and any map that was asked for, was written.
8. No day asks for more pumping or digging than the crew can do, and nothing is ordered that would
   finish after the forecast's last day. A paired order's time counts once.
9. No forecast counts an order before the day that it's finished.
10. No trench is ordered without a warning if, in any run, fire has reached its line by its
    finishing day.
11. With a crew, neither spare water nor taking on a site that was left makes another order finish
    on a later day.
12. In the trials, no plan saves 50 kg less for allowing two pumps.

## Other rules
These are the ones that neither SPEC.md nor README.md gives.

### The survey and the ground
- A survey is refused for an unknown field, a repeated name or hose length, or a number far beyond
  any real peatland's. `null` is a mistake for `crew` and for `pumps_at_once`, which is 1 if it's
  left out.
- An unknown field is named by its whole path, as in `"crew.people"`, with the line that its name is on.
- There's no rain, wind, flying ember or change in the water table. Peat dries only by a fire's heat.
- A hot spot burns as it was entered, even if a probe, a sample or a canal in that cell disagrees.
- Measurements of the same cell are averaged. A cell holds at most 900% moisture, though a wetter
  sample counts in full toward the guesses around it.
- A canal overrules a probe or a sample that lies in it, and a probe overrules a sample from below
  its depth in the same column.

### Soakings and trenches
- A site gets at most one soaking and one trench. Each covers all or half of its fire, or of a ring
  around the whole site.
- A soaking may instead douse some or all of the site's hot spots in turn, in the survey's order.
  Each is its own order, with its own line and depth, and they share one dose and one margin.
  Another site's orders may be listed between them.
- Each line or pair of lines may use any of the hoses. A line runs straight from the middle of a
  canal, at the place where the least hose reaches the whole job.
- A pump's flow falls evenly to half at its full reach, and its time is rounded up to whole minutes.
- Jobs with fewer canals to choose from get their water first, and the rest as they're worked.
  Without a crew, each line takes the pumps of the least reach first.
- From half to all of the water that's poured soaks in, from the top down.
- A trench is 50 cm wide and never crosses any site's hot spot. Fire can pass under a trench or a
  canal.

### Choosing a plan
- Work is judged by the peat that it saves by the end of the forecast, and no ground counts for more
  than any other. Of plans that tie, the first in the table is best.
- A site's work has to save 50 kg, and a trench beside a soaking has to add 50 kg to it. With a crew,
  that's on the days that it's really finished, after waiting for other sites.
- A trench is tried alone, and beside the one soaking that would be best if there were no other site.
- At a site of up to four hot spots, every choice of them is tried, at each of three doses.
- At a larger site, each hot spot is tried alone, and they're ranked by the most peat that each saved
  per liter. For each dose, the search goes down that ranking, and adds every hot spot that the
  equipment still allows. Each group on the way is tried at all three doses, as is the whole site.
- The search among sites is greedy, except for a crew with two sites. "Soak and trench" also starts
  from the other two plans, as they were before any site was tried again.
- Water that's left at the end goes into heavier doses of the same work.

### With a crew
- A crew may have 0 minutes or 0 m³ a day, or start after the forecast ends. That work then isn't
  ordered.
- An order takes its printed pump minutes or its digging. It's finished on the day that holds the
  last of that, and the next order gets the rest of that day.
- An order takes effect whole, on the ground as it then is, and at once for day 0. Each day's embers,
  breakouts and all-clears are read after that day's work. So fire that surfaces and is put out on
  the same day is no breakout, and gets no warning.
- A trench's warning counts peat at any depth, even if it has burned out or the trench removes it.
  The warning changes no choice of plan.
- Each line first takes the pump that delivers fastest through it, and then the next fastest. If
  that leaves the plan short, even of time, the pumps of the least reach go first.
- Sites take the same turns for soaking as for digging.
- The search passes over work that wouldn't be chosen even if it didn't have to wait. Of work that
  saves the same, it takes what needs the least water.
- With two sites, each is weighed going first, with each pair of ways to fight them. The first in the
  survey goes first unless the other way saves more, or as much with less water or digging.
- With more, the site with the most peat at stake goes first, and those that tie keep the survey's
  order. Each site that got no work is then tried again in that order, after all that have work so
  far. Of the work that its trial found worthwhile, it gets what then saves the most, with the least
  water and then the least digging on a tie. If none can still be done, it stays left.

### With two pumps at once
- Each soaking is first tried with the two pumps with fuel left that are fastest through its shortest
  line. Of pumps that tie, the one of less reach is the faster, and then the first in the survey. Of
  lines that tie, the first canal's is the shortest.
- The two lines may be made of different pieces. The faster pump keeps the usual line if the other
  pieces can make a second. Otherwise any way of making both will do. The report doesn't say that
  more hose would let them pair.
- A pair takes the fewest whole minutes in which the whole liters of each pump add up to the water,
  each stopping if its fuel runs out. The faster gives all that it can in that time, and the other
  the rest.
- An order isn't paired if the hoses, that canal's water or those two pumps' fuel fall short, or if
  either pump would give nothing. If pairing leaves a plan short, even of time, none of its orders is.
- Each plan is also chosen just as for one pump at once, and that one is taken if it saves at least
  50 kg more in the trials. That's the sum of what its work saves at each site alone, once spare water
  has been shared out. It may still do worse in the table. "Where water does the most good" is always
  for two pumps.

### The report and the maps
- "Where water does the most good" lists the most peat saved per liter first, and sites with no
  soaking last. With a crew, a site that's in reach but gets no soaking has "too little water, fuel,
  hose or time".
- "Best soaking" reads "the fire at Wide" for one hot spot, "Bara + Api in turn" for several, and
  "each hot spot in turn" for all. Of soakings that save the same with the same water, one for the
  whole site or half of it is named.
- With a crew, "Done" is a plan's last finishing day, or "-" for no work, and "ORDERS FOR" gives the
  start day's date. Orders are listed by finishing day, with each day's trenches first, and otherwise
  as they're worked.
- If any listed order is paired, the note under them is "Run one pump at a time, unless an order says
  otherwise."
- A recheck probes as deep as its column burns on any day, and says "cold" only of a column that
  smolders in no run that day. A probe for cold also goes as deep as the hot spot was entered.
- A character of the report's map stands for two columns or more. A breakout in any of them hides
  work, and work hides hot spots and buried fire. `--map` draws each column.
- On the SVG map, a pin's numbers go together just below or above it. If there's no room there, each
  gets the nearest free place. They cover no pin or hot spot's name, unless the map is so full that a
  number would otherwise be left off.
- A map that's refused for what it would replace is a wrong option, found before the forecast.
- If `--map` names a symbolic link to the report's file, as /dev/stdout is, the map is printed there
  ahead of the report.
