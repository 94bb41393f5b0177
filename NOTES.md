# Notes

## Open questions
None.

## Rules that must always hold
1. Burned peat never becomes fuel again, however late the work.
2. A cell must dry before it can ignite.
3. A plan uses only the pumps, hose lengths, fuel, canal water and digging that the patrol has,
   whether it douses all of a site or part of one. Lines that run together share no pump and no
   piece of hose.
4. A fire is never called out while any connected buried cell still smolders, however late the work.
   So a doused hot spot isn't, while its scar joins one that was left smoldering.
5. What the patrol measured is kept as measured. Only the unmeasured ground varies.
6. The same survey and seed always give the same report.
7. An exit code of 0 means that the whole report, and any map that was asked for, was written.
8. No day asks for more pumping or digging than the crew can do, and nothing is ordered that would
   finish after the forecast's last day. A paired order's time counts once.
9. No forecast counts an order before the day that it's finished.
10. A survey without a crew gets none of the rules for one, in its report or its map. Nor does a
    crew without `"pumps_at_once": 2` get any of the rules for two pumps.
11. No trench is ordered without a warning if, in any run, fire has reached its line by its
    finishing day.
12. Taking on a site that was left delays no other order, and needs nothing that the patrol lacks.
13. In the trials, no plan saves 50 kg less for allowing two pumps.

## Other rules
- "Connected" means joined through cells that burn or have burned, even at a corner. Unburned peat
  doesn't join two fires, so one can be called out with another's embers just one cell away.
- The model's rates are round numbers that give a plausible fire. They stay as they are, with
  README.md's warning that they're unfitted.
- "The most good" is the least peat burned by the end of the forecast, averaged over the runs. No
  ground counts for more than any other.
- There's no rain, wind, flying ember or change in the water table. Peat dries only by a fire's heat.
- Without a crew, all work counts as done on the day of the survey, however long it would take.
- Pumps run one at a time, except in a paired order, so each line or pair may use any of the hoses.
  A line runs straight from the middle of a canal, at the place where the least hose reaches the
  whole job. A pump's flow falls evenly to half at its full reach, and its time is rounded up to
  whole minutes.
- From half to all of the water that's poured soaks in, from the top down.
- A trench is 50 cm wide and never crosses a hot spot. Fire can pass under a trench or a canal.
- Hot spots within 10 m of each other are one site. A site gets at most one soaking and one trench.
- A job covers all or half of a site's fire, or of a ring around it. Or the soaking douses some or
  all of the site's hot spots in turn. Each is its own order, with its own line and depth, in the
  survey's order, and they share one dose and one margin. Another site's orders may be
  listed between them. A ring is for the whole site, whichever of them are doused.
- "Where water does the most good" lists the most peat saved per liter first, and sites with no
  soaking last.
- "Best soaking" reads "the fire at Wide" for one hot spot, "Bara + Api in turn" for several, and
  "each hot spot in turn" for all. Of soakings that save the same with the same water, one for the
  whole site or half of it is named.
- Work that saves less than 50 kg of peat within the forecast isn't ordered.
- A hot spot burns as it was entered, even if a probe, a sample or a canal in that cell disagrees.
- Measurements of the same cell are averaged. A cell holds at most 900% moisture, though a wetter
  sample counts in full toward the guesses around it.
- A canal overrules a probe or a sample that lies in it, and a probe overrules a sample from below
  its depth in the same column.
- A breakout is fire at a surface which was cold at the end of the survey's day. A map calls it
  likely if it happens in at least half of the runs, and possible if it does in any.
- A character of the report's map stands for two columns or more. A breakout in any of them hides
  work, and work hides hot spots and buried fire. `--map` draws each column.
- On the SVG map, a pin's numbers go together just below or above it. If there's no room there, each
  gets the nearest free place and a line. They cover no pin or hot spot's name, unless the map is so
  full that a number would otherwise be left off.
- Rechecks fall on day 3, every seventh day and the last day. Every hot spot gets one each time,
  even if its fire should be out.
- A recheck counts the runs in which its column smolders on that day, or has broken out since the
  visit before. It probes as deep as that column burns on any day, and says "cold" only of a column
  that smolders in no run that day. A probe for cold also goes as deep as the hot spot was entered.
- Of plans that tie, the first in the table is best.
- A survey is refused for an unknown field, a repeated name or hose length, or a number far beyond
  any real peatland's. A forecast is for at most 365 days and 10,000 runs.
- An unknown field is named by its whole path, as in `"crew.people"`, with the line that its name is on.
- `--map` replaces any file but the survey being read, an exact copy of it, or the file that the
  report is going to. Those are refused before the forecast, with exit code 2.
- If `--map` names a symbolic link to the report's file, as /dev/stdout is, the map is printed there
  ahead of the report.

With a crew:
- Its start day, minutes and digging are all needed, and `"crew": null` is a mistake. A crew may
  have 0 minutes or 0 m³ a day, or start after the forecast ends. That work then isn't ordered.
- From the start day, soakings are worked one after another, and so are trenches, side by side with
  them. An order takes its printed pump minutes or its digging. It's finished on the day that holds
  the last of that, and the next order gets the rest of that day.
- An order takes effect whole at the end of its finishing day, or at once for day 0, on the ground
  as it then is. Each day's embers, breakouts and all-clears are read after that day's work. So
  fire that surfaces and is put out on the same day is no breakout, and gets no warning.
- Each line first takes the pump that delivers fastest through it, and then the next fastest. If
  that leaves the plan short, even of time, the pumps of the least reach go first, as they do
  without a crew. Either way, jobs with fewer canals to choose from choose first, and the rest as
  they're worked.
- Every soaking and trench is also tried with a margin of 2 m and of 4 m, which widens the fire's
  area on every side, corners included. Its ring and halves follow from that, but not its depths or
  doses. A trench that would cross any site's hot spot isn't tried.
- Each site's work is weighed on the days that it's finished, after waiting for other sites, and has
  to save 50 kg then. A trench beside a soaking has to add 50 kg to it.
- Sites take the same turns for soaking as for digging. Of two sites, the first in the survey goes
  first unless the other way saves more, or as much with less water or digging.
- A site that's tried again is offered the work that its trial found worthwhile, so a trench is only
  tried beside the soaking that would be best if the crew went there first. "Soak and trench" starts
  from the other two plans as they were before any site was tried again.
- Of work that saves the same, the one that needs the least water is taken. Spare water then goes
  into heavier doses, but only if no order then finishes on a later day.
- "Where water does the most good" tries each site as if the crew went there first. A site that's in
  reach but gets no soaking has "too little water, fuel, hose or time".
- "Done" is a plan's last finishing day, or "-" for no work. "ORDERS FOR" gives the start day's
  date, and each order gives its finishing day. Orders are listed by that day, with each day's
  trenches first, and otherwise as they're worked.
- The name of work with a margin ends "with a 2 m margin" or "with a 4 m margin", in the orders and
  under "Best soaking".

With two pumps at once:
- `pumps_at_once` is 1 or 2, and 1 if it's left out. Anything else, even `null`, is a mistake.
- Each soaking is first tried as a pair: the two pumps with fuel left that are fastest through its
  shortest line, each with its own line of that length from the same place. Of pumps that tie, the
  one of less reach is the faster, and then the first in the survey. Of lines that tie, the first
  canal's is the shortest, even if it's dry.
- The two lines may be made of different pieces. The faster pump keeps the usual line if the other
  pieces can make a second. Otherwise any way of making both will do. The second pump gets no longer
  line, and the report doesn't say that more hose would let them pair.
- A pair takes the fewest whole minutes in which the whole liters of each pump add up to the water,
  each stopping if its fuel runs out. The faster gives all that it can in that time, and the other
  the rest. The order takes the longer of their times from the crew's day.
- An order isn't paired if the hoses, that canal's water or those two pumps' fuel fall short, or if
  either pump would give nothing. Its pumps then run one at a time, fastest first.
- If pairing leaves a plan short, even of time, none of its orders is paired.
- What a plan saves in the trials is the sum of what its work saves at each site alone, once spare
  water has been shared out.
- A paired order lists the faster pump first, and ends "Start both together, and allow 73 min." If
  any listed order is paired, the note under them is "Run one pump at a time, unless an order says
  otherwise."
