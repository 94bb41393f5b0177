# Notes

## Open questions
None.

## Rules that must always hold
1. Burned peat never becomes fuel again.
2. A cell must dry before it can ignite.
3. A plan uses only the pumps, hose lengths, fuel, canal water and digging that the patrol has,
   whether it douses all of a site or part of one.
4. A fire is never called out while any connected buried cell still smolders. So a doused hot spot
   isn't, while its scar joins one that was left smoldering.
5. What the patrol measured is kept as measured. Only the unmeasured ground varies.
6. The same survey and seed always give the same report.
7. An exit code of 0 means that the whole report, and any map that was asked for, was written.

## Other rules
- "Connected" means joined through cells that burn or have burned, even at a corner. Unburned peat
  doesn't join two fires, so one can be called out with another's embers just one cell away.
- The model's rates are round numbers that give a plausible fire. They stay as they are, with
  README.md's warning that they're unfitted.
- "The most good" is the least peat burned by the end of the forecast, averaged over the runs. No
  ground counts for more than any other.
- There's no rain, wind, flying ember or change in the water table. Peat dries only by a fire's heat.
- All work counts as done on the day of the survey, however long it would take.
- Pumps run one at a time, so each line may use any of the hoses. A line runs straight from the
  middle of a canal, at the place where the least hose reaches the whole job. A pump's flow falls
  evenly to half at its full reach, and its time is rounded up to whole minutes.
- From half to all of the water that's poured soaks in, from the top down.
- A trench is 50 cm wide and never crosses a hot spot. Fire can pass under a trench or a canal.
- Hot spots within 10 m of each other are one site. A site gets at most one soaking and one trench.
- A job covers all or half of a site's fire, or of a ring around it. Or the soaking douses some or
  all of the site's hot spots in turn. Each is its own order, with its own line and depth, in the
  survey's order, and they share one dose. Another site's orders may come between them. A ring is
  for the whole site, whichever of them are doused.
- "Where water does the most good" lists the most peat saved per liter first, and sites with no
  soaking last.
- "Best soaking" reads "the fire at Wide" for one hot spot, "Bara + Api in turn" for several, and
  "each hot spot in turn" for all. Of soakings that save the same with the same water, one for the
  whole site or half of it is named.
- Work that saves less than 50 kg of peat within the forecast isn't ordered.
- A hot spot burns as it was entered, even if a probe, a sample or a canal in that cell disagrees.
- Measurements of the same cell are averaged. A cell holds at most 900% moisture, though a wetter
  sample counts in full toward the guesses around it.
- A canal overrules a probe or a sample that lies in it, and a probe overrules a sample from below
  its depth in the same column.
- A breakout is fire that reaches a surface which was cold when the patrol left. A map calls it
  likely if it happens in at least half of the runs, and possible if it does in any.
- A character of the report's map stands for two columns or more. A breakout in any of them hides
  work, and work hides hot spots and buried fire. `--map` draws each column.
- Rechecks fall on day 3, every seventh day and the last day. Every hot spot gets one each time,
  even if its fire should be out.
- A recheck counts the runs in which its column smolders on that day, or has broken out since the
  visit before. It probes as deep as that column burns on any day, and says "cold" only of a column
  that smolders in no run that day. A probe for cold also goes as deep as the hot spot was entered.
- Of plans that tie, the first in the table is best.
- A survey is refused for an unknown field, a repeated name or hose length, or a number far beyond
  any real peatland's. A forecast is for at most 365 days and 10,000 runs.
- `--map` replaces any file but the survey being read, an exact copy of it, or the file that the
  report is going to. Those are refused before the forecast, with exit code 2.
- If `--map` names a symbolic link to the report's file, as /dev/stdout is, the map is printed there
  ahead of the report.
