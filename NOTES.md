# Notes

## Open questions
- **What does "connected" mean for a fire?** Here it means joined face to face through cells that
  burn or have burned. Two fires whose scars touch are one. Unburned peat between two scars doesn't
  join them, or no fire on a peat dome could be out until all of them were.
- **Which rates should the model use?** The spec gives none. Ours are round numbers that give a
  plausible fire, and nobody has fitted them to a real one.
- **What is "the most good"?** Here it's the least peat burned by the end of the forecast, averaged
  over the runs. No ground counts for more than any other.

## Rules that must always hold
1. Burned peat never becomes fuel again.
2. A cell must dry before it can ignite.
3. A plan uses only the pumps, hose lengths, fuel, canal water and digging that the patrol has.
4. A fire is never called out while any connected buried cell still smolders.
5. What the patrol measured is kept as measured. Only the unmeasured ground varies.
6. The same survey and seed always give the same report.
