// Whole reports that the owner has asked for, from surveys that say how many pumps run at once.
import ./fixtures {
  august_first, crew_of, galam, hot_spot, long_block, point, pump, report_on, two_at_once,
}
import ./survey { Canal, Crew, Hoses, Survey }

// Galam, with two pumps and plenty of hose.
fn well_equipped(name: Str, crew: Crew) -> Survey {
  var survey = galam(name, percent: 65, water_liters: 30_000, crew: crew)
  survey.pumps = [pump("Small", 150, 900, reach_m: 100), pump("Big", 300, 900, reach_m: 200)]
  survey.hoses[0].count = 20
  survey
}

// Only the big pump reaches Pakis.
fn galam_and_pakis(name: Str, crew: Crew) -> Survey {
  var survey = well_equipped(name, crew)
  survey.hot_spots.push(hot_spot("Pakis", point(50, 60), radius_m: 2, from_cm: 25, to_cm: 75))
  survey.canals[0].water_liters = 90_000
  survey.pumps = [pump("Big", 300, 900, reach_m: 200), pump("Small", 150, 900, reach_m: 60)]
  survey
}

test "two pumps together finish a day sooner" {
  survey = well_equipped("Both pumps", two_at_once(1, 80))

  expect report_on(survey, days: 7) == """
    Both pumps, surveyed on 2026-09-14
    7-day forecast with no rain, from 4 runs with seed 1

    PLANS COMPARED
    Plan                Water  Digging  Peat burned  Worst run  Breakouts  Fires out   Done
    Watch only            0 L   0.0 m³       21.2 t     30.3 t     153 m²     0 of 1      -
    Soak (best)      28,350 L   0.0 m³        0.4 t      0.4 t       0 m²     1 of 1  day 1
    Trench                0 L   0.0 m³       21.2 t     30.3 t     153 m²     0 of 1      -
    Soak and trench  28,350 L   0.0 m³        0.4 t      0.4 t       0 m²     1 of 1  day 1

    WHERE WATER DOES THE MOST GOOD, from trials of each site alone
    Site   At stake   Saves     Water  Per 1,000 L  Best soaking
    Galam    14.3 t  13.9 t  28,350 L        0.5 t  the fire at Galam with a 2 m margin

    ORDERS FOR 2026-09-15: Soak
    1. Soak the fire at Galam with a 2 m margin: 28,350 L over 84 m², down to 75 cm.
       Lies from east 6 to 14, and north -4 to 4.
       Finish on 2026-09-15 (day 1).
       Big: 19,710 L in 73 min, through 2 x 20 m of hose
         from Canal at east -10, north 0.
       Small: 8,640 L in 72 min, through 2 x 20 m of hose
         from Canal at east -10, north 0.
       Start both together, and allow 73 min.
    Run one pump at a time, unless an order says otherwise.

    FIRES, if those orders are carried out
    Galam  out in every run by 2026-09-15 (day 1)

    MAP TO DAY 7, in meters east and north
     14  |               |
     10  |               |
      6  |               |
      2  |     wwwww     |
     -2  |     wwwww     |
     -6  |      www      |
    -10  |               |
    -14  |               |
          ^-4       ^16
    ~ canal              . buried fire possible  : buried fire likely
    @ hot spot           w soaked                # trench
    x breakout possible  X breakout likely

    SPOTS TO CHECK AGAIN
    No.  Date        Near   East  North    Runs  What to do
      1  2026-09-17  Galam    10      0  0 of 4  probe to 75 cm to be sure it's cold
      2  2026-09-21  Galam    10      0  0 of 4  probe to 75 cm to be sure it's cold
    This is a forecast. Only probing on the ground can show that a fire is out.

    """
}

test "a crew that runs one pump at once leaves the other idle" {
  survey = well_equipped("One at a time", crew_of(1, 80, 0))

  expect report_on(survey, days: 7) == """
    One at a time, surveyed on 2026-09-14
    7-day forecast with no rain, from 4 runs with seed 1

    PLANS COMPARED
    Plan                Water  Digging  Peat burned  Worst run  Breakouts  Fires out   Done
    Watch only            0 L   0.0 m³       21.2 t     30.3 t     153 m²     0 of 1      -
    Soak (best)      28,350 L   0.0 m³        4.2 t     13.3 t      13 m²     0 of 1  day 2
    Trench                0 L   0.0 m³       21.2 t     30.3 t     153 m²     0 of 1      -
    Soak and trench  28,350 L   0.0 m³        4.2 t     13.3 t      13 m²     0 of 1  day 2

    WHERE WATER DOES THE MOST GOOD, from trials of each site alone
    Site   At stake   Saves     Water  Per 1,000 L  Best soaking
    Galam    14.3 t  12.7 t  28,350 L        0.4 t  the fire at Galam with a 2 m margin

    ORDERS FOR 2026-09-15: Soak
    1. Soak the fire at Galam with a 2 m margin: 28,350 L over 84 m², down to 75 cm.
       Lies from east 6 to 14, and north -4 to 4.
       Finish on 2026-09-16 (day 2).
       Big: 28,350 L in 105 min, through 2 x 20 m of hose
         from Canal at east -10, north 0.

    FIRES, if those orders are carried out
    Galam  NOT OUT: still smolders on day 7 in 1 of 4 runs

    MAP TO DAY 7, in meters east and north
     16  |                      |
     12  |                      |
      8  |          .....       |
      4  |       .www......     |
      0  |      .wwwww.....     |
     -4  |     .xxwwww.....     |
     -8  |     xxxxx......      |
    -12  |     ..xx.....        |
    -16  |        ...           |
    -20  |                      |
    -24  |                      |
          ^-8       ^12       ^32
    ~ canal              . buried fire possible  : buried fire likely
    @ hot spot           w soaked                # trench
    x breakout possible  X breakout likely

    SPOTS TO CHECK AGAIN
    No.  Date        Near   East  North    Runs  What to do
      1  2026-09-17  Galam    10     -8  1 of 4  probe to 100 cm for embers
      2  2026-09-21  Galam    24      4  1 of 4  probe to 50 cm for embers
      3  2026-09-21  Galam     6    -10  1 of 4  look for a new breakout
    This is a forecast. Only probing on the ground can show that a fire is out.

    """
}

test "the pair is the two that are fastest through the line" {
  var survey = well_equipped("Four pumps", two_at_once(1, 120))
  survey.pumps = [
    pump("Stubby", 500, 900, reach_m: 20),
    pump("Squat", 240, 900, reach_m: 40),
    pump("Long", 150, 900, reach_m: 200),
    pump("Middle", 200, 900, reach_m: 100),
  ]

  expect report_on(survey, days: 7) == """
    Four pumps, surveyed on 2026-09-14
    7-day forecast with no rain, from 4 runs with seed 1

    PLANS COMPARED
    Plan                Water  Digging  Peat burned  Worst run  Breakouts  Fires out   Done
    Watch only            0 L   0.0 m³       21.2 t     30.3 t     153 m²     0 of 1      -
    Soak (best)      28,350 L   0.0 m³        0.4 t      0.4 t       0 m²     1 of 1  day 1
    Trench                0 L   0.0 m³       21.2 t     30.3 t     153 m²     0 of 1      -
    Soak and trench  28,350 L   0.0 m³        0.4 t      0.4 t       0 m²     1 of 1  day 1

    WHERE WATER DOES THE MOST GOOD, from trials of each site alone
    Site   At stake   Saves     Water  Per 1,000 L  Best soaking
    Galam    14.3 t  13.9 t  28,350 L        0.5 t  the fire at Galam with a 2 m margin

    ORDERS FOR 2026-09-15: Soak
    1. Soak the fire at Galam with a 2 m margin: 28,350 L over 84 m², down to 75 cm.
       Lies from east 6 to 14, and north -4 to 4.
       Finish on 2026-09-15 (day 1).
       Middle: 15,520 L in 97 min, through 2 x 20 m of hose
         from Canal at east -10, north 0.
       Long: 12,830 L in 96 min, through 2 x 20 m of hose
         from Canal at east -10, north 0.
       Start both together, and allow 97 min.
    Run one pump at a time, unless an order says otherwise.

    FIRES, if those orders are carried out
    Galam  out in every run by 2026-09-15 (day 1)

    MAP TO DAY 7, in meters east and north
     14  |               |
     10  |               |
      6  |               |
      2  |     wwwww     |
     -2  |     wwwww     |
     -6  |      www      |
    -10  |               |
    -14  |               |
          ^-4       ^16
    ~ canal              . buried fire possible  : buried fire likely
    @ hot spot           w soaked                # trench
    x breakout possible  X breakout likely

    SPOTS TO CHECK AGAIN
    No.  Date        Near   East  North    Runs  What to do
      1  2026-09-17  Galam    10      0  0 of 4  probe to 75 cm to be sure it's cold
      2  2026-09-21  Galam    10      0  0 of 4  probe to 75 cm to be sure it's cold
    This is a forecast. Only probing on the ground can show that a fire is out.

    """
}

test "the other pump goes on when the faster runs out of fuel" {
  var survey = well_equipped("Low on fuel", two_at_once(1, 190))
  survey.pumps = [pump("Big", 300, 25, reach_m: 200), pump("Small", 150, 900, reach_m: 100)]

  expect report_on(survey, days: 7) == """
    Low on fuel, surveyed on 2026-09-14
    7-day forecast with no rain, from 4 runs with seed 1

    PLANS COMPARED
    Plan                Water  Digging  Peat burned  Worst run  Breakouts  Fires out   Done
    Watch only            0 L   0.0 m³       21.2 t     30.3 t     153 m²     0 of 1      -
    Soak (best)      28,350 L   0.0 m³        0.4 t      0.4 t       0 m²     1 of 1  day 1
    Trench                0 L   0.0 m³       21.2 t     30.3 t     153 m²     0 of 1      -
    Soak and trench  28,350 L   0.0 m³        0.4 t      0.4 t       0 m²     1 of 1  day 1

    WHERE WATER DOES THE MOST GOOD, from trials of each site alone
    Site   At stake   Saves     Water  Per 1,000 L  Best soaking
    Galam    14.3 t  13.9 t  28,350 L        0.5 t  the fire at Galam with a 2 m margin

    ORDERS FOR 2026-09-15: Soak
    1. Soak the fire at Galam with a 2 m margin: 28,350 L over 84 m², down to 75 cm.
       Lies from east 6 to 14, and north -4 to 4.
       Finish on 2026-09-15 (day 1).
       Big: 6,750 L in 25 min, through 2 x 20 m of hose
         from Canal at east -10, north 0.
       Small: 21,600 L in 180 min, through 2 x 20 m of hose
         from Canal at east -10, north 0.
       Start both together, and allow 180 min.
    Run one pump at a time, unless an order says otherwise.

    FIRES, if those orders are carried out
    Galam  out in every run by 2026-09-15 (day 1)

    MAP TO DAY 7, in meters east and north
     14  |               |
     10  |               |
      6  |               |
      2  |     wwwww     |
     -2  |     wwwww     |
     -6  |      www      |
    -10  |               |
    -14  |               |
          ^-4       ^16
    ~ canal              . buried fire possible  : buried fire likely
    @ hot spot           w soaked                # trench
    x breakout possible  X breakout likely

    SPOTS TO CHECK AGAIN
    No.  Date        Near   East  North    Runs  What to do
      1  2026-09-17  Galam    10      0  0 of 4  probe to 75 cm to be sure it's cold
      2  2026-09-21  Galam    10      0  0 of 4  probe to 75 cm to be sure it's cold
    This is a forecast. Only probing on the ground can show that a fire is out.

    """
}

test "an order that needs two canals isn't paired" {
  var survey = well_equipped("Two canals", two_at_once(1, 100))
  survey.canals = [
    Canal { ..survey.canals[0], name: "Ditch", water_liters: 6_000 },
    Canal { ..survey.canals[0], path: [point(50, -100), point(50, 100)] },
  ]

  expect report_on(survey, days: 7) == """
    Two canals, surveyed on 2026-09-14
    7-day forecast with no rain, from 4 runs with seed 1

    PLANS COMPARED
    Plan                Water  Digging  Peat burned  Worst run  Breakouts  Fires out   Done
    Watch only            0 L   0.0 m³       21.2 t     30.3 t     153 m²     0 of 1      -
    Soak (best)      28,350 L   0.0 m³        4.2 t     13.3 t      13 m²     0 of 1  day 2
    Trench                0 L   0.0 m³       21.2 t     30.3 t     153 m²     0 of 1      -
    Soak and trench  28,350 L   0.0 m³        4.2 t     13.3 t      13 m²     0 of 1  day 2

    WHERE WATER DOES THE MOST GOOD, from trials of each site alone
    Site   At stake   Saves     Water  Per 1,000 L  Best soaking
    Galam    14.3 t  12.7 t  28,350 L        0.4 t  the fire at Galam with a 2 m margin

    ORDERS FOR 2026-09-15: Soak
    1. Soak the fire at Galam with a 2 m margin: 28,350 L over 84 m², down to 75 cm.
       Lies from east 6 to 14, and north -4 to 4.
       Finish on 2026-09-16 (day 2).
       Big: 6,000 L in 23 min, through 2 x 20 m of hose
         from Ditch at east -10, north 0.
       Big: 22,350 L in 88 min, through 3 x 20 m of hose
         from Canal at east 50, north 0.
    Run one pump at a time, since the lines share hoses.

    FIRES, if those orders are carried out
    Galam  NOT OUT: still smolders on day 7 in 1 of 4 runs

    MAP TO DAY 7, in meters east and north
     16  |                      |
     12  |                      |
      8  |          .....       |
      4  |       .www......     |
      0  |      .wwwww.....     |
     -4  |     .xxwwww.....     |
     -8  |     xxxxx......      |
    -12  |     ..xx.....        |
    -16  |        ...           |
    -20  |                      |
    -24  |                      |
          ^-8       ^12       ^32
    ~ canal              . buried fire possible  : buried fire likely
    @ hot spot           w soaked                # trench
    x breakout possible  X breakout likely

    SPOTS TO CHECK AGAIN
    No.  Date        Near   East  North    Runs  What to do
      1  2026-09-17  Galam    10     -8  1 of 4  probe to 100 cm for embers
      2  2026-09-21  Galam    24      4  1 of 4  probe to 50 cm for embers
      3  2026-09-21  Galam     6    -10  1 of 4  look for a new breakout
    This is a forecast. Only probing on the ground can show that a fire is out.

    """
}

test "the next soaking follows a pair on the same day" {
  survey = galam_and_pakis("One after the other", two_at_once(0, 70))

  expect report_on(survey, days: 7) == """
    One after the other, surveyed on 2026-09-14
    7-day forecast with no rain, from 4 runs with seed 1

    PLANS COMPARED
    Plan                Water  Digging  Peat burned  Worst run  Breakouts  Fires out   Done
    Watch only            0 L   0.0 m³       47.5 t     54.3 t     594 m²     0 of 2      -
    Soak (best)      18,000 L   0.0 m³        0.0 t      0.0 t       0 m²     2 of 2  day 0
    Trench                0 L   0.0 m³       47.5 t     54.3 t     594 m²     0 of 2      -
    Soak and trench  18,000 L   0.0 m³        0.0 t      0.0 t       0 m²     2 of 2  day 0

    WHERE WATER DOES THE MOST GOOD, from trials of each site alone
    Site   At stake   Saves    Water  Per 1,000 L  Best soaking
    Pakis    15.5 t  15.5 t  6,750 L        2.3 t  the fire at Pakis
    Galam    14.3 t  14.3 t  6,750 L        2.1 t  the fire at Galam

    ORDERS FOR 2026-09-14: Soak
    1. Soak the fire at Galam: 9,000 L over 20 m², down to 75 cm.
       Lies from east 8 to 12, and north -2 to 2.
       Finish on 2026-09-14 (day 0).
       Big: 6,750 L in 25 min, through 2 x 20 m of hose
         from Canal at east -10, north 0.
       Small: 2,250 L in 23 min, through 2 x 20 m of hose
         from Canal at east -10, north 0.
       Start both together, and allow 25 min.
    2. Soak the fire at Pakis: 9,000 L over 20 m², down to 75 cm.
       Lies from east 48 to 52, and north 58 to 62.
       Finish on 2026-09-14 (day 0).
       Big: 9,000 L in 38 min, through 4 x 20 m of hose
         from Canal at east -10, north 60.
    Run one pump at a time, unless an order says otherwise.

    FIRES, if those orders are carried out
    Galam  out in every run by 2026-09-14 (day 0)
    Pakis  out in every run by 2026-09-14 (day 0)

    MAP TO DAY 7, in meters east and north
     72  |                                 |
     68  |                                 |
     64  |                                 |
     60  |                         www     |
     56  |                          w      |
     52  |                                 |
     48  |                                 |
     44  |                                 |
     40  |                                 |
     36  |                                 |
     32  |                                 |
     28  |                                 |
     24  |                                 |
     20  |                                 |
     16  |                                 |
     12  |                                 |
      8  |                                 |
      4  |                                 |
      0  |     www                         |
     -4  |      w                          |
     -8  |                                 |
    -12  |                                 |
          ^-2       ^18       ^38       ^58
    ~ canal              . buried fire possible  : buried fire likely
    @ hot spot           w soaked                # trench
    x breakout possible  X breakout likely

    SPOTS TO CHECK AGAIN
    No.  Date        Near   East  North    Runs  What to do
      1  2026-09-17  Galam    10      0  0 of 4  probe to 75 cm to be sure it's cold
      2  2026-09-17  Pakis    50     60  0 of 4  probe to 75 cm to be sure it's cold
      3  2026-09-21  Galam    10      0  0 of 4  probe to 75 cm to be sure it's cold
      4  2026-09-21  Pakis    50     60  0 of 4  probe to 75 cm to be sure it's cold
    This is a forecast. Only probing on the ground can show that a fire is out.

    """
}

test "nothing is paired if that would take the far fire's fuel" {
  var survey = galam_and_pakis("Fuel for the far fire", two_at_once(0, 300))
  survey.pumps[0].fuel_minutes = 25
  survey.pumps[1].fuel_minutes = 60

  expect report_on(survey, days: 7) == """
    Fuel for the far fire, surveyed on 2026-09-14
    7-day forecast with no rain, from 4 runs with seed 1

    PLANS COMPARED
    Plan                Water  Digging  Peat burned  Worst run  Breakouts  Fires out   Done
    Watch only            0 L   0.0 m³       47.5 t     54.3 t     594 m²     0 of 2      -
    Soak (best)      11,250 L   0.0 m³        7.2 t      9.2 t      56 m²     1 of 2  day 0
    Trench                0 L   0.0 m³       47.5 t     54.3 t     594 m²     0 of 2      -
    Soak and trench  11,250 L   0.0 m³        7.2 t      9.2 t      56 m²     1 of 2  day 0

    WHERE WATER DOES THE MOST GOOD, from trials of each site alone
    Site   At stake   Saves    Water  Per 1,000 L  Best soaking
    Galam    14.3 t  14.3 t  6,750 L        2.1 t  the fire at Galam
    Pakis    15.5 t   8.9 t  4,500 L        2.0 t  the fire at Pakis

    ORDERS FOR 2026-09-14: Soak
    1. Soak the fire at Galam: 6,750 L over 20 m², down to 75 cm.
       Lies from east 8 to 12, and north -2 to 2.
       Finish on 2026-09-14 (day 0).
       Small: 6,000 L in 60 min, through 2 x 20 m of hose
         from Canal at east -10, north 0.
       Big: 750 L in 3 min, through 2 x 20 m of hose
         from Canal at east -10, north 0.
    2. Soak the fire at Pakis: 4,500 L over 20 m², down to 75 cm.
       Lies from east 48 to 52, and north 58 to 62.
       Finish on 2026-09-14 (day 0).
       Big: 4,500 L in 19 min, through 4 x 20 m of hose
         from Canal at east -10, north 60.
    Run one pump at a time, since the lines share hoses.

    FIRES, if those orders are carried out
    Galam  out in every run by 2026-09-14 (day 0)
    Pakis  NOT OUT: still smolders on day 7 in 4 of 4 runs

    MAP TO DAY 7, in meters east and north
     76  |                                     |
     72  |                                     |
     68  |                        ::x::.       |
     64  |                      .xXXXXXx.      |
     60  |                      :xXXwXXxx.     |
     56  |                      :xxXXXXx..     |
     52  |                       ::xxx::       |
     48  |                                     |
     44  |                                     |
     40  |                                     |
     36  |                                     |
     32  |                                     |
     28  |                                     |
     24  |                                     |
     20  |                                     |
     16  |                                     |
     12  |                                     |
      8  |                                     |
      4  |                                     |
      0  |     www                             |
     -4  |      w                              |
     -8  |                                     |
    -12  |                                     |
          ^-2       ^18       ^38       ^58
    ~ canal              . buried fire possible  : buried fire likely
    @ hot spot           w soaked                # trench
    x breakout possible  X breakout likely

    SPOTS TO CHECK AGAIN
    No.  Date        Near   East  North    Runs  What to do
      1  2026-09-17  Galam    10      0  0 of 4  probe to 75 cm to be sure it's cold
      2  2026-09-17  Pakis    48     62  4 of 4  probe to 125 cm for embers
      3  2026-09-21  Galam    10      0  0 of 4  probe to 75 cm to be sure it's cold
      4  2026-09-21  Pakis    44     64  4 of 4  probe to 100 cm for embers
      5  2026-09-21  Pakis    46     66  2 of 4  look for a new breakout
    This is a forecast. Only probing on the ground can show that a fire is out.

    """
}

// Galam's line takes two of the three hoses.
test "with hose for only one line, the report is the one for one pump at once" {
  reports = [1, 2].map(pumps_at_once => {
    var survey = well_equipped("Short of hose", Crew { ..crew_of(1, 80, 0), pumps_at_once })
    survey.hoses[0].count = 3
    report_on(survey, days: 7)
  })

  expect reports[1] == reports[0] and reports[1].contains("Big: 28,350 L in 105 min")
}

// A pair at A would spend all the fuel for Long, which is the only fast pump that reaches B.
test "pumps run one at a time if that saves more" {
  var survey = long_block("Better apart", percent: 80, spots: [
    ("A", point(20, 0), 5),
    ("B", point(50, 100), 3),
  ])
  survey.crew = two_at_once(0, 100)
  survey.pumps = [
    pump("Big", 700, 600, reach_m: 40),
    pump("Long", 300, 45, reach_m: 200),
    pump("Slow", 40, 2_000, reach_m: 200),
  ]

  expect report_on(survey, days: 7) == """
    Better apart, surveyed on 2027-01-08
    7-day forecast with no rain, from 4 runs with seed 1

    PLANS COMPARED
    Plan                Water  Digging  Peat burned  Worst run  Breakouts  Fires out   Done
    Watch only            0 L   0.0 m³       56.8 t     66.1 t     633 m²     0 of 2      -
    Soak (best)      40,500 L   0.0 m³        0.6 t      0.6 t       0 m²     2 of 2  day 1
    Trench                0 L   0.0 m³       56.8 t     66.1 t     633 m²     0 of 2      -
    Soak and trench  40,500 L   0.0 m³        0.6 t      0.6 t       0 m²     2 of 2  day 1

    WHERE WATER DOES THE MOST GOOD, from trials of each site alone
    Site  At stake   Saves     Water  Per 1,000 L  Best soaking
    B       23.1 t  23.1 t  12,150 L        1.9 t  the fire at B
    A       24.4 t  24.4 t  28,350 L        0.9 t  the fire at A

    ORDERS FOR 2027-01-08: Soak
    1. Soak the fire at A: 28,350 L over 84 m², down to 75 cm.
       Lies from east 16 to 24, and north -4 to 4.
       Finish on 2027-01-08 (day 0).
       Big: 28,350 L in 81 min, through 2 x 20 m of hose
         from Canal at east 0, north 0.
    2. Soak the fire at B: 12,150 L over 36 m², down to 75 cm.
       Lies from east 48 to 52, and north 98 to 102.
       Finish on 2027-01-09 (day 1).
       Long: 11,475 L in 45 min, through 3 x 20 m of hose
         from Canal at east 0, north 100.
       Slow: 675 L in 20 min, through 3 x 20 m of hose
         from Canal at east 0, north 100.
    Run one pump at a time, since the lines share hoses.

    FIRES, if those orders are carried out
    A  out in every run by 2027-01-08 (day 0)
    B  out in every run by 2027-01-09 (day 1)

    MAP TO DAY 7, in meters east and north
    110  |                             |
    106  |                             |
    102  |                     www     |
     98  |                     www     |
     94  |                             |
     90  |                             |
     86  |                             |
     82  |                             |
     78  |                             |
     74  |                             |
     70  |                             |
     66  |                             |
     62  |                             |
     58  |                             |
     54  |                             |
     50  |                             |
     46  |                             |
     42  |                             |
     38  |                             |
     34  |                             |
     30  |                             |
     26  |                             |
     22  |                             |
     18  |                             |
     14  |                             |
     10  |                             |
      6  |                             |
      2  |     wwwww                   |
     -2  |     wwwww                   |
     -6  |      www                    |
    -10  |                             |
    -14  |                             |
          ^6        ^26       ^46
    ~ canal              . buried fire possible  : buried fire likely
    @ hot spot           w soaked                # trench
    x breakout possible  X breakout likely

    SPOTS TO CHECK AGAIN
    No.  Date        Near  East  North    Runs  What to do
      1  2027-01-11  A       20      0  0 of 4  probe to 75 cm to be sure it's cold
      2  2027-01-11  B       50    100  0 of 4  probe to 75 cm to be sure it's cold
      3  2027-01-15  A       20      0  0 of 4  probe to 75 cm to be sure it's cold
      4  2027-01-15  B       50    100  0 of 4  probe to 75 cm to be sure it's cold
    This is a forecast. Only probing on the ground can show that a fire is out.

    """
}

test "a pair's lines may be made of different pieces" {
  var survey = well_equipped("Unlike lines", two_at_once(1, 80))
  survey.date = august_first
  survey.hoses = [Hoses { length_m: 30, count: 1 }, Hoses { length_m: 15, count: 2 }]

  expect report_on(survey, days: 7) == """
    Unlike lines, surveyed on 2027-08-01
    7-day forecast with no rain, from 4 runs with seed 1

    PLANS COMPARED
    Plan                Water  Digging  Peat burned  Worst run  Breakouts  Fires out   Done
    Watch only            0 L   0.0 m³       21.2 t     30.3 t     153 m²     0 of 1      -
    Soak (best)      28,350 L   0.0 m³        0.4 t      0.4 t       0 m²     1 of 1  day 1
    Trench                0 L   0.0 m³       21.2 t     30.3 t     153 m²     0 of 1      -
    Soak and trench  28,350 L   0.0 m³        0.4 t      0.4 t       0 m²     1 of 1  day 1

    WHERE WATER DOES THE MOST GOOD, from trials of each site alone
    Site   At stake   Saves     Water  Per 1,000 L  Best soaking
    Galam    14.3 t  13.9 t  28,350 L        0.5 t  the fire at Galam with a 2 m margin

    ORDERS FOR 2027-08-02: Soak
    1. Soak the fire at Galam with a 2 m margin: 28,350 L over 84 m², down to 75 cm.
       Lies from east 6 to 14, and north -4 to 4.
       Finish on 2027-08-02 (day 1).
       Big: 19,425 L in 70 min, through 1 x 30 m of hose
         from Canal at east -10, north 0.
       Small: 8,925 L in 70 min, through 2 x 15 m of hose
         from Canal at east -10, north 0.
       Start both together, and allow 70 min.
    Run one pump at a time, unless an order says otherwise.

    FIRES, if those orders are carried out
    Galam  out in every run by 2027-08-02 (day 1)

    MAP TO DAY 7, in meters east and north
     14  |               |
     10  |               |
      6  |               |
      2  |     wwwww     |
     -2  |     wwwww     |
     -6  |      www      |
    -10  |               |
    -14  |               |
          ^-4       ^16
    ~ canal              . buried fire possible  : buried fire likely
    @ hot spot           w soaked                # trench
    x breakout possible  X breakout likely

    SPOTS TO CHECK AGAIN
    No.  Date        Near   East  North    Runs  What to do
      1  2027-08-04  Galam    10      0  0 of 4  probe to 75 cm to be sure it's cold
      2  2027-08-08  Galam    10      0  0 of 4  probe to 75 cm to be sure it's cold
    This is a forecast. Only probing on the ground can show that a fire is out.

    """
}

test "with hose for only one line, the faster pump works alone" {
  var survey = well_equipped("Hose for one line", two_at_once(1, 80))
  survey.date = august_first
  survey.hoses[0].count = 3

  expect report_on(survey, days: 7) == """
    Hose for one line, surveyed on 2027-08-01
    7-day forecast with no rain, from 4 runs with seed 1

    PLANS COMPARED
    Plan                Water  Digging  Peat burned  Worst run  Breakouts  Fires out   Done
    Watch only            0 L   0.0 m³       21.2 t     30.3 t     153 m²     0 of 1      -
    Soak (best)      28,350 L   0.0 m³        4.2 t     13.3 t      13 m²     0 of 1  day 2
    Trench                0 L   0.0 m³       21.2 t     30.3 t     153 m²     0 of 1      -
    Soak and trench  28,350 L   0.0 m³        4.2 t     13.3 t      13 m²     0 of 1  day 2

    WHERE WATER DOES THE MOST GOOD, from trials of each site alone
    Site   At stake   Saves     Water  Per 1,000 L  Best soaking
    Galam    14.3 t  12.7 t  28,350 L        0.4 t  the fire at Galam with a 2 m margin

    ORDERS FOR 2027-08-02: Soak
    1. Soak the fire at Galam with a 2 m margin: 28,350 L over 84 m², down to 75 cm.
       Lies from east 6 to 14, and north -4 to 4.
       Finish on 2027-08-03 (day 2).
       Big: 28,350 L in 105 min, through 2 x 20 m of hose
         from Canal at east -10, north 0.

    FIRES, if those orders are carried out
    Galam  NOT OUT: still smolders on day 7 in 1 of 4 runs

    MAP TO DAY 7, in meters east and north
     16  |                      |
     12  |                      |
      8  |          .....       |
      4  |       .www......     |
      0  |      .wwwww.....     |
     -4  |     .xxwwww.....     |
     -8  |     xxxxx......      |
    -12  |     ..xx.....        |
    -16  |        ...           |
    -20  |                      |
    -24  |                      |
          ^-8       ^12       ^32
    ~ canal              . buried fire possible  : buried fire likely
    @ hot spot           w soaked                # trench
    x breakout possible  X breakout likely

    SPOTS TO CHECK AGAIN
    No.  Date        Near   East  North    Runs  What to do
      1  2027-08-04  Galam    10     -8  1 of 4  probe to 100 cm for embers
      2  2027-08-08  Galam    24      4  1 of 4  probe to 50 cm for embers
      3  2027-08-08  Galam     6    -10  1 of 4  look for a new breakout
    This is a forecast. Only probing on the ground can show that a fire is out.

    """
}
