// Whole reports that the owner has asked for, from surveys that have a crew.
import ./fixtures { august_first, crew_of, galam, hot_spot, long_block, point, pump, report_on }
import ./survey { Canal, Hoses, MoistureSample, PeatDepth, Survey }

test "a soaking that comes a day late has a margin" {
  survey = galam("A day late", percent: 65, water_liters: 30_000, crew: crew_of(1, 300, 0))

  expect report_on(survey, days: 10) == """
    A day late, surveyed on 2026-09-14
    10-day forecast with no rain, from 4 runs with seed 1

    PLANS COMPARED
    Plan                Water  Digging  Peat burned  Worst run  Breakouts  Fires out   Done
    Watch only            0 L   0.0 m³       60.1 t     77.8 t     785 m²     0 of 1      -
    Soak (best)      28,350 L   0.0 m³        0.4 t      0.4 t       0 m²     1 of 1  day 1
    Trench                0 L   0.0 m³       60.1 t     77.8 t     785 m²     0 of 1      -
    Soak and trench  28,350 L   0.0 m³        0.4 t      0.4 t       0 m²     1 of 1  day 1

    WHERE WATER DOES THE MOST GOOD, from trials of each site alone
    Site   At stake   Saves     Water  Per 1,000 L  Best soaking
    Galam    37.8 t  37.4 t  28,350 L        1.3 t  the fire at Galam with a 2 m margin

    ORDERS FOR 2026-09-15: Soak
    1. Soak the fire at Galam with a 2 m margin: 28,350 L over 84 m², down to 75 cm.
       Lies from east 6 to 14, and north -4 to 4.
       Finish on 2026-09-15 (day 1).
       Pump: 28,350 L in 105 min, through 2 x 20 m of hose
         from Canal at east -10, north 0.

    FIRES, if those orders are carried out
    Galam  out in every run by 2026-09-15 (day 1)

    MAP TO DAY 10, in meters east and north
     14  |               |
     10  |               |
      6  |               |
      2  |     wwwww     |
     -2  |     wwwww     |
     -6  |      www      |
    -10  |               |
    -14  |               |
          ^-4       ^16
    ~ canal              . buried fire possible  : buried fire likely
    @ hot spot           w soaked                # trench
    x breakout possible  X breakout likely

    SPOTS TO CHECK AGAIN
    No.  Date        Near   East  North    Runs  What to do
      1  2026-09-17  Galam    10      0  0 of 4  probe to 75 cm to be sure it's cold
      2  2026-09-21  Galam    10      0  0 of 4  probe to 75 cm to be sure it's cold
      3  2026-09-24  Galam    10      0  0 of 4  probe to 75 cm to be sure it's cold
    This is a forecast. Only probing on the ground can show that a fire is out.

    """
}

test "a soaking that just fits in the survey's day takes effect at once" {
  survey = galam("Just in time", percent: 65, water_liters: 12_000, crew: crew_of(0, 25, 0))

  expect report_on(survey, days: 10) == """
    Just in time, surveyed on 2026-09-14
    10-day forecast with no rain, from 4 runs with seed 1

    PLANS COMPARED
    Plan               Water  Digging  Peat burned  Worst run  Breakouts  Fires out   Done
    Watch only           0 L   0.0 m³       60.1 t     77.8 t     785 m²     0 of 1      -
    Soak (best)      6,750 L   0.0 m³        0.0 t      0.0 t       0 m²     1 of 1  day 0
    Trench               0 L   0.0 m³       60.1 t     77.8 t     785 m²     0 of 1      -
    Soak and trench  6,750 L   0.0 m³        0.0 t      0.0 t       0 m²     1 of 1  day 0

    WHERE WATER DOES THE MOST GOOD, from trials of each site alone
    Site   At stake   Saves    Water  Per 1,000 L  Best soaking
    Galam    37.8 t  37.8 t  6,750 L        5.6 t  the fire at Galam

    ORDERS FOR 2026-09-14: Soak
    1. Soak the fire at Galam: 6,750 L over 20 m², down to 75 cm.
       Lies from east 8 to 12, and north -2 to 2.
       Finish on 2026-09-14 (day 0).
       Pump: 6,750 L in 25 min, through 2 x 20 m of hose
         from Canal at east -10, north 0.

    FIRES, if those orders are carried out
    Galam  out in every run by 2026-09-14 (day 0)

    MAP TO DAY 10, in meters east and north
     12  |             |
      8  |             |
      4  |             |
      0  |     www     |
     -4  |      w      |
     -8  |             |
    -12  |             |
          ^-2       ^18
    ~ canal              . buried fire possible  : buried fire likely
    @ hot spot           w soaked                # trench
    x breakout possible  X breakout likely

    SPOTS TO CHECK AGAIN
    No.  Date        Near   East  North    Runs  What to do
      1  2026-09-17  Galam    10      0  0 of 4  probe to 75 cm to be sure it's cold
      2  2026-09-21  Galam    10      0  0 of 4  probe to 75 cm to be sure it's cold
      3  2026-09-24  Galam    10      0  0 of 4  probe to 75 cm to be sure it's cold
    This is a forecast. Only probing on the ground can show that a fire is out.

    """
}

test "a trench that takes days is dug further out" {
  var survey = galam("Slow digging", percent: 55, water_liters: 0, crew: crew_of(1, 0, 5))
  survey = Survey { ..survey, canals: [], pumps: [], hoses: [], digging_m3: 32 }
  survey.hot_spots[0].name = "Tunggul"

  expect report_on(survey, days: 14) == """
    Slow digging, surveyed on 2026-09-14
    14-day forecast with no rain, from 4 runs with seed 1

    PLANS COMPARED
    Plan             Water  Digging  Peat burned  Worst run  Breakouts  Fires out   Done
    Watch only         0 L   0.0 m³      165.5 t    183.4 t    2014 m²     0 of 1      -
    Soak               0 L   0.0 m³      165.5 t    183.4 t    2014 m²     0 of 1      -
    Trench (best)      0 L  30.0 m³      126.8 t    167.6 t    1500 m²     0 of 1  day 6
    Soak and trench    0 L  30.0 m³      126.8 t    167.6 t    1500 m²     0 of 1  day 6

    WHERE WATER DOES THE MOST GOOD, from trials of each site alone
    Site     At stake  Saves  Water  Per 1,000 L  Best soaking
    Tunggul   144.0 t      -      -            -  no hose line covers it

    ORDERS FOR 2026-09-15: Trench
    1. Trench a ring around Tunggul with a 4 m margin: 80 m long, 50 cm wide and 75 cm deep.
       Lies from east 0 to 20, and north -10 to 10.
       Finish on 2026-09-20 (day 6).
       Fire reaches this line first in 4 of 4 runs. Probe before you dig.

    FIRES, if those orders are carried out
    Tunggul  NOT OUT: still smolders on day 14 in 4 of 4 runs

    MAP TO DAY 14, in meters east and north
     34  |                                      |
     30  |                                      |
     26  |                 :x: .                |
     22  |           .xXXXXXXXXXXXXXx.          |
     18  |        xxxXXXXXXXXXXXXXXXXXX.        |
     14  |       xXXXXXXXXXXXXXXXXXXXXXX.       |
     10  |      .XXXXXXXXXXXXXXXXXXXXXXXX.      |
      6  |      XXXXXXX#XXXXXXXXX#XXXXXXXx      |
      2  |      XXXXXXX#XXXXXXXXXxXXXXXXXx.     |
     -2  |     :XXXXXXXXXXXXXXXXXXXXXXXXXXx     |
     -6  |      XXXXXXX#XXXXXXXXXxXXXXXXXx      |
    -10  |      :XXXXXXX#XXXXXXX#XXXXXXXX.      |
    -14  |       XXXXXXXXXXXXXXXXXXXXXXXx       |
    -18  |        xXXXXXXXXXXXXXXXXXXxxx        |
    -22  |         xXXXXXXXXXXXXXXXXx           |
    -26  |            .xxXXXXXXxxx.             |
    -30  |                .xxx.                 |
    -34  |                                      |
    -38  |                                      |
          ^-26      ^-6       ^14       ^34
    ~ canal              . buried fire possible  : buried fire likely
    @ hot spot           w soaked                # trench
    x breakout possible  X breakout likely

    SPOTS TO CHECK AGAIN
    No.  Date        Near     East  North    Runs  What to do
      1  2026-09-17  Tunggul    16     -2  4 of 4  probe to 125 cm for embers
      2  2026-09-17  Tunggul    10     -4  4 of 4  look for a new breakout
      3  2026-09-21  Tunggul     4     -8  4 of 4  probe to 100 cm for embers
      4  2026-09-21  Tunggul     4     -8  4 of 4  look for a new breakout
      5  2026-09-28  Tunggul    -8    -16  4 of 4  probe to 75 cm for embers
      6  2026-09-28  Tunggul    -8    -16  4 of 4  look for a new breakout
    This is a forecast. Only probing on the ground can show that a fire is out.

    """
}

test "hot spots that are doused in turn are finished on different days" {
  survey = Survey {
    ..galam("In turn", percent: 55, water_liters: 35_000, crew: crew_of(1, 70, 0)),
    hot_spots: [
      hot_spot("Bara", point(10, 0), radius_m: 2, from_cm: 25, to_cm: 50),
      hot_spot("Api", point(10, 12), radius_m: 0, from_cm: 25, to_cm: 100),
    ],
  }

  expect report_on(survey, days: 10) == """
    In turn, surveyed on 2026-09-14
    10-day forecast with no rain, from 4 runs with seed 1

    PLANS COMPARED
    Plan                Water  Digging  Peat burned  Worst run  Breakouts  Fires out   Done
    Watch only            0 L   0.0 m³      102.7 t    117.0 t    1345 m²     0 of 2      -
    Soak (best)      34,200 L   0.0 m³        4.6 t     16.6 t      54 m²     0 of 2  day 2
    Trench                0 L   0.0 m³      102.7 t    117.0 t    1345 m²     0 of 2      -
    Soak and trench  34,200 L   0.0 m³        4.6 t     16.6 t      54 m²     0 of 2  day 2

    WHERE WATER DOES THE MOST GOOD, from trials of each site alone
    Site        At stake   Saves     Water  Per 1,000 L  Best soaking
    Bara + Api    90.8 t  90.2 t  34,200 L        2.6 t  each hot spot in turn with a 2 m margin

    ORDERS FOR 2026-09-15: Soak
    1. Soak the fire at Bara with a 2 m margin: 17,325 L over 84 m², down to 50 cm.
       Lies from east 6 to 14, and north -4 to 4.
       Finish on 2026-09-15 (day 1).
       Pump: 17,325 L in 65 min, through 2 x 20 m of hose
         from Canal at east -10, north 0.
    2. Soak the fire at Api with a 2 m margin: 16,875 L over 36 m², down to 100 cm.
       Lies from east 8 to 12, and north 10 to 14.
       Finish on 2026-09-16 (day 2).
       Pump: 16,875 L in 63 min, through 2 x 20 m of hose
         from Canal at east -10, north 12.
    Run one pump at a time, since the lines share hoses.

    FIRES, if those orders are carried out
    Bara  NOT OUT: still smolders on day 10 in 1 of 4 runs
    Api   NOT OUT: still smolders on day 10 in 1 of 4 runs

    MAP TO DAY 10, in meters east and north
     26  |~                    |
     22  |~                    |
     18  |~                    |
     14  |~     .xxwwwxxx      |
     10  |~     xxxxxxxxx.     |
      6  |~    .xxxxxxxxxx     |
      2  |~     xxxxxxxxx.     |
     -2  |~       wwwww        |
     -6  |~        www         |
    -10  |~                    |
    -14  |~                    |
          ^-10      ^10       ^30
    ~ canal              . buried fire possible  : buried fire likely
    @ hot spot           w soaked                # trench
    x breakout possible  X breakout likely

    SPOTS TO CHECK AGAIN
    No.  Date        Near  East  North    Runs  What to do
      1  2026-09-17  Bara    10      0  0 of 4  probe to 100 cm to be sure it's cold
      2  2026-09-17  Api     10      8  1 of 4  probe to 125 cm for embers
      3  2026-09-21  Bara    14      6  1 of 4  probe to 125 cm for embers
      4  2026-09-21  Bara    12      6  1 of 4  look for a new breakout
      5  2026-09-21  Api     16      8  1 of 4  probe to 125 cm for embers
      6  2026-09-21  Api     14      8  1 of 4  look for a new breakout
      7  2026-09-24  Bara    20      6  1 of 4  probe to 50 cm for embers
      8  2026-09-24  Bara    18      6  1 of 4  look for a new breakout
      9  2026-09-24  Api     20      8  1 of 4  probe to 75 cm for embers
     10  2026-09-24  Api     20      8  1 of 4  look for a new breakout
    This is a forecast. Only probing on the ground can show that a fire is out.

    """
}

test "nothing is ordered that would be finished after the last day" {
  survey = Survey {
    ..galam("No time", percent: 65, water_liters: 60_000, crew: crew_of(6, 1, 0)),
    digging_m3: 50,
  }

  expect report_on(survey, days: 7) == """
    No time, surveyed on 2026-09-14
    7-day forecast with no rain, from 4 runs with seed 1

    PLANS COMPARED
    Plan               Water  Digging  Peat burned  Worst run  Breakouts  Fires out  Done
    Watch only (best)    0 L   0.0 m³       21.2 t     30.3 t     153 m²     0 of 1     -
    Soak                 0 L   0.0 m³       21.2 t     30.3 t     153 m²     0 of 1     -
    Trench               0 L   0.0 m³       21.2 t     30.3 t     153 m²     0 of 1     -
    Soak and trench      0 L   0.0 m³       21.2 t     30.3 t     153 m²     0 of 1     -

    WHERE WATER DOES THE MOST GOOD, from trials of each site alone
    Site   At stake  Saves  Water  Per 1,000 L  Best soaking
    Galam    14.3 t      -      -            -  too little water, fuel, hose or time

    ORDERS FOR 2026-09-20: Watch only
    No soaking or digging.

    FIRES, if those orders are carried out
    Galam  NOT OUT: still smolders on day 7 in 4 of 4 runs

    MAP TO DAY 7, in meters east and north
     20  | ~                      |
     16  | ~                      |
     12  | ~       :::::          |
      8  | ~    .xxxxxxx:::.      |
      4  | ~   :xxxxxxxxxx::.     |
      0  | ~   xxxxxxxxxXXx:.     |
     -4  | ~   xxXxXXXXXXx::.     |
     -8  | ~    xxXXXXXXX::.      |
    -12  | ~    .xxXXXXX::.       |
    -16  | ~        .:.           |
    -20  | ~                      |
    -24  | ~                      |
          ^-12      ^8        ^28
    ~ canal              . buried fire possible  : buried fire likely
    @ hot spot           w soaked                # trench
    x breakout possible  X breakout likely

    SPOTS TO CHECK AGAIN
    No.  Date        Near   East  North    Runs  What to do
      1  2026-09-17  Galam     4      0  4 of 4  probe to 125 cm for embers
      2  2026-09-21  Galam     0     -8  4 of 4  probe to 75 cm for embers
      3  2026-09-21  Galam    10    -12  3 of 4  look for a new breakout
    This is a forecast. Only probing on the ground can show that a fire is out.

    """
}

test "the site that can't wait goes first" {
  survey = Survey {
    ..galam("Which first", percent: 55, water_liters: 22_000, crew: crew_of(0, 45, 0)),
    hot_spots: [
      hot_spot("Small", point(10, 40), radius_m: 0, from_cm: 0, to_cm: 50),
      hot_spot("Large", point(10, 0), radius_m: 3, from_cm: 25, to_cm: 75),
    ],
  }

  expect report_on(survey, days: 10) == """
    Which first, surveyed on 2026-09-14
    10-day forecast with no rain, from 4 runs with seed 1

    PLANS COMPARED
    Plan                Water  Digging  Peat burned  Worst run  Breakouts  Fires out   Done
    Watch only            0 L   0.0 m³      132.5 t    155.3 t    1884 m²     0 of 2      -
    Soak (best)      13,550 L   0.0 m³        0.1 t      0.1 t       0 m²     2 of 2  day 1
    Trench                0 L   0.0 m³      132.5 t    155.3 t    1884 m²     0 of 2      -
    Soak and trench  13,550 L   0.0 m³        0.1 t      0.1 t       0 m²     2 of 2  day 1

    WHERE WATER DOES THE MOST GOOD, from trials of each site alone
    Site   At stake   Saves     Water  Per 1,000 L  Best soaking
    Small    47.8 t  47.8 t     700 L       68.3 t  the fire at Small
    Large    69.9 t  69.9 t  12,150 L        5.8 t  the fire at Large

    ORDERS FOR 2026-09-14: Soak
    1. Soak the fire at Large: 12,150 L over 36 m², down to 75 cm.
       Lies from east 8 to 12, and north -2 to 2.
       Finish on 2026-09-14 (day 0).
       Pump: 12,150 L in 45 min, through 2 x 20 m of hose
         from Canal at east -10, north 0.
    2. Soak the fire at Small: 1,400 L over 4 m², down to 50 cm.
       Lies from east 10 to 10, and north 40 to 40.
       Finish on 2026-09-15 (day 1).
       Pump: 1,400 L in 5 min, through 1 x 20 m of hose
         from Canal at east -10, north 40.
    Run one pump at a time, since the lines share hoses.

    FIRES, if those orders are carried out
    Small  out in every run by 2026-09-15 (day 1)
    Large  out in every run by 2026-09-14 (day 0)

    MAP TO DAY 10, in meters east and north
     48  |             |
     44  |             |
     40  |      w      |
     36  |             |
     32  |             |
     28  |             |
     24  |             |
     20  |             |
     16  |             |
     12  |             |
      8  |             |
      4  |             |
      0  |     www     |
     -4  |     www     |
     -8  |             |
    -12  |             |
          ^-2       ^18
    ~ canal              . buried fire possible  : buried fire likely
    @ hot spot           w soaked                # trench
    x breakout possible  X breakout likely

    SPOTS TO CHECK AGAIN
    No.  Date        Near   East  North    Runs  What to do
      1  2026-09-17  Small    10     40  0 of 4  probe to 50 cm to be sure it's cold
      2  2026-09-17  Large    10      0  0 of 4  probe to 75 cm to be sure it's cold
      3  2026-09-21  Small    10     40  0 of 4  probe to 50 cm to be sure it's cold
      4  2026-09-21  Large    10      0  0 of 4  probe to 75 cm to be sure it's cold
      5  2026-09-24  Small    10     40  0 of 4  probe to 50 cm to be sure it's cold
      6  2026-09-24  Large    10      0  0 of 4  probe to 75 cm to be sure it's cold
    This is a forecast. Only probing on the ground can show that a fire is out.

    """
}

test "the fastest pump soaks one site while another is trenched" {
  survey = Survey {
    ..galam("Side by side", percent: 65, water_liters: 7_000, crew: crew_of(0, 40, 7)),
    hot_spots: [
      hot_spot("Near", point(10, 0), radius_m: 2, from_cm: 25, to_cm: 75),
      hot_spot("Far", point(90, 0), radius_m: 0, from_cm: 25, to_cm: 75),
    ],
    pumps: [pump("Small pump", 100, 300, reach_m: 60), pump("Big pump", 300, 300, reach_m: 200)],
    digging_m3: 16,
  }

  expect report_on(survey, days: 10) == """
    Side by side, surveyed on 2026-09-14
    10-day forecast with no rain, from 4 runs with seed 1

    PLANS COMPARED
    Plan                      Water  Digging  Peat burned  Worst run  Breakouts  Fires out   Done
    Watch only                  0 L   0.0 m³       91.5 t    102.0 t    1140 m²     0 of 2      -
    Soak                    6,750 L   0.0 m³       31.3 t     38.2 t     355 m²     1 of 2  day 0
    Trench                      0 L  16.0 m³       62.9 t     80.1 t     785 m²     0 of 2  day 2
    Soak and trench (best)  6,750 L  16.0 m³        2.7 t      2.9 t       0 m²     1 of 2  day 2

    WHERE WATER DOES THE MOST GOOD, from trials of each site alone
    Site  At stake   Saves    Water  Per 1,000 L  Best soaking
    Near    37.8 t  37.8 t  6,750 L        5.6 t  the fire at Near
    Far     36.3 t       -        -            -  no hose line covers it

    ORDERS FOR 2026-09-14: Soak and trench
    1. Soak the fire at Near: 6,750 L over 20 m², down to 75 cm.
       Lies from east 8 to 12, and north -2 to 2.
       Finish on 2026-09-14 (day 0).
       Big pump: 6,750 L in 25 min, through 2 x 20 m of hose
         from Canal at east -10, north 0.
    2. Trench a ring around Far: 32 m long, 50 cm wide and 100 cm deep.
       Lies from east 86 to 94, and north -4 to 4.
       Finish on 2026-09-16 (day 2).

    FIRES, if those orders are carried out
    Near  out in every run by 2026-09-14 (day 0)
    Far   NOT OUT: still smolders on day 10 in 3 of 4 runs

    MAP TO DAY 10, in meters east and north
     14  |                                                      |
     10  |                                                      |
      6  |                                                      |
      2  |      w                                     #####     |
     -2  |     www                                    #:@:#     |
     -6  |                                            #####     |
    -10  |                                                      |
    -14  |                                                      |
          ^-2       ^18       ^38       ^58       ^78       ^98
    ~ canal              . buried fire possible  : buried fire likely
    @ hot spot           w soaked                # trench
    x breakout possible  X breakout likely

    SPOTS TO CHECK AGAIN
    No.  Date        Near  East  North    Runs  What to do
      1  2026-09-17  Near    10      0  0 of 4  probe to 75 cm to be sure it's cold
      2  2026-09-17  Far     92      2  4 of 4  probe to 125 cm for embers
      3  2026-09-21  Near    10      0  0 of 4  probe to 75 cm to be sure it's cold
      4  2026-09-21  Far     88     -2  4 of 4  probe to 125 cm for embers
      5  2026-09-24  Near    10      0  0 of 4  probe to 75 cm to be sure it's cold
      6  2026-09-24  Far     92      2  3 of 4  probe to 125 cm for embers
    This is a forecast. Only probing on the ground can show that a fire is out.

    """
}

test "a trench that the fire has passed comes with a warning" {
  block = long_block("Late trench", percent: 70, spots: [("A", point(20, 0), 3)])
  survey = Survey { ..block, canals: [], digging_m3: 40, crew: crew_of(10, 0, 40) }

  expect report_on(survey, days: 14) == """
    Late trench, surveyed on 2027-01-08
    14-day forecast with no rain, from 4 runs with seed 1

    PLANS COMPARED
    Plan             Water  Digging  Peat burned  Worst run  Breakouts  Fires out    Done
    Watch only         0 L   0.0 m³      159.5 t    179.1 t    1806 m²     0 of 1       -
    Soak               0 L   0.0 m³      159.5 t    179.1 t    1806 m²     0 of 1       -
    Trench (best)      0 L  40.0 m³      157.6 t    177.9 t    1806 m²     0 of 1  day 10
    Soak and trench    0 L  40.0 m³      157.6 t    177.9 t    1806 m²     0 of 1  day 10

    WHERE WATER DOES THE MOST GOOD, from trials of each site alone
    Site  At stake  Saves  Water  Per 1,000 L  Best soaking
    A      137.3 t      -      -            -  no hose line covers it

    ORDERS FOR 2027-01-18: Trench
    1. Trench a ring around A with a 4 m margin: 80 m long, 50 cm wide and 100 cm deep.
       Lies from east 10 to 30, and north -10 to 10.
       Finish on 2027-01-18 (day 10).
       Fire reaches this line first in 4 of 4 runs. Probe before you dig.

    FIRES, if those orders are carried out
    A  NOT OUT: still smolders on day 14 in 4 of 4 runs

    MAP TO DAY 14, in meters east and north
     34  |                                    |
     30  |                                    |
     26  |                .xxx.               |
     22  |           xXXXXXXXXXXXXX:          |
     18  |       .xXXXXXXXXXXXXXXXXXXX.       |
     14  |      .xxXXXXXXXXXXXXXXXXXXXX       |
     10  |      xxXXXXXXXXXXXXXXXXXXXXX:      |
      6  |      xXXXXXXXXXXXXXXXXXXXXXXx      |
      2  |     xxXXXXXXXXXXXXXXXXXXXXXXXx     |
     -2  |     xxXXXXXXXXXXXXXXXXXXXXXXXx     |
     -6  |     xxXXXXXXXXXXXXXXXXXXXXXXX:     |
    -10  |     xxXXXXXXXXXXXXXXXXXXXXXXX      |
    -14  |     .xXXXXXXXXXXXXXXXXXXXXXX:      |
    -18  |      .xXXXXXXXXXXXXXXXXXXXXx       |
    -22  |         xXXXXXXXXXXXXXXXx.         |
    -26  |            ....                    |
    -30  |                                    |
    -34  |                                    |
          ^-16      ^4        ^24       ^44
    ~ canal              . buried fire possible  : buried fire likely
    @ hot spot           w soaked                # trench
    x breakout possible  X breakout likely

    SPOTS TO CHECK AGAIN
    No.  Date        Near  East  North    Runs  What to do
      1  2027-01-11  A       18     -6  4 of 4  probe to 150 cm for embers
      2  2027-01-11  A       24     -2  3 of 4  look for a new breakout
      3  2027-01-15  A       10     -8  4 of 4  probe to 150 cm for embers
      4  2027-01-15  A       14    -10  4 of 4  look for a new breakout
      5  2027-01-22  A       38    -18  4 of 4  probe to 50 cm for embers
      6  2027-01-22  A        0    -14  4 of 4  look for a new breakout
    This is a forecast. Only probing on the ground can show that a fire is out.

    """
}

test "fire that reaches a trench on its finishing day counts, though it's dug out" {
  block = long_block("On the day", percent: 80, spots: [("A", point(20, 0), 1)])
  survey = Survey { ..block, canals: [], digging_m3: 20, crew: crew_of(2, 0, 8) }

  expect report_on(survey, days: 10) == """
    On the day, surveyed on 2027-01-08
    10-day forecast with no rain, from 4 runs with seed 1

    PLANS COMPARED
    Plan             Water  Digging  Peat burned  Worst run  Breakouts  Fires out   Done
    Watch only         0 L   0.0 m³       34.8 t     49.6 t     330 m²     0 of 1      -
    Soak               0 L   0.0 m³       34.8 t     49.6 t     330 m²     0 of 1      -
    Trench (best)      0 L  16.0 m³        3.2 t      3.7 t       9 m²     0 of 1  day 3
    Soak and trench    0 L  16.0 m³        3.2 t      3.7 t       9 m²     0 of 1  day 3

    WHERE WATER DOES THE MOST GOOD, from trials of each site alone
    Site  At stake  Saves  Water  Per 1,000 L  Best soaking
    A       19.5 t      -      -            -  no hose line covers it

    ORDERS FOR 2027-01-10: Trench
    1. Trench a ring around A: 32 m long, 50 cm wide and 100 cm deep.
       Lies from east 16 to 24, and north -4 to 4.
       Finish on 2027-01-11 (day 3).
       Fire reaches this line first in 3 of 4 runs. Probe before you dig.

    FIRES, if those orders are carried out
    A  NOT OUT: still smolders on day 10 in 2 of 4 runs

    MAP TO DAY 10, in meters east and north
     14  |               |
     10  |               |
      6  |               |
      2  |     #xxx#     |
     -2  |     #xxx#     |
     -6  |     #####     |
    -10  |               |
    -14  |               |
          ^6        ^26
    ~ canal              . buried fire possible  : buried fire likely
    @ hot spot           w soaked                # trench
    x breakout possible  X breakout likely

    SPOTS TO CHECK AGAIN
    No.  Date        Near  East  North    Runs  What to do
      1  2027-01-11  A       22      2  4 of 4  probe to 125 cm for embers
      2  2027-01-11  A       22      2  1 of 4  look for a new breakout
      3  2027-01-15  A       22      2  3 of 4  probe to 125 cm for embers
      4  2027-01-15  A       18      2  1 of 4  look for a new breakout
      5  2027-01-18  A       18     -4  2 of 4  probe to 125 cm for embers
    This is a forecast. Only probing on the ground can show that a fire is out.

    """
}

// The crew can douse B and C on day 1, but only if it doesn't go to A first.
fn one_large_fire(name: Str) -> Survey {
  block = long_block(name, percent: 110, spots: [
    ("A", point(20, 0), 3),
    ("B", point(20, 100), 0),
    ("C", point(20, 200), 0),
  ])

  Survey { ..block, crew: crew_of(1, 20, 0) }
}

test "a fire that's too large to go first is fought last" {
  set_time_limit(120s)
  expect report_on(one_large_fire("Left till last"), days: 14, runs: 6) == """
    Left till last, surveyed on 2027-01-08
    14-day forecast with no rain, from 6 runs with seed 1

    PLANS COMPARED
    Plan                Water  Digging  Peat burned  Worst run  Breakouts  Fires out   Done
    Watch only            0 L   0.0 m³      102.6 t    122.9 t       0 m²     0 of 3      -
    Soak (best)      26,700 L   0.0 m³       14.5 t     23.9 t       0 m²     2 of 3  day 5
    Trench                0 L   0.0 m³      102.6 t    122.9 t       0 m²     0 of 3      -
    Soak and trench  26,700 L   0.0 m³       14.5 t     23.9 t       0 m²     2 of 3  day 5

    WHERE WATER DOES THE MOST GOOD, from trials of each site alone
    Site  At stake   Saves     Water  Per 1,000 L  Best soaking
    C       44.0 t  43.9 t   1,350 L       32.6 t  the fire at C
    B       28.7 t  28.7 t   1,350 L       21.2 t  the fire at B
    A       44.6 t  33.5 t  14,400 L        2.3 t  a ring around A

    ORDERS FOR 2027-01-09: Soak
    1. Soak the fire at C: 1,350 L over 4 m², down to 75 cm.
       Lies from east 20 to 20, and north 200 to 200.
       Finish on 2027-01-09 (day 1).
       Big: 1,350 L in 5 min, through 1 x 20 m of hose
         from Canal at east 0, north 200.
    2. Soak the fire at B: 1,350 L over 4 m², down to 75 cm.
       Lies from east 20 to 20, and north 100 to 100.
       Finish on 2027-01-09 (day 1).
       Big: 1,350 L in 5 min, through 1 x 20 m of hose
         from Canal at east 0, north 100.
    3. Soak a ring around A with a 2 m margin: 24,000 L over 128 m², down to 125 cm.
       Lies from east 12 to 28, and north -8 to 8.
       Finish on 2027-01-13 (day 5).
       Big: 24,000 L in 89 min, through 2 x 20 m of hose
         from Canal at east 0, north 0.
    Run one pump at a time, since the lines share hoses.

    FIRES, if those orders are carried out
    A  NOT OUT: still smolders on day 14 in 2 of 6 runs
    B  out in every run by 2027-01-09 (day 1)
    C  out in every run by 2027-01-09 (day 1)

    MAP TO DAY 14, in meters east and north
    204  | ~          |
    196  | ~    w     |
    188  | ~          |
    180  | ~          |
    172  | ~          |
    164  | ~          |
    156  | ~          |
    148  | ~          |
    140  | ~          |
    132  | ~          |
    124  | ~          |
    116  | ~          |
    108  | ~          |
    100  | ~    w     |
     92  | ~          |
     84  | ~          |
     76  | ~          |
     68  | ~          |
     60  | ~          |
     52  | ~          |
     44  | ~          |
     36  | ~          |
     28  | ~          |
     20  | ~          |
     12  | ~  .....   |
      4  | ~..wwwww.  |
     -4  | ~..w:@@w.  |
    -12  | ~..wwwww.  |
    -20  | ~          |
          ^-6       ^34
    ~ canal              . buried fire possible  : buried fire likely
    @ hot spot           w soaked                # trench
    x breakout possible  X breakout likely

    SPOTS TO CHECK AGAIN
    No.  Date        Near  East  North    Runs  What to do
      1  2027-01-11  A       18     -4  6 of 6  probe to 125 cm for embers
      2  2027-01-11  B       20    100  0 of 6  probe to 75 cm to be sure it's cold
      3  2027-01-11  C       20    200  0 of 6  probe to 75 cm to be sure it's cold
      4  2027-01-15  A       14     -6  6 of 6  probe to 125 cm for embers
      5  2027-01-15  B       20    100  0 of 6  probe to 75 cm to be sure it's cold
      6  2027-01-15  C       20    200  0 of 6  probe to 75 cm to be sure it's cold
      7  2027-01-22  A        8      2  2 of 6  probe to 125 cm for embers
      8  2027-01-22  B       20    100  0 of 6  probe to 75 cm to be sure it's cold
      9  2027-01-22  C       20    200  0 of 6  probe to 75 cm to be sure it's cold
    This is a forecast. Only probing on the ground can show that a fire is out.

    """
}

test "of two sites that were left, the one with more at stake is fought first" {
  set_time_limit(120s)
  var survey = one_large_fire("Two left")
  survey.hot_spots[0].radius_m = 4
  survey.hot_spots.push(hot_spot("D", point(20, 300), radius_m: 5, from_cm: 25, to_cm: 75))

  expect report_on(survey, days: 12) == """
    Two left, surveyed on 2027-01-08
    12-day forecast with no rain, from 4 runs with seed 1

    PLANS COMPARED
    Plan                Water  Digging  Peat burned  Worst run  Breakouts  Fires out   Done
    Watch only            0 L   0.0 m³      125.4 t    136.1 t     223 m²     0 of 4      -
    Soak (best)      42,750 L   0.0 m³       59.5 t     70.5 t       0 m²     2 of 4  day 8
    Trench                0 L   0.0 m³      125.4 t    136.1 t     223 m²     0 of 4      -
    Soak and trench  42,750 L   0.0 m³       59.5 t     70.5 t       0 m²     2 of 4  day 8

    WHERE WATER DOES THE MOST GOOD, from trials of each site alone
    Site  At stake   Saves     Water  Per 1,000 L  Best soaking
    C       32.4 t  32.4 t   1,350 L       24.0 t  the fire at C
    B       16.2 t  16.2 t   1,350 L       12.0 t  the fire at B
    D       49.1 t  29.3 t  14,400 L        2.0 t  a ring around D
    A       34.1 t  19.4 t  19,200 L        1.0 t  a ring around A

    ORDERS FOR 2027-01-09: Soak
    1. Soak the fire at C: 1,800 L over 4 m², down to 75 cm.
       Lies from east 20 to 20, and north 200 to 200.
       Finish on 2027-01-09 (day 1).
       Big: 1,800 L in 7 min, through 1 x 20 m of hose
         from Canal at east 0, north 200.
    2. Soak the fire at B: 1,350 L over 4 m², down to 75 cm.
       Lies from east 20 to 20, and north 100 to 100.
       Finish on 2027-01-09 (day 1).
       Big: 1,350 L in 5 min, through 1 x 20 m of hose
         from Canal at east 0, north 100.
    3. Soak a ring around D with a 2 m margin: 18,000 L over 160 m², down to 75 cm.
       Lies from east 10 to 30, and north 290 to 310.
       Finish on 2027-01-12 (day 4).
       Big: 18,000 L in 67 min, through 2 x 20 m of hose
         from Canal at east 0, north 300.
    4. Soak a ring around A with a 4 m margin: 21,600 L over 192 m², down to 75 cm.
       Lies from east 8 to 32, and north -12 to 12.
       Finish on 2027-01-16 (day 8).
       Big: 21,600 L in 80 min, through 2 x 20 m of hose
         from Canal at east 0, north 0.
    Run one pump at a time, since the lines share hoses.

    FIRES, if those orders are carried out
    A  NOT OUT: still smolders on day 12 in 4 of 4 runs
    B  out in every run by 2027-01-09 (day 1)
    C  out in every run by 2027-01-09 (day 1)
    D  NOT OUT: still smolders on day 12 in 4 of 4 runs

    MAP TO DAY 12, in meters east and north
    322  | ~       |
    310  | ~.www:  |
    298  | .ww@ww  |
    286  | .wwwww  |
    274  | ~       |
    262  | ~       |
    250  | ~       |
    238  | ~       |
    226  | ~       |
    214  | ~       |
    202  | ~       |
    190  | ~  w    |
    178  | ~       |
    166  | ~       |
    154  | ~       |
    142  | ~       |
    130  | ~       |
    118  | ~       |
    106  | ~       |
     94  | ~  w    |
     82  | ~       |
     70  | ~       |
     58  | ~       |
     46  | ~       |
     34  | ~       |
     22  | ~       |
     10  | .wwwww  |
     -2  | :w@@@w: |
    -14  | :wwwww  |
    -26  | ~  .    |
          ^-6
    ~ canal              . buried fire possible  : buried fire likely
    @ hot spot           w soaked                # trench
    x breakout possible  X breakout likely

    SPOTS TO CHECK AGAIN
    No.  Date        Near  East  North    Runs  What to do
      1  2027-01-11  A       22     -6  4 of 4  probe to 125 cm for embers
      2  2027-01-11  B       20    100  0 of 4  probe to 75 cm to be sure it's cold
      3  2027-01-11  C       20    200  0 of 4  probe to 75 cm to be sure it's cold
      4  2027-01-11  D       26    296  4 of 4  probe to 75 cm for embers
      5  2027-01-15  A       28     -8  4 of 4  probe to 100 cm for embers
      6  2027-01-15  B       20    100  0 of 4  probe to 75 cm to be sure it's cold
      7  2027-01-15  C       20    200  0 of 4  probe to 75 cm to be sure it's cold
      8  2027-01-15  D       12    292  4 of 4  probe to 100 cm for embers
      9  2027-01-20  A        8     -8  4 of 4  probe to 100 cm for embers
     10  2027-01-20  B       20    100  0 of 4  probe to 75 cm to be sure it's cold
     11  2027-01-20  C       20    200  0 of 4  probe to 75 cm to be sure it's cold
     12  2027-01-20  D       12    290  3 of 4  probe to 100 cm for embers
    This is a forecast. Only probing on the ground can show that a fire is out.

    """
}

test "a site that was left gets its water before any dose is made heavier" {
  set_time_limit(120s)
  var survey = one_large_fire("No water to spare")
  survey.canals[0].water_liters = 14_000

  expect report_on(survey, days: 10, runs: 6) == """
    No water to spare, surveyed on 2027-01-08
    10-day forecast with no rain, from 6 runs with seed 1

    PLANS COMPARED
    Plan                Water  Digging  Peat burned  Worst run  Breakouts  Fires out   Done
    Watch only            0 L   0.0 m³       46.8 t     54.8 t       0 m²     0 of 3      -
    Soak (best)      13,950 L   0.0 m³        9.7 t     14.3 t       0 m²     2 of 3  day 3
    Trench                0 L   0.0 m³       46.8 t     54.8 t       0 m²     0 of 3      -
    Soak and trench  13,950 L   0.0 m³        9.7 t     14.3 t       0 m²     2 of 3  day 3

    WHERE WATER DOES THE MOST GOOD, from trials of each site alone
    Site  At stake   Saves     Water  Per 1,000 L  Best soaking
    C       17.8 t  17.7 t   1,350 L       13.1 t  the fire at C
    B       12.5 t  12.4 t   1,350 L        9.2 t  the fire at B
    A       20.7 t  13.6 t  10,800 L        1.3 t  a ring around A

    ORDERS FOR 2027-01-09: Soak
    1. Soak the fire at C: 1,800 L over 4 m², down to 75 cm.
       Lies from east 20 to 20, and north 200 to 200.
       Finish on 2027-01-09 (day 1).
       Big: 1,800 L in 7 min, through 1 x 20 m of hose
         from Canal at east 0, north 200.
    2. Soak the fire at B: 1,350 L over 4 m², down to 75 cm.
       Lies from east 20 to 20, and north 100 to 100.
       Finish on 2027-01-09 (day 1).
       Big: 1,350 L in 5 min, through 1 x 20 m of hose
         from Canal at east 0, north 100.
    3. Soak a ring around A: 10,800 L over 96 m², down to 75 cm.
       Lies from east 14 to 26, and north -6 to 6.
       Finish on 2027-01-11 (day 3).
       Big: 10,800 L in 40 min, through 2 x 20 m of hose
         from Canal at east 0, north 0.
    Run one pump at a time, since the lines share hoses.

    FIRES, if those orders are carried out
    A  NOT OUT: still smolders on day 10 in 6 of 6 runs
    B  out in every run by 2027-01-09 (day 1)
    C  out in every run by 2027-01-09 (day 1)

    MAP TO DAY 10, in meters east and north
    206  | ~         |
    198  | ~    w    |
    190  | ~         |
    182  | ~         |
    174  | ~         |
    166  | ~         |
    158  | ~         |
    150  | ~         |
    142  | ~         |
    134  | ~         |
    126  | ~         |
    118  | ~         |
    110  | ~         |
    102  | ~         |
     94  | ~    w    |
     86  | ~         |
     78  | ~         |
     70  | ~         |
     62  | ~         |
     54  | ~         |
     46  | ~         |
     38  | ~         |
     30  | ~         |
     22  | ~         |
     14  | ~         |
      6  | ~ .wwww   |
     -2  | ~..w@@w:  |
    -10  | ~..wwww:  |
    -18  | ~         |
          ^-4       ^36
    ~ canal              . buried fire possible  : buried fire likely
    @ hot spot           w soaked                # trench
    x breakout possible  X breakout likely

    SPOTS TO CHECK AGAIN
    No.  Date        Near  East  North    Runs  What to do
      1  2027-01-11  A       18     -4  6 of 6  probe to 125 cm for embers
      2  2027-01-11  B       20    100  0 of 6  probe to 75 cm to be sure it's cold
      3  2027-01-11  C       20    200  0 of 6  probe to 75 cm to be sure it's cold
      4  2027-01-15  A       26      0  5 of 6  probe to 125 cm for embers
      5  2027-01-15  B       20    100  0 of 6  probe to 75 cm to be sure it's cold
      6  2027-01-15  C       20    200  0 of 6  probe to 75 cm to be sure it's cold
      7  2027-01-18  A       28      0  5 of 6  probe to 100 cm for embers
      8  2027-01-18  B       20    100  0 of 6  probe to 75 cm to be sure it's cold
      9  2027-01-18  C       20    200  0 of 6  probe to 75 cm to be sure it's cold
    This is a forecast. Only probing on the ground can show that a fire is out.

    """
}

// The heavier dose would save no less in the trials, but it wouldn't be finished until day 3.
test "spare water is left in the canal if a heavier dose would finish a day later" {
  path = [point(-50, 0), point(150, 0)].list()
  survey = Survey {
    name: "Water to spare",
    date: august_first,
    peat_depths: [PeatDepth { at: point(0, 0), depth_cm: 100 }],
    moisture_samples: [
      MoistureSample { at: point(0, 30), depth_cm: 10, percent: 75 },
      MoistureSample { at: point(50, 30), depth_cm: 10, percent: 116 },
    ],
    hot_spots: [hot_spot("Galam", point(0, 13), radius_m: 0, from_cm: 0, to_cm: 25)],
    canals: [Canal { name: "K", path, width_m: 4, depth_cm: 100, water_liters: 30_000 }],
    pumps: [pump("P0", 100, 60, reach_m: 60), pump("P1", 300, 300, reach_m: 60)],
    hoses: [Hoses { length_m: 20, count: 3 }],
    crew: crew_of(2, 60, 12),
  }

  expect report_on(survey, days: 7, runs: 2) == """
    Water to spare, surveyed on 2027-08-01
    7-day forecast with no rain, from 2 runs with seed 1

    PLANS COMPARED
    Plan               Water  Digging  Peat burned  Worst run  Breakouts  Fires out   Done
    Watch only           0 L   0.0 m³        8.0 t      8.3 t     186 m²     0 of 1      -
    Soak (best)      9,600 L   0.0 m³        2.4 t      2.5 t      32 m²     0 of 1  day 2
    Trench               0 L   0.0 m³        8.0 t      8.3 t     186 m²     0 of 1      -
    Soak and trench  9,600 L   0.0 m³        2.4 t      2.5 t      32 m²     0 of 1  day 2

    WHERE WATER DOES THE MOST GOOD, from trials of each site alone
    Site   At stake  Saves    Water  Per 1,000 L  Best soaking
    Galam     5.5 t  3.0 t  9,600 L        0.3 t  a ring around Galam

    ORDERS FOR 2027-08-03: Soak
    1. Soak a ring around Galam: 9,600 L over 64 m², down to 100 cm.
       Lies from east -4 to 4, and north 10 to 18.
       Finish on 2027-08-03 (day 2).
       P1: 9,600 L in 39 min, through 1 x 20 m of hose
         from K at east 0, north 0.

    FIRES, if those orders are carried out
    Galam  NOT OUT: still smolders on day 7 in 2 of 2 runs

    MAP TO DAY 7, in meters east and north
    28  |               |
    24  |               |
    20  |               |
    16  |     wXXXw     |
    12  |     wXXXw     |
     8  |     wwwww     |
     4  |               |
     0  |~~~~~~~~~~~~~~~|
         ^-14      ^6
    ~ canal              . buried fire possible  : buried fire likely
    @ hot spot           w soaked                # trench
    x breakout possible  X breakout likely

    SPOTS TO CHECK AGAIN
    No.  Date        Near   East  North    Runs  What to do
      1  2027-08-04  Galam     2     16  2 of 2  probe to 75 cm for embers
      2  2027-08-04  Galam     2     16  2 of 2  look for a new breakout
      3  2027-08-08  Galam     2     16  2 of 2  probe to 75 cm for embers
    This is a forecast. Only probing on the ground can show that a fire is out.

    """
}
