// Whole reports that the owner has asked for.
import ./fixtures {
  august_first, by_the_canal, close_call, hot_spot, point, report_on, shallow_block,
}
import ./survey { Canal }

test "a wide hot spot is doused, though there's no water for the deep one beside it" {
  survey = by_the_canal("Pair", 6_000, [
    hot_spot("Wide", point(10, 0), radius_m: 4, from_cm: 0, to_cm: 25),
    hot_spot("Deep", point(24, 0), radius_m: 0, from_cm: 150, to_cm: 200),
  ])

  expect report_on(survey, days: 14, runs: 4) == """
    Pair, surveyed on 2026-09-14
    14-day forecast with no rain, from 4 runs with seed 1

    PLANS COMPARED
    Plan               Water  Digging  Peat burned  Worst run  Breakouts  Fires out
    Watch only           0 L   0.0 m³       99.0 t    123.0 t    1198 m²     0 of 2
    Soak (best)      4,550 L   0.0 m³        3.8 t      6.3 t       0 m²     1 of 2
    Trench               0 L   0.0 m³       99.0 t    123.0 t    1198 m²     0 of 2
    Soak and trench  4,550 L   0.0 m³        3.8 t      6.3 t       0 m²     1 of 2

    WHERE WATER DOES THE MOST GOOD, from trials of each site alone
    Site         At stake   Saves    Water  Per 1,000 L  Best soaking
    Wide + Deep    75.0 t  74.3 t  4,550 L       16.3 t  the fire at Wide

    ORDERS FOR 2026-09-14: Soak
    1. Soak the fire at Wide: 4,550 L over 52 m², down to 25 cm.
       Lies from east 6 to 14, and north -4 to 4.
       Pump: 4,550 L in 17 min, through 2 x 20 m of hose
         from Canal at east -10, north 0.

    FIRES, if those orders are carried out
    Wide  out in every run by 2026-09-14 (day 0)
    Deep  NOT OUT: still smolders on day 14 in 4 of 4 runs

    MAP TO DAY 14, in meters east and north
     14  |                       |
     10  |                       |
      6  |                       |
      2  |      www  ::::::      |
     -2  |     wwwww :::@::.     |
     -6  |       w    ::::.      |
    -10  |                       |
    -14  |                       |
          ^-4       ^16       ^36
    ~ canal              . buried fire possible  : buried fire likely
    @ hot spot           w soaked                # trench
    x breakout possible  X breakout likely

    SPOTS TO CHECK AGAIN
    No.  Date        Near  East  North    Runs  What to do
      1  2026-09-17  Wide    10      0  0 of 4  probe to 25 cm to be sure it's cold
      2  2026-09-17  Deep    24      0  4 of 4  probe to 200 cm for embers
      3  2026-09-21  Wide    10      0  0 of 4  probe to 25 cm to be sure it's cold
      4  2026-09-21  Deep    24      0  4 of 4  probe to 200 cm for embers
      5  2026-09-28  Wide    18     -2  2 of 4  probe to 175 cm for embers
      6  2026-09-28  Deep    22      0  4 of 4  probe to 200 cm for embers
    This is a forecast. Only probing on the ground can show that a fire is out.

    """
}

test "two hot spots of three are doused in turn" {
  survey = by_the_canal("Row of three", 7_000, [
    hot_spot("Bara", point(6, 0), radius_m: 2, from_cm: 0, to_cm: 25),
    hot_spot("Dalam", point(16, 0), radius_m: 2, from_cm: 150, to_cm: 225),
    hot_spot("Api", point(26, 0), radius_m: 2, from_cm: 25, to_cm: 50),
  ])

  expect report_on(survey, days: 7, runs: 2) == """
    Row of three, surveyed on 2026-09-14
    7-day forecast with no rain, from 2 runs with seed 1

    PLANS COMPARED
    Plan               Water  Digging  Peat burned  Worst run  Breakouts  Fires out
    Watch only           0 L   0.0 m³       26.0 t     29.9 t     352 m²     0 of 3
    Soak (best)      6,750 L   0.0 m³        2.7 t      2.7 t       0 m²     2 of 3
    Trench               0 L   0.0 m³       26.0 t     29.9 t     352 m²     0 of 3
    Soak and trench  6,750 L   0.0 m³        2.7 t      2.7 t       0 m²     2 of 3

    WHERE WATER DOES THE MOST GOOD, from trials of each site alone
    Site                At stake   Saves    Water  Per 1,000 L  Best soaking
    Bara + Dalam + Api    24.2 t  22.1 t  4,500 L        4.9 t  Bara + Api in turn

    ORDERS FOR 2026-09-14: Soak
    1. Soak the fire at Bara: 2,625 L over 20 m², down to 25 cm.
       Lies from east 4 to 8, and north -2 to 2.
       Pump: 2,625 L in 10 min, through 1 x 20 m of hose
         from Canal at east -10, north 0.
    2. Soak the fire at Api: 4,125 L over 20 m², down to 50 cm.
       Lies from east 24 to 28, and north -2 to 2.
       Pump: 4,125 L in 16 min, through 2 x 20 m of hose
         from Canal at east -10, north 0.
    Run one pump at a time, since the lines share hoses.

    FIRES, if those orders are carried out
    Bara   out in every run by 2026-09-14 (day 0)
    Dalam  NOT OUT: still smolders on day 7 in 2 of 2 runs
    Api    out in every run by 2026-09-14 (day 0)

    MAP TO DAY 7, in meters east and north
     10  |                       |
      6  |                       |
      2  |      w  ::@:   w      |
     -2  |     www :@@@  www     |
     -6  |          :::          |
    -10  |                       |
    -14  |                       |
          ^-6       ^14       ^34
    ~ canal              . buried fire possible  : buried fire likely
    @ hot spot           w soaked                # trench
    x breakout possible  X breakout likely

    SPOTS TO CHECK AGAIN
    No.  Date        Near   East  North    Runs  What to do
      1  2026-09-17  Bara      6      0  0 of 2  probe to 25 cm to be sure it's cold
      2  2026-09-17  Dalam    18     -2  2 of 2  probe to 225 cm for embers
      3  2026-09-17  Api      26      0  0 of 2  probe to 50 cm to be sure it's cold
      4  2026-09-21  Bara      6      0  0 of 2  probe to 25 cm to be sure it's cold
      5  2026-09-21  Dalam    18     -2  2 of 2  probe to 225 cm for embers
      6  2026-09-21  Api      26      0  0 of 2  probe to 50 cm to be sure it's cold
    This is a forecast. Only probing on the ground can show that a fire is out.

    """
}

test "a doused hot spot isn't called out while its scar joins one that's left" {
  survey = by_the_canal("Touching", 5_000, [
    hot_spot("Wide", point(10, 0), radius_m: 3, from_cm: 0, to_cm: 25),
    hot_spot("Deep", point(14, 0), radius_m: 2, from_cm: 25, to_cm: 150),
  ])

  expect report_on(survey, days: 7, runs: 2) == """
    Touching, surveyed on 2026-09-14
    7-day forecast with no rain, from 2 runs with seed 1

    PLANS COMPARED
    Plan               Water  Digging  Peat burned  Worst run  Breakouts  Fires out
    Watch only           0 L   0.0 m³       26.4 t     27.5 t     334 m²     0 of 2
    Soak (best)      4,725 L   0.0 m³       17.3 t     17.8 t       0 m²     0 of 2
    Trench               0 L   0.0 m³       26.4 t     27.5 t     334 m²     0 of 2
    Soak and trench  4,725 L   0.0 m³       17.3 t     17.8 t       0 m²     0 of 2

    WHERE WATER DOES THE MOST GOOD, from trials of each site alone
    Site         At stake  Saves    Water  Per 1,000 L  Best soaking
    Wide + Deep    21.2 t  7.9 t  3,150 L        2.5 t  the fire at Wide

    ORDERS FOR 2026-09-14: Soak
    1. Soak the fire at Wide: 4,725 L over 36 m², down to 25 cm.
       Lies from east 8 to 12, and north -2 to 2.
       Pump: 4,725 L in 18 min, through 2 x 20 m of hose
         from Canal at east -10, north 0.

    FIRES, if those orders are carried out
    Wide  NOT OUT: still smolders on day 7 in 2 of 2 runs
    Deep  NOT OUT: still smolders on day 7 in 2 of 2 runs

    MAP TO DAY 7, in meters east and north
     20  |                     |
     16  |                     |
     12  |                     |
      8  |       ::::::::      |
      4  |      ::::::::::     |
      0  |     ::www@@::::     |
     -4  |     ::www@:::::     |
     -8  |      :::::::::      |
    -12  |       ::::::        |
    -16  |                     |
    -20  |                     |
          ^-6       ^14       ^34
    ~ canal              . buried fire possible  : buried fire likely
    @ hot spot           w soaked                # trench
    x breakout possible  X breakout likely

    SPOTS TO CHECK AGAIN
    No.  Date        Near  East  North    Runs  What to do
      1  2026-09-17  Wide    12     -4  2 of 2  probe to 150 cm for embers
      2  2026-09-17  Deep    18     -2  2 of 2  probe to 150 cm for embers
      3  2026-09-21  Wide    14    -10  2 of 2  probe to 75 cm for embers
      4  2026-09-21  Deep    18    -10  2 of 2  probe to 50 cm for embers
    This is a forecast. Only probing on the ground can show that a fire is out.

    """
}

test "with water for both hot spots, each is doused in turn" {
  survey = by_the_canal("Pair", 7_500, [
    hot_spot("Wide", point(10, 0), radius_m: 4, from_cm: 0, to_cm: 25),
    hot_spot("Deep", point(24, 0), radius_m: 0, from_cm: 150, to_cm: 200),
  ])

  expect report_on(survey, days: 7, runs: 2) == """
    Pair, surveyed on 2026-09-14
    7-day forecast with no rain, from 2 runs with seed 1

    PLANS COMPARED
    Plan               Water  Digging  Peat burned  Worst run  Breakouts  Fires out
    Watch only           0 L   0.0 m³       17.1 t     17.2 t     276 m²     0 of 2
    Soak (best)      6,450 L   0.0 m³        0.0 t      0.0 t       0 m²     2 of 2
    Trench               0 L   0.0 m³       17.1 t     17.2 t     276 m²     0 of 2
    Soak and trench  6,450 L   0.0 m³        0.0 t      0.0 t       0 m²     2 of 2

    WHERE WATER DOES THE MOST GOOD, from trials of each site alone
    Site         At stake   Saves    Water  Per 1,000 L  Best soaking
    Wide + Deep    11.0 t  11.0 t  6,450 L        1.7 t  each hot spot in turn

    ORDERS FOR 2026-09-14: Soak
    1. Soak the fire at Wide: 4,550 L over 52 m², down to 25 cm.
       Lies from east 6 to 14, and north -4 to 4.
       Pump: 4,550 L in 17 min, through 2 x 20 m of hose
         from Canal at east -10, north 0.
    2. Soak the fire at Deep: 1,900 L over 4 m², down to 200 cm.
       Lies from east 24 to 24, and north 0 to 0.
       Pump: 1,900 L in 8 min, through 2 x 20 m of hose
         from Canal at east -10, north 0.
    Run one pump at a time, since the lines share hoses.

    FIRES, if those orders are carried out
    Wide  out in every run by 2026-09-14 (day 0)
    Deep  out in every run by 2026-09-14 (day 0)

    MAP TO DAY 7, in meters east and north
     14  |                    |
     10  |                    |
      6  |                    |
      2  |      www           |
     -2  |     wwwww    w     |
     -6  |       w            |
    -10  |                    |
    -14  |                    |
          ^-4       ^16
    ~ canal              . buried fire possible  : buried fire likely
    @ hot spot           w soaked                # trench
    x breakout possible  X breakout likely

    SPOTS TO CHECK AGAIN
    No.  Date        Near  East  North    Runs  What to do
      1  2026-09-17  Wide    10      0  0 of 2  probe to 25 cm to be sure it's cold
      2  2026-09-17  Deep    24      0  0 of 2  probe to 200 cm to be sure it's cold
      3  2026-09-21  Wide    10      0  0 of 2  probe to 25 cm to be sure it's cold
      4  2026-09-21  Deep    24      0  0 of 2  probe to 200 cm to be sure it's cold
    This is a forecast. Only probing on the ground can show that a fire is out.

    """
}

test "four sites are ranked by the peat that they save per liter" {
  survey = by_the_canal("Four apart", 30_000, [
    hot_spot("Small", point(10, -40), radius_m: 1, from_cm: 100, to_cm: 125),
    hot_spot("Far", point(90, 0), radius_m: 2, from_cm: 25, to_cm: 50),
    hot_spot("Large", point(10, 0), radius_m: 3, from_cm: 25, to_cm: 50),
    hot_spot("Middle", point(10, 40), radius_m: 2, from_cm: 50, to_cm: 100),
  ])

  expect report_on(survey, days: 7, runs: 2) == """
    Four apart, surveyed on 2026-09-14
    7-day forecast with no rain, from 2 runs with seed 1

    PLANS COMPARED
    Plan                Water  Digging  Peat burned  Worst run  Breakouts  Fires out
    Watch only            0 L   0.0 m³       30.8 t     31.6 t       0 m²     0 of 4
    Soak (best)      23,200 L   0.0 m³        9.6 t     10.0 t       0 m²     3 of 4
    Trench                0 L   0.0 m³       30.8 t     31.6 t       0 m²     0 of 4
    Soak and trench  23,200 L   0.0 m³        9.6 t     10.0 t       0 m²     3 of 4

    WHERE WATER DOES THE MOST GOOD, from trials of each site alone
    Site    At stake   Saves    Water  Per 1,000 L  Best soaking
    Middle    11.6 t  11.6 t  8,250 L        1.4 t  the fire at Middle
    Large      6.6 t   6.6 t  4,950 L        1.3 t  the fire at Large
    Small      0.5 t   0.5 t  1,150 L        0.4 t  the fire at Small
    Far       10.2 t       -        -            -  no hose line covers it

    ORDERS FOR 2026-09-14: Soak
    1. Soak the fire at Small: 2,300 L over 4 m², down to 125 cm.
       Lies from east 10 to 10, and north -40 to -40.
       Pump: 2,300 L in 9 min, through 1 x 20 m of hose
         from Canal at east -10, north -40.
    2. Soak the fire at Large: 9,900 L over 36 m², down to 50 cm.
       Lies from east 8 to 12, and north -2 to 2.
       Pump: 9,900 L in 37 min, through 2 x 20 m of hose
         from Canal at east -10, north 0.
    3. Soak the fire at Middle: 11,000 L over 20 m², down to 100 cm.
       Lies from east 8 to 12, and north 38 to 42.
       Pump: 11,000 L in 41 min, through 2 x 20 m of hose
         from Canal at east -10, north 40.
    Run one pump at a time, since the lines share hoses.

    FIRES, if those orders are carried out
    Small   out in every run by 2026-09-14 (day 0)
    Far     NOT OUT: still smolders on day 7 in 2 of 2 runs
    Large   out in every run by 2026-09-14 (day 0)
    Middle  out in every run by 2026-09-14 (day 0)

    MAP TO DAY 7, in meters east and north
     50  |                                                         |
     46  |                                                         |
     42  |      w                                                  |
     38  |     www                                                 |
     34  |                                                         |
     30  |                                                         |
     26  |                                                         |
     22  |                                                         |
     18  |                                                         |
     14  |                                                         |
     10  |                                             :::         |
      6  |                                          ::::::::::     |
      2  |     www                                 :::::@:::::     |
     -2  |     www                                 ::::@@@::::     |
     -6  |                                          ::::::::::     |
    -10  |                                           ::::::::      |
    -14  |                                                         |
    -18  |                                                         |
    -22  |                                                         |
    -26  |                                                         |
    -30  |                                                         |
    -34  |                                                         |
    -38  |                                                         |
    -42  |      w                                                  |
    -46  |                                                         |
    -50  |                                                         |
          ^-2       ^18       ^38       ^58       ^78       ^98
    ~ canal              . buried fire possible  : buried fire likely
    @ hot spot           w soaked                # trench
    x breakout possible  X breakout likely

    SPOTS TO CHECK AGAIN
    No.  Date        Near    East  North    Runs  What to do
      1  2026-09-17  Small     10    -40  0 of 2  probe to 125 cm to be sure it's cold
      2  2026-09-17  Far       94     -2  2 of 2  probe to 75 cm for embers
      3  2026-09-17  Large     10      0  0 of 2  probe to 50 cm to be sure it's cold
      4  2026-09-17  Middle    10     40  0 of 2  probe to 100 cm to be sure it's cold
      5  2026-09-21  Small     10    -40  0 of 2  probe to 125 cm to be sure it's cold
      6  2026-09-21  Far       80     -2  2 of 2  probe to 50 cm for embers
      7  2026-09-21  Large     10      0  0 of 2  probe to 50 cm to be sure it's cold
      8  2026-09-21  Middle    10     40  0 of 2  probe to 100 cm to be sure it's cold
    This is a forecast. Only probing on the ground can show that a fire is out.

    """
}

test "the best plan burns the least on average, though another has a better worst run" {
  expect report_on(close_call("Close call"), days: 7, runs: 4) == """
    Close call, surveyed on 2026-09-14
    7-day forecast with no rain, from 4 runs with seed 1

    PLANS COMPARED
    Plan               Water  Digging  Peat burned  Worst run  Breakouts  Fires out
    Watch only           0 L   0.0 m³       18.5 t     27.5 t     214 m²     0 of 1
    Soak (best)      2,750 L   0.0 m³        4.3 t     10.2 t      30 m²     0 of 1
    Trench               0 L  18.0 m³        6.1 t      8.1 t      42 m²     0 of 1
    Soak and trench  2,750 L   0.0 m³        4.3 t     10.2 t      30 m²     0 of 1

    WHERE WATER DOES THE MOST GOOD, from trials of each site alone
    Site   At stake  Saves    Water  Per 1,000 L  Best soaking
    Galam     9.9 t  9.9 t  2,750 L        3.6 t  the fire at Galam

    ORDERS FOR 2026-09-14: Soak
    1. Soak the fire at Galam: 2,750 L over 20 m², down to 50 cm.
       Lies from east 8 to 12, and north -2 to 2.
       Pump: 2,750 L in 11 min, through 2 x 20 m of hose
         from Canal at east -10, north 0.

    FIRES, if those orders are carried out
    Galam  NOT OUT: still smolders on day 7 in 2 of 4 runs

    MAP TO DAY 7, in meters east and north
     20  |~                    |
     16  |~                    |
     12  |~         .          |
      8  |~     ....:::...     |
      4  |~    ..xxx:::::.     |
      0  |~    .xxxxww::::     |
     -4  |~     .xXXxxxx:.     |
     -8  |~       .xxxx..      |
    -12  |~          .         |
    -16  |~                    |
    -20  |~                    |
          ^-10      ^10       ^30
    ~ canal              . buried fire possible  : buried fire likely
    @ hot spot           w soaked                # trench
    x breakout possible  X breakout likely

    SPOTS TO CHECK AGAIN
    No.  Date        Near   East  North    Runs  What to do
      1  2026-09-17  Galam    14      2  2 of 4  probe to 100 cm for embers
      2  2026-09-21  Galam    20      0  2 of 4  probe to 75 cm for embers
      3  2026-09-21  Galam     6     -2  2 of 4  look for a new breakout
    This is a forecast. Only probing on the ground can show that a fire is out.

    """
}

test "a soaking that saves everything in its trial may not on the ground where it's judged" {
  expect report_on(close_call("One run"), days: 7, runs: 1) == """
    One run, surveyed on 2026-09-14
    7-day forecast with no rain, from 1 run with seed 1

    PLANS COMPARED
    Plan               Water  Digging  Peat burned  Worst run  Breakouts  Fires out
    Watch only           0 L   0.0 m³       19.2 t     19.2 t     348 m²     0 of 1
    Soak             2,750 L   0.0 m³        6.9 t      6.9 t      64 m²     0 of 1
    Trench (best)        0 L  18.0 m³        6.3 t      6.3 t      84 m²     1 of 1
    Soak and trench  2,750 L   0.0 m³        6.9 t      6.9 t      64 m²     0 of 1

    WHERE WATER DOES THE MOST GOOD, from trials of each site alone
    Site   At stake  Saves    Water  Per 1,000 L  Best soaking
    Galam     8.0 t  8.0 t  2,750 L        2.9 t  the fire at Galam

    ORDERS FOR 2026-09-14: Trench
    1. Trench a ring around Galam: 48 m long, 50 cm wide and 75 cm deep.
       Lies from east 4 to 16, and north -6 to 6.

    FIRES, if those orders are carried out
    Galam  out in every run by 2026-09-21 (day 7)

    MAP TO DAY 7, in meters east and north
     16  |                 |
     12  |                 |
      8  |                 |
      4  |     ##XXX##     |
      0  |     #XXXXX#     |
     -4  |     #XXXXX#     |
     -8  |      #####      |
    -12  |                 |
    -16  |                 |
          ^-6       ^14
    ~ canal              . buried fire possible  : buried fire likely
    @ hot spot           w soaked                # trench
    x breakout possible  X breakout likely

    SPOTS TO CHECK AGAIN
    No.  Date        Near   East  North    Runs  What to do
      1  2026-09-17  Galam    14     -2  1 of 1  probe to 75 cm for embers
      2  2026-09-17  Galam    10     -4  1 of 1  look for a new breakout
      3  2026-09-21  Galam    10      0  0 of 1  probe to 75 cm to be sure it's cold
      4  2026-09-21  Galam    14     -2  1 of 1  look for a new breakout
    This is a forecast. Only probing on the ground can show that a fire is out.

    """
}

// Both canals reach Bara, so Api and Pakis get their water first.
test "another site's order may be listed between two hot spots that are doused in turn" {
  var survey = shallow_block("In between", percent: 70, water_liters: 50_000, hot_spots: [
    hot_spot("Bara", point(0, 0), radius_m: 2, from_cm: 0, to_cm: 25),
    hot_spot("Api", point(12, 0), radius_m: 2, from_cm: 50, to_cm: 75),
    hot_spot("Pakis", point(-22, 60), radius_m: 2, from_cm: 25, to_cm: 50),
  ])
  survey.date = august_first
  survey.hoses[0].count = 1
  survey.canals = [("West", -15), ("East", 18)].map(((name, east)) => Canal {
    ..survey.canals[0],
    name,
    path: [point(east, -100), point(east, 100)],
  })

  expect report_on(survey, days: 5, runs: 2) == """
    In between, surveyed on 2027-08-01
    5-day forecast with no rain, from 2 runs with seed 1

    PLANS COMPARED
    Plan                Water  Digging  Peat burned  Worst run  Breakouts  Fires out
    Watch only            0 L   0.0 m³       16.2 t     18.3 t     210 m²     0 of 3
    Soak (best)      16,500 L   0.0 m³        0.0 t      0.0 t       0 m²     3 of 3
    Trench                0 L   0.0 m³       16.2 t     18.3 t     210 m²     0 of 3
    Soak and trench  16,500 L   0.0 m³        0.0 t      0.0 t       0 m²     3 of 3

    WHERE WATER DOES THE MOST GOOD, from trials of each site alone
    Site        At stake  Saves    Water  Per 1,000 L  Best soaking
    Pakis          4.4 t  4.4 t  2,750 L        1.6 t  the fire at Pakis
    Bara + Api     8.0 t  8.0 t  5,500 L        1.5 t  each hot spot in turn

    ORDERS FOR 2027-08-01: Soak
    1. Soak the fire at Bara: 3,500 L over 20 m², down to 25 cm.
       Lies from east -2 to 2, and north -2 to 2.
       Pump: 3,500 L in 13 min, through 1 x 20 m of hose
         from West at east -15, north 0.
    2. Soak the fire at Pakis: 5,500 L over 20 m², down to 50 cm.
       Lies from east -24 to -20, and north 58 to 62.
       Pump: 5,500 L in 20 min, through 1 x 20 m of hose
         from West at east -15, north 60.
    3. Soak the fire at Api: 7,500 L over 20 m², down to 75 cm.
       Lies from east 10 to 14, and north -2 to 2.
       Pump: 7,500 L in 27 min, through 1 x 20 m of hose
         from East at east 18, north 0.
    Run one pump at a time, since the lines share hoses.

    FIRES, if those orders are carried out
    Bara   out in every run by 2027-08-01 (day 0)
    Api    out in every run by 2027-08-01 (day 0)
    Pakis  out in every run by 2027-08-01 (day 0)

    MAP TO DAY 5, in meters east and north
     72  |         ~~               ~   |
     68  |         ~~               ~   |
     64  |         ~~               ~   |
     60  |     www ~~               ~   |
     56  |      w  ~~               ~   |
     52  |         ~~               ~   |
     48  |         ~~               ~   |
     44  |         ~~               ~   |
     40  |         ~~               ~   |
     36  |         ~~               ~   |
     32  |         ~~               ~   |
     28  |         ~~               ~   |
     24  |         ~~               ~   |
     20  |         ~~               ~   |
     16  |         ~~               ~   |
     12  |         ~~               ~   |
      8  |         ~~               ~   |
      4  |         ~~               ~   |
      0  |         ~~     www   www ~   |
     -4  |         ~~      w     w  ~   |
     -8  |         ~~               ~   |
    -12  |         ~~               ~   |
          ^-34      ^-14      ^6
    ~ canal              . buried fire possible  : buried fire likely
    @ hot spot           w soaked                # trench
    x breakout possible  X breakout likely

    SPOTS TO CHECK AGAIN
    No.  Date        Near   East  North    Runs  What to do
      1  2027-08-04  Bara      0      0  0 of 2  probe to 25 cm to be sure it's cold
      2  2027-08-04  Api      12      0  0 of 2  probe to 75 cm to be sure it's cold
      3  2027-08-04  Pakis   -22     60  0 of 2  probe to 50 cm to be sure it's cold
      4  2027-08-06  Bara      0      0  0 of 2  probe to 25 cm to be sure it's cold
      5  2027-08-06  Api      12      0  0 of 2  probe to 75 cm to be sure it's cold
      6  2027-08-06  Pakis   -22     60  0 of 2  probe to 50 cm to be sure it's cold
    This is a forecast. Only probing on the ground can show that a fire is out.

    """
}

test "a deep fire that burns too little to be worth soaking is still not out" {
  var survey = shallow_block("Too little burns", percent: 70, water_liters: 30_000, hot_spots: [
    hot_spot("Dalam", point(10, 0), radius_m: 1, from_cm: 100, to_cm: 125),
  ])
  survey.date = august_first
  survey.peat_depths[0].depth_cm = 200

  expect report_on(survey, days: 2, runs: 2) == """
    Too little burns, surveyed on 2027-08-01
    2-day forecast with no rain, from 2 runs with seed 1

    PLANS COMPARED
    Plan               Water  Digging  Peat burned  Worst run  Breakouts  Fires out
    Watch only (best)    0 L   0.0 m³        0.0 t      0.0 t       0 m²     0 of 1
    Soak                 0 L   0.0 m³        0.0 t      0.0 t       0 m²     0 of 1
    Trench               0 L   0.0 m³        0.0 t      0.0 t       0 m²     0 of 1
    Soak and trench      0 L   0.0 m³        0.0 t      0.0 t       0 m²     0 of 1

    WHERE WATER DOES THE MOST GOOD, from trials of each site alone
    Site   At stake  Saves  Water  Per 1,000 L  Best soaking
    Dalam     0.0 t      -      -            -  too little burns in this forecast

    ORDERS FOR 2027-08-01: Watch only
    No soaking or digging.

    FIRES, if those orders are carried out
    Dalam  NOT OUT: still smolders on day 2 in 2 of 2 runs

    MAP TO DAY 2, in meters east and north
     10  |           |
      6  |           |
      2  |           |
     -2  |     @     |
     -6  |           |
    -10  |           |
          ^0        ^20
    ~ canal              . buried fire possible  : buried fire likely
    @ hot spot           w soaked                # trench
    x breakout possible  X breakout likely

    SPOTS TO CHECK AGAIN
    No.  Date        Near   East  North    Runs  What to do
      1  2027-08-03  Dalam    10      0  2 of 2  probe to 125 cm for embers
    This is a forecast. Only probing on the ground can show that a fire is out.

    """
}
