import ./fixtures { buried_spot, crew_of, peatland, point }

type Near = Int where -20 <= it <= 20
type Radius = Int where 0 <= it <= 4

test "hot spots are one site if a chain of close ones joins them" {
  spots = [buried_spot("A", 0), buried_spot("B", 28), buried_spot("C", 43), buried_spot("D", 14)]
  expect group(spots).map(site => site.name()) == ["A + B + D", "C"]
}

test "one smoldering cell can be doused or ringed" {
  site = Site { hot_spots: [HotSpot { ..buried_spot("A", 0), radius_m: 0 }] }
  jobs = site.jobs_at_margin(0, burned_layers: 4, digging_m3: 0)
  expect jobs.filter(job => job.zone.contains("the fire")).map(job => job.water_liters())
    == [550, 825, 1100]
  rings = jobs.filter(job => job.zone == "a ring around A" and job.method is :trench)
  expect rings.map(job => (job.length_m(), job.depth_cm())) == [(32, 50), (32, 75), (32, 100)]
}

test "nobody is sent to dig through a hot spot" (east: Near, north: Near, radii: [Radius; 2]) {
  spots = [
    HotSpot { ..buried_spot("A", 0), at: point(1, 1), radius_m: radii[0] },
    HotSpot { ..buried_spot("B", 0), at: point(east, north), radius_m: radii[1] },
  ]
  survey = Survey { ..peatland(80), hot_spots: copy spots, crew: crew_of(1, 1, 1) }
  burning = Set.of(spots.flat_map(spot => spot.columns()))
  jobs = group(spots).flat_map(site => site.jobs_at_margin(0, burned_layers: 2, digging_m3: 0))
    + group(spots).flat_map(site => site.safe_jobs_at_all_margins(survey, 2))
  for job in jobs {
    expect job.columns.size > 0
    if job.method is :trench { expect not job.columns.any(column => burning.has(column)) }
  }
}

test "the deepest ring that the patrol can dig is tried" {
  site = Site { hot_spots: [buried_spot("A", 0)] }
  jobs = site.jobs_at_margin(0, burned_layers: 12, digging_m3: 35)
  rings = jobs.filter(job => job.zone == "a ring around A" and job.method is :trench)
  expect rings.map(job => job.spoil_liters()) == [12_000, 30_000, 42_000, 72_000]
}

test "a margin widens the fire, corners included, and its ring and halves follow" {
  spot = HotSpot { ..buried_spot("A", 0), radius_m: 0 }
  survey = Survey { ..peatland(80), hot_spots: [spot], crew: crew_of(1, 1, 1) }
  jobs = Site { hot_spots: [spot] }.safe_jobs_at_all_margins(survey, 2)
  (zone, columns, liters) = each(
    ("the fire at A", 1, 550),
    ("the fire at A with a 2 m margin", 9, 550),
    ("the fire at A with a 4 m margin", 25, 550),
    ("the east half of the fire at A with a 4 m margin", 15, 550),
    ("a ring around A with a 2 m margin", 24, 0),
    ("a ring around A with a 4 m margin", 32, 0),
    ("the north half of a ring around A with a 2 m margin", 13, 0),
  )
  job = try jobs.first_where(job => job.zone == zone)
  expect job.columns.size == columns and job.layers == 2 and job.water_liters() == columns * liters
}

test "without a crew, nothing has a margin" {
  survey = peatland(80)
  site = Site { hot_spots: survey.hot_spots }
  expect site.safe_jobs_at_all_margins(survey, 4)
    == site.jobs_at_margin(0, burned_layers: 4, digging_m3: 0)
}

// The widest ring around A runs through the middle of B, which is another site.
test "a ring that would cross another site is soaked, and only dug on its far side" {
  b = HotSpot { ..buried_spot("B", 0), at: point(10, 8), radius_m: 0 }
  survey = Survey { ..peatland(80), hot_spots: [buried_spot("A", 0), b], crew: crew_of(1, 1, 1) }
  widest = group(survey.hot_spots)[0]
    .safe_jobs_at_all_margins(survey, 2)
    .filter(job => job.zone.ends_with("a ring around A with a 4 m margin"))
  expect widest.any(job => job.columns.has(b.at.column()))
  expect widest.filter(job => job.method is :trench).map(job => job.zone) == [
    "the south half of a ring around A with a 4 m margin",
    "the west half of a ring around A with a 4 m margin",
  ]
}
