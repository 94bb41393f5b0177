import ./fixtures { buried_spot, point }

type Near = Int where -20 <= it <= 20
type Radius = Int where 0 <= it <= 4

test "hot spots are one site if a chain of close ones joins them" {
  spots = [buried_spot("A", 0), buried_spot("B", 28), buried_spot("C", 43), buried_spot("D", 14)]
  expect group(spots).map(site => site.name()) == ["A + B + D", "C"]
}

test "one smoldering cell can be doused or ringed" {
  jobs = Site { hot_spots: [HotSpot { ..buried_spot("A", 0), radius_m: 0 }] }.jobs(4, digging_m3: 0)
  expect jobs.filter(job => job.zone.contains("the fire")).map(job => job.water_liters())
    == [550, 825, 1100]
  rings = jobs.filter(job => job.zone == "a ring around A" and job.method is :trench)
  expect rings.map(job => (job.length_m(), job.depth_cm())) == [(32, 50), (32, 75), (32, 100)]
}

test "nobody is sent to dig through a hot spot" (east: Near, north: Near, radii: [Radius; 2]) {
  spots = [
    HotSpot { ..buried_spot("A", 0), at: point(1, 1), radius_m: radii[0] },
    HotSpot { ..buried_spot("B", 0), at: point(east, north), radius_m: radii[1] },
  ]
  burning = Set.of(spots.flat_map(spot => spot.columns()))
  for job in group(spots).flat_map(site => site.jobs(2, digging_m3: 0)) {
    expect job.columns.size > 0
    if job.method is :trench { expect not job.columns.any(column => burning.has(column)) }
  }
}

test "the deepest ring that the patrol can dig is tried" {
  jobs = Site { hot_spots: [buried_spot("A", 0)] }.jobs(12, digging_m3: 35)
  rings = jobs.filter(job => job.zone == "a ring around A" and job.method is :trench)
  expect rings.map(job => job.spoil_liters()) == [12_000, 30_000, 42_000, 72_000]
}
