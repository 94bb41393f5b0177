// Small surveys that the tests share.
import time { Date }
import ./briefing { Briefing, Request }
import ./forecast { Days, Ensemble, Runs }
import ./grid { Column, Place, Point }
import ./ground { Ground }
import ./noise { Noise }
import ./report
import ./survey { Canal, Crew, Hoses, HotSpot, MoistureSample, PeatDepth, Pump, Survey }

pub const sample_json: Str = embed "../surveys/block-c.json"

pub const august_first = Date { year: 2027, month: 8, day: 1 }

pub fn point(east: Int, north: Int) -> Point { Point { east, north } }
pub fn place(x: Int, y: Int, layer: Int) -> Place { Place { column: Column { x, y }, layer } }

pub fn ground_of(survey: Survey, seed: u64 = 1) -> Ground { Ground.new(survey, Noise { seed }, 0) }

pub fn ensemble_of(survey: Survey, days: Days) -> Ensemble {
  Ensemble { survey, noise: Noise { seed: 1 }, runs: 4, days }
}

pub fn report_on(survey: Survey, days: Days, runs: Runs = 4) -> Text {
  report.write(Briefing.new(survey, Request { days, runs, seed: 1 }))
}

// Five columns that smolder in their second layer.
pub fn buried_spot(name: Str, east: Int) -> HotSpot {
  HotSpot { name: "{name}", at: point(east, 0), radius_m: 2, from_cm: 25, to_cm: 50 }
}

// A canal that runs north and south.
pub fn canal_at(east: Int, depth_cm: Int = 200, water_liters: Int = 100_000) -> Canal {
  path: List<Point> = [point(east, -500), point(east, 500)]
  Canal { name: "Canal {east}", path, width_m: 1, depth_cm, water_liters }
}

// Peat that's 75 cm deep, with a hot spot at the origin and a patrol that has nothing.
pub fn peatland(percent: Int) -> Survey {
  Survey {
    name: "Test",
    date: Date { year: 2026, month: 9, day: 28 },
    peat_depths: [PeatDepth { at: point(0, 0), depth_cm: 75 }],
    moisture_samples: [MoistureSample { at: point(0, 0), depth_cm: 30, percent }],
    hot_spots: [buried_spot("A", 0)],
  }
}

// Dry peat, with a canal 20 m west of the origin, a pump and 100 m of hose.
pub fn equipped_patrol(water_liters: Int, digging_m3: Int) -> Survey {
  Survey {
    ..peatland(70),
    canals: [canal_at(-20, water_liters: water_liters)],
    pumps: [pump("Pump", 200, 600, reach_m: 100)],
    hoses: [Hoses { length_m: 20, count: 5 }],
    digging_m3,
  }
}

pub fn crew_of(start_day: Int, pump_minutes_per_day: Int, digging_m3_per_day: Int) -> Crew {
  Crew { start_day, pump_minutes_per_day, digging_m3_per_day }
}

// A crew that can run two pumps at once, and doesn't dig.
pub fn two_at_once(start_day: Int, pump_minutes_per_day: Int) -> Crew {
  Crew { ..crew_of(start_day, pump_minutes_per_day, 0), pumps_at_once: 2 }
}

pub fn pump(name: Str, liters_per_minute: Int, fuel_minutes: Int, reach_m: Int = 20) -> Pump {
  Pump { name: "{name}", liters_per_minute, fuel_minutes, reach_m }
}

pub fn hot_spot(name: Str, at: Point, radius_m: Int, from_cm: Int, to_cm: Int) -> HotSpot {
  HotSpot { name: "{name}", at, radius_m, from_cm, to_cm }
}

// Deep, dry peat, with a canal 10 m west of the origin, a pump and 60 m of hose.
pub fn by_the_canal(name: Str, water_liters: Int, hot_spots: [HotSpot]) -> Survey {
  path: List<Point> = [point(-10, -50), point(-10, 50)]
  Survey {
    name: "{name}",
    date: Date { year: 2026, month: 9, day: 14 },
    peat_depths: [PeatDepth { at: point(10, 0), depth_cm: 250 }],
    moisture_samples: [MoistureSample { at: point(10, 0), depth_cm: 10, percent: 80 }],
    hot_spots: copy hot_spots,
    canals: [Canal { name: "Canal", path, width_m: 2, depth_cm: 150, water_liters }],
    pumps: [pump("Pump", 300, 300, reach_m: 200)],
    hoses: [Hoses { length_m: 20, count: 3 }],
  }
}

// A meter of peat, with a longer canal and more fuel.
pub fn shallow_block(name: Str, percent: Int, water_liters: Int, hot_spots: [HotSpot]) -> Survey {
  var survey = by_the_canal(name, water_liters, hot_spots)
  survey.peat_depths[0].depth_cm = 100
  survey.moisture_samples[0].percent = percent
  survey.canals[0].path = [point(-10, -100), point(-10, 100)]
  survey.pumps[0].fuel_minutes = 900
  survey
}

// One hot spot in that peat, 20 m from the canal.
pub fn galam(name: Str, percent: Int, water_liters: Int, crew: Crew? = none) -> Survey {
  spot = hot_spot("Galam", point(10, 0), radius_m: 2, from_cm: 25, to_cm: 75)
  Survey { ..shallow_block(name, percent, water_liters, [spot]), crew }
}

// The water may not be enough, and the fire may pass the trench, so luck decides which does better.
pub fn close_call(name: Str) -> Survey {
  spot = hot_spot("Galam", point(10, 0), radius_m: 2, from_cm: 25, to_cm: 50)
  Survey {
    ..by_the_canal(name, 3_000, [spot]),
    moisture_samples: [MoistureSample { at: point(30, 0), depth_cm: 10, percent: 73 }],
    digging_m3: 20,
  }
}

// Deep peat, with a long canal that runs north through the origin, a pump and 160 m of hose. Each
// hot spot is given by its name, place and radius, and smolders from 25 to 75 cm.
pub fn long_block(name: Str, percent: Int, spots: [(Str, Point, Int)]) -> Survey {
  path: List<Point> = [point(0, -50), point(0, 650)]
  Survey {
    name: "{name}",
    date: Date { year: 2027, month: 1, day: 8 },
    peat_depths: [PeatDepth { at: point(30, 0), depth_cm: 250 }],
    moisture_samples: [MoistureSample { at: point(30, 0), depth_cm: 30, percent }],
    hot_spots: spots.map(((spot, at, radius_m)) => hot_spot(spot, at, radius_m, 25, 75)),
    canals: [Canal { name: "Canal", path, width_m: 4, depth_cm: 150, water_liters: 1_000_000 }],
    pumps: [pump("Big", 300, 2_000, reach_m: 200)],
    hoses: [Hoses { length_m: 20, count: 8 }],
  }
}
