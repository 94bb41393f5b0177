{
  "name": "Block C (made-up sample)",
  "date": "2026-09-14",
  "peat_depths": [
    { "at": { "east": 10, "north": 20 }, "depth_cm": 180 },
    { "at": { "east": 50, "north": 50 }, "depth_cm": 260 },
    { "at": { "east": 70, "north": 10 }, "depth_cm": 220 },
    { "at": { "east": 105, "north": 45 }, "depth_cm": 100 }
  ],
  "moisture_samples": [
    { "at": { "east": 8, "north": 44 }, "depth_cm": 10, "percent": 60 },
    { "at": { "east": 8, "north": 44 }, "depth_cm": 60, "percent": 75 },
    { "at": { "east": 8, "north": 44 }, "depth_cm": 130, "percent": 260 },
    { "at": { "east": 42, "north": 24 }, "depth_cm": 10, "percent": 95 },
    { "at": { "east": 42, "north": 24 }, "depth_cm": 60, "percent": 90 },
    { "at": { "east": 42, "north": 24 }, "depth_cm": 110, "percent": 210 },
    { "at": { "east": 74, "north": 12 }, "depth_cm": 10, "percent": 190 },
    { "at": { "east": 74, "north": 12 }, "depth_cm": 40, "percent": 240 },
    { "at": { "east": 104, "north": 50 }, "depth_cm": 10, "percent": 70 },
    { "at": { "east": 104, "north": 50 }, "depth_cm": 60, "percent": 85 }
  ],
  "hot_spots": [
    { "name": "Galam", "at": { "east": 12, "north": 38 }, "radius_m": 4, "from_cm": 25, "to_cm": 75 },
    { "name": "Pakis", "at": { "east": 48, "north": 30 }, "radius_m": 5, "from_cm": 50, "to_cm": 100 },
    { "name": "Rawa", "at": { "east": 76, "north": 14 }, "radius_m": 2, "from_cm": 0, "to_cm": 50 },
    { "name": "Tunggul", "at": { "east": 98, "north": 44 }, "radius_m": 3, "from_cm": 25, "to_cm": 75 }
  ],
  "canals": [
    {
      "name": "Main canal",
      "path": [{ "east": -4, "north": -20 }, { "east": 2, "north": 90 }],
      "width_m": 5, "depth_cm": 150, "water_liters": 60000
    },
    {
      "name": "South ditch",
      "path": [{ "east": -2, "north": 4 }, { "east": 30, "north": 2 }, { "east": 36, "north": -20 }],
      "width_m": 2, "depth_cm": 75, "water_liters": 8000
    }
  ],
  "pumps": [
    { "name": "Big pump", "liters_per_minute": 300, "fuel_minutes": 150, "reach_m": 200 },
    { "name": "Small pump", "liters_per_minute": 120, "fuel_minutes": 180, "reach_m": 60 }
  ],
  "hoses": [
    { "length_m": 20, "count": 2 },
    { "length_m": 30, "count": 1 }
  ],
  "digging_m3": 35
}
