import ./fixtures { sample_json }

fn refusal(original: Str, replacement: Str) -> Text {
  _ = Survey.parse(sample_json.replace(original, replacement)) catch e { return "{e}" }
  "accepted"
}

test "the sample survey is read" {
  survey = Survey.parse(sample_json)
  expect survey.hot_spots.size == 4 and survey.hoses[0] == Hoses { length_m: 20, count: 2 }
}

test "a mistake is refused, and the message says where it is" {
  expect refusal(`"radius_m": 4`, `"radius_m": -4`) == `"hot_spots[0].radius_m": must be 0 to 500`
  expect refusal(`"from_cm": 25`, `"from_cm": 75`).contains("from_cm must be less than to_cm")
  expect refusal("digging_m3", "diging_m3").contains("diging_m3")
  expect refusal("2026-09-14", "2026-09-31").contains("date")
  expect refusal("Galam", `Ga\u001blam`).contains("must be one line of text")
}

fn crew_refusal(crew: Str) -> Text {
  refusal(`"digging_m3"`, `"crew": ` + crew + `, "digging_m3"`)
}

test "a crew has three whole numbers, each within its limits" {
  most = `{"start_day": 365, "pump_minutes_per_day": 1440, "digging_m3_per_day": 1000000000}`
  least = `{"start_day": 0, "pump_minutes_per_day": 0, "digging_m3_per_day": 0}`
  expect crew_refusal(most) == "accepted" and crew_refusal(least) == "accepted"

  (field, limit) =
    each(("start_day", 365), ("pump_minutes_per_day", 1_440), ("digging_m3_per_day", 1_000_000_000))
  wrong = each("{limit + 1}", "-1", "1.5", `"1"`, "null")
  expect crew_refusal(most.replace("{limit}", wrong)).contains("crew.{field}")
}

test "a crew runs one pump at once, unless it says two" {
  crew = `{"start_day": 1, "pump_minutes_per_day": 1, "digging_m3_per_day": 1}`
  (field, expected) = each(("", 1), (`, "pumps_at_once": 1`, 1), (`, "pumps_at_once": 2`, 2))
  with_field = `"crew": ` + crew.replace("}", field + "}") + `, "digging_m3"`
  expect Survey.parse(sample_json.replace(`"digging_m3"`, with_field)).crew?.pumps_at_once
    == expected
}

test "any other number of pumps at once is a mistake" {
  crew = `{"start_day": 1, "pump_minutes_per_day": 1, "digging_m3_per_day": 1, "pumps_at_once": N}`
  wrong = each("0", "3", "-1", "1.5", `"2"`, "true", "null")
  expect crew_refusal(crew.replace("N", wrong)).contains("crew.pumps_at_once")
}

test "anything else in a crew's place is a mistake" {
  crew = each(
    `{"pump_minutes_per_day": 1, "digging_m3_per_day": 1}`,
    `{"start_day": 1, "digging_m3_per_day": 1}`,
    `{"start_day": 1, "pump_minutes_per_day": 1}`,
    `{"start_day": 1, "pump_minutes_per_day": 1, "digging_m3_per_day": 1, "people": 4}`,
    "[1, 1, 1]",
    "null",
  )
  expect crew_refusal(crew).contains("crew")
}

test "a name or a hose length can't be listed twice" {
  expect refusal("Pakis", "Galam") == "hot_spots lists Galam twice"
  expect refusal(`"length_m": 30`, `"length_m": 20`) == `hoses lists "20 m" twice`
}

test "the smallest hot spot still fills a cell" (at: Point) {
  spot = HotSpot { name: "A", at, radius_m: 0, from_cm: 49, to_cm: 50 }
  expect spot.columns() == [at.column()]
  expect spot.top_layer() == 1 and spot.bottom_layer() == 1
}

test "a hot spot is a disc" {
  spot = HotSpot { name: "A", at: Point { east: 0, north: 0 }, radius_m: 4, from_cm: 0, to_cm: 51 }
  expect spot.columns().size == 13 and spot.bottom_layer() == 2
}
