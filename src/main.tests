// These tests run the real main on a simulated machine.
import server/scenarios { CommandResult, read_file, run_command, start_command, write_file }
import ./fixtures {
  august_first, buried_spot, by_the_canal, canal_at, crew_of, equipped_patrol, galam, hot_spot,
  peatland, point, sample_json,
}
import ./survey { Hoses, HotSpot }

fn with_tool(scene: fn()) {
  wet = json.encode(peatland(600))
  dry = json.encode(peatland(70))
  scenarios.run(main, autostart: false, files: [("wet.json", wet), ("dry.json", dry)], scene)
}

test "a fire is reported as out only if it dies in every run" with scenarios {
  with_tool(() => {
    expect run_command("wet.json").stdout.contains("A  out in every run by 2026-10-01 (day 3)\n")
    expect run_command("dry.json --days 4 --runs 3").stdout
      .contains("A  NOT OUT: still smolders on day 4 in 3 of 3 runs\n")
  })
}

test "the same seed gives the same report" with scenarios {
  with_tool(() => {
    first = run_command("dry.json --days 4 --runs 2 --seed 7")
    expect first.exit_code == 0
    expect run_command("- --days 4 --runs 2 --seed 7", input: json.encode(peatland(70))) == first
  })
}

test "each kind of mistake has its message and exit code" with scenarios {
  with_tool(() => {
    expect run_command("-", input: sample_json.replace(": 260 }", ": -260 }")) == CommandResult {
      exit_code: 1,
      stderr: "peat-patrol: survey, line 6: \"peat_depths[1].depth_cm\": must be 0 to 5000\n",
    }

    expect run_command("-", input: sample_json.replace("2026-09-14", "9999-12-31")).exit_code == 1
    expect run_command("-", input: "").exit_code == 1
    expect run_command("x")
      == CommandResult { exit_code: 2, stderr: "peat-patrol: \"x\": no such file or folder\n" }
    expect run_command("wet.json --days 0").exit_code == 2
    expect run_command("wet.json --runs 0").exit_code == 2
  })
}

test "a crew can't pump for more minutes than a day has" with scenarios {
  var survey = equipped_patrol(30_000, 0)
  survey.crew = crew_of(1, 1_440, 0)
  with_tool(() => {
    expect run_command("-", input: json.encode(survey).replace("1440", "1441")) == CommandResult {
      exit_code: 1,
      stderr: "peat-patrol: survey, line 1: \"crew.pump_minutes_per_day\": must be 0 to 1440\n",
    }
  })
}

test "a crew can't run three pumps at once" with scenarios {
  input = json.encode(Survey { ..equipped_patrol(30_000, 0), crew: crew_of(1, 80, 0) })
    .replace(`"pumps_at_once":1`, `"pumps_at_once":3`)
  with_tool(() => {
    expect run_command("-", input: input) == CommandResult {
      exit_code: 1,
      stderr: "peat-patrol: survey, line 1: \"crew.pumps_at_once\": must be 1 to 2\n",
    }
  })
}

test "a field in the wrong place is named, with its line and a suggestion" with scenarios {
  input = sample_json.cut_last('}').0.trim_end() + ",\n\"pumps_at_once\": 2\n}"
  line = input.lines().size - 1
  with_tool(() => {
    expect run_command("-", input: input) == CommandResult {
      exit_code: 1,
      stderr: "peat-patrol: survey, line {line}: \"pumps_at_once\" isn't allowed here. Did you mean pumps?\n",
    }
  })
}

// The value is on a later line than its name, and the name's line is the one to give.
test "an unknown field in any object is named, and its line is given once" with scenarios {
  text = json.pretty(json.encode(Survey { ..equipped_patrol(0, 0), crew: crew_of(1, 80, 0) }))
  paths = [
    "", "peat_depths[0].", "peat_depths[0].at.", "moisture_samples[0].", "moisture_samples[0].at.",
    "hot_spots[0].", "hot_spots[0].at.", "canals[0].", "canals[0].path[0].", "canals[0].path[1].",
    "pumps[0].", "hoses[0].", "crew.",
  ]
  object = each(0..13)
  name =
    each("q", "nam", "start_days", "jumlah regu é", `say \"hi\"\n`, "line 1: isn't allowed here")

  var lines = text.lines().map(line => "{line}")
  openings = List.filled_by(lines.size, i => i).filter(i => lines[i].ends_with("\{"))
  expect openings.size == paths.size
  lines.insert(openings[object] + 1, "\"{name}\":\n[1,\n2],")

  is_named = ["", "hot_spots[0].", "canals[0].", "pumps[0]."].has(paths[object])
  suggestion = if name == "nam" and is_named {
    ". Did you mean name?"
  } else if name == "start_days" and paths[object] == "crew." {
    ". Did you mean start_day?"
  } else {
    ""
  }

  with_tool(() => {
    expect run_command("-", input: lines.join("\n")) == CommandResult {
      exit_code: 1,
      stderr: "peat-patrol: survey, line {openings[object] + 2}: \"{paths[object]}{name}\" isn't allowed here{suggestion}\n",
    }
  })
}

test "the latest start of the latest survey has a date" with scenarios {
  var survey = equipped_patrol(30_000, 30)
  survey.crew = crew_of(365, 300, 8)
  input = json.encode(survey).replace("2026-09-28", "9998-12-31")
  with_tool(() => {
    expect run_command("- --days 3 --runs 1 --plan both", input: input).stdout
      .contains("ORDERS FOR 9999-12-31: Soak and trench\nNo soaking or digging.\n")
  })
}

test "a survey that's cut short is refused" (position: u16) with scenarios {
  input = sample_json.first_bytes(Int(position) % sample_json.trim().size)
  with_tool(() => { expect run_command("-", input: input).exit_code == 1 })
}

test "a reader that goes away ends the tool with 141" with scenarios {
  with_tool(() => {
    process = start_command("wet.json")
    process.close_output()
    expect process.wait_for_exit(1m) == 141
  })
}

test "the best plan's orders are given, unless another is asked for" with scenarios {
  input = json.encode(equipped_patrol(50_000, 30))
  with_tool(() => {
    best = run_command("- --days 5 --runs 2", input: input).stdout
    expect best.contains("Soak (best)")
      and best.contains("A  out in every run by 2026-09-28 (day 0)")
    expect best.contains("""
      ORDERS FOR 2026-09-28: Soak
      1. Soak the fire at A: 5,500 L over 20 m², down to 50 cm.
         Lies from east -2 to 2, and north -2 to 2.
         Pump: 5,500 L in 35 min, through 2 x 20 m of hose
           from Canal -20 at east -20, north 0.
      """)
    expect best.contains(
      "  2  2026-10-03  A        0      0  0 of 2  probe to 50 cm to be sure it's cold"
    )

    trenching = run_command("- --days 5 --runs 2 --plan trench", input: input).stdout
    expect trenching.contains("Soak (best)") and trenching.contains("A  NOT OUT")
    expect trenching.contains("1. Trench a ring around A: 48 m long, 50 cm wide")
  })
}

test "a patrol with no equipment is told to watch" with scenarios {
  with_tool(() => {
    report = run_command("dry.json --days 3 --runs 1").stdout
    expect report.contains("Watch only (best)") and report.contains("No soaking or digging.")
    expect report.contains("no hose line covers it")
  })
}

test "a map is saved, but never over the survey" with scenarios {
  with_tool(() => {
    expect run_command("wet.json --map map.svg") == run_command("wet.json")
    expect (read_file("map.svg") else "").starts_with("<svg")
    expect run_command("wet.json --map ./wet.json")
      == CommandResult { exit_code: 2, stderr: "peat-patrol: --map would overwrite the survey\n" }
    expect run_command("wet.json --map missing/map.svg").exit_code == 3
  })
}

test "another seed gives other ground" with scenarios {
  with_tool(() => {
    tables = [7, 8].map(
      seed => run_command("dry.json --days 6 --runs 2 --seed {seed}").stdout
        .replace("seed {seed}", "")
    )
    expect tables[0] != tables[1]
  })
}

test "a dry canal is given as the reason for not soaking" with scenarios {
  with_tool(() => {
    report = run_command("- --days 3 --runs 1", input: json.encode(equipped_patrol(0, 0))).stdout
    expect report.contains("too little water, fuel or hose")
      and report.contains("No soaking or digging.")
  })
}

test "a hot spot isn't called out while one that overlaps it smolders below" with scenarios {
  hot_spots: List<HotSpot> = [
    HotSpot { name: "A", at: point(0, 0), radius_m: 1, from_cm: 0, to_cm: 25 },
    HotSpot { name: "B", at: point(1, 1), radius_m: 1, from_cm: 0, to_cm: 75 },
  ]
  with_tool(() => {
    input = json.encode(Survey { ..peatland(600), hot_spots })
    report = run_command("- --days 3 --runs 2", input: input).stdout
    expect report.contains("B  NOT OUT") and report.contains("A  NOT OUT")
  })
}

test "a survey that's read from standard input isn't replaced by the map" with scenarios {
  with_tool(() => {
    survey = json.encode(peatland(600))
    expect run_command("- --map wet.json", input: survey)
      == CommandResult { exit_code: 2, stderr: "peat-patrol: --map would overwrite the survey\n" }
    expect read_file("wet.json") == survey
  })
}

test "the survey is kept, however it's read and however the map is named" with scenarios {
  source = each("wet.json", "./wet.json", "-")
  map = each("wet.json", "./wet.json", "old.svg", "new.svg")
  with_tool(() => {
    survey = json.encode(peatland(600))
    write_file("old.svg", "x".repeat(survey.size))
    result = run_command("{source} --days 1 --runs 1 --map {map}", input: survey)
    expect read_file("wet.json") == survey
    expect result.exit_code == if map.ends_with("wet.json") { 2 } else { 0 }
  })
}

test "a patrol with plenty of water isn't told that it has too little" with scenarios {
  var survey = equipped_patrol(50_000, 0)
  survey.hot_spots = [HotSpot { name: "A", at: point(0, 0), radius_m: 1, from_cm: 100, to_cm: 125 }]
  with_tool(() => {
    report = run_command("- --days 2 --runs 1", input: json.encode(survey)).stdout
    expect report.contains("No soaking or digging.") and not report.contains("too little water")
  })
}

test "a row of hot spots along a bank is doused, though no one line covers them all"
    with scenarios {
  survey = Survey {
    ..equipped_patrol(0, 0),
    hot_spots: List.filled_by(8, i => HotSpot { ..buried_spot("S{i}", 0), at: point(0, 12 * i) }),
    canals: [canal_at(-10)],
    hoses: [Hoses { length_m: 20, count: 1 }],
  }

  with_tool(() => {
    report = run_command("- --days 3 --runs 2", input: json.encode(survey)).stdout
    expect report.contains("Soak (best)") and report.contains("8 of 8")
    expect report.contains("each hot spot in turn") and report.contains("8. Soak the fire at S7")
  })
}

// Both canals reach the first hot spot, and only one reaches the second.
test "hot spots that are doused in turn are listed in the survey's order" with scenarios {
  survey = Survey {
    ..equipped_patrol(0, 0),
    hot_spots: [
      HotSpot { ..buried_spot("Shallow", 0), from_cm: 0, to_cm: 25 },
      HotSpot { ..buried_spot("Deep", 12), from_cm: 50, to_cm: 75 },
    ],
    canals: [canal_at(-15), canal_at(10)],
    hoses: [Hoses { length_m: 20, count: 1 }],
  }

  with_tool(() => {
    report = run_command("- --days 3 --runs 2", input: json.encode(survey)).stdout
    expect report.contains("1. Soak the fire at Shallow:")
      and report.contains("2. Soak the fire at Deep:")
  })
}

test "a map with no folder doesn't cost the report" with scenarios {
  survey = by_the_canal("No folder", 9_000, [
    hot_spot("Galam", point(10, 0), radius_m: 2, from_cm: 25, to_cm: 50),
  ])

  with_tool(() => {
    input = json.encode(survey)
    result = run_command("- --days 3 --runs 2 --map missing/map.svg", input: input)
    expect result == CommandResult {
      exit_code: 3,
      stdout: run_command("- --days 3 --runs 2", input: input).stdout,
      stderr: "peat-patrol: the map wasn't saved: \"missing/map.svg\": no such file or folder\n",
    }

    expect result.stdout.contains("1. Soak the fire at Galam: 5,500 L over 20 m², down to 50 cm.")
  })
}

test "whatever keeps the map from being saved, the whole report is printed" with scenarios {
  map = each("missing/a/b.svg", "wet.json/map.svg", ".", "m".repeat(300), "on-a-full-disk.svg")
  with_tool(() => {
    report = run_command("dry.json --days 2 --runs 1").stdout
    if map == "on-a-full-disk.svg" { scenarios.set_disk_fault(:full) }
    result = run_command("dry.json --days 2 --runs 1 --map {map}")
    expect result.stdout == report and result.exit_code == 3
    expect result.stderr.starts_with("peat-patrol: the map wasn't saved: ")
  })
}

test "a map that wasn't saved is reported even if the report's reader has gone" with scenarios {
  with_tool(() => {
    process = start_command("wet.json --map missing/map.svg")
    process.close_output()
    expect process.wait_for_exit(1m) == 3 and process.stderr().contains("the map wasn't saved")
  })
}

test "a patrol that asks to dig gets that plan's orders, map and rechecks" with scenarios {
  survey = galam("Asked to dig", percent: 70, water_liters: 30_000)
  input = json.encode(Survey { ..survey, date: august_first, digging_m3: 30 })
  with_tool(() => {
    result = run_command("- --days 7 --runs 3 --seed 7 --plan trench", input: input)
    expect result.exit_code == 0 and result.stdout == """
      Asked to dig, surveyed on 2027-08-01
      7-day forecast with no rain, from 3 runs with seed 7

      PLANS COMPARED
      Plan               Water  Digging  Peat burned  Worst run  Breakouts  Fires out
      Watch only           0 L   0.0 m³       18.7 t     21.7 t     106 m²     0 of 1
      Soak (best)      9,000 L   0.0 m³        0.0 t      0.0 t       0 m²     1 of 1
      Trench               0 L  24.0 m³        5.6 t      5.9 t       0 m²     0 of 1
      Soak and trench  9,000 L   0.0 m³        0.0 t      0.0 t       0 m²     1 of 1

      WHERE WATER DOES THE MOST GOOD, from trials of each site alone
      Site   At stake   Saves    Water  Per 1,000 L  Best soaking
      Galam    14.8 t  14.8 t  6,750 L        2.2 t  the fire at Galam

      ORDERS FOR 2027-08-01: Trench
      1. Trench a ring around Galam: 48 m long, 50 cm wide and 100 cm deep.
         Lies from east 4 to 16, and north -6 to 6.

      FIRES, if those orders are carried out
      Galam  NOT OUT: still smolders on day 7 in 3 of 3 runs

      MAP TO DAY 7, in meters east and north
       16  |                 |
       12  |                 |
        8  |                 |
        4  |     #######     |
        0  |     #:@@@:#     |
       -4  |     ##:@:##     |
       -8  |      #####      |
      -12  |                 |
      -16  |                 |
            ^-6       ^14
      ~ canal              . buried fire possible  : buried fire likely
      @ hot spot           w soaked                # trench
      x breakout possible  X breakout likely

      SPOTS TO CHECK AGAIN
      No.  Date        Near   East  North    Runs  What to do
        1  2027-08-04  Galam    14     -2  3 of 3  probe to 100 cm for embers
        2  2027-08-08  Galam    14     -2  3 of 3  probe to 100 cm for embers
      This is a forecast. Only probing on the ground can show that a fire is out.

      """
  })
}

test "a survey isn't replaced by a map whose path is spelled another way" with scenarios {
  survey = json.encode(galam("Kept", percent: 70, water_liters: 30_000))
  with_tool(() => {
    write_file("survey.json", survey)
    expect run_command("survey.json --map ./survey.json")
      == CommandResult { exit_code: 2, stderr: "peat-patrol: --map would overwrite the survey\n" }
    expect read_file("survey.json") == survey
  })
}

test "a survey that gives two hot spots the same name is refused" with scenarios {
  var survey = galam("Twice", percent: 70, water_liters: 30_000)
  survey.hot_spots.push(hot_spot("Galam", point(10, 60), radius_m: 1, from_cm: 25, to_cm: 50))
  with_tool(() => {
    write_file("survey.json", json.encode(survey))
    expect run_command("survey.json") == CommandResult {
      exit_code: 1,
      stderr: "peat-patrol: survey: hot_spots lists Galam twice\n",
    }
  })
}
