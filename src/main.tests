// These tests run the real main on a simulated machine.
import server/scenarios { CommandResult, run_command, start_command }
import ./fixtures { peatland, sample_json }

fn with_tool(scene: fn()) {
  wet = json.encode(peatland(600))
  dry = json.encode(peatland(70))
  scenarios.run(main, autostart: false, files: [("wet.json", wet), ("dry.json", dry)], scene)
}

test "a fire is reported as out only if it dies in every run" with scenarios {
  with_tool(() => {
    expect run_command("wet.json").stdout.contains("A  out in every run by 2026-10-01 (day 3)\n")
    expect run_command("dry.json --days 4 --runs 3").stdout
      .contains("A  NOT OUT: still smolders on day 4 in 3 of 3 runs\n")
  })
}

test "the same seed gives the same report" with scenarios {
  with_tool(() => {
    first = run_command("dry.json --days 4 --runs 2 --seed 7")
    expect first.exit_code == 0
    expect run_command("- --days 4 --runs 2 --seed 7", input: json.encode(peatland(70))) == first
  })
}

test "each kind of mistake has its message and exit code" with scenarios {
  with_tool(() => {
    expect run_command("-", input: sample_json.replace(": 260 }", ": -260 }")) == CommandResult {
      exit_code: 1,
      stderr: "peat-patrol: survey, line 6: \"peat_depths[1].depth_cm\": must be 0 to 5000\n",
    }

    expect run_command("-", input: sample_json.replace("2026-09-14", "9999-12-31")).exit_code == 1
    expect run_command("-", input: "").exit_code == 1
    expect run_command("x")
      == CommandResult { exit_code: 2, stderr: "peat-patrol: \"x\": no such file or folder\n" }
    expect run_command("wet.json --days 0").exit_code == 2
    expect run_command("wet.json --runs 0").exit_code == 2
  })
}

test "a survey that's cut short is refused" (position: u16) with scenarios {
  input = sample_json.first_bytes(Int(position) % sample_json.trim().size)
  with_tool(() => { expect run_command("-", input: input).exit_code == 1 })
}

test "a reader that goes away ends the tool with 141" with scenarios {
  with_tool(() => {
    process = start_command("wet.json")
    process.close_output()
    expect process.wait_for_exit(1m) == 141
  })
}
