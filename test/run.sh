#!/bin/sh
# Tests the output and exit codes of the built program, $PROGRAM. It runs in an empty folder.
set -eu

# Runs a command, saves what it prints in the files out and err, and checks its exit code.
expect_exit() {
  expected_code=$1
  shift
  code=0
  "$@" > out 2> err || code=$?
  if [ "$code" != "$expected_code" ]; then
    echo "$*: expected exit code $expected_code, but got $code: $(cat err)"
    exit 1
  fi
}

expect_text() {
  grep -qF -- "$2" "$1" || { echo "expected '$2' in $1, but got: $(cat "$1")"; exit 1; }
}

cat > survey.json <<'END'
{
  "name": "Script", "date": "2026-09-14",
  "peat_depths": [{ "at": { "east": 0, "north": 0 }, "depth_cm": 200 }],
  "moisture_samples": [{ "at": { "east": 0, "north": 0 }, "depth_cm": 30, "percent": 70 }],
  "hot_spots": [{ "name": "A", "at": { "east": 0, "north": 0 }, "radius_m": 3, "from_cm": 25, "to_cm": 75 }]
}
END
expect_exit 0 "$PROGRAM" survey.json
expect_text out 'A  NOT OUT: still smolders on day 14 in 20 of 20 runs'

# The runs are spread over real threads here, which mustn't change the answer.
mv out first
expect_exit 0 "$PROGRAM" - < survey.json
diff first out

expect_exit 2 "$PROGRAM" missing
expect_text err 'no such file or folder'

expect_exit 0 "$PROGRAM" --help
expect_text out usage

# The report goes to the file out, which the map mustn't replace.
expect_exit 2 "$PROGRAM" survey.json --map out
expect_text err '--map would overwrite the report'
