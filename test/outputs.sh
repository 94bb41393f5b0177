#!/bin/sh
# Sends the report and the map to every pair of places, by real files, links and descriptors.
# Either the command is refused at once and changes nothing, or both are written whole.
set -eu

cat > survey.json <<'END'
{
  "name": "Outputs", "date": "2026-09-14",
  "peat_depths": [{ "at": { "east": 0, "north": 0 }, "depth_cm": 200 }],
  "moisture_samples": [{ "at": { "east": 0, "north": 0 }, "depth_cm": 30, "percent": 70 }],
  "hot_spots": [{ "name": "A", "at": { "east": 0, "north": 0 }, "radius_m": 3, "from_cm": 25, "to_cm": 75 }]
}
END
"$PROGRAM" survey.json --days 2 --runs 1 --map map.svg > report
mkdir folder
ln -s . here
ln -s f link
ln -s /dev/stdout link-to-stdout

# Runs the program with these options and redirections, and checks its exit code.
try() {
  case_name=$2
  rm -f f hard-link other
  echo "kept" > f
  ln f hard-link
  code=0
  sh -c "timeout 20 \"\$PROGRAM\" survey.json 2> err $2" || code=$?
  [ "$code" = "$1" ] || { echo "$2: expected exit code $1, but got $code: $(cat err)"; exit 1; }
}

# The first file holds just what the others do, one after another.
expect_contents() {
  file=$1
  shift
  cat "$@" | cmp - "$file" || { echo "$case_name: $file should hold $*"; exit 1; }
}

for redirection in '> f' '>> f' '> link' '>> link' '> hard-link' '>> here/f'; do
  case $redirection in
    '>>'*) echo "kept" > before ;;
    *) : > before ;;
  esac

  # This forecast would take hours, so these have to be refused before it.
  for map in f ./f folder/../f here/f "$PWD/f" hard-link; do
    try 2 "--days 365 --runs 10000 --map '$map' $redirection"
    expect_contents f before
    grep -qxF 'peat-patrol: --map would overwrite the report' err
  done

  try 0 "--days 2 --runs 1 --map other $redirection"
  expect_contents f before report
  expect_contents other map.svg

  # A link to the report's file replaces nothing, so the map is printed ahead of the report.
  for map in /dev/stdout /dev/fd/1 link-to-stdout link '/dev/fd/3 3>> f'; do
    try 0 "--days 2 --runs 1 $redirection --map $map"
    expect_contents f before map.svg report
  done
done

for redirection in '> f 2>&1' '> f 2> f'; do
  try 0 "--days 2 --runs 1 --map /dev/stderr $redirection"
  expect_contents f map.svg report
done

try 0 "--days 2 --runs 1 --map /dev/stdout | cat > f"
expect_contents f map.svg report
try 0 "--days 2 --runs 1 --map /dev/null > /dev/null"

# Either one is still written if the other is lost.
if [ -c /dev/full ]; then
  try 3 "--days 2 --runs 1 --map /dev/full > f"
  expect_contents f report
  try 3 "--days 2 --runs 1 --map f > /dev/full"
  expect_contents f map.svg
fi
