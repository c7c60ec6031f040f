#!/bin/sh
# Tests the output and exit codes of the built program, $PROGRAM. It runs in an empty folder.
set -eu

# Runs a command, saves what it prints in the files out and err, and checks its exit code.
expect_exit() {
  expected_code=$1
  shift
  code=0
  "$@" > out 2> err || code=$?
  if [ "$code" != "$expected_code" ]; then
    echo "$*: expected exit code $expected_code, but got $code: $(cat err)"
    exit 1
  fi
}

expect_text() {
  grep -qF -- "$2" "$1" || { echo "expected '$2' in $1, but got: $(cat "$1")"; exit 1; }
}

cat > club.json <<'END'
{"courses": [{"name": "Pitch", "rating": 9.0, "slope": 113, "pars": [3, 3, 3], "stroke_indexes": [2, 1, 3]}],
 "formula": {"picks": [{"results": 1, "best": 1}]}}
END

# Six rounds of three holes, each two over par, make one result of 12.0.
echo date,player,course,scores > scores.csv
for day in 1 2 3 4 5 6; do echo "2026-05-0$day,Ann,Pitch,4 4 3" >> scores.csv; done

expect_exit 0 "$PROGRAM" list club.json scores.csv --on 2026-05-07
expect_text out 'Ann         12.0  12.0       6  Pitch'

expect_exit 1 "$PROGRAM" list scores.csv club.json
expect_text err 'must be JSON'

expect_exit 2 "$PROGRAM" list club.json missing
expect_text err 'no such file or folder'

# Every write to /dev/full fails, as it would on a full disk.
expect_exit 3 sh -c '"$PROGRAM" list club.json scores.csv > /dev/full'
expect_text err 'the output is incomplete'

expect_exit 0 "$PROGRAM" --help
expect_text out usage
