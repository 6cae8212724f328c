#!/bin/sh
# Tests the output and exit codes of the built program, $PROGRAM. It runs in an empty folder.
set -eu

# Runs a command, saves what it prints in the files out and err, and checks its exit code.
expect_exit() {
  expected_code=$1
  shift
  code=0
  "$@" > out 2> err || code=$?
  if [ "$code" != "$expected_code" ]; then
    echo "$*: expected exit code $expected_code, but got $code: $(cat err)"
    exit 1
  fi
}

expect_text() {
  grep -qF -- "$2" "$1" || { echo "expected '$2' in $1, but got: $(cat "$1")"; exit 1; }
}

cat > hump.csv <<END
rpm,flow_m3h,pressure_pa,power_w
1000,0,300,200
1000,1000,350,250
1000,2000,300,300
1000,3000,150,350
END

expect_exit 0 "$PROGRAM" hump.csv --speeds 500,1000,2000 --duct 2000@300 --need 1500
expect_text out 'Recommended: 1,000 rpm'

expect_exit 1 "$PROGRAM" hump.csv --speeds 500 --duct 2000@300

expect_exit 2 "$PROGRAM" missing --speeds 500
expect_text err 'no such file or folder'

expect_exit 0 "$PROGRAM" --help
expect_text out usage
