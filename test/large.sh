#!/bin/sh
# Runs the built program on a logger's worth of readings, and on drives with up to 5,001 speeds.
set -eu

awk 'BEGIN {
  print "rpm,flow_m3h,pressure_pa,power_w"
  for (i = 0; i <= 200000; i++) {
    q = 3 * i / 200000
    scatter = i % 2 ? 2 : -2
    print 1000 "," 1000 * q "," 450 - 480 * q + 360 * q * q - 80 * q * q * q + scatter "," 200 + 50 * q
  }
}' > log.csv

# The duct meets the curve at 2,500 m³/h and 250 Pa, at 1,000 rpm.
"$PROGRAM" log.csv --speeds 900,1000,1100 --duct 2500@250 --need 2400 -o one.svg > out
grep -qF 'Recommended: 1,000 rpm, which gives 2,500 m³/h at 250 Pa, for 325 W.' out
test "$(wc -c < one.svg)" -lt 500000

# Two of the fans give 2,900 m³/h each at 134.48 Pa, so 5,790 m³/h takes 998.3 rpm.
"$PROGRAM" log.csv --parallel log.csv --speeds "$(seq -s, 700 1200)" \
  --duct 5800@134.48 --need 5790 -o two.svg > out
grep -qF 'Recommended: 999 rpm' out
test "$(grep -c 'class="stable_crossing"' two.svg)" = 1001

# This air is half as dense as standard air, which is the cold start's. There, each fan takes 344 W
# at 999 rpm and 345 W at 1,000.
"$PROGRAM" log.csv --parallel log.csv --speeds "$(seq -s, 700 1200)" \
  --duct 5800@134.48 --need 5790 --temp 313.15 --cold 20 --motor 344.5 -o cold.svg > out
grep -qF 'Recommended: 999 rpm' out
grep -qF 'The highest load on a motor is 344 W.' out
test "$(grep -c 'fails a cold start' out)" = 201
test "$(grep -c 'class="cold_crossing"' cold.svg)" = 2  # One is in the key.

# A variable drive with the widest range finds that speed too, and adds no other.
"$PROGRAM" log.csv --parallel log.csv --speeds 700,5700 --drive \
  --duct 5800@134.48 --need 5790 --temp 313.15 --cold 20 --motor 344.5 -o drive.svg > out
grep -qF 'Recommended: 999 rpm' out
test "$(grep -c 'class="stable_crossing"' drive.svg)" = 5  # Two in each plot, and one in the key.

# The same fan is read 20,000 times at each of 10 settings, with an airflow that wanders by 5 m³/h.
awk 'BEGIN {
  print "rpm,flow_m3h,pressure_pa,power_w"
  for (i = 0; i < 200000; i++) {
    q = 0.3 * (1 + i % 10)
    wander = int(i / 10) % 11 - 5
    print 1000 "," 1000 * q + wander "," 450 - 480 * q + 360 * q * q - 80 * q * q * q "," 200 + 50 * q
  }
}' > steps.csv

"$PROGRAM" steps.csv --speeds 900,1000,1100 --duct 2500@250 --need 2400 -o steps.svg > out
grep -qF 'steps: 200,000 readings' out
grep -qF 'Recommended: 1,000 rpm, which gives 2,500 m³/h at 250 Pa, for 325 W.' out
