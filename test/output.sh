#!/bin/sh
# Tests what -o does to real links, pipes and devices.
set -eux

printf 'rpm,flow_m3h,pressure_pa,power_w\n1000,0,400,420\n1000,2000,300,500\n1000,3600,76,564\n' > fan.csv
chart() { "$PROGRAM" fan.csv --speeds 1000 -o "$1"; }
chart - > expected.svg

# Another fan's readings are left alone, by any name.
cp fan.csv other.csv
ln -s other.csv soft.svg
ln other.csv hard.svg
for name in other.csv soft.svg hard.svg; do
  code=0
  chart "$name" > out 2> err || code=$?
  test "$code" = 2
  test ! -s out
  grep -qF "$name" err
  cmp fan.csv "$name"
done

# So are the command's own, even if the shell sends a standard stream to them.
code=0
chart /dev/stdout >> fan.csv 2> err || code=$?
test "$code" = 2
cmp fan.csv other.csv

# A new file, an empty one and an old chart are all written, directly or through a link.
: > empty.svg
echo '<svg/>' > old.svg
ln -s old.svg to_old.svg
ln -s missing.svg to_missing.svg
for name in new.svg empty.svg to_old.svg old.svg to_missing.svg; do
  chart "$name" > out
  cmp expected.svg "$name"
done

# So are a device and a pipe.
chart /dev/null > out
mkfifo pipe
timeout 30 cat pipe > piped.svg &
chart pipe > out
wait
cmp expected.svg piped.svg

# A standard stream is added to, even if it goes to a file that isn't empty.
for name in /dev/stdout /dev/stderr /dev/fd/1 /dev/fd/2; do
  echo kept > log
  "$PROGRAM" fan.csv --speeds 1000 -o "$name" >> log 2>&1
  test "$(head -n 1 log)" = kept
  grep -qF '</svg>' log
done
