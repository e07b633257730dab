#!/bin/sh
# Tests the output and exit codes of the built program, $PROGRAM. It runs in an empty folder.
set -eu

# Runs a command, saves what it prints in the files out and err, and checks its exit code.
expect_exit() {
  expected_code=$1
  shift
  code=0
  "$@" > out 2> err || code=$?
  if [ "$code" != "$expected_code" ]; then
    echo "$*: expected exit code $expected_code, but got $code: $(cat err)"
    exit 1
  fi
}

expect_text() {
  grep -qF -- "$2" "$1" || { echo "expected '$2' in $1, but got: $(cat "$1")"; exit 1; }
}

printf 'sectors 4\nperiods 8.0 12.5\n\ngrid 2027-01-05T06:00:00Z\n0 3 0 0\n0 900 20 0\n' > sea.txt
"$PROGRAM" pack sea.txt > sea.swg
expect_exit 0 "$PROGRAM" unpack sea.swg
diff sea.txt out

# Grids keep their own times and the file's order, even if the times repeat or go back.
{
  printf 'sectors 2\nperiods 8.0\n'
  printf '\ngrid %sT06:00:00Z\n%s\n' 2027-01-06 '1 2' 2027-01-05 '3 4' 2027-01-05 '3 4' 2106-01-01 '0 0'
} > mixed.txt
"$PROGRAM" pack mixed.txt > mixed.swg
expect_exit 0 "$PROGRAM" unpack mixed.swg
diff mixed.txt out

head -c 20 sea.swg > short.swg
expect_exit 1 "$PROGRAM" unpack short.swg
expect_text err 'damaged or cut short'

expect_exit 2 "$PROGRAM" unpack missing
expect_text err 'no such file or folder'

expect_exit 2 "$PROGRAM" report sea.swg

expect_exit 0 "$PROGRAM" --help
expect_text out usage

# The examples in README.md.
project=$(dirname "$0")/..
"$PROGRAM" pack "$project/examples/morning.txt" > morning.swg
expect_exit 0 "$PROGRAM" report morning.swg "$project/examples/beaches.txt"
cat > expected <<'END'
2027-01-05T06:00:00Z  Swell 1  Swell 2  Chop  Total
Peak direction        135° SE     0° N
Peak period            14.0 s   10.0 s
Offshore                  310      160    20    490
  Main Beach              200       40    20    260
  Lighthouse Point          0      130     0    130
  Back Beach              200        0    20    220
  Kiddies Corner            0       30     0     30

All grids           Swell  Share  Swells arriving  Chop
Offshore              470   100%                2    20
  Main Beach          240    51%                2    20
  Back Beach          200    42%                1    20
  Lighthouse Point    130    27%                1     0
  Kiddies Corner       30     6%                1     0

The old unpacker agrees on every cell: 24 in 1 grid.
END
diff expected out
"$PROGRAM" pack "$project/examples/buoy.txt" > buoy.swg
expect_exit 0 "$PROGRAM" report buoy.swg "$project/examples/beaches.txt"
expect_text out '  Back Beach         5,777    48%                3    99'
expect_text out 'agrees on every cell: 384 in 2 grids'
expect_exit 0 "$PROGRAM" events --gap 24 --least 1000 buoy.swg "$project/examples/beaches.txt"
expect_text out 'Offshore                   2027-01-05T06:00:00Z  2027-01-05T06:00:00Z  2027-01-06T06:00:00Z    4,268  5,297'
expect_text out '  Main Beach             2   3,126         9   3,135'
echo 'Main Beach: open 40-160, blocked 85-95, wrap 20' > wrapped.txt
expect_exit 0 "$PROGRAM" report buoy.swg wrapped.txt
expect_text out '  Main Beach   6,692    56%                4   286'

if [ -w /dev/full ]; then
  expect_exit 3 sh -c '"$PROGRAM" pack sea.txt > /dev/full'
  expect_text err 'output was lost'
  expect_exit 3 sh -c '"$PROGRAM" unpack sea.swg > /dev/full'
  expect_exit 3 sh -c '"$PROGRAM" report buoy.swg "$0" > /dev/full' "$project/examples/beaches.txt"
  expect_exit 3 sh -c '"$PROGRAM" events buoy.swg "$0" > /dev/full' "$project/examples/beaches.txt"
fi
