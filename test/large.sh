#!/bin/sh
# Runs a year of hourly grids, and the largest grids that the format holds, through each command.
set -eu

printf 'Open: open 0-360\nSlit: open 0-360, blocked 16-4\n' > beaches
printf 'Bent: open 10-25, wrap 40, blocked 26-34\n' >> beaches
printf 'Open: open 0-360\nShut: open 0-360, blocked 0-360\n' > mistaken

# Writes sea.txt with $1 grids of $2 sectors by $3 rows. $4 is the energy in grid g, row r, sector s.
make_sea() {
  awk "BEGIN {
    printf \"sectors $2\nperiods\"
    for (r = 0; r < $3; r++) printf \" %d.0\", r + 7
    print \"\"
    for (g = 0; g < $1; g++) {
      print \"\ngrid 2027-01-05T06:00:00Z\"
      for (r = 0; r < $3; r++)
        for (s = 0; s < $2; s++) printf \"%d%s\", ($4), (s < $2 - 1 ? \" \" : \"\n\")
    }
  }" > sea.txt
}

# The swell plus the chop on one line of the summary.
reported() { tr -d , < report | awk -v name="$1" '$1 == name { printf "%.0f", $2 + $5 }'; }

# The energy in sea.txt's sectors whose middles are from $1 to $2 degrees, in the rows of $3
# seconds or longer if that's given.
energy_from() {
  awk -v from="$1" -v to="$2" -v shortest="${3:-0}" '
    /^grid/ { period = 7 }
    /^[0-9]/ && period++ >= shortest {
      for (s = 0; s < NF; s++) if (s * 360 / NF >= from && s * 360 / NF <= to) sum += $(s + 1)
    }
    END { printf "%.0f", sum }' sea.txt
}

# The same grids an hour apart, latest first, since `report` and `events` refuse a repeated time.
# To keep the dates simple, each month has 28 days.
hourly() {
  awk -v hour="$(grep -c '^grid' sea.txt)" '
    /^grid/ {
      day = int(--hour / 24)
      $2 = sprintf("%d-%02d-%02dT%02d:00:00Z", 2027 + day / 336, day / 28 % 12 + 1, day % 28 + 1, hour % 24)
    }
    { print }' sea.txt
}

# Expects $1 events, and the Swell that `report` gave.
check_events() {
  "$PROGRAM" events --gap 240 hourly.swg beaches > events
  [ "$(grep -c '^Event ' events)" = "$1" ]
  [ "$(tail -n 6 events | awk 'NF == 5 { print $1, $5 }')" \
    = "$(awk 'NF == 5 { print $1, $2 }' report)" ]
}

# Expects `report` to refuse sea.swg with the beaches in $1, and to say $2.
check_refusal() {
  code=0
  "$PROGRAM" report sea.swg "$1" > out 2> err || code=$?
  [ "$code" = 1 ]
  [ ! -s out ]
  grep -q "$2" err
}

# Expects $1 swells in all. The energies have to be ones that pack without rounding.
check_sea() {
  "$PROGRAM" pack sea.txt > sea.swg
  "$PROGRAM" unpack sea.swg > unpacked.txt
  cmp sea.txt unpacked.txt

  hourly > hourly.txt
  "$PROGRAM" pack hourly.txt > hourly.swg
  "$PROGRAM" report --summary hourly.swg beaches > report
  cat report
  total=$(energy_from 0 360)
  [ "$(reported Offshore)" = "$total" ]
  [ "$(reported Open)" = "$total" ]
  [ "$(reported Slit)" = "$(energy_from 5 15)" ]
  wrapped=$(($(energy_from 330 359 12) + $(energy_from 0 9 12) + $(energy_from 35 65 12)))
  [ "$(reported Bent)" = "$(($(energy_from 10 25) + wrapped))" ]
  [ "$(tr -d , < report | awk '$1 == "Offshore" { print $4 }')" = "$1" ]

  check_refusal mistaken 'Shut: no sector reaches it'
  check_refusal beaches 'two grids have the time 2027-01-05T06:00:00Z'
}

# One swell that swings around the compass.
make_sea 8760 36 30 '(s + g) % 36 < 12 ? 200 - r * 5 - (s + g) % 36 : 0'
check_sea 8760
check_events 1
grep -qx 'The old unpacker agrees on every cell: 9,460,800 in 8,760 grids.' report

# A reader that stops early is no success, and needs no message.
{ "$PROGRAM" unpack sea.swg 2> err || echo $? > code; } | head -n 1 > /dev/null
[ "$(cat code)" = 141 ]
[ ! -s err ]

# One flat ridge at the greatest energy, which winds through the whole grid.
make_sea 3 360 255 's > 0 && (r % 2 == 0 || s == (r % 4 == 1 ? 1 : 359)) ? 16711425 : 0'
check_sea 3
check_events 1

# As many peaks as there's room for, each too small to be a swell.
make_sea 3 360 255 'r % 2 == 0 && s % 2 == 0 ? 200 : 0'
check_sea 0
check_events 0

# As many flat rings around the compass as there's room for, each too small to be a swell.
make_sea 3 360 255 'r % 2 == 0 ? 200 : 0'
check_sea 0
check_events 0

# A year of 45 swells, near the 50 that a grid can have, each too far from the others to join them.
# They're equal, so the shortest are numbered first, and none is taken as a tail.
make_sea 8760 36 13 'r % 3 == 0 && s % 4 == 1 ? 200 : 0'
check_sea 394200
check_events 45
