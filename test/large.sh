#!/bin/sh
# Runs a year of hourly grids, and the largest grids that the format holds, through each command.
set -eu

printf 'Open: open 0-360\nSlit: open 0-360, blocked 16-4\n' > beaches
printf 'Bent: open 10-25, wrap 40, blocked 26-34\n' >> beaches
printf 'Open: open 0-360\nShut: open 0-360, blocked 0-360\n' > mistaken

# Writes sea.txt and sea.swg, which are the only files that the checks below share.
# There are $1 grids of $2 sectors by $3 rows, and $4 is the energy in grid g, row r, sector s. The
# energies have to be ones that pack without rounding.
# The grids are an hour apart, latest first. To keep the dates simple, each month has 28 days.
make_sea() {
  awk "BEGIN {
    printf \"sectors $2\nperiods\"
    for (r = 0; r < $3; r++) printf \" %d.0\", r + 7
    print \"\"
    for (g = 0; g < $1; g++) {
      hour = $1 - 1 - g
      day = int(hour / 24)
      printf \"\ngrid %d-%02d-%02d\", 2027 + day / 336, day / 28 % 12 + 1, day % 28 + 1
      printf \"T%02d:00:00Z\n\", hour % 24
      for (r = 0; r < $3; r++)
        for (s = 0; s < $2; s++) printf \"%d%s\", ($4), (s < $2 - 1 ? \" \" : \"\n\")
    }
  }" > sea.txt
  "$PROGRAM" pack sea.txt > sea.swg
}

# The energy in sea.txt's sectors whose middles are from $1 to $2 degrees, in the rows of $3
# seconds or longer if that's given.
energy_from() {
  awk -v from="$1" -v to="$2" -v shortest="${3:-0}" '
    /^grid/ { period = 7 }
    /^[0-9]/ && period++ >= shortest {
      for (s = 0; s < NF; s++) if (s * 360 / NF >= from && s * 360 / NF <= to) sum += $(s + 1)
    }
    END { printf "%.0f", sum }' sea.txt
}

summary() { "$PROGRAM" report --summary sea.swg beaches; }

# The swell plus the chop on the line for $2, in the summary $1.
reported() { echo "$1" | tr -d , | awk -v name="$2" '$1 == name { printf "%.0f", $2 + $5 }'; }

# Expects $1.swg to unpack as $1.txt.
check_round_trip() {
  "$PROGRAM" unpack "$1.swg" > unpacked.txt
  cmp "$1.txt" unpacked.txt
}

# Expects $1 swells in all, and each beach's energy to be that of its own cells.
check_report() {
  table=$(summary)
  echo "$table"
  total=$(energy_from 0 360)
  [ "$(reported "$table" Offshore)" = "$total" ]
  [ "$(reported "$table" Open)" = "$total" ]
  [ "$(reported "$table" Slit)" = "$(energy_from 5 15)" ]
  wrapped=$(($(energy_from 330 359 12) + $(energy_from 0 9 12) + $(energy_from 35 65 12)))
  [ "$(reported "$table" Bent)" = "$(($(energy_from 10 25) + wrapped))" ]
  [ "$(echo "$table" | tr -d , | awk '$1 == "Offshore" { print $4 }')" = "$1" ]
}

# Expects $1 events, and the same Swell as `report` gives.
check_events() {
  "$PROGRAM" events --gap 240 sea.swg beaches > events.txt
  [ "$(grep -c '^Event ' events.txt)" = "$1" ]
  [ "$(tail -n 6 events.txt | awk 'NF == 5 { print $1, $5 }')" \
    = "$(summary | awk 'NF == 5 { print $1, $2 }')" ]
}

# Expects `report` and `events` to refuse the grids in $1 with the beaches in $2, and to say $3.
expect_refusal() {
  for command in report events; do
    code=0
    "$PROGRAM" "$command" "$1" "$2" > out 2> err || code=$?
    [ "$code" = 1 ]
    [ ! -s out ]
    grep -q "$3" err
  done
}

# Gives every grid the same time, which only `pack` and `unpack` accept. A beach that no sector
# reaches is named ahead of that.
check_repeated_times() {
  sed 's/^grid .*/grid 2027-01-05T06:00:00Z/' sea.txt > repeated.txt
  "$PROGRAM" pack repeated.txt > repeated.swg
  check_round_trip repeated
  expect_refusal repeated.swg beaches 'two grids have the time 2027-01-05T06:00:00Z'
  expect_refusal repeated.swg mistaken 'Shut: no sector reaches it'
}

# Runs every check, and expects $1 swells in $2 events.
check_all() {
  check_round_trip sea
  check_report "$1"
  check_events "$2"
  check_repeated_times
}

# One swell that swings around the compass.
make_sea 8760 36 30 '(s + g) % 36 < 12 ? 200 - r * 5 - (s + g) % 36 : 0'
check_all 8760 1
summary | grep -qx 'The old unpacker agrees on every cell: 9,460,800 in 8,760 grids.'

# A reader that stops early is no success, and needs no message.
{ "$PROGRAM" unpack sea.swg 2> err || echo $? > code; } | head -n 1 > /dev/null
[ "$(cat code)" = 141 ]
[ ! -s err ]

# One flat ridge at the greatest energy, which winds through the whole grid.
make_sea 3 360 255 's > 0 && (r % 2 == 0 || s == (r % 4 == 1 ? 1 : 359)) ? 16711425 : 0'
check_all 3 1

# As many peaks as there's room for, each too small to be a swell.
make_sea 3 360 255 'r % 2 == 0 && s % 2 == 0 ? 200 : 0'
check_all 0 0

# As many flat rings around the compass as there's room for, each too small to be a swell.
make_sea 3 360 255 'r % 2 == 0 ? 200 : 0'
check_all 0 0

# A year of 45 swells, near the 50 that a grid can have, each too far from the others to join them.
# They're equal, so the shortest are numbered first, and none is taken as a tail.
make_sea 8760 36 13 'r % 3 == 0 && s % 4 == 1 ? 200 : 0'
check_all 394200 45
