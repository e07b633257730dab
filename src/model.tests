// A slow, plain `report`, written from README.md and NOTES.md. It takes each cell's owner from
// `swells.divide`, which is checked by itself, and works out all the rest afresh.
import random { Rng }
import time
import ./grid { Energy, Grid, Layout }
import ./seas { pick }
import ./swells { Owner }

pub data Clause { kind: Text, from: Int, length: Int }
pub data Place { name: Text, clauses: List<Clause>, wrap: Int? = none }

pub data Survey { layout: Layout, grids: List<Grid>, places: List<Place> }

pub const offshore = Place {
  name: "Offshore",
  clauses: [Clause { kind: "open", from: 0, length: 359 }],
}

// Makes up some grids and beaches. Each row can be packed exactly.
pub fn Survey.random(edit rng: Rng) -> Survey {
  periods: List<u16> = [69, 70, 95, 119, 120, 130]
  layout = Layout {
    sectors: pick(edit rng, [1, 5, 8, 12, 24]),
    periods: periods[..pick(edit rng, [1, 2, 3, 4, 5, 5, 6, 6])],
  }

  var grids = List<Grid>()
  for _ in 0..rng.below(5) {
    seconds = u32(pick(edit rng, [0, 3600, 1_800_000_000, 4_294_967_295]))
    scale = pick(edit rng, [1, 1, 300, 65_535])
    cells: List<Energy> = List.filled_by(layout.periods.size * layout.sectors, _ => {
      scale * pick(edit rng, [0, 0, 0, 0, 1, 1, 2, 30, 60, 255])
    })

    grids.push(Grid { layout, time: seconds, cells })
  }

  Survey { layout, grids, places: random_places(edit rng) }
}

pub fn random_places(edit rng: Rng) -> List<Place> {
  List.filled_by(1 + rng.below(4), number => Place {
    name: "Beach{9 - number}",
    clauses: random_clauses(edit rng),
    wrap: if rng.below(2) == 0 { 1 + rng.below(90) } else { none },
  })
}

// A block seldom falls on an open arc's end by chance, so some are put on one, or just beside it.
fn random_clauses(edit rng: Rng) -> List<Clause> {
  var clauses = List.filled_by(1 + rng.below(4), _ => random_clause(edit rng))
  for arc in clauses.filter(clause => clause.kind == "open") {
    if rng.below(2) == 0 { continue }
    degree = arc.from + pick(edit rng, [0, arc.length]) + pick(edit rng, [-1, 0, 0, 1])
    clauses.push(Clause { kind: "blocked", from: degree.floor_mod(360), length: 0 })
  }

  clauses
}

fn random_clause(edit rng: Rng) -> Clause {
  is_open = rng.below(3) > 0
  Clause {
    kind: if is_open { "open" } else { "blocked" },
    from: rng.below(360),
    length: rng.below(if is_open { 360 } else { 60 }),
  }
}

pub fn Survey.beach_list(self) -> Text { listing(@places) }

pub fn listing(places: [Place]) -> Text {
  places
    .map(place => {
      arcs = place.clauses.map(arc => "{arc.kind} {arc.from}-{(arc.from + arc.length) % 360}")
      wrap = if place.wrap is some(degrees) { ", wrap {degrees}" } else { "" }
      "{place.name}: {arcs.join(", ")}{wrap}\n"
    })
    .join("")
}

fn Place.lists(self, kind: Str, degree: Int) -> Bool {
  @clauses.any(arc => arc.kind == kind and (degree - arc.from).floor_mod(360) <= arc.length)
}

fn Place.admits(self, layout: Layout, cell: Int) -> Bool {
  sector = cell % layout.sectors
  width = 360 / layout.sectors
  for offset in -(width / 2)..=width / 2 {
    if @lists("blocked", sector * width + offset) { return false }
  }

  bend = if layout.periods[cell / layout.sectors] < 120 { 0 } else { @wrap else 0 }
  for arc in @clauses.filter(clause => clause.kind == "open") {
    for (end, outwards) in [(arc.from, -1), (arc.from + arc.length, 1)] {
      if @lists("blocked", end) { continue }
      for step in 1..=bend {
        if (end + outwards * step).floor_mod(360) == sector * width { return true }
      }
    }
  }

  @lists("open", sector * width)
}

pub fn Place.is_reached(self, layout: Layout) -> Bool {
  List.filled_by(layout.periods.size * layout.sectors, cell => @admits(layout, cell)).has(true)
}

// Opens the first place that no sector reaches to north alone, and returns its name.
pub fn Survey.mend_unreached(edit self) -> Text? {
  at = try @places.find_where(place => not place.is_reached(@layout))
  @places[at].clauses = [Clause { kind: "open", from: 0, length: 0 }]
  @places[at].name
}

// Moves a grid off the earliest time that two share, to one that's free, and returns the old time.
pub fn Survey.mend_repeated(edit self) -> u32? {
  times = @grids.map(sea => sea.time)
  earliest = try times.filter(seconds => times.count(other => other == seconds) > 1).min()
  at = try times.find(earliest)
  @grids[at].time = u32(1 + at)
  earliest
}

// What the place gets from each swell, and last from the chop.
pub fn Place.energies(self, sea: Grid) -> List<Int> {
  division = swells.divide(sea)
  owners = List.filled_by(division.peaks.size, swell => Owner.swell(swell)) + [Owner.chop]
  owners.map(owner => {
    var sum = 0
    for cell, energy in sea.cells {
      if division.owners[cell] == owner and @admits(sea.layout, cell) { sum += energy }
    }

    sum
  })
}

// The report's lines, with no blank ones, no commas and one space between words.
pub fn Survey.report(self, is_summary: Bool) -> List<Text> {
  var lines = List<Text>()
  for sea in @grids {
    if not is_summary { lines += grid_lines(sea, [offshore] + @places) }
  }

  lines.push("All grids Swell Share Swells arriving Chop")
  whole = @swells_at(offshore).sum()
  for place in [offshore] + @places.sorted_by(listed => -@swells_at(listed).sum()) {
    arriving = @swells_at(place).filter(energy => energy != 0)
    chop = @grids.sum(sea => place.energies(sea).last() else 0)
    lines.push(
      "{place.name} {arriving.sum()} {share(arriving.sum(), whole)} {arriving.size} {chop}"
    )
  }

  lines + [last_line(@grids)]
}

pub fn last_line(grids: [Grid]) -> Text {
  cells = grids.sum(sea => sea.cells.size)
  noun = if grids.size == 1 { "grid" } else { "grids" }
  "The old unpacker agrees on every cell: {cells} in {grids.size} {noun}."
}

fn Survey.swells_at(self, place: Place) -> List<Int> {
  @grids.flat_map(sea => {
    energies = place.energies(sea)
    copy energies[..energies.size - 1]
  })
}

fn share(part: Int, whole: Int) -> Text {
  if whole == 0 { "-" } else if 0 < 100 * part < whole { "<1%" } else { "{100 * part / whole}%" }
}

pub fn time_text(seconds: Int) -> Text {
  time.format(Moment.from_seconds(seconds)).replace(".000", "")
}

pub fn period_text(tenths: Int) -> Text { "{tenths / 10}.{tenths % 10} s" }

pub fn direction_text(bearing: Int) -> Text {
  points = "N NNE NE ENE E ESE SE SSE S SSW SW WSW W WNW NW NNW N".words().list()
  "{bearing}° {points[(4 * bearing + 45) / 90]}"
}

fn grid_lines(sea: Grid, places: [Place]) -> List<Text> {
  var heading = time_text(sea.time)
  var directions = "Peak direction", periods = "Peak period"
  peaks = swells.divide(sea).peaks
  for swell, peak in peaks {
    bearing = peak % sea.layout.sectors * 360 / sea.layout.sectors
    tenths = sea.layout.periods[peak / sea.layout.sectors]
    heading.add(" Swell {swell + 1}")
    directions.add(" {direction_text(bearing)}")
    periods.add(" {period_text(tenths)}")
  }

  var lines: List<Text> = ["{heading} Chop Total"]
  if not peaks.is_empty() { lines += [directions, periods] }
  for place in places {
    energies = place.energies(sea)
    lines.push("{place.name} {energies.map(energy => "{energy}").join(" ")} {energies.sum()}")
  }

  lines
}
