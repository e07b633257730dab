// What the slow, plain models of `report` and `events` share: what a beach gets from a grid, and
// how figures are written. It's from README.md and NOTES.md. It takes each cell's owner from
// `swells.divide`, which is checked by itself, and works out all the rest afresh.
import time
import ./grid { Grid, Layout }
import ./swells { Owner }

pub data Clause { kind: Text, from: Int, length: Int }

// A beach as it's written in the list.
pub data ListedBeach { name: Text, clauses: List<Clause>, wrap: Int? = none }

// The models treat Offshore as a beach that's open all round.
pub const offshore = ListedBeach {
  name: "Offshore",
  clauses: [Clause { kind: "open", from: 0, length: 359 }],
}

pub fn listing(beaches: [ListedBeach]) -> Text {
  beaches
    .map(beach => {
      arcs = beach.clauses.map(arc => "{arc.kind} {arc.from}-{(arc.from + arc.length) % 360}")
      wrap = if beach.wrap is some(degrees) { ", wrap {degrees}" } else { "" }
      "{beach.name}: {arcs.join(", ")}{wrap}\n"
    })
    .join("")
}

fn ListedBeach.lists(self, kind: Str, degree: Int) -> Bool {
  @clauses.any(arc => arc.kind == kind and (degree - arc.from).floor_mod(360) <= arc.length)
}

fn ListedBeach.admits(self, layout: Layout, cell: Int) -> Bool {
  sector = cell % layout.sectors
  width = 360 / layout.sectors
  for offset in -(width / 2)..=width / 2 {
    if @lists("blocked", sector * width + offset) { return false }
  }

  bend = if layout.periods[cell / layout.sectors] < 120 { 0 } else { @wrap else 0 }
  for arc in @clauses.filter(clause => clause.kind == "open") {
    for (end, outwards) in [(arc.from, -1), (arc.from + arc.length, 1)] {
      if @lists("blocked", end) { continue }
      for step in 1..=bend {
        if (end + outwards * step).floor_mod(360) == sector * width { return true }
      }
    }
  }

  @lists("open", sector * width)
}

pub fn ListedBeach.is_reached(self, layout: Layout) -> Bool {
  List.filled_by(layout.periods.size * layout.sectors, cell => @admits(layout, cell)).has(true)
}

// What the beach gets from each swell, and last from the chop.
pub fn ListedBeach.energies(self, sea: Grid) -> List<Int> {
  division = swells.divide(sea)
  owners = List.filled_by(division.peaks.size, swell => Owner.swell(swell)) + [Owner.chop]
  owners.map(owner => {
    var sum = 0
    for cell, energy in sea.cells {
      if division.owners[cell] == owner and @admits(sea.layout, cell) { sum += energy }
    }

    sum
  })
}

pub fn last_line(grids: [Grid]) -> Text {
  cells = grids.sum(sea => sea.cells.size)
  noun = if grids.size == 1 { "grid" } else { "grids" }
  "The old unpacker agrees on every cell: {cells} in {grids.size} {noun}."
}

pub fn time_text(seconds: Int) -> Text {
  time.format(Moment.from_seconds(seconds)).replace(".000", "")
}

pub fn period_text(tenths: Int) -> Text { "{tenths / 10}.{tenths % 10} s" }

pub fn direction_text(bearing: Int) -> Text {
  points = "N NNE NE ENE E ESE SE SSE S SSW SW WSW W WNW NW NNW N".words().list()
  "{bearing}° {points[(4 * bearing + 45) / 90]}"
}
