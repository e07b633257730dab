// Which directions reach a beach.
import ./grid { Energy, Grid, Layout, Sectors }

const shortest_wrapping_period = 120  // In tenths of a second.

// Degrees clockwise from north, which is both 0 and 360.
pub type Bearing = Int where 0 <= it <= 360

// An arc runs clockwise, and includes both of its ends.
pub data Arc { from: Bearing, to: Bearing }

// How many degrees beyond the ends of its open arcs a beach gets long waves from.
pub type Wrap = Int where 1 <= it <= 90

pub data Beach { name: Text, open: List<Arc>, blocked: List<Arc>, wrap: Wrap? = none }

// The claims' own words for arcs and sectors, which share nothing with the code below.
spec fn lists(arc: Arc, degree: Int) -> Bool {
  if arc.from <= arc.to {
    arc.from <= degree <= arc.to
  } else {
    degree >= arc.from or degree <= arc.to
  }
}

spec fn degrees_apart(a: Int, b: Int) -> Int { min((a - b).abs(), 360 - (a - b).abs()) }

spec fn degrees_clockwise(a: Int, b: Int) -> Int {
  if a <= b { b - a } else { b + 360 - a }
}

spec fn covers(sectors: Sectors, sector: Int, degree: Int) -> Bool {
  width = 360 / sectors
  2 * degrees_apart(degree, sector * width) <= width
}

pub spec fn is_blocked(beach: Beach, sectors: Sectors, sector: Int) -> Bool {
  any arc in beach.blocked {
    any degree in 0..361 { lists(arc, degree) and covers(sectors, sector, degree) }
  }
}

spec fn is_in(arcs: [Arc], degree: Int) -> Bool {
  any arc in arcs {
    if degree == 0 or degree == 360 { lists(arc, 0) or lists(arc, 360) } else { lists(arc, degree) }
  }
}

spec fn is_open(beach: Beach, degree: Int) -> Bool { is_in(beach.open, degree) }

// A wrap runs outwards from each end that isn't blocked.
spec fn is_within_wrap(beach: Beach, degree: Int) -> Bool {
  beach.wrap is some(wrap) and any arc in beach.open {
    (degrees_clockwise(degree, arc.from) <= wrap and not is_in(beach.blocked, arc.from))
      or (degrees_clockwise(arc.to, degree) <= wrap and not is_in(beach.blocked, arc.to))
  }
}

// Waves from this sector get to the beach, if their period is this many tenths of a second.
spec fn reaches(beach: Beach, sectors: Sectors, sector: Int, tenths: Int) -> Bool {
  middle = sector * (360 / sectors)
  (is_open(beach, middle) or (tenths >= 120 and is_within_wrap(beach, middle)))
    and not is_blocked(beach, sectors, sector)
}

pub spec fn cell_reaches(beach: Beach, layout: Layout, cell: Int) -> Bool {
  layout.periods.get(cell / layout.sectors) is some(tenths)
    and reaches(beach, layout.sectors, cell % layout.sectors, tenths)
}

pub spec fn is_reachable(beach: Beach, layout: Layout) -> Bool {
  any sector in 0..layout.sectors {
    any tenths in layout.periods { reaches(beach, layout.sectors, sector, tenths) }
  }
}

fn Arc.has(self, bearing: Int) -> Bool {
  length = if @from <= @to { @to - @from } else { @to + 360 - @from }
  (bearing - @from).floor_mod(360) <= length
}

fn Beach.blocks(self, bearing: Bearing) -> Bool { @blocked.any(arc => arc.has(bearing)) }

// The bearing is within the wrap, outwards from an open arc's end that isn't itself blocked.
fn Beach.wraps_to(self, bearing: Int) -> Bool {
  wrap = @wrap else return false
  @open.any(arc => {
    ((arc.from - bearing).floor_mod(360) <= wrap and not @blocks(arc.from))
      or ((bearing - arc.to).floor_mod(360) <= wrap and not @blocks(arc.to))
  })
}

// An arc overlaps a sector if it has the sector's first whole degree, or starts inside the sector.
fn Arc.overlaps(self, layout: Layout, sector: Size) -> Bool {
  require sector < layout.sectors
  claim result == any degree in 0..361 {
    lists(self, degree) and covers(layout.sectors, sector, degree)
  }

  half_width = 360 / layout.sectors / 2
  first = (layout.bearing(sector) - half_width).floor_mod(360)
  starts_inside = (@from - first).floor_mod(360) <= 2 * half_width

  // These name the degree that they share.
  prove covers(layout.sectors, sector, first)
  prove if starts_inside { lists(self, @from) and covers(layout.sectors, sector, @from) }
  @has(first) or starts_inside
}

// Which of a sector's waves reach a beach.
type Admitted = no_waves | long_waves | all_waves

fn Admitted.includes(self, tenths: u16) -> Bool {
  match self {
    :no_waves => false
    :long_waves => tenths >= shortest_wrapping_period
    :all_waves => true
  }
}

// A sector goes by its middle, unless any of it is blocked. Not even a wrap opens it then.
fn Beach.admits(self, layout: Layout, sector: Size) -> Admitted {
  require sector < layout.sectors
  claim every tenths: u16 {
    result.includes(tenths) == reaches(self, layout.sectors, sector, tenths)
  }

  middle = layout.bearing(sector)
  if @blocked.any(arc => arc.overlaps(layout, sector)) { return :no_waves }
  if @open.any(arc => arc.has(middle)) { return :all_waves }
  if @wraps_to(middle) { return :long_waves }
  :no_waves
}

// What reaches a beach from each of a layout's sectors. It's worked out once for all of a file's
// grids.
pub type Exposure {
  pub readonly beach: Beach,
  pub readonly layout: Layout,
  admitted: List<Admitted>,
}
  claim @admitted.size == @layout.sectors
  claim every sector, waves in @admitted {
    every tenths: u16 {
      waves.includes(tenths) == reaches(@beach, @layout.sectors, sector, tenths)
    }
  }

  // Otherwise a mistake in a beach's arcs would look like a flat day.
  claim is_reachable(@beach, @layout)

// None of a layout's sectors reaches the beach with this name, at any of its periods.
pub data Unreachable { name: Text }

pub fn Exposure.new(beach: Beach, layout: Layout) -> Exposure {
  claim succeeds == is_reachable(beach, layout)
  claim if succeeds { result.beach == beach and result.layout == layout }

  admitted = List.filled_by(layout.sectors, sector => beach.admits(layout, sector))
  if not admitted.any(waves => layout.periods.any(tenths => waves.includes(tenths))) {
    fail Unreachable { name: beach.name }
  }

  Exposure { beach, layout, admitted }
}

// Adding a wrap never gets a beach refused, and never saves one that has no open arc.
pub proof fn refusals_with_a_wrap(plain: Beach, wrap: Wrap, layout: Layout) {
  require plain.wrap is none

  spec wrapped = Beach { ..plain, wrap }
  claim if is_reachable(plain, layout) { is_reachable(wrapped, layout) }
  claim if plain.open.is_empty() { not is_reachable(wrapped, layout) }
}

// `energies` has what the beach gets from the first `done` cells, and zeros after them.
spec fn Exposure.has_arrived(self, sea: Grid, energies: [Energy], done: Int) -> Bool {
  energies.size == sea.cells.size and every cell, energy in energies {
    energy
      == if cell < done and cell_reaches(@beach, sea.layout, cell) { sea.cells[cell] } else { 0 }
  }
}

// Returns the energy that the beach gets from each cell.
pub fn Exposure.arriving(self, sea: Grid) -> List<Energy> {
  require sea.layout.sectors == @layout.sectors
  claim result.size == sea.cells.size
  claim every cell, energy in result {
    energy == if cell_reaches(@beach, sea.layout, cell) { sea.cells[cell] } else { 0 }
  }

  // A beach gets no energy from directions listed as blocked.
  claim every cell, energy in result {
    if is_blocked(@beach, @layout.sectors, cell % @layout.sectors) { energy == 0 }
  }

  // Nor does it get any by wrapping from a blocked end: what isn't open is near a clear end.
  claim every cell, energy in result {
    middle = cell % @layout.sectors * (360 / @layout.sectors)
    if energy > 0 and not is_open(@beach, middle) {
      any arc in @beach.open {
        any end in [arc.from, arc.to] {
          degrees_apart(middle, end) <= (@beach.wrap else 0) and not is_in(@beach.blocked, end)
        }
      }
    }
  }

  // Without a wrap, it gets just its open sectors that aren't blocked, whatever the period.
  claim if @beach.wrap is none {
    every cell, energy in result {
      sector = cell % @layout.sectors
      is_clear = is_open(@beach, sector * (360 / @layout.sectors))
        and not is_blocked(@beach, @layout.sectors, sector)
      energy == if is_clear { sea.cells[cell] } else { 0 }
    }
  }

  var energies: List<Energy> = List.filled(sea.cells.size, 0)
  for row, tenths in sea.layout.periods {
    invariant @has_arrived(sea, energies, row * @layout.sectors)

    for sector, waves in @admitted {
      cell = row * @layout.sectors + sector
      if waves.includes(tenths) { energies[cell] = sea.cells[cell] }
    }
  }

  energies
}
