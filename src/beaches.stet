// Which directions reach a beach.
import ./grid { Energy, Grid, Layout, Sectors }

// Degrees clockwise from north, which is both 0 and 360.
pub type Bearing = Int where 0 <= it <= 360

// An arc runs clockwise, and includes both of its ends.
pub data Arc { from: Bearing, to: Bearing }

pub data Beach { name: Text, open: List<Arc>, blocked: List<Arc> }

// The claims' own words for arcs and sectors, which share nothing with the code below.
spec fn lists(arc: Arc, degree: Int) -> Bool {
  if arc.from <= arc.to {
    arc.from <= degree <= arc.to
  } else {
    degree >= arc.from or degree <= arc.to
  }
}

spec fn covers(sectors: Sectors, sector: Int, degree: Int) -> Bool {
  width = 360 / sectors
  gap = (degree - sector * width).abs()
  2 * min(gap, 360 - gap) <= width
}

pub spec fn is_blocked(beach: Beach, sectors: Sectors, sector: Int) -> Bool {
  any arc in beach.blocked {
    any degree in 0..361 { lists(arc, degree) and covers(sectors, sector, degree) }
  }
}

pub spec fn reaches(beach: Beach, sectors: Sectors, sector: Int) -> Bool {
  middle = sector * (360 / sectors)
  is_open = any arc in beach.open { lists(arc, middle) or (middle == 0 and lists(arc, 360)) }
  is_open and not is_blocked(beach, sectors, sector)
}

pub spec fn is_reachable(beach: Beach, sectors: Sectors) -> Bool {
  any sector in 0..sectors { reaches(beach, sectors, sector) }
}

fn Arc.has(self, bearing: Int) -> Bool {
  length = if @from <= @to { @to - @from } else { @to + 360 - @from }
  (bearing - @from).floor_mod(360) <= length
}

// An arc overlaps a sector if it has the sector's first whole degree, or starts inside the sector.
fn Arc.overlaps(self, layout: Layout, sector: Size) -> Bool {
  require sector < layout.sectors
  claim result == any degree in 0..361 {
    lists(self, degree) and covers(layout.sectors, sector, degree)
  }

  half_width = 360 / layout.sectors / 2
  first = (layout.bearing(sector) - half_width).floor_mod(360)
  starts_inside = (@from - first).floor_mod(360) <= 2 * half_width

  // These name the degree that they share.
  prove covers(layout.sectors, sector, first)
  prove if starts_inside { lists(self, @from) and covers(layout.sectors, sector, @from) }
  @has(first) or starts_inside
}

// A sector reaches the beach if its middle is open, and none of it is blocked.
fn Beach.admits(self, layout: Layout, sector: Size) -> Bool {
  require sector < layout.sectors
  claim result == reaches(self, layout.sectors, sector)

  middle = layout.bearing(sector)
  @open.any(arc => arc.has(middle)) and not @blocked.any(arc => arc.overlaps(layout, sector))
}

// Which of a layout's sectors reach a beach. It's worked out once for all of a file's grids.
pub type Exposure { pub readonly beach: Beach, pub readonly layout: Layout, admitted: List<Bool> }
  claim @admitted.size == @layout.sectors
  claim every sector, is_admitted in @admitted {
    is_admitted == reaches(@beach, @layout.sectors, sector)
  }

  // Otherwise a mistake in a beach's arcs would look like a flat day.
  claim is_reachable(@beach, @layout.sectors)

// None of a layout's sectors reaches the beach with this name.
pub data Unreachable { name: Text }

pub fn Exposure.new(beach: Beach, layout: Layout) -> Exposure {
  claim succeeds == is_reachable(beach, layout.sectors)
  claim if succeeds { result.beach == beach and result.layout == layout }

  admitted = List.filled_by(layout.sectors, sector => beach.admits(layout, sector))
  if not admitted.has(true) { fail Unreachable { name: beach.name } }
  Exposure { beach, layout, admitted }
}

// Returns the energy that the beach gets from each cell.
pub fn Exposure.arriving(self, sea: Grid) -> List<Energy> {
  require sea.layout.sectors == @layout.sectors
  claim result.size == sea.cells.size
  claim every cell, energy in result {
    energy
      == if reaches(@beach, @layout.sectors, cell % @layout.sectors) { sea.cells[cell] } else { 0 }
  }

  // A beach gets no energy from directions listed as blocked.
  claim every cell, energy in result {
    if is_blocked(@beach, @layout.sectors, cell % @layout.sectors) { energy == 0 }
  }

  List.filled_by(sea.cells.size, cell => {
    if @admitted[cell % @layout.sectors] { sea.cells[cell] } else { 0 }
  })
}
