// Which directions reach a beach.
import ./grid { Energy, Grid, Layout }

// Degrees clockwise from north, which is both 0 and 360.
pub type Bearing = Int where 0 <= it <= 360

// An arc runs clockwise, and includes both of its ends.
pub data Arc { from: Bearing, to: Bearing }

pub data Beach { name: Text, open: List<Arc>, blocked: List<Arc> }

fn Arc.has(self, bearing: Int) -> Bool {
  length = if @from <= @to { @to - @from } else { @to + 360 - @from }
  (bearing - @from).floor_mod(360) <= length
}

// Whether any of the arc is within `reach` degrees of `bearing`.
fn Arc.is_near(self, bearing: Int, reach: Int) -> Bool {
  for offset in -reach..reach + 1 {
    if @has(bearing + offset) { return true }
  }

  false
}

// A sector reaches the beach if its middle is open, and none of it is blocked.
fn Beach.admits(self, layout: Layout, sector: Size) -> Bool {
  middle = layout.bearing(sector)
  half_width = 360 / layout.sectors / 2
  @open.any(arc => arc.has(middle)) and not @blocked.any(arc => arc.is_near(middle, half_width))
}

// Which of a layout's sectors reach a beach. It's worked out once for all of a file's grids.
pub type Exposure { pub readonly beach: Beach, pub readonly layout: Layout, admitted: List<Bool> }

pub fn Exposure.new(beach: Beach, layout: Layout) -> Exposure {
  admitted = List.filled_by(layout.sectors, sector => beach.admits(layout, sector))
  Exposure { beach, layout, admitted }
}

// Returns the energy that the beach gets from each cell.
pub fn Exposure.arriving(self, sea: Grid) -> List<Energy> {
  require sea.layout.sectors == @layout.sectors

  List.filled_by(sea.cells.size, cell => {
    if @admitted[cell % @layout.sectors] { sea.cells[cell] } else { 0 }
  })
}
