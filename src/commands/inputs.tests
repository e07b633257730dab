// Packed files and lists of beaches for the tests in this folder.
import time
import ../grid { Energy, Grid, Layout }
import ../samples { packed_by_old_packer, packed_exactly }
import ../seas { cell_at, drawn }

// One grid, as the old packer packs it. The periods are in tenths of a second.
pub fn packed_grid(time: u32, periods: [u16], rows: [Str]) -> List<u8> {
  sea = drawn(rows)
  layout = Layout { ..sea.layout, periods }
  packed_by_old_packer(layout, [Grid { layout, time, cells: sea.cells }])
}

// Each grid is its time, and the bearing, period in tenths and energy of each cell that has any.
pub fn packed_cells(layout: Layout, grids: [(Str, List<(Int, u16, Energy)>)]) -> List<u8> {
  packed_exactly(layout, grids.map(((written, filled)) => {
    var cells: List<Energy> = List.filled(layout.periods.size * layout.sectors, 0)
    for (bearing, tenths, energy) in filled { cells[cell_at(layout, bearing, tenths)] = energy }
    moment = time.parse(written) else panic("it's a time")
    Grid { layout, time: u32(moment.seconds()), cells }
  }))
}

// 36 sectors, which are empty but for the one at 90°.
pub fn easterly() -> List<u8> {
  packed_grid(1_799_323_200, [120], ["{"0 ".repeat(9)}100{" 0".repeat(26)}"])
}

pub const north_and_south = "North: open 315-45\nSouth: open 135-225\n"

pub const three_beaches = """
  Main Beach: open 20-160, blocked 85-95
  The Point: open 320-10
  Back Beach: open 110-220
  """
