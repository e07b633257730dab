// Wave energy by period and direction. The limits here are the packed format's (FORMAT.md).
import time { Timestamp }

pub const max_energy = 255 * 65_535
const max_rows = 255

pub type Energy = Int where 0 <= it <= max_energy
pub type Seconds = Decimal(1)

// How many equal parts the compass is cut into. Sector 0 is centred on north.
pub type Sectors = Int where 1 <= it <= 360 and 360 % it == 0

// Each row's period, in tenths of a second.
pub type Periods = List<u16>
  where 1 <= it.size <= max_rows and it[0] > 0 and every row in 1..it.size { it[row - 1] < it[row] }

pub data Layout { sectors: Sectors, periods: Periods }

// The cells are stored one row after another, and the time is in seconds since 1970.
pub data Grid { layout: Layout, time: u32, cells: List<Energy> }
  where cells.size == layout.periods.size * layout.sectors

pub fn timestamp_of(seconds: u32) -> Timestamp { Timestamp.of(Moment.from_seconds(seconds)) }
pub fn Grid.timestamp(self) -> Timestamp { timestamp_of(@time) }

// The middle of a sector, in degrees clockwise from north.
pub fn Layout.bearing(self, sector: Size) -> Int { sector * (360 / @sectors) }

pub fn Layout.period_of(self, cell: Size) -> Seconds {
  // The report's claims call this too, so it says which row a cell is in without dividing.
  claim every row, tenths in @periods {
    if row * @sectors <= cell < (row + 1) * @sectors { result.units == tenths }
  }

  Seconds.units(@periods[cell / @sectors])
}
