// Packed files for tests. All but the old packer's are written by hand from FORMAT.md, so that they
// can test both unpackers.
import crc
import ./grid { Energy, Grid, Layout }
import ./legacy { Header, Legacy, Record }

// An energy that the old packer accepts.
pub type Packable = u32 where it <= 16_711_425

// Puts the magic number before `body`, and the right checksum after it.
pub fn sealed(body: [u8]) -> List<u8> {
  var file = concat(["SWG1", body])
  file.put_le32(crc.crc32(0, file))
  file
}

pub fn record_of(sea: Grid) -> Record {
  Record { time: sea.time, cells: sea.cells.map(cell => u32(cell)) }
}

pub fn packed_by_old_packer(layout: Layout, grids: [Grid]) -> List<u8> {
  header = Header { sectors: u16(layout.sectors), periods: layout.periods }
  Legacy.pack(header, grids.map(record_of))
}

// Unlike the old packer, this gives each row a scale that divides its cells, so none is rounded.
pub fn packed_exactly(layout: Layout, grids: [Grid]) -> List<u8> {
  var body = List<u8>()
  body.put_le16(u16(layout.sectors))
  body.push(u8(layout.periods.size))
  for period in layout.periods { body.put_le16(period) }

  for sea in grids {
    body.put_le32(sea.time)
    for row in sea.cells.chunks(layout.sectors) {
      scale = exact_scale(row)
      body.put_le16(u16(scale))
      if scale == 0 { continue }
      for energy in row {
        body.push(u8(energy / scale))
        if energy == 0 { body.push(1) }
      }
    }
  }

  sealed(body)
}

// The largest scale that fits in two bytes and divides every cell, or 0 for a row of zeros.
fn exact_scale(row: [Energy]) -> Int {
  var common = 0, parts = 1
  for energy in row { common = common.gcd(energy) }
  while common % parts != 0 or common / parts > 65_535 { parts += 1 }
  common / parts
}

pub const sample_body: List<u8> = [
  4, 0, 3, 50, 0, 100, 0, 44, 1,  // Four sectors, and rows for 5, 10 and 30 seconds.
  0x10, 0x0e, 0, 0,               // One hour into 1970.
  1, 0, 7, 0, 2, 255,             // A scale of 1, with two zeros skipped.
  0, 0,                           // An empty row.
  4, 0, 0, 1, 250, 3, 0, 1,       // A scale of 4, with a zero at each end.
]

// The sample's one grid, without the layout before it.
pub const sample_grid: List<u8> = sample_body[9..]

pub const sample_cells: List<u32> = [7, 0, 0, 255, 0, 0, 0, 0, 0, 1000, 12, 0]
