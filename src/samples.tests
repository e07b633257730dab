// Packed files that are written by hand from FORMAT.md, for testing both unpackers.
import crc

// Puts the magic number before `body`, and the right checksum after it.
pub fn sealed(body: [u8]) -> List<u8> {
  var file = concat(["SWG1", body])
  file.put_le32(crc.crc32(0, file))
  file
}

pub const sample_body: List<u8> = [
  4, 0, 3, 50, 0, 100, 0, 44, 1,  // Four sectors, and rows for 5, 10 and 30 seconds.
  0x10, 0x0e, 0, 0,               // One hour into 1970.
  1, 0, 7, 0, 2, 255,             // A scale of 1, with two zeros skipped.
  0, 0,                           // An empty row.
  4, 0, 0, 1, 250, 3, 0, 1,       // A scale of 4, with a zero at each end.
]

// The sample's one grid, without the layout before it.
pub const sample_grid: List<u8> = sample_body[9..]

pub const sample_cells: List<u32> = [7, 0, 0, 255, 0, 0, 0, 0, 0, 1000, 12, 0]
