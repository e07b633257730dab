// These tests run the real C code.
import ./samples { Packable, sample_body, sample_cells, sealed }

const sample_header = Header { sectors: 4, periods: [50, 100, 300] }

fn pack_row(cells: [u32]) -> List<u8> {
  Legacy.pack(Header { sectors: u16(cells.size), periods: [100] }, [Record { time: 0, cells }])
}

fn first_cells(file: [u8]) -> List<u32> {
  var unpacker = Unpacker.open(file)
  record = unpacker.next_record() else panic("the file has a grid")
  record.cells
}

test "the packer scales, rounds and skips as FORMAT.md says" {
  record = Record { time: 3600, cells: [7, 0, 0, 255, 0, 0, 0, 0, 1, 1001, 10, 0] }
  expect Legacy.pack(sample_header, [record]) == sealed(sample_body)
}

test "the unpacker reads a file that was written by hand" {
  var unpacker = Unpacker.open(sealed(sample_body))
  expect unpacker.header() == sample_header
  expect unpacker.next_record() == Record { time: 3600, cells: sample_cells }
  expect unpacker.next_record() is none
}

test "packing moves a cell by no more than half its row's scale" (row: [Packable; 6]) {
  cells = row.map(cell => u32(cell))
  scale = Int(cells.max() else 0).ceil_div(255)
  for at, cell in first_cells(pack_row(cells)) { expect 2 * (Int(cell) - cells[at]).abs() <= scale }
}

test "long runs of zeros and the strongest cell survive packing" {
  var cells = List.filled(360, u32(0))
  cells[each(0, 254, 255, 256, 359)] = 16_711_425
  expect first_cells(pack_row(cells)) == cells
}

test "the packer refuses what the format can't hold" {
  expect pack_row([16_711_426]) fails glue.LibraryError { message: "energy too large to pack" }
  expect Legacy.pack(sample_header, [Record { time: 0, cells: [1] }]) fails glue.LibraryError {
    message: "wrong number of cells",
  }

  header = each(
    Header { sectors: 0, periods: [50] },
    Header { sectors: 7, periods: [50] },
    Header { sectors: 4, periods: [] },
    Header { sectors: 4, periods: [50, 50] },
    Header { sectors: 4, periods: List.filled_by(257, row => u16(row + 1)) },
  )

  expect Legacy.pack(header, []) fails glue.LibraryError { message: "bad sectors or periods" }
}

test "the unpacker refuses a damaged file" {
  expect first_cells([]) fails glue.LibraryError { message: "not a packed grid file" }
  expect first_cells(sealed(sample_body)[..20]) fails glue.LibraryError { message: "bad checksum" }
  expect first_cells(sealed(sample_body[..20])) fails glue.LibraryError {
    message: "file ends early",
  }
}
