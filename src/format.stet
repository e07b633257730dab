// FORMAT.md in the words of claims: what a packed file holds, or what's wrong with it. None of this
// is built into the program, and it shares no code with the unpacker that's proved against it.
import crc
import ./grid { Grid, Layout }
import ./packed { Damage }

pub spec data StoredLayout { sectors: Int, periods: List<Int> }
pub spec data StoredGrid { time: Int, cells: List<Int> }
pub spec data StoredFile { layout: StoredLayout, grids: List<StoredGrid> }

// Some cells, and the bytes that follow them.
pub spec data Cells { cells: List<Int>, rest: List<u8> }

pub spec fn as_stored(layout: Layout) -> StoredLayout {
  StoredLayout { sectors: layout.sectors, periods: layout.periods }
}

pub spec fn StoredGrid.is_read_as(self, sea: Grid) -> Bool {
  sea.time == @time and sea.cells == @cells
}

pub spec fn contents(file: [u8]) -> StoredFile fails Damage {
  body = body_of(file)
  layout = layout_at(body)
  StoredFile { layout, grids: grids_in(body[3 + 2 * layout.periods.size..], layout) }
}

// A good file with any one byte changed is never read as a different sea.
pub proof fn changed_byte_is_refused(file: [u8], at: Int, byte: u8) {
  require contents(file) succeeds
  require 0 <= at < file.size and byte != file[at]
  claim contents(file.with_item_at(at, byte)) fails :not_packed | :bad_checksum

  end = file.size - 4
  if at < end { crc.crc32_shows_change(0, file[..end], at, byte) }
}

// What's between the magic number and the checksum.
pub spec fn body_of(file: [u8]) -> [u8] fails Damage {
  if not file.starts_with("SWG1") { fail :not_packed }
  if file.size < 8 { fail :truncated }
  end = file.size - 4
  if u32_at(file, end) != crc.crc32_of(0, file[..end]) { fail :bad_checksum }
  file[4..end]
}

pub spec fn layout_at(body: [u8]) -> StoredLayout fails Damage {
  claim if succeeds { 3 + 2 * result.periods.size <= body.size }

  if body.size < 3 or body.size < 3 + 2 * body[2] { fail :truncated }
  sectors = u16_at(body, 0)
  periods = range_list(0, body[2]).map(row => u16_at(body, 3 + 2 * row))
  if sectors == 0 or 360 % sectors != 0 { fail :bad_layout }
  if periods.size == 0 or periods[0] == 0 { fail :bad_layout }
  if any row in 1..periods.size { periods[row] <= periods[row - 1] } { fail :bad_layout }
  StoredLayout { sectors, periods }
}

pub spec fn grids_in(bytes: [u8], layout: StoredLayout) -> List<StoredGrid> fails Damage {
  decreases bytes.size

  if bytes.size == 0 { return [] }
  if bytes.size < 4 { fail :truncated }
  first = rows_at(bytes[4..], layout.sectors, layout.periods.size)
  [StoredGrid { time: u32_at(bytes, 0), cells: first.cells }] + grids_in(first.rest, layout)
}

pub spec fn rows_at(bytes: [u8], sectors: Int, rows: Int) -> Cells fails Damage {
  decreases rows
  claim if succeeds { result.rest.size <= bytes.size }

  if rows <= 0 { return Cells { cells: [], rest: bytes } }
  first = row_at(bytes, sectors)
  others = rows_at(first.rest, sectors, rows - 1)
  Cells { cells: first.cells + others.cells, rest: others.rest }
}

pub spec fn row_at(bytes: [u8], sectors: Int) -> Cells fails Damage {
  claim if succeeds { result.rest.size <= bytes.size }

  if bytes.size < 2 { fail :truncated }
  scale = u16_at(bytes, 0)
  if scale == 0 { return Cells { cells: zeros(sectors), rest: bytes[2..] } }
  codes_at(bytes[2..], scale, sectors)
}

// The codes that fill a row's last `room` cells.
pub spec fn codes_at(bytes: [u8], scale: Int, room: Int) -> Cells fails Damage {
  decreases bytes.size
  claim if succeeds { result.rest.size <= bytes.size }

  if room <= 0 { return Cells { cells: [], rest: bytes } }
  if bytes.size < 1 { fail :truncated }
  if bytes[0] > 0 {
    others = codes_at(bytes[1..], scale, room - 1)
    return Cells { cells: [bytes[0] * scale] + others.cells, rest: others.rest }
  }

  if bytes.size < 2 { fail :truncated }
  if bytes[1] == 0 or bytes[1] > room { fail :bad_skip }
  others = codes_at(bytes[2..], scale, room - bytes[1])
  Cells { cells: zeros(bytes[1]) + others.cells, rest: others.rest }
}

pub spec fn zeros(count: Int) -> List<Int> { range_list(0, max(count, 0)).map(_ => 0) }

spec fn u16_at(bytes: [u8], at: Int) -> Int {
  (bytes.get(at) else 0) + 256 * (bytes.get(at + 1) else 0)
}

spec fn u32_at(bytes: [u8], at: Int) -> Int { u16_at(bytes, at) + 65_536 * u16_at(bytes, at + 2) }
