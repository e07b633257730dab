// Checks the new unpacker against the old one, cell by cell.
import glue
import ./format { StoredGrid, as_stored, contents }
import ./grid { Grid, Layout }
import ./legacy { Header, Legacy, Record, Unpacker }
import ./packed { Damage, Reader }

// Grids, rows and columns are counted from 1 here, as people count them.
pub type Disagreement =
  | only_new_refuses(Damage)
  | only_old_refuses(message: Text)
  | layout
  | grid_count
  | in_grid(number: Int, Difference)

pub type Difference =
  | time
  | cell_count
  | cell(row: Int, column: Int, new_energy: Int, old_energy: Int)

Disagreement is Shown {
  fn text(self) -> LogLine {
    match self {
      :only_new_refuses(damage) => "only the new one refuses it: {damage}"
      :only_old_refuses(message) => "only the old one refuses it: {message}"
      :layout => "the sectors or periods differ"
      :grid_count => "the number of grids differs"
      :in_grid(number, :time) => "the time of grid {number} differs"
      :in_grid(number, :cell_count) => "the size of grid {number} differs"
      :in_grid(number, :cell(row, column, new_energy, old_energy)) =>
        "grid {number}, row {row}, column {column}: new {new_energy}, old {old_energy}"
    }
  }
}

// A file that both unpackers have read to its end, with the same results.
pub type CheckedFile {
  pub readonly layout: Layout,
  pub readonly grid_count: Size,
  pub readonly times: List<u32>,
  bytes: [u8],
}
  claim contents(@bytes) returns stored
    and stored.layout == as_stored(@layout)
    and stored.grids.size == @grid_count
    and has_times(stored.grids, @times)

spec fn has_times(grids: [StoredGrid], times: [u32]) -> Bool {
  times.size == grids.size and every index, stored in grids { times[index] == stored.time }
}

pub spec fn CheckedFile.grids(self) -> List<StoredGrid> {
  if contents(@bytes) returns stored { stored.grids } else { [] }
}

pub spec fn CheckedFile.has_grid_at(self, index: Int, sea: Grid) -> Bool {
  sea.layout == @layout and @grids().get(index) is some(stored) and stored.is_read_as(sea)
}

// The old unpacker's answer for this grid, counting from 0, had this time and exactly these cells.
pub spec fn old_unpacker_gave(index: Int, stored: StoredGrid) -> Bool {
  calls = Legacy.next_record.calls
  0 <= index < calls.size
    and calls[index].result is some(some(record))
    and record.time == stored.time
    and record.cells.size == stored.cells.size
    and every cell, energy in stored.cells { record.cells[cell] == energy }
}

// The old unpacker was given this file, and read the same layout, the same grids and no more.
spec fn old_unpacker_agreed(file: [u8], checked: CheckedFile) -> Bool {
  checked.bytes == file
    and Legacy.open.calls.size == 1
    and Legacy.open(file) returned _
    and (any Legacy.header(_) returned header {
      header.sectors == checked.layout.sectors and header.periods == checked.layout.periods
    })
    and (every index, stored in checked.grids() { old_unpacker_gave(index, stored) })
    and Legacy.next_record.calls.size == checked.grid_count + 1
    and last Legacy.next_record returned none
}

// Fails with Damage if both unpackers refuse the file, and with a Disagreement if they differ.
pub fn check(file: [u8]) -> CheckedFile {
  claim if succeeds { old_unpacker_agreed(file, result) }

  // A good file is never called damaged.
  claim if fails Damage(_) { contents(file) fails _ }

  read_side_by_side(file) catch e {
    match e {
      Damage(damage) if old_unpacker_accepts(file) => fail Disagreement.only_new_refuses(damage)
      Damage(damage) => fail damage
      glue.LibraryError(refusal) => fail Disagreement.only_old_refuses(refusal.message)
      Disagreement(disagreement) => fail disagreement
    }
  }
}

pub fn CheckedFile.cell_count(self) -> Int { @grid_count * @layout.periods.size * @layout.sectors }

// Unpacks the grids again, so that they never all have to be in memory.
pub fn CheckedFile.each_grid(self) -> Rereading {
  claim result.is_at(self, 0)

  Rereading { reader: Reader.open(@bytes) catch _ { panic("this header has been read before") } }
}

// The second reading of a checked file.
pub type Rereading { reader: Reader }
  claim @reader.remaining() succeeds

// What's still to come is the file's grids from this one on, counting from 0.
pub spec fn Rereading.is_at(self, file: CheckedFile, index: Int) -> Bool {
  @reader.layout == file.layout
    and 0 <= index <= file.grid_count
    and @reader.remaining() returns grids
    and grids == file.grids()[index..]
}

pub Rereading is Iterator {
  fn next(edit self) -> Grid? {
    // It gives the grids that were compared: all of them, once each and in order.
    claim every file: CheckedFile, index: Int {
      if (old self).is_at(file, index) {
        if result is some(sea) {
          file.has_grid_at(index, sea) and @is_at(file, index + 1)
        } else {
          index == file.grid_count
        }
      }
    }

    @reader.next_grid() catch _ { panic("this grid has been read before") }
  }
}

// The new unpacker goes first at each step, so the old one can only fail on what the new accepted.
fn read_side_by_side(file: [u8]) -> CheckedFile {
  claim if succeeds { old_unpacker_agreed(file, result) }
  claim if fails Damage(_) { contents(file) fails _ }

  var reader = Reader.open(file), unpacker = Unpacker.open(file), grid_count = 0
  if not is_same_layout(reader.layout, unpacker.header()) { fail Disagreement.layout }

  var times = List<u32>()
  spec var done = List<StoredGrid>()
  while reader.next_grid() is some(unpacked) {
    invariant done.size == grid_count and Legacy.next_record.calls.size == grid_count
    invariant has_times(done, times)
    invariant every index, stored in done { old_unpacker_gave(index, stored) }
    invariant (contents(file) succeeds) == (reader.remaining() succeeds)
    invariant if contents(file) returns stored { stored.grids == done + reader.remaining() }

    spec done += [StoredGrid { time: unpacked.time, cells: unpacked.cells }]
    grid_count += 1
    times.push(unpacked.time)
    record = unpacker.next_record() else fail Disagreement.grid_count
    if difference(unpacked, record) is some(found) { fail Disagreement.in_grid(grid_count, found) }
  }

  if unpacker.next_record() is not none { fail Disagreement.grid_count }
  CheckedFile { layout: reader.layout, grid_count, times, bytes: file }
}

fn old_unpacker_accepts(file: [u8]) -> Bool {
  var unpacker = Unpacker.open(file) catch _ { return false }
  loop {
    record = unpacker.next_record() catch _ { return false }
    if record is none { return true }
  }
}

fn is_same_layout(layout: Layout, header: Header) -> Bool {
  layout.sectors == header.sectors and layout.periods == header.periods
}

fn difference(unpacked: Grid, record: Record) -> Difference? {
  // No difference in a cell is missed, and none is made up.
  claim (result is none)
    == (unpacked.time == record.time
      and unpacked.cells.size == record.cells.size
      and every cell, energy in unpacked.cells { energy == record.cells[cell] })

  if unpacked.time != record.time { return :time }
  if unpacked.cells.size != record.cells.size { return :cell_count }

  sectors = unpacked.layout.sectors
  for cell, energy in unpacked.cells {
    if energy != record.cells[cell] {
      return :cell(cell / sectors + 1, cell % sectors + 1, energy, record.cells[cell])
    }
  }

  none
}
