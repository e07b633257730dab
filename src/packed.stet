// The new unpacker. It reads a grid at a time, since a small file can hold many large, calm grids.
import crc
import cursor { Cursor }
import ./format {
  StoredGrid, as_stored, body_of, codes_at, contents, grids_in, layout_at, row_at, rows_at,
}
import ./grid { Energy, Grid, Layout, Periods, Sectors }

const magic = "SWG1"
const checksum_size = 4

pub table Damage | message: LogLine {
  not_packed     | "it isn't a packed grid file"
  bad_checksum   | "its checksum is wrong, so it's damaged or cut short"
  bad_layout     | "its sectors or periods aren't valid"
  bad_skip       | "a run of zeros is empty or passes the end of its row"
  truncated      | "it ends partway through its header or a grid"
}

Damage is Shown {
  fn text(self) -> LogLine { @message }
}

pub type Reader { pub readonly layout: Layout, input: Cursor }

// The grids that are still to be read, or the damage that's in the way.
pub spec fn Reader.remaining(self) -> List<StoredGrid> fails Damage {
  grids_in(@input.rest, as_stored(@layout))
}

pub fn Reader.open(file: [u8]) -> Reader {
  claim (contents(file) succeeds) == (succeeds and result.remaining() succeeds)
  claim if contents(file) returns stored {
    succeeds and as_stored(result.layout) == stored.layout and result.remaining() == stored.grids
  }

  var input = cursor.new(checked_body(file))
  layout = read_layout(edit input) catch cursor.Error(_) { fail Damage.truncated }
  Reader { layout, input }
}

// Returns none after the last grid.
pub fn Reader.next_grid(edit self) -> Grid? {
  claim @layout == old @layout
  claim ((old self).remaining() succeeds) == (succeeds and @remaining() succeeds)
  claim if succeeds and result is none { (old self).remaining() == [] and @remaining() == [] }
  claim if succeeds and result is some(sea) {
    sea.layout == @layout
      and if @remaining() returns later {
        (old self).remaining() == [StoredGrid { time: sea.time, cells: sea.cells }] + later
      }
  }

  if @input.is_at_end() { return none }
  read_grid(edit @input, @layout) catch cursor.Error(_) { fail Damage.truncated }
}

// Returns what's between the magic number and the checksum.
fn checked_body(file: [u8]) -> [u8] {
  claim succeeds == (body_of(file) succeeds)
  claim if succeeds { result == body_of(file) }

  if not file.starts_with(magic) { fail Damage.not_packed }
  end = file.size - checksum_size
  if end < magic.size { fail Damage.truncated }
  if file.le32(end) != crc.crc32(0, file[..end]) { fail Damage.bad_checksum }
  file[magic.size..end]
}

fn read_layout(edit input: Cursor) -> Layout {
  spec body = (old input).rest
  claim succeeds == (layout_at(body) succeeds)
  claim if succeeds {
    as_stored(result) == layout_at(body) and input.rest == body[3 + 2 * result.periods.size..]
  }

  sectors = input.le16()
  rows = input.u8()
  var periods = List<u16>()
  for _ in 0..rows { periods.push(input.le16()) }

  Layout {
    sectors: Sectors.of(sectors) else fail Damage.bad_layout,
    periods: Periods.of(periods) else fail Damage.bad_layout,
  }
}

fn read_grid(edit input: Cursor, layout: Layout) -> Grid {
  time = input.le32()
  Grid { layout, time, cells: read_rows(edit input, layout) }
}

fn read_rows(edit input: Cursor, layout: Layout) -> List<Energy> {
  spec whole = rows_at((old input).rest, layout.sectors, layout.periods.size)
  claim succeeds == (whole succeeds)
  claim if succeeds { result == whole.cells and input.rest == whole.rest }

  var cells = List<Energy>()
  for row in 0..layout.periods.size {
    spec left = rows_at(input.rest, layout.sectors, layout.periods.size - row)

    invariant (whole succeeds) == (left succeeds)
    invariant if whole succeeds {
      whole.cells == cells + left.cells and whole.rest == left.rest
    }

    read_row(edit input, layout.sectors, edit cells)
  }

  cells
}

fn read_row(edit input: Cursor, sectors: Sectors, edit cells: List<Energy>) {
  spec whole = row_at((old input).rest, sectors)
  claim succeeds == (whole succeeds)
  claim if succeeds {
    cells == old cells + whole.cells and input.rest == whole.rest
  }

  end = cells.size + sectors
  scale = Int(input.le16())
  if scale == 0 { cells.grow_to(end, 0) }

  while cells.size < end {
    spec left = codes_at(input.rest, scale, end - cells.size)

    invariant (whole succeeds) == (left succeeds)
    invariant if whole succeeds {
      old cells + whole.cells == cells + left.cells and whole.rest == left.rest
    }

    level = input.u8()
    if level > 0 {
      cells.push(scale * level)
    } else {
      zeros = input.u8()
      if zeros == 0 or zeros > end - cells.size { fail Damage.bad_skip }
      cells.grow_by(zeros, 0)
    }
  }
}
