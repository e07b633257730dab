// The new unpacker. It reads a grid at a time, since a small file can hold many large, calm grids.
import crc
import cursor { Cursor }
import ./grid { Energy, Grid, Layout, Periods, Sectors }

const magic = "SWG1"
const checksum_size = 4

pub table Damage | message: LogLine {
  not_packed     | "it isn't a packed grid file"
  bad_checksum   | "its checksum is wrong, so it's damaged or cut short"
  bad_layout     | "its sectors or periods aren't valid"
  bad_skip       | "a run of zeros is empty or passes the end of its row"
  truncated      | "it ends partway through its header or a grid"
}

Damage is Shown {
  fn text(self) -> LogLine { @message }
}

pub type Reader { pub readonly layout: Layout, input: Cursor }

pub fn Reader.open(file: [u8]) -> Reader {
  var input = cursor.new(checked_body(file))
  layout = read_layout(edit input) catch cursor.Error(_) { fail Damage.truncated }
  Reader { layout, input }
}

// Returns none after the last grid.
pub fn Reader.next_grid(edit self) -> Grid? {
  if @input.is_at_end() { return none }
  read_grid(edit @input, @layout) catch cursor.Error(_) { fail Damage.truncated }
}

// Returns what's between the magic number and the checksum.
fn checked_body(file: [u8]) -> [u8] {
  if not file.starts_with(magic) { fail Damage.not_packed }
  end = file.size - checksum_size
  if end < magic.size { fail Damage.truncated }
  if file.le32(end) != crc.crc32(0, file[..end]) { fail Damage.bad_checksum }
  file[magic.size..end]
}

fn read_layout(edit input: Cursor) -> Layout {
  sectors = input.le16()
  rows = input.u8()
  var periods = List<u16>()
  for _ in 0..rows { periods.push(input.le16()) }

  Layout {
    sectors: Sectors.of(sectors) else fail Damage.bad_layout,
    periods: Periods.of(periods) else fail Damage.bad_layout,
  }
}

fn read_grid(edit input: Cursor, layout: Layout) -> Grid {
  time = input.le32()
  var cells = List<Energy>()
  for _ in layout.periods { read_row(edit input, layout.sectors, edit cells) }
  Grid { layout, time, cells }
}

fn read_row(edit input: Cursor, sectors: Sectors, edit cells: List<Energy>) {
  end = cells.size + sectors
  scale = Int(input.le16())
  if scale == 0 { cells.grow_to(end, 0) }

  while cells.size < end {
    level = input.u8()
    if level > 0 {
      cells.push(scale * level)
    } else {
      zeros = input.u8()
      if zeros == 0 or zeros > end - cells.size { fail Damage.bad_skip }
      cells.grow_by(zeros, 0)
    }
  }
}
