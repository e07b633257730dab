import ./legacy { Legacy }
import ./samples { Packable, record_of, sample_body, sample_cells, sample_grid, sealed }

test "the unpackers agree on whatever the old packer writes" (grids: List<(u32, [Packable?; 12])>) {
  records =
    grids.map(((time, cells)) => Record { time, cells: cells.map(cell => u32(cell else 0)) })
  file = Legacy.pack(Header { sectors: 6, periods: [80, 120] }, records)
  checked = check(file)
  expect checked.cell_count() == 12 * grids.size

  times = checked.each_grid().map(next => next.time)
  expect times == records.map(record => record.time)

  // The second reading hands out the old unpacker's cells too.
  var unpacker = Unpacker.open(file)
  for next in checked.each_grid() { expect unpacker.next_record() == record_of(next) }
}

test "the unpackers agree on the widest rows, wherever a long run of zeros ends" {
  var cells = List.filled(720, u32(0))
  cells[each(0, 254, 255, 256, 359, 360, 719)] = 16_711_425
  file = Legacy.pack(Header { sectors: 360, periods: [80, 120] }, [Record { time: 0, cells }])
  expect check(file).each_grid().map(next => next.cells.map(cell => u32(cell))) == [cells]
}

test "the unpackers agree on rows whose scale is larger than it needs to be" {
  scale: u16 = each(1, 300, 65_535)
  (low, high) = (u8(scale % 256), u8(scale / 256))
  file = sealed([2, 0, 2, 50, 0, 80, 0, 0, 0, 0, 0, low, high, 0, 1, 0, 1, low, high, 2, 30])
  expect check(file).each_grid().map(next => next.cells.map(cell => Int(cell)))
    == [[0, 0, 2 * Int(scale), 30 * Int(scale)]]
}

// They agree if both read the same cells, or if both refuse the file.
fn both_agree(file: [u8]) -> Bool {
  _ = check(file) catch e { return e is Damage(_) }
  true
}

test "the unpackers agree whichever byte is changed, even under a right checksum" {
  for at in 0..sample_body.size {
    expect both_agree(sealed(sample_body[..at]))
    for byte in 0..256 {
      var body = copy sample_body
      body[at] = u8(byte)
      expect both_agree(sealed(body))
    }
  }
}

fn complaint(file: [u8]) -> Text? {
  _ = check(file) catch e { return "{e}" }
  none
}

test "a difference in any one cell is found" {
  at = each(0..12)
  var cells = copy sample_cells
  cells[at] += 1
  Legacy.next_record.answer_next(Record { time: 3600, cells })
  place = "grid 1, row {at / 4 + 1}, column {at % 4 + 1}"
  expect complaint(sealed(sample_body)) == "{place}: new {sample_cells[at]}, old {cells[at]}"
}

test "a difference is found in whichever grid it is, even if the grids repeat" {
  (number, at) = (each(1, 2, 3, 300), each(0, 11))
  file = sealed(sample_body + List.filled(299, sample_grid).flat_map(bytes => bytes))
  for _ in 1..number {
    Legacy.next_record.answer_next(Record { time: 3600, cells: sample_cells })
  }

  var cells = copy sample_cells
  cells[at] += 1
  Legacy.next_record.answer_next(Record { time: 3600, cells })
  place = "grid {number}, row {at / 4 + 1}, column {at % 4 + 1}"
  expect complaint(file) == "{place}: new {sample_cells[at]}, old {cells[at]}"
}

test "a different time or size is found" {
  Legacy.next_record.answer_next(Record { time: 0, cells: sample_cells })
  expect check(sealed(sample_body)) fails :in_grid(1, :time)
  Legacy.next_record.answer_next(Record { time: 3600, cells: sample_cells + [0] })
  expect check(sealed(sample_body)) fails :in_grid(1, :cell_count)
}

test "a different layout is found" {
  Legacy.header.answer_next(
    each(
      Header { sectors: 4, periods: [50, 100, 301] },
      Header { sectors: 6, periods: [50, 100, 300] },
    )
  )
  expect check(sealed(sample_body)) fails :layout
}

test "a grid too few or too many is found" {
  Legacy.next_record.answer_next(none)
  expect check(sealed(sample_body)) fails :grid_count
  Legacy.next_record.answer_next(Record { time: 3600, cells: sample_cells })
  expect check(sealed(sample_body)) fails :grid_count
}

test "a file that only one unpacker refuses is a disagreement" {
  cut_short = sealed(sample_body[..20])
  expect check(cut_short) fails :truncated
  Legacy.next_record.answer_next(none)
  expect check(cut_short) fails :only_new_refuses(:truncated)
  Legacy.next_record.answer_next(glue.LibraryError { message: "no" })
  expect check(sealed(sample_body)) fails :only_old_refuses("no")
}

test "each disagreement says what differs" {
  expect "{Disagreement.only_new_refuses(:not_packed)}"
    == "only the new one refuses it: it isn't a packed grid file"
  expect "{Disagreement.only_old_refuses("no")}" == "only the old one refuses it: no"
  expect "{Disagreement.layout}" == "the sectors or periods differ"
  expect "{Disagreement.grid_count}" == "the number of grids differs"
  expect "{Disagreement.in_grid(2, :time)}" == "the time of grid 2 differs"
  expect "{Disagreement.in_grid(2, :cell_count)}" == "the size of grid 2 differs"
}
