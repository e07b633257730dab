import ./samples { sample_body, sample_cells, sealed }

fn read_all(file: [u8]) -> List<Grid> {
  var reader = Reader.open(file), grids = List<Grid>()
  while reader.next_grid() is some(next) { grids.push(next) }
  grids
}

test "a file that was written by hand is read" {
  [only] = read_all(sealed(sample_body)) else panic("there's one grid")
  expect only.layout == Layout { sectors: 4, periods: [50, 100, 300] } and only.time == 3600
  expect only.cells.map(cell => u32(cell)) == sample_cells
}

test "a file may have no grids" { expect read_all(sealed([4, 0, 1, 50, 0])).is_empty() }

test "the largest level at the largest scale is the largest energy" {
  expect read_all(sealed([1, 0, 1, 50, 0, 0, 0, 0, 0, 255, 255, 255]))[0].cells == [16_711_425]
}

test "a file with any bit flipped, or cut short anywhere, is refused" {
  file = sealed(sample_body)
  for at in 0..file.size {
    expect read_all(file[..at]) fails _
    for bit in 0..8 {
      var flipped = copy file
      flipped[at] ^= u8(1 << bit)
      expect read_all(flipped) fails :not_packed | :bad_checksum
    }
  }
}

test "a right checksum doesn't excuse a bad layout" {
  expect read_all(sealed([0, 0, 1, 50, 0])) fails :bad_layout
  expect read_all(sealed([7, 0, 1, 50, 0])) fails :bad_layout
  expect read_all(sealed([4, 0, 0])) fails :bad_layout
  expect read_all(sealed([4, 0, 1, 0, 0])) fails :bad_layout
  expect read_all(sealed([4, 0, 2, 50, 0, 50, 0])) fails :bad_layout
  expect read_all(sealed([4, 0, 2, 50, 0])) fails :truncated
}

fn with_row(codes: [u8]) -> List<u8> { sealed(concat([[4, 0, 1, 50, 0, 0, 0, 0, 0, 1, 0], codes])) }

test "a right checksum doesn't excuse a bad row" {
  expect read_all(with_row([9, 0, 3]))[0].cells == [9, 0, 0, 0]
  expect read_all(with_row([9, 0, 4])) fails :bad_skip
  expect read_all(with_row([0, 0, 0, 4])) fails :bad_skip
  expect read_all(with_row([9, 0, 2])) fails :truncated
  expect read_all(with_row([9, 0, 3, 1])) fails :truncated
}
