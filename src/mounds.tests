import random
import ./seas { cell_after, drawn, patchy_sea, random_sea, sea_of, turned }

// Letters the mounds in the order that they're met, with a dot for each empty cell.
fn lettered(rows: [Str]) -> Text {
  sea = drawn(rows)
  var letters = Map<Size, u8>(), picture = ""
  for cell, peak in peak_of_each_cell(sea, 0) {
    if cell > 0 and cell % sea.layout.sectors == 0 { picture.push('/') }
    next = u8('a' + letters.size)
    picture.push(if sea.cells[cell] == 0 { '.' } else { letters.get_or_insert(peak, next) })
  }

  picture
}

test "overlapping mounds are cut at the valley, which goes to the steeper side" {
  expect lettered(["0 50 90 40 10 60 70 0"]) == ".aaabbb."
  expect lettered(["0 90 5 5 70 0"]) == ".aabb."
}

test "a dip to three quarters of the lower peak is only a ripple" {
  expect lettered(["0 200 75 100 0"]) == ".aaa."
  expect lettered(["0 200 74 100 0"]) == ".aab."
}

test "a ripple in a valley doesn't bridge it" {
  expect lettered(["0 90 19 20 18 80 0 0"]) == ".aaabb.."
}

test "a mound across north is one mound" {
  expect lettered(["90 40 0 0 0 40"]) == "aa...a"
  expect lettered(["90 40 0 0 40 90"]) == "aa..aa"
  expect lettered(["80 90 0 0 0 90"]) == "aa...a"
  expect lettered(["0 0 0 90", "90 0 0 0"]) == "...a/a..."
}

test "a slope across north goes to its own peak, however many sectors there are" {
  sectors = each(List.filled_by(356, at => at + 5).filter(count => 360 % count == 0))
  var cells = List.filled(sectors, 0)
  clockwise = each(1, -1)
  first = each(-3..=3)
  places = List.filled_by(3, step => (first + clockwise * step).floor_mod(sectors))
  for step, energy in [90, 20, 60] { cells[places[step]] = energy }
  peaks = peak_of_each_cell(sea_of(sectors, cells), 0)
  expect places.map(cell => Int(peaks[cell])) == [places[0], places[0], places[2]]
}

test "a real valley at north still divides" { expect lettered(["5 90 0 0 0 80"]) == "aa...b" }
test "the shortest and longest periods don't touch" { expect lettered(["9", "0", "9"]) == "a/./b" }

test "of equal neighbours, a cell goes up to the first in a fixed order" {
  // The cell is the middle one of nine, and each neighbour is taken away once it has been chosen.
  var cells: List<Int> = [9, 9, 9, 9, 1, 9, 9, 9, 9]
  for expected in [3, 5, 7, 1, 6, 8, 0, 2] {
    expect step_uphill(sea_of(3, cells), 4) == expected
    cells[expected] = 0
  }
}

test "turning the sea turns its mounds, ties and all" {
  var rng = random.new(1)
  for _ in 0..2_000 {
    sea = sea_of(12, List.filled_by(36, _ => Int(rng.below(5))))
    turn = 1 + rng.below(11)
    peaks = peak_of_each_cell(sea, 0)
    for cell, peak in peak_of_each_cell(turned(sea, turn), 0) {
      expect cell_after(sea.layout, peak, turn) == peaks[cell_after(sea.layout, cell, turn)]
    }
  }
}

// The cells that touch this one, worked out afresh from README.md.
fn around(sea: Grid, cell: Int) -> List<Int> {
  width = sea.layout.sectors
  var found = List<Int>()
  for row in max(cell / width - 1, 0)..min(cell / width + 2, sea.layout.periods.size) {
    for turn in -1..=1 { found.push(row * width + (cell + turn).floor_mod(width)) }
  }

  found
}

fn flooded(sea: Grid, start: Int, is_high_enough: fn(Int) -> Bool) -> List<Int> {
  var reached: List<Int> = [start], done = 0
  while done < reached.size {
    for other in around(sea, reached[done]) {
      if is_high_enough(sea.cells[other]) { reached.push_unique(other) }
    }

    done += 1
  }

  reached
}

// All that can be reached from a cell without going under three quarters of its energy.
fn crest_of(sea: Grid, background: Int, start: Int) -> List<Int> {
  flooded(sea, start, energy => energy > background and 4 * energy >= 3 * sea.cells[start])
}

test "mounds are just what flooding and climbing find" (seed: u64) {
  var rng = random.new(seed)
  for _ in 0..20 {
    sea = random_sea(edit rng)
    background = rng.below(3)
    peaks = peak_of_each_cell(sea, background)
    for cell, energy in sea.cells {
      if energy <= background {
        expect peaks[cell] == cell
        continue
      }

      // A crest with nothing stronger on it has a peak of its own. Any other is part of a slope.
      crest = crest_of(sea, background, cell)
      if crest.all(other => sea.cells[other] <= energy) {
        expect crest.has(peaks[cell]) and crest.all(other => peaks[other] == peaks[cell])
      } else {
        expect sea.cells[peaks[cell]] > energy
      }

      nearby = around(sea, cell)
      steepest = nearby.filter(other => nearby.all(rival => sea.cells[rival] <= sea.cells[other]))
      expect steepest.has(cell) or steepest.any(other => peaks[other] == peaks[cell])
    }
  }
}

test "cells outside a patch never change its mounds or their peaks" (seed: u64) {
  var rng = random.new(seed)
  for _ in 0..50 {
    sea = patchy_sea(edit rng)
    background = rng.below(3)
    start = rng.below(sea.cells.size)
    if sea.cells[start] <= background { continue }
    patch = flooded(sea, start, energy => energy > background)

    // All the rest is drawn again, but what touches the patch stays in the background.
    var cells = List<Int>()
    for cell, energy in sea.cells {
      limit = if around(sea, cell).any(other => patch.has(other)) { background } else { 6 }
      cells.push(if patch.has(cell) { energy } else { rng.below(limit + 1) })
    }

    peaks = peak_of_each_cell(sea, background)
    later_peaks = peak_of_each_cell(sea_of(sea.layout.sectors, cells), background)
    for cell in patch { expect later_peaks[cell] == peaks[cell] }
  }
}
