// Made-up grids and beaches, on which the commands are compared with their models.
import random { Rng }
import ./event_model { Season }
import ./grid { Energy, Grid, Layout }
import ./model { Clause, ListedBeach, offshore }
import ./report_model { Survey }
import ./seas { pick }

// Makes up some grids and beaches. Each row can be packed exactly.
pub fn random_survey(edit rng: Rng) -> Survey {
  periods: List<u16> = [69, 70, 95, 119, 120, 130]
  layout = Layout {
    sectors: pick(edit rng, [1, 5, 8, 12, 24]),
    periods: periods[..pick(edit rng, [1, 2, 3, 4, 5, 5, 6, 6])],
  }

  var grids = List<Grid>()
  for _ in 0..rng.below(5) {
    seconds = u32(pick(edit rng, [0, 3600, 1_800_000_000, 4_294_967_295]))
    scale = pick(edit rng, [1, 1, 300, 65_535])
    cells: List<Energy> = List.filled_by(layout.periods.size * layout.sectors, _ => {
      scale * pick(edit rng, [0, 0, 0, 0, 1, 1, 2, 30, 60, 255])
    })

    grids.push(Grid { layout, time: seconds, cells })
  }

  Survey { layout, grids, beaches: random_beaches(edit rng) }
}

// Makes up sparse seas with many ties, whose times and peaks are often just at a rule's limit.
pub fn random_season(edit rng: Rng) -> Season {
  periods: List<u16> = [60, 80, 90, 100, 101, 120, 150, 200]
  layout = Layout {
    sectors: pick(edit rng, [1, 2, 5, 8, 12, 24, 36]),
    periods: periods[..pick(edit rng, [2, 6, 8, 8])],
  }

  gap = pick(edit rng, [1, 2, 6, 240])
  var grids = List<Grid>(), now = pick(edit rng, [0, 1_800_000_000, 4_280_000_000])
  for _ in 0..rng.below(14) {
    var cells: List<Energy> = List.filled(layout.periods.size * layout.sectors, 0)
    for _ in 0..rng.below(9) {
      cells[rng.below(cells.size)] = pick(edit rng, [2, 50, 50, 100, 250])
    }

    grids.push(Grid { layout, time: u32(now), cells })
    now += pick(edit rng, [1, 1800, 3600, 3600, gap * 3600 - 1, gap * 3600, gap * 3600 + 1])
  }

  beaches = random_beaches(edit rng).filter(beach => beach.is_reached(layout))
  Season {
    layout,
    grids,
    beaches: beaches + [ListedBeach { ..offshore, name: "Open" }],
    least: pick(edit rng, [1, 1, 50, 51, 100, 250, 300]),
    gap,
  }
}

fn random_beaches(edit rng: Rng) -> List<ListedBeach> {
  List.filled_by(1 + rng.below(4), number => ListedBeach {
    name: "Beach{9 - number}",
    clauses: random_clauses(edit rng),
    wrap: if rng.below(2) == 0 { 1 + rng.below(90) } else { none },
  })
}

// A block seldom falls on an open arc's end by chance, so some are put on one, or just beside it.
fn random_clauses(edit rng: Rng) -> List<Clause> {
  var clauses = List.filled_by(1 + rng.below(4), _ => random_clause(edit rng))
  for arc in clauses.filter(clause => clause.kind == "open") {
    if rng.below(2) == 0 { continue }
    degree = arc.from + pick(edit rng, [0, arc.length]) + pick(edit rng, [-1, 0, 0, 1])
    clauses.push(Clause { kind: "blocked", from: degree.floor_mod(360), length: 0 })
  }

  clauses
}

fn random_clause(edit rng: Rng) -> Clause {
  is_open = rng.below(3) > 0
  Clause {
    kind: if is_open { "open" } else { "blocked" },
    from: rng.below(360),
    length: rng.below(if is_open { 360 } else { 60 }),
  }
}
