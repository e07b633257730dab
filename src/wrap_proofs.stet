// The proof that a wrap only adds to its own beach. None of it is built into the program.
part of comparison

// It has no more of any swell than `other` does, nor of the chop.
spec fn is_at_most(tally: Tally, other: Tally) -> Bool {
  tally.chop <= other.chop
    and tally.swells.size == other.swells.size
    and every swell, energy in tally.swells { energy <= other.swells[swell] }
}

proof fn less_in_each_cell(
  division: Division,
  less: [Energy],
  more: [Energy],
  low: Tally,
  high: Tally,
) {
  require less.size == more.size and every cell, energy in less { energy <= more[cell] }
  require is_split_by(division, less, low) and is_split_by(division, more, high)
  claim is_at_most(low, high)
}

// Adding wraps to some of the beaches never lowers their energy, never takes it above Offshore's,
// and changes nothing else.
pub proof fn wraps_only_add(sea: Grid, plain: [Exposure], wrapped: [Exposure]) {
  require plain.size == wrapped.size
  require every at, exposure in wrapped {
    exposure.layout == sea.layout
      and plain[at].layout == sea.layout
      and (plain[at].beach == exposure.beach
        or plain[at].beach == Beach { ..exposure.beach, wrap: none })
  }

  claim if conditions(sea, plain) returns was and conditions(sea, wrapped) returns now {
    now.division == was.division
      and now.offshore == was.offshore
      and every at, arrival in now.beaches {
        is_at_most(was.beaches[at].energy, arrival.energy)
          and is_at_most(arrival.energy, now.offshore)
          and if wrapped[at].beach == plain[at].beach { arrival == was.beaches[at] }
      }
  }

  if conditions(sea, plain) returns was and conditions(sea, wrapped) returns now {
    prove every at, arrival in now.beaches {
      is_at_most(was.beaches[at].energy, arrival.energy)
        and is_at_most(arrival.energy, now.offshore)
    } by {
      less_in_each_cell(
        now.division,
        plain[at].arriving(sea),
        wrapped[at].arriving(sea),
        was.beaches[at].energy,
        arrival.energy,
      )
      less_in_each_cell(
        now.division,
        wrapped[at].arriving(sea),
        sea.cells,
        arrival.energy,
        now.offshore,
      )
    }
  }
}
