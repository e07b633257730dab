// What each beach gets from all of a file's grids together, and how the beaches rank.
import ./beaches { Beach, Exposure }
import ./comparison { Conditions, energy_reaching }
import ./format { StoredGrid }
import ./grid { Layout }
import ./swells { Tally }

// Energy over many grids. A swell counts once for each grid in which any of it arrives.
pub data Total { name: Text, swell: Int = 0, chop: Int = 0, swell_count: Int = 0 }

spec fn Total.is_sum_of(self, earlier: Total, tally: Tally) -> Bool {
  @name == earlier.name
    and @swell == earlier.swell + tally.swells.sum()
    and @chop == earlier.chop + tally.chop
    and @swell_count == earlier.swell_count + tally.swells.count(energy => energy >= 1)
}

fn Total.add(edit self, tally: Tally) {
  claim @is_sum_of(old self, tally)

  @swell += tally.swells.sum()
  @chop += tally.chop
  @swell_count += tally.swells.count(energy => energy > 0)
}

pub type Standings { pub readonly offshore: Total, beaches: List<Total> }

// Offshore has all of these grids' energy, and each beach has just what reaches it.
pub spec fn Standings.accounts_for(
  self,
  grids: [StoredGrid],
  layout: Layout,
  listed: [Beach],
) -> Bool {
  @offshore.swell + @offshore.chop == grids.sum(stored => stored.cells.sum())
    and @beaches.size == listed.size
    and every at, total in @beaches {
      total.name == listed[at].name
        and total.swell + total.chop
          == grids.sum(stored => energy_reaching(listed[at], layout, stored.cells))
    }
}

pub fn Standings.new(coast: [Exposure]) -> Standings {
  claim result.offshore == Total { name: "Offshore", swell: 0, chop: 0, swell_count: 0 }
  claim result.beaches
    == coast.map(exposure => Total { name: exposure.beach.name, swell: 0, chop: 0, swell_count: 0 })

  totals = coast.map(exposure => Total { name: exposure.beach.name })
  Standings { offshore: Total { name: "Offshore" }, beaches: totals }
}

pub fn Standings.add(edit self, latest: Conditions) {
  require latest.beaches.size == @beaches.size
  claim @offshore.is_sum_of(old @offshore, latest.offshore)
  claim @beaches.size == latest.beaches.size
  claim every at, total in @beaches {
    total.is_sum_of((old @beaches)[at], latest.beaches[at].energy)
  }

  @offshore.add(latest.offshore)
  for beach, arrival in latest.beaches { @beaches[beach].add(arrival.energy) }
}

// The beach with the most swell comes first. Those that tie stay in the order they were listed.
pub fn Standings.ranked(self) -> List<Total> {
  claim is_permutation(result, @beaches)
  claim every rank in 1..result.size { result[rank - 1].swell >= result[rank].swell }
  claim keeps_ties(result, @beaches, (a, b) => a.swell > b.swell)

  @beaches.sorted_by(total => -total.swell)
}
