import ./comparison { coast, conditions, mixed_sea }
import ./seas { drawn }

test "beaches are ranked by their swell over all the grids" {
  var standings = Standings.new(coast())
  for _ in 0..2 { standings.add(conditions(mixed_sea(), coast())) }
  expect standings.offshore == Total { name: "Offshore", swell: 400, chop: 18, swell_count: 4 }
  expect standings.ranked() == [
    Total { name: "North", swell: 220, swell_count: 2 },
    Total { name: "South", swell: 100, chop: 18, swell_count: 2 },
    Total { name: "West" },
    Total { name: "Harbour" },
  ]
}

test "a swell counts as arriving if even one unit of it does" {
  energy = each(0, 1, 2)
  sea = drawn(["0 0 0 0 0 0 0 0", "0 0 0 0 0 50 {energy} 0"])
  var standings = Standings.new(coast())
  standings.add(conditions(sea, coast()))
  expect standings.ranked().has(Total { name: "West", swell: energy, swell_count: min(energy, 1) })
}
