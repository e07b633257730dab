import ./beach_text
import ./beaches { Exposure }
import ./comparison
import ./seas { drawn }

test "each swell's direction and period stand over its own energy" {
  // The order by energy is neither the cells' order nor its reverse, in either row or sector.
  sea = drawn([
    "0 0 9 0 0 0 0 0",
    "0 0 0 0 600 0 0 0",
    "0 0 0 0 0 0 0 0",
    "900 0 0 0 0 0 0 400",
    "0 0 0 0 0 0 0 0",
    "0 0 50 0 0 0 0 0",
    "0 0 0 0 0 0 800 0",
  ])
  coast = beach_text.parse("East: open 0-180").map(beach => Exposure.new(beach, sea.layout))
  expect grid_table(sea, comparison.conditions(sea, coast)) == """
    1970-01-01T00:00:00Z  Swell 1  Swell 2  Swell 3  Chop  Total
    Peak direction           0° N   270° W   180° S
    Peak period            12.0 s   18.0 s    8.0 s
    Offshore                1,300      800      600    59  2,759
      East                    900        0      600    59  1,559


    """
}
