// Reading the list of beaches.
import server/scenarios { CommandResult }
import ../grid { Layout }
import ./inputs { packed_cells }
import ./running { refusal, run_swell }

test "a mistake in the beaches is reported with its line" with scenarios {
  expect run_swell("report sea beaches", beaches: "Cove: open 0-90\nCove: blocked 10")
    == refusal("beaches: line 2: this beach is already listed")
}

test "a name that differs only in case and spaces is already listed" with scenarios {
  beach_list = "Main Beach: open 40-160\n# The other end\nMAIN  beach: blocked 85-95\n"
  expect run_swell("report sea beaches", beaches: beach_list)
    == refusal("beaches: line 3: this beach is already listed")
}

test "a beach that's commented out isn't ranked, whatever is unseen before its #" with scenarios {
  sea = packed_cells(Layout { sectors: 4, periods: [120] }, [
    ("2027-01-08T23:00:00Z", [(0, 120, 100)]),
    ("2027-01-08T22:00:00Z", [(180, 120, 120)]),
  ])
  beach_list = [
    "\u{feff}Point: open 320-80\r\n",
    "\u{feff}# Closed: open 0-360\r\n",
    "\u{a0} \u{200b}# Gone: open 0-360\r\n",
    "\u{feff}\u{a0}\r\n",
    "Back Beach: open 110-220\r\n",
  ]
  stdout = """
    All grids     Swell  Share  Swells arriving  Chop
    Offshore        220   100%                2     0
      Back Beach    120    54%                1     0
      Point         100    45%                1     0

    The old unpacker agrees on every cell: 8 in 2 grids.

    """
  expect run_swell("report --summary sea beaches", sea, beach_list.join(""))
    == CommandResult { stdout }
}
