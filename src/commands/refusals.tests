// Files that are missing, damaged or read differently by the unpackers, and which refusal comes
// first.
import server/scenarios { CommandResult }
import ../legacy { Legacy, Record }
import ../samples { sample_body, sample_cells, sample_grid, sealed }
import ./running { refusal, run_swell, unreached }

test "a file that's missing or of the wrong kind is reported" with scenarios {
  text = "sectors 7\nperiods 8\n"
  expect run_swell("unpack x")
    == CommandResult { exit_code: 2, stderr: "swell: \"x\": no such file or folder\n" }
  expect run_swell("unpack sea", text) == refusal("sea: it isn't a packed grid file")
  expect run_swell("pack sea") == refusal("sea: it isn't UTF-8 text")
  expect run_swell("pack sea", text)
    == refusal("sea: line 1: expected 'sectors' and a number that divides 360")
}

test "nothing is printed if a later grid is damaged" with scenarios {
  command = each("unpack sea", "report sea beaches", "events sea beaches")
  expect run_swell(command, sealed(sample_body + [1]))
    == refusal("sea: it ends partway through its header or a grid")
}

test "nothing is printed if the unpackers disagree" with scenarios {
  Legacy.next_record.answer_next(Record { time: 3600, cells: sample_cells[..11] + [5] })
  command = each("unpack sea", "report sea beaches", "events sea beaches")
  stderr = "swell: sea: the unpackers disagree: grid 1, row 3, column 4: new 0, old 5\n"
  expect run_swell(command) == CommandResult { exit_code: 4, stderr }
}

test "nothing is printed if the unpackers only disagree about a later grid" with scenarios {
  Legacy.next_record.answer_next(Record { time: 3600, cells: sample_cells })
  Legacy.next_record.answer_next(Record { time: 3600, cells: sample_cells[..11] + [5] })
  command =
    each("unpack sea", "report sea beaches", "report --summary sea beaches", "events sea beaches")
  stderr = "swell: sea: the unpackers disagree: grid 2, row 3, column 4: new 0, old 5\n"
  sea = sealed(sample_body + sample_grid)
  expect run_swell(command, sea) == CommandResult { exit_code: 4, stderr }
}

test "damage is reported before a beach that no sector reaches" with scenarios {
  expect run_swell("report sea beaches", sealed(sample_body + [1]), "Harbour: blocked 180-360")
    == refusal("sea: it ends partway through its header or a grid")
}

test "a disagreement is reported before a beach that no sector reaches" with scenarios {
  Legacy.next_record.answer_next(Record { time: 3600, cells: sample_cells[..11] + [5] })
  stderr = "swell: sea: the unpackers disagree: grid 1, row 3, column 4: new 0, old 5\n"
  expect run_swell("report sea beaches", beaches: "Harbour: blocked 180-360")
    == CommandResult { exit_code: 4, stderr }
}

test "a repeated time is only reported after any other refusal" with scenarios {
  command = each("report sea beaches", "events sea beaches")
  repeated = sample_body + sample_grid
  expect run_swell(command, sealed(repeated), "Harbour: blocked 180-360") == unreached("Harbour")
  expect run_swell(command, sealed(repeated), "Cove")
    == refusal("beaches: line 1: expected a name and a colon")
  expect run_swell(command, sealed(repeated + [1]), "Cove: open 0")
    == refusal("sea: it ends partway through its header or a grid")
}

test "events refuses what report does, in the same way" with scenarios {
  repeated = sample_body + sample_grid
  (grid_file, body) = each(("missing", repeated), ("sea", repeated + [1]), ("sea", repeated))
  (beach_file, beach_list) = each(
    ("absent", ""),
    ("beaches", "Cove: open 0-90\nCove: blocked 10"),
    ("beaches", "Harbour: blocked 180-360"),
    ("beaches", "West: open 180-360"),
  )
  reported = run_swell("report {grid_file} {beach_file}", sealed(body), beach_list)
  expect reported.exit_code != 0 and reported.stdout == ""
  expect run_swell("events {grid_file} {beach_file}", sealed(body), beach_list) == reported
}
