// The swell command. This is the only module that reads files or prints.
import cli
import io
import ./beach_text
import ./beaches { Beach, Exposure, is_reachable }
import ./comparison
import ./crosscheck { CheckedFile, Disagreement }
import ./event_tables
import ./events { Event, GapHours, energy_of_all }
import ./format { StoredGrid }
import ./grid { Grid, Layout, timestamp_of }
import ./grid_text
import ./legacy { Header, Legacy, Record }
import ./packed { Damage }
import ./passages { Least }
import ./repeats { has_no_repeats }
import ./report
import ./standings { Standings }
import ./tables
import ./timeline { Place, Sighting, energy_in, swell_in }

// Reads a surf club's packed wave records.
type Command =
  | report(grids: cli.File, beaches: cli.File, ReportOptions)  // compare the beaches
  | events(grids: cli.File, beaches: cli.File, EventOptions)   // follow each swell until it fades
  | unpack(grids: cli.File)                                    // print packed grids as text
  | pack(text: cli.File)                                       // print text grids, packed

data ReportOptions {
  summary: Bool,  // leave out the table for each grid
}

data EventOptions {
  least: Least = 1,   // the least energy that counts as arriving
  gap: GapHours = 6,  // the most hours that a swell can go unseen
}

Command is cli.Cli
ReportOptions is cli.Cli
EventOptions is cli.Cli { least as "--least ENERGY", gap as "--gap HOURS" }

table Problem        | exit_code: u8 {
  invalid_input      | 1
  unreadable_input   | 2
  lost_output        | 3
  unpackers_disagree | 4
}

type Failure { problem: Problem, message: LogLine }

fn failure(problem: Problem, take message: LogLine) -> Failure { Failure { problem, message } }

fn read_bytes(file: cli.File) -> List<u8> {
  io.reader(file.path()).read_all() catch e { fail failure(:unreadable_input, "{e}") }
}

fn read_text(file: cli.File) -> Text {
  read_bytes(file).into_text() else fail failure(:invalid_input, "{file}: it isn't UTF-8 text")
}

fn checked(file: cli.File, bytes: [u8]) -> CheckedFile {
  crosscheck.check(bytes) catch e {
    fail match e {
      Damage(damage) => failure(:invalid_input, "{file}: {damage}")
      Disagreement(how) => failure(:unpackers_disagree, "{file}: the unpackers disagree: {how}")
    }
  }
}

fn read_beaches(file: cli.File) -> List<Beach> {
  text = read_text(file)
  beach_text.parse(text) catch e { fail failure(:invalid_input, "{file}: {e}") }
}

fn exposed(beach_file: cli.File, listed: [Beach], layout: Layout) -> List<Exposure> {
  listed.map(beach => Exposure.new(beach, layout)) catch e {
    hint: LogLine = "it needs one with an open middle and no blocked degree"
    fail failure(:invalid_input, "{beach_file}: {e.name}: no sector reaches it: {hint}")
  }
}

fn refuse_repeats(file: cli.File, grids: CheckedFile) {
  repeats.check_no_repeats(grids.times) catch e {
    fail failure(:invalid_input, "{file}: two grids have the time {timestamp_of(e.time)}")
  }
}

// This is the grid that the old unpacker read at this place in the file, cell for cell.
spec fn was_compared(index: Int, sea: Grid) -> Bool {
  crosscheck.old_unpacker_gave(index, StoredGrid { time: sea.time, cells: sea.cells })
}

// These are the beaches in the list, and each can get energy from one of the file's sectors, even
// if it has no grids.
spec fn is_listed_coast(coast: [Exposure], layout: Layout) -> Bool {
  last beach_text.parse returned listed
    and coast.map(exposure => exposure.beach) == listed
    and every exposure in coast { is_reachable(exposure.beach, layout) }
}

// What `report` or `events` is asked to work out from the grids and the beaches.
type Question = report(ReportOptions) | events(EventOptions)

// Both commands begin here, so they refuse the same things in the same order.
fn answer(question: Question, grid_file: cli.File, beach_file: cli.File) {
  // Nothing is printed until the unpackers have agreed, or for a file that repeats a time. So no
  // ranking counts a time twice.
  claim before io.with_stdout(_) {
    last crosscheck.check returned grids and has_no_repeats(grids.times)
  }

  // The answer is worked out from every grid that the old unpacker read, once each and in order.
  claim before comparison.conditions(sea, _) { was_compared(comparison.conditions.calls.size, sea) }
  claim if succeeds {
    comparison.conditions.calls.size == Legacy.next_record.calls.size - 1
  }

  // It's for the beaches as they were listed.
  claim before beach_text.parse(parsed) {
    last read_text(beach_file) returned whole and parsed == whole
  }

  claim before print_report(grids, coast, _, _) { is_listed_coast(coast, grids.layout) }
  claim before follow_swells(grids, coast, options) {
    is_listed_coast(coast, grids.layout)
      and question == :events(options)
      and last crosscheck.check returned file
      and grids.layout == file.layout
  }

  listed = read_beaches(beach_file)
  bytes = read_bytes(grid_file)
  grids = checked(grid_file, bytes)
  coast = exposed(beach_file, listed, grids.layout)
  refuse_repeats(grid_file, grids)

  match question {
    :report(options) => io.with_stdout(print => print_report(grids, coast, options, print))
    :events(options) => follow_swells(grids, coast, options)
  }
}

fn print_report(
  grids: CheckedFile,
  coast: [Exposure],
  options: ReportOptions,
  print: fn([u8]) fails io.Error,
) {
  claim before comparison.conditions(sea, _) {
    grids.has_grid_at(comparison.conditions.calls.size, sea)
  }

  claim if succeeds { comparison.conditions.calls.size == grids.grid_count }

  // Each grid gets a table, with that grid's own figures.
  claim if succeeds {
    report.grid_table.calls.size == if options.summary { 0 } else { grids.grid_count }
  }

  claim before report.grid_table(shown, found) {
    last comparison.conditions(sea, exposures) returned latest
      and sea == shown
      and exposures == coast
      and latest == found
  }

  // The totals agree over the whole file, and have nothing from a blocked direction.
  claim before report.standings_table(totals) {
    totals.accounts_for(grids.grids(), grids.layout, coast.map(exposure => exposure.beach))
  }

  // The last line counts just what was compared.
  claim before tables.check_line(grid_count, cell_count) {
    grid_count == grids.grid_count
      and cell_count == grid_count * grids.layout.periods.size * grids.layout.sectors
  }

  var standings = Standings.new(coast)
  for sea in grids.each_grid() {
    invariant _rest.is_at(grids, comparison.conditions.calls.size)
    invariant report.grid_table.calls.size
      == if options.summary { 0 } else { comparison.conditions.calls.size }
    invariant standings.accounts_for(
      grids.grids()[..comparison.conditions.calls.size],
      grids.layout,
      coast.map(exposure => exposure.beach),
    )

    found = comparison.conditions(sea, coast)
    standings.add(found)
    if not options.summary { print(report.grid_table(sea, found)) }
  }

  print(report.standings_table(standings))
  print(tables.check_line(grids.grid_count, grids.cell_count()))
}

// The swell energy at this place in all the grids that have been divided. It's what `report` adds
// up.
spec fn swell_found(place: Place) -> Int {
  comparison.conditions.calls.sum(call => if call.result is some(found) {
    swell_in(found, place)
  } else {
    0
  })
}

fn follow_swells(grids: CheckedFile, coast: [Exposure], options: EventOptions) {
  proved require has_no_repeats(grids.times)

  // The events are for these beaches, and the rows have their names.
  claim before sightings_in(_, exposures) { exposures == coast }
  claim before print_events(_, named, _, _, _) { named == coast.map(exposure => exposure.beach) }

  // Each step is given all that the one before it found, and the options as they were given.
  claim before timeline.in_time_order(unsorted) {
    last sightings_in returned found and unsorted == found
  }

  claim before events.follow(layout, followed, gap) {
    last timeline.in_time_order returned sorted
      and followed == sorted
      and gap == options.gap
      and layout == grids.layout
  }

  claim before print_events(_, _, all_events, least, _) {
    last events.follow returned found and all_events == found and least == options.least
  }

  // Whatever the options, the events have all of the swell energy at each place, and no more.
  claim before print_events(_, _, all_events, _, _) {
    every place: Place { energy_of_all(all_events, place) == swell_found(place) }
  }

  sightings = timeline.in_time_order(sightings_in(grids, coast))
  all_events = events.follow(grids.layout, sightings, options.gap)
  listed = coast.map(exposure => exposure.beach)
  io.with_stdout(print => print_events(grids, listed, all_events, options.least, print))
}

fn sightings_in(grids: CheckedFile, coast: [Exposure]) -> List<Sighting> {
  claim before comparison.conditions(sea, exposures) {
    grids.has_grid_at(comparison.conditions.calls.size, sea) and exposures == coast
  }

  claim comparison.conditions.calls.size == grids.grid_count
  claim result.size == grids.grid_count
  claim every at, sighting in result {
    sighting.time == grids.grids()[at].time
      and comparison.conditions.calls[at].result is some(found)
      and sighting.has_swells_of(found)
  }

  claim every place: Place { energy_in(result, place) == swell_found(place) }

  var sightings = List<Sighting>()
  for sea in grids.each_grid() {
    invariant _rest.is_at(grids, sightings.size)
      and comparison.conditions.calls.size == sightings.size

    sightings.push(Sighting.new(sea.time, comparison.conditions(sea, coast)))
  }

  sightings
}

fn print_events(
  grids: CheckedFile,
  listed: [Beach],
  all_events: [Event],
  least: Least,
  print: fn([u8]) fails io.Error,
) {
  for at, event in all_events {
    if event_tables.event_table(at + 1, event, grids.layout, listed, least) is some(text) {
      print(text)
    }
  }

  print(event_tables.closing_table(all_events, listed, least))
  print(tables.check_line(grids.grid_count, grids.cell_count()))
}

fn unpack(file: cli.File) {
  claim before io.with_stdout(_) { crosscheck.check returned _ }

  // It shows every grid that the old unpacker read, once each and in order.
  claim before grid_text.format_grid(sea) { was_compared(grid_text.format_grid.calls.size, sea) }
  claim if succeeds {
    grid_text.format_grid.calls.size == Legacy.next_record.calls.size - 1
  }

  bytes = read_bytes(file)
  grids = checked(file, bytes)
  io.with_stdout(print => print_as_text(grids, print))
}

fn print_as_text(grids: CheckedFile, print: fn([u8]) fails io.Error) {
  claim before grid_text.format_grid(sea) {
    grids.has_grid_at(grid_text.format_grid.calls.size, sea)
  }

  claim if succeeds { grid_text.format_grid.calls.size == grids.grid_count }

  print(grid_text.format_layout(grids.layout))
  for sea in grids.each_grid() {
    invariant _rest.is_at(grids, grid_text.format_grid.calls.size)

    print(grid_text.format_grid(sea))
  }
}

fn pack(file: cli.File) {
  text = read_text(file)
  recording = grid_text.parse(text) catch e { fail failure(:invalid_input, "{file}: {e}") }
  header = Header { sectors: u16(recording.layout.sectors), periods: recording.layout.periods }
  records =
    recording.grids.map(sea => Record { time: sea.time, cells: sea.cells.map(cell => u32(cell)) })
  bytes = Legacy.pack(header, records) catch e { panic("the packer refused valid grids: {e}") }
  io.with_stdout(print => print(bytes))
}

fn run(command: Command) {
  // Otherwise a command could print before its check, and still keep its claim on `with_stdout`.
  claim never uses Console except [io.with_stdout]
  claim never uses io.with_stdout except [answer, unpack, pack]

  match command {
    :report(grids, beach_file, options) => answer(:report(options), grids, beach_file)
    :events(grids, beach_file, options) => answer(:events(options), grids, beach_file)
    :unpack(grids) => unpack(grids)
    :pack(text) => pack(text)
  }
}

fn main() -> u8 {
  // Only the help is printed outside a command.
  claim never uses Console except [run, cli.read, cli.report]

  command = cli.read<Command>("swell") catch e { return cli.report(e) }
  run(command) catch e {
    return match e {
      Failure(failed) => io.report(failed.problem.exit_code, "swell: {failed.message}")
      io.Error(reason) =>
        io.report(Problem.lost_output.exit_code, "swell: output was lost: {reason}")
    }
  }

  0
}
