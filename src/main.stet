// The swell command. This is the only module that reads files or prints.
import cli
import io
import ./crosscheck { CheckedFile, Disagreement }
import ./grid_text
import ./legacy { Header, Legacy, Record }
import ./packed { Damage }

// Reads a surf club's packed wave records.
type Command =
  | unpack(grids: cli.File)  // print a packed file's grids as text
  | pack(text: cli.File)     // pack grids with the old C packer, to standard output

Command is cli.Cli

table Problem        | exit_code: u8 {
  invalid_input      | 1
  unreadable_input   | 2
  lost_output        | 3
  unpackers_disagree | 4
}

type Failure { problem: Problem, message: LogLine }

fn failure(problem: Problem, take message: LogLine) -> Failure { Failure { problem, message } }

fn read_bytes(file: cli.File) -> List<u8> {
  io.reader(file.path()).read_all() catch e { fail failure(:unreadable_input, "{e}") }
}

fn read_text(file: cli.File) -> Text {
  read_bytes(file).into_text() else fail failure(:invalid_input, "{file}: it isn't UTF-8 text")
}

fn checked(file: cli.File, bytes: [u8]) -> CheckedFile {
  crosscheck.check(bytes) catch e {
    fail match e {
      Damage(damage) => failure(:invalid_input, "{file}: {damage}")
      Disagreement(how) => failure(:unpackers_disagree, "{file}: the unpackers disagree: {how}")
    }
  }
}

fn unpack(file: cli.File) {
  bytes = read_bytes(file)
  grids = checked(file, bytes)
  io.with_stdout(print => {
    print(grid_text.format_layout(grids.layout))
    grids.each_grid(sea => print(grid_text.format_grid(sea)))
  })
}

fn pack(file: cli.File) {
  text = read_text(file)
  recording = grid_text.parse(text) catch e { fail failure(:invalid_input, "{file}: {e}") }
  header = Header { sectors: u16(recording.layout.sectors), periods: recording.layout.periods }
  records =
    recording.grids.map(sea => Record { time: sea.time, cells: sea.cells.map(cell => u32(cell)) })
  bytes = Legacy.pack(header, records) catch e { panic("the packer refused valid grids: {e}") }
  io.with_stdout(print => print(bytes))
}

fn run(command: Command) {
  match command {
    :unpack(grids) => unpack(grids)
    :pack(text) => pack(text)
  }
}

fn main() -> u8 {
  command = cli.read<Command>("swell") catch e { return cli.report(e) }
  run(command) catch e {
    return match e {
      Failure(failed) => io.report(failed.problem.exit_code, "swell: {failed.message}")
      io.Error(reason) =>
        io.report(Problem.lost_output.exit_code, "swell: output was lost: {reason}")
    }
  }

  0
}
