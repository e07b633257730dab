// How the tests in this folder run a command. It's the real main on a simulated machine, with the
// real C code.
import server/scenarios { CommandResult, run_command, write_file }
import ../main
import ../samples { sample_body, sealed }

const sample_sea: List<u8> = sealed(sample_body)
const west_and_east = "West: open 180-360\nEast: open 0-180, blocked 200"

// The machine has just two files, which are named "sea" and "beaches".
pub fn run_swell(
  arguments: Str,
  sea: [u8] = sample_sea,
  beaches: Str = west_and_east,
) -> CommandResult {
  var outcome = CommandResult {}
  scenarios.run(main.main, autostart: false, () => {
    write_file("sea", sea)
    write_file("beaches", beaches)
    outcome = run_command(arguments)
  })

  outcome
}

// What damaged or mistaken input gives.
pub fn refusal(message: Str) -> CommandResult {
  CommandResult { exit_code: 1, stderr: "swell: {message}\n" }
}

pub fn unreached(name: Str) -> CommandResult {
  reason = "no sector reaches it: it needs one with an open middle and no blocked degree"
  refusal("beaches: {name}: {reason}")
}

pub fn repeat_at(stamp: Str) -> CommandResult { refusal("sea: two grids have the time {stamp}") }

// The output's lines, with no blank ones, no commas and one space between words.
pub fn plain_lines(output: Str) -> List<Text> {
  lines = output.replace(",", "").lines().map(line => line.words().list().join(" "))
  lines.filter(line => not line.is_empty())
}
