// The command: it reads a forecast and a roster, and prints or saves their chart.
import cli
import io
import system
import ./chart
import ./coverage { Coverage }
import ./erlang
import ./forecast
import ./moves
import ./roster
import ./sheet { Mistake }

type MoveCount = Int where 0 <= it <= 20  // The spec asks for a few.

// Draws a day's calls against the staff on duty, as SVG.
data Options {
  calls: cli.File,  // a CSV file with the columns time and calls
  // a CSV file with the columns name, shift and maybe available, and others for breaks
  roster: cli.File,
  handling: erlang.HandlingTime,  // the average handling time, such as 270s
  target: erlang.Percent,  // the percentage of calls to answer in time, such as 80
  wait: erlang.WaitTime,  // how soon those calls have to be answered, such as 20s
  max_moves: MoveCount = 5,  // the most break moves to suggest
  title: Text = "Calls against staff on duty",  // the chart's heading
  out: cli.File?,  // save the chart here instead of printing it
}

Options is cli.Cli {
  calls as "CALLS",
  roster as "ROSTER",
  handling as "--handling TIME",
  target as "--target PERCENT",
  wait as "--within TIME",
  max_moves as "--moves N",
  out as "-o --out FILE"
}

// Why a run stopped.
data Failure { exit_code: u8, message: Text }

fn mistake_in(file: cli.File, mistake: Mistake) -> Failure {
  Failure { exit_code: 1, message: "{file.text()}:{mistake.line}: {mistake.message}" }
}

// Refuses a file that the chart would overwrite.
fn read_input(file: cli.File, out: Path?) -> Text {
  bytes = io.read(file.path()) catch e { fail Failure { exit_code: 2, message: "{e}" } }
  is_output =
    out is some(path) and (io.is_same_file(file.path(), path) catch e { fail not_written(e) })
  if is_output {
    fail Failure { exit_code: 2, message: "--out would overwrite {file.text()}" }
  }

  sheet.decode(bytes) catch e { fail mistake_in(file, e) }
}

fn not_written(error: io.Error) -> Failure {
  Failure { exit_code: 3, message: "couldn't write the chart: {error}" }
}

fn run(options: Options) {
  out = options.out?.path()
  target = erlang.Target { percent: options.target, wait: options.wait, handling: options.handling }
  calls_text = read_input(options.calls, out)
  roster_text = read_input(options.roster, out)

  expected = forecast.read(calls_text, target) catch e { fail mistake_in(options.calls, e) }
  shifts = roster.read(roster_text, expected.day) catch e { fail mistake_in(options.roster, e) }

  coverage = Coverage(shifts, expected)
  suggested = moves.suggest(coverage, options.max_moves)
  after = Coverage(moves.apply(coverage.shifts, suggested), expected)
  svg = chart.draw(options.title, target, chart.Outlook { coverage, suggested, after })
  io.save_or_print(out, add => add(svg)) catch e { fail not_written(e) }
}

fn main() -> u8 {
  options = cli.read<Options>("coverage") catch e { return cli.report(e) }
  run(options) catch failure {
    return io.report(failure.exit_code, "coverage: {system.unquoted_line(failure.message)}")
  }

  0
}
