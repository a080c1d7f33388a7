// The command: it reads a forecast and a roster, and prints or saves their chart, or lists its
// suggestions.
import cli
import io
import system
import ./chart
import ./coverage { Coverage }
import ./erlang
import ./forecast
import ./listing
import ./moves
import ./outlook { Outlook, OvertimePlan }
import ./overtime
import ./roster
import ./sheet { Mistake }

type MoveCount = Int where 0 <= it <= 20  // The spec asks for a few.
type Budget = Duration where 0s <= it <= 100h, "must be from 0 to 100h"
type DayLength = Duration where 0s < it <= 24h, "must be above 0 and at most 24h"

type RequestLength = Duration
  where 15m <= it <= 4h and it % 15m == 0s,
    "must be a whole number of 15-minute blocks, from 15m to 4h"

// Draws a day's calls against the staff on duty, as SVG.
data Options {
  calls: cli.File,  // a CSV file with the columns time and calls
  // a CSV file with the columns name, shift and maybe available, and others for breaks
  roster: cli.File,
  handling: erlang.HandlingTime,  // the average handling time, such as 270s
  target: erlang.Percent,  // the percentage of calls to answer in time, such as 80
  wait: erlang.WaitTime,  // how soon those calls have to be answered, such as 20s
  max_moves: MoveCount = 5,  // the most break moves to suggest
  budget: Budget = 0s,  // the most overtime to suggest in all, up to 100h
  longest_day: DayLength = 10h,  // the most that a person's shifts and overtime may add up to
  min_request: RequestLength = 15m,  // the shortest overtime request, in steps of 15m up to 4h
  list: Bool,  // print the suggestions as text instead of the chart
  title: Text = "Calls against staff on duty",  // the chart's heading
  out: cli.File?,  // save the chart here instead of printing it
}

Options is cli.Cli {
  calls as "CALLS",
  roster as "ROSTER",
  handling as "--handling TIME",
  target as "--target PERCENT",
  wait as "--within TIME",
  max_moves as "--moves N",
  budget as "--overtime TIME",
  longest_day as "--longest TIME",
  min_request as "--min-request TIME",
  out as "-o --out FILE"
}

// Why a run stopped.
data Failure { exit_code: u8, message: Text }

fn mistake_in(file: cli.File, mistake: Mistake) -> Failure {
  Failure { exit_code: 1, message: "{file.text()}:{mistake.line}: {mistake.message}" }
}

// Refuses a file that the chart would overwrite.
fn read_input(file: cli.File, out: Path?) -> Text {
  bytes = io.read(file.path()) catch e { fail Failure { exit_code: 2, message: "{e}" } }
  is_output =
    out is some(path) and (io.is_same_file(file.path(), path) catch e { fail not_written(e) })
  if is_output {
    fail Failure { exit_code: 2, message: "--out would overwrite {file.text()}" }
  }

  sheet.decode(bytes) catch e { fail mistake_in(file, e) }
}

fn not_written(error: io.Error) -> Failure {
  Failure { exit_code: 3, message: "couldn't write the chart: {error}" }
}

fn plan_overtime(
  options: Options,
  after_moves: Coverage,
  expected: forecast.Forecast,
) -> OvertimePlan? {
  if options.budget == 0s { return none }

  limits = overtime.Limits {
    budget: options.budget / 1m,
    longest_day: options.longest_day / 1m,
    min_request: options.min_request / 1m,
  }

  requests = overtime.suggest(after_moves, limits)
  OvertimePlan {
    requests,
    after_overtime: Coverage(overtime.apply(after_moves.shifts, requests), expected),
  }
}

fn run(options: Options) {
  out = options.out?.path()
  target = erlang.Target { percent: options.target, wait: options.wait, handling: options.handling }
  calls_text = read_input(options.calls, out)
  roster_text = read_input(options.roster, out)

  expected = forecast.read(calls_text, target) catch e { fail mistake_in(options.calls, e) }
  shifts = roster.read(roster_text, expected.day) catch e { fail mistake_in(options.roster, e) }

  coverage = Coverage(shifts, expected)
  suggested = moves.suggest(coverage, options.max_moves)
  after_moves = Coverage(moves.apply(coverage.shifts, suggested), expected)
  plan = plan_overtime(options, after_moves, expected)
  outlook = Outlook { coverage, moves: suggested, after_moves, overtime: plan }

  // The chart comes first, so that nothing is printed if it can't be saved.
  if out is not none or not options.list {
    svg = chart.draw(options.title, target, outlook)
    io.save_or_print(out, add => add(svg)) catch e { fail not_written(e) }
  }

  if options.list {
    io.write_stdout(listing.write(outlook)) catch e {
      fail Failure { exit_code: 3, message: "couldn't write the list: {e}" }
    }
  }
}

// For a number that it can't read, cli suggests 0.5, which is no target.
fn reworded(error: cli.Error) -> cli.Error {
  if error.reason is :bad_float and error.name.unquoted() == "--target" {
    cli.invalid("coverage", "--target: must be a percentage such as 80, with no % sign")
  } else {
    error
  }
}

fn main() -> u8 {
  options = cli.read<Options>("coverage") catch e { return cli.report(reworded(e)) }
  run(options) catch failure {
    return io.report(failure.exit_code, "coverage: {system.unquoted_line(failure.message)}")
  }

  0
}
