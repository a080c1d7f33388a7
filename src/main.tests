// Where the command's output goes, and which options it refuses. The main_*.tests files have its
// other tests, by subject.
import server/scenarios { CommandResult, check_all_or_nothing, run_command, write_file }
import ./command { Inputs, of_rows, refusal, small_day, steady_calls }
import ./picture { between, elements }

with scenarios

// Where the output goes

test "the chart is printed, or saved" {
  printed = small_day.printed()
  expect printed.starts_with("<svg ") and printed.ends_with("</svg>\n")
  expect printed.contains("80% of calls within 20s when the average call takes 180s")
  expect small_day.run_and_read("-o day.svg") == (CommandResult {}, printed)
}

test "with --list, --out saves the same chart, and nothing is printed if it can't" {
  (result, svg) = small_day.run_and_read("--overtime 1h --list -o day.svg")
  expect result == small_day.run("--overtime 1h --list")
  expect svg == small_day.printed("--overtime 1h")
  expect small_day.run("--overtime 1h --list -o x/day.svg")
    == refusal(3, "couldn't write the chart: \"x/day.svg\": no such file or folder")
}

test "with --list too, --out can't name an input" {
  inputs = of_rows("10:00,1\n10:15,1", ["Ana,08:00-16:00"], "name,shift")
  expect inputs.run("--list --out roster.csv") == refusal(2, "--out would overwrite roster.csv")
}

test "whatever fails, a saved chart is the old one or the new one" {
  small_day.on_machine(() => {
    write_file("day.svg", "yesterday")
    check_all_or_nothing(small_day.arguments("-o day.svg"))
  })
}

test "a file that can't be read or written is reported" {
  expect small_day.run("-o ./roster.csv") == refusal(2, "--out would overwrite roster.csv")
  expect small_day.run("-o x/day.svg")
    == refusal(3, "couldn't write the chart: \"x/day.svg\": no such file or folder")
  small_day.on_machine(() => {
    expect run_command("x roster.csv {small_day.target}")
      == refusal(2, "\"x\": no such file or folder")
  })
}

// The target

fn expect_wrong_option(result: CommandResult, message: Str) {
  expect result.exit_code == 2 and result.stdout == ""
  expect result.stderr.contains(message)
}

fn run_with_percent(typed: Str) -> CommandResult {
  Inputs { ..small_day, target: "--handling 3m --within 20s" }.run("--target {typed}")
}

fn target_out_of_range() -> CommandResult {
  refusal(2, "--target: must be a percentage such as 80, above 1 and below 100 (see --help)")
}

fn unreadable_target() -> CommandResult {
  refusal(2, "--target: must be a percentage such as 80, with no % sign (see --help)")
}

test "a target that makes no sense is refused" {
  for typed in ["100", "0"] { expect run_with_percent(typed) == target_out_of_range() }
  instant = Inputs { ..small_day, target: "--handling 0s --target 80 --within 20s" }
  expect_wrong_option(instant.run(), "--handling: must be above 0")
}

test "a target of 0.8 isn't taken for 0.8%, and 80% is told to be 80" {
  (typed, refused) = each(("0.8", target_out_of_range()), ("80%", unreadable_target()))
  var inputs = of_rows(steady_calls(10, 4, "1"), ["Ana,08:00-16:00"], "name,shift")
  inputs.target = "--handling 270s --target {typed} --within 20s"
  expect inputs.run("--list") == refused
}

test "a target of 1 could mean every call, but one just above it is a percentage" {
  expect run_with_percent("1") == target_out_of_range()
  expect run_with_percent("1.0001").stdout.contains("to answer 1.0001% of calls")
}

type Tenths = Int where 11 <= it <= 999

test "however a share of calls is typed, it's charted as meant or refused" (tenths: Tenths) {
  percent = F64(tenths) / 10.0
  expect run_with_percent("{percent}").stdout.contains("to answer {percent}% of calls")
  for fraction in ["{F64(tenths) / 1000.0}", "{tenths}e-3"] {
    expect run_with_percent(fraction) == target_out_of_range()
  }

  for typed in ["{percent}%", "{percent}/100", "0,{tenths.zero_pad(3)}"] {
    expect run_with_percent(typed) == unreadable_target()
  }
}

// The other options

test "--title sets the heading" {
  svg = small_day.printed("--title Monday")
  expect between(elements(svg, "text", "title")[0], ">", "<") == "Monday"
}

test "a budget or a longest day that's out of range is refused" {
  (option, message) = each(
    ("--overtime 100h1s", "--overtime: must be from 0 to 100h"),
    ("--overtime=-1h", "--overtime has to be a length of time"),
    ("--longest 0", "--longest: must be above 0 and at most 24h"),
    ("--longest 24h1s", "--longest: must be above 0 and at most 24h"),
  )

  expect_wrong_option(small_day.run(option), message)
}

test "a minimum that isn't 1 to 16 whole blocks is refused, even without a budget" {
  minimum = each("0", "5m", "14m59s", "15m1s", "15m1ms", "20m", "4h1s", "4h15m")
  budget = each("", "--overtime 1h")
  expect_wrong_option(
    small_day.run("--list --min-request {minimum} {budget}"),
    "--min-request: must be a whole number of 15-minute blocks",
  )
}
