// Runs the real main on a simulated machine, for main.tests and the main_*.tests beside it.
import server/scenarios { CommandResult, read_file, run_command }
import ./main
import ./sample

// What a run is given, apart from its other options. `calls` and `roster` are the files' texts.
pub data Inputs { calls: Text, roster: Text, target: Text = sample.target_options }

// The needs are 1, 2 and 0, and Ana's break is worth moving.
pub const small_day = Inputs {
  calls: "time,calls\n09:00,0.5\n09:15,2\n09:30,0\n",
  roster: "name,shift,break\nAna,9:00-12:00,9:15-9:30 (9:00-10:00)\nBo,9:15-9:45\n",
}

// With this target, 0.5 calls need one agent, 1 needs two, 3 need three and 9 need five.
pub const worked_target = "--handling 270s --target 80 --within 20s"

// The inputs of a case that was worked out by hand. The files are given without their headings.
pub fn of_rows(calls: Str, shifts: [Str], headings: Str = "name,shift,available,break") -> Inputs {
  Inputs {
    calls: "time,calls\n{calls}\n",
    roster: "{headings}\n{shifts.join("\n")}\n",
    target: worked_target,
  }
}

// Ana's break is worth moving, and leaves a shortage that Ben can stay on for.
pub const uneven_day = of_rows("10:00,1\n10:15,0.5\n10:30,1\n10:45,1", [
  "Ana,08:00-16:00,,10:00-10:15 (10:00-10:30)",
  "Cy,08:00-10:00,08:00-12:00,",
  "Ben,08:00-10:30,08:00-12:00,",
])

// The needs are 5 and 2, just as everyone leaves.
pub const late_rush = of_rows("16:00,9\n16:15,1", [
  "Ana,08:00-16:00,08:00-18:00", "Ben,08:00-16:00,08:00-18:00", "Cy,08:00-16:00,08:00-18:00",
  "Dee,08:00-16:00,08:00-18:00",
])

// Rows for `count` quarters from this hour, with the same calls in each.
pub fn steady_calls(hour: Int, count: Size, calls: Str) -> Text {
  List.filled_by(count, at => "{sample.shown_time(60 * hour + 15 * at)},{calls}").join("\n")
}

// Plays the scene on a new machine that has calls.csv and roster.csv. A test needs this only to
// work with the machine's files itself.
pub fn Inputs.on_machine(self, scene: fn()) {
  files = [("calls.csv", @calls.bytes), ("roster.csv", @roster.bytes)]
  scenarios.run(main.main, autostart: false, files: files, scene)
}

pub fn Inputs.arguments(self, options: Str = "") -> Text {
  "calls.csv roster.csv {@target} {options}".trim()
}

// Returns how the run ended, and what it saved in day.svg.
pub fn Inputs.run_and_read(self, options: Str) -> (CommandResult, Text?) {
  var outcome: (CommandResult, Text?) = (CommandResult {}, none)
  @on_machine(() => {
    outcome = (run_command(@arguments(options)), read_file("day.svg"))
  })

  outcome
}

pub fn Inputs.run(self, options: Str = "") -> CommandResult { @run_and_read(options).0 }

// What's printed by a run that has to succeed.
pub fn Inputs.printed(self, options: Str = "") -> Text {
  result = @run(options)
  expect result.exit_code == 0 and result.stderr == ""
  result.stdout
}

// The lines that --list prints.
pub fn Inputs.list(self, options: Str = "") -> List<Text> {
  text = @printed("--list {options}")
  expect text.ends_with("\n")
  text.trim_suffix("\n").split('\n').map(line => copy line)
}

// The chart that's saved by a run that has to succeed. It prints nothing but a list, if asked to.
pub fn Inputs.saved(self, options: Str = "") -> Text {
  (result, svg) = @run_and_read("{options} --out day.svg")
  expect result.exit_code == 0 and result.stderr == ""
  expect result.stdout.is_empty() != options.contains("--list")
  svg else panic("the chart wasn't saved")
}

pub fn refusal(exit_code: u8, message: Str) -> CommandResult {
  CommandResult { exit_code, stderr: "coverage: {message}\n" }
}
