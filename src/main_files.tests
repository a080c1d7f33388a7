// How the command takes its two files, and how it reports a mistake in them.
import random
import server/scenarios { CommandResult, read_file, run_command, write_file }
import ./command { Inputs, of_rows, refusal, small_day, steady_calls }
import ./picture { elements }
import ./sample
import ./trial

with scenarios

// Any mistake

test "a mistake is reported with its file and line, and nothing is drawn" {
  small_day.on_machine(() => {
    write_file("bad.csv", "time,calls,name,shift\n09:00,lots,,\n")
    expect run_command("bad.csv roster.csv {small_day.target}")
      == refusal(1, "bad.csv:2: \"lots\" isn't a number of calls such as 12 or 12.5")
    expect run_command("calls.csv bad.csv {small_day.target} -o day.svg")
      == refusal(1, "bad.csv:2: the name is missing")
    expect read_file("day.svg") is none
  })
}

test "a slip on any line is reported with that line, and nothing is drawn" (seed: u64) {
  var rng = random.new(seed)
  var day = sample.day(edit rng)
  while day.shifts.is_empty() or day.needs.size < 2 { day = sample.day(edit rng) }

  good = trial.inputs_for(edit rng, day)
  for slip in sample.Slip.all {
    (text, line) = sample.with_slip(edit rng, day, slip)
    (name, bad) = if slip.is_in_roster {
      ("roster.csv", Inputs { ..good, roster: text })
    } else {
      ("calls.csv", Inputs { ..good, calls: text })
    }

    result = bad.run()
    expect result.exit_code == 1 and result.stdout == ""
    expect result.stderr.starts_with("coverage: {name}:{line}: ")
    expect result.stderr.contains(slip.words)
  }
}

// Changes one byte of either file, or cuts the file there.
test "damaged input is charted or refused, and never crashes" (
  is_roster: Bool,
  position: u16,
  new_byte: u8?,
) {
  small_day.on_machine(() => {
    name = if is_roster { "roster.csv" } else { "calls.csv" }
    var bytes = (read_file(name) else panic("the file is there")).into_bytes()
    at = Int(position) % bytes.size
    if new_byte is some(byte) { bytes[at] = byte } else { bytes.truncate(at) }
    write_file(name, bytes)

    result = run_command(small_day.arguments())
    if bytes.utf8() is none {
      line = bytes[..at].count(byte => byte == '\n') + 1
      expect result
        == refusal(1, "{name}:{line}: this line isn't UTF-8, so save the file as CSV UTF-8")
    } else if result.stderr.is_empty() {
      expect result.exit_code == 0 and result.stdout.ends_with("</svg>\n")
    } else {
      expect result.exit_code == 1 and result.stdout.is_empty()
      expect result.stderr.starts_with("coverage: {name}:")
    }
  })
}

test "a name that isn't UTF-8 is reported with its line" {
  small_day.on_machine(() => {
    write_file("old.csv", concat(["name,shift\nAna,9:00-12:00\nZo", [0xe9], ",9:00-12:00\n"]))
    expect run_command("calls.csv old.csv {small_day.target}")
      == refusal(1, "old.csv:3: this line isn't UTF-8, so save the file as CSV UTF-8")
  })
}

// Headings, separators and cells

// Two quarters that each need two agents.
fn with_roster(roster: Str) -> Inputs { Inputs { ..of_rows("10:00,1\n10:15,1", []), roster } }

test "a title, or a separator that's missing, isn't blamed on a good row" {
  (inputs, report) = each(
    (
      with_roster("Friday roster\nname,shift\nAna,08:00-16:00\n"),
      "roster.csv:1: no column is headed \"name\"",
    ),
    (
      with_roster("name,shift lunch\nAna,08:00-16:00,12:00-12:30\n"),
      "roster.csv:1: no column is headed \"shift\"",
    ),
    (
      Inputs { ..small_day, calls: "time calls\n10:00,1\n" },
      "calls.csv:1: no column is headed \"time\"",
    ),
    (
      with_roster("name;shift\nSmith, Ana;08:00-16:00\nLee, Bo 08:00-16:00\nRoy, Cy;08:00-16:00\n"),
      "roster.csv:3: \"\" isn't a shift such as 09:00-17:30",
    ),
  )

  expect inputs.run("--list") == refusal(1, report)
}

test "each file has its own separator, and the other marks may be in its cells" {
  inputs = Inputs {
    calls: "time\tcalls\tnote\n10:00\t0.5\tsale, day 1; busy\n10:15\t0\t\n",
    roster: "\u{feff},,\r\n\r\nName|Shift|Lunch (unpaid, canteen)\r\n"
      + "Smith, Ana|08:00-16:00|10:00-10:15 (10:00-10:30)\r\n",
    target: command.worked_target,
  }

  expect inputs.list() == [
    "Smith, Ana, lunch (unpaid, canteen): 10:00–10:15 → 10:15–10:30",
    "Agent-hours: 0.25 short, 0 after moves, 0 after 0 of overtime",
  ]
}

test "a heading that's there twice is reported at the line of the headings" {
  expect with_roster("\n\nname,shift,Shift\nAna,08:00-12:00,13:00-16:00\n").run("--list")
    == refusal(1, "roster.csv:3: two columns are headed \"shift\"")
}

test "a misspelled heading holds breaks, and a row that's cut short is accepted" {
  roster = "name,shift,availability\nAna,08:00-16:00,08:00-16:00\nBen,08:00-16:00"
  expect with_roster(roster).list()
    == ["Agent-hours: 0.5 short, 0.5 after moves, 0.5 after 0 of overtime"]
}

test "ditto marks are reported at the row of the first" {
  roster = "name,shift\nAna,06:00-08:00\n\",09:00-12:00\nBen,06:00-08:00\n\",09:00-12:00\n"
  expect with_roster(roster).run("--list")
    == refusal(1, "roster.csv:3: a quotation mark in this row isn't closed until a later row")
}

test "1.200 calls between semicolons are refused" {
  calls = "time;calls\n10:00;990\n10:15;1.200\n"
  expect Inputs { ..with_roster("name,shift\nAna,08:00-16:00\n"), calls }.run("--list") == refusal(
    1,
    "calls.csv:3: \"1.200\" could be thousands or a fraction, so write 1200 or 1.2000",
  )
}

// The words in a caption

test "the list puts a name on one line, marks a Hebrew one, and labels a break with no heading" {
  shifts = ["\"Dev\nJr\",08:00-16:00,,10:00-10:15 (10:00-10:30)", "דנה,10:45-16:00,10:00-16:00,"]
  inputs = of_rows("10:00,0.5\n10:15,0\n10:30,1\n10:45,0", shifts, "name,shift,available,")
  expect inputs.list("--overtime 1h") == [
    "Dev Jr, break: 10:00–10:15 → 10:15–10:30",
    "דנה\u{200e}, come early: 10:30–10:45",
    "Agent-hours: 0.5 short, 0.25 after moves, 0 after 0.25 of overtime",
  ]
}

test "FRÜHSTÜCK isn't garbled in the list or the chart" {
  pause = "10:00-10:15 (10:00-10:30)"
  times = "10:00–10:15 → 10:15–10:30"
  shifts = ["Ana,08:00-16:00,{pause},", "Ben,08:00-16:00,,{pause}"]
  inputs = of_rows("10:00,1\n10:15,0", shifts, "name,shift,FRÜHSTÜCK,Déjeuner")
  expect inputs.list("--out day.svg") == [
    "Ana, FRÜHSTÜCK: {times}",
    "Ben, déjeuner: {times}",
    "Agent-hours: 0.5 short, 0 after moves, 0 after 0 of overtime",
  ]

  expect elements(inputs.saved("--list"), "tspan", "name") == [
    ">Ana</tspan>, FRÜHSTÜCK\u{200e}: {times}</text>",
    ">Ben</tspan>, déjeuner\u{200e}: {times}</text>",
  ]
}

// Shifts and available hours

test "someone who works 9:00-5:00 isn't counted all evening" {
  inputs = of_rows(steady_calls(18, 8, "0.5"), ["Ben,08:00-16:00", "Ana,9:00-5:00"])
  expect inputs.run("--list") == refusal(
    1,
    "roster.csv:3: \"9:00-5:00\" looks like 12-hour time, so use 24-hour time such as 09:00-17:30",
  )
}

test "night, whole-day and morning shifts aren't taken for 12-hour time" {
  shifts = [
    "Ana,13:00-01:00", "Ben,12:00-00:59", "Cy,00:00-24:00", "Dee,1:00-9:00", "Eve,22:00-6:00",
  ]

  var inputs = of_rows("18:00,15", shifts, "name,shift")
  inputs.target = "--handling 270s --target 1.5 --within 20s"
  expect inputs.list() == ["Agent-hours: 0.5 short, 0.5 after moves, 0.5 after 0 of overtime"]
}

test "available hours that miss their shift are reported with their line" {
  shifts = ["Ana,08:00-16:00,08:00-16:00", "Ben,08:00-16:00,16:00-18:00"]
  expect of_rows("16:00,1", shifts).run("--list --overtime 1h") == refusal(
    1,
    "roster.csv:3: the available hours 16:00–18:00 don't contain the shift 08:00–16:00",
  )
}

// Who is one person

test "Νίκος and ΝΙΚΟΣ are one person, but José and Jose are two" {
  shifts = ["José,08:00-16:00", "Jose,08:00-16:00", "Νίκος,08:00-16:00", "ΝΙΚΟΣ,09:00-17:00"]
  expect of_rows("10:00,1\n10:15,1", shifts).run("--list")
    == refusal(1, "roster.csv:5: ΝΙΚΟΣ already works 08:00–16:00")
}

test "Elif isn't asked to stay on into the shift of ELİF" {
  shifts = ["Elif,08:00-16:00,08:00-20:00", "ELİF,17:00-21:00,"]
  expect of_rows(steady_calls(16, 16, "3"), shifts).list("--overtime 4h")
    == ["Agent-hours: 9 short, 9 after moves, 9 after 0 of overtime"]
}

test "overtime doesn't run into a shift under another spelling of the name" {
  shifts = ["Ana,08:00-12:00,08:00-14:00", "ANA,12:20-16:00,11:00-16:00"]
  expect of_rows("12:00,1\n12:15,1", shifts).list("--overtime 2h") == [
    "Ana, stay on: 12:00–12:15",
    "Agent-hours: 0.83 short, 0.83 after moves, 0.58 after 0.25 of overtime",
  ]
}
