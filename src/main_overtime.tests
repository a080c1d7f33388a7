// The requests for overtime that the command lists.
import server/scenarios
import ./command { late_rush, of_rows, uneven_day }
import ./trial { Trial, hours_in, move_caption, request_caption }

with scenarios

// Where the blocks go

test "overtime is for the shortage that the moves leave" {
  expect uneven_day.list("--overtime 2h --out day.svg") == [
    "Ana, break: 10:00–10:15 → 10:15–10:30",
    "Ben, stay on: 10:30–11:00",
    "Agent-hours: 0.75 short, 0.5 after moves, 0 after 0.5 of overtime",
  ]
}

test "overtime runs past midnight, and off the edges of quarters" {
  calls = "23:30,0.5\n23:45,0.5\n00:00,0.5\n00:15,0.5\n00:30,0.5\n00:45,0.5"
  shifts = ["Ben,00:10-00:20,23:55-02:00", "Ana,16:00-23:40,16:00-00:05"]
  expect of_rows(calls, shifts).list("--overtime 4h") == [
    "Ana, stay on: 23:40–23:55",
    "Ben, come early: 23:55–00:10",
    "Ben, stay on: 00:20–00:50",
    "Agent-hours: 1.17 short, 1.17 after moves, 0.17 after 1 of overtime",
  ]
}

test "from the two files, the list gives the model's moves, requests and hours" (seed: u64) {
  Trial { day, inputs, options, moved, requests } = trial.with_overtime(seed)
  var lines = moved.map(move => move_caption(day, move))
  lines.append(requests.map(request => request_caption(day, request)))
  lines.push(
    "Agent-hours: {hours_in(day.minute_shortages([]))} short, {hours_in(day.minute_shortages(moved))} after moves,"
      + " {hours_in(day.minute_shortages(moved, requests))} after {hours_in(requests.map(request => request.span.length()))} of overtime"
  )

  expect inputs.list(options) == lines
}

// The budget and the longest day

test "without a budget, the list has the moves and still ends with the hours" {
  expect uneven_day.list() == [
    "Ana, break: 10:00–10:15 → 10:15–10:30",
    "Agent-hours: 0.75 short, 0.5 after moves, 0.5 after 0 of overtime",
  ]
}

test "overtime stays within a budget that isn't a whole number of blocks" {
  calls = "16:00,3\n16:15,1\n16:30,1\n16:45,1\n17:00,1"
  shifts = [
    "Ana,08:00-16:00,", "Eve,17:00-22:00,16:00-22:00", "Ben,08:00-16:00,08:00-16:30",
    "Cy,08:00-16:00,08:00-18:00", "Dee,12:00-20:00,",
  ]
  expect of_rows(calls, shifts).list("--overtime 70m") == [
    "Ben, stay on: 16:00–16:30",
    "Eve, come early: 16:30–17:00",
    "Agent-hours: 1.25 short, 1.25 after moves, 0.25 after 1 of overtime",
  ]
}

test "--longest counts all of a person's shifts" {
  calls = "16:30,3\n16:45,3\n17:00,3\n17:15,3"
  shifts = [
    "Ana,06:00-11:00,", "Ben,08:00-16:30,08:00-18:00", "Ana,12:00-16:30,12:00-18:00",
    "Cy,06:00-16:30,06:00-18:00",
  ]
  expect of_rows(calls, shifts).list("--overtime 100h --longest 9h45m") == [
    "Ben, stay on: 16:30–17:30",
    "Ana, stay on: 16:30–16:45",
    "Agent-hours: 3 short, 3 after moves, 1.75 after 1.25 of overtime",
  ]
}

test "a day is ten hours at most by default, and a covered quarter isn't bridged" {
  calls = "16:00,0\n16:15,0.5\n16:30,0.5\n16:45,0.5\n17:00,0.5"
  shifts = ["Ana,08:00-16:00,08:00-18:00", "Ben,17:00-02:30,16:00-02:30"]
  expect of_rows(calls, shifts).list("--overtime 4h") == [
    "Ben, come early: 16:30–17:00",
    "Agent-hours: 0.75 short, 0.75 after moves, 0.25 after 0.5 of overtime",
  ]
}

test "a limit that's a second short of a block doesn't allow it" {
  options =
    each("--overtime 14m59s", "--overtime 1h --longest 8h14m59s", "--overtime 0 --longest 24h")
  expect of_rows("16:00,0.5", ["Ana,08:00-16:00,08:00-18:00"]).list(options)
    == ["Agent-hours: 0.25 short, 0.25 after moves, 0.25 after 0 of overtime"]
}

// The minimum

test "the minimum is one block by default" {
  expect late_rush.list(each("--overtime 1h", "--overtime 1h --min-request 15m")) == [
    "Ana, stay on: 16:00–16:30",
    "Ben, stay on: 16:00–16:15",
    "Cy, stay on: 16:00–16:15",
    "Agent-hours: 1.75 short, 1.75 after moves, 0.75 after 1 of overtime",
  ]
}

test "--min-request asks fewer people for longer" {
  expect late_rush.list("--overtime 1h --min-request 30m --out day.svg") == [
    "Ana, stay on: 16:00–16:30",
    "Ben, stay on: 16:00–16:30",
    "Agent-hours: 1.75 short, 1.75 after moves, 0.75 after 1 of overtime",
  ]
}

test "a minimum runs back from the start of a shift, and may grow" {
  calls = "08:00,0.5\n08:15,1\n08:30,1\n08:45,3\n09:00,1"
  shifts = ["Ana,09:00-17:00,07:00-17:00", "Ben,09:00-17:00,07:00-17:00"]
  expect of_rows(calls, shifts).list("--overtime 4h --min-request 45m") == [
    "Ana, come early: 08:00–09:00",
    "Ben, come early: 08:15–09:00",
    "Agent-hours: 2 short, 2 after moves, 0.25 after 1.75 of overtime",
  ]
}

test "coming early doesn't count toward the minimum for staying on" {
  calls = "10:00,0.5\n10:15,1\n10:30,0.5\n10:45,0.5\n11:00,1\n11:15,1\n11:30,1"
  expect of_rows(calls, ["Ana,10:30-11:00,09:00-13:00"]).list("--overtime 1h --min-request 30m")
    == [
      "Ana, come early: 10:00–10:30",
      "Ana, stay on: 11:00–11:30",
      "Agent-hours: 2.25 short, 2.25 after moves, 1.25 after 1 of overtime",
    ]
}

test "a minimum leaves the moves alone" {
  calls = "10:00,1\n10:15,0.5\n10:30,3\n10:45,1"
  shifts = ["Ana,08:00-16:00,,10:00-10:15 (10:00-10:30)", "Ben,08:00-10:30,08:00-12:00,"]
  expect of_rows(calls, shifts).list("--overtime 2h --min-request 30m") == [
    "Ana, break: 10:00–10:15 → 10:15–10:30",
    "Ben, stay on: 10:30–11:00",
    "Agent-hours: 1 short, 0.75 after moves, 0.25 after 0.5 of overtime",
  ]
}

test "a minimum runs past midnight" {
  calls = "23:30,1\n23:45,9\n00:00,1\n00:15,1\n00:30,1"
  shifts = ["Ben,16:00-23:40,16:00-02:00", "Ana,16:00-23:45,16:00-02:00"]
  expect of_rows(calls, shifts).list("--overtime 1h --min-request 1h") == [
    "Ana, stay on: 23:45–00:45",
    "Agent-hours: 2.83 short, 2.83 after moves, 1.83 after 1 of overtime",
  ]
}

test "the best first block wins, even if another minimum has more relief" {
  calls = "16:00,3\n16:15,0.5\n16:30,3\n16:45,1\n17:00,0.5"
  shifts = ["Ben,17:00-22:00,15:00-22:00", "Ana,08:00-16:00,08:00-18:00"]
  expect of_rows(calls, shifts).list("--overtime 30m --min-request 30m") == [
    "Ana, stay on: 16:00–16:30",
    "Agent-hours: 2.25 short, 2.25 after moves, 1.75 after 0.5 of overtime",
  ]
}

test "a minimum changes nothing without a budget" {
  minimum = each("15m", "1800s", "1h15m", "4h")
  expect late_rush.list("--min-request {minimum}") == late_rush.list()
}
