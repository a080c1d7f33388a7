// Tries both files' headings and separators, among punctuation that could pass for a separator.
import random { Rng }
import ./clock { Span }
import ./forecast
import ./roster
import ./sample { separators }
import ./sheet { Mistake }

// A good file. `rows` starts with the headings, and `required` has the two columns that it needs.
data Draft { is_roster: Bool, separator: Text, rows: sample.Table, required: List<Int> }

fn punctuated(edit rng: Rng, word: Str) -> Text {
  var text = copy word
  for mark in separators {
    if rng.chance(0.4) { text.add("{mark} x".repeat(1 + rng.below(4))) }
  }

  text
}

fn draft(edit rng: Rng) -> Draft {
  is_roster = each(false, true)
  var rows: sample.Table = [if is_roster { ["Name", "shift"] } else { ["time", "CALLS"] }]
  for at in 0..1 + rng.below([2, 30][rng.below(2)]) {
    rows.push(
      if is_roster {
        [punctuated(edit rng, "Agent {at}"), "08:00-16:00"]
      } else {
        [sample.shown_time(15 * at), "5"]
      }
    )
  }

  var required: List<Int> = [0, 1]
  for _ in 0..rng.below(3) {
    column = rng.below(rows[0].size + 1)
    required = required.map(at => if at < column { at } else { at + 1 })
    heading = ["lunch", "lunch\nhour"][rng.below(2)]
    rows[0].insert(column, punctuated(edit rng, heading))
    for edit row in rows[1..] {
      row.insert(column, if is_roster { "" } else { punctuated(edit rng, "sale") })
    }
  }

  Draft { is_roster, separator: separators[rng.below(4)], rows, required }
}

fn Draft.file(self, edit rng: Rng) -> sample.File { sample.file_with(edit rng, @rows, @separator) }

// The number of rows that the program finds in the text.
fn Draft.rows_read(self, text: Str) -> Int {
  if @is_roster { return roster.read(text, Span { start: 0, end: 1440 }).size }
  forecast.read(text, sample.target).quarters.size
}

fn Draft.mistake_in(self, text: Str) -> Mistake {
  _ = @rows_read(text) catch e { return e }
  panic("the file was accepted")
}

test "a good file is read, whatever punctuation its headings and rows hold" (seed: u64) {
  var rng = random.new(seed)
  good = draft(edit rng)
  expect good.rows_read(good.file(edit rng).text) == good.rows.size - 1
}

type Loss = misspelled | left_out | run_together | under_a_title

test "however a heading goes missing, it's named, at the line of the headings" (seed: u64) {
  var rng = random.new(seed)
  var bad = draft(edit rng)
  column = bad.required[rng.below(2)]
  var missing: List<Text> = [bad.rows[0][column]]
  match each(Loss.all) {
    :misspelled => bad.rows[0][column].add("x")
    :left_out => _ = bad.rows[0].remove(column)
    :run_together => {
      at = min(column, bad.rows[0].size - 2)
      missing = copy bad.rows[0][at..at + 2]
      _ = bad.rows[0].remove(at)
      bad.rows[0][at] = missing.join(" ")
    }
    :under_a_title => {
      missing = copy bad.rows[0]
      var title: List<Text> = [punctuated(edit rng, "Friday")]
      title.grow_by(rng.below(3), "")
      bad.rows.insert(0, title)
    }
  }

  file = bad.file(edit rng)
  Mistake { line, message } = bad.mistake_in(file.text)
  expect line == file.lines[0]
  expect missing.any(heading => message == "no column is headed \"{heading.lower_ascii()}\"")
}

test "a row that lacks the headings' separator is reported at its own line" (seed: u64) {
  var rng = random.new(seed)
  var bad = draft(edit rng)
  at = 1 + rng.below(bad.rows.size - 1)
  mark = separators[rng.below(4)]
  bad.rows[at] = [bad.rows[at].join(mark).replace(bad.separator, " ")]

  file = bad.file(edit rng)
  expect bad.mistake_in(file.text).line == file.lines[at]
}
