// Lists the suggestions as text, for a shift lead to paste into messages.
import ./captions { Caption }
import ./clock { hours_text }
import ./outlook { Outlook }

pub fn write(outlook: Outlook) -> Text {
  shifts = outlook.coverage.shifts
  var text = ""
  for move in outlook.moves { text.add(line(captions.of_move(shifts, move))) }

  after_moves = outlook.after_moves.missing_minutes()
  var left = after_moves, asked = 0
  if outlook.overtime is some(plan) {
    for request in plan.requests { text.add(line(captions.of_request(shifts, request))) }
    left = plan.after_overtime.missing_minutes()
    asked = plan.minutes_asked()
  }

  text
    + "Agent-hours: {hours_text(outlook.coverage.missing_minutes())} short,"
    + " {hours_text(after_moves)} after moves, {hours_text(left)} after {hours_text(asked)} of overtime\n"
}

fn line(caption: Caption) -> Text {
  "{on_one_line(caption.name)}, {on_one_line(caption.label)}: {caption.times}\n"
}

// The mark keeps the direction of the words from running on into the times. It's pasted along with
// them, so it's added only where it's needed.
fn on_one_line(words: Str) -> Text {
  var spaced = ""
  for char in words.chars {
    if not char.is_unsafe_to_print() {
      spaced.push_char(char)
    } else if char.is_space() {
      spaced.push(' ')
    }
  }

  shown = spaced.words().list().join(" ")
  if shown.char_list().any(is_right_to_left) { shown + captions.left_to_right_mark } else { shown }
}

// These are the ranges that Unicode keeps for Hebrew, Arabic and the other such scripts.
fn is_right_to_left(char: Char) -> Bool {
  char is '\u{590}'..='\u{8ff}' | '\u{fb1d}'..='\u{fdff}' | '\u{fe70}'..='\u{fefe}'
    | '\u{10800}'..='\u{10fff}' | '\u{1e800}'..='\u{1efff}'
}

test "a name or a heading is put on one line, without control characters" {
  words = each(
    "Dev\nJr",
    "Dev \r\n Jr",
    "Dev\tJr",
    "Dev\u{2028}Jr",
    "Dev\u{85}Jr",
    "Dev\u{b}\u{c}Jr",
    "\u{202e}Dev J\u{1b}r",
  )
  expect line(Caption { name: words, label: words, times: "09:00–09:15" })
    == "Dev Jr, Dev Jr: 09:00–09:15\n"
}

test "only right-to-left words are followed by a mark" {
  expect on_one_line("Chloé 山田\u{3000}太郎") == "Chloé 山田\u{3000}太郎"
  words = each("הפסקה", "سارة 2")
  expect on_one_line(words) == "{words}\u{200e}"
}

test "whatever its words, a caption takes one line" (name: Text, label: Text) {
  text = line(Caption { name, label, times: "09:00–09:15" })
  expect text.ends_with(": 09:00–09:15\n")
  expect text.char_list().filter(char => char.is_unsafe_to_print() and char != '\u{200e}') == ['\n']
}
