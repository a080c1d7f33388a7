// Lists the suggestions as text, for a shift lead to paste into messages.
import ./captions { Caption }
import ./clock { hours_text }
import ./outlook { Outlook }

pub fn write(outlook: Outlook) -> Text {
  shifts = outlook.coverage.shifts
  var text = ""
  for move in outlook.moves { text.add(line(captions.of_move(shifts, move))) }

  after_moves = outlook.after_moves.missing_minutes()
  var left = after_moves, asked = 0
  if outlook.overtime is some(plan) {
    for request in plan.requests { text.add(line(captions.of_request(shifts, request))) }
    left = plan.after_overtime.missing_minutes()
    asked = plan.minutes_asked()
  }

  text
    + "Agent-hours: {hours_text(outlook.coverage.missing_minutes())} short,"
    + " {hours_text(after_moves)} after moves, {hours_text(left)} after {hours_text(asked)} of overtime\n"
}

fn line(caption: Caption) -> Text {
  "{captions.for_list(caption.name)}, {captions.for_list(caption.label)}: {caption.times}\n"
}

test "a name or a heading is put on one line, without control characters" {
  words = each(
    "Dev\nJr",
    "Dev \r\n Jr",
    "Dev\tJr",
    "Dev\u{2028}Jr",
    "Dev\u{85}Jr",
    "Dev\u{b}\u{c}Jr",
    "\u{202e}Dev J\u{1b}r",
  )
  expect line(Caption { name: words, label: words, times: "09:00–09:15" })
    == "Dev Jr, Dev Jr: 09:00–09:15\n"
}

test "whatever its words, a caption takes one line" (name: Text, label: Text) {
  text = line(Caption { name, label, times: "09:00–09:15" })
  expect text.ends_with(": 09:00–09:15\n")
  expect text.char_list().filter(char => char.is_unsafe_to_print() and char != '\u{200e}') == ['\n']
}
