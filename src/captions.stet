// Words each suggestion, and makes the user's own words in it safe to show.
import ./moves { Move }
import ./overtime { Request }
import ./roster { Shift }

// After words that may be Hebrew or Arabic, this keeps their direction from running on into the
// times.
const left_to_right_mark = "\u{200e}"

// It reads "name, label: times".
pub data Caption { name: Text, label: Text, times: Text }

pub fn of_move(shifts: [Shift], move: Move) -> Caption {
  shift = shifts[move.shift]
  pause = shift.breaks[move.pause]
  Caption { name: shift.name, label: pause.label, times: "{pause.span} → {move.to}" }
}

pub fn of_request(shifts: [Shift], request: Request) -> Caption {
  Caption { name: shifts[request.shift].name, label: request.side.label, times: "{request.span}" }
}

// The chart and the list both drop control characters from a name or a label, and may add the mark.
// Two of their differences are meant:
// - Only the list turns line breaks and tabs into one space, since an SVG viewer does that itself.
// - The chart adds the mark to any words that aren't ASCII, since nobody sees it there. The list is
//   pasted into messages, mark and all, so it adds one only where it's needed.
// The third serves no purpose: in the chart, words that are all ASCII keep their control
// characters. Those that XML forbids show as U+FFFD.
pub fn for_chart(words: Str) -> Text {
  if words.is_ascii() { words } else { without_controls(words) + left_to_right_mark }
}

pub fn for_list(words: Str) -> Text {
  shown = on_one_line(without_controls(words))
  if shown.char_list().any(is_right_to_left) { shown + left_to_right_mark } else { shown }
}

// Line breaks and tabs stay. The characters that change the direction of text go.
fn without_controls(words: Str) -> Text {
  var kept = ""
  for char in words.chars {
    if char.is_space() or not char.is_unsafe_to_print() { kept.push_char(char) }
  }

  kept
}

// Wide and no-break spaces stay as they are.
fn on_one_line(words: Str) -> Text {
  var spaced = ""
  for char in words.chars {
    is_break_or_tab = char.is_space() and char.is_unsafe_to_print()
    spaced.push_char(if is_break_or_tab { ' ' } else { char })
  }

  spaced.words().list().join(" ")
}

// These are the ranges that Unicode keeps for Hebrew, Arabic and the other such scripts.
fn is_right_to_left(char: Char) -> Bool {
  char is '\u{590}'..='\u{8ff}' | '\u{fb1d}'..='\u{fdff}' | '\u{fe70}'..='\u{fefe}'
    | '\u{10800}'..='\u{10fff}' | '\u{1e800}'..='\u{1efff}'
}

test "only right-to-left words are followed by a mark" {
  expect for_list("Chloé 山田\u{3000}太郎") == "Chloé 山田\u{3000}太郎"
  words = each("הפסקה", "سارة 2")
  expect for_list(words) == "{words}\u{200e}"
}

test "the chart keeps line breaks, and marks any words that aren't ASCII" {
  expect for_chart("Dev\nJr") == "Dev\nJr"
  expect for_chart("\u{202e}Chloé\n\u{1b}B") == "Chloé\nB\u{200e}"
}
