import random
import unicode
import ./forecast
import ./picture
import ./roster { Break }

// The lane of a move from 13:00 to 13:15, on a day from 09:00 to 21:00.
fn lane_for(name: Str, label: Str, window: Span = Span { start: 780, end: 810 }) -> picture.Lane {
  expected = forecast.with_needs(List.filled(48, Size(0)))
  pause = Break { label, span: Span { start: 780, end: 795 }, window }
  coverage = Coverage(
    [Shift { name, person: name, span: expected.day, available: expected.day, breaks: [pause] }],
    expected,
  )
  move = Move { shift: 0, pause: 0, to: Span { start: 795, end: 810 } }
  picture.lanes(of_moves(coverage, [move], 0.0).xml())[0]
}

// By Unicode's rules, numbers follow the direction of the last letter or mark before them, unless a
// control character overrides it.
fn shows_times_left_to_right(lane: picture.Lane) -> Bool {
  (before, some(_)) = lane.caption.cut_text("13:00–13:15 → 13:15–13:30") else return false
  var is_forward = true
  for char in before.replace("</tspan>", "").chars {
    match char {
      '\u{202a}'..='\u{202e}' | '\u{2066}'..='\u{2069}' => return false
      '\u{590}'..='\u{8ff}' | '\u{200f}' => is_forward = false
      else => if char == '\u{200e}' or unicode.is_letter(char) { is_forward = true }
    }
  }

  is_forward
}

test "a Hebrew heading doesn't turn a move's times around" {
  expect shows_times_left_to_right(lane_for("דנה", "הפסקה"))
}

fn made_of(edit rng: random.Rng, pieces: [Str], most: Int) -> Text {
  List.filled_by(1 + rng.below(most), _ => pieces[rng.below(pieces.size)]).join("")
}

test "no name or heading changes the direction of a move's times" (seed: u64) {
  var rng = random.new(seed)
  pieces =
    "Ana|é|דנה|سارة|2| |(|\u{200f}|\u{61c}|\u{202b}|\u{202e}|\u{2067}|\u{2069}".split('|').list()
  expect shows_times_left_to_right(
    lane_for(made_of(edit rng, pieces, 3), made_of(edit rng, pieces, 3))
  )
}

test "a Japanese name doesn't push the new time off the page" {
  lane =
    lane_for("山田太郎 東京第二コールセンター", "午後の休憩時間", Span { start: 600, end: 1005 })
  expect picture.extent(lane.caption, 13.0).1 <= F64(plot.width)
}

test "whatever its words, a caption is in the margins and clear of its window" (seed: u64) {
  var rng = random.new(seed)
  window = Span { start: 780 - rng.below(241), end: 810 + rng.below(451) }
  most = [3, 20, 80][rng.below(3)]
  name = picture.measurable_words(edit rng, most)
  lane = lane_for(name, picture.measurable_words(edit rng, most), window)

  (start, end) = picture.extent(lane.caption, 13.0)
  expect left <= start and end <= right

  window_start = picture.number(lane.window, "x")
  expect picture.number(lane.caption, "y") < picture.number(lane.window, "y")
    or end < window_start
    or start > window_start + picture.number(lane.window, "width")
}
