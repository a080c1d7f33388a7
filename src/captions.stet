// Words each suggestion, for the chart and for the list.
import ./moves { Move }
import ./overtime { Request }
import ./roster { Shift }

pub const left_to_right_mark = "\u{200e}"

// It reads "name, label: times".
pub data Caption { name: Text, label: Text, times: Text }

pub fn of_move(shifts: [Shift], move: Move) -> Caption {
  shift = shifts[move.shift]
  pause = shift.breaks[move.pause]
  Caption { name: shift.name, label: pause.label, times: "{pause.span} → {move.to}" }
}

pub fn of_request(shifts: [Shift], request: Request) -> Caption {
  Caption { name: shifts[request.shift].name, label: request.side.label, times: "{request.span}" }
}
