// What a run has worked out, for the chart and the list to show.
import ./coverage { Coverage }
import ./moves { Move }
import ./overtime { Request }

// The day's `coverage` as it's rostered, and the suggestions for it. There's a plan for `overtime`
// if there's a budget for it.
pub data Outlook {
  coverage: Coverage,
  moves: List<Move>,
  after_moves: Coverage,
  overtime: OvertimePlan? = none,
}

// The requests, and the coverage after all of them and all of the moves.
pub data OvertimePlan { requests: List<Request>, after_overtime: Coverage }

pub fn OvertimePlan.minutes_asked(self) -> Int { @requests.sum(request => request.span.length()) }
