// Sets the agents who are present against those who are needed.
import ./clock { Span }
import ./forecast { Forecast }
import ./roster { Shift }

pub data Quarter { span: Span, calls: F64, need: Size, present: Size }

pub fn Quarter.shortage(self) -> Int { max(@need - @present, 0) }

pub fn Quarter.surplus(self) -> Int { max(@present - @need, 0) }

// An agent counts toward a quarter only by taking calls in every minute of it.
pub fn is_present(shift: Shift, quarter: Span) -> Bool {
  claim result == every minute in quarter.start..quarter.end { takes_calls(shift, minute) }

  // If the agent misses a minute, it's the first, the last, or the first of a break.
  prove if not shift.span.contains(quarter) {
    not takes_calls(shift, quarter.start) or not takes_calls(shift, quarter.end - 1)
  }

  prove every pause in shift.breaks {
    if pause.span.overlaps(quarter) { not takes_calls(shift, max(pause.span.start, quarter.start)) }
  }

  shift.span.contains(quarter) and not shift.breaks.any(pause => pause.span.overlaps(quarter))
}

spec fn takes_calls(shift: Shift, minute: Int) -> Bool {
  shift.span.start <= minute < shift.span.end
    and not any pause in shift.breaks { pause.span.start <= minute < pause.span.end }
}

pub type Coverage {
  pub readonly day: Span,
  pub readonly shifts: List<Shift>,
  pub readonly quarters: List<Quarter>,
}
  claim @day.end == @day.start + 15 * @quarters.size
  claim every at, quarter in @quarters { forecast.is_quarter_of(@day.start, at, quarter.span) }
  claim every quarter in @quarters {
    quarter.present == @shifts.count(shift => is_present(shift, quarter.span))
  }

pub fn Coverage.new(take shifts: List<Shift>, expected: Forecast) -> Coverage {
  claim result.shifts == old shifts and result.day == expected.day
  claim result.quarters.size == expected.quarters.size
  claim every at, demand in expected.quarters {
    result.quarters[at].span == demand.span
      and identical(result.quarters[at].calls, demand.calls)
      and result.quarters[at].need == demand.need
  }

  quarters = expected.quarters.map(demand => Quarter {
    span: demand.span,
    calls: demand.calls,
    need: demand.need,
    present: shifts.count(shift => is_present(shift, demand.span)),
  })

  Coverage { day: expected.day, shifts, quarters }
}
