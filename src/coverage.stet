// Sets the agents who are present against those who are needed.
import ./clock { Span }
import ./forecast { Forecast, quarter_minutes }
import ./roster { Shift }

pub data Minute { time: Int, need: Size, on_duty: Size }

pub fn Minute.shortage(self) -> Int { max(@need - @on_duty, 0) }

pub fn Minute.surplus(self) -> Int { max(@on_duty - @need, 0) }

// `present` is the fewest agents on duty in any of its minutes.
pub data Quarter { span: Span, calls: F64, need: Size, present: Size }

pub fn Quarter.shortage(self) -> Int { max(@need - @present, 0) }

pub fn Quarter.surplus(self) -> Int { max(@present - @need, 0) }

pub fn is_on_duty(shift: Shift, minute: Int) -> Bool {
  claim result == takes_calls(shift, minute)

  shift.span.has(minute) and not shift.breaks.any(pause => pause.span.has(minute))
}

spec fn takes_calls(shift: Shift, minute: Int) -> Bool {
  shift.span.start <= minute < shift.span.end
    and not any pause in shift.breaks { pause.span.start <= minute < pause.span.end }
}

pub spec fn headcount(shifts: [Shift], minute: Int) -> Int {
  shifts.count(shift => is_on_duty(shift, minute))
}

spec fn is_fewest_on_duty(count: Int, shifts: [Shift], span: Span) -> Bool {
  (every minute in span.start..span.end { count <= headcount(shifts, minute) })
    and any minute in span.start..span.end { count == headcount(shifts, minute) }
}

pub type Coverage {
  pub readonly day: Span,
  pub readonly shifts: List<Shift>,
  pub readonly quarters: List<Quarter>,
  pub readonly minutes: List<Minute>,
}
  claim @day.end == @day.start + 15 * @quarters.size
  claim every at, quarter in @quarters { forecast.is_quarter_of(@day.start, at, quarter.span) }
  claim every quarter in @quarters { is_fewest_on_duty(quarter.present, @shifts, quarter.span) }
  claim @minutes.size == 15 * @quarters.size
  claim every at, minute in @minutes { minute.time == @day.start + at }
  claim every at, minute in @minutes { minute.need == @quarters[at / 15].need }
  claim every minute in @minutes { minute.on_duty == headcount(@shifts, minute.time) }

pub fn Coverage.new(take shifts: List<Shift>, expected: Forecast) -> Coverage {
  claim result.shifts == old shifts and result.day == expected.day
  claim result.quarters.size == expected.quarters.size
  claim every at, demand in expected.quarters {
    result.quarters[at].span == demand.span
      and identical(result.quarters[at].calls, demand.calls)
      and result.quarters[at].need == demand.need
  }

  day = expected.day
  minutes = List.filled_by(day.length(), at => Minute {
    time: day.start + at,
    need: expected.quarters[at / quarter_minutes].need,
    on_duty: shifts.count(shift => is_on_duty(shift, day.start + at)),
  })

  quarters = expected.quarters.map(demand => Quarter {
    span: demand.span,
    calls: demand.calls,
    need: demand.need,
    present: fewest_on_duty(minutes, day, demand.span),
  })

  Coverage { day, shifts, quarters, minutes }
}

// The minutes' shortages, added up.
pub fn Coverage.missing_minutes(self) -> Int { @minutes.sum(minute => minute.shortage()) }

fn fewest_on_duty(minutes: [Minute], day: Span, span: Span) -> Size {
  claim every time in span.start..span.end { result <= minutes[time - day.start].on_duty }
  claim any time in span.start..span.end { result == minutes[time - day.start].on_duty }

  var fewest = minutes[span.start - day.start].on_duty
  for time in span.start + 1..span.end { fewest = min(fewest, minutes[time - day.start].on_duty) }
  fewest
}

// No shortage is hidden, and none is made up.
pub proof fn a_quarter_is_short_exactly_when_a_minute_is(coverage: Coverage, quarter: Quarter) {
  require coverage.quarters.has(quarter)
  claim (quarter.shortage() > 0) == any minute in quarter.span.start..quarter.span.end {
    headcount(coverage.shifts, minute) < quarter.need
  }
}
