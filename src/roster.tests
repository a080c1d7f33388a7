pub const whole_day = Span { start: 0, end: 1440 }

fn hours(start: Int, end: Int) -> Span { Span { start: start * 60, end: end * 60 } }

pub fn mistake_in(rows: Str) -> Text {
  _ = read("name,shift,break,lunch\n{rows}\n", whole_day) catch e { return "{e.line}: {e.message}" }
  "none"
}

test "every other column holds breaks, which may have windows" {
  text = "Tea,Name,Shift,Lunch,\n10:00-11:00,Ana,9:00-17:00,12:00-13:00 (11:00-14:00),15:00-16:00\n"
  breaks: List<Break> = [
    Break { label: "tea", span: hours(10, 11), window: hours(10, 11) },
    Break { label: "lunch", span: hours(12, 13), window: hours(11, 14) },
    Break { label: "break", span: hours(15, 16), window: hours(15, 16) },
  ]

  expect read(text, whole_day)
    == [Shift { name: "Ana", person: "ana", span: hours(9, 17), available: hours(9, 17), breaks }]
}

fn label_under(heading: Str) -> Text {
  read("name,shift,{heading}\nAna,9:00-17:00,10:00-10:15\n", whole_day)[0].breaks[0].label
}

test "a heading with any capital outside A to Z labels its breaks as it's written" {
  for code in 0x80..0x20000 {
    char = Char.of(u32(code)) else continue
    if unicode.lower_char(char) != char { expect label_under("Tea {char}") == "Tea {char}" }
  }

  expect label_under("TE\u{301}") == "TE\u{301}"
}

test "any other heading labels them in lower case" {
  for code in 0..0x20000 {
    char = Char.of(u32(code)) else continue
    if unicode.is_lower(char) { expect label_under("TEA {char}") == "tea {char}" }
  }

  expect label_under("Te\u{301} 休憩 2") == "te\u{301} 休憩 2"
}

test "a roster may be empty, and a person may work a split shift" {
  expect read("name,shift\n", whole_day).is_empty()
  expect read("name,shift\nAna,9:00-12:00\nAna,12:00-15:00\n", whole_day).size == 2
}

test "a night shift starts in the forecast if it can, and otherwise before it" {
  text = "name,shift,break\nAna,22:00-06:00,01:00-02:00 (23:00-03:00)\nBo,02:00-10:00\n"
  tonight = read(text, whole_day)
  expect tonight.map(shift => shift.span) == [hours(22, 30), hours(2, 10)]
  expect tonight[0].breaks == [Break { label: "break", span: hours(25, 26), window: hours(23, 27) }]

  expect read(text, hours(4, 12)).map(shift => shift.span) == [hours(-2, 6), hours(2, 10)]
  expect read(text, hours(18, 30)).map(shift => shift.span) == [hours(22, 30), hours(26, 34)]
  expect read("name,shift\nAna,21:00-09:00\n", hours(8, 20))[0].span == hours(-3, 9)
  expect read("name,shift\nAna,22:00-06:00\nAna,00:00-06:00\n", whole_day)[1].span == hours(0, 6)
}

test "a shift is refused just if a 12-hour clock has both its times, and it ends before it starts" {
  // Each hour's first and last minutes.
  times = List.filled_by(48, at => at / 2 * 60 + at % 2 * 59)
  digits = each(1, 2)
  for start in times {
    for end in times.filter(time => time != start) {
      cell = [start, end]
        .map(time => "{(time / 60).zero_pad(digits)}:{(time % 60).zero_pad(2)}")
        .join("-")
      if end < start and [start, end].all(time => 1 <= time / 60 <= 12) {
        expect mistake_in("Ana,{cell}").starts_with("2: \"{cell}\" looks like 12-hour time")
      } else {
        expect mistake_in("Ana,{cell}") == "none"
      }
    }
  }
}

test "available hours may run from one morning into the next" {
  text = "name,shift,available\nAna,9:00-17:00,9:00-7:00\n"
  expect read(text, whole_day)[0].available == hours(9, 31)
}

test "nobody can work two shifts at once" {
  expect mistake_in("Ana,9:00-17:00\nANA,16:59-20:00") == "3: ANA already works 09:00–17:00"
}

test "a break has to fit its shift and its window, and be clear of the others" {
  expect mistake_in("Ana,9:00-17:00,8:55-9:10")
    == "2: the break 08:55–09:10 isn't inside the shift 09:00–17:00"
  expect mistake_in("Ana,9:00-17:00,12:30-12:00")
    == "2: the break 12:30–12:00 isn't inside the shift 09:00–17:00"
  expect mistake_in("Ana,9:00-17:00,16:00-16:15 (15:00-17:15)")
    == "2: the window 15:00–17:15 isn't inside the shift 09:00–17:00"
  expect mistake_in("Ana,9:00-17:00,12:00-12:30 (11:00-12:15)")
    == "2: the break 12:00–12:30 isn't inside its window 11:00–12:15"
  expect mistake_in("Ana,9:00-17:00,12:00-12:15,12:14-13:00")
    == "2: the break 12:14–13:00 overlaps the break 12:00–12:15"
}

test "a cell that can't be read is refused" {
  expect mistake_in(",9:00-17:00") == "2: the name is missing"
  expect mistake_in("Ana,early") == "2: \"early\" isn't a shift such as 09:00-17:30"
  cell =
    each("noon", "12:00", "12:00-12:30 (11:00-13:00", "12:00-12:30 ()", "9:00-9:15 10:00-10:15")
  expect mistake_in("Ana,9:00-17:00,{cell}").starts_with("2: \"{cell}\" isn't a break")
}

test "ditto marks can't swallow the rows between them" {
  expect mistake_in("Ana,6:00-8:00\n\",9:00-12:00\nBo,6:00-8:00\n\",9:00-12:00")
    == "3: a quotation mark in this row isn't closed until a later row"
}

test "a no-break space is a space, in headings, times and empty cells" {
  text = "name ,shift,break,lunch\nAna,9:00 - 17:00 , ,12:00-12:30 (11:00-13:00) \n \n"
  expect read(text.replace(" ", each("\u{a0}", "\u{202f}", "\u{3000}")), whole_day)
    == read(text, whole_day)
}

test "a quotation mark in the headings can't swallow the first shift" {
  expect read("name,shift,\"break\n{each("", "Ana")}\",9:00-17:00\n", whole_day) fails Mistake {
    line: 1,
    ..,
  }
}

test "the available hours aren't a break, and an empty cell leaves no room for overtime" {
  text = "Available,name,shift,tea\n7:00-19:00,Ana,9:00-17:00,10:00-11:00\n,Bo,9:00-17:00\n9:00-17:00,Cy,9:00-17:00\n"
  shifts = read(text, whole_day)
  expect shifts.map(shift => shift.available) == [hours(7, 19), hours(9, 17), hours(9, 17)]
  expect shifts.map(shift => Int(shift.breaks.size)) == [1, 0, 0]
}

test "the available hours are placed around their shift, on either side of midnight" {
  (cells, available) = each(
    ("16:00-23:00,15:00-02:00", hours(15, 26)),
    ("01:00-05:00,22:00-06:00", hours(-2, 6)),
    ("22:00-06:00,22:00-21:00", hours(22, 45)),
    ("00:00-08:00,24:00-09:00", hours(0, 9)),
    ("00:00-24:00,00:00-24:00", hours(0, 24)),
  )

  expect read("name,shift,available\nAna,{cells}\n", whole_day)[0].available == available
}

test "available hours that don't contain the shift are refused" {
  cell = each("22:01–07:00", "21:00–05:59", "06:00–22:00", "00:00–00:01")
  expect read("name,shift,available\nAna,22:00-06:00,{cell}\n", whole_day) fails Mistake {
    line: 2,
    message: "the available hours {cell} don't contain the shift 22:00–06:00",
  }

  expect read("name,shift,available\nAna,22:00-06:00,00:00-24:00\n", whole_day) fails Mistake {
    line: 2,
    ..,
  }
}

test "available hours that can't be read are refused, and so is a second column of them" {
  cell = each("yes", "19:00", "7:00-7:00", "9:00-17:00 (7:00-19:00)")
  expect read("name,shift,available\nAna,9:00-17:00,{cell}\n", whole_day) fails Mistake {
    line: 2,
    message: "\"{cell}\" isn't a span of available hours such as 07:00-19:00",
  }

  expect read("name,shift,available,Available\n", whole_day) fails Mistake { line: 1, .. }
}
