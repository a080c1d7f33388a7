# Reviews

## 2027-01-07, at c04a582
I found two small bugs, and no wrong need, count, move or request. The cases below were run with `--handling 270s --target 80 --within 20s --list`, where 0.5 calls need one agent and 1 call needs two.

### What I tried
- 6,000 random days against a model of my own, with a 50-digit Erlang C. They had night and split shifts, times off a quarter's edge, and varied budgets, longest days and minimums. Every list, need and number present matched (3,741 moves and 3,217 requests), and every chart was valid XML.
- Odd numbers, names, headings and line ends, all four separators, and the edges of the options.
- Files that were doubled, swapped, cut short or piped in, and `--out` through links and onto an input.
- Two charts in Chromium: the example, and a 24-hour day, both with overtime.
- 50,000 agents with 20 moves and 100h (about 2 s), and the largest load in all 96 quarters (0.5 s).

### Bugs, worst first
1. **A mistake is blamed on a good line.** Line 3 of this roster lacks its semicolon:

       name;shift
       Smith, Ana;08:00-16:00
       Lee, Bo 08:00-16:00
       Roy, Cy;08:00-16:00

   By rule 7 in NOTES.md, line 3 should be reported, as it is when the names have no commas. The program exits with 1, but says of line 2 that "this row has more cells than there are headings". Line 2 is right, and mending line 3 alone gets the file accepted. The same happens with tabs or bars, and with a row that's just `Lee, Bo`. Among 30 such rows, a slip on line 12 was blamed on line 2, and one on line 27 was reported rightly.

2. **A heading with accented capitals is garbled in the captions.** With the calls `10:00,0.5` and `10:15,0`, and this roster:

       name,shift,FRÜHSTÜCK
       Ana,08:00-16:00,10:00-10:15 (10:00-10:30)

   the caption should have `frühstück` or `FRÜHSTÜCK`, since leads paste it into messages. The list and the chart both say `Ana, frÜhstÜck: 10:00–10:15 → 10:15–10:30`. Likewise, `DÉJEUNER` becomes `dÉjeuner`.

### For the owner to decide
These follow the rules as they're written, but could hurt a user. I saw each of them.

1. **Should last night's hours count toward the longest day?** On a 00:00-24:00 forecast, README.md says to enter last night's 22:00-06:00 as 00:00-06:00. With 0.5 calls a quarter until 10:00, available hours of 22:00-10:00 and `--overtime 6h`, Ana is asked to stay on until 10:00. That's 12 hours at a stretch, under a limit of 10. If she also has a row for the coming night, the two add up to 14 hours, and she's asked for nothing.
2. **Should a minimum run through time that other requests cover?** With 1 call at 12:00, then 0.5 a quarter until 16:00, and `--overtime 8h --min-request 4h`, Ana and Ben (08:00-12:00, available 08:00-18:00) are both asked for 12:00–16:00. Ben is needed for 15 minutes of his four hours. Yet with `30m`, a quarter that's five agents short gets nobody to stay on if the next has no calls. That half is the open question in NOTES.md.
3. **Should a shift typed in 12-hour time be caught?** `9:00-5:00` is read as 20 hours. On an 18:00-20:00 forecast, someone who left at five is counted throughout, and no shortage shows.
4. **Should grouped thousands be refused in more places?** `10:00,1,200` under `time,calls,note`, or under `time,calls,`, is one call. `1.200` between tabs or bars is 1.2 calls. Each gives a need of 2 with no warning, where 1,200 calls need 372.
5. **Should a target below 1 be refused?** `--target 0.8` means 0.8%. It turned a forecast that was one agent-hour short into one with no shortage, and the list doesn't give the target. The message for `--target 80%` invites it, by asking for "a number, such as 0.5 or 1e-8".
6. **Should a short last row be refused?** A roster that's cut off after `Ana,08:00-16:00`, under `name,shift,break`, is accepted, and Ana is counted through the break that was lost.

Two limits that the owner has already settled can still hurt:
- Shifts have no dates, and that now reaches overtime. On an 08:00-20:00 forecast with `--longest 12h`, tonight's 22:00-08:00 (available 22:00-10:00) is taken as last night's, and asked to "stay on: 08:00–10:00".
- `O'Neil` and `O’Neil` are two people, so one row is counted during the other's break.

## 2027-01-07, second review, at 753352c
I looked where the review above didn't, and found three bugs, all in reading the files. The first gives a wrong answer with no warning. The code hasn't changed since that review, so its findings stand. The options below are the same as above, and the calls are `10:00,1` and `10:15,1` unless I give others.

### What I tried
- 2,500 pairs of good files, each written with all four separators, with punctuation in the names, headings and notes, and with blank lines. Every one that was accepted gave the same list as its quoted form with commas.
- 5,950 slips of one character, in both files and their headings, to see which line is blamed. None crashed.
- Twenty pairs of spellings of one name, in several scripts. Also UTF-16, lone CRs, misspelled headings, and the forms that a length of time can take.
- In Chromium, 81 titles and 81 captions in six scripts, measured: all were on the page, and all the times read from left to right. I also looked at a day with 920 agents on duty, and at a forecast that starts at 23:07.
- A roster replaced again and again during 200 runs, 20 runs saving to one file at once, `--out` onto a hard link to an input, and the chart piped back in.
- 16,384 columns, a million empty rows, 700 breaks in a shift, and 1,439 shifts for one person, each under a second. Long breaks were slowest: with `10:00-14:00 (08:00-16:00)` for everyone and 20 moves, 500 agents took 2.3 s and 5,000 took 19 s.

### Bugs, worst first
1. **A Turkish name in capitals is taken for a second person.** `ELİF` is how `Elif` is written in capitals. With 3 calls in each quarter from 16:00 to 20:00, `--overtime 4h`, and this roster:

       name,shift,available
       Elif,08:00-16:00,08:00-20:00
       ELİF,17:00-21:00,

   nobody should be asked, since NOTES.md says that names are compared without case, and she already has 12 hours. That's the answer with `ELIF`. The program exits with 0 and says `Elif, stay on: 16:00–18:00`, which runs an hour into her own shift and counts her twice (rules 2, 8 and 10). Likewise, two rows for the same hours aren't refused, and she's counted during her break. `Yılmaz` and `YILMAZ` are two people too, as are `İpek` and `ipek`, and the Greek `Νίκος` and `ΝΙΚΟΣ`, whose capitals take no accent.

   So are `Ana` and `Ana` followed by a control character (U+0000, U+001A, U+007F or U+0081), though invisible characters shouldn't count. A name that's only U+0001 is accepted, and should be reported as missing.

2. **A mistake in the headings is blamed on a good row.** Line 1 here lacks a comma:

       name,shift lunch
       Ana,08:00-16:00,12:00-12:30

   By rule 7, line 1 should be reported, since no column is headed `shift`, and no change to line 2 could get the file accepted. The program exits with 1, but says of line 2 that "this row has more cells than there are headings". The same happens with `time calls` or `time;calls` over rows with commas, and with a title such as `Friday roster` above the headings. Unlike the first review's bug 1, this needs no commas in the names.

3. **Some good files are refused for their punctuation.** NOTES.md allows four separators, so this roster should be accepted, as it is with semicolons or tabs in place of the bars:

       name|shift|lunch (30 min, unpaid, canteen)
       Smith, Ana|08:00-16:00|12:00-12:30

   The program exits with 1 and says of line 1 that `no column is headed "name"`, also with 30 such rows. It says the same of `name,shift,lunch (30 min; unpaid; canteen; floor 2)` over `Ana; EN,08:00-16:00,12:00-12:30`.

   A line that holds only a space can do it too. Take `name;shift`, such a line, `Smith, Ana, Jr;08:00-16:00` and `Lee, Bo, Sr;08:00-16:00`. Line 3 is said to have more cells than there are headings, and deleting the space gets the file accepted.

### For the owner to decide
1. **Should a break that fills its whole shift be refused?** Any heading that isn't known holds breaks, as README.md says. So under `name,shift,availability`, the row `Ana,08:00-16:00,08:00-16:00` puts Ana on a break all day, with no warning, and the chart shows a shortage that isn't there. If any row's hours are wider than its shift, the file is refused, but the message is that "the break 07:00–18:00 isn't inside the shift", and doesn't name the heading.
2. **Should more spellings that look alike be one person?** Like the two forms of `O'Neil` above, `Anne-Marie` with a plain and a non-breaking hyphen is two people. So are `山田 太郎` and `山田太郎`, and `Ana` and the full-width `Ａｎａ`. In each pair, one row was counted during the other's break.
