# Reviews

## 8 January 2027, at d921ce5

All of this was on the built page, in Chromium.

- 150 drawn lounges, each with a plan and some dates, against a model written afresh from README.md.
  The totals, each seat's blame, a plan's figures and 60 comparisons all agreed. None of 274
  suggested moves went to a kept or taken seat, and the cursor stayed on the dates.
- The date fields by typing, arrows and the calendar pop-up, and in a 360 px window. A real phone
  wasn't tried. Seasons across New Year, in 1969 and in 2999.
- Some 55 odd pastes, the same sessions twice, two tabs, replacing records and putting them back, a
  full disk, and 1,000 seats over 399 days.

### Bugs, worst first

"The weekend" is these three sessions. The group is 5 and the stay is 1 h.

    3, 2026-09-04 12:00, 18:00
    7, 2026-09-05 12:00, 16:00
    2, 2026-09-07 12:00, 15:00

1. **A dash in a cell of its own vanishes from a row, so runs cross the aisle that it marks.**
   - Input: the weekend, with the row `1,2,3,4,5,-,6,7,8`, or the same cells pasted from a
     spreadsheet with tabs.
   - Right: refuse the row, as it does with `/` in that cell. README.md says that a word with no
     number and no record is refused. Or else take it for an aisle, as it does an empty cell, which
     gives 7 h 2 min lost (70%). Three separate cells aren't a range.
   - Seen: it's saved with no word about the dash, as one bank of eight. 0 min are lost, and groups
     could sit together 100% of the time. With the cells `1 2 3 4 5 - 11 12 13`, it also makes up
     seats 6 to 10, which the note then lists among those that are always free.
2. **"Compare banks" takes minutes for one week of a long season.**
   - Input: 300 seats in 50 banks of six, with three sessions a seat each day of 2026 (328,500
     lines). Pick 1 to 7 January, and compare.
   - Right: seconds. With the records cut after 9 January, the same dates took 4 s, and the two best
     banks and their figures were the same. The dates are there to spare the owner that cutting.
   - Seen: 182 s. At 1,000 seats over 399 days, one week had 9 of 100 banks tried after 100 s. The
     page goes on responding, and README.md does say that a few dates are no quicker.
3. **A remark in a later column can get a good line refused,** though README.md says that later
   columns are ignored. The line is listed, so nothing is lost unseen.
   - Input: the weekend, the row `1-5 | 6-8`, and one repair. Either
     `4, 2026-09-04, 2026-09-05, 27" monitor`, with commas or tabs, or the cells `4`, `2026-09-04`,
     `2026-09-05` and `fan, psu, gpu, ram, ssd`, with tabs.
   - Right: seat 4 is broken on the 4th and the 5th.
   - Seen: "This line has a stray quote or line break" for the first. For the second, "Seat
     “4 2026-09-04 2026-09-05 fan” isn't in any row". Without `, ssd` it's accepted.
4. **After a longer stay, a change of dates moves a cursor that should stay put.**
   - Input: the weekend, and the row `1-5 | 6-8`. Press "Next loss", and then End on the plot. Choose
     a stay of 2 h, which brings the cursor back to Monday at 13:00. Set the first date to the 5th.
   - Right: it stays at 13:00, since README.md says that it does if its minute is still counted.
   - Seen: it jumps to 12:00.

### For the owner to decide

Each of these is as README.md says, and could still cost you a right answer or some work.

- **A column for the business day, before the start, is read as the start.**
  `3, 2026-09-04, 2026-09-04 12:00, 2026-09-04 18:00` takes seat 3 from midnight to noon, and leaves
  it free all afternoon, with no warning. Should such a line be refused, as others with two readings are?
- **An end with no AM or PM is on the 24-hour clock, even if its start has one.**
  `3, 2026-09-04 6:00 PM, 9:00` is a session of 15 hours, with no warning.
- **A session whose end is a time alone, seconds before its start, lasts a day.** Adding
  `4, 2026-09-04 12:00:40, 12:00:10` to the weekend turns 7 h 2 min lost into 26 h, with no warning.
- **Mending a slip in the rows doesn't mend the plan.** Keep 1 to 5, save the row as `1-3 | 6-8`, and
  then put it back. Only 1 to 3 are still kept, and nothing says that 4 and 5 were dropped.

## 8 January 2027, a second look, at e714f1c

This was on the built page too, in Chromium. The code is as it was, so the four bugs above are still
open. I didn't check the figures against a model again.

- Some 55 more pastes, mostly dates and times in columns of their own, and marks in the rows.
- Files: CP949, UTF-8 with a BOM, UTF-16, empty, cut short, two at once, and the same one twice.
- The form by real keys: Tab, Esc, undo and Korean composition. With 145,600 sessions, each key in
  Sessions takes about a second.
- Emulated touch, windows from 320 px, and a phone on its side. A real phone wasn't tried.
- Blocked storage, a worker that can't load, a browser in another time zone, and another tab that
  takes away the seat whose card is open.
- Stopping and restarting a comparison, changes while it runs or during Play, and the ranking's
  sorting and pages as it shrinks.

### Bugs, worst first

"The weekend" is as above, and the row is `1-5 | 6-8` unless another is given. That loses 7 h 2 min.

1. **An end's time that can't be read is dropped if it has its own column, and the session runs to
   midnight.**
   - Input: add `4, 2026-09-04, 13:00, 2026-09-04, 14.00` to the weekend. It's the same with `1400`,
     `14;00`, `2 PM`, `2:00 p.m.`, `14시` or a blank in the last column.
   - Right: list the line, or read 14:00, which leaves 7 h 2 min lost. README.md says that a time
     after an end's date is that end's time, and that a line that can't be read is listed. `14.00` is
     listed as the start's time, and as the end's if it shares the date's column.
   - Seen: it's saved with no warning, and 13 h are lost, since six closed hours now count. With
     `4, 2026-09-04, 오후 11:00, 2026-09-05, 오전 0:30`, 90 minutes become 25 hours, and 31 h are lost
     (100%). With `오전 12:30` there, it's 7 h 33 min.
2. **An aisle that's typed as two tabs is lost, so runs cross it.**
   - Input: the weekend. In Rows, type the seats 1 to 8 with the Tab key between them, and press it
     twice between 5 and 6. Or paste the eight cells from a spreadsheet, and press Tab once before the 6.
   - Right: an aisle, and 7 h 2 min lost, as when those tabs are pasted. The form asks for "an empty
     cell at each aisle", and README.md says that two tabs are one.
   - Seen: the key types two spaces, so the field shows a gap where the preview has one bank of eight.
     It's saved with no warning, and 0 min are lost. A repair that's typed with Tab is refused, for
     lack of "commas or tabs".
3. **On a touch screen, scrolling past the plots or "Seat by seat" loses the minute that you chose.**
   - Input: the sample, in a 390 px window with emulated touch. Put a finger on the left part of
     "Seat by seat", and move it straight up by 200 px.
   - Right: the page scrolls, and the cursor stays at Sat 31 Oct, 11:15. The finger never moved
     along the time axis, and there the lanes fill most of the screen.
   - Seen: the page scrolls, and the cursor jumps to 04:47, under the finger. The floor's verdict goes
     from "Enough seats, but scattered" to "Could sit together".
4. **A line for the seats `1 2` is given to seat 12.**
   - Input: the weekend, the row `1-5 | 6-8 | 9-12`, and the repair `1 2, 2026-09-05, 2026-09-05`.
   - Right: list the line, since no seat has that name. In the rows, `1 2` is two seats. With a line
     for each, no group fits on Saturday.
   - Seen: it's saved as a repair of seat 12, with no warning. Saturday's groups sit together for
     3 h 1 min, on two broken computers.
5. **AM or PM after a date, with no time, is dropped.**
   - Input: the weekend, and the repair `4, 2026-09-04, 2026-09-05 오전`, or the same with `AM`.
   - Right: list the line, or end the repair by noon, which leaves 7 h 2 min lost.
   - Seen: seat 4 is broken until midnight with no warning, and 10 h are lost (100%). Likewise, a
     session that starts at `2026-09-04 PM` starts at 00:00.

### For the owner to decide

- **A group that's too small for your sign is still seated under it.** Take the row `1-5 | 6 | 7`,
  with seats 2 and 4 used on the 4th from 12:00 to 18:00. Keep 1 to 5 for parties of 5, and choose a
  group of 3. The page says that the plan gains 5 h 1 min, all of it on seats that three aren't allowed.
  In `1-5 | 6-8`, with only seat 3 used then, the same plan takes away the only run that they may have,
  and the page says that it neither gains nor loses. So it can't show what a sign costs smaller groups.
  That follows README.md's rule 2, but isn't among the replay's limits. Should kept seats be closed to
  such a group in the plan's hours?
- **One forgotten logout makes closed nights count.** Adding `8, 2026-09-04 12:00, 2026-09-07 15:00` to
  the weekend removes both breaks, and 70% lost becomes 12%. Only a session of over a week is refused.
  Should a note point out those of over a day?
- **A session whose end is a date alone runs to midnight,** though README.md only says so of repairs.
  A file that's cut short at `7,2026-09-05 12:00,2026-09-05` is saved with no warning, as 12 hours.
