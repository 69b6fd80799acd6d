# Reviews

## 8 January 2027, at d921ce5

All of this was on the built page, in Chromium.

- 150 drawn lounges, each with a plan and some dates, against a model written afresh from README.md.
  The totals, each seat's blame, a plan's figures and 60 comparisons all agreed. None of 274
  suggested moves went to a kept or taken seat, and the cursor stayed on the dates.
- The date fields by typing, arrows and the calendar pop-up, and in a 360 px window. A real phone
  wasn't tried. Seasons across New Year, in 1969 and in 2999.
- Some 55 odd pastes, the same sessions twice, two tabs, replacing records and putting them back, a
  full disk, and 1,000 seats over 399 days.

### Bugs, worst first

"The weekend" is these three sessions. The group is 5 and the stay is 1 h.

    3, 2026-09-04 12:00, 18:00
    7, 2026-09-05 12:00, 16:00
    2, 2026-09-07 12:00, 15:00

1. **A dash in a cell of its own vanishes from a row, so runs cross the aisle that it marks.**
   - Input: the weekend, with the row `1,2,3,4,5,-,6,7,8`, or the same cells pasted from a
     spreadsheet with tabs.
   - Right: refuse the row, as it does with `/` in that cell. README.md says that a word with no
     number and no record is refused. Or else take it for an aisle, as it does an empty cell, which
     gives 7 h 2 min lost (70%). Three separate cells aren't a range.
   - Seen: it's saved with no word about the dash, as one bank of eight. 0 min are lost, and groups
     could sit together 100% of the time. With the cells `1 2 3 4 5 - 11 12 13`, it also makes up
     seats 6 to 10, which the note then lists among those that are always free.
2. **"Compare banks" takes minutes for one week of a long season.**
   - Input: 300 seats in 50 banks of six, with three sessions a seat each day of 2026 (328,500
     lines). Pick 1 to 7 January, and compare.
   - Right: seconds. With the records cut after 9 January, the same dates took 4 s, and the two best
     banks and their figures were the same. The dates are there to spare the owner that cutting.
   - Seen: 182 s. At 1,000 seats over 399 days, one week had 9 of 100 banks tried after 100 s. The
     page goes on responding, and README.md does say that a few dates are no quicker.
3. **A remark in a later column can get a good line refused,** though README.md says that later
   columns are ignored. The line is listed, so nothing is lost unseen.
   - Input: the weekend, the row `1-5 | 6-8`, and one repair. Either
     `4, 2026-09-04, 2026-09-05, 27" monitor`, with commas or tabs, or the cells `4`, `2026-09-04`,
     `2026-09-05` and `fan, psu, gpu, ram, ssd`, with tabs.
   - Right: seat 4 is broken on the 4th and the 5th.
   - Seen: "This line has a stray quote or line break" for the first. For the second, "Seat
     “4 2026-09-04 2026-09-05 fan” isn't in any row". Without `, ssd` it's accepted.
4. **After a longer stay, a change of dates moves a cursor that should stay put.**
   - Input: the weekend, and the row `1-5 | 6-8`. Press "Next loss", and then End on the plot. Choose
     a stay of 2 h, which brings the cursor back to Monday at 13:00. Set the first date to the 5th.
   - Right: it stays at 13:00, since README.md says that it does if its minute is still counted.
   - Seen: it jumps to 12:00.

### For the owner to decide

Each of these is as README.md says, and could still cost you a right answer or some work.

- **A column for the business day, before the start, is read as the start.**
  `3, 2026-09-04, 2026-09-04 12:00, 2026-09-04 18:00` takes seat 3 from midnight to noon, and leaves
  it free all afternoon, with no warning. Should such a line be refused, as others with two readings are?
- **An end with no AM or PM is on the 24-hour clock, even if its start has one.**
  `3, 2026-09-04 6:00 PM, 9:00` is a session of 15 hours, with no warning.
- **A session whose end is a time alone, seconds before its start, lasts a day.** Adding
  `4, 2026-09-04 12:00:40, 12:00:10` to the weekend turns 7 h 2 min lost into 26 h, with no warning.
- **Mending a slip in the rows doesn't mend the plan.** Keep 1 to 5, save the row as `1-3 | 6-8`, and
  then put it back. Only 1 to 3 are still kept, and nothing says that 4 and 5 were dropped.
