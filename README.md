# Seats Side by Side

Friends come to a gaming lounge in fives, and leave if they can't sit in a row. This page reads
months of seat use, and shows when a group couldn't have sat together even though enough computers
were free, and which seats were in the way.

It's written in Stet, whose pages are experimental, and it has only been tried in Chromium. There's
no server, and your records stay in your browser.

    stet run --watch    # serves the page
    stet release        # writes the site to site/dist

## Using it

The page opens on an invented season. Choose a group's size and stay at the top. Pick a week or an
hour in the heat strips to zoom in, and drag through the plots, or press Play, to see the floor at
any minute. On a touch screen, a tap or a sideways drag moves the cursor, and scrolling leaves it
alone. With the focus on a plot, the arrows, Home and End move the cursor, and + and - zoom.
In a strip, the arrows, Page Up, Page Down, Home and End show an hour's figures, and Enter zooms in.
Click any seat for its own season. "Seat by seat" labels a long name such as `PC-014` by its number,
unless two labels would then be the same, and then every seat there has its whole name.

"Paste your own records" takes three lists, pasted or opened from files. The page asks before a file
replaces a list, or a reload loses what you typed. If another tab saves, the lists that you haven't
changed follow it. If two tabs change the same list, the later save wins. In a list, the Tab key types
a tab, or indents the lines if some text is selected. Esc and then Tab moves on.

| List | A line looks like | |
|-|-|-|
| Rows | `Window: 1-6 \| 7-12` | A bar is an aisle, and so is `｜`, `│` or `ㅣ`. Seats can have names such as `A1` or `PC-01`. |
| Sessions | `3, 2026-09-04 18:30, 21:10` | Seat, start and end, with commas or tabs. Headers and later columns are ignored. |
| Repairs | `14, 2026-09-02, 2026-09-05` | A date alone is that whole day, and a blank end means it's still broken. |

- **One or more empty cells between two seats** are an aisle too. An empty cell is two tabs, or two
  commas, with at most spaces between them. Those at a row's ends or beside a bar add nothing.
- **A dash or a tilde never reaches across a comma or a tab.** A row such as `4,5,-,6`, `4,5-,6` or
  `VIP,-,6` is refused. One with only spaces around it still makes a range, so `1 2 3 - 4 5` is one
  bank, even if that dash was meant for an aisle.
- **All that's before a row's first colon is its name,** so a row with a bar there is refused, as in
  `1-3 | Back: 4-6`. With no bar, as in `1-3 Back: 4-6` or `1,2,3,,Back: 4-6`, it's still a name.
- **A line ends,** in all three lists, at a line feed, a return or the two together, a vertical tab, a
  form feed, U+0085, U+2028 or U+2029. Lines are numbered by all of these, and the form turns each
  into a line feed, so that its margin agrees.
- **A session needs a time at both ends.** One whose start or end is a date alone is listed.
- **An end that's a time alone** is the first such time after the start, as the two are written,
  seconds included, so one that's seconds before its start is on the next day. `24:00` is the
  midnight that ends the start's day.
- **An end with no AM or PM is on the 24-hour clock,** even if its start has one. So
  `3, 2026-09-04 6:00 PM, 9:00` lasts 15 hours.
- **An end that's exactly its start** isn't on the next day, since `09:00, 09:00` could mean no
  time or a whole day. Such a repair is refused, whether or not its end has a date, so give it a
  later end with its date. Such a session is someone who logged in and straight out. It isn't
  counted, unless it's partway through a minute, and then it takes up that minute. From a start of
  `24:00`, an end of `24:00` or `00:00` is exactly that start.
- **A repair that ends before it starts** is listed. If both are partway through the same minute, it
  takes up that minute instead.
- **A date and its time may have a column each,** as in `3, 2026-09-04, 18:30, 21:10`. A line that
  could then be read in two ways is refused: `3, 2026-09-04, 24:00`, which may or may not have an end,
  `3, 2026-09-04, , 2026-09-05`, and both dates followed by both times. An open repair such as
  `3, 2026-09-04, 18:00` is one of these, so put its date and time in one column.
- **A time after an end's date is that end's time,** even if your sheet means it as a duration.
  `3, 2026-09-04, 2026-09-05, 1:30` ends at 01:30.
- **If the start's time has its own column,** a line is listed when the column after its end's date
  has a digit but isn't a time, as in `3, 2026-09-04, 13:00, 2026-09-05, 11.00`. A blank there, or a
  remark with no digit, leaves the date alone, which in a repair is that whole day.

A line that can't be read or is refused is listed with the reason, and is left out only if you say
so. A line is taken for a header if no column has a seat, a date or a time, and the first three that
aren't blank have no digit. So a line that's pasted a few columns to the right is listed, but
`VIP, Friday` passes for a header unless there's a seat called VIP.

Two things may be slips or may be meant, so they're counted as written, and pointed out in the form
and above the results: seats with neither a session nor a repair, such as Row1 in `Row1 1-4`, and
repairs with no minute in the season. Each note gives how many there are, and the first five. They
don't stop a save, and aren't lines left out. In the form they follow what's typed, up to some 500
lines. Longer lists are only read when they're sent, and the notes say when they're out of date.

## Looking at some dates only

"First date" and "Last date" are both included, and start as the season's own. Only the season's dates
can be picked. If one is set past the other, the other follows it, and "Whole season" puts both back.
A date from the calendar or an arrow key takes effect at once. One that's typed waits for Enter, or for
the focus to leave, and is put back with a notice if it isn't the season's.

- **The page tells of the groups that arrive on those dates,** in the headline, the totals, the chart
  of sizes, the ranking, a seat's figures, a plan's result and "Compare banks". A stay may run on past
  the last date. The summary names the dates, and says so if they have nothing to count.
- **A plan is still replayed over the whole season.** A party is counted as moved or as staying if its
  first start is on those dates, and a seat's card counts the visits of those parties.
- **The strips and a seat's card** have only the weeks with one of the dates. The other days are blank
  in the strips and the plots, and faded in a seat's lane.
- **The cursor stays on the dates.** As they change, it stays put if its minute is still counted, and
  otherwise goes to the lost minute with the most free seats, or else to the first that's counted.
- **The records' counts, the notes and the breaks** still describe all that was pasted.
- **The dates aren't saved,** and never change the records or the plan. A reload, or other records,
  brings back the whole season. The switch leaves them alone.

## Keeping seats for groups

"Try keeping seats for groups" replays the season with a "groups only" sign on some seats. A plan is
its kept seats, the smallest party allowed there (2 to 10), and its weekdays and hours. With no kept
seat there's no plan. An end at or before the start is on the next day, and those hours belong to the
weekday on which they start.

- **A visit** is one seat's unbroken stretch of sessions, touching or overlapping.
- **A party** is the recorded visits at neighboring seats in a bank that start at most five minutes
  apart, however long the chain, or else a lone visit. Its size is its number of seats.
- **A party is asked to move** if it's too small, and any of its visits has a minute on a kept seat in
  the plan's hours. Parties are asked in order of their first start, and then of their first seat.
- **It moves whole,** with its times and order unchanged, to the first place in the floor's order
  that's side by side in one bank, has no kept seat, and has each seat free for the visit that it
  gets. Earlier moves count, and its own visits aren't in its way. With no such place it stays.
  Nobody else is moved, and nobody is moved to a kept seat even outside the plan's hours.
- **A kept seat is closed** to a group that walks in, if the group is below the smallest party and any
  minute of its stay is in the plan's hours. A closed seat isn't free, is in no run, and is never
  blamed. That goes for all that's shown with the plan, for the plan's result and for "Compare banks".
  Each bar in the chart of sizes goes by its own size. The floor strikes out a closed seat, and only
  calls it used or broken if it's that too. Its lane shades the closed hours.
- **Time won** is the arrivals that can sit together only with the plan, and **time given up** is
  those that can only without it. The plan gains or loses the difference.
- **The switch** shows the whole page "As recorded" or "With the plan", and is only there while
  there's a plan. It's in the top bar, or at the foot of a narrow window, and in a seat's card. A
  reload starts as recorded. The counts of sessions and repairs, even a seat's own, and the notes
  always describe what was pasted.
- **With the plan showing, the floor's advice never sends a player to a kept seat,** at any hour. If
  every seat that would do is kept, it says which seat is in the way, and suggests no move. A player
  who can be moved is named before one who can't, and either before a repair.
- **"Compare banks"** tries each bank that's long enough for the group as the only kept seats. The
  greatest net gain comes first, with ties in the floor's order. Changing the records, the dates, the
  group, the stay or the plan's other settings stops it and clears its list.
- **The plan is saved** with your records, by seat name, and forgotten with them. A seat that leaves
  the rows leaves the plan, and stays out of it if it's put back. The sample has a plan of its own,
  which isn't saved.

**The replay has limits.** It knows which seats stayed free for a whole visit, which nobody at the
counter does. It guesses at parties, so strangers who sit down together are one, and a friend who's
six minutes late isn't. And it assumes that players agree to move. A recorded party with nowhere to
go stays on the kept seats, though they're closed to a group of its size that walks in.

## What the brief left open

- **Lost time is counted by arrival.** A group is imagined walking in at each minute. That minute is
  lost to scattering if enough seats stay free for the whole stay, but not side by side. It isn't a
  count of lost customers, since those who left aren't in the records.
- **A seat breaks a run** in a lost minute if freeing it alone would have let the group sit
  together, which is never so of a closed seat. It may be at the run's end. One minute can blame several seats, or none.
- **The season** runs from the first session's start to the last one's end, in the sample too. A stay
  that would outlast it isn't judged.
- **A break** is five hours or more, inside the season, in which no seat has a session. Repairs make
  no difference. A stay with any minute in a break isn't judged either. It adds to no figure, the
  plots are blank there, and the floor has no verdict. The breaks' number and length are given beside
  the totals. Records can't say when you were closed, so this has a limit: a shorter closing counts
  as an empty lounge, and a longer lull counts as a break.
- **An hour that's mostly short of seats is shaded as that,** even if the rest of it was lost. The
  totals still include those lost minutes.
- **Times** are on the lounge's wall clock, with the year first and no time zone. Seconds are
  rounded outward, so a seat never looks free in a minute when it was used.
- **A session of up to a week counts as written,** even a forgotten logout, which makes the closed
  nights in it count as open.
- **Likely mistakes are refused:** over 1,000 seats, a season over 400 days, and a session that has
  no end or lasts over a week. So is a word in a row that doesn't end in a number and has no session
  or repair, as in `Window 1-6` or `1-6 / 7-12`, since it would be a seat that's always free.

## The rules, and what's proved

The proofs cover calls that return. They don't rule out a panic.

### Counting

These are proved for any seats, sessions and repairs, in any order and overlapping or not, and for
any dates, size and stay. `verdict.stet` and `breaks.stet` state the rules, `survey.stet` holds a season
to them, and `scene.stet` holds the floor to them. `lounge.stet` holds every season, the sample's too,
to its first session's start and its last one's end.

1. **A run never crosses an aisle or includes a broken computer.** No run is longer than the one
   that's called longest.
2. **A group fits only if the same seats stay free for its whole stay,** and it always fits when
   there's such a run.
3. **Time lost to scattering never includes time when too few seats were free.** At every minute of
   such a stay, there were free seats for the whole group. Every lost minute is counted, just once.
4. **A stay with any minute in a break is never counted, or blamed on a seat.** Every other stay is
   counted just once, if it starts on the dates and is inside the season. Every break is found, from
   its start to its end.

| | Also proved | Only tested |
|-|-|-|
| The floor (`scene.stet`) | It has a verdict just when the arrival is judged and on the dates. Its verdict, free count, longest run's length and blamed seats are the season's for that minute, and each seat's state is right. | |
| The floor's advice (`scene.stet`) | It only moves a player from a working computer. Their new seat is outside the run, is free for the group's stay, and isn't one that the advice was told is kept. It only says that a player can't be moved if there's no such seat, for any run that they break. | That it's told of the kept seats just when the plan is showing. Which move it picks, and its wording. That it speaks first of the seat that you last opened, if that one breaks a run. |
| The strips (`heat.stet`) | Each hour has its own judged minutes of each verdict. The hours add up to their week, and the weeks and "All weeks" to the totals. Each week has one of the dates. An hour never looks lost unless some of it was, nor calm if any was. One that's mostly short of seats is shaded as that instead. | Which of the four heats an hour gets, and rounding. Totals of ten hours or more show as whole hours, so those on the page may not add up. |
| The ranking (`blame.stet`) | The seats blamed in a lost minute are exactly those that broke a run. Each is listed once with its true total, worst first. Ties are in the floor's order, and share a place. The part that's due to repairs is the minutes in which a repair overlaps the stay, even if a player does too. A seat's spells cover just the minutes when it's blamed. | The table's pages, and picking out the longest spell. |
| "Seat by seat" (`layout.stet`) | Seats with different names get different labels. | Which label each gets, and that none is cut off. |

### Reading the records

These are proved for any three texts that give a lounge. The claims are on `Records.read` and
`read_entries`, in the words of `written.stet` and `banks.stet`.

5. **A seat never counts as free in a minute that an accepted session or repair covers.** Each line
   gives every minute that it touches to the seat that it names, and a seat is taken in no others.
   That a blank end outlasts every date that can be read is only tested.
6. **Every repair is counted or listed as a problem, and so is every session that lasts any time,**
   unless its line passes for a header, as described above. Once a line has been split into columns,
   it isn't refused if it has a known seat and a start, and then a later end or a repair's blank one.
   A session has to be under a week, and to have a time at both ends. One with a date alone never counts.
7. **The seats are those that were written, in order, with an aisle just where there's a bar, an empty
   cell or a new line.** A row's name never reaches across a bar. No two seats answer to the same
   name, and each one ends in a number or has a session or a repair.

**These three rules are proved only from the point where the text has been split up and its words
read.** The claims use the same code for that as the page does, so it's only tested:

- Where each line ends, and which rows are blank.
- Splitting a line into columns. That includes guessing whether a list has commas or tabs, and
  pairing dates with times or refusing to, as for a time in its own column that can't be read.
- Which time a text means, and which spellings are the same seat.
- Which seats are written between two aisles, as in `A1-A6`, and that no range reaches across two
  cells.
- Bars other than `|`, and unusual spaces.

That good records give a lounge at all is only tested too.

### The plan

These are proved for any seats, sessions and repairs, and any kept seats, smallest party and hours.
The claims are on `Replay.new`, `reseat`, `parties_of` and `survey_with_sign`.

8. **A plan only changes where people sit.** At every minute, as many seats are in use as before. The
   floor, the repairs and the breaks are the same.
9. **Nobody is moved onto a kept, taken or broken seat, or parted from their party.** The replayed
   seats have every recorded visit just once, and no others. A party that moves keeps its times and
   its order, in one bank.
10. **No group sits together on a seat that's closed to it, and no such seat is blamed.** With the
    sign, a seat is free just if it's free in the replay and isn't closed, and it has the same sessions
    and repairs. The page counts once for the sizes that are let in and once for the rest. That each
    figure and each bar is taken from the right count is only tested.

| | Also proved | Only tested |
|-|-|-|
| Parties (`visit.stet`, `party.stet`) | A seat's visits have just its sessions' minutes, and none is cut in two. Each is in just one party, which is a whole chain of neighbors. Parties are listed by first start, and then by first seat. | |
| Moves (`plan.stet`, `replay.stet`) | Only a party that's too small, and on a kept seat in the plan's hours, is moved. Every such party whose first start is on the dates is counted as moved or as staying, and no other is. Given who sits where at its turn, a party gets the first place that will do, and stays only if there's none. The visits that are listed as moved are just those that were, and a seat's count has those of the parties on the dates. | That each party that's asked gets its turn, in the listed order. One that was skipped would count as staying, and no proof would notice. |
| The result (`effect.stet`) | Time won and time given up are just the arrivals described above, and their difference is the change in time together. | |
| "Compare banks" (`candidate.stet`) | The banks that were tried are each listed once, by net gain and then in the floor's order. | Each bank's figures. They come from the proved replay and counting, but no claim says that those are given that bank, your settings and your dates. Also which banks are tried, the progress, stopping, and clearing the list. |

**That no plan changes your records, or any figure "As recorded", is only tested.** A replay makes
new seats and leaves the recorded ones alone, and the plan is stored under a key of its own. Saving and
forgetting the plan, and the switch, are only tested too.

### The dates

These are proved for any season and any dates. The claims are on `Survey`, `Survey.on` and `Dates`.

11. **No total includes a group that arrives outside the dates,** and each has all the season's groups
    that arrive on them. That goes for the losses that seats are blamed for, and for a plan's time won
    and given up. For "Compare banks" it's only tested.
12. **With the whole season picked, every arrival is judged as it is with no dates at all.** That the
    page's figures are then the same, a plan's counts of parties among them, is only tested.

Also proved: both dates are the season's, and start as its first and last. Both days are included, any
of the season's days can be picked, and the other date only moves if it's passed.

**That picking dates never changes your records or your plan is only tested.** So are the two fields,
the cursor, naming the dates, clearing a comparison, and going back to the whole season.

### The rest

**Also only tested:** that the rows are drawn with the same aisles; the counts of sessions, repairs
and lines left out; the two notes; adding up the breaks; the limits on seats and seasons; the sample;
saving, and keeping what's typed; the Tab key; telling a scroll from a drag, with emulated touch and on
no real phone; the percentages; and all that's drawn.

**Two things that the rules rest on are only tested.** One is that the page hands them the right
season, plan, dates, size, stay and minute. The other is the calendar: the rules count minutes and
days by number, and no claim says which date or weekday a number is.

**Checked at run time,** wherever the compiler hasn't proved them: indexes, sums, that a span ends
after it starts, and each function's plain `require` lines. None of the twelve rules is left to these.

Starts and ends are written in many ways and checked against the times that were meant
(`entries.tests`), as is every way to fill five columns with dates, times, slips and blanks.
Generated lounges are checked from their text onward against two slow models. One
has a crowded 40 minutes (`scene.tests`). The other has up to ten seats in any rows and aisles, and
seasons that pass midnights, breaks, weeks' ends and New Year, on any dates (`lounge.tests`). Page tests
read back the figures and drawings of a Friday (`helpers.tests`) and a Sunday night that were worked out by hand.
A third model replays 2,000 crowded hours minute by minute, under drawn plans, and walks a group in at
each minute (`replay.tests`).

## Speed

The counting is done on the page's own thread. In a test browser, the sample (60 seats, 13 weeks)
took about 0.4 s to change size. With 200 seats and six months of sessions, a paste took 9 s, showing
it 8 s, a change of size 1.6 s and a change of stay 3.5 s. The page doesn't respond meanwhile.

Each change to a plan counts the season again on that thread. On the built page, that
took 0.3 s for the sample, under 2 s for 200 seats and six months, and 15 s for 1,000 seats over 399
days. "Compare banks" takes about as long for each bank, but in a worker, so the page goes on responding.

With the plan showing, the chart of sizes needs two counts, one for the groups that are let in and one
for those that aren't. So a change to the plan then takes about twice as long: 0.5 s for the sample,
3.6 s for 200 seats and six months, and 53 s for 1,000 seats with 1.1 million sessions. The first switch
to "With the plan" after a change takes the second count, and so does a change of size that first
crosses the smallest party.

A change of dates costs about as much as a change of size, and less for fewer dates: up to 0.3 s for
the sample, and 1 to 7 s for 1,000 seats over 399 days. "Compare banks" replays the whole season whatever
the dates, so it's no quicker for a few.

## The code

It's all in site/src.

| | |
|-|-|
| Rules | `span`, `seat`, `runs`, `availability`, `verdict`, `breaks`, `survey`, `dates`, `blame`, `scene`, `heat`, `heat_lemmas` |
| Records | `layout`, `line_endings`, `timestamp`, `entries`, `records`, `banks`, `written`, `problem`, `lounge`, `text_file`, `sample`, `example` |
| The plan's rules | `plan`, `visit`, `party`, `seating`, `replay`, `replay_lemmas`, `sign`, `effect`, `candidate` |
| State | `source`, `picked`, `trial`, `group`, `position`, `selection` |
| Views | `app`, and the rest, which use `calendar`, `wording` and `paths` |

The page uses Stet's look, icons, data_table, code_view, uploads, dialog, toasts and tooltips. It
leaves out these parts:

- **zoomable and gestures** scale a picture both ways. Here zooming redraws only the time axis, and
  a drag moves the cursor.
- **shortcuts** is for keys across a page, and the few keys here belong to the focused plot or strip.
- **list_keys** has no Page Up or Page Down along a row, which a strip uses to move by a day.
- **range_slider** could pick two dates, but a phone has fewer pixels than a season may have days, and
  each step of a drag would count the season again. The browser's own date fields are used instead.
- **tabs** switches between panels, and the zoom levels and the two seasons all show the same ones.
- **panes** fill their parent, and this is one page that scrolls.
