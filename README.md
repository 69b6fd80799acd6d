# Seats Side by Side

Friends come to a gaming lounge in fives, and leave if they can't sit in a row. This page reads
months of seat use, and shows when a group couldn't have sat together even though enough computers
were free. It names the seats that were in the way, and lets you try keeping some for groups.

    stet run --watch    # serves the page
    stet release        # writes the site to site/dist

There's no server, and your records stay in your browser. The page opens on an invented season, so
you can look around before you paste anything.

## A first afternoon

Press "Paste your own records". In **Rows**, list the seats in order, with a bar at each aisle. The
seats between two aisles are a *bank*.

```rows
Front: 1-5 | 6-8
```

In **Sessions**, give each session's seat, start and end.

```sessions
3, 2026-09-04 12:00, 15:00
7, 2026-09-04 14:00, 18:00
```

In **Repairs**, say in the same way when a computer was broken.

```repairs
1, 2026-09-04 17:00, 18:00
```

Press "Show my lounge". The page imagines five friends who want to stay an hour, walking in at each
minute from 12:00 to 17:00. Only seats 1 to 5 could hold them, and the headline says:

> For 4 h there were seats for 5 friends, but not side by side.

The player at 3 is in the way until 15:00, and the repair spoils any stay that starts after 16:00.
So the ranking is:

| Place | Seat | Broke a run | Due to repairs |
|-|-|-|-|
| 1 | 3 | 3 h | – |
| 2 | 1 | 1 h | 1 h |

The floor opens at 12:00, with this advice:

> If the player at 3 sat at 6 meanwhile, the group could have 1 to 5.

Now go to "Try keeping seats for groups", and press "All" under seats 1 to 5. The afternoon is
replayed with a "groups only" sign on them, so the player at 3 moves to 6. The repair still costs
its hour.

> The plan gains time: 3 h in all, for groups of 5 who stay 1 h.

| Arrivals | As recorded | With the plan |
|-|-|-|
| Could sit together | 1 h 1 min | 4 h 1 min |
| Enough seats, but scattered | 4 h | 1 h |
| Too few seats | 0 min | 0 min |

A sign has a cost too. Choose a group of 3 at the top, which is too small for the kept seats:

> The plan loses time: 3 h 2 min in all, for groups of 3 who stay 1 h.

With months of records, pick a week or an hour in the heat strips to zoom in. Drag through the
plots, or press Play, to see the floor at any minute, and click any seat for its own season.

## The rules that always hold

All that a rule says here is proved, except where it says *only tested*. The proofs cover any seats,
sessions and repairs, in any order and overlapping or not, and any dates, group, stay and plan. Each
rule names the modules that have its claims, and the next section defines its words.

1. **A run of free seats never crosses an aisle or includes a broken computer.** No run is longer
   than the one that's called longest. (`runs`, `verdict`)
2. **A group fits only if the same seats stay free for its whole stay,** and it always fits when
   there's such a run. (`verdict`, `survey`)
3. **Time lost to scattering never includes time when too few seats were free.** At every minute of
   such a stay, there were free seats for the whole group. Every lost minute is counted, just once.
   (`verdict`, `survey`)
4. **A stay with any minute in a break is never counted, or blamed on a seat.** Every other stay is
   counted just once, if it starts on the dates and doesn't outlast the season. Every break is
   found, from its start to its end, and every season, the sample's too, runs from its first
   session's start to its last one's end. Adding up the breaks is *only tested*. (`breaks`,
   `survey`, `lounge`)
5. **A seat never counts as free in a minute that an accepted session or repair covers.** Each line
   gives every minute that it touches to its seat, and a seat is taken in no others. Rules 5 to 7
   are proved for any texts that give a lounge, but only once the text has been split up and its
   words read. Three [known bugs](#known-bugs) are in that earlier work. It's *only tested* where
   each line ends, which time a text means, which spellings are the same seat, and that a blank end
   outlasts every date. (`records`, `entries`, `written`)
6. **Every repair is counted or listed as a problem, and so is every session that lasts any time,**
   unless its line passes for a header. Once a line is split into columns, it isn't refused if it
   has a known seat and a start, and then a later end or a repair's blank one. A session also has to
   be under a week and have a time at both ends, and one with a date alone never counts. The
   splitting is *only tested*, which includes choosing commas or tabs, and pairing dates with times
   or refusing to. So is the fact that good records give a lounge at all. (`records`, `entries`,
   `written`)
7. **The seats are those that were written, in order, with an aisle just where there's a bar, an
   empty cell or a new line.** A row's name never reaches across a bar. No two seats answer to the
   same name, and each one ends in a number or has a session or a repair. It's *only tested* which
   rows are blank, which seats a range such as `A1-A6` has, that no range reaches across two cells,
   how other bars and unusual spaces are read, and that the rows are drawn with the same aisles.
   (`records`, `layout`)
8. **A plan only changes where people sit.** At every minute as many seats are in use as before, and
   the floor, the repairs and the breaks are the same. That no plan changes your records, or any
   figure "As recorded", is *only tested*. (`replay`)
9. **Nobody is moved onto a kept, taken or broken seat, or parted from their party.** Visits and
   parties are just as defined below, and the replayed seats have every recorded visit once, and no
   others. Only a party that's asked is moved, and it keeps its times and its order, in one bank.
   Given who sits where at its turn, it gets the first place that will do, and stays only if there's
   none. The counts of parties that moved or stayed, and the visits that are listed or counted as
   moved, are right for any dates. Parties are listed in the order of their turns, but that each
   gets its turn in that order is *only tested*: one that was skipped would count as staying.
   (`visit`, `party`, `replay`)
10. **No group sits together on a seat that's closed to it, and no such seat is blamed.** With the
    sign, a seat has the replay's sessions and repairs, and is free just if it's free there and
    isn't closed, so a closed seat is in no run. The page counts once for the sizes that are let in
    and once for the rest, and that each figure and bar uses the right count is *only tested*.
    (`plan`, `sign`)
11. **No total includes a group that arrives outside the dates,** and each has all the season's
    groups that arrive on them. That goes for blame, and for a plan's time won and given up. "First
    date" and "Last date" are both included, start as the season's own, and can be any of its days
    and no other. One that's set past the other takes it along, and otherwise leaves it alone. It's
    *only tested* that "Compare banks" follows the dates, and that they never change your records or
    your plan. (`survey`, `dates`)
12. **With the whole season picked, every arrival is judged as it is with no dates at all.** That
    the page's figures are then the same, a plan's counts of parties among them, is *only tested*.
    (`survey`)
13. **The seats that are blamed in a lost minute are exactly those that broke a run.** The ranking
    has each once, with its true total. The part that's due to repairs is the minutes in which a
    repair overlaps the stay, even if a player does too. The worst is first, and ties share a place
    and are in the floor's order. A seat's spells cover just the minutes when it's blamed. The
    table's pages and sorting, and picking out the longest spell, are *only tested*. (`blame`)
14. **The floor agrees with the season.** It has a verdict just when the arrival is judged and on
    the dates. Its verdict, free count, longest run's length and blamed seats are the season's for
    that minute, and each seat's state is right. (`scene`, `verdict`)
15. **The floor's advice would work.** It only moves a player from a working computer, to a seat
    that's outside the run, is free for the group's stay, and isn't one that the advice was told is
    kept. It only says that a player can't be moved if no run that they break leaves such a seat.
    Which move it picks, its wording, and that it's told of the kept seats just when the plan is
    showing, are *only tested*. (`scene`)
16. **The strips add up.** Each hour has its own judged minutes of each verdict. The hours add up to
    their week, and the weeks and "All weeks" to the totals. Each week has one of the dates. An hour
    never looks lost unless some of it was, nor calm if any was. One that's mostly short of seats is
    shaded as that, though the totals still have its lost minutes. Which of the four heats an hour
    gets, and rounding, are *only tested*. (`heat`)
17. **A plan gains or loses just the change in time together.** That's its time won, or the arrivals
    that can sit together only with it, less its time given up, or those that can only without it.
    "Compare banks" lists each bank that it tried once, by net gain and then in the floor's order.
    Which banks it tries, and that each one's figures come from that bank and your settings, are
    *only tested*. (`effect`, `candidate`)
18. **In "Seat by seat", seats with different names get different labels.** It's *only tested* that
    none is cut off, and that a long name such as `PC-014` becomes its number, unless two labels
    would then be the same and all keep their whole names. (`labels`)

**Everything else is only tested.** That includes two things on which all these rules rest. One is
that the page hands them the right season, plan, dates, size, stay and minute. The other is the
calendar, since no claim says which date or weekday a number is. It also includes saving, the form,
the notes, the counts of records, the limits on seats and seasons, the sample, the date fields, the
switch, a comparison's progress and stopping, the cursor, keys and touch, the percentages, and all
that's drawn.

The proofs cover calls that return, so they don't rule out a panic. Indexes, sums, that a span ends
after it starts, and plain `require` lines are checked at run time wherever they aren't proved. None
of the rules above is left to those checks.

## The other rules

### Counting

- **Lost time is counted by arrival.** A group is imagined walking in at each minute. That minute is
  lost to scattering if enough seats stay free for the whole stay, but not side by side. It isn't a
  count of lost customers, since those who left aren't in the records.
- **A seat breaks a run** in a lost minute if freeing it alone would have let the group sit
  together. It may be at the run's end, and one minute can blame several seats or none.
- **A break** is five hours or more, inside the season, in which no seat has a session. Repairs make
  no difference. The plots are blank for a stay that meets one. The breaks' number and length are
  given beside the totals.
- **Totals of ten hours or more show as whole hours,** so those on the page may not add up.

### The three lists

- **A line ends** at a line feed, a return or the two together, a vertical tab, a form feed, U+0085,
  U+2028 or U+2029. Lines are numbered by all of these, and the form turns each into a line feed.
- **A line that the page can't read, or refuses, is listed** with the reason, and is left out only
  if you say so.
- **Two possible slips are counted as written, and noted** in the form and above the results.
  They're seats with neither a session nor a repair, such as Row1 in `Row1 1-4`, and repairs with no
  minute in the season. Each note gives how many there are and the first five. They don't stop a
  save, and aren't lines left out. In the form they follow what's typed, up to some 500 lines.
  Longer lists are only read when they're sent, and the notes say when they're out of date.
- **A list can be pasted or opened from files.** The page asks before a file replaces a list, or a
  reload loses what you typed.
- **If another tab saves,** the lists that you haven't changed follow it. If two tabs change the
  same list, the later save wins.

### Rows

- **Seats can have names** such as `A1` or `PC-01`. A word that doesn't end in a number and has no
  session or repair is refused, as in `Window 1-6` or `1-6 / 7-12`, since it would always be free.
- **An aisle** is `|`, `｜`, `│` or `ㅣ`, or one or more empty cells between two seats. An empty cell
  is two tabs, or two commas, with at most spaces between them. Those at a row's ends or beside a
  bar add nothing.
- **A dash or a tilde makes a range,** even with spaces around it, so `1 2 3 - 4 5` is one bank. It
  never reaches across a comma or a tab, and `4,5,-,6`, `4,5-,6` and `VIP,-,6` are refused.
- **All that's before a row's first colon is its name,** as in `1-3 Back: 4-6` or
  `1,2,3,,Back: 4-6`. A row with a bar there is refused, as in `1-3 | Back: 4-6`.

### Sessions and repairs

- **A line has a seat, a start and an end,** with commas or tabs between them. Later columns are
  ignored, except as said here and under [known bugs](#known-bugs).
- **A header is skipped.** That's a line in which no column has a seat, a date or a time, and the
  first three that aren't blank have no digit. So a line that's pasted a few columns to the right is
  listed, but `VIP, Friday` passes for a header unless there's a seat called VIP.
- **Times are on the lounge's wall clock,** with the year first and no time zone. Seconds are
  rounded outward.
- **In a repair, a date alone is that whole day,** as in `14, 2026-09-02, 2026-09-05`, and a blank
  end means that it's still broken. A session with either is listed.
- **An end that's a time alone** is the first such time after the start, seconds included, so one
  that's seconds before its start is on the next day. `24:00` is the midnight that ends the start's
  day.
- **An end with no AM or PM is on the 24-hour clock,** even if its start has one. So
  `3, 2026-09-04 6:00 PM, 9:00` lasts 15 hours.
- **An end that's exactly its start isn't on the next day,** since `09:00, 09:00` could mean no time
  or a whole day. From a start of `24:00`, that includes an end of `24:00` or `00:00`. Such a repair
  is refused, even if its end has a date, so give it a later end with its date. Such a session isn't
  counted, unless it's partway through a minute, and then it takes up that minute.
- **A repair that ends before it starts is listed.** If both ends are partway through the same
  minute, it takes up that minute instead.
- **A date and its time may have a column each,** as in `3, 2026-09-04, 18:30, 21:10`. A time after
  an end's date is always that end's, and never a duration, so `3, 2026-09-04, 2026-09-05, 1:30`
  ends at 01:30.
- **A line whose columns could be read in two ways is refused.** Those are `3, 2026-09-04, 24:00`,
  which may or may not have an end, `3, 2026-09-04, , 2026-09-05`, and both dates followed by both
  times. So put an open repair's date and time in one column.
- **If the start's time has its own column,** a line is listed when the column after its end's date
  has a digit but isn't a time, as in `3, 2026-09-04, 13:00, 2026-09-05, 11.00`. A blank there, or a
  remark with no digit, leaves the end as a date alone.

### Some dates only

- **A date from the calendar or an arrow key takes effect at once.** One that's typed waits for
  Enter, or for the focus to leave, and is put back with a notice if it isn't the season's.
- **A stay counts by its arrival,** in every figure, and may run on past the last date. The summary
  names the dates, and says so if they have nothing to count. The records' counts, the notes and the
  breaks still describe all that was pasted.
- **A plan is still replayed over the whole season.** A party is counted as moved or as staying if
  its first start is on the dates, and a seat's card counts the visits of those parties.
- **The strips and a seat's card have only the weeks with one of the dates.** The other days are
  blank in the strips and the plots, and faded in a seat's lane.
- **The cursor stays on the dates.** As they change, it stays put if its minute is still counted,
  but for one [known bug](#known-bugs). Otherwise it goes to the lost minute with the most free
  seats, or else to the first that's counted.
- **The dates aren't saved.** "Whole season", a reload or other records bring back the whole season.
  The switch between "As recorded" and "With the plan" leaves them alone.

### Keeping seats for groups

- **A plan** is its kept seats, the smallest party allowed there (2 to 10), and its weekdays and
  hours. With no kept seat there's no plan. An end at or before the start is on the next day, and
  those hours belong to the weekday on which they start.
- **A visit** is one seat's unbroken stretch of sessions, touching or overlapping.
- **A party** is the recorded visits at neighboring seats in a bank that start at most five minutes
  apart, however long the chain, or else a lone visit. Its size is its number of seats.
- **A party is asked to move** if it's too small, and any of its visits has a minute on a kept seat
  in the plan's hours. Parties are asked in order of their first start, and then of their first
  seat.
- **It moves whole,** to the first place in the floor's order that's side by side in one bank, has
  no kept seat even outside the plan's hours, and has each seat free for the visit that it gets.
  Earlier moves count, and its own visits aren't in its way. With no such place it stays.
- **A kept seat is closed** to a group that walks in, if the group is below the smallest party and
  any minute of its stay is in the plan's hours. That goes for all that's shown with the plan, for
  the plan's result and for "Compare banks", and each bar in the chart of sizes goes by its own
  size. The floor strikes out a closed seat, and only calls it used or broken if it's that too. Its
  lane shades the closed hours.
- **The switch** shows the whole page "As recorded" or "With the plan", and is only there while
  there's a plan. It's in the top bar, or at the foot of a narrow window, and in a seat's card. A
  reload starts as recorded. The counts of sessions and repairs, even a seat's own, and the notes
  always describe what was pasted.
- **"Compare banks"** tries each bank that's long enough for the group as the only kept seats.
  Changing the records, the dates, the group, the stay or the plan's other settings stops it and
  clears its list.
- **The plan is saved** with your records, by seat name, and forgotten with them. A seat that leaves
  the rows leaves the plan, and stays out of it if it's put back. The sample has a plan of its own,
  which isn't saved.

### The floor, the keys and touch

- **The floor's advice** speaks first of the seat that you last opened, if that one breaks a run.
  Otherwise a player who can be moved is named before one who can't, and either before a repair.
- **With the plan showing, the advice never sends a player to a kept seat,** at any hour. If every
  seat that would do is kept, it says which seat is in the way, and suggests no move.
- **On a plot,** the arrows, Home and End move the cursor, and + and - zoom. On a touch screen, a
  tap or a sideways drag moves the cursor, and scrolling leaves it alone.
- **In a strip,** the arrows, Page Up, Page Down, Home and End show an hour's figures, and Enter
  zooms in.
- **In a list,** Tab types a tab, or indents the lines if some text is selected. Esc and then Tab
  moves on.

## Limits

- **Likely mistakes are refused.** Those are over 1,000 seats, a season of over 400 days, and a
  session of over a week.
- **Records can't say when you were open.** A night of under five hours counts as an empty lounge,
  and a longer lull counts as a break. A forgotten logout of up to a week counts as written, so the
  nights in it count as open.
- **The replay is only an estimate.** It knows which seats stayed free for a whole visit, which
  nobody at the counter does, and it assumes that players agree to move. Strangers who sit down
  together are one party, and a friend who's six minutes late isn't in it. A recorded party with
  nowhere to go stays on the kept seats, though they're closed to a group of its size that walks in.
- **The page has only been tried in Chromium,** with emulated touch and on no real phone. It's
  written in Stet, whose pages are experimental.

### Known bugs

- **A line for the seats `1 2` is given to seat 12,** if there is one, with no warning. Spaces in a
  seat's name are ignored there, so give each seat a line of its own.
- **AM or PM after a repair's date, with no time, is dropped** with no warning, and so is 오전 or 오후.
  `4, 2026-09-04, 2026-09-05 AM` lasts until midnight, so write the time.
- **A remark in a later column can get a good line listed.** That happens if it has a quote, as in
  `27" monitor`, or more commas than the list has tabs. Take the remark out.
- **"Compare banks" is no quicker for a few dates,** since it replays the whole season for each
  bank. One week of a year at 300 seats took three minutes.
- **After a longer stay has pulled the cursor back, a change of dates can move it,** though its
  minute still counts.

### Speed

The counting is done on the page's own thread, so the page doesn't respond meanwhile. The exception
is "Compare banks", which runs in a worker, and takes about as long for each bank as a change to the
plan.

| | The sample: 60 seats, 13 weeks | 200 seats, six months | 1,000 seats, 399 days |
|-|-|-|-|
| A change of size | 0.4 s | 1.6 s | 10 s |
| A change of dates, which is quicker for fewer | up to 0.3 s | | 1 to 7 s |
| A change to the plan, "As recorded" | 0.3 s | under 2 s | 15 to 25 s |
| A change to the plan, "With the plan" | 0.5 s | 3.6 s | 53 s |

At 200 seats, pasting took 9 s, showing the records 8 s and a change of stay 3.5 s. "With the plan"
is slower because the chart of sizes needs a second count. The first switch to it after a change
takes that count too, and so does a change of size that first crosses the smallest party.

### Questions for the owner

Reviews asked these, and the page follows the rules above until they're answered.

- Should a repair with a column for the business day be refused? Today
  `3, 2026-09-04, 2026-09-04 12:00, 2026-09-04 18:00` is read as midnight to noon.
- Should the page warn of a session that lasts over a day, of an end with no AM or PM after a start
  that has one, or of an end that's seconds before its start?
- Should it say when a change to the rows drops seats from the plan?

## The code

It's all in site/src.

| Job | Modules |
|-|-|
| Counting | `span`, `seat`, `runs`, `availability`, `verdict`, `breaks`, `survey`, `dates`, `blame`, `scene`, `heat`, `heat_lemmas` |
| Splitting text and reading its words, which is only tested | `line_endings`, `columns`, `timestamp`, `ranges`, `names`, `text_file` |
| Making a lounge from those words | `layout`, `entries`, `records`, `lounge`, `problem`, with the claims' terms in `written` and `banks` |
| Invented records | `sample`, `example` |
| The plan | `plan`, `kept`, `visit`, `party`, `seating`, `replay`, `replay_lemmas`, `sign`, `effect`, `candidate` |
| State | `source`, `picked`, `trial`, `group`, `position`, `selection` |
| Views | `app` and the rest, which use `calendar`, `wording`, `labels` and `paths` |

A module's tests are beside it. These test files have no module of their own:

| Tests | What they hold |
|-|-|
| `aisles`, `all_day`, `closed_seats` | Each tests the rule that it's named for. |
| `counting_model` | A slow model checks generated lounges from their text onward, with up to ten seats in any rows, on any dates, across midnights, breaks, weeks and New Year. `scene.tests` has a smaller one, of a crowded 40 minutes. |
| `plan_model` | A slow model replays 2,000 crowded hours under drawn plans, and walks a group in at each minute. The tests of `replay`, `sign` and `candidate` are held to it. |
| `readme` | It pastes this file's first afternoon into the page, and expects the figures that are given here. |
| `fixtures`, `helpers` | The first has the shared records, with a Friday that was worked out by hand, and the second has the page tests' shared steps. |

A spec function or a slow model may look like a copy of the code that it checks. Never merge the
two, or have a model use the page's code, since one slip would then change both.

The page uses Stet's look, icons, data_table, code_view, uploads, dialog, toasts and tooltips. It
leaves out these parts:

- **zoomable and gestures** scale a picture both ways. Here zooming redraws only the time axis, and
  a drag moves the cursor.
- **shortcuts** is for keys across a page, and the few keys here belong to the focused plot or
  strip.
- **list_keys** has no Page Up or Page Down along a row, which a strip uses to move by a day.
- **range_slider** could pick two dates, but a phone has fewer pixels than a season may have days,
  and each step of a drag would count the season again. The browser's own date fields are used
  instead.
- **tabs** switches between panels, and the zoom levels and the two seasons all show the same ones.
- **panes** fill their parent, and this is one page that scrolls.
