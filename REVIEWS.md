# Reviews

## 2027-01-09, a second look (e67da99)
**One bug was found:** a few jobs with no deadline can take minutes. No wrong date or figure was found.

### Bug: a dozen jobs with no deadline take minutes, for a report that needs under a second
**Input.** Take examples/millbrook.json, with no issued permits, and run it with the default rounds.
- Add a calendar, `weekdays`, that works Monday to Friday and has a `max_idle_days` of 4. It has seven
  single days off in each of 2027, 2028 and 2029, in order: 01-01, 03-26, 05-31, 07-05, 09-06, 11-25
  and 12-24.
- Every request names that calendar, and has a window from 2027-03-01 to 9999-12-31. A far date is the
  only way to say that a job has no deadline.

These are the requests' streets and days, in application order. Each list is a docket of its own.
- **8 jobs:** North Bridge 60, North Bridge 10, North Bridge 40, Park Avenue 10, North Bridge 60,
  North Bridge 120, North Bridge 60, Park Avenue 5.
- **12 jobs:** River Walk 40, Mill Bridge 40, Mill Bridge 40, North Bridge 120, Quarry Lane 10,
  North Bridge 40, River Walk 40, River Walk 60, North Bridge 40, North Bridge 5, North Bridge 20,
  North Bridge 20.
- **16 jobs,** with a weekly limit of 20000, and those days off in 2030 and 2031 too: Hill Road 40,
  River Walk 10, Quarry Lane 60, Mill Bridge 60, High Street 60, River Walk 20, Quarry Lane 20,
  River Walk 90, River Walk 20, North Bridge 10, High Street 10, Quarry Lane 10, Park Avenue 5,
  North Bridge 5, Hill Road 5, River Walk 120.

**The right answer** is the report within seconds. The ticket for calendars (aab9589) says that "jobs,
windows and days off that last for centuries must still be answered in seconds", and README.md says
that ten such jobs take a few. Seconds would do, since every job is placed in 2027, and the report is
the same, byte for byte, for each `latest` below.

**What the program did.** It printed nothing for this long, and then gave that report and exit code 0.

| Every `latest` | 8 jobs | 12 jobs | 16 jobs |
|-|-|-|-|
| 2040-12-31 | 0.5 s | 0.5 s | 0.6 s |
| 2099-12-31 | 0.8 s | 1.3 s | not run |
| 2999-12-31 | 6 s | 13 s | not run |
| 9999-12-31 | **32 s** | **120 s** | **314 s** |

At most three runs shared four cores. With 9999 and no days off, each docket takes under half a second.

It gets worse with more jobs. Forty like these, on a grid of 180 streets, took 1.4 seconds with 2033
and 17 with 2099, for the same report. With 9999 the run was stopped after more than 30 minutes.

Most dockets aren't affected, so keep these ones exactly as they are. Of about 900 random ones like
them, with 8 to 24 jobs, 15 were stopped at 5 seconds. Six of those were run again, and each took over
two minutes.

### What else was tried
All of it was on the built program, and none of it showed a bug.
- Long jobs: about 2,400 random dockets with jobs of up to 500 working days, windows of up to four
  years, three calendars and urgent jobs. A separate checker tried every start, for NOTES.md's rules 1,
  2, 4, 5, 7, 8 and 10.
- About 4,700 dockets of two or three jobs. Wherever a job was left out, trying every combination of
  dates placed no more jobs, and no earlier applicant.
- "Exactly as today": 1,600 dockets gave the same output and exit code as the builds from before urgent
  jobs (ed84ffb) or before calendars (f3fb5a1), also with `"urgent": false`.
- Size: 2,000 requests over eight years took 10 seconds, and 1,000 urgent ones took 1, on 180 streets.
  On 2,000 streets, 200 requests beside 20,000 expired permits took 32.
- Its surroundings: started through a link or the PATH, with an empty or misleading environment, or
  beside Python files named like its own. Also input that stalls for 35 seconds, a reader that waits
  70, closed streams, signals, and a run that's suspended and resumed.
- Other ways to write dates, numbers, weekdays, `urgent` and `--rounds`, and a message that names 20,000
  neighborhoods.

### For the owner to decide
README.md allows both. They use Millbrook too, where P1 closed Orchard Close on 2020-06-01 and 02.
1. **A cut-off that's still to come can count as history, and the warning may not name it.** Add P2 on
   Orchard Close from 2027-01-11 to 2027-01-15, the week after this review, and one request whose window
   opens on 2027-03-01. The exit code is 0, and the warning names only P1 and 2020. The only sign that
   Orchards is about to lose its route is "no route" in the weekly table.
2. **With no requests, an expired permit stops the run.** P1 alone gives exit code 1 and no report, as
   no day is then history. So a file that worked fails once its last request has been issued.

## 2027-01-09, after urgent jobs (3197194)
**No bug was found** in the dates, the report or the exit codes. README.md's running times are too low
for wide windows, which is item 6 below.

### What was tried
All of it was on the built program.
- About 25,000 random dockets, each judged by a separate checker that goes a day at a time. It covered
  NOTES.md's rules 1 to 8 and 10, the refusal reasons, the old dates, the weekly figures, idle days,
  the day in a warning, and exit codes 0 and 1. They mixed urgent jobs, calendars, shutdowns, parallel
  streets, a limit of 0, the years 1 and 9999, and 0, 3 or 500 rounds.
- About 2,600 more with up to 34 requests, and as many with windows or permits that run to 9999. The
  first were judged in the same way. The second were only timed: none crashed, or took 2 seconds.
- Odd input: repeated, misspelled and null fields, extreme numbers, bad dates, control characters in
  names, a byte order mark, other encodings, a file that's cut short or doubled, and the program's own
  output. Also a linked file, one replaced during the run, and 10,000 expired permits.
- Killing Python during the search, a missing main.foreign, and a full or closed standard output.

### For the owner to decide
README.md or NOTES.md allows all but item 6, but each could hurt a user. They use the town in
examples/millbrook.json, with only the permits and requests named. "The leak" is an urgent job of 3
days on Hill Road, with a window from 2027-03-01 to 2027-03-28.

1. **A cut-off that has nothing to do with an urgent job can keep it from getting dates.** Issue permits
   for Mill Bridge and North Bridge, both from 2026-06-01 to 2026-06-05. The leak alone gets March 1
   to 3, with a warning. Add an ordinary request whose window opened on 2026-06-01, and the program
   exits with 1 and proposes nothing. The ticket says that no ordinary request ever keeps an urgent job
   from getting dates, so this is NOTES.md's open question, and it still needs an answer. The leak
   alone is also stopped if those two permits are in June 2029.
2. **An urgent job can be delayed or refused, and nothing draws attention to it.** With a weekly limit of
   1000, the leak waits from Monday until Saturday March 6. With 400 it gets no dates. An urgent repair
   on Orchard Close, the only way to Orchards, never gets any. And 3 urgent days on Mill Bridge, with
   the leak's window, shut out a later urgent job on North Bridge that needs March 1 to 3, though both
   could fit. The exit code is 0 each time, and the report doesn't mark urgent jobs.
3. **Dates in the past are proposed without a warning.** If the leak's window opened on 2026-11-02, it
   gets November 2 to 4, 2026, two months before this review. An urgent job always takes its first
   dates, so one that's left in the file isn't checked against the days when it will really be done.
4. **An urgent job can be given the year 9999.** Close Mill Bridge by a permit from 2027-01-01 to
   9999-12-31, and let the leak last 1 day, with `latest` at 9999-12-31. It gets 9999-12-27 and counts
   as placed, in a report of 416,000 lines.
5. **A mistyped junction silently changes the map.** Write `"ferry"` for `"Ferry"` at the end of North
   Bridge. A job on Mill Bridge is then refused, since "closing this street alone cuts off a
   neighborhood". Nothing points to the typo.
6. **Windows that span the year are several times slower than README.md says.** It gives under 10 seconds
   for 200 requests on 2,000 streets, and 2 to 4 minutes for 1,000, nearly all of it in Python. With
   test/city.py's docket, which took 9 to 12 seconds, set every window to 2027-01-04 to 2027-12-31.
   Then 200 requests took 30 to 45 seconds, and 1,000 took 9 to 11 minutes. In a smaller grid, most of
   the time isn't Python's: 500 such requests on 57 streets took 130 seconds, of which Python used 6,
   and 1,000 on 180 streets took 5 minutes, of which it used 1. Up to four runs shared four cores. It
   isn't counted as a bug, since the search does have more dates to try, and nothing showed that
   seconds would do.
7. **The search sometimes leaves out a job that could have had dates,** as README.md warns. On crowded
   Millbrook dockets of 20 or 50 requests, `--rounds 20000` placed one more job than the default in 7
   of 170. With 8 requests it never did, in 171.
