# Reviews

## 2027-01-09, after urgent jobs (3197194)
**No bug was found** in the dates, the report or the exit codes. README.md's running times are too low
for wide windows, which is item 6 below.

### What was tried
All of it was on the built program.
- About 25,000 random dockets, each judged by a separate checker that goes a day at a time. It covered
  NOTES.md's rules 1 to 8 and 10, the refusal reasons, the old dates, the weekly figures, idle days,
  the day in a warning, and exit codes 0 and 1. They mixed urgent jobs, calendars, shutdowns, parallel
  streets, a limit of 0, the years 1 and 9999, and 0, 3 or 500 rounds.
- About 2,600 more with up to 34 requests, and as many with windows or permits that run to 9999. The
  first were judged in the same way. The second were only timed: none crashed, or took 2 seconds.
- Odd input: repeated, misspelled and null fields, extreme numbers, bad dates, control characters in
  names, a byte order mark, other encodings, a file that's cut short or doubled, and the program's own
  output. Also a linked file, one replaced during the run, and 10,000 expired permits.
- Killing Python during the search, a missing main.foreign, and a full or closed standard output.

### For the owner to decide
README.md or NOTES.md allows all but item 6, but each could hurt a user. They use the town in
examples/millbrook.json, with only the permits and requests named. "The leak" is an urgent job of 3
days on Hill Road, with a window from 2027-03-01 to 2027-03-28.

1. **A cut-off that has nothing to do with an urgent job can keep it from getting dates.** Issue permits
   for Mill Bridge and North Bridge, both from 2026-06-01 to 2026-06-05. The leak alone gets March 1
   to 3, with a warning. Add an ordinary request whose window opened on 2026-06-01, and the program
   exits with 1 and proposes nothing. The ticket says that no ordinary request ever keeps an urgent job
   from getting dates, so this is NOTES.md's open question, and it still needs an answer. The leak
   alone is also stopped if those two permits are in June 2029.
2. **An urgent job can be delayed or refused, and nothing draws attention to it.** With a weekly limit of
   1000, the leak waits from Monday until Saturday March 6. With 400 it gets no dates. An urgent repair
   on Orchard Close, the only way to Orchards, never gets any. And 3 urgent days on Mill Bridge, with
   the leak's window, shut out a later urgent job on North Bridge that needs March 1 to 3, though both
   could fit. The exit code is 0 each time, and the report doesn't mark urgent jobs.
3. **Dates in the past are proposed without a warning.** If the leak's window opened on 2026-11-02, it
   gets November 2 to 4, 2026, two months before this review. An urgent job always takes its first
   dates, so one that's left in the file isn't checked against the days when it will really be done.
4. **An urgent job can be given the year 9999.** Close Mill Bridge by a permit from 2027-01-01 to
   9999-12-31, and let the leak last 1 day, with `latest` at 9999-12-31. It gets 9999-12-27 and counts
   as placed, in a report of 416,000 lines.
5. **A mistyped junction silently changes the map.** Write `"ferry"` for `"Ferry"` at the end of North
   Bridge. A job on Mill Bridge is then refused, since "closing this street alone cuts off a
   neighborhood". Nothing points to the typo.
6. **Windows that span the year are several times slower than README.md says.** It gives under 10 seconds
   for 200 requests on 2,000 streets, and 2 to 4 minutes for 1,000, nearly all of it in Python. With
   test/city.py's docket, which took 9 to 12 seconds, set every window to 2027-01-04 to 2027-12-31.
   Then 200 requests took 30 to 45 seconds, and 1,000 took 9 to 11 minutes. In a smaller grid, most of
   the time isn't Python's: 500 such requests on 57 streets took 130 seconds, of which Python used 6,
   and 1,000 on 180 streets took 5 minutes, of which it used 1. Up to four runs shared four cores. It
   isn't counted as a bug, since the search does have more dates to try, and nothing showed that
   seconds would do.
7. **The search sometimes leaves out a job that could have had dates,** as README.md warns. On crowded
   Millbrook dockets of 20 or 50 requests, `--rounds 20000` placed one more job than the default in 7
   of 170. With 8 requests it never did, in 171.
