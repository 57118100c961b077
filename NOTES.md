# Notes

## Open questions
- **The office's Python module wasn't supplied.** legacy/permit_office.py is written from the spec's
  description of it. Does the real one measure and grant in the same way?
- **What is a "free week"?** Here, one in which no other permit holds the same street. The old module
  also refuses a street whose closure alone cuts off a neighborhood. It never looks at two closures
  together, so its dates can cut one off.
- **What is a "tolerable" detour?** Here, the input gives a limit on each week's total. The total is
  the extra meters from each neighborhood to the hospital, added up over the days from Monday to
  Sunday. Every neighborhood counts the same, whatever its size.
- **What if the issued permits already cut off a neighborhood?** Rules 1 and 3 can't both hold, so no
  dates are proposed at all, and the command names the day and the neighborhood.
- **Are there one-way streets?** Here, no. Every street runs both ways between two junctions, and a
  job closes the whole of one street.

## Rules that must always hold
1. Every listed neighborhood has an open route to the hospital on every day.
2. A job that gets dates gets all its days, in a row, on its own street and inside its window.
3. A permit that's already issued never moves.
4. New jobs never take a week's detours over the limit, or add to a week that's already over it.
5. A job isn't turned down if there are dates on which it fits beside the rest.
6. If the old module's dates keep rules 1 to 4, at least as many jobs are placed as it placed.
7. No job waits for nothing. Neither one job, nor a group that overlap each other, could start earlier
   and keep rules 1 to 4, without more detour or more days of closed streets.

## Other rules
- Days are calendar days, so a job runs through weekends and holidays.
- Today's date plays no part. A window that has begun may get dates in the past, so whoever writes
  the input moves `earliest` forward.
- Any number of jobs may share a street's closure, with each other or with an issued permit. They may
  overlap only in part, and a shared day's detour counts once.
- A job that's longer than its window is turned down, and the rest are still scheduled.
- Names are compared exactly. Streets and neighborhoods each need their own names, and no two permits
  or requests may have the same id. A junction exists if a street ends there.
- Dates run from the year 1 to 9999, and a street is from 1 to 4,294,967,295 meters long.
- The weekly table lists each week in which either version has something closed.
- If the issued permits cut off a neighborhood, the message gives the first such day, and names every
  permit that's in force on it, even one that isn't part of the cause.
- The same input and `--rounds` always give the same dates.
