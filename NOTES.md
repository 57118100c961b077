# Notes

## Rules that must always hold
1. Every listed neighborhood has an open route to the hospital on every day that isn't history, and
   no new job has a day in history. History is the days before the Monday of the week that holds the
   first `earliest` of any request, even one that gets no dates. With no requests, every day is history.
2. A job that gets dates gets one unbroken closure, on its own street and inside its window. It holds
   exactly the job's number of working days, begins and ends on one, and never has more idle days in
   a row than the job's calendar allows. An idle day counts as closed in every other rule.
3. A permit that's already issued never moves. If that clashes with rule 1, no dates are proposed, even
   for urgent jobs.
4. New jobs never take a week's total over the limit, or add to a week that's already over it. The
   total is the extra meters from each neighborhood to the hospital, added up over the days from Monday
   to Sunday. Every neighborhood counts the same, whatever its size.
5. A job isn't turned down if there are dates on which it fits beside the rest.
6. If the old module's dates keep rules 1 to 4, and it gave every urgent job the dates that the new
   version gives it, at least as many jobs are placed as it placed.
7. No job waits for nothing. If one job, or a whole group that overlap each other, started some days
   earlier, that would break one of rules 1 to 4, or add detour or days of closed streets. Every
   start moves by that many days, and each job's calendar gives its end.
8. No job could start more than 56 calendar days sooner, with everything else left where it is, and
   keep rules 1 to 4. No job is turned down because of this.
9. Urgent jobs get their dates first, in application order. Each starts on the first day that keeps
   rules 1 to 4, beside the issued permits and the urgent jobs before it. No other request delays it or
   keeps it from getting dates, unless rule 3 stops the whole run. It doesn't make way for a later
   urgent job, even if both could then have dates.
10. An urgent job gets a warning exactly when it has no dates, or starts later than its window and its
    calendar would allow.
11. When a report is printed, every cut-off by the issued permits is warned of, with its neighborhoods
    and permits.
12. The streets of the permits that a message names are enough to cut off its neighborhoods, and with
    any one of them open they aren't. To choose them, that day's closed streets are taken in the order
    of `streets`. Each is set aside if reopening it, along with those already set aside, leaves the same
    neighborhoods cut off. Every permit in force on the rest is named, in the order of `issued`.

## Other rules

### The input
- Streets, neighborhoods and calendars each need their own names, and no two permits or requests may
  have the same id. A junction exists if a street ends there, so a misspelled end makes a new one.
- The white space that a name can't begin or end with is Unicode's, so it includes tabs, line breaks
  and the no-break space, but not zero-width characters.
- `calendars` and a request's `calendar` can't be null.
- Dates run from the year 1 to 9999, and a street is from 1 to 4,294,967,295 meters long.

### The dates
- Any number of jobs may share a street's closure, with each other or with an issued permit. They may
  overlap only in part, and a shared day's detour counts once.
- A job's idle days are its own, even if another job on its street is working then.
- Now and then, a job's cheapest dates would let another start more than 56 days sooner, and that
  one's move would undo the first. Such jobs only move earlier, so they may miss a saving.
- The same input and `--rounds` always give the same dates.

### Why a job has no dates
- A job that's turned down gets the first reason that applies: it's longer than its window, the window
  has too few working days, any dates are idle too long, its street alone cuts off a neighborhood, any
  dates do so along with other closures, or they exceed the weekly limit. The last three are judged on
  the dates that keep its calendar.
- An urgent job's reason is judged beside just the closures that rule 9 names.

### The old module
- Its "free week" is one in which no other permit holds the same street. It also refuses a street
  whose closure alone cuts off a neighborhood.
- It's asked about every request in application order, for `days` calendar days.
