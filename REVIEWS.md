# Reviews

## 2027-01-07, of ce310a2

I found no wrong answer, lost reading or panic beyond the gaps that are already known. I found two
orders of input that take minutes where seconds would do.

### Bugs, worst first

NOTES.md says that readings may arrive in any order. Both inputs use this, at a reading a second:

    readings() { seq -f @%.0f $1 $(($1 + $2 - 1)) | date -u -f - '+%FT%TZ 5'; }

1. **`log` crawls when readings of two days alternate,** as when a sender mixes yesterday's backlog
   with live readings. This is six hours of each:

       fridge setup van --low 2 --high 8 --budget 64M
       paste -d'\n' <(readings 1772323200 21600) <(readings 1772409600 21600) | fridge log van

   - Right: about a second, since the same 43,200 lines take 0.15 s when they're sorted.
   - Seen: all were saved, after 4.5 minutes. Half as many took 72 s, so twice the input takes about
     four times as long. A month at a reading a minute, shuffled, took 51 s against 0.16 s.
2. **With an alarm on, `log` is slow on a backlog that's sent newest first,** even if it's all in
   range. This is two weeks:

       fridge setup van --low 2 --high 8 --budget 64M --warm-alarm 30m
       readings 1772323200 1209600 | tac | fridge log van

   - Right: seconds, since it takes 7 s oldest first, and 5 s newest first with the alarms off.
   - Seen: all were saved, after 3 minutes. One day took 12 s against 0.3 s.

### Known gaps that could hurt, for the owner to decide

Each follows README.md or NOTES.md, and I saw each with a range of 2 to 8 and `--warm-alarm 30m`.

- **A cut at the end of a day's file can turn warm time into safe time, with no warning.** Log 5 at
  23:58, 14 at 23:59 and 5 at 00:00, and cut two bytes off the first day. The report says 2m in
  range, none out of range, and exits with 0. The line is taken for a torn write, though the next
  day has readings.
- **One late reading in a condensed hour can raise a false alarm.** Amid calm readings a minute
  apart, 8.1 at 08:30:30 is 1m out of range if the day is raw. If it's condensed, that's 1h1m, and an
  alarm that the medicine is spoiled.
- **A reading dated far in the past makes a false alarm too.** 12 at 1970-01-01T00:00:20Z, as from a
  computer that has just started, and then a first real reading of 11, is an alarm of 56 years.
  "Limits" only gives the far future, which does the same.
- **Moving a day away can make a false alarm, with no warning.** Two lone readings of 9, at 23:59 on
  1 March and 00:00 on 3 March, become an alarm of 24h3m once the calm day between them is moved.
- **If rules.json is lost, unrecorded time can become safe.** Days with a 17m silence in each hour
  were condensed under `--max-gap 20m`. After a new `setup` with the default of 2m, a day is 24h in
  range, with no warning.
- **A clock that's set back into condensed time loses new readings.** Of 600, 590 weren't saved. It
  warns once, and counts them.
- **A clock that jumps ten days ahead and comes back loses a margin, with no warning.** On a 48K
  budget, the 15m before the next excursion had already been condensed.
- **Setting +05:30 after days were condensed** leaves their reports with `Readings: unknown`, and so
  with no minimum or maximum. This is the open question in NOTES.md.

### What I tried

- About 1,700 generated histories of five days against a model of my own, with tight budgets,
  restarts, repeats, ties, outages and changed offsets. It compared the reports' totals and readings,
  the alarms listed and announced, the margins and the space used. Each was also damaged at random,
  given some readings again, and compared before and after condensing.
- A year logged through 75 kills, on ext4 and tmpfs, with reports running all the while.
- Fractions of a second, leap seconds, the years 0 and 9999, odd numbers, CR LF, and the edges of
  `setup`'s options.
- A day's file moved, cut short and overwritten while in use, and a link or a pipe in its place. A
  day that's a link out of the folder counts as unreadable, with a warning.
- A folder reached by a link, one inside another, the program piped into itself, and output that's
  full or closed.
- Not tried: a real power cut, a full disk, or write protection, which doesn't bind root.
