# Reviews

## 2027-01-07, of ce310a2

I found no wrong answer, lost reading or panic beyond the gaps that are already known. I found two
orders of input that take minutes where seconds would do.

### Bugs, worst first

NOTES.md says that readings may arrive in any order. Both inputs use this, at a reading a second:

    readings() { seq -f @%.0f $1 $(($1 + $2 - 1)) | date -u -f - '+%FT%TZ 5'; }

1. **`log` crawls when readings of two days alternate,** as when a sender mixes yesterday's backlog
   with live readings. This is six hours of each:

       fridge setup van --low 2 --high 8 --budget 64M
       paste -d'\n' <(readings 1772323200 21600) <(readings 1772409600 21600) | fridge log van

   - Right: about a second, since the same 43,200 lines take 0.15 s when they're sorted.
   - Seen: all were saved, after 4.5 minutes. Half as many took 72 s, so twice the input takes about
     four times as long. A month at a reading a minute, shuffled, took 51 s against 0.16 s.
2. **With an alarm on, `log` is slow on a backlog that's sent newest first,** even if it's all in
   range. This is two weeks:

       fridge setup van --low 2 --high 8 --budget 64M --warm-alarm 30m
       readings 1772323200 1209600 | tac | fridge log van

   - Right: seconds, since it takes 7 s oldest first, and 5 s newest first with the alarms off.
   - Seen: all were saved, after 3 minutes. One day took 12 s against 0.3 s.

### Known gaps that could hurt, for the owner to decide

Each follows README.md or NOTES.md, and I saw each with a range of 2 to 8 and `--warm-alarm 30m`.

- **A cut at the end of a day's file can turn warm time into safe time, with no warning.** Log 5 at
  23:58, 14 at 23:59 and 5 at 00:00, and cut two bytes off the first day. The report says 2m in
  range, none out of range, and exits with 0. The line is taken for a torn write, though the next
  day has readings.
- **One late reading in a condensed hour can raise a false alarm.** Amid calm readings a minute
  apart, 8.1 at 08:30:30 is 1m out of range if the day is raw. If it's condensed, that's 1h1m, and an
  alarm that the medicine is spoiled.
- **A reading dated far in the past makes a false alarm too.** 12 at 1970-01-01T00:00:20Z, as from a
  computer that has just started, and then a first real reading of 11, is an alarm of 56 years.
  "Limits" only gives the far future, which does the same.
- **Moving a day away can make a false alarm, with no warning.** Two lone readings of 9, at 23:59 on
  1 March and 00:00 on 3 March, become an alarm of 24h3m once the calm day between them is moved.
- **If rules.json is lost, unrecorded time can become safe.** Days with a 17m silence in each hour
  were condensed under `--max-gap 20m`. After a new `setup` with the default of 2m, a day is 24h in
  range, with no warning.
- **A clock that's set back into condensed time loses new readings.** Of 600, 590 weren't saved. It
  warns once, and counts them.
- **A clock that jumps ten days ahead and comes back loses a margin, with no warning.** On a 48K
  budget, the 15m before the next excursion had already been condensed.
- **Setting +05:30 after days were condensed** leaves their reports with `Readings: unknown`, and so
  with no minimum or maximum. This is the open question in NOTES.md.

### What I tried

- About 1,700 generated histories of five days against a model of my own, with tight budgets,
  restarts, repeats, ties, outages and changed offsets. It compared the reports' totals and readings,
  the alarms listed and announced, the margins and the space used. Each was also damaged at random,
  given some readings again, and compared before and after condensing.
- A year logged through 75 kills, on ext4 and tmpfs, with reports running all the while.
- Fractions of a second, leap seconds, the years 0 and 9999, odd numbers, CR LF, and the edges of
  `setup`'s options.
- A day's file moved, cut short and overwritten while in use, and a link or a pipe in its place. A
  day that's a link out of the folder counts as unreadable, with a warning.
- A folder reached by a link, one inside another, the program piped into itself, and output that's
  full or closed.
- Not tried: a real power cut, a full disk, or write protection, which doesn't bind root.

## 2027-01-07, a second review, of 042dc15

The code is the same as above, so those two bugs still stand. I looked where that review didn't, and
found three more. Each loses readings, or an excursion's raw ones.

### Bugs, worst first

    readings() { seq -f @%.0f $1 $3 $(($1 + ($2 - 1) * $3)) | date -u -f - '+%FT%TZ 5'; }

1. **A full disk stops the logger for good, though nearly all that's on it is calm and raw.** Give the
   folder a disk with room for 16M. This is 12 days at a reading a second, with one 9 each noon:

       fridge setup van --low 2 --high 8 --budget 16M
       readings 1772323200 1036800 1 | sed '/T12:00:00Z/s/5$/9/' | fridge log van

   - Right: all are saved. SPEC.md has it condense "to fit a small disk", README.md says that `spare`
     makes room for that, and the days on the full disk condense to under 500K. NOTES.md lets a full
     disk stop the logger, but nothing tells the user that a brief excursion each day is enough.
   - Seen: it condensed nothing, and exited with 3 on the tenth day, with 838,421 saved. It warned
     that "what's left can't be condensed (10 excursion readings in 10 days)". A restart stopped at
     its first new reading, so nothing more is recorded or announced until someone frees space.
   - The same happens on a 4M disk with a 16M budget, at a reading every 10 s with five 9s a day. On
     that disk, lowering the budget afterwards didn't help. A budget of 15M on the 16M disk was fine.
   - I made the disk small with a tracer, which cuts writes short and then gives ENOSPC once the
     folder's files fill that many 4K blocks.
2. **If the folder is replaced while the logger runs, it condenses the new one by the old rules.**
   Here a trial is put aside, and the real range is set up under the same name:

       fridge setup van --low 2 --high 25 --budget 48K
       (sleep 2; readings 1772323200 1440 60 | sed '/T10:/s/5$/14/') | fridge log van &
       sleep 1; mv van trial
       fridge setup van --low 2 --high 8 --budget 16M --warm-alarm 30m; wait

   - Right: the logger stops, stays with `trial`, or goes by the new rules. Rule 3 says that readings
     out of range are never condensed, and NOTES.md that only one logger or setup may use a folder.
   - Seen: it wrote to the new `van`, and exited with 0, with no warning and no ALARM line. The 60
     readings of 14 became one summary, so `alarms --readings` lists the alarm with none of them.
   - With `rm -r van`, and `--max-gap 20m` in the old rules only, a day with an 11m silence in each
     hour was 22h53m in range, with no warning. At most 19h35m was recorded, so that breaks rule 4.
   - A second logger was let into the new folder too. When both wrote to one day, one exited with 3.
3. **Moving an old day away can stop the logger, if that day is being sent again.**

       fridge setup van --low 2 --high 8 --budget 16M; mkdir old
       readings 1772323200 86400 1 > day; fridge log van < day
       fridge log van < day & sleep 0.1; mv -n van/2026-03-01.day old; wait $!

   - Right: logging goes on. README.md says that old days "can be moved elsewhere at any time", and
     that a reading that's sent again for one starts a new file.
   - Seen: it exited with 3 and no counts, in 5 of 30 tries with sleeps from 0.03 to 0.32 s. With a
     month at a reading a minute, it did so in 6 of 10 tries at one time, and 1 of 40 at another,
     saying `"van/2026-03-08.day": it has changed since it was read`. The new readings that came next
     in the input weren't saved, and a warm hour among them wasn't announced.

### Known gaps that could hurt, for the owner to decide

- **`log` gives no alarm for readings that it can't save.** With today's file write-protected, ten
  hours at 14 got one warning about the file, and no ALARM line.
- **A sensor that ends its lines with CR alone gets no warning while the logger runs.** A day of
  readings of 14 left no file, and nothing on standard error, before the logger was killed. A line
  that's too long is only refused at a newline or the end of the input, and a van's run ends in a cut.
- **A warm backlog that's sent newest first floods the alarm.** Each reading moves the spell's start,
  so ten hours at a reading a minute gave 570 ALARM lines for one spell.

### What I tried

- A full disk, as above, at a reading a minute, every 10 s and every second, and restarts on it.
- 936 runs of the built program, each with one system call failing by EIO, ENOSPC, EDQUOT or EROFS,
  while it logged and condensed. Its counts were true, and once the input was sent again, `report`
  and `alarms` matched a folder that had no fault.
- Write-protected and unreadable days, a write-protected folder and a closed `lost+found`, with
  root's power to override permissions dropped.
- 250 generated histories, some damaged, against the program from before the offset (6b8a5ad). With
  an offset of zero, every output and exit code was the same, and so were reports on its folders.
- Input from a non-blocking pipe and from a terminal that's unplugged in mid-line, SIGTERM, SIGHUP and
  SIGINT, odd folder names, stray files in the folder, and settings in fractions of a second.
- Speed: five years on a 4M budget took 41 s, against 3 s with room. A restart with 64M full of
  margins took 4 s. Margins of up to 24h at a reading a second were fine.
- Not tried: a real power cut, a real small file system, or a slow computer.
