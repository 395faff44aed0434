# Notes

## Open questions about the spec
None.

## Rules that must always hold
1. Each saved reading counts exactly once, raw or summarized, even if it's sent again.
2. A kill or a power cut, even during condensing, loses no saved reading and doubles none.
3. Readings out of range, and those around them, are never condensed.
4. Time when nothing was recorded is never reported as safe, and nor is time out of range.
5. Condensing changes no figure in a report, apart from how many readings are raw and the space used.
6. The history stays within its budget, or else the logger warns.
7. Every reading sent is in exactly one of `log`'s counts, and "already recorded" is always true.
8. A wait beside a damaged line is never reported as in range, before or after condensing.
9. No spell that's long enough is missed or shortened because of an outage, a restart, midnight or
   the period asked for.
10. Condensing changes no alarm.
11. The UTC offset never changes which spells are alarms, or how long they last.
12. A logger changes no folder but the one it started with, and a folder's readings are only ever
    condensed by that folder's own rules.
13. The logger doesn't stop for want of space that condensing could have freed in time.

The only exceptions are those under "Limits" in README.md, and days that were moved away.

## Other rules
- The range includes its ends.
- Each input line says when its reading was taken. The logger never stamps one with its own clock.
- The wait between two readings is in range only if both are. If either isn't, all of it is out of
  range. If it's longer than `--max-gap`, all of it is unrecorded. A shorter outage can't be told
  from a wait.
- A lone reading out of range is listed as an excursion that lasted 0s.
- The range and `--max-gap` can't change once there are readings, since summaries depend on them.
  In a folder with days and no rules.json, `setup` takes any rules on trust.
- Readings may arrive in any order. One is "already recorded" only if it has the time and the
  temperature of a raw reading. Any other that's within both the times and the temperatures of a
  summary is "in condensed time", and isn't saved.
- Readings that disagree about a moment are all kept, and the one out of range decides. If it falls
  within a summary, all of that summary's time is out of range. Its margin can't be made raw again.
- Entries that overlap in time are condensed together, so if one is within a margin, all stay.
- Temperatures are rounded to four places, and are refused beyond 100,000 either way. A comma may
  separate the two fields, and blank lines are skipped.
- Only a newline ends a line, and CR alone doesn't. A line is refused as too long as soon as it passes
  1,024 bytes, even if it's blank. That's one message and one refused line however it ends, and
  reading resumes after the next newline.
- A last line of input with no newline is refused, since it may be cut short.
- The budget counts files in 4K blocks, and sets 32K aside, so it's at least 48K. While a day with long
  excursions is being condensed, its copy can briefly take the folder past the budget.
- The spare file is as large as the largest day that may yet be condensed, and at least 16K. Days are
  condensed until it fits both the budget and the disk. If that can't be done, it goes back to 16K, with
  no warning. Once the history itself is past the budget, only the disk limits it.
- The disk is called full when it has no room for that 16K. The warning says whether what's left can't
  be condensed, or a day could be if there were room for its copy.
- History is never deleted, and days are never merged. Once excursions fill the budget, or calm days
  do at a block each, the logger warns and goes on for as long as the disk has room.
- Before a run first adds to a day's file, and again after a failed write, it saves a fresh copy, in
  case an earlier sync of it failed. That's skipped on a full disk.
- After a jump forward of over 30 days, the margin before the jump stays raw for good. A shorter jump
  is taken for an outage.
- A day is only condensed if that frees a block. The margins around the newest reading and around the
  last one to arrive in this run stay raw. If several days' readings came mixed together, so does the
  margin around the last of each.
- If the oldest day can't be read or written, or the disk has no room for its copy, a newer one is
  condensed. After two warnings that a day can't be read or written, that run leaves it alone.
- Once condensing has failed to fit the budget or the spare file, it's tried again once for each hour
  that readings come from. Those tries pass over an older day that has grown by less than an eighth
  since its last. Every day is tried before each warning, and at each start.
- A warning that the budget or the disk is full comes at most once an hour in each run. A report
  warns whenever the history is over its budget.
- If a reading can't be saved even with the spare file's room, or the disk is failing, the logger
  stops with 3.
- An I/O error in a day's file is taken for a bad day if the file then can't be read and rules.json
  can. Any other is taken for a failing disk.
- A reading is refused if its day's file can't be read, or if it's new and the file is
  write-protected. There's one warning for each such day in a run, and its later readings are still
  tried. A refused reading doesn't count as the newest, or as the last to arrive.
- In a write-protected folder, each day's file counts as write-protected, and a reading for a day
  with no file stops the logger.
- Days that were moved away aren't remembered. A reading that's sent again for one is saved as new,
  and an excursion in one no longer keeps its margin in the next day.
- Logging goes on whenever a day is moved. Readings that were being added to it just then are saved in
  a new file, and may be in the moved one too.
- A day that's moved away in the instant before it's replaced comes back, with all of its readings.
- A file's last line counts, and is kept, whenever its checksum is right. Any other last line with no
  newline is a torn write, and is dropped with no warning.
- A line that fails its checksum counts for nothing. It stays in the file, and reports warn of it.
- The waits beside a damaged line are the one that follows the nearest sound line above it in its
  day's file, and the one that leads up to the nearest below it. Either may cross midnight. Each is
  unrecorded if it would have been in range, and stays out of range if it was so.
- If a wait beside a damaged line is within a summary, all of the summary's time is taken for it.
- Condensing leaves a damaged line, and the sound line on each side of it, as and where they are.
- A day that can't be read is reported as unrecorded, and neither it nor its neighbors are condensed.
- One logger or setup may use a folder at a time, and a second exits with 3.
- If its folder is renamed, removed or replaced, the logger says so and exits with 3, by the next
  reading that it would save. So it does if a folder above is renamed, or if rules.json comes to have
  other rules. It goes on if rules.json is only lost or unreadable.
- A day that's a link to another file in the folder counts as write-protected. Any other link counts
  as unreadable.

## Other rules of local time
- `--from` and `--to` are dates at the folder's offset, and a reading at midnight belongs to the day
  that begins then. The days and hours of files, of condensing and of `log`'s warnings are in UTC.
- An offset of -00:00 is zero.
- A time whose local year would be outside 0 to 9999 is shown in UTC. The midnight that ends 9999 is
  shown as the last millisecond of that year.
- A summary ends with the UTC hour, and also at local midnight, by the offset when it's made.
- A summary can't be split, so a report that begins or ends within one warns, and gives its Readings
  line as "unknown". `setup` accepts an offset that puts a midnight there.
- A report needs, and warns of, each day's file that has any time within 24 hours of its period.

## Other rules of alarms
- Readings don't fix the alarm settings or the offset, but `setup` can't change them while a logger
  has the folder.
- A reading that's dated far in the future counts toward a spell like any other.
- A spell is a run of readings beyond one end of the range, with the wait on each side unless that's
  longer than `--max-gap`. It's an alarm if it lasts at least as long as its kind's setting.
- Spells of one kind that touch are one. So a single moment that's in range, or beyond the other end,
  doesn't part them unless one of its waits is longer than `--max-gap`. Until the next reading joins
  them, the first one is over.
- Between two of a spell's readings, unrecorded time, damaged lines and unreadable days all count
  toward it. Its unrecorded part is its waits that are longer than `--max-gap`.
- Warm and cold are judged apart. A reading beyond the range decides its moment, or all of a summary
  that it falls within.
- An alarm is listed whole if it begins before the period's end, and either ends at or after its
  start or is not over. With no `--to`, none begins too late.
- `alarms` warns of the days that a report would, and of those from a listed alarm's start to its end
  as shown, even if it's not over.
- `--readings` lists only raw readings. A summary can only be out of range under rules that were taken
  on trust.
- `log` judges each reading as it's saved. One that makes an alarm or lengthens one is announced, even
  if it's in range and only adds its wait. One that's refused or already recorded isn't, and nor is
  one that adds no time to an alarm.
- Readings are judged in the order that they came, even if days are mixed. Only if the disk fills just
  then may one day's readings be saved and judged ahead of another's that came with them.
- In a run, an alarm is announced again only if a late reading has moved its start.
- When `log` looks for the ends of a spell, it takes a day that it can't read for unrecorded, with no
  warning.
