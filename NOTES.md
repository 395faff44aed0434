# Notes

## Open questions about the spec
- **What happens once excursions have filled the budget?** The spec asks for fixed space, and also
  that excursions keep their raw readings. Here the readings win: the logger warns, and goes on past
  the budget for as long as the disk has room. It never deletes history.
- **May old days be dropped or merged?** They aren't. A daily file takes at least one 4K block, so
  even a calm history fills any budget in the end, at 1.5M a year, and gets the same warning.
- **Who says when a reading was taken?** Each input line has to. A computer that loses power may
  come back with its clock where it stopped, and stamping readings with that clock would hide the
  outage.
- **How long a silence is "nothing was recorded"?** The clinic chooses, with `--max-gap`. An outage
  shorter than that can't be told from the wait between two readings.
- **Is a jump forward in time an outage, or a wrong clock?** Past 30 days it may be either, so the
  margin before the jump stays raw for good. A shorter one is taken for an outage. Until the real
  time catches up with it, the margin before an excursion may be condensed, at the jump or at any
  restart, if space is so short that today is condensed. That bends rule 3. The alternative is to
  keep the margin before every outage raw, at about 350 bytes each for a reading a minute.
- **Should the logger remember days that were moved away?** It doesn't. A reading that's sent again
  for one is saved as new, in a file of the same name, which mustn't be moved over the first. And an
  excursion in one no longer keeps its margin in the next day. The alternative is a list of such days.
- **Is a safe copy worth passing the budget?** Before the logger goes back to a day's file, as at
  each start, it saves a fresh copy, in case an earlier sync of it failed. That briefly takes the
  day's size again, with no warning: 32K at a reading a minute, and 1.7M at one a second. That bends
  rule 6. On a full disk it's skipped, which bends rule 2. Writing in place would need no room, but a
  power cut could then harm saved lines.

## Rules that must always hold
1. Each saved reading counts exactly once, raw or summarized, even if it's sent again.
2. A kill or a power cut, even during condensing, loses no saved reading and doubles none.
3. Readings out of range, and those around them, are never condensed.
4. Time when nothing was recorded is never reported as safe, and nor is time out of range.
5. Condensing changes no figure in a report, apart from how many readings are raw and the space used.
6. The history stays within its budget, or else the logger warns.
7. Every reading sent is in exactly one of `log`'s counts, and "already recorded" is always true.
8. A wait beside a damaged line is never reported as in range, before or after condensing.

## Other rules
- The range includes its ends. Days and hours are in UTC.
- The wait between two readings is in range only if both are. If either isn't, all of it is out of
  range. If it's longer than `--max-gap`, all of it is unrecorded.
- A lone reading out of range is listed as an excursion that lasted 0s.
- The range and `--max-gap` can't change once there are readings, since summaries depend on them.
  In a folder with days and no rules.json, `setup` takes any rules on trust.
- Readings may arrive in any order. One is "already recorded" only if it has the time and the
  temperature of a raw reading. Any other that's within both the times and the temperatures of a
  summary is "in condensed time", and isn't saved.
- Readings that disagree about a moment are all kept, and the one out of range decides. If it falls
  within a summary, all of that summary's time is out of range. Its margin can't be made raw again.
- Entries that overlap in time are condensed together, so if one is within a margin, all stay.
- Temperatures are rounded to four places, and are refused beyond 100,000 either way. A comma may
  separate the two fields, and blank lines are skipped.
- A line over 1,024 bytes is refused, and so is a last line of input with no newline, which may be
  cut short.
- The budget counts files in 4K blocks, and sets 32K aside, so it's at least 48K. While a day with long
  excursions is being condensed, its copy can briefly take the folder past the budget.
- A day is only condensed if that frees a block. The margins around the newest reading and around the
  last one to arrive in this run stay raw.
- If the oldest day can't be read or written, or the disk has no room for its copy, a newer one is
  condensed. After two warnings that a day can't be read or written, that run leaves it alone.
- Once condensing has failed to fit the budget, it's tried again when a reading from another hour
  arrives, and at each start.
- A warning that the budget or the disk is full comes at most once an hour in each run. A report
  warns whenever the history is over its budget.
- If a reading can't be saved even with the spare file's room, or the disk is failing, the logger
  stops with 3.
- A reading is refused if its day's file can't be read, or if it's new and the file is
  write-protected. There's one warning for each such day in a run, and its later readings are still
  tried. A refused reading doesn't count as the newest, or as the last to arrive.
- An I/O error is taken for a bad day only if its file then can't be read and rules.json can. Any
  other is a failing disk. In a write-protected folder, each day's file counts as write-protected,
  and a reading for a day with no file stops the logger.
- A day that's moved away in the instant before it's replaced comes back, with all of its readings.
- A file's last line counts, and is kept, whenever its checksum is right. Any other last line with no
  newline is a torn write, and is dropped with no warning.
- A line that fails its checksum counts for nothing. It stays in the file, and reports warn of it.
- The waits beside a damaged line are the one that follows the nearest sound line above it in its
  day's file, and the one that leads up to the nearest below it. Either may cross midnight. Each is
  unrecorded if it would have been in range, and stays out of range if it was so.
- If such a wait falls within a summary, all of that summary's time is taken for the wait.
- Condensing leaves a damaged line, and the sound line on each side of it, as and where they are.
- A day that can't be read is reported as unrecorded, and neither it nor its neighbors are condensed.
- One logger or setup may use a folder at a time, and a second exits with 3.
