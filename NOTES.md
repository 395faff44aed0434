# Notes

## Rules that must always hold
1. Each saved reading counts exactly once, raw or summarized, even if it's sent again.
2. A kill or a power cut, even during condensing, loses no saved reading and doubles none.
3. Readings out of range, and those around them, are never condensed.
4. Time when nothing was recorded is never reported as safe, and nor is time out of range.
5. Condensing changes no figure in a report, apart from how many readings are raw and the space used.
6. The history stays within its budget, or else the logger warns.
7. Every reading sent is in exactly one of `log`'s counts, and "already recorded" is always true.
8. A wait beside a damaged line is never reported as in range, before or after condensing.
9. No spell that's long enough is missed or shortened because of an outage, a restart, midnight or
   the period asked for.
10. Condensing changes no alarm.
11. The UTC offset never changes which spells are alarms, or how long they last.
12. A logger changes no folder but the one it started with, and a folder's readings are only ever
    condensed by that folder's own rules.
13. The logger doesn't stop for want of space that condensing could have freed in time.

The only exceptions are those under "Limits" in README.md, and days that were moved away.

## Other rules
These are the ones that neither SPEC.md nor README.md gives.

### Input
- Temperatures are rounded to four places, and are refused beyond 100,000 either way. A comma may
  separate the two fields, and blank lines are skipped.
- A line that's too long, even a blank one, is one message and one refused line however it ends, and
  reading resumes after the next newline. A last line with no newline is refused, since it may be cut
  short.
- Readings that disagree about a moment are all kept, and one that's out of range decides it. Warm and
  cold are judged apart.

### Condensing
- A day is only condensed if that frees a block, and days are never merged. Entries that overlap in
  time are condensed together, so if one is within a margin, all stay. A late excursion can't make its
  margin raw again.
- If several days' readings came mixed together, the margin around the last of each stays raw. After a
  jump forward of over 30 days, the margin before the jump stays raw for good.
- If the oldest day can't be read or written, or the disk has no room for its copy, a newer one is
  condensed. The neighbors of an unreadable day aren't condensed either. After two warnings about a
  day, that run leaves it alone.
- Once condensing has failed to fit the budget or the spare file, it's tried again once for each UTC
  hour that readings come from. Those tries pass over an older day that has grown by less than an
  eighth since its last. Every day is tried before each warning, and at each start.

### Space
- The budget counts files in 4K blocks, and sets 32K aside.
- Days are condensed until the spare file fits both the budget and the disk. If that can't be done, it
  goes back to 16K, with no warning. Once the history itself is past the budget, only the disk limits
  it.
- The disk is called full when it has no room for that 16K, and the logger only stops when a reading
  can't be saved even with the spare file's room.
- A warning that the budget or the disk is full comes at most once an hour in each run. It says whether
  what's left can't be condensed, or a day could be if there were room for its copy.

### Trouble with files
- An I/O error in a day's file is taken for an unreadable day if the file then can't be read and
  rules.json can. Any other is taken for a failing disk.
- A day counts as write-protected if the folder is, or if it's a link to another file in the folder.
  Any other link counts as unreadable. In a write-protected folder, a reading for a day with no file
  stops the logger.
- A write-protected day only refuses new readings. Each later reading for a bad day is still tried, and
  one that's refused doesn't count as the newest, or as the last to arrive.
- A day that's moved away isn't remembered, so an excursion in it no longer keeps its margin in the
  next day. Readings that were being added just then are saved in a new file, and may be in the moved
  one too. If it's moved in the instant before it's replaced, it comes back with all of its readings.
- A damaged line counts for nothing, and condensing leaves it and the sound line on each side of it as
  and where they are. Its waits are the one that follows the nearest sound line above it in its file,
  and the one that leads up to the nearest below. Either may cross midnight, and one that's within a
  summary takes all of the summary's time. Each is unrecorded, unless it was out of range.
- The logger also stops if a folder above its own is renamed, or if rules.json comes to have other
  rules. It goes on if rules.json is only lost or unreadable.

### Reports and local time
- A lone reading out of range is listed as an excursion that lasted 0s.
- A reading at midnight belongs to the day that begins then. An offset of -00:00 is zero.
- A time whose local year would be outside 0 to 9999 is shown in UTC. The midnight that ends 9999 is
  shown as the last millisecond of that year.
- A report warns of each day's file that has any time within 24 hours of its period. `alarms` also
  warns of those from a listed alarm's start to its end as shown, even if it's not over.

### Alarms
- A single moment that's in range, or beyond the other end, doesn't part two spells unless one of its
  waits is longer than `--max-gap`. Until the next reading joins them, the first one is over.
- An alarm is listed if it begins before the period's end, and either ends at or after its start or is
  not over. With no `--to`, none begins too late. Its unrecorded part is its waits that are longer than
  `--max-gap`, and `--readings` lists only its raw readings.
- `log` announces a reading that's in range if its wait makes an alarm or lengthens one. It doesn't
  announce one that's already recorded, or that adds no time to an alarm.
- `log` judges readings in the order that they came, even if days are mixed. Only if the disk fills
  just then may one day's readings be saved and judged ahead of another's that came with them.
- When `log` looks for the ends of a spell, it takes a day that it can't read for unrecorded, with no
  warning.
