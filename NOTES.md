# Notes

## Open questions about the spec
- **What happens once excursions have filled the budget?** The spec asks for fixed space, and also
  that excursions keep their raw readings. Here the readings win: the logger warns, and goes on past
  the budget for as long as the disk has room. It never deletes history.
- **Who says when a reading was taken?** Each input line has to. A computer that loses power may
  come back with its clock where it stopped, and stamping readings with that clock would hide the
  outage.
- **How long a silence is "nothing was recorded"?** The clinic chooses, with `--max-gap`. An outage
  shorter than that can't be told from the wait between two readings.

## Rules that must always hold
1. Each reading counts exactly once, raw or summarized, even if it's sent again.
2. A kill or a power cut, even during condensing, loses no saved reading and doubles none.
3. Readings out of range, and those around them, are never condensed.
4. Time when nothing was recorded is never reported as safe, and nor is time out of range.
5. Condensing changes no figure in a report, apart from how many readings are raw and the space used.
6. The history stays within its budget, or else the logger warns.
