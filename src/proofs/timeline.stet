part of timeline

// `groups` is `entries` with overlaps merged, apart from some that come before all of them.
spec fn stands_for(groups: [Entry], entries: [Entry]) -> Bool {
  is_untangled(groups)
    and (every group in groups { is_made_of(group, entries) })
    and every entry in entries {
      groups.any(group => group.covers(entry)) or (groups.size > 0 and entry.last < groups[0].first)
    }
}

// The previous day's last group and this day's groups stand for everything so far.
proof fn joins(
  previous: Entry?,
  earlier: [Entry],
  entries: [Entry],
  groups: [Entry],
  apart: [Entry],
) {
  require apart == if previous is some(last) { [last] + groups } else { groups }
  require if previous is some(last) {
    is_made_of(last, earlier)
      and (every entry in earlier { last.covers(entry) or entry.last < last.first })
      and every entry in entries { last.last < entry.first }
  } else {
    earlier.is_empty()
  }

  require is_untangled(groups), every group in groups { is_made_of(group, entries) }
  require every entry in entries { groups.any(group => group.covers(entry)) }
  claim stands_for(apart, earlier + entries)
}

// What's safe by the merged groups is safe by the entries themselves.
proof fn span_is_grounded(rules: Rules, groups: [Entry], entries: [Entry], span: Span) {
  require stands_for(groups, entries), is_safe_throughout(rules, groups, span)
  claim is_safe_throughout(rules, entries, span)

  prove every moment: Moment {
    if span.from <= moment <= span.to { is_safe_at(rules, entries, moment) }
  } by {
    moment_is_grounded(rules, groups, entries, moment)
  }
}

proof fn moment_is_grounded(rules: Rules, groups: [Entry], entries: [Entry], moment: Moment) {
  require stands_for(groups, entries), is_safe_at(rules, groups, moment)
  claim is_safe_at(rules, entries, moment)

  prove every before in groups {
    every after in groups {
      if shows_safe(rules, groups, before, after, moment) { is_safe_at(rules, entries, moment) }
    }
  } by {
    if moment <= before.last {
      // The moment is within the first group.
      pair_is_grounded(rules, groups, entries, before, before, moment)
    } else if moment >= after.first {
      // The prover can do without this step, but it shows that this case mirrors the first.
      pair_is_grounded(rules, groups, entries, after, after, moment)
    } else {
      // The moment is in the wait between two groups.
      pair_is_grounded(rules, groups, entries, before, after, moment)
    }
  }
}

// Each group has an entry that's as near to the moment as the group is, so those show it safe.
proof fn pair_is_grounded(
  rules: Rules,
  groups: [Entry],
  entries: [Entry],
  before: Entry,
  after: Entry,
  moment: Moment,
) {
  require stands_for(groups, entries), groups.has(before), groups.has(after)
  require shows_safe(rules, groups, before, after, moment)
  require before == after or before.last < moment < after.first
  claim is_safe_at(rules, entries, moment)
}
