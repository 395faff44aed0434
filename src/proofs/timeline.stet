part of timeline

// `groups` is `entries` with overlaps merged, apart from some that come before all of them.
spec fn stands_for(groups: [Entry], entries: [Entry]) -> Bool {
  is_untangled(groups)
    and (every group in groups { is_made_of(group, entries) })
    and every entry in entries {
      groups.any(group => group.covers(entry)) or (groups.size > 0 and entry.last < groups[0].first)
    }
}

proof fn neighbors_are_safe(rules: Rules, entries: [Entry], i: Int, j: Int) {
  require 0 <= i <= j <= i + 1, j < entries.size
  claim every moment: Moment {
    if is_untangled(entries)
        and not is_out(rules, entries[i])
        and not is_out(rules, entries[j])
        and entries[j].first - entries[i].last <= rules.max_gap
        and entries[i].first <= moment <= entries[j].last {
      is_safe_at(rules, entries, moment)
    }
  }
}

proof fn joins(
  previous: Entry?,
  earlier: [Entry],
  entries: [Entry],
  groups: [Entry],
  apart: [Entry],
) {
  require apart == if previous is some(last) { [last] + groups } else { groups }
  require if previous is some(last) {
    is_made_of(last, earlier)
      and (every entry in earlier { last.covers(entry) or entry.last < last.first })
      and every entry in entries { last.last < entry.first }
  } else {
    earlier.is_empty()
  }

  require is_untangled(groups), every group in groups { is_made_of(group, entries) }
  require every entry in entries { groups.any(group => group.covers(entry)) }
  claim stands_for(apart, earlier + entries)
}

proof fn span_is_grounded(rules: Rules, groups: [Entry], entries: [Entry], span: Span) {
  require stands_for(groups, entries), is_safe_throughout(rules, groups, span)
  claim is_safe_throughout(rules, entries, span)

  prove every moment: Moment {
    if span.from <= moment <= span.to { is_safe_at(rules, entries, moment) }
  } by {
    moment_is_grounded(rules, groups, entries, moment)
  }
}

proof fn moment_is_grounded(rules: Rules, groups: [Entry], entries: [Entry], moment: Moment) {
  require stands_for(groups, entries), is_safe_at(rules, groups, moment)
  claim is_safe_at(rules, entries, moment)

  prove every before in groups {
    every after in groups {
      if shows_safe(rules, groups, before, after, moment) { is_safe_at(rules, entries, moment) }
    }
  } by {
    if moment <= before.last {
      pair_is_grounded(rules, groups, entries, before, before, moment)
    } else if moment >= after.first {
      pair_is_grounded(rules, groups, entries, after, after, moment)
    } else {
      pair_is_grounded(rules, groups, entries, before, after, moment)
    }
  }
}

// Takes the entry of each group that's nearest to the moment.
proof fn pair_is_grounded(
  rules: Rules,
  groups: [Entry],
  entries: [Entry],
  before: Entry,
  after: Entry,
  moment: Moment,
) {
  require stands_for(groups, entries), groups.has(before), groups.has(after)
  require shows_safe(rules, groups, before, after, moment)
  require before == after or before.last < moment < after.first
  claim is_safe_at(rules, entries, moment)

  start = min(moment, before.last)
  end = max(moment, after.first)
  prove any a in entries { a.first <= start <= a.last and before.covers(a) }
  prove any b in entries { b.first <= end <= b.last and after.covers(b) }
  prove shows_safe(rules, entries, before, after, moment)
  prove every a in entries {
    every b in entries {
      if a.first <= start <= a.last
          and before.covers(a)
          and b.first <= end <= b.last
          and after.covers(b) {
        shows_safe(rules, entries, a, b, moment)
      }
    }
  }
}

proof fn stays_safe(rules: Rules, earlier: [Entry], later: [Entry], moment: Moment) {
  require is_safe_at(rules, earlier, moment)
  require every a in earlier {
    every b in later { a.last < b.first }
  }

  claim is_safe_at(rules, earlier + later, moment)
}
