// Adds up a period's time and readings, a day at a time.
import time
import ./day { Day }
import ./local { UtcOffset, format_local }
import ./readings { Entry, Temperature, format_degrees }
import ./rules { Rules }
import ./timeline { Span, Timeline, is_safe_throughout }

// Whole local days, including both ends. An end that's left out is open.
pub data Period { from: time.Date? = none, to: time.Date? = none, offset: UtcOffset = 0 }

pub fn Period.start(self) -> Moment? { @from.map(date => date.start_of_day() - 1m * @offset) }

pub fn Period.end(self) -> Moment? { @to.map(date => date.start_of_day() + 24h - 1m * @offset) }

// Whether the period has any moment from `first` to `last`.
fn Period.meets(self, first: Moment, last: Moment) -> Bool {
  (@start() is not some(start) or start <= last) and (@end() is not some(end) or first < end)
}

fn Period.has(self, at: Moment) -> Bool { @meets(at, at) }

// Whether this UTC day's file is needed. The 24 hours on each side of the period are too, for the
// time between their readings and the period's.
pub fn Period.needs(self, date: time.Date) -> Bool {
  @meets(date.start_of_day() - 24h, date.start_of_day() + 48h - 1us)
}

// For claims: how long after the date's midnight this moment is, by the clinic's clock.
pub spec fn Period.since_midnight(self, date: time.Date, at: Moment) -> Int {
  at.micros() + @offset * 60_000_000 - date.start_of_day().micros()
}

spec fn Period.contains(self, span: Span) -> Bool {
  (if @from is some(date) { @since_midnight(date, span.from) >= 0 })
    and (if @to is some(date) { @since_midnight(date, span.to) <= 24h.micros() })
}

// For claims: the entry is wholly in the period, or wholly outside it.
spec fn Period.holds(self, entry: Entry) -> Bool {
  (if @from is some(date) { @since_midnight(date, entry.first) >= 0 })
    and (if @to is some(date) { @since_midnight(date, entry.last) < 24h.micros() })
}

spec fn Period.misses(self, entry: Entry) -> Bool {
  (@from is some(date) and @since_midnight(date, entry.last) < 0)
    or (@to is some(date) and @since_midnight(date, entry.first) >= 24h.micros())
}

// The part of the span that's in the period.
fn Period.clip(self, span: Span) -> Span? {
  claim if result is some(part) {
    @contains(part)
      and span.from <= part.from
      and part.to <= span.to
      and part.excursion == span.excursion
  }

  from = max(span.from, @start() else span.from)
  to = min(span.to, @end() else span.to)

  // A lone reading takes no time, but an excursion of one reading still has to be listed.
  is_inside = if span.from == span.to { @has(span.from) } else { from < to }
  if is_inside { Span { ..span, from, to } } else { none }
}

data Gap { from: Moment, to: Moment }
data Excursion { from: Moment, to: Moment, min: Temperature, max: Temperature }

// What became of all the time from `start` to `reached`.
type Ledger {
  start: Moment,
  reached: Moment,
  safe: Duration = 0s,
  out_of_range: Duration = 0s,
  unrecorded: Duration = 0s,
  excursions: List<Excursion> = [],
  gaps: List<Gap> = [],
  safe_spans: ProofOnly<List<Span>> = proof_only([]),
}
  // Every moment is counted as just one of the three.
  claim @safe >= 0s and @out_of_range >= 0s and @unrecorded >= 0s
  claim @safe.micros() + @out_of_range.micros() + @unrecorded.micros()
    == @reached.micros() - @start.micros()

  // The safe time is the length of spans that don't overlap, between `start` and `reached`.
  claim @safe.micros() == @safe_spans.sum(span => span.to.micros() - span.from.micros())
  claim every span in @safe_spans { @start <= span.from and span.to <= @reached }
  claim every j in 0..@safe_spans.size {
    every i in 0..j { @safe_spans[i].to <= @safe_spans[j].from }
  }

fn Ledger.new(start: Moment) -> Ledger { Ledger { start, reached: start } }

fn Ledger.skip_to(edit self, to: Moment) {
  claim @safe == old @safe and @safe_spans == old @safe_spans

  if to <= @reached { return }
  @unrecorded += to - @reached
  @gaps.push(Gap { from: @reached, to })
  @reached = to
}

fn Ledger.add(edit self, span: Span) {
  require span.from >= @reached
  claim @safe == old @safe + if span.is_safe() { span.to - span.from } else { 0s }
  claim @safe_spans
    == if span.excursion is none { old @safe_spans + [span] } else { old @safe_spans }

  @skip_to(span.from)
  @reached = span.to
  some(entry) = span.excursion else {
    @safe += span.to - span.from
    @safe_spans = proof_only(@safe_spans + [span])
    return
  }

  @out_of_range += span.to - span.from
  if edit @excursions.last() is some(last) and last.to == span.from {
    (last.to, last.min, last.max) = (span.to, min(last.min, entry.min), max(last.max, entry.max))
  } else {
    @excursions.push(Excursion { from: span.from, to: span.to, min: entry.min, max: entry.max })
  }
}

pub type Report {
  rules: Rules,
  period: Period,
  ledger: Ledger?,  // If the period has no start, this begins at the first reading.
  timeline: Timeline = Timeline(),
  doubts: List<Moment> = [],  // Those of all the days so far, in order.
  total: Entry? = none,
  raw_count: Int = 0,
  // A summary is only partly in the period, so `total` can't be known.
  pub readonly splits_summary: Bool = false,
}
  // All the time that counts as in range is in the period, and the readings show that it was safe.
  claim if @ledger is some(ledger) {
    every span in ledger.safe_spans {
      @period.contains(span) and is_safe_throughout(@rules, @timeline.seen, span)
    }
  }

  // None of it is in a wait that's beside a damaged line.
  claim @doubts.is_sorted()
  claim if @ledger is some(ledger) {
    every span in ledger.safe_spans {
      every doubt in @doubts { doubt < span.from or span.to <= doubt }
    }
  }

// The report's claims are about these rules, this period and these days' contents, and no others.
pub spec fn Report.judges(
  self,
  rules: Rules,
  period: Period,
  entries: [Entry],
  doubts: [Moment],
) -> Bool {
  @rules == rules and @period == period and @timeline.seen == entries and @doubts == doubts
}

pub fn Report.new(rules: Rules, period: Period) -> Report {
  claim result.judges(rules, period, [], [])
  claim result.total is none and not result.splits_summary

  Report { rules, period, ledger: period.start().map(start => Ledger(start)) }
}

// Days have to be added oldest first.
pub fn Report.add(edit self, day: Day) {
  claim @judges(
    old @rules,
    old @period,
    old @timeline.seen + day.entries(),
    old @doubts + day.doubts(),
  )

  // It counts just the readings of the period's local days, and knows when that can't be done.
  claim (@total?.count else 0)
    == (old @total?.count else 0)
      + day.entries().sum(entry => if @period.holds(entry) { entry.count } else { 0 })
  claim @splits_summary
    == (old @splits_summary
      or day.entries().any(entry => not @period.holds(entry) and not @period.misses(entry)))

  doubts = day.doubts()
  if doubts.first() is some(first) and @has_passed(first) {
    panic("days have to be added oldest first")
  }

  entries = day.entries()
  for entry in entries {
    if @period.has(entry.first) and @period.has(entry.last) {
      @total = @total.map(total => total.merged(entry)) else entry
      if entry.is_raw() { @raw_count += 1 }
    } else if @period.meets(entry.first, entry.last) {
      @splits_summary = true
    }
  }

  @doubts += doubts
  for span in @timeline.add(@rules, entries) {
    inside = @period.clip(span) else continue
    if @ledger is none { @ledger = Ledger(inside.from) }
    is_unrecorded = span.is_safe() and is_doubted(span, @doubts)
    if edit @ledger is some(ledger) {
      if is_unrecorded { ledger.skip_to(inside.to) } else { ledger.add(inside) }
    }
  }
}

// Whether it's too late to doubt this moment.
fn Report.has_passed(self, moment: Moment) -> Bool {
  (@doubts.last() is some(last) and last > moment)
    or (@ledger is some(ledger) and ledger.reached > max(ledger.start, moment))
}

fn is_doubted(span: Span, doubts: [Moment]) -> Bool {
  proved require doubts.is_sorted()
  claim result == doubts.any(doubt => span.from <= doubt < span.to)

  at = doubts.partition_point(doubt => doubt < span.from)
  doubts.get(at) is some(doubt) and doubt < span.to
}

pub const nothing_recorded = "Nothing was recorded.\n"

// Counts the rest of the period as unrecorded. If it has no end, it runs until `now`, so that a
// logger that has stopped is noticed.
fn end_period(take ledger: Ledger, period: Period, now: Moment) -> Ledger {
  claim result.safe == old ledger.safe

  ledger.skip_to(period.end() else now)
  ledger
}

pub fn Report.finish(take self, now: Moment) -> Text {
  claim if old @ledger is some(counted) {
    result.contains("In range:      {time.format_duration(counted.safe)}\n")
  }

  ledger = end_period(take @ledger else return nothing_recorded, @period, now)
  var text = """
    {ledger.period_line(@rules.utc_offset)}
    Range:         {format_degrees(@rules.low)} to {format_degrees(@rules.high)}
    In range:      {time.format_duration(ledger.safe)}
    Out of range:  {time.format_duration(ledger.out_of_range)}
    {ledger.unrecorded_line()}
    Readings:      {if @splits_summary { "unknown" } else { describe_readings(@total) }}
    Kept raw:      {@raw_count}

    """

  if not ledger.excursions.is_empty() { text += "\nExcursions:\n" }
  for each in ledger.excursions {
    text += "  {describe_time(each.from, each.to, @rules.utc_offset)}"
    if each.min < @rules.low { text += ", down to {format_degrees(each.min)}" }
    if each.max > @rules.high { text += ", up to {format_degrees(each.max)}" }
    text += "\n"
  }

  if not ledger.gaps.is_empty() { text += "\nNothing recorded:\n" }
  for gap in ledger.gaps {
    text += "  {describe_time(gap.from, gap.to, @rules.utc_offset)}\n"
  }

  text
}

// Just the Period and Unrecorded lines of `finish`, if it has them.
pub fn Report.finish_briefly(take self, now: Moment) -> Text? {
  ledger = end_period(try take @ledger, @period, now)
  "{ledger.period_line(@rules.utc_offset)}\n{ledger.unrecorded_line()}\n"
}

fn Ledger.period_line(self, offset: UtcOffset) -> Text {
  "Period:        {describe_ends(@start, @reached, offset)}"
}

fn Ledger.unrecorded_line(self) -> Text { "Unrecorded:    {time.format_duration(@unrecorded)}" }

fn describe_readings(total: Entry?) -> Text {
  all = total else return "0"
  "{all.count} (min {format_degrees(all.min)}, max {format_degrees(all.max)}, "
    + "mean {format_degrees(all.sum.div(all.count, :half_even))})"
}

pub fn describe_time(from: Moment, to: Moment, offset: UtcOffset) -> Text {
  "{describe_ends(from, to, offset)}, {time.format_duration(to - from)}"
}

fn describe_ends(from: Moment, to: Moment, offset: UtcOffset) -> Text {
  "{format_local(from, offset)} to {format_local(to, offset)}"
}
