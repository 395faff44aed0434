// Keeps a folder within its budget and its disk, by condensing the oldest days first.
import io
import time
import ./candidates { Candidates }
import ./condense { condense }
import ./disk/appending { Appended }
import ./disk/folder { Folder, Original }
import ./disk/spare { least_spare }
import ./readings { Entry }
import ./recent { Recent, long_jump }
import ./rules { Rules }
import ./space { DayFile, on_disk }
import ./space_warnings { Shortfall, SpaceWarnings }

// Stops condensing for now, so that a day that has only failed once keeps its turn.
type TryLater {}

// What to condense for. The whole spare file is as large as any day that may yet be condensed, so
// that the day's copy fits when the disk fills. It's taken early, since by then it's too late.
type Goal =
  | budget            // The history is within the budget.
  | budget_and_spare  // So is the whole spare file.
  | whole_spare       // The disk has room for that.
  | least_spare       // It has room for the smallest one.

// When many days are mixed, each has grown a little at every try, and reading them all would be
// slow.
type Search = every_day | grown_days

// What came of a try at condensing one day.
type DayResult =
  | freed
  | unchanged
  | moved    // Someone has moved it away, or edited it, since the folder was listed.
  | no_room  // The disk has no room for its copy.

// Only whoever holds the folder's lock may have one.
pub type Keeper {
  folder: read Folder,
  rules: Rules,
  needed: Int,
  recent: Recent,
  candidates: Candidates,
  // For each goal that condensing has failed to meet, the hour of the last reading before each try.
  stuck_in: Map<Goal, Set<Moment?>> = Map(),
  pub readonly warnings: SpaceWarnings = SpaceWarnings(),
}
  claim every method {
    @rules == old @rules and if old @warnings.has_warned { @warnings.has_warned }
  }

  // Making room on the disk can't undo having met the budget.
  claim every method except [note_growth, fit, fit_budget] { @needed <= old @needed }

pub fn Keeper.new(folder: Folder, rules: Rules) -> Keeper {
  files = folder.days()
  var recent = Recent(), candidates = Candidates(), next_day: Moment? = none
  for file in reverse files {
    // Only the last day, and those that a long jump may follow, have to be read.
    start = file.date.start_of_day()
    if next_day is not some(next) or next + 24h - start > long_jump {
      day = folder.read(file.date) catch io.Error(_) {
        candidates.settle(file)  // It may have the newest readings, so it's left as it is.
        continue
      }

      recent.note_saved(day.entries().max_by(entry => entry.last) else continue)
    }

    next_day = start
  }

  candidates.note_listing(files)
  Keeper { folder, rules, needed: space.needed(files), recent, candidates }
}

pub fn Keeper.note_arrivals(edit self, batch: [Entry]) { @recent.note_batch(batch) }

pub fn Keeper.note_growth(edit self, appended: Appended) {
  @needed += appended.growth
  if appended.grown is some(file) { @candidates.note_size(file) }
}

// Condenses no more than it takes to fit, and warns if that can't be done.
pub fn Keeper.fit(edit self) {
  claim if succeeds { @needed <= @rules.budget or @warnings.has_warned }
  claim if @warnings.has_warned and not old @warnings.has_warned { Log.line called }

  @fit_budget() catch TryLater(_) {}
  @fit_disk() catch TryLater(_) {}
}

fn Keeper.fit_budget(edit self) {
  claim if succeeds { @needed <= @rules.budget or @warnings.has_warned }
  claim if @warnings.has_warned and not old @warnings.has_warned { Log.line called }
  claim if fails TryLater(_) { @warnings.has_warned }

  // Someone may have moved old days elsewhere.
  if not @budget_fits_spare() { @needed = space.needed(@list_days()) }
  if @is_within_budget() { _ = @stuck_in.swap_remove(:budget) }
  if @budget_fits_spare() { _ = @stuck_in.swap_remove(:budget_and_spare) }

  if not @is_within_budget() and @warnings.is_due(:budget) {
    if @try_now(:budget, :every_day) is some(shortfall) {
      return @warnings.warn_of_full(@folder, @rules, :budget, shortfall)
    }
  }

  if @try_unless_stuck(:budget) { _ = @try_unless_stuck(:budget_and_spare) }
}

// The disk can fill before the budget does, so this condenses until the spare file fits.
fn Keeper.fit_disk(edit self) {
  if @spare_to_hold() > least_spare and @try_unless_stuck(:whole_spare) { return }

  // What room there is goes to new readings.
  shortfall = @try_now(:least_spare, :every_day) else return
  _ = spare.resize(@folder, 0)
  @warnings.warn_of_full(@folder, @rules, :disk, shortfall)
}

// Returns whether the goal is met. A try reads whole days, so after one has failed, there's only
// another for each hour that readings come from.
fn Keeper.try_unless_stuck(edit self, goal: Goal) -> Bool {
  hours = @stuck_in.get(goal) else return @try_now(goal, :every_day) is none
  not hours.has(@last_hour()) and @try_now(goal, :grown_days) is none
}

// Condenses if the goal needs that, and notes whether it's stuck. This is none if it's met.
fn Keeper.try_now(edit self, goal: Goal, search: Search) -> Shortfall? {
  shortfall = if @take_room_for(goal) { none } else { @condense_oldest_first(goal, search) }
  if shortfall is none {
    _ = @stuck_in.swap_remove(goal)
  } else {
    hour = @last_hour()
    _ = @stuck_in.get_or_insert(goal, Set()).add(hour)
  }

  shortfall
}

fn Keeper.last_hour(self) -> Moment? {
  @recent.last_arrival.map(reading => reading.first.round_down(1h))
}

// Returns whether there was enough room. The budget's is only counted, but the disk's is taken, by
// resizing the spare file.
fn Keeper.take_room_for(self, goal: Goal) -> Bool {
  match goal {
    :budget => @is_within_budget()
    :budget_and_spare => @budget_fits_spare()
    :whole_spare => spare.resize(@folder, @spare_to_hold())
    :least_spare => spare.resize(@folder, least_spare)
  }
}

fn Keeper.is_within_budget(self) -> Bool { @needed <= @rules.budget }

fn Keeper.budget_fits_spare(self) -> Bool { spare.fits(@rules.budget, @needed, @whole_spare()) }

fn Keeper.whole_spare(self) -> Int { spare.whole_size(@candidates.largest) }

fn Keeper.spare_to_hold(self) -> Int {
  spare.size_to_hold(@rules.budget, @needed, @whole_spare(), spare.size_in(@folder))
}

// Condenses one day after another, and stops with none as soon as the goal is met.
fn Keeper.condense_oldest_first(edit self, goal: Goal, search: Search) -> Shortfall? {
  claim if succeeds and result is none and goal is :budget { @needed <= @rules.budget }
  claim if @warnings.has_warned and not old @warnings.has_warned { Log.line called }
  claim if fails TryLater(_) { @warnings.has_warned }

  loop {
    var results = Set<DayResult>()
    for file in @list_days() {
      if not @candidates.is_worth_a_try(file) { continue }
      if search is :grown_days and @candidates.has_barely_grown(file) { continue }
      day_result = @condense_day(file)
      if day_result is :moved { _ = @list_days() }  // Others may have gone with it.
      if day_result is not :no_room and @take_room_for(goal) { return none }
      _ = results.add(day_result)
    }

    if @take_room_for(goal) { return none }
    if not results.has(:no_room) { return :nothing_left }

    // Calmer days, or those that were moved away, may have made room for a copy that didn't fit.
    if not results.has(:freed) and not results.has(:moved) { return :no_room }
  }
}

// This only takes off what has been freed, since the budget may already have been checked.
fn Keeper.list_days(edit self) -> List<DayFile> {
  files = @folder.days()
  @needed = min(@needed, space.needed(files))
  @candidates.note_listing(files)
  files
}

// Condenses a day if that frees any disk.
fn Keeper.condense_day(edit self, file: DayFile) -> DayResult {
  claim if @warnings.has_warned and not old @warnings.has_warned { Log.line called }
  claim if fails TryLater(_) { @warnings.has_warned }

  (found, neighbors) = @read_with_neighbors(file.date) catch io.Error(e) {
    return @pass_over(file, e)
  }

  original = found else return :moved
  day = original.day()
  entries = day.entries()
  condensed = condense(@rules, entries, entries + neighbors, @recent.all(), day.beside_damage())
  contents = day.encode_with(condensed)
  freed = on_disk(file.size) - on_disk(contents.size)
  if freed > 0 {
    _ = spare.with_room(
      @folder,
      on_disk(contents.size),
      () => @folder.replace(original, contents),
    ) catch io.Error(e) {
      match e.reason {
        :full => return :no_room
        :changed => return :moved
        :denied => return @pass_over(file, e)
        else => fail e
      }
    }

    @needed -= freed
  }

  left = if freed > 0 { DayFile { ..file, size: contents.size } } else { file }
  @candidates.note_try(left, @recent.hold_on(file.date, @rules.margin))
  if freed > 0 { :freed } else { :unchanged }
}

// One bad old file mustn't stop the logging, so the run goes on without condensing that day.
fn Keeper.pass_over(edit self, file: DayFile, problem: io.Error) -> DayResult {
  @warnings.warn_of_bad_day(file.date, problem)
  @candidates.note_failure(file)
  if not @candidates.has_given_up_on(file.date) { fail TryLater {} }
  :unchanged
}

// The day, and the entries of the days on each side of it.
fn Keeper.read_with_neighbors(self, date: time.Date) -> (Original?, List<Entry>) {
  var neighbors = List<Entry>()
  for step in [-1, 1] {
    if date.plus_days(step) is some(other) { neighbors += @folder.read(other).entries() }
  }

  (@folder.original(date), neighbors)
}
