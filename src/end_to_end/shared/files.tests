// Looks at the van's files, and meddles with them. Days are numbered from 2027-01-07, which is 0.
import file_details
import server/scenarios { main_host, read_file, read_file_bytes, remove_file }
import /src/day
import /src/helpers { reading }
import /src/readings { Entry }

pub fn entries_on(day_number: Int) -> List<Entry> {
  date = reading(day_number * 1440, 4).date()
  day.decode(date, (read_file("van/{date}.day") else "").bytes).entries()
}

pub fn raw_on(day_number: Int) -> List<Entry> {
  entries_on(day_number).filter(entry => entry.is_raw())
}

// How many readings a day's file has, raw or summarized.
pub fn count_on(day_number: Int) -> Int { entries_on(day_number).sum(entry => entry.count) }

// That count for each of the first so many days.
pub fn daily_counts(day_count: Int) -> List<Int> { List.filled_by(day_count, count_on) }

pub fn file_names() -> List<Text> {
  main_host().edit_disk(disk => disk.files.keys()).filter(name => name.contains("van/")).sorted()
}

// Everything in a folder, by name.
pub fn contents_of(folder: Str) -> Map<Text, List<u8>> {
  names = main_host().edit_disk(disk => disk.files.keys())
  Map.of_pairs(names.filter_map(name => {
    (copy try name.strip_prefix("{folder}/"), try read_file_bytes(name))
  }))
}

pub fn expect_file(date: Str, entries: [Entry]) {
  expect read_file("van/{date}.day") == day.encode(entries).utf8_lossy()
}

// `sent` is in order, and has at most one reading for each minute.
pub fn expect_faithful_history(sent: [Entry]) {
  saved = List.filled_by(14, entries_on).join([])
  excursions = sent.filter(one => one.min < 2 or one.min > 8)
  var rest = sent[..]
  for entry in saved {
    // It stands for exactly the next readings, with no outage among them and no excursion near.
    expect entry.count <= rest.size
    run = rest[..entry.count]
    rest = rest[entry.count..]
    values = run.map(one => one.min)
    expect entry.first == run[0].first and entry.last == run.last()?.first
    expect entry.min == values.min() and entry.max == values.max() and entry.sum == values.sum()
    if entry.count > 1 {
      expect entry.last - entry.first == 1m * (entry.count - 1)
      expect excursions.all(one => entry.first - one.first > 15m or one.first - entry.last > 15m)
    }
  }

  expect rest.is_empty()
}

pub fn leave_free(bytes: Int) {
  main_host().edit_disk(disk => { disk.free_bytes = bytes })
}

pub fn set_mode(date: Str, mode: Int) {
  main_host().run_function(() => file_details.chmod("van/{date}.day", mode))
}

// Moves a day out of the folder, as a person might, and returns what its file held.
pub fn move_away(date: Str) -> List<u8> {
  contents = read_file_bytes("van/{date}.day") else panic("the day has a file")
  remove_file("van/{date}.day")
  contents
}
