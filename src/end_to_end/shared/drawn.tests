// What generated tests draw their readings and settings from.
import random
import /src/helpers { minute, reading }
import /src/readings { Entry, Temperature }

// Few times and values, on both sides of midnight, so that ties and near misses are common.
pub type Minute = Int where -5 <= it <= 4

pub table Level | value: Temperature {
  cool          | 3
  low           | 4
  high          | 6
  warm          | 9
}

// A reading within a few minutes of one of four midnights, so that a spell can last for days.
pub data Drawn { midnight: Midnight, offset: Offset, heat: Heat }
pub type Midnight = Int where 0 <= it <= 3
pub type Offset = Int where -3 <= it <= 3

pub table Heat | value: Temperature {
  cold         | 1
  calm         | 5
  warm         | 9
  hot          | 12
}

pub fn Drawn.reading(self) -> Entry { reading(1440 * @midnight + @offset, @heat.value) }

// A few readings within minutes of each other.
pub type Flurry = List<(Offset, Heat)> where it.size <= 6

pub table Setting | option: Str | least: Duration? {
  off             | "off"       | none
  at_once         | "0s"        | 0s
  short           | "3m"        | 3m
  long            | "24h"       | 24h
}

// A day at two readings a minute, which takes 57,600 bytes while it's raw. It's warm for a while
// around noon, and `kept` is roughly how many bytes are left once it's condensed.
pub table Weather | warm_for: Duration | kept: Int {
  calm            | 0s                 | 1_700
  door_opened     | 1m                 | 2_900
  long_spell      | 9h                 | 24_200
  most_of_day     | 20h                | 50_000
}

pub fn readings_of(week: [Weather]) -> List<Entry> {
  List.filled_by(week.size * 2880, i => {
    at = 30s * (i % 2880) - 12h + week[i / 2880].warm_for / 2
    Entry.raw(minute(0) + 30s * i, if 0s <= at < week[i / 2880].warm_for { 9 } else { 5 })
  })
}

// How a sender may order the readings of several days.
pub type Order = oldest_first | newest_first | alternating | shuffled

pub fn in_order_of(order: Order, all: [Entry]) -> List<Entry> {
  match order {
    :oldest_first => copy all
    :newest_first => all.reversed()
    :alternating => all.sorted_by(one => one.first - one.date().start_of_day())
    :shuffled => {
      var mixed = copy all, rng = random.new(1)
      rng.shuffle(edit mixed)
      mixed
    }
  }
}
