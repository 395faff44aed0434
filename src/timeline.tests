import ./helpers { minute, reading, usual_rules }

// Draws each of the first six minutes as . if it's safe, ! if it's out of range or ? if unrecorded.
fn draw(entries: [Entry]) -> Text {
  all = spans(usual_rules, untangle(entries))
  List
    .filled_by(6, at => {
      found = all.first_where(span => span.from <= minute(at) < span.to) else return "?"
      if found.is_safe() { "." } else { "!" }
    })
    .join("")
}

test "time before, after and far between readings is unrecorded" {
  expect draw([]) == "??????"
  expect draw([reading(1, 4), reading(3, 4)]) == "?..???"
  expect draw([reading(0, 4), reading(3, 4), reading(4, 4)]) == "???.??"
  expect draw([reading(0, 4), Entry.raw(minute(2) + 1us, 4)]) == "??????"
  expect draw([reading(0, 9), reading(3, 9)]) == "??????"
}

test "the range includes its ends" { expect draw([reading(0, 2), reading(1, 8)]) == ".?????" }

test "time on both sides of a reading out of range is out of range" {
  bad = reading(2, each(8.0001, 1.9999))
  expect draw([reading(0, 4), reading(1, 4), bad, reading(4, 4), reading(5, 4)]) == ".!!!.?"
}

test "a summary accounts for all of its time" {
  expect draw([reading(0, 4).merged(reading(4, 5)), reading(5, 9)]) == "....!?"
}

test "where entries disagree, the one out of range decides" {
  expect draw([reading(0, 4), reading(1, 4), reading(1, 9), reading(2, 4)]) == "!!????"
  expect draw([reading(0, 4).merged(reading(4, 5)), reading(1, 9), reading(2, 3)]) == "!!!!??"
}
