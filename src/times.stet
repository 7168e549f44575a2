// Times that the pilot gives, written as the report shows them. Each is counted from the first
// reading of the whole log that isn't wild.
import ./words

pub data Time { seconds: Int }

pub Time is Shown {
  fn text(self) -> Text { words.whole_clock(@seconds) }
}

pub Time is FromText {
  misfit = "must be a time like 0:02:13"

  fn read(text: Str) -> Time? { Time { seconds: try read_clock(text) } }
}

// These are separated by commas.
pub data Times { seconds: List<Int> }

pub Times is Shown {
  fn text(self) -> Text { @seconds.map(total => words.whole_clock(total)).join(",") }
}

pub Times is FromText {
  misfit = "must be times like 0:02:13, with commas between them"

  fn read(text: Str) -> Times? {
    var seconds = List<Int>()
    for clock in text.split(',') { seconds.push(try read_clock(clock)) }
    Times { seconds }
  }
}

fn read_clock(text: Str) -> Int? {
  [hours, minutes, seconds] = text.split(':').list() else return none
  past_hour = (try read_sixtieths(minutes)) * 60 + (try read_sixtieths(seconds))
  whole_hours = try Int.of(try hours.parse_digits(10))
  (try whole_hours.checked_mul(3600)).checked_add(past_hour)
}

fn read_sixtieths(text: Str) -> Int? {
  count = try text.parse_digits(10)
  if text.size == 2 and count < 60 { Int(count) } else { none }
}

expect Times.read("1:02:13,0:00:59")?.seconds == [3733, 59]

test "any time that a report shows can be given" (seconds: u32) {
  expect read_clock(words.clock(F64(seconds))) == Int(seconds)
}

test "anything but H:MM:SS is refused" {
  text = each(
    "",
    "133",
    "2:13",
    "0:2:13",
    "0:02:3",
    "0:60:00",
    "0:00:60",
    ":02:13",
    "0:0:02:13",
    "0:02:13.5",
    "-0:02:13",
    "0:+2:13",
    "0:02:13,",
    "0:02:13, 0:03:00",
    "9999999999999999:00:00",
  )
  expect Times.read(text) is none
}
