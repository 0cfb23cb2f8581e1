// Times within one day's service, which runs from 03:00 until just before 03:00 the next morning.
const hour = 3600
pub const day_start = 3 * hour
pub const day_end = 27 * hour

// Seconds since the midnight before the service began.
pub type Time = Int where day_start <= it < day_end

// The same in milliseconds, as a playlist has its times.
pub type Instant = Int where day_start * 1000 <= it < day_end * 1000

pub fn to_instant(time: Time) -> Instant { time * 1000 }

// Reads H:MM or H:MM:SS. A time after midnight may be written either as 0:10 or as 24:10.
pub fn parse(text: Str) -> Time? {
  (hours, some(rest)) = text.cut(':') else return none
  (minutes, seconds) = rest.cut(':')
  if hours.size > 2 { return none }
  time = Int(try hours.parse_digits(10)) * hour
    + (try sixtieths(minutes)) * 60
    + (try sixtieths(seconds else "00"))
  Time.of(if time < day_start { time + 24 * hour } else { time })
}

fn sixtieths(text: Str) -> Int? {
  if text.size == 2 and text.parse_digits(10) is some(n) and n < 60 { Int(n) } else { none }
}

// Writes HH:MM:SS, with hours from 24 up after midnight, so that times sort as text.
pub fn format(time: Time) -> Text {
  "{(time / hour).zero_pad(2)}:{(time / 60 % 60).zero_pad(2)}:{(time % 60).zero_pad(2)}"
}

// Writes HH:MM:SS.mmm.
pub fn format_instant(instant: Instant) -> Text {
  "{format(instant / 1000)}.{(instant % 1000).zero_pad(3)}"
}

test "a time after midnight comes after the evening's" {
  expect parse("0:10") == parse("24:10") and parse("0:10") == 24 * hour + 600
  expect parse("2:59:59") == day_end - 1 and parse("3:00") == day_start
}

test "anything else is refused" {
  expect parse(each("", "8", "8:5", "8:60", "8:00:60", "27:00", "-1:00", "8:00:00:00", "008:00"))
    is none
}

test "a time reads back" (time: Time) { expect parse(format(time)) == time }
