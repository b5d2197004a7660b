// Kenya's clock, which is three hours ahead of UTC all year.

import time { Timestamp }

// Seconds since 1970 began in UTC.
pub type Time = Int

pub const minute = 60
pub const hour = 3600
pub const day = 86_400
const utc_offset_minutes = 180

// Counts Kenya's calendar days, from Thursday 1 January 1970.
pub fn day_of(at: Time) -> Int { (at + utc_offset_minutes * minute).floor_div(day) }

pub fn midnight_before(at: Time) -> Time { day_of(at) * day - utc_offset_minutes * minute }

pub fn midnight_after(at: Time) -> Time { midnight_before(at) + day }

pub fn now() -> Time { Clock.now().seconds() }

// A time as it's sent and stored. It's read with any offset, and written with Kenya's.
pub data Stamp { time: Time }

pub Stamp is Shown {
  fn text(self) -> Text {
    Timestamp.of(Moment.from_seconds(@time)).format_with_offset(utc_offset_minutes)
  }
}

pub Stamp is FromText {
  misfit = "must be a time such as 2027-03-01T14:30:00+03:00"
  fn read(text: Str) -> Stamp? { Stamp { time: (try time.parse(text)).seconds() } }
}

expect Stamp.read("2027-03-01T21:30:00Z")?.text() == "2027-03-02T00:30:00+03:00"
expect Stamp.read("2027-03-01T21:30:00") is none
expect day_of(21 * hour - 1) == 0 and day_of(21 * hour) == 1
