import ./kenyan_time { Stamp }

// A time in March 2027, such as "01 14:30". The 1st is a Monday.
pub fn march(text: Str) -> Time {
  (Stamp.read("2027-03-{text.replace(" ", "T")}:00+03:00") else panic("not a time")).time
}

pub fn daily(text: Str) -> Week {
  same = Opening.read(text)
  Week { mon: same, tue: same, wed: same, thu: same, fri: same, sat: same, sun: same }
}

fn day_office(has_storeroom: Bool) -> Office {
  Office { hours: Week { ..daily("06:00-18:00"), sun: none }, handling_minutes: 30, has_storeroom }
}

test "hours read back as they're written" (opening: Opening) {
  expect Opening.read(opening.text()) == opening
}

test "hours have to be within one day" {
  text = each("", "06:00", "6:00-18:00", "18:00-06:00", "06:00-06:00", "06:60-18:00", "06:00-24:01")
  expect Opening.read(text) is none
}

test "an office is open from its opening time until just before it closes" {
  office = day_office(true)
  expect office.is_open_by_present_hours(march(each("01 06:00", "01 17:59", "06 12:00")))
  expect not office.is_open_by_present_hours(march(each("01 05:59", "01 18:00", "07 12:00")))
}

test "only open hours count as handling time" {
  office = day_office(true)
  expect office.ready_ignoring_storeroom(march("01 12:00")) == march("01 12:30")
  expect office.ready_ignoring_storeroom(march("01 03:00")) == march("01 06:30")
  expect office.ready_ignoring_storeroom(march("01 17:30")) == march("02 06:00")
  expect office.ready_ignoring_storeroom(march("06 17:50")) == march("08 06:20")
  expect Office { ..office, hours: Week {} }.ready_ignoring_storeroom(march("01 12:00")) is none
}

test "with no storeroom, a wait ends at midnight" {
  (noon, late) = (march("01 12:00"), march("01 17:50"))
  expect day_office(true).wait(noon, noon) == Wait { handled_at: march("01 12:30"), until: none }
  expect day_office(false).wait(noon, noon)
    == Wait { handled_at: march("01 12:30"), until: march("02 00:00") }
  expect day_office(false).wait(late, late) is none
}

test "handling that ends at closing time is done, but collection waits for the office to open" {
  past = PastHours { hours: daily("06:00-18:00"), until: march("01 19:00") }
  office = Office { ..day_office(true), hours: daily("06:00-22:00"), past: [past] }
  since = march("01 17:30")
  expect office.wait(since, since)?.handled_at == march("01 18:00")
  expect office.ready_ignoring_storeroom(since) == march("01 19:00")
}
