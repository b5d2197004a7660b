// When an office is open, and when it can hand on a parcel that it has received.

import json { Json }
import sql { Row }
import ./kenyan_time { Time, day, day_of, midnight_after, midnight_before, minute }

pub type Minutes = Int where 0 <= it <= 1440

// In minutes after midnight, and written as "06:00-18:00". At 18:00 that office is already closed.
pub data Opening { opens: Minutes, closes: Minutes } where opens < closes

pub Opening is Shown {
  fn text(self) -> Text { "{clock_text(@opens)}-{clock_text(@closes)}" }
}

pub Opening is FromText {
  misfit = "must be hours within one day, such as 06:00-18:00 or 00:00-24:00"

  fn read(text: Str) -> Opening? {
    (first, second) = text.cut('-')
    (opens, closes) = (try read_clock(first), try read_clock(try second))
    if opens < closes { Opening { opens, closes } } else { none }
  }
}

fn clock_text(minutes: Minutes) -> Text {
  "{(minutes / 60).zero_pad(2)}:{(minutes % 60).zero_pad(2)}"
}

fn read_clock(text: Str) -> Minutes? {
  (first, second) = text.cut(':')
  if first.size != 2 or text.size != 5 { return none }
  (hours, minutes) = (try first.to_u64(), try (try second).to_u64())
  if minutes < 60 { Minutes.of(Int(hours * 60 + minutes)) } else { none }
}

// The office is closed on a day that's left out.
pub data Week is Json, Row {
  mon: Opening? = none,
  tue: Opening? = none,
  wed: Opening? = none,
  thu: Opening? = none,
  fri: Opening? = none,
  sat: Opening? = none,
  sun: Opening? = none,
}

fn Week.on(self, day_number: Int) -> Opening? {
  match day_number.floor_mod(7) {
    0 => @thu
    1 => @fri
    2 => @sat
    3 => @sun
    4 => @mon
    5 => @tue
    else => @wed
  }
}

pub data Office is Row { hours: Week, handling_minutes: Minutes, has_storeroom: Bool }

// A parcel may leave an office from `ready_at`, and before `until`, whenever the office is open.
pub data Wait { ready_at: Time, until: Time? }

pub fn Wait.covers(self, at: Time) -> Bool {
  @ready_at <= at and not (@until is some(end) and end <= at)
}

pub fn Office.is_open(self, at: Time) -> Bool {
  claim result == open_at(@hours, at)

  opening = @hours.on(day_of(at)) else return false
  opening.opens * minute <= at - midnight_before(at) < opening.closes * minute
}

// The first time at which the office is open and has finished handling a parcel that came at
// `since`. Only open hours count as handling time. It's none if the office never opens.
pub fn Office.handled_at(self, since: Time) -> Time? {
  claim if result is some(ready_at) { is_handled(self, since, ready_at) }
  claim every at: Time {
    is_handled(self, since, at)
      == (open_at(@hours, at) and result is some(ready_at) and ready_at <= at)
  }

  if @hours == Week {} { return none }
  var from = since, left = @handling_minutes * minute
  loop {
    invariant since <= from and left >= 0
    invariant every at: Time {
      is_handled(self, since, at)
        == (from <= at and open_at(@hours, at) and open_seconds(@hours, from, at) >= left)
    }

    decreases (
      left,
      if from == midnight_before(from) { 0 } else { 1 },
      days_closed(@hours, date(from)),
    )

    midnight = midnight_before(from)
    if @hours.on(day_of(from)) is some(opening) {
      start = max(from, midnight + opening.opens * minute)
      end = midnight + opening.closes * minute
      if start + left < end { return start + left }
      if start < end { left -= end - start }
    }

    from = midnight + day
  }
}

// When a parcel that came at `since`, and is still here at `now`, may be loaded or collected.
pub fn Office.wait(self, since: Time, now: Time) -> Wait? {
  claim if result is some(wait) { may_hand_on(self, since, now, wait.ready_at) }
  claim every at: Time {
    may_hand_on(self, since, now, at)
      == (open_at(@hours, at) and result is some(wait) and wait.covers(at))
  }

  ready_at = try @handled_at(since)
  wait = Wait { ready_at, until: if @has_storeroom { none } else { midnight_after(now) } }
  if wait.covers(ready_at) { wait } else { none }
}

// ## The rules, as the claims state them
// These have their own calendar, so that a slip in the code's doesn't change them too.

// The office is open, has had its handling time, and keeps a parcel overnight only in a storeroom.
pub spec fn may_hand_on(office: Office, since: Int, now: Int, at: Int) -> Bool {
  is_handled(office, since, at) and (office.has_storeroom or date(at) <= date(now))
}

spec fn is_handled(office: Office, since: Int, at: Int) -> Bool {
  since <= at
    and open_at(office.hours, at)
    and open_seconds(office.hours, since, at) >= office.handling_minutes * 60
}

pub spec fn open_at(week: Week, at: Int) -> Bool {
  opening_on(week, date(at)) is some(opening)
    and time_on(date(at), opening.opens) <= at < time_on(date(at), opening.closes)
}

spec fn open_seconds(week: Week, from: Int, to: Int) -> Int {
  claim 0 <= result <= max(to - from, 0)
  decreases max(to - from, 0)

  if to <= from { return 0 }
  later = open_seconds(week, time_on(date(from) + 1, 0), to)
  opening = opening_on(week, date(from)) else return later
  start = max(from, time_on(date(from), opening.opens))
  end = min(to, time_on(date(from), opening.closes))
  max(end - start, 0) + later
}

pub spec fn date(at: Int) -> Int { (at + 10_800).floor_div(86_400) }

spec fn time_on(day_number: Int, minutes: Int) -> Int {
  day_number * 86_400 + minutes * 60 - 10_800
}

spec fn opening_on(week: Week, day_number: Int) -> Opening? {
  [week.mon, week.tue, week.wed, week.thu, week.fri, week.sat, week.sun][(day_number + 3).floor_mod(
    7
  )]
}

// How many days in a row the office is closed, from this one on, if it ever opens.
spec fn days_closed(week: Week, first: Int) -> Int {
  [0, 1, 2, 3, 4, 5].first_where(days => opening_on(week, first + days) is not none) else 6
}

// A parcel that comes in earlier, while the office is open, is ready strictly sooner.
pub proof fn earlier_is_ready_sooner(
  office: Office,
  early: Time,
  late: Time,
  at: Time,
  ready_at: Time,
) {
  require early < late, open_at(office.hours, early)
  require may_hand_on(office, early, early, at), may_hand_on(office, late, late, ready_at)

  claim any sooner: Time {
    sooner < ready_at and may_hand_on(office, early, early, sooner)
  }

  if at >= ready_at {
    // Its handling is the open second in which it came, and at least all that the later one has.
    open_seconds_add_up(office.hours, early, early + 1, ready_at)
    open_seconds_add_up(office.hours, early + 1, late, ready_at)
    is_last_open_second(office.hours, early, ready_at)

    // It has had at least one more open second of handling, so it's ready that much sooner.
    prove may_hand_on(office, early, early, last_open_second(office.hours, early, ready_at))
  }
}

spec fn last_open_second(week: Week, from: Int, to: Int) -> Int {
  decreases max(to - from, 0)

  if to <= from or open_at(week, to - 1) { to - 1 } else { last_open_second(week, from, to - 1) }
}

proof fn is_last_open_second(week: Week, from: Int, to: Int) {
  require open_seconds(week, from, to) > 0

  spec last = last_open_second(week, from, to)
  claim from <= last < to and open_at(week, last)
  claim open_seconds(week, from, last) == open_seconds(week, from, to) - 1

  decreases max(to - from, 0)

  one_more_second(week, from, to - 1)
  if not open_at(week, to - 1) { is_last_open_second(week, from, to - 1) }
}

proof fn open_seconds_add_up(week: Week, from: Int, middle: Int, to: Int) {
  require from <= middle <= to

  claim open_seconds(week, from, to)
    == open_seconds(week, from, middle) + open_seconds(week, middle, to)
  decreases to - middle

  if middle < to {
    open_seconds_add_up(week, from, middle, to - 1)
    one_more_second(week, middle, to - 1)
  }
}

proof fn one_more_second(week: Week, from: Int, to: Int) {
  require from <= to

  claim open_seconds(week, from, to + 1)
    == open_seconds(week, from, to) + if open_at(week, to) { 1 } else { 0 }
  decreases to - from

  if date(from) < date(to) { one_more_second(week, time_on(date(from) + 1, 0), to) }
}
