// When an office is open, and when it can hand on a parcel that it has received.

import json { Json }
import sql { Row }
import ./kenyan_time { Time, day, day_of, midnight_after, midnight_before, minute }

pub type Minutes = Int where 0 <= it <= 1440

// In minutes after midnight, and written as "06:00-18:00". At 18:00 that office is already closed.
pub data Opening { opens: Minutes, closes: Minutes } where opens < closes

pub Opening is Shown {
  fn text(self) -> Text { "{clock_text(@opens)}-{clock_text(@closes)}" }
}

pub Opening is FromText {
  misfit = "must be hours within one day, such as 06:00-18:00 or 00:00-24:00"

  fn read(text: Str) -> Opening? {
    (first, second) = text.cut('-')
    (opens, closes) = (try read_clock(first), try read_clock(try second))
    if opens < closes { Opening { opens, closes } } else { none }
  }
}

fn clock_text(minutes: Minutes) -> Text {
  "{(minutes / 60).zero_pad(2)}:{(minutes % 60).zero_pad(2)}"
}

fn read_clock(text: Str) -> Minutes? {
  (first, second) = text.cut(':')
  if first.size != 2 or text.size != 5 { return none }
  (hours, minutes) = (try first.to_u64(), try (try second).to_u64())
  if minutes < 60 { Minutes.of(Int(hours * 60 + minutes)) } else { none }
}

// The office is closed on a day that's left out.
pub data Week is Json, Row {
  mon: Opening? = none,
  tue: Opening? = none,
  wed: Opening? = none,
  thu: Opening? = none,
  fri: Opening? = none,
  sat: Opening? = none,
  sun: Opening? = none,
}

fn Week.on(self, day_number: Int) -> Opening? {
  match day_number.floor_mod(7) {
    0 => @thu
    1 => @fri
    2 => @sat
    3 => @sun
    4 => @mon
    5 => @tue
    else => @wed
  }
}

// Hours that an office had until they were changed.
pub data PastHours { hours: Week, until: Time }

// `past` is oldest first. Each of those began where the one before it ended, as `hours` did.
pub data Office {
  hours: Week,
  handling_minutes: Minutes,
  has_storeroom: Bool,
  past: List<PastHours> = [],
}

pub Office is Row { skip past }

// A parcel may leave an office from `handled_at`, and before `until`, whenever the office is open.
pub data Wait { handled_at: Time, until: Time? }

pub fn Wait.covers(self, at: Time) -> Bool {
  @handled_at <= at and not (@until is some(end) and end <= at)
}

// A bus goes by these even if it's overdue. Handling and collection go by the hours at the time.
pub fn Office.is_open_by_present_hours(self, at: Time) -> Bool {
  claim result == open_by_present_hours(self, at)

  opening = @hours.on(day_of(at)) else return false
  opening.opens * minute <= at - midnight_before(at) < opening.closes * minute
}

// The first time by which the office has been open for this many seconds since `since`, going by
// the hours that it had at each moment. It's none if the office has closed for good before then.
fn Office.after_open_seconds(self, since: Time, seconds: Int) -> Time? {
  claim every at: Int {
    (since <= at and open_seconds(self, since, at) >= seconds)
      == (result is some(done_at) and done_at <= at)
  }

  if seconds <= 0 { return since }
  var from = since, left = seconds, era: Size = 0
  loop {
    invariant since <= from and left > 0 and left == seconds - open_seconds(self, since, from)
    invariant era <= @past.size and every earlier in 0..era { @past[earlier].until <= from }
    decreases (
      @past.size - era,
      if @past.get(era) is some(current) { max(current.until - from, 0) } else { 0 },
      left,
      if from == midnight_before(from) { 0 } else { 1 },
      days_closed(@hours, date(from)),
    )

    past = @past.get(era)
    if past is some(ended) and ended.until <= from {
      era += 1
      continue
    }

    proof counts_only_grow(self, since)
    if past is none and @hours == Week {} {
      prove every at: Int { open_seconds(self, since, at) < seconds } by {
        one_opening(self, since, from, max(at, from), 0, 0)
      }

      return none
    }

    midnight = midnight_before(from)
    to = if past is some(ending) { min(ending.until, midnight + day) } else { midnight + day }
    if (past?.hours else @hours).on(day_of(from)) is some(opening) {
      start = max(from, midnight + opening.opens * minute)
      end = min(to, midnight + opening.closes * minute)
      if start + left <= end {
        proof one_opening(self, since, from, start + left, start, end)
        return start + left
      }

      proof one_opening(self, since, from, to, start, end)
      if start < end { left -= end - start }
    } else {
      proof one_opening(self, since, from, to, 0, 0)
    }

    from = to
  }
}

// The first time at which the office is open and has finished handling a parcel that came at
// `since`. That's the start of the first open second that the handling doesn't need.
pub fn Office.ready_ignoring_storeroom(self, since: Time) -> Time? {
  claim if result is some(at) { open_by_hours_then(self, at) and is_handled(self, since, at) }
  claim every at: Time {
    if open_by_hours_then(self, at) and is_handled(self, since, at) {
      result is some(first) and first <= at
    }
  }

  prove every at: Time {
    if open_by_hours_then(self, at) and is_handled(self, since, at) {
      open_seconds(self, since, at + 1) > @handling_minutes * 60
    }
  }

  (try @after_open_seconds(since, @handling_minutes * minute + 1)) - 1
}

// When a parcel that came at `since`, and is still here at `now`, may be loaded.
pub fn Office.wait(self, since: Time, now: Time) -> Wait? {
  claim every at: Time {
    may_hand_on(self, since, now, at) == (result is some(wait) and wait.covers(at))
  }

  handled_at = try @after_open_seconds(since, @handling_minutes * minute)
  wait = Wait { handled_at, until: if @has_storeroom { none } else { midnight_after(now) } }
  if wait.covers(handled_at) { wait } else { none }
}

// When such a parcel can first be collected. With no storeroom, that has to be before midnight.
pub fn Office.ready_minding_storeroom(self, since: Time, now: Time) -> Time? {
  claim if result is some(at) { may_collect(self, since, now, at) }
  claim every at: Time {
    if may_collect(self, since, now, at) { result is some(first) and first <= at }
  }

  ready_at = try @ready_ignoring_storeroom(since)
  if @has_storeroom or ready_at < midnight_after(now) { ready_at } else { none }
}

// ## The rules, as the claims state them
// These have their own calendar, so that a slip in the code's doesn't change them too.

// The office has had its handling time, and keeps a parcel overnight only in a storeroom.
pub spec fn may_hand_on(office: Office, since: Int, now: Int, at: Int) -> Bool {
  is_handled(office, since, at) and (office.has_storeroom or date(at) <= date(now))
}

pub spec fn may_collect(office: Office, since: Int, now: Int, at: Int) -> Bool {
  open_by_hours_then(office, at) and may_hand_on(office, since, now, at)
}

spec fn is_handled(office: Office, since: Int, at: Int) -> Bool {
  since <= at and open_seconds(office, since, at) >= office.handling_minutes * 60
}

// Each second counts if the office was open then, and not otherwise.
spec fn open_seconds(office: Office, from: Int, to: Int) -> Int {
  claim 0 <= result <= max(to - from, 0)
  decreases max(to - from, 0)

  if to <= from { return 0 }
  open_seconds(office, from, to - 1) + if open_by_hours_then(office, to - 1) { 1 } else { 0 }
}

// It was open by the hours that it had then. For a time that's to come, those are its present ones.
pub spec fn open_by_hours_then(office: Office, at: Int) -> Bool {
  is_within_hours(office.past.first_where(past => at < past.until)?.hours else office.hours, at)
}

pub spec fn open_by_present_hours(office: Office, at: Int) -> Bool {
  is_within_hours(office.hours, at)
}

spec fn is_within_hours(week: Week, at: Int) -> Bool {
  opening_on(week, date(at)) is some(opening)
    and time_on(date(at), opening.opens) <= at < time_on(date(at), opening.closes)
}

pub spec fn date(at: Int) -> Int { (at + 10_800).floor_div(86_400) }

spec fn time_on(day_number: Int, minutes: Int) -> Int {
  day_number * 86_400 + minutes * 60 - 10_800
}

spec fn opening_on(week: Week, day_number: Int) -> Opening? {
  [week.mon, week.tue, week.wed, week.thu, week.fri, week.sat, week.sun][(day_number + 3).floor_mod(
    7
  )]
}

// How many days in a row the office is closed, from this one on, if it ever opens.
spec fn days_closed(week: Week, first: Int) -> Int {
  [0, 1, 2, 3, 4, 5].first_where(days => opening_on(week, first + days) is not none) else 6
}

// If the office was only open from `start` until `end` in a span of time, that's what the span
// adds.
proof fn one_opening(office: Office, since: Int, from: Int, to: Int, start: Int, end: Int) {
  require since <= from <= to
  require every at in from..to { open_by_hours_then(office, at) == (start <= at < end) }

  claim open_seconds(office, since, to)
    == open_seconds(office, since, from) + max(min(end, to) - max(start, from), 0)
  decreases to - from

  if from < to { one_opening(office, since, from, to - 1, start, end) }
}

proof fn counts_only_grow(office: Office, since: Int) {
  claim every early: Int, late: Int {
    if early <= late {
      open_seconds(office, since, early) <= open_seconds(office, since, late)
    }
  }
}

// A parcel that comes in earlier, while the office is open, is ready strictly sooner.
pub proof fn earlier_is_ready_sooner(
  office: Office,
  early: Time,
  late: Time,
  at: Time,
  ready_at: Time,
) {
  require early < late, open_by_hours_then(office, early)
  require may_collect(office, early, early, at), may_collect(office, late, late, ready_at)

  claim any sooner: Time {
    sooner < ready_at and may_collect(office, early, early, sooner)
  }

  if at >= ready_at {
    // Its handling is the open second in which it came, and at least all that the later one has.
    open_seconds_add_up(office, early, early + 1, ready_at)
    open_seconds_add_up(office, early + 1, late, ready_at)
    is_last_open_second(office, early, ready_at)

    // It has had at least one more open second of handling, so it's ready that much sooner.
    prove may_collect(office, early, early, last_open_second(office, early, ready_at))
  }
}

spec fn last_open_second(office: Office, from: Int, to: Int) -> Int {
  decreases max(to - from, 0)

  if to <= from or open_by_hours_then(office, to - 1) {
    to - 1
  } else {
    last_open_second(office, from, to - 1)
  }
}

proof fn is_last_open_second(office: Office, from: Int, to: Int) {
  require open_seconds(office, from, to) > 0

  spec last = last_open_second(office, from, to)
  claim from <= last < to and open_by_hours_then(office, last)
  claim open_seconds(office, from, last) == open_seconds(office, from, to) - 1

  decreases max(to - from, 0)

  if not open_by_hours_then(office, to - 1) { is_last_open_second(office, from, to - 1) }
}

proof fn open_seconds_add_up(office: Office, from: Int, middle: Int, to: Int) {
  require from <= middle <= to

  claim open_seconds(office, from, to)
    == open_seconds(office, from, middle) + open_seconds(office, middle, to)
  decreases to - middle

  if middle < to { open_seconds_add_up(office, from, middle, to - 1) }
}
