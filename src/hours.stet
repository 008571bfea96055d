// The hours of the week when a shop is open, or quiet, on the shop's own clock.
import time
import zone { Zone }

const minutes_per_day = 24 * 60
const day_names: List<Text> = ["mon", "tue", "wed", "thu", "fri", "sat", "sun"]

type Weekday = Int where 0 <= it < 7  // Monday is 0.
type MinuteOfDay = Int where 0 <= it <= minutes_per_day

// Hours that repeat every week, such as "mon-fri 08:00-18:00", or "22:00-06:00" for every day.
// Hours that run past midnight belong to the day on which they start.
pub type Hours { first_day: Weekday, last_day: Weekday, from: MinuteOfDay, to: MinuteOfDay }

pub Hours is Shown {
  fn text(self) -> Text {
    "{day_names[@first_day]}-{day_names[@last_day]} {clock_text(@from)}-{clock_text(@to)}"
  }
}

pub Hours is FromText {
  misfit = "must be hours such as 22:00-06:00 or mon-fri 08:00-18:00"

  fn read(text: Str) -> Hours? {
    (first_word, second_word) = text.cut(' ')
    (days, times) = if second_word is some(rest) { (first_word, rest) } else { ("mon-sun", text) }
    (first_day, last_day) = days.cut('-')
    (start, some(end)) = times.cut('-') else return none
    from = try parse_minute(start)
    to = try parse_minute(end)

    // Equal times could mean all day or never. All day is written 00:00-24:00.
    if from == to or from == minutes_per_day { return none }
    Hours {
      first_day: try parse_day(first_day),
      last_day: try parse_day(last_day else days),
      from,
      to,
    }
  }
}

fn clock_text(minute: MinuteOfDay) -> Text {
  "{(minute / 60).zero_pad(2)}:{(minute % 60).zero_pad(2)}"
}

fn parse_day(name: Str) -> Weekday? { Weekday.of(try day_names.find_where(day => day == name)) }

fn parse_minute(text: Str) -> MinuteOfDay? {
  (hour_digits, some(minute_digits)) = text.cut(':') else return none
  if hour_digits.size != 2 or minute_digits.size != 2 { return none }
  hour = try hour_digits.parse_digits(10)
  minute = try minute_digits.parse_digits(10)
  if hour > 24 or minute > 59 { return none }
  MinuteOfDay.of(hour * 60 + minute)
}

fn Hours.starts_on(self, day: Int) -> Bool {
  (day - @first_day).floor_mod(7) <= (@last_day - @first_day).floor_mod(7)
}

fn Hours.includes(self, day: Weekday, minute: Int) -> Bool {
  if @from < @to { return @starts_on(day) and @from <= minute < @to }
  (@starts_on(day) and minute >= @from) or (@starts_on(day - 1) and minute < @to)
}

// Whether any of these hours includes the moment.
pub fn include(hours: [Hours], local_zone: Zone, moment: Moment) -> Bool {
  local = local_zone.to_local(moment)
  minute = local.time.hour * 60 + local.time.minute
  hours.any(part => part.includes(local.date.weekday() - 1, minute))
}

// The next time at which `include` may change, going by the hours and by the zone's clock changes.
pub fn next_change(hours: [Hours], local_zone: Zone, moment: Moment) -> Moment {
  claim result >= moment and is_steady(hours, local_zone, moment, result)

  local = local_zone.to_local(moment)
  minute = local.time.hour * 60 + local.time.minute
  edge = moment.round_down(1s) + 1s * ((next_edge(hours, minute) - minute) * 60 - local.time.second)
  min(edge, local_zone.next_change(moment) else edge)
}

// The first later minute at which some hours start or end, or else the day does.
fn next_edge(hours: [Hours], minute: Int) -> MinuteOfDay {
  claim if minute < minutes_per_day { minute < result }
  claim every part in hours {
    not (minute < part.from < result) and not (minute < part.to < result)
  }

  var next: MinuteOfDay = minutes_per_day
  for part in hours {
    if part.from > minute { next = min(next, part.from) }
    if part.to > minute { next = min(next, part.to) }
  }

  next
}

// How much of the time from `start` to `end` these hours include.
pub fn time_included(hours: [Hours], local_zone: Zone, start: Moment, end: Moment) -> Duration {
  claim result == count_included(hours, local_zone, start, end)

  var total = 0s, from = start
  while from < end {
    // All up to `from` has been counted, and the next stretch is wholly included or not at all.
    invariant total == count_included(hours, local_zone, start, from)

    to = min(next_change(hours, local_zone, from), end)
    proof steady_stretch(hours, local_zone, start, from, to)
    if include(hours, local_zone, from) { total += to - from }
    from = to
  }

  total
}

// The same, counted a microsecond at a time.
pub spec fn count_included(
  hours: [Hours],
  local_zone: Zone,
  start: Moment,
  end: Moment,
) -> Duration {
  claim 0s <= result <= max(end - start, 0s)
  claim if start <= end and is_steady(hours, local_zone, start, end) {
    result == if is_included(hours, local_zone, start) { end - start } else { 0s }
  }

  decreases max(end.micros() - start.micros(), 0)

  if end <= start { return 0s }
  last = end - 1us
  count_included(hours, local_zone, start, last)
    + if is_included(hours, local_zone, last) { 1us } else { 0s }
}

// A proof's lists have no limit on their size, but those that `include` takes do.
spec fn is_included(hours: [Hours], local_zone: Zone, moment: Moment) -> Bool {
  hours.size <= Size.max_items() and include(hours, local_zone, moment)
}

pub spec fn is_steady(hours: [Hours], local_zone: Zone, start: Moment, end: Moment) -> Bool {
  opaque  // Most proofs only pass this on, and needn't look inside it.

  every moment: Moment {
    if start <= moment < end {
      is_included(hours, local_zone, moment) == is_included(hours, local_zone, start)
    }
  }
}

proof fn steady_stretch(hours: [Hours], local_zone: Zone, start: Moment, from: Moment, to: Moment) {
  require start <= from <= to, is_steady(hours, local_zone, from, to)
  claim count_included(hours, local_zone, start, to)
    == count_included(hours, local_zone, start, from)
      + if is_included(hours, local_zone, from) { to - from } else { 0s }
  decreases to.micros() - from.micros()

  if from < to { steady_stretch(hours, local_zone, start, from, to - 1us) }
}

// Whether the minute that begins at `from` overlaps the time from `start` to `start + length`.
pub spec fn overlaps(from: Moment, start: Moment, length: Duration) -> Bool {
  start.micros() - from.micros() < (1m).micros() and from <= start + length
}

pub spec fn is_in_minute(moment: Moment, from: Moment) -> Bool {
  0 <= moment.micros() - from.micros() < (1m).micros()
}

// Whether the test holds from `start` to `start + length`. Hours and clocks only change on a whole
// minute, so it's enough to try one moment in each.
pub fn holds_throughout(start: Moment, length: Duration, holds: fn(Moment) -> Bool) -> Bool {
  // It can't miss a spell that lasts a minute.
  claim if result {
    every from: Moment {
      if overlaps(from, start, length) {
        any moment: Moment { is_in_minute(moment, from) and holds(moment) }
      }
    }
  }

  if not holds(start) { return false }

  var elapsed = 1m
  while elapsed < length {
    invariant every from: Moment {
      if overlaps(from, start, elapsed - 1m) {
        any moment: Moment { is_in_minute(moment, from) and holds(moment) }
      }
    }

    if not holds(start + elapsed) { return false }
    elapsed += 1m
  }

  holds(start + length)
}
