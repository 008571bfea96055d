import tzdata

fn at(text: Str) -> Moment { time.parse(text) else panic("a bad time in a test") }
fn parsed(text: Str) -> Hours { Hours.read(text) else panic("bad hours in a test") }

// 4 January 2027 is a Monday.
fn has(text: Str, day_and_time: Str) -> Bool {
  include([parsed(text)], Zone.new_utc(), at("2027-01-{day_and_time}Z"))
}

test "hours include their start, and not their end" {
  expect not has("08:00-18:00", "04T07:59:59") and has("08:00-18:00", "04T08:00:00")
  expect has("08:00-18:00", "10T17:59:59") and not has("08:00-18:00", "10T18:00:00")
  expect has("00:00-24:00", "04T00:00:00") and has("00:00-24:00", "10T23:59:59")
}

test "hours that run past midnight belong to the day on which they start" {
  expect has("sun 22:00-02:00", "10T23:00:00") and has("sun 22:00-02:00", "11T01:59:00")
  expect not has("sun 22:00-02:00", "10T01:00:00") and not has("sun 22:00-02:00", "11T23:00:00")
  expect has("sun 22:00-00:00", "10T23:59:00") and not has("sun 22:00-00:00", "11T00:00:00")
}

test "a range of days may run over the weekend" {
  days = ["04", "05", "06", "07", "08", "09", "10"]
  expect days.filter(day => has("sat-tue 09:00-10:00", "{day}T09:30:00"))
    == ["04", "05", "09", "10"]
}

test "what isn't hours is refused" {
  text = each(
    "",
    "8:00-18:00",
    "08:00",
    "08:00-08:00",
    "24:00-02:00",
    "08:60-10:00",
    "08:00-24:01",
    "monday 08:00-18:00",
    "mon- 08:00-18:00",
    "mon  08:00-18:00",
    "+8:00-18:00",
  )
  expect Hours.read(text) is none
}

test "hours read back from their text" (hours: Hours) {
  if hours.from != hours.to and hours.from < minutes_per_day {
    expect Hours.read("{hours}") == hours
  }
}

test "a stretch of time notices a minute in its middle, or at its very end" {
  open = [parsed("08:00-08:01")]
  start = at("2027-01-04T07:50:30Z")
  (length, is_closed) = each((9m + 29s, true), (9m + 30s, false), (30m, false))
  expect holds_throughout(start, length, moment => not include(open, Zone.new_utc(), moment))
    == is_closed
}

test "a shop opens sooner on the night that the clocks go forward" {
  london = tzdata.load("Europe/London") else panic("no zone")
  open = [parsed("02:00-10:00")]
  (day, is_closed) = each(("27", true), ("28", false))
  start = at("2027-03-{day}T00:50:00Z")
  expect holds_throughout(start, 15m, moment => not include(open, london, moment)) == is_closed
}

// The gate's proofs take it on trust that this is right, and only changes on a whole minute.
test "hours agree with a timetable of the week's minutes" (hours: Hours) {
  minutes_per_week = 7 * minutes_per_day
  var timetable = List.filled(minutes_per_week, false), day = Int(hours.first_day)
  loop {
    end = if hours.to > hours.from { hours.to } else { hours.to + minutes_per_day }
    for minute in hours.from..end {
      timetable[(day * minutes_per_day + minute) % minutes_per_week] = true
    }

    if day == hours.last_day { break }
    day = (day + 1) % 7
  }

  monday = at("2027-01-04T00:00:00Z")
  for weekday in 0..7 {
    for edge in [0, hours.from - 1, hours.from, hours.to - 1, hours.to, minutes_per_day - 1] {
      minute = (weekday * minutes_per_day + edge).floor_mod(minutes_per_week)
      for into_minute in [0s, 1m - 1us] {
        expect include([hours], Zone.new_utc(), monday + 1m * minute + into_minute)
          == timetable[minute]
      }
    }
  }
}

test "a shop is open twice in the hour that repeats when the clocks go back" {
  london = tzdata.load("Europe/London") else panic("no zone")
  open = [parsed("01:00-01:30")]
  times = ["00:00", "00:29", "00:30", "00:59", "01:00", "01:29", "01:30"]
  expect times.filter(utc => include(open, london, at("2027-10-31T{utc}:00Z")))
    == ["00:00", "00:29", "01:00", "01:29"]
}

test "the time included adds up across closings, and counts hours that overlap once" {
  open = [parsed("mon-fri 08:00-18:00"), parsed("fri 17:30-19:00")]
  (friday, monday) = (at("2027-01-08T17:00:30Z"), at("2027-01-11T08:00:01Z"))
  expect time_included(open, Zone.new_utc(), friday, monday) == 2h - 29s
}

// Each of these zones changes its clocks within a day or two.
test "the time included agrees with a count of the minutes" (first: Hours, second: Hours) {
  (name, day) = each(
    ("Europe/London", "03-27"),
    ("Europe/London", "10-30"),
    ("Australia/Lord_Howe", "10-01"),
    ("America/Santiago", "04-03"),
  )
  local_zone = tzdata.load(name) else panic("no zone")
  open = [first, second, parsed("01:30-02:15")]
  start = at("2027-{day}T00:00:00Z")
  var total = 0s
  for minute in 0..3 * minutes_per_day {
    moment = start + 1m * minute
    is_open = include(open, local_zone, moment)
    if minute % 97 == 0 {
      expect time_included(open, local_zone, start, moment + 1us)
        == total + if is_open { 1us } else { 0s }
    }

    if is_open { total += 1m }
  }
}
