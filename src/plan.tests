const example: [u8] = embed "../example/plan.json"

fn problem(part: Str, replacement: Str) -> Text {
  _ = parse(example.replace(part, replacement)) catch e { return e.message }
  "accepted"
}

test "the example plan is read" {
  plan = parse(example)
  expect plan.download_slots == 2 and plan.min_battery == 40
  expect plan.timing == Timing {
    download_time: 30m,
    install_time: 15m,
    offline_after: 5m,
    silence_limit: 30m,
    observation: 2h,
  }

  expect plan.updates["P400"].waves[1] == Wave { after_passed: 2, size: 50, max_failures: 3 }
}

test "a shop's hours follow its own zone, in summer too" {
  bakery = copy parse(example).shops["bakery"]
  expect not bakery.is_open_at(time.parse("2027-01-07T06:30:00Z") else panic("a time"))
  expect bakery.is_open_at(time.parse("2027-07-07T06:30:00Z") else panic("a time"))
}

test "waves that couldn't work are refused" {
  (part, replacement, message) = each(
    (`"size": 3, `, "", "wave 2: the wave before it needs a size"),
    (`"size": 50`, `"size": 3`, "wave 2: size has to be more"),
    (`"after_passed": 2, `, "", "wave 2: after_passed has to be more"),
    (`"max_failures": 20`, `"max_failures": 2`, "wave 3: max_failures can't be less"),
    (`"after_passed": 2,`, `"after_passed": 3,`, "wave 2: after_passed can't be more"),
    (`"size": 3,`, `"after_passed": 1, "size": 3,`, "needs a first wave"),
  )
  expect problem(part, replacement).contains(message)
}

test "other mistakes are named" {
  (part, replacement, message) = each(
    ("Europe/London", "Europe/Lundon", "shop bakery: there's no time zone named Europe/Lundon"),
    ("22:00-05:00", "10pm-5am", "must be hours such as"),
    (`["mon-sat 07:00-18:00"]`, "[]", "can't be empty"),
    (`"2h"`, `"0s"`, "must be at least 1ms"),
    (`"15m"`, `"31m"`, "silence_limit can't be less"),
    (`"5m"`, `"31m"`, "silence_limit can't be less"),
    (`"min_battery": 40`, `"min_battery": 101`, "min_battery"),
    (`"size": 50`, `"sise": 50`, "sise"),
  )
  expect problem(part, replacement).contains(message)
}

test "min_sales has to be a whole number" {
  value = each("-1", "1.5", `"3"`, "true", "null", "1e30")
  expect problem(`"size": 50`, "\"size\": 50, \"min_sales\": {value}").contains("min_sales")
}

test "open_hours_only has to be true or false" {
  value = each("1", `"true"`, "null")
  expect problem(`"waves"`, "\"open_hours_only\": {value}, \"waves\"").contains("open_hours_only")
}

test "retired has to be a list of texts, none of them empty" {
  value = each(`"a"`, "null", "7", `{}`, "[7]", "[null]", `[["a"]]`, `["a", ""]`)
  expect problem(`"models"`, "\"retired\": {value}, \"models\"").contains("retired")
}

test "silence_limit may be just as long as the other limits" {
  expect problem(each(`"15m"`, `"5m"`), `"30m"`) == "accepted"
}

test "a model with no waves is refused" {
  expect problem(`"models": {`, `"models": { "V200": { "version": "2.0", "waves": [] },`)
    .contains("needs a first wave")
}

test "each shop goes by its own zone's weekday, and by every one of its hours" {
  with_lunch = `"open": ["mon 07:00-12:00", "mon 13:00-18:00"]`
  shop = copy parse(example.replace(`"open": ["00:00-24:00"]`, with_lunch)).shops["airport"]

  // Singapore is 8 hours ahead, so its Monday begins on a Sunday in UTC.
  monday = time.parse("2027-01-03T16:00:00Z") else panic("a time")
  for hour in 0..7 * 24 {
    expect shop.is_open_at(monday + 1h * hour) == (7 <= hour < 18 and hour != 12)
  }
}
