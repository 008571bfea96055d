// Rule 9, opening hours. trading.tests compares it with a slow model.
import ../fleet { CheckIn }
import ../gate { Gate }
import ../plan { Plan }
import ../support/gates { ask, keep_asking, new_gate, restarted }
import ../support/samples { after, example_plan, idle, midnight, ready, unhealthy, updated }
import ../timekeeping { Now }

const next_day = 24h

// The bakery is open from 08:00 to 18:00, and quiet from 19:00 to 06:00.
fn open_hours_plan() -> Plan {
  text = samples.example_json
    .replace("mon-sat 07:00-18:00", "08:00-18:00")
    .replace("22:00-05:00", "19:00-06:00")
    .replace(`"waves"`, `"open_hours_only": true, "waves"`)
  plan.parse(text) catch e { panic("{e.message}") }
}

// "a" installed in the bakery at 19:00, was back at 19:10, and has checked in until 20:00.
fn gate_after_closing() -> Gate {
  var gate = new_gate(open_hours_plan())
  expect ask(edit gate, 19h, [ready("a", "bakery")]) == "install"
  keep_asking(edit gate, 19h + 10m, 20h, [updated("a", "bakery")], "observing")
  gate
}

// "a" installed at the airport, and is first heard from in the bakery at this time.
fn gate_observing_from(start: Duration) -> Gate {
  var gate = new_gate(open_hours_plan())
  expect ask(edit gate, start, [updated("spare"), ready("a"), updated("a", "bakery")])
    == "up_to_date install observing"
  gate
}

fn expect_pass(edit gate: Gate, from: Duration, at: Duration, shop: Str = "bakery") {
  keep_asking(edit gate, from, at - 1m, [updated("a", shop)], "observing")
  expect ask(edit gate, at, [updated("a", shop)]) == "up_to_date"
}

test "a night passes nobody, so a shop's other terminal waits for the next" {
  var gate = gate_after_closing()
  both = [updated("a", "bakery"), ready("b", "bakery")]
  keep_asking(edit gate, 20h, next_day + 5h + 44m, both, "observing neighbor_not_back")
  expect_pass(edit gate, from: next_day + 5h + 45m, at: next_day + 10h)
  expect ask(edit gate, next_day + 19h, both) == "up_to_date install"
}

test "only a gap's open time starts the observation again" {
  (late, passes) = each((4m, 10h), (5m, 10h), (6m, 10h + 6m))
  var gate = gate_after_closing()
  expect_pass(edit gate, from: next_day + 8h + late, at: next_day + passes)
}

test "only open time is silence, even after a rejected line or a restart" {
  var gate = gate_after_closing(), opening = next_day + 8h
  match each(0..3) {
    0 => gate.distrust("a")
    1 => (gate, opening) = (restarted(gate), 8h)
    else => {}
  }

  expect gate.advance(after(opening + 30m)) == []
  expect gate.advance(after(opening + 30m + 1us)) == ["a"]
}

test "an observation adds up across a closing" {
  var gate = gate_after_closing()
  for minute in 8 * 60..=17 * 60 {
    gate.distrust("a")
    expect ask(edit gate, next_day + 1m * minute, [updated("a", "bakery")]) == "observing"
  }

  expect_pass(edit gate, from: next_day + 17h + 1m, at: next_day * 2 + 9h)
}

test "silence adds up across a closing, and a closing doesn't excuse too much of it" {
  (heard, last_safe, failed) = each(
    (17h + 40m, next_day + 8h + 10m, next_day + 8h + 10m + 1us),
    (17h + 30m, next_day + 8h, next_day + 8h + 1us),
    (17h + 29m, 17h + 59m, 23h),
  )
  var gate = gate_observing_from(heard)
  expect gate.advance(after(last_safe)) == [] and gate.advance(after(failed)) == ["a"]
}

test "at night, a terminal still fails if it isn't back, or says that it's unhealthy" {
  var gate = new_gate(open_hours_plan())
  expect ask(edit gate, 19h, [ready("a", "bakery")]) == "install"
  expect gate.advance(after(19h + 30m)) == [] and gate.advance(after(19h + 31m)) == ["a"]

  gate = gate_after_closing()
  expect ask(edit gate, 23h, [unhealthy(updated("a", "bakery"))]) == "failed"
}

test "at night, a terminal that's off is still no cover" {
  (gap, expected) = each((5m, "install"), (6m, "neighbor_not_back"))
  var gate = gate_after_closing()
  expect ask(edit gate, 20h, [idle("spare", "bakery")]) == "download"
  expect ask(edit gate, 20h + gap, [ready("b", "bakery")]) == expected
}

test "naming another shop starts the observation again, but only with open_hours_only" {
  (rules, passes) = each((open_hours_plan(), 11h), (example_plan(), 10h))
  var gate = new_gate(rules)
  expect ask(edit gate, 8h, [idle("spare"), ready("a")]) == "download install"
  keep_asking(edit gate, 8h, 9h, [updated("a")], "observing")
  expect_pass(edit gate, from: 9h, at: passes)
}

test "in a shop that isn't in the plan, no time counts toward a pass, and all of it is silence" {
  var gate = gate_after_closing()
  keep_asking(edit gate, 20h, 23h, [updated("a", "moon")], "observing")
  expect gate.advance(after(23h + 30m)) == [] and gate.advance(after(23h + 31m)) == ["a"]
}

test "a check-in that names another model moves the silence to its shop, and doesn't end it" {
  var gate = gate_observing_from(17h + 40m)
  expect ask(edit gate, 23h, [CheckIn { ..updated("a"), model: "V200" }]) == "no_update"
  expect gate.advance(after(23h + 10m)) == [] and gate.advance(after(23h + 11m)) == ["a"]
}

test "setting the clock changes whether a shop is open, and adds no time" {
  (jump, is_open) = each((6h, true), (72h, true), (-20h, true), (12h, false), (-6h, false))
  var gate = gate_observing_from(9h)
  for minute in 1..=120 {
    uptime = 9h + 1m * minute
    expect gate.advance(Now { uptime, wall: midnight() + uptime + jump }) == []
    expect gate.answer(updated("a", "bakery"))
      == :wait(if is_open and minute == 120 { :up_to_date } else { :observing })
  }

  expect gate.rollouts["P400"].trials["a"].run?.length == if is_open { 2h } else { 0s }
}
