import random
import ./report
import ./support/gates {
  Reached, ask, gate_where_a_is, keep_asking, new_gate, restarted, restarted_with,
  retired_and_repaired, retiring, retiring_nobody, stays_healthy, totals,
}
import ./support/samples {
  after, example_plan, idle, midnight, plan_with, quick_plan, ready, sold, unhealthy, updated,
}

test "a terminal downloads, installs, is observed and is done" {
  var gate = new_gate()
  expect gate.answer(idle("a", "bakery"))
    == :download(Permission { version: "2.0", until: midnight() + 30m })
  _ = gate.advance(after(10m))
  expect gate.answer(idle("a", "bakery"))
    == :download(Permission { version: "2.0", until: midnight() + 30m })
  expect gate.answer(ready("a", "bakery"))
    == :install(Permission { version: "2.0", until: midnight() + 25m })
  expect ask(edit gate, 11m, [ready("a", "bakery")]) == "installing"
  for step in 0..24 {
    expect ask(edit gate, 20m + 5m * step, [updated("a", "bakery")]) == "observing"
  }

  expect ask(edit gate, 140m, [updated("a", "bakery")]) == "up_to_date"
}

test "results that are left out don't change, and affect no answer or report" {
  shop = each("airport", "bakery")
  var earlier = new_gate(quick_plan())
  _ = ask(edit earlier, 0s, [
    idle("spare", shop),
    ready("a", shop),
    ready("b", shop),
    ready("c", shop),
  ])
  for step in 0..=2 {
    _ = ask(edit earlier, 1s * step, [updated("a", shop), updated("b", shop)])
  }

  _ = ask(edit earlier, 3s, [
    idle("spare", shop),
    ready("d", shop),
    updated("d", shop),
    ready("e", shop),
  ])
  results = earlier.all_records()
  expect earlier.rollouts["P400"].trials.map((_, trial) => trial.stage)
    == [:passed, :passed, :failed(:silent), :observing, :installing]

  for seed in 0..50 {
    var rng = random.new(u64(seed)), gate = restarted_with(earlier, plan_with(`"P400"`, `"V200"`))
    var without = Gate { ..gate, left_out: Map() }
    for minute in 0..60 {
      check_in = CheckIn {
        ..ready(["a", "b", "c", "d", "e", "f"][rng.below(6)], shop),
        model: ["P400", "V200"][rng.below(2)],
        version: ["1.0", "2.0"][rng.below(2)],
        healthy: rng.below(4) > 0,
      }

      expect ask(edit gate, 1m * minute, [check_in]) == ask(edit without, 1m * minute, [check_in])
      expect report.progress(gate) == report.progress(without)
    }

    kept = gate.all_records()
    expect kept.rollouts["P400"] == results.rollouts["P400"]
    for id, record in results.terminals {
      expect kept.terminals[id].trials.get("P400") == record.trials.get("P400")
    }
  }
}

// The first wave asks for 3 sales. The observation of "a" begins at 08:00, with a count of 100.
fn gate_needing_sales() -> Gate {
  var gate = new_gate(plan_with(`"size": 3,`, `"size": 3, "min_sales": 3,`))
  expect ask(edit gate, 8h, [
    idle("spare"),
    sold(ready("a"), 1),
    sold(ready("a"), 2),
    sold(updated("a"), 100),
  ]) == "not_selling not_selling install observing"
  gate
}

test "a pass needs the sales to be made and sent" {
  var gate = gate_needing_sales()
  a = updated("a")
  keep_asking(edit gate, 8h + 1m, 9h + 59m, [sold(a, 102)], "observing")
  expect ask(edit gate, 10h, [sold(a, 102)]) == "awaiting_sales"
  expect ask(edit gate, 10h + 1m, [sold(a, 103, unsent: 1)]) == "awaiting_sales"
  expect ask(edit gate, 10h + 2m, [a]) == "awaiting_sales"
  expect ask(edit gate, 10h + 3m, [sold(a, 103)]) == "up_to_date"
}

test "a count that falls becomes the starting count, and the time runs on" {
  var gate = gate_needing_sales()
  a = updated("a")
  keep_asking(edit gate, 8h + 1m, 9h, [sold(a, 110)], "observing")
  keep_asking(edit gate, 9h + 1m, 9h + 59m, [sold(a, 4)], "observing")
  expect ask(edit gate, 10h, [sold(a, 6)]) == "awaiting_sales"
  expect ask(edit gate, 10h + 1m, [sold(a, 7)]) == "up_to_date"
}

test "whatever starts the observation again discards the starting count" {
  var gate = gate_needing_sales(), start = 8h + 1m
  a = updated("a")
  match each(0..4) {
    0 => start = 8h + 6m
    1 => gate.distrust("a")
    2 => _ = gate.answer(CheckIn { ..a, model: "V200" })
    else => (gate, start) = (restarted(gate), 0s)
  }

  keep_asking(edit gate, start, start + 119m, [sold(a, 200)], "observing")
  expect ask(edit gate, start + 2h, [sold(a, 202), sold(a, 203)]) == "awaiting_sales up_to_date"
}

test "a terminal that sells nothing is no cover, and passes in a wave without min_sales" {
  var gate = gate_needing_sales()
  a = sold(updated("a"), 100)
  keep_asking(edit gate, 8h + 1m, 9h + 59m, [a], "observing")
  keep_asking(edit gate, 10h, 30h, [a], "awaiting_sales")
  expect report.progress(gate)
    .contains("1 awaiting_sales: it's updated, and has yet to make and send enough sales (a)")
  expect ask(edit gate, 30h, [sold(ready("b"), 1), sold(ready("b"), 2)])
    == "not_selling last_working_terminal"

  for id in ["b", "c"] {
    _ = ask(edit gate, 30h, [
      idle("spare"),
      sold(ready(id), 1),
      sold(ready(id), 2),
      sold(updated(id), 2),
    ])
  }

  all_three = [a, sold(updated("b"), 5), sold(updated("c"), 5)]
  keep_asking(edit gate, 30h, 31h + 59m, all_three, "awaiting_sales observing observing")
  expect ask(edit gate, 32h, all_three) == "awaiting_sales up_to_date up_to_date"
  expect gate.decide("a") == :wait(:observing)
  expect ask(edit gate, 32h, [updated("a")]) == "up_to_date"
}

test "a later wave's min_sales applies to a terminal that an earlier wave admitted" {
  var gate = new_gate(plan_with(`"size": 50,`, `"size": 50, "min_sales": 3,`))
  expect ask(edit gate, 0s, [idle("spare"), ready("a"), ready("b"), ready("c")])
    == "download install install install"

  all_three = [updated("b"), updated("c"), sold(updated("a"), 102)]
  expect ask(edit gate, 0s, [sold(updated("a"), 100)]) == "observing"
  keep_asking(edit gate, 0s, 119m, all_three, "observing observing observing")
  expect ask(edit gate, 2h, all_three) == "up_to_date up_to_date awaiting_sales"
  expect ask(edit gate, 2h, [sold(updated("a"), 103), ready("d")]) == "up_to_date not_selling"
}

// The bakery is open from 08:00 to 18:00, and quiet from 19:00 to 06:00.
fn open_hours_plan() -> Plan {
  text = samples.example_json
    .replace("mon-sat 07:00-18:00", "08:00-18:00")
    .replace("22:00-05:00", "19:00-06:00")
    .replace(`"waves"`, `"open_hours_only": true, "waves"`)
  plan.parse(text) catch e { panic("{e.message}") }
}

const next_day = 24h

// "a" installed in the bakery at 19:00, was back at 19:10, and has checked in until 20:00.
fn gate_after_closing() -> Gate {
  var gate = new_gate(open_hours_plan())
  expect ask(edit gate, 19h, [ready("a", "bakery")]) == "install"
  keep_asking(edit gate, 19h + 10m, 20h, [updated("a", "bakery")], "observing")
  gate
}

fn expect_pass(edit gate: Gate, from: Duration, at: Duration, shop: Str = "bakery") {
  keep_asking(edit gate, from, at - 1m, [updated("a", shop)], "observing")
  expect ask(edit gate, at, [updated("a", shop)]) == "up_to_date"
}

test "a night passes nobody, so a shop's other terminal waits for the next" {
  var gate = gate_after_closing()
  both = [updated("a", "bakery"), ready("b", "bakery")]
  keep_asking(edit gate, 20h, next_day + 5h + 44m, both, "observing neighbor_not_back")
  expect_pass(edit gate, from: next_day + 5h + 45m, at: next_day + 10h)
  expect ask(edit gate, next_day + 19h, both) == "up_to_date install"
}

test "only a gap's open time starts the observation again" {
  (late, passes) = each((4m, 10h), (5m, 10h), (6m, 10h + 6m))
  var gate = gate_after_closing()
  expect_pass(edit gate, from: next_day + 8h + late, at: next_day + passes)
}

test "only open time is silence, even after a rejected line or a restart" {
  var gate = gate_after_closing(), opening = next_day + 8h
  match each(0..3) {
    0 => gate.distrust("a")
    1 => (gate, opening) = (restarted(gate), 8h)
    else => {}
  }

  expect gate.advance(after(opening + 30m)) == []
  expect gate.advance(after(opening + 30m + 1us)) == ["a"]
}

test "an observation adds up across a closing" {
  var gate = gate_after_closing()
  for minute in 8 * 60..=17 * 60 {
    gate.distrust("a")
    expect ask(edit gate, next_day + 1m * minute, [updated("a", "bakery")]) == "observing"
  }

  expect_pass(edit gate, from: next_day + 17h + 1m, at: next_day * 2 + 9h)
}

// "a" installed at the airport, and is first heard from in the bakery at this time.
fn gate_observing_from(start: Duration) -> Gate {
  var gate = new_gate(open_hours_plan())
  expect ask(edit gate, start, [updated("spare"), ready("a"), updated("a", "bakery")])
    == "up_to_date install observing"
  gate
}

test "silence adds up across a closing, and a closing doesn't excuse too much of it" {
  (heard, last_safe, failed) = each(
    (17h + 40m, next_day + 8h + 10m, next_day + 8h + 10m + 1us),
    (17h + 30m, next_day + 8h, next_day + 8h + 1us),
    (17h + 29m, 17h + 59m, 23h),
  )
  var gate = gate_observing_from(heard)
  expect gate.advance(after(last_safe)) == [] and gate.advance(after(failed)) == ["a"]
}

test "at night, a terminal still fails if it isn't back, or says that it's unhealthy" {
  var gate = new_gate(open_hours_plan())
  expect ask(edit gate, 19h, [ready("a", "bakery")]) == "install"
  expect gate.advance(after(19h + 30m)) == [] and gate.advance(after(19h + 31m)) == ["a"]

  gate = gate_after_closing()
  expect ask(edit gate, 23h, [unhealthy(updated("a", "bakery"))]) == "failed"
}

test "at night, a terminal that's off is still no cover" {
  (gap, expected) = each((5m, "install"), (6m, "neighbor_not_back"))
  var gate = gate_after_closing()
  expect ask(edit gate, 20h, [idle("spare", "bakery")]) == "download"
  expect ask(edit gate, 20h + gap, [ready("b", "bakery")]) == expected
}

test "naming another shop starts the observation again, but only with open_hours_only" {
  (rules, passes) = each((open_hours_plan(), 11h), (example_plan(), 10h))
  var gate = new_gate(rules)
  expect ask(edit gate, 8h, [idle("spare"), ready("a")]) == "download install"
  keep_asking(edit gate, 8h, 9h, [updated("a")], "observing")
  expect_pass(edit gate, from: 9h, at: passes)
}

test "in a shop that isn't in the plan, no time counts toward a pass, and all of it is silence" {
  var gate = gate_after_closing()
  keep_asking(edit gate, 20h, 23h, [updated("a", "moon")], "observing")
  expect gate.advance(after(23h + 30m)) == [] and gate.advance(after(23h + 31m)) == ["a"]
}

test "a check-in that names another model moves the silence to its shop, and doesn't end it" {
  var gate = gate_observing_from(17h + 40m)
  expect ask(edit gate, 23h, [CheckIn { ..updated("a"), model: "V200" }]) == "no_update"
  expect gate.advance(after(23h + 10m)) == [] and gate.advance(after(23h + 11m)) == ["a"]
}

test "setting the clock changes whether a shop is open, and adds no time" {
  (jump, is_open) = each((6h, true), (72h, true), (-20h, true), (12h, false), (-6h, false))
  var gate = gate_observing_from(9h)
  for minute in 1..=120 {
    uptime = 9h + 1m * minute
    expect gate.advance(Now { uptime, wall: midnight() + uptime + jump }) == []
    expect gate.answer(updated("a", "bakery"))
      == :wait(if is_open and minute == 120 { :up_to_date } else { :observing })
  }

  expect gate.rollouts["P400"].trials["a"].run?.length == if is_open { 2h } else { 0s }
}

test "a terminal that was taken away partway through an update keeps nobody waiting" {
  var gate = new_gate()
  expect ask(edit gate, 0s, [ready("gone", "bakery"), ready("new", "bakery")])
    == "install neighbor_not_back"

  gate = retiring(gate, ["gone"])
  if each(false, true) { gate = retiring_nobody(gate) }
  expect not report.progress(gate).contains("gone")
  expect ask(edit gate, 0s, [ready("new", "bakery")]) == "install"
}

test "a terminal that returns is a neighbor again, in whichever shop it names" {
  var gate = new_gate()
  expect ask(edit gate, 0s, [idle("spare", each("airport", "bakery"))]) == "download"

  gate = retired_and_repaired(gate, "spare")
  expect ask(edit gate, 0s, [ready("a"), idle("spare"), ready("a")])
    == "last_working_terminal download install"
}

test "a retired terminal's slot is held until its time is up, whatever it says" {
  var gate = new_gate()
  expect ask(edit gate, 0s, [idle("x"), idle("y")]) == "download download"

  gate = retiring(gate, ["x", "y"])
  expect ask(edit gate, 29m, [ready("x"), idle("y"), idle("z")])
    == "retired retired no_download_slot"
  expect ask(edit gate, 30m, [idle("z")]) == "download"
}

test "a terminal that's retired and returns within its permission to install is still out" {
  var gate = new_gate()
  expect ask(edit gate, 0s, [ready("a"), ready("b")]) == "last_working_terminal install"

  gate = retired_and_repaired(gate, "b")
  expect ask(edit gate, 0s, [ready("b"), ready("a")]) == "installing last_working_terminal"
}

test "a retired terminal's silence is no failure, and its place and result still count" {
  var gate = gate_where_a_is(each(Reached.all))
  before = totals(gate)
  gate = retiring(gate, ["a"])
  expect ask(edit gate, 9h, [unhealthy(updated("a"))]) == "retired"
  expect totals(gate) == before

  gate = retiring_nobody(gate)
  expect ask(edit gate, 9h, []) == "" and totals(gate) == before
}

test "a terminal that's retired while its model is left out isn't expected when that returns" {
  var gate =
    retiring(restarted_with(gate_where_a_is(:observing), plan_with(`"P400"`, `"V200"`)), ["a"])
  gate = restarted_with(gate, example_plan())
  expect ask(edit gate, 9h, []) == "" and totals(gate) == (1, 0, 0)
}

test "retiring terminals neither lifts a halt nor makes room in a wave" {
  var gate = new_gate()
  expect ask(edit gate, 0s, [idle("spare"), ready("a"), ready("b"), ready("c")])
    == "download install install install"

  (silence, expected) = each((0s, "wave_full"), (31m, "halted"))
  _ = ask(edit gate, silence, [])
  for ids in [["a", "b", "c"], ["x", "y", "z"]] {
    gate = retiring(gate, ids.map(id => copy id))
    expect ask(edit gate, 0s, [idle("spare"), ready("d")]) == "{expected} {expected}"
  }
}

test "a terminal that returns on its old version is updated, and counted once" {
  stage = each(Reached.all)
  failures = if stage is :failed { 1 } else { 0 }
  var gate = retired_and_repaired(gate_where_a_is(stage), "a")

  // Until it's told to install, it can't fail or hold anyone back.
  expect ask(edit gate, 1s, [unhealthy(ready("a"))]) == "unhealthy"
  expect ask(edit gate, 1h, [ready("a"), idle("spare"), ready("a")])
    == "last_working_terminal download install"
  expect totals(gate) == (1, 0, failures)

  if each(true, false) {
    stays_healthy(edit gate, "a", 1h)
    expect totals(gate) == (1, 1, failures)
  } else {
    expect ask(edit gate, each(1h + 1s, 2h), [ready("a")]) == "failed"
    expect totals(gate) == (1, 0, 1)
  }

  before = totals(gate)
  expect totals(restarted(gate)) == before

  // Those were its two tries.
  gate = retired_and_repaired(gate, "a")
  expect ask(edit gate, 1h, [idle("spare"), ready("a"), idle("a")]) == "download failed failed"
  expect totals(gate) == (1, 0, before.2)
}

test "a terminal that returns on the update only covers once it has passed" {
  stage = each(Reached.all)
  var gate = retired_and_repaired(gate_where_a_is(stage), "a")
  if stage is :passed {
    expect ask(edit gate, 1h, [updated("a")]) == "up_to_date"
  } else {
    expect ask(edit gate, 1h, [updated("a"), ready("b")]) == "observing last_working_terminal"
    stays_healthy(edit gate, "a", 1h)
  }

  expect totals(gate) == (1, 1, if stage is :failed { 1 } else { 0 })
  expect ask(edit gate, 1h + 2s, [updated("a"), ready("b")]) == "up_to_date install"
}

test "a terminal that has returned, and isn't being tried, keeps nobody waiting" {
  var gate = retired_and_repaired(gate_where_a_is(each(Reached.all)), "a")
  expect ask(edit gate, 1m, [CheckIn { ..ready("a", "bakery"), battery: 5 }, ready("b", "bakery")])
    == "low_battery install"
}

test "a terminal that returns has its place in a full wave, but has to be seen to sell" {
  gate = retiring(gate_where_a_is(:observing), ["a"])
  var rules = quick_plan()
  rules.updates["P400"].waves[0].size = 1
  rules.updates["P400"].waves[0].min_sales = 3
  var resumed = restarted_with(gate, rules)
  expect ask(edit resumed, 1m, [ready("spare"), sold(ready("a"), 1), sold(ready("a"), 2)])
    == "wave_full not_selling install"
}

type Sequel =
  | good
  | unhealthy
  | reverted
  | other_model
  | neighbor
  | silence
  | restart
  | retirement
  | repair

test "once it has returned healthy, a terminal that passed is like one that was never retired" (
  sequels: List<Sequel>,
) {
  var stayed = restarted(gate_where_a_is(:passed)), returned = retired_and_repaired(stayed, "a")
  var at = 0s
  a = updated("a", "bakery")
  expect ask(edit stayed, at, [a]) == "up_to_date" and ask(edit returned, at, [a]) == "up_to_date"
  for sequel in sequels {
    var check_ins = List<CheckIn>()
    match sequel {
      :good => check_ins.push(a)
      :unhealthy => check_ins.push(unhealthy(a))
      :reverted => check_ins.push(ready("a", "bakery"))
      :other_model => check_ins.push(CheckIn { ..a, model: "V200" })
      :neighbor => check_ins.push(ready("b", "bakery"))
      :silence => at += 1h
      :restart => (stayed, returned) = (restarted(stayed), restarted(returned))
      :retirement => (stayed, returned) = (retiring(stayed, ["a"]), retiring(returned, ["a"]))
      :repair => (stayed, returned) = (retiring_nobody(stayed), retiring_nobody(returned))
    }

    expect ask(edit returned, at, check_ins) == ask(edit stayed, at, check_ins)
    expect totals(returned) == totals(stayed)
  }
}

test "a terminal that failed, passed and then breaks after another return is one failure" {
  var gate = retired_and_repaired(gate_where_a_is(:failed), "a")
  stays_healthy(edit gate, "a", 0s)

  gate = retired_and_repaired(gate, "a")
  expect ask(edit gate, 0s, [updated("a"), unhealthy(updated("a"))]) == "up_to_date failed"
  expect totals(gate) == (1, 0, 1)
}

test "an offline terminal is still reported as awaiting sales, or as out of tries" {
  var gate = gate_needing_sales()
  keep_asking(edit gate, 8h + 1m, 9h + 59m, [updated("a")], "observing")
  expect ask(edit gate, 10h, [updated("a")]) == "awaiting_sales"
    and ask(edit gate, 10h + 6m, []) == ""
  expect report.progress(gate).contains("1 awaiting_sales")

  gate = gate_where_a_is(:installing)
  expect ask(edit gate, 500ms, [ready("a")]) == "install"
  gate = retired_and_repaired(gate, "a")
  expect ask(edit gate, 1s, [ready("a")]) == "failed" and ask(edit gate, 1h, []) == ""
  expect report.progress(gate).contains("1 failed: the update failed on it (a)")
}
