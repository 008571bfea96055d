// Rule 14, coming back, and what else holds for a terminal that returns from retirement.
import crc
import server/scenarios { run_command, write_file }
import ../fleet { CheckIn }
import ../support/gates {
  Reached, ask, gate_where_a_is, new_gate, restarted, restarted_with, retired_and_repaired,
  retiring, retiring_nobody, stays_healthy, totals,
}
import ../support/old_journals {
  journal_with_a_passed, journal_with_a_retired, journal_with_passes_retired,
}
import ../support/samples { idle, quick_plan, ready, sold, unhealthy, updated }
import ../support/tool {
  command, expect_run, no_failures_allowed, replies_to, with_tool, write_journal, write_plan,
}
import ../support/wire { input_for }

type Sequel =
  | good
  | unhealthy
  | reverted
  | other_model
  | neighbor
  | silence
  | restart
  | retirement
  | repair

test "a terminal that returns is a neighbor again, in whichever shop it names" {
  var gate = new_gate()
  expect ask(edit gate, 0s, [idle("spare", each("airport", "bakery"))]) == "download"

  gate = retired_and_repaired(gate, "spare")
  expect ask(edit gate, 0s, [ready("a"), idle("spare"), ready("a")])
    == "last_working_terminal download install"
}

test "a terminal that's retired and returns within its permission to install is still out" {
  var gate = new_gate()
  expect ask(edit gate, 0s, [ready("a"), ready("b")]) == "last_working_terminal install"

  gate = retired_and_repaired(gate, "b")
  expect ask(edit gate, 0s, [ready("b"), ready("a")]) == "installing last_working_terminal"
}

test "a terminal that has returned, and isn't being tried, keeps nobody waiting" {
  var gate = retired_and_repaired(gate_where_a_is(each(Reached.all)), "a")
  expect ask(edit gate, 1m, [CheckIn { ..ready("a", "bakery"), battery: 5 }, ready("b", "bakery")])
    == "low_battery install"
}

test "a terminal that returns on its old version is updated, and counted once" {
  stage = each(Reached.all)
  failures = if stage is :failed { 1 } else { 0 }
  var gate = retired_and_repaired(gate_where_a_is(stage), "a")

  // Until it's told to install, it can't fail or hold anyone back.
  expect ask(edit gate, 1s, [unhealthy(ready("a"))]) == "unhealthy"
  expect ask(edit gate, 1h, [ready("a"), idle("spare"), ready("a")])
    == "last_working_terminal download install"
  expect totals(gate) == (1, 0, failures)

  if each(true, false) {
    stays_healthy(edit gate, "a", 1h)
    expect totals(gate) == (1, 1, failures)
  } else {
    expect ask(edit gate, each(1h + 1s, 2h), [ready("a")]) == "failed"
    expect totals(gate) == (1, 0, 1)
  }

  before = totals(gate)
  expect totals(restarted(gate)) == before

  // Those were its two tries.
  gate = retired_and_repaired(gate, "a")
  expect ask(edit gate, 1h, [idle("spare"), ready("a"), idle("a")]) == "download failed failed"
  expect totals(gate) == (1, 0, before.2)
}

test "a terminal that returns has its place in a full wave, but has to be seen to sell" {
  gate = retiring(gate_where_a_is(:observing), ["a"])
  var rules = quick_plan()
  rules.updates["P400"].waves[0].size = 1
  rules.updates["P400"].waves[0].min_sales = 3
  var resumed = restarted_with(gate, rules)
  expect ask(edit resumed, 1m, [ready("spare"), sold(ready("a"), 1), sold(ready("a"), 2)])
    == "wave_full not_selling install"
}

test "a terminal that returns on the update only covers once it has passed" {
  stage = each(Reached.all)
  var gate = retired_and_repaired(gate_where_a_is(stage), "a")
  if stage is :passed {
    expect ask(edit gate, 1h, [updated("a")]) == "up_to_date"
  } else {
    expect ask(edit gate, 1h, [updated("a"), ready("b")]) == "observing last_working_terminal"
    stays_healthy(edit gate, "a", 1h)
  }

  expect totals(gate) == (1, 1, if stage is :failed { 1 } else { 0 })
  expect ask(edit gate, 1h + 2s, [updated("a"), ready("b")]) == "up_to_date install"
}

test "once it has returned healthy, a terminal that passed is like one that was never retired" (
  sequels: List<Sequel>,
) {
  var stayed = restarted(gate_where_a_is(:passed)), returned = retired_and_repaired(stayed, "a")
  var at = 0s
  a = updated("a", "bakery")
  expect ask(edit stayed, at, [a]) == "up_to_date" and ask(edit returned, at, [a]) == "up_to_date"
  for sequel in sequels {
    var check_ins = List<CheckIn>()
    match sequel {
      :good => check_ins.push(a)
      :unhealthy => check_ins.push(unhealthy(a))
      :reverted => check_ins.push(ready("a", "bakery"))
      :other_model => check_ins.push(CheckIn { ..a, model: "V200" })
      :neighbor => check_ins.push(ready("b", "bakery"))
      :silence => at += 1h
      :restart => (stayed, returned) = (restarted(stayed), restarted(returned))
      :retirement => (stayed, returned) = (retiring(stayed, ["a"]), retiring(returned, ["a"]))
      :repair => (stayed, returned) = (retiring_nobody(stayed), retiring_nobody(returned))
    }

    expect ask(edit returned, at, check_ins) == ask(edit stayed, at, check_ins)
    expect totals(returned) == totals(stayed)
  }
}

test "a terminal that failed, passed and then breaks after another return is one failure" {
  var gate = retired_and_repaired(gate_where_a_is(:failed), "a")
  stays_healthy(edit gate, "a", 0s)

  gate = retired_and_repaired(gate, "a")
  expect ask(edit gate, 0s, [updated("a"), unhealthy(updated("a"))]) == "up_to_date failed"
  expect totals(gate) == (1, 0, 1)
}

test "a terminal that passed only fails after retirement if it has returned healthy"
    with scenarios {
  with_tool(() => {
    write_plan(waves: no_failures_allowed)
    write_journal(journal_with_passes_retired)
    check_ins = [
      CheckIn { ..ready("c"), battery: 10 },
      unhealthy(updated("d")),
      CheckIn { ..ready("b"), battery: 10 },
      updated("a"),
      unhealthy(updated("a")),
      ready("b"),
    ]

    expect_run(
      check_ins,
      "low_battery unhealthy low_battery up_to_date failed halted",
      reported: "HALTED in wave 1 of 1, 3 told to install, 0 passed, 1 failed",
    )
  })
}

test "a return that an earlier release saw counts too" with scenarios {
  with_tool(() => {
    // That release left "a" like this, once it had returned healthy.
    body = journal_with_passes_retired[9..].replace(`true},"c"`, `false},"c"`)
    write_file("state/journal", "{Int(crc.crc32(0, body)).hex(8)} {body}\n")
    write_plan(waves: no_failures_allowed)
    expect replies_to(input_for([CheckIn { ..ready("c"), battery: 10 }])) == "low_battery"
    expect replies_to(input_for([unhealthy(updated("a")), ready("b")])) == "failed halted"
  })
}

test "a terminal that returns unhealthy while its model is left out only loses its pass"
    with scenarios {
  with_tool(() => {
    write_journal(journal_with_a_passed)
    broken = input_for([unhealthy(updated("a"))])
    write_plan(retired: `["a"]`)
    expect replies_to(broken) == "retired"
    write_plan(model: "V200")
    expect replies_to(broken) == "no_update"
    write_plan()
    expect run_command(command, input: broken).stderr.contains("0 passed, 0 failed")
  })
}

test "a healthy return only counts once the terminal's model is back in the plan" with scenarios {
  with_tool(() => {
    waves = `[{"size": 1, "max_failures": 0}, {"after_passed": 1, "max_failures": 0}]`
    write_journal(journal_with_a_retired)
    write_plan(model: "V200", waves: waves)
    expect_run(
      [updated("a")],
      "no_update",
      reported: "1 no_update: the plan has no update for its model (a)",
    )

    write_plan(waves: waves)
    expect_run(
      [unhealthy(updated("a")), ready("b")],
      "unhealthy last_working_terminal",
      reported: "P400 to 2.0: wave 2 of 2, 1 told to install, 0 passed, 0 failed (0 allowed)",
    )
  })
}
