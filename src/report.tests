import random
import server/scenarios { run_command, start_command, wait, write_file }
import ./fleet { CheckIn }
import ./support/gates {
  ask, gate_needing_sales, gate_where_a_is, keep_asking, new_gate, restarted_with,
  retired_and_repaired,
}
import ./support/samples { example_json, idle, plan_with, ready, unhealthy, updated }
import ./support/tool { command, no_failures_allowed, send, with_tool, write_plan }
import ./support/wire { input_for, join_lines, line_with_battery, words }

// What the report says of "a", without the count and the ids. It has to be the first terminal.
fn line_of_a(gate: Gate) -> Text {
  report = progress(gate)
  lines = report.lines()
  line = lines.first_where(text => text.contains("(a)") or text.contains("(a,"))
    else panic("it isn't listed")
  line[4..].cut_text(" (").0
}

fn random_check_in_of_a(edit rng: random.Rng) -> CheckIn {
  CheckIn {
    ..ready("a", if rng.below(8) == 0 { "moon" } else { "airport" }),
    model: if rng.below(8) == 0 { "V200" } else { "P400" },
    version: ["1.0", "2.0"][rng.below(2)],
    healthy: rng.below(8) > 0,
  }
}

test "every terminal is listed under the reason that holds now" {
  var gate = new_gate()
  _ = ask(edit gate, 0s, [CheckIn { ..idle("gone"), battery: 5 }])
  _ = ask(edit gate, 6m, [ready("first"), idle("a"), idle("b"), ready("c"), updated("new")])
  _ = ask(edit gate, 6m, ["d", "e", "f", "g"].map(id => idle(id)))
  _ = ask(edit gate, 6m, [CheckIn { ..idle("odd\nname"), model: "V200" }])
  expect progress(gate) == """
    Progress at 2027-01-07T00:06:00.000Z, with 2 of 2 download slots in use
    P400 to 2.0: wave 1 of 3, 1 of 3 told to install, 0 passed (2 to grow), 0 failed (1 allowed)
      4 no_download_slot: every download slot is taken (d, e, f, …)
      2 downloading: it has a download slot (a, b)
      1 offline: it hasn't checked in lately (gone)
      1 ready: it can go ahead at its next check-in (first)
      1 installing: it was told to install, and isn't back yet (c)
      1 up_to_date: it's on the new version (new)
    V200:
      1 no_update: the plan has no update for its model (odd�name)
    """
}

test "a halt is reported with each failure's cause" {
  var gate = new_gate()
  _ = ask(edit gate, 0s, [idle("spare"), ready("a"), ready("b")])
  _ = ask(edit gate, 20m, [unhealthy(updated("b"))])
  _ = ask(edit gate, 31m, [idle("c")])
  expect progress(gate) == """
    Progress at 2027-01-07T00:31:00.000Z, with 0 of 2 download slots in use
    P400 to 2.0: HALTED in wave 1 of 3, 2 of 3 told to install, 0 passed (2 to grow), 2 failed (1 allowed)
      1 offline: it hasn't checked in lately (spare)
      1 failed: it went silent after it was told to install (a)
      1 failed: it was unhealthy after it was told to install (b)
      1 halted: too many terminals of its model have failed (c)
    """
}

test "a terminal is reported as offline just when it's silent, unless its trial says more" {
  var seen = Set<Text>()
  for seed in 0..500 {
    var rng = random.new(u64(seed)), gate = new_gate(plan_with(`"2h"`, `"1ms"`))
    var latest = idle("a"), at = 0s, online_until = 5m, permitted_until: Duration? = none
    var state = "downloading"
    _ = ask(edit gate, at, [latest])
    for _ in 0..30 {
      at += [0s, 1ms, 1ms, 5m, 10m][rng.below(5)]
      _ = ask(edit gate, at, [updated("spare")])
      match rng.below(10) {
        0..=3 => {
          latest = random_check_in_of_a(edit rng)
          online_until = at + 5m
          is_back = latest.healthy and latest.version == "2.0"
          if permitted_until is some(end) and (is_back or at >= end) { permitted_until = none }
          if gate.answer(latest) is :install(_) { permitted_until = at + 15m }
        }
        4 => {
          gate.distrust("a")
          online_until = -1ms
        }
        5 => {
          var rules = copy gate.plan
          rules.updates["P400"].version = ["2.0", "2.0", "2.1"][rng.below(3)]
          gate = restarted_with(gate, rules)
          (at, online_until, permitted_until) = (0s, -1ms, permitted_until.map(_ => 15m))
        }
        // Their silence will halt the rollout.
        6 => _ = ask(edit gate, at, [ready("b"), ready("c")])
        else => {}
      }

      line = line_of_a(gate)
      is_on_trial = latest.model == "P400"
        and gate.rollouts["P400"].trials.get("a")?.stage is some(:observing | :failed(_))
      if at <= online_until or is_on_trial or (permitted_until is some(end) and at < end) {
        expect not line.starts_with("offline")
        state = line.cut(':').0
        continue
      }

      seen.add(state)
      expect line
        == if gate.plan.updates.get(latest.model)?.version == latest.version {
          "offline: it's on the new version, but hasn't checked in lately"
        } else {
          "offline: it hasn't checked in lately"
        }
    }
  }

  // It has to go offline from each of these, or the runs would show little.
  for earlier in ["up_to_date", "no_update", "installing", "halted", "unknown_shop", "unhealthy"] {
    expect seen.has(earlier)
  }
}

test "an offline terminal is still reported as awaiting sales, or as out of tries" {
  var gate = gate_needing_sales()
  keep_asking(edit gate, 8h + 1m, 9h + 59m, [updated("a")], "observing")
  expect ask(edit gate, 10h, [updated("a")]) == "awaiting_sales"
    and ask(edit gate, 10h + 6m, []) == ""
  expect progress(gate).contains("1 awaiting_sales")

  gate = gate_where_a_is(:installing)
  expect ask(edit gate, 500ms, [ready("a")]) == "install"
  gate = retired_and_repaired(gate, "a")
  expect ask(edit gate, 1s, [ready("a")]) == "failed" and ask(edit gate, 1h, []) == ""
  expect progress(gate).contains("1 failed: the update failed on it (a)")
}

test "a report shows a terminal as offline, even if it needs no update" with scenarios {
  with_tool(() => {
    write_plan(waves: no_failures_allowed)
    input = input_for([updated("a"), updated("b"), CheckIn { ..ready("x"), model: "V200" }])
      + join_lines([line_with_battery(updated("a"), "101")])
    first = run_command(command, input: input)
    expect first.exit_code == 0
    expect words(first.stdout.lines()) == "up_to_date up_to_date no_update reject"
    expect first.stderr.contains(
      "1 offline: it's on the new version, but hasn't checked in lately (a)"
    )

    second = run_command(command, input: input_for([updated("a")]))
    expect second.exit_code == 0 and words(second.stdout.lines()) == "up_to_date"
    expect second.stderr.contains("1 offline: it hasn't checked in lately (x)")
  })
}

test "progress is reported at each interval, at a halt and at the end, with no input"
    with scenarios {
  with_tool(() => {
    process = start_command("{command} --report-every 12m")
    expect send(process, [idle("spare"), ready("a"), ready("b")]) == "download install install"
    for _ in 0..29 { wait(1m) }
    expect process.stderr().count("Progress at") == 2 and not process.stderr().contains("HALTED")

    wait(2m)
    expect process.stderr().count("Progress at") == 3 and process.stderr().contains("HALTED")

    process.close_input()
    expect process.wait_for_exit(1s) == 0 and process.stderr().count("Progress at") == 4
  })
}

test "a rollout that grows is reported at once" with scenarios {
  with_tool(() => {
    write_file("plan.json", example_json.replace(`"2h"`, `"10s"`))
    process = start_command(command)
    expect send(process, [idle("spare"), ready("a"), ready("b"), updated("a"), updated("b")])
      == "download install install observing observing"
    wait(11s)
    expect process.stderr() == ""
    expect send(process, [updated("a"), updated("b")]) == "up_to_date up_to_date"
    expect process.stderr().contains("wave 2 of 3")
  })
}
