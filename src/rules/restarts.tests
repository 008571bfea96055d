// Rule 7, restarts. gate.tests shows that the results of a model that's left out affect nothing.
import json
import server/scenarios { run_command, start_command, wait, write_file }
import ../fleet { CheckIn }
import ../gate { Gate }
import ../plan { Timing }
import ../records { Records }
import ../support/gates { ask, halted_gate, new_gate, restarted, restarted_with }
import ../support/old_journals { journal_with_a_failed }
import ../support/samples {
  after, example_json, example_plan, idle, midnight, plan_with, ready, updated,
}
import ../support/tool {
  command, no_failures_allowed, replies_to, send, with_tool, write_journal, write_plan,
}
import ../support/wire { input_for, words }

test "after a restart, slots are still held and an installing terminal is still out" {
  var gate = new_gate()
  expect ask(edit gate, 0s, [idle("x", "bakery"), idle("y", "bakery"), ready("a"), ready("b")])
    == "download download last_working_terminal install"

  gate = restarted(gate)
  expect ask(edit gate, 0s, [idle("z", "bakery"), ready("b"), ready("a")])
    == "no_download_slot installing last_working_terminal"
}

test "after a restart, a neighbor only counts once it has checked in again" {
  var gate = new_gate()
  expect ask(edit gate, 0s, [idle("spare")]) == "download"

  gate = restarted(gate)
  expect ask(edit gate, 0s, [ready("a"), idle("spare"), ready("a")])
    == "last_working_terminal download install"
}

test "a restart that shortens install_time doesn't cut short a permission that was given" {
  var gate = new_gate()
  expect ask(edit gate, 0s, [ready("a"), ready("b")]) == "last_working_terminal install"

  // The second restart only has what the first one kept.
  shorter = plan_with(`"install_time": "15m"`, `"install_time": "1m"`)
  gate = restarted_with(restarted_with(gate, shorter), shorter)
  busy = CheckIn { ..ready("b"), unsent_sales: 1 }
  expect ask(edit gate, 15m - 1ms, [busy, ready("a")]) == "installing last_working_terminal"
  expect ask(edit gate, 15m, [busy, ready("a")]) == "unsent_sales install"
}

test "permissions in the first release's records are kept, with the plan's lengths" {
  known = `"model":"P400","shop":"airport","version":"1.0"`
  saved = json.decode_saved<Records>("""
    \{"rollouts": \{"P400": \{"version": "2.0", "credit": 0}}, "terminals": \{
      "a": \{{known}, "given_version": "2.0", "is_installing": true, "has_slot": false,
        "trials": \{"P400": \{"stage": "installing", "tries": 1}}},
      "x": \{{known}, "given_version": null, "is_installing": false, "has_slot": true, "trials": \{}}}}
    """)
  var gate = Gate.new(example_plan(), midnight(), saved)
  expect ask(edit gate, 15m - 1ms, [ready("a")]) == "installing"
  expect ask(edit gate, 15m, [ready("a")]) == "last_working_terminal"
  expect ask(edit gate, 30m - 1ms, [idle("y"), idle("z")]) == "download no_download_slot"
  expect ask(edit gate, 30m, [idle("z")]) == "download"
}

test "whatever fails, a permission that was given is remembered" with scenarios {
  with_tool(() => {
    first = input_for([idle("x", "bakery"), idle("y", "bakery"), ready("a"), ready("b")])
    output = simulate(() => run_command(command, input: first).stdout)
    scenarios.power_loss()

    // "b" checks in as if it had never heard, and mustn't be taken for a working terminal.
    second = run_command(command, input: input_for([idle("z", "bakery"), ready("b"), ready("a")]))
    expect second.exit_code == 0
    if output.contains(`"install"`) {
      expect words(second.stdout.lines()) == "no_download_slot installing last_working_terminal"
    }
  })
}

test "a permission outlasts a power cut and a plan with shorter limits" with scenarios {
  with_tool(() => {
    expect send(start_command(command), [
      idle("x", "bakery"),
      idle("y", "bakery"),
      ready("a"),
      ready("b"),
    ]) == "download download last_working_terminal install"
    scenarios.power_loss()

    shorter = example_json
      .replace(`"download_time": "30m"`, `"download_time": "1m"`)
      .replace(`"install_time": "15m"`, `"install_time": "1m"`)
    write_file("plan.json", shorter)
    process = start_command(command)
    wait(14m)
    expect send(process, [idle("z", "bakery"), ready("b"), ready("a")])
      == "no_download_slot installing last_working_terminal"
  })
}

test "a restart neither adds to a terminal's two tries nor uses one up" {
  var gate = new_gate()
  again = ready("a", "bakery")
  expect ask(edit gate, 0s, [again]) == "install"

  gate = restarted(gate)
  expect ask(edit gate, 15m, [again]) == "install"

  gate = restarted(gate)
  expect ask(edit gate, 15m, [again]) == "failed"
}

test "a restart gives a silent terminal its whole time again, and no more" {
  var gate = new_gate()
  expect ask(edit gate, 0s, [ready("a", "bakery")]) == "install"
  _ = gate.advance(after(29m))

  gate = restarted(gate)
  expect gate.advance(after(30m)) == [] and gate.advance(after(30m + 1ms)) == ["a"]
}

test "a restart that shortens silence_limit doesn't fail a terminal that's still installing" {
  var gate = new_gate()
  expect ask(edit gate, 0s, [idle("spare"), ready("a"), ready("b")]) == "download install install"

  var shorter = example_plan()
  shorter.timing = Timing { ..shorter.timing, install_time: 5m, silence_limit: 5m }
  gate = restarted_with(gate, shorter)
  expect ask(edit gate, 15m - 1ms, [updated("a")]) == "observing"
  expect ask(edit gate, 15m, [updated("b")]) == "failed"
}

test "a halt that came with no check-in survives a power cut" with scenarios {
  with_tool(() => {
    process = start_command(command)
    expect send(process, [idle("spare"), ready("a"), ready("b")]) == "download install install"
    wait(31m)
    scenarios.power_loss()
    expect send(start_command(command), [ready("c")]) == "halted"
  })
}

test "a model that was left out starts afresh only if it returns with another version" {
  (version, expected) = each(("2.0", "halted"), ("2.1", "download"))
  var gate = restarted_with(halted_gate(), plan_with(`"P400"`, `"P40O"`))
  gate = restarted_with(gate, plan_with(`"2.0"`, json.quote(version)))
  expect ask(edit gate, 0s, [idle("c")]) == expected

  // Once they're discarded, the results don't come back.
  gate = restarted_with(gate, example_plan())
  expect ask(edit gate, 0s, [idle("c")]) == expected
}

test "a halt outlasts restarts with its model misspelled" with scenarios {
  with_tool(() => {
    write_journal(journal_with_a_failed)
    both = input_for([CheckIn { ..ready("a"), version: "2.0" }, ready("b")])
    write_plan(model: "P40O", waves: no_failures_allowed)
    expect replies_to(both) == "no_update no_update"
    expect replies_to(input_for([ready("b")])) == "no_update"

    write_plan(waves: no_failures_allowed)
    result = run_command(command, input: both)
    expect words(result.stdout.lines()) == "failed halted"
    expect result.exit_code == 0 and result.stderr.contains("HALTED")
  })
}
