// These tests run the real main on a simulated machine.
import crc
import json
import server/scenarios {
  CommandResult, HostProcess, run_command, start_command, wait, wait_for, write_file,
}
import ./fleet { CheckIn }
import ./support/samples { example_json, idle, needing_fix, ready, sold, unhealthy, updated }
import ./support/wire { input_for, join_lines, line, line_at, line_with_battery, words }

const command = "plan.json state"

fn with_tool(scene: fn()) {
  scenarios.run(main, autostart: false, files: [("plan.json", example_json)], scene)
}

fn ask(worker_process: HostProcess, check_ins: [CheckIn]) -> Text {
  before = worker_process.stdout().lines().size
  worker_process.type_text(input_for(check_ins))
  wait_for(1s, () => worker_process.stdout().lines().size == before + check_ins.size)
  words(worker_process.stdout().lines()[before..])
}

test "each line gets one reply, in order" with scenarios {
  with_tool(() => {
    result = run_command(command, input: input_for([ready("a")]) + "oops\n" + line(idle("b")))
    expect result.exit_code == 0
    expect words(result.stdout.lines()) == "last_working_terminal reject download"
    expect result.stdout.lines()[0]
      == `{"terminal":"a","action":"wait","reason":"last_working_terminal"}`
  })
}

test "check-ins are answered as they come, and silence halts the rollout" with scenarios {
  with_tool(() => {
    process = start_command(command)
    expect ask(process, [idle("spare"), ready("a"), ready("b")]) == "download install install"
    wait(31m)
    expect ask(process, [updated("a"), ready("c")]) == "failed halted"

    process.signal(each(:term, :int))
    expect process.wait_for_exit(1s) == 0
  })
}

test "setting the clock forward neither passes a terminal nor fails it" with scenarios {
  with_tool(() => {
    process = start_command(command)
    expect ask(process, [idle("spare"), ready("a"), updated("a")]) == "download install observing"
    scenarios.move_clock(48h)
    wait(5s)
    expect ask(process, [updated("a")]) == "observing"
  })
}

test "it stops if nobody takes its answers" with scenarios {
  with_tool(() => {
    process = start_command(command)
    process.close_output()
    process.type_text(input_for([idle("a")]))
    expect process.wait_for_exit(1s) == 1
  })
}

test "it doesn't start without a good plan" with scenarios {
  with_tool(() => {
    expect run_command(command.replace("plan.json", "x"))
      == CommandResult { exit_code: 2, stderr: "update-gate: \"x\": no such file or folder\n" }

    write_file("plan.json", "\{}")
    result = run_command(command)
    expect result.exit_code == 2 and result.stderr.starts_with("update-gate: invalid plan: ")
  })
}

test "progress is reported at each interval, at a halt and at the end, with no input"
    with scenarios {
  with_tool(() => {
    process = start_command("{command} --report-every 12m")
    expect ask(process, [idle("spare"), ready("a"), ready("b")]) == "download install install"
    for _ in 0..29 { wait(1m) }
    expect process.stderr().count("Progress at") == 2 and not process.stderr().contains("HALTED")

    wait(2m)
    expect process.stderr().count("Progress at") == 3 and process.stderr().contains("HALTED")

    process.close_input()
    expect process.wait_for_exit(1s) == 0 and process.stderr().count("Progress at") == 4
  })
}

test "a second worker on the same folder is refused" with scenarios {
  with_tool(() => {
    process = start_command(command)
    expect ask(process, [idle("a")]) == "download"
    expect run_command(command, input: input_for([idle("b")])) == CommandResult {
      exit_code: 2,
      stderr: "update-gate: another worker is using that folder\n",
    }
  })
}

test "it doesn't start on a damaged journal" with scenarios {
  with_tool(() => {
    expect run_command(command).exit_code == 0
    write_file("state/journal", "rubbish\n")
    expect run_command(command)
      == CommandResult { exit_code: 2, stderr: "update-gate: the journal is damaged at line 1\n" }
  })
}

test "a halt that came with no check-in survives a power cut" with scenarios {
  with_tool(() => {
    process = start_command(command)
    expect ask(process, [idle("spare"), ready("a"), ready("b")]) == "download install install"
    wait(31m)
    scenarios.power_loss()
    expect ask(start_command(command), [ready("c")]) == "halted"
  })
}

test "a permission that can't be saved isn't given" with scenarios {
  with_tool(() => {
    process = start_command(command)
    expect ask(process, [ready("a")]) == "last_working_terminal"
    scenarios.set_disk_fault(:error)
    process.type_text(input_for([ready("b")]))
    expect process.wait_for_exit(1m) == 1 and process.stdout().lines().size == 1
    scenarios.set_disk_fault(:ok)
  })
}

test "a permission isn't given if the journal is overwritten while it's being saved"
    with scenarios {
  with_tool(() => {
    process = start_command(command)
    expect ask(process, [ready("a")]) == "last_working_terminal"
    scenarios.set_disk_fault(:slow(500ms))

    // It's in one of two syncs, whether it adds a line or, for the larger batch, rewrites the file.
    process.type_text(input_for(List.filled_by(each(1, 40), number => ready("b{number}"))))
    wait(each(200ms, 700ms))

    saved = scenarios.read_file("state/journal") else panic("no journal")
    write_file("state/journal", each("", saved.replace("airport", "airpost")))
    expect process.wait_for_exit(1m) == 1 and process.stdout().lines().size == 1
    expect process.stderr().contains("state was changed")
    scenarios.set_disk_fault(:ok)
  })
}

test "whatever fails, a permission that was given is remembered" with scenarios {
  with_tool(() => {
    first = input_for([idle("x", "bakery"), idle("y", "bakery"), ready("a"), ready("b")])
    output = simulate(() => run_command(command, input: first).stdout)
    scenarios.power_loss()

    // "b" checks in as if it had never heard, and mustn't be taken for a working terminal.
    second = run_command(command, input: input_for([idle("z", "bakery"), ready("b"), ready("a")]))
    expect second.exit_code == 0
    if output.contains(`"install"`) {
      expect words(second.stdout.lines()) == "no_download_slot installing last_working_terminal"
    }
  })
}

test "a permission outlasts a power cut and a plan with shorter limits" with scenarios {
  with_tool(() => {
    expect ask(start_command(command), [
      idle("x", "bakery"),
      idle("y", "bakery"),
      ready("a"),
      ready("b"),
    ]) == "download download last_working_terminal install"
    scenarios.power_loss()

    shorter = example_json
      .replace(`"download_time": "30m"`, `"download_time": "1m"`)
      .replace(`"install_time": "15m"`, `"install_time": "1m"`)
    write_file("plan.json", shorter)
    process = start_command(command)
    wait(14m)
    expect ask(process, [idle("z", "bakery"), ready("b"), ready("a")])
      == "no_download_slot installing last_working_terminal"
  })
}

test "it doesn't forget a permission because the last record was damaged" with scenarios {
  with_tool(() => {
    first = run_command(command, input: input_for([ready("a"), ready("b")]))
    expect words(first.stdout.lines()) == "last_working_terminal install"

    saved = scenarios.read_file("state/journal") else panic("no journal")
    write_file("state/journal", saved.replace("airport", "airpost"))
    second = run_command(command, input: input_for([
      CheckIn { ..ready("b"), unsent_sales: 1 },
      ready("a"),
    ]))
    expect second
      == CommandResult { exit_code: 2, stderr: "update-gate: the journal is damaged at line 2\n" }
  })
}

test "a rollout that grows is reported at once" with scenarios {
  with_tool(() => {
    write_file("plan.json", example_json.replace(`"2h"`, `"10s"`))
    process = start_command(command)
    expect ask(process, [idle("spare"), ready("a"), ready("b"), updated("a"), updated("b")])
      == "download install install observing observing"
    wait(11s)
    expect process.stderr() == ""
    expect ask(process, [updated("a"), updated("b")]) == "up_to_date up_to_date"
    expect process.stderr().contains("wave 2 of 3")
  })
}

test "a check-in that's being saved when a signal comes is still answered" with scenarios {
  with_tool(() => {
    process = start_command(command)
    expect ask(process, [idle("spare")]) == "download"
    scenarios.set_disk_fault(:slow(500ms))
    process.type_text(input_for([ready("a")]))
    wait(200ms)
    expect process.stdout().lines().size == 1

    process.signal(:term)
    expect process.wait_for_exit(10s) == 0
    expect words(process.stdout().lines()) == "download install"
    scenarios.set_disk_fault(:ok)
  })
}

// One shop, which is always open and quiet, and one wave for all of its terminals.
fn one_shop_plan(model: Str = "P400", version: Str = "2.0", max_failures: Int = 1) -> Text {
  """
    \{"download_slots": 2, "download_time": "30m", "install_time": "15m", "min_battery": 40,
     "offline_after": "5m", "silence_limit": "30m", "observation": "2h",
     "shops": \{"airport": \{"zone": "UTC", "open": ["00:00-24:00"], "quiet": ["00:00-24:00"]}},
     "models": \{"{model}": \{"version": "{version}", "waves": [\{"max_failures": {max_failures}}]}}}
    """
}

// An earlier release wrote this. "b" is on 1.0, and "a" has been told to install 2.0.
const journal_with_a_installing = `f57f7eb5 {"rollouts":{"P400":{"version":"2.0","credit":0}},"terminals":{"b":{"model":"P400","shop":"airport","version":"1.0","is_installing":false,"has_slot":false,"trials":{},"earlier_versions":[]},"a":{"model":"P400","shop":"airport","version":"1.0","given_version":"2.0","is_installing":true,"has_slot":false,"trials":{"P400":{"stage":"installing","tries":1}},"install_time":900000,"earlier_versions":[]}}}`

fn replies_to(input: Str) -> Text {
  result = run_command(command, input: input)
  expect result.exit_code == 0
  words(result.stdout.lines())
}

test "an update that's being observed, or has failed, is no cover" with scenarios {
  with_tool(() => {
    write_file("plan.json", one_shop_plan())
    write_file("state/journal", "{journal_with_a_installing}\n")
    good = CheckIn { ..ready("a"), version: "2.0" }
    expect replies_to(input_for([good, ready("b")])) == "observing last_working_terminal"

    write_file("state/journal", "{journal_with_a_installing}\n")
    expect replies_to(input_for([good, unhealthy(good), good, ready("b")]))
      == "observing failed failed last_working_terminal"
  })
}

test "a terminal whose line was rejected is offline, and no cover" with scenarios {
  with_tool(() => {
    write_file("plan.json", one_shop_plan())
    battery = each("101", "null")
    bad = line_with_battery(unhealthy(ready("a")), battery)
    result = run_command(command, input: join_lines([line(ready("a")), bad, line(ready("b"))]))
    expect result.exit_code == 0
    expect words(result.stdout.lines()) == "last_working_terminal reject last_working_terminal"
    expect result.stderr.contains("1 offline: it hasn't checked in lately (a)")
    if battery == "101" {
      expect result.stdout.lines()[1]
        == `{"action":"reject","error":"\"battery\": must be 0 to 100"}`
    }
  })
}

// An earlier release wrote this. "b" is on 1.0, and "a" has failed on 2.0.
const journal_with_a_failed = `56a0e1d2 {"rollouts":{"P400":{"version":"2.0","credit":0}},"terminals":{"b":{"model":"P400","shop":"airport","version":"1.0","is_installing":false,"has_slot":false,"trials":{},"earlier_versions":[]},"a":{"model":"P400","shop":"airport","version":"2.0","given_version":"2.0","is_installing":false,"has_slot":false,"trials":{"P400":{"stage":{"failed":"unhealthy"},"tries":1}},"earlier_versions":[]}}}`

test "a broken terminal gets its fix with no cover, but not at once" with scenarios {
  with_tool(() => {
    write_file("plan.json", one_shop_plan(version: "2.1"))
    write_file("state/journal", "{journal_with_a_failed}\n")
    broken = needing_fix("a")
    process = start_command(command)
    expect ask(process, [broken, broken]) == "last_working_terminal last_working_terminal"
    for _ in 0..7 {
      wait(4m)
      expect ask(process, [broken]) == "last_working_terminal"
    }

    wait(2m)
    expect ask(process, [broken]) == "install"
  })
}

test "a check-in from another time is rejected, and its terminal is no cover" with scenarios {
  with_tool(() => {
    write_file("plan.json", one_shop_plan())
    input = join_lines([
      line_at(ready("a"), "null"),
      line_at(ready("a"), `"2020-01-01T09:00:00Z"`),
      line(ready("b")),
      line_at(ready("b"), `"2099-01-01T09:00:00+01:00"`),
      line(ready("a")),
    ])
    result = run_command(command, input: input)
    expect result.exit_code == 0
    expect result.stdout.lines() == [
      `{"terminal":"a","action":"wait","reason":"last_working_terminal"}`,
      `{"action":"reject","error":"at is more than 30s from the worker's clock"}`,
      `{"terminal":"b","action":"wait","reason":"last_working_terminal"}`,
      `{"action":"reject","error":"at is more than 30s from the worker's clock"}`,
      `{"terminal":"a","action":"wait","reason":"last_working_terminal"}`,
    ]
  })
}

test "a terminal that died while the worker was paused is no cover" with scenarios {
  with_tool(() => {
    process = start_command(command)
    expect ask(process, [ready("a")]) == "last_working_terminal"
    scenarios.main_host().pause(1m)
    process.type_text(line_at(ready("a"), json.encode(Clock.now())) + "\n")
    wait(59s)
    expect process.stdout().lines().size == 1

    process.type_text(line_at(ready("b"), json.encode(Clock.now())) + "\n")
    wait(2s)
    expect words(process.stdout().lines()[1..]) == "reject last_working_terminal"
  })
}

test "a halt outlasts restarts with its model misspelled" with scenarios {
  with_tool(() => {
    write_file("state/journal", "{journal_with_a_failed}\n")
    both = input_for([CheckIn { ..ready("a"), version: "2.0" }, ready("b")])
    write_file("plan.json", one_shop_plan(model: "P40O", max_failures: 0))
    expect replies_to(both) == "no_update no_update"
    expect replies_to(input_for([ready("b")])) == "no_update"

    write_file("plan.json", one_shop_plan(max_failures: 0))
    result = run_command(command, input: both)
    expect words(result.stdout.lines()) == "failed halted"
    expect result.exit_code == 0 and result.stderr.contains("HALTED")
  })
}

fn trading_plan(
  waves: Str = `{"min_sales": 3, "max_failures": 1}`,
  open_hours_only: Bool = true,
) -> Text {
  one_shop_plan()
    .replace(`{"max_failures": 1}]`, "{waves}], \"open_hours_only\": {open_hours_only}")
}

test "a terminal waits until its count has risen, and again after a restart" with scenarios {
  with_tool(() => {
    write_file("plan.json", trading_plan())
    a = ready("a")
    input = input_for([a, sold(a, 100), sold(a, 100), sold(a, 3)])
      + input_for([a]).replace("}", `,"total_sales":null}`)
      + input_for([sold(a, 4), sold(a, 0), a])
    expect replies_to(input) == "not_selling ".repeat(5) + "last_working_terminal ".repeat(3).trim()
    expect replies_to(input_for([sold(a, 9), sold(a, 10)])) == "not_selling last_working_terminal"
  })
}

test "an unsent sale shows that a terminal sells, and one with none is reported" with scenarios {
  with_tool(() => {
    write_file("plan.json", trading_plan())
    input = input_for([sold(ready("a"), 200), sold(ready("a"), 201, 1), sold(ready("b"), 300)])
    result = run_command(command, input: input)
    expect result.exit_code == 0
    expect words(result.stdout.lines()) == "not_selling unsent_sales not_selling"
    expect result.stderr.contains(
      "1 not_selling: it hasn't been seen to sell, so its update would show nothing (b)"
    )
  })
}

test "not_selling comes after a terminal's health, and before its battery" with scenarios {
  with_tool(() => {
    write_file("plan.json", trading_plan())
    flat = CheckIn { ..ready("a"), battery: 10 }
    expect replies_to(input_for([
      sold(unhealthy(ready("a")), 5),
      sold(flat, 5),
      sold(idle("a"), 5),
      sold(flat, 6),
      CheckIn { ..ready("b"), version: "2.0" },
      sold(CheckIn { ..ready("c"), model: "V200" }, 1),
    ])) == "unhealthy not_selling not_selling low_battery up_to_date no_update"
  })
}

test "a rejected line's count is ignored, and the one before it stands" with scenarios {
  with_tool(() => {
    write_file("plan.json", trading_plan())
    (five, six) = (input_for([sold(ready("a"), 5)]), input_for([sold(ready("a"), 6)]))
    rejected =
      five.replace(":5}", ":-1}") + line_at(sold(ready("a"), 9), `"2020-01-01T00:00:00Z"`) + "\n"
    result = run_command(command, input: five + rejected + five + six)
    expect result.exit_code == 0
    expect words(result.stdout.lines())
      == "not_selling reject reject not_selling last_working_terminal"
    expect result.stdout.lines()[1]
      == `{"action":"reject","error":"\"total_sales\": must be at least 0, and not too large"}`
    expect replies_to(five + rejected + six + rejected + six)
      == "not_selling reject reject last_working_terminal reject reject last_working_terminal"
  })
}

// An earlier release wrote this. "b" is on 1.0, and so is "a" after its first try.
const journal_with_a_to_retry = `2833f752 {"rollouts":{"P400":{"version":"2.0","credit":0}},"terminals":{"b":{"model":"P400","shop":"airport","version":"1.0","is_installing":false,"has_slot":false,"trials":{},"earlier_versions":[]},"a":{"model":"P400","shop":"airport","version":"1.0","given_version":"2.0","is_installing":false,"has_slot":false,"trials":{"P400":{"stage":"installing","tries":1}},"earlier_versions":[]}}}`

test "a terminal with a place needn't be seen to sell, and a full wave comes first" with scenarios {
  with_tool(() => {
    write_file(
      "plan.json",
      trading_plan(`{"size": 1, "min_sales": 3, "max_failures": 0}`, open_hours_only: false),
    )
    write_file("state/journal", "{journal_with_a_to_retry}\n")
    expect replies_to(input_for([ready("a"), sold(ready("b"), 7)]))
      == "last_working_terminal wave_full"
  })
}

// An earlier release wrote this. "b" is on 1.0, and "a" has passed on 2.0.
const journal_with_a_passed = `1e28db7f {"rollouts":{"P400":{"version":"2.0","credit":1}},"terminals":{"b":{"model":"P400","shop":"airport","version":"1.0","is_installing":false,"has_slot":false,"trials":{},"earlier_versions":[]},"a":{"model":"P400","shop":"airport","version":"2.0","given_version":"2.0","is_installing":false,"has_slot":false,"trials":{"P400":{"stage":"passed","tries":1}},"earlier_versions":[]}}}`

test "a pass stands when the plan begins to ask for a day's trading" with scenarios {
  with_tool(() => {
    waves = `{"size": 1, "max_failures": 0, "min_sales": 3}, {"after_passed": 1, "max_failures": 0}`
    write_file("plan.json", trading_plan(waves))
    write_file("state/journal", "{journal_with_a_passed}\n")
    result = run_command(command, input: input_for([ready("b"), sold(updated("a"), 0)]))
    expect words(result.stdout.lines()) == "last_working_terminal up_to_date"
    expect result.exit_code == 0
    expect result.stderr.contains("wave 2 of 2, 1 told to install, 1 passed")
  })
}

test "sales alone pass nobody, and don't excuse a bad check-in" with scenarios {
  with_tool(() => {
    write_file("plan.json", trading_plan())
    write_file("state/journal", "{journal_with_a_installing}\n")
    a = CheckIn { ..ready("a"), version: "2.0" }
    expect replies_to(input_for([
      sold(a, 100),
      sold(a, 150),
      sold(ready("b"), 1),
      sold(ready("b"), 2),
      sold(unhealthy(a), 151),
    ])) == "observing observing not_selling last_working_terminal failed"
  })
}

test "it doesn't start with a bad min_sales" with scenarios {
  with_tool(() => {
    write_file(
      "plan.json",
      trading_plan(`{"min_sales": -1, "max_failures": 1}`, open_hours_only: false),
    )
    result = run_command(command, input: input_for([sold(ready("a"), 1)]))
    expect result.exit_code == 2 and result.stdout == "" and result.stderr.contains("min_sales")
  })
}

test "an update made at night passes after the next morning's trading" with scenarios {
  with_tool(() => {
    by_day = trading_plan().replace(`"open": ["00:00-24:00"]`, `"open": ["08:00-18:00"]`)
    write_file("plan.json", by_day.replace(`"2h"`, `"3m"`))
    scenarios.move_clock(Clock.now().round_up(24h) + 7h - Clock.now())
    process = start_command(command)
    a = updated("a")
    expect ask(process, [sold(ready("a"), 1), sold(ready("a"), 2), sold(a, 2)])
      == "not_selling install observing"

    wait(62m)
    expect ask(process, [sold(a, 3)]) == "observing"

    wait(2m)
    expect ask(process, [sold(a, 5, unsent: 1), sold(a, 5)]) == "awaiting_sales up_to_date"
  })
}

fn plan_retiring(ids: Str) -> Text {
  one_shop_plan().replace(`"models"`, "\"retired\": {ids}, \"models\"")
}

test "retired comes before every other reason, but not before a rejection" with scenarios {
  with_tool(() => {
    write_file("plan.json", plan_retiring(`["a", "never-seen", "a"]`))
    input = input_for([
      CheckIn { ..ready("a"), model: "V200" },
      ready("a", "nowhere"),
      CheckIn { ..ready("a"), version: "2.0" },
      unhealthy(ready("a")),
      idle("a"),
    ])
      + join_lines([
        line_with_battery(ready("a"), "101"),
        line(CheckIn { ..ready("A"), battery: 10 }),
        line(CheckIn { ..ready("a1"), unsent_sales: 2 }),
        line_at(ready("a"), `"2020-01-01T09:00:00Z"`),
      ])
    result = run_command(command, input: input)
    expect result.exit_code == 0 and result.stderr.contains("0 of 2 download slots in use")
    for answer in result.stdout.lines()[..5] {
      expect answer == `{"terminal":"a","action":"wait","reason":"retired"}`
    }

    expect result.stdout.lines()[5..] == [
      `{"action":"reject","error":"\"battery\": must be 0 to 100"}`,
      `{"terminal":"A","action":"wait","reason":"low_battery"}`,
      `{"terminal":"a1","action":"wait","reason":"unsent_sales"}`,
      `{"action":"reject","error":"at is more than 30s from the worker's clock"}`,
    ]
  })
}

test "a retired terminal that checks in is no cover" with scenarios {
  with_tool(() => {
    write_file("plan.json", plan_retiring(`["b"]`))
    input =
      input_for([CheckIn { ..ready("b"), version: "2.0" }, ready("a"), ready("b"), ready("a")])
    result = run_command(command, input: input)
    expect words(result.stdout.lines())
      == "retired last_working_terminal retired last_working_terminal"
    expect result.exit_code == 0 and result.stderr.contains("wave 1 of 1, 0 told to install")
  })
}

test "it doesn't start with a bad list of retired terminals" with scenarios {
  with_tool(() => {
    write_file("plan.json", plan_retiring(each(`["a", ""]`, `"a"`)))
    result = run_command(command, input: input_for([ready("a")]))
    expect result.exit_code == 2 and result.stdout == "" and result.stderr.contains("retired")
  })
}

test "a retired terminal is in no report, and then unknown until it checks in" with scenarios {
  with_tool(() => {
    [a, b, c] = ["a", "b", "c"].map(id => CheckIn { ..ready(id), battery: 10 }) else panic("three")
    runs = [
      (
        one_shop_plan(),
        input_for([a, b, c]),
        "low_battery low_battery low_battery",
        "3 low_battery",
      ),
      (
        plan_retiring(`["b"]`),
        input_for([b, a]),
        "retired low_battery",
        "1 offline: it hasn't checked in lately (c)",
      ),
      (
        plan_retiring("[]"),
        input_for([c]),
        "low_battery",
        "1 offline: it hasn't checked in lately (a)",
      ),
      (one_shop_plan(), input_for([ready("b")]), "last_working_terminal", "2 offline"),
    ]

    for (rules, input, replies, reported) in runs {
      write_file("plan.json", rules)
      result = run_command(command, input: input)
      expect words(result.stdout.lines()) == replies
      expect result.exit_code == 0 and result.stderr.contains(reported)
    }
  })
}

test "a retired terminal's permission is held over restarts only until it has run out"
    with scenarios {
  with_tool(() => {
    write_file("state/journal", "{journal_with_a_installing}\n")
    write_file("plan.json", plan_retiring(`["a"]`))
    (minutes, expected) = each((14, "installing"), (16, "install"), (40, "install"))
    _ = start_command(command)
    for _ in 0..minutes { wait(1m) }
    scenarios.power_loss()

    write_file("plan.json", one_shop_plan())
    result = run_command(command, input: input_for([ready("b"), ready("a")]))
    expect words(result.stdout.lines()) == "last_working_terminal {expected}"
    expect result.exit_code == 0 and result.stderr.contains("1 told to install, 0 passed, 0 failed")
  })
}

test "a terminal that failed and was retired is unhealthy when it returns, and gets its fix"
    with scenarios {
  with_tool(() => {
    write_file("state/journal", "{journal_with_a_failed}\n")
    (a, n) = (unhealthy(updated("a")), unhealthy(updated("n")))
    with_fix = [a, n].map(check_in => CheckIn { ..check_in, downloaded: "2.1", unsent_sales: 1 })
    runs = [
      (
        plan_retiring(`["a"]`),
        input_for([a, n, updated("n")]),
        "retired unhealthy up_to_date",
        "0 passed, 1 failed",
      ),
      (one_shop_plan(), input_for([a]), "unhealthy", "1 unhealthy"),
      (
        one_shop_plan(version: "2.1"),
        input_for(with_fix),
        "unsent_sales unhealthy",
        "0 passed, 0 failed",
      ),
    ]

    for (rules, input, replies, reported) in runs {
      write_file("plan.json", rules.replace(`"max_failures": 1`, `"max_failures": 0`))
      result = run_command(command, input: input)
      expect words(result.stdout.lines()) == replies
      expect result.exit_code == 0 and result.stderr.contains(reported)
    }
  })
}

// An earlier release wrote this. "b" is on 1.0. "a", "c" and "d" passed on 2.0, and were retired.
const journal_with_passes_retired = `fcfe0bac {"rollouts":{"P400":{"version":"2.0","credit":3}},"terminals":{"b":{"model":"P400","shop":"open","version":"1.0","is_installing":false,"has_slot":false,"trials":{},"earlier_versions":[],"is_forgotten":false},"a":{"model":"P400","shop":"open","version":"2.0","is_installing":false,"has_slot":false,"trials":{"P400":{"stage":{"withdrawn":true},"tries":1}},"earlier_versions":[],"is_forgotten":true},"c":{"model":"P400","shop":"open","version":"2.0","is_installing":false,"has_slot":false,"trials":{"P400":{"stage":{"withdrawn":true},"tries":1}},"earlier_versions":[],"is_forgotten":true},"d":{"model":"P400","shop":"open","version":"2.0","is_installing":false,"has_slot":false,"trials":{"P400":{"stage":{"withdrawn":true},"tries":1}},"earlier_versions":[],"is_forgotten":true}}}`

test "a terminal that passed only fails after retirement if it has returned healthy"
    with scenarios {
  with_tool(() => {
    write_file("plan.json", one_shop_plan(max_failures: 0))
    write_file("state/journal", "{journal_with_passes_retired}\n")
    result = run_command(command, input: input_for([
      CheckIn { ..ready("c"), battery: 10 },
      unhealthy(updated("d")),
      CheckIn { ..ready("b"), battery: 10 },
      updated("a"),
      unhealthy(updated("a")),
      ready("b"),
    ]))
    expect words(result.stdout.lines())
      == "low_battery unhealthy low_battery up_to_date failed halted"
    expect result.exit_code == 0
    expect result.stderr.contains("HALTED in wave 1 of 1, 3 told to install, 0 passed, 1 failed")
  })
}

test "a return that an earlier release saw counts too" with scenarios {
  with_tool(() => {
    // That release left "a" like this, once it had returned healthy.
    body = journal_with_passes_retired[9..].replace(`true},"c"`, `false},"c"`)
    write_file("state/journal", "{Int(crc.crc32(0, body)).hex(8)} {body}\n")
    write_file("plan.json", one_shop_plan(max_failures: 0))
    expect replies_to(input_for([CheckIn { ..ready("c"), battery: 10 }])) == "low_battery"
    expect replies_to(input_for([unhealthy(updated("a")), ready("b")])) == "failed halted"
  })
}

test "a terminal that returns unhealthy while its model is left out only loses its pass"
    with scenarios {
  with_tool(() => {
    write_file("state/journal", "{journal_with_a_passed}\n")
    broken = input_for([unhealthy(updated("a"))])
    write_file("plan.json", plan_retiring(`["a"]`))
    expect replies_to(broken) == "retired"
    write_file("plan.json", one_shop_plan(model: "V200"))
    expect replies_to(broken) == "no_update"
    write_file("plan.json", one_shop_plan())
    expect run_command(command, input: broken).stderr.contains("0 passed, 0 failed")
  })
}

// An earlier release wrote this. "c" is on 1.0. "b" failed on 2.0, and "a" passed during the halt.
const journal_with_a_late_pass = `e5dc647a {"rollouts":{"P400":{"version":"2.0","credit":0}},"terminals":{"c":{"model":"P400","shop":"open","version":"1.0","is_installing":false,"has_slot":false,"trials":{},"earlier_versions":[],"is_forgotten":false},"a":{"model":"P400","shop":"open","version":"2.0","given_version":"2.0","is_installing":false,"has_slot":false,"trials":{"P400":{"stage":"passed","tries":1}},"earlier_versions":[],"is_forgotten":false},"b":{"model":"P400","shop":"open","version":"2.0","given_version":"2.0","is_installing":false,"has_slot":false,"trials":{"P400":{"stage":{"failed":"unhealthy"},"tries":1}},"earlier_versions":[],"is_forgotten":false}}}`

test "a pass from during a halt grows the rollout once that's lifted, and not before"
    with scenarios {
  with_tool(() => {
    write_file("state/journal", "{journal_with_a_late_pass}\n")
    runs = [
      (0, "[]", "halted", "HALTED in wave 1 of 2"),
      (1, `["a"]`, "low_battery", "wave 2 of 2, 2 told to install, 1 passed, 1 failed (5 allowed)"),
    ]

    for (allowed, retired, reply, reported) in runs {
      waves = """
        \{"size": 2, "max_failures": {allowed}}, \{"after_passed": 1, "max_failures": 5}
        """
      write_file("plan.json", plan_retiring(retired).replace(`{"max_failures": 1}`, waves))
      result = run_command(command, input: input_for([CheckIn { ..ready("c"), battery: 10 }]))
      expect words(result.stdout.lines()) == reply
      expect result.exit_code == 0 and result.stderr.contains(reported)
    }
  })
}

test "a report shows a terminal as offline, even if it needs no update" with scenarios {
  with_tool(() => {
    write_file("plan.json", one_shop_plan(max_failures: 0))
    input = input_for([updated("a"), updated("b"), CheckIn { ..ready("x"), model: "V200" }])
      + join_lines([line_with_battery(updated("a"), "101")])
    first = run_command(command, input: input)
    expect first.exit_code == 0
    expect words(first.stdout.lines()) == "up_to_date up_to_date no_update reject"
    expect first.stderr.contains(
      "1 offline: it's on the new version, but hasn't checked in lately (a)"
    )

    second = run_command(command, input: input_for([updated("a")]))
    expect second.exit_code == 0 and words(second.stdout.lines()) == "up_to_date"
    expect second.stderr.contains("1 offline: it hasn't checked in lately (x)")
  })
}
