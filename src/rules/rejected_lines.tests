// Rule 8, rejected lines. worker.tests tries every way to spoil a line or its time.
import json
import server/scenarios { run_command, start_command, wait }
import ../fleet { CheckIn }
import ../support/samples { ready, unhealthy }
import ../support/tool { command, send, with_tool, write_plan }
import ../support/wire { join_lines, line, line_at, line_with_battery, words }

test "a terminal whose line was rejected is offline, and no cover" with scenarios {
  with_tool(() => {
    write_plan()
    battery = each("101", "null")
    bad = line_with_battery(unhealthy(ready("a")), battery)
    result = run_command(command, input: join_lines([line(ready("a")), bad, line(ready("b"))]))
    expect result.exit_code == 0
    expect words(result.stdout.lines()) == "last_working_terminal reject last_working_terminal"
    expect result.stderr.contains("1 offline: it hasn't checked in lately (a)")
    if battery == "101" {
      expect result.stdout.lines()[1]
        == `{"action":"reject","error":"\"battery\": must be 0 to 100"}`
    }
  })
}

test "a check-in from another time is rejected, and its terminal is no cover" with scenarios {
  with_tool(() => {
    write_plan()
    input = join_lines([
      line_at(ready("a"), "null"),
      line_at(ready("a"), `"2020-01-01T09:00:00Z"`),
      line(ready("b")),
      line_at(ready("b"), `"2099-01-01T09:00:00+01:00"`),
      line(ready("a")),
    ])
    result = run_command(command, input: input)
    expect result.exit_code == 0
    expect result.stdout.lines() == [
      `{"terminal":"a","action":"wait","reason":"last_working_terminal"}`,
      `{"action":"reject","error":"at is more than 30s from the worker's clock"}`,
      `{"terminal":"b","action":"wait","reason":"last_working_terminal"}`,
      `{"action":"reject","error":"at is more than 30s from the worker's clock"}`,
      `{"terminal":"a","action":"wait","reason":"last_working_terminal"}`,
    ]
  })
}

test "a terminal that died while the worker was paused is no cover" with scenarios {
  with_tool(() => {
    process = start_command(command)
    expect send(process, [ready("a")]) == "last_working_terminal"
    scenarios.main_host().pause(1m)
    process.type_text(line_at(ready("a"), json.encode(Clock.now())) + "\n")
    wait(59s)
    expect process.stdout().lines().size == 1

    process.type_text(line_at(ready("b"), json.encode(Clock.now())) + "\n")
    wait(2s)
    expect words(process.stdout().lines()[1..]) == "reject last_working_terminal"
  })
}

test "a rejection names its fault, and an unknown field or odd line end is none" with scenarios {
  with_tool(() => {
    nameless = line(ready("a")).replace(`"a"`, `""`)
    newer = line(CheckIn { ..ready("a"), battery: 39 }).replace("}", `,"signal":4}`)
    input = join_lines(["", "[]", nameless, "{newer}\r"]) + line(ready("b"))
    result = run_command(command, input: input)
    expect result.exit_code == 0
    expect result.stdout.lines() == [
      `{"action":"reject","error":"must be JSON, but is empty"}`,
      `{"action":"reject","error":"must be an object"}`,
      `{"action":"reject","error":"\"terminal\": can't be empty"}`,
      `{"terminal":"a","action":"wait","reason":"low_battery"}`,
      `{"terminal":"b","action":"wait","reason":"last_working_terminal"}`,
    ]
  })
}
