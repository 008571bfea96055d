// Runs the real main on a simulated machine.
import server/scenarios { HostProcess, run_command, wait_for, write_file }
import ../fleet { CheckIn }
import ../main as update_gate
import ./samples { example_json }
import ./wire { input_for, words }

pub const command = "plan.json state"

// The scene starts with the example plan, and no state.
pub fn with_tool(scene: fn()) {
  scenarios.run(update_gate.main, autostart: false, files: [("plan.json", example_json)], scene)
}

// Writes a plan for one shop, the airport, and one model. `waves` and `retired` are JSON, so that a
// test can get them wrong.
pub fn write_plan(
  model: Str = "P400",
  version: Str = "2.0",
  waves: Str = `[{"max_failures": 1}]`,
  open_hours_only: Bool = false,
  open: Str = "00:00-24:00",
  observation: Str = "2h",
  download_slots: Int = 2,
  retired: Str? = none,
) {
  retired_field = if retired is some(ids) { "\"retired\": {ids}," } else { "" }
  write_file(
    "plan.json",
    """
      \{"download_slots": {download_slots}, "download_time": "30m", "install_time": "15m",
       "min_battery": 40, "offline_after": "5m", "silence_limit": "30m",
       "observation": "{observation}", {retired_field}
       "shops": \{"airport": \{"zone": "UTC", "open": ["{open}"], "quiet": ["00:00-24:00"]}},
       "models": \{"{model}":
         \{"version": "{version}", "waves": {waves}, "open_hours_only": {open_hours_only}}}}
      """,
  )
}

// One wave, for `write_plan`.
pub const no_failures_allowed = `[{"max_failures": 0}]`

pub fn write_journal(first_line: Str) { write_file("state/journal", "{first_line}\n") }

// Sends the check-ins to a worker that's running, and returns the `words` of its replies.
pub fn send(worker_process: HostProcess, check_ins: [CheckIn]) -> Text {
  before = worker_process.stdout().lines().size
  worker_process.type_text(input_for(check_ins))
  wait_for(1s, () => worker_process.stdout().lines().size == before + check_ins.size)
  words(worker_process.stdout().lines()[before..])
}

// Runs the worker on this input to its end, and returns the `words` of its replies.
pub fn replies_to(input: Str) -> Text {
  result = run_command(command, input: input)
  expect result.exit_code == 0
  words(result.stdout.lines())
}

// Runs the worker on these check-ins, and expects these replies and this text in its reports.
pub fn expect_run(check_ins: [CheckIn], replies: Str, reported: Str) {
  result = run_command(command, input: input_for(check_ins))
  expect words(result.stdout.lines()) == replies
  expect result.exit_code == 0 and result.stderr.contains(reported)
}
