// How the command starts, answers and stops. Each rule's end-to-end tests are in rules/.
import server/scenarios { CommandResult, run_command, start_command, wait, write_file }
import ./support/samples { idle, ready, updated }
import ./support/tool { command, send, with_tool }
import ./support/wire { input_for, line, words }

test "each line gets one reply, in order" with scenarios {
  with_tool(() => {
    result = run_command(command, input: input_for([ready("a")]) + "oops\n" + line(idle("b")))
    expect result.exit_code == 0
    expect words(result.stdout.lines()) == "last_working_terminal reject download"
    expect result.stdout.lines()[0]
      == `{"terminal":"a","action":"wait","reason":"last_working_terminal"}`
  })
}

test "check-ins are answered as they come, and silence halts the rollout" with scenarios {
  with_tool(() => {
    process = start_command(command)
    expect send(process, [idle("spare"), ready("a"), ready("b")]) == "download install install"
    wait(31m)
    expect send(process, [updated("a"), ready("c")]) == "failed halted"

    process.signal(each(:term, :int))
    expect process.wait_for_exit(1s) == 0
  })
}

test "it stops if nobody takes its answers" with scenarios {
  with_tool(() => {
    process = start_command(command)
    process.close_output()
    process.type_text(input_for([idle("a")]))
    expect process.wait_for_exit(1s) == 1
  })
}

test "it doesn't start without a good plan" with scenarios {
  with_tool(() => {
    expect run_command(command.replace("plan.json", "x"))
      == CommandResult { exit_code: 2, stderr: "update-gate: \"x\": no such file or folder\n" }

    write_file("plan.json", "\{}")
    result = run_command(command)
    expect result.exit_code == 2 and result.stderr.starts_with("update-gate: invalid plan: ")
  })
}

test "a check-in that's being saved when a signal comes is still answered" with scenarios {
  with_tool(() => {
    process = start_command(command)
    expect send(process, [idle("spare")]) == "download"
    scenarios.set_disk_fault(:slow(500ms))
    process.type_text(input_for([ready("a")]))
    wait(200ms)
    expect process.stdout().lines().size == 1

    process.signal(:term)
    expect process.wait_for_exit(10s) == 0
    expect words(process.stdout().lines()) == "download install"
    scenarios.set_disk_fault(:ok)
  })
}
