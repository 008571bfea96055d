// Rule 13, changed state, and a state folder that's in use, damaged or failing. worker.tests tries
// each way to change one.
import server/scenarios { CommandResult, run_command, start_command, wait, write_file }
import ../fleet { CheckIn }
import ../support/old_journals { journal_with_a_passed }
import ../support/samples { idle, ready }
import ../support/tool { command, send, with_tool, write_journal }
import ../support/wire { input_for, words }

test "a second worker on the same folder is refused" with scenarios {
  with_tool(() => {
    process = start_command(command)
    expect send(process, [idle("a")]) == "download"
    expect run_command(command, input: input_for([idle("b")])) == CommandResult {
      exit_code: 2,
      stderr: "update-gate: another worker is using that folder\n",
    }
  })
}

test "it doesn't start on a damaged journal" with scenarios {
  with_tool(() => {
    expect run_command(command).exit_code == 0
    write_file("state/journal", "rubbish\n")
    expect run_command(command)
      == CommandResult { exit_code: 2, stderr: "update-gate: the journal is damaged at line 1\n" }
  })
}

test "it doesn't start on a journal whose first line was edited" with scenarios {
  with_tool(() => {
    write_journal(journal_with_a_passed.replace(`"credit":1`, `"credit":9`))
    expect run_command(command, input: input_for([ready("b")]))
      == CommandResult { exit_code: 2, stderr: "update-gate: the journal is damaged at line 1\n" }
  })
}

test "it doesn't forget a permission because the last record was damaged" with scenarios {
  with_tool(() => {
    first = run_command(command, input: input_for([ready("a"), ready("b")]))
    expect words(first.stdout.lines()) == "last_working_terminal install"

    saved = scenarios.read_file("state/journal") else panic("no journal")
    write_file("state/journal", saved.replace("airport", "airpost"))
    second = run_command(command, input: input_for([
      CheckIn { ..ready("b"), unsent_sales: 1 },
      ready("a"),
    ]))
    expect second
      == CommandResult { exit_code: 2, stderr: "update-gate: the journal is damaged at line 2\n" }
  })
}

test "a permission that can't be saved isn't given" with scenarios {
  with_tool(() => {
    process = start_command(command)
    expect send(process, [ready("a")]) == "last_working_terminal"
    scenarios.set_disk_fault(:error)
    process.type_text(input_for([ready("b")]))
    expect process.wait_for_exit(1m) == 1 and process.stdout().lines().size == 1
    scenarios.set_disk_fault(:ok)
  })
}

test "a permission isn't given if the journal is overwritten while it's being saved"
    with scenarios {
  with_tool(() => {
    process = start_command(command)
    expect send(process, [ready("a")]) == "last_working_terminal"
    scenarios.set_disk_fault(:slow(500ms))

    // It's in one of two syncs, whether it adds a line or, for the larger batch, rewrites the file.
    process.type_text(input_for(List.filled_by(each(1, 40), number => ready("b{number}"))))
    wait(each(200ms, 700ms))

    saved = scenarios.read_file("state/journal") else panic("no journal")
    write_file("state/journal", each("", saved.replace("airport", "airpost")))
    expect process.wait_for_exit(1m) == 1 and process.stdout().lines().size == 1
    expect process.stderr().contains("state was changed")
    scenarios.set_disk_fault(:ok)
  })
}
