// update-gate PLAN STATE [--report-every DURATION]
//
// Reads terminals' check-ins from standard input, and answers each on standard output. Progress
// reports go to standard error.
import cli
import io
import sockets
import system
import ./gate { Gate }
import ./plan
import ./protocol
import ./worker

// Every answer comes from the one function that saves it before returning it.
claim never uses Gate.answer except [worker.Keeper.handle]

// Every rejection comes from the one function that stops trusting its terminal.
claim never uses protocol.rejection_line except [worker.Keeper.reject]

// Answers payment terminals' check-ins with permission to update, or a reason to wait.
data Options {
  plan: cli.File,               // the limits, the shops and each model's waves, as JSON
  state: cli.File,              // the folder in which to keep the rollouts' progress
  report_every: Interval = 1m,  // how often to report progress
}

Options is cli.Cli {
  plan as "PLAN", state as "STATE", report_every as "--report-every DURATION"
}

type Interval = Duration where it >= 1s, "must be at least 1s"

// How long a signal waits for the last answers to be read.
const grace = 10s

fn report_error(exit_code: u8, message: Str) -> u8 {
  io.report(exit_code, "update-gate: {system.unquoted_line(message)}")
}

// Two workers on one folder would each give out all the slots.
fn lock_folder(folder: Path) -> io.Lock {
  io.make_folders(folder)
  io.lock("{folder}/", 0s)
}

fn main() -> u8 {
  options = cli.read<Options>("update-gate") catch e { return cli.report(e) }
  plan_json = io.read(options.plan.path()) catch e { return report_error(2, "{e}") }
  rules = plan.parse(plan_json) catch e { return report_error(2, "invalid plan: {e.message}") }
  folder = options.state.path()
  _lock = lock_folder(folder) catch e {
    return report_error(
      2,
      if e.reason is :busy { "another worker is using that folder" } else { "{e}" },
    )
  }

  var keeper = worker.Keeper.resume(rules, folder, options.report_every) catch e {
    return report_error(2, "{e}")
  }

  _ = sockets.until_signal([:term, :int], grace, () => worker.run(edit keeper)) catch e {
    return report_error(1, "{e}")
  }

  0
}
