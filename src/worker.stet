// Runs the gate as three tasks. The relay reads check-ins and writes answers, the keeper owns the
// gate, and the printer writes its reports. So silence is still noticed, and progress still
// reported, while the input is idle or nobody reads the answers. And nobody has to read the
// reports.
import exec
import io
import net
import queue
import tasks
import ./gate { Gate }
import ./journal { Journal }
import ./plan { Plan }
import ./protocol { Rejection, Request }
import ./report
import ./timekeeping { Now }

// The longest that the keeper goes without looking at the clock.
const tick = 1s

// How long the worker waits at the end for its last report to be read.
const last_report_wait = 2s

// The relay sends one batch, and waits for its answers before it sends the next.
shared port Batches = queue.Queue<List<Request>> { handle }
shared port Replies = queue.Queue<Text> { handle }

// Holds the latest report that the printer hasn't begun.
shared port Reports = queue.Queue<Text> { handle }

fn batches(take request: queue.Request<List<Request>>) -> queue.Response<List<Request>> {
  Batches.handle(request)
}

fn replies(take request: queue.Request<Text>) -> queue.Response<Text> { Replies.handle(request) }
fn reports(take request: queue.Request<Text>) -> queue.Response<Text> { Reports.handle(request) }

pub type Keeper { gate: Gate, journal: Journal, started: MonotonicTime, report_every: Duration }

// Writing the journal afresh drops any line that a crash cut short, and the results of any model
// for which the plan names another version.
pub fn Keeper.resume(plan: Plan, folder: Path, report_every: Duration) -> Keeper {
  var saved = journal.load(folder)
  saved.reinstate_returned()
  gate = Gate.new(plan, Clock.now(), saved)
  opened = Journal.create(folder, gate.all_records())
  Keeper { gate, journal: opened, started: Clock.monotonic(), report_every }
}

// Runs until the input ends or the task is canceled. A batch that has been read is still answered.
pub fn run(edit keeper: Keeper) {
  // An ordinary print or log line would stop every task for as long as nobody read it.
  claim never uses Log except [print_reports_blocking]
  claim never uses Console except [io.write_stdout]

  with Batches = queue.Queue<List<Request>>.new(1), Replies = queue.Queue<Text>.new(1) {
    _ = tasks.all(
      () => tasks.uncanceled(forever, () => keeper.run_with_printer()) catch e {
        queue.close(replies)
        fail e
      },
      () => {
        relay() catch e {
          queue.close(batches)
          fail e
        }

        queue.close(batches)
      },
    )
  }
}

fn relay() {
  var parser = protocol.Parser.new()
  while not tasks.is_canceled() {
    chunk = io.read_stdin_chunk() catch io.Error { reason: :canceled, .. } { return }
    has_ended = chunk is none
    batch = parser.parse(chunk)
    if not batch.is_empty() { tasks.uncanceled(forever, () => exchange(batch)) }
    if has_ended { return }
  }
}

fn exchange(batch: List<Request>) {
  if not queue.put(batches, batch) { panic("only the relay closes this queue") }

  // There's no reply only if the keeper has failed, and then its failure ends the run.
  if queue.pop(replies) is :ok(lines) { io.write_stdout(lines) }
}

fn print_reports() {
  :ok(output) = Exec.standard_stream(:error) else return print_reports_blocking()
  while queue.pop(reports) is :ok(text) {
    // If this fails, there's nowhere left to say so, and the terminals still need their answers.
    _ = Net.write(output, "{text}\n")
  }
}

// For a system that can't give standard error as a Conn, such as the tests' simulated machine.
fn print_reports_blocking() {
  while queue.pop(reports) is :ok(text) { io.print_error(text) }
}

fn Keeper.run_with_printer(edit self) {
  with Reports = queue.Queue<Text>.new(1) {
    tasks.cancel_when(
      () => {
        @run()
        queue.close(reports)
        _ = tasks.sleep(last_report_wait)  // The printer cuts this short when it's done.
      },
      () => print_reports(),
    )
  }
}

fn Keeper.send_report(self) {
  _ = queue.try_pop(reports)
  if not queue.try_put(reports, report.progress(@gate)) {
    panic("only the keeper fills this queue")
  }
}

fn Keeper.run(edit self) {
  var next_report = @report_every, reported = report.milestones(@gate)
  loop {
    match tasks.limit_waits(tick, () => queue.pop(batches)) {
      :ok(batch) => if not queue.put(replies, @handle(batch)) {
        panic("only the keeper closes this queue")
      }
      :not_yet => _ = @handle([])
      :done => break
    }

    milestones = report.milestones(@gate)
    if @gate.now.uptime >= next_report or milestones != reported {
      @send_report()
      (next_report, reported) = (@gate.now.uptime + @report_every, milestones)
    }
  }

  @send_report()
}

// Catches up with the clock, and returns a line for each request. They're only returned once what
// they allow has been saved, so that no restart can forget a permission that a terminal holds.
fn Keeper.handle(edit self, batch: [Request]) -> Text {
  claim if succeeds { Journal.save returned _ }

  // The gate's time is the clock's, read afresh for each batch.
  claim before Gate.answer(_, _) { Gate.advance returned _ }
  claim before Gate.advance(_, now) {
    last Clock.monotonic returned reading and now.uptime == reading - old @started
  }

  claim before Gate.advance(_, now) { last Clock.now returned wall and now.wall == wall }

  // No backlog that says when it was received is taken as fresh.
  claim before Gate.answer(answering, check_in) {
    if check_in.at is some(at) {
      answering.now.wall - at <= 30s and at - answering.now.wall <= 30s
    }
  }

  var touched = @gate.advance(Now { uptime: Clock.monotonic() - @started, wall: Clock.now() })
  var lines = ""
  for request in batch {
    match request {
      :check_in(check_in) => match protocol.rejection_for_time(check_in, @gate.now.wall) {
        some(rejection) => lines.add(@reject(rejection))
        none => {
          answer = @gate.answer(check_in)
          lines.add(protocol.answer_line(check_in.terminal, answer))
          if answer is not :wait(:retired) { touched.push(check_in.terminal) }
        }
      }
      :invalid(rejection) => lines.add(@reject(rejection))
    }

    lines.push('\n')
  }

  @journal.save(@gate.records_of(touched))
  lines
}

// This changes nothing that's saved, since a restart trusts no terminal either.
fn Keeper.reject(edit self, rejection: Rejection) -> Text {
  claim every id in rejection.terminals { @gate.is_distrusted(id) }

  for id in rejection.terminals { @gate.distrust(id) }
  protocol.rejection_line(rejection.error)
}
