// The lines that the worker reads and writes. Each line of input gets one line of output.
import json { Json }
import streams
import ./fleet { CheckIn }
import ./gate { Answer }

// A check-in is some 150 bytes. This only stops a stream with no line ends from using up memory.
const max_line_bytes = 64 * 1024

// How far a check-in's `at` may be from the worker's clock, either way.
const max_skew = 30s

// `terminals` are the ids that the line names, whether or not they're known.
pub data Rejection { error: Text, terminals: List<Text> = [] }

pub type Request = check_in(CheckIn) | invalid(Rejection)

// Turns input into requests, however it's cut into chunks.
pub type Parser { lines: streams.LineReader }

pub fn Parser.new() -> Parser { Parser { lines: streams.LineReader.new(max_line_bytes) } }

// Returns the requests that this chunk completes. A chunk of none is the end of the input.
pub fn Parser.parse(edit self, take chunk: List<u8>?) -> List<Request> {
  has_ended = chunk is none
  var bytes: List<u8> = chunk else []
  var requests = List<Request>()
  loop {
    has_line = @lines.next_from_buffer(edit bytes, has_ended) catch streams.LineTooLong(_) {
      requests.push(:invalid(Rejection { error: "the line is longer than {max_line_bytes} bytes" }))
      continue
    }

    if not has_line { return requests }
    requests.push(parse_line(@lines.line()))
  }
}

fn parse_line(line: [u8]) -> Request {
  check_in = json.decode<CheckIn>(line) catch e {
    return :invalid(Rejection { error: "{e}", terminals: terminals_named_by(line) })
  }

  :check_in(check_in)
}

// A repeated field or deep nesting may be why the line was rejected, so neither hides its terminal.
// If it's `terminal` that's repeated, the line names each of them.
fn terminals_named_by(line: [u8]) -> List<Text> {
  options = json.Options { allow_duplicates: true, keep_deeper_raw: true }
  document = json.parse_with(line, options) catch _ { return [] }
  members = document.root().as_object() else return []
  var ids = List<Text>()
  for member in members {
    if member.name == "terminal" and member.value.as_text() is some(id) { ids.push(id) }
  }

  ids
}

// A check-in that was held up shows nothing about its terminal now. So ask this when it comes to be
// answered, which may be long after it was parsed.
pub fn rejection_for_time(check_in: CheckIn, now: Moment) -> Rejection? {
  claim if result is some(rejection) {
    rejection.terminals == [check_in.terminal]
      and check_in.at is some(at)
      and (now - at > 30s or at - now > 30s)
  }

  at = try check_in.at
  if now - at <= max_skew and at - now <= max_skew { return none }
  Rejection {
    error: "at is more than {max_skew} from the worker's clock",
    terminals: [check_in.terminal],
  }
}

data PermitLine is Json { terminal: Text, action: Text, version: Text, until: Moment }
data WaitLine is Json { terminal: Text, action: Text, reason: Text }
data RejectionLine is Json { action: Text, error: Text }

pub fn answer_line(terminal: Str, answer: Answer) -> Text {
  match answer {
    :download(permission) => json.encode(PermitLine {
      terminal,
      action: "download",
      version: permission.version,
      until: permission.until,
    })
    :install(permission) => json.encode(PermitLine {
      terminal,
      action: "install",
      version: permission.version,
      until: permission.until,
    })
    :wait(reason) => json.encode(WaitLine { terminal, action: "wait", reason: reason.name })
  }
}

pub fn rejection_line(error: Str) -> Text { json.encode(RejectionLine { action: "reject", error }) }
